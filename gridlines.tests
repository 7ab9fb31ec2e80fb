// Tests `layout`'s main job, and how it reads its input. Each finer rule has a file in tests/.
import ./samples { level_at, ranges, room_for, spanning, tall, ticks, usual_plot, with_zero }

// The main job.

test "two axes get the same number of round ticks" {
  chosen = layout(room_for(6), [spanning(0.0, 230.0), spanning(981.0, 1027.0)])
  expect ticks(chosen) == ["0 50 100 150 200 250", "980 990 1000 1010 1020 1030"]
  expect chosen.tick_count == 6 and chosen.level == :not_requested
  expect chosen.scales.map(scale => scale.share) == [0.92, 0.92]
  expect chosen.scales.map(scale => "{scale.step}") == ["50", "10"]
}

test "a whole year's rain and temperature share five gridlines" {
  axes =
    [with_zero(41.0, 143.0), with_zero(-9.4, 27.6)].map(axis => Axis { ..axis, label_height: 13.0 })
  chosen = layout(Plot { height: 260.0 }, axes)
  expect ranges(chosen) == ["-50 to 150 by 50", "-10 to 30 by 10"]
  expect chosen.tick_count == 5
}

// How many ticks there's room for.

test "the tallest label decides how many ticks fit" {
  large_print = Axis { ..spanning(0.0, 1.0), label_height: 24.0 }
  expect layout(room_for(10), [spanning(0.0, 100.0)]).tick_count == 11
  expect layout(room_for(10), [spanning(0.0, 100.0), large_print]).tick_count == 6
  expect layout(Plot { height: 239.9 }, [spanning(0.0, 100.0)]).tick_count == 6
  expect layout(Plot { height: 120.0, label_spacing: 1.0 }, [spanning(0.0, 100.0)]).tick_count == 11
}

test "heights are exact, although 0.3 / 0.1 is below 3 in floats" {
  plot = Plot { height: 0.3, label_spacing: 1.0 }
  expect ticks(layout(plot, [Axis { low: 0.0, high: 3.0, label_height: 0.1 }])) == ["0 1 2 3"]
}

test "max_ticks limits an axis whose labels take little or no room" {
  bare = Axis { ..spanning(0.0, 100.0), label_height: each(0.0, 1e-300) }
  expect layout(Plot { height: 1.0, max_ticks: 6 }, [bare]).tick_count == 6
}

test "an axis has at most 100 ticks unless max_ticks says otherwise" {
  expect layout(Plot { height: 1e6 }, [spanning(5.0, 5.0)]).tick_count == 100
}

test "a max_ticks above 1,000 counts as 1,000" {
  plot = Plot { height: 400.0, max_ticks: each(1000, 1001, Int.max_value()) }
  by_two = layout(plot, [Axis { low: 0.0, high: 1000.0, label_height: 0.0 }])
  expect ranges(by_two) == ["0 to 1000 by 2"] and by_two.tick_count == 501

  by_one = layout(plot, [Axis { low: 0.0, high: 999.0, label_height: 0.0 }])
  expect ranges(by_one) == ["0 to 999 by 1"] and by_one.tick_count == 1000
}

test "a plot with room for over 1,000 labels gets the same layout as with room for 1,000" {
  intervals = each(1001, 9999, 10_001, 100_001)
  axes = [spanning(0.0, F64(intervals) * each(0.5, 1.0, 2.0, 2.5))]
  expect layout(tall(intervals), axes) == layout(tall(999), axes)
}

// How floats are read.

test "floats that are next to each other get ticks that differ" {
  chosen = layout(room_for(2), [spanning(0.3, 0.1 + 0.2)])
  expect ticks(chosen) == ["0.30000000000000000 0.30000000000000002 0.30000000000000004"]
}

test "the largest and smallest floats can share a plot" {
  chosen = layout(room_for(8), [spanning(-F64.max_value(), F64.max_value()), spanning(0.0, 4e-323)])
  expect chosen.scales.map(scale => scale.step.to_float()) == [some(5e307), some(5e-324)]
  expect "{chosen.scales[0].ticks[8]}" == "2" + "0".repeat(308)
}

test "a rounding error counts as data" {
  narrow = layout(usual_plot, [spanning(0.3, 0.1 + 0.2)])
  expect ranges(narrow) == ["0.300000000000000000 to 0.300000000000000040 by 0.000000000000000005"]
  expect narrow.tick_count == 9
  expect narrow.scales[0].ticks.all(tick => [some(0.3), some(0.1 + 0.2)].has(tick.to_float()))

  below_zero = layout(usual_plot, [with_zero(0.3 - 0.1 - 0.2, 100.0), with_zero(41.0, 143.0)])
  expect below_zero.level == :on_gridline(1)
}

// Bad input.

test "bad input is refused, with its axis" {
  good = spanning(0.0, 1.0)
  odd = each(0.0 / 0.0, F64.infinity(), -F64.infinity())
  expect layout(room_for(5), []) fails :no_axes
  expect layout(Plot { height: each(odd, 0.0, -1.0) }, [good]) fails :bad_height
  expect layout(Plot { height: 9.0, label_spacing: each(odd, 0.9) }, [
    good,
  ]) fails :bad_label_spacing
  bad_label = Axis { ..good, label_height: each(odd, -1.0) }
  expect layout(room_for(5), [good, bad_label]) fails :bad_label_height(1)
  expect layout(room_for(5), [good, spanning(odd, 1.0)]) fails :not_finite(1)
  expect layout(room_for(5), [spanning(0.0, odd)]) fails :not_finite(0)
  expect layout(room_for(5), [Axis { ..good, level: odd }]) fails :not_finite(0)
  expect layout(room_for(5), [Axis { ..good, fixed_min: odd }]) fails :not_finite(0)
  expect layout(room_for(5), [Axis { ..good, fixed_max: odd }]) fails :not_finite(0)
  expect layout(room_for(5), [good, spanning(2.0, 1.0)]) fails :low_above_high(1)
}

fn refusal(plot: Plot, axes: [Axis]) -> Text {
  _ = layout(plot, axes) catch problem { return problem.to_text() }
  panic("the input was accepted")
}

test "input with several mistakes is refused for the first" {
  expect refusal(Plot { height: 0.0, label_spacing: 0.5 }, [])
    == "the plot's height has to be finite and above 0"
  expect refusal(Plot { ..usual_plot, label_spacing: 0.5 }, [])
    == "label_spacing has to be finite and at least 1"
  expect refusal(usual_plot, []) == "there are no axes"

  broken = spanning(0.0 / 0.0, 1.0)
  expect refusal(usual_plot, [Axis { ..broken, label_height: -1.0 }])
    == "axis 0's label height has to be finite and at least 0"
  expect refusal(usual_plot, [broken]) == "axis 0 has a value that isn't finite"
  expect layout(usual_plot, [level_at(0.5, 0.0, 3.0, :count), broken]) fails :not_whole(0)
}
