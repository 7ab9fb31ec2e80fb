// Plots that ask for a minimum number of ticks, as a caller sees them.
import gridlines { Axis, Plot, Problem, layout }
import ../samples { at_least, labels, spanning, usual_plot, with_zero }

test "a small count doesn't strip a chart of its gridlines" {
  axes = [with_zero(0.0, 1.0, :count), with_zero(0.012, 0.34, :seconds)]
  expect labels(layout(usual_plot, axes)) == ["0, 1", "0, 500 ms"]

  chosen = layout(at_least(5), axes)
  expect labels(chosen) == ["0, 1, 2, 3, 4", "0, 100 ms, 200 ms, 300 ms, 400 ms"]
  expect chosen.scales.map(scale => scale.share) == [0.25, 0.82]
}

test "fixed ends may take more ticks than the minimum" {
  day = Axis { ..spanning(100.0, 80_000.0, :seconds), fixed_min: 0.0, fixed_max: 86_400.0 }
  percent = Axis { ..spanning(3.0, 88.0), fixed_min: 0.0, fixed_max: 100.0 }
  expect labels(layout(at_least(4), [day, percent]))
    == ["0, 6 h, 12 h, 18 h, 24 h", "0, 25, 50, 75, 100"]
}

test "a minimum that's met changes nothing, and one that isn't gets the best with more ticks" {
  axes = [with_zero(41.0, 143.0), with_zero(-9.4, 27.6)]
  expect labels(layout(at_least(each(Int.min_value(), -3, 0, 5)), axes))
    == ["-50, 0, 50, 100, 150", "-10, 0, 10, 20, 30"]

  chosen = layout(at_least(6), axes)
  expect labels(chosen)
    == ["-50, -25, 0, 25, 50, 75, 100, 125, 150", "-10, -5, 0, 5, 10, 15, 20, 25, 30"]
  expect chosen.level == :on_gridline(2)
}

test "a plot can ask for an exact number of ticks" {
  axes = [with_zero(1.2e9, 7.3e9, :bytes), with_zero(800.0, 13_400.0, :count)]
  expect labels(layout(Plot { ..usual_plot, min_ticks: 6, max_ticks: 6 }, axes))
    == ["0, 2 GiB, 4 GiB, 6 GiB, 8 GiB, 10 GiB", "0, 5k, 10k, 15k, 20k, 25k"]
}

test "level values that are prevented still get enough ticks" {
  errors = Axis { ..with_zero(2.0, 3.0, :count), fixed_min: 0.0 }
  chosen = layout(at_least(6), [errors, with_zero(-50.0, 170.0, :seconds)])
  expect chosen.level == :prevented_by([:fixed_min(0)])
  expect labels(chosen) == ["0, 1, 2, 3, 4, 5", "-1 min, 0, 1 min, 2 min, 3 min, 4 min"]
}

test "a minimum above max_ticks, or above 1,000, is bad input" {
  (min_ticks, max_ticks) = each((7, 6), (3, 2), (3, -1), (1001, 5000), (Int.max_value(), 100))
  axes = [spanning(0.0, 10.0)]
  expect layout(Plot { ..usual_plot, min_ticks, max_ticks }, axes) fails :bad_min_ticks
  expect "{Problem.bad_min_ticks}" == "min_ticks has to be at most max_ticks, and at most 1,000"
}

test "a minimum of 2 or less is never bad input" {
  axes = [spanning(0.0, 10.0)]
  expect layout(Plot { ..usual_plot, max_ticks: 1 }, axes) fails :no_layout([:max_ticks])
  (min_ticks, max_ticks) = (each(2, 1, 0), each(1, -1))
  expect layout(Plot { ..usual_plot, min_ticks, max_ticks }, axes) fails :no_layout([:max_ticks])
}

test "a plot can ask for 1,000 ticks" {
  bare = Axis { low: 0.0, high: 10.0, label_height: 0.0 }
  expect layout(Plot { ..usual_plot, min_ticks: 1000, max_ticks: 5000 }, [bare]).tick_count == 1000
}

test "every other mistake comes before a bad minimum" {
  (bad, good) = (at_least(101), spanning(0.0, 10.0, :count))
  expect layout(bad, []) fails :no_axes
  expect layout(Plot { ..bad, height: 0.0 }, [good]) fails :bad_height
  expect layout(Plot { ..bad, label_spacing: 0.5 }, [good]) fails :bad_label_spacing
  expect layout(bad, [good, Axis { ..good, label_height: -1.0 }]) fails :bad_label_height(1)
  expect layout(bad, [good, Axis { ..good, high: F64.infinity() }]) fails :not_finite(1)
  expect layout(bad, [good, Axis { ..good, low: 11.0 }]) fails :low_above_high(1)
  expect layout(bad, [good, Axis { ..good, level: 0.5 }]) fails :not_whole(1)

  // An end that cuts off data isn't a mistake in the input.
  expect layout(bad, [Axis { ..good, fixed_max: 5.0 }]) fails :bad_min_ticks
}
