// Axes of counts, seconds, bytes and degrees, as a caller sees them.
import gridlines { Axis, Plot, Problem, layout }
import ../samples { fixed, labels, level_at, outline, spanning, usual_plot, with_zero }

test "a level value or a fixed end that isn't whole is refused, with its axis" {
  errors = level_at(0.5, 0.0, 3.0, :count)
  expect layout(usual_plot, [spanning(0.0, 1.0), errors]) fails :not_whole(1)
  memory = Axis { ..spanning(0.0, 10.0, :bytes), fixed_max: 10.5 }
  angle = Axis { ..spanning(0.0, 9.0, :degrees), fixed_min: -0.5 }
  expect layout(usual_plot, [each(memory, angle)]) fails :not_whole(0)
  expect "{Problem.not_whole(1)}"
    == "axis 1's level value and fixed ends have to be whole numbers of its smallest unit"
}

test "seconds only have to be whole in nanoseconds" {
  brief = spanning(0.0, 3.5e-9, :seconds)
  expect layout(usual_plot, [Axis { ..brief, level: 1e-9 }]).level is :on_gridline(_)
  expect layout(usual_plot, [Axis { ..brief, level: 1.5e-9 }]) fails :not_whole(0)
}

test "an axis's other mistakes come before a value that isn't whole" {
  expect layout(usual_plot, [level_at(0.5, 3.0, 0.0, :count)]) fails :low_above_high(0)
  expect layout(usual_plot, [level_at(0.0 / 0.0, 0.0, 3.0, :count)]) fails :not_finite(0)
}

test "a count has no tick at half an error" {
  chosen = layout(usual_plot, [with_zero(0.0, 3.0, :count), with_zero(0.0, 580.0)])
  expect labels(chosen) == ["0, 1, 2, 3", "0, 200, 400, 600"]
}

test "a large count has short labels" {
  axes = [spanning(181.3, 199.62), with_zero(31e6, 118e6, :count)]
  chosen = layout(Plot { height: 500.0 }, axes)
  expect outline(chosen) == ["178, 180 to 202", "0, 10M to 120M"] and chosen.tick_count == 13
}

test "a count's data may hold fractions" {
  chosen = layout(usual_plot, [spanning(0.2, 0.4, :count)])
  expect labels(chosen) == ["0, 1"] and chosen.scales[0].share == 0.2
}

test "a plain axis's labels are its ticks as they print" {
  expect labels(layout(Plot { height: 72.0 }, [spanning(-2.5, 5.0)])) == ["-2.5, 0.0, 2.5, 5.0"]
}

test "steps of 1 GiB and 50 ms tie with 512 MiB and 25 ms, and win by having fewer digits" {
  chosen = layout(usual_plot, [with_zero(1.2e9, 7.3e9, :bytes), with_zero(0.012, 0.34, :seconds)])
  expect outline(chosen) == ["0, 1 GiB to 7 GiB", "0, 50 ms to 350 ms"] and chosen.tick_count == 8
  expect chosen.scales.map(scale => "{scale.step}") == ["1073741824", "0.05"]
}

test "seconds and counts may be negative" {
  chosen =
    layout(usual_plot, [with_zero(-1500.0, 9800.0, :seconds), with_zero(-800.0, 5600.0, :count)])
  expect labels(chosen) == [
    "-30 min, 0, 30 min, 60 min, 90 min, 120 min, 150 min, 180 min",
    "-1k, 0, 1k, 2k, 3k, 4k, 5k, 6k",
  ]
  expect chosen.level == :on_gridline(1)
}

test "a long time goes by a round count of days" {
  expect outline(layout(usual_plot, [spanning(0.0, 3e6, :seconds)])) == ["0, 5 d to 35 d"]
}

test "a compass goes by 90 degrees, and by 40 if it's plain" {
  wind = with_zero(0.4, 17.3)
  compass = Axis { ..spanning(5.0, 355.0, :degrees), fixed_min: 0.0, fixed_max: 360.0 }
  expect labels(layout(Plot { height: 360.0 }, [wind, compass]))
    == ["0, 5, 10, 15, 20", "0, 90°, 180°, 270°, 360°"]
  expect outline(layout(Plot { height: 360.0 }, [wind, Axis { ..compass, kind: :plain }]))
    == ["0, 2 to 18", "0, 40 to 360"]
}

test "an axis can be fixed at half a second" {
  chosen =
    layout(usual_plot, [Axis { ..spanning(0.0, 0.4, :seconds), fixed_min: 0.0, fixed_max: 0.5 }])
  expect outline(chosen) == ["0, 50 ms to 500 ms"] and chosen.tick_count == 11
}

test "fixed ends may get steps that aren't round" {
  axes = [fixed(0.0, 1814400.0, :seconds), fixed(0.0, 9663676416.0, :bytes)]
  expect labels(layout(Plot { ..usual_plot, max_ticks: 4 }, axes))
    == ["0, 7 d, 14 d, 21 d", "0, 3 GiB, 6 GiB, 9 GiB"]
}

test "a step that isn't round has up to three digits, in the largest unit that divides it" {
  short = Plot { ..usual_plot, max_ticks: 2 }
  expect labels(layout(short, [fixed(0.0, 999.0 * 86400.0, :seconds), fixed(0.0, 1e9, :bytes)]))
    == ["0, 999 d", "0, 1000000000 B"]

  // These are 9765625 KiB and 1665 min.
  long = each(fixed(0.0, 1e10, :bytes), fixed(0.0, 99_900.0, :seconds), fixed(0.0, 1001.0, :count))
  expect layout(short, [long]) fails :no_layout([:fixed_max(0)])
}

test "a round step may have more than three digits" {
  expect outline(layout(usual_plot, [spanning(0.0, 1.7e19, :bytes)]))
    == ["0, 1024 PiB to 15360 PiB"]
}

test "a count's level value gets a step that isn't round, or is named if there's no room" {
  (time, memory) = (with_zero(0.0, 5400.0, :seconds), with_zero(1.2e9, 7.3e9, :bytes))
  count = level_at(971.0, 0.0, 5000.0, :count)
  level = layout(usual_plot, [time, count, memory])
  expect level.level == :on_gridline(1) and level.tick_count == 9
  expect outline(level) == ["-15 min, 0 to 105 min", "0, 971 to 7768", "-1 GiB, 0 to 7 GiB"]

  prevented = layout(usual_plot, [time, Axis { ..count, high: 50_000.0 }, memory])
  expect prevented.level == :prevented_by([:height, :level(1)])
  expect labels(prevented) == ["0, 2 h", "0, 50k", "0, 8 GiB"]
}

test "degrees and bytes may be negative" {
  chosen = layout(usual_plot, [with_zero(-400.0, 1500.0, :degrees), with_zero(-3e6, 9e6, :bytes)])
  expect chosen.level == :on_gridline(3) and chosen.tick_count == 13
  expect outline(chosen) == ["-540°, -360° to 1620°", "-3 MiB, -2 MiB to 9 MiB"]
}

test "an end that's fixed at 16 PiB is read as a power of two, and one at 32 PiB isn't" {
  disk = Axis { ..spanning(0.0, 1e16, :bytes), fixed_min: 0.0 }
  expect outline(layout(usual_plot, [Axis { ..disk, fixed_max: F64(1 << 54) }]))
    == ["0, 1 PiB to 16 PiB"]

  larger = Axis { ..disk, fixed_max: F64(1 << 55) }
  expect layout(usual_plot, [larger]) fails :no_layout([:fixed_max(0)])
}
