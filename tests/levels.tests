// Values that are to share a gridline.
import gridlines { Axis, Plot, layout }
import ../samples {
  labels, level_at, ranges, room_for, shares, spanning, ticks, usual_plot, with_zero,
}

// When they can be level.

test "zeros share a gridline" {
  chosen = layout(room_for(6), [with_zero(12.0, 190.0), with_zero(-8.5, 19.0)])
  expect ticks(chosen) == ["-100 -50 0 50 100 150 200", "-10 -5 0 5 10 15 20"]
  expect chosen.level == :on_gridline(2)
}

test "an axis that asks for no level value is placed freely" {
  chosen = layout(room_for(4), [with_zero(-1.0, 3.0), spanning(1000.0, 1040.0)])
  expect ticks(chosen) == ["-1 0 1 2 3", "1000 1010 1020 1030 1040"]
}

test "level values needn't be zero, or inside the data" {
  index = level_at(100.0, 105.0, 129.0)
  chosen = layout(room_for(4), [index, with_zero(-2.0, 5.0)])
  expect ticks(chosen) == ["90 100 110 120 130", "-2 0 2 4 6"]
  expect chosen.level == :on_gridline(1)
}

test "0 °C can be level with 32 °F" {
  fahrenheit = level_at(32.0, 18.0, 61.0)
  expect ticks(layout(room_for(6), [with_zero(-7.8, 16.1), fahrenheit]))
    == ["-10 -5 0 5 10 15 20", "16 24 32 40 48 56 64"]
}

test "values are made level at any cost in height" {
  chosen = layout(usual_plot, [with_zero(41.0, 143.0), level_at(1013.0, 998.0, 1013.0)])
  expect chosen.level == :on_gridline(15) and chosen.tick_count == 17
  expect ranges(chosen) == ["-3000 to 200 by 200", "998 to 1014 by 1"]
  expect shares(chosen) == [0.031875, 0.9375]
}

// When they're prevented, each axis still reaches its own if it can.

test "bars keep their zero when another axis's fixed end keeps the zeros apart" {
  humidity = Axis { ..with_zero(30.0, 90.0), fixed_min: 0.0, fixed_max: 100.0 }
  chosen = layout(usual_plot, [with_zero(41.0, 143.0), with_zero(-9.4, 27.6), humidity])
  expect ranges(chosen) == ["0 to 200 by 50", "-10 to 30 by 10", "0 to 100 by 25"]
  expect chosen.tick_count == 5 and chosen.level == :prevented_by([:fixed_min(2)])
  expect shares(chosen) == [0.51, 0.925, 0.6]
}

test "a level value that's prevented is reached, but needn't be a tick" {
  chosen = layout(usual_plot, [with_zero(41.0, 143.0), level_at(1013.0, 981.0, 1004.0)])
  expect ranges(chosen) == ["0 to 150 by 10", "980.0 to 1017.5 by 2.5"]
  expect chosen.tick_count == 16 and chosen.level == :prevented_by([:height, :level(1)])
}

test "an axis of any kind reaches a level value that's prevented" {
  errors = Axis { ..with_zero(2.0, 3.0, :count), fixed_min: 0.0 }
  chosen = layout(usual_plot, [errors, with_zero(-50.0, 170.0, :seconds)])
  expect chosen.level == :prevented_by([:fixed_min(0)])
  expect labels(chosen) == ["0, 1, 2, 3, 4", "-1 min, 0, 1 min, 2 min, 3 min"]
}

test "bars keep their zero beside an axis that can't reach its own" {
  plot = Plot { height: 400.0, min_ticks: each(2, 10) }
  (rain, pressure) =
    (with_zero(41.0, 143.0), Axis { ..with_zero(1005.0, 1012.0), fixed_max: 1013.0 })
  chosen = layout(plot, [rain, pressure])
  expect ranges(chosen) == ["0 to 160 by 10", "1005.0 to 1013.0 by 0.5"]
  expect chosen.tick_count == 17 and chosen.level == :prevented_by([:fixed_max(1)])

  swapped = layout(plot, [pressure, rain])
  expect swapped.scales == chosen.scales.reversed()
  expect swapped.level == :prevented_by([:fixed_max(0)])
}

test "a level value below its axis's fixed minimum is ignored, and the others are reached" {
  pressure = Axis { ..with_zero(981.0, 1034.0), fixed_min: 980.0 }
  chosen = layout(usual_plot, [with_zero(41.0, 143.0), pressure])
  expect ranges(chosen) == ["0 to 150 by 50", "980 to 1040 by 20"]
  expect chosen.tick_count == 4 and chosen.level == :prevented_by([:fixed_min(1)])
}

test "a level value above its axis's fixed maximum is ignored too" {
  depth = Axis { ..with_zero(-33.0, -12.0), fixed_max: -10.0 }
  expect ranges(layout(room_for(6), [with_zero(-143.0, -91.0), depth]))
    == ["-150 to 0 by 50", "-40 to -10 by 10"]
}

test "a level value that there's no room to reach is ignored, and the others aren't" {
  axes = [with_zero(41.0, 43.0), level_at(-5.0, 3.0, 7.0)]
  chosen = layout(Plot { height: 400.0, max_ticks: 2 }, axes)
  expect ticks(chosen) == ["0 50", "0 10"]
  expect chosen.level == :prevented_by([:max_ticks, :level(1)])
}

test "an end that leaves no step to reach a level value only affects its own axis" {
  // A step that divides 97 is too small to get from there to -1000.
  far = Axis { ..spanning(93.0, 97.0), level: -1000.0, fixed_max: 97.0 }
  chosen = layout(room_for(4), [with_zero(40.0, 44.0), far])
  expect ranges(chosen) == ["0 to 80 by 20", "93 to 97 by 1"]
  expect chosen.level == :prevented_by([:fixed_max(1)])
}
