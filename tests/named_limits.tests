// Which limits are named, when there's no layout or the values can't be level.
import gridlines { Axis, Limit, Plot, Problem, layout }
import ../samples {
  at_least, fixed, labels, level_at, ranges, room_for, spanning, tall, ticks, usual_plot, with_zero,
}

// The room for ticks.

test "a plot with too little room names what's too small" {
  axes = [spanning(-1.0, 1.0)]
  expect layout(Plot { height: each(23.0, 47.0) }, axes) fails :no_layout([:height])
  few = each(Int.min_value(), 0, 1, 2)
  expect layout(Plot { height: 119.0, max_ticks: few }, axes) fails :no_layout([:max_ticks])
  expect layout(Plot { height: 24.0, max_ticks: 2 }, axes) fails :no_layout([:max_ticks, :height])
}

test "if the plot is too short to level the zeros, the layout says so" {
  chosen = layout(room_for(1), [with_zero(0.0, 5.0), with_zero(-5.0, 0.0)])
  expect ticks(chosen) == ["0 5", "-5 0"]
  expect chosen.level == :prevented_by([:height])
}

test "max_ticks is named when the cap is what's in the way" {
  // A step that divides 1 needs 1,000 intervals here.
  axes = [level_at(1.0, 0.0, 1000.0)]
  expect layout(tall(998), axes).level == :prevented_by([:height, :level(0)])
  expect layout(tall(999), axes).level == :prevented_by([:max_ticks, :height, :level(0)])
  expect layout(tall(1000), axes).level == :prevented_by([:max_ticks, :level(0)])
}

test "a tall plot's height is only named if freeing the ends wouldn't help" {
  needed = each(14, 17, 64, 100, 101, 257)
  index = Axis { ..spanning(0.0, F64(needed)), level: 1.0 }
  rain = Axis { ..with_zero(0.0, 50.0), fixed_min: 0.0 }
  expect layout(tall(needed), [index, rain]).level == :prevented_by([:fixed_min(1)])
  expect layout(tall(needed - 1), [index, rain]).level == :prevented_by([:height, :level(0)])
}

test "labels aren't crowded to meet a minimum, and the height is named" {
  axes = [Axis { ..with_zero(0.0, 10.0), fixed_min: each(none, some(0.0)) }]
  expect layout(at_least(17), axes).tick_count == 17
  expect layout(at_least(each(18, 100)), axes) fails :no_layout([:height])
}

// Fixed ends.

test "a fixed end that keeps the zeros apart is named, and still holds" {
  rain = Axis { ..with_zero(12.0, 190.0), fixed_min: 0.0 }
  temperature = Axis { ..with_zero(-8.5, 29.0), fixed_max: 30.0 }
  chosen = layout(room_for(6), [temperature, rain])
  expect chosen.level == :prevented_by([:fixed_min(1)])
  expect ticks(chosen) == ["-10 0 10 20 30", "0 50 100 150 200"]
}

test "every end that has to be freed is named" {
  rain = Axis { ..with_zero(12.0, 190.0), fixed_min: 0.0 }
  chosen = layout(room_for(6), [rain, with_zero(-8.5, 29.0), rain])
  expect chosen.level == :prevented_by([:fixed_min(0), :fixed_min(2)])
}

test "both ends of one axis can be named, with its minimum first" {
  pressure = Axis { ..with_zero(1005.0, 1012.0), fixed_min: 1000.0, fixed_max: 1013.0 }
  chosen = layout(usual_plot, [with_zero(41.0, 143.0), pressure])
  expect chosen.level == :prevented_by([:fixed_min(1), :fixed_max(1)])
  expect ranges(chosen) == ["0 to 260 by 20", "1000 to 1013 by 1"] and chosen.tick_count == 14
}

test "of two ends that only clash with each other, the later is named" {
  rain = Axis { ..with_zero(12.0, 190.0), fixed_min: 0.0 }
  temperature = Axis { ..with_zero(3.0, 29.0), fixed_min: -10.0 }
  expect layout(room_for(6), [rain, temperature]).level == :prevented_by([:fixed_min(1)])
  expect layout(room_for(6), [temperature, rain]).level == :prevented_by([:fixed_min(1)])
}

test "an end that leaves out its own level value is named" {
  pressure = Axis { ..with_zero(981.0, 1027.0), fixed_min: 980.0 }
  expect layout(room_for(6), [pressure]).level == :prevented_by([:fixed_min(0)])
}

test "an end that needs 16 intervals isn't named on a plot that has room for them" {
  wide = Axis { ..with_zero(-9.0, 140.0), fixed_min: -10.0, fixed_max: 150.0 }
  rain = Axis { ..with_zero(0.0, 50.0), fixed_min: 0.0 }
  expect layout(Plot { height: 600.0 }, [wide, rain]).level == :prevented_by([:fixed_min(1)])
}

test "which ends are named turns on the last interval of a tall plot" {
  needed = each(14, 17, 64, 100, 101, 257)

  // No step above 1 divides -1.
  wide = Axis { ..fixed(-1.0, F64(needed - 1)), level: 0.0 }
  expect layout(tall(needed), [wide]).level == :on_gridline(1)

  rain = Axis { ..with_zero(0.0, 50.0), fixed_min: 0.0 }
  expect layout(tall(needed), [wide, rain]).level == :prevented_by([:fixed_min(1)])
  expect layout(tall(needed - 1), [wide, rain]) fails :no_layout([:fixed_min(0)])

  cut_off = Axis { ..spanning(0.0, 50.0), fixed_max: 40.0 }
  expect layout(tall(needed), [wide, cut_off]) fails :no_layout([:fixed_max(1)])
}

test "an end is named if only a fraction of a count would do" {
  flag = fixed(0.0, 1.0, :count)
  expect layout(usual_plot, [flag, spanning(-5.0, 5.0)]) fails :no_layout([:fixed_max(0)])
}

test "an end is named if it leaves no layout with enough ticks" {
  errors = fixed(0.0, 3.0, :count)
  expect labels(layout(at_least(4), [errors])) == ["0, 1, 2, 3"]
  expect layout(at_least(5), [errors]) fails :no_layout([:fixed_max(0)])
}

test "an end is named if the values could only be level with too few ticks" {
  axes = [
    Axis { ..with_zero(0.0, 38.0), fixed_min: 0.0 },
    Axis { ..with_zero(0.0, 3.0, :count), fixed_max: 3.0 },
  ]

  level = layout(usual_plot, axes)
  expect level.level == :on_gridline(0) and level.tick_count == 4

  apart = layout(at_least(5), axes)
  expect apart.level == :prevented_by([:fixed_max(1)])
  expect labels(apart) == ["0, 10, 20, 30, 40", "-1, 0, 1, 2, 3"]
}

test "a minimum that's met can change which ends are named, but not the ticks" {
  axes = [
    Axis { ..with_zero(0.0, 1.0, :count), fixed_min: 0.0 },
    Axis { ..with_zero(0.0, 1.0, :count), fixed_max: 1.0 },
    Axis { ..with_zero(1.0, 9.0, :count), fixed_min: 1.0, fixed_max: 9.0 },
  ]

  (before, after) = (layout(usual_plot, axes), layout(at_least(9), axes))
  expect before.tick_count == 9 and after.scales == before.scales
  expect before.level == :prevented_by([:fixed_min(2)])
  expect after.level == :prevented_by([:fixed_max(1), :fixed_min(2)])
}

// Level values.

test "a level value that's too near zero for any step is named along with the room" {
  axis = level_at(0.001, 0.0, 100.0)
  expect layout(room_for(8), [axis]).level == :prevented_by([:height, :level(0)])
  expect layout(Plot { height: 1e6 }, [axis]).level == :prevented_by([:max_ticks, :level(0)])
}

test "a level value that keeps the zeros apart is named, after the room" {
  axes = [with_zero(41.0, 143.0), with_zero(-9.4, 27.6), level_at(52.37, 3.0, 88.0)]
  chosen = layout(usual_plot, axes)
  expect chosen.level == :prevented_by([:height, :level(2)])
  expect ranges(chosen) == ["0 to 180 by 20", "-10 to 35 by 5", "0 to 90 by 10"]
  expect chosen.tick_count == 10 and "{Limit.level(2)}" == "axis 2's level"
  expect layout(Plot { height: 1e6, max_ticks: 1000 }, axes).level
    == :prevented_by([:max_ticks, :level(2)])

  dropped = layout(usual_plot, axes[..2] + [spanning(3.0, 88.0)])
  expect dropped.level == :on_gridline(1) and dropped.tick_count == 5
}

test "a level value that clashes with a zero is named, even if it comes first" {
  axes = [level_at(1013.0, 997.0, 1013.0), with_zero(41.0, 143.0)]
  chosen = layout(usual_plot, axes)
  expect chosen.level == :prevented_by([:height, :level(0)])
  expect ranges(chosen) == ["997 to 1013 by 1", "0 to 160 by 10"]
}

test "of two level values that only clash with each other, the later is named" {
  (below, above) = (level_at(1013.0, 997.0, 1013.0), level_at(1013.0, 1013.0, 1029.0))
  expect layout(usual_plot, [below, above]).level == :prevented_by([:height, :level(1)])
  expect layout(usual_plot, [above, below]).level == :prevented_by([:height, :level(1)])

  // One that's named is held against none of those after it.
  expect layout(usual_plot, [below, above, below, above]).level
    == :prevented_by([:height, :level(1), :level(3)])
}

test "level values are judged with every end freed, and no end is named with them" {
  humidity = Axis { ..with_zero(30.0, 90.0), fixed_min: 0.0, fixed_max: 100.0 }
  zeros = [with_zero(41.0, 143.0), humidity, with_zero(-9.4, 27.6)]
  expect layout(usual_plot, zeros + [level_at(52.37, 3.0, 88.0)]).level
    == :prevented_by([:height, :level(3)])
  expect layout(usual_plot, zeros + [spanning(3.0, 88.0)]).level == :prevented_by([:fixed_min(1)])
}

test "no level value is named if the zeros alone can't be level, or if there's no layout" {
  (plot, rain) = (Plot { height: 400.0, max_ticks: 2 }, level_at(each(0.0, -0.0), 41.0, 143.0))
  mean = level_at(52.37, 3.0, 88.0)
  chosen = layout(plot, [rain, with_zero(-9.4, -2.0), mean])
  expect chosen.level == :prevented_by([:max_ticks])
  expect ticks(chosen) == ["0 200", "-10 0", "0 100"]
  expect layout(plot, [rain, with_zero(-9.4, 27.6), mean]) fails :no_layout([:max_ticks])
}

// How they read.

test "a refusal reads as a sentence" {
  expect "{Problem.no_layout([:fixed_min(0), :fixed_max(2)])}"
    == "no ticks are possible, because of axis 0's fixed_min and axis 2's fixed_max"
  expect "{Problem.no_layout([:max_ticks, :height])}"
    == "no ticks are possible, because of max_ticks and the plot's height"
}
