// Axes whose lowest or highest tick is fixed.
import gridlines { Axis, layout }
import ../samples { fixed, room_for, spanning, ticks, usual_plot }

test "a fixed end is the first or last tick" {
  humidity = Axis { ..spanning(41.0, 83.0), fixed_min: 0.0, fixed_max: 100.0 }
  depth = Axis { ..spanning(-33.0, -12.0), fixed_max: -10.0 }
  expect ticks(layout(room_for(8), [humidity, depth]))
    == ["0 20 40 60 80 100", "-35 -30 -25 -20 -15 -10"]
}

test "data is never cut off to keep a fixed end" {
  axis = spanning(-1.0, 101.0)
  plot = room_for(20)
  expect layout(plot, [Axis { ..axis, fixed_min: 0.0 }]) fails :no_layout([:fixed_min(0)])
  expect layout(plot, [Axis { ..axis, fixed_max: 100.0 }]) fails :no_layout([:fixed_max(0)])
  expect layout(plot, [Axis { ..axis, fixed_min: 200.0, fixed_max: -200.0 }]) fails :no_layout([
    :fixed_min(0),
    :fixed_max(0),
  ])
}

test "an axis can't be fixed to a single point" {
  point = fixed(5.0, 5.0)
  expect layout(room_for(6), [point]) fails :no_layout([:fixed_max(0)])
}

test "fixed ends that no round step fits get a step with as few digits as can be" {
  expect ticks(layout(room_for(8), [fixed(0.0, 360.0), fixed(0.0, 100.0)]))
    == ["0 90 180 270 360", "0 25 50 75 100"]
  expect ticks(layout(room_for(4), [fixed(0.0, 1024.0)])) == ["0 256 512 768 1024"]

  // A step that divides 3 is too small to reach 97.
  expect layout(room_for(8), [fixed(3.0, 97.0)]) fails :no_layout([:fixed_min(0)])
}

test "an end whose divisors all have too many digits, or need too many ticks, is named" {
  axis = Axis { ..spanning(0.0, 60_000.0), fixed_min: 0.0, fixed_max: 65_535.0 }
  expect layout(usual_plot, [axis]) fails :no_layout([:fixed_max(0)])
}
