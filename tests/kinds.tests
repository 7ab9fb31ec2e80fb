// Axes of counts, seconds, bytes and degrees, as a caller sees them.
import gridlines { Axis, Kind, Plot, Problem, layout }

const plot = Plot { height: 400.0 }

fn axis(kind: Kind, low: F64, high: F64) -> Axis { Axis { low, high, label_height: 12.0, kind } }

test "a level value or a fixed end that isn't whole is refused, with its axis" {
  errors = Axis { ..axis(:count, 0.0, 3.0), level: 0.5 }
  expect layout(plot, [axis(:plain, 0.0, 1.0), errors]) fails :not_whole(1)
  expect layout(plot, [Axis { ..axis(:bytes, 0.0, 10.0), fixed_max: 10.5 }]) fails :not_whole(0)
  expect layout(plot, [Axis { ..axis(:degrees, 0.0, 9.0), fixed_min: -0.5 }]) fails :not_whole(0)
  expect "{Problem.not_whole(1)}"
    == "axis 1's level value and fixed ends have to be whole numbers of its smallest unit"
}

test "seconds only have to be whole in nanoseconds" {
  brief = axis(:seconds, 0.0, 3.5e-9)
  expect layout(plot, [Axis { ..brief, level: 1e-9 }]).level is :on_gridline(_)
  expect layout(plot, [Axis { ..brief, level: 1.5e-9 }]) fails :not_whole(0)
}

test "an axis's other mistakes come before a value that isn't whole" {
  expect layout(plot, [Axis { ..axis(:count, 3.0, 0.0), level: 0.5 }]) fails :low_above_high(0)
  expect layout(plot, [Axis { ..axis(:count, 0.0, 3.0), level: 0.0 / 0.0 }]) fails :not_finite(0)
}
