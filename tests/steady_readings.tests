// Series that have just one value.
import gridlines { Axis, Kind, layout }
import ../samples {
  at_least, labels, level_at, outline, ranges, room_for, shares, spanning, ticks, usual_plot,
  with_zero,
}

// The ticks that a plain one gets.

test "a series with one value uses no height, and still gets ticks" {
  chosen = layout(room_for(4), [spanning(5.0, 5.0), spanning(0.0, 0.0)])
  expect ticks(chosen) == ["3 4 5 6 7", "0 1 2 3 4"]
  expect chosen.scales.map(scale => scale.share) == [0.0, 0.0]
}

test "a steady reading gets ticks close around it" {
  pressure = layout(usual_plot, [spanning(1013.25, 1013.25)])
  expect ranges(pressure) == ["940 to 1100 by 10"] and pressure.tick_count == 17

  frost = layout(usual_plot, [spanning(-5.0, -5.0), spanning(-6.0, 14.0)])
  expect ranges(frost) == ["-5.5 to -4.5 by 0.1", "-6 to 14 by 2"] and frost.tick_count == 11

  expect ranges(layout(usual_plot, [spanning(0.0, 0.0)])) == ["0 to 16 by 1"]
}

test "a single value can be level" {
  flat = level_at(36.6, 36.6, 36.6)
  chosen = layout(room_for(2), [flat, with_zero(-1.0, 1.0)])
  expect ticks(chosen) == ["36.5 36.6 36.7", "-1 0 1"]
}

test "a flat series that's fixed or level at its own value stays near it" {
  uptime = Axis { ..spanning(100.0, 100.0), fixed_max: 100.0 }
  expect ranges(layout(room_for(16), [uptime, spanning(0.0, 75.0)]))
    == ["85 to 100 by 1", "0 to 75 by 5"]

  index = level_at(100.0, 100.0, 100.0)
  expect ranges(layout(room_for(16), [index, with_zero(-8.0, 7.0)]))
    == ["92 to 107 by 1", "-8 to 7 by 1"]
}

test "a steady reading that's its own level value only has to be a tick if that isn't prevented" {
  pressure = level_at(1013.25, 1013.25, 1013.25)
  expect ranges(layout(usual_plot, [pressure])) == ["1013.17 to 1013.33 by 0.01"]

  shut_out = Axis { ..with_zero(1.0, 17.0), fixed_min: 1.0 }
  expect ranges(layout(usual_plot, [pressure, shut_out])) == ["940 to 1100 by 10", "1 to 17 by 1"]
}

test "a lone bar's axis doesn't cross zero" {
  expect ranges(layout(room_for(16), [with_zero(35.0, 35.0)])) == ["0 to 65 by 5"]
  expect ranges(layout(room_for(16), [with_zero(-35.0, -35.0)])) == ["-65 to 0 by 5"]
}

test "a flat series under a fixed end isn't taken across zero for the sake of more ticks" {
  idle = Axis { ..spanning(3.0, 3.0), fixed_max: 100.0 }
  expect ranges(layout(room_for(16), [idle])) == ["0 to 100 by 10"]
}

test "a steady reading keeps its step, whatever the minimum" {
  axes = [spanning(1013.25, 1013.25), spanning(0.0, 1.0, :count)]
  expect labels(layout(usual_plot, axes)) == ["1010, 1020", "0, 1"]
  expect labels(layout(at_least(4), axes)) == ["1000, 1010, 1020, 1030", "0, 1, 2, 3"]
}

// The ticks that any other kind gets.

fn steady(kind: Kind, value: F64, level: F64? = none) -> Text {
  chosen = layout(usual_plot, [Axis { ..spanning(value, value, kind), level }])
  expect chosen.tick_count == 17
  outline(chosen)[0]
}

test "a steady reading gets the largest round step that can't take it past zero" {
  expect steady(:bytes, 8589934592.0) == "4096 MiB, 4608 MiB to 12288 MiB"
  expect steady(:seconds, 250.0) == "135 s, 150 s to 375 s"
  expect steady(:seconds, -240.0) == "-360 s, -345 s to -120 s"
  expect steady(:count, -31.5) == "-39, -38 to -23"
}

test "a steady reading's step divides it, if it has to be a tick" {
  expect steady(:seconds, 250.0, level: 250.0) == "170 s, 180 s to 330 s"
}

test "a steady reading near zero gets the smallest unit, and zero gets 1" {
  expect steady(:count, 5.0) == "0, 1 to 16"
  expect steady(:seconds, 1e-10) == "0, 1 ns to 16 ns"
  expect steady(:seconds, 0.0) == "0, 1 s to 16 s"
}

// How one counts when layouts are weighed.

test "a series with one value is left out of the product of shares" {
  axes = [with_zero(0.0, 95.0), with_zero(-42.0, -3.0), with_zero(7.0, 7.0)]
  chosen = layout(usual_plot, axes)
  expect ranges(chosen) == ["-180 to 100 by 20", "-45 to 25 by 5", "-18 to 10 by 2"]
  expect chosen.tick_count == 15 and chosen.level == :on_gridline(9)
  expect shares(chosen)[2] == 0.0
  expect ticks(layout(usual_plot, axes[..2])) == ticks(chosen)[..2]
}

test "the digits of a flat series' step count, though it has no share" {
  dial = Axis { ..spanning(1.0, 1.0), fixed_min: 0.0, fixed_max: 6.0 }

  // Two intervals would give the second series the whole height, but the dial a step of 3.
  expect ranges(layout(room_for(3), [dial, spanning(0.0, 2.0)])) == ["0 to 6 by 2", "0 to 3 by 1"]
}

test "if every series has one value, zero, digits and then the tick count decide" {
  expect ticks(layout(room_for(4), [with_zero(7.0, 7.0)])) == ["0 2 4 6 8"]

  // With three intervals above zero, the smallest step that reaches 7 would be 2.5.
  expect ticks(layout(room_for(3), [with_zero(7.0, 7.0)])) == ["0 5 10"]
}
