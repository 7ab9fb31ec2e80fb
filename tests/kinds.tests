// Axes of counts, seconds, bytes and degrees, as a caller sees them.
import gridlines { Axis, Kind, Layout, Plot, Problem, layout }

const plot = Plot { height: 400.0 }

fn axis(kind: Kind, low: F64, high: F64) -> Axis { Axis { low, high, label_height: 12.0, kind } }

fn from_zero(kind: Kind, low: F64, high: F64) -> Axis {
  Axis { ..axis(kind, low, high), level: 0.0 }
}

fn labels(chosen: Layout) -> List<Text> { chosen.scales.map(scale => scale.labels.join(", ")) }

// The first two labels and the last, on each axis.
fn outline(chosen: Layout) -> List<Text> {
  chosen.scales.map(scale => {
    "{scale.labels[0]}, {scale.labels[1]} to {scale.labels[chosen.tick_count - 1]}"
  })
}

test "a level value or a fixed end that isn't whole is refused, with its axis" {
  errors = Axis { ..axis(:count, 0.0, 3.0), level: 0.5 }
  expect layout(plot, [axis(:plain, 0.0, 1.0), errors]) fails :not_whole(1)
  expect layout(plot, [Axis { ..axis(:bytes, 0.0, 10.0), fixed_max: 10.5 }]) fails :not_whole(0)
  expect layout(plot, [Axis { ..axis(:degrees, 0.0, 9.0), fixed_min: -0.5 }]) fails :not_whole(0)
  expect "{Problem.not_whole(1)}"
    == "axis 1's level value and fixed ends have to be whole numbers of its smallest unit"
}

test "seconds only have to be whole in nanoseconds" {
  brief = axis(:seconds, 0.0, 3.5e-9)
  expect layout(plot, [Axis { ..brief, level: 1e-9 }]).level is :on_gridline(_)
  expect layout(plot, [Axis { ..brief, level: 1.5e-9 }]) fails :not_whole(0)
}

test "an axis's other mistakes come before a value that isn't whole" {
  expect layout(plot, [Axis { ..axis(:count, 3.0, 0.0), level: 0.5 }]) fails :low_above_high(0)
  expect layout(plot, [Axis { ..axis(:count, 0.0, 3.0), level: 0.0 / 0.0 }]) fails :not_finite(0)
}

test "a count has no tick at half an error" {
  chosen = layout(plot, [from_zero(:count, 0.0, 3.0), from_zero(:plain, 0.0, 580.0)])
  expect labels(chosen) == ["0, 1, 2, 3", "0, 200, 400, 600"]
}

test "a large count has short labels" {
  axes = [axis(:plain, 181.3, 199.62), from_zero(:count, 31e6, 118e6)]
  chosen = layout(Plot { height: 500.0 }, axes)
  expect outline(chosen) == ["178, 180 to 202", "0, 10M to 120M"] and chosen.tick_count == 13
}

test "a count's data may hold fractions" {
  chosen = layout(plot, [axis(:count, 0.2, 0.4)])
  expect labels(chosen) == ["0, 1"] and chosen.scales[0].share == 0.2
}

test "a plain axis's labels are its ticks as they print" {
  expect labels(layout(Plot { height: 72.0 }, [axis(:plain, -2.5, 5.0)])) == ["-2.5, 0.0, 2.5, 5.0"]
}

test "steps of 1 GiB and 50 ms tie with 512 MiB and 25 ms, and win by having fewer digits" {
  chosen = layout(plot, [from_zero(:bytes, 1.2e9, 7.3e9), from_zero(:seconds, 0.012, 0.34)])
  expect outline(chosen) == ["0, 1 GiB to 7 GiB", "0, 50 ms to 350 ms"] and chosen.tick_count == 8
  expect chosen.scales.map(scale => "{scale.step}") == ["1073741824", "0.05"]
}

test "seconds and counts may be negative" {
  chosen = layout(plot, [from_zero(:seconds, -1500.0, 9800.0), from_zero(:count, -800.0, 5600.0)])
  expect labels(chosen) == [
    "-30 min, 0, 30 min, 60 min, 90 min, 120 min, 150 min, 180 min",
    "-1k, 0, 1k, 2k, 3k, 4k, 5k, 6k",
  ]
  expect chosen.level == :on_gridline(1)
}

test "a long time goes by a round count of days" {
  expect outline(layout(plot, [axis(:seconds, 0.0, 3e6)])) == ["0, 5 d to 35 d"]
}

test "a compass goes by 90 degrees, and by 40 if it's plain" {
  wind = from_zero(:plain, 0.4, 17.3)
  compass = Axis { ..axis(:degrees, 5.0, 355.0), fixed_min: 0.0, fixed_max: 360.0 }
  expect labels(layout(Plot { height: 360.0 }, [wind, compass]))
    == ["0, 5, 10, 15, 20", "0, 90°, 180°, 270°, 360°"]
  expect outline(layout(Plot { height: 360.0 }, [wind, Axis { ..compass, kind: :plain }]))
    == ["0, 2 to 18", "0, 40 to 360"]
}

test "an axis of any kind reaches a level value that's prevented" {
  errors = Axis { ..from_zero(:count, 2.0, 3.0), fixed_min: 0.0 }
  chosen = layout(plot, [errors, from_zero(:seconds, -50.0, 170.0)])
  expect chosen.level == :prevented_by([:fixed_min(0)])
  expect labels(chosen) == ["0, 1, 2, 3, 4", "-1 min, 0, 1 min, 2 min, 3 min"]
}

test "an end is named if only a fraction of a count would do" {
  flag = Axis { ..axis(:count, 0.0, 1.0), fixed_min: 0.0, fixed_max: 1.0 }
  expect layout(plot, [flag, axis(:plain, -5.0, 5.0)]) fails :no_layout([:fixed_max(0)])
}

test "an axis can be fixed at half a second" {
  chosen = layout(plot, [Axis { ..axis(:seconds, 0.0, 0.4), fixed_min: 0.0, fixed_max: 0.5 }])
  expect outline(chosen) == ["0, 50 ms to 500 ms"] and chosen.tick_count == 11
}

fn steady(kind: Kind, value: F64, level: F64? = none) -> Text {
  chosen = layout(plot, [Axis { ..axis(kind, value, value), level }])
  expect chosen.tick_count == 17
  outline(chosen)[0]
}

test "a steady reading gets the largest round step that can't take it past zero" {
  expect steady(:bytes, 8589934592.0) == "4096 MiB, 4608 MiB to 12288 MiB"
  expect steady(:seconds, 250.0) == "135 s, 150 s to 375 s"
  expect steady(:seconds, -240.0) == "-360 s, -345 s to -120 s"
  expect steady(:count, -31.5) == "-39, -38 to -23"
}

test "a steady reading's step divides it, if it has to be a tick" {
  expect steady(:seconds, 250.0, level: 250.0) == "170 s, 180 s to 330 s"
}

test "a steady reading near zero gets the smallest unit, and zero gets 1" {
  expect steady(:count, 5.0) == "0, 1 to 16"
  expect steady(:seconds, 1e-10) == "0, 1 ns to 16 ns"
  expect steady(:seconds, 0.0) == "0, 1 s to 16 s"
}

fn fixed(kind: Kind, high: F64) -> Axis {
  Axis { ..axis(kind, 0.0, high), fixed_min: 0.0, fixed_max: high }
}

test "fixed ends may get steps that aren't round" {
  axes = [fixed(:seconds, 1814400.0), fixed(:bytes, 9663676416.0)]
  expect labels(layout(Plot { ..plot, max_ticks: 4 }, axes))
    == ["0, 7 d, 14 d, 21 d", "0, 3 GiB, 6 GiB, 9 GiB"]
}

test "a step that isn't round has up to three digits, in the largest unit that divides it" {
  short = Plot { ..plot, max_ticks: 2 }
  expect labels(layout(short, [fixed(:seconds, 999.0 * 86400.0), fixed(:bytes, 1e9)]))
    == ["0, 999 d", "0, 1000000000 B"]

  // These are 9765625 KiB and 1665 min.
  long = each(fixed(:bytes, 1e10), fixed(:seconds, 99_900.0), fixed(:count, 1001.0))
  expect layout(short, [long]) fails :no_layout([:fixed_max(0)])
}

test "a round step may have more than three digits" {
  expect outline(layout(plot, [axis(:bytes, 0.0, 1.7e19)])) == ["0, 1024 PiB to 15360 PiB"]
}

test "a count's level value gets a step that isn't round, or is named if there's no room" {
  (time, memory) = (from_zero(:seconds, 0.0, 5400.0), from_zero(:bytes, 1.2e9, 7.3e9))
  count = Axis { ..axis(:count, 0.0, 5000.0), level: 971.0 }
  level = layout(plot, [time, count, memory])
  expect level.level == :on_gridline(1) and level.tick_count == 9
  expect outline(level) == ["-15 min, 0 to 105 min", "0, 971 to 7768", "-1 GiB, 0 to 7 GiB"]

  prevented = layout(plot, [time, Axis { ..count, high: 50_000.0 }, memory])
  expect prevented.level == :prevented_by([:height, :level(1)])
  expect labels(prevented) == ["0, 2 h", "0, 50k", "0, 8 GiB"]
}

test "degrees and bytes may be negative" {
  chosen = layout(plot, [from_zero(:degrees, -400.0, 1500.0), from_zero(:bytes, -3e6, 9e6)])
  expect chosen.level == :on_gridline(3) and chosen.tick_count == 13
  expect outline(chosen) == ["-540°, -360° to 1620°", "-3 MiB, -2 MiB to 9 MiB"]
}

test "an end that's fixed at 16 PiB is read as a power of two, and one at 32 PiB isn't" {
  disk = Axis { ..axis(:bytes, 0.0, 1e16), fixed_min: 0.0 }
  expect outline(layout(plot, [Axis { ..disk, fixed_max: F64(1 << 54) }])) == ["0, 1 PiB to 16 PiB"]
  expect layout(plot, [Axis { ..disk, fixed_max: F64(1 << 55) }]) fails :no_layout([:fixed_max(0)])
}
