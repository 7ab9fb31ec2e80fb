fn labeled(kind: Kind, step: F64, ticks: [F64]) -> Text {
  kind.labels(exact(step), ticks.map(exact)).join(", ")
}

// The label of each of these steps, on an axis of its own.
fn named(kind: Kind, steps: [F64]) -> Text {
  steps.map(step => labeled(kind, step, [step])).join(", ")
}

test "a step is written in the largest unit that divides it" {
  expect named(:count, [250.0, 2500.0, 3e3, 1e7, 2e9, 5e12, 1e15])
    == "250, 2500, 3k, 10M, 2G, 5T, 1000T"
  expect named(:seconds, [1e-9, 25e-6, 1.5, 90.0, 5400.0, 129_600.0, 604_800.0])
    == "1 ns, 25 µs, 1500 ms, 90 s, 90 min, 36 h, 7 d"
  expect named(:bytes, List.filled_by(6, power => 3.0 * F64(1024.pow(power))))
    == "3 B, 3 KiB, 3 MiB, 3 GiB, 3 TiB, 3 PiB"
  expect named(:degrees, [45.0, 9000.0]) == "45°, 9000°"

  // No float prints as this.
  huge = Number { units: Integer.from_int(3 << 60), places: 0 }
  expect Kind.bytes.labels(huge, [huge]) == ["3072 PiB"]
}

test "every tick has the step's unit, except zero" {
  expect labeled(:seconds, 1800.0, [-1800.0, 0.0, 1800.0, 3600.0]) == "-30 min, 0, 30 min, 60 min"
  expect labeled(:count, 500.0, [-1000.0, -500.0, 0.0]) == "-1000, -500, 0"
}

expect labeled(:plain, 0.5, [-1500.5, 2000.0]) == "-1500.5, 2000"
