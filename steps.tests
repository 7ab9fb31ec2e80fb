fn listed(axis: Axis, max_intervals: Int) -> Text {
  worth_trying(axis, max_intervals).map(step => "{step.size}").join(" ")
}

test "the steps run from too fine to larger than every value" {
  expect listed(Axis { low: -3.0, high: 4.0 }, 9) == "0.1 0.2 0.25 0.5 1 2 2.5 5 10 20 25 50"
}

test "a single value gets one step, of about its own size" {
  expect listed(Axis { low: 1234.5, high: 1234.5 }, 9) == "1000"
  expect listed(Axis { low: 1.0 / 3.0, high: 1.0 / 3.0 }, 9) == "0.1"
  expect listed(Axis { low: 0.0, high: 0.0 }, 9) == "1"
}
