import ./request { Axis }
import ./samples { spanning }

fn listed(axis: Axis, max_intervals: Int) -> Text {
  worth_trying(Series.of(axis), max_intervals).map(step => "{step.size}").join(" ")
}

test "the steps run from too fine to larger than every value" {
  expect listed(spanning(-3.0, 4.0), 9) == "0.1 0.2 0.25 0.5 1 2 2.5 5 10 20 25 50"
}

test "a step that isn't round ranks as twice its size for each digit, and loses a tie" {
  steps = listed(Axis { ..spanning(32.0, 61.0), level: 32.0 }, 16).split(' ').list()
  expect steps.filter(
    step => ["0.8", "1.6", "2", "3.2", "4", "5", "6.25", "8", "10", "50"].has(step)
  ) == ["0.8", "2", "5", "1.6", "4", "10", "3.2", "8", "50", "6.25"]
}

test "a single value gets the largest power of ten that can't take it past zero" {
  expect listed(spanning(1234.5, 1234.5), 9) == "100"
  expect listed(spanning(1.0 / 3.0, 1.0 / 3.0), 9) == "0.01"
  expect listed(spanning(0.0, 0.0), 9) == "1"

  sign = each(1.0, -1.0)
  values = [15.9, 16.0, 159.99, 160.0, 160.01].map(value => sign * value)
  expect values.map(value => listed(spanning(value, value), 16)) == ["0.1", "1", "1", "10", "10"]
}

test "a single value that has to be a tick gets a step that can't take it past zero" {
  sign = each(1.0, -1.0)
  flat = Axis { ..spanning(sign * 200.0, sign * 200.0), level: sign * 200.0 }
  expect [2, 3, 20, 21, 200, 201].map(room => listed(flat, room))
    == ["100", "10", "10", "1", "1", "0.1"]
  expect listed(flat, Int.max_value()) == "0.00000000000000001"
  expect listed(Axis { ..spanning(0.0, 0.0), level: 0.0 }, 9) == "1"
}

test "other digits are only tried if they could divide a value that has to be a tick" {
  expect digit_choices(Series.of(Axis { ..spanning(0.0, 7.0), fixed_min: 0.0 })) == [1, 2, 25, 5]
  choices = digit_choices(Series.of(Axis { ..spanning(0.0, 7.0), fixed_max: 7.0 }))
  expect choices.has(7) and choices.has(35) and choices.has(512) and not choices.has(3)
}

expect [5, 25, 128].map(digits => plain_step(digits, -3).digit_count) == [1, 2, 3]

test "a step of 7 d or 3 GiB has one digit and isn't round, so two of them quarter the worth" {
  (kind, end, size) =
    each((Kind.seconds, 1814400.0, "604800"), (Kind.bytes, 9663676416.0, "3221225472"))
  axis = Axis { ..spanning(0.0, end), fixed_max: end, kind }
  found = worth_trying(Series.of(axis), 3).filter(step => step.size.text() == size)
  expect found.map(step => (step.digit_count, step.roughness)) == [(1, 1)]
}
