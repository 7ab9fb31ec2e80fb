import ./samples { spanning }

fn best_intervals(ranges: [(F64, F64)], max_intervals: Int) -> Int? {
  axes = ranges.map(((low, high)) => Series.of(spanning(low, high)))
  room = Room { min_intervals: 1, max_intervals, limits: [] }
  best_grid(options_for(axes, room), room).map(grid => grid.intervals)
}

test "the tick count is weighed for all axes together" {
  expect best_intervals([(0.0, 70.0)], 8) == 7
  expect best_intervals([(0.0, 30.0)], 8) == 6

  // Steps of 25 and 10 waste only 5 in 75, which beats what either would choose alone.
  expect best_intervals([(0.0, 70.0), (0.0, 30.0)], 8) == 3
}

test "a tie goes to shorter steps, and then to more ticks" {
  expect best_intervals([(0.0, 25.0)], 12) == 5
  expect best_intervals([(0.0, 100.0)], 12) == 10
}

expect best_intervals([(-1.0, 1.0)], 1) is none
