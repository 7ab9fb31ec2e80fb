// Shows that the grids which the search weighs stand for every possible layout.
part of search

pub proof fn candidates_are_enough(options: [Options], axes: [Series], max_intervals: Int) {
  require are_options_for(options, axes, max_intervals)
  claim rules.is_possible(axes, max_intervals)
    == any grid: Grid { is_candidate(options, grid, max_intervals) }

  prove every grid: Grid {
    if is_candidate(options, grid, max_intervals) {
      every series in axes { rules.can_go_on(series, grid) }
    }
  } by {
    fits_decide(options, axes, grid, max_intervals)
  }

  prove every grid: Grid {
    if rules.is_within(grid, max_intervals)
        and (every series in axes { rules.can_go_on(series, grid) }) {
      is_candidate(options, tried_for(options, grid), max_intervals)
    }
  } by {
    prove every series in axes { rules.can_go_on(series, tried_for(options, grid)) }
    fits_decide(options, axes, tried_for(options, grid), max_intervals)
  }
}

// Without level values, only the lowest gridline is tried for them.
spec fn tried_for(options: [Options], grid: Grid) -> Grid {
  if has_level(options) { grid } else { Grid { intervals: grid.intervals } }
}

proof fn fits_decide(options: [Options], axes: [Series], grid: Grid, max_intervals: Int) {
  require are_options_for(options, axes, max_intervals), rules.is_within(grid, max_intervals)
  claim all_go_on(options, grid) == every series in axes { rules.can_go_on(series, grid) }

  prove every index, each in options {
    (each.best_on(grid) is not none) == rules.can_go_on(axes[index], grid)
  } by {
    fitting.best_fit_is_best(each, grid)
  }
}
