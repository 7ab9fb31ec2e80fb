// Shows that the grids which the search weighs stand for every possible layout, and that the one
// which wins would also win among fewer.
part of search

pub proof fn candidates_are_enough(options: [Options], axes: [Series], room: Room) {
  require are_options_for(options, axes, room)
  claim rules.is_possible(axes, room) == any grid: Grid { is_candidate(options, grid, room) }

  prove every grid: Grid {
    if is_candidate(options, grid, room) {
      every series in axes { rules.can_go_on(series, grid) }
    }
  } by {
    fits_decide(options, axes, grid, room)
  }

  prove every grid: Grid {
    if rules.is_wanted(grid, room) and (every series in axes { rules.can_go_on(series, grid) }) {
      is_candidate(options, tried_for(options, grid), room)
    }
  } by {
    prove every series in axes { rules.can_go_on(series, tried_for(options, grid)) }
  }
}

// Without level values, only the lowest gridline is tried for them.
spec fn tried_for(options: [Options], grid: Grid) -> Grid {
  if has_level(options) { grid } else { Grid { intervals: grid.intervals } }
}

pub proof fn fits_decide(options: [Options], axes: [Series], grid: Grid, room: Room) {
  require are_options_for(options, axes, room), rules.is_within(grid, room.max_intervals)
  claim all_go_on(options, grid) == every series in axes { rules.can_go_on(series, grid) }

  prove every index, each in options {
    (each.best_on(grid) is not none) == rules.can_go_on(axes[index], grid)
  } by {
    fitting.best_fit_is_best(each, grid)
  }
}

spec fn comes_before(grid: Grid, intervals: Int, level_row: Int) -> Bool {
  grid.intervals < intervals or (grid.intervals == intervals and grid.level_row < level_row)
}

// Whether `best` is as good as every grid that's tried before this one.
spec fn leads(best: Grid?, options: [Options], room: Room, intervals: Int, level_row: Int) -> Bool {
  (if best is some(grid) { is_candidate(options, grid, room) }) and every other: Grid {
    if is_candidate(options, other, room) and comes_before(other, intervals, level_row) {
      best is some(grid) and merit_on(options, grid).is_as_good(merit_on(options, other))
    }
  }
}

proof fn has_positive_merit(options: [Options], grid: Grid) {
  require all_go_on(options, grid), grid.intervals > 0
  claim merit_on(options, grid).is_positive()

  rules.merit_is_positive(series_of(options), steps_on(options, grid), grid.intervals)
}

spec fn Score.outranks(self, other: Score) -> Bool {
  (ours, theirs) = (@merit(), other.merit())
  ours.is_as_good(theirs) and (not theirs.is_as_good(ours) or @looks_better(other))
}

spec fn Score.looks_better(self, other: Score) -> Bool {
  if @crossings != other.crossings { return @crossings < other.crossings }
  if @digit_count != other.digit_count { return @digit_count < other.digit_count }
  if @intervals != other.intervals { return @intervals > other.intervals }
  @shift < other.shift
}

spec fn is_scored(options: [Options], grid: Grid) -> Bool {
  all_go_on(options, grid) and score(options, grid) returns _
}

spec fn has_score(options: [Options], grid: Grid, known: Score) -> Bool {
  is_scored(options, grid) and score(options, grid) == known
}

// Whether a grid is the other one, has a better score, or has as good a one and is tried first.
spec fn is_preferred(options: [Options], grid: Grid, other: Grid) -> Bool {
  if not (is_scored(options, grid) and is_scored(options, other)) { return false }
  (ours, theirs) = (score(options, grid), score(options, other))
  theirs.merit().is_positive()
    and not theirs.outranks(ours)
    and (ours.outranks(theirs) or not comes_before(other, grid.intervals, grid.level_row))
}

// Whether a grid is a candidate, and is preferred to every other. Only one can be.
pub spec fn wins(options: [Options], grid: Grid, room: Room) -> Bool {
  opaque
  is_candidate(options, grid, room) and every other: Grid {
    if is_candidate(options, other, room) { is_preferred(options, grid, other) }
  }
}

// Whether a grid has been tried, and is preferred to every other that has.
spec fn wins_so_far(
  options: [Options],
  grid: Grid,
  room: Room,
  intervals: Int,
  level_row: Int,
) -> Bool {
  comes_before(grid, intervals, level_row) and every other: Grid {
    if is_candidate(options, other, room) and comes_before(other, intervals, level_row) {
      is_preferred(options, grid, other)
    }
  }
}

// A grid that outranks the leader is preferred to every grid that the leader was preferred to.
proof fn outranking(options: [Options], grid: Grid, next: Score, leader: Grid, so_far: Score) {
  require has_score(options, grid, next), has_score(options, leader, so_far), next.outranks(so_far)
  require next.merit().is_positive(), so_far.merit().is_positive()
  claim every other: Grid {
    if is_preferred(options, leader, other) { is_preferred(options, grid, other) }
  }
}

// The grid that wins among many still wins among fewer, if it's one of them.
pub proof fn winner_stays(options: [Options], grid: Grid, room: Room, next: Grid, narrower: Room) {
  require wins(options, grid, room), wins(options, next, narrower), narrower.is_part_of(room)
  claim if grid.intervals >= narrower.min_intervals { next == grid }
}

pub proof fn best_candidate_is_best(options: [Options], axes: [Series], best: Grid, room: Room) {
  require are_options_for(options, axes, room), is_candidate(options, best, room)
  require every other: Grid {
    if is_candidate(options, other, room) {
      merit_on(options, best).is_as_good(merit_on(options, other))
    }
  }

  claim rules.is_best(axes, steps_on(options, best), best.intervals, room)

  prove series_of(options) == axes

  prove every grid: Grid {
    every others: List<Number> {
      if rules.is_wanted(grid, room)
          and rules.all_can_use(axes, others, grid)
          and rules.all_are_allowed(axes, others) {
        merit_on(options, best).is_as_good(rules.merit(axes, others, grid.intervals))
      }
    }
  } by {
    tried = tried_for(options, grid)
    best_fits_are_best(options, others, tried, room)
    has_positive_merit(options, tried)
    rules.merit_is_positive(axes, others, grid.intervals)

    // The best grid is as good as this grid's best fits, which are as good as these steps.
    rules.as_good_is_transitive(
      merit_on(options, best),
      merit_on(options, tried),
      rules.merit(axes, others, grid.intervals),
    )
  }
}

proof fn best_fits_are_best(options: [Options], others: [Number], grid: Grid, room: Room) {
  axes = series_of(options)

  require are_options_for(options, axes, room),
    rules.is_within(grid, room.max_intervals),
    rules.all_can_use(axes, others, grid),
    rules.all_are_allowed(axes, others)

  claim all_go_on(options, grid)
    and merit_on(options, grid).is_as_good(rules.merit(axes, others, grid.intervals))

  prove every index, each in options {
    rules.serves_as_well(axes[index], each.step_on(grid), others[index])
  } by {
    fitting.best_fit_is_best(each, grid)
  }

  rules.better_steps_have_more_merit(axes, steps_on(options, grid), others, grid.intervals)
}

pub proof fn free_axes_are_possible(options: [Options], axes: [Series], room: Room) {
  require are_options_for(options, axes, room)
  claim if room.max_intervals >= max(2, room.min_intervals)
      and (every series in axes { rules.is_free(series) }) {
    rules.is_possible(axes, room)
  } by {
    fits_decide(options, axes, rules.centered(), room)
    rules.more_ticks_suit_free_axes(axes, room)
  }
}
