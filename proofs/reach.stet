// Shows that the axes which can reach their level values can all do so on the finest grid.
part of reach

spec fn is_finest(grid: Grid, axes: [Series], room: Room) -> Bool {
  rules.is_wanted(grid, room)
    and (every series in axes { rules.can_go_on(series, grid) })
    and every other: Grid {
      if rules.is_wanted(other, room)
          and (every series in axes { rules.can_go_on(series, other) }) {
        other.intervals <= grid.intervals
      }
    }
}

proof fn finest_candidate_is_finest(options: [Options], axes: [Series], grid: Grid, room: Room) {
  require search.are_options_for(options, axes, room), search.is_candidate(options, grid, room)
  require every series in axes { series.level is none }
  require every other: Grid {
    if search.is_candidate(options, other, room) { other.intervals <= grid.intervals }
  }

  claim is_finest(grid, axes, room)

  search.fits_decide(options, axes, grid, room)
  prove every other: Grid {
    if rules.is_wanted(other, room) and (every series in axes { rules.can_go_on(series, other) }) {
      other.intervals <= grid.intervals
    }
  } by {
    tried = Grid { intervals: other.intervals }
    search.fits_decide(options, axes, tried, room)
  }
}

proof fn finest_grid_decides(axes: [Series], grid: Grid, room: Room) {
  require is_finest(grid, rules.without_levels(axes), room)
  claim every index, axis in axes {
    rules.can_reach(axes, index, room) == rules.can_go_on(axis.reaching(axis.level), grid)
  } by {
    one_axis_is_decided(axes, index, grid, room)
  }

  claim rules.is_possible(rules.reaching_what_they_can(axes, room), room)
}

proof fn one_axis_is_decided(axes: [Series], index: Int, grid: Grid, room: Room) {
  require 0 <= index < axes.size, is_finest(grid, rules.without_levels(axes), room)

  (axis, without_levels) = (axes[index], rules.without_levels(axes))
  reaching = axis.reaching(axis.level)
  claim rules.can_reach(axes, index, room) == rules.can_go_on(reaching, grid)

  trial = without_levels.with_item_at(index, reaching)

  prove every other: Grid {
    if rules.is_wanted(other, room) and (every series in trial { rules.can_go_on(series, other) }) {
      rules.can_go_on(reaching, grid)
    }
  } by {
    // Any grid where it's reached also suits the axes without level values, so it's no finer.
    prove other.intervals <= grid.intervals
    more_intervals_still_reach(axis, other, grid)
  }
}

proof fn more_intervals_still_reach(axis: Series, grid: Grid, finer: Grid) {
  reaching = axis.reaching(axis.level)

  require grid.intervals <= finer.intervals
  require rules.can_go_on(reaching, grid), rules.can_go_on(axis.without_level(), finer)

  claim rules.can_go_on(reaching, finer)

  prove every rival: Rival {
    if rules.is_step(axis.kind, rival.step)
        and rules.grants(reaching, rival.step, rival.first, grid) {
      rules.can_go_on(reaching, finer)
    }
  } by {
    ticks_still_reach(axis, rival.step, rival.first, grid, finer)
  }
}

proof fn ticks_still_reach(axis: Series, step: Number, first: Int, grid: Grid, finer: Grid) {
  reaching = axis.reaching(axis.level)

  require grid.intervals <= finer.intervals, rules.can_go_on(axis.without_level(), finer)
  require rules.is_step(axis.kind, step), rules.grants(reaching, step, first, grid)

  claim rules.can_go_on(reaching, finer)

  last = first + grid.intervals
  if axis.fixed_min is some(bottom) and axis.fixed_max is some(top) {
    // The value is between the ends, so any ticks that have those ends reach it.
    if axis.level is some(value) {
      number.order_follows_from_tick(bottom, value, first, step)
      number.order_follows_from_tick(top, value, last, step)
      prove every other: Number {
        every offset: Offset {
          if rules.grants(axis.without_level(), other, offset.steps, finer) {
            rules.grants(reaching, other, offset.steps, finer)
          }
        }
      } by {
        number.larger_value_has_more(bottom, value, offset.steps, other)
        number.larger_value_has_more(value, top, offset.steps + finer.intervals, other)
      }
    }
  } else {
    // The step stays, and the new intervals go at an end that's free.
    moved = Offset { steps: if axis.fixed_max is none { first } else { last - finer.intervals } }
    prove rules.grants(reaching, step, moved.steps, finer)
  }
}
