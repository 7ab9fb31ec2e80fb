// Works out which level values the axes can still reach, when they can't be level.
import ./fitting { Grid, Options }
import ./number { Number, Offset }
import ./request { Room }
import ./rules
import ./search
import ./series { Series }
import ./steps { Rival }

part proofs/reach

// Returns the axes with each level value that's within reach as one that only has to be reached,
// and without the others. Returns none if there's no layout even without level values.
pub fn within_reach(axes: [Series], room: Room) -> List<Series>? {
  claim (result is not none) == rules.is_possible(rules.without_levels(axes), room)
  claim if result is some(kept) {
    kept == rules.reaching_what_they_can(axes, room) and rules.is_possible(kept, room)
  }

  // More intervals never put a value out of reach, so this one grid decides for every axis.
  options = search.options_for(axes.map(axis => axis.without_level()), room)
  grid = try search.finest_grid(options, room)
  proof finest_candidate_is_finest(options, rules.without_levels(axes), grid, room)
  proof finest_grid_decides(axes, grid, room)
  axes.map(axis => axis.reaching(level_reached(axis, grid, room)))
}

// Returns the level value, if the axis can reach it on this grid.
fn level_reached(axis: Series, grid: Grid, room: Room) -> Number? {
  proved require rules.is_within(grid, room.max_intervals)
  claim result == if rules.can_go_on(axis.reaching(axis.level), grid) { axis.level } else { none }

  level = try axis.level
  options = Options(axis.reaching(level), room.max_intervals)
  proof fitting.best_fit_is_best(options, grid)
  if options.place(grid) is none { none } else { level }
}
