// Chooses ranges for several value axes on one plot together, so that their round ticks land on
// common gridlines and their zeros line up.

pub module

import ./blame
import ./fitting { Grid, Options }
import ./kinds
import ./number { exact }
import ./reach
import ./request { Room }
import ./rules
import ./search
import ./series { Series }

part promises, proofs/gridlines

pub type Axis = request.Axis
pub type Kind = kinds.Kind
pub type Plot = request.Plot
pub type Limit = request.Limit
pub type Problem = request.Problem
pub type Number = number.Number
pub type Scale = fitting.Scale

// What became of the values that were to be level.
pub type Level =
  | not_requested
  // They're all on this gridline, where 0 is the lowest.
  | on_gridline(Size)
  // These limits keep them apart. Each axis still reaches its own, unless no layout lets it.
  | prevented_by(List<Limit>)

// The ticks for a whole plot.
pub data Layout {
  // How many gridlines there are, evenly spaced from the bottom of the plot to its top.
  tick_count: Size,
  // One for each axis, in the order that they were given.
  scales: List<Scale>,
  level: Level,
}

// Chooses the ticks of all the axes together. Of the layouts with at least `min_ticks`, it returns
// the one with the greatest worth, which is the product of the series' shares, halved for each
// digit of each step that isn't round. A series with one value has no share in that.
export fn layout(plot: Plot, axes: [Axis]) -> Layout fails Problem {
  // These two have claims of their own, which say exactly what they return.
  spec wanted = Series.of_each(axes)
  spec room = request.room(plot, axes)

  // Bad input is refused for a mistake that it has, and other input only if no layout is possible.
  claim (succeeds or fails :no_layout(_)) == request.is_valid(plot, axes)
  claim if fails problem {
    problem is :no_layout(_) or request.is_mistake_in(problem, plot, axes)
  }

  claim if fails :no_layout(limits) { rule_out_every_layout(limits, wanted, room) }

  // promises.stet spells out what these say of a layout.
  claim if succeeds { result.fits_on(plot, axes) and result.shows(axes) }
  claim if succeeds {
    result.is_as_level_as_possible(wanted, room) and result.is_best(wanted, room)
  }

  claim if request.is_valid(plot, axes) and zeros_are_unhindered(axes, room) {
    succeeds and result.level is not :prevented_by(_)
  }

  request.check(plot, axes)
  choose(Series.of_each(axes), request.room(plot, axes))
}

// Returns the best layout whose values are level, or else the best in which they're prevented.
fn choose(wanted: [Series], room: Room) -> Layout fails Problem {
  proved require room.limits.size > 0 and every series in wanted { series.must_reach is none }

  // The tie-breaks leave one winner, which `enough_ticks_stay` relies on.
  claim if succeeds {
    have_won(result.scales, result.tick_count, result.granted(wanted, room), room)
  }

  // If there's a layout with the level values, there's one without them.
  proof rules.levels_never_help(wanted, room)
  prove if (every series in wanted { series.level is none }) {
    rules.without_levels(wanted) == wanted
  }

  if best_layout(wanted, room) is some(best) { return best }

  fallback = best_reaching(wanted, room) else {
    without_levels = wanted.map(series => series.without_level())
    fail :no_layout(blame.limits_in_the_way(without_levels, room))
  }

  Layout { ..fallback, level: :prevented_by(blame.limits_in_the_way(wanted, room)) }
}

// Returns the best layout that reaches each level value that can be reached.
fn best_reaching(wanted: [Series], room: Room) -> Layout? {
  spec granted = rules.reaching_what_they_can(wanted, room)
  claim (result is not none) == rules.is_possible(rules.without_levels(wanted), room)
  claim if result is some(best) {
    rules.is_best(granted, best.steps(), best.tick_count - 1, room)
  }

  claim if result is some(best) {
    room.min_intervals <= best.tick_count - 1 <= room.max_intervals
      and best.grants(rules.without_levels(wanted))
  }

  claim if result is some(best) { best.reaches_all_it_can(wanted, room) }
  claim if result is some(best) { have_won(best.scales, best.tick_count, granted, room) }

  // Usually they can all be reached, and that's quicker to try than to work out.
  reaching_all = wanted.map(series => series.reaching(series.level))
  proof rules.all_reach_if_they_can(wanted, reaching_all, room)
  if best_layout(reaching_all, room) is some(best) { return best }

  reaching_some = reach.within_reach(wanted, room) else return none
  best_layout(reaching_some, room)
}

// Returns the best layout that gives the axes all that they ask for.
fn best_layout(wanted: [Series], room: Room) -> Layout? {
  claim (result is not none) == rules.is_possible(wanted, room)
  claim if room.max_intervals >= max(2, room.min_intervals)
      and (every series in wanted { rules.is_free(series) }) {
    result is not none
  }

  claim if result is some(best) {
    rules.is_best(wanted, best.steps(), best.tick_count - 1, room)
  }

  claim if result is some(best) {
    room.min_intervals <= best.tick_count - 1 <= room.max_intervals and best.grants(wanted)
  }

  claim if result is some(best) {
    best.reaches_all_it_can(wanted, room) and best.reaches_all_it_must(wanted)
  }

  claim if result is some(best) { have_won(best.scales, best.tick_count, wanted, room) }

  options = search.options_for(wanted, room)
  proof search.free_axes_are_possible(options, wanted, room)
  grid = try search.best_grid(options, room)
  scales = options.map(each => each.scale(grid))
  proof search.best_candidate_is_best(options, wanted, grid, room)
  prove is_win(Win { options, grid }, scales, grid.intervals + 1, wanted, room)
  has_level = wanted.any(series => series.level is not none)
  Layout {
    tick_count: grid.intervals + 1,
    scales,
    level: if has_level { :on_gridline(grid.level_row) } else { :not_requested },
  }
}

// The rest of this file defines the terms that only the helpers' claims use.

// The scales hold each series' data, with its fixed ends and its level value as ticks.
spec fn Layout.grants(self, wanted: [Series]) -> Bool {
  @scales.size == wanted.size
    and @level is not :prevented_by(_)
    and (@level is :not_requested) == (every series in wanted { series.level is none })
    and every index, series in wanted {
      scale = @scales[index]
      scale.ticks.size == @tick_count
        and scale.counts_in_steps()
        and scale.has_whole_ticks(series.kind)
        and scale.has_exact_labels(series.kind)
        and scale.holds(series.low, series.high)
        and (if series.fixed_min is some(end) { scale.has_tick(0, end) })
        and (if series.fixed_max is some(end) { scale.has_tick(@tick_count - 1, end) })
        and if series.level is some(level) and @level is :on_gridline(row) {
          scale.has_tick(row, level)
        }
    }
}

// Each axis reaches its series' `must_reach`. That's how `best_reaching` asks for a level value
// that needn't be a tick, so it's the means to `reaches_all_it_can`, which is about the caller's
// own.
spec fn Layout.reaches_all_it_must(self, wanted: [Series]) -> Bool {
  opaque
  @scales.size == wanted.size and every index, series in wanted {
    if series.must_reach is some(value) { @scales[index].holds(value, value) }
  }
}
