// Chooses ranges for several value axes on one plot together, so that their round ticks land on
// common gridlines and their zeros line up.

pub module

import ./blame
import ./fitting { Grid, Options }
import ./kinds
import ./number { exact }
import ./reach
import ./request { Room }
import ./rules
import ./search
import ./series { Series }

part proofs/gridlines

pub type Axis = request.Axis
pub type Kind = kinds.Kind
pub type Plot = request.Plot
pub type Limit = request.Limit
pub type Problem = request.Problem
pub type Number = number.Number
pub type Scale = fitting.Scale

// What became of the values that were to be level.
pub type Level =
  | not_requested
  // They're all on this gridline, where 0 is the lowest.
  | on_gridline(Size)
  // These limits keep them apart. Each axis still reaches its own, unless no layout lets it.
  | prevented_by(List<Limit>)

// The ticks for a whole plot.
pub data Layout {
  // How many gridlines there are, evenly spaced from the bottom of the plot to its top.
  tick_count: Size,
  // One for each axis, in the order that they were given.
  scales: List<Scale>,
  level: Level,
}

// Chooses the ticks of all the axes together. Of the layouts with at least `min_ticks`, it returns
// the one with the greatest worth, which is the product of the series' shares, halved for each
// digit of each step that isn't round. A series with one value has no share in that.
export fn layout(plot: Plot, axes: [Axis]) -> Layout fails Problem {
  // These two have claims of their own, which say exactly what they return.
  spec asked = Series.of_each(axes)
  spec space = request.room(plot, axes)

  // Bad input is refused for a mistake that it has, and other input only if there's no layout.
  claim (succeeds or fails :no_layout(_)) == request.is_valid(plot, axes)
  claim if fails problem {
    problem is :no_layout(_) or request.is_mistake_in(problem, plot, axes)
  }

  claim if succeeds {
    result.scales.size == axes.size
      and plot.wanted_ticks() <= result.tick_count <= plot.allowed_ticks()
  }

  claim if succeeds {
    every index, axis in axes {
      scale = result.scales[index]
      scale.ticks.size == result.tick_count
        and scale.counts_in_steps()
        and scale.has_whole_ticks(axis.kind)
        and scale.has_exact_labels(axis.kind)
        and scale.holds(exact(axis.low), exact(axis.high))
        and (if axis.fixed_min is some(end) { scale.has_tick(0, exact(end)) })
        and if axis.fixed_max is some(end) { scale.has_tick(result.tick_count - 1, exact(end)) }
    }
  }

  claim if succeeds {
    every index, axis in axes {
      if axis.level is some(level) {
        match result.level {
          :on_gridline(row) => result.scales[index].has_tick(row, exact(level))
          :prevented_by(limits) => limits.size > 0
          :not_requested => false
        }
      }
    }
  }

  claim if succeeds and (every axis in axes { axis.level is none }) {
    result.level is :not_requested
  }

  claim if succeeds {
    every axis in axes {
      request.has_room(
        exact(plot.height),
        result.tick_count - 1,
        exact(axis.label_height),
        exact(plot.label_spacing),
      )
    }
  }

  // There's a layout if any is possible, and its values are level if they can be.
  claim if request.is_valid(plot, axes) {
    succeeds == rules.is_possible(rules.without_levels(asked), space)
  }

  claim if succeeds {
    (result.level is not :prevented_by(_)) == rules.is_possible(asked, space)
  }

  // Otherwise, the limits that are named are the ones in the way.
  claim if succeeds and result.level is :prevented_by(limits) {
    rules.are_to_blame(limits, asked, space)
  }

  claim if fails :no_layout(limits) {
    rules.are_to_blame(limits, rules.without_levels(asked), space)
  }

  // Zeros are never refused or kept apart if no end is fixed, and there's room for three ticks and
  // for as many as were asked for.
  spec is_roomy = space.max_intervals >= max(2, space.min_intervals)
  claim if request.is_valid(plot, axes) and is_roomy and only_zeros_are_tied(axes) {
    succeeds and result.level is not :prevented_by(_)
  }

  // Level or not, each axis reaches its level value, unless no layout lets it.
  claim if succeeds {
    every index, axis in axes {
      if axis.level is some(level) and rules.can_reach(asked, index, space) {
        result.scales[index].holds(exact(level), exact(level))
      }
    }
  }

  // No layout has a greater worth, or the same worth and rounder steps.
  claim if succeeds {
    granted = if result.level is :prevented_by(_) { rules.kept_apart(asked, space) } else { asked }

    rules.is_best(granted, result.steps(), result.tick_count - 1, space)
  }

  // `enough_ticks_stay` relies on these two. The tie-breaks leave one winner.
  claim if request.is_valid(plot, axes) {
    Series.of_each(axes) returns _ and request.room(plot, axes) returns _
  }

  claim if succeeds {
    granted = if result.level is :prevented_by(_) { rules.kept_apart(asked, space) } else { asked }
    have_won(result.scales, result.tick_count, granted, space)
  }

  request.check(plot, axes)
  room = request.room(plot, axes)
  wanted = Series.of_each(axes)

  // If there's a layout with the level values, there's one without them.
  proof rules.levels_never_help(wanted, room)
  prove if (every axis in axes { axis.level is none }) { rules.without_levels(wanted) == wanted }
  if best_layout(wanted, room) is some(best) { return best }

  apart = wanted.map(axis => axis.without_level())
  fallback = best_apart(wanted, room) else fail :no_layout(blame.limits_in_the_way(apart, room))
  Layout { ..fallback, level: :prevented_by(blame.limits_in_the_way(wanted, room)) }
}

// If a plot already has enough ticks, raising its minimum leaves them as they are.
pub proof fn enough_ticks_stay(plot: Plot, axes: [Axis], min_ticks: Int) {
  require min_ticks >= plot.min_ticks

  raised = Plot { ..plot, min_ticks }
  claim if layout(plot, axes) returns before and layout(raised, axes) returns after {
    min_ticks > before.tick_count or identical(after.scales, before.scales)
  }

  claim if layout(plot, axes) returns before and layout(raised, axes) fails _ {
    min_ticks > before.tick_count
  }

  if layout(plot, axes) returns before
      and min_ticks <= before.tick_count
      and Series.of_each(axes) returns asked
      and request.room(plot, axes) returns room
      and request.room(raised, axes) returns narrower {
    prove request.is_valid(raised, axes)
    same_room(plot, raised, axes)
    prove narrower.is_part_of(room)
    granted = if before.level is :prevented_by(_) { rules.kept_apart(asked, room) } else { asked }
    winner_is_possible(before.scales, before.tick_count, granted, room, narrower)
    rules.same_is_granted(asked, room, narrower)
    rules.levels_never_help(asked, narrower)
    if layout(raised, axes) returns after { scales_stay(before, after, granted, room, narrower) }
  }
}

// Returns the best layout that reaches each level value that can be reached.
fn best_apart(axes: [Series], room: Room) -> Layout? {
  claim (result is not none) == rules.is_possible(rules.without_levels(axes), room)
  claim if result is some(best) {
    granted = rules.kept_apart(axes, room)
    rules.is_best(granted, best.steps(), best.tick_count - 1, room)
  }

  claim if result is some(best) {
    room.min_intervals <= best.tick_count - 1 <= room.max_intervals
      and best.grants(rules.without_levels(axes))
  }

  claim if result is some(best) { best.reaches_levels(axes, room) }

  claim if result is some(best) {
    have_won(best.scales, best.tick_count, rules.kept_apart(axes, room), room)
  }

  // Usually they can all be reached, and that's quicker to try than to work out.
  reaching = axes.map(axis => axis.reaching(axis.level))
  proof rules.all_reach_if_they_can(axes, reaching, room)
  best_layout(reaching, room) else best_layout(try reach.within_reach(axes, room), room)
}

// Returns the best layout that gives the axes all that they ask for.
fn best_layout(axes: [Series], room: Room) -> Layout? {
  claim (result is not none) == rules.is_possible(axes, room)
  claim if room.max_intervals >= max(2, room.min_intervals)
      and (every series in axes { rules.is_free(series) }) {
    result is not none
  }

  claim if result is some(best) { rules.is_best(axes, best.steps(), best.tick_count - 1, room) }

  claim if result is some(best) {
    room.min_intervals <= best.tick_count - 1 <= room.max_intervals and best.grants(axes)
  }

  claim if result is some(best) {
    best.reaches_levels(axes, room) and best.reaches_prevented(axes)
  }

  claim if result is some(best) { have_won(best.scales, best.tick_count, axes, room) }

  options = axes.map(axis => Options(axis, room.max_intervals))
  proof search.candidates_are_enough(options, axes, room)
  proof search.free_axes_are_possible(options, axes, room)
  grid = try search.best_grid(options, room)
  scales = options.map(each => each.scale(grid))
  proof search.best_candidate_is_best(options, axes, grid, room)
  prove is_win(Win { options, grid }, scales, grid.intervals + 1, axes, room)
  has_level = axes.any(axis => axis.level is not none)
  Layout {
    tick_count: grid.intervals + 1,
    scales,
    level: if has_level { :on_gridline(grid.level_row) } else { :not_requested },
  }
}

// The rest of this file defines the terms that the claims use.

spec fn Layout.grants(self, axes: [Series]) -> Bool {
  @scales.size == axes.size
    and @level is not :prevented_by(_)
    and (@level is :not_requested) == (every series in axes { series.level is none })
    and every index, series in axes {
      scale = @scales[index]
      scale.ticks.size == @tick_count
        and scale.counts_in_steps()
        and scale.has_whole_ticks(series.kind)
        and scale.has_exact_labels(series.kind)
        and scale.holds(series.low, series.high)
        and (if series.fixed_min is some(end) { scale.has_tick(0, end) })
        and (if series.fixed_max is some(end) { scale.has_tick(@tick_count - 1, end) })
        and if series.level is some(level) and @level is :on_gridline(row) {
          scale.has_tick(row, level)
        }
    }
}

spec fn Layout.reaches_levels(self, axes: [Series], room: Room) -> Bool {
  opaque
  @scales.size == axes.size and every index, series in axes {
    if series.level is some(level) and rules.can_reach(axes, index, room) {
      @scales[index].holds(level, level)
    }
  }
}

spec fn Layout.reaches_prevented(self, axes: [Series]) -> Bool {
  opaque
  @scales.size == axes.size and every index, series in axes {
    if series.must_reach is some(value) { @scales[index].holds(value, value) }
  }
}

spec fn Layout.steps(self) -> [Number] { @scales.map(scale => scale.step) }

spec fn only_zeros_are_tied(axes: [Axis]) -> Bool {
  every axis in axes {
    axis.fixed_min is none and axis.fixed_max is none and (axis.level else 0.0) == 0.0
  }
}
