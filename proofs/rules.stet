// Lemmas about which layouts are possible.
part of rules

// Whether two series have the same data, and the first asks for only what the second does.
pub spec fn asks_no_more(series: Series, other: Series) -> Bool {
  series.kind == other.kind
    and series.low == other.low
    and series.high == other.high
    and (series.level is none or series.level == other.level)
    and (series.fixed_min is none or series.fixed_min == other.fixed_min)
    and (series.fixed_max is none or series.fixed_max == other.fixed_max)
    and (series.must_reach is none or series.must_reach == other.must_reach)
}

pub spec fn all_ask_no_more(less: [Series], more: [Series]) -> Bool {
  less.size == more.size and every index, series in less { asks_no_more(series, more[index]) }
}

pub proof fn asking_less_never_hurts(less: [Series], more: [Series], room: Room) {
  require all_ask_no_more(less, more)
  claim if is_possible(more, room) { is_possible(less, room) }
}

pub proof fn levels_never_help(axes: [Series], room: Room) {
  claim if is_possible(axes, room) { is_possible(without_levels(axes), room) }

  asking_less_never_hurts(without_levels(axes), axes, room)
}

pub proof fn all_reach_if_they_can(axes: [Series], reaching: [Series], room: Room) {
  require reaching == axes.map(axis => axis.reaching(axis.level))
  claim if is_possible(reaching, room) {
    reaching_what_they_can(axes, room) == reaching and is_possible(without_levels(axes), room)
  } by {
    prove every index in 0..axes.size { can_reach(axes, index, room) } by {
      asking_less_never_hurts(
        without_levels(axes).with_item_at(index, reaching[index]),
        reaching,
        room,
      )
    }
  }
}

// Asking for more ticks makes nothing possible, so what's granted stays while it's still possible.
pub proof fn same_is_granted(axes: [Series], room: Room, narrower: Room) {
  require narrower.is_part_of(room)
  claim if is_possible(axes, narrower) { is_possible(axes, room) }
  claim if is_possible(reaching_what_they_can(axes, room), narrower) {
    reaching_what_they_can(axes, narrower) == reaching_what_they_can(axes, room)
      and is_possible(without_levels(axes), narrower)
  } by {
    kept = reaching_what_they_can(axes, room)
    asking_less_never_hurts(without_levels(axes), kept, narrower)
    prove every index, axis in axes {
      can_reach(axes, index, narrower) == can_reach(axes, index, room)
    } by {
      trial = without_levels(axes).with_item_at(index, axis.reaching(axis.level))
      if can_reach(axes, index, room) { asking_less_never_hurts(trial, kept, narrower) }
    }
  }
}

// With no fixed end, an axis can keep its step and add intervals at the top.
pub proof fn more_ticks_suit_free_axes(axes: [Series], room: Room) {
  require room.max_intervals >= max(2, room.min_intervals)
  require every series in axes { is_free(series) and can_go_on(series, centered()) }
  claim is_possible(axes, room)

  grid = Grid { ..centered(), intervals: max(2, room.min_intervals) }
  prove every series in axes { can_go_on(series, grid) }
}

pub spec fn Merit.is_positive(self) -> Bool { @used > 0 and @available > 0 }

pub proof fn merit_is_positive(axes: [Series], steps: [Number], intervals: Int) {
  require intervals > 0, every step in steps { step.units.value() > 0 }
  claim merit(axes, steps, intervals).is_positive()

  if axes.size > 0 and steps.size == axes.size {
    last = axes.size - 1
    merit_is_positive(axes[..last], steps[..last], intervals)
  }
}

pub proof fn as_good_is_transitive(a: Merit, b: Merit, c: Merit) {
  require a.is_positive(), b.is_positive(), c.is_positive()
  claim if a.is_as_good(b) and b.is_as_good(c) { a.is_as_good(c) }
}

proof fn joining_keeps_order(a: Merit, b: Merit, worse_a: Merit, worse_b: Merit) {
  require a.is_positive(), b.is_positive(), worse_a.is_positive(), worse_b.is_positive()
  require a.is_as_good(worse_a), b.is_as_good(worse_b)
  claim a.joined(b).is_as_good(worse_a.joined(worse_b))
}

pub proof fn serving_is_transitive(series: Series, a: Number, b: Number, c: Number) {
  require is_as_good(series, a, b), serves_as_well(series, b, c)
  claim serves_as_well(series, a, c)

  prove cost_gap(series.kind, a, c) * b.denominator()
    == cost_gap(series.kind, a, b) * c.denominator() + cost_gap(series.kind, b, c) * a.denominator()
}

proof fn better_step_has_more_merit(series: Series, step: Number, other: Number, intervals: Int) {
  require intervals > 0,
    step.units.value() > 0,
    other.units.value() > 0,
    is_allowed(series, other),
    serves_as_well(series, step, other)

  (ours, theirs) = (axis_merit(series, step, intervals), axis_merit(series, other, intervals))
  claim ours.is_positive() and theirs.is_positive() and ours.is_as_good(theirs)

  if series.high.equals(series.low) { return }
  factor = series.high.gap_above(series.low)
    * (series.high.denominator() * series.low.denominator()) * intervals
  prove factor > 0
  prove theirs.used * ours.available - ours.used * theirs.available
    == cost_gap(series.kind, step, other) * factor
  scaling_keeps_order(cost_gap(series.kind, step, other), 0, factor)
}

// On one grid the axes don't affect each other, so the best layout has each one's best step.
pub proof fn better_steps_have_more_merit(
  axes: [Series],
  steps: [Number],
  others: [Number],
  intervals: Int,
) {
  require intervals > 0, steps.size == axes.size, all_are_allowed(axes, others)
  require every step in steps { step.units.value() > 0 }
  require every step in others { step.units.value() > 0 }
  require every index, series in axes { serves_as_well(series, steps[index], others[index]) }
  claim merit(axes, steps, intervals).is_as_good(merit(axes, others, intervals))

  if axes.size > 0 {
    last = axes.size - 1
    better_steps_have_more_merit(axes[..last], steps[..last], others[..last], intervals)
    better_step_has_more_merit(axes[last], steps[last], others[last], intervals)
    merit_is_positive(axes[..last], steps[..last], intervals)
    joining_keeps_order(
      merit(axes[..last], steps[..last], intervals),
      axis_merit(axes[last], steps[last], intervals),
      merit(axes[..last], others[..last], intervals),
      axis_merit(axes[last], others[last], intervals),
    )
  }
}
