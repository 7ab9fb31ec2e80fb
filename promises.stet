// Spells out what `layout` promises its callers. rules.stet says which layouts are possible, and
// which are better.
part of gridlines

// No layout is possible even without the level values, and these limits are the ones in the way.
spec fn rule_out_every_layout(limits: [Limit], wanted: [Series], room: Room) -> Bool {
  without_levels = rules.without_levels(wanted)
  not rules.is_possible(without_levels, room) and rules.are_to_blame(limits, without_levels, room)
}

// There are as many gridlines as the plot allows, with room between them for every label.
spec fn Layout.fits_on(self, plot: Plot, axes: [Axis]) -> Bool {
  require request.is_valid(plot, axes)

  plot.wanted_ticks() <= @tick_count <= plot.allowed_ticks() and every axis in axes {
    if exact(plot.height) returns height
        and exact(axis.label_height) returns label
        and exact(plot.label_spacing) returns spacing {
      request.has_room(height, @tick_count - 1, label, spacing)
    }
  }
}

// Each axis has an exact tick and label for each gridline, holds its data and keeps its fixed ends.
// `level` says what became of the level values.
spec fn Layout.shows(self, axes: [Axis]) -> Bool {
  require every axis in axes { axis.is_finite() }

  @scales.size == axes.size
    and (if (every axis in axes { axis.level is none }) { @level is :not_requested })
    and every index, axis in axes {
      scale = @scales[index]
      scale.ticks.size == @tick_count
        and scale.counts_in_steps()
        and scale.has_whole_ticks(axis.kind)
        and scale.has_exact_labels(axis.kind)
        and holds(scale, axis.low, axis.high)
        and (if axis.fixed_min is some(end) { has_tick(scale, 0, end) })
        and (if axis.fixed_max is some(end) { has_tick(scale, @tick_count - 1, end) })
        and if axis.level is some(level) {
          match @level {
            :on_gridline(row) => has_tick(scale, row, level)
            :prevented_by(limits) => limits.size > 0
            :not_requested => false
          }
        }
    }
}

// These two read floats as exact decimals. They ask whether `exact` returns, since the proofs of a
// program that imports this package may not assume that of a call in a spec function.
spec fn holds(scale: Scale, low: F64, high: F64) -> Bool {
  require low.is_finite(), high.is_finite()

  if exact(low) returns bottom and exact(high) returns top { scale.holds(bottom, top) }
}

spec fn has_tick(scale: Scale, row: Int, value: F64) -> Bool {
  require value.is_finite()

  if exact(value) returns written { scale.has_tick(row, written) }
}

// The values are level if they can be, and otherwise the limits that are named are the ones in the
// way. Level or not, each axis reaches its level value, unless no layout lets it.
spec fn Layout.is_as_level_as_possible(self, wanted: [Series], room: Room) -> Bool {
  rules.is_possible(rules.without_levels(wanted), room)
    and (@level is not :prevented_by(_)) == rules.is_possible(wanted, room)
    and (if @level is :prevented_by(limits) { rules.are_to_blame(limits, wanted, room) })
    and @reaches_all_it_can(wanted, room)
}

// Each axis reaches its level value, if any layout would let it.
spec fn Layout.reaches_all_it_can(self, wanted: [Series], room: Room) -> Bool {
  opaque
  @scales.size == wanted.size and every index, series in wanted {
    if series.level is some(level) and rules.can_reach(wanted, index, room) {
      @scales[index].holds(level, level)
    }
  }
}

// No layout that grants as much has a greater worth, or the same worth and rounder steps.
spec fn Layout.is_best(self, wanted: [Series], room: Room) -> Bool {
  rules.is_best(@granted(wanted, room), @steps(), @tick_count - 1, room)
}

// What this layout gives the axes. If their level values are prevented, they only reach them.
spec fn Layout.granted(self, wanted: [Series], room: Room) -> [Series] {
  if @level is :prevented_by(_) { rules.reaching_what_they_can(wanted, room) } else { wanted }
}

spec fn Layout.steps(self) -> [Number] { @scales.map(scale => scale.step) }

// Zeros are never refused or kept apart if no end is fixed, and there's room for three ticks and
// for as many as were asked for.
spec fn zeros_are_unhindered(axes: [Axis], room: Room) -> Bool {
  room.max_intervals >= max(2, room.min_intervals) and every axis in axes {
    axis.fixed_min is none and axis.fixed_max is none and (axis.level else 0.0) == 0.0
  }
}

// If a plot already has enough ticks, raising its minimum leaves them as they are.
pub proof fn enough_ticks_stay(plot: Plot, axes: [Axis], min_ticks: Int) {
  require min_ticks >= plot.min_ticks

  raised = Plot { ..plot, min_ticks }
  claim if layout(plot, axes) returns before and layout(raised, axes) returns after {
    min_ticks > before.tick_count or identical(after.scales, before.scales)
  }

  claim if layout(plot, axes) returns before and layout(raised, axes) fails _ {
    min_ticks > before.tick_count
  }

  unfold layout
  if layout(plot, axes) returns before
      and min_ticks <= before.tick_count
      and Series.of_each(axes) returns wanted
      and request.room(plot, axes) returns room
      and request.room(raised, axes) returns narrower {
    prove request.is_valid(raised, axes)
    same_room(plot, raised, axes)
    prove narrower.is_part_of(room)
    granted = before.granted(wanted, room)
    winner_is_possible(before.scales, before.tick_count, granted, room, narrower)
    rules.same_is_granted(wanted, room, narrower)
    rules.levels_never_help(wanted, narrower)
    if layout(raised, axes) returns after { scales_stay(before, after, granted, room, narrower) }
  }
}
