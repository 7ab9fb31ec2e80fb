// Works out which limits stand in the way of a layout.
import ./fitting { Options }
import ./request { Limit, Room }
import ./rules
import ./search { series_of }
import ./series { Series }

part proofs/blame

// For axes that have no layout, returns fixed ends that would allow one if they were all freed, and
// none that could stay. If freeing every end wouldn't help, it returns the limits on the room,
// and then the level values in the way.
pub fn limits_in_the_way(axes: [Series], room: Room) -> List<Limit> {
  proved require not rules.is_possible(axes, room) and room.limits.size > 0
  claim rules.are_to_blame(result, axes, room)

  free = axes.map(axis => axis.with_ends(none, none))
  var options = search.options_for(free, room)
  prove series_of(options) == rules.without_ends(axes)
  if not search.has_grid(options, room) { return room.limits + levels_in_the_way(free, room) }

  // Each end is put back in turn, and stays if there's still a layout.
  var limits = List<Limit>()
  for index, axis in axes {
    // Every trial has the same room.
    invariant every each in options { each.max_intervals == room.max_intervals }

    // The ends that stayed have a layout, and each one that's named clashes with them.
    invariant has_tried(2 * index, series_of(options), limits, axes, room)

    proof min_is_tried(index, series_of(options), limits, axes, room)
    if axis.fixed_min is not none {
      next = axis.with_ends(axis.fixed_min, none)
      if not swap_in(edit options, index, next, room) { limits.push(:fixed_min(index)) }
    }

    proof max_is_tried(index, series_of(options), limits, axes, room)
    if axis.fixed_max is not none {
      next = axis.with_ends(options[index].series.fixed_min, axis.fixed_max)
      if not swap_in(edit options, index, next, room) { limits.push(:fixed_max(index)) }
    }
  }

  proof trying_all_finds_the_blame(series_of(options), limits, axes, room)
  limits
}

// Returns level values that would let the rest be level if they were all dropped, and none that
// could stay. A zero is never one of them, so there are none if the zeros alone can't be level.
fn levels_in_the_way(axes: [Series], room: Room) -> List<Limit> {
  claim rules.levels_are_to_blame(result, axes, room)

  zeros = axes.map(axis => if axis.has_nonzero_level() { axis.without_level() } else { axis })
  var options = search.options_for(zeros, room)
  prove series_of(options) == rules.kept_before(0, axes, [])
  if not search.has_grid(options, room) { return [] }

  // Each of the others is put back in turn, and stays if there's still a layout.
  var limits = List<Limit>()
  for index, axis in axes {
    // The values that stayed can be level, and each one that's named clashes with them.
    invariant has_tried_levels(index, series_of(options), limits, axes, room)

    proof level_is_tried(index, series_of(options), limits, axes, room)
    if axis.has_nonzero_level() and not swap_in(edit options, index, axis, room) {
      limits.push(:level(index))
    }
  }

  proof trying_all_levels_finds_the_blame(series_of(options), limits, axes, room)
  limits
}

// Puts `axis` at `index`, unless that would leave no layout. Returns whether it did.
fn swap_in(edit options: List<Options>, index: Size, axis: Series, room: Room) -> Bool {
  proved require index < options.size
    and every each in options { each.max_intervals == room.max_intervals }
  spec swapped = series_of(old options).with_item_at(index, axis)
  claim result == rules.is_possible(swapped, room)
  claim series_of(options) == if result { swapped } else { series_of(old options) }
  claim every each in options { each.max_intervals == room.max_intervals }

  before = replace(edit options[index], Options(axis, room.max_intervals))
  proof search.candidates_are_enough(options, swapped, room)
  if search.has_grid(options, room) { return true }
  options[index] = before
  false
}
