// Works out which limits stand in the way of a layout.
import ./fitting { Options }
import ./request { Limit, Room }
import ./search
import ./series { Series }

// For axes that have no layout, returns fixed ends that would allow one if they were all freed, and
// none that could stay. If freeing every end wouldn't help, it returns the limits on the room,
// since enough ticks would then always do.
pub fn limits_in_the_way(axes: [Series], room: Room) -> List<Limit> {
  var kept = axes.map(axis => axis.with_ends(none, none))
  var options = kept.map(axis => Options(axis, room.max_intervals))
  if not search.has_grid(options, room.max_intervals) { return room.limits }

  // Each end is put back in turn, and stays if there's still a layout.
  var limits = List<Limit>()
  for index, axis in axes {
    if axis.fixed_min is not none {
      next = axis.with_ends(axis.fixed_min, none)
      if swap_in(edit options, index, next, room) {
        kept[index] = next
      } else {
        limits.push(:fixed_min(index))
      }
    }

    if axis.fixed_max is not none {
      next = axis.with_ends(kept[index].fixed_min, axis.fixed_max)
      if not swap_in(edit options, index, next, room) { limits.push(:fixed_max(index)) }
    }
  }

  limits
}

// Puts `axis` at `index`, unless that would leave no layout. Returns whether it did.
fn swap_in(edit options: List<Options>, index: Size, axis: Series, room: Room) -> Bool {
  before = replace(edit options[index], Options(axis, room.max_intervals))
  if search.has_grid(options, room.max_intervals) { return true }
  options[index] = before
  false
}
