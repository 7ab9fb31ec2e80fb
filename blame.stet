// Works out which limits stand in the way of a layout.
import ./fitting { Options }
import ./request { Limit, Room }
import ./rules
import ./search { series_of }
import ./series { Series }

part proofs/blame

// For axes that have no layout, returns fixed ends that would allow one if they were all freed, and
// none that could stay. If freeing every end wouldn't help, it returns the limits on the room,
// and then the level values in the way.
pub fn limits_in_the_way(axes: [Series], room: Room) -> List<Limit> {
  proved require not rules.is_possible(axes, room) and room.limits.size > 0
  claim rules.are_to_blame(result, axes, room)

  free = axes.map(axis => axis.with_ends(none, none))
  ends = fixed_ends(axes)
  named = culprits(ends, free, axes, room) else return room.limits + levels_in_the_way(free, room)
  proof culprit_ends_are_to_blame(named, ends, axes, room)
  named
}

// Returns level values that would let the rest be level if they were all dropped, and none that
// could stay. A zero is never one of them, so there are none if the zeros alone can't be level.
fn levels_in_the_way(axes: [Series], room: Room) -> List<Limit> {
  claim rules.levels_are_to_blame(result, axes, room)

  zeros = axes.map(axis => if axis.has_nonzero_level() { axis.without_level() } else { axis })
  levels = nonzero_levels(axes)
  named = culprits(levels, zeros, axes, room) else return []
  proof culprit_levels_are_to_blame(named, levels, axes, room)
  named
}

// Starts from `bare`, which is the axes without any of the suspects. Each suspect is put back in
// turn, and is named if there's then no layout. Returns none if there's no layout to start from.
fn culprits(suspects: [Limit], bare: [Series], axes: [Series], room: Room) -> List<Limit>? {
  proved require are_in_order(suspects, axes.size) and bare == lifted(axes, suspects)
  claim (result is not none) == rules.is_possible(bare, room)
  claim if result is some(named) { has_tried(suspects.size, suspects, named, axes, room) }

  var options = search.options_for(bare, room)
  if not search.has_grid(options, room) { return none }

  var named = List<Limit>()
  for at, suspect in suspects {
    // The options are for the axes without the limits that were named, or are still to be tried.
    invariant every each in options { each.max_intervals == room.max_intervals }
    invariant series_of(options) == lifted(axes, named + suspects[at..])
    invariant has_tried(at, suspects, named, axes, room)

    index = axis_of(suspect)
    restored = with_limit_back(suspect, options[index].series, axes[index])
    proof one_more_is_tried(at, suspects, named, axes, room)
    if not swap_in(edit options, index, restored, room) { named.push(suspect) }
  }

  named
}

// Returns them in the order of their axes, with an axis's minimum before its maximum.
fn fixed_ends(axes: [Series]) -> List<Limit> {
  claim are_the_ends(result, axes)

  var ends = List<Limit>()
  for index, axis in axes {
    if axis.fixed_min is not none { ends.push(:fixed_min(index)) }
    if axis.fixed_max is not none { ends.push(:fixed_max(index)) }
  }

  ends
}

fn nonzero_levels(axes: [Series]) -> List<Limit> {
  claim are_the_levels(result, axes)

  var levels = List<Limit>()
  for index, axis in axes {
    if axis.has_nonzero_level() { levels.push(:level(index)) }
  }

  levels
}

// Returns the position of the axis that has this limit.
fn axis_of(limit: Limit) -> Size {
  proved require limit is not :height | :max_ticks

  match limit {
    :fixed_min(index) | :fixed_max(index) | :level(index) => index
    :height | :max_ticks => never
  }
}

// Returns what's kept of an axis, with one more of the limits that the whole axis has.
fn with_limit_back(limit: Limit, kept: Series, whole: Series) -> Series {
  proved require limit is not :height | :max_ticks

  match limit {
    :fixed_min(_) => kept.with_ends(whole.fixed_min, kept.fixed_max)
    :fixed_max(_) => kept.with_ends(kept.fixed_min, whole.fixed_max)
    :level(_) => whole.with_ends(kept.fixed_min, kept.fixed_max)
    :height | :max_ticks => never
  }
}

// Puts `axis` at `index`, unless that would leave no layout. Returns whether it did.
fn swap_in(edit options: List<Options>, index: Size, axis: Series, room: Room) -> Bool {
  proved require index < options.size
    and every each in options { each.max_intervals == room.max_intervals }
  spec swapped = series_of(old options).with_item_at(index, axis)
  claim result == rules.is_possible(swapped, room)
  claim series_of(options) == if result { swapped } else { series_of(old options) }
  claim every each in options { each.max_intervals == room.max_intervals }

  before = replace(edit options[index], Options(axis, room.max_intervals))
  proof search.candidates_are_enough(options, swapped, room)
  if search.has_grid(options, room) { return true }
  options[index] = before
  false
}
