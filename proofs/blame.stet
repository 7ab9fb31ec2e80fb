// Shows that the ends or level values which are named are enough, and that each of them is needed.
part of blame

// The axes without the ends and the level values that these limits name.
spec fn lifted(axes: [Series], limits: [Limit]) -> [Series] {
  range_list(0, axes.size).map(index => {
    axis = axes[index]
    (if rules.names_level(limits, index) { axis.without_level() } else { axis }).with_ends(
      if rules.names_min(limits, index) { none } else { axis.fixed_min },
      if rules.names_max(limits, index) { none } else { axis.fixed_max },
    )
  })
}

// Limits are tried axis by axis, and each axis has three turns. The room's limits have none.
spec fn turn_of(limit: Limit) -> Int {
  match limit {
    :fixed_min(index) => 3 * index
    :fixed_max(index) => 3 * index + 1
    :level(index) => 3 * index + 2
    :height | :max_ticks => -1
  }
}

// Whether these are limits of the first `count` axes, in the order of their turns.
spec fn are_in_order(limits: [Limit], count: Int) -> Bool {
  (every limit in limits { 0 <= turn_of(limit) < 3 * count }) and every later in 0..limits.size {
    every earlier in 0..later { turn_of(limits[earlier]) < turn_of(limits[later]) }
  }
}

// Whether these are ends, in order, and include every one that's fixed.
spec fn are_the_ends(limits: [Limit], axes: [Series]) -> Bool {
  are_in_order(limits, axes.size)
    and (every limit in limits { limit is :fixed_min(_) | :fixed_max(_) })
    and every index, axis in axes {
      (axis.fixed_min is none or rules.names_min(limits, index))
        and (axis.fixed_max is none or rules.names_max(limits, index))
    }
}

// Whether these are just the level values other than 0, in order.
spec fn are_the_levels(limits: [Limit], axes: [Series]) -> Bool {
  are_in_order(limits, axes.size)
    and (every limit in limits {
      limit is :level(index) and index < axes.size and rules.has_nonzero_level(axes[index])
    })
    and every index, axis in axes {
      if rules.has_nonzero_level(axis) { rules.names_level(limits, index) }
    }
}

// What's known once `count` suspects have been put back or named. There's a layout without those
// that are named or untried, and each that's named had none when it was tried.
spec fn has_tried(
  count: Int,
  suspects: [Limit],
  named: [Limit],
  axes: [Series],
  room: Room,
) -> Bool {
  opaque
  0 <= count <= suspects.size
    and are_in_order(named, axes.size)
    and rules.is_possible(lifted(axes, named + suspects[count..]), room)
    and every place, limit in named {
      any at in 0..count {
        suspects[at] == limit
          and not rules.is_possible(lifted(axes, named[..place] + suspects[at + 1..]), room)
      }
    }
}

proof fn one_more_is_tried(
  at: Size,
  suspects: [Limit],
  named: [Limit],
  axes: [Series],
  room: Room,
) {
  require at < suspects.size,
    are_in_order(suspects, axes.size),
    has_tried(at, suspects, named, axes, room)

  suspect = suspects[at]
  (kept, next) = (lifted(axes, named + suspects[at..]), lifted(axes, named + suspects[at + 1..]))
  index = axis_of(suspect)
  claim next == kept.with_item_at(index, with_limit_back(suspect, kept[index], axes[index]))
  claim named + [suspect] + suspects[at + 1..] == named + suspects[at..]
  claim if rules.is_possible(next, room) { has_tried(at + 1, suspects, named, axes, room) }
  claim rules.is_possible(next, room) or has_tried(at + 1, suspects, named + [suspect], axes, room)

  prove every limit in named + suspects[at + 1..] { turn_of(limit) != turn_of(suspect) }
}

// With any one culprit put back, there's no layout even without all the others.
proof fn each_culprit_is_needed(named: [Limit], suspects: [Limit], axes: [Series], room: Room) {
  require are_in_order(suspects, axes.size), has_tried(suspects.size, suspects, named, axes, room)
  claim every place in 0..named.size {
    not rules.is_possible(lifted(axes, named.without(place)), room)
  } by {
    prove every at in 0..suspects.size {
      if suspects[at] == named[place]
          and rules.is_possible(lifted(axes, named.without(place)), room) {
        rules.is_possible(lifted(axes, named[..place] + suspects[at + 1..]), room)
      }
    } by {
      if suspects[at] == named[place] {
        lifting_more_never_hurts(
          named.without(place),
          named[..place] + suspects[at + 1..],
          axes,
          room,
        )
      }
    }
  }
}

proof fn lifting_more_never_hurts(fewer: [Limit], more: [Limit], axes: [Series], room: Room) {
  require every limit in fewer { more.has(limit) }
  claim if rules.is_possible(lifted(axes, fewer), room) {
    rules.is_possible(lifted(axes, more), room)
  }

  rules.asking_less_never_hurts(lifted(axes, more), lifted(axes, fewer), room)
}

proof fn culprit_ends_are_to_blame(named: [Limit], ends: [Limit], axes: [Series], room: Room) {
  require are_the_ends(ends, axes), has_tried(ends.size, ends, named, axes, room)
  require rules.is_possible(rules.without_ends(axes), room), not rules.is_possible(axes, room)
  claim rules.are_to_blame(named, axes, room)

  each_culprit_is_needed(named, ends, axes, room)
  prove rules.freed(axes, named) == lifted(axes, named + ends[ends.size..])
  prove if named.size == 0 { rules.freed(axes, named) == axes }
  prove every place in 0..named.size {
    rules.freed(axes, named.without(place)) == lifted(axes, named.without(place))
  }
}

proof fn culprit_levels_are_to_blame(named: [Limit], levels: [Limit], axes: [Series], room: Room) {
  require are_the_levels(levels, axes), has_tried(levels.size, levels, named, axes, room)
  require rules.is_possible(rules.kept_before(0, axes, []), room)
  claim rules.levels_are_to_blame(named, axes, room)

  each_culprit_is_needed(named, levels, axes, room)
  prove rules.are_levels_in_order(named, axes)
  prove rules.dropped(axes, named) == lifted(axes, named + levels[levels.size..])
  prove every place in 0..named.size {
    rules.dropped(axes, named.without(place)) == lifted(axes, named.without(place))
  }

  prove every place, limit in named {
    every at in 0..levels.size {
      if levels[at] == limit and limit is :level(index) {
        rules.kept_before(index, axes, named).with_item_at(index, axes[index])
          == lifted(axes, named[..place] + levels[at + 1..])
      }
    }
  }
}
