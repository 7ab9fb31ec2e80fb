// Shows that the ends or level values which are named are enough, and that each of them is needed.
part of blame

// What's known once `count` ends have been put back or named. Each axis has two, its minimum first.
spec fn has_tried(count: Int, kept: [Series], limits: [Limit], axes: [Series], room: Room) -> Bool {
  opaque
  kept.size == axes.size
    and (every index, axis in axes {
      kept[index] == axis.with_ends(
        if 2 * index >= count or rules.names_min(limits, index) { none } else { axis.fixed_min },
        if 2 * index + 1 >= count or rules.names_max(limits, index) {
          none
        } else {
          axis.fixed_max
        },
      )
    })
    and rules.is_possible(kept, room)
    and (every limit in limits {
      0 <= turn_of(limit) < count and clashes(limit, kept, axes, room)
    })
    and every later in 0..limits.size {
      every earlier in 0..later { turn_of(limits[earlier]) < turn_of(limits[later]) }
    }
}

spec fn turn_of(limit: Limit) -> Int {
  match limit {
    :fixed_min(index) => 2 * index
    :fixed_max(index) => 2 * index + 1
    :height | :max_ticks | :level(_) => -1
  }
}

// No layout has this end along with those that are kept, whichever others it has.
spec fn clashes(limit: Limit, kept: [Series], axes: [Series], room: Room) -> Bool {
  every more: List<Series> {
    if rules.all_ask_no_more(kept, more) and has_end(more, limit, axes) {
      not rules.is_possible(more, room)
    }
  }
}

spec fn has_end(kept: [Series], limit: Limit, axes: [Series]) -> Bool {
  match limit {
    :fixed_min(index) => kept.get(index)?.fixed_min == axes.get(index)?.fixed_min
    :fixed_max(index) => kept.get(index)?.fixed_max == axes.get(index)?.fixed_max
    :height | :max_ticks | :level(_) => false
  }
}

proof fn min_is_tried(index: Size, kept: [Series], limits: [Limit], axes: [Series], room: Room) {
  require index < axes.size, kept.size == axes.size, has_tried(2 * index, kept, limits, axes, room)

  axis = axes[index]
  next = kept.with_item_at(index, axis.with_ends(axis.fixed_min, none))
  claim if axis.fixed_min is none { has_tried(2 * index + 1, kept, limits, axes, room) }
  claim if rules.is_possible(next, room) {
    has_tried(2 * index + 1, next, limits, axes, room)
  } else {
    has_tried(2 * index + 1, kept, limits + [Limit.fixed_min(index)], axes, room)
  }

  one_more_end(:fixed_min(index), kept, next, axes, room)
}

proof fn max_is_tried(index: Size, kept: [Series], limits: [Limit], axes: [Series], room: Room) {
  require index < axes.size,
    kept.size == axes.size,
    has_tried(2 * index + 1, kept, limits, axes, room)

  axis = axes[index]
  next = kept.with_item_at(index, axis.with_ends(kept[index].fixed_min, axis.fixed_max))
  claim if axis.fixed_max is none { has_tried(2 * index + 2, kept, limits, axes, room) }
  claim if rules.is_possible(next, room) {
    has_tried(2 * index + 2, next, limits, axes, room)
  } else {
    has_tried(2 * index + 2, kept, limits + [Limit.fixed_max(index)], axes, room)
  }

  one_more_end(:fixed_max(index), kept, next, axes, room)
}

// Putting an end back mends no clash, and if it leaves no layout, that end clashes too.
proof fn one_more_end(end: Limit, kept: [Series], next: [Series], axes: [Series], room: Room) {
  require rules.all_ask_no_more(kept, next)
  require every more: List<Series> {
    if rules.all_ask_no_more(kept, more) and has_end(more, end, axes) {
      rules.all_ask_no_more(next, more)
    }
  }

  claim every limit: Limit {
    if clashes(limit, kept, axes, room) { clashes(limit, next, axes, room) }
  }

  claim rules.is_possible(next, room) or clashes(end, kept, axes, room)

  prove every more: List<Series> {
    if rules.all_ask_no_more(next, more) {
      rules.all_ask_no_more(kept, more)
        and (rules.is_possible(next, room) or not rules.is_possible(more, room))
    }
  } by {
    rules.asking_less_never_hurts(next, more, room)
  }
}

proof fn trying_all_finds_the_blame(kept: [Series], limits: [Limit], axes: [Series], room: Room) {
  require axes.size <= Size.max_items(), has_tried(2 * axes.size, kept, limits, axes, room)
  require rules.is_possible(rules.without_ends(axes), room), not rules.is_possible(axes, room)
  claim rules.are_to_blame(limits, axes, room)

  prove every at in 0..limits.size {
    not rules.is_possible(rules.freed(axes, limits.without(at)), room)
  } by {
    rest = limits.without(at)
    prove rules.all_ask_no_more(kept, rules.freed(axes, rest))
    prove has_end(rules.freed(axes, rest), limits[at], axes)
  }
}

// What's known once the level values of `count` axes have been put back or named.
spec fn has_tried_levels(
  count: Int,
  kept: [Series],
  limits: [Limit],
  axes: [Series],
  room: Room,
) -> Bool {
  opaque
  kept == rules.kept_before(count, axes, limits)
    and rules.is_possible(kept, room)
    and rules.are_levels_in_order(limits, axes)
    and every index, axis in axes {
      if rules.names_level(limits, index) {
        index < count
          and not rules.is_possible(
            rules.kept_before(index, axes, limits).with_item_at(index, axis),
            room,
          )
      }
    }
}

proof fn level_is_tried(index: Size, kept: [Series], limits: [Limit], axes: [Series], room: Room) {
  require index < axes.size,
    kept.size == axes.size,
    has_tried_levels(index, kept, limits, axes, room)

  (next, named) = (kept.with_item_at(index, axes[index]), limits + [Limit.level(index)])
  claim if not rules.has_nonzero_level(axes[index]) {
    has_tried_levels(index + 1, kept, limits, axes, room)
  }

  claim if rules.is_possible(next, room) { has_tried_levels(index + 1, next, limits, axes, room) }

  claim if rules.has_nonzero_level(axes[index]) and not rules.is_possible(next, room) {
    has_tried_levels(index + 1, kept, named, axes, room)
  } by {
    prove every earlier in 0..=index {
      rules.kept_before(earlier, axes, named) == rules.kept_before(earlier, axes, limits)
    }
  }
}

proof fn trying_all_levels_finds_the_blame(
  kept: [Series],
  limits: [Limit],
  axes: [Series],
  room: Room,
) {
  require has_tried_levels(axes.size, kept, limits, axes, room)
  require rules.is_possible(rules.kept_before(0, axes, []), room)
  claim rules.levels_are_to_blame(limits, axes, room)

  prove every at in 0..limits.size {
    not rules.is_possible(rules.dropped(axes, limits.without(at)), room)
  } by {
    if limits[at] is :level(index) {
      trial = rules.kept_before(index, axes, limits).with_item_at(index, axes[index])
      rules.asking_less_never_hurts(trial, rules.dropped(axes, limits.without(at)), room)
    }
  }
}
