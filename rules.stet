// Defines which layouts are possible and which are better, for the claims. None of this is built,
// and it has to stay apart from the search that it judges, so that no slip can change both.
import big
import ./fitting { Grid }
import ./kinds { Kind }
import ./number { Number, Offset }
import ./request { Limit, Room }
import ./series { Series }

part kind_rules, proofs/rules, proofs/kind_rules

// A step is positive, and has at most three digits. Unless it's plain, it's a whole number of the
// smallest unit, and may have more digits if it's round.
pub spec fn is_step(kind: Kind, step: Number) -> Bool {
  claim if result { step.units.value() > 0 }

  if kind is :plain { return 1 <= step.digits() <= 999 }
  amount = amount_of(kind, step)
  step.units.value() > 0
    and is_whole(kind, step)
    and (is_round(kind, amount) or 1 <= digits_of(kind, amount) <= 999)
}

// It's 0 for a round step, and otherwise the count of digits. A plain step is round if it's 1, 2,
// 2.5 or 5 times a power of ten.
pub spec fn roughness(kind: Kind, step: Number) -> Int {
  opaque

  claim 0 <= result <= 3

  if kind is not :plain { return roughness_of_amount(kind, amount_of(kind, step)) }
  if step.digits() is 1 | 2 | 25 | 5 { 0 } else { length(step.digits()) }
}

pub spec fn roughness_of_amount(kind: Kind, amount: Int) -> Int {
  if is_round(kind, amount) { 0 } else { length(digits_of(kind, amount)) }
}

spec fn length(digits: Int) -> Int {
  match digits {
    1..=9 => 1
    10..=99 => 2
    else => 3
  }
}

// A step divides a layout's worth by this, which halves it for each digit if it isn't round.
pub spec fn penalty(kind: Kind, step: Number) -> Int {
  match roughness(kind, step) {
    0 => 1
    1 => 2
    2 => 4
    else => 8
  }
}

// A step has to be round, unless its axis must have a tick other than 0.
pub spec fn is_allowed(series: Series, step: Number) -> Bool {
  roughness(series.kind, step) == 0 or not series.only_zero_is_anchored()
}

// A step's cost is its size times its penalty. This has the sign of one's cost minus another's.
pub spec fn cost_gap(kind: Kind, step: Number, other: Number) -> Int {
  penalty(kind, step) * (step.units.value() * other.denominator())
    - penalty(kind, other) * (other.units.value() * step.denominator())
}

// Whether a step costs less than another, or else the same and is at least as round. For a series
// with one value, roundness comes first.
pub spec fn is_as_good(series: Series, step: Number, other: Number) -> Bool {
  (by_cost, by_roughness) = (
    cost_gap(series.kind, step, other),
    roughness(series.kind, step) - roughness(series.kind, other),
  )
  if series.high.equals(series.low) {
    by_roughness < 0 or (by_roughness == 0 and by_cost <= 0)
  } else {
    by_cost < 0 or (by_cost == 0 and by_roughness <= 0)
  }
}

// Whether ticks that begin `first` steps from zero give a series all that it asks for.
pub spec fn grants(series: Series, step: Number, first: Int, grid: Grid) -> Bool {
  last = first + grid.intervals
  series.low.excess_over(first, step) >= 0
    and series.high.excess_over(last, step) <= 0
    and (if series.fixed_min is some(end) { end.excess_over(first, step) == 0 })
    and (if series.fixed_max is some(end) { end.excess_over(last, step) == 0 })
    and (if series.must_reach is some(value) { value.is_between(first, last, step) })
    and if series.level is some(level) { level.excess_over(first + grid.level_row, step) == 0 }
}

// Whether a series could go on a grid with this step.
pub spec fn can_use(series: Series, step: Number, grid: Grid) -> Bool {
  is_step(series.kind, step) and any first: Offset { grants(series, step, first.steps, grid) }
}

// Whether the plot has room for a grid, and its level gridline is one of its own.
pub spec fn is_within(grid: Grid, max_intervals: Int) -> Bool {
  1 <= grid.intervals <= max_intervals and grid.level_row <= grid.intervals
}

// Whether a grid also has as many intervals as the plot asks for.
pub spec fn is_wanted(grid: Grid, room: Room) -> Bool {
  is_within(grid, room.max_intervals) and grid.intervals >= room.min_intervals
}

// A step that isn't allowed is no rival. For a series with one value, which has no share, only
// roundness counts.
pub spec fn serves_as_well(series: Series, step: Number, other: Number) -> Bool {
  not is_allowed(series, other)
    or is_as_good(series, step, other)
    or (series.high.equals(series.low)
      and roughness(series.kind, step) <= roughness(series.kind, other))
}

// Whether a series could go on a grid with any step.
pub spec fn can_go_on(series: Series, grid: Grid) -> Bool {
  any step: Number { can_use(series, step, grid) }
}

// Whether any layout with enough ticks gives every axis all that it asks for.
pub spec fn is_possible(axes: [Series], room: Room) -> Bool {
  opaque
  any grid: Grid {
    is_wanted(grid, room) and every series in axes { can_go_on(series, grid) }
  }
}

pub spec fn without_levels(axes: [Series]) -> [Series] { axes.map(axis => axis.without_level()) }

// Whether any layout with enough ticks lets one axis reach its level value, whatever the others do.
pub spec fn can_reach(axes: [Series], index: Int, room: Room) -> Bool {
  opaque
  axis = axes.get(index) else return false
  is_possible(without_levels(axes).with_item_at(index, axis.reaching(axis.level)), room)
}

// What the axes are still given when their level values are prevented.
pub spec fn reaching_what_they_can(axes: [Series], room: Room) -> [Series] {
  opaque
  range_list(0, axes.size).map(index => {
    axis = axes[index]
    axis.reaching(if can_reach(axes, index, room) { axis.level } else { none })
  })
}

pub spec fn without_ends(axes: [Series]) -> [Series] {
  axes.map(axis => axis.with_ends(none, none))
}

pub spec fn names_min(limits: [Limit], index: Int) -> Bool {
  any limit in limits { limit is :fixed_min(axis) and axis == index }
}

pub spec fn names_max(limits: [Limit], index: Int) -> Bool {
  any limit in limits { limit is :fixed_max(axis) and axis == index }
}

// The axes without the ends that these limits name.
pub spec fn freed(axes: [Series], limits: [Limit]) -> [Series] {
  range_list(0, axes.size).map(index => {
    axis = axes[index]
    axis.with_ends(
      if names_min(limits, index) { none } else { axis.fixed_min },
      if names_max(limits, index) { none } else { axis.fixed_max },
    )
  })
}

// Freeing all of these ends would allow a layout, and freeing all but any one of them wouldn't. If
// freeing every end wouldn't help, they're the limits on the room, and then level values.
pub spec fn are_to_blame(limits: [Limit], axes: [Series], room: Room) -> Bool {
  opaque
  limits.size > 0
    and if is_possible(without_ends(axes), room) {
      is_possible(freed(axes, limits), room)
        and every at in 0..limits.size { not is_possible(freed(axes, limits.without(at)), room) }
    } else {
      count = room.limits.size
      limits.size >= count
        and limits[..count] == room.limits
        and levels_are_to_blame(limits[count..], without_ends(axes), room)
    }
}

pub spec fn names_level(limits: [Limit], index: Int) -> Bool {
  any limit in limits { limit is :level(axis) and axis == index }
}

pub spec fn has_nonzero_level(series: Series) -> Bool {
  series.level is some(level) and level.units.value() != 0
}

// The axes without the level values that these limits name.
pub spec fn dropped(axes: [Series], limits: [Limit]) -> [Series] {
  range_list(0, axes.size).map(index => {
    if names_level(limits, index) { axes[index].without_level() } else { axes[index] }
  })
}

// The axes with just the zeros, and the level values before `count` that these limits don't name.
pub spec fn kept_before(count: Int, axes: [Series], limits: [Limit]) -> [Series] {
  range_list(0, axes.size).map(index => {
    axis = axes[index]
    is_kept = not has_nonzero_level(axis) or (index < count and not names_level(limits, index))
    if is_kept { axis } else { axis.without_level() }
  })
}

// Whether these are all level values other than 0, in the order of their axes.
pub spec fn are_levels_in_order(limits: [Limit], axes: [Series]) -> Bool {
  (every limit in limits {
    limit is :level(index) and index < axes.size and has_nonzero_level(axes[index])
  })
    and every later in 0..limits.size {
      every earlier in 0..later {
        limits[earlier] is :level(first) and limits[later] is :level(second) and first < second
      }
    }
}

// Dropping all of these level values would make the rest level, and dropping all but any one of
// them wouldn't. Each clashes with the zeros and the earlier values that stay. If the zeros alone
// couldn't be level, there are none.
pub spec fn levels_are_to_blame(limits: [Limit], axes: [Series], room: Room) -> Bool {
  opaque
  if not is_possible(kept_before(0, axes, []), room) { return limits.size == 0 }
  are_levels_in_order(limits, axes)
    and is_possible(dropped(axes, limits), room)
    and (every at in 0..limits.size { not is_possible(dropped(axes, limits.without(at)), room) })
    and every index, axis in axes {
      if names_level(limits, index) {
        not is_possible(kept_before(index, axes, limits).with_item_at(index, axis), room)
      }
    }
}

// What a layout is judged by. Its worth is `used` / `available`.
pub spec data Merit { roughness: Int = 0, used: Int = 1, available: Int = 1 }

// One axis's share is its data's height over its own. A series with one value has none, but its
// step still counts.
pub spec fn axis_merit(series: Series, step: Number, intervals: Int) -> Merit {
  if series.high.equals(series.low) {
    return Merit { roughness: roughness(series.kind, step), available: penalty(series.kind, step) }
  }

  Merit {
    roughness: roughness(series.kind, step),
    used: series.high.gap_above(series.low) * step.denominator(),
    available: step.units.value() * (series.high.denominator() * series.low.denominator())
      * (intervals * penalty(series.kind, step)),
  }
}

pub spec fn Merit.joined(self, other: Merit) -> Merit {
  Merit {
    roughness: @roughness + other.roughness,
    used: @used * other.used,
    available: @available * other.available,
  }
}

pub spec fn merit(axes: [Series], steps: [Number], intervals: Int) -> Merit {
  if axes.size == 0 or steps.size != axes.size { return Merit {} }
  last = axes.size - 1
  merit(axes[..last], steps[..last], intervals)
    .joined(axis_merit(axes[last], steps[last], intervals))
}

// Whether this has a greater worth, or else the same worth and steps that are at least as round.
pub spec fn Merit.is_as_good(self, other: Merit) -> Bool {
  (ours, theirs) = (@used * other.available, other.used * @available)
  ours > theirs or (ours == theirs and @roughness <= other.roughness)
}

// Whether these steps give every axis all that it asks for on this grid.
pub spec fn all_can_use(axes: [Series], steps: [Number], grid: Grid) -> Bool {
  steps.size == axes.size and every index, series in axes { can_use(series, steps[index], grid) }
}

pub spec fn all_are_allowed(axes: [Series], steps: [Number]) -> Bool {
  steps.size == axes.size and every index, series in axes { is_allowed(series, steps[index]) }
}

// Whether these steps are allowed, and no possible layout whose steps are allowed is better.
pub spec fn is_best(axes: [Series], steps: [Number], intervals: Int, room: Room) -> Bool {
  opaque
  all_are_allowed(axes, steps)
    and (every index, series in axes { is_step(series.kind, steps[index]) })
    and every grid: Grid {
      every others: List<Number> {
        if is_wanted(grid, room)
            and all_can_use(axes, others, grid)
            and all_are_allowed(axes, others) {
          merit(axes, steps, intervals).is_as_good(merit(axes, others, grid.intervals))
        }
      }
    }
}

// Whether a series asks for nothing but to be shown, and perhaps to have its zero level.
pub spec fn is_free(series: Series) -> Bool {
  series.fixed_min is none
    and series.fixed_max is none
    and if series.level is some(level) { level.units.value() == 0 }
}

// Three gridlines, with any level values on the middle one.
pub spec fn centered() -> Grid { Grid { intervals: 2, level_row: 1 } }
