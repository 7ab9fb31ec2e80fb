// What the caller asks for, and the ways in which that can be refused.
import ./kinds { Kind }
import ./number { Number, exact }
import ./rules

// One value axis. Each float stands for the decimal that it prints as, so 0.1 is exactly one tenth.
pub data Axis {
  // The lowest value in the series.
  low: F64,
  // The highest value in the series.
  high: F64,
  // The height of one tick's label, in the same unit as the plot's height.
  label_height: F64,
  // A value, usually 0, that goes on the same gridline as the other axes' level values. The axis
  // reaches it even if the data doesn't, unless no layout lets it.
  level: F64? = none,
  // If it's given, the lowest tick is exactly this.
  fixed_min: F64? = none,
  // If it's given, the highest tick is exactly this.
  fixed_max: F64? = none,
  // What the axis measures, which decides its steps and its labels. Unless it's plain, the level
  // value and the fixed ends have to be whole numbers, of nanoseconds if it's seconds.
  kind: Kind = :plain,
}

fn Axis.values(self) -> List<F64> {
  [@level, @fixed_min, @fixed_max].filter_map(value => value) + [@low, @high]
}

// Whether a value that has to be a tick isn't a whole number of the kind's smallest unit.
fn Axis.asks_for_fraction(self) -> Bool {
  proved require @is_finite()
  claim result == not @has_whole_anchors()

  [@level, @fixed_min, @fixed_max].any(
    anchor => anchor is some(value) and not @kind.can_have_tick_at(value)
  )
}

// The area that the axes share.
pub data Plot {
  // The distance from the lowest gridline to the highest, in any unit.
  height: F64,
  // Gridlines are at least this many of the tallest label apart. At 1, labels may touch.
  label_spacing: F64 = 2.0,
  // The most ticks on an axis, however many labels would fit. Above 1,000, it counts as 1,000.
  max_ticks: Int = 100,
  // The fewest ticks on an axis. Below 2, it counts as 2. Above 2, it has to be at most
  // `max_ticks`, and at most 1,000.
  min_ticks: Int = 2,
}

// The search's time grows with the square of the ticks that there's room for.
const tick_cap = 1000

// Something that the caller fixed, and that may stand in the way. A number is an axis's position in
// the list, from 0.
pub type Limit =
  | fixed_min(Size)
  | fixed_max(Size)
  | height
  | max_ticks
  // The axis's level value, which isn't 0.
  | level(Size)

pub Limit is Shown {
  fn text(self) -> Text {
    match self {
      :fixed_min(axis) => "axis {axis}'s fixed_min"
      :fixed_max(axis) => "axis {axis}'s fixed_max"
      :height => "the plot's height"
      :max_ticks => "max_ticks"
      :level(axis) => "axis {axis}'s level"
    }
  }
}

// Returns the limit as it prints, such as `axis 1's fixed_max`.
export fn Limit.to_text(self) -> Text { "{self}" }

// Why there's no layout. A number is an axis's position in the list, from 0.
pub type Problem =
  | no_axes
  | bad_height
  | bad_label_spacing
  | bad_label_height(Size)
  | not_finite(Size)
  | low_above_high(Size)
  | no_layout(List<Limit>)
  | not_whole(Size)
  | bad_min_ticks

pub Problem is Shown {
  fn text(self) -> Text {
    match self {
      :no_axes => "there are no axes"
      :bad_height => "the plot's height has to be finite and above 0"
      :bad_label_spacing => "label_spacing has to be finite and at least 1"
      :bad_min_ticks => "min_ticks has to be at most max_ticks, and at most 1,000"
      :bad_label_height(axis) => "axis {axis}'s label height has to be finite and at least 0"
      :not_finite(axis) => "axis {axis} has a value that isn't finite"
      :low_above_high(axis) => "axis {axis}'s low is above its high"
      :not_whole(axis) =>
        "axis {axis}'s level value and fixed ends have to be whole numbers of its smallest unit"
      :no_layout(limits) =>
        "no ticks are possible, because of {limits.map(limit => "{limit}").join(" and ")}"
    }
  }
}

// Returns the problem as it prints, such as `there are no axes`.
export fn Problem.to_text(self) -> Text { "{self}" }

pub fn check(plot: Plot, axes: [Axis]) fails Problem {
  claim succeeds == is_valid(plot, axes)
  claim if fails problem { is_mistake_in(problem, plot, axes) }

  if not (plot.height.is_finite() and plot.height > 0.0) { fail :bad_height }
  if not (plot.label_spacing.is_finite() and plot.label_spacing >= 1.0) { fail :bad_label_spacing }
  if axes.is_empty() { fail :no_axes }
  for index, axis in axes {
    if not (axis.label_height.is_finite() and axis.label_height >= 0.0) {
      fail :bad_label_height(index)
    }

    if not axis.values().all(value => value.is_finite()) { fail :not_finite(index) }
    if axis.low > axis.high { fail :low_above_high(index) }
    if axis.asks_for_fraction() { fail :not_whole(index) }
  }

  if plot.min_ticks > 2 and plot.min_ticks > min(plot.max_ticks, tick_cap) { fail :bad_min_ticks }
}

// How many intervals the plot asks for, how many it has room for, and the limits that rule out one
// more. There may be room for fewer than it asks for.
pub data Room { min_intervals: Int, max_intervals: Size, limits: List<Limit> }
  where min_intervals >= 1

pub fn room(plot: Plot, axes: [Axis]) -> Room {
  claim result.min_intervals + 1 == plot.wanted_ticks()
  claim result.max_intervals == 0 or result.max_intervals < plot.allowed_ticks()
  claim every axis in axes {
    every intervals in 1..=result.max_intervals {
      has_room(exact(plot.height), intervals, exact(axis.label_height), exact(plot.label_spacing))
    }
  }

  // There's no room for one more interval, and the limits are just those that say so.
  claim result.max_intervals >= 0 and not result.limits.is_empty()
  claim every limit in result.limits { limit is :height | :max_ticks }
  claim result.limits.has(:max_ticks) == (result.max_intervals + 2 > plot.allowed_ticks())
  claim result.limits.has(:height) == any axis in axes {
    not has_room(
      exact(plot.height),
      result.max_intervals + 1,
      exact(axis.label_height),
      exact(plot.label_spacing),
    )
  }

  (height, spacing) = (exact(plot.height), exact(plot.label_spacing))
  by_ticks = if plot.max_ticks > 0 { min(plot.max_ticks, tick_cap) - 1 } else { 0 }
  min_intervals = max(plot.min_ticks, 2) - 1
  var room = Room { min_intervals, max_intervals: by_ticks, limits: [:max_ticks] }
  for axis in axes {
    by_labels = intervals_for_labels(height, exact(axis.label_height), spacing) else continue
    if by_labels < room.max_intervals {
      room = Room { min_intervals, max_intervals: by_labels, limits: [] }
    }

    if by_labels == room.max_intervals { room.limits.push_unique(:height) }
  }

  room
}

// Returns none if the labels set no limit that an Int could reach.
fn intervals_for_labels(height: Number, label: Number, spacing: Number) -> Int? {
  require height.is_positive()
  claim every intervals in 1..=(result else Int.max_value()) {
    has_room(height, intervals, label, spacing)
  }

  claim if result is some(most) { most >= 0 and not has_room(height, most + 1, label, spacing) }

  pitch = label.times(spacing)
  if pitch.units.is_zero() { return none }
  most = height.in_steps(pitch, :floor)
  prove every intervals in 1..=most.value() { has_room(height, intervals, label, spacing) }

  most.to_int()
}

// The rest of this file defines the terms that the claims use.

pub spec fn is_valid(plot: Plot, axes: [Axis]) -> Bool {
  is_valid_but_for_min_ticks(plot, axes) and not plot.wants_too_many_ticks()
}

spec fn is_valid_but_for_min_ticks(plot: Plot, axes: [Axis]) -> Bool {
  plot.height.is_finite()
    and plot.height > 0.0
    and plot.label_spacing.is_finite()
    and plot.label_spacing >= 1.0
    and axes.size > 0
    and every axis in axes {
      axis.label_height.is_finite()
        and axis.label_height >= 0.0
        and axis.is_finite()
        and axis.low <= axis.high
        and axis.has_whole_anchors()
    }
}

pub spec fn Plot.wanted_ticks(self) -> Int { max(@min_ticks, 2) }

pub spec fn Plot.allowed_ticks(self) -> Int { min(@max_ticks, 1000) }

spec fn Plot.wants_too_many_ticks(self) -> Bool { @min_ticks > 2 and @min_ticks > @allowed_ticks() }

// Whether this has the same most intervals as the other, and asks for at least as many.
pub spec fn Room.is_part_of(self, other: Room) -> Bool {
  @max_intervals == other.max_intervals and @min_intervals >= other.min_intervals
}

pub spec fn Axis.is_finite(self) -> Bool {
  @low.is_finite()
    and @high.is_finite()
    and (if @level is some(value) { value.is_finite() })
    and (if @fixed_min is some(value) { value.is_finite() })
    and if @fixed_max is some(value) { value.is_finite() }
}

pub spec fn Axis.has_whole_anchors(self) -> Bool {
  require @is_finite()

  @kind is :plain
    or ((if @level is some(value) { is_whole(@kind, value) })
      and (if @fixed_min is some(value) { is_whole(@kind, value) })
      and if @fixed_max is some(value) { is_whole(@kind, value) })
}

spec fn is_whole(kind: Kind, value: F64) -> Bool {
  require value.is_finite()

  if exact(value) returns written { rules.is_whole(kind, written) }
}

// Whether the input really has the mistake that `problem` describes.
pub spec fn is_mistake_in(problem: Problem, plot: Plot, axes: [Axis]) -> Bool {
  match problem {
    :no_axes => axes.size == 0
    :bad_height => not plot.height.is_finite() or plot.height <= 0.0
    :bad_label_spacing => not plot.label_spacing.is_finite() or plot.label_spacing < 1.0
    :bad_label_height(index) => axes.get(index) is some(axis)
      and (not axis.label_height.is_finite() or axis.label_height < 0.0)
    :not_finite(index) => axes.get(index) is some(axis) and not axis.is_finite()
    :low_above_high(index) => axes.get(index) is some(axis) and axis.low > axis.high
    :not_whole(index) =>
      axes.get(index) is some(axis) and axis.is_finite() and not axis.has_whole_anchors()
    :bad_min_ticks => plot.wants_too_many_ticks() and is_valid_but_for_min_ticks(plot, axes)
    :no_layout(_) => false
  }
}

// Whether `intervals` * `label` * `spacing` is at most `height`.
pub spec fn has_room(height: Number, intervals: Int, label: Number, spacing: Number) -> Bool {
  intervals * label.units.value() * spacing.units.value() * height.denominator()
    <= height.units.value() * label.denominator() * spacing.denominator()
}
