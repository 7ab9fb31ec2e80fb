// Checks what has to be true of any answer, on generated input. These tests borrow the plots that
// are drawn for the model, but never ask it which layout is right.
import gridlines { Axis, Kind, Limit, Plot }
import random
import ./drawn_plots { distant_wishes, mixed_wishes, to_axis }
import ./model { Tenths, Wish }

type Extent = Int where 1 <= it <= 1_000_000
type Roomy = Int where 2 <= it <= 99
type Digit = Int where 1 <= it <= 9
type Side = Int where 0 <= it <= 60
type Float = F64 where it.is_finite()
type MaxTicks = Int where -1 <= it <= 30
type Intervals = Int where 0 <= it <= 12

// Any other float would nearly always cut off the data, so a value is often taken from the data.
type Anchor = absent | zero | low | high | other(Float)

data Wild { a: Float, b: Float?, label: Float, level: Anchor, min: Anchor, max: Anchor }

fn Anchor.value(self, low: F64, high: F64) -> F64? {
  match self {
    :absent => none
    :zero => 0.0
    :low => low
    :high => high
    :other(value) => value
  }
}

fn Wild.axis(self) -> Axis {
  (low, high) = (min(@a, @b else @a), max(@a, @b else @a))
  Axis {
    low,
    high,
    label_height: @label.abs(),
    level: @level.value(low, high),
    fixed_min: @min.value(low, high),
    fixed_max: @max.value(low, high),
  }
}

// Floats of every size.

// Takes any two floats as a range, or returns none if one isn't finite.
fn any_range(a: F64, b: F64, has_zero: Bool) -> Axis? {
  if not (a.is_finite() and b.is_finite()) { return none }
  Axis {
    low: min(a, b),
    high: max(a, b),
    label_height: 1.0,
    level: if has_zero { 0.0 } else { none },
  }
}

test "any finite ranges get ticks that hold them, with their zeros level" (
  ranges: List<(F64, F64, Bool)>,
) {
  axes = ranges.filter_map(((a, b, has_zero)) => any_range(a, b, has_zero))
  if axes.is_empty() { return }
  chosen = gridlines.layout(Plot { height: 12.0 }, axes)
  for index, axis in axes {
    ticks = chosen.scales[index].ticks
    expect (ticks[0].to_float() else -F64.infinity()) <= axis.low
    expect (ticks[chosen.tick_count - 1].to_float() else F64.infinity()) >= axis.high
    if axis.level is not none {
      expect chosen.level is :on_gridline(row) and ticks[row].units.is_zero()
    }
  }
}

test "floats of every size can be ends, level values and heights" (
  first: Wild,
  second: Wild?,
  height: Float,
  spacing: Float,
  max_ticks: MaxTicks,
) {
  if height == 0.0 { return }
  plot = Plot { height: height.abs(), label_spacing: 1.0 + spacing.abs(), max_ticks }
  axes = [some(first), second].filter_map(wild => wild?.axis())

  // Without labels, there's room for ticks whatever the height.
  for tried in [axes, axes.map(axis => Axis { ..axis, label_height: 0.0 })] {
    chosen = gridlines.layout(plot, tried) catch problem {
      expect problem is :no_layout(_)
      continue
    }

    for index, axis in tried {
      ticks = chosen.scales[index].ticks.map(tick => tick.to_float())
      expect axis.fixed_min is none or ticks[0] == axis.fixed_min
      expect axis.fixed_max is none or ticks[chosen.tick_count - 1] == axis.fixed_max
      if chosen.level is :on_gridline(row) { expect axis.level is none or ticks[row] == axis.level }
    }
  }
}

test "floats of every size get whole ticks on an axis that isn't plain" (
  first: (Wild, Kind),
  second: (Wild, Kind),
  max_ticks: MaxTicks,
) {
  axes = [first, second].map(((wild, kind)) => {
    axis = wild.axis()
    Axis {
      ..axis,
      label_height: 0.0,
      level: axis.level.map(value => value.round()),
      fixed_min: axis.fixed_min.map(value => value.floor()),
      fixed_max: axis.fixed_max.map(value => value.ceil()),
      kind,
    }
  })

  chosen = gridlines.layout(Plot { height: 1.0, max_ticks }, axes) catch problem {
    expect problem is :no_layout(_)
    return
  }

  for index, axis in axes {
    if axis.kind is :plain { continue }
    scale = chosen.scales[index]
    expect scale.ticks.all(tick => tick.places <= if axis.kind is :seconds { 9 } else { 0 })
    expect Set.of(scale.labels).size == chosen.tick_count
  }
}

// No series is flattened.

// This doesn't say how layouts are weighed. With zero in the middle, each series could have over a
// quarter of the height, so nothing calls for making one a sliver.
test "neither of two series on opposite sides of zero is flattened" (
  above: Extent,
  below: Extent,
  room: Roomy,
  third: Tenths?,
) {
  var axes = [(0, above), (-below, 0)].map(((low, high)) => {
    Axis { low: F64(low), high: F64(high), label_height: 1.0, level: 0.0 }
  })

  if third is some(a) {
    axes.push(to_axis(Wish { a, b: a, level: 0, min: none, max: none }, 0))
  }

  scales = gridlines.layout(Plot { height: F64(2 * room) }, axes).scales
  expect scales[0].share > 1.0 / 16.0 and scales[1].share > 1.0 / 16.0
}

// With the level value as its step and on the middle gridline, the first series would have half of
// the height, and the second over a quarter.
test "a level value that isn't round flattens neither series" (
  level: Digit,
  multiples: Digit,
  below: Extent,
) {
  high = F64(level * (1 + multiples))
  axes = [
    Axis { low: F64(level), high, label_height: 1.0, level: F64(level) },
    Axis { low: F64(-below), high: 0.0, label_height: 1.0, level: 0.0 },
  ]

  for room in 2 * multiples..=40 {
    scales = gridlines.layout(Plot { height: F64(2 * room) }, axes).scales
    expect scales[0].share > 1.0 / 16.0 and scales[1].share > 1.0 / 16.0
  }
}

// Level values that are prevented.

// With three ticks, an axis that has no fixed end can reach anything.
test "an axis reaches its level value, whatever keeps the level values apart" (
  series: List<(Float, Float, Float)>,
  room: Roomy,
) {
  var axes = series.first_items(3).map(((a, b, level)) => {
    Axis { low: min(a, b), high: max(a, b), label_height: 1.0, level }
  })

  axes.push(Axis { low: 2.0, high: 3.0, label_height: 1.0, level: 0.0, fixed_min: 1.0 })
  chosen = gridlines.layout(Plot { height: F64(2 * room) }, axes)
  expect chosen.level is :prevented_by(_)
  for index, (_, _, level) in series.first_items(3) {
    ticks = chosen.scales[index].ticks
    expect (ticks[0].to_float() else -F64.infinity()) <= level
    expect (ticks[chosen.tick_count - 1].to_float() else F64.infinity()) >= level
  }
}

// Two ticks are enough to go from zero to any value above it.
test "bars keep their zero, whatever the other axes ask for" (
  low: Extent,
  span: Digit,
  seed: u64,
  room: Intervals,
) {
  var rng = random.new(seed)
  bars = Axis { low: F64(low), high: F64(low + span), label_height: 1.0, level: 0.0 }
  axes = [bars] + distant_wishes(edit rng).map(wish => to_axis(wish, 0))
  chosen = gridlines.layout(Plot { height: F64(2 * room + 1) }, axes) catch problem {
    expect problem is :no_layout(_)
    return
  }

  expect chosen.scales[0].ticks[0].to_float() is some(bottom) and bottom <= 0.0
}

// Whether the values are level once every end is freed, and these level values are dropped.
fn is_level_without(limits: [Limit], plot: Plot, axes: [Axis]) -> Bool {
  rest = List.filled_by(axes.size, index => {
    level = if limits.has(:level(index)) { none } else { axes[index].level }
    Axis { ..axes[index], level, fixed_min: none, fixed_max: none }
  })

  gridlines.layout(plot, rest).level is not :prevented_by(_)
}

// This does as it's told, on a plot where zeros alone can be level.
test "dropping the level values that are named helps, and each of them is needed" (
  wilds: List<Wild>,
  seed: u64,
  room: Intervals,
) {
  var rng = random.new(seed)
  plot = Plot { height: 1.0, max_ticks: 3 + room }
  wild = wilds.first_items(4).map(each => Axis { ..each.axis(), label_height: 0.0 })
  distant = distant_wishes(edit rng).map(wish => Axis { ..to_axis(wish, 0), label_height: 0.0 })
  for axes in [wild, distant] {
    chosen = gridlines.layout(plot, axes) catch :no_layout(_) | :no_axes { continue }
    :prevented_by(limits) = chosen.level else continue
    expect is_level_without(limits, plot, axes)
    for needed in limits.filter(limit => limit is :level(_)) {
      expect not is_level_without(limits.filter(limit => limit != needed), plot, axes)
    }
  }
}

// Steady readings.

// This doesn't say which step a single value gets.
test "a steady reading is within a step of the middle of its axis" (
  value: Float,
  other: Extent,
  room: Roomy,
) {
  if value == 0.0 { return }
  axes = [(value, value), (0.0, F64(other))].map(((low, high)) => {
    Axis { low, high, label_height: 1.0 }
  })

  chosen = gridlines.layout(Plot { height: F64(2 * room) }, axes)
  (ticks, count) = (chosen.scales[0].ticks, chosen.tick_count)
  expect (ticks[count / 2 - 1].to_float() else -F64.infinity()) <= value
  expect (ticks[(count + 1) / 2].to_float() else F64.infinity()) >= value
}

// This doesn't say which step a single value gets. A step can be as fine as it likes, so no grid
// calls for ticks on the other side of zero.
test "an axis that spans one value never crosses zero" (
  value: F64,
  is_level: Bool,
  is_min: Bool,
  is_max: Bool,
  below: Side,
  above: Side,
) {
  if not value.is_finite() or value == 0.0 or below + above == 0 { return }
  flat = Axis {
    low: value,
    high: value,
    label_height: 1.0,
    level: if is_level { value } else { none },
    fixed_min: if is_min { value } else { none },
    fixed_max: if is_max and not is_min { value } else { none },
  }

  // This one chooses the grid, and can fill the whole room.
  other = Axis { low: F64(-below), high: F64(above), label_height: 1.0, level: 0.0 }
  plot = Plot { height: F64(2 * (below + above)), max_ticks: Int.max_value() }
  for tick in gridlines.layout(plot, [flat, other]).scales[0].ticks {
    expect tick.units.is_zero() or tick.units.negative == (value < 0.0)
  }
}

// A minimum number of ticks.

test "any minimum is met, or else refused" (
  first: Wild,
  second: Wild?,
  min_ticks: MaxTicks,
  max_ticks: MaxTicks,
) {
  axes = [some(first), second]
    .filter_map(wild => wild?.axis())
    .map(axis => Axis { ..axis, label_height: 0.0 })
  is_bad = min_ticks > 2 and min_ticks > max_ticks
  chosen = gridlines.layout(Plot { height: 1.0, max_ticks, min_ticks }, axes) catch problem {
    expect if is_bad { problem is :bad_min_ticks } else { problem is :no_layout(_) }
    return
  }

  expect chosen.scales.all(scale => min_ticks <= scale.ticks.size <= max_ticks)
}

test "asking for ticks that a plot already has leaves them as they are" (seed: u64, room: Roomy) {
  var rng = random.new(seed)
  axes = mixed_wishes(edit rng).map(wish => to_axis(wish, 0))
  plot = Plot { height: F64(2 * room) }
  before = gridlines.layout(plot, axes) catch :no_layout(_) | :not_whole(_) { return }
  for min_ticks in [3, before.tick_count / 2, before.tick_count] {
    if min_ticks > before.tick_count { continue }
    after = gridlines.layout(Plot { ..plot, min_ticks }, axes)
    expect after.scales == before.scales
    expect after.level == before.level
      or (after.level is :prevented_by(_) and before.level is :prevented_by(_))
  }
}
