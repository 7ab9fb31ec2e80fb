// Compares the package with a slow model that tries every step and every offset. The model counts
// in whole ten-thousandths, and uses none of the package's code.
import big { Integer }
import decimal
import gridlines { Axis, Layout, Limit, Plot }
import random

type Tenths = Int where -400 <= it <= 400
const tenth = 1000

// `reach` is a level value that's prevented, so that it only has to be somewhere on the axis.
data Wish {
  a: Tenths,
  b: Tenths,
  level: Tenths?,
  min: Tenths?,
  max: Tenths?,
  reach: Tenths? = none,
}

fn Wish.low(self) -> Int { min(@a, @b) * tenth }
fn Wish.high(self) -> Int { max(@a, @b) * tenth }

fn Wish.values(self) -> List<Int> {
  [some(@a), some(@b), @level, @min, @max, @reach]
    .filter_map(value => value)
    .map(value => value * tenth)
}

// What's left of a wish when the level values are prevented.
fn Wish.prevented(self) -> Wish {
  level = @level else return self
  is_excused = level < (@min else level) or level > (@max else level)
  Wish { ..self, level: none, reach: if is_excused { none } else { level } }
}

// Whether these ticks give an axis all that it asks for.
fn is_granted(wish: Wish, bottom: Int, step: Int, intervals: Int, row: Int) -> Bool {
  top = bottom + intervals * step
  if wish.level is some(level) and level * tenth != bottom + row * step { return false }
  if wish.min is some(end) and end * tenth != bottom { return false }
  if wish.max is some(end) and end * tenth != top { return false }
  if wish.reach is some(value) and not (bottom <= value * tenth <= top) { return false }
  bottom % step == 0 and bottom <= wish.low() and wish.high() <= top
}

fn digits_of(step: Int) -> Int {
  var digits = step
  while digits % 10 == 0 { digits /= 10 }
  digits
}

fn digit_count(step: Int) -> Int { "{digits_of(step)}".size }

fn roughness(step: Int) -> Int {
  if [1, 2, 25, 5].has(digits_of(step)) { 0 } else { digit_count(step) }
}

// Every step from 0.01 to 9990 that the axis is allowed, and its lone step, which may be finer.
fn allowed_steps(wish: Wish, max_intervals: Int) -> List<Int> {
  ticks = [wish.level, wish.min, wish.max].filter_map(value => value).filter(value => value != 0)
  var steps = List<Int>()
  for exponent in 0..=5 {
    for digits in 100..=999 {
      step = digits * 10.pow(exponent)
      if not ticks.all(value => value * tenth % step == 0) { continue }
      if not ticks.is_empty() or [100, 200, 250, 500].has(digits) { steps.push(step) }
    }
  }

  if lone_step(wish, max_intervals) is some(step) { steps.push_unique(step) }
  steps
}

// The step for an axis that has only one value to span.
fn lone_step(wish: Wish, max_intervals: Int) -> Int? {
  if wish.values().any(value => value != wish.low()) { return none }
  value = wish.low().abs()
  if value == 0 { return 10 * tenth }
  is_loose = (wish.level else wish.min else wish.max) is none
  List
    .filled_by(6, exponent => 10.pow(exponent))
    .filter(step => (is_loose or value % step == 0) and step * max_intervals <= value)
    .max()
}

data Ticks { bottom: Int, step: Int }

fn Ticks.cross_zero(self, intervals: Int) -> Bool { @bottom < 0 < @bottom + intervals * @step }

// How many steps these ticks are from those that center the axis's values without crossing zero.
fn off_center(wish: Wish, ticks: Ticks, intervals: Int) -> Int {
  (step, values) = (ticks.step, wish.values().sorted())
  (low, high) = (values[0].floor_div(step), values[values.size - 1].ceil_div(step))
  firsts = List.filled_by(intervals - (high - low) + 1, below => low - below)
  best = firsts.min_by(first => {
    last = first + intervals
    (first < 0 < last, ((last - high) - (low - first)).abs(), -first)
  })

  (ticks.bottom / step - (best else panic("the ticks span the values"))).abs()
}

// What a layout is judged by. The product of its shares is `used` / `available`, and its worth is
// that halved `roughness` times.
data Merit {
  roughness: Int,
  used: Integer,
  available: Integer,
  across_zero: Int,
  digit_count: Int,
  intervals: Int,
  off_center: Int,
  row: Int,
}

fn merit(wishes: [Wish], axes: [Ticks], intervals: Int, row: Int) -> Merit {
  steps = axes.map(ticks => ticks.step)
  var used = Integer.from_int(1), available = Integer.from_int(1)
  for index, wish in wishes {
    if wish.a == wish.b { continue }
    used = used.mul_int(wish.high() - wish.low())
    available = available.mul_int(steps[index] * intervals)
  }

  Merit {
    roughness: steps.sum(roughness),
    used,
    available,
    across_zero: axes.count(ticks => ticks.cross_zero(intervals)),
    digit_count: steps.sum(digit_count),
    intervals,
    off_center: List.filled_by(axes.size, at => off_center(wishes[at], axes[at], intervals)).sum(),
    row,
  }
}

fn Merit.is_better_than(self, other: Merit) -> Bool {
  ours = @used.mul(other.available).shl(other.roughness)
  theirs = other.used.mul(@available).shl(@roughness)
  (theirs.compare(ours), @roughness, @tie_breaks()) < (0, other.roughness, other.tie_breaks())
}

fn Merit.tie_breaks(self) -> (Int, Int, Int, Int, Int) {
  (@across_zero, @digit_count, -@intervals, @off_center, @row)
}

// Of the ticks that give an axis all that it asks for, returns those that are worth most, then
// roundest and then nearest the center. A series with one value has no share to lose, so it takes
// any step that's as round sooner than cross zero.
fn best_ticks(wish: Wish, steps: [Int], lone: Int?, intervals: Int, row: Int) -> Ticks? {
  var granted = List<Ticks>()
  for step in steps {
    for down in 0..=intervals {
      bottom = (wish.low().floor_div(step) - down) * step
      if is_granted(wish, bottom, step, intervals, row) { granted.push(Ticks { bottom, step }) }
    }
  }

  best = try granted.min_by(ticks => {
    crosses = wish.a == wish.b and ticks.cross_zero(intervals)
    divisor = 2.pow(roughness(ticks.step)) * if wish.a == wish.b { 1 } else { ticks.step }
    (divisor, roughness(ticks.step), crosses, ticks.step != lone, ticks.step)
  })

  step = best.step
  granted.retain(ticks => ticks.step == step)
  granted.min_by(ticks => off_center(wish, ticks, intervals))
}

fn best_merit(wishes: [Wish], max_intervals: Int) -> Merit? {
  allowed = wishes.map(wish => allowed_steps(wish, max_intervals))
  lone = wishes.map(wish => lone_step(wish, max_intervals))
  var best: Merit? = none
  for intervals in 1..=max_intervals {
    for row in 0..=intervals {
      var axes = List<Ticks>()
      for index, wish in wishes {
        axes.push(best_ticks(wish, allowed[index], lone[index], intervals, row) else break)
      }

      if axes.size < wishes.size { continue }
      next = merit(wishes, axes, intervals, row)
      if best is some(so_far) and not next.is_better_than(so_far) { continue }
      best = next
    }
  }

  best
}

fn freed(wishes: [Wish], limits: [Limit]) -> List<Wish> {
  var result = copy wishes
  for limit in limits {
    match limit {
      :fixed_min(index) => result[index].min = none
      :fixed_max(index) => result[index].max = none
      :height | :max_ticks => panic("only an end can be freed")
    }
  }

  result
}

// The named ends are enough to explain why there's no layout, and each of them is needed.
fn expect_to_blame(limits: [Limit], wishes: [Wish], max_intervals: Int) {
  expect best_merit(wishes, max_intervals) is none
  if best_merit(wishes.map(wish => Wish { ..wish, min: none, max: none }), max_intervals) is none {
    expect limits == [Limit.height]
    return
  }

  expect best_merit(freed(wishes, limits), max_intervals) is not none
  for kept in limits {
    expect best_merit(freed(wishes, limits.filter(other => other != kept)), max_intervals) is none
  }

  // Of ends that clash, the later is named, so freeing those after it wouldn't let it stay.
  var ends = List<Limit>()
  for index in 0..wishes.size { ends.extend([:fixed_min(index), :fixed_max(index)]) }
  expect limits == ends.filter(end => limits.has(end))
  for at, end in ends {
    if limits.find(end) is some(named) {
      expect best_merit(freed(wishes, limits[..named] + ends[at + 1..]), max_intervals) is none
    }
  }
}

// A plot's values are all multiplied by 10^`exponent`, which shouldn't change its layout.
fn to_axis(wish: Wish, exponent: Int) -> Axis {
  Axis {
    low: to_float(min(wish.a, wish.b), exponent),
    high: to_float(max(wish.a, wish.b), exponent),
    label_height: 1.0,
    level: wish.level.map(value => to_float(value, exponent)),
    fixed_min: wish.min.map(value => to_float(value, exponent)),
    fixed_max: wish.max.map(value => to_float(value, exponent)),
  }
}

fn to_float(tenths: Int, exponent: Int) -> F64 {
  "{tenths}e{exponent - 1}".to_float() else panic("that's a number")
}

fn expect_best(chosen: Layout, wishes: [Wish], max_intervals: Int, exponent: Int) {
  intervals = chosen.tick_count - 1
  row = if chosen.level is :on_gridline(at) { at } else { 0 }
  expect 1 <= intervals <= max_intervals and row <= intervals and chosen.scales.size == wishes.size

  var axes = List<Ticks>()
  for index, wish in wishes {
    scale = chosen.scales[index]

    // An axis that holds nothing but zero has a step of 1, whatever the exponent.
    shift = if wish.values().all(value => value == 0) { 0 } else { -exponent }
    step = decimal.read("{scale.step}e{shift}", 4) else panic("a step has at most three digits")
    ticks =
      scale.ticks.map(tick => decimal.read("{tick}e{shift}", 4) else panic("a tick is a multiple"))

    expect allowed_steps(wish, max_intervals).has(step)
    if lone_step(wish, max_intervals) is some(lone) { expect step == lone }
    expect ticks == List.filled_by(intervals + 1, at => ticks[0] + at * step)
    expect is_granted(wish, ticks[0], step, intervals, row)
    expect scale.share == F64(wish.high() - wish.low()) / F64(step * intervals)
    axes.push(Ticks { bottom: ticks[0], step })
  }

  best = best_merit(wishes, max_intervals) else panic("the model found no layout")
  expect merit(wishes, axes, intervals, row) == best
}

type Outcome = leveled | unleveled | prevented | refused

fn compare(wishes: [Wish], max_intervals: Int, exponent: Int) -> Outcome {
  apart = wishes.map(wish => Wish { ..wish, level: none })
  plot = Plot { height: F64(2 * max_intervals + 1), max_ticks: Int.max_value() }
  chosen = gridlines.layout(plot, wishes.map(wish => to_axis(wish, exponent))) catch problem {
    :no_layout(limits) = problem else panic("good input was refused: {problem}")
    expect_to_blame(limits, apart, max_intervals)
    return :refused
  }

  if chosen.level is :prevented_by(limits) {
    expect_to_blame(limits, wishes, max_intervals)
    reaching = wishes.map(wish => wish.prevented())
    can_reach = best_merit(reaching, max_intervals) is not none
    expect_best(chosen, if can_reach { reaching } else { apart }, max_intervals, exponent)
    return :prevented
  }

  expect_best(chosen, wishes, max_intervals, exponent)
  expect (chosen.level is :not_requested) == (wishes == apart)
  if wishes == apart { :unleveled } else { :leveled }
}

type Intervals = Int where 0 <= it <= 12
type Exponent = Int where -300 <= it <= 300

test "any two axes agree with the model" (a: Wish, b: Wish, room: Intervals, exponent: Exponent) {
  // A caller has no way to ask for a `reach`.
  _ = compare([a, b].map(wish => Wish { ..wish, reach: none }), room, exponent)
}

// Generated ends nearly always cut off the data, so these are drawn more as a person would set
// them.
fn likely_wish(edit rng: random.Rng) -> Wish {
  reach = [3, 30, 300][rng.below(3)]
  (a, b) = (rng.below(reach + reach / 2) - reach / 2, rng.below(2 * reach) - reach)
  grain = [1, 5, 10, 50, 100][rng.below(5)]
  below = (min(a, b).floor_div(grain) - rng.below(2)) * grain
  above = (max(a, b).ceil_div(grain) + rng.below(2)) * grain
  level: Int? = match rng.below(6) {
    0 | 1 => none
    2 => grain * (rng.below(9) - 4)
    else => 0
  }

  Wish {
    a,
    b,
    level,
    min: if rng.below(5) == 0 { below } else { none },
    max: if rng.below(5) == 0 { above } else { none },
  }
}

test "likely plots of up to four axes agree with the model" {
  var rng = random.new(u64(each(0..4))), seen = Map<Outcome, Int>()
  for _ in 0..250 {
    var wishes = List<Wish>()
    for _ in 0..=rng.below(4) { wishes.push(likely_wish(edit rng)) }
    seen.increment(compare(wishes, 1 + rng.below(12), rng.below(7) - 3))
  }

  for outcome in Outcome.all { expect (seen.get(outcome) else 0) >= 10 }
}

// These are on one side of zero, and often flat, so that many layouts tie and only some cross it.
fn one_sided_wish(edit rng: random.Rng, sign: Int) -> Wish {
  near = 5 * rng.below(21)
  far = if rng.below(2) == 0 { near } else { near + 5 * rng.below(21) }
  end: Int? = if rng.below(4) == 0 { sign * far.round_up(100) } else { none }
  levels: List<Int?> = [none, 0, 0, sign * near, sign * far]
  Wish {
    a: sign * near,
    b: sign * far,
    level: levels[rng.below(levels.size)],
    min: if sign < 0 { end } else { none },
    max: if sign > 0 { end } else { none },
  }
}

test "no equally good layout takes fewer axes across zero" (seed: u64, room: Intervals) {
  var rng = random.new(seed), wishes = List<Wish>()
  for _ in 0..=rng.below(3) {
    sign = if rng.below(2) == 0 { 1 } else { -1 }
    wishes.push(one_sided_wish(edit rng, sign))
  }

  _ = compare(wishes, room, 0)
}

// Whole values keep the best step within the model's list, for up to 199 intervals.
fn whole_wish(edit rng: random.Rng) -> Wish {
  a = 10 * (rng.below(81) - 40)
  b = if rng.below(5) == 0 { a } else { 10 * (rng.below(81) - 40) }
  Wish { a, b, level: if rng.below(4) == 0 { none } else { 0 }, min: none, max: none }
}

test "tall plots agree with the model" {
  set_time_limit(120s)
  room = each(16, 25, 40, 64, 99, 130)
  var rng = random.new(u64(room))

  // The model's time grows with the cube of the room, so a taller plot is drawn less often.
  for _ in 0..(40_000 / (room * room)) {
    var wishes = List<Wish>()
    for _ in 0..2 + rng.below(3) { wishes.push(whole_wish(edit rng)) }
    _ = compare(wishes, room, 0)
  }
}

// Whole ends seldom have a large common divisor, so these often need most of a tall plot's room.
fn awkward_wish(edit rng: random.Rng) -> Wish {
  (a, b) = (-10 * rng.below(8), 10 * rng.below(41))
  Wish {
    a,
    b,
    level: if rng.below(4) == 0 { 10 * rng.below(3) } else { 0 },
    min: if rng.below(2) == 0 { a } else { none },
    max: if rng.below(2) == 0 { b } else { none },
  }
}

test "tall plots with fixed ends agree with the model" {
  set_time_limit(120s)
  room = each(15, 22, 33)
  var rng = random.new(u64(room)), seen = Set<Outcome>()
  for _ in 0..20 {
    var wishes = List<Wish>()
    for _ in 0..2 + rng.below(2) { wishes.push(awkward_wish(edit rng)) }
    seen.add(compare(wishes, room, 0))
  }

  expect seen == Set.of([Outcome.leveled, :prevented, :refused])
}

type Reach = Int where 1 <= it <= 1_000_000
type Roomy = Int where 2 <= it <= 99

// This doesn't use the model, or say how layouts are weighed. With zero in the middle, each series
// could have over a quarter of the height, so nothing calls for making one a sliver.
test "neither of two series on opposite sides of zero is flattened" (
  above: Reach,
  below: Reach,
  room: Roomy,
  third: Tenths?,
) {
  var axes = [(0, above), (-below, 0)].map(((low, high)) => {
    Axis { low: F64(low), high: F64(high), label_height: 1.0, level: 0.0 }
  })

  if third is some(a) {
    axes.push(to_axis(Wish { a, b: a, level: 0, min: none, max: none }, 0))
  }

  scales = gridlines.layout(Plot { height: F64(2 * room) }, axes).scales
  expect scales[0].share > 1.0 / 16.0 and scales[1].share > 1.0 / 16.0
}

type Digit = Int where 1 <= it <= 9

// This doesn't use the model either. With the level value as its step and on the middle gridline,
// the first series would have half of the height, and the second over a quarter.
test "a level value that isn't round flattens neither series" (
  level: Digit,
  multiples: Digit,
  below: Reach,
) {
  high = F64(level * (1 + multiples))
  axes = [
    Axis { low: F64(level), high, label_height: 1.0, level: F64(level) },
    Axis { low: F64(-below), high: 0.0, label_height: 1.0, level: 0.0 },
  ]

  for room in 2 * multiples..=40 {
    scales = gridlines.layout(Plot { height: F64(2 * room) }, axes).scales
    expect scales[0].share > 1.0 / 16.0 and scales[1].share > 1.0 / 16.0
  }
}

// Takes any two floats as a range, or returns none if one isn't finite.
fn any_range(a: F64, b: F64, has_zero: Bool) -> Axis? {
  if not (a.is_finite() and b.is_finite()) { return none }
  Axis {
    low: min(a, b),
    high: max(a, b),
    label_height: 1.0,
    level: if has_zero { 0.0 } else { none },
  }
}

test "any finite ranges get ticks that hold them, with their zeros level" (
  ranges: List<(F64, F64, Bool)>,
) {
  axes = ranges.filter_map(((a, b, has_zero)) => any_range(a, b, has_zero))
  if axes.is_empty() { return }
  chosen = gridlines.layout(Plot { height: 12.0 }, axes)
  for index, axis in axes {
    ticks = chosen.scales[index].ticks
    expect (ticks[0].to_float() else -F64.infinity()) <= axis.low
    expect (ticks[chosen.tick_count - 1].to_float() else F64.infinity()) >= axis.high
    if axis.level is not none {
      expect chosen.level is :on_gridline(row) and ticks[row].units.is_zero()
    }
  }
}

// This doesn't use the model. With three ticks, an axis that has no fixed end can reach anything.
test "an axis reaches its level value, whatever keeps the level values apart" (
  series: List<(Float, Float, Float)>,
  room: Roomy,
) {
  var axes = series.first_items(3).map(((a, b, level)) => {
    Axis { low: min(a, b), high: max(a, b), label_height: 1.0, level }
  })

  axes.push(Axis { low: 2.0, high: 3.0, label_height: 1.0, level: 0.0, fixed_min: 1.0 })
  chosen = gridlines.layout(Plot { height: F64(2 * room) }, axes)
  expect chosen.level is :prevented_by(_)
  for index, (_, _, level) in series.first_items(3) {
    ticks = chosen.scales[index].ticks
    expect (ticks[0].to_float() else -F64.infinity()) <= level
    expect (ticks[chosen.tick_count - 1].to_float() else F64.infinity()) >= level
  }
}

// This doesn't use the model, or say which step a single value gets.
test "a steady reading is within a step of the middle of its axis" (
  value: Float,
  other: Reach,
  room: Roomy,
) {
  if value == 0.0 { return }
  axes = [(value, value), (0.0, F64(other))].map(((low, high)) => {
    Axis { low, high, label_height: 1.0 }
  })

  chosen = gridlines.layout(Plot { height: F64(2 * room) }, axes)
  (ticks, count) = (chosen.scales[0].ticks, chosen.tick_count)
  expect (ticks[count / 2 - 1].to_float() else -F64.infinity()) <= value
  expect (ticks[(count + 1) / 2].to_float() else F64.infinity()) >= value
}

type Side = Int where 0 <= it <= 60

// This doesn't use the model, or say which step a single value gets. A step can be as fine as it
// likes, so no grid calls for ticks on the other side of zero.
test "an axis that spans one value never crosses zero" (
  value: F64,
  is_level: Bool,
  is_min: Bool,
  is_max: Bool,
  below: Side,
  above: Side,
) {
  if not value.is_finite() or value == 0.0 or below + above == 0 { return }
  flat = Axis {
    low: value,
    high: value,
    label_height: 1.0,
    level: if is_level { value } else { none },
    fixed_min: if is_min { value } else { none },
    fixed_max: if is_max and not is_min { value } else { none },
  }

  // This one chooses the grid, and can fill the whole room.
  other = Axis { low: F64(-below), high: F64(above), label_height: 1.0, level: 0.0 }
  plot = Plot { height: F64(2 * (below + above)), max_ticks: Int.max_value() }
  for tick in gridlines.layout(plot, [flat, other]).scales[0].ticks {
    expect tick.units.is_zero() or tick.units.negative == (value < 0.0)
  }
}

type Float = F64 where it.is_finite()
type MaxTicks = Int where -1 <= it <= 30

// Any other float would nearly always cut off the data, so a value is often taken from the data.
type Anchor = absent | zero | low | high | other(Float)

data Wild { a: Float, b: Float?, label: Float, level: Anchor, min: Anchor, max: Anchor }

fn Anchor.value(self, low: F64, high: F64) -> F64? {
  match self {
    :absent => none
    :zero => 0.0
    :low => low
    :high => high
    :other(value) => value
  }
}

fn Wild.axis(self) -> Axis {
  (low, high) = (min(@a, @b else @a), max(@a, @b else @a))
  Axis {
    low,
    high,
    label_height: @label.abs(),
    level: @level.value(low, high),
    fixed_min: @min.value(low, high),
    fixed_max: @max.value(low, high),
  }
}

test "floats of every size can be ends, level values and heights" (
  first: Wild,
  second: Wild?,
  height: Float,
  spacing: Float,
  max_ticks: MaxTicks,
) {
  if height == 0.0 { return }
  plot = Plot { height: height.abs(), label_spacing: 1.0 + spacing.abs(), max_ticks }
  axes = [some(first), second].filter_map(wild => wild?.axis())

  // Without labels, there's room for ticks whatever the height.
  for tried in [axes, axes.map(axis => Axis { ..axis, label_height: 0.0 })] {
    chosen = gridlines.layout(plot, tried) catch problem {
      expect problem is :no_layout(_)
      continue
    }

    for index, axis in tried {
      ticks = chosen.scales[index].ticks.map(tick => tick.to_float())
      expect axis.fixed_min is none or ticks[0] == axis.fixed_min
      expect axis.fixed_max is none or ticks[chosen.tick_count - 1] == axis.fixed_max
      if chosen.level is :on_gridline(row) { expect axis.level is none or ticks[row] == axis.level }
    }
  }
}
