// Compares the package with a slow model that tries every step and every offset. The model counts
// in ten-thousandths, in plain Ints, and uses none of the package's code.
import decimal
import gridlines { Axis, Layout, Limit, Plot }
import random

type Tenths = Int where -400 <= it <= 400
const tenth = 1000

data Wish { a: Tenths, b: Tenths, level: Tenths?, min: Tenths?, max: Tenths? }

fn Wish.low(self) -> Int { min(@a, @b) * tenth }
fn Wish.high(self) -> Int { max(@a, @b) * tenth }

// Whether these ticks give an axis all that it asks for.
fn is_granted(wish: Wish, bottom: Int, step: Int, intervals: Int, row: Int) -> Bool {
  top = bottom + intervals * step
  if wish.level is some(level) and level * tenth != bottom + row * step { return false }
  if wish.min is some(end) and end * tenth != bottom { return false }
  if wish.max is some(end) and end * tenth != top { return false }
  bottom % step == 0 and bottom <= wish.low() and wish.high() <= top
}

fn roughness(step: Int) -> Int {
  var digits = step
  while digits % 10 == 0 { digits /= 10 }
  if [1, 2, 25, 5].has(digits) { 0 } else { "{digits}".size }
}

// Every step from 0.01 to 9990 that the axis is allowed.
fn allowed_steps(wish: Wish) -> List<Int> {
  ticks = [wish.level, wish.min, wish.max].filter_map(value => value).filter(value => value != 0)
  var steps = List<Int>()
  for exponent in 0..=5 {
    for digits in 100..=999 {
      step = digits * 10.pow(exponent)
      if not ticks.all(value => value * tenth % step == 0) { continue }
      if not ticks.is_empty() or [100, 200, 250, 500].has(digits) { steps.push(step) }
    }
  }

  steps
}

// Roughness, and then the share of the height that's wasted. Less is better.
data Cost { roughness: Int = 0, waste: F64 = 0.0 }

fn Cost.plus(self, wish: Wish, step: Int, intervals: Int) -> Cost {
  share = F64(wish.high() - wish.low()) / F64(step * intervals)
  Cost { roughness: @roughness + roughness(step), waste: @waste + 1.0 - share }
}

fn least(costs: [Cost]) -> Cost? { costs.min_by(cost => (cost.roughness, cost.waste)) }

fn least_cost(wishes: [Wish], max_intervals: Int) -> Cost? {
  steps = wishes.map(allowed_steps)
  var totals = List<Cost>()
  for intervals in 1..=max_intervals {
    for row in 0..=intervals {
      var total: Cost? = Cost {}
      for index, wish in wishes {
        so_far = total else break
        var choices = List<Cost>()
        for step in steps[index] {
          for down in 0..=intervals {
            bottom = (wish.low().floor_div(step) - down) * step
            if is_granted(wish, bottom, step, intervals, row) {
              choices.push(so_far.plus(wish, step, intervals))
            }
          }
        }

        total = least(choices)
      }

      if total is some(cost) { totals.push(cost) }
    }
  }

  least(totals)
}

fn freed(wishes: [Wish], limits: [Limit]) -> List<Wish> {
  var result = copy wishes
  for limit in limits {
    match limit {
      :fixed_min(index) => result[index].min = none
      :fixed_max(index) => result[index].max = none
      :height | :max_ticks => panic("only an end can be freed")
    }
  }

  result
}

// The named ends are enough to explain why there's no layout, and each of them is needed.
fn expect_to_blame(limits: [Limit], wishes: [Wish], max_intervals: Int) {
  expect least_cost(wishes, max_intervals) is none
  if least_cost(wishes.map(wish => Wish { ..wish, min: none, max: none }), max_intervals) is none {
    expect limits == [Limit.height]
    return
  }

  expect least_cost(freed(wishes, limits), max_intervals) is not none
  for kept in limits {
    expect least_cost(freed(wishes, limits.filter(other => other != kept)), max_intervals) is none
  }
}

// A plot's values are all multiplied by 10^`exponent`, which shouldn't change its layout.
fn to_axis(wish: Wish, exponent: Int) -> Axis {
  Axis {
    low: to_float(min(wish.a, wish.b), exponent),
    high: to_float(max(wish.a, wish.b), exponent),
    label_height: 1.0,
    level: wish.level.map(value => to_float(value, exponent)),
    fixed_min: wish.min.map(value => to_float(value, exponent)),
    fixed_max: wish.max.map(value => to_float(value, exponent)),
  }
}

fn to_float(tenths: Int, exponent: Int) -> F64 {
  "{tenths}e{exponent - 1}".to_float() else panic("that's a number")
}

fn expect_best(chosen: Layout, wishes: [Wish], max_intervals: Int, exponent: Int) {
  intervals = chosen.tick_count - 1
  row = if chosen.level is :on_gridline(at) { at } else { 0 }
  expect 1 <= intervals <= max_intervals and row <= intervals and chosen.scales.size == wishes.size

  var cost = Cost {}
  for index, wish in wishes {
    scale = chosen.scales[index]

    // An axis that holds nothing but zero has a step of 1, whatever the exponent.
    is_all_zero =
      [some(wish.a), some(wish.b), wish.level, wish.min, wish.max].all(value => (value else 0) == 0)
    shift = if is_all_zero { 0 } else { -exponent }
    step = decimal.read("{scale.step}e{shift}", 4) else panic("a step has at most three digits")
    ticks =
      scale.ticks.map(tick => decimal.read("{tick}e{shift}", 4) else panic("a tick is a multiple"))

    expect allowed_steps(wish).has(step)
    expect ticks == List.filled_by(intervals + 1, at => ticks[0] + at * step)
    expect is_granted(wish, ticks[0], step, intervals, row)
    expect scale.share == F64(wish.high() - wish.low()) / F64(step * intervals)
    cost = cost.plus(wish, step, intervals)
  }

  best = least_cost(wishes, max_intervals) else panic("the model found no layout")
  expect cost.roughness == best.roughness

  // The model adds floats, so it's only off by rounding.
  expect (cost.waste - best.waste).abs() < 1e-14
}

type Outcome = leveled | unleveled | prevented | refused

fn compare(wishes: [Wish], max_intervals: Int, exponent: Int) -> Outcome {
  apart = wishes.map(wish => Wish { ..wish, level: none })
  plot = Plot { height: F64(2 * max_intervals + 1) }
  chosen = gridlines.layout(plot, wishes.map(wish => to_axis(wish, exponent))) catch problem {
    :no_layout(limits) = problem else panic("good input was refused: {problem}")
    expect_to_blame(limits, apart, max_intervals)
    return :refused
  }

  if chosen.level is :prevented_by(limits) {
    expect_to_blame(limits, wishes, max_intervals)
    expect_best(chosen, apart, max_intervals, exponent)
    return :prevented
  }

  expect_best(chosen, wishes, max_intervals, exponent)
  expect (chosen.level is :not_requested) == (wishes == apart)
  if wishes == apart { :unleveled } else { :leveled }
}

type Intervals = Int where 0 <= it <= 12
type Exponent = Int where -300 <= it <= 300

test "any two axes agree with the model" (a: Wish, b: Wish, room: Intervals, exponent: Exponent) {
  _ = compare([a, b], room, exponent)
}

// Generated ends nearly always cut off the data, so these are drawn more as a person would set
// them.
fn likely_wish(edit rng: random.Rng) -> Wish {
  reach = [3, 30, 300][rng.below(3)]
  (a, b) = (rng.below(reach + reach / 2) - reach / 2, rng.below(2 * reach) - reach)
  grain = [1, 5, 10, 50, 100][rng.below(5)]
  below = (min(a, b).floor_div(grain) - rng.below(2)) * grain
  above = (max(a, b).ceil_div(grain) + rng.below(2)) * grain
  level: Int? = match rng.below(6) {
    0 | 1 => none
    2 => grain * (rng.below(9) - 4)
    else => 0
  }

  Wish {
    a,
    b,
    level,
    min: if rng.below(5) == 0 { below } else { none },
    max: if rng.below(5) == 0 { above } else { none },
  }
}

test "likely plots of up to four axes agree with the model" {
  var rng = random.new(u64(each(0..4))), seen = Map<Outcome, Int>()
  for _ in 0..250 {
    var wishes = List<Wish>()
    for _ in 0..=rng.below(4) { wishes.push(likely_wish(edit rng)) }
    seen.increment(compare(wishes, 1 + rng.below(12), rng.below(7) - 3))
  }

  for outcome in Outcome.all { expect (seen.get(outcome) else 0) >= 10 }
}

// Takes any two floats as a range, or returns none if one isn't finite.
fn any_range(a: F64, b: F64, has_zero: Bool) -> Axis? {
  if not (a.is_finite() and b.is_finite()) { return none }
  Axis {
    low: min(a, b),
    high: max(a, b),
    label_height: 1.0,
    level: if has_zero { 0.0 } else { none },
  }
}

test "any finite ranges get ticks that hold them, with their zeros level" (
  ranges: List<(F64, F64, Bool)>,
) {
  axes = ranges.filter_map(((a, b, has_zero)) => any_range(a, b, has_zero))
  if axes.is_empty() { return }
  chosen = gridlines.layout(Plot { height: 12.0 }, axes)
  for index, axis in axes {
    ticks = chosen.scales[index].ticks
    expect (ticks[0].to_float() else -F64.infinity()) <= axis.low
    expect (ticks[chosen.tick_count - 1].to_float() else F64.infinity()) >= axis.high
    if axis.level is not none {
      expect chosen.level is :on_gridline(row) and ticks[row].units.is_zero()
    }
  }
}
