// Lists the steps that are worth trying on an axis. This file has what all kinds share. A plain
// axis's steps are made in plain_steps.stet, and any other's in whole_steps.stet.
import big { Integer }
import ./amounts
import ./fitting { Grid }
import ./kinds { Kind }
import ./number { Number, Offset, Scientific }
import ./rules
import ./series { Series }

part plain_steps, whole_steps, proofs/steps, proofs/plain_steps, proofs/whole_steps

// On a plain axis, a round step is 1, 2, 2.5 or 5 times a power of ten.
const round_digits = [1, 2, 25, 5]

// Any other step has up to three digits, which is enough to divide 0 to 1024 in eight.
const largest_digits = 999

pub type Step {
  pub readonly kind: Kind,
  pub readonly size: Number,
  // The digits in the step's own unit, without the zeros at their end.
  pub readonly digit_count: Int,
  // It's 0 for a round step, and otherwise the count of digits.
  pub readonly roughness: Int,
  // This puts steps in the order of their cost, which is the size doubled `roughness` times. On any
  // one grid, what an axis is worth is in inverse proportion to that. A plain step's rank is a
  // packed code, and any other's is its real cost, as an amount. So never compare two kinds' ranks.
  cost_rank: Integer,
}
  claim @size.units.value() > 0
  claim rules.is_step(@kind, @size) and @roughness == rules.roughness(@kind, @size)
  claim @cost_rank.value() == rank(@kind, @size)
  claim @kind is :plain or @size.places <= @kind.places()

// Returns the steps from best to worst. That's the least costly first, and then the roundest. A
// series with one value has no share to lose, so for it the roundest come first.
pub fn worth_trying(series: Series, max_intervals: Int) -> List<Step> {
  claim every later in 0..result.size {
    every earlier in 0..later {
      rules.is_as_good(series, result[earlier].size, result[later].size)
    }
  }

  claim every each in result { each.is_for(series) }
  claim leaves_none_out(result, series, max_intervals)
  claim if rules.is_free(series) { rules.can_go_on(series, rules.centered()) }

  values = series.values()
  gaps = values.map(value => value.minus(series.low))
  spread = largest_magnitude(gaps) else return [only_step(series, max_intervals)]

  // Anything finer would need too many intervals. Once a step is larger than every value, a still
  // larger one needs just as many.
  finest = spread - written_length(max_intervals)
  coarsest = (largest_magnitude(values) else panic("values that differ aren't all zero")) + 1

  prove is_too_fine(finest - 1, series, max_intervals) by {
    finer_needs_more_room(series, spread, spread - finest, max_intervals)
  }

  proof spread_is_limited(series, spread, coarsest)

  var steps = if series.kind is :plain {
    plain_steps(series, finest, coarsest)
  } else {
    whole_steps(series, finest, coarsest)
  }

  is_flat = series.is_flat()
  steps.sort_with((a, b) => a.comes_before(b, is_flat))

  prove every later in 0..steps.size {
    every earlier in 0..later {
      rules.is_as_good(series, steps[earlier].size, steps[later].size)
    }
  } by {
    rank_gives_order(series.kind, steps[earlier].size, steps[later].size)
  }

  steps
}

// Both steps have to be of one kind, or their ranks say nothing.
fn Step.comes_before(self, other: Step, is_flat: Bool) -> Bool {
  by_cost = @cost_rank.compare(other.cost_rank)
  if @roughness != other.roughness and (is_flat or by_cost == 0) {
    @roughness < other.roughness
  } else {
    by_cost < 0
  }
}

// Returns the step for an axis that spans just one value.
fn only_step(series: Series, max_intervals: Int) -> Step {
  proved require has_one_value(series)
  claim result.roughness == 0 and result.kind == series.kind
  claim if rules.is_free(series) { rules.can_go_on(series, rules.centered()) } by {
    free_value_fits(series, result.size)
  }

  claim every rival: Rival {
    if rival.suits(series) { rules.can_use(series, result.size, rival.grid) }
  } by {
    one_value_fits(series, result.size, rival)
  }

  if series.kind is :plain {
    only_plain_step(series, max_intervals)
  } else {
    only_whole_step(series, max_intervals)
  }
}

// Returns none if the numbers are all zero.
fn largest_magnitude(numbers: [Number]) -> Int? {
  claim match result {
    none => every each in numbers { each.units.value() == 0 }
    some(largest) => (every each in numbers { each.is_below_power(largest + 1) })
      and any each in numbers { not each.is_below_power(largest) }
  }

  var largest: Int? = none
  for each in numbers {
    if each.units.is_zero() { continue }
    magnitude = each.magnitude()
    largest = max(magnitude, largest else magnitude)
  }

  largest
}

// Returns the digits that a step may have. Every step divides zero, but a value such as 360 or 32
// may need one that isn't round.
fn digit_choices(series: Series) -> List<Int> {
  claim every digits in result { 1 <= digits <= 999 and digits % 10 != 0 }
  claim if series.only_zero_is_anchored() {
    every digits in result { digits is 1 | 2 | 25 | 5 }
  }

  claim has_all_digits(result, series)

  anchors = series.anchors().map(value => value.significant())
  var choices = copy round_digits[..]
  if anchors.all(anchor => anchor.digits == 0) { return choices }

  for digits in 1..largest_digits + 1 {
    invariant every tried in 1..digits {
      if tried % 10 != 0 and may_divide_anchors(tried, series) { choices.has(tried) }
    }

    if digits % 10 != 0 and anchors.all(anchor => could_divide(digits, anchor)) {
      choices.push_unique(digits)
    }
  }

  choices
}

// Whether the value is a multiple of `digits` times some power of ten. Nine more zeros give it all
// the twos and fives that three digits can ask for.
fn could_divide(digits: Int, value: Scientific) -> Bool {
  claim if digits > 0 and value.digits * big.power(10, 9) % digits == 0 { result }

  value.digits % digits * 1_000_000_000 % digits == 0
}

// Counts all of a number's digits. A `digit_count` leaves out the zeros at their end.
fn written_length(whole: Int) -> Int {
  claim if 0 <= whole <= 999 { result == width(whole) }
  claim result >= 0 and whole < big.power(10, result) by {
    number.written_length_gives_size(max(whole, 0))
  }

  "{whole}".size
}

// The rest of this file defines the terms that the claims use.

pub spec fn Step.is_for(self, series: Series) -> Bool {
  @kind == series.kind and rules.is_allowed(series, @size)
}

// Any ticks that an axis could have, whether or not they're tried.
pub spec data Rival { step: Number, first: Int, grid: Grid }

pub spec fn Rival.suits(self, series: Series) -> Bool {
  rules.is_step(series.kind, @step)
    and rules.is_within(@grid, @grid.intervals)
    and rules.grants(series, @step, @first, @grid)
}

// Whatever step a series could use on a grid, one of these serves it as well there.
pub spec fn leaves_none_out(steps: [Step], series: Series, max_intervals: Int) -> Bool {
  every rival: Rival {
    if rival.suits(series) and rival.grid.intervals <= max_intervals {
      can_match(steps, series, rival)
    }
  }
}

pub spec fn can_match(steps: [Step], series: Series, rival: Rival) -> Bool {
  any each in steps {
    rules.can_use(series, each.size, rival.grid)
      and rules.serves_as_well(series, each.size, rival.step)
  }
}
