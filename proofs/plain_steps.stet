// Shows that a plain step's rank follows its cost, and that none that's left out could do better.
part of steps

// The digits with zeros added to make three, such as 250 for 25.
spec fn padded(digits: Int) -> Int {
  if digits < 10 { digits * 100 } else if digits < 100 { digits * 10 } else { digits }
}

// The power of ten that a step's first digit stands for.
spec fn magnitude_of(size: Number) -> Int { size.exponent() + width(size.digits()) - 1 }

spec fn plain_rank(size: Number) -> Int { 10_000 * cost_magnitude(size) + cost_digits(size) }

spec fn padded_cost(size: Number) -> Int { padded(size.digits()) * rules.penalty(:plain, size) }

spec fn cost_magnitude(size: Number) -> Int {
  magnitude_of(size) + if padded_cost(size) < 1000 { 0 } else { 1 }
}

// The digits of a step's cost, with zeros added to make four.
spec fn cost_digits(size: Number) -> Int {
  if padded_cost(size) < 1000 { 10 * padded_cost(size) } else { padded_cost(size) }
}

proof fn plain_rank_gives_order(a: Number, b: Number) {
  require rules.is_step(:plain, a), rules.is_step(:plain, b)
  claim if plain_rank(a) < plain_rank(b) { rules.cost_gap(:plain, a, b) < 0 }
  claim if plain_rank(a) == plain_rank(b) { rules.cost_gap(:plain, a, b) == 0 }

  (low, high) = (cost_magnitude(a) + a.places + b.places, cost_magnitude(b) + a.places + b.places)
  cost_scaled_up(a, b.places)
  cost_scaled_up(b, a.places)
  if low < high {
    number.powers_grow(low + 1, high)
  } else {
    scaling_keeps_order(cost_digits(a), cost_digits(b), big.power(10, low))
  }
}

proof fn cost_scaled_up(size: Number, places: Int) {
  require rules.is_step(:plain, size), places >= 0
  claim 1000 <= cost_digits(size) < 10_000 and cost_magnitude(size) + size.places >= 0
  claim 1000 * (rules.penalty(:plain, size) * (size.units.value() * big.power(10, places)))
    == cost_digits(size) * big.power(10, cost_magnitude(size) + size.places + places)

  scaled_up(size, places)
}

// Writes a step as its padded digits times a power of ten, so that two can be compared.
proof fn scaled_up(size: Number, places: Int) {
  require rules.is_step(:plain, size), places >= 0
  claim 100 * (size.units.value() * big.power(10, places))
    == padded(size.digits()) * big.power(10, magnitude_of(size) + size.places + places)

  zeros = size.exponent() + size.places
  big.exponents_add(10, zeros, places)
  big.exponents_add(10, zeros + places, width(size.digits()) - 1)
  cases size.digits() < 10, size.digits() < 100
}

spec fn lists(steps: [Step], digits: Int, magnitude: Int) -> Bool {
  any each in steps {
    each.size.digits() == digits and magnitude_of(each.size) == magnitude
  }
}

spec fn lists_all(steps: [Step], choices: [Int], finest: Int, coarsest: Int) -> Bool {
  every magnitude in finest..=coarsest {
    every digits in choices { lists(steps, digits, magnitude) }
  }
}

proof fn plain_listing_is_enough(
  steps: [Step],
  series: Series,
  choices: [Int],
  finest: Int,
  coarsest: Int,
) {
  require series.kind is :plain, is_above_all(coarsest, series)
  require has_all_digits(choices, series), lists_all(steps, choices, finest, coarsest)
  require finest <= coarsest
  claim matches_all_from(finest, steps, series)
  claim if rules.is_free(series) { rules.can_go_on(series, rules.centered()) }

  prove lists(steps, 1, coarsest)

  if steps.first_where(each => each.size.digits() == 1 and magnitude_of(each.size) == coarsest)
      is some(large) {
    free_series_fits(series, large.size, coarsest)
  }

  prove every rival: Rival {
    if rival.suits(series) and not rival.step.is_below_power(finest) {
      can_match(steps, series, rival)
    }
  } by {
    other = rival.step
    magnitude_gives_size(other)
    step_divides_anchors(series, rival)
    if magnitude_of(other) <= coarsest and choices.has(other.digits()) {
      prove lists(steps, other.digits(), magnitude_of(other))
      if steps.first_where(
        each => each.size.digits() == other.digits()
          and magnitude_of(each.size) == magnitude_of(other)
      ) is some(same) {
        plain_rank_gives_order(same.size, other)
        same_step_serves(series, same.size, rival)
      }
    } else {
      if steps.first_where(each => each.size.digits() == 1 and magnitude_of(each.size) == coarsest)
          is some(large) {
        plain_rank_gives_order(large.size, other)
        large_step_serves(series, large.size, coarsest, rival)
      }
    }
  }
}

proof fn magnitude_gives_size(size: Number) {
  require rules.is_step(:plain, size)
  claim size.is_below_power(magnitude_of(size) + 1) and not size.is_below_power(magnitude_of(size))
}

proof fn step_divides_anchors(series: Series, rival: Rival) {
  require series.kind is :plain, rival.suits(series)
  claim may_divide_anchors(rival.step.digits(), series)

  Rival { step: size, first, grid } = rival
  if series.fixed_min is some(end) { step_divides_tick(end, first, size) }
  if series.fixed_max is some(end) { step_divides_tick(end, first + grid.intervals, size) }
  if series.level is some(level) { step_divides_tick(level, first + grid.level_row, size) }
}

proof fn step_divides_tick(tick: Number, count: Int, size: Number) {
  require rules.is_step(:plain, size), tick.excess_over(count, size) == 0
  claim tick.digits() * big.power(10, 9) % size.digits() == 0

  zeros = tick.exponent() + tick.places
  big.exponents_add(10, zeros, size.places)
  quotient = count * big.power(10, size.exponent() + size.places) * tick.denominator()
  nine_zeros_are_enough(tick.digits(), zeros + size.places, quotient, size.digits())
}

proof fn finer_power_divides(value: Number, size: Number) {
  require size.digits() == 1, value.digits() == 0 or size.exponent() <= value.exponent()
  claim value.is_whole_in(size)

  finer = max(value.exponent() - size.exponent(), 0)
  count = value.digits() * big.power(10, finer)
  prove value.excess_over(count, size) == 0 by {
    big.exponents_add(10, value.exponent() + value.places, size.places)
    big.exponents_add(10, size.exponent() + size.places, value.places)
    big.exponents_add(10, finer, size.exponent() + size.places + value.places)
  }
}
