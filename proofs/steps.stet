// Shows that the steps are listed in order, and that none that's left out could do better. This
// file has what all kinds share.
part of steps

spec fn width(digits: Int) -> Int {
  if digits < 10 { 1 } else if digits < 100 { 2 } else { 3 }
}

// A whole number that puts steps in the order of their cost.
spec fn rank(kind: Kind, size: Number) -> Int {
  opaque
  if kind is :plain {
    plain_rank(size)
  } else {
    rules.amount_of(kind, size) * rules.penalty(kind, size)
  }
}

proof fn rank_gives_order(kind: Kind, a: Number, b: Number) {
  require rules.is_step(kind, a), rules.is_step(kind, b)
  claim if rank(kind, a) < rank(kind, b) { rules.cost_gap(kind, a, b) < 0 }
  claim if rank(kind, a) == rank(kind, b) { rules.cost_gap(kind, a, b) == 0 }

  if kind is :plain { plain_rank_gives_order(a, b) } else { amounts_give_order(kind, a, b) }
}

// No step of this magnitude or less spans the series.
spec fn is_too_fine(magnitude: Int, series: Series, max_intervals: Int) -> Bool {
  every rival: Rival {
    if rival.suits(series) and rival.grid.intervals <= max_intervals {
      not rival.step.is_below_power(magnitude + 1)
    }
  }
}

// One of these steps serves a series as well as any that's at least 10^`finest`.
spec fn matches_all_from(finest: Int, steps: [Step], series: Series) -> Bool {
  every rival: Rival {
    if rival.suits(series) and not rival.step.is_below_power(finest) {
      can_match(steps, series, rival)
    }
  }
}

spec fn is_above_all(magnitude: Int, series: Series) -> Bool {
  every value: Number {
    if series.is_value(value) { value.is_below_power(magnitude) }
  }
}

spec fn has_one_value(series: Series) -> Bool {
  every value: Number {
    if series.is_value(value) { value.equals(series.low) }
  }
}

spec fn may_divide_anchors(digits: Int, series: Series) -> Bool {
  digits > 0 and every value: Number {
    if series.is_anchor(value) { value.digits() * big.power(10, 9) % digits == 0 }
  }
}

spec fn has_all_digits(choices: [Int], series: Series) -> Bool {
  choices.has(1)
    and choices.has(2)
    and choices.has(25)
    and choices.has(5)
    and (series.only_zero_is_anchored() or every digits in 1..=999 {
      if digits % 10 != 0 and may_divide_anchors(digits, series) { choices.has(digits) }
    })
}

proof fn same_step_serves(series: Series, size: Number, rival: Rival) {
  require rival.suits(series)
  require rules.is_step(series.kind, size), rules.cost_gap(series.kind, size, rival.step) == 0
  require rules.roughness(series.kind, size) == rules.roughness(series.kind, rival.step)
  claim rules.can_use(series, size, rival.grid) and rules.serves_as_well(series, size, rival.step)

  Rival { step: other, first, grid } = rival
  last = first + grid.intervals
  number.equal_steps_count_alike(series.low, first, size, other)

  // Equal steps put each fixed end on the same tick.
  if series.fixed_min is some(end) { number.equal_steps_count_alike(end, first, size, other) }
  if series.fixed_max is some(end) { number.equal_steps_count_alike(end, last, size, other) }
  if series.must_reach is some(value) {
    // The value stays above the bottom tick.
    number.equal_steps_count_alike(value, first, size, other)

    // It stays below the top one too.
    number.equal_steps_count_alike(value, last, size, other)
  }
}

// A round step that's above every value can stand in for a still larger step. If zero is the only
// value that has to be a tick, it can also stand in for any step that isn't round.
proof fn large_step_serves(series: Series, size: Number, magnitude: Int, rival: Rival) {
  require rules.is_step(series.kind, size), rules.roughness(series.kind, size) == 0
  require rival.suits(series), is_above_all(magnitude, series), not size.is_below_power(magnitude)
  require not rules.is_allowed(series, rival.step)
    or (not rival.step.is_below_power(magnitude)
      and rules.cost_gap(series.kind, size, rival.step) <= 0)
  claim rules.can_use(series, size, rival.grid) and rules.serves_as_well(series, size, rival.step)

  Rival { step: other, first, grid } = rival
  if not other.is_below_power(magnitude) {
    // Both steps are above every value, so the same offsets work for both.
    only_signs_matter(series, other, first, grid, magnitude)
  } else {
    signs_follow(series, other, first, grid)
  }

  // The ticks slide until they reach zero.
  moved = max(min(first, 0), -grid.intervals)
  only_signs_matter(series, size, moved, grid, magnitude)
}

// Whether the values are on the same side of zero as some ticks, and each anchor is their zero.
spec fn signs_allow(series: Series, first: Int, grid: Grid) -> Bool {
  last = first + grid.intervals
  (first < 0 or series.low.units.value() >= 0)
    and (last > 0 or series.high.units.value() <= 0)
    and (if series.must_reach is some(value) {
      (first < 0 or value.units.value() >= 0) and (last > 0 or value.units.value() <= 0)
    })
    and (if series.fixed_min is some(end) { end.units.value() == 0 and first == 0 })
    and (if series.fixed_max is some(end) { end.units.value() == 0 and last == 0 })
    and if series.level is some(level) { level.units.value() == 0 and first + grid.level_row == 0 }
}

proof fn signs_follow(series: Series, size: Number, first: Int, grid: Grid) {
  require size.units.value() > 0,
    series.only_zero_is_anchored(),
    rules.grants(series, size, first, grid)
  claim signs_allow(series, first, grid)
}

proof fn only_signs_matter(series: Series, size: Number, first: Int, grid: Grid, magnitude: Int) {
  require size.units.value() > 0,
    is_above_all(magnitude, series),
    not size.is_below_power(magnitude)
  claim rules.grants(series, size, first, grid)
    == (-grid.intervals <= first <= 0 and signs_allow(series, first, grid))

  last = first + grid.intervals
  number.within_one_step(series.low, first, size, magnitude)
  number.within_one_step(series.high, last, size, magnitude)
  if series.fixed_min is some(end) { number.within_one_step(end, first, size, magnitude) }
  if series.fixed_max is some(end) { number.within_one_step(end, last, size, magnitude) }
  if series.must_reach is some(value) {
    number.within_one_step(value, first, size, magnitude)
    number.within_one_step(value, last, size, magnitude)
  }

  if series.level is some(level) {
    number.within_one_step(level, first + grid.level_row, size, magnitude)
  }
}

// Some value is at least 10^`spread` from the lowest in the series.
spec fn is_spread_over(series: Series, spread: Int) -> Bool {
  any value: Number {
    series.is_value(value) and not value.is_near(series.low, spread)
  }
}

proof fn spread_is_limited(series: Series, spread: Int, coarsest: Int) {
  require is_spread_over(series, spread), is_above_all(coarsest, series)
  claim spread <= coarsest

  if spread > coarsest {
    prove every value: Number {
      if series.is_value(value) { value.is_near(series.low, spread) }
    } by {
      number.small_values_are_near(value, series.low, coarsest, spread)
    }
  }
}

proof fn finer_needs_more_room(series: Series, spread: Int, count_digits: Int, max_intervals: Int) {
  require is_spread_over(series, spread),
    count_digits >= 0,
    max_intervals < big.power(10, count_digits)
  claim is_too_fine(spread - count_digits - 1, series, max_intervals)

  prove every rival: Rival {
    if rival.suits(series) and rival.grid.intervals <= max_intervals {
      not rival.step.is_below_power(spread - count_digits)
    }
  } by {
    Rival { step: size, first, grid } = rival
    (last, above) = (first + grid.intervals, spread - count_digits)
    prove every value: Number {
      if series.is_value(value) and size.is_below_power(above) { value.is_near(series.low, spread) }
    } by {
      ticks_span_values(series, rival, series.low)
      number.within_the_ends(value, series.low, first, last, size, above, count_digits)
      number.within_the_ends(series.low, value, first, last, size, above, count_digits)
    }
  }
}

proof fn ticks_span_values(series: Series, rival: Rival, value: Number) {
  require rival.suits(series), series.is_value(value)
  claim value.excess_over(rival.first, rival.step) >= 0
  claim value.excess_over(rival.first + rival.grid.intervals, rival.step) <= 0

  Rival { step: size, first, grid } = rival
  number.larger_value_has_more(series.low, series.high, first, size)
  number.larger_value_has_more(series.low, series.high, first + grid.intervals, size)
}

// Three digits have fewer than ten twos or fives, so a tenth zero would only go to the quotient.
proof fn nine_zeros_are_enough(whole: Int, zeros: Int, quotient: Int, digits: Int) {
  require 1 <= digits <= 999, zeros >= 0, whole * big.power(10, zeros) == quotient * digits
  decreases zeros
  claim whole * big.power(10, 9) % digits == 0

  if zeros <= 9 {
    // More zeros leave it a multiple.
    big.exponents_add(10, zeros, 9 - zeros)
  } else {
    rest = whole * big.power(10, zeros - 10)
    factor_is_in_quotient(2, 10, rest * big.power(5, 10), quotient, digits)
    factor_is_in_quotient(5, 10, rest * big.power(2, 10), quotient, digits)
    nine_zeros_are_enough(whole, zeros - 1, quotient / 10, digits)
  }
}

proof fn factor_is_in_quotient(prime: Int, times: Int, rest: Int, quotient: Int, divisor: Int) {
  require prime == 2 or prime == 5, 0 < divisor < big.power(prime, times)
  require rest * big.power(prime, times) == quotient * divisor
  decreases divisor
  claim quotient % prime == 0

  prime_divides_a_factor(prime, rest * big.power(prime, times - 1), quotient, divisor)
  if divisor % prime == 0 {
    factor_is_in_quotient(prime, times - 1, rest, quotient, divisor / prime)
  }
}

proof fn prime_divides_a_factor(prime: Int, rest: Int, a: Int, b: Int) {
  require prime == 2 or prime == 5, b > 0, rest * prime == a * b
  claim a % prime == 0 or b % prime == 0

  prove a % prime * (b % prime) == prime * (rest - a / prime * b - a % prime * (b / prime))

  cases prime == 2, b % prime
}

proof fn one_value_fits(series: Series, size: Number, rival: Rival) {
  require has_one_value(series), rival.suits(series), rules.is_step(series.kind, size)
  require if series.has_anchor() { series.low.is_whole_in(size) }
  claim rules.can_use(series, size, rival.grid)

  Rival { step: other, first, grid } = rival
  value = series.low
  if series.has_anchor() {
    // The value stays on the gridline where the rival has it.
    row = if series.fixed_min is not none {
      0
    } else if series.fixed_max is not none {
      grid.intervals
    } else {
      grid.level_row
    }

    prove every count: Offset {
      if value.excess_over(count.steps, size) == 0 { rules.can_use(series, size, grid) }
    } by {
      one_value_decides(series, size, count.steps - row, grid)
    }
  } else {
    loose_value_fits(series, size, grid)
  }
}

proof fn loose_value_fits(series: Series, size: Number, grid: Grid) {
  require has_one_value(series),
    not series.has_anchor(),
    rules.is_step(series.kind, size),
    grid.intervals >= 1
  claim rules.can_use(series, size, grid)

  value = series.low
  below =
    (value.units.value() * size.denominator()).floor_div(size.units.value() * value.denominator())
  one_value_decides(series, size, below, grid)
}

proof fn free_series_fits(series: Series, size: Number, magnitude: Int) {
  require rules.is_step(series.kind, size)
  require is_above_all(magnitude, series), not size.is_below_power(magnitude)
  claim if rules.is_free(series) { rules.can_go_on(series, rules.centered()) }

  only_signs_matter(series, size, -1, rules.centered(), magnitude)
}

proof fn free_value_fits(series: Series, size: Number) {
  require rules.is_step(series.kind, size), has_one_value(series)
  claim if rules.is_free(series) { rules.can_go_on(series, rules.centered()) }

  if not rules.is_free(series) { return }
  grid = rules.centered()
  if series.level is none {
    loose_value_fits(series, size, grid)
  } else {
    one_value_decides(series, size, -1, grid)
  }
}

proof fn one_value_decides(series: Series, size: Number, first: Int, grid: Grid) {
  require has_one_value(series)

  (value, last) = (series.low, first + grid.intervals)
  claim rules.grants(series, size, first, grid)
    == (value.excess_over(first, size) >= 0
      and value.excess_over(last, size) <= 0
      and (series.fixed_min is none or value.excess_over(first, size) == 0)
      and (series.fixed_max is none or value.excess_over(last, size) == 0)
      and (series.level is none or value.excess_over(first + grid.level_row, size) == 0))

  number.equal_values_count_alike(series.high, value, last, size)
  if series.fixed_min is some(end) { number.equal_values_count_alike(end, value, first, size) }
  if series.fixed_max is some(end) { number.equal_values_count_alike(end, value, last, size) }
  if series.must_reach is some(reached) {
    // Unlike the others, this value is compared with both ends. This is the bottom.
    number.equal_values_count_alike(reached, value, first, size)

    // This is the top.
    number.equal_values_count_alike(reached, value, last, size)
  }

  if series.level is some(level) {
    number.equal_values_count_alike(level, value, first + grid.level_row, size)
  }
}
