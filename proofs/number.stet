// Lemmas about exact decimals.
part of number

// A number's digits and exponent can be read off any way of writing it that has no spare zero.
internal proof fn digits_are_unique(value: Number, digits: Int, zeros: Int) {
  require digits % 10 != 0, zeros >= 0, value.units.value() == digits * big.power(10, zeros)
  claim value.digits() == digits and value.exponent() == zeros - value.places

  zeros_come_off(digits, zeros)
}

proof fn zeros_come_off(digits: Int, zeros: Int) {
  require digits % 10 != 0, zeros >= 0
  claim without_zeros(digits * big.power(10, zeros)) == digits
  claim zero_count(digits * big.power(10, zeros)) == zeros

  if zeros > 0 { zeros_come_off(digits, zeros - 1) }
}

internal proof fn powers_grow(low: Int, high: Int) {
  require low <= high
  claim big.power(10, low) <= big.power(10, high)
}

internal proof fn written_length_gives_size(whole: Int) {
  require whole >= 0
  claim whole < big.power(10, signed_decimal(whole).size)
  claim whole == 0 or big.power(10, signed_decimal(whole).size - 1) <= whole

  if whole >= 10 { written_length_gives_size(whole / 10) }
}

internal proof fn below_higher_power(value: Number, low: Int, high: Int) {
  require low <= high, value.is_below_power(low)

  about value.is_below_power(low), value.is_below_power(high)
  claim value.is_below_power(high)
}

internal spec fn same_sign(a: Int, b: Int) -> Bool { (a < 0) == (b < 0) and (a > 0) == (b > 0) }

internal proof fn equal_values_count_alike(a: Number, b: Number, count: Int, step: Number) {
  require a.equals(b)
  claim same_sign(a.excess_over(count, step), b.excess_over(count, step))

  prove a.excess_over(count, step) * b.denominator() == b.excess_over(count, step) * a.denominator()
}

internal proof fn larger_value_has_more(a: Number, b: Number, count: Int, step: Number) {
  require a.is_at_most(b)
  claim if a.excess_over(count, step) >= 0 { b.excess_over(count, step) >= 0 }
  claim if b.excess_over(count, step) <= 0 { a.excess_over(count, step) <= 0 }

  prove a.excess_over(count, step) * b.denominator() <= b.excess_over(count, step) * a.denominator()
}

// A value is on the same side of a tick as it is of that many steps.
internal proof fn order_follows_from_tick(tick: Number, value: Number, count: Int, step: Number) {
  require tick.excess_over(count, step) == 0
  claim if value.excess_over(count, step) >= 0 { tick.is_at_most(value) }
  claim if value.excess_over(count, step) <= 0 { value.is_at_most(tick) }

  prove value.excess_over(count, step) * tick.denominator()
    == value.gap_above(tick) * step.denominator()
}

internal proof fn equal_steps_count_alike(value: Number, count: Int, a: Number, b: Number) {
  require a.equals(b)
  claim same_sign(value.excess_over(count, a), value.excess_over(count, b))

  prove value.excess_over(count, a) * b.denominator()
    == value.excess_over(count, b) * a.denominator()
}

// A value is on the same side of each tick, whichever larger step is used.
internal proof fn within_one_step(value: Number, count: Int, step: Number, exponent: Int) {
  require step.units.value() > 0, value.is_below_power(exponent), not step.is_below_power(exponent)
  claim same_sign(
    value.excess_over(count, step),
    if count == 0 { value.units.value() } else { -count },
  )

  size = max(value.units.value(), -value.units.value())
  whole_step = step.units.value() * value.denominator()
  prove size * step.denominator() < whole_step by {
    if exponent + value.places >= 0 {
      big.exponents_add(10, exponent + value.places, step.places)
      big.exponents_add(10, max(exponent + step.places, 0), value.places)
      powers_grow(
        exponent + value.places + step.places,
        max(exponent + step.places, 0) + value.places,
      )
      mul_monotonic(
        big.power(10, max(exponent + step.places, 0)),
        step.units.value(),
        value.denominator(),
      )
    }
  }
}

// Two values on an axis are no further apart than its ends.
internal proof fn within_the_ends(
  a: Number,
  b: Number,
  first: Int,
  last: Int,
  step: Number,
  exponent: Int,
  count_digits: Int,
) {
  require b.excess_over(first, step) >= 0, a.excess_over(last, step) <= 0
  require step.units.value() > 0, step.is_below_power(exponent)
  require count_digits >= 0, 0 <= last - first < big.power(10, count_digits)
  claim a.units.value() * b.denominator() - b.units.value() * a.denominator()
    < big.power(10, exponent + count_digits + a.places + b.places)

  gap = a.units.value() * b.denominator() - b.units.value() * a.denominator()
  both = big.power(10, a.places + b.places)
  (span, span_limit) =
    ((last - first) * step.units.value(), big.power(10, count_digits + exponent + step.places))
  limit = exponent + count_digits + a.places + b.places
  prove gap * step.denominator() <= span * both by {
    big.exponents_add(10, a.places, b.places)
    mul_monotonic(a.excess_over(last, step), 0, b.denominator())
    mul_monotonic(0, b.excess_over(first, step), a.denominator())
  }

  prove span < span_limit by { big.exponents_add(10, count_digits, exponent + step.places) }
  prove span * both < big.power(10, limit + step.places) by {
    big.exponents_add(10, count_digits + exponent + step.places, a.places + b.places)
  }

  big.exponents_add(10, max(limit, 0), step.places)
  powers_grow(limit + step.places, max(limit, 0) + step.places)
  scaling_keeps_order(gap, big.power(10, max(limit, 0)), step.denominator())
}

internal proof fn small_values_are_near(a: Number, b: Number, exponent: Int, wider: Int) {
  require a.is_below_power(exponent), b.is_below_power(exponent), exponent < wider
  claim a.is_near(b, wider)

  more_places_stay_below(a, exponent, b.places)
  more_places_stay_below(b, exponent, a.places)
  powers_grow(exponent + a.places + b.places + 1, wider + a.places + b.places)
}

proof fn more_places_stay_below(value: Number, exponent: Int, places: Int) {
  require value.is_below_power(exponent), places >= 0

  limit = big.power(10, exponent + value.places + places)
  claim -limit < value.units.value() * big.power(10, places) < limit
}

internal proof fn factor_divides(factor: Int, other: Int) {
  claim divides(factor, other * factor)

  prove other * factor == Offset { steps: other }.times(factor)
}

internal proof fn factor_of_divisor_divides(factor: Int, other: Int, whole: Int) {
  require divides(factor * other, whole)
  claim divides(factor, whole)

  prove every count: Offset {
    if whole == count.steps * (factor * other) { divides(factor, whole) }
  } by {
    factor_divides(factor, count.steps * other)
  }
}
