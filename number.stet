// Exact decimals. A tick such as 0.3 has no exact float, so all the arithmetic is done on these.
import big { Integer }
import decimal

part proofs/number

// The number `units` / 10^`places`. It prints with all of its places, so 250 and 2 print as 2.50.
pub data Number { units: Integer, places: Size }

pub Number is Shown {
  fn text(self) -> Text {
    sign = if @units.negative { "-" } else { "" }
    digits = @units.magnitude.decimal().pad_start(@places + 1, '0')
    point = digits.size - @places
    if @places == 0 { "{sign}{digits}" } else { "{sign}{digits[..point]}.{digits[point..]}" }
  }
}

// C and JavaScript only get what's exported, so each type that prints has a `to_text`. If it were
// named `text`, the other languages would lose their own way to print it, such as Rust's Display.

// Returns the exact decimal, with all of its places and no unit.
export fn Number.to_text(self) -> Text { "{self}" }

// Returns the nearest float, or none if the number is too large for one.
export fn Number.to_float(self) -> F64? { @units.divide_to_float(power_of_ten(@places)) }

internal fn Number.is_positive(self) -> Bool {
  claim result == (@units.value() > 0)

  not @units.negative and not @units.is_zero()
}

internal fn Number.minus(self, other: Number) -> Number {
  claim result.units.value() == @gap_above(other) and result.places == @places + other.places
  claim result.denominator() == @denominator() * other.denominator()

  proof big.exponents_add(10, @places, other.places)
  quotient = @over(other)
  Number { units: quotient.top.sub(quotient.bottom), places: @places + other.places }
}

internal fn Number.times(self, other: Number) -> Number {
  claim result.units.value() == @units.value() * other.units.value()
  claim result.denominator() == @denominator() * other.denominator()

  proof big.exponents_add(10, @places, other.places)
  Number { units: @units.mul(other.units), places: @places + other.places }
}

// Returns the power of ten that the first digit stands for, such as 2 for 350. For zero it's 0.
internal fn Number.magnitude(self) -> Int {
  claim @is_below_power(result + 1) and (@units.value() == 0 or not @is_below_power(result))

  proof written_length_gives_size(@units.magnitude.value())
  if @units.is_zero() { 0 } else { @units.magnitude.decimal().size - 1 - @places }
}

// Returns how many whole steps there are from zero to this number, rounded as `rounding` says.
internal fn Number.in_steps(self, step: Number, rounding: Round) -> Integer {
  require step.is_positive()
  claim if rounding == :floor { @excess_over(result.value(), step) >= 0 }
  claim if rounding == :ceiling { @excess_over(result.value(), step) <= 0 }
  claim if rounding == :floor { @excess_over(result.value() + 1, step) < 0 }
  claim if rounding == :ceiling { @excess_over(result.value() - 1, step) > 0 }
  claim if @is_positive() { result.value() >= 0 }

  quotient = @over(step)
  quotient.top.div_rounded(quotient.bottom, rounding) else panic("a step isn't zero")
}

// Returns how many steps there are from zero to this number, or none if that isn't whole.
internal fn Number.in_exact_steps(self, step: Number) -> Integer? {
  require step.is_positive()
  claim if result is some(count) { @excess_over(count.value(), step) == 0 }
  claim if result is none { not @is_whole_in(step) }

  quotient = @over(step)
  exact_quotient(quotient.top, quotient.bottom)
}

// Returns none if the division leaves a remainder.
internal fn exact_quotient(whole: Integer, divisor: Integer) -> Integer? {
  claim if result is some(count) { whole.value() == count.value() * divisor.value() }
  claim (result is not none) == divides(divisor.value(), whole.value())

  // Most numbers fit in an Int, which saves allocating a remainder.
  if whole.to_int() is some(top) and divisor.to_int() is some(bottom) and bottom > 0 {
    proof factor_divides(bottom, top / bottom)
    return if top % bottom == 0 { Integer.from_int(top / bottom) } else { none }
  }

  division = whole.div_rem_floor(divisor) else panic("a step or a unit isn't zero")
  proof factor_divides(divisor.value(), division.quotient.value())
  if division.remainder.is_zero() { division.quotient } else { none }
}

// An exact quotient, which isn't kept in its lowest terms.
internal data Fraction { top: Integer, bottom: Integer }

internal fn Number.over(self, divisor: Number) -> Fraction {
  Fraction { top: with_zeros(@units, divisor.places), bottom: with_zeros(divisor.units, @places) }
}

// Most powers of ten fit in an Int, which saves allocating them.
fn with_zeros(whole: Integer, zeros: Size) -> Integer {
  claim result.value() == whole.value() * big.power(10, zeros)

  if zeros <= 18 { whole.mul_int(10.pow(zeros)) } else { whole.mul(power_of_ten(zeros)) }
}

internal fn Fraction.whole(n: Int) -> Fraction {
  Fraction { top: Integer.from_int(n), bottom: Integer.from_int(1) }
}

internal fn Fraction.is_zero(self) -> Bool { @top.is_zero() }

internal fn Fraction.times(self, other: Fraction) -> Fraction {
  Fraction { top: @top.mul(other.top), bottom: @bottom.mul(other.bottom) }
}

internal fn Fraction.divided_by(self, n: Int) -> Fraction {
  Fraction { top: @top, bottom: @bottom.mul_int(n) }
}

// Returns -1, 0 or 1 as this is less than, equal to or more than `other`. Both bottoms have to be
// positive.
internal fn Fraction.compare(self, other: Fraction) -> Int {
  @top.mul(other.bottom).compare(other.top.mul(@bottom))
}

internal fn Fraction.to_float(self) -> F64? { @top.divide_to_float(@bottom) }

// The number `digits` * 10^`exponent`.
internal data Scientific { digits: Int, exponent: Int }

// Returns the shortest decimal that reads back as `value`, which is the one that a person wrote.
// Its digits don't end in 0, unless it's zero.
fn scientific(value: F64) -> Scientific {
  require value.is_finite()

  if value == 0.0 { return Scientific { digits: 0, exponent: 0 } }
  text = "{value}"
  written = decimal.split(text) else panic("a finite float prints as a decimal")
  (significant, exponent) = written.significant()
  digits = significant.to_int() else panic("a float prints with at most 17 digits")
  Scientific { digits: if written.is_negative { -digits } else { digits }, exponent }
}

internal fn Scientific.number(self) -> Number {
  claim (result.units.value() > 0) == (@digits > 0)
  claim if @digits % 10 != 0 {
    result.digits() == @digits and result.exponent() == @exponent
  } by {
    digits_are_unique(result, @digits, max(@exponent, 0))
  }

  Number { units: power_of_ten(max(@exponent, 0)).mul_int(@digits), places: max(-@exponent, 0) }
}

// Undoes `Scientific.number`, for a number that was read from a float.
internal fn Number.significant(self) -> Scientific {
  claim result.digits == @digits() and (result.digits == 0 or result.exponent == @exponent())

  if @units.is_zero() { return Scientific { digits: 0, exponent: 0 } }
  var digits = @units, exponent = -@places
  while digits.div_rem_floor(Integer.from_int(10)) is some(tens) and tens.remainder.is_zero() {
    invariant digits.value() != 0 and without_zeros(digits.value()) == @digits()
    invariant exponent + zero_count(digits.value()) == @exponent()

    digits = tens.quotient
    exponent += 1
  }

  Scientific {
    digits: digits.to_int() else panic("a float prints with at most 17 digits"),
    exponent,
  }
}

// Returns the number that a float prints as, so 0.1 is exactly one tenth.
internal fn exact(value: F64) -> Number {
  require value.is_finite()
  claim if value == 0.0 { result.units.value() == 0 }

  scientific(value).number()
}

internal fn power_of_ten(exponent: Size) -> Integer {
  claim result.value() == big.power(10, exponent)

  Integer.from_int(10).pow(exponent)
}

// The rest of this file defines what the package's claims say about numbers.

pub spec fn Number.denominator(self) -> Int { big.power(10, @places) }

pub spec fn Number.is_at_most(self, other: Number) -> Bool {
  @units.value() * other.denominator() <= other.units.value() * @denominator()
}

pub spec fn Number.equals(self, other: Number) -> Bool {
  @units.value() * other.denominator() == other.units.value() * @denominator()
}

internal spec fn Number.is_whole_in(self, step: Number) -> Bool {
  any count: Offset { @excess_over(count.steps, step) == 0 }
}

internal spec fn divides(divisor: Int, whole: Int) -> Bool {
  opaque
  any count: Offset { whole == count.times(divisor) }
}

internal spec fn Offset.times(self, size: Int) -> Int { @steps * size }

// This number minus another, times both of their denominators.
internal spec fn Number.gap_above(self, other: Number) -> Int {
  @units.value() * other.denominator() - other.units.value() * @denominator()
}

// Whether this is less than 10^`exponent` away from another number.
internal spec fn Number.is_near(self, other: Number, exponent: Int) -> Bool {
  limit = big.power(10, exponent + @places + other.places)
  -limit < @gap_above(other) < limit
}

// Whether this is nearer to zero than 10^`exponent` is.
internal spec fn Number.is_below_power(self, exponent: Int) -> Bool {
  limit = big.power(10, exponent + @places)
  -limit < @units.value() < limit
}

// A count of steps, which may be too large for an Int.
pub spec data Offset { steps: Int }

// The digits without the zeros at their end, such as 25 for 2500 or for 0.250.
pub spec fn Number.digits(self) -> Int { without_zeros(@units.value()) }

// The power of ten that the last of those digits stands for.
internal spec fn Number.exponent(self) -> Int { zero_count(@units.value()) - @places }

internal spec fn without_zeros(whole: Int) -> Int {
  decreases max(whole, -whole)
  claim (result > 0) == (whole > 0) and (whole == 0 or result % 10 != 0)

  if whole != 0 and whole % 10 == 0 { without_zeros(whole / 10) } else { whole }
}

internal spec fn zero_count(whole: Int) -> Int {
  decreases max(whole, -whole)
  claim result >= 0 and whole == without_zeros(whole) * big.power(10, result)

  if whole != 0 and whole % 10 == 0 { zero_count(whole / 10) + 1 } else { 0 }
}

// It has the sign of this number minus `count` steps.
internal spec fn Number.excess_over(self, count: Int, step: Number) -> Int {
  @units.value() * step.denominator() - count * (step.units.value() * @denominator())
}

// Whether this is from `first` steps to `last` steps, including both.
internal spec fn Number.is_between(self, first: Int, last: Int, step: Number) -> Bool {
  @excess_over(first, step) >= 0 and @excess_over(last, step) <= 0
}

internal proof fn more_steps_leave_less(value: Number, step: Number, fewer: Int, more: Int) {
  require step.units.value() > 0, fewer <= more

  about value.excess_over(fewer, step), value.excess_over(more, step)
  claim value.excess_over(more, step) <= value.excess_over(fewer, step)
  claim if fewer < more {
    value.excess_over(more, step) < value.excess_over(fewer, step)
  }
}

// Whether this is `count` steps, written with the step's places.
internal spec fn Number.is_multiple(self, count: Int, step: Number) -> Bool {
  @places == step.places and @units.value() == count * step.units.value()
}

internal proof fn excess_gives_order(value: Number, tick: Number, count: Int, step: Number) {
  require tick.is_multiple(count, step)
  claim tick.is_at_most(value) == (value.excess_over(count, step) >= 0)
  claim value.is_at_most(tick) == (value.excess_over(count, step) <= 0)
  claim tick.equals(value) == (value.excess_over(count, step) == 0)
}
