// Lemmas about exact decimals.
part of number

// A number's digits and exponent can be read off any way of writing it that has no spare zero.
internal proof fn digits_are_unique(value: Number, digits: Int, zeros: Int) {
  require digits % 10 != 0, zeros >= 0, value.units.value() == digits * big.power(10, zeros)
  claim value.digits() == digits and value.exponent() == zeros - value.places

  zeros_come_off(digits, zeros)
}

proof fn zeros_come_off(digits: Int, zeros: Int) {
  require digits % 10 != 0, zeros >= 0
  claim without_zeros(digits * big.power(10, zeros)) == digits
  claim zero_count(digits * big.power(10, zeros)) == zeros

  if zeros > 0 {
    zeros_come_off(digits, zeros - 1)
    prove digits * big.power(10, zeros) == 10 * (digits * big.power(10, zeros - 1))
  }
}

internal proof fn order_is_transitive(a: Number, b: Number, c: Number) {
  require a.is_at_most(b), b.is_at_most(c)
  claim a.is_at_most(c)
}

internal proof fn powers_grow(low: Int, high: Int) {
  require low <= high
  claim big.power(10, low) <= big.power(10, high)
}
