// Shows that the steps are listed in order.
part of steps

spec fn width(digits: Int) -> Int {
  if digits < 10 { 1 } else if digits < 100 { 2 } else { 3 }
}

// The digits with zeros added to make three, such as 250 for 25.
spec fn padded(digits: Int) -> Int {
  if digits < 10 { digits * 100 } else if digits < 100 { digits * 10 } else { digits }
}

// The power of ten that a step's first digit stands for.
spec fn magnitude_of(size: Number) -> Int { size.exponent() + width(size.digits()) - 1 }

// A whole number that puts steps in the order of their size.
spec fn rank(size: Number) -> Int { 1000 * magnitude_of(size) + padded(size.digits()) }

spec fn is_rising(steps: [Step]) -> Bool {
  every later in 0..steps.size {
    every earlier in 0..later { rank(steps[earlier].size) <= rank(steps[later].size) }
  }
}

proof fn rank_gives_order(a: Number, b: Number) {
  require rules.is_step(a), rules.is_step(b), rank(a) <= rank(b)

  about rank(a), rank(b)
  claim a.is_at_most(b)

  (low, high) = (magnitude_of(a) + a.places + b.places, magnitude_of(b) + a.places + b.places)
  scaled_up(a, b.places)
  scaled_up(b, a.places)
  if low < high {
    number.powers_grow(low + 1, high)
    mul_monotonic(padded(a.digits()), 1000, big.power(10, low))
    mul_monotonic(100, padded(b.digits()), big.power(10, high))
  } else {
    mul_monotonic(padded(a.digits()), padded(b.digits()), big.power(10, low))
  }
}

proof fn scaled_up(size: Number, places: Int) {
  require rules.is_step(size), places >= 0
  claim 100 * (size.units.value() * big.power(10, places))
    == padded(size.digits()) * big.power(10, magnitude_of(size) + size.places + places)

  zeros = size.exponent() + size.places
  big.exponents_add(10, zeros, places)
  big.exponents_add(10, zeros + places, width(size.digits()) - 1)
  cases size.digits() < 10, size.digits() < 100
}
