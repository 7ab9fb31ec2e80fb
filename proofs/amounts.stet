// Shows that an amount is its digits, times a power of ten, times its unit.
part of amounts

// Whether an amount is a whole number of this unit, which has these digits and then only zeros.
spec fn has_digits(amount: Int, digits: Int, unit: Int) -> Bool {
  unit > 0 and amount % unit == 0 and number.without_zeros(amount / unit) == digits
}

spec fn is_progression(amounts: [Integer], first: Int, ratio: Int, enough: Int) -> Bool {
  amounts.size > 0
    and amounts[amounts.size - 1].value() >= enough
    and every at, each in amounts { each.value() == first * big.power(ratio, at) }
}

proof fn progression_covers(amounts: [Integer], first: Int, ratio: Int, enough: Int, at: Int) {
  require first > 0, ratio > 1, at >= 0, is_progression(amounts, first, ratio, enough)
  claim Amount { value: first * big.power(ratio, at) }.is_covered(amounts, enough)
}

proof fn zeros_keep_digits(digits: Int, unit: Int, zeros: Int) {
  require digits > 0, digits % 10 != 0, unit > 0, zeros >= 0
  claim has_digits(digits * unit * big.power(10, zeros), digits, unit)
}

// What the last of an amount's digits stands for.
pub spec fn place_of(kind: Kind, amount: Int) -> Int {
  opaque
  unit = rules.unit_of(kind, amount)
  unit * big.power(10, number.zero_count(amount / unit))
}

pub proof fn digits_have_a_place(kind: Kind, amount: Int) {
  require amount > 0

  (unit, digits, place) =
    (rules.unit_of(kind, amount), rules.digits_of(kind, amount), place_of(kind, amount))
  claim amount == place * digits and digits % 10 != 0
  claim 0 < place <= amount and has_digits(place, 1, unit)

  zeros_keep_digits(1, unit, number.zero_count(amount / unit))
}

proof fn place_keeps_digits(kind: Kind, place: Int, digits: Int) {
  unit = rules.unit_of(kind, place * digits)

  require digits > 0, digits % 10 != 0, has_digits(place, 1, unit)

  claim rules.digits_of(kind, place * digits) == digits

  zeros = number.zero_count(place / unit)
  zeros_keep_digits(digits, unit, zeros)
}

proof fn place_is_usable(wanted: Wanted, amount: Amount) {
  require wanted.is_valid(), wanted.includes(amount)

  kind = wanted.kind
  (unit, digits, place) = (
    rules.unit_of(kind, amount.value),
    rules.digits_of(kind, amount.value),
    place_of(kind, amount.value),
  )
  claim amount.value == place * digits and place * 1000 >= wanted.least.value()
  claim rules.unit_of(kind, place) == unit and divides_all(place, wanted.anchors)

  digits_have_a_place(kind, amount.value)
  rules.factor_has_same_unit(kind, place, digits, place / unit)
  prove every anchor in wanted.anchors { number.divides(place, anchor.value()) } by {
    number.factor_of_divisor_divides(place, digits, anchor.value())
  }
}

pub proof fn listed_if_round(
  amount: Integer,
  rounds: [Integer],
  kind: Kind,
  least: Int,
  enough: Int,
) {
  require are_the_round_ones(rounds, kind, least, enough), least <= amount.value() < enough
  claim rounds.has(amount) == rules.is_round(kind, amount.value())

  prove every each in rounds { (each == amount) == (each.value() == amount.value()) } by {
    each.equals_by_value(amount)
  }
}
