// Lists the steps of each kind but plain, as whole numbers of its smallest unit.
import big { Integer }
import ./kinds { Kind, Unit }
import ./number { Offset }
import ./rules

part proofs/amounts

const full_turn = 360

// Returns every round amount from `least` to the first that's at least `enough`, in no order. A few
// larger ones may come with them.
pub fn list_round(kind: Kind, least: Integer, enough: Integer) -> List<Integer> {
  proved require least.value() <= enough.value()
  claim are_the_round_ones(result, kind, least.value(), enough.value())

  amounts = match kind {
    :plain => panic("a plain axis has no smallest unit")
    :count => round_multiples(1, enough)
    :seconds => below_a_day() + round_multiples(Unit.day.amount, enough)
    :bytes => powers_of_two(enough)
    :degrees => below_a_turn() + round_multiples(full_turn, enough)
  }

  prove every each in amounts { rules.is_round(kind, each.value()) }
  prove has_enough(amounts, enough.value())
  prove every amount: Amount {
    if rules.is_round(kind, amount.value) { amount.is_covered(amounts, enough.value()) }
  }

  amounts.filter(amount => amount.compare(least) >= 0)
}

fn below_a_day() -> List<Integer> {
  claim every each in result {
    each.value() > 0 and rules.is_round_below_a_day(each.value())
  }

  claim every amount: Amount {
    if rules.is_round_below_a_day(amount.value) { amount.is_in(result) }
  }

  below_1000 = [1, 2, 5, 10, 20, 25, 50, 100, 200, 250, 500]
  below_60 = [1, 2, 5, 10, 15, 30]
  times(below_1000, :nanosecond)
    + times(below_1000, :microsecond)
    + times(below_1000, :millisecond)
    + times(below_60, :second)
    + times(below_60, :minute)
    + times([1, 2, 3, 6, 12], :hour)
}

fn below_a_turn() -> List<Integer> { times([1, 2, 5, 10, 15, 30, 45, 90, 180], :degree) }

fn times(counts: [Int], unit: Unit) -> List<Integer> {
  claim every each in result {
    any count in counts { each.value() == count * unit.amount }
  }

  claim every amount: Amount {
    if (any count in counts { amount.value == count * unit.amount }) { amount.is_in(result) }
  }

  counts.map(count => Integer.from_int(count * unit.amount))
}

// A round count is 1, 2, 5 or 25 times a whole power of ten.
fn round_multiples(unit: Int, enough: Integer) -> List<Integer> {
  require unit > 0
  claim every each in result {
    each.value() > 0 and rules.is_round_multiple(each.value(), unit)
  }

  claim has_enough(result, enough.value())
  claim every amount: Amount {
    if rules.is_round_multiple(amount.value, unit) { amount.is_covered(result, enough.value()) }
  }

  with_digits(1, unit, enough)
    + with_digits(2, unit, enough)
    + with_digits(5, unit, enough)
    + with_digits(25, unit, enough)
}

fn with_digits(digits: Int, unit: Int, enough: Integer) -> List<Integer> {
  proved require digits > 0 and digits % 10 != 0 and unit > 0
  claim every each in result { each.value() > 0 and has_digits(each.value(), digits, unit) }
  claim has_enough(result, enough.value())
  claim every amount: Amount {
    if has_digits(amount.value, digits, unit) { amount.is_covered(result, enough.value()) }
  } by {
    zeros = number.zero_count(amount.value / unit)
    progression_covers(result, digits * unit, 10, enough.value(), zeros)
  }

  amounts = progression(digits * unit, 10, enough)
  prove every zeros, each in amounts { has_digits(each.value(), digits, unit) } by {
    zeros_keep_digits(digits, unit, zeros)
  }

  amounts
}

fn powers_of_two(enough: Integer) -> List<Integer> {
  claim every each in result { each.value() > 0 and rules.is_power_of_two(each.value()) }
  claim has_enough(result, enough.value())
  claim every doublings: Offset {
    if doublings.steps >= 0 {
      Amount { value: big.power(2, doublings.steps) }.is_covered(result, enough.value())
    }
  }

  progression(1, 2, enough)
}

// Returns `first`, `first` * `ratio` and so on, until one is at least `enough`.
fn progression(first: Int, ratio: Int, enough: Integer) -> List<Integer> {
  require first > 0, ratio > 1
  claim is_progression(result, first, ratio, enough.value())

  var amounts = List<Integer>(), next = Integer.from_int(first)
  loop {
    invariant next.value() == first * big.power(ratio, amounts.size)
    invariant every at, each in amounts { each.value() == first * big.power(ratio, at) }

    amounts.push(next)
    if next.compare(enough) >= 0 { return amounts }
    next = next.mul_int(ratio)
  }
}

// An amount, and its digits in the largest unit that divides it.
pub data Divisor { amount: Integer, digits: Int }

// Asks for the amounts from `least` to below `enough` that divide all the anchors, and whose digits
// are among the choices.
pub data Wanted { kind: Kind, anchors: [Integer], choices: [Int], least: Integer, enough: Integer }

pub fn Wanted.divisors(self) -> List<Divisor> {
  proved require @is_valid()
  claim every each in result { @allows(each) }
  claim every amount: Amount {
    if @includes(amount) { amount.is_found(result) }
  }

  units = @kind.units()
  var found = List<Divisor>()
  for at, unit in units {
    invariant every amount: Amount {
      if @includes(amount)
          and (any done in units[..at] { done.amount == rules.unit_of(@kind, amount.value) }) {
        amount.is_found(found)
      }
    }

    found += @divisors_in(unit.amount)
  }

  found
}

fn Wanted.divisors_in(self, unit: Int) -> List<Divisor> {
  proved require @is_valid() and unit > 0
  claim every each in result { @allows(each) }
  claim every amount: Amount {
    if @includes(amount) and rules.unit_of(@kind, amount.value) == unit { amount.is_found(result) }
  }

  places = with_digits(1, unit, @enough)
  prove every amount: Amount {
    if @includes(amount) and rules.unit_of(@kind, amount.value) == unit {
      any place in places { place.value() == place_of(@kind, amount.value) }
    }
  } by {
    digits_have_a_place(@kind, amount.value)
    prove Amount { value: place_of(@kind, amount.value) }.is_covered(places, @enough.value())
  }

  var found = List<Divisor>()
  for at, place in places {
    invariant every amount: Amount {
      if @includes(amount)
          and rules.unit_of(@kind, amount.value) == unit
          and (any done in places[..at] { done.value() == place_of(@kind, amount.value) }) {
        amount.is_found(found)
      }
    }

    found += @divisors_at(place, unit)
  }

  found
}

// Returns those whose last digit stands for `place`.
fn Wanted.divisors_at(self, place: Integer, unit: Int) -> List<Divisor> {
  proved require @is_valid() and has_digits(place.value(), 1, unit)
  claim every each in result { @allows(each) }
  claim every amount: Amount {
    if @includes(amount)
        and rules.unit_of(@kind, amount.value) == unit
        and place_of(@kind, amount.value) == place.value() {
      amount.is_found(result)
    }
  } by {
    place_is_usable(self, amount)
  }

  if place.mul_int(1000).compare(@least) < 0 or not @is_usable(place, unit) { return [] }
  var found = List<Divisor>()
  for at, digits in @choices {
    invariant every amount: Amount {
      if @includes(amount)
          and rules.unit_of(@kind, amount.value) == unit
          and (any done in @choices[..at] { amount.value == place.value() * done }) {
        amount.is_found(found)
      }
    }

    amount = place.mul_int(digits)
    if amount.compare(@least) >= 0 and amount.compare(@enough) < 0 and @is_usable(amount, unit) {
      proof place_keeps_digits(@kind, place.value(), digits)
      found.push(Divisor { amount, digits })
    }
  }

  found
}

// An amount's digits only count in the largest unit that divides it.
fn Wanted.is_usable(self, amount: Integer, unit: Int) -> Bool {
  claim result
    == (divides_all(amount.value(), @anchors) and rules.unit_of(@kind, amount.value()) == unit)

  @anchors.all(anchor => number.exact_quotient(anchor, amount) is not none)
    and @kind.in_largest_unit(amount).0.amount == unit
}

// The rest of this file defines the terms that the claims use.

// An amount, which may be too large for an Int.
pub spec data Amount { value: Int }

spec fn Amount.is_in(self, amounts: [Integer]) -> Bool {
  any each in amounts { each.value() == @value }
}

pub spec fn Amount.is_found(self, found: [Divisor]) -> Bool {
  any each in found { each.amount.value() == @value }
}

// Whether this is listed, or else a smaller amount that's enough.
pub spec fn Amount.is_covered(self, amounts: [Integer], enough: Int) -> Bool {
  any each in amounts { each.value() == @value or enough <= each.value() <= @value }
}

pub spec fn has_enough(amounts: [Integer], enough: Int) -> Bool {
  any each in amounts { each.value() >= enough }
}

pub spec fn are_the_round_ones(amounts: [Integer], kind: Kind, least: Int, enough: Int) -> Bool {
  (every each in amounts { rules.is_round(kind, each.value()) })
    and has_enough(amounts, enough)
    and every amount: Amount {
      if rules.is_round(kind, amount.value) and amount.value >= least {
        amount.is_covered(amounts, enough)
      }
    }
}

pub spec fn Wanted.is_valid(self) -> Bool {
  @kind is not :plain
    and @least.value() > 0
    and every digits in @choices { 1 <= digits <= 999 and digits % 10 != 0 }
}

pub spec fn Wanted.includes(self, amount: Amount) -> Bool {
  @least.value() <= amount.value < @enough.value()
    and divides_all(amount.value, @anchors)
    and any digits in @choices { digits == rules.digits_of(@kind, amount.value) }
}

pub spec fn Wanted.allows(self, divisor: Divisor) -> Bool {
  @least.value() <= divisor.amount.value() < @enough.value()
    and 1 <= divisor.digits <= 999
    and divisor.digits == rules.digits_of(@kind, divisor.amount.value())
}

pub spec fn divides_all(amount: Int, anchors: [Integer]) -> Bool {
  every anchor in anchors { number.divides(amount, anchor.value()) }
}
