// Defines the units, round steps and labels of every kind but plain, for the claims. An *amount* is
// a whole number of the kind's smallest unit.
part of rules

// How many of a kind's smallest unit make 1.
pub spec fn amount_of_one(kind: Kind) -> Int {
  if kind is :seconds { 1_000_000_000 } else { 1 }
}

// Whether a value is exactly this many of a kind's smallest unit.
pub spec fn has_amount(kind: Kind, value: Number, amount: Int) -> Bool {
  value.units.value() * amount_of_one(kind) == amount * value.denominator()
}

// A value in its kind's smallest unit, rounded down.
pub spec fn amount_of(kind: Kind, value: Number) -> Int {
  opaque
  (value.units.value() * amount_of_one(kind)).floor_div(value.denominator())
}

pub spec fn is_whole(kind: Kind, value: Number) -> Bool {
  opaque
  has_amount(kind, value, amount_of(kind, value))
}

// The largest unit that divides an amount.
pub spec fn unit_of(kind: Kind, amount: Int) -> Int {
  opaque

  claim result > 0 and amount % result == 0

  match kind {
    :count if amount % 1_000_000_000_000 == 0 => 1_000_000_000_000
    :seconds if amount % 86_400_000_000_000 == 0 => 86_400_000_000_000
    :seconds if amount % 3_600_000_000_000 == 0 => 3_600_000_000_000
    :seconds if amount % 60_000_000_000 == 0 => 60_000_000_000
    :count | :seconds if amount % 1_000_000_000 == 0 => 1_000_000_000
    :count | :seconds if amount % 1_000_000 == 0 => 1_000_000
    :count | :seconds if amount % 1000 == 0 => 1000
    :bytes if amount % 0x4_0000_0000_0000 == 0 => 0x4_0000_0000_0000
    :bytes if amount % 0x100_0000_0000 == 0 => 0x100_0000_0000
    :bytes if amount % 0x4000_0000 == 0 => 0x4000_0000
    :bytes if amount % 0x10_0000 == 0 => 0x10_0000
    :bytes if amount % 0x400 == 0 => 0x400
    else => 1
  }
}

// What follows the number in a label.
pub spec fn suffix(kind: Kind, unit: Int) -> Str {
  match (kind, unit) {
    (:count, 1000) => "k"
    (:count, 1_000_000) => "M"
    (:count, 1_000_000_000) => "G"
    (:count, 1_000_000_000_000) => "T"
    (:seconds, 1) => " ns"
    (:seconds, 1000) => " µs"
    (:seconds, 1_000_000) => " ms"
    (:seconds, 1_000_000_000) => " s"
    (:seconds, 60_000_000_000) => " min"
    (:seconds, 3_600_000_000_000) => " h"
    (:seconds, 86_400_000_000_000) => " d"
    (:bytes, 1) => " B"
    (:bytes, 0x400) => " KiB"
    (:bytes, 0x10_0000) => " MiB"
    (:bytes, 0x4000_0000) => " GiB"
    (:bytes, 0x100_0000_0000) => " TiB"
    (:bytes, 0x4_0000_0000_0000) => " PiB"
    (:degrees, _) => "°"
    else => ""
  }
}

// An amount's digits in its own unit, without the zeros at their end.
pub spec fn digits_of(kind: Kind, amount: Int) -> Int {
  opaque
  number.without_zeros(amount / unit_of(kind, amount))
}

pub spec fn is_round(kind: Kind, amount: Int) -> Bool {
  opaque

  claim if result { amount > 0 }

  amount > 0 and match kind {
    :plain | :count => is_round_multiple(amount, 1)
    :seconds => is_round_below_a_day(amount) or is_round_multiple(amount, 86_400_000_000_000)
    :bytes => is_power_of_two(amount)
    :degrees => amount is 1 | 2 | 5 | 10 | 15 | 30 | 45 | 90 | 180 or is_round_multiple(amount, 360)
  }
}

pub spec fn is_round_multiple(amount: Int, unit: Int) -> Bool {
  opaque
  unit > 0 and amount % unit == 0 and number.without_zeros(amount / unit) is 1 | 2 | 25 | 5
}

pub spec fn is_round_below_a_day(amount: Int) -> Bool {
  opaque
  is_round_below_1000(amount)
    or (amount % 1000 == 0 and is_round_below_1000(amount / 1000))
    or (amount % 1_000_000 == 0 and is_round_below_1000(amount / 1_000_000))
    or (amount % 1_000_000_000 == 0 and amount / 1_000_000_000 is 1 | 2 | 5 | 10 | 15 | 30)
    or (amount % 60_000_000_000 == 0 and amount / 60_000_000_000 is 1 | 2 | 5 | 10 | 15 | 30)
    or (amount % 3_600_000_000_000 == 0 and amount / 3_600_000_000_000 is 1 | 2 | 3 | 6 | 12)
}

spec fn is_round_below_1000(count: Int) -> Bool {
  count is 1 | 2 | 5 | 10 | 20 | 25 | 50 | 100 | 200 | 250 | 500
}

pub spec fn is_power_of_two(amount: Int) -> Bool {
  any doublings: Offset {
    doublings.steps >= 0 and amount == big.power(2, doublings.steps)
  }
}

// Whether a label is exactly a tick's value, as a whole number of a unit.
pub spec fn is_label(label: [u8], kind: Kind, tick: Number, unit: Int) -> Bool {
  opaque
  any count: Offset {
    has_amount(kind, tick, count.steps * unit)
      and if count.steps == 0 {
        label == "0"
      } else {
        label == signed_decimal(count.steps) + suffix(kind, unit).bytes
      }
  }
}
