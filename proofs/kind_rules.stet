// Lemmas about amounts and their units.
part of rules

pub proof fn amount_is_unique(kind: Kind, value: Number, amount: Int) {
  claim has_amount(kind, value, amount)
    == (is_whole(kind, value) and amount_of(kind, value) == amount)
}

pub proof fn multiple_has_amount(kind: Kind, value: Number, count: Int, step: Number, amount: Int) {
  require has_amount(kind, step, amount)
  claim (value.excess_over(count, step) == 0) == has_amount(kind, value, count * amount)
}

// A larger unit that divided the factor would divide the product too.
pub proof fn factor_has_same_unit(kind: Kind, factor: Int, other: Int, count: Int) {
  require factor == unit_of(kind, factor * other) * count
  claim unit_of(kind, factor) == unit_of(kind, factor * other)

  unit = unit_of(kind, factor)
  unit_is_largest(kind, factor * other, factor, factor / unit * other)
}

proof fn unit_is_largest(kind: Kind, amount: Int, other: Int, count: Int) {
  require amount == unit_of(kind, other) * count
  claim unit_of(kind, amount) >= unit_of(kind, other)
}

pub spec fn is_whole_in(kind: Kind, tick: Number, unit: Int) -> Bool {
  any count: Offset { has_amount(kind, tick, count.times(unit)) }
}

// This is why a label never has to be rounded.
pub proof fn unit_divides_tick(kind: Kind, tick: Number, step: Number) {
  require is_whole(kind, step), tick.is_whole_in(step)

  amount = amount_of(kind, step)
  unit = unit_of(kind, amount)
  claim is_whole_in(kind, tick, unit)

  prove every count: Offset {
    if tick.excess_over(count.steps, step) == 0 { is_whole_in(kind, tick, unit) }
  } by {
    multiple_has_amount(kind, tick, count.steps, step, amount)
    prove has_amount(kind, tick, Offset { steps: count.steps * (amount / unit) }.times(unit))
  }
}
