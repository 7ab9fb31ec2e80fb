// What an axis can measure, and the units that its labels are written in.
import big { Integer }
import ./number { Number, Offset, exact }
import ./rules

// Whatever its kind, an axis's values, step and ticks are in ones, seconds, bytes or degrees.
pub type Kind = plain | count | seconds | bytes | degrees

// Every kind but plain has units. An *amount* is a whole number of the smallest of them.
internal table Unit | amount: Int        | suffix: Str {
  one               | 1                  | ""
  thousand          | 1000               | "k"
  million           | 1_000_000          | "M"
  billion           | 1_000_000_000      | "G"
  trillion          | 1_000_000_000_000  | "T"
  nanosecond        | 1                  | " ns"
  microsecond       | 1000               | " µs"
  millisecond       | 1_000_000          | " ms"
  second            | 1_000_000_000      | " s"
  minute            | 60_000_000_000     | " min"
  hour              | 3_600_000_000_000  | " h"
  day               | 86_400_000_000_000 | " d"
  byte              | 1                  | " B"
  kibibyte          | (1 << 10)          | " KiB"
  mebibyte          | (1 << 20)          | " MiB"
  gibibyte          | (1 << 30)          | " GiB"
  tebibyte          | (1 << 40)          | " TiB"
  pebibyte          | (1 << 50)          | " PiB"
  degree            | 1                  | "°"
}

// Returns the units, smallest first.
internal fn Kind.units(self) -> List<Unit> {
  match self {
    :plain => []
    :count => [:one, :thousand, :million, :billion, :trillion]
    :seconds => [:nanosecond, :microsecond, :millisecond, :second, :minute, :hour, :day]
    :bytes => [:byte, :kibibyte, :mebibyte, :gibibyte, :tebibyte, :pebibyte]
    :degrees => [:degree]
  }
}

// Returns the decimal places of the smallest unit.
internal fn Kind.places(self) -> Size {
  if self is :seconds { 9 } else { 0 }
}

// Returns none if the value isn't a whole number of the smallest unit.
internal fn Kind.amount_of(self, value: Number) -> Integer? {
  claim (result is not none) == rules.is_whole(self, value)
  claim if result is some(amount) { amount.value() == rules.amount_of(self, value) }

  @count_in(value, 1)
}

// Returns how many of an amount a value is, or none if that isn't whole.
fn Kind.count_in(self, value: Number, amount: Int) -> Integer? {
  require amount > 0
  claim if result is some(count) { rules.has_amount(self, value, count.value() * amount) }
  claim every count: Offset {
    if rules.has_amount(self, value, count.steps * amount) { result is not none }
  }

  value.in_exact_steps(Number { units: Integer.from_int(amount), places: @places() })
}

// Undoes `amount_of`, with as few places as can be.
internal fn Kind.value_of(self, amount: Integer) -> Number {
  claim rules.has_amount(self, result, amount.value()) and result.places <= @places()

  var value = Number { units: amount, places: @places() }
  while value.places > 0
      and number.exact_quotient(value.units, Integer.from_int(10)) is some(units) {
    value = Number { units, places: value.places - 1 }
  }

  value
}

internal fn Kind.can_have_tick_at(self, value: F64) -> Bool {
  require value.is_finite()
  claim result == (self is :plain or rules.is_whole(self, exact(value)))

  self is :plain or @amount_of(exact(value)) is not none
}

// Returns the largest unit that divides an amount, and how many of it that is.
internal fn Kind.in_largest_unit(self, amount: Integer) -> (Unit, Integer) {
  require self is not :plain
  claim result.0.amount == rules.unit_of(self, amount.value())
  claim result.0.suffix == rules.suffix(self, result.0.amount)

  for unit in reverse @units() {
    if number.exact_quotient(amount, Integer.from_int(unit.amount)) is some(count) {
      return (unit, count)
    }
  }

  panic("the smallest unit divides every amount")
}

// Counts an amount's digits in the largest unit that divides it, without the zeros at their end.
internal fn Kind.digit_count(self, amount: Integer) -> Int {
  (_, count) = @in_largest_unit(amount)
  count.decimal().trim_chars("0").size
}

// Writes each tick in the largest unit that divides the step.
internal fn Kind.labels(self, step: Number, ticks: [Number]) -> List<Text> {
  proved require self is :plain or rules.is_whole(self, step)
  proved require every tick in ticks { tick.is_whole_in(step) }
  claim result.size == ticks.size
  claim self is :plain or every row, tick in ticks {
    rules.is_label(result[row], self, tick, rules.unit_of(self, rules.amount_of(self, step)))
  }

  if self is :plain { return ticks.map(tick => tick.text()) }
  (unit, _) = @in_largest_unit(@amount_of(step) else panic("a step is whole"))
  prove every tick in ticks { rules.is_whole_in(self, tick, unit.amount) } by {
    rules.unit_divides_tick(self, tick, step)
  }

  ticks.map(tick => @label(tick, unit))
}

fn Kind.label(self, tick: Number, unit: Unit) -> Text {
  proved require rules.is_whole_in(self, tick, unit.amount)
  proved require unit.suffix == rules.suffix(self, unit.amount)
  claim rules.is_label(result, self, tick, unit.amount)

  count = @count_in(tick, unit.amount) else panic("a unit that divides the step divides each tick")
  if count.is_zero() { "0" } else { count.decimal() + unit.suffix }
}
