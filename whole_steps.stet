// The steps of every kind but plain, which are whole numbers of its smallest unit.
part of steps

// Returns the steps from 10^`finest` to the first round one that's at least 10^`coarsest`.
fn whole_steps(series: Series, finest: Int, coarsest: Int) -> List<Step> {
  kind = series.kind
  (least, enough) = (amount_reaching(kind, finest), amount_reaching(kind, coarsest))
  rounds = amounts.round(kind, enough).filter(amount => amount.compare(least) >= 0)
  rounds.map(amount => whole_step(kind, amount, roughness: 0))
    + rough_steps(series, rounds, least, enough)
}

// Returns the steps that aren't among `rounds`, and that divide every value that has to be a tick.
fn rough_steps(series: Series, rounds: [Integer], least: Integer, enough: Integer) -> List<Step> {
  (kind, anchors) = (series.kind, anchor_amounts(series))
  if anchors.all(anchor => anchor.is_zero()) { return [] }

  choices = digit_choices(series)
  var steps = List<Step>()
  for unit in kind.units() {
    // This is what the last digit stands for.
    for place in amounts.progression(unit.amount, 10, enough) {
      if place.mul_int(largest_digits).compare(least) < 0 { continue }
      if not is_usable(place, unit, kind, anchors) { break }
      for digits in choices {
        amount = place.mul_int(digits)
        if amount.compare(least) >= 0
            and is_usable(amount, unit, kind, anchors)
            and not rounds.has(amount) {
          steps.push(whole_step(kind, amount, roughness: digit_count(digits)))
        }
      }
    }
  }

  steps
}

// An amount's digits only count in the largest unit that divides it.
fn is_usable(amount: Integer, unit: Unit, kind: Kind, anchors: [Integer]) -> Bool {
  divides_all(amount, anchors) and kind.in_largest_unit(amount).0 == unit
}

// Returns the least amount that isn't below 10^`magnitude`.
fn amount_reaching(kind: Kind, magnitude: Int) -> Integer {
  number.power_of_ten(max(magnitude + kind.places(), 0))
}

// A single value gets the largest round step that can't take the axis across zero, and that divides
// it if it has to be a tick. If there's none, it gets the smallest unit.
fn only_whole_step(series: Series, max_intervals: Int) -> Step {
  (kind, value) = (series.kind, series.low)
  if value.units.is_zero() {
    return whole_step(kind, amount_reaching(kind, 0), roughness: 0)
  }

  var best = Integer.from_int(1)
  distance = Number { ..value, units: value.units.abs() }.in_steps(kind.value_of(best), :floor)
  anchors = anchor_amounts(series)
  for amount in amounts.round(kind, distance) {
    if amount.compare(best) > 0
        and amount.mul_int(max_intervals).compare(distance) <= 0
        and divides_all(amount, anchors) {
      best = amount
    }
  }

  whole_step(kind, best, roughness: 0)
}

// Returns the amounts that have to be ticks.
fn anchor_amounts(series: Series) -> List<Integer> {
  series.anchors().map(value => series.kind.amount_of(value) else panic("a fraction was refused"))
}

fn divides_all(amount: Integer, anchors: [Integer]) -> Bool {
  anchors.all(anchor => number.exact_quotient(anchor, amount) is not none)
}

fn whole_step(kind: Kind, amount: Integer, roughness: Size) -> Step {
  (_, count) = kind.in_largest_unit(amount)
  Step {
    size: kind.value_of(amount),
    digit_count: count.decimal().trim_chars("0").size,
    roughness,
    cost_rank: amount.shl(roughness),
  }
}
