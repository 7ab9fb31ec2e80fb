// The steps of every kind but plain, which are whole numbers of its smallest unit.
part of steps

// Returns the steps from 10^`finest` to the first round one that's at least 10^`coarsest`.
fn whole_steps(series: Series, finest: Int, coarsest: Int) -> List<Step> {
  proved require series.kind is not :plain and finest <= coarsest and is_above_all(coarsest, series)
  claim every each in result { each.is_for(series) }
  claim matches_all_from(finest, result, series)
  claim if rules.is_free(series) { rules.can_go_on(series, rules.centered()) }

  kind = series.kind
  (least, enough) = (least_amount_from(kind, finest), least_amount_from(kind, coarsest))
  proof number.powers_grow(finest + kind.places(), coarsest + kind.places())
  rounds = amounts.list_round(kind, least, enough)
  steps = rounds.map(amount => whole_step(kind, amount, roughness: 0))
    + rough_steps(series, rounds, least, enough)

  prove every at, amount in rounds { steps[at].amount() == amount.value() }
  proof whole_listing_is_enough(steps, series, rounds, finest, coarsest)
  steps
}

// Returns the steps that aren't among `rounds`, and that divide every value that has to be a tick.
fn rough_steps(series: Series, rounds: [Integer], least: Integer, enough: Integer) -> List<Step> {
  proved require series.kind is not :plain and least.value() > 0
  proved require amounts.are_the_round_ones(rounds, series.kind, least.value(), enough.value())
  claim every each in result { each.is_for(series) }
  claim lists_rough_steps(result, series, least.value(), enough.value())

  (kind, anchors) = (series.kind, anchor_amounts(series))
  if anchors.all(anchor => anchor.is_zero()) { return [] }

  choices = digit_choices(series)
  wanted = amounts.Wanted { kind, anchors, choices, least, enough }
  divisors = wanted.divisors()
  var steps = List<Step>()
  for at, each in divisors {
    invariant every done in divisors[..at] {
      rules.is_round(kind, done.amount.value()) or lists_amount(steps, done.amount.value())
    }

    proof amounts.listed_if_round(each.amount, rounds, kind, least.value(), enough.value())
    if not rounds.has(each.amount) {
      steps.push(whole_step(kind, each.amount, roughness: written_length(each.digits)))
    }
  }

  prove every rival: Rival {
    amount = rules.amount_of(kind, rival.step)
    if rival.suits(series)
        and not rules.is_round(kind, amount)
        and least.value() <= amount < enough.value() {
      any each in divisors { each.amount.value() == amount }
    }
  } by {
    amount = rules.amount_of(kind, rival.step)
    amount_divides_anchors(series, anchors, rival)
    prove wanted.includes(amounts.Amount { value: amount })
  }

  steps
}

// Returns the least amount that isn't below 10^`magnitude`.
fn least_amount_from(kind: Kind, magnitude: Int) -> Integer {
  claim result.value() == big.power(10, magnitude + kind.places())

  number.power_of_ten(max(magnitude + kind.places(), 0))
}

// A single value gets the largest round step that can't take the axis across zero, and that divides
// it if it has to be a tick. If there's none, it gets the smallest unit.
fn only_whole_step(series: Series, max_intervals: Int) -> Step {
  proved require series.kind is not :plain
  claim result.roughness == 0 and result.kind == series.kind
  claim if series.has_anchor() { series.low.is_whole_in(result.size) }

  (kind, value) = (series.kind, series.low)
  if value.units.is_zero() {
    one = whole_step(kind, least_amount_from(kind, 0), roughness: 0)
    prove value.excess_over(0, one.size) == 0
    return one
  }

  var best = Integer.from_int(1)
  distance = Number { ..value, units: value.units.abs() }.in_steps(kind.value_of(best), :floor)

  // Every step divides zero.
  tick = if series.anchors().is_empty() { Integer.from_int(0) } else { anchor_amount(kind, value) }
  proof number.factor_divides(1, tick.value())
  prove rules.is_round(kind, 1)
  for amount in amounts.list_round(kind, Integer.from_int(1), distance.add_int(1)) {
    invariant rules.is_round(kind, best.value()) and number.divides(best.value(), tick.value())

    if amount.compare(best) > 0
        and amount.mul_int(max_intervals).compare(distance) <= 0
        and number.exact_quotient(tick, amount) is not none {
      best = amount
    }
  }

  chosen = whole_step(kind, best, roughness: 0)
  proof if series.has_anchor() { divisor_makes_a_tick(kind, value, chosen.size) }
  chosen
}

// Returns the amounts that have to be ticks.
fn anchor_amounts(series: Series) -> List<Integer> {
  claim are_anchors(result, series)
  claim series.only_zero_is_anchored() == every amount in result { amount.value() == 0 }

  series.anchors().map(value => anchor_amount(series.kind, value))
}

fn anchor_amount(kind: Kind, value: Number) -> Integer {
  claim rules.is_whole(kind, value) and result.value() == rules.amount_of(kind, value)
  claim (result.value() == 0) == (value.units.value() == 0)

  kind.amount_of(value) else panic("a tick that isn't whole was refused")
}

fn whole_step(kind: Kind, amount: Integer, roughness: Size) -> Step {
  proved require kind is not :plain and amount.value() > 0
  proved require roughness == rules.roughness_of_amount(kind, amount.value())
  proved require roughness == 0 or 1 <= rules.digits_of(kind, amount.value()) <= 999
  claim result.kind == kind and result.amount() == amount.value() and result.roughness == roughness

  size = kind.value_of(amount)
  proof rules.amount_is_unique(kind, size, amount.value())
  prove rules.roughness(kind, size) == roughness
  prove rules.penalty(kind, size) == big.power(2, roughness)
  Step {
    kind,
    size,
    digit_count: if roughness > 0 { roughness } else { kind.digit_count(amount) },
    roughness,
    cost_rank: amount.shl(roughness),
  }
}
