// Shows that no step that's left out could do better on an axis that isn't plain.
part of steps

spec fn Step.amount(self) -> Int { rules.amount_of(@kind, @size) }

spec fn lists_amount(steps: [Step], amount: Int) -> Bool {
  any each in steps { each.amount() == amount }
}

spec fn lists_rough_steps(steps: [Step], series: Series, least: Int, enough: Int) -> Bool {
  series.only_zero_is_anchored() or every rival: Rival {
    amount = rules.amount_of(series.kind, rival.step)
    if rival.suits(series)
        and not rules.is_round(series.kind, amount)
        and least <= amount < enough {
      lists_amount(steps, amount)
    }
  }
}

spec fn are_anchors(anchors: [Integer], series: Series) -> Bool {
  every amount in anchors {
    any value: Number {
      series.is_anchor(value) and amount.value() == rules.amount_of(series.kind, value)
    }
  }
}

proof fn amounts_give_order(kind: Kind, a: Number, b: Number) {
  require rules.is_whole(kind, a), rules.is_whole(kind, b)

  gap = rules.amount_of(kind, a) * rules.penalty(kind, a)
    - rules.amount_of(kind, b) * rules.penalty(kind, b)
  claim number.same_sign(rules.cost_gap(kind, a, b), gap)

  prove rules.cost_gap(kind, a, b) * rules.amount_of_one(kind)
    == gap * (a.denominator() * b.denominator())
}

proof fn amount_gives_size(kind: Kind, size: Number, magnitude: Int) {
  require rules.is_whole(kind, size), size.units.value() > 0

  amount = rules.amount_of(kind, size)
  claim amount > 0
  claim size.is_below_power(magnitude) == (amount < big.power(10, magnitude + kind.places()))

  equal_values_are_below_alike(size.units.value(), size.places, amount, kind.places(), magnitude)
  equal_values_are_below_alike(amount, kind.places(), size.units.value(), size.places, magnitude)
}

proof fn equal_values_are_below_alike(
  a: Int,
  a_places: Int,
  b: Int,
  b_places: Int,
  magnitude: Int,
) {
  require a > 0, a_places >= 0, b_places >= 0
  require a * big.power(10, b_places) == b * big.power(10, a_places)
  claim if a < big.power(10, magnitude + a_places) { b < big.power(10, magnitude + b_places) }

  if a >= big.power(10, magnitude + a_places) { return }
  limit = max(magnitude + b_places, 0)
  big.exponents_add(10, magnitude + a_places, b_places)
  number.powers_grow(magnitude + a_places + b_places, limit + a_places)
  big.exponents_add(10, limit, a_places)
}

proof fn whole_listing_is_enough(
  steps: [Step],
  series: Series,
  rounds: [Integer],
  finest: Int,
  coarsest: Int,
) {
  kind = series.kind
  (least, enough) = (big.power(10, finest + kind.places()), big.power(10, coarsest + kind.places()))

  require kind is not :plain,
    is_above_all(coarsest, series),
    every each in steps { each.kind == kind }
  require amounts.are_the_round_ones(rounds, kind, least, enough)
  require every amount in rounds { lists_amount(steps, amount.value()) }
  require lists_rough_steps(steps, series, least, enough)

  claim matches_all_from(finest, steps, series)
  claim if rules.is_free(series) { rules.can_go_on(series, rules.centered()) }

  // Some round step is above every value, and stands in for those that are left out.
  prove any each in steps {
    rules.is_round(kind, each.amount()) and each.amount() >= enough
  }

  if steps.first_where(each => each.amount() >= enough) is some(large) {
    amount_gives_size(kind, large.size, coarsest)
    free_series_fits(series, large.size, coarsest)
  }

  prove every rival: Rival {
    if rival.suits(series) and not rival.step.is_below_power(finest) {
      can_match(steps, series, rival)
    }
  } by {
    amount = rules.amount_of(kind, rival.step)
    amount_gives_size(kind, rival.step, finest)
    amount_gives_size(kind, rival.step, coarsest)
    prove any each in steps { stands_in(each.amount(), amount, series, enough) } by {
      if rules.is_round(kind, amount) {
        prove amounts.Amount { value: amount }.is_covered(rounds, enough)
      } else if amount >= enough {
        only_signs_matter(series, rival.step, rival.first, rival.grid, coarsest)

        // A step that's above every value divides none but zero, so it isn't allowed to be rough.
        prove series.only_zero_is_anchored()
      }
    }

    if steps.first_where(each => stands_in(each.amount(), amount, series, enough)) is some(ours) {
      stand_in_serves(series, ours.size, coarsest, rival)
    }
  }
}

// An amount stands in for itself. One that's round and above every value also stands in for any
// that's larger, or that isn't allowed.
spec fn stands_in(ours: Int, theirs: Int, series: Series, enough: Int) -> Bool {
  is_allowed = rules.is_round(series.kind, theirs) or not series.only_zero_is_anchored()
  ours == theirs
    or (rules.is_round(series.kind, ours) and ours >= enough and (ours <= theirs or not is_allowed))
}

proof fn stand_in_serves(series: Series, size: Number, coarsest: Int, rival: Rival) {
  kind = series.kind
  (ours, theirs) = (rules.amount_of(kind, size), rules.amount_of(kind, rival.step))

  require kind is not :plain,
    rules.is_step(kind, size),
    rival.suits(series),
    is_above_all(coarsest, series)
  require stands_in(ours, theirs, series, big.power(10, coarsest + kind.places()))

  claim rules.can_use(series, size, rival.grid) and rules.serves_as_well(series, size, rival.step)

  amounts_give_order(kind, size, rival.step)
  if ours == theirs {
    same_step_serves(series, size, rival)
  } else {
    amount_gives_size(kind, size, coarsest)
    amount_gives_size(kind, rival.step, coarsest)
    large_step_serves(series, size, coarsest, rival)
  }
}

proof fn amount_divides_anchors(series: Series, anchors: [Integer], rival: Rival) {
  kind = series.kind
  amount = rules.amount_of(kind, rival.step)
  digits = rules.digits_of(kind, amount)

  require kind is not :plain, are_anchors(anchors, series), rival.suits(series), 1 <= digits <= 999

  claim every anchor in anchors { number.divides(amount, anchor.value()) }
  claim digits % 10 != 0 and may_divide_anchors(digits, series)

  Rival { step: size, first, grid } = rival
  if series.fixed_min is some(end) { amount_divides_tick(kind, end, first, size) }
  if series.fixed_max is some(end) { amount_divides_tick(kind, end, first + grid.intervals, size) }
  if series.level is some(level) {
    amount_divides_tick(kind, level, first + grid.level_row, size)
  }
}

proof fn amount_divides_tick(kind: Kind, tick: Number, count: Int, size: Number) {
  amount = rules.amount_of(kind, size)
  digits = rules.digits_of(kind, amount)

  require rules.is_whole(kind, size),
    amount > 0,
    1 <= digits <= 999,
    tick.excess_over(count, size) == 0

  claim number.divides(amount, rules.amount_of(kind, tick))
  claim tick.digits() * big.power(10, 9) % digits == 0

  rules.amount_is_unique(kind, size, amount)
  rules.multiple_has_amount(kind, tick, count, size, amount)
  number.factor_divides(amount, count)
  zeros = tick.exponent() + tick.places
  big.exponents_add(10, zeros, kind.places())
  quotient = count * amounts.place_of(kind, amount) * tick.denominator()
  nine_zeros_are_enough(tick.digits(), zeros + kind.places(), quotient, digits)
}

proof fn divisor_makes_a_tick(kind: Kind, value: Number, size: Number) {
  (amount, whole) = (rules.amount_of(kind, size), rules.amount_of(kind, value))

  require rules.is_whole(kind, value), rules.is_whole(kind, size), number.divides(amount, whole)

  claim value.is_whole_in(size)
}
