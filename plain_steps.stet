// The steps of a plain axis, which have up to three digits and any power of ten.
part of steps

// Returns a plain axis's steps whose magnitudes are from `finest` to `coarsest`.
fn plain_steps(series: Series, finest: Int, coarsest: Int) -> List<Step> {
  proved require series.kind is :plain and finest <= coarsest and is_above_all(coarsest, series)
  claim every each in result { each.is_for(series) }
  claim matches_all_from(finest, result, series)
  claim if rules.is_free(series) { rules.can_go_on(series, rules.centered()) }

  choices = digit_choices(series)
  var steps = List<Step>()
  for magnitude in finest..coarsest + 1 {
    for digits in choices { steps.push(plain_step(digits, magnitude)) }
  }

  proof plain_listing_is_enough(steps, series, choices, finest, coarsest)
  steps
}

// A single value fits steps that are ever smaller, so it gets the largest power of ten that can't
// take the axis across zero. If it has to be a tick, the step has to divide it too.
fn only_plain_step(series: Series, max_intervals: Int) -> Step {
  claim result.roughness == 0 and result.kind is :plain
  claim if series.has_anchor() { series.low.is_whole_in(result.size) } by {
    finer_power_divides(series.low, result.size)
  }

  value = series.low.significant()
  if value.digits == 0 { return plain_step(1, 0) }

  // All of the intervals have to fit between the value and zero. `span` is how far they'd go, in
  // units of its last digit.
  var exponent = value.exponent, span = max_intervals
  while span > value.digits.abs() {
    decreases span

    exponent -= 1
    span = span.ceil_div(10)
  }

  if series.anchors().is_empty() and 0 < max_intervals <= value.digits.abs() {
    exponent += written_length(value.digits.abs() / max_intervals) - 1
  }

  plain_step(1, exponent)
}

// Returns the step with these digits, the first of which stands for 10^`magnitude`.
fn plain_step(digits: Int, magnitude: Int) -> Step {
  require digits > 0
  proved require digits <= 999 and digits % 10 != 0
  claim result.size.digits() == digits and magnitude_of(result.size) == magnitude
  claim result.kind is :plain and (result.roughness == 0) == (digits is 1 | 2 | 25 | 5)

  count = written_length(digits)
  roughness = if round_digits.has(digits) { 0 } else { count }

  // The rank is the cost's magnitude, followed by its first four digits.
  cost = digits * 10.pow(4 - count) * 2.pow(roughness)
  cost_rank = 10_000 * magnitude + if cost < 10_000 { cost } else { 10_000 + cost / 10 }
  Step {
    kind: :plain,
    size: Scientific { digits, exponent: magnitude + 1 - count }.number(),
    digit_count: count,
    roughness,
    cost_rank: Integer.from_int(cost_rank),
  }
}
