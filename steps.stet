// Lists the steps that are worth trying on an axis.
import ./number { Number, Scientific, exact, scientific }
import ./request { Axis }

// A round step is 1, 2, 2.5 or 5 times a power of ten.
const round_digits = [1, 2, 25, 5]

pub data Step { size: Number, digit_count: Int }

// Returns the steps from best to worst. A smaller step is better, since it wastes less height.
pub fn worth_trying(axis: Axis, max_intervals: Int) -> List<Step> {
  values = axis.values().sorted()
  (low, high) = (values[0], values[values.size - 1])

  // A single value fits steps that are ever smaller, so it gets one of about its own size. If it
  // has to be a tick, that's the place of its last digit.
  if low == high {
    is_anchor = not axis.anchors().is_empty()
    return [step(1, if is_anchor { scientific(low).exponent } else { exact(low).magnitude() })]
  }

  // Anything finer would need too many intervals. Once a step is larger than every value, a still
  // larger one needs just as many.
  finest = exact(high).minus(exact(low)).magnitude() - digit_count(max_intervals)
  coarsest = exact(max(low.abs(), high.abs())).magnitude() + 1

  var steps = List<Step>()
  for magnitude in finest..=coarsest {
    for digits in round_digits { steps.push(step(digits, magnitude)) }
  }

  steps
}

// Returns the step with these digits, the first of which stands for 10^`magnitude`.
fn step(digits: Int, magnitude: Int) -> Step {
  count = digit_count(digits)
  Step { size: Scientific { digits, exponent: magnitude + 1 - count }.number(), digit_count: count }
}

fn digit_count(whole: Int) -> Int { "{whole}".size }
