test "a float is read as the decimal that it prints as" {
  expect "{exact(0.1)}" == "0.1"
  expect "{exact(0.1 + 0.2)}" == "0.30000000000000004"
  expect "{exact(-0.025)}" == "-0.025"
  expect "{exact(1200.0)}" == "1200"
  expect "{exact(1e23)}" == "1" + "0".repeat(23)
  expect "{exact(5e-324)}" == "0." + "0".repeat(323) + "5"
}

expect "{exact(-0.0)}" == "0"
expect scientific(-1200.0) == Scientific { digits: -12, exponent: 2 }

test "a number prints with all of its places" {
  expect "{Number { units: Integer.from_int(250), places: 2 }}" == "2.50"
  expect "{Number { units: Integer.from_int(0), places: 1 }}" == "0.0"
}

test "any finite float comes back unchanged" (bits: u64) {
  value = F64.from_bits(bits)
  if value.is_finite() { expect exact(value).to_float() == value }
}

test "a float's digits come back from its number" (value: F64) {
  if value.is_finite() { expect exact(value).significant() == scientific(value) }
}

expect Scientific { digits: 2, exponent: 308 }.number().to_float() is none

expect exact(0.3).minus(exact(0.1)).to_float() == 0.2
expect "{exact(1.5).times(exact(-0.3))}" == "-0.45"
expect [350.0, -1.0, 0.0, 0.09].map(value => exact(value).magnitude()) == [2, 0, 0, -2]

test "steps are counted exactly, on both sides of zero" {
  expect exact(0.3).in_steps(exact(0.1), :floor).to_int() == 3
  expect exact(-0.25).in_steps(exact(0.1), :floor).to_int() == -3
  expect exact(-0.25).in_steps(exact(0.1), :ceiling).to_int() == -2
  expect exact(-0.3).in_exact_steps(exact(0.1))?.to_int() == -3
  expect exact(-0.25).in_exact_steps(exact(0.1)) is none
}

test "fractions multiply and compare exactly" {
  third = exact(0.1).over(exact(0.3))
  expect third.times(third).times(Fraction.whole(9)).compare(Fraction.whole(1)) == 0
  expect third.compare(Fraction.whole(1).divided_by(4)) == 1
}
