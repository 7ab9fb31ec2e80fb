// Defines which layouts are possible and which are better, for the claims. None of this is built,
// and it uses nothing of the search that it judges.
import ./number { Number }

// A step is positive, and has at most three digits.
pub spec fn is_step(step: Number) -> Bool { 1 <= step.digits() <= 999 }

// It's 0 for 1, 2, 2.5 or 5 times a power of ten, and otherwise the count of digits.
pub spec fn roughness(step: Number) -> Int {
  match step.digits() {
    1 | 2 | 25 | 5 => 0
    3..=9 => 1
    10..=99 => 2
    else => 3
  }
}

// Whether a step is rounder than another, or else as round and no larger.
pub spec fn is_as_good(step: Number, other: Number) -> Bool {
  roughness(step) < roughness(other)
    or (roughness(step) == roughness(other) and step.is_at_most(other))
}
