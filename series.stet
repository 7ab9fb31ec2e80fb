// An axis's values as exact decimals. Once these are read, nothing is decided by a float.
import ./kinds { Kind }
import ./number { Number, exact }
import ./request { Axis }

pub type Series {
  pub readonly kind: Kind,
  pub readonly low: Number,
  pub readonly high: Number,
  pub readonly level: Number?,
  pub readonly fixed_min: Number?,
  pub readonly fixed_max: Number?,
  // A level value that's prevented. It has to be on the axis, but needn't be a tick.
  pub readonly must_reach: Number? = none,
}
  claim @low.is_at_most(@high)

pub fn Series.of(axis: Axis) -> Series {
  claim result.low == exact(axis.low) and result.high == exact(axis.high)
  claim result.level == axis.level.map(exact)
  claim result.fixed_min == axis.fixed_min.map(exact)
  claim result.fixed_max == axis.fixed_max.map(exact)
  claim result.must_reach is none and result.kind == axis.kind

  (low, high) = (exact(axis.low), exact(axis.high))
  if low.minus(high).is_positive() { panic("floats that are in order print in order") }
  Series {
    kind: axis.kind,
    low,
    high,
    level: axis.level.map(exact),
    fixed_min: axis.fixed_min.map(exact),
    fixed_max: axis.fixed_max.map(exact),
  }
}

pub fn Series.of_each(axes: [Axis]) -> List<Series> {
  claim result.size == axes.size
  claim every axis in axes { Series.of(axis) returns _ }
  claim every index, axis in axes { result[index] == Series.of(axis) }

  axes.map(Series.of)
}

pub fn Series.without_level(self) -> Series {
  claim result.level is none and result.low == @low and result.high == @high
  claim result.fixed_min == @fixed_min and result.fixed_max == @fixed_max
  claim result.must_reach is none and result.kind == @kind

  Series { ..self, level: none, must_reach: none }
}

// Swaps the level value for one that only has to be reached.
pub fn Series.reaching(self, value: Number?) -> Series {
  claim result.level is none and result.low == @low and result.high == @high
  claim result.fixed_min == @fixed_min and result.fixed_max == @fixed_max
  claim result.must_reach == value and result.kind == @kind

  Series { ..self, level: none, must_reach: value }
}

pub fn Series.with_ends(self, fixed_min: Number?, fixed_max: Number?) -> Series {
  claim result.level == @level and result.low == @low and result.high == @high
  claim result.fixed_min == fixed_min and result.fixed_max == fixed_max
  claim result.must_reach == @must_reach and result.kind == @kind

  Series { ..self, fixed_min, fixed_max }
}

pub fn Series.has_nonzero_level(self) -> Bool {
  @level is some(level) and not level.units.is_zero()
}

pub fn Series.is_flat(self) -> Bool {
  claim result == @high.equals(@low)

  @high.minus(@low).units.is_zero()
}

// The values that have to be ticks.
pub fn Series.anchors(self) -> List<Number> {
  claim every value: Number { result.has(value) == @is_anchor(value) }

  [@level, @fixed_min, @fixed_max].filter_map(value => value)
}

// The values that the ticks have to span.
pub fn Series.values(self) -> List<Number> {
  claim every value: Number { result.has(value) == @is_value(value) }

  var values = @anchors() + [@low, @high]
  if @must_reach is some(value) { values.push(value) }
  values
}

// The rest of this file defines the terms that the claims use.

pub spec fn Series.has_anchor(self) -> Bool {
  @level is not none or @fixed_min is not none or @fixed_max is not none
}

pub spec fn Series.is_anchor(self, value: Number) -> Bool {
  @level == value or @fixed_min == value or @fixed_max == value
}

pub spec fn Series.only_zero_is_anchored(self) -> Bool {
  every value: Number {
    if @is_anchor(value) { value.units.value() == 0 }
  }
}

pub spec fn Series.is_value(self, value: Number) -> Bool {
  @is_anchor(value) or @low == value or @high == value or @must_reach == value
}
