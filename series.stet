// An axis's values as exact decimals. Once these are read, nothing is decided by a float.
import ./number { Number, exact }
import ./request { Axis }

pub data Series {
  low: Number,
  high: Number,
  level: Number?,
  fixed_min: Number?,
  fixed_max: Number?,
}

pub fn Series.of(axis: Axis) -> Series {
  Series {
    low: exact(axis.low),
    high: exact(axis.high),
    level: axis.level.map(exact),
    fixed_min: axis.fixed_min.map(exact),
    fixed_max: axis.fixed_max.map(exact),
  }
}

pub fn Series.of_each(axes: [Axis]) -> List<Series> {
  claim result.size == axes.size
  claim every index, axis in axes { result[index] == Series.of(axis) }

  axes.map(Series.of)
}

// The values that have to be ticks.
pub fn Series.anchors(self) -> List<Number> {
  [@level, @fixed_min, @fixed_max].filter_map(value => value)
}

// The values that the ticks have to span.
pub fn Series.values(self) -> List<Number> { @anchors() + [@low, @high] }
