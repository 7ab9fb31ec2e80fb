// What the caller asks for, and the ways in which that can be refused.

// One value axis. Each float stands for the decimal that it prints as, so 0.1 is exactly one tenth.
pub data Axis {
  // The lowest value in the series.
  low: F64,
  // The highest value in the series.
  high: F64,
}
