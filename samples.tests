// Short ways for the tests to write their input.
import ./request { Axis, Plot }

pub fn spanning(low: F64, high: F64) -> Axis { Axis { low, high, label_height: 10.0 } }

pub fn with_zero(low: F64, high: F64) -> Axis { Axis { ..spanning(low, high), level: 0.0 } }

// A plot with room for this many intervals between the labels of `spanning`.
pub fn room_for(intervals: Int) -> Plot { Plot { height: F64(intervals) * 20.0 } }
