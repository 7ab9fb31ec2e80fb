// Short ways for the tests to write their input, and to read a layout. Labels are 12 high.
import ./gridlines { Axis, Kind, Layout, Plot }

// It has room for 16 intervals.
pub const usual_plot = Plot { height: 400.0 }

// A plot with room for just this many intervals, and the default `max_ticks` of 100.
pub fn room_for(intervals: Int) -> Plot { Plot { height: F64(intervals) * 24.0 } }

// The same, with the largest `max_ticks`.
pub fn tall(intervals: Int) -> Plot { Plot { ..room_for(intervals), max_ticks: Int.max_value() } }

pub fn at_least(min_ticks: Int) -> Plot { Plot { ..usual_plot, min_ticks } }

// An axis with no level value and no fixed end.
pub fn spanning(low: F64, high: F64, kind: Kind = :plain) -> Axis {
  Axis { low, high, label_height: 12.0, kind }
}

pub fn level_at(level: F64, low: F64, high: F64, kind: Kind = :plain) -> Axis {
  Axis { ..spanning(low, high, kind), level }
}

pub fn with_zero(low: F64, high: F64, kind: Kind = :plain) -> Axis {
  level_at(0.0, low, high, kind)
}

// An axis that's fixed at both ends of its data.
pub fn fixed(low: F64, high: F64, kind: Kind = :plain) -> Axis {
  Axis { ..spanning(low, high, kind), fixed_min: low, fixed_max: high }
}

// The rest return one item for each axis.

// Such as `0 50 100`.
pub fn ticks(chosen: Layout) -> List<Text> {
  chosen.scales.map(scale => scale.ticks.map(tick => "{tick}").join(" "))
}

// Such as `0 to 100 by 50`.
pub fn ranges(chosen: Layout) -> List<Text> {
  chosen.scales.map(scale => {
    "{scale.ticks[0]} to {scale.ticks[chosen.tick_count - 1]} by {scale.step}"
  })
}

// Such as `0, 50 ms, 100 ms`.
pub fn labels(chosen: Layout) -> List<Text> { chosen.scales.map(scale => scale.labels.join(", ")) }

// The first two labels and the last, such as `0, 50 ms to 350 ms`.
pub fn outline(chosen: Layout) -> List<Text> {
  chosen.scales.map(scale => {
    "{scale.labels[0]}, {scale.labels[1]} to {scale.labels[chosen.tick_count - 1]}"
  })
}

pub fn shares(chosen: Layout) -> List<F64> { chosen.scales.map(scale => scale.share) }
