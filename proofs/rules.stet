// Lemmas about which layouts are possible.
part of rules

pub proof fn usable_from(series: Series, step: Number, first: Offset, grid: Grid) {
  require is_step(step), grants(series, step, first.steps, grid)
  claim can_use(series, step, grid)
}

// Whether two series have the same data, and the first fixes or levels only what the second does.
pub spec fn asks_no_more(series: Series, other: Series) -> Bool {
  series.low == other.low
    and series.high == other.high
    and (series.level is none or series.level == other.level)
    and (series.fixed_min is none or series.fixed_min == other.fixed_min)
    and (series.fixed_max is none or series.fixed_max == other.fixed_max)
}

pub spec fn all_ask_no_more(less: [Series], more: [Series]) -> Bool {
  less.size == more.size and every index, series in less { asks_no_more(series, more[index]) }
}

pub proof fn asking_less_never_hurts(less: [Series], more: [Series], max_intervals: Int) {
  require all_ask_no_more(less, more)
  claim if is_possible(more, max_intervals) { is_possible(less, max_intervals) }

  prove every grid: Grid {
    every index, series in less {
      if can_go_on(more[index], grid) { can_go_on(series, grid) }
    }
  }
}

pub proof fn levels_never_help(axes: [Series], max_intervals: Int) {
  claim if is_possible(axes, max_intervals) { is_possible(without_levels(axes), max_intervals) }

  asking_less_never_hurts(without_levels(axes), axes, max_intervals)
}
