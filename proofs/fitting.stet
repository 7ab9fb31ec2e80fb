// Shows that an axis is placed on a grid whenever it could be, and with its best step.
part of fitting

pub proof fn best_fit_is_best(options: Options, grid: Grid) {
  require rules.is_within(grid, options.max_intervals)

  series = options.series
  claim (options.best_on(grid) is not none) == rules.can_go_on(series, grid)
  claim if options.best_on(grid) is some(index) {
    every other: Number {
      if rules.can_use(series, other, grid) {
        rules.serves_as_well(series, options.fits[index].step.size, other)
      }
    }
  }

  prove every other: Number {
    every first: Offset {
      if rules.is_step(series.kind, other) and rules.grants(series, other, first.steps, grid) {
        options.best_on(grid) is some(index)
          and rules.serves_as_well(series, options.fits[index].step.size, other)
      }
    }
  } by {
    rival_is_matched(options, Rival { step: other, first: first.steps, grid })
  }
}

proof fn rival_is_matched(options: Options, rival: Rival) {
  require rival.suits(options.series), rival.grid.intervals <= options.max_intervals
  claim options.best_on(rival.grid) is some(index)
    and rules.serves_as_well(options.series, options.fits[index].step.size, rival.step)

  if options.best_on(rival.grid) is some(index) {
    best = options.fits[index].step.size
    prove every at, fit in options.fits {
      if index < at and rules.serves_as_well(options.series, fit.step.size, rival.step) {
        rules.serves_as_well(options.series, best, rival.step)
      }
    } by {
      rules.serving_is_transitive(options.series, best, fit.step.size, rival.step)
    }
  }
}

// Wherever a series could use this step, a fit goes there whose step is as good.
spec fn has_fit_for(step: Number, fits: [Fit], series: Series, max_intervals: Int) -> Bool {
  every grid: Grid {
    if rules.is_within(grid, max_intervals) and rules.can_use(series, step, grid) {
      any fit in fits {
        rules.is_as_good(series, fit.step.size, step) and goes_on(series, fit, grid)
      }
    }
  }
}

proof fn fits_match_every_rival(fits: [Fit], tried: [Step], series: Series, max_intervals: Int) {
  require steps.leaves_none_out(tried, series, max_intervals)
  require every step in tried { has_fit_for(step.size, fits, series, max_intervals) }
  claim matches_every_rival(fits, series, max_intervals)

  prove every rival: Rival {
    every step in tried {
      every fit in fits {
        if rules.is_as_good(series, fit.step.size, step.size)
            and rules.serves_as_well(series, step.size, rival.step) {
          rules.serves_as_well(series, fit.step.size, rival.step)
        }
      }
    }
  } by {
    rules.serving_is_transitive(series, fit.step.size, step.size, rival.step)
  }
}

proof fn ticks_hold(ticks: [Number], fit: Fit, spare_below: Size, low: Number, high: Number) {
  (step, first, last) = (fit.step.size, fit.first.value(), fit.first.value() + fit.intervals)
  (bottom, top) = (first - spare_below, first - spare_below + ticks.size - 1)

  require last <= top, every row, tick in ticks { tick.is_multiple(bottom + row, step) }
  require low.excess_over(first, step) >= 0, high.excess_over(last, step) <= 0

  claim ticks[0].is_at_most(low) and high.is_at_most(ticks[ticks.size - 1])

  // The fit holds the values, and the spare intervals only move each end further from them.
  number.more_steps_leave_less(low, step, bottom, first)

  // That was the bottom, and this is the top.
  number.more_steps_leave_less(high, step, last, top)

  // Those facts count steps, and the claim compares the values with the end ticks themselves.
  number.excess_gives_order(low, ticks[0], bottom, step)

  // The same goes for the top.
  number.excess_gives_order(high, ticks[ticks.size - 1], top, step)
}
