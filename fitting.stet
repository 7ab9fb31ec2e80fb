// Fits one axis to a given set of gridlines.
import big { Integer }
import ./kinds { Kind }
import ./number { Fraction, Number, Offset }
import ./rules
import ./series { Series }
import ./steps { Rival, Step }

part proofs/fitting

// The gridlines that the axes share. There's one more of them than there are intervals.
pub data Grid {
  intervals: Size,
  // The gridline that level values go on, where 0 is the lowest.
  level_row: Size = 0,
}

// The ticks of one axis.
pub data Scale {
  step: Number,
  // One for each gridline, from the bottom of the plot to its top. Each has the step's places.
  ticks: List<Number>,
  // The share of the plot's height that the data uses, from 0 to 1.
  share: F64,
  // One for each tick, which says its exact value, such as `90 min`.
  labels: List<Text>,
}

// The fewest ticks that hold a series, for one step.
pub data Fit {
  step: Step,
  // The lowest tick is this many steps from zero.
  first: Integer,
  intervals: Size,
  // Which tick is the level value, if there is one.
  level_row: Size?,
  // The height of the data, in steps.
  data_height: Fraction,
}

// Returns none if the series needs more than `max_intervals` of this step, if a value that has to
// be a tick isn't a multiple of it, or if a fixed end would cut something off.
fn Fit.of(series: Series, step: Step, max_intervals: Int) -> Fit? {
  claim if result is some(fit) { is_held_by(series, fit) and fit.step == step }
  claim if result is some(fit) { has_height_of(fit, series) }
  claim every grid: Grid {
    if rules.is_within(grid, max_intervals) and rules.can_use(series, step.size, grid) {
      result is some(fit) and goes_on(series, fit, grid)
    }
  } by {
    prove every offset: Offset {
      if rules.grants(series, step.size, offset.steps, grid) {
        result is some(fit)
          and offset.steps <= fit.first.value()
          and can_add_below(series, fit, grid, fit.first.value() - offset.steps)
      }
    }
  }

  var first = series.low.in_steps(step.size, :floor)
  var last = series.high.in_steps(step.size, :ceiling)
  proof number.larger_value_has_more(series.low, series.high, first.value(), step.size)

  if series.must_reach is some(value) {
    (below, above) = (value.in_steps(step.size, :floor), value.in_steps(step.size, :ceiling))
    if below.compare(first) < 0 { first = below }
    if above.compare(last) > 0 { last = above }
  }

  var level_at: Integer? = none
  if series.level is some(level) {
    at = try level.in_exact_steps(step.size)
    if at.compare(first) < 0 { first = at }
    if at.compare(last) > 0 { last = at }
    level_at = at
  }

  if series.fixed_min is some(fixed_min) {
    at = try fixed_min.in_exact_steps(step.size)
    if at.compare(first) > 0 { return none }
    first = at
  }

  if series.fixed_max is some(fixed_max) {
    at = try fixed_max.in_exact_steps(step.size)
    if at.compare(last) < 0 { return none }
    last = at
  }

  intervals = try count_up_to(last.sub(first), max_intervals)
  var level_row: Size? = none
  if level_at is some(at) { level_row = try count_up_to(at.sub(first), intervals) }
  Fit {
    step,
    first,
    intervals,
    level_row,
    data_height: series.high.minus(series.low).over(step.size),
  }
}

fn count_up_to(count: Integer, limit: Int) -> Size? {
  n = try count.to_int()
  if n <= limit { Size.of(n) } else { none }
}

// Returns how many of `spare` intervals look best below the data. That's half of them, unless it
// would take an axis across zero for no reason.
pub fn Fit.best_spare_below(self, spare: Size) -> Int {
  claim 0 <= result <= spare

  half = spare / 2
  if not @first.negative {
    if @first.to_int() is some(above_zero) { return min(half, above_zero) }
  } else if @first.add_int(@intervals).to_int() is some(last) and last <= 0 {
    return max(half, spare + last)
  }

  half
}

// Whether there are ticks on both sides of zero, once this is placed on a grid.
pub fn Fit.crosses_zero(self, grid: Grid, spare_below: Size) -> Bool {
  @first.to_int() is some(first) and spare_below - grid.intervals < first < spare_below
}

// A series, and its fits from best to worst. Working these out once leaves only small whole numbers
// to compare for each grid.
pub type Options {
  pub readonly series: Series,
  pub readonly max_intervals: Int,
  pub readonly fits: List<Fit>,
}
  claim every fit in @fits { is_held_by(@series, fit) and has_height_of(fit, @series) }
  claim every fit in @fits { fit.step.is_for(@series) }
  claim is_in_order(@fits, @series) and matches_every_rival(@fits, @series, @max_intervals)
  claim if rules.is_free(@series) and @max_intervals >= 2 {
    any fit in @fits { goes_on(@series, fit, rules.centered()) }
  }

pub fn Options.new(series: Series, max_intervals: Int) -> Options {
  claim result.series == series and result.max_intervals == max_intervals

  tried = steps.worth_trying(series, max_intervals)
  var fits = List<Fit>()
  for at, step in tried {
    invariant every fit in fits {
      every later in at..tried.size { rules.is_as_good(series, fit.step.size, tried[later].size) }
    }

    invariant every done in tried[..at] { has_fit_for(done.size, fits, series, max_intervals) }

    fit = Fit.of(series, step, max_intervals) else continue

    // A fit with the shape of a better one goes on the same grids, so it would never be chosen.
    // Narrow data that's far from zero can have hundreds of those.
    if fits.last() is some(last)
        and (last.intervals, last.level_row) == (fit.intervals, fit.level_row) {
      continue
    }

    fits.push(fit)
  }

  proof fits_match_every_rival(fits, tried, series, max_intervals)
  Options { series, max_intervals, fits }
}

// Which of the fits an axis uses, and how many intervals are added below it.
pub data Placement { fit_index: Size, spare_below: Size }

// Places the best fit that can go on this grid, if any can.
pub fn Options.place(self, grid: Grid) -> Placement? {
  claim if result is some(at) {
    at.fit_index < @fits.size and can_add_below(@series, @fits[at.fit_index], grid, at.spare_below)
  }

  claim result?.fit_index == @best_on(grid)

  for fit_index, fit in @fits {
    if @spare_below(fit, grid) is some(spare_below) { return Placement { fit_index, spare_below } }
  }

  none
}

fn Options.spare_below(self, fit: Fit, grid: Grid) -> Size? {
  claim if result is some(below) { can_add_below(@series, fit, grid, below) }
  claim (result is not none) == goes_on(@series, fit, grid)

  spare = try Size.of(grid.intervals - fit.intervals)

  // Nothing can be added beyond a fixed end.
  least = if @series.fixed_max is none { 0 } else { spare }
  most = if @series.fixed_min is none { spare } else { 0 }

  below = if fit.level_row is some(row) {
    grid.level_row - row
  } else if least < most {
    fit.best_spare_below(spare)
  } else {
    least
  }

  if least <= below <= most { below } else { none }
}

// Multiplies a layout's worth by one fit's share of the height, and halves it for each digit of a
// step that isn't round.
pub fn Options.weigh(self, fit_index: Size, intervals: Size, edit worth: Fraction) {
  proved require fit_index < @fits.size
  spec merit = rules.axis_merit(@series, @fits[fit_index].step.size, intervals)
  claim worth.top.value() == (old worth).top.value() * merit.used
  claim worth.bottom.value() == (old worth).bottom.value() * merit.available

  fit = @fits[fit_index]
  penalty = 1 << fit.step.roughness
  prove penalty == rules.penalty(@series.kind, fit.step.size)

  // A series with one value has a share of 0 on every grid, which would make them all tie.
  if not fit.data_height.is_zero() {
    factor = fit.data_height.divided_by(intervals * penalty)
    prove factor.top.value() == merit.used and factor.bottom.value() == merit.available
    worth = worth.times(factor)
  } else if penalty > 1 {
    worth.bottom = worth.bottom.mul_int(penalty)
  }
}

// Returns the axis's ticks on a grid where it has a place.
pub fn Options.scale(self, grid: Grid) -> Scale {
  proved require @place(grid) is not none
  claim result.ticks.size == grid.intervals + 1 and result.counts_in_steps()
  claim @best_on(grid) is not none and result.step == @step_on(grid)
  claim result.holds(@series.low, @series.high)
  claim result.has_exact_labels(@series.kind) and result.has_whole_ticks(@series.kind)
  claim if @series.must_reach is some(value) { result.holds(value, value) }
  claim if @series.level is some(level) { result.holds(level, level) }
  claim if @series.level is some(level) { result.has_tick(grid.level_row, level) }
  claim if @series.fixed_min is some(end) { result.has_tick(0, end) }
  claim if @series.fixed_max is some(end) { result.has_tick(grid.intervals, end) }

  placement = @place(grid) else panic("the grid was chosen to suit every axis")
  fit = @fits[placement.fit_index]
  step = fit.step.size
  first = fit.first.sub_int(placement.spare_below)
  ticks = multiples(step, first, grid.intervals)

  proof ticks_hold(ticks, fit, placement.spare_below, @series.low, @series.high)
  proof if @series.must_reach is some(value) {
    ticks_hold(ticks, fit, placement.spare_below, value, value)
  }

  proof if @series.level is some(value) {
    ticks_hold(ticks, fit, placement.spare_below, value, value)
  }

  prove every row, tick in ticks { tick.is_whole_in(step) } by {
    prove tick.excess_over(first.value() + row, step) == 0
  }

  share = fit.data_height.divided_by(grid.intervals).to_float() else panic("a share is at most 1")
  Scale { step, ticks, share, labels: @series.kind.labels(step, ticks) }
}

fn multiples(step: Number, first: Integer, intervals: Size) -> List<Number> {
  claim result.size == intervals + 1
  claim every row, tick in result { tick.is_multiple(first.value() + row, step) }

  List.filled_by(intervals + 1, row => {
    Number { units: step.units.mul(first.add_int(row)), places: step.places }
  })
}

// The rest of this file defines the terms that the claims use.

// The ticks are multiples of the step, and rise by one step each.
pub spec fn Scale.counts_in_steps(self) -> Bool {
  opaque
  step = @step.units.value()
  step > 0
    and (every tick in @ticks {
      tick.places == @step.places and tick.units.value() % step == 0
    })
    and every row in 1..@ticks.size {
      @ticks[row].units.value() == @ticks[row - 1].units.value() + step
    }
}

pub spec fn Scale.holds(self, low: Number, high: Number) -> Bool {
  opaque
  @ticks.size > 0 and @ticks[0].is_at_most(low) and high.is_at_most(@ticks[@ticks.size - 1])
}

pub spec fn Scale.has_tick(self, row: Int, value: Number) -> Bool {
  opaque
  0 <= row < @ticks.size and @ticks[row].equals(value)
}

// Each label is its tick, in the largest unit that divides the step. A plain axis has no units.
pub spec fn Scale.has_exact_labels(self, kind: Kind) -> Bool {
  opaque
  unit = rules.unit_of(kind, rules.amount_of(kind, @step))
  @labels.size == @ticks.size
    and (kind is :plain
      or every row, tick in @ticks { rules.is_label(@labels[row], kind, tick, unit) })
}

// No tick is a fraction of a count, a byte, a degree or a nanosecond.
pub spec fn Scale.has_whole_ticks(self, kind: Kind) -> Bool {
  opaque
  every tick in @ticks {
    match kind {
      :plain => true
      :count | :bytes | :degrees => tick.places == 0
      :seconds => tick.places <= 9
    }
  }
}

spec fn is_held_by(series: Series, fit: Fit) -> Bool {
  (step, first, last) = (fit.step.size, fit.first.value(), fit.first.value() + fit.intervals)
  series.low.excess_over(first, step) >= 0
    and series.high.excess_over(last, step) <= 0
    and (if series.fixed_min is some(end) { end.excess_over(first, step) == 0 })
    and (if series.fixed_max is some(end) { end.excess_over(last, step) == 0 })
    and (if series.must_reach is some(value) { value.is_between(first, last, step) })
    and (fit.level_row is none) == (series.level is none)
    and if series.level is some(level) {
      fit.level_row is some(row)
        and row <= fit.intervals
        and level.excess_over(first + row, step) == 0
    }
}

spec fn has_height_of(fit: Fit, series: Series) -> Bool {
  opaque
  (step, height) = (fit.step.size, fit.data_height)
  height.top.value() == series.high.gap_above(series.low) * step.denominator()
    and height.bottom.value()
      == step.units.value() * (series.high.denominator() * series.low.denominator())
}

spec fn can_add_below(series: Series, fit: Fit, grid: Grid, below: Int) -> Bool {
  below + fit.intervals <= grid.intervals
    and (if series.fixed_min is not none { below == 0 })
    and (if series.fixed_max is not none { below + fit.intervals == grid.intervals })
    and if fit.level_row is some(row) { below + row == grid.level_row }
}

spec fn goes_on(series: Series, fit: Fit, grid: Grid) -> Bool {
  any below in 0..=grid.intervals { can_add_below(series, fit, grid, below) }
}

// The position of the first fit that can go on a grid.
pub spec fn Options.best_on(self, grid: Grid) -> Int? {
  @fits.find_where(fit => goes_on(@series, fit, grid))
}

pub spec fn Options.step_on(self, grid: Grid) -> Number {
  require @best_on(grid) is not none
  claim result.units.value() > 0
    and rules.is_step(@series.kind, result)
    and rules.is_allowed(@series, result)

  @fits[@best_on(grid) else never].step.size
}

spec fn is_in_order(fits: [Fit], series: Series) -> Bool {
  every later in 0..fits.size {
    every earlier in 0..later {
      rules.is_as_good(series, fits[earlier].step.size, fits[later].step.size)
    }
  }
}

spec fn matches_every_rival(fits: [Fit], series: Series, max_intervals: Int) -> Bool {
  every rival: Rival {
    if rival.suits(series) and rival.grid.intervals <= max_intervals {
      any fit in fits {
        goes_on(series, fit, rival.grid) and rules.serves_as_well(series, fit.step.size, rival.step)
      }
    }
  }
}
