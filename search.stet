// Finds the grid that suits all the axes best.
import ./fitting { Grid, Options }
import ./number { Fraction }

// What decides between two grids, with what matters most first.
data Score {
  // How far the steps are from round, added up.
  roughness: Int,
  // The series' shares of the height, multiplied, so that halving any one of them is as bad as
  // halving another. It's exact, so that a tie is always seen as one.
  share_product: Fraction,
  // The digits in all the steps, by which 5 is better than 2.5.
  digit_count: Int,
  intervals: Size,
  // How many intervals the axes are moved from where they'd look best, to meet the level gridline.
  shift: Int,
}

fn Score.beats(self, other: Score) -> Bool {
  if @roughness != other.roughness { return @roughness < other.roughness }
  by_shares = @share_product.compare(other.share_product)
  if by_shares != 0 { return by_shares > 0 }
  (@digit_count, -@intervals, @shift) < (other.digit_count, -other.intervals, other.shift)
}

fn suits_all(axes: [Options], grid: Grid) -> Bool {
  axes.all(options => options.place(grid) is not none)
}

fn score(axes: [Options], grid: Grid) -> Score {
  var share_product = Fraction.whole(1), roughness = 0, digit_count = 0, shift = 0
  for options in axes {
    placement = options.place(grid) else panic("only a grid that suits every axis is scored")
    fit = options.fits[placement.fit_index]

    // A series with one value has a share of 0 on every grid, which would make them all tie.
    if not fit.data_height.is_zero() {
      share_product = share_product.times(fit.data_height.divided_by(grid.intervals))
    }

    roughness += fit.step.roughness
    digit_count += fit.step.digit_count
    shift += (placement.spare_below - fit.best_spare_below(grid.intervals - fit.intervals)).abs()
  }

  Score { roughness, share_product, digit_count, intervals: grid.intervals, shift }
}

// The highest gridline that's worth trying for level values.
fn top_row(axes: [Options], intervals: Size) -> Size {
  if axes.any(options => options.series.level is not none) { intervals } else { 0 }
}

// Whether `best_grid` would find a grid. This is quicker, since it scores none.
pub fn has_grid(axes: [Options], max_intervals: Int) -> Bool {
  for intervals in 1..=max_intervals {
    for level_row in 0..=top_row(axes, intervals) {
      if suits_all(axes, Grid { intervals, level_row }) { return true }
    }
  }

  false
}

// Tries every grid. Once the grid is given, the axes don't affect each other, so each can take its
// own best fit.
pub fn best_grid(axes: [Options], max_intervals: Int) -> Grid? {
  claim if result is some(grid) {
    1 <= grid.intervals <= max_intervals and suits_all(axes, grid)
  }

  var best: (Grid, Score)? = none
  for intervals in 1..=max_intervals {
    for level_row in 0..=top_row(axes, intervals) {
      grid = Grid { intervals, level_row }
      if not suits_all(axes, grid) { continue }
      next = score(axes, grid)
      if best is some((_, so_far)) and not next.beats(so_far) { continue }
      best = (grid, next)
    }
  }

  best.map(((grid, _)) => grid)
}
