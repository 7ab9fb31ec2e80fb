// Finds the grid that suits all the axes best.
import ./fitting { Grid, Options }
import ./number { Fraction }

// What decides between two grids, with what matters most first.
data Score {
  // How far the steps are from round, added up.
  roughness: Int,
  // The axes' shares of the height, added up. It's exact, so that a tie is always seen as one.
  height_used: Fraction,
  // The digits in all the steps, by which 5 is better than 2.5.
  digit_count: Int,
  intervals: Size,
  // How many intervals the axes are moved from where they'd look best, to meet the level gridline.
  shift: Int,
}

fn Score.beats(self, other: Score) -> Bool {
  if @roughness != other.roughness { return @roughness < other.roughness }
  by_height = @height_used.compare(other.height_used)
  if by_height != 0 { return by_height > 0 }
  (@digit_count, -@intervals, @shift) < (other.digit_count, -other.intervals, other.shift)
}

fn suits_all(axes: [Options], grid: Grid) -> Bool {
  axes.all(options => options.place(grid) is not none)
}

fn score(axes: [Options], grid: Grid) -> Score {
  var data_height = Fraction.whole(0), roughness = 0, digit_count = 0, shift = 0
  for options in axes {
    placement = options.place(grid) else panic("only a grid that suits every axis is scored")
    fit = options.fits[placement.fit_index]
    data_height = data_height.plus(fit.data_height)
    roughness += fit.step.roughness
    digit_count += fit.step.digit_count
    shift += (placement.spare_below - fit.best_spare_below(grid.intervals - fit.intervals)).abs()
  }

  height_used = data_height.divided_by(grid.intervals)
  Score { roughness, height_used, digit_count, intervals: grid.intervals, shift }
}

// The highest gridline that's worth trying for level values.
fn top_row(axes: [Options], intervals: Size) -> Size {
  if axes.any(options => options.series.level is not none) { intervals } else { 0 }
}

// Whether `best_grid` would find a grid. This is quicker, since it scores none.
pub fn has_grid(axes: [Options], max_intervals: Int) -> Bool {
  for intervals in 1..=max_intervals {
    for level_row in 0..=top_row(axes, intervals) {
      if suits_all(axes, Grid { intervals, level_row }) { return true }
    }
  }

  false
}

// Tries every grid. Once the grid is given, the axes don't affect each other, so each can take its
// own best fit.
pub fn best_grid(axes: [Options], max_intervals: Int) -> Grid? {
  claim if result is some(grid) {
    1 <= grid.intervals <= max_intervals and suits_all(axes, grid)
  }

  var best: (Grid, Score)? = none
  for intervals in 1..=max_intervals {
    for level_row in 0..=top_row(axes, intervals) {
      grid = Grid { intervals, level_row }
      if not suits_all(axes, grid) { continue }
      next = score(axes, grid)
      if best is some((_, so_far)) and not next.beats(so_far) { continue }
      best = (grid, next)
    }
  }

  best.map(((grid, _)) => grid)
}
