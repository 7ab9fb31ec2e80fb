// Finds the grid that suits all the axes best.
import ./fitting { Grid, Options }
import ./number { Fraction, Number }
import ./request { Room }
import ./rules { Merit }
import ./series { Series }

part proofs/search

// Works out what each axis could do in this room, for the searches below.
pub fn options_for(axes: [Series], room: Room) -> List<Options> {
  claim are_options_for(result, axes, room) and series_of(result) == axes
  claim rules.is_possible(axes, room) == any grid: Grid { is_candidate(result, grid, room) }

  options = axes.map(axis => Options(axis, room.max_intervals))
  proof candidates_are_enough(options, axes, room)
  options
}

// What decides between two grids, with what matters most first.
data Score {
  // The series' shares of the height, multiplied, and halved `roughness` times. It's exact, so that
  // a tie is always seen as one.
  worth: Fraction,
  // The digits in all the steps that aren't round.
  roughness: Int,
  // How many axes have ticks on both sides of zero. What follows is only a matter of looks, and
  // isn't worth a negative tick on an axis of rainfall.
  crossings: Int,
  // The digits in all the steps, by which 5 is better than 2.5.
  digit_count: Int,
  intervals: Size,
  // How many intervals the axes are moved from where they'd look best, to meet the level gridline.
  shift: Int,
}

fn Score.beats(self, other: Score) -> Bool {
  claim if result { @merit().is_as_good(other.merit()) } else { other.merit().is_as_good(@merit()) }
  claim result == @outranks(other)

  by_worth = @worth.compare(other.worth)
  if by_worth != 0 { return by_worth > 0 }
  (@roughness, @crossings, @digit_count, -@intervals, @shift)
    < (other.roughness, other.crossings, other.digit_count, -other.intervals, other.shift)
}

fn suits_all(options: [Options], grid: Grid) -> Bool {
  claim result == all_go_on(options, grid)

  options.all(each => each.place(grid) is not none)
}

fn score(options: [Options], grid: Grid) -> Score {
  proved require all_go_on(options, grid)
  claim result.merit() == merit_on(options, grid)

  spec (axes, chosen) = (series_of(options), steps_on(options, grid))
  var worth = Fraction.whole(1), roughness = 0, crossings = 0, digit_count = 0, shift = 0
  for at, each in options {
    invariant rules.merit(axes[..at], chosen[..at], grid.intervals)
      == Merit { roughness, used: worth.top.value(), available: worth.bottom.value() }

    placement = each.place(grid) else panic("only a grid that suits every axis is scored")
    fit = each.fits[placement.fit_index]
    prove fit.step.size == chosen[at]

    each.weigh(placement.fit_index, grid.intervals, edit worth)
    roughness += fit.step.roughness
    if fit.crosses_zero(grid, placement.spare_below) { crossings += 1 }
    digit_count += fit.step.digit_count
    shift += (placement.spare_below - fit.best_spare_below(grid.intervals - fit.intervals)).abs()
  }

  Score { worth, roughness, crossings, digit_count, intervals: grid.intervals, shift }
}

// The highest gridline that's worth trying for level values.
fn top_row(options: [Options], intervals: Size) -> Size {
  claim result == if has_level(options) { intervals } else { 0 }

  if options.any(each => each.series.level is not none) { intervals } else { 0 }
}

// Whether `best_grid` would find a grid. This is quicker, since it scores none.
pub fn has_grid(options: [Options], room: Room) -> Bool {
  claim result == any grid: Grid { is_candidate(options, grid, room) }

  // The axis that ruled out one grid usually rules out the next, so it's asked first.
  var refuser = 0
  for intervals in room.min_intervals..=room.max_intervals {
    for level_row in 0..=top_row(options, intervals) {
      invariant every grid: Grid {
        if is_candidate(options, grid, room) { not comes_before(grid, intervals, level_row) }
      }

      grid = Grid { intervals, level_row }
      if options.get(refuser) is some(each) and each.place(grid) is none { continue }
      refuser = options.find_where(each => each.place(grid) is none) else return true
    }
  }

  false
}

// For axes with no level values, returns the grid with the most intervals that suits them all.
pub fn finest_grid(options: [Options], room: Room) -> Grid? {
  proved require not has_level(options)
  claim if result is some(grid) { is_candidate(options, grid, room) }
  claim every other: Grid {
    if is_candidate(options, other, room) {
      result is some(grid) and other.intervals <= grid.intervals
    }
  }

  for intervals in reverse room.min_intervals..room.max_intervals + 1 {
    if suits_all(options, Grid { intervals }) { return Grid { intervals } }
  }

  none
}

// Tries every grid with enough intervals. Once the grid is given, the axes don't affect each other,
// so each can take its own best fit.
pub fn best_grid(options: [Options], room: Room) -> Grid? {
  claim if result is some(grid) {
    room.min_intervals <= grid.intervals <= room.max_intervals and suits_all(options, grid)
  }

  claim if result is some(grid) { is_candidate(options, grid, room) }
  claim every other: Grid {
    if is_candidate(options, other, room) {
      result is some(grid) and merit_on(options, grid).is_as_good(merit_on(options, other))
    }
  }

  // The tie-breaks leave no choice.
  claim if result is some(grid) { wins(options, grid, room) }

  var best: (Grid, Score)? = none
  for intervals in room.min_intervals..=room.max_intervals {
    for level_row in 0..=top_row(options, intervals) {
      invariant leads(best.map(((grid, _)) => grid), options, room, intervals, level_row)
      invariant if best is some((grid, so_far)) {
        all_go_on(options, grid) and so_far.merit() == merit_on(options, grid)
      }

      invariant if best is some((grid, so_far)) {
        has_score(options, grid, so_far) and wins_so_far(options, grid, room, intervals, level_row)
      }

      grid = Grid { intervals, level_row }
      if not suits_all(options, grid) { continue }
      next = score(options, grid)
      if best is some((_, so_far)) and not next.beats(so_far) { continue }
      proof has_positive_merit(options, grid)
      proof if best is some((leader, so_far)) { outranking(options, grid, next, leader, so_far) }
      best = (grid, next)
    }
  }

  best.map(((grid, _)) => grid)
}

// The rest of this file defines the terms that the claims use.

pub spec fn all_go_on(options: [Options], grid: Grid) -> Bool {
  every each in options { each.best_on(grid) is not none }
}

pub spec fn has_level(options: [Options]) -> Bool {
  any each in options { each.series.level is not none }
}

// Whether a grid is one that the search has to weigh.
pub spec fn is_candidate(options: [Options], grid: Grid, room: Room) -> Bool {
  rules.is_wanted(grid, room)
    and (grid.level_row == 0 or has_level(options))
    and all_go_on(options, grid)
}

pub spec fn series_of(options: [Options]) -> [Series] { options.map(each => each.series) }

pub spec fn steps_on(options: [Options], grid: Grid) -> [Number] {
  require all_go_on(options, grid)

  options.map(each => each.step_on(grid))
}

pub spec fn merit_on(options: [Options], grid: Grid) -> Merit {
  require all_go_on(options, grid)

  rules.merit(series_of(options), steps_on(options, grid), grid.intervals)
}

spec fn Score.merit(self) -> Merit {
  Merit { roughness: @roughness, used: @worth.top.value(), available: @worth.bottom.value() }
}

pub spec fn are_options_for(options: [Options], axes: [Series], room: Room) -> Bool {
  options.size == axes.size and every index, each in options {
    each.series == axes[index] and each.max_intervals == room.max_intervals
  }
}
