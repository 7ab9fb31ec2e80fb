import ./request { Axis }
import ./samples { spanning }

fn ticks_on(grid: Grid, axis: Axis) -> Text {
  Options(Series.of(axis), 20).scale(grid).ticks.map(tick => "{tick}").join(" ")
}

test "an axis takes the smallest step that holds its data" {
  axis = spanning(3.0, 97.0)
  expect ticks_on(Grid { intervals: 4 }, axis) == "0 25 50 75 100"
  expect ticks_on(Grid { intervals: 5 }, axis) == "0 20 40 60 80 100"
  expect Options(Series.of(axis), 20).scale(Grid { intervals: 5 }).share == 0.94
}

test "ticks are exact, and all have the step's places" {
  expect ticks_on(Grid { intervals: 3 }, spanning(0.0, 0.3)) == "0.0 0.1 0.2 0.3"
  expect ticks_on(Grid { intervals: 3 }, spanning(-2.5, 5.0)) == "-2.5 0.0 2.5 5.0"
}

test "spare intervals are shared out, but don't take an axis across zero" {
  grid = Grid { intervals: 8 }
  expect ticks_on(grid, spanning(50.0, 54.5)) == "49 50 51 52 53 54 55 56 57"
  expect ticks_on(grid, spanning(0.0, 4.5)) == "0 1 2 3 4 5 6 7 8"
  expect ticks_on(grid, spanning(-4.5, 0.0)) == "-8 -7 -6 -5 -4 -3 -2 -1 0"
}

test "one interval holds data around a round number, but not around zero" {
  grid = Grid { intervals: 1 }
  expect ticks_on(grid, spanning(999.9, 1000.1)) == "0 2000"
  expect Options(Series.of(spanning(-1.0, 1.0)), 20).place(grid) is none
}

test "of the steps that are larger than the data, only the best is kept beside a fixed end" {
  axis = Axis { ..spanning(86_399.0, 86_400.0), fixed_max: 86_400.0, kind: :seconds }
  expect Options(Series.of(axis), 1).fits.map(fit => fit.step.size.text()) == ["1"]
}
