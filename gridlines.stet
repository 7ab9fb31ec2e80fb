// Chooses ranges for several value axes on one plot together, so that their round ticks land on
// common gridlines and their zeros line up.

pub module

import ./fitting { Options }
import ./number
import ./request
import ./search

pub type Axis = request.Axis
pub type Plot = request.Plot
pub type Limit = request.Limit
pub type Problem = request.Problem
pub type Number = number.Number
pub type Scale = fitting.Scale

// The ticks for a whole plot.
pub data Layout {
  // How many gridlines there are, evenly spaced from the bottom of the plot to its top.
  tick_count: Size,
  // One for each axis, in the order that they were given.
  scales: List<Scale>,
}

// Chooses the ticks of all the axes together, wasting as little of the plot's height as it can.
export fn layout(plot: Plot, axes: [Axis]) -> Layout fails Problem {
  request.check(plot, axes)
  room = request.room(plot, axes)
  options = axes.map(axis => Options(axis, room.max_intervals))
  grid = search.best_grid(options, room.max_intervals) else fail :no_layout(room.limits)
  Layout { tick_count: grid.intervals + 1, scales: options.map(each => each.scale(grid)) }
}
