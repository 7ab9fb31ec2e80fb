// Shows that a layout which has enough ticks is still chosen when they're asked for.
part of gridlines

// Whether these are the axes' scales on the grid that wins the search.
spec fn have_won(scales: [Scale], tick_count: Int, axes: [Series], room: Room) -> Bool {
  opaque
  any win: Win { is_win(win, scales, tick_count, axes, room) }
}

spec data Win { options: List<Options>, grid: Grid }

spec fn is_win(win: Win, scales: [Scale], tick_count: Int, axes: [Series], room: Room) -> Bool {
  search.are_options_for(win.options, axes, room)
    and search.wins(win.options, win.grid, room)
    and tick_count == win.grid.intervals + 1
    and scales.size == axes.size
    and every index, each in win.options {
      Options(axes[index], room.max_intervals) returns _
        and identical(each, Options(axes[index], room.max_intervals))
        and each.best_on(win.grid) is not none
        and each.scale(win.grid) returns _
        and identical(scales[index], each.scale(win.grid))
    }
}

proof fn same_room(plot: Plot, raised: Plot, axes: [Axis]) {
  require identical(raised, Plot { ..plot, min_ticks: raised.min_ticks }),
    raised.min_ticks >= plot.min_ticks
  claim if request.room(plot, axes) returns room and request.room(raised, axes) returns narrower {
    narrower.is_part_of(room)
  }
}

proof fn winner_is_possible(
  scales: [Scale],
  tick_count: Int,
  axes: [Series],
  room: Room,
  narrower: Room,
) {
  require have_won(scales, tick_count, axes, room),
    narrower.is_part_of(room),
    tick_count > narrower.min_intervals
  claim rules.is_possible(axes, narrower)

  prove every win: Win {
    if is_win(win, scales, tick_count, axes, room) { rules.is_possible(axes, narrower) }
  } by {
    // The winner has enough intervals, so the narrower search weighs it too.
    prove search.is_candidate(win.options, win.grid, narrower)
    search.candidates_are_enough(win.options, axes, narrower)
  }
}

proof fn scales_stay(before: Layout, after: Layout, axes: [Series], room: Room, narrower: Room) {
  require narrower.is_part_of(room), before.tick_count > narrower.min_intervals
  require have_won(before.scales, before.tick_count, axes, room),
    have_won(after.scales, after.tick_count, axes, narrower)
  claim identical(after.scales, before.scales)

  prove every win: Win {
    every next: Win {
      if is_win(win, before.scales, before.tick_count, axes, room)
          and is_win(next, after.scales, after.tick_count, axes, narrower) {
        identical(after.scales, before.scales)
      }
    }
  } by {
    prove identical(next.options, win.options)
    search.winner_stays(win.options, win.grid, room, next.grid, narrower)
  }
}
