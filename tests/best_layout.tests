// Which of the possible layouts is chosen.
import gridlines { Axis, Plot, layout }
import ../samples {
  level_at, ranges, room_for, shares, spanning, tall, ticks, usual_plot, with_zero,
}

// The product of the shares.

test "a winter's rain isn't flattened to make room for its temperature" {
  chosen = layout(usual_plot, [with_zero(12.0, 58.0), with_zero(-28.5, 1.2)])
  expect ranges(chosen) == ["-60 to 60 by 10", "-30 to 30 by 5"]
  expect chosen.tick_count == 13 and chosen.level == :on_gridline(6)
}

test "series on opposite sides of zero get half of the height each" {
  chosen = layout(Plot { height: 240.0 }, [with_zero(0.0, 100.0), with_zero(-40.0, 0.0)])
  expect ranges(chosen) == ["-100 to 100 by 50", "-40 to 40 by 20"]
  expect chosen.tick_count == 5 and chosen.level == :on_gridline(2)
  expect shares(chosen) == [0.5, 0.5]
}

test "two series above zero don't flatten one below it" {
  axes = [with_zero(0.0, 940.0), with_zero(0.0, 57.0), with_zero(-37.0, -4.0)]
  chosen = layout(Plot { height: 300.0 }, axes)
  expect ranges(chosen) == ["-800 to 1200 by 200", "-40 to 60 by 10", "-40 to 60 by 10"]
  expect chosen.tick_count == 11 and chosen.level == :on_gridline(4)
  expect shares(chosen) == [0.47, 0.57, 0.33]
}

test "no series pays for one that's small on any axis" {
  chosen = layout(Plot { height: 300.0 }, [with_zero(0.0, 70.0), with_zero(981.0, 1027.0)])
  expect ranges(chosen) == ["0 to 70 by 10", "0 to 1400 by 200"]
  expect chosen.tick_count == 8
}

test "the product of shares also chooses a layout without level values" {
  axes = [spanning(0.0, 25.0), spanning(0.0, 324.0)]
  chosen = layout(Plot { height: 240.0 }, axes)
  expect ranges(chosen) == ["0 to 35 by 5", "0 to 350 by 50"]
  expect chosen.tick_count == 8
}

test "the product of shares also chooses a layout whose level values are prevented" {
  axes = [with_zero(0.0, 25.0), level_at(0.001, 0.0, 324.0)]
  chosen = layout(Plot { height: 240.0 }, axes)
  expect chosen.level == :prevented_by([:height, :level(1)])
  expect ranges(chosen) == ["0 to 35 by 5", "0 to 350 by 50"]
}

test "a product of shares that's too small for a float still chooses the layout" {
  // Each share is under 1e-15, and is largest with 11 intervals. A tie would go to more ticks.
  slivers = List.filled(30, with_zero(1e15, 1e15 + 1.0))
  expect layout(room_for(16), slivers).tick_count == 12
}

test "room for hundreds of ticks allows a step that's finer than a hundredth of the data" {
  axis = Axis { low: 0.0, high: 100.5, label_height: 12.0 }
  expect ranges(layout(Plot { height: 20000.0, max_ticks: 1000 }, [axis]))
    == ["0.0 to 100.5 by 0.5"]
}

test "a lone series gets the whole height if that takes every interval there's room for" {
  // Neither 2 nor 5 divides these, so no larger round step ends on the data.
  intervals = each(9, 11, 99, 101, 999)
  step = each(0.5, 1.0, 2.0, 2.5)
  chosen = layout(tall(intervals), [spanning(0.0, F64(intervals) * step)])
  expect shares(chosen) == [1.0] and chosen.tick_count == intervals + 1
}

// Steps that aren't round.

test "an axis that needs no tick but 0 has a round step, whatever that wastes" {
  plot = Plot { height: 400.0, max_ticks: 2 }
  expect ticks(layout(plot, [spanning(999.0, 1001.0)])) == ["0 2000"]
}

test "a round step is used where another would waste only a little less" {
  axis = level_at(60.0, 0.0, 118.0)
  expect ticks(layout(room_for(8), [axis])) == ["0 20 40 60 80 100 120"]
  low = level_at(60.0, 30.0, 90.0)
  expect ticks(layout(room_for(4), [low])) == ["20 40 60 80 100"]
}

test "a round step on one axis doesn't flatten the other's series" {
  cold = layout(usual_plot, [level_at(32.0, 32.0, 61.0), with_zero(-31.0, 1.0)])
  expect ranges(cold) == ["4 to 64 by 4", "-35 to 40 by 5"]
  expect cold.tick_count == 16 and cold.level == :on_gridline(7)

  wet = layout(usual_plot, [level_at(32.0, 2.0, 25.0), with_zero(0.0, 120.0)])
  expect ranges(wet) == ["0 to 56 by 4", "-160 to 120 by 20"]
  expect wet.tick_count == 15 and wet.level == :on_gridline(8)
}

test "a step of 4 loses to a round one if it wouldn't double the product of shares" {
  chosen = layout(Plot { height: 200.0 }, [level_at(32.0, 32.0, 46.0), with_zero(-15.0, 35.0)])
  expect ranges(chosen) == ["30 to 46 by 2", "-20 to 140 by 20"]
  expect chosen.tick_count == 9 and chosen.level == :on_gridline(1)
}

// Ties, in the order that they're broken.

test "a tie in worth goes first to the rounder steps" {
  // 16 to 44 by 4, with -20 to 15 by 5, has just twice the product, and is better centered.
  axes = [level_at(32.0, 20.0, 26.0), with_zero(-20.0, 15.0)]
  expect ranges(layout(room_for(7), axes)) == ["20 to 34 by 2", "-120 to 20 by 20"]
}

test "an axis isn't taken across zero to center another" {
  index = level_at(100.0, 41.0, 100.0)
  expect ranges(layout(room_for(16), [spanning(0.0, 80.0), index, with_zero(-34.0, 0.0)]))
    == ["0 to 80 by 10", "20 to 100 by 10", "-40 to 0 by 5"]
}

test "steps of 5 and 5 tie with 2.5 and 10, and win by having fewer digits" {
  chosen = layout(Plot { height: 192.0 }, [with_zero(0.0, 12.0), with_zero(-20.0, 7.0)])
  expect ranges(chosen) == ["-20 to 15 by 5", "-20 to 15 by 5"]
  expect chosen.level == :on_gridline(4)
}

test "a tie goes to more ticks on a tall plot too" {
  expect ranges(layout(tall(1500), [spanning(0.0, 1000.0)])) == ["0 to 1000 by 2"]
}

test "the last tie-breaks are the data nearest the middle, and then the lowest level gridline" {
  plot = Plot { height: 400.0, min_ticks: 4, max_ticks: 4 }
  nearer = layout(plot, [level_at(50.0, 50.0, 60.0), level_at(60.0, 50.0, 60.0)])
  expect ranges(nearer) == ["30 to 60 by 10", "50 to 65 by 5"] and nearer.level == :on_gridline(2)

  lower = layout(plot, [5.0, 6.0].map(level => level_at(level, 5.0, 6.0, :count)))
  expect ranges(lower) == ["4 to 7 by 1", "5 to 8 by 1"] and lower.level == :on_gridline(1)
}

// Where spare intervals go.

test "spare intervals go on the side of zero that has the data" {
  // It takes three of these to outweigh the last axis, which would rather have 3 or 6 intervals.
  sevens = List.filled(3, spanning(0.0, 7.0))
  expect ticks(layout(room_for(7), sevens + [with_zero(0.0, 5.9)]))[3] == "0 1 2 3 4 5 6 7"
  expect ticks(layout(room_for(7), sevens + [with_zero(-5.9, 0.0)]))[3] == "-7 -6 -5 -4 -3 -2 -1 0"
}

test "spare intervals are split around the data and a level value that's prevented" {
  plot = Plot { height: 400.0, min_ticks: 17 }
  shut_out = Axis { ..with_zero(41.0, 43.0), fixed_min: 40.0 }
  chosen = layout(plot, [shut_out, level_at(109.0, 100.0, 101.0)])
  expect chosen.level == :prevented_by([:fixed_min(0)])
  expect ranges(chosen) == ["40.0 to 43.2 by 0.2", "97 to 113 by 1"]
  expect ranges(layout(plot, [shut_out, spanning(100.0, 101.0)]))[1] == "99.7 to 101.3 by 0.1"
}
