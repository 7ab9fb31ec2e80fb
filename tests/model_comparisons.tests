// Compares the package's answers with the model's.
import decimal
import gridlines { Layout, Limit }
import random
import ./drawn_plots {
  awkward_wish, distant_wishes, likely_wish, mixed_wishes, one_sided_wish, to_axis, to_plot,
  whole_wish,
}
import ./model {
  Room, Ticks, Wish, allowed_steps, best_merit, freed, is_granted, levels_to_blame, lone_step,
  merit, prevented,
}

// The named ends are enough to explain why there's no layout, and each of them is needed.
fn expect_to_blame(limits: [Limit], wishes: [Wish], room: Room) {
  expect best_merit(wishes, room) is none
  free = wishes.map(wish => Wish { ..wish, min: none, max: none })
  if best_merit(free, room) is none {
    expect limits == [Limit.height] + levels_to_blame(free, room)
    return
  }

  expect best_merit(freed(wishes, limits), room) is not none
  for kept in limits {
    expect best_merit(freed(wishes, limits.filter(other => other != kept)), room) is none
  }

  // Of ends that clash, the later is named, so freeing those after it wouldn't let it stay.
  var ends = List<Limit>()
  for index in 0..wishes.size { ends.extend([:fixed_min(index), :fixed_max(index)]) }
  expect limits == ends.filter(end => limits.has(end))
  for at, end in ends {
    if limits.find(end) is some(named) {
      expect best_merit(freed(wishes, limits[..named] + ends[at + 1..]), room) is none
    }
  }
}

fn expect_best(chosen: Layout, wishes: [Wish], room: Room, exponent: Int) {
  intervals = chosen.tick_count - 1
  row = if chosen.level is :on_gridline(at) { at } else { 0 }
  expect 1 <= intervals <= room.max_intervals
    and row <= intervals
    and chosen.scales.size == wishes.size
  expect intervals >= room.min_intervals

  var axes = List<Ticks>()
  for index, wish in wishes {
    (scale, gauge) = (chosen.scales[index], wish.gauge)

    // An axis that holds nothing but zero has a step of 1, whatever the exponent.
    shift = if gauge is not :plain or wish.values().all(value => value == 0) {
      0
    } else {
      -exponent
    }

    step = decimal.read("{scale.step}e{shift}", gauge.places)
      else panic("a step has at most three digits")
    ticks = scale.ticks.map(
      tick => decimal.read("{tick}e{shift}", gauge.places) else panic("a tick is a multiple")
    )

    expect allowed_steps(wish, room).has(step)
    if lone_step(wish, room) is some(lone) { expect step == lone }
    expect ticks == List.filled_by(intervals + 1, at => ticks[0] + at * step)
    expect is_granted(wish, ticks[0], step, intervals, row)
    expect scale.share == F64(wish.high() - wish.low()) / F64(step * intervals)
    (unit, name) = gauge.unit_for(step)
    expect scale.labels
      == if gauge is :plain {
        scale.ticks.map(tick => "{tick}")
      } else {
        ticks.map(tick => if tick == 0 { "0" } else { "{tick / unit}{name}" })
      }

    axes.push(Ticks { bottom: ticks[0], step })
  }

  best = best_merit(wishes, room) else panic("the model found no layout")
  expect merit(wishes, axes, intervals, row) == best
}

type Outcome = leveled | unleveled | prevented | refused

fn compare(wishes: [Wish], room: Room, exponent: Int = 0) -> Outcome {
  without_levels = wishes.map(wish => Wish { ..wish, level: none })
  plot = to_plot(room)
  axes = wishes.map(wish => to_axis(wish, exponent))
  if wishes.find_where(wish => wish.has_fraction_as_tick()) is some(index) {
    expect gridlines.layout(plot, axes) fails :not_whole(index)
    return :refused
  }

  chosen = gridlines.layout(plot, axes) catch problem {
    :no_layout(limits) = problem else panic("good input was refused: {problem}")
    expect_to_blame(limits, without_levels, room)
    return :refused
  }

  if chosen.level is :prevented_by(limits) {
    expect_to_blame(limits, wishes, room)
    reaching = prevented(wishes, room)
    expect_best(chosen, reaching, room, exponent)
    return :prevented
  }

  expect_best(chosen, wishes, room, exponent)
  expect (chosen.level is :not_requested) == (wishes == without_levels)
  if wishes == without_levels { :unleveled } else { :leveled }
}

type Intervals = Int where 0 <= it <= 12
type Exponent = Int where -300 <= it <= 300

test "any two axes agree with the model" (
  a: Wish,
  b: Wish,
  max_intervals: Intervals,
  exponent: Exponent,
) {
  room = Room { max_intervals }

  // A caller has no way to ask for a `reach`.
  _ = compare([a, b].map(wish => Wish { ..wish, reach: none, gauge: :plain }), room, exponent)
  _ = compare([a, b].map(wish => Wish { ..wish, reach: none }), room, exponent)
}

test "likely plots of up to four axes agree with the model" {
  var rng = random.new(u64(each(0..4))), seen = Map<Outcome, Int>()
  for _ in 0..250 {
    var wishes = List<Wish>()
    for _ in 0..=rng.below(4) { wishes.push(likely_wish(edit rng)) }
    seen.increment(compare(wishes, Room { max_intervals: 1 + rng.below(12) }, rng.below(7) - 3))
  }

  for outcome in Outcome.all { expect (seen.get(outcome) else 0) >= 10 }
}

test "no equally good layout takes fewer axes across zero" (seed: u64, max_intervals: Intervals) {
  var rng = random.new(seed), wishes = List<Wish>()
  for _ in 0..=rng.below(3) {
    sign = if rng.below(2) == 0 { 1 } else { -1 }
    wishes.push(one_sided_wish(edit rng, sign))
  }

  _ = compare(wishes, Room { max_intervals })
}

test "tall plots agree with the model" {
  set_time_limit(120s)
  max_intervals = each(16, 25, 40, 64, 99, 130)
  var rng = random.new(u64(max_intervals))

  // The model's time grows with the cube of the room, so a taller plot is drawn less often.
  for _ in 0..(40_000 / (max_intervals * max_intervals)) {
    var wishes = List<Wish>()
    for _ in 0..2 + rng.below(3) { wishes.push(whole_wish(edit rng)) }
    _ = compare(wishes, Room { max_intervals })
  }
}

test "tall plots with fixed ends agree with the model" {
  set_time_limit(120s)
  max_intervals = each(15, 22, 33)
  var rng = random.new(u64(max_intervals)), seen = Set<Outcome>()
  for _ in 0..20 {
    var wishes = List<Wish>()
    for _ in 0..2 + rng.below(2) { wishes.push(awkward_wish(edit rng)) }
    seen.add(compare(wishes, Room { max_intervals }))
  }

  expect seen == Set.of([Outcome.leveled, :prevented, :refused])
}

test "plots whose level values are hard to reach agree with the model" {
  set_time_limit(120s)
  var rng = random.new(u64(each(8..12))), seen = Map<Outcome, Int>()
  for _ in 0..150 {
    (wishes, max_intervals) = (distant_wishes(edit rng), 1 + rng.below(12))
    min_intervals = rng.below(max_intervals + 2) - 1
    seen.increment(compare(wishes, Room { max_intervals, min_intervals }))
  }

  expect (seen.get(:prevented) else 0) >= 50
}

test "plots that mix kinds agree with the model" {
  set_time_limit(120s)
  var rng = random.new(u64(each(0..4))), seen = Map<Outcome, Int>()
  for _ in 0..200 {
    wishes = mixed_wishes(edit rng)
    most = if rng.below(10) == 0 { 33 } else { 16 }
    seen.increment(compare(wishes, Room { max_intervals: 1 + rng.below(most) }))
  }

  for outcome in Outcome.all { expect (seen.get(outcome) else 0) >= 10 }
}

test "plots that ask for a minimum number of ticks agree with the model" {
  set_time_limit(120s)
  var rng = random.new(u64(each(4..8))), seen = Map<Outcome, Int>()
  for _ in 0..250 {
    var wishes = mixed_wishes(edit rng)
    if rng.below(3) == 0 { wishes = wishes.map(wish => Wish { ..wish, gauge: :plain }) }

    // The minimum goes up to one more than there's room for.
    max_intervals = 1 + rng.below(16)
    min_intervals = rng.below(max_intervals + 2)
    seen.increment(compare(wishes, Room { max_intervals, min_intervals }))
  }

  for outcome in Outcome.all { expect (seen.get(outcome) else 0) >= 10 }
}
