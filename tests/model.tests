// Compares the package with a slow model that tries every step and every offset. The model counts
// in whole ten-thousandths, or tenths of a nanosecond, and uses none of the package's code.
import big { Integer }
import decimal
import gridlines { Axis, Kind, Layout, Limit, Plot }
import random

type Tenths = Int where -400 <= it <= 400

// An axis's kind and size. The model counts in units of 10^-`places`, and each tenth in a wish
// stands for `tenth` of those.
table Gauge    | kind: Kind | tenth: Int          | places: Size = 4 {
  plain        | :plain     | 1000
  average      | :count     | 1000
  ones         | :count     | 10_000
  hundreds     | :count     | 100 * 10_000
  many         | :count     | 50_000_000_000 * 10 | 1
  instant      | :seconds   | 1                   | 10
  nanoseconds  | :seconds   | 500                 | 10
  microseconds | :seconds   | 500_000             | 10
  milliseconds | :seconds   | 1_000_000_000       | 10
  half_minutes | :seconds   | 30 * 10_000
  hours        | :seconds   | 3600 * 10_000
  days         | :seconds   | 86_400 * 10_000
  few_bytes    | :bytes     | 5000
  blocks       | :bytes     | 128 * 10_000
  megabytes    | :bytes     | 1_000_000 * 10_000
  gibibytes    | :bytes     | (10_000 << 28)
  pebibytes    | :bytes     | (1 << 44)           | 0
  slope        | :degrees   | 1000
  bearing      | :degrees   | 10_000
  turns        | :degrees   | 90 * 10_000
}

// `reach` is a level value that's prevented, so that it only has to be somewhere on the axis.
data Wish {
  a: Tenths,
  b: Tenths,
  level: Tenths?,
  min: Tenths?,
  max: Tenths?,
  reach: Tenths? = none,
  gauge: Gauge = :plain,
}

fn Wish.low(self) -> Int { min(@a, @b) * @gauge.tenth }
fn Wish.high(self) -> Int { max(@a, @b) * @gauge.tenth }

fn Wish.values(self) -> List<Int> {
  [some(@a), some(@b), @level, @min, @max, @reach]
    .filter_map(value => value)
    .map(value => value * @gauge.tenth)
}

fn Wish.has_fraction_as_tick(self) -> Bool {
  [@level, @min, @max].any(value => (value else 0) * @gauge.tenth % @gauge.units()[0].0 != 0)
}

// How many intervals a plot has room for, and how many it asks for. That may be more than there's
// room for, or less than 1.
data Room { max_intervals: Int, min_intervals: Int = 1 }

// Whether these ticks give an axis all that it asks for.
fn is_granted(wish: Wish, bottom: Int, step: Int, intervals: Int, row: Int) -> Bool {
  (top, tenth) = (bottom + intervals * step, wish.gauge.tenth)
  if wish.level is some(level) and level * tenth != bottom + row * step { return false }
  if wish.min is some(end) and end * tenth != bottom { return false }
  if wish.max is some(end) and end * tenth != top { return false }
  if wish.reach is some(value) and not (bottom <= value * tenth <= top) { return false }
  bottom % step == 0 and bottom <= wish.low() and wish.high() <= top
}

fn digits_of(step: Int) -> Int {
  var digits = step
  while digits % 10 == 0 { digits /= 10 }
  digits
}

fn Gauge.one(self) -> Int { 10.pow(@places) }

// The units that the model can count in, and what follows a number of each in a label.
fn Gauge.units(self) -> List<(Int, Text)> {
  one = @one()
  units: List<(Int, Text)> = match @kind {
    :plain => [(1, "")]
    :count => List.filled_by(5, at => (one * 1000.pow(at), copy ["", "k", "M", "G", "T"][at]))
    :seconds => [
      (one / 1_000_000_000, " ns"),
      (one / 1_000_000, " µs"),
      (one / 1000, " ms"),
      (one, " s"),
      (one * 60, " min"),
      (one * 3600, " h"),
      (one * 86_400, " d"),
    ]
    :bytes => List.filled_by(6, at => {
      size = one.checked_mul(1024.pow(at)) else 0
      (size, copy [" B", " KiB", " MiB", " GiB", " TiB", " PiB"][at])
    })
    :degrees => [(one, "°")]
  }

  units.filter(((size, _)) => size > 0)
}

fn Gauge.unit_for(self, step: Int) -> (Int, Text) {
  @units().last_where(((size, _)) => step % size == 0) else panic("a step is whole")
}

fn Gauge.digit_count(self, step: Int) -> Int { "{digits_of(step / @unit_for(step).0)}".size }

fn is_round_count(count: Int) -> Bool { [1, 2, 25, 5].has(digits_of(count)) }

fn Gauge.is_round(self, step: Int) -> Bool {
  if self is :plain { return is_round_count(step) }
  (size, name) = @unit_for(step)
  count = step / size
  match (@kind, name.trim()) {
    (:seconds, "ns" | "µs" | "ms") => count is 1 | 2 | 5 | 10 | 20 | 25 | 50 | 100 | 200 | 250 | 500
    (:seconds, "s" | "min") => count is 1 | 2 | 5 | 10 | 15 | 30
    (:seconds, "h") => count is 1 | 2 | 3 | 6 | 12
    (:bytes, _) => (count & (count - 1)) == 0
    (:degrees, _) if count % 360 == 0 => is_round_count(count / 360)
    (:degrees, _) => count is 1 | 2 | 5 | 10 | 15 | 30 | 45 | 90 | 180
    else => is_round_count(count)
  }
}

fn Gauge.roughness(self, step: Int) -> Int {
  if @is_round(step) { 0 } else { @digit_count(step) }
}

// Every plain step from 0.01 to 9990. Another kind's go up to 2,500 tenths, and those that aren't
// round begin at a fiftieth of one.
fn Gauge.list_steps(self) -> List<Int> {
  if self is :plain {
    return List.filled_by(5400, at => (100 + at % 900) * 10.pow(at / 900))
  }

  var steps = Set<Int>()
  for (unit, _) in @units() {
    for digits in 1..=999 {
      var step = unit.checked_mul(digits) else break
      while step <= 2500 * @tenth {
        if step >= @tenth / 50 or @is_round(step) { steps.add(step) }
        step *= 10
      }
    }
  }

  steps.keys().filter(step => @digit_count(step) <= 3)
}

const steps_by_gauge: List<List<Int>> = Gauge.all.map(gauge => gauge.list_steps())

// Those that the axis is allowed, and its lone step, which may be finer.
fn allowed_steps(wish: Wish, room: Room) -> List<Int> {
  ticks = [wish.level, wish.min, wish.max].filter_map(value => value).filter(value => value != 0)
  var steps = List<Int>()
  for step in steps_by_gauge[Int(wish.gauge)] {
    if not ticks.all(value => value * wish.gauge.tenth % step == 0) { continue }
    if not ticks.is_empty() or wish.gauge.is_round(step) { steps.push(step) }
  }

  if lone_step(wish, room) is some(step) { steps.push_unique(step) }
  steps
}

// The step for an axis that has only one value to span.
fn lone_step(wish: Wish, room: Room) -> Int? {
  if wish.values().any(value => value != wish.low()) { return none }
  value = wish.low().abs()
  if value == 0 { return wish.gauge.one() }
  is_loose = (wish.level else wish.min else wish.max) is none
  is_plain = wish.gauge is :plain
  steps = if is_plain {
    List.filled_by(6, exponent => 10.pow(exponent))
  } else {
    steps_by_gauge[Int(wish.gauge)]
  }

  largest = steps
    .filter(step => (is_loose or value % step == 0) and step * room.max_intervals <= value)
    .filter(step => wish.gauge.is_round(step))
    .max()
  if is_plain { largest } else { largest else wish.gauge.units()[0].0 }
}

data Ticks { bottom: Int, step: Int }

fn Ticks.cross_zero(self, intervals: Int) -> Bool { @bottom < 0 < @bottom + intervals * @step }

// How many steps these ticks are from those that center the axis's values without crossing zero.
fn off_center(wish: Wish, ticks: Ticks, intervals: Int) -> Int {
  (step, values) = (ticks.step, wish.values().sorted())
  (low, high) = (values[0].floor_div(step), values[values.size - 1].ceil_div(step))
  firsts = List.filled_by(intervals - (high - low) + 1, below => low - below)
  best = firsts.min_by(first => {
    last = first + intervals
    (first < 0 < last, ((last - high) - (low - first)).abs(), -first)
  })

  (ticks.bottom / step - (best else panic("the ticks span the values"))).abs()
}

// What a layout is judged by. The product of its shares is `used` / `available`, and its worth is
// that halved `roughness` times.
data Merit {
  roughness: Int,
  used: Integer,
  available: Integer,
  across_zero: Int,
  digit_count: Int,
  intervals: Int,
  off_center: Int,
  row: Int,
}

fn merit(wishes: [Wish], axes: [Ticks], intervals: Int, row: Int) -> Merit {
  steps = axes.map(ticks => ticks.step)
  var used = Integer.from_int(1), available = Integer.from_int(1), roughness = 0, digit_count = 0
  for index, wish in wishes {
    roughness += wish.gauge.roughness(steps[index])
    digit_count += wish.gauge.digit_count(steps[index])
    if wish.a == wish.b { continue }
    used = used.mul_int(wish.high() - wish.low())
    available = available.mul_int(steps[index] * intervals)
  }

  Merit {
    roughness,
    used,
    available,
    across_zero: axes.count(ticks => ticks.cross_zero(intervals)),
    digit_count,
    intervals,
    off_center: List.filled_by(axes.size, at => off_center(wishes[at], axes[at], intervals)).sum(),
    row,
  }
}

fn Merit.is_better_than(self, other: Merit) -> Bool {
  ours = @used.mul(other.available).shl(other.roughness)
  theirs = other.used.mul(@available).shl(@roughness)
  (theirs.compare(ours), @roughness, @tie_breaks()) < (0, other.roughness, other.tie_breaks())
}

fn Merit.tie_breaks(self) -> (Int, Int, Int, Int, Int) {
  (@across_zero, @digit_count, -@intervals, @off_center, @row)
}

// Of the ticks that give an axis all that it asks for, returns those that are worth most, then
// roundest and then nearest the center. A series with one value has no share to lose, so it takes
// any step that's as round sooner than cross zero.
fn best_ticks(wish: Wish, steps: [Int], lone: Int?, intervals: Int, row: Int) -> Ticks? {
  var granted = List<Ticks>()
  for step in steps {
    for down in 0..=intervals {
      bottom = (wish.low().floor_div(step) - down) * step
      if is_granted(wish, bottom, step, intervals, row) { granted.push(Ticks { bottom, step }) }
    }
  }

  best = try granted.min_by(ticks => {
    crosses = wish.a == wish.b and ticks.cross_zero(intervals)
    roughness = wish.gauge.roughness(ticks.step)
    divisor = 2.pow(roughness) * if wish.a == wish.b { 1 } else { ticks.step }
    (divisor, roughness, crosses, ticks.step != lone, ticks.step)
  })

  step = best.step
  granted.retain(ticks => ticks.step == step)
  granted.min_by(ticks => off_center(wish, ticks, intervals))
}

fn best_merit(wishes: [Wish], room: Room) -> Merit? {
  allowed = wishes.map(wish => allowed_steps(wish, room))
  lone = wishes.map(wish => lone_step(wish, room))
  var best: Merit? = none
  for intervals in 1..=room.max_intervals {
    if intervals < room.min_intervals { continue }
    for row in 0..=intervals {
      var axes = List<Ticks>()
      for index, wish in wishes {
        axes.push(best_ticks(wish, allowed[index], lone[index], intervals, row) else break)
      }

      if axes.size < wishes.size { continue }
      next = merit(wishes, axes, intervals, row)
      if best is some(so_far) and not next.is_better_than(so_far) { continue }
      best = next
    }
  }

  best
}

// What's left of the wishes when the level values are prevented. Each axis is tried by itself, with
// the other level values ignored.
fn prevented(wishes: [Wish], room: Room) -> List<Wish> {
  without_levels = wishes.map(wish => Wish { ..wish, level: none })
  List.filled_by(wishes.size, index => {
    if wishes[index].level is none { return without_levels[index] }
    var trial = copy without_levels
    trial[index].reach = wishes[index].level
    if best_merit(trial, room) is none { without_levels[index] } else { trial[index] }
  })
}

fn freed(wishes: [Wish], limits: [Limit]) -> List<Wish> {
  var result = copy wishes
  for limit in limits {
    match limit {
      :fixed_min(index) => result[index].min = none
      :fixed_max(index) => result[index].max = none
      :height | :max_ticks | :level(_) => panic("only an end can be freed")
    }
  }

  result
}

// A level value is named if it can't be level with the zeros and the earlier values that aren't.
fn levels_to_blame(wishes: [Wish], room: Room) -> List<Limit> {
  var kept = wishes.map(wish => Wish { ..wish, level: if wish.level == 0 { 0 } else { none } })
  if best_merit(kept, room) is none { return [] }

  var limits = List<Limit>()
  for index, wish in wishes {
    if (wish.level else 0) == 0 { continue }
    kept[index].level = wish.level
    if best_merit(kept, room) is none {
      kept[index].level = none
      limits.push(:level(index))
    }
  }

  limits
}

// The named ends are enough to explain why there's no layout, and each of them is needed.
fn expect_to_blame(limits: [Limit], wishes: [Wish], room: Room) {
  expect best_merit(wishes, room) is none
  free = wishes.map(wish => Wish { ..wish, min: none, max: none })
  if best_merit(free, room) is none {
    expect limits == [Limit.height] + levels_to_blame(free, room)
    return
  }

  expect best_merit(freed(wishes, limits), room) is not none
  for kept in limits {
    expect best_merit(freed(wishes, limits.filter(other => other != kept)), room) is none
  }

  // Of ends that clash, the later is named, so freeing those after it wouldn't let it stay.
  var ends = List<Limit>()
  for index in 0..wishes.size { ends.extend([:fixed_min(index), :fixed_max(index)]) }
  expect limits == ends.filter(end => limits.has(end))
  for at, end in ends {
    if limits.find(end) is some(named) {
      expect best_merit(freed(wishes, limits[..named] + ends[at + 1..]), room) is none
    }
  }
}

fn to_plot(room: Room) -> Plot {
  Plot {
    height: F64(2 * room.max_intervals + 1),
    max_ticks: Int.max_value(),
    min_ticks: room.min_intervals + 1,
  }
}

// A plain axis's values are all multiplied by 10^`exponent`, which shouldn't change the layout.
fn to_axis(wish: Wish, exponent: Int) -> Axis {
  gauge = wish.gauge
  Axis {
    low: gauge.to_float(min(wish.a, wish.b), exponent),
    high: gauge.to_float(max(wish.a, wish.b), exponent),
    label_height: 1.0,
    level: wish.level.map(value => gauge.to_float(value, exponent)),
    fixed_min: wish.min.map(value => gauge.to_float(value, exponent)),
    fixed_max: wish.max.map(value => gauge.to_float(value, exponent)),
    kind: gauge.kind,
  }
}

fn Gauge.to_float(self, tenths: Int, exponent: Int) -> F64 {
  shift = if self is :plain { exponent } else { 0 }
  "{tenths * @tenth}e{shift - @places}".to_float() else panic("that's a number")
}

fn expect_best(chosen: Layout, wishes: [Wish], room: Room, exponent: Int) {
  intervals = chosen.tick_count - 1
  row = if chosen.level is :on_gridline(at) { at } else { 0 }
  expect 1 <= intervals <= room.max_intervals
    and row <= intervals
    and chosen.scales.size == wishes.size
  expect intervals >= room.min_intervals

  var axes = List<Ticks>()
  for index, wish in wishes {
    (scale, gauge) = (chosen.scales[index], wish.gauge)

    // An axis that holds nothing but zero has a step of 1, whatever the exponent.
    shift = if gauge is not :plain or wish.values().all(value => value == 0) {
      0
    } else {
      -exponent
    }

    step = decimal.read("{scale.step}e{shift}", gauge.places)
      else panic("a step has at most three digits")
    ticks = scale.ticks.map(
      tick => decimal.read("{tick}e{shift}", gauge.places) else panic("a tick is a multiple")
    )

    expect allowed_steps(wish, room).has(step)
    if lone_step(wish, room) is some(lone) { expect step == lone }
    expect ticks == List.filled_by(intervals + 1, at => ticks[0] + at * step)
    expect is_granted(wish, ticks[0], step, intervals, row)
    expect scale.share == F64(wish.high() - wish.low()) / F64(step * intervals)
    (unit, name) = gauge.unit_for(step)
    expect scale.labels
      == if gauge is :plain {
        scale.ticks.map(tick => "{tick}")
      } else {
        ticks.map(tick => if tick == 0 { "0" } else { "{tick / unit}{name}" })
      }

    axes.push(Ticks { bottom: ticks[0], step })
  }

  best = best_merit(wishes, room) else panic("the model found no layout")
  expect merit(wishes, axes, intervals, row) == best
}

type Outcome = leveled | unleveled | prevented | refused

fn compare(wishes: [Wish], room: Room, exponent: Int = 0) -> Outcome {
  without_levels = wishes.map(wish => Wish { ..wish, level: none })
  plot = to_plot(room)
  axes = wishes.map(wish => to_axis(wish, exponent))
  if wishes.find_where(wish => wish.has_fraction_as_tick()) is some(index) {
    expect gridlines.layout(plot, axes) fails :not_whole(index)
    return :refused
  }

  chosen = gridlines.layout(plot, axes) catch problem {
    :no_layout(limits) = problem else panic("good input was refused: {problem}")
    expect_to_blame(limits, without_levels, room)
    return :refused
  }

  if chosen.level is :prevented_by(limits) {
    expect_to_blame(limits, wishes, room)
    reaching = prevented(wishes, room)
    expect_best(chosen, reaching, room, exponent)
    return :prevented
  }

  expect_best(chosen, wishes, room, exponent)
  expect (chosen.level is :not_requested) == (wishes == without_levels)
  if wishes == without_levels { :unleveled } else { :leveled }
}

type Intervals = Int where 0 <= it <= 12
type Exponent = Int where -300 <= it <= 300

test "any two axes agree with the model" (
  a: Wish,
  b: Wish,
  max_intervals: Intervals,
  exponent: Exponent,
) {
  room = Room { max_intervals }

  // A caller has no way to ask for a `reach`.
  _ = compare([a, b].map(wish => Wish { ..wish, reach: none, gauge: :plain }), room, exponent)
  _ = compare([a, b].map(wish => Wish { ..wish, reach: none }), room, exponent)
}

// Generated ends nearly always cut off the data, so these are drawn more as a person would set
// them.
fn likely_wish(edit rng: random.Rng) -> Wish {
  reach = [3, 30, 300][rng.below(3)]
  (a, b) = (rng.below(reach + reach / 2) - reach / 2, rng.below(2 * reach) - reach)
  grain = [1, 5, 10, 50, 100][rng.below(5)]
  below = (min(a, b).floor_div(grain) - rng.below(2)) * grain
  above = (max(a, b).ceil_div(grain) + rng.below(2)) * grain
  level: Int? = match rng.below(6) {
    0 | 1 => none
    2 => grain * (rng.below(9) - 4)
    else => 0
  }

  Wish {
    a,
    b,
    level,
    min: if rng.below(5) == 0 { below } else { none },
    max: if rng.below(5) == 0 { above } else { none },
  }
}

test "likely plots of up to four axes agree with the model" {
  var rng = random.new(u64(each(0..4))), seen = Map<Outcome, Int>()
  for _ in 0..250 {
    var wishes = List<Wish>()
    for _ in 0..=rng.below(4) { wishes.push(likely_wish(edit rng)) }
    seen.increment(compare(wishes, Room { max_intervals: 1 + rng.below(12) }, rng.below(7) - 3))
  }

  for outcome in Outcome.all { expect (seen.get(outcome) else 0) >= 10 }
}

// These are on one side of zero, and often flat, so that many layouts tie and only some cross it.
fn one_sided_wish(edit rng: random.Rng, sign: Int) -> Wish {
  near = 5 * rng.below(21)
  far = if rng.below(2) == 0 { near } else { near + 5 * rng.below(21) }
  end: Int? = if rng.below(4) == 0 { sign * far.round_up(100) } else { none }
  levels: List<Int?> = [none, 0, 0, sign * near, sign * far]
  Wish {
    a: sign * near,
    b: sign * far,
    level: levels[rng.below(levels.size)],
    min: if sign < 0 { end } else { none },
    max: if sign > 0 { end } else { none },
  }
}

test "no equally good layout takes fewer axes across zero" (seed: u64, max_intervals: Intervals) {
  var rng = random.new(seed), wishes = List<Wish>()
  for _ in 0..=rng.below(3) {
    sign = if rng.below(2) == 0 { 1 } else { -1 }
    wishes.push(one_sided_wish(edit rng, sign))
  }

  _ = compare(wishes, Room { max_intervals })
}

// Whole values keep the best step within the model's list, for up to 199 intervals.
fn whole_wish(edit rng: random.Rng) -> Wish {
  a = 10 * (rng.below(81) - 40)
  b = if rng.below(5) == 0 { a } else { 10 * (rng.below(81) - 40) }
  Wish { a, b, level: if rng.below(4) == 0 { none } else { 0 }, min: none, max: none }
}

test "tall plots agree with the model" {
  set_time_limit(120s)
  max_intervals = each(16, 25, 40, 64, 99, 130)
  var rng = random.new(u64(max_intervals))

  // The model's time grows with the cube of the room, so a taller plot is drawn less often.
  for _ in 0..(40_000 / (max_intervals * max_intervals)) {
    var wishes = List<Wish>()
    for _ in 0..2 + rng.below(3) { wishes.push(whole_wish(edit rng)) }
    _ = compare(wishes, Room { max_intervals })
  }
}

// Whole ends seldom have a large common divisor, so these often need most of a tall plot's room.
fn awkward_wish(edit rng: random.Rng) -> Wish {
  (a, b) = (-10 * rng.below(8), 10 * rng.below(41))
  Wish {
    a,
    b,
    level: if rng.below(4) == 0 { 10 * rng.below(3) } else { 0 },
    min: if rng.below(2) == 0 { a } else { none },
    max: if rng.below(2) == 0 { b } else { none },
  }
}

test "tall plots with fixed ends agree with the model" {
  set_time_limit(120s)
  max_intervals = each(15, 22, 33)
  var rng = random.new(u64(max_intervals)), seen = Set<Outcome>()
  for _ in 0..20 {
    var wishes = List<Wish>()
    for _ in 0..2 + rng.below(2) { wishes.push(awkward_wish(edit rng)) }
    seen.add(compare(wishes, Room { max_intervals }))
  }

  expect seen == Set.of([Outcome.leveled, :prevented, :refused])
}

// These are narrow and far from zero, so a fixed end or a lack of ticks often puts a level value
// out of reach, or leaves it a step that suits no other axis.
fn distant_wishes(edit rng: random.Rng) -> List<Wish> {
  var wishes = List<Wish>()
  for _ in 0..2 + rng.below(3) {
    sign = if rng.below(3) == 0 { -1 } else { 1 }
    near = 10 * (5 + rng.below(30))
    far = near + 10 * (1 + rng.below(4))
    end: Int? = if rng.below(3) == 0 { sign * far } else { none }
    levels: List<Int?> = [none, 0, 0, 0, sign * near, sign * far, -sign * 50]
    wishes.push(Wish {
      a: sign * near,
      b: sign * far,
      level: levels[rng.below(levels.size)],
      min: if sign < 0 { end } else { none },
      max: if sign > 0 { end } else { none },
      gauge: if rng.below(4) == 0 { :ones } else { :plain },
    })
  }

  wishes
}

test "plots whose level values are hard to reach agree with the model" {
  set_time_limit(120s)
  var rng = random.new(u64(each(8..12))), seen = Map<Outcome, Int>()
  for _ in 0..150 {
    (wishes, max_intervals) = (distant_wishes(edit rng), 1 + rng.below(12))
    min_intervals = rng.below(max_intervals + 2) - 1
    seen.increment(compare(wishes, Room { max_intervals, min_intervals }))
  }

  expect (seen.get(:prevented) else 0) >= 50
}

fn mixed_wishes(edit rng: random.Rng) -> List<Wish> {
  var wishes = List<Wish>()
  for _ in 0..=rng.below(3) {
    wish = match rng.below(6) {
      0 => one_sided_wish(edit rng, 1)
      1 => one_sided_wish(edit rng, -1)
      2 => awkward_wish(edit rng)
      else => likely_wish(edit rng)
    }

    wishes.push(Wish { ..wish, gauge: Gauge.all[rng.below(Gauge.all.size)] })
  }

  wishes
}

test "plots that mix kinds agree with the model" {
  set_time_limit(120s)
  var rng = random.new(u64(each(0..4))), seen = Map<Outcome, Int>()
  for _ in 0..200 {
    wishes = mixed_wishes(edit rng)
    most = if rng.below(10) == 0 { 33 } else { 16 }
    seen.increment(compare(wishes, Room { max_intervals: 1 + rng.below(most) }))
  }

  for outcome in Outcome.all { expect (seen.get(outcome) else 0) >= 10 }
}

test "plots that ask for a minimum number of ticks agree with the model" {
  set_time_limit(120s)
  var rng = random.new(u64(each(4..8))), seen = Map<Outcome, Int>()
  for _ in 0..250 {
    var wishes = mixed_wishes(edit rng)
    if rng.below(3) == 0 { wishes = wishes.map(wish => Wish { ..wish, gauge: :plain }) }

    // The minimum goes up to one more than there's room for.
    max_intervals = 1 + rng.below(16)
    min_intervals = rng.below(max_intervals + 2)
    seen.increment(compare(wishes, Room { max_intervals, min_intervals }))
  }

  for outcome in Outcome.all { expect (seen.get(outcome) else 0) >= 10 }
}

// This only uses the model's wishes.
test "asking for ticks that a plot already has leaves them as they are" (seed: u64, room: Roomy) {
  var rng = random.new(seed)
  axes = mixed_wishes(edit rng).map(wish => to_axis(wish, 0))
  plot = Plot { height: F64(2 * room) }
  before = gridlines.layout(plot, axes) catch :no_layout(_) | :not_whole(_) { return }
  for min_ticks in [3, before.tick_count / 2, before.tick_count] {
    if min_ticks > before.tick_count { continue }
    after = gridlines.layout(Plot { ..plot, min_ticks }, axes)
    expect after.scales == before.scales
    expect after.level == before.level
      or (after.level is :prevented_by(_) and before.level is :prevented_by(_))
  }
}

type Reach = Int where 1 <= it <= 1_000_000
type Roomy = Int where 2 <= it <= 99

// This doesn't use the model, or say how layouts are weighed. With zero in the middle, each series
// could have over a quarter of the height, so nothing calls for making one a sliver.
test "neither of two series on opposite sides of zero is flattened" (
  above: Reach,
  below: Reach,
  room: Roomy,
  third: Tenths?,
) {
  var axes = [(0, above), (-below, 0)].map(((low, high)) => {
    Axis { low: F64(low), high: F64(high), label_height: 1.0, level: 0.0 }
  })

  if third is some(a) {
    axes.push(to_axis(Wish { a, b: a, level: 0, min: none, max: none }, 0))
  }

  scales = gridlines.layout(Plot { height: F64(2 * room) }, axes).scales
  expect scales[0].share > 1.0 / 16.0 and scales[1].share > 1.0 / 16.0
}

type Digit = Int where 1 <= it <= 9

// This doesn't use the model either. With the level value as its step and on the middle gridline,
// the first series would have half of the height, and the second over a quarter.
test "a level value that isn't round flattens neither series" (
  level: Digit,
  multiples: Digit,
  below: Reach,
) {
  high = F64(level * (1 + multiples))
  axes = [
    Axis { low: F64(level), high, label_height: 1.0, level: F64(level) },
    Axis { low: F64(-below), high: 0.0, label_height: 1.0, level: 0.0 },
  ]

  for room in 2 * multiples..=40 {
    scales = gridlines.layout(Plot { height: F64(2 * room) }, axes).scales
    expect scales[0].share > 1.0 / 16.0 and scales[1].share > 1.0 / 16.0
  }
}

// Takes any two floats as a range, or returns none if one isn't finite.
fn any_range(a: F64, b: F64, has_zero: Bool) -> Axis? {
  if not (a.is_finite() and b.is_finite()) { return none }
  Axis {
    low: min(a, b),
    high: max(a, b),
    label_height: 1.0,
    level: if has_zero { 0.0 } else { none },
  }
}

test "any finite ranges get ticks that hold them, with their zeros level" (
  ranges: List<(F64, F64, Bool)>,
) {
  axes = ranges.filter_map(((a, b, has_zero)) => any_range(a, b, has_zero))
  if axes.is_empty() { return }
  chosen = gridlines.layout(Plot { height: 12.0 }, axes)
  for index, axis in axes {
    ticks = chosen.scales[index].ticks
    expect (ticks[0].to_float() else -F64.infinity()) <= axis.low
    expect (ticks[chosen.tick_count - 1].to_float() else F64.infinity()) >= axis.high
    if axis.level is not none {
      expect chosen.level is :on_gridline(row) and ticks[row].units.is_zero()
    }
  }
}

// This doesn't use the model. With three ticks, an axis that has no fixed end can reach anything.
test "an axis reaches its level value, whatever keeps the level values apart" (
  series: List<(Float, Float, Float)>,
  room: Roomy,
) {
  var axes = series.first_items(3).map(((a, b, level)) => {
    Axis { low: min(a, b), high: max(a, b), label_height: 1.0, level }
  })

  axes.push(Axis { low: 2.0, high: 3.0, label_height: 1.0, level: 0.0, fixed_min: 1.0 })
  chosen = gridlines.layout(Plot { height: F64(2 * room) }, axes)
  expect chosen.level is :prevented_by(_)
  for index, (_, _, level) in series.first_items(3) {
    ticks = chosen.scales[index].ticks
    expect (ticks[0].to_float() else -F64.infinity()) <= level
    expect (ticks[chosen.tick_count - 1].to_float() else F64.infinity()) >= level
  }
}

// This doesn't use the model. Two ticks are enough to go from zero to any value above it.
test "bars keep their zero, whatever the other axes ask for" (
  low: Reach,
  span: Digit,
  seed: u64,
  room: Intervals,
) {
  var rng = random.new(seed)
  bars = Axis { low: F64(low), high: F64(low + span), label_height: 1.0, level: 0.0 }
  axes = [bars] + distant_wishes(edit rng).map(wish => to_axis(wish, 0))
  chosen = gridlines.layout(Plot { height: F64(2 * room + 1) }, axes) catch problem {
    expect problem is :no_layout(_)
    return
  }

  expect chosen.scales[0].ticks[0].to_float() is some(bottom) and bottom <= 0.0
}

// Whether the values are level once every end is freed, and these level values are dropped.
fn is_level_without(limits: [Limit], plot: Plot, axes: [Axis]) -> Bool {
  rest = List.filled_by(axes.size, index => {
    level = if limits.has(:level(index)) { none } else { axes[index].level }
    Axis { ..axes[index], level, fixed_min: none, fixed_max: none }
  })

  gridlines.layout(plot, rest).level is not :prevented_by(_)
}

// This doesn't use the model. It does as it's told, on a plot where zeros alone can be level.
test "dropping the level values that are named helps, and each of them is needed" (
  wilds: List<Wild>,
  seed: u64,
  room: Intervals,
) {
  var rng = random.new(seed)
  plot = Plot { height: 1.0, max_ticks: 3 + room }
  wild = wilds.first_items(4).map(each => Axis { ..each.axis(), label_height: 0.0 })
  distant = distant_wishes(edit rng).map(wish => Axis { ..to_axis(wish, 0), label_height: 0.0 })
  for axes in [wild, distant] {
    chosen = gridlines.layout(plot, axes) catch :no_layout(_) | :no_axes { continue }
    :prevented_by(limits) = chosen.level else continue
    expect is_level_without(limits, plot, axes)
    for needed in limits.filter(limit => limit is :level(_)) {
      expect not is_level_without(limits.filter(limit => limit != needed), plot, axes)
    }
  }
}

// This doesn't use the model, or say which step a single value gets.
test "a steady reading is within a step of the middle of its axis" (
  value: Float,
  other: Reach,
  room: Roomy,
) {
  if value == 0.0 { return }
  axes = [(value, value), (0.0, F64(other))].map(((low, high)) => {
    Axis { low, high, label_height: 1.0 }
  })

  chosen = gridlines.layout(Plot { height: F64(2 * room) }, axes)
  (ticks, count) = (chosen.scales[0].ticks, chosen.tick_count)
  expect (ticks[count / 2 - 1].to_float() else -F64.infinity()) <= value
  expect (ticks[(count + 1) / 2].to_float() else F64.infinity()) >= value
}

type Side = Int where 0 <= it <= 60

// This doesn't use the model, or say which step a single value gets. A step can be as fine as it
// likes, so no grid calls for ticks on the other side of zero.
test "an axis that spans one value never crosses zero" (
  value: F64,
  is_level: Bool,
  is_min: Bool,
  is_max: Bool,
  below: Side,
  above: Side,
) {
  if not value.is_finite() or value == 0.0 or below + above == 0 { return }
  flat = Axis {
    low: value,
    high: value,
    label_height: 1.0,
    level: if is_level { value } else { none },
    fixed_min: if is_min { value } else { none },
    fixed_max: if is_max and not is_min { value } else { none },
  }

  // This one chooses the grid, and can fill the whole room.
  other = Axis { low: F64(-below), high: F64(above), label_height: 1.0, level: 0.0 }
  plot = Plot { height: F64(2 * (below + above)), max_ticks: Int.max_value() }
  for tick in gridlines.layout(plot, [flat, other]).scales[0].ticks {
    expect tick.units.is_zero() or tick.units.negative == (value < 0.0)
  }
}

type Float = F64 where it.is_finite()
type MaxTicks = Int where -1 <= it <= 30

// Any other float would nearly always cut off the data, so a value is often taken from the data.
type Anchor = absent | zero | low | high | other(Float)

data Wild { a: Float, b: Float?, label: Float, level: Anchor, min: Anchor, max: Anchor }

fn Anchor.value(self, low: F64, high: F64) -> F64? {
  match self {
    :absent => none
    :zero => 0.0
    :low => low
    :high => high
    :other(value) => value
  }
}

fn Wild.axis(self) -> Axis {
  (low, high) = (min(@a, @b else @a), max(@a, @b else @a))
  Axis {
    low,
    high,
    label_height: @label.abs(),
    level: @level.value(low, high),
    fixed_min: @min.value(low, high),
    fixed_max: @max.value(low, high),
  }
}

test "floats of every size can be ends, level values and heights" (
  first: Wild,
  second: Wild?,
  height: Float,
  spacing: Float,
  max_ticks: MaxTicks,
) {
  if height == 0.0 { return }
  plot = Plot { height: height.abs(), label_spacing: 1.0 + spacing.abs(), max_ticks }
  axes = [some(first), second].filter_map(wild => wild?.axis())

  // Without labels, there's room for ticks whatever the height.
  for tried in [axes, axes.map(axis => Axis { ..axis, label_height: 0.0 })] {
    chosen = gridlines.layout(plot, tried) catch problem {
      expect problem is :no_layout(_)
      continue
    }

    for index, axis in tried {
      ticks = chosen.scales[index].ticks.map(tick => tick.to_float())
      expect axis.fixed_min is none or ticks[0] == axis.fixed_min
      expect axis.fixed_max is none or ticks[chosen.tick_count - 1] == axis.fixed_max
      if chosen.level is :on_gridline(row) { expect axis.level is none or ticks[row] == axis.level }
    }
  }
}

// This doesn't use the model.
test "any minimum is met, or else refused" (
  first: Wild,
  second: Wild?,
  min_ticks: MaxTicks,
  max_ticks: MaxTicks,
) {
  axes = [some(first), second]
    .filter_map(wild => wild?.axis())
    .map(axis => Axis { ..axis, label_height: 0.0 })
  is_bad = min_ticks > 2 and min_ticks > max_ticks
  chosen = gridlines.layout(Plot { height: 1.0, max_ticks, min_ticks }, axes) catch problem {
    expect if is_bad { problem is :bad_min_ticks } else { problem is :no_layout(_) }
    return
  }

  expect chosen.scales.all(scale => min_ticks <= scale.ticks.size <= max_ticks)
}

// This doesn't use the model.
test "floats of every size get whole ticks on an axis that isn't plain" (
  first: (Wild, Kind),
  second: (Wild, Kind),
  max_ticks: MaxTicks,
) {
  axes = [first, second].map(((wild, kind)) => {
    axis = wild.axis()
    Axis {
      ..axis,
      label_height: 0.0,
      level: axis.level.map(value => value.round()),
      fixed_min: axis.fixed_min.map(value => value.floor()),
      fixed_max: axis.fixed_max.map(value => value.ceil()),
      kind,
    }
  })

  chosen = gridlines.layout(Plot { height: 1.0, max_ticks }, axes) catch problem {
    expect problem is :no_layout(_)
    return
  }

  for index, axis in axes {
    if axis.kind is :plain { continue }
    scale = chosen.scales[index]
    expect scale.ticks.all(tick => tick.places <= if axis.kind is :seconds { 9 } else { 0 })
    expect Set.of(scale.labels).size == chosen.tick_count
  }
}
