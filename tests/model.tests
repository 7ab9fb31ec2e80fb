// A slow model that tries every step and every offset, for model_comparisons.tests. It counts in
// whole ten-thousandths, or tenths of a nanosecond. It has to stay apart from the package's code
// and its spec functions, so that no slip can change both.
import big { Integer }
import gridlines { Kind, Limit }

pub type Tenths = Int where -400 <= it <= 400

// An axis's kind and size. The model counts in units of 10^-`places`, and each tenth in a wish
// stands for `tenth` of those.
pub table Gauge | kind: Kind | tenth: Int          | places: Size = 4 {
  plain         | :plain     | 1000
  average       | :count     | 1000
  ones          | :count     | 10_000
  hundreds      | :count     | 100 * 10_000
  many          | :count     | 50_000_000_000 * 10 | 1
  instant       | :seconds   | 1                   | 10
  nanoseconds   | :seconds   | 500                 | 10
  microseconds  | :seconds   | 500_000             | 10
  milliseconds  | :seconds   | 1_000_000_000       | 10
  half_minutes  | :seconds   | 30 * 10_000
  hours         | :seconds   | 3600 * 10_000
  days          | :seconds   | 86_400 * 10_000
  few_bytes     | :bytes     | 5000
  blocks        | :bytes     | 128 * 10_000
  megabytes     | :bytes     | 1_000_000 * 10_000
  gibibytes     | :bytes     | (10_000 << 28)
  pebibytes     | :bytes     | (1 << 44)           | 0
  slope         | :degrees   | 1000
  bearing       | :degrees   | 10_000
  turns         | :degrees   | 90 * 10_000
}

// `reach` is a level value that's prevented, so that it only has to be somewhere on the axis.
pub data Wish {
  a: Tenths,
  b: Tenths,
  level: Tenths?,
  min: Tenths?,
  max: Tenths?,
  reach: Tenths? = none,
  gauge: Gauge = :plain,
}

pub fn Wish.low(self) -> Int { min(@a, @b) * @gauge.tenth }
pub fn Wish.high(self) -> Int { max(@a, @b) * @gauge.tenth }

pub fn Wish.values(self) -> List<Int> {
  [some(@a), some(@b), @level, @min, @max, @reach]
    .filter_map(value => value)
    .map(value => value * @gauge.tenth)
}

pub fn Wish.has_fraction_as_tick(self) -> Bool {
  [@level, @min, @max].any(value => (value else 0) * @gauge.tenth % @gauge.units()[0].0 != 0)
}

// How many intervals a plot has room for, and how many it asks for. That may be more than there's
// room for, or less than 1.
pub data Room { max_intervals: Int, min_intervals: Int = 1 }

// Whether these ticks give an axis all that it asks for.
pub fn is_granted(wish: Wish, bottom: Int, step: Int, intervals: Int, row: Int) -> Bool {
  (top, tenth) = (bottom + intervals * step, wish.gauge.tenth)
  if wish.level is some(level) and level * tenth != bottom + row * step { return false }
  if wish.min is some(end) and end * tenth != bottom { return false }
  if wish.max is some(end) and end * tenth != top { return false }
  if wish.reach is some(value) and not (bottom <= value * tenth <= top) { return false }
  bottom % step == 0 and bottom <= wish.low() and wish.high() <= top
}

fn digits_of(step: Int) -> Int {
  var digits = step
  while digits % 10 == 0 { digits /= 10 }
  digits
}

fn Gauge.one(self) -> Int { 10.pow(@places) }

// The units that the model can count in, and what follows a number of each in a label.
fn Gauge.units(self) -> List<(Int, Text)> {
  one = @one()
  units: List<(Int, Text)> = match @kind {
    :plain => [(1, "")]
    :count => List.filled_by(5, at => (one * 1000.pow(at), copy ["", "k", "M", "G", "T"][at]))
    :seconds => [
      (one / 1_000_000_000, " ns"),
      (one / 1_000_000, " µs"),
      (one / 1000, " ms"),
      (one, " s"),
      (one * 60, " min"),
      (one * 3600, " h"),
      (one * 86_400, " d"),
    ]
    :bytes => List.filled_by(6, at => {
      size = one.checked_mul(1024.pow(at)) else 0
      (size, copy [" B", " KiB", " MiB", " GiB", " TiB", " PiB"][at])
    })
    :degrees => [(one, "°")]
  }

  units.filter(((size, _)) => size > 0)
}

pub fn Gauge.unit_for(self, step: Int) -> (Int, Text) {
  @units().last_where(((size, _)) => step % size == 0) else panic("a step is whole")
}

fn Gauge.digit_count(self, step: Int) -> Int { "{digits_of(step / @unit_for(step).0)}".size }

fn is_round_count(count: Int) -> Bool { [1, 2, 25, 5].has(digits_of(count)) }

fn Gauge.is_round(self, step: Int) -> Bool {
  if self is :plain { return is_round_count(step) }
  (size, name) = @unit_for(step)
  count = step / size
  match (@kind, name.trim()) {
    (:seconds, "ns" | "µs" | "ms") => count is 1 | 2 | 5 | 10 | 20 | 25 | 50 | 100 | 200 | 250 | 500
    (:seconds, "s" | "min") => count is 1 | 2 | 5 | 10 | 15 | 30
    (:seconds, "h") => count is 1 | 2 | 3 | 6 | 12
    (:bytes, _) => (count & (count - 1)) == 0
    (:degrees, _) if count % 360 == 0 => is_round_count(count / 360)
    (:degrees, _) => count is 1 | 2 | 5 | 10 | 15 | 30 | 45 | 90 | 180
    else => is_round_count(count)
  }
}

fn Gauge.roughness(self, step: Int) -> Int {
  if @is_round(step) { 0 } else { @digit_count(step) }
}

// Every plain step from 0.01 to 9990. Another kind's go up to 2,500 tenths, and those that aren't
// round begin at a fiftieth of one.
fn Gauge.list_steps(self) -> List<Int> {
  if self is :plain {
    return List.filled_by(5400, at => (100 + at % 900) * 10.pow(at / 900))
  }

  var steps = Set<Int>()
  for (unit, _) in @units() {
    for digits in 1..=999 {
      var step = unit.checked_mul(digits) else break
      while step <= 2500 * @tenth {
        if step >= @tenth / 50 or @is_round(step) { steps.add(step) }
        step *= 10
      }
    }
  }

  steps.keys().filter(step => @digit_count(step) <= 3)
}

const steps_by_gauge: List<List<Int>> = Gauge.all.map(gauge => gauge.list_steps())

// Those that the axis is allowed, and its lone step, which may be finer.
pub fn allowed_steps(wish: Wish, room: Room) -> List<Int> {
  ticks = [wish.level, wish.min, wish.max].filter_map(value => value).filter(value => value != 0)
  var steps = List<Int>()
  for step in steps_by_gauge[Int(wish.gauge)] {
    if not ticks.all(value => value * wish.gauge.tenth % step == 0) { continue }
    if not ticks.is_empty() or wish.gauge.is_round(step) { steps.push(step) }
  }

  if lone_step(wish, room) is some(step) { steps.push_unique(step) }
  steps
}

// The step for an axis that has only one value to span.
pub fn lone_step(wish: Wish, room: Room) -> Int? {
  if wish.values().any(value => value != wish.low()) { return none }
  value = wish.low().abs()
  if value == 0 { return wish.gauge.one() }
  is_loose = (wish.level else wish.min else wish.max) is none
  is_plain = wish.gauge is :plain
  steps = if is_plain {
    List.filled_by(6, exponent => 10.pow(exponent))
  } else {
    steps_by_gauge[Int(wish.gauge)]
  }

  largest = steps
    .filter(step => (is_loose or value % step == 0) and step * room.max_intervals <= value)
    .filter(step => wish.gauge.is_round(step))
    .max()
  if is_plain { largest } else { largest else wish.gauge.units()[0].0 }
}

pub data Ticks { bottom: Int, step: Int }

fn Ticks.cross_zero(self, intervals: Int) -> Bool { @bottom < 0 < @bottom + intervals * @step }

// How many steps these ticks are from those that center the axis's values without crossing zero.
fn off_center(wish: Wish, ticks: Ticks, intervals: Int) -> Int {
  (step, values) = (ticks.step, wish.values().sorted())
  (low, high) = (values[0].floor_div(step), values[values.size - 1].ceil_div(step))
  firsts = List.filled_by(intervals - (high - low) + 1, below => low - below)
  best = firsts.min_by(first => {
    last = first + intervals
    (first < 0 < last, ((last - high) - (low - first)).abs(), -first)
  })

  (ticks.bottom / step - (best else panic("the ticks span the values"))).abs()
}

// What a layout is judged by. The product of its shares is `used` / `available`, and its worth is
// that halved `roughness` times.
pub data Merit {
  roughness: Int,
  used: Integer,
  available: Integer,
  across_zero: Int,
  digit_count: Int,
  intervals: Int,
  off_center: Int,
  row: Int,
}

pub fn merit(wishes: [Wish], axes: [Ticks], intervals: Int, row: Int) -> Merit {
  steps = axes.map(ticks => ticks.step)
  var used = Integer.from_int(1), available = Integer.from_int(1), roughness = 0, digit_count = 0
  for index, wish in wishes {
    roughness += wish.gauge.roughness(steps[index])
    digit_count += wish.gauge.digit_count(steps[index])
    if wish.a == wish.b { continue }
    used = used.mul_int(wish.high() - wish.low())
    available = available.mul_int(steps[index] * intervals)
  }

  Merit {
    roughness,
    used,
    available,
    across_zero: axes.count(ticks => ticks.cross_zero(intervals)),
    digit_count,
    intervals,
    off_center: List.filled_by(axes.size, at => off_center(wishes[at], axes[at], intervals)).sum(),
    row,
  }
}

fn Merit.is_better_than(self, other: Merit) -> Bool {
  ours = @used.mul(other.available).shl(other.roughness)
  theirs = other.used.mul(@available).shl(@roughness)
  (theirs.compare(ours), @roughness, @tie_breaks()) < (0, other.roughness, other.tie_breaks())
}

fn Merit.tie_breaks(self) -> (Int, Int, Int, Int, Int) {
  (@across_zero, @digit_count, -@intervals, @off_center, @row)
}

// Of the ticks that give an axis all that it asks for, returns those that are worth most, then
// roundest and then nearest the center. A series with one value has no share to lose, so it takes
// any step that's as round sooner than cross zero.
fn best_ticks(wish: Wish, steps: [Int], lone: Int?, intervals: Int, row: Int) -> Ticks? {
  var granted = List<Ticks>()
  for step in steps {
    for down in 0..=intervals {
      bottom = (wish.low().floor_div(step) - down) * step
      if is_granted(wish, bottom, step, intervals, row) { granted.push(Ticks { bottom, step }) }
    }
  }

  best = try granted.min_by(ticks => {
    crosses = wish.a == wish.b and ticks.cross_zero(intervals)
    roughness = wish.gauge.roughness(ticks.step)
    divisor = 2.pow(roughness) * if wish.a == wish.b { 1 } else { ticks.step }
    (divisor, roughness, crosses, ticks.step != lone, ticks.step)
  })

  step = best.step
  granted.retain(ticks => ticks.step == step)
  granted.min_by(ticks => off_center(wish, ticks, intervals))
}

pub fn best_merit(wishes: [Wish], room: Room) -> Merit? {
  allowed = wishes.map(wish => allowed_steps(wish, room))
  lone = wishes.map(wish => lone_step(wish, room))
  var best: Merit? = none
  for intervals in 1..=room.max_intervals {
    if intervals < room.min_intervals { continue }
    for row in 0..=intervals {
      var axes = List<Ticks>()
      for index, wish in wishes {
        axes.push(best_ticks(wish, allowed[index], lone[index], intervals, row) else break)
      }

      if axes.size < wishes.size { continue }
      next = merit(wishes, axes, intervals, row)
      if best is some(so_far) and not next.is_better_than(so_far) { continue }
      best = next
    }
  }

  best
}

// What's left of the wishes when the level values are prevented. Each axis is tried by itself, with
// the other level values ignored.
pub fn prevented(wishes: [Wish], room: Room) -> List<Wish> {
  without_levels = wishes.map(wish => Wish { ..wish, level: none })
  List.filled_by(wishes.size, index => {
    if wishes[index].level is none { return without_levels[index] }
    var trial = copy without_levels
    trial[index].reach = wishes[index].level
    if best_merit(trial, room) is none { without_levels[index] } else { trial[index] }
  })
}

pub fn freed(wishes: [Wish], limits: [Limit]) -> List<Wish> {
  var result = copy wishes
  for limit in limits {
    match limit {
      :fixed_min(index) => result[index].min = none
      :fixed_max(index) => result[index].max = none
      :height | :max_ticks | :level(_) => panic("only an end can be freed")
    }
  }

  result
}

// A level value is named if it can't be level with the zeros and the earlier values that aren't.
pub fn levels_to_blame(wishes: [Wish], room: Room) -> List<Limit> {
  var kept = wishes.map(wish => Wish { ..wish, level: if wish.level == 0 { 0 } else { none } })
  if best_merit(kept, room) is none { return [] }

  var limits = List<Limit>()
  for index, wish in wishes {
    if (wish.level else 0) == 0 { continue }
    kept[index].level = wish.level
    if best_merit(kept, room) is none {
      kept[index].level = none
      limits.push(:level(index))
    }
  }

  limits
}
