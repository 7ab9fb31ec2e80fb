// Draws random wishes for the model, and turns them into the package's input.
import gridlines { Axis, Plot }
import random
import ./model { Gauge, Room, Wish }

pub fn to_plot(room: Room) -> Plot {
  Plot {
    height: F64(2 * room.max_intervals + 1),
    max_ticks: Int.max_value(),
    min_ticks: room.min_intervals + 1,
  }
}

// A plain axis's values are all multiplied by 10^`exponent`, which shouldn't change the layout.
pub fn to_axis(wish: Wish, exponent: Int) -> Axis {
  gauge = wish.gauge
  Axis {
    low: to_float(gauge, min(wish.a, wish.b), exponent),
    high: to_float(gauge, max(wish.a, wish.b), exponent),
    label_height: 1.0,
    level: wish.level.map(value => to_float(gauge, value, exponent)),
    fixed_min: wish.min.map(value => to_float(gauge, value, exponent)),
    fixed_max: wish.max.map(value => to_float(gauge, value, exponent)),
    kind: gauge.kind,
  }
}

fn to_float(gauge: Gauge, tenths: Int, exponent: Int) -> F64 {
  shift = if gauge is :plain { exponent } else { 0 }
  "{tenths * gauge.tenth}e{shift - gauge.places}".to_float() else panic("that's a number")
}

// Generated ends nearly always cut off the data, so these are drawn more as a person would set
// them.
pub fn likely_wish(edit rng: random.Rng) -> Wish {
  extent = [3, 30, 300][rng.below(3)]
  (a, b) = (rng.below(extent + extent / 2) - extent / 2, rng.below(2 * extent) - extent)
  grain = [1, 5, 10, 50, 100][rng.below(5)]
  below = (min(a, b).floor_div(grain) - rng.below(2)) * grain
  above = (max(a, b).ceil_div(grain) + rng.below(2)) * grain
  level: Int? = match rng.below(6) {
    0 | 1 => none
    2 => grain * (rng.below(9) - 4)
    else => 0
  }

  Wish {
    a,
    b,
    level,
    min: if rng.below(5) == 0 { below } else { none },
    max: if rng.below(5) == 0 { above } else { none },
  }
}

// These are on one side of zero, and often flat, so that many layouts tie and only some cross it.
pub fn one_sided_wish(edit rng: random.Rng, sign: Int) -> Wish {
  near = 5 * rng.below(21)
  far = if rng.below(2) == 0 { near } else { near + 5 * rng.below(21) }
  end: Int? = if rng.below(4) == 0 { sign * far.round_up(100) } else { none }
  levels: List<Int?> = [none, 0, 0, sign * near, sign * far]
  Wish {
    a: sign * near,
    b: sign * far,
    level: levels[rng.below(levels.size)],
    min: if sign < 0 { end } else { none },
    max: if sign > 0 { end } else { none },
  }
}

// Whole values keep the best step within the model's list, for up to 199 intervals.
pub fn whole_wish(edit rng: random.Rng) -> Wish {
  a = 10 * (rng.below(81) - 40)
  b = if rng.below(5) == 0 { a } else { 10 * (rng.below(81) - 40) }
  Wish { a, b, level: if rng.below(4) == 0 { none } else { 0 }, min: none, max: none }
}

// Whole ends seldom have a large common divisor, so these often need most of a tall plot's room.
pub fn awkward_wish(edit rng: random.Rng) -> Wish {
  (a, b) = (-10 * rng.below(8), 10 * rng.below(41))
  Wish {
    a,
    b,
    level: if rng.below(4) == 0 { 10 * rng.below(3) } else { 0 },
    min: if rng.below(2) == 0 { a } else { none },
    max: if rng.below(2) == 0 { b } else { none },
  }
}

// These are narrow and far from zero, so a fixed end or a lack of ticks often puts a level value
// out of reach, or leaves it a step that suits no other axis.
pub fn distant_wishes(edit rng: random.Rng) -> List<Wish> {
  var wishes = List<Wish>()
  for _ in 0..2 + rng.below(3) {
    sign = if rng.below(3) == 0 { -1 } else { 1 }
    near = 10 * (5 + rng.below(30))
    far = near + 10 * (1 + rng.below(4))
    end: Int? = if rng.below(3) == 0 { sign * far } else { none }
    levels: List<Int?> = [none, 0, 0, 0, sign * near, sign * far, -sign * 50]
    wishes.push(Wish {
      a: sign * near,
      b: sign * far,
      level: levels[rng.below(levels.size)],
      min: if sign < 0 { end } else { none },
      max: if sign > 0 { end } else { none },
      gauge: if rng.below(4) == 0 { :ones } else { :plain },
    })
  }

  wishes
}

pub fn mixed_wishes(edit rng: random.Rng) -> List<Wish> {
  var wishes = List<Wish>()
  for _ in 0..=rng.below(3) {
    wish = match rng.below(6) {
      0 => one_sided_wish(edit rng, 1)
      1 => one_sided_wish(edit rng, -1)
      2 => awkward_wish(edit rng)
      else => likely_wish(edit rng)
    }

    wishes.push(Wish { ..wish, gauge: Gauge.all[rng.below(Gauge.all.size)] })
  }

  wishes
}
