# gridlines

A chart with several value axes looks wrong when each axis draws its own gridlines. This package
chooses the ticks of all the axes together, so that they're round, land on common gridlines and have
their zeros level, while wasting as little height as it can. You draw the chart yourself.

## Laying out a chart

Add the package to a Stet program with `stet add PATH/TO/gridlines charts/gridlines`. Then give
`layout` the plot's height, and each series' range and label height.

```stet
import charts/gridlines { Axis, Plot }

fn main() {
  rain = Axis { low: 41.0, high: 143.0, label_height: 13.0, level: 0.0 }
  temperature = Axis { low: -9.4, high: 27.6, label_height: 13.0, level: 0.0 }
  chosen = gridlines.layout(Plot { height: 260.0 }, [rain, temperature])

  for scale in chosen.scales {
    Console.print("{scale.ticks}, using {scale.share.to_fixed(2)} of the height")
  }

  match chosen.level {
    :on_gridline(row) => Console.print("the zeros are on gridline {row}")
    :prevented_by(limits) => Console.print("the zeros are kept apart by {limits}")
    :not_requested => {}
  }
}
```
```text
[-50, 0, 50, 100, 150], using 0.51 of the height
[-10, 0, 10, 20, 30], using 0.93 of the height
the zeros are on gridline 1
```

demo/main.stet is a whole program that prints this chart as SVG.

For Python, run `stet build --lib python gridlines.stet -o dist/python`, and install the wheel that
it writes. The package also builds for C, Rust, Go, JavaScript, wasm, Swift and Kotlin.

```python
from stet_gridlines import Axis, Plot, layout

chosen = layout(Plot(260), [Axis(41, 143, 13, level=0), Axis(-9.4, 27.6, 13, level=0)])
print([tick.text() for tick in chosen.scales[1].ticks])  # ['-10', '0', '10', '20', '30']
```

### What you give it

| Field | Meaning |
|-|-|
| `Axis.low`, `high` | The range of the series. |
| `Axis.label_height` | The height of one label, in the plot's unit. |
| `Axis.level` | An optional value, usually 0, to put on the same gridline as the other axes' level values. The axis reaches it even if the data doesn't. |
| `Axis.fixed_min`, `fixed_max` | An optional value that has to be the lowest or the highest tick. |
| `Axis.kind` | What the axis measures: `plain`, which is the default, `count`, `seconds`, `bytes` or `degrees`. |
| `Plot.height` | The distance from the lowest gridline to the highest. |
| `Plot.label_spacing` | Gridlines are at least this many of the tallest label apart. The default is 2, and at 1 labels may touch. |
| `Plot.max_ticks` | The most ticks on an axis. The default is 100, and anything above 1,000 counts as 1,000. |
| `Plot.min_ticks` | The fewest ticks on an axis. The default is 2, and anything below 2 counts as 2. |

### What you get

A `Layout` has the `tick_count`, a `Scale` for each axis, and `level`, which says what became of the
level values. A `Scale` has its `step`, its `ticks` from bottom to top, their `labels`, and the
`share` of the height that its data uses. Place each tick by its position in the list, since the
gridlines are evenly spaced.

`layout` fails with a `Problem` on bad input, such as a NaN. It fails with `no_layout` if there are
no ticks even without the level values, as when a fixed end would cut off data.

## What's proved

For any mix of kinds, it's proved that every layout keeps these rules:

- Every axis has the same number of ticks, from `min_ticks` to `max_ticks`, and from 2 to 1,000.
- Each tick is an exact multiple of its axis's step, and one step above the tick before it.
- Every axis contains all of its data, and a fixed end is its first or last tick.
- If `level` names a gridline, every level value is the tick on that gridline. It's `not_requested`
  exactly when you gave no level value.
- The gridlines leave the room that you asked for between labels.
- Each tick has a label. Unless the axis is plain, that's exactly as [Kinds](#kinds) says, and no
  tick is at a fraction of the smallest unit.

A layout is *possible* if it keeps those rules, and its steps are round or have up to three digits.
It's also proved, against every possible layout on a plot of any size, that:

- Bad input is refused for a mistake that it has. Good input is only refused if no layout is
  possible even without the level values.
- The level values share a gridline whenever that's possible. Zeros always do, if no end is fixed
  and there's room for three ticks and for `min_ticks`.
- The limits that are named follow [Named limits](#named-limits), and every axis reaches its level
  value unless no layout lets it.
- The steps are allowed. No layout with allowed steps that does as much for the level values has a
  greater worth, or the same worth and rounder steps. [How it chooses](#how-it-chooses) defines
  those terms.
- Raising `min_ticks` as far as the number of ticks that a plot already gets gives the same scales.

The proofs are about exact decimals, and about calls that return. That a series' `low` is still at
most its `high` once they're decimals is checked on every call.

## What's only tested

- Reading your floats as decimals, printing a tick or a plain axis's label, and the floats that
  `to_float()` and `share` give are only tested. So is that no input causes a panic.
- The later tie-breaks, crossing zero only when needed, where spare intervals go, which round step a
  steady reading gets, and which of two clashing ends is named are compared with a model that tries
  every step and offset. Its plots have room for up to 131 ticks, or 34 if they have fixed ends or
  an axis that isn't plain.
- Python, C, Rust and Go are tested for getting the same texts. For JavaScript, wasm, Swift and
  Kotlin, the test only checks that the calls are declared.

## The finer rules

NOTES.md has a few more, such as the later tie-breaks.

### How it chooses

A plain step is *round* if it's 1, 2, 2.5 or 5 times a power of ten. Only round steps are *allowed*,
unless the axis must have a tick other than 0, for a fixed end or a level value that isn't
prevented. Then a step may have up to three digits, so an axis that's fixed at 360 may get a step of
90, but one that's fixed at 0 and 65535 may be refused.

A layout's *worth* is the series' shares multiplied together, and halved once for each digit of each
step that isn't round. The greatest worth wins, compared exactly. So two series that get 50% each
beat 20% and 80%, and a step of 4 only beats a round one if it more than doubles the product. A tie
goes first to the rounder steps, which have fewer digits in all those that aren't round, and then to
the layout with the fewest axes that cross zero.

Level values come before worth, however much height that costs. If they can't be level, you get the
best layout in which each axis still reaches its own, so bars keep their zero. The value then
needn't be a tick, and shares are still those of the data alone. A level value is ignored only if no
layout lets its axis reach it, whatever the others do, as when it's below the axis's `fixed_min`.

### Named limits

`prevented_by` and `no_layout` each name at least one limit in the way. Give `rain` a
`fixed_min: 0.0` in the first example, and its last line is `the zeros are kept apart by [axis 0's
fixed_min]`.

If freeing fixed ends would help, those are named. Freeing them all is enough, and each of them is
needed. For `no_layout`, that's enough to get a layout, whose values may still not be level.

Otherwise, whichever of `height` and `max_ticks` rule out one more tick are named, though raising
them may not help. After those, `prevented_by` names the level values in the way, in the order of
their axes, as in `[the plot's height, axis 2's level]`. They're judged with every end freed. A
value is named if it isn't 0, and can't be level with the zeros and the earlier values that weren't
named. Dropping them all would then make the rest level, and each of them is needed. If the zeros
alone couldn't be level, none is named.

### A minimum number of ticks

A small count can strip a chart of its gridlines. Errors of 0 to 1, beside a latency of up to 0.34
seconds, get just `0, 1` and `0, 500 ms`. With `Plot { height: 400.0, min_ticks: 5 }`, they get `0`
to `4` and `0` to `400 ms`.

Only layouts with at least `min_ticks` count, both when the best is chosen and when limits are
named. Labels are never crowded to meet the minimum, so if they leave no room for it, `no_layout`
names the `height`. A minimum above 2 fails with `bad_min_ticks` if it's more than `max_ticks` or
1,000, and the input has no other mistake.

### Kinds

An axis's kind gives it steps and labels that suit what it measures, and kinds mix freely. In
Python, you'd pass `kind=Kind.bytes`.

```stet
import charts/gridlines { Axis, Plot }

fn main() {
  memory = Axis { low: 1.2e9, high: 7.3e9, label_height: 12.0, level: 0.0, kind: :bytes }
  latency = Axis { low: 0.012, high: 0.34, label_height: 12.0, level: 0.0, kind: :seconds }
  requests = Axis { low: 800.0, high: 13_400.0, label_height: 12.0, level: 0.0, kind: :count }

  for scale in gridlines.layout(Plot { height: 400.0 }, [memory, latency, requests]).scales {
    Console.print(scale.labels.join(", "))
  }
}
```
```text
0, 1 GiB, 2 GiB, 3 GiB, 4 GiB, 5 GiB, 6 GiB, 7 GiB
0, 50 ms, 100 ms, 150 ms, 200 ms, 250 ms, 300 ms, 350 ms
0, 2k, 4k, 6k, 8k, 10k, 12k, 14k
```

| Kind | Units | Round steps |
|-|-|-|
| `count` | 1, k, M, G, T, each 1,000 of the last | The plain ones that are whole: 1, 2, 5, 10, 20, 25, 50 and so on. |
| `seconds` | ns, µs, ms, s, min, h, d | 1, 2, 5, 10, 20, 25, 50, 100, 200, 250 or 500 ns, µs or ms. 1, 2, 5, 10, 15 or 30 s or min. 1, 2, 3, 6 or 12 h. Any round count of days. |
| `bytes` | B, KiB, MiB, GiB, TiB, PiB, each 1,024 of the last | Every power of two, from 1. |
| `degrees` | ° | 1, 2, 5, 10, 15, 30, 45, 90 or 180. Any round count times 360. |

Values, steps and ticks stay in ones, seconds, bytes or degrees, and may be negative. The data may
hold fractions, but every step is a whole number of the smallest unit. A level value or a fixed end
that isn't fails with `not_whole`, which names the axis.

An axis's unit is the largest that divides its step. A label is its tick as a whole number of that
unit, such as `-3k`, `90 min` or `45°`, and zero is `0`. A step's digits are counted in that unit
too, without zeros at the end, so 30 min has one and 512 MiB has three. A plain axis's labels are
its ticks as they print.

### Steady readings

A series with one value has a share of 0 and is left out of the product, but its step's digits
count. If its axis spans nothing else, the step is the largest that, times the most intervals that
there's room for, is at most the value's distance from zero. For zero, the step is 1.

On a plain axis where the value needn't be a tick, that step is a power of ten. So a steady 1013.25
gets 940 to 1100 by 10, if there's room for 17 ticks. Any other kind takes a round step, which
divides the value if that has to be a tick, or the smallest unit if there's no such step.

### Floats and text

Each float stands for the decimal that it prints as, so 0.1 is exactly one tenth. A rounding error
counts as data, so round the values that you compute. A low of `0.3 - 0.1 - 0.2` is just below zero,
and gives every axis that's level with it a negative tick. A series of 0.3 to `0.1 + 0.2` isn't a
steady reading, and gets ticks with 18 places.

A whole number above 2^53 may be rounded on its way in. Above 16 PiB, a float's decimal may be a few
bytes off its binary value, so an end that's fixed at 32 PiB gets `no_layout`.

A tick prints exactly, with the same places as the rest of its axis. Its `to_float()` is the nearest
float, which can be the same for several ticks. In every language, `to_text()` gives the text of a
tick, a step, a limit or a problem. For a tick, that's `Number.toText(tick)` in JavaScript. In C,
it's `gridlines_Number_to_text(&tick)`, and you free the text with `gridlines_drop_Text`.

### Speed

The time grows with the square of the ticks that there's room for. Prevented level values take
longer, since the limits are tried one by one.

| Plot | Time |
|-|-|
| Two plain axes on 400 pixels | About 0.1 ms |
| Two axes of any kinds on 400 pixels | Usually under 1 ms, or a few ms with fixed ends |
| The slowest such pair that we've found, such as the last 10 ms before an end fixed at 30 days, or ends above 1e20 | About 50 ms |
| Ten plain axes with room for 100 ticks | About 6 ms |
| Two plain, level axes with room for 1,000 ticks | About 0.1 s |

## Working on the package

Run `stet prove --thorough`, and then `stet test --thorough --scripts`. The scripts need Python and
the compilers for C, Rust and Go, as `python3`, `cc`, `cargo` and `go`.

| Where | What goes there |
|-|-|
| gridlines.stet | `layout`, which is the place to start reading. |
| promises.stet, rules.stet, kind_rules.stet | The terms that the claims use. Keep them apart from the code that they judge. |
| proofs/ | The lemmas, in a file named after the one that they serve. |
| NAME.tests | The tests of NAME.stet. samples.tests has the helpers that the tests share. |
| tests/ | Tests in Stet that see only what a caller sees, with a file for each rule. Those on generated input are in properties.tests, or in model_comparisons.tests if they use the slow model. |
| hosts/ | Programs and tests in other languages, which call the built package. |
| test/ | The scripts that build the package for other languages, and run what's in hosts/. |
