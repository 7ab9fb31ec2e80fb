# gridlines

Chooses ranges for several value axes on one plot together, so that their round ticks land on
common gridlines and their zeros line up. It weighs tick counts, steps and offsets for all the axes
at once, and returns exact decimal ticks, their labels and the share of the height that each series
uses. An axis can be plain, or hold counts, seconds, bytes or degrees.

Add it to a Stet program with `stet add PATH/TO/gridlines charts/gridlines`.

```stet
import charts/gridlines { Axis, Plot }

fn main() {
  rain = Axis { low: 41.0, high: 143.0, label_height: 13.0, level: 0.0 }
  temperature = Axis { low: -9.4, high: 27.6, label_height: 13.0, level: 0.0 }
  chosen = gridlines.layout(Plot { height: 260.0 }, [rain, temperature])

  for scale in chosen.scales {
    Console.print("{scale.ticks}, using {scale.share.to_fixed(2)} of the height")
  }

  match chosen.level {
    :on_gridline(row) => Console.print("the zeros are on gridline {row}")
    :prevented_by(limits) => Console.print("the zeros are kept apart by {limits}")
    :not_requested => {}
  }
}
```
```text
[-50, 0, 50, 100, 150], using 0.51 of the height
[-10, 0, 10, 20, 30], using 0.93 of the height
the zeros are on gridline 1
```

Give `rain` a `fixed_min: 0.0`, and the last line is `the zeros are kept apart by [axis 0's
fixed_min]`. demo/main.stet is a whole program that prints this chart as SVG.

For Python, `stet build --lib python gridlines.stet -o dist/python` writes a wheel:

```python
from stet_gridlines import Axis, Plot, layout

chosen = layout(Plot(260), [Axis(41, 143, 13, level=0), Axis(-9.4, 27.6, 13, level=0)])
print([tick.text() for tick in chosen.scales[1].ticks])  # ['-10', '0', '10', '20', '30']
```

## What you give it

Each float stands for the decimal that it prints as, so 0.1 is exactly one tenth.

A rounding error counts as data, so round the values that you compute before you pass them. A low of
`0.3 - 0.1 - 0.2` is just below zero, and gives every axis that's level with it a negative tick. A
series of 0.3 to `0.1 + 0.2` isn't a steady reading, and gets ticks with 18 places. Values are
floats, so a whole number above 2^53 may be rounded on its way in.

| Field | Meaning |
|-|-|
| `Axis.low`, `high` | The range of the series. |
| `Axis.label_height` | The height of one label, in the plot's unit. |
| `Axis.level` | Optional. A value, usually 0, to put on the same gridline as the other axes' level values. The axis reaches it even if the data doesn't. See below for when they can't be level. |
| `Axis.fixed_min`, `fixed_max` | Optional. The lowest or highest tick is exactly this. |
| `Axis.kind` | `plain`, which is the default, `count`, `seconds`, `bytes` or `degrees`. See [Kinds](#kinds). |
| `Plot.height` | The distance from the lowest gridline to the highest. |
| `Plot.label_spacing` | Gridlines are at least this many of the tallest label apart. The default is 2, and at 1 labels may touch. |
| `Plot.max_ticks` | The most ticks on an axis. The default is 100. Anything above 1,000 counts as 1,000, also when limits are named. The time grows with the square of the count that fits. |
| `Plot.min_ticks` | The fewest ticks on an axis. The default is 2, and anything below 2 counts as 2. Above 2, it fails with `bad_min_ticks` if it's more than `max_ticks` or 1,000, and the input has no other mistake. See [A minimum number of ticks](#a-minimum-number-of-ticks). |

## What you get

A `Layout` has the `tick_count`, a `Scale` for each axis, and `level`. A `Scale` has its `step`, its
`ticks` from bottom to top, its `share`, and `labels`, one for each tick. A tick prints exactly, with
the same places as the rest of its axis, and `to_float()` gives its nearest float.

Place a tick by its position in the list, since the gridlines are evenly spaced. Don't place it by
`to_float()`, which can be the same for several ticks if the range is very narrow.

In every language, `to_text()` gives the text of a tick, a step, a limit or a problem, as Stet
prints it. For a tick, that's `Number.toText(tick)` in JavaScript. In C, it's
`gridlines_Number_to_text(&tick)`, and you free the text with `gridlines_drop_Text`. `Limit` and
`Problem` have the same call.

If the level values can't share a gridline, `level` names the limits in the way. Those are fixed
ends that would allow it if you freed them all. If freeing every end wouldn't help, they're the
plot's `height` or `max_ticks`, and then the level values in the way, in the order of their axes.

Level values are judged with every end freed, on the room that the plot has. Dropping all that are
named would then make the rest level, and each of them is needed. A level value of 0 is never named,
and if the zeros alone couldn't be level, no other is. Otherwise, a value is named if it can't be
level with the zeros and the earlier values that weren't named. So if two axes are level at 0, and a
third at its mean of 52.37, you may get `[the plot's height, axis 2's level]`.

Each axis then still reaches its own level value if any layout with enough ticks lets it, whatever
the other axes can reach, so bars keep their zero. Those that can reach theirs can do so together,
and you get the best layout in which they all do. The value needn't be a tick, and shares are still
those of the data alone. A level value that can't be reached, such as one below its axis's
`fixed_min`, is ignored.

`layout` fails with a `Problem` on bad input, such as a NaN. It fails with `no_layout` if there are
no ticks even without the level values. That happens if a fixed end would cut off data, for example.
It names ends or the room in the same way, but never a level value.

## How it chooses

This describes plain axes, and [Kinds](#kinds) says what differs for the others.

A round step is 1, 2, 2.5 or 5 times a power of ten. A step is always round, unless its axis must
have a tick other than 0, for a fixed end or a level value that isn't prevented. Every tick is a
multiple of its step, so an axis that's fixed at 360, or level at 32, may get a step such as
90 or 8. That has at most three digits, so an axis that's fixed at 0 and 65535 may be refused.

A layout's *worth* is the series' shares of the height multiplied together, and halved once for each
digit of each step that isn't round. The greatest worth wins, compared exactly. So two series that
get 50% each beat 20% and 80%, and a step of 4 only beats a round one if it more than doubles the
product. The same measure is used with level values, without them, and when they're prevented.

A series with one value is left out of the product, but its step's digits count. It still gets its
ticks, its level value and a share of 0. If its axis spans nothing else and the value needn't be a
tick, the step is the largest power of ten that, times the most intervals that there's room for, is
at most the value's distance from zero. So a steady 1013.25 gets 940 to 1100 by 10, if there's room
for 17 ticks. For zero, the step is 1.

A tie goes first to the rounder steps, which have fewer digits in all those that aren't round, and
then to the layout with the fewest axes that cross zero.

Two axes on a 400-pixel plot take about 0.1 ms, and ten axes with room for 100 ticks about 6 ms.
With room for 1,000 ticks, two level axes take about 0.1 s. If the level values are prevented, the
limits that could be in the way are tried one by one, which takes longer.

## A minimum number of ticks

A small count can strip a chart of its gridlines. Errors of 0 to 1, beside a latency of up to 0.34
seconds, get just `0, 1` and `0, 500 ms`. With `Plot { height: 400.0, min_ticks: 5 }`, or
`Plot(400, min_ticks=5)` in Python, they get `0` to `4` and `0` to `400 ms`.

Only layouts with at least `min_ticks` count, both when the best is chosen and when limits are
named. So a count that's fixed at 0 and 3 can't have five ticks, and gets `no_layout`, which names
its `fixed_max`. Labels are never crowded to meet the minimum. If they leave no room for it,
`no_layout` names the `height`.

## Kinds

An axis's kind gives it steps and labels that suit what it measures. Kinds mix freely, as on this
dashboard:

```stet
import charts/gridlines { Axis, Plot }

fn main() {
  memory = Axis { low: 1.2e9, high: 7.3e9, label_height: 12.0, level: 0.0, kind: :bytes }
  latency = Axis { low: 0.012, high: 0.34, label_height: 12.0, level: 0.0, kind: :seconds }
  requests = Axis { low: 800.0, high: 13_400.0, label_height: 12.0, level: 0.0, kind: :count }

  for scale in gridlines.layout(Plot { height: 400.0 }, [memory, latency, requests]).scales {
    Console.print(scale.labels.join(", "))
  }
}
```
```text
0, 1 GiB, 2 GiB, 3 GiB, 4 GiB, 5 GiB, 6 GiB, 7 GiB
0, 50 ms, 100 ms, 150 ms, 200 ms, 250 ms, 300 ms, 350 ms
0, 2k, 4k, 6k, 8k, 10k, 12k, 14k
```

In Python, that's `Axis(1.2e9, 7.3e9, 12, level=0, kind=Kind.bytes)` and `scale.labels`.

| Kind | Units | Round steps |
|-|-|-|
| `count` | 1, k, M, G, T, each 1,000 of the last | The plain ones that are whole: 1, 2, 5, 10, 20, 25, 50 and so on. |
| `seconds` | ns, µs, ms, s, min, h, d | 1, 2, 5, 10, 20, 25, 50, 100, 200, 250 or 500 ns, µs or ms. 1, 2, 5, 10, 15 or 30 s or min. 1, 2, 3, 6 or 12 h. Any round count of days. |
| `bytes` | B, KiB, MiB, GiB, TiB, PiB, each 1,024 of the last | Every power of two, from 1. |
| `degrees` | ° | 1, 2, 5, 10, 15, 30, 45, 90 or 180. Any round count times 360. |

Values, steps and ticks stay in ones, seconds, bytes or degrees, and may be negative.

- **Steps.** Every step is a whole number of the smallest unit. The axis's unit is the largest that
  divides its step. Digits are counted in that unit, without zeros at the end, so 7 d and 30 min
  have one, and 512 MiB has three.
- **Labels.** A label is its tick as a whole number of the axis's unit, such as `250`, `-3k`,
  `90 min`, `1536 MiB` or `45°`. Zero is `0`. A plain axis's labels are its ticks as they print.
- **Fractions.** The data may hold fractions. A level value or a fixed end that isn't a whole number
  of the smallest unit fails with `not_whole`, which names the axis.
- **A steady reading.** If the axis spans just one value, its step is the largest round one that,
  times the most intervals that there's room for, is at most the value's distance from zero. If the
  value has to be a tick, only steps that divide it count. If there's none, it's the smallest unit.
  For zero, it's 1.

Above 16 PiB, the decimal that a float prints as may be a few bytes off its binary value. So an end
that's fixed at 32 PiB, for example, isn't read as a power of two, and gets `no_layout`.

Two axes of any kinds on a 400-pixel plot usually take under 1 ms, or a few ms with fixed ends.
The slowest that we've found take about 50 ms. Their data is in a very narrow range beside a fixed
end or a level value with many divisors, such as the last 10 ms of 30 days, or has ends above 1e20.

## What's proved

All of this holds for any mix of kinds. In every layout that's returned:

- Every axis has the same number of ticks, from `min_ticks` to `max_ticks`, and from 2 to 1,000.
- Each tick is an exact multiple of its axis's step, and one step above the tick before it.
- Every axis contains all of its data, and a fixed end is its first or last tick.
- If `level` names a gridline, every level value is the tick on that gridline. It's `not_requested`
  exactly when you gave no level value.
- The gridlines leave the room that you asked for between labels.
- No tick is at a fraction of a count, a byte, a degree or a nanosecond.
- Each tick has a label. Unless the axis is plain, it's `0` or the tick's exact value, as a whole
  number of the largest unit that divides the step, followed by that unit's name.

The rest compares the answer with every *possible* layout, on a plot of any size. A layout is
possible if it keeps the rules above, including `min_ticks`, and its steps are round or have up to
three digits. rules.stet and kind_rules.stet define it.

- Bad input is refused, for a mistake that it has, and with `bad_min_ticks` only if it has no other.
  Good input fails only with `no_layout`, and only if no layout is possible even without the level
  values.
- The level values share a gridline whenever that's possible. Zeros always do, if no end is fixed
  and there's room for three ticks and for `min_ticks`.
- `prevented_by` and `no_layout` name at least one limit.
  - If they name fixed ends, freeing them all would be enough, and each of them is needed. For
    `prevented_by`, that's enough to make the values level. For `no_layout`, it's enough to get a
    layout, whose values may still not be level.
  - If freeing every end wouldn't help, they name whichever of `height` and `max_ticks` rule out one
    more tick. That's no promise that raising them would help.
  - After those, `prevented_by` names just the level values that [What you get](#what-you-get)
    describes. If it names any, dropping them all with every end freed makes the rest level, and
    each of them is needed. It names none only if the zeros alone couldn't be level.
- Level or not, every axis reaches its level value, unless no possible layout lets that axis do so,
  even with the other level values ignored.
- Each step is round, unless its axis must have a tick other than 0.
- No possible layout with such steps has a greater worth, or the same worth and rounder steps. Level
  values come before worth, so this is among the layouts that have them level. If there's none, it's
  among those that reach each one that can be reached.
- If a plot gets some number of ticks, raising its `min_ticks` as far as that number gives the same
  scales.

The proofs are about exact decimals, and about calls that return. That a series' `low` is still at
most its `high` once they're decimals is checked on every call.

These are only tested:

- Reading your floats as decimals, printing a tick or a plain axis's label, and the floats that
  `to_float()` and `share` give.
- The other tie-breaks, that no axis crosses zero without need, where spare intervals go, which
  round step a series with one value gets, and which of two clashing ends is named. These are
  compared with a model that tries every step and offset, on plots with room for up to 131 ticks, or
  34 if they have fixed ends or an axis that isn't plain.
- That Python, C, Rust and Go get the same texts. For JavaScript, wasm, Swift and Kotlin, the test
  only checks that the calls are declared.
- That no input causes a panic, on floats of every size.

## Working on the package

Run `stet prove --thorough`, and then `stet test --thorough --scripts`. The scripts need Python and
the compilers for C, Rust and Go, as `python3`, `cc`, `cargo` and `go`.

| Where | What goes there |
|-|-|
| gridlines.stet | `layout`, which is the place to start reading. |
| promises.stet, rules.stet, kind_rules.stet | The terms that the claims use. Keep them apart from the code that they judge. |
| proofs/ | The lemmas, in a file named after the one that they serve. |
| NAME.tests | The tests of NAME.stet. samples.tests has the helpers that the tests share. |
| tests/ | Tests in Stet that see only what a caller sees, with a file for each rule. Those on generated input are in properties.tests, or in model_comparisons.tests if they use the slow model. |
| hosts/ | Programs and tests in other languages, which call the built package. |
| test/ | The scripts that build the package for other languages, and run what's in hosts/. |
