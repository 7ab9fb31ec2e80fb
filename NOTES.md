# Notes

## Open questions
None.

## Rules that must always hold
1. Every axis has the same number of ticks, evenly spaced, so they all share the gridlines.
2. None of my data falls off its axis.
3. Each tick is an exact multiple of its axis's step.
4. The values that I asked to be level are on one gridline, or I'm told which limit prevents it.
5. An end that I fixed stays where I put it.
6. My labels never overlap, if I draw each one centered on its gridline.
7. No layout that the rules allow, with as many ticks as I asked for, has a greater worth, whatever
   kinds I mix and however many ticks the plot has room for.
8. A series with one value never makes the package stop caring how much height the others use.
9. I'm only refused, or told that my values can't be level, if no layout with enough ticks would do
   whose steps are round or have up to three digits, as each axis's kind counts them. Freeing the
   ends that I'm told of would be enough, and each of them is needed.
10. Every axis reaches its level value, even when they can't be level, unless no layout with enough
    ticks lets that axis do so.
11. A count or a number of bytes never has a tick at a fraction.
12. Every label says exactly its tick's value, and is never rounded.
13. I get at least as many ticks as I asked for, or no layout.
14. If my plot already has enough ticks, asking for that minimum leaves its ticks as they are.
15. If I'm told of level values, dropping them with every end freed makes the rest level, and each
    of them is needed.

## Other rules
- A "fixed limit" is an end of an axis that the caller fixes, the room for ticks, or a level value
  other than 0.
- An axis has one level value at most, and they all share one gridline.
- Between layouts with the same worth, the one with the rounder steps wins, then the one with the
  fewest axes across zero, then the one with fewer digits in its steps (5 before 2.5), then the one
  with more ticks, then the one whose data is nearest the middle, and then the one whose level
  gridline is lowest.
- Spare intervals are split above and below the data, with an odd one above. They don't take an axis
  across zero, unless a level value or a fixed end needs that on the gridlines that were chosen.
- A series with one value takes the smallest of the roundest steps that fit the gridlines, like any
  other, even if that's 2.5 where 5 would do. If a plain axis spans nothing else and the value has
  to be a tick, its step is as README.md gives for one that needn't be, or else the largest power of
  ten that divides the value, if that's finer.
- If any level value is prevented, they all are, even those that could have been level.
- A level value that an axis has to reach counts with its data when spare intervals are split.
- Of two fixed ends that only clash with each other, the later one is named.
- A label height of 0 means that the axis has no labels.
- A round step may have over three digits, as 1024 PiB does.
- An axis is only refused for a value that isn't whole if it has no other mistake.
- A `min_ticks` that the labels leave no room for isn't bad input. It gets `no_layout`, which names
  the plot's height.
- `min_ticks` is never named as a limit in the way, even if a lower one would help. So asking for a
  minimum that the plot already has can change which limits are named, though not its ticks.
