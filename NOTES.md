# Notes

## Open questions
None.

## Rules that must always hold
1. Every axis has the same number of ticks, evenly spaced, so they all share the gridlines.
2. None of my data falls off its axis, and an end that I fixed stays where I put it.
3. Each tick is an exact multiple of its axis's step. A count or a number of bytes never has a tick
   at a fraction.
4. Every label says exactly its tick's value, and is never rounded. My labels never overlap, if I
   draw each one centered on its gridline.
5. I get at least as many ticks as I asked for, or no layout. If my plot already has enough, asking
   for that minimum leaves its ticks as they are.
6. I get a layout, with my level values on one gridline, if any with enough ticks would do whose
   steps are round or have up to three digits, as each axis's kind counts them. Otherwise I'm told
   which limits prevent it. Freeing the ends that I'm told of would be enough, and dropping the
   level values that I'm told of, with every end freed, makes the rest level. Each of those ends and
   values is needed.
7. Every axis reaches its level value, even when they can't be level, unless no layout with enough
   ticks lets that axis do so.
8. No layout that the rules allow, with as many ticks as I asked for, has a greater worth, whatever
   kinds I mix and however many ticks the plot has room for. A series with one value never makes the
   package stop caring how much height the others use.

## Other rules
- Between layouts that still tie after the two tie-breaks in README.md, the one with fewer digits in
  its steps wins (5 before 2.5), then the one with more ticks, then the one whose data is nearest
  the middle, and then the one whose level gridline is lowest.
- Spare intervals are split above and below the data and any level value that the axis has to reach,
  with an odd one above. They don't take an axis across zero, unless a level value or a fixed end
  needs that on the gridlines that were chosen.
- A series with one value takes the smallest of the roundest steps that fit the gridlines, like any
  other, even if that's 2.5 where 5 would do. If a plain axis spans nothing else and the value has
  to be a tick, its step is as README.md gives for one that needn't be, or else the largest power of
  ten that divides the value, if that's finer.
- If any level value is prevented, they all are, even those that could have been level.
- Of two fixed ends that only clash with each other, the later one is named.
- `min_ticks` is never named as a limit in the way, even if a lower one would help. So asking for a
  minimum that the plot already has can change which limits are named, though not its ticks.
- A label height of 0 means that the axis has no labels.
- A round step may have over three digits, as 1024 PiB does.
- Input with several mistakes is refused for the first, in this order: the height, the label
  spacing, having no axes, each axis in turn, and `min_ticks`. On one axis, the order is its label
  height, a value that isn't finite, a low above its high, and a value that isn't whole.
