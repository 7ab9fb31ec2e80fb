# Notes

## Open questions
- **What is a "fixed limit"?** It's taken to be an end of an axis that the caller fixes, so that the
  first or last tick is exactly that value. The room for ticks counts as one too.
- **May there be several sets of level values?** For now each axis has at most one level value, and
  they all share one gridline.
- **Whose waste counts?** The total over all axes, and not that of the worst one.
- **What if no round step divides a value that has to be a tick,** such as 360 or 32 °F? The value
  wins, and that axis gets a step that isn't round.

## Rules that must always hold
1. Every axis has the same number of ticks, evenly spaced, so they all share the gridlines.
2. None of my data falls off its axis.
3. Each tick is an exact multiple of its axis's step.
4. The values that I asked to be level are on one gridline, or I'm told which limit prevents it.
5. An end that I fixed stays where I put it.
6. My labels never overlap, if I draw each one centered on its gridline.
7. No layout with steps as round wastes less height.

## Other rules
- Between layouts that waste the same height, the one with fewer digits in its steps wins (5 before
  2.5), then the one with more ticks, and then the one whose data is nearest the middle.
- Spare intervals are split above and below the data, with an odd one above. They don't take an axis
  across zero, unless a level value or a fixed end needs that.
- A series with one value has a share of 0. If the axis spans nothing else, its step is the place of
  the value's first digit, or of its last if the value is level or fixed, and 1 for zero.
- If any level value is prevented, they're all ignored, even those that could have been level.
- Of two fixed ends that only clash with each other, the later one is named.
- A label height of 0 means that the axis has no labels.
