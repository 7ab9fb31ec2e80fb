# Reviews

## 2027-01-08, at 11d7a9c

**No bug found.**

### What I tried
- About 50,000 plots of one to four axes, against a new model in exact fractions. They mixed kinds,
  level values, fixed ends, steady readings and `min_ticks`, with room for up to 30 ticks. Another
  1,000 had room for up to 150. Ticks, labels, shares, tie-breaks and named limits all agreed.
- 6,000 plots of extreme floats, such as subnormals, neighbors and the largest. None panicked or lost
  data, and `share` and `to_float()` were the nearest floats.
- Those and 6,000 ordinary plots from JavaScript and wasm, which gave the same answers as Python.
  README.md's Stet examples, after `stet add`, and the demo. I only built for C, Rust and Go, and
  didn't try Swift or Kotlin.
- 5,000 plots built from a known perfect layout, which all got shares of 1. On 6,000 more, reversing
  the axes, asking for the ticks that the plot had, and calling from eight threads changed no scale.
- Bad input, the extremes of `min_ticks` and `max_ticks`, and labels that just fit.
- Time, on a busy machine. With room for 100 ticks, 200 axes took 1.3 s and 1,000 took 16 s. With room
  for 1,000, 30 axes took 4 s, and five that each span -5e-324 to 1e308 took 15 s.

### For the owner to decide
Each of these follows README.md and NOTES.md, but could hurt a user. The height is 400, and labels
are 12 high.

1. **One awkward fixed end costs the whole chart its layout.** 3 to 88 with a `fixed_min` of 1 gets
   `no_layout`, since the step has to divide 1. So does 0 to 60000 fixed at 0 and 65535, and bytes of
   0 to 15e9 with a `fixed_max` of 16723591168, which could be a machine's memory. So does a count
   that's fixed at 0 and 1, beside -5 to 170 with no level value, since that needs three ticks. The
   end is named each time. Should there be a way to get ticks anyway?
2. **One axis that can't reach its level value takes the zero from the others.** 41 to 143 is level
   at 0, beside 1005 to 1012 that's level at 0 with a `fixed_max` of 1013. The first axis gets 40 to
   150, so its bars lose their zero, though it could have reached it. `level` is `prevented_by` axis
   1's `fixed_max`, just as it would be if the zero were kept. Should the other axes still reach theirs?
3. **The limit that's named may be one that no value would cure.** 41 to 143 and -9.4 to 27.6 are
   level at 0, and 3 to 88 is level at 52.37, as a mean might be. They're prevented by `height`. With
   room for 1,000 ticks, which is the most, they're prevented by `max_ticks`. The obstacle is 52.37,
   which needs a step of 0.01, and it keeps the two zeros apart as well. Should a level value be named?

The gap above 16 PiB is as README.md says, and TICKET.md has settled it.
