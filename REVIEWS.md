# Reviews

## 2027-01-08, at 11d7a9c

**No bug found.**

### What I tried
- About 50,000 plots of one to four axes, against a new model in exact fractions. They mixed kinds,
  level values, fixed ends, steady readings and `min_ticks`, with room for up to 30 ticks. Another
  1,000 had room for up to 150. Ticks, labels, shares, tie-breaks and named limits all agreed.
- 6,000 plots of extreme floats, such as subnormals, neighbors and the largest. None panicked or lost
  data, and `share` and `to_float()` were the nearest floats.
- Those and 6,000 ordinary plots from JavaScript and wasm, which gave the same answers as Python.
  README.md's Stet examples, after `stet add`, and the demo. I only built for C, Rust and Go, and
  didn't try Swift or Kotlin.
- 5,000 plots built from a known perfect layout, which all got shares of 1. On 6,000 more, reversing
  the axes, asking for the ticks that the plot had, and calling from eight threads changed no scale.
- Bad input, the extremes of `min_ticks` and `max_ticks`, and labels that just fit.
- Time, on a busy machine. With room for 100 ticks, 200 axes took 1.3 s and 1,000 took 16 s. With room
  for 1,000, 30 axes took 4 s, and five that each span -5e-324 to 1e308 took 15 s.

### For the owner to decide
Each of these follows README.md and NOTES.md, but could hurt a user. The height is 400, and labels
are 12 high.

1. **One awkward fixed end costs the whole chart its layout.** 3 to 88 with a `fixed_min` of 1 gets
   `no_layout`, since the step has to divide 1. So does 0 to 60000 fixed at 0 and 65535, and bytes of
   0 to 15e9 with a `fixed_max` of 16723591168, which could be a machine's memory. So does a count
   that's fixed at 0 and 1, beside -5 to 170 with no level value, since that needs three ticks. The
   end is named each time. Should there be a way to get ticks anyway?
2. **One axis that can't reach its level value takes the zero from the others.** 41 to 143 is level
   at 0, beside 1005 to 1012 that's level at 0 with a `fixed_max` of 1013. The first axis gets 40 to
   150, so its bars lose their zero, though it could have reached it. `level` is `prevented_by` axis
   1's `fixed_max`, just as it would be if the zero were kept. Should the other axes still reach theirs?
3. **The limit that's named may be one that no value would cure.** 41 to 143 and -9.4 to 27.6 are
   level at 0, and 3 to 88 is level at 52.37, as a mean might be. They're prevented by `height`. With
   room for 1,000 ticks, which is the most, they're prevented by `max_ticks`. The obstacle is 52.37,
   which needs a step of 0.01, and it keeps the two zeros apart as well. Should a level value be named?

The gap above 16 PiB is as README.md says, and TICKET.md has settled it.

## 2027-01-08, at 3c730e7

**No bug found.** I looked where the review above didn't.

### What I tried
- 20,000 plots from C, Rust and Go, including bad input and values around 2^31, 2^53 and 2^63. The
  labels, shares, `to_float()` and named limits were the same as Python's, to the bit. Go also ran
  as 32-bit, and from 16 goroutines. On 2,000 of them, valgrind and Go's race detector found nothing.
- `stet release`, as a package and for Python. Both pass, and the released wheel gave those answers
  too. Swift and Kotlin build and have `minTicks`, but there's no compiler here to call them with.
- About 25,000 plots that were changed and laid out again, 1,000 of them with room for 151 to 1,000
  ticks. I turned them upside down, multiplied a plain axis by a power of ten, fixed the ends at the
  ticks that they got, lowered `max_ticks` to the count that they got, and freed the named ends,
  all together and all but one. Each answer changed only as it should.
- Python's large ints, Decimals and Fractions, misnamed fields in JavaScript, floats with rounding
  errors, and times since 1970.
- A search for slow input, with fixed ends that clash. Two axes took at most about 25 ms on a
  400-pixel plot, and 1 s with room for 1,000 ticks. Naming 100 ends among 200 axes took 1 s with
  room for 100.

### For the owner to decide
The three questions above are still open. These could hurt a user too. The height is 400, and labels
are 12 high.

4. **Level values are granted at any cost in height.** 41 to 143 is level at 0, beside 998 to 1013
   that's level at 1013. The first axis gets -3000 to 200, and uses 3% of the height. With 997 for
   998, the values are prevented, and it gets 0 to 160 and 64%. A count of 940 to 990 that's level at
   971, beside the same first axis, gets 0 to 3884 and 1%. Only `share` shows it. Should a caller be
   able to set the least share that being level is worth?
5. **A float's rounding error counts as data.**
   - 0.3 to `0.1 + 0.2` isn't a steady reading. It gets a share of 1, and nine ticks from
     `0.300000000000000000` to `0.300000000000000040`. `to_float()` gives just two different floats
     for them, so a chart that places ticks by it draws them on top of each other.
   - `0.3 - 0.1 - 0.2` to 100 is level at 0, beside 41 to 143 that's level at 0. Both axes get a
     negative tick, and the second uses 46% of the height, where an exact 0 gives it 68%. With a
     `fixed_min` of 0 on the first, there's `no_layout`.
   - Python rounds an int to a float without a word, so a count of 0 to `10**18 + 1` ends at 10^18.

   Should README.md tell callers to round what they compute?
6. **JavaScript and C have no call that prints a tick, a step or a limit.** README.md says that a
   tick prints exactly, and it does in the two languages that it shows. In JavaScript, `${tick}` is
   `[object Object]`. `labels` has each tick's text, but with a unit unless the axis is plain.
   Should they get such a call, as Python, Rust and Go have?

## What became of the six questions

The owner has settled them all, and README.md has the rules. 1 and 4 stay as they are. For 2, each
axis reaches its own level value if it can. For 3, a level value can be named. For 5, the answers
stay, and README.md warns of them. For 6, every language has `to_text`.
