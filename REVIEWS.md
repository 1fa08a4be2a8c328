# Reviews

## 2027-01-08, at a60d261

One bug was found.

**Tried.** Slip in both directions, on the way out and on a second way in; wrongly named joints; repeats,
retries and joins; and the examples under README.md's Limits. On 2,000 random runs, there was no panic,
`--tenths` matched rounding by hand, the totals matched a count of millimetres, the log had the
comparison's new rows, and resets changed nothing. Odd names and numbers, CR LF, a link, a pipe, a full
disk, a run given twice, the report as input, and the example cut at each byte were all handled. A
million lines of pulses took 3 s, 40,000 defects marked on the way out 2 s, and ten billion samples
with slip 191 s.

### Bug: a defect that's marked after backing up can lose its whole length, with no warning

    pipe 20
    wheel 25
    joint J1 10
    survey A
    pulses 0 1320*100
    at J1
    pulses 2310*45   # Back 5 m for a second look. The cable slips, and 4.5 m is counted.
    pulses 1320*40   # Forward 4 m.
    start crack
    pulses 1320*5    # Forward 0.5 m.
    end crack
    pulses 1320*5    # Forward 0.5 m.
    at J1

**The right answer** is a crack about 0.5 m long, from about 9.0 to 9.5. SPEC.md has joints correct
slip, and J1 shows just 0.5 m of it in 9.5 m of travel. Spread evenly, as README.md's Limits say, that
leaves the crack about 0.47 m. With the same slip the other way (`2310*55`), the program gives 8.950 to
9.475.

**The program** prints `crack  new  9.500  9.500  0.000`, where the old logger has the right length.
`--log` says `Damaged: 0.000 m` and `Clear: 10.000 m`, with no warning, `unchecked` or `suspect`.

It also happens on a second way in, with 1% of slip. Meet joints at 10 and 20 m, back up to the first
and meet it, mark a crack from 9.9 to 10.0 m of cable further on, and meet the second at 10.1. The crack
is 19.900 to 19.900. NOTES.md's line on "the way out" can be read to allow both answers, but a cracked
pipe is called clear, and repairs are priced from these lengths.

### For the owner to decide

Each of these follows README.md or NOTES.md, and could still hurt a crew. All were run in a 40 m pipe.
None gets a warning, except as noted.

1. **Passing a defect again on a slipping way out lengthens it.** Back out from a joint at 30 m to one at
   10, with 18 m counted, and mark a crack over 1 m of that. It's 1.100 m long. Go over it and back once
   more before ending it, and it's 1.300, or 1.575 after three times. If the wheel rocks in place there
   (`pulses 10*5000`, at 25 mm a step), it's 2.875. The joints show the same slip each time. You settled
   that such a joint may change a length, but SPEC.md says that passing again never adds to one.
2. **A name that's used twice in one survey loses the second defect.** Mark `roots` from 5 to 6 m, and
   `roots` from 25 to 28. The log has only the first, and calls the second clear. A later survey that
   did this would get the "more than 1 m" warning.
3. **A defect that isn't ended can fill the pipe.** A starts a hole at 10 m and B at 9.9, and both go
   right through: two rows, and `Damaged: 39.900 m`. If B starts it at 10.1, it's one row of 0.100. Even
   if B sees it whole, from 9.7 to 9.9, `Damaged` is 30.200.
4. **One step of the wheel at a blockage drops the other half.** A closes a crack from 9 to 10 m where
   it's stuck, and B closes it from 10.9 to 10. That's 1.900 m. If A's wheel rocks one step after `end`,
   its pass is whole, B's is a repeat, and B's 0.9 m is called clear.
5. **Unseen pipe can be called clear.** Get stuck beyond a joint at 10 m and pay out 30 m of slack, and
   it's `Unseen: nothing`, though the joints at 20 and 30 were never met. Naming the joint at 30 when
   at 10 also passes 20 m as seen, though that section is `suspect`. The totals have no `unchecked`.
6. **A defect that's started on the way out, and never ended, has no length.** Go to 20 m, back to 15,
   start a crack and pull out. It's 15.000 to 15.000, `not ended`, and all 20 m are clear.
7. **With `--tenths`, a gap under 5 cm reads as none:** `Unseen: 10.025 to 10.050 (0.0 m)`. This goes with
   the open question in NOTES.md.

The limits that you've already settled behave as README.md says. Those that could cost most are a
wrongly named joint, which moves a collapse 3 m without a word, and keeping the order after slip, which
can shrink a defect to a spot, with a warning.
