# Reviews

## 2027-01-08, at a60d261

One bug was found.

**Tried.** Slip in both directions, on the way out and on a second way in; wrongly named joints; repeats,
retries and joins; and the examples under README.md's Limits. On 2,000 random runs, there was no panic,
`--tenths` matched rounding by hand, the totals matched a count of millimetres, the log had the
comparison's new rows, and resets changed nothing. Odd names and numbers, CR LF, a link, a pipe, a full
disk, a run given twice, the report as input, and the example cut at each byte were all handled. A
million lines of pulses took 3 s, 40,000 defects marked on the way out 2 s, and ten billion samples
with slip 191 s.

### Bug: a defect that's marked after backing up can lose its whole length, with no warning

    pipe 20
    wheel 25
    joint J1 10
    survey A
    pulses 0 1320*100
    at J1
    pulses 2310*45   # Back 5 m for a second look. The cable slips, and 4.5 m is counted.
    pulses 1320*40   # Forward 4 m.
    start crack
    pulses 1320*5    # Forward 0.5 m.
    end crack
    pulses 1320*5    # Forward 0.5 m.
    at J1

**The right answer** is a crack about 0.5 m long, from about 9.0 to 9.5. SPEC.md has joints correct
slip, and J1 shows just 0.5 m of it in 9.5 m of travel. Spread evenly, as README.md's Limits say, that
leaves the crack about 0.47 m. With the same slip the other way (`2310*55`), the program gives 8.950 to
9.475.

**The program** prints `crack  new  9.500  9.500  0.000`, where the old logger has the right length.
`--log` says `Damaged: 0.000 m` and `Clear: 10.000 m`, with no warning, `unchecked` or `suspect`.

It also happens on a second way in, with 1% of slip. Meet joints at 10 and 20 m, back up to the first
and meet it, mark a crack from 9.9 to 10.0 m of cable further on, and meet the second at 10.1. The crack
is 19.900 to 19.900. NOTES.md's line on "the way out" can be read to allow both answers, but a cracked
pipe is called clear, and repairs are priced from these lengths.

### For the owner to decide

Each of these follows README.md or NOTES.md, and could still hurt a crew. All were run in a 40 m pipe.
None gets a warning, except as noted.

1. **Passing a defect again on a slipping way out lengthens it.** Back out from a joint at 30 m to one at
   10, with 18 m counted, and mark a crack over 1 m of that. It's 1.100 m long. Go over it and back once
   more before ending it, and it's 1.300, or 1.575 after three times. If the wheel rocks in place there
   (`pulses 10*5000`, at 25 mm a step), it's 2.875. The joints show the same slip each time. You settled
   that such a joint may change a length, but SPEC.md says that passing again never adds to one.
2. **A name that's used twice in one survey loses the second defect.** Mark `roots` from 5 to 6 m, and
   `roots` from 25 to 28. The log has only the first, and calls the second clear. A later survey that
   did this would get the "more than 1 m" warning.
3. **A defect that isn't ended can fill the pipe.** A starts a hole at 10 m and B at 9.9, and both go
   right through: two rows, and `Damaged: 39.900 m`. If B starts it at 10.1, it's one row of 0.100. Even
   if B sees it whole, from 9.7 to 9.9, `Damaged` is 30.200.
4. **One step of the wheel at a blockage drops the other half.** A closes a crack from 9 to 10 m where
   it's stuck, and B closes it from 10.9 to 10. That's 1.900 m. If A's wheel rocks one step after `end`,
   its pass is whole, B's is a repeat, and B's 0.9 m is called clear.
5. **Unseen pipe can be called clear.** Get stuck beyond a joint at 10 m and pay out 30 m of slack, and
   it's `Unseen: nothing`, though the joints at 20 and 30 were never met. Naming the joint at 30 when
   at 10 also passes 20 m as seen, though that section is `suspect`. The totals have no `unchecked`.
6. **A defect that's started on the way out, and never ended, has no length.** Go to 20 m, back to 15,
   start a crack and pull out. It's 15.000 to 15.000, `not ended`, and all 20 m are clear.
7. **With `--tenths`, a gap under 5 cm reads as none:** `Unseen: 10.025 to 10.050 (0.0 m)`. This goes with
   the open question in NOTES.md.

The limits that you've already settled behave as README.md says. Those that could cost most are a
wrongly named joint, which moves a collapse 3 m without a word, and keeping the order after slip, which
can shrink a defect to a spot, with a warning.

## 2027-01-08, a second look, at 63cf730

Three bugs were found. The one above is still there.

**Tried.** A wheel that rocks at a joint, second ways in, marks made on the way out, partial repeats, and
swapping two surveys. On 3,000 simulated inspections there was no panic, and the defects and the unseen
pipe were unchanged by mirroring A and B, regrouping the pulses, or giving each mark, joint or survey
twice. Without slip, the unseen pipe was always exact. Control characters in names, closed streams, a
link to the program and a missing main.foreign were handled. One word of 320 million samples took 6 s, a
million defects 12 s, and 100,000 surveys or 200,000 slips under 5 s.

### Bug 1: a wheel that rocks at a joint passes off unseen pipe as clear

    pipe 20
    wheel 25
    joint J1 10
    survey A
    pulses 0 1320*100
    at J1               # The pipe is blocked here.
    pulses 2310*45      # Back 5 m for a run at it. The cable slips, and 4.5 m is counted.
    pulses 1320*50      # Forward 5 m, and stuck at J1 again.
    pulses 20*10        # The wheel rocks one step back and one forward, ten times.
    at J1
    survey B
    pulses 0 1320*95    # Stuck at 10.5 m from A.

**The right answer** is `Unseen: 10.000 to 10.500 (0.500 m)`, which is what it prints without the rocking
line. Survey A never had more cable out than when it stood at J1, so nothing shows it passing J1. SPEC.md
and rule 3 in NOTES.md want every stretch that wasn't reached.

**The program** prints `Unseen: nothing`, and `--log` says `Clear: 20.000 m`, with no warning. The
blockage is gone from the report. A single rock (`pulses 20`) hides 5 cm. A defect that's marked at J1,
just before the rocking, moves from 10.000 to 10.500. README.md's limit on "any point that takes no share
of the slip" can be read to allow this, but SPEC.md can't.

### Bug 2: a defect on a second way in can have its measured length doubled

    pipe 40
    wheel 25
    joint J1 10
    joint J2 20
    survey A
    pulses 0 1320*100
    at J1
    pulses 1320*100
    at J2
    pulses 2310*90      # From here on, the wheel counts 9 m in every 10.
    at J1
    pulses 1320*81
    start crack
    pulses 1320*9
    end crack
    at J2

**The right answer** is 19.000 to 20.000, 1.000 long. The wheel counted 9 m between joints that are 10 m
apart, and README.md says that slip between two joints is spread evenly. The program gives just that if
the trip back counts 10 cm more (`2310*91`), though that trip was over, and J1 met, before this one began.

**The program** prints `crack  new  18.200  20.000  1.800`, where the old logger has 0.900. `--log` says
`Damaged: 1.800 m`, with no warning, `unchecked` or `suspect`. This is like the first review's bug, but
adds length, so try a fix on both. The same line of NOTES.md can be read to allow it.

### Bug 3: samples with spaces between them take minutes

Record an hour at 10 kHz, which is 36 million samples, as `pulses 1 1 1 … 3 3 3 …`. This writes 72 MB:

    print("pipe 100\nwheel 2.5\nsurvey A\npulses 0")
    for _ in range(9000): print("pulses", " ".join("".join(c * 1000 for c in "1320")))

**It should** take seconds. README.md allows several words on a line of pulses, and gives "a few minutes"
for ten billion samples. The same samples without the spaces take 0.5 s and 78 MB.

**The program** gives the right answer after 143 s, using 2.3 GB.

### For the owner to decide

These follow README.md or NOTES.md, and aren't in the list above. All were run in a 40 m pipe, with
joints each 10 m. None gets a warning, except as noted.

1. **A repeat that's started on the way out moves other defects by metres.** A sees a crack whole, from 5
   to 25 m. A second survey from A, with no slip, marks roots from 12 to 14, and on its way out starts the
   crack at 25 and doesn't end it. The roots are 5.000 to 5.000. They have the "only partly corrected"
   warning, but aren't `unchecked`.
2. **Closing a defect after pulling back makes it final.** Start a crack at 9 m, get stuck at 10, pull
   back 0.2 and end it. A retry that sees it whole, from 9 to 10.7, leaves it 0.800 long. If it's ended
   only once the camera is out, it's 0.000 to 9.000, the real crack is clear, and a retry can't mend it.
3. **A second look lets a wrongly named joint through.** Meet the joint at 10 m, go on to 20, name the one
   at 10 by mistake, and mark a crack at 25. The joint is refused, with a warning. But if the camera went
   back 5 m and forward again first, it's believed, and the crack is at 15.000, `unchecked`.
4. **A mark on the way out is trusted for the joints met on the way in.** Go in to 30 m without slip, and
   pull back to 5, with 10% of slip and no joint named. A crack from 4 to 5 m is 6.600 to 7.500, and isn't
   `unchecked`. That's not among the four gaps in trust that you settled, and no joint was misnamed.
5. **A retry can put a defect wholly on sound pipe.** B notices a crack at 31 to 32 m late, starts it at
   31 and doesn't end it. A retry marks both edges exactly. It's listed from 30.000 to 31.000.
6. **The order of the surveys decides whether a part is counted twice.** A closes a crack from 9.8 to 10 m
   where it stops, and B, 0.3 m out, sees it whole from 10.1 to 12.1. That's two rows and 2.200 m damaged.
   With B first, it's one row of 2.000.
