# Notes

## Open questions about the spec

There are none.

The owner has settled these:

- Order outranks a joint. It's the order of the cable counts at which one survey marked its defects.
- Only a whole pass is final, even if a later one is longer. A crack that was seen whole, and turns out
  to go on, needs a new name.
- `--tenths` keeps the ends of unseen pipe exact.
- The other points that the two reviews left for the owner stay. README.md gives each under Limits.
- The file format is the one in README.md.
- Standing edges that a survey sees in the other order stay, and an end that a retry replaces loses its
  place. README.md gives both under Limits, and rules 2 and 10 don't cover them.
- The rule for trust stays, since a run can't show for certain that a joint was wrongly named. README.md
  gives, under Limits, four cases in which a row that may be wrong isn't `unchecked`.
- A pass that changes the slipping trip itself may change a length, and so may a long second look before
  metres of slack. README.md gives both under Limits.
- If a mark has to go level with the reach, with its warning, unseen pipe outranks that defect's length.
- Pulling back half of the slack or more is a way out that takes it all. README.md gives this under Limits.

## Rules that must always hold

1. With the same joints used, going back over a defect between its start and its end never adds to its
   length, with or without slip. A joint that's met after backing up may still correct it, and so may
   a retry of a pass that isn't whole. This doesn't cover a pass that changes the slipping trip itself,
   or a mark that had to go level with the reach.
2. Corrections never change the order of observations along the pipe, also between a repeated defect
   and the others that the repeating survey marked.
3. Any stretch that the camera didn't reach is reported as unseen, with exact start and end
   distances, with or without slip, and no other stretch is. Pipe that only a share of slip would
   reach wasn't reached. What was marked has no bearing on it. Its ends are exact with `--tenths` too.
4. A joint that's used for correction lands on its known distance, and nothing lands outside the pipe.
5. Resetting the counter never moves a defect.
6. A defect that's seen from both ends is one defect, and no part of it is counted twice.
7. A defect is printed exactly when the two loggers disagree about its position or length.
8. Once a defect has been seen whole, passing it again within a metre, from either end, never moves
   it, lengthens it or lists it twice.
9. Going in again from the same manhole never moves the near edge of its pass, and never makes it
   longer than the longest that one survey measured, except to keep the order.
10. A retry never changes the order of the marks that one survey made.
11. The log counts every millimetre of pipe exactly once, as damaged, clear or unseen, and never calls
    pipe clear that no camera reached.
12. The log lists every part of every defect once, in pipe order, at exactly the distances that the
    comparison uses.
13. No offset is measured from a joint that no survey used.
14. `--tenths` never changes which rows are printed, their order or their notes.
15. No printed distance is more than 5 cm from the exact one.
16. Without `--tenths`, every distance is printed exactly, with three decimals.
17. With the same joints used, a wheel that rocks back a step and forward again never turns more than
    one step of unseen pipe into seen pipe.
18. A mark more than 1 m outside a defect that its survey has already ended is never ignored silently.
19. A last push that ends at a used joint never makes pipe beyond that joint seen.
20. A survey's reach is never deeper than its deepest corrected count.

## Other rules that a user would notice

- Distances are rounded down to a millimetre from the survey's own manhole. A difference of one
  millimetre counts, and whether a defect was ended doesn't.
- The comparison lists defects in the order that the run first names them.
- A sample in which both channels changed counts as no step.
- When a joint is met again at another count, the gap is slip. It's spread evenly over one **trip**: back
  from where that starts to its lowest count, and then in to the joint. A point's share goes by its
  count, so going over the same cable again takes no more. What was marked has no say in this.
- The **way out** is the most cable that was out since the last joint, less the count at this one. The
  trip starts at the first of these that applies:
  - the last time that the most cable was out, if the way out is at least as long as the slip, and
    longer than any overshoot behind this joint
  - the last joint, if this one is deeper
  - the first reversal from the most cable so far that's at least a third as long as the slip, if the way
    out is less than twice the slip
  - the last time that the most cable was out.
- Going behind the shallower end of a way out or a second way in, by less than its length, is an
  overshoot, and has the same share as that end. But backing straight on from the last joint, by more
  than a step, is part of the trip.
- Coming in from a turn that fell short of the trip's lowest count counts as the way back for as far as
  it fell short, and as the way in after that.
- For the reach, a point on a trip has all of any slack taken off, and none of any lost steps added. If the
  way out is at least as long as the slack, the points before the trip have none taken off.
- If it's shorter, all the slack comes off the most cable that was out since the last joint. Each reversal
  since then gives back as much as it's longer than all before it, up to its own start, and never beyond
  the trip's. One that the camera doesn't come all the way back from is as long as its furthest way in
  again. Nothing is given back if the trip starts on cable that had been out before the last joint.
- A **last push** is the cable that goes out, up to a joint, after any was last wound in.
- A joint is left out, with a warning, if its count and distance put it on different sides of one
  that was met earlier, or if it's met again with a gap larger than all the steps retraced since the
  last joint. The earlier meeting is believed.
- A mark that the cable puts outside the pipe goes to the manhole, with a warning, or to the survey's
  reach if that's short of the far manhole. Warnings are part of the report, and don't change the
  exit code.
- A mark of a defect that its survey has ended is kept within that survey's reach, but isn't held in
  order. It's compared with where the survey put the first start and end, after holding them.
- A defect that isn't ended runs from its start to the deepest point that the camera reached after
  that, which is found as the survey's reach is. Within that reach, the point with the most cable out
  before the next joint takes only its share of slip, if it's on the trip.
- Unless the later is a repeat, passes from opposite ends that meet become one ended defect. A pass
  that wasn't ended stops where the other one started. Passes that don't meet are listed as two
  parts, and the gap isn't counted.
- Whether a pass is whole goes by where its own survey placed it, before a limit moves its marks.
  Later passes are compared with where it ended up.
- If both marks of a repeat or a retry have the same count, its start is the shallower.
- A repeat or a retry limits only marks, and not how far the camera took a defect that isn't ended. If
  its start is moved deeper than that, the pass is a single spot there.
- Whether a retry is longer goes by what its survey measured, before that's cut short or held.
- A retry's new far edge gives way to every edge that already stood, whichever line marks it, and then
  to the new far edges from earlier lines. It's never cut or held back past its own near edge.
- A retry that doesn't replace gets no warning about order, since its deeper mark isn't placed.
- Ending a defect that the same survey hasn't started is a mistake in the run.
- The old logger gives a defect the counter at its first start, and extends it away from the manhole
  by all the travel while it was open. One that's never ended goes on growing to the survey's end.
- In the log, a joint is used by name. Of two at one distance, only one that an `at` line named, and
  that wasn't left out there, is a landmark.
- A section's `cable` is rounded down before it's compared with its `length`.
- Each of two joined passes is judged by its own near edge, even if that's inside the joined row.
- The exact value that `--tenths` rounds is the whole millimetres that are printed without it.
- `--tenths` rounds `cable`, the totals and the unseen length too. Rule 11 is about the millimetres that
  are counted, so the three printed lengths needn't add up to the pipe's.
