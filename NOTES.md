# Notes

README.md explains the terms.

## Rules that must always hold

- **Going over a defect again.** With the same joints used, going back over a defect between its
  start and its end never adds to its length, with or without slip. A joint that's met after backing
  up may still correct it, and so may a retry. This doesn't cover going back in a way that changes
  the trip itself, or a mark that had to go level with the reach.
- **Order.** No correction, repeat or retry changes the order of the marks that one survey made,
  which is the order of their counts. Order outranks a joint and a retry's length. This doesn't
  cover standing edges that a survey sees in the other order, or an end that a retry replaces.
- **Unseen pipe.** Any stretch that the camera didn't reach is reported as unseen, with exact start
  and end distances, and no other stretch is. What was marked has no bearing on it, and slip never
  passes it off as seen:
  - A reach is never deeper than its survey's deepest corrected count, and pipe that only a share of
    slip would reach wasn't reached.
  - With the same joints used, a wheel that rocks back a step and forward again never turns more
    than one step of unseen pipe into seen pipe.
  - A **last push** is the cable that goes out, up to a joint, after any was last wound in. If the
    joint is used, that never makes pipe beyond it seen.
- **Joints.** A used joint lands on its known distance, and nothing lands outside the pipe.
- **Resets.** Resetting the counter never moves a defect.
- **Both ends.** A defect that's seen from both ends is one defect, and no part of it is counted
  twice.
- **Repeats.** Once a defect has been seen whole, passing it again within a metre, from either end,
  never moves it, lengthens it or lists it twice.
- **Retries.** Going in again from the same manhole never moves the near edge of its pass, and never
  makes it longer than the longest that one survey measured, except to keep the order.
- **A name that's used twice.** A mark more than 1 m outside a defect that its survey has already
  ended is never ignored silently.
- **The comparison.** A defect is printed exactly when the two loggers disagree about its position
  or length.
- **The log's rows.** The log lists every part of every defect once, in pipe order, at exactly the
  distances that the comparison uses. No offset is measured from a joint that no survey used.
- **The log's totals.** The log counts every millimetre of pipe exactly once, before any rounding,
  as damaged, clear or unseen. It never calls pipe clear that no camera reached.
- **Printing.** Every distance is printed exactly, with three decimals, unless `--tenths` is given.
  Then none is more than 5 cm out, the ends of unseen pipe stay exact, and the rows, their order and
  their notes are the same.

## Other rules that a user would notice

### Reading and placing a survey

- A sample in which both channels changed counts as no step.
- Ending a defect that the same survey hasn't started is a mistake in the run.
- Depths are rounded down to a millimetre.
- A joint doesn't fit if its count and its distance put it on different sides of one that was met
  earlier, or if it's met again with more slip than all the steps retraced since the last joint.
- A mark that the cable puts outside the pipe goes to the manhole, with a warning, or to the
  survey's reach if that's short of the far manhole.
- A mark of a defect that its survey has ended is corrected and kept within that survey's reach, but
  isn't held. It's compared with where the survey put the first start and end, after holding them.

### Trips

- A **reversal** is backing up from the most cable that was out since the last joint, and coming in
  again.
- A trip goes back from its start to its lowest count, and then in to the joint. A point's share of
  the slip goes by its count, so going over the same cable again takes no more. What was marked has
  no say in this.
- The way out is the most cable that was out since the last joint, less the count at this one. The
  trip starts at the first of these that applies:
  - the last time that the most cable was out, if the way out is at least as long as the slip, and
    longer than any overshoot behind this joint
  - the last joint, if this one is deeper
  - the first reversal that's at least a third as long as the slip, if the way out is less than
    twice the slip
  - the last time that the most cable was out.
- Going behind the shallower end of a way out or a second way in, by less than its length, is an
  overshoot, and has the same share as that end. But backing straight on from the last joint, by
  more than a step, is part of the trip.
- Coming in from a turn that fell short of the trip's lowest count counts as the way back for as far
  as it fell short, and as the way in after that.

### The reach

- Between one used joint and the next, the camera is taken to have reached the point with the most
  cable out, less any slack, and at most the start of the trip besides.
- A point on a trip has all of any slack taken off, and none of any lost steps added. If the way out
  is at least as long as the slack, the points before the trip have none taken off.
- If it's shorter, all the slack comes off the most cable that was out since the last joint. Each
  reversal since then gives back as much as it's longer than all before it, up to its own start, and
  never beyond the trip's. One that the camera doesn't come all the way back from is as long as its
  furthest way in again. Nothing is given back if the trip starts on cable that had been out before
  the last joint.
- A defect that isn't ended runs to the deepest point that the camera reached after its start, which
  is found as the survey's reach is. Within that reach, the point with the most cable out before the
  next joint takes only its share of slip, if it's on the trip.

### Repeats, retries and joins

- Whether a pass is whole, a repeat or a retry goes by where its own survey placed it, before any
  repeat or retry holds its marks. Later passes are compared with where it ended up.
- A repeat needn't be ended. If two whole passes stand, the earlier is tried first. A pass that's a
  repeat is never a retry.
- A pass that isn't a repeat gets the "more than 1 m" warning if a whole pass stands, or if it isn't
  a retry of the one that stands from its manhole. The warning is on its start's line, once.
- A retry begins at its shallower mark. If both marks of a repeat or a retry have the same count,
  its start is the shallower.
- Whether a retry is longer goes by what its survey measured. One that replaces is then cut short,
  silently, at the furthest reach so far from that manhole. The pass is ended, or whole, if the
  retry was.
- The shallower mark of a repeat or a retry stands for the edge that's nearer its survey's manhole.
  The deeper mark of a repeat that's itself whole stands for the other edge, and that of a retry
  that replaces stands for the new far edge. Any other deeper mark stands for nothing, so these
  edges neither hold it nor give it a warning.
- That survey's marks of other defects keep their side of each such edge, going by count. One that
  would cross, or has the same count, goes level with the edge, with a warning if that moves it. If
  a mark can't keep its side of two edges, the one from the earlier line wins.
- A retry's new far edge gives way to every edge that already stood, whichever line marks it, and
  then to the new far edges from earlier lines. It's never cut or held back past its own near edge.
- Only marks are held, and not how far the camera took a defect that isn't ended. If its start is
  moved deeper than that, the pass is a single spot there.
- A joined defect is ended. A pass that wasn't ended stops where the other one started. The gap
  between two parts that don't meet isn't counted.

### The comparison

- It lists defects in the order that the run first names them. A difference of one millimetre
  counts, and whether a defect was ended doesn't.
- The old logger keeps each survey apart, and ignores joints. It gives a defect the counter at its
  first start, and extends it away from the manhole by all the travel while it was open. One that's
  never ended goes on growing to the survey's end.

### The log

- `Defects` counts names. Rows are sorted by `from`, then `to`, then the order in which the run
  first names them. A table without rows is left out.
- A row whose `from` is at or beyond the end of unseen pipe takes only landmarks on B's side, and
  any other row only those on A's.
- Of two landmarks that are equally near, the one nearer A wins. At one spot a manhole wins, and
  then the joint that was declared first.
- A joint is used by name. Of two at one distance, only one that an `at` line named, and that wasn't
  left out there, is a landmark.
- Surveys are numbered in the run's order, and their sections run from the manhole inward. A
  section's `cable` is rounded down to a millimetre before it's compared with its `length`.
- A survey that used no joint is checked only at its manhole. A near edge is judged where it stands
  after being held. Each of two joined passes is judged by its own, even if that's inside the joined
  row.

### Tenths

- `--tenths` rounds the whole millimetres that are printed without it, including `cable`, the totals
  and the unseen length. A number that rounds to zero is `0.0`, or `+0.0` for an offset.
- An end of unseen pipe keeps its three decimals unless it's a whole tenth.
- The nearest landmark and the warnings still go by millimetres.
