# Notes

## Open questions about the spec

- **Which order has to be kept?** It's taken to be the order of the cable counts at which defects
  were marked in one survey. Two surveys share no cable, so only the joints relate them. When a joint
  shows that the cable slipped during a reversal, the correction could carry a mark past an earlier
  one. The spec says never, so the mark stops level with the earlier one and a warning says so, even
  though the joint suggests that it's really further on.
- **What if a second pass marks a defect as longer?** The spec says that it never adds, so the first
  finished pass from each manhole stands. A crack that turns out to go on needs a new name.
- **The spec gives no file format and no old logger.** README.md describes the ones chosen here.

## Rules that must always hold

1. Backing up and passing a defect again never adds to its length.
2. Corrections never change the order of observations along the pipe.
3. Any stretch that the camera didn't reach is reported as unseen, with exact start and end
   distances, and no other stretch is.
4. A joint that's used for correction lands on its known distance, and nothing lands outside the pipe.
5. Resetting the counter never moves a defect.
6. A defect that's seen from both ends is one defect, and no part of it is counted twice.
7. A defect is printed exactly when the two loggers disagree about its position or length.

## Other rules that a user would notice

- Distances are rounded down to a millimetre from the survey's own manhole. A difference of one
  millimetre counts, and whether a defect was ended doesn't.
- Defects are listed in the order that the run first names them.
- A sample in which both channels changed counts as no step.
- When a joint is met again at another count, the gap is slip. It's spread over the steps retraced
  since the camera left its deepest point, or over earlier ones since the last joint if those are too
  few.
- A joint is left out, with a warning, if its count and distance put it on different sides of one
  that was met earlier, or if it's met again with a gap larger than all the steps retraced since the
  last joint. The earlier meeting is believed.
- A mark that the cable puts outside the pipe goes to the manhole, with a warning. Warnings are part
  of the report, and don't change the exit code.
- A defect that isn't ended runs from its start to the deepest point that the camera reached after
  that. A later survey from the same manhole may take it further, or replace it with an ended pass.
- Passes from opposite ends that meet become one ended defect. A pass that wasn't ended stops where
  the other one started. Passes that don't meet are listed as two parts, and the gap isn't counted.
- Ending a defect that the same survey hasn't started is a mistake in the run.
- The old logger gives a defect the counter at its first start, and extends it away from the manhole
  by all the travel while it was open. One that's never ended goes on growing to the survey's end.
