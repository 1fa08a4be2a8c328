# Notes

## Open questions about the spec

- **Which order has to be kept?** It's taken to be the order of the cable counts at which defects
  were marked in one survey. Two surveys share no cable, so only the joints relate them. When a joint
  shows that the cable slipped during a reversal, the correction could carry a mark past an earlier
  one. The spec says never, so the mark stops level with the earlier one and a warning says so, even
  though the joint suggests that it's really further on.
- **What if a second pass marks a defect as longer?** The spec says that it never adds, so the first
  finished pass from each manhole stands. A crack that turns out to go on needs a new name.
- **The spec gives no file format and no old logger.** README.md describes the ones chosen here.

## Rules that must always hold

1. Backing up and passing a defect again never adds to its length.
2. Corrections never change the order of observations along the pipe.
3. Any stretch that the camera didn't reach is reported as unseen, with exact start and end
   distances, and no other stretch is.
4. A joint that's used for correction lands on its known distance, and nothing lands outside the pipe.
5. Resetting the counter never moves a defect.
6. A defect that's seen from both ends is one defect, and no part of it is counted twice.
7. A defect is printed exactly when the two loggers disagree about its position or length.
