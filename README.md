# Distance Down the Pipe

A sewer camera crew locates defects by counting the cable that leaves the reel. This command replays
an inspection through an older C logger and through new positioning, and prints the defects whose
positions or lengths differ, and any pipe that the camera didn't reach.

| | The old logger (legacy/) | The new positioning (src/) |
|-|-|-|
| Wheel pulses | decodes them | calls the same C decoder |
| Backing up, or a second pass | adds to a defect's length | adds nothing |
| Cable slip | isn't noticed | is corrected by known joints |
| A counter reset | moves every later defect | changes nothing |
| Surveys from both ends | stay apart | are joined, by the defects' names |
| A whole defect that another survey passes within a metre | is listed again | stays as it was |

## Running it

Build it with `stet build`, which needs a C compiler. Keep the folder main.foreign beside the program.

    $ tmp/main examples/mill-lane.run
    Distances are in metres from manhole A.
    Defects that differ: 3 of 4

    defect    logger     from      to  length
    crack     old (A)   5.000  11.000   6.000
    crack     new       5.000   7.000   2.000
    roots     old (A)  11.600  12.320   0.720
    roots     new      12.000  12.800   0.800
    collapse  old (A)   2.000   3.000   1.000  not ended
    collapse  old (B)  21.000  23.000   2.000  not ended
    collapse  new      18.000  19.000   1.000  not ended
    collapse  new      21.000  23.000   2.000  not ended

    Unseen: 19.000 to 21.000 (2.000 m)

`old (B)` is the old logger's entry for a survey from B, turned around to be measured from A. With no
file, the run is read from standard input. The exit code is 0 after a report, 1 for a mistake in the
run, 2 for a wrong option or an unreadable file, and 3 if the output was lost.

## A run file

Each line is one of these, and `#` starts a comment. Names are single words.

| Line | Meaning |
|-|-|
| `pipe 40` | The metres from manhole A to manhole B. It comes before any joint or survey. |
| `wheel 10` | The millimetres of cable in one step of the wheel. It comes before any survey. |
| `joint J1 8` | A known joint, in metres from A. One at either end stands for that manhole. |
| `survey A` | The camera goes in at `A` or `B`. There may be any number of surveys. |
| `pulses 0 1320*25` | Samples of the wheel's two channels, from 0 to 3. `*25` repeats them. |
| `at J1` | The camera is at that joint. |
| `start crack`, `end crack` | The camera is at the start or the end of that defect. |
| `reset` | The counter was set to zero. |

Paying out goes 0, 1, 3, 2, 0, and winding in goes the other way. A survey's first sample only shows
where the wheel stands. Lengths have up to three decimals. To rule out overflow, a pipe may be up to
1,000 km, a step up to 1 m, and a run up to ten billion samples, which take a minute or so.

## A defect that two surveys saw

Surveys are taken in the run's order, and the first ended pass from each manhole stands. A pass is
**whole** if it was ended and its survey reached further in than both of its marks.

- Where a whole pass stands, a later survey's pass, from either manhole, ended or not, is a **repeat**
  if each of its marks, as its own survey places them, is inside the whole pass or at most 1 m
  outside. If two stand, the earlier is tried first. A repeat changes nothing about that defect.
- A pass that isn't a repeat is taken as usual, so halves that were closed at a blockage still join.
  If a whole pass stands, there's a warning that this one is more than 1 m from it.
- A repeat's shallower mark stands for the whole pass's edge nearer this survey's manhole. If the
  repeat is itself whole, its deeper mark stands for the other edge. This survey's marks of defects
  that aren't repeats keep their side of each such edge, going by cable count. One that would cross,
  or has the same count, goes level with the edge, with a warning if that moves it. Where two such
  limits conflict, the one from the earlier line wins.

Otherwise, only the joints relate two surveys.

## What's proved

These hold whenever the command gives an answer.

- **Order.** As a survey places its own marks, one that was made with more cable out is never nearer
  the entry than one made with less, whatever the joints say. The step that ensures this moves
  nothing if they're in order already.
- **Repeats.** Where a whole pass stands, a survey whose marks of that defect are all within a metre
  of it changes nothing about the defect. Deciding which passes are whole is only tested.
- **Order around repeats.** Given the limits that a survey's repeats set, its other marks stay in
  order, and each keeps its side of every limit that doesn't conflict with an earlier one. Working out
  the limits, and moving a mark no further than they need, are only tested.
- **Second passes.** Marking a defect's start or end again in a survey changes nothing. Once a pass
  from a manhole has ended, no later survey from there changes the defect.
- **Unseen pipe.** Given how far each survey reached, the stretch that's reported is exactly the
  millimetres that none of them did. Working out each reach is only tested.
- **Joints.** The scale puts each joint that it accepts on its known distance, and more cable is never
  less depth on it. Taking the slip of reversals out of the counts first is only tested.
- **Joining.** Joining a pass from each end counts no millimetre twice, adds none that neither pass
  had, and drops none from a pass that was ended. A repeat isn't joined, so this doesn't cover it.

## What's only tested

All of the C code, reading the file, counting steps, passing results from one proved step to the
next, turning marks into distances from A, deciding which defects differ, and printing. So are the
rules that resets move nothing, and that backing up itself adds no length.
src/rules.tests checks whole runs against a model of a real pipe, src/repeats.tests tries surveys that
disagree, and src/model.tests compares repeats and their warnings with a slow model. Each step from
the C decoder is checked at run time to be -1, 0 or 1.

Slip can only be corrected as well as the joints show it. Between two joints it's spread evenly, so
slip during a reversal that meets no joint again still affects the lengths in that section. Beyond
the last joint that was met, the wheel is taken at its word.
