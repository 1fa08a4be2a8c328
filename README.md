# Distance Down the Pipe

A sewer camera crew locates defects, such as cracks and roots, by counting the cable that leaves the
reel. Their old logger, which is written in C, gets that wrong when the camera backs up, the cable
slips or the counter is reset. This command replays the record of an inspection through the old
logger and through new positioning. It prints the defects that the two disagree about, and any pipe
that no camera reached.

## A first run

The record of an inspection is called a run. This one is examples/crack.run:

```
pipe 20             # The pipe runs 20 m, from manhole A to manhole B.
wheel 10            # One step of the measuring wheel is 10 mm of cable.
joint J1 10         # A joint in the pipe is known to be 10 m from A.

survey A            # The camera goes in at A.
pulses 0 1320*100   # Each 1320 is four steps forward, so this is 4 m.
start crack
pulses 1320*25      # The camera goes 1 m along the crack,
pulses 2310*25      # backs up 1 m for a second look,
pulses 1320*25      # and goes forward again.
end crack
pulses 1320*125     # After 5 m more, it comes to the joint.
at J1
pulses 1320*50      # It's stuck 2 m after that.
```

Build the program, which needs Stet and a C compiler, and give it the file:

```
stet build
tmp/main examples/crack.run
```

The second command prints this:

```
Distances are in metres from manhole A.
Defects that differ: 1 of 1

defect  logger    from     to  length
crack   old (A)  4.000  7.000   3.000
crack   new      4.000  5.000   1.000

Unseen: 12.000 to 20.000 (8.000 m)
```

The old logger added the second look to the crack, and made it 3 m long. The new positioning has its
true length of 1 m. Nobody saw the last 8 m of the pipe.

For the list that a repair crew works from, run `tmp/main --log examples/crack.run`:

```
Distances are in metres from manhole A.
Defects: 1

defect   from     to  length  nearest    offset
crack   4.000  5.000   1.000  manhole A  +4.000

survey   from      to  length   cable
1 (A)   0.000  10.000  10.000  10.000

Damaged: 1.000 m
Clear: 11.000 m
Unseen: 12.000 to 20.000 (8.000 m)
```

examples/mill-lane.run is a longer run, with slip, a reset and a camera from each end.

## Running it

With no file, the command reads the run from standard input. If you move the program, keep the
folder main.foreign beside it.

`--tenths` prints either report to the nearest tenth of a metre, as on a job sheet. It changes only
how the numbers are written. The ends of unseen pipe stay exact, as in
`Unseen: 19.050 to 21.0 (2.0 m)`.

The exit code is 0 after a report, even one with warnings. It's 1 for a mistake in the run, 2 for a
wrong option or an unreadable file, and 3 if the output was lost. If the reader has gone, as after
`| head`, the command ends quietly with 141.

## Writing a run

Each line is one of these. A `#` that begins a word starts a comment. Names are single words, such
as `roots` or `crack#2`.

| Line | Meaning |
|-|-|
| `pipe 40` | The metres from manhole A to manhole B. It comes before any joint or survey. |
| `wheel 10` | The millimetres of cable in one step of the wheel. It comes before any survey. |
| `joint J1 8` | A known joint, in metres from A. One at either end stands for that manhole. |
| `survey A` | The camera goes in at `A` or `B`. There may be any number of surveys. |
| `pulses 0 1320*25` | Samples of the wheel's two channels, from 0 to 3. `*25` repeats them. |
| `at J1` | The camera is at that joint. |
| `start crack`, `end crack` | The camera is at the start or the end of that defect. |
| `reset` | The counter was set to zero. That moves the old logger's defects, but not the new ones. |

Paying cable out goes 0, 1, 3, 2, 0, and winding it in goes the other way. A survey's first sample
only shows where the wheel stands. Both loggers decode the samples with the same C code, in legacy/.

Lengths have up to three decimals. A pipe may be up to 1,000 km long, and a step up to 1 m. A run
may have up to ten billion samples, which take a few minutes.

## How defects are placed

### In one survey

A **survey** is one visit by the camera from one manhole. Its **count** is the wheel's steps out,
less its steps in. A **depth** is a distance from the survey's own manhole. The reports turn every
depth into a distance from A, including those of `old (B)`, which is the old logger's entry for a
survey from B.

A **mark** is a `start` or an `end` line. A defect keeps the first start and the first end that a
survey marks, so give each defect its own name. Once it's ended, a later mark of it in that survey
gets a warning if it's more than 1 m outside those two.

**Slip** is any difference between the cable that's counted and the way that the camera really went.
Joints correct it. When the crew first names a joint, the counts on the way are scaled evenly so
that it lands on its known distance. The joint is then **used**. One that doesn't fit the joints
before it is left out, with a warning.

A joint that's named again should have the same count, and any difference is slip from backing up.
If the count is too high, the extra cable is **slack**. The slip is shared evenly over one **trip**,
which is the part of the camera's travel that's taken to have slipped. Usually that's the **way
out**, from the point with the most cable out back to the joint. If that's too short for the slip,
the trip may be a second way in from one joint to the next, or go back and in again.

A correction may not change the order in which the camera saw things. A mark that would pass an
earlier one is **held** level with it, and gets a warning that it was "only partly corrected".

A survey's **reach** is the greatest depth that it's taken to have seen. Pipe that's beyond every
survey's reach is **unseen**.

### Across surveys

A **pass** is what one survey saw of one defect. Its **near edge** is the one nearer that survey's
manhole, and its **far edge** is the other. A pass that's `not ended` runs as far as the camera
went. A pass is **whole** if it was ended and its survey reached further in than both of its marks.

Surveys are taken in the run's order, and defects are matched by name. A defect's first pass from
each manhole **stands**, which means that it's kept. A later pass may be one of these:

- A **repeat** passes a whole defect again, from either manhole, with each mark at most 1 m outside
  it. It changes nothing about that defect, even if it's longer. So a crack that was seen whole, and
  turns out to go on, needs a new name.
- A **retry** goes in again from the same manhole, when the pass that stands isn't whole, and begins
  within 1 m of its near edge. It replaces that pass if it's whole, or longer, or as long and the
  only ended one. The near edge stays, and the length is the one that the retry measured, as far as
  the cameras reached.
- Any other pass from the same manhole changes nothing, and gets a warning.

Passes from opposite manholes that meet are **joined** into one, unless the later is a repeat. So
two halves that were closed at a blockage make one defect. If they don't meet, they're listed as two
parts.

The marks of a repeat or a retry tie its survey to the edges that already stand, and that survey's
other marks are held on their own sides of those edges. Otherwise, only the joints relate two
surveys. NOTES.md has the exact rules for trips, the reach, repeats and retries.

## Reading the log

The first table has a row for each part of each defect, in order along the pipe. `nearest` is the
**landmark** to measure from, which is the manhole or used joint that's nearest to `from`. It's
never across unseen pipe. `offset` is the way from the landmark to `from`, and `+` is toward B.

The second table has each survey's **sections**, which run from its manhole through the joints that
it used. `cable` is what the wheel counted there, without the slip that was found by meeting a joint
again. A section is `suspect` if that differs from its `length` by more than a tenth of `length`.
It's still used for positioning.

A survey is **checked** from its manhole to where its first suspect section begins, or else to its
deepest used joint. A row is `unchecked` if its near edge is deeper than that, for the survey that
first placed the edge. A joined row is unchecked if either of its passes is.

`Damaged` is the seen pipe that at least one row covers, and `Clear` is the rest of the seen pipe.
The `Unseen` line and the warnings are the same as in the comparison.

## What's proved

Stet proves the statements below for every run that gets an answer. Each is proved of one stage of
the program, and handing results from one stage to the next is only tested. They all go by the cable
and the joints that the crew named, so slack or a wrongly named joint can still make an answer
wrong.

**In one survey**

- Every start and end is placed from the first line that marks it, and nothing else is placed. It's
  at its corrected depth, or its line has a warning. A later mark that's more than 1 m outside its
  ended defect gets a warning.
- A reset leaves the count, the marks and the joints so far as they were.
- The count is the steps out less the steps in. Unless some joint is met again at another count, a
  mark's depth goes by its count alone, so backing up inside a defect adds no length.
- A joint is used exactly when it fits the earlier ones. It then lands on its known distance,
  whatever later joints show, though a mark that's made there can be held. Beyond the deepest joint,
  a step is the wheel's length, unless it takes a share of slip.
- A mark that was made with more cable out is never shallower than one made with less. One that
  would pass an earlier mark stops level with it.
- If no joint is met again at another count, the reach is just where the most cable was out.
- The reach is at least as deep as each used joint, and as the point with the most cable out between
  one and the next, less any slack that the next showed. It's never deeper than the deepest
  corrected count, and the survey puts none of its marks beyond it.
- Cable that's pushed out up to a used joint, after any was last wound in, never takes the reach
  beyond that joint.

**Across surveys**

- The unseen stretch is exactly the millimetres beyond every survey's reach.
- Passes are taken as whole, as repeats and as retries by the rules above and in NOTES.md. Only a
  first pass from a manhole, or a retry that replaces, changes a defect. No later survey changes a
  whole pass or moves a near edge, though joining can still change the row.
- A retry that replaces has the length that it measured, cut short at the furthest reach so far.
  Only holding its far edge can change that.
- The edges that a survey's marks stand for end up in the order that it saw them, unless it saw
  standing edges in another order. A first pass's marks are held no further than the repeats and
  retries need.
- Later surveys don't reorder the defects that one survey was the first to mark. That covers their
  near edges, and the far edges of whole passes. No order is proved for a joined row.
- Joining counts no millimetre twice, adds none that neither pass had, and drops none from a pass
  that was ended. It keeps the start of one that wasn't.
- No new position is outside the pipe.

**In the reports**

- Given the old logger's entries, the comparison lists a defect exactly when one logger has a
  position and length that the other doesn't. It lists it once, with just those loggers' distances.
- The log lists every part of every defect once, in pipe order, and nothing else. Given the placed
  surveys, it has the same parts, unseen stretch and warnings as the comparison uses.
- Each seen millimetre is counted once, as damaged if a row covers it and otherwise as clear. Those
  two totals and the unseen length add up to the pipe's length.
- A row's landmark is a manhole or a used joint. It's the nearest on the row's side of any unseen
  pipe, with a tie going toward A.
- Given the corrected counts at the used joints, the sections, their cable and which are suspect are
  as described above. So is which passes are checked, and no later survey changes that for a pass.
- A number that's written in tenths reads back as the nearest tenth, with a half going away from
  zero, so it's never more than 5 cm out. Any other reads back exactly, as does the form that's used
  for the ends of unseen pipe. An offset has a `+` unless it's still below zero after any rounding.

## What's only tested

**It isn't proved that slip is shared out fairly.** These parts of that are only tested:

- A wheel that rocks back a step and forward again hides at most a step of unseen pipe.
- Passing a defect again adds no length when the cable slips.
- The right trip takes the slip, and each point takes the right share. It's only proved that a share
  is between none and all of it.
- When a joint shows slip, the turns before it add the right amount to the reach, whatever was
  marked. A short pull back after a push adds only its own length.
- A mark lands in the right place between two joints.

These are only tested too:

- The C code, reading the file, passing pulses through the decoder, and turning the old logger's
  entries into distances from A. Each step from the decoder is checked at run time to be -1, 0 or 1.
- That a reset changes nothing afterward.
- How far a defect that isn't ended runs, apart from its being between its start and the reach.
- Keeping each manhole's furthest reach so far, and which of two retries' far edges gives way.
- Which warning a moved mark gets, the warnings about repeats and retries, and that a mark within
  1 m of its ended defect gets none.
- That a defect spans unseen pipe only if a repeat or a retry held it there.
- Which of two landmarks at one spot wins, the subtraction that gives an offset, that every name has
  a row in the log, and putting the sections in their table.
- Turning the rows into text. That includes writing each number in the form that's meant for it, and
  that `--tenths` changes no row, order or note.

## Limits

The groups that a crew will meet most often come first.

### Cable that slips

- Slip is corrected only as well as the joints show it. Between two joints it's spread evenly, so
  slip while backing up still affects the lengths in that section, unless a joint is met again.
  Beyond the last joint that was met, the wheel is taken at its word.
- A mark on the way out is trusted for the joints that were met on the way in. If you pull back from
  30 m with 10% of slip and name no joint, a crack from 4 to 5 m is listed from 6.600 to 7.500, and
  isn't `unchecked`.
- A joint that's met after backing up may change a length in its section, as a correction. Mark a
  crack from 1 to 3 m, go on, and first name the joint at 5 m on the way back, with 4 m out. The
  crack is 2.500 m long.
- The wheel can't show where it slipped. If that was all in one place, a mark on the trip can be out
  by up to the whole slip. Back up from a joint with 4.6 m counted and return with 5, and a 0.4 m
  crack on the return is 0.380.
- Going over a defect again can change its length if that changes the trip. Back up 5.5 m, start a
  crack and return with 5 m counted. A metre of crack is then 1.040, or 1.090 if a second look goes
  0.5 m behind its start.
- Crossing a joint without naming it can do the same, so name the joint each time. On a way out with
  10% of slip, a 1.000 m crack across a joint becomes 1.050. On a second way in, it can gain the
  whole slip.
- If the way out is too short for some slack, the trip is taken to start where the camera first
  backed up by at least a third of that slack. Even if that was only a second look, the defects from
  there on shrink.

### Blockages and unseen pipe

- Unseen pipe can be called clear if no used joint shows the slack at a blockage, or if a deeper
  joint is named by mistake. Joints that were never met don't count against it, and the totals have
  no `unchecked`.
- One step of the wheel after `end` makes a pass whole, even at a blockage. If B then marks the
  other half within a metre, that's a repeat, and its pipe is called clear. Closing a defect after
  pulling back from a blockage makes it whole too, and a retry can't mend it.
- The cable can't tell a look beyond a joint from slack that was partly wound in. Say that the
  camera is stuck at a joint at 10 m, and is nudged 0.1 m back and forward three times. After 0.5 m
  of slack, the joint is named again. The reach is 10.000, however many more such nudges there are,
  but small changes move it:
  - Pulling back 0.03 m before naming the joint makes it 10.030.
  - Pulling back half of the slack or more is a way out that takes it all, and makes it 10.500. That
    holds for a few centimetres too, so 6 cm of slack and 3 cm back puts the reach 6 cm beyond a
    joint.
  - A nudge of 0.16 m, halfway through the push, makes it 10.060. If all three nudges come after the
    push, it's 10.100.
  - With no nudges, the joint doesn't fit. It's left out, with a warning, and the reach is 10.500.
- A real look is cut short by the same rule. Go 3 m beyond that joint, come back with 2.9 m counted,
  and push out 2 m of slack. The reach is 12.900.
- Pipe that only a share of slip would reach is unseen. A mark there goes level with the reach, with
  a warning. Unseen pipe outranks that defect's length, so the defect may lose all of it, and get
  some back if the camera goes over it again.

### Defects that aren't ended

- A defect that isn't ended can fill the pipe. If A starts a hole at 10 m and B at 9.9, and both go
  right through 40 m, then 39.900 m is damaged.
- One that's started on the way out, and never ended, has no length.
- If that one is a repeat, its start stands for the near edge. The defects that its survey marked
  with less cable out are held level with that edge, with a warning, even from metres away.

### Surveys that disagree

- The disagreement between two joined passes can show in the length. If A closes a crack at a
  blockage, from 9 to 10 m, and B has it from 9.4 to 10.4, it's 1.400 m long.
- The order of the surveys can decide whether a part is counted twice. If A closes a crack from 9.8
  to 10 m where it stops, and B sees it whole from 10.1 to 12.1, that's two rows. With B first, it's
  one.
- A retry keeps a near edge that was marked late. If B first starts a crack from 31 to 32 m at 31,
  an exact retry lists it from 30.000 to 31.000, on sound pipe.
- An end that a retry replaces loses its place in its survey's order. Say that A closes roots from 9
  to 9.5 m at a blockage, with a hole at 9.4. If a whole retry measures 0.3 m without marking the
  hole, the roots end at 9.300, before the hole.
- If a survey sees two standing edges in the other order, each stays where it is, with no warning.
  If one survey starts a crack at 10 m and a hole at 10.1, and a retry starts the hole first, the
  crack still starts first. Two such edges conflict only for a mark that can't keep its side of
  both.
- A held mark may take a defect across unseen pipe. The mark has its warning, and the pipe is still
  reported as unseen.
- A mark that's held level with an unchecked edge is still judged by its own survey. If that survey
  repeats an unchecked crack, and its hole at 5.2 m is held level with the crack at 6, the hole has
  its warning but isn't `unchecked`.

### Joints that are wrongly named

A run can't show for certain that the crew named the wrong joint. So a row can be misplaced and
still not be `unchecked`.

- A section isn't suspect for an error of a tenth or less, however long it is. If the first joint
  named is the one at 33 m, with the camera at 30, a collapse there is listed at 33.000 without a
  word.
- Slip that's found by meeting a joint again doesn't count against a survey. With joints at 4, 7 and
  10 m, go to the last, back up to 7, name the one at 4 by mistake and mark a collapse. It's listed
  at 4.000, with no note, no suspect section and no warning.
- A second look can let a wrong name through. Naming the joint at 10 m again when at 20 is refused,
  but it's believed if the camera first went back 5 m and forward again.
- A far edge isn't judged. Say that B starts a collapse at a sound joint at 16 m, and ends it 3 m
  on, at a joint that it takes for the one at 10. The row is 10.000 to 16.000, and the section is
  suspect. But the row isn't `unchecked`, though its offset is measured to that far edge.

### Tenths

- Each number is rounded by itself. A defect from 1.040 to 1.160 reads `1.0`, `1.2` and `0.1`, and
  the totals needn't add up to the pipe's length.
- The loggers are still compared by the millimetre, so a defect whose rows read alike may be listed
  as differing.
- A gap under 5 cm reads as having no length, as in `Unseen: 10.025 to 10.050 (0.0 m)`.

## Working on it

`stet prove` proves the claims, and `stet test --scripts` runs the tests. NOTES.md has the rules
that a change has to keep. A run goes through src/ in this order:

| Stage | Where it starts |
|-|-|
| Read the file | run.stet |
| Follow one survey's wheel, joints and marks | track.stet and route.stet |
| Correct the counts, and share out slip | correction.stet and trip.stet |
| Decide how far the camera got | reach.stet |
| Give each mark a depth, in order | placing.stet |
| Put the surveys together | defects.stet and revisits.stet |
| Compare with the old logger, or make the log | comparison.stet and crew_log.stet |
| Print | report.stet |

scripts.tests lets a test write a run as moves, such as `+500`. src/command/ tests what the command
prints. Each file named *_model.tests compares the program with a slow model, which has its own copy
of the rules. true_pipe.tests checks whole runs against a modelled pipe, and wild_runs.tests tries
runs that make no sense.
