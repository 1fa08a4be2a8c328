# Distance Down the Pipe

A sewer camera crew locates defects by counting the cable that leaves the reel. This command replays
an inspection through an older C logger and through new positioning, and prints the defects whose
positions or lengths differ, and any pipe that the camera didn't reach. With `--log`, it prints the
corrected log that a repair crew works from. `--tenths` prints either to a tenth of a metre.

| | The old logger (legacy/) | The new positioning (src/) |
|-|-|-|
| Wheel pulses | decodes them | calls the same C decoder |
| Backing up, or a second pass | adds to a defect's length | adds nothing |
| Cable slip | isn't noticed | is corrected by known joints |
| A counter reset | moves every later defect | changes nothing |
| Surveys from both ends | stay apart | are joined, by the defects' names |
| A whole defect that another survey passes within a metre | is listed again | stays as it was |
| Going in again after a blockage | lists the defect again | keeps its near edge, and may correct its length |

## Running it

Build it with `stet build`, which needs a C compiler. Keep the folder main.foreign beside the program.

    $ tmp/main examples/mill-lane.run
    Distances are in metres from manhole A.
    Defects that differ: 3 of 4

    defect    logger     from      to  length
    crack     old (A)   5.000  11.000   6.000
    crack     new       5.000   7.000   2.000
    roots     old (A)  11.600  12.320   0.720
    roots     new      12.000  12.800   0.800
    collapse  old (A)   2.000   3.000   1.000  not ended
    collapse  old (B)  21.000  23.000   2.000  not ended
    collapse  new      18.000  19.000   1.000  not ended
    collapse  new      21.000  23.000   2.000  not ended

    Unseen: 19.000 to 21.000 (2.000 m)

`old (B)` is the old logger's entry for a survey from B, turned around to be measured from A. With no
file, the run is read from standard input. The exit code is 0 after a report, 1 for a mistake in the
run, 2 for a wrong option or an unreadable file, and 3 if the output was lost. If its reader has gone,
as after `| head`, the command ends quietly with 141.

## The corrected log

`--log` prints this in place of the comparison. Bad runs and exit codes are the same.

    $ tmp/main --log examples/mill-lane.run
    Distances are in metres from manhole A.
    Defects: 4

    defect      from      to  length  nearest     offset
    stain      2.000   3.000   1.000  manhole A   +2.000
    crack      5.000   7.000   2.000  J1          -3.000
    roots     12.000  12.800   0.800  J1          +4.000
    collapse  18.000  19.000   1.000  J2          +2.000  not ended, unchecked
    collapse  21.000  23.000   2.000  J3         -11.000  not ended, unchecked

    survey    from      to  length  cable
    1 (A)    0.000   8.000   8.000  8.000
    1 (A)    8.000  16.000   8.000  7.200
    2 (B)   32.000  40.000   8.000  8.000

    Damaged: 6.800 m
    Clear: 31.200 m
    Unseen: 19.000 to 21.000 (2.000 m)

**Defects.** The count is of names, and there's a row for each part of each. Rows are sorted by `from`,
then `to`, then the order in which the run first names them.

- `nearest` is the landmark nearest to `from`: a manhole, or a joint that some survey used. `offset` is
  `from` less the landmark's distance, so `+` is toward B.
- Nobody can measure across unseen pipe. A row whose `from` is at or beyond its end takes only
  landmarks on B's side, and any other row only those on A's.
- Of two equally near, the one nearer A wins. At one spot a manhole wins, and then the joint that was
  declared first.

**Sections.** These run between a survey's own manhole and the joints that it used, from the manhole
inward. Surveys are numbered in the run's order. `cable` is what the wheel counted there, rounded down
to a millimetre, without the slip that was found by meeting a joint again. A section is `suspect` if
that differs from its `length` by more than a tenth of `length`. It's still used for positioning.

**Trust.** A survey is checked from its manhole to where its first suspect section begins, or else to
its deepest used joint. If it used none, it's checked only at its manhole. A pass is `unchecked` if its
near edge, as it stands, is deeper than that, for the survey that first placed the edge. So a repeat
or a retry changes nothing here. A row of two joined passes is unchecked if either is.

**Totals.** `Damaged` is the seen pipe that at least one row covers, and `Clear` is the rest of the seen
pipe. The `Unseen` line and the warnings are the comparison's. A table without rows is left out.

## Tenths of a metre

`--tenths` prints distances and lengths to the nearest tenth of a metre, as on a job sheet: `7.729` is
`7.7`, and `+1.309` is `+1.3`. It works for the comparison and for `--log`, with the options in either
order.

- A half goes away from zero, so 2.250 is `2.3` and -0.750 is `-0.8`. A number that rounds to zero is
  `0.0`, or `+0.0` for an offset.
- Each number is rounded from its own exact value. A defect from 1.040 to 1.160 reads `1.0`, `1.2` and
  `0.1`, and the totals needn't add up to the pipe's length.
- The ends of unseen pipe are always exact. One that isn't a whole tenth keeps its three decimals, as in
  `Unseen: 19.050 to 21.0 (2.0 m)`.
- Only the printing changes. The rows, their order, the nearest landmark, the notes and the warnings
  still go by millimetres, so a defect whose rows read alike may be listed as differing.

## A run file

Each line is one of these. A `#` that begins a word starts a comment. Names are single words, such as
`roots` or `crack#2`.

| Line | Meaning |
|-|-|
| `pipe 40` | The metres from manhole A to manhole B. It comes before any joint or survey. |
| `wheel 10` | The millimetres of cable in one step of the wheel. It comes before any survey. |
| `joint J1 8` | A known joint, in metres from A. One at either end stands for that manhole. |
| `survey A` | The camera goes in at `A` or `B`. There may be any number of surveys. |
| `pulses 0 1320*25` | Samples of the wheel's two channels, from 0 to 3. `*25` repeats them. |
| `at J1` | The camera is at that joint. |
| `start crack`, `end crack` | The camera is at the start or the end of that defect. |
| `reset` | The counter was set to zero. |

Paying out goes 0, 1, 3, 2, 0, and winding in goes the other way. A survey's first sample only shows
where the wheel stands. Lengths have up to three decimals. To rule out overflow, a pipe may be up to
1,000 km, a step up to 1 m, and a run up to ten billion samples, which take a few minutes.

A defect keeps the first start and the first end that a survey marks, so give each its own name. Once it's
ended, each later `start` or `end` in that survey that's more than 1 m outside those two gets a warning.
That goes by the survey's own corrected distances, and the rows stay as they are.

## A defect that two surveys saw

Surveys are taken in the run's order, and a defect's first pass from each manhole stands. A pass is
**whole** if it was ended and its survey reached further in than both of its marks. Only a whole pass
is final.

- Where a whole pass stands, a later survey's pass, from either manhole, ended or not, is a **repeat**
  if each of its marks, as its own survey places them, is inside the whole pass or at most 1 m
  outside. If two stand, the earlier is tried first. A repeat changes nothing about that defect.
- A pass that isn't a repeat is taken as usual, so halves that were closed at a blockage still join.
  If a whole pass stands, there's a warning that this one is more than 1 m from it.
- Where the pass that stands from a manhole isn't whole, a later one from there that isn't a repeat is
  a **retry** if its own survey puts its shallower mark at most 1 m from the standing near edge.
  Otherwise it changes nothing, and its start's line gets the "more than 1 m" warning, once.
- A retry replaces the standing pass if it's whole, or longer, or as long and the only ended one. The
  near edge stays. The length is what the retry's own survey measured, cut short silently at the
  furthest reach so far from that manhole. It's ended, or whole, if the retry was.
- A repeat's shallower mark stands for the whole pass's edge nearer this survey's manhole. If the
  repeat is itself whole, its deeper mark stands for the other edge. Every retry's shallower mark
  stands for the near edge. If it replaces and was ended, its deeper mark stands for the new far edge.
- This survey's marks of other defects keep their side of each such edge, going by cable count. One
  that would cross, or has the same count, goes level with the edge, with a warning if that moves it.
  Two such limits conflict only for a mark that can't meet both, and then the one from the earlier
  line wins. Order outranks length, so a retry's new far edge is held too where it must be.

Otherwise, only the joints relate two surveys.

## What's proved

These hold whenever the command gives an answer. Each is proved of one stage, between the run as it was
read and the numbers in the report. Handing results from one stage to the next is only tested.

A **mark** is a defect's start or end. Its **depth** is its distance from the survey's own manhole, and
a survey's **reach** is the greatest depth that it's taken to have seen. Both go by the cable and the
joints that the crew named, so slack or a wrongly named joint can make them wrong.

**It isn't proved that slip is shared out fairly.** That a rock of the wheel hides at most a step of
unseen pipe, and that passing a defect again adds no length when the cable slips, are only tested.

**Within one survey**

- **Marks.** Every start and end is placed, from the first line that marks it, and nothing else is.
  Marking it again moves nothing. It's at its corrected depth, or its line has a warning. Every mark of a
  defect that's already ended is kept, and gets a warning if it's more than 1 m outside the first two.
- **Resets.** A reset never moves a defect. It's proved that it leaves the count, the marks and the
  joints so far as they were. That it changes nothing afterward is only tested.
- **Backing up.** The count is the steps out less the steps in. Unless the survey meets some joint again
  at another count, a mark's depth goes by its count alone, so backing up between a start and an end
  adds no length.
- **Joints.** A joint is used exactly when it fits the earlier ones. A new one fits if its count and its
  distance put it in the same order among them. One that's met again fits if it shows no more slip than
  the steps retraced since the last joint. A joint that's used lands on its known distance, whatever
  later joints show, though a mark that's made there can be moved to keep the order. Beyond the deepest
  joint, a step is the wheel's length, unless it takes a share of slip.
- **Order.** A mark that was made with more cable out is never shallower than one made with less,
  whatever the joints say. One that would pass an earlier mark stops level with it.
- **Reach.** If no joint is met again at another count, the reach is just where the most cable was out.
  Otherwise it's at least as deep as each joint that was used, and as the point with the most cable out
  between one and the next, less any slack that the next showed. A mark changes none of those. It's never
  deeper than the deepest corrected count, and the survey puts none of its marks beyond it.
- **A last push.** The cable that goes out up to a used joint, after any was last wound in, never takes the
  reach beyond that joint, whatever later joints show.

**Across surveys**

- **Unseen pipe.** The stretch that's reported is exactly the millimetres beyond every survey's reach.
- **Repeats and retries.** Which passes are whole, which are repeats or retries, which retries replace,
  and the limits that they set are as in "A defect that two surveys saw". Only a first pass from a
  manhole, or a retry that replaces, changes a defect. No later survey changes a whole pass, or moves
  the near edge of any pass. Its row can still change, if it's joined to a pass from the other manhole.
- **A retry's length.** A retry that replaces has the length that it measured, cut short at the furthest
  reach so far. Only keeping the order can change that, and by no more than the other edges need. (Other
  retries' far edges count here as they were before being held.)
- **Order around repeats and retries.** A first pass's marks keep their side of each repeated or retried
  edge, and move no further than that needs. If two such limits conflict, the earlier wins. A retry's new
  far edge does the same for the edges that already stood, but never passes its own near edge. So a
  survey's edges end up in the order that it saw them, unless it saw standing edges in another order.
- **Order in the report.** The defects that a survey was the first to mark stay in the order that it
  saw them, whatever later surveys show. That covers their near edges. It covers a marked far edge too,
  if the pass was whole or no later survey marked the defect. No order is proved for a row that joins
  passes from both manholes. Any other pass is listed as it stands.
- **Joining.** Joining a pass from each end counts no millimetre twice, adds none that neither pass
  had, and drops none from a pass that was ended. It keeps the start of one that wasn't.
- **Inside the pipe.** No new position is outside it.
- **What's listed.** Given the old logger's entries, a defect is listed exactly when one logger has a
  position and length that the other doesn't. It's listed once, and its rows have just those loggers'
  distances.

**The log**

- **Rows.** Every part of every defect is listed once, in pipe order, and nothing else is. Given the
  placed surveys, the parts, the unseen stretch and the warnings are the ones that the comparison uses.
- **Totals.** A millimetre within some survey's reach is counted once, as damaged if a row covers it,
  and otherwise as clear. An unseen one is neither, and the three lengths add up to the pipe's.
- **Landmarks.** A row is measured from a manhole, or from a joint that fitted when some survey met it.
  Of those on the row's side of any unseen pipe, it's the nearest to `from`, with a tie going toward A.
- **Sections.** Given the corrected counts at the joints that a survey used, its sections' depths, their
  cable and which are suspect are as above.
- **Trust.** A first pass is checked exactly when its survey's sections reach its near edge with no
  suspect pipe on the way. No later survey changes that. A joined row is checked exactly when both of
  its passes are.

**Writing one number**

- **Rounding.** Written in tenths, it reads back as the nearest tenth, with a half going away from zero,
  and is never more than 5 cm out. Otherwise it reads back exactly.
- **Offsets.** An offset is the same text, with a `+` unless it's still below zero after any rounding.
- **Unseen ends.** The form that's used for these reads back exactly, with or without tenths.

## What's only tested

- All of the C code, reading the file, passing pulses through the decoder, and turning the old
  logger's entries into distances from A. Each step from the decoder is checked at run time to be
  -1, 0 or 1.
- Passing results from one proved stage to the next, and turning the rows into text.
- Where a mark lands between two joints.
- Which trip takes the slip that's found by meeting a joint again, and how much each point takes, apart
  from its being between none and all of it.
- How much the turns before a last push add to the reach when a joint shows slip, whatever was marked, and
  that a short pull back after the push adds only its own length.
- How far a defect that isn't ended runs, apart from its being between its start and the reach.
- Keeping each manhole's furthest reach so far, and which of two retries' far edges gives way.
- Which warning a moved mark gets, the warnings about repeats and retries, and that a mark within 1 m of
  its ended defect gets none.
- That a defect spans unseen pipe only if a repeat or a retry held it there.
- In the log: which of two landmarks at one spot wins, the subtraction that gives an offset, that every
  name has a row, and putting each survey's sections in their table, numbered and measured from A.
- That `--tenths` changes no row, order or note, and that each number in a report is written in the
  form that's meant for it, with the right count of decimals.

src/true_pipe.tests checks whole runs against a model of a real pipe, with slip that differs by section,
direction and reversal,
and src/old_logger_model.tests reads the printed report back. src/rounding.tests compares both reports in tenths with
the exact ones, rounded digit by digit. src/placing_model.tests compares one survey with a slow model that keeps
every step, and src/fairness.tests compares drawn surveys with and without rocking, extra passes and
earlier trips. src/repeats.tests tries surveys that disagree, and src/defects_model.tests compares repeats,
retries, their warnings and trust with a slow model. src/crew_log.tests checks the log's rows, totals
and landmarks on drawn runs.

## Limits

- Slip can only be corrected as well as the joints show it. Between two joints it's spread evenly, so
  slip during a reversal that meets no joint again still affects the lengths in that section. Beyond
  the last joint that was met, the wheel is taken at its word.
- A joint that's met after backing up may change a length in its section. That's a correction. Mark a
  crack from 1 to 3 m, go on, and first name the joint at 5 m on the way back, with 4 m out: the crack
  is 2.500 m long.
- The wheel can't show where it slipped. What a joint shows when it's met again is spread evenly over one
  trip: the way out if that's long enough, and otherwise the trip back and in again, as far as that's
  after the last joint. A point's share goes by its count, so rocking and extra passes take none. NOTES.md
  has the exact rule.
  - If the cable really slipped in one place, a mark on the trip can be out by up to the whole slip. Back
    up from a joint with 4.6 m counted and return with 5, and a 0.4 m crack on the return is 0.380.
  - A pass that changes the trip changes the shares. Back up 5.5 m, start a crack and return with 5 m
    counted: a metre of it is 1.040, or 1.090 if a second look goes 0.5 m behind its start.
  - So does one that crosses a joint without naming it. On a way out with 10% of slip, a 1.000 m crack
    across a joint becomes 1.050. On a second way in, it can gain the whole slip. Name the joint each time.
  - If the way out is too short for some slack, the first reversal that's a third as long is taken for
    the start of its trip, and the defects from there on shrink.
- Pipe that only a share of slip would reach is unseen. Between one used joint and the next, the camera
  is taken to have reached the point with the most cable out, less any slack, and at most the start of the
  slipping trip besides. A mark that would be further goes level with the reach, with a warning. Unseen pipe
  outranks that defect's length, so it may lose all of it, and get some back from a second pass.
- The cable can't tell a look beyond a joint from slack that was partly wound in. If the way out is too
  short for the slack, all of it comes off the most cable, and each reversal gives back at most as much
  as it's longer than those before it. Say that the camera is stuck at a joint at 10 m, and is nudged 0.1 m
  back and forward three times. After 0.5 m of slack, the joint is named again. The reach is 10.000, however
  many more such nudges there are, but:
  - One of 0.16 m, halfway through the push, makes it 10.060. If all three come after the push, it's 10.100.
  - Pulling back 0.03 m before naming the joint makes it 10.030. Pulling back half of the slack is a way out
    that takes the rest, and makes it 10.500.
  - With no nudges, the joint doesn't fit. It's left out, with a warning, and the reach is 10.500.
  - A real look is cut short by the same rule. Go 3 m beyond the joint, back with 2.9 m counted, and push
    out 2 m of slack: the reach is 12.900.
- Two limits conflict only for a mark that can't meet both. Every other mark keeps its side of both.
- A mark that's held to keep the order may take a defect across unseen pipe. The mark has its "only
  partly corrected" warning, and the pipe is still reported as unseen.
- Passes from opposite manholes that aren't repeats are joined if they meet, so their disagreement can
  show in the length. If A closes a crack at a blockage, from 9 to 10 m, and B has it from 9.4 to
  10.4, it's 1.400 m long.
- If a survey sees two standing edges in the other order, each stays where it is, with no warning. If
  one survey starts a crack at 10 m and a hole at 10.1, and a retry starts the hole first, the crack
  still starts first.
- An end that a retry replaces loses its place in its survey's order. If A closes roots from 9 to 9.5 m
  at a blockage, with a hole at 9.4, and a whole retry measures 0.3 m without marking the hole, the
  roots end at 9.300, before the hole.
- A row without `unchecked` can still be misplaced, since a run can't show for certain that a joint was
  wrongly named:
  - Slip that's found by meeting a joint again doesn't count against a survey. With joints at 4, 7 and
    10 m, go to the last, back up to 7, name the one at 4 by mistake and mark a collapse. It's listed at
    4.000, with no note, no suspect section and no warning.
  - A section isn't suspect for a tenth of its length or less, however long it is. If the first joint
    named is the one at 33 m, with the camera at 30, a collapse there is listed at 33.000, again without
    a word.
  - A far edge isn't judged. If B starts a collapse at a sound joint at 16 m, and ends it 3 m on at a
    joint that it takes for the one at 10, the row is 10.000 to 16.000. The section is suspect, but the
    row has no note, though its offset is measured to that far edge.
  - A mark that's held level with an unchecked edge goes by its own survey. If that repeats an unchecked
    crack, and its hole at 5.2 m is held level with the crack at 6, the hole has its warning but no note.
- A mark on the way out is trusted for the joints that were met on the way in. Pull back from 30 m with 10%
  of slip and no joint named, and a crack from 4 to 5 m is 6.600 to 7.500, and isn't `unchecked`.
- A second look can let a wrongly named joint through. Naming the joint at 10 m again when at 20 is refused,
  but it's believed if the camera first went back 5 m and forward again.
- Unseen pipe can be called clear, if no used joint shows the slack at a blockage, or a deeper joint is named
  by mistake. Joints that were never met don't count against it, and the totals have no `unchecked`.
- A defect that isn't ended can fill the pipe. If A starts a hole at 10 m and B at 9.9, and both go right
  through 40 m, 39.900 m is damaged.
- One that's started on the way out, and never ended, has no length.
- One step of the wheel after `end` makes a pass whole, even at a blockage. The other half, if B marks it
  within a metre, is then a repeat, and is called clear.
- So does closing a defect after pulling back from a blockage, and a retry can't mend it.
- A repeat that's started on the way out, and not ended, stands for the near edge. The defects that its
  survey marked with less cable out go level with that, with a warning, even from metres away.
- A retry keeps a near edge that was marked late. If B first starts a crack from 31 to 32 m at 31, an exact
  retry lists it from 30.000 to 31.000, on sound pipe.
- The order of the surveys can decide whether a part is counted twice. If A closes a crack from 9.8 to 10 m
  where it stops, and B sees it whole from 10.1 to 12.1, that's two rows. With B first, it's one.
- With `--tenths`, a gap under 5 cm reads as having no length: `Unseen: 10.025 to 10.050 (0.0 m)`.
