import ./scripts { placed }

fn depths_of(script: Str) -> List<Int> { placed(script).marks.map(mark => Int(mark.pin.depth)) }

test "a later joint corrects the marks before it" {
  expect depths_of("survey A; +200; at J1; +40; start a; +80; end a; +40; at J2; +7; start b")
    == [250, 350, 407]
}

test "joints may be met on the way back, and from B" {
  expect depths_of("survey B; +350; -30; at J3; -160; start a") == [200]
}

test "the reach is corrected too, and survives the way back" {
  expect placed("survey A; +150; at J1; +30; -180").reach == 230
  expect placed("survey A").reach == 0
  expect placed("survey A; -40").reach == 0
  expect placed("survey A; +1200").reach == 1000
}

test "a mark knows how deep the camera went after it" {
  expect placed("survey A; +500; -400; start a; +50; -100").marks[0].deepest_after == 150
}

test "a joint that contradicts an earlier one is left out, with a warning" {
  placement = placed("survey A; +400; at J2; +50; at J1; start a")
  expect placement.marks[0].pin.depth == 450
  expect placement.warnings == [Warning { line: 10, doubt: :joint_not_used("J1") }]
}

test "a mark outside the pipe goes to the manhole, with a warning" {
  placement = placed("survey A; -5; start a; +1010; end a")
  expect placement.marks.map(mark => mark.pin.depth) == [0, 1000]
  expect placement.warnings
    == [Warning { line: 8, doubt: :outside_pipe(0) }, Warning { line: 10, doubt: :outside_pipe(0) }]
}

test "a joint that's met again undoes the slip of a reversal" {
  // The camera backs up 100 while the wheel counts 70, or 130.
  back = each("-70", "-130")
  script = "survey A; +200; at J1; +20; start a; +30; end a; +50; {back}; at J1; +150; start b"
  expect depths_of(script + "; +20; end b; +30; at J2") == [220, 250, 350, 370]
  expect placed(script).warnings == []
}

test "slip on the way back is spread over the way back" {
  script = "survey A; +200; at J1; +200; at J2; +50; -50; at J2; -80; start a; -80; at J1"
  expect depths_of(script) == [300]
  expect placed(script).reach == 450
}

test "a joint is left out if it needs more slip than the steps retraced" {
  placement = placed("survey A; +200; at J1; +200; -5; at J1; start a")
  expect placement.marks[0].pin.depth == 395
  expect placement.warnings == [Warning { line: 11, doubt: :joint_not_used("J1") }]
}

test "a correction stops short of carrying a mark past an earlier one" {
  // b has a higher count than a, and the joint would put it at 240.
  placement = placed("survey A; +200; at J1; +50; start a; +50; -70; at J1; +40; start b")
  expect placement.marks.map(mark => mark.pin.depth) == [250, 250]
  expect placement.warnings == [Warning { line: 15, doubt: :held_in_order(1) }]
}

test "a slipping reversal inside a defect adds nothing once a joint shows it" {
  back = each("-30", "-70")  // It's really 50.
  expect depths_of("survey A; +200; at J1; +20; start a; +30; {back}; at J1; +100; end a")
    == [220, 300]
}

test "slip on the way out isn't blamed on an earlier reversal inside a defect" {
  (inside, way_out) = (each("+0", "-40; +40"), each("-50", "-100"))
  expect depths_of("survey A; +200; at J1; +20; start a; +50; {inside}; end a; {way_out}; at J1")
    == [220, 270]
}

test "marking one defect doesn't change which steps a joint blames for slip" {
  // The camera is at its deepest twice, and the slip belongs to the way out after the second time.
  other = each("", "start b")
  script = "survey A; +200; at J1; +100; -50; +50; {other}; -40; start a; -40; at J1"
  expect depths_of(script).last() == 250
}

test "slip that the way out is too short for is spread over the trip back and in again" {
  // The joint shows 60 steps of slip. The way out has only 20, and the trip is 40 back and 50 in.
  other = each("", "start b")
  script = "survey A; +200; at J1; +50; -40; start a; +40; {other}; -30; +60; -20; at J1"
  expect depths_of(script)[0] == 183
  expect placed(script).reach == 250  // The first turn. The one at 280 takes all the slip.
}

test "a second look on the way in doesn't start that trip" {
  script = "survey A; +200; at J1; +50; start a; +20; -20; +20; end a; +230; -290; +291; -20; at J1"
  expect depths_of(script) == [250, 270]
  expect placed(script).reach == 500
}

test "several runs at a blockage get no further than one" {
  back = each("-44", "-45", "-50", "-51")
  expect placed("survey A; +200; at J1; -45; +50; {back}; +55; at J1").reach == 200
}

test "slack that's wound in and paid out again at a joint adds nothing to the reach" {
  expect placed("survey A; +200; at J1; -30; at J1; +30; at J1").reach == 200
}

test "neither a mark nor a joint that's left out changes the reach" {
  // The slip puts the second turn at 454, though less cable was out there than at the first.
  noted = each("", "start a", "at J1")
  script = "survey A; +200; at J1; +100; at J2; +50; -40; +39; {noted}; -59; at J2"
  expect placed(script).reach == 450
}

test "a defect that isn't ended stops at the same place whatever is marked after it" {
  other = each("", "start b")
  script = "survey A; +200; at J1; +200; -100; +50; start a; +20; -40; +39; {other}; -199; at J1"
  expect placed(script).marks[0].deepest_after == 373
}

test "more cable after a joint showed slip needn't be further in" {
  // The count gets to 310, but by then 30 of it is known to be slack.
  placement = placed("survey A; +200; at J1; start a; +100; -70; at J1; +80")
  expect placement.reach == 300 and placement.marks[0].deepest_after == 300
}

test "a mark that slip puts past a manhole that wasn't reached stops at the reach" {
  placement = placed("survey A; +600; at J3; +395; -900; +899; start a; -414; at J3")
  expect placement.marks[0].pin.depth == 995
  expect placement.warnings == [Warning { line: 12, doubt: :beyond_reach(0) }]
}

test "backing out of a second way in doesn't lengthen a defect that was marked on it" {
  way_out = each("-120", "-150", "-180")  // It's really 150.
  script = "survey A; +200; at J1; +190; -190; at J1; +50; start a; +100; end a; {way_out}; at J1"
  expect depths_of(script) == [250, 350]
}

test "going in again less far adds nothing to the reach, or to a defect that isn't ended" {
  placement = placed("survey A; +200; at J1; +90; start a; +10; -100; at J1; +99; -119; at J1")
  expect (placement.reach, placement.marks[0].deepest_after) == (300, 300)
}

test "new ground keeps its place even if an earlier slip left less cable out" {
  way_out = each("-100", "-120", "-140")  // It's really 120.
  script = "survey A; +200; at J1; +100; -130; at J1; +105; start a; +15; end a; {way_out}; at J1"
  expect depths_of(script) == [305, 320]
  expect placed(script).reach == 320
}

test "slip on a second way in from one joint to the next is spread over that way in" {
  script = "survey A; +200; at J1; +200; at J2; -200; at J1; +80; start a; +80; at J2"
  expect depths_of(script) == [300]
}

test "slack cable after a reversal doesn't take back the way in" {
  // The camera gets to 500 before it ever backs up. Then about as much cable is paid out again.
  forward = each("+289", "+290", "+291")
  script = "survey A; +200; at J1; +280; start a; +10; end a; start b; +10; -290; {forward}; -20"
  placement = placed(script + "; at J1")
  expect placement.marks.map(mark => mark.pin.depth) == [480, 490, 490]
  expect (placement.reach, placement.marks[2].deepest_after) == (500, 500)
  expect placement.warnings == []
}

test "nor does it shorten a defect that was started on a second look before the turn" {
  placement = placed("survey A; +200; at J1; +300; -50; start a; +50; -290; +291; -20; at J1")
  expect (placement.marks[0].pin.depth, placement.marks[0].deepest_after) == (450, 500)
}

test "one that was started after the turn takes its share" {
  expect depths_of("survey A; +200; at J1; +300; -150; start a; +50; -190; +291; -20; at J1")
    == [274]
}

test "the turn before the slack counts even inside one word of pulses" {
  // After the joint, that's 2 steps in, 4 out and 5 in.
  expect placed("survey A; +200; at J1; pulses 13102320132; at J1").reach == 202
}

test "slack after a second way in doesn't take that back either" {
  script = "survey A; +200; at J1; +300; -300; at J1; +50; start a; +50; end a; -90; +95; at J1"
  expect depths_of(script) == [250, 300]
}
