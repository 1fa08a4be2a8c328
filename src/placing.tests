import ./scripts { short_run }

fn placed(script: Str) -> Placement { place(short_run(script).surveys[0], 1000, 1000) }
fn depths_of(script: Str) -> List<Int> { placed(script).marks.map(mark => Int(mark.pin.depth)) }

test "a later joint corrects the marks before it" {
  expect depths_of("survey A; +200; at J1; +40; start a; +80; end a; +40; at J2; +7; start b")
    == [250, 350, 407]
}

test "joints may be met on the way back, and from B" {
  expect depths_of("survey B; +350; -30; at J3; -160; start a") == [200]
}

test "the reach is corrected too, and survives the way back" {
  expect placed("survey A; +150; at J1; +30; -180").reach == 230
  expect placed("survey A").reach == 0
  expect placed("survey A; -40").reach == 0
  expect placed("survey A; +1200").reach == 1000
}

test "a mark knows how deep the camera went after it" {
  expect placed("survey A; +500; -400; start a; +50; -100").marks[0].deepest_after == 150
}

test "a joint that contradicts an earlier one is left out, with a warning" {
  placement = placed("survey A; +400; at J2; +50; at J1; start a")
  expect placement.marks[0].pin.depth == 450
  expect placement.warnings == [Warning { line: 10, doubt: :joint_not_used("J1") }]
}

test "a mark outside the pipe goes to the manhole, with a warning" {
  placement = placed("survey A; -5; start a; +1010; end a")
  expect placement.marks.map(mark => mark.pin.depth) == [0, 1000]
  expect placement.warnings
    == [Warning { line: 8, doubt: :outside_pipe(0) }, Warning { line: 10, doubt: :outside_pipe(0) }]
}
