// These tests run the real main, and the real C code, on a simulated machine.
import server/scenarios { CommandResult, run_command, start_command }
import ./scripts { run_file, short_pipe }

const example: [u8] = embed "../examples/mill-lane.run"
const example_report: [u8] = embed "../examples/mill-lane.txt"
const example_log: [u8] = embed "../examples/mill-lane-log.txt"

fn with_tool(scene: fn()) {
  scenarios.run(main, autostart: false, files: [("in", example)], scene)
}

// Gives the script's run as standard input, and expects just that output, with exit code 0.
fn expect_output(options: Str, script: [Str], expected: Str) {
  input = run_file(script.join("; "))
  with_tool(() => {
    expect run_command(options, input: input) == CommandResult { stdout: expected }
  })
}

test "the example is read from a file or from standard input" with scenarios {
  with_tool(() => {
    expected = CommandResult { stdout: example_report.utf8_lossy() }
    expect run_command("in") == expected
    expect run_command("", input: example) == expected
  })
}

test "a run with nothing to report" with scenarios {
  with_tool(() => {
    expect run_command(
      "",
      input: run_file("{short_pipe}; survey A; +9; start a; end a; +991"),
    ).stdout
      == "Distances are in metres from manhole A.\nDefects that differ: 0 of 1\nUnseen: nothing\n"
  })
}

test "each warning has its line, and names can't reach the terminal" with scenarios {
  script = "{short_pipe}; survey A; -5; start \u{1b}x; end \u{1b}x; +205; at J1; at J2; +50"
    + "; start a; end a; +50; -70; at J1; +40; start b; end b"
  expected = """
    Distances are in metres from manhole A.
    Defects that differ: 2 of 3

    defect  logger     from      to  length
    \u{fffd}x      old (A)  -0.005  -0.005   0.000
    \u{fffd}x      new       0.000   0.000   0.000
    b       old (A)   0.270   0.270   0.000
    b       new       0.250   0.250   0.000

    Unseen: 0.300 to 1.000 (0.700 m)
    Warning: line 8: the cable puts \u{fffd}x outside the pipe, so it was moved to the manhole
    Warning: line 9: the cable puts \u{fffd}x outside the pipe, so it was moved to the manhole
    Warning: line 12: J2 doesn't fit the joints met before it, so it wasn't used here
    Warning: line 20: b was only partly corrected, or it would have passed an earlier mark
    Warning: line 21: b was only partly corrected, or it would have passed an earlier mark

    """
  expect_output("", [script], expected)
}

test "each way of failing has its exit code" with scenarios {
  with_tool(() => {
    expect run_command("", input: "pipe 5\nwheel 1\nsurvey C\n")
      == CommandResult { exit_code: 1, stderr: "downpipe: line 3: a survey starts from A or B\n" }
    expect run_command("x")
      == CommandResult { exit_code: 2, stderr: "downpipe: \"x\": no such file or folder\n" }
    expect run_command("--fast").exit_code == 2
    expect run_command("--help").stdout.contains("usage")
  })
}

test "a reader that goes away ends the tool with 141" with scenarios {
  with_tool(() => {
    process = start_command("in")
    process.close_output()
    expect process.wait_for_exit(1m) == 141
  })
}

// Defects that two surveys saw, in a 20 m pipe with no joints.

test "passing a crack again from B doesn't lengthen it" with scenarios {
  script = [
    "pipe 20; wheel 10",
    "survey A; +900; start crack; +100; end crack; +100",
    "survey B; +960; start crack; +100; end crack; +40",
  ]
  expected = """
    Distances are in metres from manhole A.
    Defects that differ: 1 of 1

    defect  logger    from      to  length
    crack   old (A)  9.000  10.000   1.000
    crack   old (B)  9.400  10.400   1.000
    crack   new      9.000  10.000   1.000

    Unseen: nothing

    """
  expect_output("", script, expected)
}

test "passing a crack again from A doesn't lengthen it" with scenarios {
  script = [
    "pipe 20; wheel 10",
    "survey B; +960; start crack; +100; end crack; +40",
    "survey A; +900; start crack; +100; end crack; +100",
  ]
  expected = """
    Distances are in metres from manhole A.
    Defects that differ: 1 of 1

    defect  logger    from      to  length
    crack   old (B)  9.400  10.400   1.000
    crack   old (A)  9.000  10.000   1.000
    crack   new      9.400  10.400   1.000

    Unseen: nothing

    """
  expect_output("", script, expected)
}

test "a hole that two surveys put a little apart is one hole" with scenarios {
  script = [
    "pipe 20; wheel 10",
    "survey A; +900; start hole; +20; end hole; +180",
    "survey B; +1040; start hole; +20; end hole; +40",
  ]
  expected = """
    Distances are in metres from manhole A.
    Defects that differ: 1 of 1

    defect  logger    from     to  length
    hole    old (A)  9.000  9.200   0.200
    hole    old (B)  9.400  9.600   0.200
    hole    new      9.000  9.200   0.200

    Unseen: nothing

    """
  expect_output("", script, expected)
}

test "a repeat that isn't ended changes nothing" with scenarios {
  script = [
    "pipe 20; wheel 10",
    "survey A; +900; start crack; +300; end crack; +100",
    "survey B; +760; start crack; +140",
  ]
  expected = """
    Distances are in metres from manhole A.
    Defects that differ: 1 of 1

    defect  logger     from      to  length
    crack   old (A)   9.000  12.000   3.000
    crack   old (B)  11.000  12.400   1.400  not ended
    crack   new       9.000  12.000   3.000

    Unseen: nothing

    """
  expect_output("", script, expected)
}

test "halves that were closed at a blockage still join" with scenarios {
  script = [
    "pipe 20; wheel 10",
    "survey A; +960; start crack; +40; end crack",
    "survey B; +960; start crack; +40; end crack",
  ]
  expected = """
    Distances are in metres from manhole A.
    Defects that differ: 1 of 1

    defect  logger     from      to  length
    crack   old (A)   9.600  10.000   0.400
    crack   old (B)  10.000  10.400   0.400
    crack   new       9.600  10.400   0.800

    Unseen: nothing

    """
  expect_output("", script, expected)
}

test "a pass a metre away is a repeat, and one further off gets a warning" with scenarios {
  script = [
    "pipe 20; wheel 10",
    "survey A; +500; start hole; end hole; +400; start roots; end roots; +200",
    "survey B; +996; start roots; end roots; +404; start hole; end hole; +100",
  ]
  expected = """
    Distances are in metres from manhole A.
    Defects that differ: 1 of 2

    defect  logger    from     to  length
    hole    old (A)  5.000  5.000   0.000
    hole    old (B)  6.000  6.000   0.000
    hole    new      5.000  5.000   0.000

    Unseen: nothing
    Warning: line 13: roots is more than 1 m from where an earlier survey put it

    """
  expect_output("", script, expected)
}

test "roots that were seen after a repeated hole stay after it" with scenarios {
  script = [
    "pipe 20; wheel 10",
    "survey A; +1000; start hole; end hole; +100",
    "survey A; +960; start hole; end hole; +20; start roots; end roots; +120",
  ]
  expected = """
    Distances are in metres from manhole A.
    Defects that differ: 2 of 2

    defect  logger     from      to  length
    hole    old (A)  10.000  10.000   0.000
    hole    old (A)   9.600   9.600   0.000
    hole    new      10.000  10.000   0.000
    roots   old (A)   9.800   9.800   0.000
    roots   new      10.000  10.000   0.000

    Unseen: 11.000 to 20.000 (9.000 m)
    Warning: line 13: roots was only partly corrected, or it would have passed an earlier mark
    Warning: line 14: roots was only partly corrected, or it would have passed an earlier mark

    """
  expect_output("", script, expected)
}

test "roots that B saw after a repeated crack stay after it" with scenarios {
  script = [
    "pipe 20; wheel 10",
    "survey A; +900; start crack; +100; end crack; +100",
    "survey B; +960; start crack; +100; end crack; +20; start roots; +80; end roots; +40",
  ]
  expected = """
    Distances are in metres from manhole A.
    Defects that differ: 2 of 2

    defect  logger    from      to  length
    crack   old (A)  9.000  10.000   1.000
    crack   old (B)  9.400  10.400   1.000
    crack   new      9.000  10.000   1.000
    roots   old (B)  8.400   9.200   0.800
    roots   new      8.400   9.000   0.600

    Unseen: nothing
    Warning: line 15: roots was only partly corrected, or it would have passed an earlier mark

    """
  expect_output("", script, expected)
}

test "slip on the way out doesn't move the start of the unseen pipe" with scenarios {
  expected = """
    Distances are in metres from manhole A.
    Defects that differ: 0 of 0
    Unseen: 10.000 to 20.000 (10.000 m)

    """

  // The camera goes to 10 m, back to 7, on to 9.9, and meets the joint at 4.7 on its way out.
  script = ["pipe 20; wheel 10; joint J 5", "survey A; +500; at J; +500; -300; +290; -520; at J"]
  expect_output("", script, expected)
}

test "nor does a mark that the slip would put beyond it" with scenarios {
  expected = """
    Distances are in metres from manhole A.
    Defects that differ: 1 of 1

    defect  logger     from      to  length
    hole    old (A)   9.900   9.900   0.000
    hole    new      10.000  10.000   0.000

    Unseen: 10.000 to 20.000 (10.000 m)
    Warning: line 10: hole was only partly corrected, or it would be further in than the camera went
    Warning: line 11: hole was only partly corrected, or it would be further in than the camera went

    """
  script = [
    "pipe 20; wheel 10; joint J 8",
    "survey A; +800; at J; +200; -500; +490; start hole; end hole; -220; at J",
  ]
  expect_output("", script, expected)
}

test "slack cable adds nothing to the reach" with scenarios {
  script = [
    "pipe 20; wheel 10; joint J1 5",
    "survey A; +500; at J1; +900; start crack; +100; -900; +901; -100; at J1",
  ]
  expected = """
    Distances are in metres from manhole A.
    Defects that differ: 1 of 1

    defect  logger     from      to  length
    crack   old (A)  14.000  34.010  20.010  not ended
    crack   new      14.000  15.000   1.000  not ended

    Unseen: 15.000 to 20.000 (5.000 m)

    """
  expect_output("", script, expected)
}

test "names that differ only after a # are two defects" with scenarios {
  script = [
    "pipe 20; wheel 10",
    "survey A; +500; start crack#1 # by the lateral; +100; end crack#1; reset; +600",
    "start crack#2; +100; end crack#2; +200",
  ]
  expected = """
    Distances are in metres from manhole A.
    Defects that differ: 1 of 2

    defect   logger     from      to  length
    crack#2  old (A)   6.000   7.000   1.000
    crack#2  new      12.000  13.000   1.000

    Unseen: 15.000 to 20.000 (5.000 m)

    """
  expect_output("", script, expected)
}

// Going in again from the same manhole.

test "a whole retry replaces a pass that was closed at a blockage" with scenarios {
  script = [
    "pipe 20; wheel 10",
    "survey A; +900; start roots; +30; end roots",
    "survey A; +900; start roots; +100; end roots; +500",
    "survey B; +950; start roots; +100; end roots; +150",
  ]
  expected = """
    Distances are in metres from manhole A.
    Defects that differ: 1 of 1

    defect  logger    from      to  length
    roots   old (A)  9.000   9.300   0.300
    roots   old (A)  9.000  10.000   1.000
    roots   old (B)  9.500  10.500   1.000
    roots   new      9.000  10.000   1.000

    Unseen: nothing

    """
  expect_output("", script, expected)
}

test "two open passes don't add up" with scenarios {
  script = [
    "pipe 20; wheel 10",
    "survey A; +900; start crack; +100",
    "survey A; +940; start crack; +100",
  ]
  expected = """
    Distances are in metres from manhole A.
    Defects that differ: 1 of 1

    defect  logger    from      to  length
    crack   old (A)  9.000  10.000   1.000  not ended
    crack   old (A)  9.400  10.400   1.000  not ended
    crack   new      9.000  10.000   1.000  not ended

    Unseen: 10.400 to 20.000 (9.600 m)

    """
  expect_output("", script, expected)
}

test "a retry leaves the crack before the hole" with scenarios {
  script = [
    "pipe 20; wheel 10",
    "survey A; +1000; start crack; +10; start hole",
    "survey A; +1030; start crack; +10; start hole; +10; end crack; +50",
  ]
  expected = """
    Distances are in metres from manhole A.
    Defects that differ: 2 of 2

    defect  logger     from      to  length
    crack   old (A)  10.000  10.100   0.100  not ended
    crack   old (A)  10.300  10.500   0.200
    crack   new      10.000  10.200   0.200
    hole    old (A)  10.100  10.100   0.000  not ended
    hole    old (A)  10.400  11.000   0.600  not ended
    hole    new      10.100  10.700   0.600  not ended

    Unseen: 11.000 to 20.000 (9.000 m)

    """
  expect_output("", script, expected)
}

test "a hole that was seen before retried roots stays before them" with scenarios {
  script = [
    "pipe 20; wheel 10",
    "survey B; +900; start roots; +30; end roots",
    "survey B; +920; start hole; end hole; +80; start roots; +100; end roots; +400",
  ]
  expected = """
    Distances are in metres from manhole A.
    Defects that differ: 2 of 2

    defect  logger     from      to  length
    roots   old (B)  10.700  11.000   0.300
    roots   old (B)   9.000  10.000   1.000
    roots   new      10.000  11.000   1.000
    hole    old (B)  10.800  10.800   0.000
    hole    new      11.000  11.000   0.000

    Unseen: 0.000 to 5.000 (5.000 m)
    Warning: line 10: hole was only partly corrected, or it would have passed an earlier mark
    Warning: line 11: hole was only partly corrected, or it would have passed an earlier mark

    """
  expect_output("", script, expected)
}

test "a retry is cut short where the cameras stopped" with scenarios {
  script = [
    "pipe 20; wheel 10",
    "survey A; +940; start roots; +30; end roots",
    "survey A; +900; start roots; +100",
  ]
  expected = """
    Distances are in metres from manhole A.
    Defects that differ: 1 of 1

    defect  logger    from      to  length
    roots   old (A)  9.400   9.700   0.300
    roots   old (A)  9.000  10.000   1.000  not ended
    roots   new      9.400  10.000   0.600  not ended

    Unseen: 10.000 to 20.000 (10.000 m)

    """
  expect_output("", script, expected)
}

test "a pass that begins over a metre away isn't a retry" with scenarios {
  script = [
    "pipe 20; wheel 10",
    "survey A; +900; start roots; +30",
    "survey A; +1001; start roots; +99; end roots; +400",
  ]
  expected = """
    Distances are in metres from manhole A.
    Defects that differ: 1 of 1

    defect  logger     from      to  length
    roots   old (A)   9.000   9.300   0.300  not ended
    roots   old (A)  10.010  11.000   0.990
    roots   new       9.000   9.300   0.300  not ended

    Unseen: 15.000 to 20.000 (5.000 m)
    Warning: line 9: roots is more than 1 m from where an earlier survey put it

    """
  expect_output("", script, expected)
}

// The corrected log.

test "the log lists a defect that the loggers agree on" with scenarios {
  input = run_file("{short_pipe}; survey A; +9; start stain; +5; end stain")
  with_tool(() => {
    expect not run_command("", input: input).stdout.contains("stain")
    expect run_command("--log", input: input).stdout.contains("\nstain   0.009  0.014   0.005")
  })
}

test "the help explains the log" with scenarios {
  with_tool(() => {
    expect run_command("--help").stdout.contains("--log     print the corrected log")
  })
}

test "a bad run gets no log" with scenarios {
  with_tool(() => {
    expect run_command("--log", input: "pipe 20\nwheel 10\nsurvey A\npulses 0 1320*25\nend crack\n")
      == CommandResult {
        exit_code: 1,
        stderr: "downpipe: line 5: that defect wasn't started in this survey\n",
      }

    expect run_command("--log x") == run_command("x")
  })
}

test "with no survey, nothing is clear and there are no tables" with scenarios {
  expected = """
    Distances are in metres from manhole A.
    Defects: 0
    Damaged: 0.000 m
    Clear: 0.000 m
    Unseen: 0.000 to 20.000 (20.000 m)

    """
  expect_output("--log", ["pipe 20; wheel 10; joint J1 4"], expected)
}

test "an offset is always signed, and a joint's name can't reach the terminal" with scenarios {
  input =
    run_file("{short_pipe}; joint \u{1b}x 0.1; survey A; +99; start a; +1; at \u{1b}x; start b")
  with_tool(() => {
    expect run_command("--log", input: input).stdout.lines()[3..6] == [
      "defect   from     to  length  nearest  offset",
      "a       0.099  0.100   0.001  \u{fffd}x       -0.001  not ended",
      "b       0.100  0.100   0.000  \u{fffd}x       +0.000  not ended",
    ]
  })
}

const four_joints = "joint J1 4; joint J2 8; joint J3 12; joint J4 16"

test "from B, defects are in pipe order and sections run inward" with scenarios {
  script = [
    "pipe 20; wheel 10; {four_joints}; joint END 0",
    "survey B; +100; start hole; end hole; +300; at J4; +450; start stain; +50; end stain; +300",
    "at J2; +50; start crack; +50; start roots; start leak; +100; end roots; end leak; end crack",
    "+200; at J1; +350; start lip; +50; end lip; at END",
  ]
  expected = """
    Distances are in metres from manhole A.
    Defects: 6

    defect    from      to  length  nearest    offset
    lip      0.000   0.500   0.500  manhole A  +0.000
    roots    6.000   7.000   1.000  J1         +2.000
    leak     6.000   7.000   1.000  J1         +2.000
    crack    6.000   7.500   1.500  J1         +2.000
    stain   11.000  11.500   0.500  J2         +3.000
    hole    19.000  19.000   0.000  manhole B  -1.000

    survey    from      to  length  cable
    1 (B)   16.000  20.000   4.000  4.000
    1 (B)    8.000  16.000   8.000  8.000
    1 (B)    4.000   8.000   4.000  4.000
    1 (B)    0.000   4.000   4.000  4.000

    Damaged: 2.500 m
    Clear: 17.500 m
    Unseen: nothing

    """
  expect_output("--log", script, expected)
}

test "a survey without sections keeps its number, and sections need no defects" with scenarios {
  expected = """
    Distances are in metres from manhole A.
    Defects: 0

    survey    from      to  length  cable
    2 (B)   16.000  20.000   4.000  3.000  suspect

    Damaged: 0.000 m
    Clear: 5.000 m
    Unseen: 1.000 to 16.000 (15.000 m)

    """
  script = ["pipe 20; wheel 10; {four_joints}", "survey A; +100", "survey B; +300; at J4"]
  expect_output("--log", script, expected)
}

test "the example's log is printed from a file or from standard input" with scenarios {
  with_tool(() => {
    expected = CommandResult { stdout: example_log.utf8_lossy() }
    expect run_command("--log in") == expected
    expect run_command("--log", input: example) == expected
  })
}

test "nothing beyond the start of a suspect section is checked" with scenarios {
  script = [
    "pipe 20; wheel 10; {four_joints}",
    "survey A; +400; at J1; start leak; end leak; +100; start crack; +100; end crack; +600; at J2",
    "+100; start roots; +50; end roots; +250; at J3; +100",
  ]
  expected = """
    Distances are in metres from manhole A.
    Defects: 3

    defect   from     to  length  nearest  offset
    leak    4.000  4.000   0.000  J1       +0.000
    crack   4.500  5.000   0.500  J1       +0.500  unchecked
    roots   9.000  9.500   0.500  J2       +1.000  unchecked

    survey   from      to  length  cable
    1 (A)   0.000   4.000   4.000  4.000
    1 (A)   4.000   8.000   4.000  8.000  suspect
    1 (A)   8.000  12.000   4.000  4.000

    Damaged: 1.000 m
    Clear: 12.000 m
    Unseen: 13.000 to 20.000 (7.000 m)

    """
  expect_output("--log", script, expected)
}

test "neither a repeat nor a retry makes a pass checked" with scenarios {
  script = [
    "pipe 20; wheel 10; {four_joints}",
    "survey A; +400; at J1; +100; start crack; +50; end crack; +150; start roots; +30; end roots",
    "survey A; +400; at J1; +80; -60; at J1; reset; +110; start crack; +50; end crack; +40",
    "start hole; end hole; +120; start roots; +60; end roots; +20; at J2; +100",
  ]
  expected = """
    Distances are in metres from manhole A.
    Defects: 3

    defect   from     to  length  nearest  offset
    crack   5.000  5.500   0.500  J1       +1.000  unchecked
    hole    6.000  6.000   0.000  J1       +2.000
    roots   7.000  7.600   0.600  J2       -1.000  unchecked

    survey   from     to  length  cable
    1 (A)   0.000  4.000   4.000  4.000
    2 (A)   0.000  4.000   4.000  4.000
    2 (A)   4.000  8.000   4.000  4.000

    Damaged: 1.100 m
    Clear: 7.900 m
    Unseen: 9.000 to 20.000 (11.000 m)

    """
  expect_output("--log", script, expected)
}

test "a joined row is unchecked if either pass is" with scenarios {
  script = [
    "pipe 20; wheel 10; {four_joints}",
    "survey A; +400; at J1; +300; start crack; +100; at J2; +100; start sag; +100",
    "survey B; +400; at J4; +300; start crack; +50; start sag; +50; at J3; +200",
  ]
  expected = """
    Distances are in metres from manhole A.
    Defects: 2

    defect   from      to  length  nearest  offset
    crack   7.000  13.000   6.000  J2       -1.000
    sag     9.000  12.500   3.500  J2       +1.000  unchecked

    survey    from      to  length  cable
    1 (A)    0.000   4.000   4.000  4.000
    1 (A)    4.000   8.000   4.000  4.000
    2 (B)   16.000  20.000   4.000  4.000
    2 (B)   12.000  16.000   4.000  4.000

    Damaged: 6.000 m
    Clear: 14.000 m
    Unseen: nothing

    """
  expect_output("--log", script, expected)
}

test "unseen pipe stays unseen under a defect that's held across it" with scenarios {
  script = [
    "pipe 20; wheel 10",
    "survey A; +900; start crack; +50; end crack; +10",
    "survey B; +900; start roots; +70; start crack; +20; end roots; +10",
  ]
  expected = """
    Distances are in metres from manhole A.
    Defects: 2

    defect   from      to  length  nearest    offset
    crack   9.000   9.500   0.500  manhole A  +9.000  unchecked
    roots   9.500  11.000   1.500  manhole A  +9.500  unchecked

    Damaged: 1.600 m
    Clear: 18.000 m
    Unseen: 9.600 to 10.000 (0.400 m)
    Warning: line 15: roots was only partly corrected, or it would have passed an earlier mark

    """
  expect_output("--log", script, expected)
}

// Printing to a tenth of a metre.

test "the help explains tenths" with scenarios {
  with_tool(() => {
    expect run_command("--help").stdout.contains("--tenths  print distances and lengths")
  })
}

test "the example's comparison in tenths" with scenarios {
  expected = """
    Distances are in metres from manhole A.
    Defects that differ: 3 of 4

    defect    logger   from    to  length
    crack     old (A)   5.0  11.0     6.0
    crack     new       5.0   7.0     2.0
    roots     old (A)  11.6  12.3     0.7
    roots     new      12.0  12.8     0.8
    collapse  old (A)   2.0   3.0     1.0  not ended
    collapse  old (B)  21.0  23.0     2.0  not ended
    collapse  new      18.0  19.0     1.0  not ended
    collapse  new      21.0  23.0     2.0  not ended

    Unseen: 19.0 to 21.0 (2.0 m)

    """
  expect_output("--tenths in", [], expected)
}

test "the example's log in tenths, with the options in either order" with scenarios {
  expected = """
    Distances are in metres from manhole A.
    Defects: 4

    defect    from    to  length  nearest    offset
    stain      2.0   3.0     1.0  manhole A    +2.0
    crack      5.0   7.0     2.0  J1           -3.0
    roots     12.0  12.8     0.8  J1           +4.0
    collapse  18.0  19.0     1.0  J2           +2.0  not ended, unchecked
    collapse  21.0  23.0     2.0  J3          -11.0  not ended, unchecked

    survey  from    to  length  cable
    1 (A)    0.0   8.0     8.0    8.0
    1 (A)    8.0  16.0     8.0    7.2
    2 (B)   32.0  40.0     8.0    8.0

    Damaged: 6.8 m
    Clear: 31.2 m
    Unseen: 19.0 to 21.0 (2.0 m)

    """
  expect_output(each("--log --tenths in", "--tenths --log in"), [], expected)
}

test "in tenths, the ends of unseen pipe stay exact" with scenarios {
  (from_a, from_b, expected) = each(
    (250, 300, "Unseen: 0.250 to 0.7 (0.5 m)"),
    (200, 251, "Unseen: 0.2 to 0.749 (0.5 m)"),
    (510, 460, "Unseen: 0.510 to 0.540 (0.0 m)"),
  )
  input = run_file("{short_pipe}; survey A; +{from_a}; survey B; +{from_b}")
  options = each("--tenths", "--tenths --log")
  with_tool(() => {
    expect run_command(options, input: input).stdout.ends_with("\n{expected}\n")
  })
}

test "tenths change nothing about a bad run or a missing file" with scenarios {
  with_tool(() => {
    expect run_command("--tenths", input: "pipe 0\n") == run_command("", input: "pipe 0\n")
    expect run_command("--tenths x") == run_command("x")
  })
}

test "each number is rounded from its own exact value" with scenarios {
  script = [
    "pipe 10; wheel 10; joint J1 3; joint J2 6.42",
    "survey A; +104; start chip; +12; end chip; +109; start crack; +25; end crack; +47",
    "start gasket; +3; end gasket; at J1; +342; at J2; +131; start roots; +130; end roots; +97",
  ]
  expected = """
    Distances are in metres from manhole A.
    Defects: 4

    defect  from   to  length  nearest    offset
    chip     1.0  1.2     0.1  manhole A    +1.0
    crack    2.3  2.5     0.3  J1           -0.8
    gasket   3.0  3.0     0.0  J1           +0.0
    roots    7.7  9.0     1.3  J2           +1.3  unchecked

    survey  from   to  length  cable
    1 (A)    0.0  3.0     3.0    3.0
    1 (A)    3.0  6.4     3.4    3.4

    Damaged: 1.7 m
    Clear: 8.3 m
    Unseen: nothing

    """
  expect_output("--tenths --log", script, expected)
}

test "a defect that differs by millimetres is listed, though its rows read alike" with scenarios {
  script = [
    "pipe 10; wheel 10; joint J1 5",
    "survey A; +200; start crack; +100; end crack; +198; at J1; reset; -3; start hole; end hole",
    "-72; start roots; +25; end roots; +550",
  ]
  expected = """
    Distances are in metres from manhole A.
    Defects that differ: 3 of 3

    defect  logger   from    to  length
    crack   old (A)   2.0   3.0     1.0
    crack   new       2.0   3.0     1.0
    hole    old (A)   0.0   0.0     0.0
    hole    new       5.0   5.0     0.0
    roots   old (A)  -0.8  -0.5     0.3
    roots   new       4.2   4.5     0.3

    Unseen: nothing

    """
  expect_output("--tenths", script, expected)
}

test "order, landmarks, suspect and unchecked go by the exact distances" with scenarios {
  script = [
    "pipe 12; wheel 10; joint J1 4; joint J2 7",
    "survey A; +204; start hole; +10; end hole; -18; start crack; +50; end crack; +154; at J1; +2",
    "start gasket; end gasket; +267; at J2; +500",
  ]
  expected = """
    Distances are in metres from manhole A.
    Defects: 3

    defect  from   to  length  nearest    offset
    crack    2.0  2.5     0.5  manhole A    +2.0
    hole     2.0  2.1     0.1  J1           -2.0
    gasket   4.0  4.0     0.0  J1           +0.0  unchecked

    survey  from   to  length  cable
    1 (A)    0.0  4.0     4.0    4.0
    1 (A)    4.0  7.0     3.0    2.7  suspect

    Damaged: 0.5 m
    Clear: 11.5 m
    Unseen: nothing

    """
  expect_output("--log --tenths", script, expected)
}

test "rounding can widen a number, and leaves the warnings alone" with scenarios {
  script = [
    "pipe 20; wheel 10; joint J1 9.96",
    "survey A; +300; start crack; +50; end crack; +646; at J1; start roots; +50; end roots; +54",
    "survey B; +500; start crack; +30; end crack; +474; at J1",
  ]
  expected = """
    Distances are in metres from manhole A.
    Defects: 2

    defect  from    to  length  nearest    offset
    crack    3.0   3.5     0.5  manhole A    +3.0
    roots   10.0  10.5     0.5  J1           +0.0
    crack   14.7  15.0     0.3  J1           +4.7

    survey  from    to  length  cable
    1 (A)    0.0  10.0    10.0   10.0
    2 (B)   10.0  20.0    10.0   10.0

    Damaged: 1.3 m
    Clear: 18.7 m
    Unseen: nothing
    Warning: line 17: crack is more than 1 m from where an earlier survey put it

    """
  expect_output("--log --tenths", script, expected)
}

test "with no survey, the totals are in tenths too" with scenarios {
  expected = """
    Distances are in metres from manhole A.
    Defects: 0
    Damaged: 0.0 m
    Clear: 0.0 m
    Unseen: 0.0 to 20.0 (20.0 m)

    """
  expect_output("--tenths --log", ["pipe 20; wheel 10"], expected)
}

// Slip that a joint shows when it's met again.

test "a wheel that rocks at a blockage hides no unseen pipe" with scenarios {
  script = [
    "pipe 20; wheel 10; joint J1 10",
    "survey A; +1000; at J1; -450; +500; rock 30; at J1",
    "survey B; +950",
  ]
  expected = """
    Distances are in metres from manhole A.
    Defects: 0

    survey   from      to  length   cable
    1 (A)   0.000  10.000  10.000  10.000

    Damaged: 0.000 m
    Clear: 19.500 m
    Unseen: 10.000 to 10.500 (0.500 m)

    """
  expect_output("--log", script, expected)
}

test "a crack that's marked after backing up keeps its length" with scenarios {
  script = [
    "pipe 20; wheel 10; joint J1 10",
    "survey A; +1000; at J1; -460; +420; start crack; +40; end crack; +40; at J1",
  ]
  expected = """
    Distances are in metres from manhole A.
    Defects: 1

    defect  from   to  length  nearest  offset
    crack    9.2  9.6     0.4  J1         -0.8

    survey  from    to  length  cable
    1 (A)    0.0  10.0    10.0   10.0

    Damaged: 0.4 m
    Clear: 9.6 m
    Unseen: 10.0 to 20.0 (10.0 m)

    """
  expect_output("--log --tenths", script, expected)
}

test "steady slip on a second way in doesn't double a crack" with scenarios {
  script = [
    "pipe 40; wheel 10; joint J1 10; joint J2 20; joint J3 30",
    "survey A; +1000; at J1; +1000; at J2; -900; at J1; +810; start crack; +90; end crack; at J2",
  ]
  expected = """
    Distances are in metres from manhole A.
    Defects that differ: 1 of 1

    defect  logger     from      to  length
    crack   old (A)  19.100  20.000   0.900
    crack   new      19.000  20.000   1.000

    Unseen: 20.000 to 40.000 (20.000 m)

    """
  expect_output("", script, expected)
}

test "a little slack on a second way in doesn't take a crack's length" with scenarios {
  script = [
    "pipe 40; wheel 10; joint J1 10; joint J2 20; joint J3 30",
    "survey B; +1000; at J3; +1000; at J2; -1000; at J3; +990; start crack; +10; end crack; +10",
    "at J2",
  ]
  expected = """
    Distances are in metres from manhole A.
    Defects: 1

    defect  from    to  length  nearest  offset
    crack   20.1  20.2     0.1  J2         +0.1

    survey  from    to  length  cable
    1 (B)   30.0  40.0    10.0   10.0
    1 (B)   20.0  30.0    10.0   10.0

    Damaged: 0.1 m
    Clear: 19.9 m
    Unseen: 0.0 to 20.0 (20.0 m)

    """
  expect_output("--log --tenths", script, expected)
}

test "passing a crack again on a slipping way out doesn't lengthen it" with scenarios {
  script = [
    "pipe 40; wheel 10; joint J1 10; joint J2 20; joint J3 30",
    "survey A; +1000; at J1; +2000; at J3; -450; start crack; -90; +90; -90; +90; -90; +90; -90",
    "end crack; -1260; at J1",
  ]
  expected = """
    Distances are in metres from manhole A.
    Defects: 1

    defect    from      to  length  nearest  offset
    crack   24.000  25.000   1.000  J3       -6.000

    survey    from      to  length   cable
    1 (A)    0.000  10.000  10.000  10.000
    1 (A)   10.000  30.000  20.000  20.000

    Damaged: 1.000 m
    Clear: 29.000 m
    Unseen: 30.000 to 40.000 (10.000 m)

    """
  expect_output("--log", script, expected)
}

test "nor does a wheel that rocks inside it" with scenarios {
  script = [
    "pipe 40; wheel 10; joint J1 10; joint J2 20; joint J3 30",
    "survey B; +1000; at J3; +2000; at J1; -450; start crack; -50; rock 5000; -40; end crack",
    "-1260; at J3",
  ]
  expected = """
    Distances are in metres from manhole A.
    Defects: 1

    defect    from      to  length  nearest  offset
    crack   15.000  16.000   1.000  J1       +5.000

    survey    from      to  length   cable
    1 (B)   30.000  40.000  10.000  10.000
    1 (B)   10.000  30.000  20.000  20.000

    Damaged: 1.000 m
    Clear: 29.000 m
    Unseen: 0.000 to 10.000 (10.000 m)

    """
  expect_output("--log", script, expected)
}

// A name that's used twice in one survey.

test "roots that are marked again 20 m on get a warning for each mark" with scenarios {
  script = [
    "pipe 40; wheel 10; joint J1 10; joint J2 20; joint J3 30",
    "survey A; +500; start roots; +100; end roots; +1900; start roots; +300; end roots; +1200",
  ]
  expected = """
    Distances are in metres from manhole A.
    Defects: 1

    defect   from     to  length  nearest    offset
    roots   5.000  6.000   1.000  manhole A  +5.000  unchecked

    Damaged: 1.000 m
    Clear: 39.000 m
    Unseen: nothing
    Warning: line 12: roots is more than 1 m from where this survey first put it
    Warning: line 14: roots is more than 1 m from where this survey first put it

    """
  expect_output("--log", script, expected)
}

test "the metre goes by corrected distances, and exactly one gets no warning" with scenarios {
  script = [
    "pipe 20; wheel 10; joint J1 10",
    "survey B; +400; start roots; +80; end roots; +80; start roots; +1; end roots; -241",
    "start roots; -1; end roots; +481; at J1",
  ]
  expected = """
    Distances are in metres from manhole A.
    Defects that differ: 1 of 1

    defect  logger     from      to  length
    roots   old (B)  15.180  16.000   0.820
    roots   new      14.000  15.000   1.000

    Unseen: 0.000 to 10.000 (10.000 m)
    Warning: line 12: roots is more than 1 m from where this survey first put it
    Warning: line 16: roots is more than 1 m from where this survey first put it

    """
  expect_output("", script, expected)
}

// Slack that's paid out at a blockage.

test "slack at a blocked joint leaves the pipe beyond it unseen" with scenarios {
  script = [
    "pipe 20; wheel 10; joint J1 10",
    "survey A; +1000; at J1; -10; +10; -10; +10; -10; +10; +50; at J1",
    "survey B; +950",
  ]
  expected = """
    Distances are in metres from manhole A.
    Defects: 0

    survey   from      to  length   cable
    1 (A)   0.000  10.000  10.000  10.000

    Damaged: 0.000 m
    Clear: 19.500 m
    Unseen: 10.000 to 10.500 (0.500 m)

    """
  expect_output("--log", script, expected)
}

test "roots that are left open there don't grow by the slack" with scenarios {
  script = [
    "pipe 20; wheel 10; joint J1 10",
    "survey A; +960; start roots; +40; at J1; -10; +10; -10; +10; -10; +10; +50; at J1",
  ]
  expected = """
    Distances are in metres from manhole A.
    Defects that differ: 1 of 1

    defect  logger    from      to  length
    roots   old (A)  9.600  11.100   1.500  not ended
    roots   new      9.600  10.000   0.400  not ended

    Unseen: 10.000 to 20.000 (10.000 m)

    """
  expect_output("", script, expected)
}

test "roots that are closed there aren't whole, so B's half is listed" with scenarios {
  script = [
    "pipe 20; wheel 10; joint J1 10",
    "survey A; +960; start roots; +40; at J1; end roots; -10; +10; -10; +10; -10; +10; +50; at J1",
    "survey B; +910; start roots; +40; end roots",
  ]
  expected = """
    Distances are in metres from manhole A.
    Defects: 1

    defect    from      to  length  nearest    offset
    roots    9.600  10.000   0.400  J1         -0.400
    roots   10.500  10.900   0.400  manhole B  -9.500  unchecked

    survey   from      to  length   cable
    1 (A)   0.000  10.000  10.000  10.000

    Damaged: 0.800 m
    Clear: 18.700 m
    Unseen: 10.000 to 10.500 (0.500 m)

    """
  expect_output("--log", script, expected)
}

test "and a retry can mend them" with scenarios {
  script = [
    "pipe 20; wheel 10; joint J1 10",
    "survey A; +960; start roots; +40; at J1; end roots; -10; +10; -10; +10; -10; +10; +50; at J1",
    "survey A; +960; start roots; +40; at J1; +90; end roots; +110",
  ]
  expected = """
    Distances are in metres from manhole A.
    Defects that differ: 1 of 1

    defect  logger    from      to  length
    roots   old (A)  9.600  10.000   0.400
    roots   old (A)  9.600  10.900   1.300
    roots   new      9.600  10.900   1.300

    Unseen: 12.000 to 20.000 (8.000 m)

    """
  expect_output("", script, expected)
}

test "slack after a rocking wheel is unseen too, from B and in tenths" with scenarios {
  script = [
    "pipe 20; wheel 10; joint J1 7.95",
    "survey B; +1205; at J1; rock 50; +80; at J1",
    "survey A; +750",
  ]
  expected = """
    Distances are in metres from manhole A.
    Defects: 0

    survey  from    to  length  cable
    1 (B)    8.0  20.0    12.1   12.1

    Damaged: 0.0 m
    Clear: 19.6 m
    Unseen: 7.5 to 7.950 (0.5 m)

    """
  expect_output("--log --tenths", script, expected)
}

test "cable that goes out after the joint is named again counts" with scenarios {
  script = [
    "pipe 20; wheel 10; joint J1 10",
    "survey A; +1000; at J1; -10; +10; -10; +10; -10; +10; +50; at J1; +20",
  ]
  expected = """
    Distances are in metres from manhole A.
    Defects that differ: 0 of 0
    Unseen: 10.200 to 20.000 (9.800 m)

    """
  expect_output("", script, expected)
}

test "slack with no steps retraced still leaves the joint out" with scenarios {
  script = ["pipe 20; wheel 10; joint J1 10", "survey A; +1000; at J1; +50; at J1"]
  expected = """
    Distances are in metres from manhole A.
    Defects that differ: 0 of 0
    Unseen: 10.500 to 20.000 (9.500 m)
    Warning: line 8: J1 doesn't fit the joints met before it, so it wasn't used here

    """
  expect_output("", script, expected)
}
