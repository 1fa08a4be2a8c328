// The corrected log that --log prints.
import server/scenarios { run_command }
import ../main { expect_output, with_tool }
import ../scripts { run_file, short_pipe }

const four_joints = "joint J1 4; joint J2 8; joint J3 12; joint J4 16"

test "the log lists a defect that the loggers agree on" with scenarios {
  input = run_file("{short_pipe}; survey A; +9; start stain; +5; end stain")
  with_tool(() => {
    expect not run_command("", input: input).stdout.contains("stain")
    expect run_command("--log", input: input).stdout.contains("\nstain   0.009  0.014   0.005")
  })
}

test "with no survey, nothing is clear and there are no tables" with scenarios {
  expected = """
    Distances are in metres from manhole A.
    Defects: 0
    Damaged: 0.000 m
    Clear: 0.000 m
    Unseen: 0.000 to 20.000 (20.000 m)

    """
  expect_output("--log", ["pipe 20; wheel 10; joint J1 4"], expected)
}

test "an offset is always signed, and a joint's name can't reach the terminal" with scenarios {
  input =
    run_file("{short_pipe}; joint \u{1b}x 0.1; survey A; +99; start a; +1; at \u{1b}x; start b")
  with_tool(() => {
    expect run_command("--log", input: input).stdout.lines()[3..6] == [
      "defect   from     to  length  nearest  offset",
      "a       0.099  0.100   0.001  \u{fffd}x       -0.001  not ended",
      "b       0.100  0.100   0.000  \u{fffd}x       +0.000  not ended",
    ]
  })
}

test "from B, defects are in pipe order and sections run inward" with scenarios {
  script = [
    "pipe 20; wheel 10; {four_joints}; joint END 0",
    "survey B; +100; start hole; end hole; +300; at J4; +450; start stain; +50; end stain; +300",
    "at J2; +50; start crack; +50; start roots; start leak; +100; end roots; end leak; end crack",
    "+200; at J1; +350; start lip; +50; end lip; at END",
  ]
  expected = """
    Distances are in metres from manhole A.
    Defects: 6

    defect    from      to  length  nearest    offset
    lip      0.000   0.500   0.500  manhole A  +0.000
    roots    6.000   7.000   1.000  J1         +2.000
    leak     6.000   7.000   1.000  J1         +2.000
    crack    6.000   7.500   1.500  J1         +2.000
    stain   11.000  11.500   0.500  J2         +3.000
    hole    19.000  19.000   0.000  manhole B  -1.000

    survey    from      to  length  cable
    1 (B)   16.000  20.000   4.000  4.000
    1 (B)    8.000  16.000   8.000  8.000
    1 (B)    4.000   8.000   4.000  4.000
    1 (B)    0.000   4.000   4.000  4.000

    Damaged: 2.500 m
    Clear: 17.500 m
    Unseen: nothing

    """
  expect_output("--log", script, expected)
}

test "a survey without sections keeps its number, and sections need no defects" with scenarios {
  expected = """
    Distances are in metres from manhole A.
    Defects: 0

    survey    from      to  length  cable
    2 (B)   16.000  20.000   4.000  3.000  suspect

    Damaged: 0.000 m
    Clear: 5.000 m
    Unseen: 1.000 to 16.000 (15.000 m)

    """
  script = ["pipe 20; wheel 10; {four_joints}", "survey A; +100", "survey B; +300; at J4"]
  expect_output("--log", script, expected)
}

test "nothing beyond the start of a suspect section is checked" with scenarios {
  script = [
    "pipe 20; wheel 10; {four_joints}",
    "survey A; +400; at J1; start leak; end leak; +100; start crack; +100; end crack; +600; at J2",
    "+100; start roots; +50; end roots; +250; at J3; +100",
  ]
  expected = """
    Distances are in metres from manhole A.
    Defects: 3

    defect   from     to  length  nearest  offset
    leak    4.000  4.000   0.000  J1       +0.000
    crack   4.500  5.000   0.500  J1       +0.500  unchecked
    roots   9.000  9.500   0.500  J2       +1.000  unchecked

    survey   from      to  length  cable
    1 (A)   0.000   4.000   4.000  4.000
    1 (A)   4.000   8.000   4.000  8.000  suspect
    1 (A)   8.000  12.000   4.000  4.000

    Damaged: 1.000 m
    Clear: 12.000 m
    Unseen: 13.000 to 20.000 (7.000 m)

    """
  expect_output("--log", script, expected)
}

test "neither a repeat nor a retry makes a pass checked" with scenarios {
  script = [
    "pipe 20; wheel 10; {four_joints}",
    "survey A; +400; at J1; +100; start crack; +50; end crack; +150; start roots; +30; end roots",
    "survey A; +400; at J1; +80; -60; at J1; reset; +110; start crack; +50; end crack; +40",
    "start hole; end hole; +120; start roots; +60; end roots; +20; at J2; +100",
  ]
  expected = """
    Distances are in metres from manhole A.
    Defects: 3

    defect   from     to  length  nearest  offset
    crack   5.000  5.500   0.500  J1       +1.000  unchecked
    hole    6.000  6.000   0.000  J1       +2.000
    roots   7.000  7.600   0.600  J2       -1.000  unchecked

    survey   from     to  length  cable
    1 (A)   0.000  4.000   4.000  4.000
    2 (A)   0.000  4.000   4.000  4.000
    2 (A)   4.000  8.000   4.000  4.000

    Damaged: 1.100 m
    Clear: 7.900 m
    Unseen: 9.000 to 20.000 (11.000 m)

    """
  expect_output("--log", script, expected)
}

test "a joined row is unchecked if either pass is" with scenarios {
  script = [
    "pipe 20; wheel 10; {four_joints}",
    "survey A; +400; at J1; +300; start crack; +100; at J2; +100; start sag; +100",
    "survey B; +400; at J4; +300; start crack; +50; start sag; +50; at J3; +200",
  ]
  expected = """
    Distances are in metres from manhole A.
    Defects: 2

    defect   from      to  length  nearest  offset
    crack   7.000  13.000   6.000  J2       -1.000
    sag     9.000  12.500   3.500  J2       +1.000  unchecked

    survey    from      to  length  cable
    1 (A)    0.000   4.000   4.000  4.000
    1 (A)    4.000   8.000   4.000  4.000
    2 (B)   16.000  20.000   4.000  4.000
    2 (B)   12.000  16.000   4.000  4.000

    Damaged: 6.000 m
    Clear: 14.000 m
    Unseen: nothing

    """
  expect_output("--log", script, expected)
}

test "unseen pipe stays unseen under a defect that's held across it" with scenarios {
  script = [
    "pipe 20; wheel 10",
    "survey A; +900; start crack; +50; end crack; +10",
    "survey B; +900; start roots; +70; start crack; +20; end roots; +10",
  ]
  expected = """
    Distances are in metres from manhole A.
    Defects: 2

    defect   from      to  length  nearest    offset
    crack   9.000   9.500   0.500  manhole A  +9.000  unchecked
    roots   9.500  11.000   1.500  manhole A  +9.500  unchecked

    Damaged: 1.600 m
    Clear: 18.000 m
    Unseen: 9.600 to 10.000 (0.400 m)
    Warning: line 15: roots was only partly corrected, or it would have passed an earlier mark

    """
  expect_output("--log", script, expected)
}
