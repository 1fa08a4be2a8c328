// Both reports as --tenths prints them.
import server/scenarios { run_command }
import ../main { expect_output, with_tool }
import ../scripts { run_file, short_pipe }

test "the example's comparison in tenths" with scenarios {
  expected = """
    Distances are in metres from manhole A.
    Defects that differ: 3 of 4

    defect    logger   from    to  length
    crack     old (A)   5.0  11.0     6.0
    crack     new       5.0   7.0     2.0
    roots     old (A)  11.6  12.3     0.7
    roots     new      12.0  12.8     0.8
    collapse  old (A)   2.0   3.0     1.0  not ended
    collapse  old (B)  21.0  23.0     2.0  not ended
    collapse  new      18.0  19.0     1.0  not ended
    collapse  new      21.0  23.0     2.0  not ended

    Unseen: 19.0 to 21.0 (2.0 m)

    """
  expect_output("--tenths in", [], expected)
}

test "the example's log in tenths, with the options in either order" with scenarios {
  expected = """
    Distances are in metres from manhole A.
    Defects: 4

    defect    from    to  length  nearest    offset
    stain      2.0   3.0     1.0  manhole A    +2.0
    crack      5.0   7.0     2.0  J1           -3.0
    roots     12.0  12.8     0.8  J1           +4.0
    collapse  18.0  19.0     1.0  J2           +2.0  not ended, unchecked
    collapse  21.0  23.0     2.0  J3          -11.0  not ended, unchecked

    survey  from    to  length  cable
    1 (A)    0.0   8.0     8.0    8.0
    1 (A)    8.0  16.0     8.0    7.2
    2 (B)   32.0  40.0     8.0    8.0

    Damaged: 6.8 m
    Clear: 31.2 m
    Unseen: 19.0 to 21.0 (2.0 m)

    """
  expect_output(each("--log --tenths in", "--tenths --log in"), [], expected)
}

test "in tenths, the ends of unseen pipe stay exact" with scenarios {
  (from_a, from_b, expected) = each(
    (250, 300, "Unseen: 0.250 to 0.7 (0.5 m)"),
    (200, 251, "Unseen: 0.2 to 0.749 (0.5 m)"),
    (510, 460, "Unseen: 0.510 to 0.540 (0.0 m)"),
  )
  input = run_file("{short_pipe}; survey A; +{from_a}; survey B; +{from_b}")
  options = each("--tenths", "--tenths --log")
  with_tool(() => {
    expect run_command(options, input: input).stdout.ends_with("\n{expected}\n")
  })
}

test "each number is rounded from its own exact value" with scenarios {
  script = [
    "pipe 10; wheel 10; joint J1 3; joint J2 6.42",
    "survey A; +104; start chip; +12; end chip; +109; start crack; +25; end crack; +47",
    "start gasket; +3; end gasket; at J1; +342; at J2; +131; start roots; +130; end roots; +97",
  ]
  expected = """
    Distances are in metres from manhole A.
    Defects: 4

    defect  from   to  length  nearest    offset
    chip     1.0  1.2     0.1  manhole A    +1.0
    crack    2.3  2.5     0.3  J1           -0.8
    gasket   3.0  3.0     0.0  J1           +0.0
    roots    7.7  9.0     1.3  J2           +1.3  unchecked

    survey  from   to  length  cable
    1 (A)    0.0  3.0     3.0    3.0
    1 (A)    3.0  6.4     3.4    3.4

    Damaged: 1.7 m
    Clear: 8.3 m
    Unseen: nothing

    """
  expect_output("--tenths --log", script, expected)
}

test "a defect that differs by millimetres is listed, though its rows read alike" with scenarios {
  script = [
    "pipe 10; wheel 10; joint J1 5",
    "survey A; +200; start crack; +100; end crack; +198; at J1; reset; -3; start hole; end hole",
    "-72; start roots; +25; end roots; +550",
  ]
  expected = """
    Distances are in metres from manhole A.
    Defects that differ: 3 of 3

    defect  logger   from    to  length
    crack   old (A)   2.0   3.0     1.0
    crack   new       2.0   3.0     1.0
    hole    old (A)   0.0   0.0     0.0
    hole    new       5.0   5.0     0.0
    roots   old (A)  -0.8  -0.5     0.3
    roots   new       4.2   4.5     0.3

    Unseen: nothing

    """
  expect_output("--tenths", script, expected)
}

test "order, landmarks, suspect and unchecked go by the exact distances" with scenarios {
  script = [
    "pipe 12; wheel 10; joint J1 4; joint J2 7",
    "survey A; +204; start hole; +10; end hole; -18; start crack; +50; end crack; +154; at J1; +2",
    "start gasket; end gasket; +267; at J2; +500",
  ]
  expected = """
    Distances are in metres from manhole A.
    Defects: 3

    defect  from   to  length  nearest    offset
    crack    2.0  2.5     0.5  manhole A    +2.0
    hole     2.0  2.1     0.1  J1           -2.0
    gasket   4.0  4.0     0.0  J1           +0.0  unchecked

    survey  from   to  length  cable
    1 (A)    0.0  4.0     4.0    4.0
    1 (A)    4.0  7.0     3.0    2.7  suspect

    Damaged: 0.5 m
    Clear: 11.5 m
    Unseen: nothing

    """
  expect_output("--log --tenths", script, expected)
}

test "rounding can widen a number, and leaves the warnings alone" with scenarios {
  script = [
    "pipe 20; wheel 10; joint J1 9.96",
    "survey A; +300; start crack; +50; end crack; +646; at J1; start roots; +50; end roots; +54",
    "survey B; +500; start crack; +30; end crack; +474; at J1",
  ]
  expected = """
    Distances are in metres from manhole A.
    Defects: 2

    defect  from    to  length  nearest    offset
    crack    3.0   3.5     0.5  manhole A    +3.0
    roots   10.0  10.5     0.5  J1           +0.0
    crack   14.7  15.0     0.3  J1           +4.7

    survey  from    to  length  cable
    1 (A)    0.0  10.0    10.0   10.0
    2 (B)   10.0  20.0    10.0   10.0

    Damaged: 1.3 m
    Clear: 18.7 m
    Unseen: nothing
    Warning: line 17: crack is more than 1 m from where an earlier survey put it

    """
  expect_output("--log --tenths", script, expected)
}

test "with no survey, the totals are in tenths too" with scenarios {
  expected = """
    Distances are in metres from manhole A.
    Defects: 0
    Damaged: 0.0 m
    Clear: 0.0 m
    Unseen: 0.0 to 20.0 (20.0 m)

    """
  expect_output("--tenths --log", ["pipe 20; wheel 10"], expected)
}
