// What the command prints when the camera goes in again from the same manhole.
import server/scenarios
import ../main { expect_output }

test "a whole retry replaces a pass that was closed at a blockage" with scenarios {
  script = [
    "pipe 20; wheel 10",
    "survey A; +900; start roots; +30; end roots",
    "survey A; +900; start roots; +100; end roots; +500",
    "survey B; +950; start roots; +100; end roots; +150",
  ]
  expected = """
    Distances are in metres from manhole A.
    Defects that differ: 1 of 1

    defect  logger    from      to  length
    roots   old (A)  9.000   9.300   0.300
    roots   old (A)  9.000  10.000   1.000
    roots   old (B)  9.500  10.500   1.000
    roots   new      9.000  10.000   1.000

    Unseen: nothing

    """
  expect_output("", script, expected)
}

test "two open passes don't add up" with scenarios {
  script = [
    "pipe 20; wheel 10",
    "survey A; +900; start crack; +100",
    "survey A; +940; start crack; +100",
  ]
  expected = """
    Distances are in metres from manhole A.
    Defects that differ: 1 of 1

    defect  logger    from      to  length
    crack   old (A)  9.000  10.000   1.000  not ended
    crack   old (A)  9.400  10.400   1.000  not ended
    crack   new      9.000  10.000   1.000  not ended

    Unseen: 10.400 to 20.000 (9.600 m)

    """
  expect_output("", script, expected)
}

test "a retry leaves the crack before the hole" with scenarios {
  script = [
    "pipe 20; wheel 10",
    "survey A; +1000; start crack; +10; start hole",
    "survey A; +1030; start crack; +10; start hole; +10; end crack; +50",
  ]
  expected = """
    Distances are in metres from manhole A.
    Defects that differ: 2 of 2

    defect  logger     from      to  length
    crack   old (A)  10.000  10.100   0.100  not ended
    crack   old (A)  10.300  10.500   0.200
    crack   new      10.000  10.200   0.200
    hole    old (A)  10.100  10.100   0.000  not ended
    hole    old (A)  10.400  11.000   0.600  not ended
    hole    new      10.100  10.700   0.600  not ended

    Unseen: 11.000 to 20.000 (9.000 m)

    """
  expect_output("", script, expected)
}

test "a hole that was seen before retried roots stays before them" with scenarios {
  script = [
    "pipe 20; wheel 10",
    "survey B; +900; start roots; +30; end roots",
    "survey B; +920; start hole; end hole; +80; start roots; +100; end roots; +400",
  ]
  expected = """
    Distances are in metres from manhole A.
    Defects that differ: 2 of 2

    defect  logger     from      to  length
    roots   old (B)  10.700  11.000   0.300
    roots   old (B)   9.000  10.000   1.000
    roots   new      10.000  11.000   1.000
    hole    old (B)  10.800  10.800   0.000
    hole    new      11.000  11.000   0.000

    Unseen: 0.000 to 5.000 (5.000 m)
    Warning: line 10: hole was only partly corrected, or it would have passed an earlier mark
    Warning: line 11: hole was only partly corrected, or it would have passed an earlier mark

    """
  expect_output("", script, expected)
}

test "a retry is cut short where the cameras stopped" with scenarios {
  script = [
    "pipe 20; wheel 10",
    "survey A; +940; start roots; +30; end roots",
    "survey A; +900; start roots; +100",
  ]
  expected = """
    Distances are in metres from manhole A.
    Defects that differ: 1 of 1

    defect  logger    from      to  length
    roots   old (A)  9.400   9.700   0.300
    roots   old (A)  9.000  10.000   1.000  not ended
    roots   new      9.400  10.000   0.600  not ended

    Unseen: 10.000 to 20.000 (10.000 m)

    """
  expect_output("", script, expected)
}

test "a pass that begins over a metre away isn't a retry" with scenarios {
  script = [
    "pipe 20; wheel 10",
    "survey A; +900; start roots; +30",
    "survey A; +1001; start roots; +99; end roots; +400",
  ]
  expected = """
    Distances are in metres from manhole A.
    Defects that differ: 1 of 1

    defect  logger     from      to  length
    roots   old (A)   9.000   9.300   0.300  not ended
    roots   old (A)  10.010  11.000   0.990
    roots   new       9.000   9.300   0.300  not ended

    Unseen: 15.000 to 20.000 (5.000 m)
    Warning: line 9: roots is more than 1 m from where an earlier survey put it

    """
  expect_output("", script, expected)
}

test "a retry's new far edge is held to keep the order of the ends" with scenarios {
  script = [
    "pipe 20; wheel 10",
    "survey A; +500; start crack; +40; start roots",
    "survey A; +500; start crack; +10; start roots; +50; end roots; +10; end crack; +130",
  ]
  expected = """
    Distances are in metres from manhole A.
    Defects: 2

    defect   from     to  length  nearest    offset
    crack   5.000  5.900   0.900  manhole A  +5.000  unchecked
    roots   5.400  5.900   0.500  manhole A  +5.400  unchecked

    Damaged: 0.900 m
    Clear: 6.100 m
    Unseen: 7.000 to 20.000 (13.000 m)
    Warning: line 16: crack was only partly corrected, or it would have passed an earlier mark

    """
  expect_output("--log", script, expected)
}
