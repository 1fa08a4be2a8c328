// What the command calls unseen when a joint that's met again shows slip, as at a blockage.
import server/scenarios
import ../main { expect_output }

test "slip on the way out doesn't move the start of the unseen pipe" with scenarios {
  expected = """
    Distances are in metres from manhole A.
    Defects that differ: 0 of 0
    Unseen: 10.000 to 20.000 (10.000 m)

    """

  // The camera goes to 10 m, back to 7, on to 9.9, and meets the joint at 4.7 on its way out.
  script = ["pipe 20; wheel 10; joint J 5", "survey A; +500; at J; +500; -300; +290; -520; at J"]
  expect_output("", script, expected)
}

test "nor does a mark that the slip would put beyond it" with scenarios {
  expected = """
    Distances are in metres from manhole A.
    Defects that differ: 1 of 1

    defect  logger     from      to  length
    hole    old (A)   9.900   9.900   0.000
    hole    new      10.000  10.000   0.000

    Unseen: 10.000 to 20.000 (10.000 m)
    Warning: line 10: hole was only partly corrected, or it would be further in than the camera went
    Warning: line 11: hole was only partly corrected, or it would be further in than the camera went

    """
  script = [
    "pipe 20; wheel 10; joint J 8",
    "survey A; +800; at J; +200; -500; +490; start hole; end hole; -220; at J",
  ]
  expect_output("", script, expected)
}

test "slack cable adds nothing to the reach" with scenarios {
  script = [
    "pipe 20; wheel 10; joint J1 5",
    "survey A; +500; at J1; +900; start crack; +100; -900; +901; -100; at J1",
  ]
  expected = """
    Distances are in metres from manhole A.
    Defects that differ: 1 of 1

    defect  logger     from      to  length
    crack   old (A)  14.000  34.010  20.010  not ended
    crack   new      14.000  15.000   1.000  not ended

    Unseen: 15.000 to 20.000 (5.000 m)

    """
  expect_output("", script, expected)
}

test "a wheel that rocks at a blockage hides no unseen pipe" with scenarios {
  script = [
    "pipe 20; wheel 10; joint J1 10",
    "survey A; +1000; at J1; -450; +500; rock 30; at J1",
    "survey B; +950",
  ]
  expected = """
    Distances are in metres from manhole A.
    Defects: 0

    survey   from      to  length   cable
    1 (A)   0.000  10.000  10.000  10.000

    Damaged: 0.000 m
    Clear: 19.500 m
    Unseen: 10.000 to 10.500 (0.500 m)

    """
  expect_output("--log", script, expected)
}

test "slack at a blocked joint leaves the pipe beyond it unseen" with scenarios {
  script = [
    "pipe 20; wheel 10; joint J1 10",
    "survey A; +1000; at J1; -10; +10; -10; +10; -10; +10; +50; at J1",
    "survey B; +950",
  ]
  expected = """
    Distances are in metres from manhole A.
    Defects: 0

    survey   from      to  length   cable
    1 (A)   0.000  10.000  10.000  10.000

    Damaged: 0.000 m
    Clear: 19.500 m
    Unseen: 10.000 to 10.500 (0.500 m)

    """
  expect_output("--log", script, expected)
}

test "roots that are left open there don't grow by the slack" with scenarios {
  script = [
    "pipe 20; wheel 10; joint J1 10",
    "survey A; +960; start roots; +40; at J1; -10; +10; -10; +10; -10; +10; +50; at J1",
  ]
  expected = """
    Distances are in metres from manhole A.
    Defects that differ: 1 of 1

    defect  logger    from      to  length
    roots   old (A)  9.600  11.100   1.500  not ended
    roots   new      9.600  10.000   0.400  not ended

    Unseen: 10.000 to 20.000 (10.000 m)

    """
  expect_output("", script, expected)
}

test "roots that are closed there aren't whole, so B's half is listed" with scenarios {
  script = [
    "pipe 20; wheel 10; joint J1 10",
    "survey A; +960; start roots; +40; at J1; end roots; -10; +10; -10; +10; -10; +10; +50; at J1",
    "survey B; +910; start roots; +40; end roots",
  ]
  expected = """
    Distances are in metres from manhole A.
    Defects: 1

    defect    from      to  length  nearest    offset
    roots    9.600  10.000   0.400  J1         -0.400
    roots   10.500  10.900   0.400  manhole B  -9.500  unchecked

    survey   from      to  length   cable
    1 (A)   0.000  10.000  10.000  10.000

    Damaged: 0.800 m
    Clear: 18.700 m
    Unseen: 10.000 to 10.500 (0.500 m)

    """
  expect_output("--log", script, expected)
}

test "and a retry can mend them" with scenarios {
  script = [
    "pipe 20; wheel 10; joint J1 10",
    "survey A; +960; start roots; +40; at J1; end roots; -10; +10; -10; +10; -10; +10; +50; at J1",
    "survey A; +960; start roots; +40; at J1; +90; end roots; +110",
  ]
  expected = """
    Distances are in metres from manhole A.
    Defects that differ: 1 of 1

    defect  logger    from      to  length
    roots   old (A)  9.600  10.000   0.400
    roots   old (A)  9.600  10.900   1.300
    roots   new      9.600  10.900   1.300

    Unseen: 12.000 to 20.000 (8.000 m)

    """
  expect_output("", script, expected)
}

test "slack after a rocking wheel is unseen too, from B and in tenths" with scenarios {
  script = [
    "pipe 20; wheel 10; joint J1 7.95",
    "survey B; +1205; at J1; rock 50; +80; at J1",
    "survey A; +750",
  ]
  expected = """
    Distances are in metres from manhole A.
    Defects: 0

    survey  from    to  length  cable
    1 (B)    8.0  20.0    12.1   12.1

    Damaged: 0.0 m
    Clear: 19.6 m
    Unseen: 7.5 to 7.950 (0.5 m)

    """
  expect_output("--log --tenths", script, expected)
}

test "cable that goes out after the joint is named again counts" with scenarios {
  script = [
    "pipe 20; wheel 10; joint J1 10",
    "survey A; +1000; at J1; -10; +10; -10; +10; -10; +10; +50; at J1; +20",
  ]
  expected = """
    Distances are in metres from manhole A.
    Defects that differ: 0 of 0
    Unseen: 10.200 to 20.000 (9.800 m)

    """
  expect_output("", script, expected)
}

test "slack with no steps retraced still leaves the joint out" with scenarios {
  script = ["pipe 20; wheel 10; joint J1 10", "survey A; +1000; at J1; +50; at J1"]
  expected = """
    Distances are in metres from manhole A.
    Defects that differ: 0 of 0
    Unseen: 10.500 to 20.000 (9.500 m)
    Warning: line 8: J1 doesn't fit the joints met before it, so it wasn't used here

    """
  expect_output("", script, expected)
}

test "a pull back adds its own length, or all the slack if it's half of that" with scenarios {
  script = [
    "pipe 20; wheel 10; joint J1 8; joint J2 12",
    "survey A; +800; at J1; -10; +10; -10; +10; -10; +10; +50; -3; at J1",
    "survey B; +800; at J2; +6; -3; at J2",
  ]
  expected = """
    Distances are in metres from manhole A.
    Defects: 0

    survey    from      to  length  cable
    1 (A)    0.000   8.000   8.000  8.000
    2 (B)   12.000  20.000   8.000  8.000

    Damaged: 0.000 m
    Clear: 16.090 m
    Unseen: 8.030 to 11.940 (3.910 m)

    """
  expect_output("--log", script, expected)
}

test "an end that's marked in the slack goes level with the reach, with a warning" with scenarios {
  script = [
    "pipe 20; wheel 10; joint J1 10",
    "survey A; +960; start roots; +40; at J1; -10; +10; -10; +10; -10; +10; +30; end roots; +20",
    "at J1",
  ]
  expected = """
    Distances are in metres from manhole A.
    Defects that differ: 1 of 1

    defect  logger    from      to  length
    roots   old (A)  9.600  10.900   1.300
    roots   new      9.600  10.000   0.400

    Unseen: 10.000 to 20.000 (10.000 m)
    Warning: line 16: roots was only partly corrected, or it would be further in than the camera went

    """
  expect_output("", script, expected)
}

test "a longer nudge halfway through the slack adds the difference" with scenarios {
  script = [
    "pipe 20; wheel 10; joint J1 10",
    "survey A; +960; start roots; +40; at J1; -10; +10; -10; +10; -10; +10; +25; -16; +16; +25",
    "at J1",
  ]
  expected = """
    Distances are in metres from manhole A.
    Defects: 1

    defect  from    to  length  nearest  offset
    roots    9.6  10.1     0.5  J1         -0.4  not ended

    survey  from    to  length  cable
    1 (A)    0.0  10.0    10.0   10.0

    Damaged: 0.5 m
    Clear: 9.6 m
    Unseen: 10.060 to 20.0 (9.9 m)

    """
  expect_output("--log --tenths", script, expected)
}
