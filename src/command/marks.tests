// What the command prints for marks that it can't take at their word, and for their names.
import server/scenarios
import ../main { expect_output }
import ../scripts { short_pipe }

test "each warning has its line, and names can't reach the terminal" with scenarios {
  script = "{short_pipe}; survey A; -5; start \u{1b}x; end \u{1b}x; +205; at J1; at J2; +50"
    + "; start a; end a; +50; -70; at J1; +40; start b; end b"
  expected = """
    Distances are in metres from manhole A.
    Defects that differ: 2 of 3

    defect  logger     from      to  length
    \u{fffd}x      old (A)  -0.005  -0.005   0.000
    \u{fffd}x      new       0.000   0.000   0.000
    b       old (A)   0.270   0.270   0.000
    b       new       0.250   0.250   0.000

    Unseen: 0.300 to 1.000 (0.700 m)
    Warning: line 8: the cable puts \u{fffd}x outside the pipe, so it was moved to the manhole
    Warning: line 9: the cable puts \u{fffd}x outside the pipe, so it was moved to the manhole
    Warning: line 12: J2 doesn't fit the joints met before it, so it wasn't used here
    Warning: line 20: b was only partly corrected, or it would have passed an earlier mark
    Warning: line 21: b was only partly corrected, or it would have passed an earlier mark

    """
  expect_output("", [script], expected)
}

test "names that differ only after a # are two defects" with scenarios {
  script = [
    "pipe 20; wheel 10",
    "survey A; +500; start crack#1 # by the lateral; +100; end crack#1; reset; +600",
    "start crack#2; +100; end crack#2; +200",
  ]
  expected = """
    Distances are in metres from manhole A.
    Defects that differ: 1 of 2

    defect   logger     from      to  length
    crack#2  old (A)   6.000   7.000   1.000
    crack#2  new      12.000  13.000   1.000

    Unseen: 15.000 to 20.000 (5.000 m)

    """
  expect_output("", script, expected)
}

test "roots that are marked again 20 m on get a warning for each mark" with scenarios {
  script = [
    "pipe 40; wheel 10; joint J1 10; joint J2 20; joint J3 30",
    "survey A; +500; start roots; +100; end roots; +1900; start roots; +300; end roots; +1200",
  ]
  expected = """
    Distances are in metres from manhole A.
    Defects: 1

    defect   from     to  length  nearest    offset
    roots   5.000  6.000   1.000  manhole A  +5.000  unchecked

    Damaged: 1.000 m
    Clear: 39.000 m
    Unseen: nothing
    Warning: line 12: roots is more than 1 m from where this survey first put it
    Warning: line 14: roots is more than 1 m from where this survey first put it

    """
  expect_output("--log", script, expected)
}

test "the metre goes by corrected distances, and exactly one gets no warning" with scenarios {
  script = [
    "pipe 20; wheel 10; joint J1 10",
    "survey B; +400; start roots; +80; end roots; +80; start roots; +1; end roots; -241",
    "start roots; -1; end roots; +481; at J1",
  ]
  expected = """
    Distances are in metres from manhole A.
    Defects that differ: 1 of 1

    defect  logger     from      to  length
    roots   old (B)  15.180  16.000   0.820
    roots   new      14.000  15.000   1.000

    Unseen: 0.000 to 10.000 (10.000 m)
    Warning: line 12: roots is more than 1 m from where this survey first put it
    Warning: line 16: roots is more than 1 m from where this survey first put it

    """
  expect_output("", script, expected)
}

test "from B, a mark beyond either manhole is moved to it" with scenarios {
  script = [
    "pipe 20; wheel 10",
    "survey B; -20; start seal; +50; end seal; +1950; start lip; +60; end lip",
  ]
  expected = """
    Distances are in metres from manhole A.
    Defects that differ: 2 of 2

    defect  logger     from      to  length
    seal    old (B)  19.700  20.200   0.500
    seal    new      19.700  20.000   0.300
    lip     old (B)  -0.400   0.200   0.600
    lip     new       0.000   0.200   0.200

    Unseen: nothing
    Warning: line 5: the cable puts seal outside the pipe, so it was moved to the manhole
    Warning: line 11: the cable puts lip outside the pipe, so it was moved to the manhole

    """
  expect_output("", script, expected)
}

test "a start that slip would put before an earlier mark stops level with it" with scenarios {
  script = [
    "pipe 20; wheel 10; joint J1 5",
    "survey A; +500; at J1; +100; start hole; end hole; +100; -160; at J1; +80; start crack; +100",
    "end crack; +80",
  ]
  expected = """
    Distances are in metres from manhole A.
    Defects that differ: 1 of 2

    defect  logger    from     to  length
    crack   old (A)  6.200  7.200   1.000
    crack   new      6.000  6.800   0.800

    Unseen: 7.600 to 20.000 (12.400 m)
    Warning: line 14: crack was only partly corrected, or it would have passed an earlier mark

    """
  expect_output("", script, expected)
}
