// Where the command puts defects when a joint that's met again shows slip.
import server/scenarios
import ../main { expect_output }

test "a crack that's marked after backing up keeps its length" with scenarios {
  script = [
    "pipe 20; wheel 10; joint J1 10",
    "survey A; +1000; at J1; -460; +420; start crack; +40; end crack; +40; at J1",
  ]
  expected = """
    Distances are in metres from manhole A.
    Defects: 1

    defect  from   to  length  nearest  offset
    crack    9.2  9.6     0.4  J1         -0.8

    survey  from    to  length  cable
    1 (A)    0.0  10.0    10.0   10.0

    Damaged: 0.4 m
    Clear: 9.6 m
    Unseen: 10.0 to 20.0 (10.0 m)

    """
  expect_output("--log --tenths", script, expected)
}

test "steady slip on a second way in doesn't double a crack" with scenarios {
  script = [
    "pipe 40; wheel 10; joint J1 10; joint J2 20; joint J3 30",
    "survey A; +1000; at J1; +1000; at J2; -900; at J1; +810; start crack; +90; end crack; at J2",
  ]
  expected = """
    Distances are in metres from manhole A.
    Defects that differ: 1 of 1

    defect  logger     from      to  length
    crack   old (A)  19.100  20.000   0.900
    crack   new      19.000  20.000   1.000

    Unseen: 20.000 to 40.000 (20.000 m)

    """
  expect_output("", script, expected)
}

test "a little slack on a second way in doesn't take a crack's length" with scenarios {
  script = [
    "pipe 40; wheel 10; joint J1 10; joint J2 20; joint J3 30",
    "survey B; +1000; at J3; +1000; at J2; -1000; at J3; +990; start crack; +10; end crack; +10",
    "at J2",
  ]
  expected = """
    Distances are in metres from manhole A.
    Defects: 1

    defect  from    to  length  nearest  offset
    crack   20.1  20.2     0.1  J2         +0.1

    survey  from    to  length  cable
    1 (B)   30.0  40.0    10.0   10.0
    1 (B)   20.0  30.0    10.0   10.0

    Damaged: 0.1 m
    Clear: 19.9 m
    Unseen: 0.0 to 20.0 (20.0 m)

    """
  expect_output("--log --tenths", script, expected)
}

test "passing a crack again on a slipping way out doesn't lengthen it" with scenarios {
  script = [
    "pipe 40; wheel 10; joint J1 10; joint J2 20; joint J3 30",
    "survey A; +1000; at J1; +2000; at J3; -450; start crack; -90; +90; -90; +90; -90; +90; -90",
    "end crack; -1260; at J1",
  ]
  expected = """
    Distances are in metres from manhole A.
    Defects: 1

    defect    from      to  length  nearest  offset
    crack   24.000  25.000   1.000  J3       -6.000

    survey    from      to  length   cable
    1 (A)    0.000  10.000  10.000  10.000
    1 (A)   10.000  30.000  20.000  20.000

    Damaged: 1.000 m
    Clear: 29.000 m
    Unseen: 30.000 to 40.000 (10.000 m)

    """
  expect_output("--log", script, expected)
}

test "nor does a wheel that rocks inside it" with scenarios {
  script = [
    "pipe 40; wheel 10; joint J1 10; joint J2 20; joint J3 30",
    "survey B; +1000; at J3; +2000; at J1; -450; start crack; -50; rock 5000; -40; end crack",
    "-1260; at J3",
  ]
  expected = """
    Distances are in metres from manhole A.
    Defects: 1

    defect    from      to  length  nearest  offset
    crack   15.000  16.000   1.000  J1       +5.000

    survey    from      to  length   cable
    1 (B)   30.000  40.000  10.000  10.000
    1 (B)   10.000  30.000  20.000  20.000

    Damaged: 1.000 m
    Clear: 29.000 m
    Unseen: 0.000 to 10.000 (10.000 m)

    """
  expect_output("--log", script, expected)
}
