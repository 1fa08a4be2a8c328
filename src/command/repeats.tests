// What the command prints when a later survey passes a defect again.
import server/scenarios
import ../main { expect_output }

test "passing a crack again from B doesn't lengthen it" with scenarios {
  script = [
    "pipe 20; wheel 10",
    "survey A; +900; start crack; +100; end crack; +100",
    "survey B; +960; start crack; +100; end crack; +40",
  ]
  expected = """
    Distances are in metres from manhole A.
    Defects that differ: 1 of 1

    defect  logger    from      to  length
    crack   old (A)  9.000  10.000   1.000
    crack   old (B)  9.400  10.400   1.000
    crack   new      9.000  10.000   1.000

    Unseen: nothing

    """
  expect_output("", script, expected)
}

test "passing a crack again from A doesn't lengthen it" with scenarios {
  script = [
    "pipe 20; wheel 10",
    "survey B; +960; start crack; +100; end crack; +40",
    "survey A; +900; start crack; +100; end crack; +100",
  ]
  expected = """
    Distances are in metres from manhole A.
    Defects that differ: 1 of 1

    defect  logger    from      to  length
    crack   old (B)  9.400  10.400   1.000
    crack   old (A)  9.000  10.000   1.000
    crack   new      9.400  10.400   1.000

    Unseen: nothing

    """
  expect_output("", script, expected)
}

test "a hole that two surveys put a little apart is one hole" with scenarios {
  script = [
    "pipe 20; wheel 10",
    "survey A; +900; start hole; +20; end hole; +180",
    "survey B; +1040; start hole; +20; end hole; +40",
  ]
  expected = """
    Distances are in metres from manhole A.
    Defects that differ: 1 of 1

    defect  logger    from     to  length
    hole    old (A)  9.000  9.200   0.200
    hole    old (B)  9.400  9.600   0.200
    hole    new      9.000  9.200   0.200

    Unseen: nothing

    """
  expect_output("", script, expected)
}

test "a repeat that isn't ended changes nothing" with scenarios {
  script = [
    "pipe 20; wheel 10",
    "survey A; +900; start crack; +300; end crack; +100",
    "survey B; +760; start crack; +140",
  ]
  expected = """
    Distances are in metres from manhole A.
    Defects that differ: 1 of 1

    defect  logger     from      to  length
    crack   old (A)   9.000  12.000   3.000
    crack   old (B)  11.000  12.400   1.400  not ended
    crack   new       9.000  12.000   3.000

    Unseen: nothing

    """
  expect_output("", script, expected)
}

test "halves that were closed at a blockage still join" with scenarios {
  script = [
    "pipe 20; wheel 10",
    "survey A; +960; start crack; +40; end crack",
    "survey B; +960; start crack; +40; end crack",
  ]
  expected = """
    Distances are in metres from manhole A.
    Defects that differ: 1 of 1

    defect  logger     from      to  length
    crack   old (A)   9.600  10.000   0.400
    crack   old (B)  10.000  10.400   0.400
    crack   new       9.600  10.400   0.800

    Unseen: nothing

    """
  expect_output("", script, expected)
}

test "a pass a metre away is a repeat, and one further off gets a warning" with scenarios {
  script = [
    "pipe 20; wheel 10",
    "survey A; +500; start hole; end hole; +400; start roots; end roots; +200",
    "survey B; +996; start roots; end roots; +404; start hole; end hole; +100",
  ]
  expected = """
    Distances are in metres from manhole A.
    Defects that differ: 1 of 2

    defect  logger    from     to  length
    hole    old (A)  5.000  5.000   0.000
    hole    old (B)  6.000  6.000   0.000
    hole    new      5.000  5.000   0.000

    Unseen: nothing
    Warning: line 13: roots is more than 1 m from where an earlier survey put it

    """
  expect_output("", script, expected)
}

test "roots that were seen after a repeated hole stay after it" with scenarios {
  script = [
    "pipe 20; wheel 10",
    "survey A; +1000; start hole; end hole; +100",
    "survey A; +960; start hole; end hole; +20; start roots; end roots; +120",
  ]
  expected = """
    Distances are in metres from manhole A.
    Defects that differ: 2 of 2

    defect  logger     from      to  length
    hole    old (A)  10.000  10.000   0.000
    hole    old (A)   9.600   9.600   0.000
    hole    new      10.000  10.000   0.000
    roots   old (A)   9.800   9.800   0.000
    roots   new      10.000  10.000   0.000

    Unseen: 11.000 to 20.000 (9.000 m)
    Warning: line 13: roots was only partly corrected, or it would have passed an earlier mark
    Warning: line 14: roots was only partly corrected, or it would have passed an earlier mark

    """
  expect_output("", script, expected)
}

test "roots that B saw after a repeated crack stay after it" with scenarios {
  script = [
    "pipe 20; wheel 10",
    "survey A; +900; start crack; +100; end crack; +100",
    "survey B; +960; start crack; +100; end crack; +20; start roots; +80; end roots; +40",
  ]
  expected = """
    Distances are in metres from manhole A.
    Defects that differ: 2 of 2

    defect  logger    from      to  length
    crack   old (A)  9.000  10.000   1.000
    crack   old (B)  9.400  10.400   1.000
    crack   new      9.000  10.000   1.000
    roots   old (B)  8.400   9.200   0.800
    roots   new      8.400   9.000   0.600

    Unseen: nothing
    Warning: line 15: roots was only partly corrected, or it would have passed an earlier mark

    """
  expect_output("", script, expected)
}
