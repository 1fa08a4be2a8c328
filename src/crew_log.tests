import ./scripts { long_run, short_run }

fn places_in(script: Str) -> List<Text> {
  inspected = short_run(script)
  compile(inspected).defect_rows.map(row => {
    "{inspected.defect_names[row.defect]} {row.part.stretch.from} {row.part.stretch.to}"
  })
}

test "rows are sorted by from, then to, then the order of first naming" {
  expect places_in(
    "survey B; +100; start z; +50; start y; start x; +50; end x; end y; end z; +50; start w; end w"
  ) == ["w 750 750", "y 800 850", "x 800 850", "z 800 900"]
}

test "another defect may come between the two parts of one" {
  expect places_in("survey A; +100; start a; +9; survey B; +100; start a; +50; end a; +50; start b")
    == ["a 100 109", "b 800 800", "a 850 900"]
}

fn are_checked(script: Str) -> List<Bool> {
  compile(short_run(script)).defect_rows.map(row => row.part.is_checked)
}

test "a retry from a survey that used no joint leaves a pass checked" {
  expect are_checked("survey A; +190; start a; +10; at J1; survey A; +190; start a; +50; end a; +1")
    == [true]
}

test "a near edge is judged where it stands after being held" {
  (place, is_checked) = each((190, true), (210, false))
  stood = "survey A; +{place}; start a; end a; +1"
  again = "survey A; +200; at J1; {each(-5, 5)}; start a; start b; end b; end a; +50"
  expect are_checked("{stood}; {again}") == [false, is_checked]
}

test "the near edge of a pass that's marked on the way out is its end" {
  expect are_checked("survey B; +400; at J3; +50; start a; -50; end a") == [true]
  expect are_checked("survey B; +400; at J3; +50; start a; -49; end a") == [false]
}

test "a survey that only repeated a defect has no say in a later pass from its manhole" {
  script = "joint J 2; survey A; +50; start a; end a; +1"
    + "; survey B; +150; start a; end a; +30; at J; survey B; +50; start a; end a; +1"
  expect compile(long_run(script)).defect_rows.map(row => row.part.is_checked) == [false, false]
}
