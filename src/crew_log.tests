import ./scripts { short_run }

fn places_in(script: Str) -> List<Text> {
  inspected = short_run(script)
  compile(inspected).defect_rows.map(row => {
    "{inspected.defect_names[row.defect]} {row.part.stretch.from} {row.part.stretch.to}"
  })
}

test "rows are sorted by from, then to, then the order of first naming" {
  expect places_in(
    "survey B; +100; start z; +50; start y; start x; +50; end x; end y; end z; +50; start w; end w"
  ) == ["w 750 750", "y 800 850", "x 800 850", "z 800 900"]
}

test "another defect may come between the two parts of one" {
  expect places_in("survey A; +100; start a; +9; survey B; +100; start a; +50; end a; +50; start b")
    == ["a 100 109", "b 800 800", "a 850 900"]
}
