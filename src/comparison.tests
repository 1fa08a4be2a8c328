import ./scripts { run_file, short_run }

fn differing(script: Str) -> List<Text> {
  inspected = short_run(script)
  compare(inspected).differences.map(difference => inspected.defect_names[difference.defect])
}

test "a clean survey has no differences, from either end or both" {
  from_a = "survey A; +100; start a; +50; end a; +50; at J1; -200"
  from_b = "survey B; +800; at J1; +50; start a; +50; end a"
  expect differing(each(from_a, from_b, from_a + "; " + from_b)) == []
}

test "the two round a fractional wheel alike" (before: u8, length: u8, wheel: u8, entry: Manhole) {
  script =
    "pipe 1; wheel 0.7{wheel % 100}; survey {entry.label}; +{before}; start a; +{length}; end a"
  expect compare(run.parse(run_file(script))).differences == []
}

test "a reset changes only the defects that start after it" {
  expect differing("survey A; +9; start a; +5; reset; +5; end a; start b; +5; end b") == ["b"]
}

test "a reversal changes only the defects that it's inside" {
  expect differing("survey A; +9; -2; start a; +5; end a; start b; +5; -1; end b") == ["b"]
}

test "a millimetre of slip is a difference" {
  expect differing("survey A; +199; start a; at J1; +5; end a") == ["a"]
}

test "one survey that disagrees is enough" {
  expect differing("survey A; +10; start a; +5; end a; survey A; +11; start a; +4; end a") == ["a"]
}

test "halves differ from their whole, but not from themselves" {
  halves = "survey A; +400; start a; +50; survey B; +500; start a"
  expect differing(halves + "; +50") == ["a"]
  expect differing(halves + "; +49") == []
}
