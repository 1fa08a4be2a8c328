import ./scripts { gathered, short_run }

// Returns the first defect's parts, each with whether it's ended.
fn parts_of(script: Str) -> List<(Int, Int, Bool)> {
  gathered(short_run(script)).defects[0]
    .parts()
    .map(part => (Int(part.stretch.from), Int(part.stretch.to), part.is_ended))
}

test "a defect is in the same place whichever way it was marked" {
  script = each(
    "survey A; +100; start a; +50; end a",
    "survey A; +150; start a; -50; end a",
    "survey B; +850; start a; +50; end a",
    "survey B; +900; start a; -50; end a",
  )
  expect parts_of(script) == [(100, 150, true)]
}

test "backing up and passing again adds nothing, even with wider marks" {
  first = "survey A; +100; start a; +30; -80; +100; end a"
  again = each("-60", "+1; survey A; +90")
  expect parts_of("{first}; {again}; start a; +70; end a") == [(100, 150, true)]

  // But if the camera stopped at the end, a later survey is a retry.
  expect parts_of("{first}; survey A; +90; start a; +70; end a") == [(100, 160, true)]
}

test "a defect that isn't ended runs as far as the camera went" {
  expect parts_of("survey A; +100; start a; +50; -150") == [(100, 150, false)]
  expect parts_of("survey B; +100; start a; +50; -150") == [(850, 900, false)]
}

test "a later survey can go on with a defect that wasn't ended" {
  first = "+100; start a; +50"
  expect parts_of("survey A; {first}; survey A; +98; start a; +72") == [(100, 170, false)]
  expect parts_of("survey B; {first}; survey B; +98; start a; +72") == [(830, 900, false)]
  expect parts_of("survey A; {first}; survey A; +98; start a; +9") == [(100, 150, false)]
  expect parts_of("survey A; {first}; survey A; +100; start a; +9; end a") == [(100, 150, false)]
  expect parts_of("survey A; {first}; survey A; +100; start a; +9; end a; +1") == [(100, 109, true)]
}

test "a retry that's as long replaces only if it's the only ended one" {
  (first, second) = each(("", "end a"), ("end a", ""))
  expect parts_of("survey A; +100; start a; +50; {first}; survey A; +120; start a; +50; {second}")
    == [(100, 150, true)]
}

test "any survey so far from the same manhole makes room for a retry" {
  (first, retry) = ("survey A; +100; start a; +50", "survey A; +50; start a; +90")
  expect parts_of("{first}; {retry}; survey A; +170") == [(100, 150, false)]
  expect parts_of("survey B; +900; {first}; {retry}") == [(100, 150, false)]
  expect parts_of("survey A; +170; {first}; {retry}") == [(100, 170, false)]
}

test "halves from opposite ends make one defect, ended or not" {
  (end_a, end_b, overlap) = (each("", "end a"), each("", "end a"), each(0, 20))
  expect parts_of(
    "survey A; +400; start a; +50; {end_a}; survey B; +500; start a; +{50 + overlap}; {end_b}"
  ) == [(400, 500, true)]
}

test "a forgotten end is cut back by the other survey's start" {
  expect parts_of("survey A; +400; start a; +500; survey B; +500; start a; +300")
    == [(400, 500, true)]
}

test "halves that don't meet leave the gap out" {
  expect parts_of("survey B; +500; start a; +20; survey A; +400; start a; +50")
    == [(400, 450, false), (480, 500, false)]
}

// Returns where each defect is, and the lines that have a warning.
fn places_of(script: Str) -> (List<(Int, Int)>, List<Int>) {
  found = gathered(short_run(script))
  parts = found.defects.flat_map(defect => defect.parts())
  places = parts.map(part => (Int(part.stretch.from), Int(part.stretch.to)))
  (places, found.warnings.map(warning => warning.line))
}

test "a retry's deeper mark is held by another's near edge, even from a later line" {
  first = "survey A; +100; start a; +20; start b"
  expect places_of("{first}; survey A; +100; start a; +30; end a; +10; start b")
    == ([(100, 120), (120, 120)], [15])
  expect places_of("{first}; survey A; +100; start a; +5; start b; +5; end a; +1")
    == ([(100, 120), (120, 120)], [17])
}

test "of two new far edges that would cross, the one that was marked later gives way" {
  first = "survey A; +100; start a; +40; start b; survey A; +100; start a; +10; start b"
  expect places_of("{first}; +50; end b; +10; end a; +99") == ([(100, 190), (140, 190)], [19])
  expect places_of("{first}; +60; end a; -10; end b; +99") == ([(100, 170), (140, 170)], [19])
}

test "a retry that sees two near edges in the other order moves neither" {
  expect places_of(
    "survey A; +100; start a; +40; start b; survey A; +150; start a; -50; start b; +9; end b"
  ) == ([(100, 140), (140, 140)], [17])
}
