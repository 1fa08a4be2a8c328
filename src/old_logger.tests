// These tests call the real C code. Most of them pin down faults that the comparison is there to
// show.
import ./run { Burst, Edge, Event }
import ./scripts { short_run }

fn logged(script: Str, wheel: Wheel = 1000) -> List<(Int, Int)> {
  replay(short_run("survey A; {script}").surveys[0], wheel).map(entry => (entry.start, entry.end))
}

test "defects may overlap, and are remembered until they end" {
  expect logged("+10; start a; +5; start b; +5; end a; +7; end b") == [(10, 20), (15, 27)]
}

test "a defect that's never ended has its length so far" {
  expect replay(short_run("survey A; +10; start a; +5").surveys[0], 1000)
    == [Entry { defect: 0, start: 10, end: 15, is_open: true }]
}

test "backing up inside a defect adds to its length" {
  expect logged("+10; start a; +5; -8; +3; start a; +10; end a") == [(10, 36)]
}

test "a second pass adds to its length, but a second end doesn't" {
  expect logged("+10; start a; +5; end a; -5; start a; +5; end a; +1; end a") == [(10, 20)]
}

test "a reset moves the defects after it, and joints are ignored" {
  expect logged("+50; start a; reset; +5; end a; at J1; -9; start b; end b") == [(50, 55), (-4, -4)]
}

test "steps are rounded down to millimetres" {
  expect logged("+1001; start a; +2; end a", wheel: 785) == [(785, 787)]
}

test "any number of defects can be open at once" {
  var script = "+1"
  for number in 0..500 { script.add("; start d{number}; +1") }
  expect logged(script) == List.filled_by(500, number => (number + 1, 501))
}

test "a survey lists only its own defects" {
  surveys = short_run("survey A; start a; survey B; start b").surveys
  expect replay(surveys[1], 1000).map(entry => entry.defect) == [1]
}

test "a survey needs no room for the defects that only others marked" (marks: List<(u8, Edge)>) {
  // No machine has room for this many.
  others = 1 << 50
  var few = List<Event>(), many = List<Event>()
  for line, (defect, edge) in marks {
    move = Event { line, action: :pulses(Burst { pattern: [1, 3, 2, 0], repeats: 1 }) }
    few.extend([move, Event { line, action: :mark(defect % 8, edge) }])
    many.extend([move, Event { line, action: :mark(others + defect % 8, edge) }])
  }

  expected = replay(Survey { entry: :a, events: few }, 1000)
  expect replay(Survey { entry: :a, events: many }, 1000)
    == expected.map(entry => Entry { ..entry, defect: others + entry.defect })
}
