import ./comparison
import ./scripts { long_run, run_file, short_run }

fn places_in(script: Str) -> List<Text> {
  inspected = short_run(script)
  compile(inspected).defect_rows.map(row => {
    "{inspected.defect_names[row.defect]} {row.part.stretch.from} {row.part.stretch.to}"
  })
}

test "rows are sorted by from, then to, then the order of first naming" {
  expect places_in(
    "survey B; +100; start z; +50; start y; start x; +50; end x; end y; end z; +50; start w; end w"
  ) == ["w 750 750", "y 800 850", "x 800 850", "z 800 900"]
}

test "another defect may come between the two parts of one" {
  expect places_in("survey A; +100; start a; +9; survey B; +100; start a; +50; end a; +50; start b")
    == ["a 100 109", "b 800 800", "a 850 900"]
}

fn are_checked(script: Str) -> List<Bool> {
  compile(short_run(script)).defect_rows.map(row => row.part.is_checked)
}

test "a retry from a survey that used no joint leaves a pass checked" {
  expect are_checked("survey A; +190; start a; +10; at J1; survey A; +190; start a; +50; end a; +1")
    == [true]
}

test "a near edge is judged where it stands after being held" {
  (place, is_checked) = each((190, true), (210, false))
  stood = "survey A; +{place}; start a; end a; +1"
  again = "survey A; +200; at J1; {each(-5, 5)}; start a; start b; end b; end a; +50"
  expect are_checked("{stood}; {again}") == [false, is_checked]
}

test "the near edge of a pass that's marked on the way out is its end" {
  expect are_checked("survey B; +400; at J3; +50; start a; -50; end a") == [true]
  expect are_checked("survey B; +400; at J3; +50; start a; -49; end a") == [false]
}

test "a survey that only repeated a defect has no say in a later pass from its manhole" {
  script = "joint J 2; survey A; +50; start a; end a; +1"
    + "; survey B; +150; start a; end a; +30; at J; survey B; +50; start a; end a; +1"
  expect compile(long_run(script)).defect_rows.map(row => row.part.is_checked) == [false, false]
}

// Drawn runs, in a pipe of 3 m with a step of 250 mm, so that ties and shared spots are common.

type Place = Int where 0 <= it <= 12
type Joint = Int where 0 <= it <= 4
type Slip = Int where -1 <= it <= 1
type Name = a | b | c

// The first mark of a name is its start.
type Stop = mark(Place, Name) | meet(Joint, Slip)
data Visit { entry: Manhole, stops: List<Stop>, blockage: Place }

fn drawn_run(joints: [Place; 5], visits: [Visit]) -> Run {
  var lines: List<Text> = ["pipe 3", "wheel 250"]
  for at, place in joints { lines.push("joint J{at} {place / 4}.{place % 4 * 25}") }
  for visit in visits {
    lines.push("survey {visit.entry.label}")
    var count = 0, started = Set<Name>()
    for stop in visit.stops {
      (wanted, line) = match stop {
        :mark(place, name) => {
          edge = if started.has(name) { "end" } else { "start" }
          started.add(name)
          (Int(place), "{edge} {name.name}")
        }
        :meet(joint, slip) => (visit.entry.convert(12, joints[joint]) + slip, "at J{joint}")
      }

      next = min(wanted, visit.blockage)
      lines.extend(["{next - count}", line])
      count = next
    }
  }

  run.parse(run_file(lines.join("; ")))
}

test "the log has what the comparison has" (joints: [Place; 5], visits: List<Visit>) {
  inspected = drawn_run(joints, visits)
  (log, compared) = (compile(inspected), comparison.compare(inspected))
  expect log.unseen == compared.unseen and log.warnings == compared.warnings
  for id in 0..inspected.defect_names.size { expect log.defect_rows.any(row => row.defect == id) }
  for difference in compared.differences {
    rows = log.defect_rows.filter(row => row.defect == difference.defect)
    expect rows.map(row => row.part) == difference.new_parts
  }
}

test "the totals match a count of each millimetre" (joints: [Place; 5], visits: List<Visit>) {
  log = compile(drawn_run(joints, visits))
  var damaged = 0, clear = 0
  for spot in 0..3000 {
    if log.unseen is some(gap) and gap.from <= spot < gap.to { continue }
    is_damaged = log.defect_rows.any(row => row.part.stretch.from <= spot < row.part.stretch.to)
    if is_damaged { damaged += 1 } else { clear += 1 }
  }

  expect log.totals == Totals { damaged, clear }
}

// Goes by what a reader of the log can see: some line named the joint, and got no warning.
fn was_used(joint: Str, inspected: Run, log: CrewLog) -> Bool {
  inspected.surveys.flat_map(survey => survey.events).any(event => {
    event.action is :at_joint(name, _)
      and name == joint
      and log.warnings.all(warning => warning.line != event.line)
  })
}

test "each row's landmark is the best of them all" (joints: [Place; 5], visits: List<Visit>) {
  inspected = drawn_run(joints, visits)
  log = compile(inspected)
  var candidates: List<(Text, Int)> = [("manhole A", 0), ("manhole B", 3000)]
  for at, place in joints {
    if was_used("J{at}", inspected, log) { candidates.push(("J{at}", place * 250)) }
  }

  for row in log.defect_rows {
    from = row.part.stretch.from
    on_its_side = candidates.filter(((_, distance)) => {
      gap = log.unseen else return true
      if from >= gap.to { distance >= gap.to } else { distance <= gap.from }
    })

    best = on_its_side.sorted_by(((_, distance)) => ((from - distance).abs(), distance))[0]
    expect row.nearest.name == best.0 and row.offset() == from - best.1
  }
}
