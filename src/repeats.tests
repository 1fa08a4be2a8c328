// Checks the rules in NOTES.md on surveys that disagree about where the same defects are.
import ./defects { Pass }
import ./pipe { Manhole }
import ./placing
import ./scripts { long_run }

fn parts_by_name(lines: [Text]) -> Map<Text, List<Pass>> {
  inspected = long_run(lines.join("; "))
  placements = inspected.surveys.map(survey => {
    placing.place(survey, inspected.pipe_length, inspected.wheel)
  })

  found = defects.gather(placements, inspected.defect_names.size, inspected.pipe_length)
  var parts = Map<Text, List<Pass>>()
  for id, defect in found.defects { parts[inspected.defect_names[id]] = defect.parts() }

  parts
}

// Returns a survey that makes each mark at its place, in steps from A, and then goes `beyond` steps
// further in than its deepest one.
fn survey_of(entry: Manhole, marks: [(Text, Int)], beyond: Int) -> List<Text> {
  var lines: List<Text> = ["survey {entry.label}"], depth = 0, deepest = 0
  for (mark, place) in marks {
    next = if entry is :a { place } else { 200 - place }
    lines.extend(["{next - depth}", mark])
    depth = next
    deepest = max(deepest, depth)
  }

  lines.push("{deepest + beyond - depth}")
  lines
}

type Place = Int where 60 <= it <= 120
type Beyond = Int where 0 <= it <= 20
type Percent = Int where 0 <= it <= 100

// Each mark is that far through the stretch from a metre before the defect to a metre after it.
data Visit { entry: Manhole, start: Percent, end: Percent?, beyond: Beyond }

test "once a defect was seen whole, passing it within a metre changes nothing" (
  entry: Manhole,
  start: Place,
  end: Place,
  visits: List<Visit>,
) {
  first = survey_of(entry, [("start a", start), ("end a", end)], 1)
  (from, width) = (min(start, end) - 10, (start - end).abs() + 20)

  var lines = copy first
  for visit in visits {
    var marks: List<(Text, Int)> = [("start a", from + width * visit.start / 100)]
    if visit.end is some(percent) { marks.push(("end a", from + width * percent / 100)) }
    lines += survey_of(visit.entry, marks, visit.beyond)
  }

  expect parts_by_name(lines) == parts_by_name(first)
}

type Error = Int where -10 <= it <= 10
type Offset = Int where -30 <= it <= 30
data Other { start: Offset, end: Offset }

// A stretch as depths from a manhole, the nearer first.
fn depths_of(pass: Pass, entry: Manhole) -> (Int, Int) {
  (from, to) = (Int(pass.stretch.from), Int(pass.stretch.to))
  if entry is :a { (from, to) } else { (20_000 - to, 20_000 - from) }
}

test "the report has defects in the order that the repeating survey saw them" (
  first_entry: Manhole,
  entry: Manhole,
  length: Beyond,
  error: Error,
  others: List<Other>,
  turn: u8,
) {
  first = survey_of(first_entry, [("start a", 100), ("end a", 100 + length)], 1)
  var seen = List<(Text, Int, Int)>()
  for at, other in others { seen.push(("d{at}", 100 + other.start, 100 + other.end)) }
  seen.insert(turn % (seen.size + 1), ("a", 100 + error, 100 + length + error))

  var marks = List<(Text, Int)>()
  for (name, start, end) in seen { marks.extend([("start {name}", start), ("end {name}", end)]) }
  parts = parts_by_name(first + survey_of(entry, marks, 1))

  // Each edge of each defect, as the cable that was out there and the depth in the report.
  var edges = List<(Int, Int)>()
  for (name, start, end) in seen {
    some([part]) = parts.get(name) else panic("{name} isn't listed exactly once")
    (near, far) = depths_of(part, entry)
    (one, other) = if entry is :a { (start, end) } else { (200 - start, 200 - end) }
    edges.extend([(min(one, other), near), (max(one, other), far)])
  }

  for (count, depth) in edges {
    for (other_count, other_depth) in edges {
      if count <= other_count { expect depth <= other_depth }
    }
  }
}
