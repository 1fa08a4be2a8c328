// Checks the rules in NOTES.md on surveys that disagree about where the same defects are.
import ./defects { Pass }
import ./pipe { Manhole }
import ./placing
import ./scripts { long_run }

fn parts_by_name(lines: [Text]) -> Map<Text, List<Pass>> {
  inspected = long_run(lines.join("; "))
  placements = inspected.surveys.map(survey => {
    placing.place(survey, inspected.pipe_length, inspected.wheel)
  })

  found = defects.gather(placements, inspected.defect_names.size, inspected.pipe_length)
  var parts = Map<Text, List<Pass>>()
  for id, defect in found.defects { parts[inspected.defect_names[id]] = defect.parts() }

  parts
}

// Returns a survey that makes each mark at its place, in steps from A, and then goes `beyond` steps
// further in than its deepest one.
fn survey_of(entry: Manhole, marks: [(Text, Int)], beyond: Int) -> List<Text> {
  var lines: List<Text> = ["survey {entry.label}"], depth = 0, deepest = 0
  for (mark, place) in marks {
    next = if entry is :a { place } else { 200 - place }
    lines.extend(["{next - depth}", mark])
    depth = next
    deepest = max(deepest, depth)
  }

  lines.push("{deepest + beyond - depth}")
  lines
}

type Place = Int where 60 <= it <= 120
type Beyond = Int where 0 <= it <= 20
type Percent = Int where 0 <= it <= 100

// Each mark is that far through the stretch from a metre before the defect to a metre after it.
data Visit { entry: Manhole, start: Percent, end: Percent?, beyond: Beyond }

test "once a defect was seen whole, passing it within a metre changes nothing" (
  entry: Manhole,
  start: Place,
  end: Place,
  visits: List<Visit>,
) {
  first = survey_of(entry, [("start a", start), ("end a", end)], 1)
  (from, width) = (min(start, end) - 10, (start - end).abs() + 20)

  var lines = copy first
  for visit in visits {
    var marks: List<(Text, Int)> = [("start a", from + width * visit.start / 100)]
    if visit.end is some(percent) { marks.push(("end a", from + width * percent / 100)) }
    lines += survey_of(visit.entry, marks, visit.beyond)
  }

  expect parts_by_name(lines) == parts_by_name(first)
}
