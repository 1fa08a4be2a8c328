// Checks the rules in NOTES.md on surveys that disagree about where the same defects are.
import ./defects { Pass }
import ./pipe { Manhole }
import ./scripts { gathered, long_run }

fn parts_by_name(lines: [Text]) -> Map<Text, List<Pass>> {
  inspected = long_run(lines.join("; "))
  found = gathered(inspected)
  var parts = Map<Text, List<Pass>>()
  for id, defect in found.defects { parts[inspected.defect_names[id]] = defect.parts() }

  parts
}

// Returns a survey that makes each mark at its place, in steps from A, and then goes `beyond` steps
// further in than its deepest one.
fn survey_of(entry: Manhole, marks: [(Text, Int)], beyond: Int) -> List<Text> {
  var lines: List<Text> = ["survey {entry.label}"], depth = 0, deepest = 0
  for (mark, place) in marks {
    next = if entry is :a { place } else { 200 - place }
    lines.extend(["{next - depth}", mark])
    depth = next
    deepest = max(deepest, depth)
  }

  lines.push("{deepest + beyond - depth}")
  lines
}

type Place = Int where 60 <= it <= 120
type Beyond = Int where 0 <= it <= 20
type Percent = Int where 0 <= it <= 100

// Each mark is that far through the stretch from a metre before the defect to a metre after it.
data Visit { entry: Manhole, start: Percent, end: Percent?, beyond: Beyond }

test "once a defect was seen whole, passing it within a metre changes nothing" (
  entry: Manhole,
  start: Place,
  end: Place,
  visits: List<Visit>,
) {
  first = survey_of(entry, [("start a", start), ("end a", end)], 1)
  (from, width) = (min(start, end) - 10, (start - end).abs() + 20)

  var lines = copy first
  for visit in visits {
    var marks: List<(Text, Int)> = [("start a", from + width * visit.start / 100)]
    if visit.end is some(percent) { marks.push(("end a", from + width * percent / 100)) }
    lines += survey_of(visit.entry, marks, visit.beyond)
  }

  expect parts_by_name(lines) == parts_by_name(first)
}

type Error = Int where -10 <= it <= 10
type Offset = Int where -30 <= it <= 30
data Other { start: Offset, end: Offset }

// A stretch as depths from a manhole, the nearer first.
fn depths_of(pass: Pass, entry: Manhole) -> (Int, Int) {
  (from, to) = (Int(pass.stretch.from), Int(pass.stretch.to))
  if entry is :a { (from, to) } else { (20_000 - to, 20_000 - from) }
}

test "the report has defects in the order that the repeating survey saw them" (
  first_entry: Manhole,
  entry: Manhole,
  length: Beyond,
  error: Error,
  others: List<Other>,
  turn: u8,
) {
  first = survey_of(first_entry, [("start a", 100), ("end a", 100 + length)], 1)
  var seen = List<(Text, Int, Int)>()
  for at, other in others { seen.push(("d{at}", 100 + other.start, 100 + other.end)) }
  seen.insert(turn % (seen.size + 1), ("a", 100 + error, 100 + length + error))

  var marks = List<(Text, Int)>()
  for (name, start, end) in seen { marks.extend([("start {name}", start), ("end {name}", end)]) }
  parts = parts_by_name(first + survey_of(entry, marks, 1))

  // Each edge of each defect, as the cable that was out there and the depth in the report.
  var edges = List<(Int, Int)>()
  for (name, start, end) in seen {
    some([part]) = parts.get(name) else panic("{name} isn't listed exactly once")
    (near, far) = depths_of(part, entry)
    (one, other) = if entry is :a { (start, end) } else { (200 - start, 200 - end) }
    edges.extend([(min(one, other), near), (max(one, other), far)])
  }

  for (count, depth) in edges {
    for (other_count, other_depth) in edges {
      if count <= other_count { expect depth <= other_depth }
    }
  }
}

// The place that's so many steps in from the manhole.
fn place_at(entry: Manhole, depth: Int) -> Int {
  if entry is :a { depth } else { 200 - depth }
}

// The camera is stuck at its deepest mark unless it goes `beyond`.
data Attempt { start: Depth, end: Depth?, beyond: Beyond? }
type Depth = Int where 0 <= it <= 20

test "going in again keeps the near edge, and gives a length that one survey measured" (
  entry: Manhole,
  first: Attempt,
  later: List<Attempt>,
) {
  near = min(first.start, first.end else first.start)
  var lines = List<Text>(), reach = 0, longest = 0, whole_length: Int? = none
  for Attempt { start, end, beyond } in [first] + later {
    var marks: List<(Text, Int)> = [("start a", place_at(entry, start))]
    if end is some(depth) { marks.push(("end a", place_at(entry, depth))) }
    lines += survey_of(entry, marks, beyond else 0)

    (shallower, deeper) = (min(start, end else start), max(start, end else start))
    own_reach = deeper + (beyond else 0)
    reach = max(reach, own_reach)
    if (shallower - near).abs() <= 10 {
      length = if end is none { own_reach - start } else { deeper - shallower }
      longest = max(longest, length)
      if whole_length is none and end is not none and own_reach > deeper {
        whole_length = min(length, reach - near)
      }
    }
  }

  [part] = parts_by_name(lines)["a"] else panic("it isn't listed exactly once")
  (from, to) = depths_of(part, entry)
  expect from == 100 * near and to <= 100 * min(near + longest, reach)
  if whole_length is some(steps) { expect to - from == 100 * steps and part.is_ended }
}

// Defects begin and end at five spots. Each survey counts its own steps from one to the next, so
// two surveys may disagree by up to a metre.
type Spot = Int where 0 <= it <= 4
type Gap = Int where 1 <= it <= 3

// The camera is stuck at `stop`, where the crew may end the defects that are open.
data Try { gaps: [Gap; 5], stop: Spot, closes: Bool }

fn marks_of(entry: Manhole, trip: Try, true_defects: [(Int, Int)]) -> List<(Text, Int)> {
  var marks = List<(Text, Int)>()
  for spot in 0..=trip.stop {
    place = place_at(entry, trip.gaps[..=spot].sum(gap => Int(gap)))
    for at, (from, to) in true_defects {
      if spot == from { marks.push(("start d{at}", place)) }
      if spot == to or (from <= spot == trip.stop and trip.closes) {
        marks.push(("end d{at}", place))
      }
    }
  }

  marks
}

test "however often the camera gets stuck, the edges end up in their true order" (
  entry: Manhole,
  spots: List<(Spot, Spot)>,
  stuck: List<Try>,
  gaps: [Gap; 5],
) {
  true_defects = spots.map(((one, other)) => (min(one, other), max(one, other)))
  var lines = List<Text>()
  for trip in stuck {
    lines += survey_of(entry, marks_of(entry, trip, true_defects), 0)
  }

  clear = Try { gaps, stop: 4, closes: false }
  parts = parts_by_name(lines + survey_of(entry, marks_of(entry, clear, true_defects), 1))

  var edges = List<(Int, Int)>()
  for at, (from, to) in true_defects {
    [part] = parts["d{at}"] else panic("d{at} isn't listed exactly once")
    (near, far) = depths_of(part, entry)
    edges.extend([(from, near), (to, far)])
  }

  for (spot, depth) in edges {
    for (other_spot, other_depth) in edges {
      if spot <= other_spot { expect depth <= other_depth }
    }
  }
}
