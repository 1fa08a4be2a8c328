// Checks how surveys are put together against a slow model of the rules in README.md and NOTES.md.
// The model starts from each survey's own placement, and shares no other code with the program.
import ./marks { PlacedMark }
import ./pipe { Manhole }
import ./placing { Placement }
import ./scripts { gathered, long_run }
import ./warning { Warning }

// Distances are from A. `survey` is the one that first placed the near edge.
data Kept {
  defect: Int,
  survey: Int,
  entry: Manhole,
  from: Int,
  to: Int,
  is_ended: Bool,
  is_whole: Bool,
}

data Limit { line: Int, count: Int, depth: Int }

data Model {
  kept: List<Kept> = [],
  reaches: List<(Manhole, Int)> = [],
  checked_depths: List<Int> = [],
  warnings: List<Warning> = [],
}

fn turned(entry: Manhole, distance: Int) -> Int {
  if entry is :a { distance } else { 20_000 - distance }
}

fn is_whole(own: [PlacedMark], reach: Int) -> Bool {
  own.size == 2 and own.all(mark => mark.pin.depth < reach)
}

// The depths of a pass's edges from a manhole, the nearer first.
fn edges_of(pass: Kept, entry: Manhole) -> List<Int> {
  [turned(entry, pass.from), turned(entry, pass.to)].sorted()
}

// The same for one survey's marks of a defect, if they're put at these depths.
fn ends_of(own: [PlacedMark], depths: [Int]) -> List<Int> {
  if own.size == 2 { depths.sorted() } else { [depths[0], max(depths[0], own[0].deepest_after)] }
}

fn limit_at(mark: PlacedMark, depth: Int) -> Limit {
  Limit { line: mark.line, count: mark.pin.count, depth }
}

fn checked_depth_of(survey: Placement) -> Int {
  var depth = 0
  for section in survey.sections {
    length = section.depths.to - section.depths.from
    if not (9 * length <= 10 * section.cable <= 11 * length) { break }
    depth += length
  }

  depth
}

fn Model.is_checked(self, pass: Kept) -> Bool {
  edges_of(pass, pass.entry)[0] <= @checked_depths[pass.survey]
}

fn Model.standing(self, defect: Int, entry: Manhole) -> Kept? {
  @kept.first_where(pass => pass.defect == defect and pass.entry == entry)
}

fn Model.add(edit self, survey: Placement) {
  @warnings.extend(survey.warnings)
  @checked_depths.push(checked_depth_of(survey))
  @reaches.push((survey.entry, survey.reach))
  furthest = @reaches.filter(((entry, _)) => entry == survey.entry).map(((_, reach)) => reach).max()
    else panic("this survey is among them")

  var limits = List<Limit>(), others = List<List<PlacedMark>>()
  var replacing = List<(List<PlacedMark>, Int, Int)>()
  for start in survey.marks.filter(mark => mark.edge is :start) {
    own = survey.marks.filter(mark => mark.defect == start.defect).sorted_by(mark => mark.pin.count)
    wholes = @kept.filter(pass => pass.defect == start.defect and pass.is_whole)
    repeated = wholes.first_where(whole => {
      own.all(mark => whole.from - 1000 <= turned(survey.entry, mark.pin.depth) <= whole.to + 1000)
    })

    if repeated is some(whole) {
      edges = edges_of(whole, survey.entry)
      limits.push(limit_at(own[0], edges[0]))
      if is_whole(own, survey.reach) { limits.push(limit_at(own[1], edges[1])) }
      continue
    }

    too_far = Warning { line: start.line, doubt: :far_from_earlier(start.defect) }
    if not wholes.is_empty() { @warnings.push(too_far) }
    if @standing(start.defect, survey.entry) is some(pass) and not pass.is_whole {
      near = edges_of(pass, survey.entry)[0]
      ends = ends_of(own, own.map(mark => Int(mark.pin.depth)))
      if near - 1000 <= ends[0] <= near + 1000 {
        limits.push(limit_at(own[0], near))
        length = ends[1] - ends[0]
        is_better = (length, own.size == 2) > (pass.to - pass.from, pass.is_ended)
        if is_better or is_whole(own, survey.reach) {
          replacing.push((own, near, furthest.clamp(near, near + length)))
        }

        continue
      }

      @warnings.push_unique(too_far)
    }

    others.push(own)
  }

  // A new far edge gives way to all the edges that can't move, and then to earlier new ones.
  limits.sort_by(limit => limit.line)
  for (own, near, unheld) in replacing.sorted_by(((marks, _, _)) => marks[marks.size - 1].line) {
    var far = unheld
    if own is [_, deeper] {
      far = max(near, limited(deeper, unheld, limits))
      if far != unheld { @warn_of_hold(deeper) }
      limits.push(limit_at(deeper, far))
    }

    @keep(survey, own, [near, far])
  }

  limits.sort_by(limit => limit.line)
  for own in others {
    depths = own.map(mark => limited(mark, mark.pin.depth, limits))
    for at, mark in own {
      if depths[at] != mark.pin.depth { @warn_of_hold(mark) }
    }

    if @standing(own[0].defect, survey.entry) is none { @keep(survey, own, ends_of(own, depths)) }
  }
}

fn Model.warn_of_hold(edit self, mark: PlacedMark) {
  @warnings.push_unique(Warning { line: mark.line, doubt: :held_in_order(mark.defect) })
}

// Each limit narrows the room that the earlier ones left.
fn limited(mark: PlacedMark, depth: Int, limits: [Limit]) -> Int {
  var low = 0, high = 20_000
  for limit in limits {
    edge = limit.depth.clamp(low, high)
    if mark.pin.count >= limit.count { low = edge }
    if mark.pin.count <= limit.count { high = edge }
  }

  depth.clamp(low, high)
}

fn Model.keep(edit self, survey: Placement, own: [PlacedMark], depths: [Int]) {
  (defect, entry) = (own[0].defect, survey.entry)
  ends = depths.map(depth => turned(entry, depth)).sorted()
  first_survey = @standing(defect, entry)?.survey else (@reaches.size - 1)
  @kept.retain(other => other.defect != defect or other.entry != entry)
  @kept.push(Kept {
    defect,
    survey: first_survey,
    entry,
    from: ends[0],
    to: ends[1],
    is_ended: own.size == 2,
    is_whole: is_whole(own, survey.reach),
  })
}

// Returns each one's ends, whether it's ended, and whether it's checked.
fn Model.parts(self, defect: Int) -> List<(Int, Int, Bool, Bool)> {
  passes = @kept.filter(pass => pass.defect == defect).sorted_by(pass => Int(pass.entry))
  if passes is [a, b] and a.from <= b.to and b.from <= a.to {
    from = if b.is_ended { min(a.from, b.from) } else { a.from }
    to = if a.is_ended { max(a.to, b.to) } else { b.to }
    return [(from, to, true, @is_checked(a) and @is_checked(b))]
  }

  passes.map(pass => (pass.from, pass.to, pass.is_ended, @is_checked(pass))).sorted()
}

// Everything happens within 3 m of the middle, so that repeats, ties and conflicts are common.
type Place = Int where 0 <= it <= 12
type Name = a | b | c | d
type Beyond = Int where 0 <= it <= 3

// The first mark of a name is its start. At `none`, the crew says that the camera is at the joint.
data Visit { entry: Manhole, stops: List<(Place, Name?)>, beyond: Beyond }

fn script_of(visits: [Visit]) -> Text {
  var lines: List<Text> = ["joint J 10"]
  for visit in visits {
    lines.push("survey {visit.entry.label}")
    var depth = 0, started = Set<Name>()
    for (place, name) in visit.stops {
      next = 85 + place * 5 / 2
      lines.push("{next - depth}")
      depth = next
      lines.push(match name {
        none => "at J"
        some(defect) => if started.has(defect) {
          "end {defect.name}"
        } else {
          "start {defect.name}"
        }
      })

      if name is some(defect) { started.add(defect) }
    }

    lines.push("{visit.beyond * 10}")
  }

  lines.join("; ")
}

fn expect_as_modelled(visits: [Visit]) {
  inspected = long_run(script_of(visits))
  var model = Model {}
  for placement in placing.place_all(inspected) { model.add(placement) }

  found = gathered(inspected)
  expect found.warnings == model.warnings.sorted_by(warning => warning.line)
  for id, defect in found.defects {
    parts = defect.parts().map(part => {
      (Int(part.stretch.from), Int(part.stretch.to), part.is_ended, part.is_checked)
    })

    expect parts == model.parts(id)
  }
}

test "defects and warnings match the model's" (visits: List<Visit>) { expect_as_modelled(visits) }

// In most drawn runs of the kind above, each defect is soon whole, so few retries meet each other.
test "they match when every defect was left open" (
  entry: Manhole,
  starts: [Place; 4],
  stops: List<(Place, Name?)>,
  beyond: Beyond,
  last: Visit,
) {
  var stuck = Visit { entry, stops: [], beyond: 0 }
  for at, name in Name.all { stuck.stops.push((starts[at], name)) }
  expect_as_modelled([stuck, Visit { entry, stops, beyond }, last])
}
