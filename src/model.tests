// Checks how surveys are put together against a slow model of the rules in README.md. The model
// starts from each survey's own placement, and shares no other code with the program.
import ./defects
import ./pipe { Manhole }
import ./placing { Mark, Placement, Warning }
import ./scripts { long_run }

// Distances are from A.
data Kept { defect: Int, entry: Manhole, from: Int, to: Int, is_ended: Bool, is_whole: Bool }
data Limit { line: Int, count: Int, depth: Int }
data Model { kept: List<Kept> = [], warnings: List<Warning> = [] }

fn turned(entry: Manhole, distance: Int) -> Int {
  if entry is :a { distance } else { 20_000 - distance }
}

fn is_whole(own: [Mark], reach: Int) -> Bool {
  own.size == 2 and own.all(mark => mark.pin.depth < reach)
}

fn Model.add(edit self, survey: Placement) {
  @warnings.extend(survey.warnings)
  var limits = List<Limit>(), others = List<List<Mark>>()
  for start in survey.marks.filter(mark => mark.edge is :start) {
    own = survey.marks.filter(mark => mark.defect == start.defect)
    standing = @kept.filter(pass => pass.defect == start.defect and pass.is_whole)
    repeated = standing.first_where(whole => {
      own.all(mark => whole.from - 1000 <= turned(survey.entry, mark.pin.depth) <= whole.to + 1000)
    })

    if repeated is some(whole) {
      edges = [turned(survey.entry, whole.from), turned(survey.entry, whole.to)].sorted()
      for at, mark in own.sorted_by(mark => mark.pin.count) {
        if at == 0 or is_whole(own, survey.reach) {
          limits.push(Limit { line: mark.line, count: mark.pin.count, depth: edges[at] })
        }
      }
    } else {
      others.push(own)
      if not standing.is_empty() {
        @warnings.push(Warning { line: start.line, doubt: :far_from_earlier(start.defect) })
      }
    }
  }

  limits.sort_by(limit => limit.line)
  for own in others {
    var depths = List<Int>()
    for mark in own {
      depth = limited(mark, limits)
      warning = Warning { line: mark.line, doubt: :held_in_order(mark.defect) }
      if depth != mark.pin.depth { @warnings.push_unique(warning) }
      depths.push(depth)
    }

    if own.size == 1 { depths.push(max(depths[0], own[0].deepest_after)) }
    ends = depths.map(depth => turned(survey.entry, depth)).sorted()
    @keep(Kept {
      defect: own[0].defect,
      entry: survey.entry,
      from: ends[0],
      to: ends[1],
      is_ended: own.size == 2,
      is_whole: is_whole(own, survey.reach),
    })
  }
}

// Each limit narrows the room that the earlier ones left.
fn limited(mark: Mark, limits: [Limit]) -> Int {
  var low = 0, high = 20_000
  for limit in limits {
    edge = limit.depth.clamp(low, high)
    if mark.pin.count >= limit.count { low = edge }
    if mark.pin.count <= limit.count { high = edge }
  }

  Int(mark.pin.depth).clamp(low, high)
}

fn Model.keep(edit self, pass: Kept) {
  if @kept.find_where(other => other.defect == pass.defect and other.entry == pass.entry)
      is some(at) {
    if @kept[at].is_ended { return }
    if not pass.is_ended {
      if pass.entry is :a { @kept[at].to = max(@kept[at].to, pass.to) }
      if pass.entry is :b { @kept[at].from = min(@kept[at].from, pass.from) }
      return
    }

    _ = @kept.remove(at)
  }

  @kept.push(pass)
}

fn Model.parts(self, defect: Int) -> List<(Int, Int, Bool)> {
  passes = @kept.filter(pass => pass.defect == defect).sorted_by(pass => Int(pass.entry))
  if passes is [a, b] and a.from <= b.to and b.from <= a.to {
    from = if b.is_ended { min(a.from, b.from) } else { a.from }
    to = if a.is_ended { max(a.to, b.to) } else { b.to }
    return [(from, to, true)]
  }

  passes.map(pass => (pass.from, pass.to, pass.is_ended)).sorted()
}

// Everything happens within 3 m of the middle, so that repeats, ties and conflicts are common.
type Place = Int where 0 <= it <= 12
type Name = a | b | c | d
type Beyond = Int where 0 <= it <= 3

// The first mark of a name is its start. At `none`, the crew says that the camera is at the joint.
data Visit { entry: Manhole, stops: List<(Place, Name?)>, beyond: Beyond }

fn script_of(visits: [Visit]) -> Text {
  var lines: List<Text> = ["joint J 10"]
  for visit in visits {
    lines.push("survey {visit.entry.label}")
    var depth = 0, started = Set<Name>()
    for (place, name) in visit.stops {
      next = 85 + place * 5 / 2
      lines.push("{next - depth}")
      depth = next
      lines.push(match name {
        none => "at J"
        some(defect) => if started.has(defect) {
          "end {defect.name}"
        } else {
          "start {defect.name}"
        }
      })

      if name is some(defect) { started.add(defect) }
    }

    lines.push("{visit.beyond * 10}")
  }

  lines.join("; ")
}

test "defects and warnings match the model's" (visits: List<Visit>) {
  inspected = long_run(script_of(visits))
  placements = inspected.surveys.map(survey => placing.place(survey, 20_000, inspected.wheel))
  var model = Model {}
  for placement in placements { model.add(placement) }

  found = defects.gather(placements, inspected.defect_names.size, 20_000)
  expect found.warnings == model.warnings.sorted_by(warning => warning.line)
  for id, defect in found.defects {
    expect defect.parts().map(part => (Int(part.stretch.from), Int(part.stretch.to), part.is_ended))
      == model.parts(id)
  }
}
