// Makes one defect out of all the passes that the surveys made along it.
import ./pipe { Distance, Manhole, Stretch }
import ./placing { Mark, Placement, Warning }
import ./run { DefectId }
import ./sighting { Sighting, sightings_in }

// One that isn't ended runs as far as the camera went, and the defect may really stop short of that
// or go on.
pub data Pass { stretch: Stretch, is_ended: Bool }

// The stretches are distances from A.
pub type Defect {
  from_a: Pass? = none,
  from_b: Pass? = none,
  // Those of the two passes that are whole, the earlier first.
  pub readonly wholes: List<Stretch> = [],
}

// The defects are listed by their ids. The warnings include each placement's own.
pub data Findings { defects: List<Defect>, warnings: List<Warning> }

// How far outside a whole pass a repeat's marks may be.
const repeat_margin: Distance = 1000

pub fn gather(placements: [Placement], defect_count: Size, pipe_length: Distance) -> Findings {
  var defects = List.filled(defect_count, Defect {}), warnings = List<Warning>()
  for placement in placements {
    warnings.extend(placement.warnings)
    add_survey(edit defects, placement, pipe_length, edit warnings)
  }

  warnings.sort_by(warning => warning.line)
  Findings { defects, warnings }
}

fn add_survey(
  edit defects: List<Defect>,
  placement: Placement,
  pipe_length: Distance,
  edit warnings: List<Warning>,
) {
  // Passing a whole defect again within a metre changes nothing about it.
  claim defects.size == (old defects).size
  claim every id, defect in old defects {
    every whole in defect.wholes {
      is_repeat = every mark in placement.marks {
        if mark.defect == id { is_near(mark, placement.entry, pipe_length, whole) }
      }

      if is_repeat { defects[id] == defect }
    }
  }

  entry = placement.entry

  // Whether a pass is a repeat, or whole, depends only on where its own survey placed it.
  sightings = sightings_in(placement.marks)
  repeated = find_repeats(defects, sightings, entry, pipe_length, edit warnings)

  limits = placement.marks.filter_map(mark => {
    whole = try repeated.get(mark.defect)
    edges = entry.convert_ends(pipe_length, whole.from, whole.to)
    sightings[mark.defect].limit_at(mark, edges, placement.reach)
  })

  var others = placement.marks.filter(mark => not repeated.has(mark.defect))
  placing.hold_to_limits(edit others, limits, edit warnings)
  for id, held in sightings_in(others) {
    invariant every other, defect in old defects {
      if repeated.has(other) or not sightings.has(other) { defects[other] == defect }
    }

    is_whole = sightings[id].is_whole(placement.reach)
    defects[id].record(entry, pass_of(held, entry, pipe_length), is_whole)
  }
}

// Returns the whole pass that each repeat is of, and warns of sightings that are too far from one.
fn find_repeats(
  defects: [Defect],
  sightings: Map<DefectId, Sighting>,
  entry: Manhole,
  pipe_length: Distance,
  edit warnings: List<Warning>,
) -> Map<DefectId, Stretch> {
  claim every id, defect in defects {
    every whole in defect.wholes {
      if sightings.get(id) is some(seen)
          and is_near(seen.start, entry, pipe_length, whole)
          and is_near(seen.end else seen.start, entry, pipe_length, whole) {
        result.has(id)
      }
    }
  }

  var repeated = Map<DefectId, Stretch>()
  for id, seen in sightings {
    if defects[id].repeated_by(seen, entry, pipe_length) is some(whole) {
      repeated[id] = whole
    } else if not defects[id].wholes.is_empty() {
      warnings.push(Warning { line: seen.start.line, doubt: :far_from_earlier(id) })
    }
  }

  repeated
}

spec fn is_near(mark: Mark, entry: Manhole, pipe_length: Int, whole: Stretch) -> Bool {
  distance = if entry is :a { mark.pin.depth } else { pipe_length - mark.pin.depth }
  whole.from - 1000 <= distance <= whole.to + 1000
}

// Returns the whole pass that the sighting repeats, if there is one.
fn Defect.repeated_by(self, seen: Sighting, entry: Manhole, pipe_length: Distance) -> Stretch? {
  last = seen.end else seen.start
  marked = entry.convert_ends(pipe_length, seen.start.pin.depth, last.pin.depth)
  @wholes.first_where(whole => {
    whole.from - repeat_margin <= marked.from and marked.to <= whole.to + repeat_margin
  })
}

fn pass_of(seen: Sighting, entry: Manhole, pipe_length: Distance) -> Pass {
  end = if seen.end is some(mark) { mark.pin.depth } else { seen.start.deepest_after }
  stretch = entry.convert_ends(pipe_length, seen.start.pin.depth, end)
  Pass { stretch, is_ended: seen.end is not none }
}

fn Defect.record(edit self, entry: Manhole, pass: Pass, is_whole: Bool) {
  // Once a pass from a manhole has ended, no later one from there changes the defect.
  claim if entry is :a and old @from_a is some(first) and first.is_ended { self == old self }
  claim if entry is :b and old @from_b is some(first) and first.is_ended { self == old self }

  edit kept = if entry is :a { @from_a } else { @from_b }
  if kept is some(first) and first.is_ended { return }
  kept = if kept is some(earlier) { after_unended(entry, earlier, pass) } else { pass }
  if is_whole { @wholes.push(pass.stretch) }
}

fn after_unended(entry: Manhole, earlier: Pass, later: Pass) -> Pass {
  if later.is_ended { return later }

  // Neither saw the end, so the first start stands, with whichever went further.
  var pass = earlier
  match entry {
    :a => pass.stretch.to = max(earlier.stretch.to, later.stretch.to)
    :b => pass.stretch.from = min(earlier.stretch.from, later.stretch.from)
  }

  pass
}

// Returns where the defect is, in order along the pipe.
pub fn Defect.parts(self) -> List<Pass> {
  match (@from_a, @from_b) {
    (some(from_a), some(from_b)) => join(from_a, from_b)
    (some(only), none) | (none, some(only)) => [only]
    (none, none) => []
  }
}

// Passes that meet make one part. Otherwise they stay apart, since nobody saw the defect between
// them.
fn join(from_a: Pass, from_b: Pass) -> List<Pass> {
  // No millimetre is counted twice, made up, or dropped from a pass that was ended.
  claim result.size == 1 or (result.size == 2 and result[0].stretch.to < result[1].stretch.from)
  claim every distance: Int {
    if is_in_parts(result, distance) {
      from_a.stretch.covers(distance) or from_b.stretch.covers(distance)
    }
  }

  claim every distance: Int {
    every pass in [from_a, from_b] {
      if pass.is_ended and pass.stretch.covers(distance) { is_in_parts(result, distance) }
    }
  }

  (a, b) = (from_a.stretch, from_b.stretch)
  if a.to < b.from { return [from_a, from_b] }
  if b.to < a.from { return [from_b, from_a] }

  // Where one camera saw the defect start is where it ends for the other.
  from = if from_b.is_ended { min(a.from, b.from) } else { a.from }
  to = if from_a.is_ended { max(a.to, b.to) } else { b.to }
  [Pass { stretch: Stretch { from, to }, is_ended: true }]
}

spec fn is_in_parts(parts: [Pass], distance: Int) -> Bool {
  any part in parts { part.stretch.covers(distance) }
}
