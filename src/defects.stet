// Makes one defect out of all the passes that the surveys made along it.
import ./pipe { Distance, Manhole, Stretch }
import ./placing { Placement }
import ./run { DefectId }

// One that isn't ended runs as far as the camera went, and the defect may really stop short of that
// or go on.
pub data Pass { stretch: Stretch, is_ended: Bool }

// The stretches are distances from A.
pub type Defect { from_a: Pass? = none, from_b: Pass? = none }

// Returns the defects by their ids.
pub fn gather(placements: [Placement], defect_count: Size, pipe_length: Distance) -> List<Defect> {
  var defects = List.filled(defect_count, Defect {})
  for placement in placements {
    for id, pass in passes_in(placement, pipe_length) { defects[id].record(placement.entry, pass) }
  }

  defects
}

fn passes_in(placement: Placement, pipe_length: Distance) -> Map<DefectId, Pass> {
  var starts = Map<DefectId, Distance>(), passes = Map<DefectId, Pass>()
  for mark in placement.marks {
    is_ended = mark.edge is :end
    if not is_ended { starts[mark.defect] = mark.pin.depth }
    start = starts.get(mark.defect) else panic("a defect's first mark is its start")
    end = if is_ended { mark.pin.depth } else { mark.deepest_after }

    one = placement.entry.convert(pipe_length, start)
    other = placement.entry.convert(pipe_length, end)
    stretch = Stretch { from: min(one, other), to: max(one, other) }
    passes[mark.defect] = Pass { stretch, is_ended }
  }

  passes
}

fn Defect.record(edit self, entry: Manhole, pass: Pass) {
  // Once a pass from a manhole has ended, no later one from there changes the defect.
  claim if entry is :a and old @from_a is some(first) and first.is_ended { self == old self }
  claim if entry is :b and old @from_b is some(first) and first.is_ended { self == old self }

  edit kept = if entry is :a { @from_a } else { @from_b }
  kept = if kept is some(earlier) { after_repeat(entry, earlier, pass) } else { pass }
}

fn after_repeat(entry: Manhole, earlier: Pass, later: Pass) -> Pass {
  if earlier.is_ended { return earlier }
  if later.is_ended { return later }

  // Neither saw the end, so the first start stands, with whichever went further.
  var pass = earlier
  match entry {
    :a => pass.stretch.to = max(earlier.stretch.to, later.stretch.to)
    :b => pass.stretch.from = min(earlier.stretch.from, later.stretch.from)
  }

  pass
}

// Returns where the defect is, in order along the pipe.
pub fn Defect.parts(self) -> List<Pass> {
  match (@from_a, @from_b) {
    (some(from_a), some(from_b)) => join(from_a, from_b)
    (some(only), none) | (none, some(only)) => [only]
    (none, none) => []
  }
}

// Passes that meet make one part. Otherwise they stay apart, since nobody saw the defect between
// them.
fn join(from_a: Pass, from_b: Pass) -> List<Pass> {
  // No millimetre is counted twice, made up, or dropped from a pass that was ended.
  claim result.size == 1 or (result.size == 2 and result[0].stretch.to < result[1].stretch.from)
  claim every distance: Int {
    if is_in_parts(result, distance) {
      from_a.stretch.covers(distance) or from_b.stretch.covers(distance)
    }
  }

  claim every distance: Int {
    every pass in [from_a, from_b] {
      if pass.is_ended and pass.stretch.covers(distance) { is_in_parts(result, distance) }
    }
  }

  (a, b) = (from_a.stretch, from_b.stretch)
  if a.to < b.from { return [from_a, from_b] }
  if b.to < a.from { return [from_b, from_a] }

  // Where one camera saw the defect start is where it ends for the other.
  from = if from_b.is_ended { min(a.from, b.from) } else { a.from }
  to = if from_a.is_ended { max(a.to, b.to) } else { b.to }
  [Pass { stretch: Stretch { from, to }, is_ended: true }]
}

spec fn is_in_parts(parts: [Pass], distance: Int) -> Bool {
  any part in parts { part.stretch.covers(distance) }
}
