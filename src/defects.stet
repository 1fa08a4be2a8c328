// Makes one defect out of all the passes that the surveys made along it.
part defect_rules

import ./order { Pin }
import ./pipe { Distance, Manhole, Stretch }
import ./placing { Mark, Placement, Warning }
import ./run { DefectId }
import ./sighting { Sighting, sighting_of, sightings_in }

// One that isn't ended runs as far as the camera went, and the defect may really stop short of that
// or go on.
pub data Pass { stretch: Stretch, is_ended: Bool }

// The stretches are distances from A.
pub type Defect {
  from_a: Pass? = none,
  from_b: Pass? = none,
  // Those of the two passes that are whole, the earlier first.
  pub readonly wholes: List<Stretch> = [],
}

// The defects are listed by their ids. The warnings include each placement's own.
pub data Findings { defects: List<Defect>, warnings: List<Warning> }

// How far outside a whole pass a repeat's marks may be.
const repeat_margin: Distance = 1000

pub fn gather(placements: [Placement], defect_count: Size, pipe_length: Distance) -> Findings {
  proved require every placement in placements { placement.reach <= pipe_length }
  claim result.defects.size == defect_count
  claim every defect in result.defects { defect.is_inside(pipe_length) }

  // The defects that a survey settled end up in the order that it saw them, whatever comes later.
  claim every survey, placement in placements {
    every a in placement.marks {
      every b in placement.marks {
        if is_settled_by(placements, survey, a.defect)
            and is_settled_by(placements, survey, b.defect) {
          are_shown_in_order(result.defects, placement, a, b, pipe_length)
        }
      }
    }
  }

  var defects = List.filled(defect_count, Defect {}), warnings = List<Warning>()
  for done, placement in placements {
    invariant defects.size == defect_count
    invariant every defect in defects { defect.is_inside(pipe_length) }
    invariant every id, defect in defects {
      defect == Defect {} or any survey in 0..done { has_marked(placements[survey], id) }
    }

    invariant every survey in 0..done {
      every mark in placements[survey].marks {
        if has_ended(placements[survey], mark.defect)
            and is_settled_by(placements, survey, mark.defect) {
          defects.get(mark.defect) is some(defect)
            and defect.pass_from(placements[survey].entry) is some(pass)
            and pass.is_ended
        }
      }
    }

    invariant every survey in 0..done {
      every a in placements[survey].marks {
        every b in placements[survey].marks {
          if is_settled_by(placements, survey, a.defect)
              and is_settled_by(placements, survey, b.defect) {
            are_shown_in_order(defects, placements[survey], a, b, pipe_length)
          }
        }
      }
    }

    warnings.extend(placement.warnings)
    add_survey(edit defects, placement, pipe_length, edit warnings)
  }

  warnings.sort_by(warning => warning.line)
  Findings { defects, warnings }
}

fn add_survey(
  edit defects: List<Defect>,
  placement: Placement,
  pipe_length: Distance,
  edit warnings: List<Warning>,
) {
  // Passing a whole defect again within a metre changes nothing about it.
  claim defects.size == (old defects).size
  claim every id, defect in old defects {
    every whole in defect.wholes {
      is_repeat = every mark in placement.marks {
        if mark.defect == id { is_near(mark, placement.entry, pipe_length, whole) }
      }

      if is_repeat { defects[id] == defect }
    }
  }

  // Each defect takes this survey's pass, held to the limits, unless that's a repeat.
  claim every id, defect in old defects {
    if sighting_of(placement.marks, id) is some(seen)
        and whole_near(defect, seen, placement.entry, pipe_length) is none {
      limits = limits_for(old defects, placement, pipe_length)
      has_taken(defects[id], defect, seen, placement, limits, pipe_length)
    } else {
      defects[id] == defect
    }
  }

  claim if placement.reach <= pipe_length
      and every defect in old defects { defect.is_inside(pipe_length) } {
    every defect in defects { defect.is_inside(pipe_length) }
  }

  // No later survey changes a pass that has ended.
  claim every id, defect in old defects {
    every manhole: Manhole {
      if defect.pass_from(manhole) is some(pass) and pass.is_ended {
        defects[id].pass_from(manhole) == pass
      }
    }
  }

  claim every mark in placement.marks {
    mark.defect < defects.size and sighting_of(placement.marks, mark.defect) is not none
  }

  // Each edge of a pass that stands is on its side of the repeated defects, and of the others.
  claim every mark in placement.marks {
    if will_stand(old defects, placement, mark.defect, pipe_length) {
      limits = limits_for(old defects, placement, pipe_length)
      depth = order.held_depth(mark.pin, limits)
      shown_depth(defects, placement, mark, pipe_length) == depth
        and order.respects(Pin { ..mark.pin, depth }, limits)
    }
  }

  claim every a in placement.marks {
    every b in placement.marks {
      if will_stand(old defects, placement, a.defect, pipe_length)
          and will_stand(old defects, placement, b.defect, pipe_length) {
        are_shown_in_order(defects, placement, a, b, pipe_length)
      }
    }
  }

  entry = placement.entry

  // Whether a pass is a repeat, or whole, depends only on where its own survey placed it.
  sightings = sightings_in(placement.marks)
  repeated = find_repeats(defects, sightings, entry, pipe_length, edit warnings)
  limits = find_limits(placement, sightings, repeated, pipe_length)
  prove every mark in placement.marks {
    limit_of(mark, sightings[mark.defect], repeated.get(mark.defect), placement, pipe_length)
      == limit_for(mark, defects, placement, pipe_length)
  }

  prove limits == limits_for(defects, placement, pipe_length)

  others = hold_others(placement, repeated, limits, edit warnings)
  for id, held in others {
    invariant defects.size == (old defects).size
    invariant every other, defect in old defects {
      if sightings.get(other) is some(seen) and not repeated.has(other) and not _rest.has(other) {
        has_taken(defects[other], defect, seen, placement, limits, pipe_length)
      } else {
        defects[other] == defect
      }
    }

    is_whole = sightings[id].is_whole(placement.reach)
    defects[id].record(entry, pass_of(held, entry, pipe_length), is_whole)
  }

  prove if placement.reach <= pipe_length
      and every defect in old defects { defect.is_inside(pipe_length) } {
    every id in 0..defects.size { defects[id].is_inside(pipe_length) }
  } by {
    limits_are_inside(old defects, placement, pipe_length)
    prove every id in 0..defects.size { defects[id].is_inside(pipe_length) } by {
      if sightings.get(id) is some(seen) and not repeated.has(id) {
        taking_stays_inside(defects[id], (old defects)[id], seen, placement, limits, pipe_length)
      }
    }
  }
}

// Returns a limit for each of the repeats' marks that sets one, in the order they were made.
fn find_limits(
  placement: Placement,
  sightings: Map<DefectId, Sighting>,
  repeated: Map<DefectId, Stretch>,
  pipe_length: Distance,
) -> List<Pin> {
  claim result == placement.marks.filter_map(mark => {
    limit_of(
      mark,
      try sightings.get(mark.defect),
      repeated.get(mark.defect),
      placement,
      pipe_length,
    )
  })

  placement.marks.filter_map(mark => {
    whole = try repeated.get(mark.defect)
    edges = placement.entry.convert_ends(pipe_length, whole.from, whole.to)
    sightings[mark.defect].limit_at(mark, edges, placement.reach)
  })
}

// Returns the sightings that aren't repeats, with their marks held to the limits.
fn hold_others(
  placement: Placement,
  repeated: Map<DefectId, Stretch>,
  limits: [Pin],
  edit warnings: List<Warning>,
) -> Map<DefectId, Sighting> {
  claim every id: DefectId {
    if sighting_of(placement.marks, id) is some(seen) and not repeated.has(id) {
      result.get(id) is some(held)
        and held.start == placing.held(seen.start, limits)
        and if seen.end is some(end) {
          held.end == placing.held(end, limits)
        } else {
          held.end is none
        }
    } else {
      not result.has(id)
    }
  }

  var others = placement.marks.filter(mark => not repeated.has(mark.defect))
  placing.hold_to_limits(edit others, limits, edit warnings)
  sightings_in(others)
}

// Returns the whole pass that each repeat is of, and warns of sightings that are too far from one.
fn find_repeats(
  defects: [Defect],
  sightings: Map<DefectId, Sighting>,
  entry: Manhole,
  pipe_length: Distance,
  edit warnings: List<Warning>,
) -> Map<DefectId, Stretch> {
  claim every id, seen in sightings {
    id < defects.size and result.get(id) == whole_near(defects[id], seen, entry, pipe_length)
  }

  claim every id, _ in result { sightings.has(id) }

  var repeated = Map<DefectId, Stretch>()
  for id, seen in sightings {
    invariant every other, _ in repeated { sightings.has(other) and not _rest.has(other) }
    invariant every other, done in sightings {
      _rest.has(other)
        or (other < defects.size
          and repeated.get(other) == whole_near(defects[other], done, entry, pipe_length))
    }

    if defects[id].repeated_by(seen, entry, pipe_length) is some(whole) {
      repeated[id] = whole
    } else if not defects[id].wholes.is_empty() {
      warnings.push(Warning { line: seen.start.line, doubt: :far_from_earlier(id) })
    }
  }

  repeated
}

// Returns the whole pass that the sighting repeats, if there is one.
fn Defect.repeated_by(self, seen: Sighting, entry: Manhole, pipe_length: Distance) -> Stretch? {
  claim result == whole_near(self, seen, entry, pipe_length)

  last = seen.end else seen.start
  marked = entry.convert_ends(pipe_length, seen.start.pin.depth, last.pin.depth)
  @wholes.first_where(whole => {
    whole.from - repeat_margin <= marked.from and marked.to <= whole.to + repeat_margin
  })
}

fn pass_of(seen: Sighting, entry: Manhole, pipe_length: Distance) -> Pass {
  end = if seen.end is some(mark) { mark.pin.depth } else { seen.start.deepest_after }
  stretch = entry.convert_ends(pipe_length, seen.start.pin.depth, end)
  Pass { stretch, is_ended: seen.end is not none }
}

fn Defect.record(edit self, entry: Manhole, pass: Pass, is_whole: Bool) {
  // Once a pass from a manhole has ended, no later one from there changes the defect.
  claim if entry is :a and old @from_a is some(first) and first.is_ended { self == old self }
  claim if entry is :b and old @from_b is some(first) and first.is_ended { self == old self }

  edit kept = if entry is :a { @from_a } else { @from_b }
  if kept is some(first) and first.is_ended { return }
  kept = if kept is some(earlier) { after_unended(entry, earlier, pass) } else { pass }
  if is_whole { @wholes.push(pass.stretch) }
}

fn after_unended(entry: Manhole, earlier: Pass, later: Pass) -> Pass {
  if later.is_ended { return later }

  // Neither saw the end, so the first start stands, with whichever went further.
  var pass = earlier
  match entry {
    :a => pass.stretch.to = max(earlier.stretch.to, later.stretch.to)
    :b => pass.stretch.from = min(earlier.stretch.from, later.stretch.from)
  }

  pass
}

// Returns where the defect is, in order along the pipe.
pub fn Defect.parts(self) -> List<Pass> {
  // A pass is listed just as it stands, unless it meets one from the other manhole.
  claim every entry: Manhole {
    if @pass_from(entry) is some(pass) and not @has_passes_that_meet() { result.has(pass) }
  }

  claim every pipe_length: Distance {
    if @is_inside(pipe_length) {
      every part in result { part.stretch.to <= pipe_length }
    }
  }

  claim if @has_passes_that_meet() {
    result.size == 1
  } else {
    result.size == [@from_a, @from_b].count(pass => pass is not none)
  }

  match (@from_a, @from_b) {
    (some(from_a), some(from_b)) => join(from_a, from_b)
    (some(only), none) | (none, some(only)) => [only]
    (none, none) => []
  }
}

// Passes that meet make one part. Otherwise they stay apart, since nobody saw the defect between
// them.
fn join(from_a: Pass, from_b: Pass) -> List<Pass> {
  // No millimetre is counted twice, made up, or dropped from a pass that was ended.
  claim result.size == 1 or (result.size == 2 and result[0].stretch.to < result[1].stretch.from)
  claim every distance: Int {
    if is_in_parts(result, distance) {
      from_a.stretch.covers(distance) or from_b.stretch.covers(distance)
    }
  }

  claim every distance: Int {
    every pass in [from_a, from_b] {
      if pass.is_ended and pass.stretch.covers(distance) { is_in_parts(result, distance) }
    }
  }

  // Where either camera saw the defect start is never dropped, whether or not it saw an end.
  claim every start in [from_a.stretch.from, from_b.stretch.to] {
    any part in result { part.stretch.from <= start <= part.stretch.to }
  }

  (a, b) = (from_a.stretch, from_b.stretch)
  if a.to < b.from { return [from_a, from_b] }
  if b.to < a.from { return [from_b, from_a] }

  // Where one camera saw the defect start is where it ends for the other.
  from = if from_b.is_ended { min(a.from, b.from) } else { a.from }
  to = if from_a.is_ended { max(a.to, b.to) } else { b.to }
  [Pass { stretch: Stretch { from, to }, is_ended: true }]
}

spec fn is_in_parts(parts: [Pass], distance: Int) -> Bool {
  any part in parts { part.stretch.covers(distance) }
}
