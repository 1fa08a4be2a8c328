// Makes one defect out of all the passes that the surveys made along it.
part defect_proofs, defect_rules

import ./holding
import ./marks { PlacedMark, same_defect_margin }
import ./order { Pin }
import ./pipe { Distance, Manhole, Stretch }
import ./placing { Placement }
import ./revisits { FarEdges, Kind, Revisit }
import ./run { DefectId }
import ./sections
import ./sighting { Sighting, sighting_of, sightings_in }
import ./warning { Warning }

// One that isn't ended runs as far as the camera went, and the defect may really stop short of that
// or go on. Only one that's whole is final. It's checked if the survey that first placed its near
// edge was checked that deep.
pub data Pass { stretch: Stretch, is_ended: Bool, is_whole: Bool = false, is_checked: Bool }

// The stretches are distances from A.
pub type Defect {
  from_a: Pass? = none,
  from_b: Pass? = none,
  // Those of the two passes that are whole, the earlier first.
  pub readonly wholes: List<Stretch> = [],
}

// The defects are listed by their ids. The warnings include each placement's own.
pub data Findings { defects: List<Defect>, warnings: List<Warning> }

pub fn gather(placements: [Placement], defect_count: Size, pipe_length: Distance) -> Findings {
  proved require every placement in placements { placement.reach <= pipe_length }
  claim result.defects.size == defect_count
  claim every defect in result.defects { defect.is_inside(pipe_length) }

  // The marks that a survey settled end up in the order that it saw them, whatever comes later.
  claim every survey, placement in placements {
    every a in placement.marks {
      every b in placement.marks {
        if is_settled_by(placements, survey, a) and is_settled_by(placements, survey, b) {
          are_shown_in_order(result.defects, placement, a, b, pipe_length)
        }
      }
    }
  }

  var defects = List.filled(defect_count, Defect {}), warnings = List<Warning>()
  var furthest_a: Distance = 0, furthest_b: Distance = 0
  for done, placement in placements {
    invariant defects.size == defect_count
    invariant furthest_a <= pipe_length and furthest_b <= pipe_length
    invariant every defect in defects { defect.is_inside(pipe_length) }
    invariant every id, defect in defects {
      defect == Defect {} or any survey in 0..done { has_marked(placements[survey], id) }
    }

    invariant every survey in 0..done {
      every mark in placements[survey].marks {
        if has_seen_whole(placements[survey], mark.defect)
            and is_settled_by(placements, survey, mark) {
          defects.get(mark.defect) is some(defect)
            and defect.pass_from(placements[survey].entry) is some(pass)
            and pass.is_whole
        }
      }
    }

    invariant every survey in 0..done {
      every a in placements[survey].marks {
        every b in placements[survey].marks {
          if is_settled_by(placements, survey, a) and is_settled_by(placements, survey, b) {
            are_shown_in_order(defects, placements[survey], a, b, pipe_length)
          }
        }
      }
    }

    warnings.extend(placement.warnings)
    edit furthest = if placement.entry is :a { furthest_a } else { furthest_b }
    furthest = max(furthest, placement.reach)
    add_survey(edit defects, placement, furthest, pipe_length, edit warnings)
  }

  warnings.sort_by(warning => warning.line)
  Findings { defects, warnings }
}

// `furthest` is the furthest reach so far from this survey's manhole, including its own.
fn add_survey(
  edit defects: List<Defect>,
  placement: Placement,
  furthest: Distance,
  pipe_length: Distance,
  edit warnings: List<Warning>,
) {
  // Passing a whole defect again within a metre changes nothing about it.
  claim defects.size == (old defects).size
  claim every id, defect in old defects {
    every whole in defect.wholes {
      is_repeat = every mark in placement.marks {
        if mark.defect == id { is_near(mark, placement.entry, pipe_length, whole) }
      }

      if is_repeat { defects[id] == defect }
    }
  }

  // A defect takes its first pass from a manhole, and a retry that replaces, and nothing else.
  claim every id, defect in old defects {
    if sighting_of(placement.marks, id) is some(seen)
        and (is_first_pass(old defects, placement, id, pipe_length)
          or replaces(defect, seen, placement, pipe_length)) {
      has_taken(defects[id], defect, seen, placement)
    } else {
      defects[id] == defect
    }
  }

  // A first pass is where its marks are, once they're held to the limits.
  claim every id, defect in defects {
    if sighting_of(placement.marks, id) is some(seen)
        and is_first_pass(old defects, placement, id, pipe_length) {
      limits = limits_for(old defects, defects, placement, pipe_length)
      is_at_held_marks(defect, seen, placement.entry, limits, pipe_length)
    }
  }

  // A retry that replaces has the length that it measured, as far as the cameras reached. If it was
  // ended, its far edge is then held, but only as the order needs.
  claim every id, defect in old defects {
    if sighting_of(placement.marks, id) is some(seen)
        and seen.end is none
        and new_far_for(defect, seen, placement, furthest, pipe_length) is some(far) {
      defects[id].pass_from(placement.entry) is some(pass)
        and pass.stretch.far_edge(placement.entry, pipe_length) == far
    }
  }

  claim every mark in placement.marks {
    if is_new_far_edge(mark, old defects, placement, pipe_length) {
      limit_for(mark, old defects, defects, placement, pipe_length) is some(far)
        and defects[mark.defect].pass_from(placement.entry) is some(pass)
        and revisits.is_held_as_needed(
          far,
          pass.stretch.near_edge(placement.entry, pipe_length),
          unheld_edges_for(old defects, placement, furthest, pipe_length),
          fixed_limits_for(old defects, placement, pipe_length),
        )
    }
  }

  claim if placement.reach <= pipe_length
      and furthest <= pipe_length
      and every defect in old defects { defect.is_inside(pipe_length) } {
    every defect in defects { defect.is_inside(pipe_length) }
  }

  // No later survey moves a pass's near edge, or changes a pass that's whole.
  claim every id, defect in old defects {
    every manhole: Manhole {
      if defect.pass_from(manhole) is some(pass) {
        defects[id].pass_from(manhole) is some(later)
          and later.stretch.near_edge(manhole, pipe_length)
            == pass.stretch.near_edge(manhole, pipe_length)
          and if pass.is_whole { later == pass }
      }
    }
  }

  // The survey that first places a pass decides whether it's checked, and no later one changes
  // that.
  claim every id, defect in old defects { has_trust(defects[id], defect, placement, pipe_length) }

  // Going in again makes a pass no longer than it was, or than this survey measured it, unless
  // another defect's edge, which was marked with no more cable out, would then be beyond its end.
  claim every mark in placement.marks {
    if (old defects).get(mark.defect) is some(defect)
        and defect.pass_from(placement.entry) is some(earlier)
        and defects[mark.defect].pass_from(placement.entry) is some(pass)
        and sighting_of(placement.marks, mark.defect) is some(seen)
        and pass.stretch.length() > max(earlier.stretch.length(), measured_length(seen)) {
      fixed = fixed_limits_for(old defects, placement, pipe_length)
      others = unheld_edges_for(old defects, placement, furthest, pipe_length)
      seen.end is not none
        and if not is_shallower(mark, seen) {
          pin_at(mark, pass.stretch.far_edge(placement.entry, pipe_length)) is some(far)
            and (order.is_pushed_by(far, fixed) or order.is_pushed_by(far, others))
        }
    }
  }

  claim every mark in placement.marks {
    mark.defect < defects.size and sighting_of(placement.marks, mark.defect) is not none
  }

  // Each edge of a first pass is on its side of the repeats and retries, and of the others.
  claim every mark in placement.marks {
    if is_first_pass(old defects, placement, mark.defect, pipe_length) {
      limits = limits_for(old defects, defects, placement, pipe_length)
      depth = order.held_depth(mark.pin, limits)
      shown_depth(defects, placement, mark, pipe_length) == depth
        and order.respects(Pin { ..mark.pin, depth }, limits)
    }
  }

  claim every a in placement.marks {
    every b in placement.marks {
      if is_first_pass(old defects, placement, a.defect, pipe_length)
          and is_first_pass(old defects, placement, b.defect, pipe_length) {
        are_shown_in_order(defects, placement, a, b, pipe_length)
      }
    }
  }

  // Unless this survey saw edges that already stood in another order, all that it marked is shown
  // in the order that it saw.
  claim if order.is_in_order(fixed_limits_for(old defects, placement, pipe_length)) {
    every a in placement.marks {
      every b in placement.marks {
        if a.pin.count <= b.pin.count
            and edge_for(a, old defects, defects, placement, pipe_length) is some(a_depth)
            and edge_for(b, old defects, defects, placement, pipe_length) is some(b_depth) {
          a_depth <= b_depth
        }
      }
    }
  }

  // Whether a pass is a repeat, a retry or whole depends only on where its own survey placed it.
  sightings = sightings_in(placement.marks)
  revisited = find_revisits(defects, sightings, placement, furthest, pipe_length, edit warnings)
  far_edges = revisits.hold_far_edges(revisited, placement.marks, edit warnings)
  take_passes(edit defects, placement, sightings, revisited, far_edges, pipe_length, edit warnings)

  proof limits_are_as_ruled(revisited, old defects, placement, furthest, pipe_length)
  proof passes_are_as_ruled(
    revisited,
    far_edges,
    old defects,
    defects,
    placement,
    furthest,
    pipe_length,
  )
  proof edges_are_in_order(old defects, defects, placement, pipe_length)
  prove if placement.reach <= pipe_length
      and furthest <= pipe_length
      and every defect in old defects { defect.is_inside(pipe_length) } {
    every id in 0..defects.size { defects[id].is_inside(pipe_length) }
  } by {
    prove every id, revisit in revisited { revisit.is_inside(pipe_length) } by {
      revisit_is_inside(revisit, (old defects)[id], sightings[id], placement, furthest, pipe_length)
    }

    prove every _, far in far_edges { far <= pipe_length }
    limits = limits_for(old defects, defects, placement, pipe_length)
    prove every limit in limits { limit.depth <= pipe_length }
    prove every mark in placement.marks { order.held_depth(mark.pin, limits) <= pipe_length }
  }
}

// Records each first pass, held to the limits, and each retry that replaces.
fn take_passes(
  edit defects: List<Defect>,
  placement: Placement,
  sightings: Map<DefectId, Sighting>,
  revisited: Map<DefectId, Revisit>,
  far_edges: FarEdges,
  pipe_length: Distance,
  edit warnings: List<Warning>,
) {
  proved require every id: DefectId { sightings.get(id) == sighting_of(placement.marks, id) }
  claim defects.size == (old defects).size
  claim every id, defect in old defects {
    has_applied(defects[id], defect, id, placement, revisited, far_edges, pipe_length)
  }

  claim every id, defect in old defects { has_trust(defects[id], defect, placement, pipe_length) }

  entry = placement.entry
  checked_depth = sections.checked_depth(placement.sections)
  limits = placement.marks.filter_map(mark => revisits.limit_at(revisited, far_edges, mark))
  others = hold_others(placement, revisited, limits, edit warnings)
  for id, seen in sightings {
    invariant defects.size == (old defects).size
    invariant every other, defect in old defects {
      if _rest.has(other) {
        defects[other] == defect
      } else {
        has_applied(defects[other], defect, other, placement, revisited, far_edges, pipe_length)
      }
    }

    invariant every other, defect in old defects {
      has_trust(defects[other], defect, placement, pipe_length)
    }

    depths = match revisited.get(id) {
      some(revisit) => revisit.replacement(far_edges.get(id)) else continue
      none if defects[id].standing(entry) is none => others[id].depths()
      none => continue
    }

    defects[id].record(entry, Pass {
      stretch: entry.convert_ends(pipe_length, depths.from, depths.to),
      is_ended: seen.end is not none,
      is_whole: seen.is_whole(placement.reach),
      is_checked: defects[id].standing(entry)?.is_checked else (depths.from <= checked_depth),
    })
  }
}

// Whether `after` is what `take_passes` should make of `before`.
spec fn has_applied(
  after: Defect,
  before: Defect,
  id: DefectId,
  placement: Placement,
  revisited: Map<DefectId, Revisit>,
  far_edges: FarEdges,
  pipe_length: Int,
) -> Bool {
  seen = sighting_of(placement.marks, id) else return after == before
  if revisited.get(id) is some(revisit) {
    :replacing_retry(unheld_far) = revisit.kind else return after == before
    far = far_edges.get(id) else unheld_far
    return has_taken(after, before, seen, placement)
      and after.has_edges(placement.entry, pipe_length, revisit.near, far)
  }

  if before.pass_from(placement.entry) is not none { return after == before }
  limits = placement.marks.filter_map(mark => revisits.limit_at(revisited, far_edges, mark))
  has_taken(after, before, seen, placement)
    and is_at_held_marks(after, seen, placement.entry, limits, pipe_length)
}

// Returns the sightings that aren't repeats or retries, with their marks held to the limits.
fn hold_others(
  placement: Placement,
  revisited: Map<DefectId, Revisit>,
  limits: [Pin],
  edit warnings: List<Warning>,
) -> Map<DefectId, Sighting> {
  claim every id: DefectId {
    if sighting_of(placement.marks, id) is some(seen) and not revisited.has(id) {
      result.get(id) is some(held)
        and held.start == holding.held(seen.start, limits)
        and if seen.end is some(end) {
          held.end == holding.held(end, limits)
        } else {
          held.end is none
        }
    } else {
      not result.has(id)
    }
  }

  var others = placement.marks.filter(mark => not revisited.has(mark.defect))
  holding.hold_to_limits(edit others, limits, edit warnings)
  sightings_in(others)
}

// Returns the repeats and retries, and warns of sightings that are too far from a standing pass.
fn find_revisits(
  defects: [Defect],
  sightings: Map<DefectId, Sighting>,
  placement: Placement,
  furthest: Distance,
  pipe_length: Distance,
  edit warnings: List<Warning>,
) -> Map<DefectId, Revisit> {
  proved require every _, seen in sightings { seen.start.pin.depth <= seen.start.deepest_after }
  claim every id, _ in result { sightings.has(id) }
  claim every id, seen in sightings {
    id < defects.size
      and is_revisit_for(result.get(id), defects[id], seen, placement, furthest, pipe_length)
  }

  var revisited = Map<DefectId, Revisit>()
  for id, seen in sightings {
    invariant every other, _ in revisited { sightings.has(other) and not _rest.has(other) }
    invariant every other, done in sightings {
      _rest.has(other)
        or (other < defects.size
          and is_revisit_for(
            revisited.get(other),
            defects[other],
            done,
            placement,
            furthest,
            pipe_length,
          ))
    }

    defect = defects[id]
    if defect.repeat_by(seen, placement, pipe_length) is some(repeat) {
      revisited[id] = repeat
      continue
    }

    retry = defect.retry_by(seen, placement, furthest, pipe_length)
    if retry is some(revisit) { revisited[id] = revisit }

    misses_standing_pass = retry is none and defect.standing(placement.entry) is not none
    if misses_standing_pass or not defect.wholes.is_empty() {
      warnings.push(Warning { line: seen.start.line, doubt: :far_from_earlier(id) })
    }
  }

  revisited
}

// Returns none unless the sighting repeats a whole pass.
fn Defect.repeat_by(self, seen: Sighting, placement: Placement, pipe_length: Distance) -> Revisit? {
  claim (result is none) == (whole_near(self, seen, placement.entry, pipe_length) is none)
  claim if result is some(repeat) {
    has_near_edge_for(repeat, self, seen, placement, pipe_length)
      and is_repeat_for(repeat.kind, self, seen, placement, pipe_length)
  }

  last = seen.end else seen.start
  marked = placement.entry.convert_ends(pipe_length, seen.start.pin.depth, last.pin.depth)
  repeated = try @wholes.first_where(whole => {
    whole.from - same_defect_margin <= marked.from and marked.to <= whole.to + same_defect_margin
  })

  edges = placement.entry.convert_ends(pipe_length, repeated.from, repeated.to)
  kind: Kind = if seen.is_whole(placement.reach) {
    :whole_repeat(edges.to)
  } else {
    :partial_repeat
  }

  Revisit { kind, shallower: seen.shallower(), near: edges.from }
}

// Returns none unless the sighting, which isn't a repeat, is a retry.
fn Defect.retry_by(
  self,
  seen: Sighting,
  placement: Placement,
  furthest: Distance,
  pipe_length: Distance,
) -> Revisit? {
  proved require whole_near(self, seen, placement.entry, pipe_length) is none
  proved require seen.start.pin.depth <= seen.start.deepest_after
  claim is_revisit_for(result, self, seen, placement, furthest, pipe_length)

  pass = try @standing(placement.entry)
  edges = placement.entry.convert_ends(pipe_length, pass.stretch.from, pass.stretch.to)
  measured = seen.depths()
  if pass.is_whole or (measured.from - edges.from).abs() > same_defect_margin { return none }

  is_only_ended = seen.end is not none and not pass.is_ended
  is_better = seen.is_whole(placement.reach)
    or measured.length() > edges.length()
    or (measured.length() == edges.length() and is_only_ended)

  // A near edge that was held across unseen pipe is itself beyond the furthest reach.
  unheld_far = max(edges.from, min(edges.from + measured.length(), furthest))
  kind: Kind = if is_better { :replacing_retry(unheld_far) } else { :dropped_retry }
  Revisit { kind, shallower: seen.shallower(), near: edges.from }
}

pub fn Defect.standing(self, entry: Manhole) -> Pass? {
  if entry is :a { @from_a } else { @from_b }
}

fn Defect.record(edit self, entry: Manhole, pass: Pass) {
  if entry is :a { @from_a = pass } else { @from_b = pass }
  if pass.is_whole { @wholes.push(pass.stretch) }
}

// Returns where the defect is, in order along the pipe.
pub fn Defect.parts(self) -> List<Pass> {
  // A pass is listed just as it stands, unless it meets one from the other manhole.
  claim every entry: Manhole {
    if @pass_from(entry) is some(pass) and not @has_passes_that_meet() { result.has(pass) }
  }

  claim every pipe_length: Distance {
    if @is_inside(pipe_length) {
      every part in result { part.stretch.to <= pipe_length }
    }
  }

  claim if @has_passes_that_meet() {
    result.size == 1
  } else {
    result.size == [@from_a, @from_b].count(pass => pass is not none)
  }

  // A joined part is checked only if both of its passes are.
  claim if @has_passes_that_meet() and @from_a is some(a) and @from_b is some(b) {
    every part in result { part.is_checked == (a.is_checked and b.is_checked) }
  }

  match (@from_a, @from_b) {
    (some(from_a), some(from_b)) => join(from_a, from_b)
    (some(only), none) | (none, some(only)) => [only]
    (none, none) => []
  }
}

// Passes that meet make one part. Otherwise they stay apart, since nobody saw the defect between
// them.
fn join(from_a: Pass, from_b: Pass) -> List<Pass> {
  // No millimetre is counted twice, made up, or dropped from a pass that was ended.
  claim result.size == 1 or (result.size == 2 and result[0].stretch.to < result[1].stretch.from)
  claim every distance: Int {
    if is_in_parts(result, distance) {
      from_a.stretch.covers(distance) or from_b.stretch.covers(distance)
    }
  }

  claim every distance: Int {
    every pass in [from_a, from_b] {
      if pass.is_ended and pass.stretch.covers(distance) { is_in_parts(result, distance) }
    }
  }

  // Where either camera saw the defect start is never dropped, whether or not it saw an end.
  claim every start in [from_a.stretch.from, from_b.stretch.to] {
    any part in result { part.stretch.from <= start <= part.stretch.to }
  }

  (a, b) = (from_a.stretch, from_b.stretch)
  if a.to < b.from { return [from_a, from_b] }
  if b.to < a.from { return [from_b, from_a] }

  // Where one camera saw the defect start is where it ends for the other.
  from = if from_b.is_ended { min(a.from, b.from) } else { a.from }
  to = if from_a.is_ended { max(a.to, b.to) } else { b.to }
  is_checked = from_a.is_checked and from_b.is_checked
  [Pass { stretch: Stretch { from, to }, is_ended: true, is_checked }]
}

spec fn is_in_parts(parts: [Pass], distance: Int) -> Bool {
  any part in parts { part.stretch.covers(distance) }
}
