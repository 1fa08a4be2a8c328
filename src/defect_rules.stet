// The rules of README.md and NOTES.md for a defect that two surveys saw, for the claims in
// defects.stet. They're kept apart from the code that they judge, and call none of it.
part of defects

spec fn is_near(mark: PlacedMark, entry: Manhole, pipe_length: Int, whole: Stretch) -> Bool {
  distance = if entry is :a { mark.pin.depth } else { pipe_length - mark.pin.depth }
  whole.from - 1000 <= distance <= whole.to + 1000
}

// The first of the defect's whole passes that all of the sighting's marks are within a metre of.
spec fn whole_near(defect: Defect, seen: Sighting, entry: Manhole, pipe_length: Int) -> Stretch? {
  defect.wholes.first_where(whole => {
    is_near(seen.start, entry, pipe_length, whole)
      and is_near(seen.end else seen.start, entry, pipe_length, whole)
  })
}

spec fn was_seen_whole(seen: Sighting, placement: Placement) -> Bool {
  seen.end is some(end) and max(seen.start.pin.depth, end.pin.depth) < placement.reach
}

// Whether the mark is the one of the sighting's with less cable out. A tie goes to the start.
spec fn is_shallower(mark: PlacedMark, seen: Sighting) -> Bool {
  last = seen.end else seen.start
  (mark.edge is :start) == (seen.start.pin.count <= last.pin.count)
}

spec fn measured_length(seen: Sighting) -> Int {
  ((seen.end?.pin.depth else seen.start.deepest_after) - seen.start.pin.depth).abs()
}

// The standing pass that the sighting is a retry of.
spec fn retried(defect: Defect, seen: Sighting, entry: Manhole, pipe_length: Int) -> Pass? {
  pass = try defect.pass_from(entry)
  if pass.is_whole or whole_near(defect, seen, entry, pipe_length) is not none { return none }

  shallower = min(seen.start.pin.depth, (seen.end else seen.start).pin.depth)
  if (shallower - pass.stretch.near_edge(entry, pipe_length)).abs() <= 1000 { pass } else { none }
}

spec fn replaces(defect: Defect, seen: Sighting, placement: Placement, pipe_length: Int) -> Bool {
  pass = retried(defect, seen, placement.entry, pipe_length) else return false
  length = pass.stretch.to - pass.stretch.from
  was_seen_whole(seen, placement)
    or measured_length(seen) > length
    or (measured_length(seen) == length and seen.end is not none and not pass.is_ended)
}

// The depth of the edge, already standing, that a repeat's or a retry's shallower mark stands for.
spec fn near_edge_for(defect: Defect, seen: Sighting, entry: Manhole, pipe_length: Int) -> Int? {
  stretch = whole_near(defect, seen, entry, pipe_length)
    else (try retried(defect, seen, entry, pipe_length)).stretch
  stretch.near_edge(entry, pipe_length)
}

// The same for the deeper mark, which takes a repeat that's whole.
spec fn far_edge_for(
  defect: Defect,
  seen: Sighting,
  placement: Placement,
  pipe_length: Int,
) -> Int? {
  whole = try whole_near(defect, seen, placement.entry, pipe_length)
  if was_seen_whole(seen, placement) { whole.far_edge(placement.entry, pipe_length) } else { none }
}

// How far a retry that replaces would run, were it not for the order.
spec fn new_far_for(
  defect: Defect,
  seen: Sighting,
  placement: Placement,
  furthest: Int,
  pipe_length: Int,
) -> Int? {
  if not replaces(defect, seen, placement, pipe_length) { return none }
  near = try near_edge_for(defect, seen, placement.entry, pipe_length)
  near + min(measured_length(seen), max(furthest - near, 0))
}

spec fn has_near_edge_for(
  revisit: Revisit,
  defect: Defect,
  seen: Sighting,
  placement: Placement,
  pipe_length: Int,
) -> Bool {
  (revisit.shallower is :start) == (seen.start.pin.count <= (seen.end else seen.start).pin.count)
    and near_edge_for(defect, seen, placement.entry, pipe_length) == revisit.near
}

// Whether the sighting is a repeat, and of that kind.
spec fn is_repeat_for(
  kind: Kind,
  defect: Defect,
  seen: Sighting,
  placement: Placement,
  pipe_length: Int,
) -> Bool {
  far_edge = far_edge_for(defect, seen, placement, pipe_length)
  whole_near(defect, seen, placement.entry, pipe_length) is not none and match kind {
    :partial_repeat => far_edge is none
    :whole_repeat(far) => far_edge == far
    :dropped_retry | :replacing_retry(_) => false
  }
}

spec fn is_revisit_for(
  found: Revisit?,
  defect: Defect,
  seen: Sighting,
  placement: Placement,
  furthest: Int,
  pipe_length: Int,
) -> Bool {
  revisit = found else return near_edge_for(defect, seen, placement.entry, pipe_length) is none
  new_far = new_far_for(defect, seen, placement, furthest, pipe_length)
  has_near_edge_for(revisit, defect, seen, placement, pipe_length) and match revisit.kind {
    :partial_repeat | :whole_repeat(_) =>
      is_repeat_for(revisit.kind, defect, seen, placement, pipe_length)
    :dropped_retry =>
      retried(defect, seen, placement.entry, pipe_length) is not none and new_far is none
    :replacing_retry(unheld_far) => new_far == unheld_far
  }
}

spec fn are_revisits_for(
  found: Map<DefectId, Revisit>,
  defects: [Defect],
  placement: Placement,
  furthest: Int,
  pipe_length: Int,
) -> Bool {
  every id: DefectId {
    if sighting_of(placement.marks, id) is some(seen) {
      id < defects.size
        and is_revisit_for(found.get(id), defects[id], seen, placement, furthest, pipe_length)
    } else {
      not found.has(id)
    }
  }
}

spec fn pin_at(mark: PlacedMark, depth: Int?) -> Pin? {
  Pin { count: mark.pin.count, depth: try Distance.of(try depth) }
}

// The limit that a mark sets by standing for an edge that was there before its survey.
spec fn fixed_limit_for(
  mark: PlacedMark,
  before: [Defect],
  placement: Placement,
  pipe_length: Int,
) -> Pin? {
  seen = try sighting_of(placement.marks, mark.defect)
  defect = try before.get(mark.defect)
  if is_shallower(mark, seen) {
    pin_at(mark, near_edge_for(defect, seen, placement.entry, pipe_length))
  } else {
    pin_at(mark, far_edge_for(defect, seen, placement, pipe_length))
  }
}

// Whether the mark is the deeper one of a retry that replaces.
spec fn is_new_far_edge(
  mark: PlacedMark,
  before: [Defect],
  placement: Placement,
  pipe_length: Int,
) -> Bool {
  sighting_of(placement.marks, mark.defect) is some(seen)
    and before.get(mark.defect) is some(defect)
    and replaces(defect, seen, placement, pipe_length)
    and not is_shallower(mark, seen)
}

spec fn limit_for(
  mark: PlacedMark,
  before: [Defect],
  after: [Defect],
  placement: Placement,
  pipe_length: Int,
) -> Pin? {
  if is_new_far_edge(mark, before, placement, pipe_length) {
    pin_at(mark, shown_depth(after, placement, mark, pipe_length))
  } else {
    fixed_limit_for(mark, before, placement, pipe_length)
  }
}

spec fn limits_for(
  before: [Defect],
  after: [Defect],
  placement: Placement,
  pipe_length: Int,
) -> [Pin] {
  placement.marks.filter_map(mark => limit_for(mark, before, after, placement, pipe_length))
}

spec fn fixed_limits_for(before: [Defect], placement: Placement, pipe_length: Int) -> [Pin] {
  placement.marks.filter_map(mark => fixed_limit_for(mark, before, placement, pipe_length))
}

spec fn unheld_edge_for(
  mark: PlacedMark,
  before: [Defect],
  placement: Placement,
  furthest: Int,
  pipe_length: Int,
) -> Pin? {
  seen = try sighting_of(placement.marks, mark.defect)
  if is_shallower(mark, seen) { return none }
  pin_at(mark, new_far_for(try before.get(mark.defect), seen, placement, furthest, pipe_length))
}

spec fn unheld_edges_for(
  before: [Defect],
  placement: Placement,
  furthest: Int,
  pipe_length: Int,
) -> [Pin] {
  placement.marks.filter_map(
    mark => unheld_edge_for(mark, before, placement, furthest, pipe_length)
  )
}

// The depth of the edge that the mark stands for after its survey, if it stands for any.
spec fn edge_for(
  mark: PlacedMark,
  before: [Defect],
  after: [Defect],
  placement: Placement,
  pipe_length: Int,
) -> Int? {
  if is_first_pass(before, placement, mark.defect, pipe_length) {
    shown_depth(after, placement, mark, pipe_length)
  } else {
    (try limit_for(mark, before, after, placement, pipe_length)).depth
  }
}

spec fn Defect.pass_from(self, entry: Manhole) -> Pass? {
  if entry is :a { @from_a } else { @from_b }
}

// Whether `after` is `before` with the sighting's pass standing, wherever that is.
spec fn has_taken(after: Defect, before: Defect, seen: Sighting, placement: Placement) -> Bool {
  pass = after.pass_from(placement.entry) else return false
  other_entry: Manhole = if placement.entry is :a { :b } else { :a }
  after.pass_from(other_entry) == before.pass_from(other_entry)
    and pass.is_ended == (seen.end is not none)
    and pass.is_whole == was_seen_whole(seen, placement)
    and after.wholes == if pass.is_whole { before.wholes + [pass.stretch] } else { before.wholes }
}

// Whether a pass that stood is as checked as it was, and a new one goes by its near edge.
spec fn has_trust(after: Defect, before: Defect, placement: Placement, pipe_length: Int) -> Bool {
  pass = after.pass_from(placement.entry) else return true
  if before.pass_from(placement.entry) is some(earlier) {
    return pass.is_checked == earlier.is_checked
  }

  near = pass.stretch.near_edge(placement.entry, pipe_length)
  pass.is_checked == sections.bear_out(placement.sections, near)
}

spec fn Defect.has_edges(self, entry: Manhole, pipe_length: Int, near: Int, far: Int) -> Bool {
  @pass_from(entry) is some(pass)
    and pass.stretch.near_edge(entry, pipe_length) == near
    and pass.stretch.far_edge(entry, pipe_length) == far
}

spec fn is_at_held_marks(
  defect: Defect,
  seen: Sighting,
  entry: Manhole,
  limits: [Pin],
  pipe_length: Int,
) -> Bool {
  start = order.held_depth(seen.start.pin, limits)
  end = if seen.end is some(mark) {
    order.held_depth(mark.pin, limits)
  } else {
    max(start, seen.start.deepest_after)
  }

  defect.has_edges(entry, pipe_length, min(start, end), max(start, end))
}

// The depth of the edge that stands for the mark, in the defect's pass from that survey's manhole.
spec fn shown_depth(
  defects: [Defect],
  placement: Placement,
  mark: PlacedMark,
  pipe_length: Int,
) -> Int? {
  seen = try sighting_of(placement.marks, mark.defect)
  pass = try (try defects.get(mark.defect)).pass_from(placement.entry)
  if is_shallower(mark, seen) {
    pass.stretch.near_edge(placement.entry, pipe_length)
  } else {
    pass.stretch.far_edge(placement.entry, pipe_length)
  }
}

// Whether the two marks are shown, and in the order of their counts.
spec fn are_shown_in_order(
  defects: [Defect],
  placement: Placement,
  a: PlacedMark,
  b: PlacedMark,
  pipe_length: Int,
) -> Bool {
  shown_depth(defects, placement, a, pipe_length) is some(a_depth)
    and shown_depth(defects, placement, b, pipe_length) is some(b_depth)
    and if a.pin.count <= b.pin.count { a_depth <= b_depth }
}

// Whether this survey's pass of the defect is no repeat, and none from its manhole stood before.
spec fn is_first_pass(defects: [Defect], placement: Placement, id: Int, pipe_length: Int) -> Bool {
  sighting_of(placement.marks, id) is some(seen)
    and defects.get(id) is some(defect)
    and whole_near(defect, seen, placement.entry, pipe_length) is none
    and defect.pass_from(placement.entry) is none
}

spec fn has_marked(placement: Placement, id: Int) -> Bool {
  any mark in placement.marks { mark.defect == id }
}

spec fn has_seen_whole(placement: Placement, id: Int) -> Bool {
  sighting_of(placement.marks, id) is some(seen) and was_seen_whole(seen, placement)
}

// Whether that survey was the first to mark the defect, and no retry can take this mark's place:
// it's the shallower one, or the pass is whole, or the survey was also the last to mark the defect.
spec fn is_settled_by(placements: [Placement], survey: Int, mark: PlacedMark) -> Bool {
  0 <= survey < placements.size
    and every earlier in 0..survey { not has_marked(placements[earlier], mark.defect) }
    and (has_seen_whole(placements[survey], mark.defect)
      or (sighting_of(placements[survey].marks, mark.defect) is some(seen)
        and is_shallower(mark, seen))
      or every later in survey + 1..placements.size {
        not has_marked(placements[later], mark.defect)
      })
}

spec fn Defect.has_passes_that_meet(self) -> Bool {
  @from_a is some(a)
    and @from_b is some(b)
    and a.stretch.from <= b.stretch.to
    and b.stretch.from <= a.stretch.to
}

// A distance is never negative, so only the far manhole can be passed.
pub spec fn Defect.is_inside(self, pipe_length: Int) -> Bool {
  (if @from_a is some(pass) { pass.stretch.to <= pipe_length })
    and (if @from_b is some(pass) { pass.stretch.to <= pipe_length })
    and every whole in @wholes { whole.to <= pipe_length }
}
