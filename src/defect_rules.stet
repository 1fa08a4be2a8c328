// README.md's rules for a defect that two surveys saw, for the claims in defects.stet. They're kept
// apart from the code that they judge, and call none of it.
part of defects

spec fn is_near(mark: Mark, entry: Manhole, pipe_length: Int, whole: Stretch) -> Bool {
  distance = if entry is :a { mark.pin.depth } else { pipe_length - mark.pin.depth }
  whole.from - 1000 <= distance <= whole.to + 1000
}

// The first of the defect's whole passes that all of the sighting's marks are within a metre of.
spec fn whole_near(defect: Defect, seen: Sighting, entry: Manhole, pipe_length: Int) -> Stretch? {
  defect.wholes.first_where(whole => {
    is_near(seen.start, entry, pipe_length, whole)
      and is_near(seen.end else seen.start, entry, pipe_length, whole)
  })
}

spec fn was_seen_whole(seen: Sighting, placement: Placement) -> Bool {
  seen.end is some(end) and max(seen.start.pin.depth, end.pin.depth) < placement.reach
}

// Whether the mark is the one of the sighting's with less cable out. A tie goes to the start.
spec fn is_shallower(mark: Mark, seen: Sighting) -> Bool {
  last = seen.end else seen.start
  (mark.edge is :start) == (seen.start.pin.count <= last.pin.count)
}

spec fn limit_for(mark: Mark, defects: [Defect], placement: Placement, pipe_length: Int) -> Pin? {
  seen = try sighting_of(placement.marks, mark.defect)
  whole = whole_near(try defects.get(mark.defect), seen, placement.entry, pipe_length)
  limit_of(mark, seen, whole, placement, pipe_length)
}

// A repeat's shallower mark stands for the near edge of the whole pass, and if the repeat is whole
// too, its deeper mark stands for the far edge.
spec fn limit_of(
  mark: Mark,
  seen: Sighting,
  repeated: Stretch?,
  placement: Placement,
  pipe_length: Int,
) -> Pin? {
  whole = try repeated
  edge = if is_shallower(mark, seen) {
    whole.near_edge(placement.entry, pipe_length)
  } else if was_seen_whole(seen, placement) {
    whole.far_edge(placement.entry, pipe_length)
  } else {
    return none
  }

  Pin { count: mark.pin.count, depth: try Distance.of(edge) }
}

spec fn limits_for(defects: [Defect], placement: Placement, pipe_length: Int) -> [Pin] {
  placement.marks.filter_map(mark => limit_for(mark, defects, placement, pipe_length))
}

spec fn Defect.pass_from(self, entry: Manhole) -> Pass? {
  if entry is :a { @from_a } else { @from_b }
}

// Whether a pass from that manhole would be the one that stands.
spec fn Defect.has_room_for(self, entry: Manhole, is_ended: Bool) -> Bool {
  earlier = @pass_from(entry) else return true
  is_ended and not earlier.is_ended
}

// Whether `after` is what `before` becomes by a sighting that isn't a repeat.
spec fn has_taken(
  after: Defect,
  before: Defect,
  seen: Sighting,
  placement: Placement,
  limits: [Pin],
  pipe_length: Int,
) -> Bool {
  entry = placement.entry
  pass = after.pass_from(entry) else return false
  other_entry: Manhole = if entry is :a { :b } else { :a }
  if after.pass_from(other_entry) != before.pass_from(other_entry) { return false }

  start = order.held_depth(seen.start.pin, limits)
  end = if seen.end is some(mark) {
    order.held_depth(mark.pin, limits)
  } else {
    max(start, seen.start.deepest_after)
  }

  near = pass.stretch.near_edge(entry, pipe_length)
  far = pass.stretch.far_edge(entry, pipe_length)
  if before.has_room_for(entry, seen.end is not none) {
    wholes = if was_seen_whole(seen, placement) {
      before.wholes + [pass.stretch]
    } else {
      before.wholes
    }

    return near == min(start, end)
      and far == max(start, end)
      and pass.is_ended == (seen.end is not none)
      and after.wholes == wholes
  }

  earlier = before.pass_from(entry) else return false
  if earlier.is_ended { return after == before }
  not pass.is_ended
    and near == earlier.stretch.near_edge(entry, pipe_length)
    and far == max(earlier.stretch.far_edge(entry, pipe_length), end)
    and after.wholes == before.wholes
}

// The depth of the edge that stands for the mark, in the defect's pass from that survey's manhole.
spec fn shown_depth(defects: [Defect], placement: Placement, mark: Mark, pipe_length: Int) -> Int? {
  seen = try sighting_of(placement.marks, mark.defect)
  pass = try (try defects.get(mark.defect)).pass_from(placement.entry)
  if is_shallower(mark, seen) {
    pass.stretch.near_edge(placement.entry, pipe_length)
  } else {
    pass.stretch.far_edge(placement.entry, pipe_length)
  }
}

// Whether the two marks are shown, and in the order of their counts.
spec fn are_shown_in_order(
  defects: [Defect],
  placement: Placement,
  a: Mark,
  b: Mark,
  pipe_length: Int,
) -> Bool {
  shown_depth(defects, placement, a, pipe_length) is some(a_depth)
    and shown_depth(defects, placement, b, pipe_length) is some(b_depth)
    and if a.pin.count <= b.pin.count { a_depth <= b_depth }
}

// Whether this survey's pass of the defect will stand, given the defects as they were before it.
spec fn will_stand(defects: [Defect], placement: Placement, id: Int, pipe_length: Int) -> Bool {
  sighting_of(placement.marks, id) is some(seen)
    and defects.get(id) is some(defect)
    and whole_near(defect, seen, placement.entry, pipe_length) is none
    and defect.has_room_for(placement.entry, seen.end is not none)
}

spec fn has_marked(placement: Placement, id: Int) -> Bool {
  any mark in placement.marks { mark.defect == id }
}

spec fn has_ended(placement: Placement, id: Int) -> Bool {
  sighting_of(placement.marks, id) is some(seen) and seen.end is not none
}

// Whether that survey was the first to mark the defect, and either ended it or was also the last.
spec fn is_settled_by(placements: [Placement], survey: Int, id: Int) -> Bool {
  0 <= survey < placements.size
    and every earlier in 0..survey { not has_marked(placements[earlier], id) }
    and (has_ended(placements[survey], id)
      or every later in survey + 1..placements.size { not has_marked(placements[later], id) })
}

spec fn Defect.has_passes_that_meet(self) -> Bool {
  @from_a is some(a)
    and @from_b is some(b)
    and a.stretch.from <= b.stretch.to
    and b.stretch.from <= a.stretch.to
}

// A distance is never negative, so only the far manhole can be passed.
pub spec fn Defect.is_inside(self, pipe_length: Int) -> Bool {
  (if @from_a is some(pass) { pass.stretch.to <= pipe_length })
    and (if @from_b is some(pass) { pass.stretch.to <= pipe_length })
    and every whole in @wholes { whole.to <= pipe_length }
}

proof fn limits_are_inside(defects: [Defect], placement: Placement, pipe_length: Int) {
  require every defect in defects { defect.is_inside(pipe_length) }

  claim every limit in limits_for(defects, placement, pipe_length) { limit.depth <= pipe_length }
}

proof fn taking_stays_inside(
  after: Defect,
  before: Defect,
  seen: Sighting,
  placement: Placement,
  limits: [Pin],
  pipe_length: Int,
) {
  require has_taken(after, before, seen, placement, limits, pipe_length)
  require before.is_inside(pipe_length), placement.reach <= pipe_length
  require every limit in limits { limit.depth <= pipe_length }
  require placement.marks.has(seen.start), placement.marks.has(seen.end else seen.start)

  claim after.is_inside(pipe_length)
}
