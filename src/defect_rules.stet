// README.md's rules for a defect that two surveys saw, for the claims in defects.stet. They're kept
// apart from the code that they judge, and call none of it.
part of defects

spec fn is_near(mark: Mark, entry: Manhole, pipe_length: Int, whole: Stretch) -> Bool {
  distance = if entry is :a { mark.pin.depth } else { pipe_length - mark.pin.depth }
  whole.from - 1000 <= distance <= whole.to + 1000
}

// The first of the defect's whole passes that all of the sighting's marks are within a metre of.
spec fn whole_near(defect: Defect, seen: Sighting, entry: Manhole, pipe_length: Int) -> Stretch? {
  defect.wholes.first_where(whole => {
    is_near(seen.start, entry, pipe_length, whole)
      and is_near(seen.end else seen.start, entry, pipe_length, whole)
  })
}

spec fn was_seen_whole(seen: Sighting, placement: Placement) -> Bool {
  seen.end is some(end) and max(seen.start.pin.depth, end.pin.depth) < placement.reach
}

// Whether the mark is the one of the sighting's with less cable out. A tie goes to the start.
spec fn is_shallower(mark: Mark, seen: Sighting) -> Bool {
  last = seen.end else seen.start
  (mark.edge is :start) == (seen.start.pin.count <= last.pin.count)
}

spec fn limit_for(mark: Mark, defects: [Defect], placement: Placement, pipe_length: Int) -> Pin? {
  seen = try sighting_of(placement.marks, mark.defect)
  whole = whole_near(try defects.get(mark.defect), seen, placement.entry, pipe_length)
  limit_of(mark, seen, whole, placement, pipe_length)
}

// A repeat's shallower mark stands for the near edge of the whole pass, and if the repeat is whole
// too, its deeper mark stands for the far edge.
spec fn limit_of(
  mark: Mark,
  seen: Sighting,
  repeated: Stretch?,
  placement: Placement,
  pipe_length: Int,
) -> Pin? {
  whole = try repeated
  edge = if is_shallower(mark, seen) {
    whole.near_edge(placement.entry, pipe_length)
  } else if was_seen_whole(seen, placement) {
    whole.far_edge(placement.entry, pipe_length)
  } else {
    return none
  }

  Pin { count: mark.pin.count, depth: try Distance.of(edge) }
}

spec fn limits_for(defects: [Defect], placement: Placement, pipe_length: Int) -> [Pin] {
  placement.marks.filter_map(mark => limit_for(mark, defects, placement, pipe_length))
}

spec fn Defect.pass_from(self, entry: Manhole) -> Pass? {
  if entry is :a { @from_a } else { @from_b }
}

// Whether a pass from that manhole would be the one that stands.
spec fn Defect.has_room_for(self, entry: Manhole, is_ended: Bool) -> Bool {
  earlier = @pass_from(entry) else return true
  is_ended and not earlier.is_ended
}

// Whether `after` is what `before` becomes by a sighting that isn't a repeat.
spec fn has_taken(
  after: Defect,
  before: Defect,
  seen: Sighting,
  placement: Placement,
  limits: [Pin],
  pipe_length: Int,
) -> Bool {
  entry = placement.entry
  pass = after.pass_from(entry) else return false
  other_entry: Manhole = if entry is :a { :b } else { :a }
  if after.pass_from(other_entry) != before.pass_from(other_entry) { return false }

  start = order.held_depth(seen.start.pin, limits)
  end = if seen.end is some(mark) {
    order.held_depth(mark.pin, limits)
  } else {
    max(start, seen.start.deepest_after)
  }

  near = pass.stretch.near_edge(entry, pipe_length)
  far = pass.stretch.far_edge(entry, pipe_length)
  if before.has_room_for(entry, seen.end is not none) {
    wholes = if was_seen_whole(seen, placement) {
      before.wholes + [pass.stretch]
    } else {
      before.wholes
    }

    return near == min(start, end)
      and far == max(start, end)
      and pass.is_ended == (seen.end is not none)
      and after.wholes == wholes
  }

  earlier = before.pass_from(entry) else return false
  if earlier.is_ended { return after == before }
  not pass.is_ended
    and near == earlier.stretch.near_edge(entry, pipe_length)
    and far == max(earlier.stretch.far_edge(entry, pipe_length), end)
    and after.wholes == before.wholes
}
