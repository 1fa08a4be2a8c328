// What one survey marked of one defect.
import ./marks { PlacedMark, are_distinct }
import ./pipe { Distance, Stretch }
import ./run { DefectId, Edge }

pub data Sighting { start: PlacedMark, end: PlacedMark? }

pub spec fn sighting_of(marks: [PlacedMark], id: Int) -> Sighting? {
  start = try marks.first_where(mark => mark.defect == id and mark.edge is :start)
  Sighting { start, end: marks.first_where(mark => mark.defect == id and mark.edge is :end) }
}

// Returns the sightings in the order that they were started.
pub fn sightings_in(marks: [PlacedMark]) -> Map<DefectId, Sighting> {
  claim every id, seen in result {
    marks.has(seen.start)
      and seen.start.defect == id
      and if seen.end is some(end) { marks.has(end) and end.defect == id }
  }

  claim every mark in marks { result.has(mark.defect) }
  claim if are_distinct(marks) {
    every id: DefectId { result.get(id) == sighting_of(marks, id) }
  }

  var sightings = Map<DefectId, Sighting>()
  for at, mark in marks {
    invariant every id, seen in sightings {
      marks[..at].has(seen.start)
        and seen.start.defect == id
        and seen.start.edge is :start
        and if seen.end is some(end) {
          marks[..at].has(end) and end.defect == id and end.edge is :end
        }
    }

    invariant every earlier in marks[..at] { sightings.has(earlier.defect) }
    invariant if are_distinct(marks) {
      every earlier in marks[..at] {
        seen = sightings[earlier.defect]
        if earlier.edge is :start { seen.start == earlier } else { seen.end == earlier }
      }
    }

    match mark.edge {
      :start => sightings[mark.defect] = Sighting { start: mark, end: none }
      :end => {
        edit started = sightings.get(mark.defect) else panic("a defect's first mark is its start")
        started.end = mark
      }
    }
  }

  sightings
}

// One that was closed where the camera stopped, as at a blockage, may be only part of the defect.
pub fn Sighting.is_whole(self, reach: Distance) -> Bool {
  @end is some(end) and reach > @start.pin.depth and reach > end.pin.depth
}

// Returns which mark has less cable out. A tie goes to the start.
pub fn Sighting.shallower(self) -> Edge {
  if @end is some(end) and end.pin.count < @start.pin.count { :end } else { :start }
}

// One that isn't ended runs as far as the camera went.
pub fn Sighting.depths(self) -> Stretch {
  end = if @end is some(mark) { mark.pin.depth } else { @start.deepest_after }
  Stretch { from: min(@start.pin.depth, end), to: max(@start.pin.depth, end) }
}
