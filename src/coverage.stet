// Finds the pipe that no camera reached. Each survey sees everything from its manhole to its reach,
// so what's left is at most one stretch.
import ./pipe { Distance, Stretch }
import ./placing { Placement }

pub fn unseen(placements: [Placement], pipe_length: Distance) -> Stretch? {
  // Every millimetre of the pipe was either reached or is reported, and none is both.
  claim every distance in 0..pipe_length {
    (result is some(gap) and gap.covers(distance))
      == every placement in placements { not has_reached(placement, pipe_length, distance) }
  }

  claim if result is some(gap) { gap.from < gap.to <= pipe_length }

  var from: Distance = 0, to: Int = pipe_length
  for placement in placements {
    match placement.entry {
      :a => from = max(from, placement.reach)
      :b => to = min(to, pipe_length - placement.reach)
    }
  }

  if from < to { Stretch { from, to } } else { none }
}

// Whether the camera went through the millimetre that begins at `distance`.
spec fn has_reached(placement: Placement, pipe_length: Int, distance: Int) -> Bool {
  match placement.entry {
    :a => distance + 1 <= placement.reach
    :b => pipe_length - distance <= placement.reach
  }
}
