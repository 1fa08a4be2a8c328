// A mark is a `start` or an `end` line of a survey. track.stet keeps it with the wheel's reading,
// as a FirstMark or a MarkAfterEnd. placing.stet then gives each FirstMark a depth, as a
// PlacedMark.
import ./order { Pin }
import ./pipe { Distance }
import ./reading { Reading }
import ./run { DefectId, Edge }

// How far a later mark may be from a defect, or from its near edge, and still be taken for the
// same.
pub const same_defect_margin: Distance = 1000

// A defect's first start or first end in a survey. Only these say where the defect is.
pub data FirstMark {
  line: Int,
  defect: DefectId,
  edge: Edge,
  reading: Reading,
  leg: Size,
  deepest: Reading,  // From here to the next first mark, or to the end of the leg.
}

// A start or an end of a defect that the survey had already ended. It can only get a warning.
pub data MarkAfterEnd { line: Int, defect: DefectId, reading: Reading }

// A first mark, once the joints have given it a depth.
pub data PlacedMark {
  line: Int,
  defect: DefectId,
  edge: Edge,
  pin: Pin,
  deepest_after: Distance,  // The furthest that the camera went from this mark on.
  is_held: Bool = false,    // Whether it was moved to keep the order, which gets one warning.
}

pub spec fn are_in_order(marks: [PlacedMark]) -> Bool {
  every a in marks {
    every b in marks {
      if a.pin.count <= b.pin.count { a.pin.depth <= b.pin.depth }
    }
  }
}

// Whether each defect has at most one start and one end.
pub spec fn are_distinct(marks: [PlacedMark]) -> Bool {
  every later in 0..marks.size {
    every earlier in 0..later {
      marks[earlier].defect != marks[later].defect or marks[earlier].edge != marks[later].edge
    }
  }
}
