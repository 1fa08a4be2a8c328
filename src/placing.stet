// Gives each of a survey's marks a depth, corrected by the joints that the camera met.
import ./correction { Correction }
import ./order { Pin }
import ./pipe { Distance, Manhole, Wheel }
import ./run { DefectId, Edge, Survey }
import ./track { Point }

pub data Mark {
  line: Int,
  defect: DefectId,
  edge: Edge,
  pin: Pin,
  deepest_after: Distance,  // The furthest that the camera went from this mark on.
  is_held: Bool = false,    // Whether it was moved to keep the order, which gets one warning.
}

// Something in the run that couldn't be taken at its word.
pub type Doubt =
  | joint_not_used(name: Text)
  | outside_pipe(DefectId)
  | held_in_order(DefectId)
  | far_from_earlier(DefectId)

pub data Warning { line: Int, doubt: Doubt }

pub data Placement { entry: Manhole, reach: Distance, marks: List<Mark>, warnings: List<Warning> }

pub fn place(survey: Survey, pipe_length: Distance, wheel: Wheel) -> Placement {
  claim every a in result.marks {
    every b in result.marks {
      if a.pin.count <= b.pin.count { a.pin.depth <= b.pin.depth }
    }
  }

  points = track.follow(survey, pipe_length)
  var warnings = List<Warning>()
  depths = correct(points, wheel, edit warnings)
  deepest_after = deepest_from_each(depths, pipe_length)

  var marks = List<Mark>()
  for at, point in points {
    :mark(line, defect, edge) = point.reason else continue
    pin = Pin { count: point.reading.count, depth: depths[at].clamp(0, pipe_length) }
    if pin.depth != depths[at] {
      warnings.push(Warning { line, doubt: :outside_pipe(defect) })
    }

    marks.push(Mark { line, defect, edge, pin, deepest_after: deepest_after[at] })
  }

  hold_in_order(edit marks, edit warnings)
  warnings.sort_by(warning => warning.line)
  Placement { entry: survey.entry, reach: deepest_after[0], marks, warnings }
}

fn hold_in_order(edit marks: List<Mark>, edit warnings: List<Warning>) {
  claim every a in marks {
    every b in marks {
      if a.pin.count <= b.pin.count { a.pin.depth <= b.pin.depth }
    }
  }

  move_marks(edit marks, order.keep_order(marks.map(mark => mark.pin)), edit warnings)
}

// Keeps a survey's marks on their sides of limits that earlier surveys set.
pub fn hold_to_limits(edit marks: List<Mark>, limits: [Pin], edit warnings: List<Warning>) {
  claim every mark in marks { order.respects(mark.pin, limits) }
  claim every a in marks {
    every b in marks {
      if a.pin.count <= b.pin.count { a.pin.depth <= b.pin.depth }
    }
  }

  move_marks(edit marks, order.keep_sides(marks.map(mark => mark.pin), limits), edit warnings)
}

fn move_marks(edit marks: List<Mark>, pins: [Pin], edit warnings: List<Warning>) {
  require pins.size == marks.size
  claim marks.size == (old marks).size
  claim every at, mark in marks {
    mark.pin == pins[at] and mark.defect == (old marks)[at].defect
  }

  for at, pin in pins {
    edit mark = marks[at]
    if mark.pin == pin { continue }
    if not mark.is_held {
      warnings.push(Warning { line: mark.line, doubt: :held_in_order(mark.defect) })
    }

    mark.is_held = true
    mark.pin = pin
    mark.deepest_after = max(mark.deepest_after, pin.depth)
  }
}

// Returns a depth for each point.
fn correct(points: [Point], wheel: Wheel, edit warnings: List<Warning>) -> List<Int> {
  var correction = Correction.new(wheel)
  for point in points {
    if point.reason is :joint(line, name, depth)
        and not correction.use_joint(point.reading, depth) {
      warnings.push(Warning { line, doubt: :joint_not_used(name) })
    }
  }

  points.map(point => correction.depth_of(point.reading))
}

// For each depth, returns the greatest from there on. The camera can't leave the pipe, so any cable
// beyond its length is slack.
fn deepest_from_each(depths: [Int], pipe_length: Distance) -> List<Distance> {
  var deepest = List<Distance>.filled(depths.size, 0), so_far: Distance = 0
  for at, depth in reverse depths {
    so_far = max(so_far, depth.clamp(0, pipe_length))
    deepest[at] = so_far
  }

  deepest
}
