// Gives each of a survey's marks a depth, corrected by the joints that the camera met.
import ./order { Pin }
import ./pipe { Distance, Manhole, Wheel }
import ./run { DefectId, Edge, Survey }
import ./track

pub data Mark {
  line: Int,
  defect: DefectId,
  edge: Edge,
  pin: Pin,
  deepest_after: Distance,  // The furthest that the camera went from this mark on.
  is_held: Bool = false,    // Whether it was moved to keep the order, which gets one warning.
}

// Something in the run that couldn't be taken at its word.
pub type Doubt =
  | joint_not_used(name: Text)
  | outside_pipe(DefectId)
  | beyond_reach(DefectId)
  | held_in_order(DefectId)
  | far_from_earlier(DefectId)

pub data Warning { line: Int, doubt: Doubt }

pub data Placement { entry: Manhole, reach: Distance, marks: List<Mark>, warnings: List<Warning> }

pub fn place(survey: Survey, pipe_length: Distance, wheel: Wheel) -> Placement {
  claim every a in result.marks {
    every b in result.marks {
      if a.pin.count <= b.pin.count { a.pin.depth <= b.pin.depth }
    }
  }

  followed = track.follow(survey, pipe_length, wheel)
  reaches = followed.route.reaches(pipe_length)
  reach = reaches[0]
  deepest_in_leg = followed.deepest_after_each()
  var warnings = followed.unused_joints.map(joint => {
    Warning { line: joint.line, doubt: :joint_not_used(joint.name) }
  })

  var marks = List<Mark>()
  for at, note in followed.notes {
    corrected = followed.route.depth_of(note.reading)
    pin = Pin { count: note.reading.count, depth: corrected.clamp(0, reach) }
    if pin.depth != corrected {
      is_outside = corrected < 0 or reach == pipe_length
      doubt: Doubt = if is_outside {
        :outside_pipe(note.defect)
      } else {
        :beyond_reach(note.defect)
      }

      warnings.push(Warning { line: note.line, doubt })
    }

    furthest = max(followed.route.depth_of(deepest_in_leg[at]), reaches[note.leg + 1])
    deepest_after = furthest.clamp(pin.depth, reach)
    marks.push(Mark { line: note.line, defect: note.defect, edge: note.edge, pin, deepest_after })
  }

  hold_in_order(edit marks, edit warnings)
  warnings.sort_by(warning => warning.line)
  Placement { entry: survey.entry, reach, marks, warnings }
}

fn hold_in_order(edit marks: List<Mark>, edit warnings: List<Warning>) {
  claim every a in marks {
    every b in marks {
      if a.pin.count <= b.pin.count { a.pin.depth <= b.pin.depth }
    }
  }

  move_marks(edit marks, order.keep_order(marks.map(mark => mark.pin)), edit warnings)
}

// Keeps a survey's marks on their sides of limits that earlier surveys set.
pub fn hold_to_limits(edit marks: List<Mark>, limits: [Pin], edit warnings: List<Warning>) {
  claim every mark in marks { order.respects(mark.pin, limits) }
  claim every a in marks {
    every b in marks {
      if a.pin.count <= b.pin.count { a.pin.depth <= b.pin.depth }
    }
  }

  move_marks(edit marks, order.keep_sides(marks.map(mark => mark.pin), limits), edit warnings)
}

fn move_marks(edit marks: List<Mark>, pins: [Pin], edit warnings: List<Warning>) {
  require pins.size == marks.size
  claim marks.size == (old marks).size
  claim every at, mark in marks {
    mark.pin == pins[at] and mark.defect == (old marks)[at].defect
  }

  for at, pin in pins {
    edit mark = marks[at]
    if mark.pin == pin { continue }
    if not mark.is_held {
      warnings.push(Warning { line: mark.line, doubt: :held_in_order(mark.defect) })
    }

    mark.is_held = true
    mark.pin = pin
    mark.deepest_after = max(mark.deepest_after, pin.depth)
  }
}
