// Gives each of a survey's marks a depth, corrected by the joints that the camera met.
import ./order { Pin }
import ./pipe { Distance, Manhole, Wheel }
import ./run { DefectId, Edge, Run, Survey }
import ./reach { furthest_after_mark, has_reached, reach_is_at_the_highest_count, reaches_of }
import ./scale
import ./sections { Section }
import ./track { Note, Track }

pub data Mark {
  line: Int,
  defect: DefectId,
  edge: Edge,
  pin: Pin,
  deepest_after: Distance,  // The furthest that the camera went from this mark on.
  is_held: Bool = false,    // Whether it was moved to keep the order, which gets one warning.
}

// Something in the run that couldn't be taken at its word.
pub type Doubt =
  | joint_not_used(name: Text)
  | outside_pipe(DefectId)
  | beyond_reach(DefectId)
  | held_in_order(DefectId)
  | far_from_earlier(DefectId)
  | far_from_first(DefectId)

pub data Warning { line: Int, doubt: Doubt }

// How far outside a defect a later mark may be, and still be taken for the same one.
const margin: Distance = 1000

// The marks are in the order they were made.
pub type Placement {
  pub readonly entry: Manhole,
  pub readonly reach: Distance,
  pub readonly marks: List<Mark>,
  pub readonly used_joints: List<Text>,  // A name for each meeting that was used.
  pub readonly sections: List<Section>,
  pub readonly warnings: List<Warning>,
}
  claim are_in_order(@marks) and are_distinct(@marks)
  claim every mark in @marks { mark.pin.depth <= mark.deepest_after <= @reach }
  claim sections.run_inward(@sections)

pub spec fn are_in_order(marks: [Mark]) -> Bool {
  every a in marks {
    every b in marks {
      if a.pin.count <= b.pin.count { a.pin.depth <= b.pin.depth }
    }
  }
}

// Whether each defect has at most one start and one end.
pub spec fn are_distinct(marks: [Mark]) -> Bool {
  every later in 0..marks.size {
    every earlier in 0..later {
      marks[earlier].defect != marks[later].defect or marks[earlier].edge != marks[later].edge
    }
  }
}

pub fn place_all(run: Run) -> List<Placement> {
  claim every placement in result { placement.reach <= run.pipe_length }

  run.surveys.map(survey => place(survey, run.pipe_length, run.wheel))
}

pub fn place(survey: Survey, pipe_length: Distance, wheel: Wheel) -> Placement {
  claim result.entry == survey.entry and result.reach <= pipe_length

  // The reach is never further than some point that the camera was at, wherever the cable slipped.
  claim last track.follow returned followed and has_reached(followed.route, result.reach)

  // The used joints and the sections are those of the route that placed the marks.
  claim last track.follow returned followed
    and result.used_joints == followed.used_joints
    and result.sections == sections.measure(followed.route.correction.scale)

  // Every start and end is placed, from the first line that marks it, and nothing else is.
  claim every event in survey.events {
    if event.action is :mark(defect, edge) {
      any mark in result.marks { mark.defect == defect and mark.edge == edge }
    }
  }

  claim every mark in result.marks {
    track.is_first_mark(survey.events, mark.line, mark.defect, mark.edge)
  }

  place_notes(track.follow(survey, pipe_length, wheel), survey.entry, pipe_length)
}

fn place_notes(followed: Track, entry: Manhole, pipe_length: Distance) -> Placement {
  claim result.entry == entry and result.reach <= pipe_length
  claim result.reach == reaches_of(followed.route, pipe_length)[0]
  claim result.marks.size == followed.notes.size
  claim every at, note in followed.notes { is_made_from(result.marks[at], note) }

  // Unless a joint shows slip, the reach is just where the most cable was out.
  claim if followed.route.correction.has_no_slip() {
    deepest = followed.route.correction.scale.depth_at(followed.route.now().highest)
    result.reach == deepest.clamp(0, pipe_length)
  }

  // A mark is where the joints put it, or else its line has a warning.
  claim every at, mark in result.marks {
    mark.pin.depth == followed.route.depth_of(followed.notes[at].reading)
      or any warning in result.warnings { warning.line == mark.line }
  }

  // Unless a joint shows slip, a mark's depth goes by its count alone. So no amount of backing up
  // between a defect's start and its end adds to its length.
  claim if followed.route.correction.has_no_slip() {
    every mark in result.marks {
      mark.pin.depth
        == followed.route.correction.scale.depth_at(mark.pin.count).clamp(0, pipe_length)
    }
  }

  // A mark more than a metre outside a defect that was already ended is never ignored silently.
  claim every late in followed.late_marks {
    depth = followed.route.depth_of(late.reading).clamp(0, result.reach)
    if is_far_outside(depth, late.defect, result.marks) {
      result.warnings.has(Warning { line: late.line, doubt: :far_from_first(late.defect) })
    }
  }

  reaches = reaches_of(followed.route, pipe_length)
  var warnings = followed.unused_joints.map(joint => {
    Warning { line: joint.line, doubt: :joint_not_used(joint.name) }
  })

  var marks = propose_marks(followed, reaches, pipe_length, edit warnings)
  prove if followed.route.correction.has_no_slip() {
    are_in_order(marks) and every mark in marks {
      mark.pin.depth
        == followed.route.correction.scale.depth_at(mark.pin.count).clamp(0, pipe_length)
    }
  } by {
    reach_is_at_the_highest_count(followed.route, pipe_length, reaches[0])
    scale.keeps_order(followed.route.correction.scale)
  }

  hold_in_order(edit marks, edit warnings)
  warnings.extend(stray_marks(followed, marks, reaches[0]))
  prove every at, mark in marks {
    mark.pin.depth == followed.route.depth_of(followed.notes[at].reading)
      or any warning in warnings { warning.line == mark.line }
  }

  warnings.sort_by(warning => warning.line)
  Placement {
    entry,
    reach: reaches[0],
    marks,
    used_joints: followed.used_joints,
    sections: sections.measure(followed.route.correction.scale),
    warnings,
  }
}

spec fn is_made_from(mark: Mark, note: Note) -> Bool {
  (mark.line, mark.defect, mark.edge, mark.pin.count)
    == (note.line, note.defect, note.edge, note.reading.count)
}

// Puts each mark where the joints do, but only in pipe that the camera reached.
fn propose_marks(
  followed: Track,
  reaches: [Distance],
  pipe_length: Distance,
  edit warnings: List<Warning>,
) -> List<Mark> {
  require reaches.size > 0
  claim result.size == followed.notes.size
  claim every at, mark in result {
    corrected = followed.route.depth_of(followed.notes[at].reading)
    reach = reaches[0]
    is_made_from(mark, followed.notes[at])
      and not mark.is_held
      and mark.pin.depth == corrected.clamp(0, reach)
      and mark.pin.depth <= mark.deepest_after <= reach
      and (mark.pin.depth == corrected or any warning in warnings { warning.line == mark.line })
  }

  reach = reaches[0]
  deepest_in_leg = followed.deepest_after_each()
  var marks = List<Mark>()
  for at, note in followed.notes {
    corrected = followed.route.depth_of(note.reading)
    pin = Pin { count: note.reading.count, depth: corrected.clamp(0, reach) }
    if pin.depth != corrected {
      is_outside = corrected < 0 or reach == pipe_length
      doubt: Doubt = if is_outside {
        :outside_pipe(note.defect)
      } else {
        :beyond_reach(note.defect)
      }

      warnings.push(Warning { line: note.line, doubt })
    }

    later_reach = reaches[note.leg + 1]
    furthest = furthest_after_mark(followed.route, note.reading, deepest_in_leg[at], later_reach)
    deepest_after = furthest.clamp(pin.depth, reach)
    marks.push(Mark { line: note.line, defect: note.defect, edge: note.edge, pin, deepest_after })
  }

  marks
}

// Warns of each mark that's too far from its ended defect, as when a name is used twice.
fn stray_marks(followed: Track, marks: [Mark], reach: Distance) -> List<Warning> {
  claim every late in followed.late_marks {
    if is_far_outside(followed.route.depth_of(late.reading).clamp(0, reach), late.defect, marks) {
      result.has(Warning { line: late.line, doubt: :far_from_first(late.defect) })
    }
  }

  var warnings = List<Warning>()
  if followed.late_marks.is_empty() { return warnings }

  depths = Map.of(marks, mark => ((mark.defect, mark.edge), mark.pin.depth))
  for late in followed.late_marks {
    (start, end) = (depths[(late.defect, :start)], depths[(late.defect, :end)])
    depth = followed.route.depth_of(late.reading).clamp(0, reach)
    if depth < min(start, end) - margin or depth > max(start, end) + margin {
      warnings.push(Warning { line: late.line, doubt: :far_from_first(late.defect) })
    }
  }

  warnings
}

// Whether the depth is over a metre short of all the defect's marks, or over a metre beyond them.
spec fn is_far_outside(depth: Int, defect: DefectId, marks: [Mark]) -> Bool {
  (every mark in marks { mark.defect != defect or mark.pin.depth - depth > 1000 })
    or every mark in marks { mark.defect != defect or depth - mark.pin.depth > 1000 }
}

fn hold_in_order(edit marks: List<Mark>, edit warnings: List<Warning>) {
  claim are_in_order(marks)
  claim if are_in_order(old marks) { marks == old marks }
  claim marks.map(mark => mark.pin) == order.keep_order((old marks).map(mark => mark.pin))
  claim marks.size == (old marks).size
  claim every mark in marks {
    any other in old marks { other.pin.depth == mark.pin.depth }
  }

  move_marks(edit marks, order.keep_order(marks.map(mark => mark.pin)), edit warnings)
}

// Keeps a survey's marks on their sides of limits that earlier surveys set.
pub fn hold_to_limits(edit marks: List<Mark>, limits: [Pin], edit warnings: List<Warning>) {
  claim every mark in marks { order.respects(mark.pin, limits) }
  claim are_in_order(marks)
  claim marks.size == (old marks).size
  claim if are_in_order(old marks) {
    every at, mark in old marks { marks[at] == held(mark, limits) }
  }

  move_marks(edit marks, order.keep_sides(marks.map(mark => mark.pin), limits), edit warnings)
}

pub spec fn held(mark: Mark, limits: [Pin]) -> Mark {
  moved(mark, Pin { ..mark.pin, depth: order.held_depth(mark.pin, limits) })
}

pub fn move_marks(edit marks: List<Mark>, pins: [Pin], edit warnings: List<Warning>) {
  require pins.size == marks.size
  claim marks.size == (old marks).size
  claim every at, mark in old marks { marks[at] == moved(mark, pins[at]) }
  claim every warning in old warnings { warnings.has(warning) }
  claim every at, mark in old marks {
    mark.pin == pins[at] or mark.is_held or any warning in warnings { warning.line == mark.line }
  }

  for at, pin in pins { marks[at].move_to(pin, edit warnings) }
}

spec fn moved(mark: Mark, pin: Pin) -> Mark {
  if mark.pin == pin { return mark }
  Mark { ..mark, pin, is_held: true, deepest_after: max(mark.deepest_after, pin.depth) }
}

fn Mark.move_to(edit self, pin: Pin, edit warnings: List<Warning>) {
  if @pin == pin { return }
  if not @is_held {
    warnings.push(Warning { line: @line, doubt: :held_in_order(@defect) })
  }

  @is_held = true
  @pin = pin
  @deepest_after = max(@deepest_after, pin.depth)
}
