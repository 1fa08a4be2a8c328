// Gives each of a survey's marks a depth, corrected by the joints that the camera met.
import ./holding
import ./marks { FirstMark, PlacedMark, are_distinct, are_in_order, same_defect_margin }
import ./order { Pin }
import ./pipe { Distance, Manhole, Wheel }
import ./reach { furthest_after_mark, has_reached, reach_is_at_the_highest_count, reaches_of }
import ./run { DefectId, Run, Survey }
import ./scale
import ./sections { Section }
import ./track { Track }
import ./warning { Doubt, Warning }

// The marks are in the order they were made.
pub type Placement {
  pub readonly entry: Manhole,
  pub readonly reach: Distance,
  pub readonly marks: List<PlacedMark>,
  pub readonly used_joints: List<Text>,  // A name for each meeting that was used.
  pub readonly sections: List<Section>,
  pub readonly warnings: List<Warning>,
}
  claim are_in_order(@marks) and are_distinct(@marks)
  claim every mark in @marks { mark.pin.depth <= mark.deepest_after <= @reach }
  claim sections.run_inward(@sections)

pub fn place_all(run: Run) -> List<Placement> {
  claim every placement in result { placement.reach <= run.pipe_length }

  run.surveys.map(survey => place(survey, run.pipe_length, run.wheel))
}

pub fn place(survey: Survey, pipe_length: Distance, wheel: Wheel) -> Placement {
  claim result.entry == survey.entry and result.reach <= pipe_length

  // The reach is never further than some point that the camera was at, wherever the cable slipped.
  claim last track.follow returned followed and has_reached(followed.route, result.reach)

  // The used joints and the sections are those of the route that placed the marks.
  claim last track.follow returned followed
    and result.used_joints == followed.used_joints
    and result.sections == sections.measure(followed.route.correction.scale)

  // Every start and end is placed, from the first line that marks it, and nothing else is.
  claim every event in survey.events {
    if event.action is :mark(defect, edge) {
      any mark in result.marks { mark.defect == defect and mark.edge == edge }
    }
  }

  claim every mark in result.marks {
    track.is_first_mark(survey.events, mark.line, mark.defect, mark.edge)
  }

  place_track(track.follow(survey, pipe_length, wheel), survey.entry, pipe_length)
}

fn place_track(followed: Track, entry: Manhole, pipe_length: Distance) -> Placement {
  claim result.entry == entry and result.reach <= pipe_length
  claim result.reach == reaches_of(followed.route, pipe_length)[0]
  claim result.marks.size == followed.first_marks.size
  claim every at, first in followed.first_marks { is_made_from(result.marks[at], first) }

  // Unless a joint shows slip, the reach is just where the most cable was out.
  claim if followed.route.correction.has_no_slip() {
    deepest = followed.route.correction.scale.depth_at(followed.route.now().highest)
    result.reach == deepest.clamp(0, pipe_length)
  }

  // A mark is where the joints put it, or else its line has a warning.
  claim every at, mark in result.marks {
    mark.pin.depth == followed.route.depth_of(followed.first_marks[at].reading)
      or any warning in result.warnings { warning.line == mark.line }
  }

  // Unless a joint shows slip, a mark's depth goes by its count alone. So no amount of backing up
  // between a defect's start and its end adds to its length.
  claim if followed.route.correction.has_no_slip() {
    every mark in result.marks {
      mark.pin.depth
        == followed.route.correction.scale.depth_at(mark.pin.count).clamp(0, pipe_length)
    }
  }

  // A mark more than a metre outside a defect that was already ended is never ignored silently.
  claim every again in followed.marks_after_end {
    depth = followed.route.depth_of(again.reading).clamp(0, result.reach)
    if is_far_outside(depth, again.defect, result.marks) {
      result.warnings.has(Warning { line: again.line, doubt: :far_from_first(again.defect) })
    }
  }

  reaches = reaches_of(followed.route, pipe_length)
  var warnings = followed.unused_joints.map(joint => {
    Warning { line: joint.line, doubt: :joint_not_used(joint.name) }
  })

  var marks = propose_marks(followed, reaches, pipe_length, edit warnings)
  prove if followed.route.correction.has_no_slip() {
    are_in_order(marks) and every mark in marks {
      mark.pin.depth
        == followed.route.correction.scale.depth_at(mark.pin.count).clamp(0, pipe_length)
    }
  } by {
    reach_is_at_the_highest_count(followed.route, pipe_length, reaches[0])
    scale.more_cable_is_never_nearer(followed.route.correction.scale)
  }

  holding.hold_in_order(edit marks, edit warnings)
  warnings.extend(far_mark_warnings(followed, marks, reaches[0]))
  prove every at, mark in marks {
    mark.pin.depth == followed.route.depth_of(followed.first_marks[at].reading)
      or any warning in warnings { warning.line == mark.line }
  }

  warnings.sort_by(warning => warning.line)
  Placement {
    entry,
    reach: reaches[0],
    marks,
    used_joints: followed.used_joints,
    sections: sections.measure(followed.route.correction.scale),
    warnings,
  }
}

spec fn is_made_from(mark: PlacedMark, first: FirstMark) -> Bool {
  (mark.line, mark.defect, mark.edge, mark.pin.count)
    == (first.line, first.defect, first.edge, first.reading.count)
}

// Puts each mark where the joints do, but only in pipe that the camera reached.
fn propose_marks(
  followed: Track,
  reaches: [Distance],
  pipe_length: Distance,
  edit warnings: List<Warning>,
) -> List<PlacedMark> {
  require reaches.size > 0
  claim result.size == followed.first_marks.size
  claim every at, mark in result {
    corrected = followed.route.depth_of(followed.first_marks[at].reading)
    reach = reaches[0]
    is_made_from(mark, followed.first_marks[at])
      and not mark.is_held
      and mark.pin.depth == corrected.clamp(0, reach)
      and mark.pin.depth <= mark.deepest_after <= reach
      and (mark.pin.depth == corrected or any warning in warnings { warning.line == mark.line })
  }

  reach = reaches[0]
  deepest_in_leg = followed.deepest_after_each()
  var marks = List<PlacedMark>()
  for at, first in followed.first_marks {
    corrected = followed.route.depth_of(first.reading)
    pin = Pin { count: first.reading.count, depth: corrected.clamp(0, reach) }
    if pin.depth != corrected {
      is_outside = corrected < 0 or reach == pipe_length
      doubt: Doubt = if is_outside {
        :outside_pipe(first.defect)
      } else {
        :beyond_reach(first.defect)
      }

      warnings.push(Warning { line: first.line, doubt })
    }

    later_reach = reaches[first.leg + 1]
    furthest = furthest_after_mark(followed.route, first.reading, deepest_in_leg[at], later_reach)
    deepest_after = furthest.clamp(pin.depth, reach)
    marks.push(PlacedMark {
      line: first.line,
      defect: first.defect,
      edge: first.edge,
      pin,
      deepest_after,
    })
  }

  marks
}

// Warns of each mark that's too far from its ended defect, as when a name is used twice.
fn far_mark_warnings(followed: Track, marks: [PlacedMark], reach: Distance) -> List<Warning> {
  claim every again in followed.marks_after_end {
    if is_far_outside(followed.route.depth_of(again.reading).clamp(0, reach), again.defect, marks) {
      result.has(Warning { line: again.line, doubt: :far_from_first(again.defect) })
    }
  }

  var warnings = List<Warning>()
  if followed.marks_after_end.is_empty() { return warnings }

  depths = Map.of(marks, mark => ((mark.defect, mark.edge), mark.pin.depth))
  for again in followed.marks_after_end {
    (start, end) = (depths[(again.defect, :start)], depths[(again.defect, :end)])
    depth = followed.route.depth_of(again.reading).clamp(0, reach)
    if depth < min(start, end) - same_defect_margin
        or depth > max(start, end) + same_defect_margin {
      warnings.push(Warning { line: again.line, doubt: :far_from_first(again.defect) })
    }
  }

  warnings
}

// Whether the depth is over a metre short of all the defect's marks, or over a metre beyond them.
spec fn is_far_outside(depth: Int, defect: DefectId, marks: [PlacedMark]) -> Bool {
  (every mark in marks { mark.defect != defect or mark.pin.depth - depth > 1000 })
    or every mark in marks { mark.defect != defect or depth - mark.pin.depth > 1000 }
}
