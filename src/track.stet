// Decodes a survey's pulses, follows its route, and keeps the reading at each mark. The count is
// the sum of the decoder's steps, so resetting the old logger's counter doesn't touch it.
import ./decoder { Decoder, Step }
import ./marks { FirstMark, MarkAfterEnd }
import ./pipe { Distance, Manhole, Wheel }
import ./reading { Reading, deeper }
import ./route { Route }
import ./run { DefectId, Edge, Event, Survey }

pub data UnusedJoint { line: Int, name: Text }

// The marks are in the order they were made.
pub type Track {
  pub readonly route: Route,
  pub readonly first_marks: List<FirstMark> = [],
  pub readonly marks_after_end: List<MarkAfterEnd> = [],
  pub readonly used_joints: List<Text> = [],
  pub readonly unused_joints: List<UnusedJoint> = [],
  marked: Set<(DefectId, Edge)> = Set(),
}
  // A mark is never forgotten, however the camera moves afterward.
  claim every method { @marked.has_all(old @marked) }
  claim every first in @first_marks { @marked.has((first.defect, first.edge)) }
  claim every (defect, edge) in @marked {
    any first in @first_marks { first.defect == defect and first.edge == edge }
  }

  claim every later in 0..@first_marks.size {
    every earlier in 0..later {
      @first_marks[earlier].defect != @first_marks[later].defect
        or @first_marks[earlier].edge != @first_marks[later].edge
    }
  }

  claim every first in @first_marks { first.reading.count <= @route.now().highest }

// Whether the line is the first among the events to make that mark.
pub spec fn is_first_mark(events: [Event], line: Int, defect: DefectId, edge: Edge) -> Bool {
  any at, event in events {
    event == Event { line, action: :mark(defect, edge) }
      and every earlier in 0..at { events[earlier].action != event.action }
  }
}

spec fn has_ended(events: [Event], done: Int, defect: DefectId) -> Bool {
  any at, event in events { at < done and event.action == :mark(defect, :end) }
}

spec fn is_anchored(joint: Str, survey: Survey, route: Route, pipe_length: Int) -> Bool {
  any event in survey.events {
    event.action is :at_joint(name, distance)
      and name == joint
      and any anchor in route.correction.scale.anchors {
        anchor.depth == if survey.entry is :a { distance } else { pipe_length - distance }
      }
  }
}

pub fn follow(survey: Survey, pipe_length: Distance, wheel: Wheel) -> Track {
  // Each event is added once, in order.
  claim Track.add.calls.size == survey.events.size
  claim before Track.add(_, event, _, _, _) { survey.events.get(Track.add.calls.size) == event }

  claim every event in survey.events {
    if event.action is :mark(defect, edge) {
      any first in result.first_marks { first.defect == defect and first.edge == edge }
    }
  }

  claim every first in result.first_marks {
    is_first_mark(survey.events, first.line, first.defect, first.edge)
  }

  // No mark that follows its defect's end is lost.
  claim every at, event in survey.events {
    if event.action is :mark(defect, _) and has_ended(survey.events, at, defect) {
      any again in result.marks_after_end { again.line == event.line and again.defect == defect }
    }
  }

  // A joint that's listed as used was named in this survey, and anchors its scale.
  claim every name in result.used_joints { is_anchored(name, survey, result.route, pipe_length) }

  var decoder = Decoder.open(), track = Track { route: Route.new(wheel) }
  for event in survey.events { track.add(event, edit decoder, survey.entry, pipe_length) }

  track
}

fn Track.add(
  edit self,
  event: Event,
  edit decoder: Decoder,
  entry: Manhole,
  pipe_length: Distance,
) {
  // A reset changes nothing, and a mark changes nothing about the route.
  claim if event.action is :reset { identical(self, old self) }
  claim if event.action is :mark(_, _) { identical(@route, old @route) }
  claim if event.action is not :pulses(_) { Decoder.decode never called }
  claim before Route.advance(_, steps) { last Decoder.decode returned decoded and decoded == steps }

  // Only a first mark is added to those, and nothing changes where an earlier one was made.
  claim if event.action is :mark(defect, edge) and not (old @marked).has((defect, edge)) {
    @first_marks.size == (old @first_marks).size + 1
      and @first_marks.last() is some(first)
      and (first.line, first.defect, first.edge, first.reading)
        == (event.line, defect, edge, @route.now())
  } else {
    @first_marks.size == (old @first_marks).size
  }

  claim every at, first in old @first_marks {
    @first_marks[at] == FirstMark { ..first, deepest: @first_marks[at].deepest }
  }

  claim if event.action is :mark(defect, _) and (old @marked).has((defect, :end)) {
    @marks_after_end
      == old @marks_after_end + [MarkAfterEnd { line: event.line, defect, reading: @route.now() }]
  } else {
    @marks_after_end == old @marks_after_end
  }

  // A joint that fits starts a leg at its depth from this manhole, and any other is left out.
  claim if event.action is :at_joint(name, distance) {
    depth = if entry is :a { distance } else { pipe_length - distance }
    now = (old @route).now()
    if (old @route).correction.fits(now, depth) {
      @route.legs.last() is some(leg) and leg.start == now and leg.start_depth == depth
    } else {
      identical(@route, old @route) and @unused_joints.has(UnusedJoint { line: event.line, name })
    }
  }

  // Only a joint that fits is listed as used, and no anchor is ever dropped.
  claim every anchor in old @route.correction.scale.anchors {
    @route.correction.scale.anchors.has(anchor)
  }

  claim if event.action is :at_joint(name, distance)
      and (old @route).correction.fits((old @route).now(), entry.convert(pipe_length, distance)) {
    @used_joints == old @used_joints + [name]
  } else {
    @used_joints == old @used_joints
  }

  match event.action {
    :pulses(burst) => burst.each_batch(samples => @advance(decoder.decode(samples)))
    :reset => {}
    :at_joint(name, distance) => @meet_joint(event.line, name, entry.convert(pipe_length, distance))
    :mark(defect, edge) => @mark(event.line, defect, edge)
  }
}

fn Track.advance(edit self, steps: [Step]) {
  deepest = @route.advance(steps)
  leg = @route.current_leg()
  if edit @first_marks.last() is some(first) and first.leg == leg {
    first.deepest = deeper(first.deepest, deepest)
  }
}

fn Track.meet_joint(edit self, line: Int, name: Str, depth: Distance) {
  if @route.meet_joint(depth) {
    @used_joints.push(name)
  } else {
    @unused_joints.push(UnusedJoint { line, name })
  }
}

fn Track.mark(edit self, line: Int, defect: DefectId, edge: Edge) {
  // Passing a defect's start or end again moves nothing, and the first time is never lost.
  claim if (old @marked).has((defect, edge)) {
    identical(self, Track { ..old self, marks_after_end: @marks_after_end })
  } else {
    @first_marks.last() is some(first)
      and (first.line, first.defect, first.edge, first.reading)
        == (line, defect, edge, @route.now())
  }

  claim @marked.has((defect, edge))

  now = @route.now()
  if @marked.has((defect, :end)) {
    @marks_after_end.push(MarkAfterEnd { line, defect, reading: now })
  }

  if @marked.has((defect, edge)) { return }
  @marked.add((defect, edge))
  @first_marks.push(FirstMark {
    line,
    defect,
    edge,
    reading: now,
    leg: @route.current_leg(),
    deepest: now,
  })
}

// For each first mark, returns the reading at which the most cable was out in the rest of its leg.
pub fn Track.deepest_after_each(self) -> List<Reading> {
  var deepest = @first_marks.map(first => first.deepest)
  for at in reverse 1..@first_marks.size {
    if @first_marks[at - 1].leg == @first_marks[at].leg {
      deepest[at - 1] = deeper(deepest[at - 1], deepest[at])
    }
  }

  deepest
}
