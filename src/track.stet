// Decodes a survey's pulses, follows its route, and keeps the reading at each mark. The count is
// the sum of the decoder's steps, so resetting the old logger's counter doesn't touch it.
import ./decoder { Decoder, Step }
import ./pipe { Distance, Manhole, Wheel }
import ./reading { Reading, deeper }
import ./route { Route }
import ./run { DefectId, Edge, Event, Survey }

// A mark as it was made.
pub data Note {
  line: Int,
  defect: DefectId,
  edge: Edge,
  reading: Reading,
  leg: Size,
  deepest: Reading,  // From here to the next note, or to the end of the leg.
}

pub data UnusedJoint { line: Int, name: Text }

// The notes are in the order they were made. A defect has at most one start and one end.
pub type Track {
  pub readonly route: Route,
  pub readonly notes: List<Note> = [],
  pub readonly unused_joints: List<UnusedJoint> = [],
  marked: Set<(DefectId, Edge)> = Set(),
}
  // A mark is never forgotten, however the camera moves afterward.
  claim every method { @marked.has_all(old @marked) }

pub fn follow(survey: Survey, pipe_length: Distance, wheel: Wheel) -> Track {
  var decoder = Decoder.open(), track = Track { route: Route.new(wheel) }
  for event in survey.events { track.add(event, edit decoder, survey.entry, pipe_length) }
  track
}

fn Track.add(
  edit self,
  event: Event,
  edit decoder: Decoder,
  entry: Manhole,
  pipe_length: Distance,
) {
  // A reset changes nothing, and a mark changes nothing about the route.
  claim if event.action is :reset { identical(self, old self) }
  claim if event.action is :mark(_, _) { identical(@route, old @route) }
  claim if event.action is not :pulses(_) { Decoder.decode never called }

  // A joint that fits starts a leg at its depth from this manhole, and any other is left out.
  claim if event.action is :at_joint(name, distance) {
    depth = if entry is :a { distance } else { pipe_length - distance }
    now = old @route.now
    if (old @route).correction.fits(now, depth) {
      @route.legs.last() is some(leg) and leg.start == now and leg.start_depth == depth
    } else {
      identical(@route, old @route) and @unused_joints.has(UnusedJoint { line: event.line, name })
    }
  }

  match event.action {
    :pulses(burst) => burst.each_batch(samples => @advance(decoder.decode(samples)))
    :reset => {}
    :at_joint(name, distance) => @meet_joint(event.line, name, entry.convert(pipe_length, distance))
    :mark(defect, edge) => @mark(event.line, defect, edge)
  }
}

fn Track.advance(edit self, steps: [Step]) {
  deepest = @route.advance(steps)
  leg = @route.current_leg()
  if edit @notes.last() is some(note) and note.leg == leg {
    note.deepest = deeper(note.deepest, deepest)
  }
}

fn Track.meet_joint(edit self, line: Int, name: Str, depth: Distance) {
  if not @route.meet_joint(depth) { @unused_joints.push(UnusedJoint { line, name }) }
}

fn Track.mark(edit self, line: Int, defect: DefectId, edge: Edge) {
  // Passing a defect's start or end again changes nothing, and the first time is never lost.
  claim if (old @marked).has((defect, edge)) {
    identical(self, old self)
  } else {
    @notes.last() is some(note)
      and (note.line, note.defect, note.edge, note.reading) == (line, defect, edge, @route.now)
  }

  claim @marked.has((defect, edge))

  if @marked.has((defect, edge)) { return }
  @marked.add((defect, edge))
  now = @route.now
  @notes.push(Note { line, defect, edge, reading: now, leg: @route.current_leg(), deepest: now })
}

// For each note, returns the reading at which the most cable was out in the rest of its leg.
pub fn Track.deepest_after_each(self) -> List<Reading> {
  var deepest = @notes.map(note => note.deepest)
  for at in reverse 1..@notes.size {
    if @notes[at - 1].leg == @notes[at].leg {
      deepest[at - 1] = deeper(deepest[at - 1], deepest[at])
    }
  }

  deepest
}
