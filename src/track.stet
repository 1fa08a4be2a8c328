// Decodes a survey's pulses, and keeps the count at each moment that matters. The count is the sum
// of the decoder's steps, so resetting the old logger's counter doesn't touch it.
import ./decoder { Decoder, Step }
import ./pipe { Count, Distance }
import ./run { DefectId, Edge, Survey }

pub type Reason =
  | deepest  // The camera went no deeper between the observations on either side of this.
  | joint(line: Int, name: Text, depth: Distance)
  | mark(line: Int, defect: DefectId, edge: Edge)

// The steps so far, either way, that didn't raise the highest count.
pub type Retraced = Count where it >= 0

pub data Reading {
  count: Count = 0,
  retraced: Retraced = 0,
  retraced_at_deepest: Retraced = 0,  // As it was when the count was last at its highest.
}

pub data Point { reading: Reading, reason: Reason }

// Returns the points in the order they happened. A defect has at most one start and one end.
pub fn follow(survey: Survey, pipe_length: Distance) -> List<Point> {
  var decoder = Decoder.open(), track = Track {}
  for event in survey.events {
    match event.action {
      :pulses(burst) => burst.each_batch(samples => {
        for step in decoder.decode(samples) { track.turn(step) }
      })
      :reset => {}
      :at_joint(name, distance) => {
        track.observe(:joint(event.line, name, survey.entry.convert(pipe_length, distance)))
      }
      :mark(defect, edge) => track.mark(event.line, defect, edge)
    }
  }

  track.note_deepest()
  take track.points
}

type Track {
  now: Reading = Reading {},
  highest_count: Count = 0,
  deepest_since_observation: Reading = Reading {},
  marked: Set<(DefectId, Edge)> = Set(),
  points: List<Point> = [],
}
  // A mark is never forgotten, however the camera moves afterward.
  claim every method { @marked.has_all(old @marked) }

fn Track.turn(edit self, step: Step) {
  @now.count += step
  if @now.count > @highest_count {
    @highest_count = @now.count
  } else {
    @now.retraced += step.abs()
  }

  if @now.count == @highest_count { @now.retraced_at_deepest = @now.retraced }
  if @now.count > @deepest_since_observation.count { @deepest_since_observation = @now }
}

fn Track.mark(edit self, line: Int, defect: DefectId, edge: Edge) {
  // Passing a defect's start or end again changes nothing, and the first time is never lost.
  claim if (old @marked).has((defect, edge)) {
    identical(self, old self)
  } else {
    @points.last() == Point { reading: @now, reason: :mark(line, defect, edge) }
  }

  claim @marked.has((defect, edge))

  if @marked.has((defect, edge)) { return }
  @marked.add((defect, edge))
  @observe(:mark(line, defect, edge))
}

fn Track.observe(edit self, take reason: Reason) {
  @note_deepest()
  @points.push(Point { reading: @now, reason })
}

fn Track.note_deepest(edit self) {
  @points.push(Point { reading: @deepest_since_observation, reason: :deepest })
  @deepest_since_observation = @now
}
