import ./decoder { Step }

type Turn = Int where -40 <= it <= 60
type Joint = Int where 0 <= it <= 3
type Move = turn(Turn) | meet(Joint)

// The joints are met at random, so the run has every kind of slip and of mistake.
test "joints that are used land exactly, and no move is turned around" (moves: List<Move>) {
  var correction = Correction.new(1000), turns = Turns.new(Reading {})
  var readings: List<Reading> = [turns.now], used = List<(Reading, Int)>()
  for move in moves {
    if move is :turn(steps) {
      for _ in 0..steps.abs() {
        turns.take_step(Step(steps.sign()))
        readings.push(turns.now)
      }
    }

    if move is :meet(joint) and correction.use_joint(turns, joint * 30) {
      used.push((turns.now, joint * 30))
      turns = Turns.new(turns.now)
    }
  }

  for (reading, depth) in used { expect correction.depth_of(reading) == depth }
  for at in 1..readings.size {
    // Only slip that's longer than its whole trip can outrun the wheel.
    if correction.next_slipped_leg(readings[at]) is some(leg)
        and readings[at].travel() >= leg.trip.start.travel()
        and leg.slip.abs() > leg.trip.length() {
      continue
    }

    moved = (correction.depth_of(readings[at]) - correction.depth_of(readings[at - 1])).sign()
    expect moved == 0 or moved == (readings[at].count - readings[at - 1].count).sign()
  }
}
