type Turn = Int where -40 <= it <= 60
type Joint = Int where 0 <= it <= 3
type Move = turn(Turn) | meet(Joint)

// The joints are met at random, so the run has every kind of slip and of mistake.
test "joints that are used land exactly, and no move is turned around" (moves: List<Move>) {
  var correction = Correction.new(1000), now = Reading {}
  var readings: List<Reading> = [now], used = List<(Reading, Int)>()
  var turns = Turns.new(now)
  for move in moves {
    if move is :turn(steps) {
      for _ in 0..steps.abs() {
        now.count += steps.sign()
        if now.count > now.highest { now.highest = now.count } else { now.retraced += 1 }
        turns.add(now)
        now.lowest = turns.lowest
        readings.push(now)
      }
    }

    if move is :meet(joint) and correction.use_joint(now, joint * 30, turns) {
      turns = Turns.new(now)
      used.push((now, joint * 30))
    }
  }

  for (reading, depth) in used { expect correction.depth_of(reading) == depth }
  for at in 1..readings.size {
    // Only slip that's longer than its whole trip can outrun the wheel.
    if correction.next_slipped_leg(readings[at]) is some(leg)
        and readings[at].travel() >= leg.trip.start.travel()
        and leg.slip.abs() > leg.trip.length() {
      continue
    }

    moved = (correction.depth_of(readings[at]) - correction.depth_of(readings[at - 1])).sign()
    expect moved == 0 or moved == (readings[at].count - readings[at - 1].count).sign()
  }
}
