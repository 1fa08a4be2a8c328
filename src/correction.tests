type Turn = Int where -40 <= it <= 60
type Joint = Int where 0 <= it <= 3
type Move = turn(Turn) | meet(Joint)

// The joints are met at random, so the run has every kind of slip and of mistake.
test "joints that are used land exactly, and no move is turned around" (moves: List<Move>) {
  var correction = Correction.new(1000), now = Reading {}, highest_count = 0
  var readings: List<Reading> = [now], used = List<(Reading, Int)>()
  var turn = now
  for move in moves {
    if move is :turn(steps) {
      for _ in 0..steps.abs() {
        now.count += steps.sign()
        if now.count > highest_count { highest_count = now.count } else { now.retraced += 1 }
        if now.count == highest_count { now.retraced_at_deepest = now.retraced }
        if now.count >= turn.count { turn = now }
        readings.push(now)
      }
    }

    if move is :meet(joint) and correction.use_joint(now, joint * 30, turn.retraced) {
      turn = now
      used.push((now, joint * 30))
    }
  }

  for (reading, depth) in used { expect correction.depth_of(reading) == depth }
  for at in 1..readings.size {
    moved = (correction.depth_of(readings[at]) - correction.depth_of(readings[at - 1])).sign()
    expect moved == 0 or moved == (readings[at].count - readings[at - 1].count).sign()
  }
}
