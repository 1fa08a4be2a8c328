type Turn = Int where -40 <= it <= 60
type Joint = Int where 0 <= it <= 3
type Move = turn(Turn) | meet(Joint)

// The joints are met at random, so the run has every kind of slip and of mistake.
test "joints that are used land exactly, and no move is turned around" (moves: List<Move>) {
  var correction = Correction.new(1000), now = Reading {}
  var counts = List<Int>(), used = List<(Int, Int)>()
  for move in moves {
    if move is :turn(steps) {
      for _ in 0..steps.abs() {
        now.count += steps.sign()
        if now.count > now.highest_count {
          now.highest_count = now.count
        } else {
          now.retraced += 1
        }
      }
    }

    correction.add(now)
    if move is :meet(joint) and correction.use_joint(joint * 30) {
      used.push((counts.size, joint * 30))
    }

    counts.push(now.count)
  }

  depths = correction.depths()
  for (at, depth) in used { expect depths[at] == depth }
  for at in 1..counts.size {
    moved = (depths[at] - depths[at - 1]).sign()
    expect moved == 0 or moved == (counts[at] - counts[at - 1]).sign()
  }
}
