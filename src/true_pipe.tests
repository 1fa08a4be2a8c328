// Checks that whole runs find the defects of a modelled pipe. The camera moves 50 mm at a time, and
// the crew marks all that it passes.
import ./outcomes { Outcome, outcome_of }
import ./pipe { Manhole }

const true_joints: List<(Text, Int)> = [("J1", 200), ("J2", 400), ("J3", 600)]

const true_defects: List<(Text, Int, Int)> = [
  ("near", 50, 150),
  ("across", 150, 450),
  ("spot", 500, 500),
  ("far", 550, 850),
]

type Stop = Int where 0 <= it <= 20

// The camera goes to each stop in turn.
data Tour { stops: List<Stop>, resets_at_stops: Bool }

fn joint_depths(entry: Manhole) -> List<Int> {
  true_joints.map(((_, at)) => if entry is :a { at } else { 1000 - at })
}

fn last_joint_by(entry: Manhole, depth: Int) -> Int {
  joint_depths(entry).filter(joint => joint <= depth).max() else 0
}

// What the crew says when the camera comes to a depth.
fn sights_at(entry: Manhole, depth: Int) -> List<Text> {
  here = if entry is :a { depth } else { 1000 - depth }
  var lines = List<Text>()
  for (name, at) in true_joints {
    if at == here { lines.push("at {name}") }
  }

  for (name, from, to) in true_defects {
    if here == if entry is :a { from } else { to } { lines.push("start {name}") }
    if here == if entry is :a { to } else { from } { lines.push("end {name}") }
  }

  lines
}

fn true_outcome(reach_a: Int, reach_b: Int) -> Outcome {
  seen_from_b = 1000 - reach_b
  var expected = Map<Text, List<(Int, Int)>>()
  for (name, from, to) in true_defects {
    var parts = List<(Int, Int)>()
    if from <= reach_a { parts.push((from, min(to, reach_a))) }
    if to >= seen_from_b { parts.push((max(from, seen_from_b), to)) }
    if parts.size == 2 and parts[0].1 >= parts[1].0 { parts = [(from, to)] }
    if not parts.is_empty() { expected[name] = parts }
  }

  Outcome {
    defects: expected,
    unseen: if reach_a < seen_from_b { (reach_a, seen_from_b) } else { none },
  }
}

// Returns the survey's lines and how deep it really went. `slack` is extra steps for each move
// between the manhole and the last joint that's reached.
fn drive(entry: Manhole, tour: Tour, slack: Int) -> (List<Text>, Int) {
  reach = 50 * (tour.stops.max() else 0)
  last_joint = last_joint_by(entry, reach)

  var lines: List<Text> = ["survey {entry.label}"], depth = 0
  for stop in tour.stops {
    while depth != 50 * stop {
      next = depth + 50 * (50 * stop - depth).sign()
      steps = if max(depth, next) <= last_joint { 50 + slack } else { 50 }
      lines.push("{steps * (next - depth).sign()}")
      depth = next
      lines += sights_at(entry, depth)
    }

    if tour.resets_at_stops { lines.push("reset") }
  }

  (lines, reach)
}

type Slack = Int where -20 <= it <= 20

test "the true pipe is found, whatever the reversals, resets and steady slip" (
  tour_a: Tour,
  tour_b: Tour,
  slack_a: Slack,
  slack_b: Slack,
) {
  (lines_a, reach_a) = drive(:a, tour_a, slack_a)
  (lines_b, reach_b) = drive(:b, tour_b, slack_b)
  expect outcome_of(each(lines_a + lines_b, lines_b + lines_a)) == true_outcome(reach_a, reach_b)
}

// The same pipe, with slip that differs between sections, between directions and between reversals.
// Each reversal goes back to a joint, since otherwise nothing shows its slip.

type Lost = Int where 0 <= it <= 15

// The camera goes in to `stop`, and back to a joint. The wheel loses steps in each move back.
data Return { stop: Stop, joint: u8, lost: Lost }

// `slack` is by section. At the end the camera is pulled out, and the wheel may lose steps or gain.
data SlippingTour { slack: [Slack; 3], returns: List<Return>, stop: Stop, lost: Lost, gains: Bool }

fn drive_slipping(entry: Manhole, tour: SlippingTour) -> (List<Text>, Int) {
  reach = 50 * max(tour.stop, tour.returns.map(one => one.stop).max() else 0)

  // Each depth that the camera heads for, and the steps that are lost in each move back to it.
  var goals = List<(Int, Int)>()
  for Return { stop, joint, lost } in tour.returns {
    passed = joint_depths(entry).filter(depth => depth <= 50 * stop)
    if passed.is_empty() { continue }
    goals.extend([(50 * stop, 0), (passed[joint % passed.size], lost)])
  }

  goals.extend([(reach, 0), (0, if tour.gains { -tour.lost } else { tour.lost })])

  var lines: List<Text> = ["survey {entry.label}"], depth = 0
  for (goal, lost) in goals {
    while depth != goal {
      next = depth + 50 * (goal - depth).sign()
      section = joint_depths(entry).count(joint => joint < max(depth, next))
      is_corrected = max(depth, next) <= last_joint_by(entry, reach)
      steps = 50 + if is_corrected { tour.slack[section] } else { 0 }
      lines.push("{if next > depth { steps } else { lost - steps }}")
      depth = next
      lines += sights_at(entry, depth)
    }
  }

  (lines, reach)
}

test "the true pipe is found when slip differs by section, direction and reversal" (
  tour_a: SlippingTour,
  tour_b: SlippingTour,
) {
  (lines_a, reach_a) = drive_slipping(:a, tour_a)
  (lines_b, reach_b) = drive_slipping(:b, tour_b)
  expect outcome_of(each(lines_a + lines_b, lines_b + lines_a)) == true_outcome(reach_a, reach_b)
}

test "defects that are marked only on the slipping way out are found too" (
  slack: [Slack; 3],
  lost: Lost,
  gains: Bool,
) {
  (lines, _) = drive_slipping(:a, SlippingTour { slack, returns: [], stop: 20, lost, gains })
  turn = lines.find_where(line => line.starts_with("-")) else panic("the camera is pulled out")
  way_in =
    lines[..turn].filter(line => not line.starts_with("start") and not line.starts_with("end"))

  // Going out, the crew comes to each defect's far edge first. The manhole stands for a joint.
  var way_out = List<Text>(), started = Set<Text>()
  for line in lines[turn..] {
    if line.cut(' ') is ("start" | "end", some(name)) {
      way_out.push(if started.has(name) { "end {name}" } else { "start {name}" })
      started.add(name)
    } else {
      way_out.push(line)
    }
  }

  expect outcome_of(way_in + way_out + ["joint A 0; at A"]) == true_outcome(1000, 0)
}
