// What a crew relies on when a joint shows slip, whichever rule shares it out. Most of these tests
// compare a drawn survey with one that's nearly the same.
import ./placing { Placement }
import ./scripts { from_a, placed, track_of }

type Place = Int where 0 <= it <= 700
type Joint = Int where 1 <= it <= 3
type Slip = Int where -40 <= it <= 40

// The camera goes to each place in turn, and then to the joint, where the count is out by `slip`.
data Outing { places: List<Place>, joint: Joint, slip: Slip }

// Returns a script that begins by going in to J1.
fn drive(outings: [Outing]) -> List<Text> {
  var lines: List<Text> = ["200", "at J1"], depth = 200
  for Outing { places, joint, slip } in outings {
    for place in places {
      lines.push("{place - depth}")
      depth = place
    }

    lines.extend(["{200 * joint + slip - depth}", "at J{joint}"])
    depth = 200 * joint
  }

  lines
}

test "a wheel that rocks, anywhere, adds a step at most" (outings: [Outing; 3], rocks: u8) {
  lines = drive(outings)
  steady = placed(from_a(lines))
  rocking: Text = "-1; 1" + "; -1; 1".repeat(rocks / 8)
  for at in 0..=lines.size {
    rocked = placed(from_a(lines[..at] + [rocking] + lines[at..]))
    if rocked.used_joints == steady.used_joints { expect rocked.reach <= steady.reach + 1 }
  }
}

// Turns the wheel, and starts a new defect after every ten steps.
fn mark_along(edit lines: List<Text>, steps: Int) {
  for _ in 0..steps.abs() / 10 { lines.extend(["{10 * steps.sign()}", "start d{lines.size}"]) }
  lines.push("{steps % 10}")
}

// Where the joints put each mark, before any is moved to keep the order.
fn corrected(lines: [Text]) -> List<Int> {
  followed = track_of(from_a(lines))
  followed.first_marks.map(first => followed.route.depth_of(first.reading))
}

type Tens = Int where 5 <= it <= 15

test "slip is even over a trip back and in again, whatever an earlier trip counted" (
  earlier: Slip,
  tens: Tens,
  slip: Slip,
) {
  // After J1 the camera backs up further, or doesn't, and goes in to a joint.
  (back, joint) = each((10 * tens, 1), (10 * tens, 2), (0, 2))
  forward = back + 200 * (joint - 1) + slip
  if 2 * forward < back { return }  // That would be a way out, with an overshoot.
  var lines: List<Text> = ["200; at J1; 200; at J2; {earlier - 200}; at J1"]
  mark_along(edit lines, -back)
  mark_along(edit lines, forward)
  for at, depth in corrected(lines + ["at J{joint}"]) {
    steps = 10 * (at + 1)
    counted = 200 - back + (steps - back).abs()
    expect depth == counted + (-slip * steps).floor_div(back + forward)
  }
}

test "a step more or less on an earlier trip hardly moves anything" (tens: Tens, slip: Slip) {
  // The two trips have no joint between them, and turn at nearly the same places.
  steps = 10 * tens + 5
  if 2 * (steps + slip) <= steps + 2 { return }  // The second may be a way out, with an overshoot.
  (further_back, further_in) = (each(-1, 0, 1), each(-1, 0, 1))
  [level, uneven] = [(0, 0), (further_back, further_in)].map(((back, forward)) => {
    var lines: List<Text> = ["200; at J1"]
    for move in [-steps - back, steps + back + forward, -steps - forward, steps + slip] {
      mark_along(edit lines, move)
    }

    lines.push("at J1")
    corrected(lines) + [Int(placed(from_a(lines)).reach)]
  }) else panic("there are two surveys")

  // The step itself counts, as do the shares of going over it and back, and rounding.
  for at, depth in level { expect (uneven[at] - depth).abs() <= 5 }
}

// Marks a defect, and goes to each of the places between its start and its end. They and `length`
// are in steps from the start.
fn passed(before: [Text], places: [Int], length: Int, after: [Text]) -> Placement {
  var lines = before + ["start d"], last = 0
  for place in places + [length] {
    lines.push("{place - last}")
    last = place
  }

  placed(from_a(lines + ["end d"] + after))
}

fn length_in(placement: Placement) -> Int {
  (placement.marks[1].pin.depth - placement.marks[0].pin.depth).abs()
}

// The depths of that defect's start and end, and the joints that were used.
fn marked(before: [Text], places: [Int], length: Int, after: [Text]) -> (Int, Int, List<Text>) {
  placement = passed(before, places, length, after)
  (placement.marks[0].pin.depth, placement.marks[1].pin.depth, placement.used_joints)
}

type Tenths = Int where 0 <= it <= 10

test "going back over a defect, anywhere, adds nothing to its length" (
  outings: [Outing; 3],
  passes: List<Tenths>,
) {
  lines = drive(outings)
  for at, line in lines {
    length = line.to_int() else continue
    (before, after) = (lines[..at], lines[at + 1..])
    once = passed(before, [], length, after)
    places = [length, 0] + passes.map(tenths => length * tenths / 10)
    again = passed(before, places, length, after)
    if again.used_joints != once.used_joints { continue }

    // A mark that had to go level with the reach may follow it.
    is_cut_short = once.warnings.any(warning => warning.doubt is :beyond_reach(_))
    regained = if is_cut_short { max(again.reach - once.reach, 0) } else { 0 }
    expect length_in(again) <= length_in(once) + regained
  }
}

type Overshoot = Int where -50 <= it <= 50

test "nor does it move one on a slipping trip, even if the camera overshoots" (
  slip: Slip,
  passes: List<Overshoot>,
) {
  // Each has the way to the defect, and then the steps from its start to the next joint.
  (before, rest, joint) = each(
    ("400; -200", -200, "J1"),                   // On a way out.
    ("400; -380", -20, "J1"),                    // At its end, so a pass may go behind the joint.
    ("200; at J2; -200; at J1; 20", 180, "J2"),  // On a second way in, just after the joint.
    ("400; at J3; -400; 200", 200, "J3"),        // On the way in again, after backing up.
  )
  length = each(-20, 20)
  lines: List<Text> = ["200; at J1; {before}"]
  after: List<Text> = ["{rest - length + slip}; at {joint}"]
  expect marked(lines, passes.map(place => Int(place)), length, after)
    == marked(lines, [], length, after)
}

test "nor one that runs a step to each side of a joint, on a second way in" {
  before: List<Text> = ["200; at J1; 200; at J2; -200; at J1; -1"]
  after: List<Text> = ["139; at J2"]
  expect marked(before, [2, 0], 2, after) == marked(before, [], 2, after)
}
