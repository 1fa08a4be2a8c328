// What a crew relies on when the camera is stuck at a joint, and cable goes out as slack.
import ./placing { Placement }
import ./scripts { short_run }

fn placed(lines: [Text]) -> Placement {
  placing.place(short_run("survey A; {lines.join("; ")}").surveys[0], 1000, 1000)
}

fn uses_every_joint(placement: Placement) -> Bool {
  placement.warnings.all(warning => warning.doubt is not :joint_not_used(_))
}

type Place = Int where -40 <= it <= 60  // Steps of cable beyond J1, which is at 200.
type Push = Int where 1 <= it <= 100
type Pull = Int where 0 <= it <= 8

fn moves_to(places: [Place]) -> List<Text> {
  var lines = List<Text>(), last = 0
  for place in places {
    lines.push("{place - last}")
    last = place
  }

  lines
}

// Each ends at J1, without having passed it. The last two retrace enough steps for any push.
fn each_approach() -> List<Text> {
  way_in: Text = "200; at J1"
  [way_in + each("", "; -30; at J1", "; -1; 1".repeat(80), "; -4; 4".repeat(20))]
}

test "a last push shows no pipe beyond its joint, and pulling back adds only its own length" (
  places: List<Place>,
  push: Push,
  pull: Pull,
) {
  before = each_approach() + moves_to(places)
  back = each(0, Int(pull))
  after = placed(before + ["{push}; {-back}; at J1", each("", "at J1", "-200")])
  slack = (places.last() else 0) + push - back
  if uses_every_joint(after) and (back == 0 or back < slack) {
    expect 200 + back <= after.reach <= max(placed(before).reach, 200 + back)
  }
}

test "nor does it lengthen an open defect, even in pipe that was seen before" (
  places: List<Place>,
  push: Push,
  pull: Pull,
) {
  way_in: List<Text> = ["200; at J1; {each("0", "300; -300")}; at J1; start roots"]
  before = way_in + moves_to(places)
  after = placed(before + ["{push}; {-pull}; at J1"])
  slack = (places.last() else 0) + push - pull
  if uses_every_joint(after) and pull < slack {
    expect after.marks[0].deepest_after <= max(placed(before).marks[0].deepest_after, 200 + pull)
  }
}

// The turns are close together, so that a rock often changes which reversal is long enough.
test "one rock, anywhere among the nudges, adds a step at most" (places: [Place; 6]) {
  lines = each_approach() + moves_to(places) + ["at J1"]
  steady = placed(lines)
  for at in 1..lines.size {
    rocked = placed(lines[..at] + ["-1; 1"] + lines[at..])
    if rocked.used_joints == steady.used_joints { expect rocked.reach <= steady.reach + 1 }
  }
}
