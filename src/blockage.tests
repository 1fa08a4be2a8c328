// What a crew relies on when the camera is stuck at a joint, and cable goes out as slack.
import ./placing { Placement }
import ./scripts { from_a, placed }

fn uses_every_joint(placement: Placement) -> Bool {
  placement.warnings.all(warning => warning.doubt is not :joint_not_used(_))
}

type Place = Int where -40 <= it <= 60  // Steps of cable beyond J1, which is at 200.
type Push = Int where 1 <= it <= 100
type Pull = Int where 0 <= it <= 8

fn moves_to(places: [Place]) -> List<Text> {
  var lines = List<Text>(), last = 0
  for place in places {
    lines.push("{place - last}")
    last = place
  }

  lines
}

// Each ends at J1, without having passed it. The last two retrace enough steps for any push.
fn each_approach() -> List<Text> {
  way_in: Text = "200; at J1"
  [way_in + each("", "; -30; at J1", "; -1; 1".repeat(80), "; -4; 4".repeat(20))]
}

test "a last push shows no pipe beyond its joint, and pulling back adds only its own length" (
  places: List<Place>,
  push: Push,
  pull: Pull,
) {
  before = each_approach() + moves_to(places)
  back = each(0, Int(pull))
  after = placed(from_a(before + ["{push}; {-back}; at J1", each("", "at J1", "-200")]))
  slack = (places.last() else 0) + push - back
  if uses_every_joint(after) and (back == 0 or back < slack) {
    expect 200 + back <= after.reach <= max(placed(from_a(before)).reach, 200 + back)
  }
}

test "nor does it lengthen an open defect, even in pipe that was seen before" (
  places: List<Place>,
  push: Push,
  pull: Pull,
) {
  way_in: List<Text> = ["200; at J1; {each("0", "300; -300")}; at J1; start roots"]
  before = way_in + moves_to(places)
  after = placed(from_a(before + ["{push}; {-pull}; at J1"]))
  slack = (places.last() else 0) + push - pull
  if uses_every_joint(after) and pull < slack {
    expect after.marks[0].deepest_after
      <= max(placed(from_a(before)).marks[0].deepest_after, 200 + pull)
  }
}

// The turns are close together, so that a rock often changes which reversal is long enough.
test "one rock, anywhere among the nudges, adds a step at most" (places: [Place; 6]) {
  lines = each_approach() + moves_to(places) + ["at J1"]
  steady = placed(from_a(lines))
  for at in 1..lines.size {
    rocked = placed(from_a(lines[..at] + ["-1; 1"] + lines[at..]))
    if rocked.used_joints == steady.used_joints { expect rocked.reach <= steady.reach + 1 }
  }
}

type Nudge = Int where 1 <= it <= 10

test "nudging again between pushes adds nothing" (pushes: List<(Push, Nudge)>) {
  var lines: List<Text> = ["200; at J1; -10; 10"]
  for (push, nudge) in pushes {
    lines.push("{push}" + "; {-nudge}; {nudge}".repeat(push.ceil_div(2 * nudge)))
  }

  expect placed(from_a(lines + ["at J1"])).reach == 200
}

const nudged = "survey A; 200; at J1; -10; 10; -10; 10; -10; 10"

test "a longer reversal in the slack adds the difference, up to where it began" {
  (back, reach) = each((11, 201), (16, 206), (17, 207), (35, 225), (90, 225))
  expect placed("{nudged}; 25; {-back}; {back}; 25; at J1").reach == reach
}

test "a first one adds its own length" {
  expect placed("survey A; 200; at J1; 50; -10; 10; -10; 10; -10; 10; at J1").reach == 210
  expect placed("survey A; 200; at J1; 30; -30; 50; at J1").reach == 230
}

test "a way out that's as long as the slack that's left takes it all" {
  expect placed("{nudged}; 50; -24; at J1").reach == 224
  expect placed("{nudged}; 50; -25; at J1").reach == 250
}

test "a mark that's made in the slack goes level with the reach, with a warning" {
  placement = placed("{nudged}; start roots; 30; end roots; 20; at J1")
  expect placement.marks.map(mark => mark.pin.depth) == [200, 200]
  expect placement.warnings.map(warning => warning.doubt) == [:beyond_reach(0)]
}

test "so a second pass that adds to the reach may take that mark along" {
  // The longer pass starts the slipping trip, so the mark takes a share of the slack.
  (back, reach, end) = each((15, 205, 205), (30, 220, 200))
  placement = placed("{nudged}; start roots; 30; {-back}; {back}; end roots; 20; at J1")
  expect (placement.reach, placement.marks[1].pin.depth) == (reach, end)
}
