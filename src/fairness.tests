// What a crew relies on when a joint shows slip, whichever rule shares it out. Most of these tests
// compare a drawn survey with one that's nearly the same.
import ./placing { Placement }
import ./scripts { short_run }

fn placed(lines: [Text]) -> Placement {
  placing.place(short_run("survey A; {lines.join("; ")}").surveys[0], 1000, 1000)
}

type Place = Int where 0 <= it <= 700
type Joint = Int where 1 <= it <= 3
type Slip = Int where -40 <= it <= 40

// The camera goes to each place in turn, and then to the joint, where the count is out by `slip`.
data Outing { places: List<Place>, joint: Joint, slip: Slip }

// Returns a script that begins by going in to J1.
fn drive(outings: [Outing]) -> List<Text> {
  var lines: List<Text> = ["200", "at J1"], depth = 200
  for Outing { places, joint, slip } in outings {
    for place in places {
      lines.push("{place - depth}")
      depth = place
    }

    lines.extend(["{200 * joint + slip - depth}", "at J{joint}"])
    depth = 200 * joint
  }

  lines
}

test "a wheel that rocks, anywhere, adds nothing to the reach" (outings: [Outing; 3], rocks: u8) {
  lines = drive(outings)
  steady = placed(lines)
  rocking: Text = "-1; 1" + "; -1; 1".repeat(rocks / 8)
  for at in 0..=lines.size {
    rocked = placed(lines[..at] + [rocking] + lines[at..])
    if rocked.used_joints == steady.used_joints { expect rocked.reach <= steady.reach }
  }
}
