// Checks what slip on the way out to a joint leaves alone, of all that was seen before it.
import ./outcomes { Outcome, outcome_of }
import ./pipe { Manhole }

// The camera goes in from a joint, over a new defect, and is pulled back to the joint. On the way
// in it backs up inside the defect. On the way out the wheel is wrong by `slip` percent.
data Foray { before: u8, length: u8, back: u8, is_ended: Bool, beyond: u8, slip: Percent }
type Percent = Int where -50 <= it <= 50

fn drive_forays(entry: Manhole, forays: [Foray]) -> List<Text> {
  joint = if entry is :a { "J1" } else { "J3" }
  var lines: List<Text> = ["survey {entry.label}; +200; at {joint}"]
  for at, Foray { before, length, back, is_ended, beyond, slip } in forays {
    lines.push("{before}; start d{at}; -{back}; {back}; {length}")
    if is_ended { lines.push("end d{at}") }
    way_in = Int(before) + length + beyond
    lines.push("{beyond}; -{way_in + way_in * slip / 100}; at {joint}")
  }

  lines
}

test "slip on a way out moves nothing that was seen before it, whichever way in it follows" (
  entry: Manhole,
  earlier: List<Foray>,
  last: Foray,
) {
  expect outcome_of(drive_forays(entry, earlier + [last]))
    == outcome_of(drive_forays(entry, earlier + [Foray { ..last, slip: 0 }]))
}

fn last_and_highest_count(lines: [Text]) -> (Int, Int) {
  var count = 0, highest = 0
  for line in lines.join("; ").split_text("; ") {
    count += line.to_int() else 0
    highest = max(highest, count)
  }

  (count, highest)
}

fn reach_in(outcome: Outcome) -> Int { outcome.unseen?.0 else 1000 }

// Slack may take back two kinds of pipe on the last way in: what was seen after a reversal that's a
// third as long as the slip, and what was seen on cable that an earlier foray had out.
test "slack spares earlier forays, and new cable up to the first long reversal" (
  earlier: List<Foray>,
  way_in: List<u8>,
  slack: u8,
  way_out: u8,
) {
  // The camera goes to each of these depths beyond the joint, and a defect is left open at each.
  // The steady part ends where it backs up far enough for the slip, or else at the deepest.
  most = Int(way_in.max() else 0) + slack
  forays = drive_forays(:a, earlier)
  var lines = copy forays, steady = copy forays, depth = 0, top = 0, is_steady = true
  for at, next in way_in {
    lines.push("{Int(next) - depth}; start open{at}")
    depth = next
    if depth < top and 3 * (top - depth) >= (most - way_out).abs() { is_steady = false }
    if is_steady and depth >= top {
      top = depth
      steady = copy lines
    }
  }

  (count, paid_out) = last_and_highest_count(forays)
  is_new_cable = count + top > paid_out

  // The reversal is long enough for all the slip, and only the slack can have taken it further.
  after = outcome_of(lines + ["-300; +300; {most - depth}; -{way_out}; at J1"])
  before = outcome_of(steady)
  (reach, new_reach) = (reach_in(before), reach_in(after))
  kept = if is_new_cable { reach } else { min(reach, new_reach) }
  expect reach_in(outcome_of(forays)) <= kept
  expect kept <= new_reach <= max(reach, 200 + most)
  for name, parts in before.defects {
    ((from, to), (new_from, new_to)) = (parts[0], after.defects[name][0])
    expect new_from == min(from, kept) and new_to <= max(to, 200 + most)
    if is_new_cable { expect to <= new_to }
  }
}
