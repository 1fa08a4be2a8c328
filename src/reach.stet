// Decides how far a camera surely went: a survey's reach, and the end of a defect that was left
// open.
//
// A share of slip is a guess, and no reason to say that pipe was seen. So in each leg, the camera
// is taken to have been at the deepest of just three points:
// - the joint that the leg starts at
// - the point with the most cable out, less any of that which may be slack
// - the leg's last look, if its last joint showed slip.
import ./correction { Correction }
import ./pipe { Distance }
import ./reading { Reading }
import ./route { Leg, Route }
import ./scale
import ./trip { Trip, slack_in }
import ./turns { Turns }

// For each leg, returns the furthest that the camera went from its start on, and then 0 for the end
// of the survey. The survey's reach is the first. The camera can't leave the pipe, so any cable
// beyond its length is slack.
pub fn reaches_of(route: Route, pipe_length: Distance) -> List<Distance> {
  claim result.size == route.legs.size + 1
  claim every from, reach in result { is_reach(route, from, pipe_length, reach) }
  claim has_reached(route, result[0])

  var reaches = List<Distance>.filled(route.legs.size + 1, 0)
  for at, leg in reverse route.legs {
    furthest = max(furthest_after(route.correction, leg.start, leg.deepest), leg.start_depth)
    reaches[at] = max(reaches[at + 1], min(furthest, pipe_length))
  }

  reaches
}

// Returns how far a defect runs if it's started at `mark` and never ended, before that's kept
// within the survey's reach. `deepest` has the most cable out in the rest of the mark's leg, and
// `later_reach` is the reach of the legs after that.
pub fn furthest_after_mark(route: Route, mark: Reading, deepest: Reading, later_reach: Int) -> Int {
  surely = max(furthest_after(route.correction, mark, deepest), later_reach)

  // On a trip, the deepest point takes only its share of the slip, as an end that was marked there
  // would. Before a trip it has no share, so its corrected count may still have all the slack in
  // it.
  if route.correction.is_on_trip(deepest) { max(surely, route.depth_of(deepest)) } else { surely }
}

// Returns how far the camera surely went after `first`, in a leg whose most cable since then was
// out at `deepest`. That may be slack, which mustn't take back the leg's last look.
fn furthest_after(correction: Correction, first: Reading, deepest: Reading) -> Int {
  claim result == 0 or result == least_depth_of(correction, deepest) or any turn: Reading {
    correction.has_look_at(turn) and result == least_depth_of(correction, turn)
  }

  claim if deepest.count > first.count { result >= least_depth_of(correction, deepest) }

  if deepest.count <= first.count { return 0 }
  at_most_cable = least_depth_of(correction, deepest)
  look = correction.next_slipped_leg(deepest)?.look else return at_most_cable
  if look.turn.travel() <= first.travel() { return at_most_cable }
  max(at_most_cable, least_depth_of(correction, look.turn))
}

// How deep the camera was at least, wherever on its trip the cable slipped.
fn least_depth_of(correction: Correction, reading: Reading) -> Int {
  // No more is taken off than the slack that the next joint showed.
  claim if correction.next_slipped_leg(reading) is some(leg) {
    result >= correction.scale.depth_at(reading.count - max(leg.earlier, leg.earlier + leg.slip))
  } else {
    result == correction.depth_of(reading)
  }

  // It's no deeper than a mark would be.
  claim result <= correction.depth_of(reading)
  claim every depth: Distance {
    if is_within(correction, reading, depth) { result <= depth }
  }

  proof scale.more_cable_is_never_nearer(correction.scale)
  correction.scale.depth_at(reading.count - most_slip_at(correction, reading))
}

// The most slip that may be in a reading's count. Up to its leg's last look, that's only the look's
// part of the slack. After it, it's all of the slack. Slip below zero isn't counted until its
// joint.
pub fn most_slip_at(correction: Correction, reading: Reading) -> Int {
  leg = correction.next_slipped_leg(reading) else return correction.total_slip
  if reading.travel() <= leg.from { return leg.earlier }
  if reading.travel() <= leg.look.turn.travel() { return leg.earlier + leg.look.slack }
  leg.earlier + slack_in(leg.slip)
}

// The last turn that counts toward the reach without all of a joint's slack being taken off, and
// how much of that is taken to have been out already.
pub data Look { turn: Reading, slack: Int = 0 }

// Returns the last look of a leg that ends now, at a joint that shows `slack`. It's found at once,
// since a leg's turns aren't kept.
pub fn last_look(turns: Turns, trip: Trip, slack: Int) -> Look {
  claim result.turn == trip.start or turns.has(result.turn)

  if turns.way_out() >= slack { return Look { turn: trip.start } }

  // The way out is too short, so cable that's only been paid out again may all be slack.
  if trip.start.count <= turns.start.highest { return Look { turn: turns.start } }

  // Nor is the most cable a look, unless a reversal starts there. It's just where a push ended.
  is_reversal = trip.start != turns.top or turns.in_again > turns.longest
  turn = if is_reversal { trip.start } else { turns.reversals.last()?.start else turns.start }
  Look { turn, slack: max(turn.count - most_cable_less_slack(turns, slack), 0) }
}

// Takes the slack off the most cable. Each reversal gives back as much as it's longer than all
// before it, up to its own start. There's no length at which one begins to count in full, since a
// rock can make it a step longer, and that mustn't add more than a step.
fn most_cable_less_slack(turns: Turns, slack: Int) -> Int {
  claim result >= turns.top.count - slack

  var most = turns.top.count - slack, longest = 0
  for reversal in turns.reversals {
    most = max(most, min(most + reversal.length() - longest, reversal.start.count))
    longest = reversal.length()
  }

  max(most, min(most + turns.in_again - longest, turns.top.count))
}

// The rest of this file is only for claims.

// Whether it's no later than the trip's start, and leaves some travel for any slack to come off.
pub spec fn Look.suits(self, trip: Trip, slack: Int, travel_at_joint: Int) -> Bool {
  @turn.travel() <= trip.start.travel()
    and 0 <= @slack <= slack
    and (slack == 0 or @turn.travel() < travel_at_joint)
}

// Whether the reading shows no pipe beyond a joint of that depth, whatever slip is found later.
pub spec fn is_within(correction: Correction, reading: Reading, depth: Int) -> Bool {
  reading.travel() <= correction.settled.travel() and any anchor in correction.scale.anchors {
    anchor.depth == depth and reading.count - most_slip_at(correction, reading) <= anchor.count
  }
}

// Whether the camera was at least that deep at some moment of the route, both by its corrected
// count and wherever on a trip the cable slipped.
pub spec fn has_reached(route: Route, depth: Int) -> Bool {
  any reading: Reading {
    is_at_joint = any anchor in route.correction.scale.anchors {
      depth <= anchor.depth and route.correction.is_fixed(reading, anchor.depth)
    }

    reading.is_during(route.taken)
      and depth <= route.correction.depth_of(reading)
      and (is_at_joint or depth <= least_depth_of(route.correction, reading))
  }
}

// Whether `reach` is the depth of the furthest joint or deepest point in the legs from `from` on.
pub spec fn is_reach(route: Route, from: Int, pipe_length: Int, reach: Int) -> Bool {
  0 <= reach <= pipe_length
    and every at in max(from, 0)..route.legs.size {
      reach >= min(furthest_in(route, route.legs[at]), pipe_length)
    }
    and (reach == 0
      or any at in max(from, 0)..route.legs.size { reach <= furthest_in(route, route.legs[at]) })
}

spec fn furthest_in(route: Route, leg: Leg) -> Int {
  max(furthest_after(route.correction, leg.start, leg.deepest), leg.start_depth)
}

// Unless a joint shows slip in a reversal, the reach is just where the most cable was ever out.
pub proof fn reach_is_at_the_highest_count(route: Route, pipe_length: Distance, reach: Distance) {
  require route.correction.has_no_slip(), is_reach(route, 0, pipe_length, reach)

  claim reach == route.correction.scale.depth_at(route.now().highest).clamp(0, pipe_length)

  scale.more_cable_is_never_nearer(route.correction.scale)
}
