// Finds the trip that takes the slip that a joint has shown, and shares the slip over it. A trip
// goes back from its start to its lowest count, and then in to the joint. Either part may be empty.
//
// A point's share goes by its place on the trip, and never by the steps that were taken to get
// there. Otherwise a rocking wheel, or another pass over a defect, would draw the slip to itself.
import ./pipe { Count }
import ./reading { Reading }
import ./turns { Turns }

// The steps by which a count is too high, as a joint shows when it's met again. So a count is
// corrected by taking its slip off. Slip is below zero if the count is too low.
pub type Slip = Count

// Slip above zero is slack: cable that's out, but didn't take the camera any further.
pub fn slack_in(slip: Slip) -> Count { max(slip, 0) }

// The kinds of trip that can take a joint's slip. Each is named for how the camera came to the
// joint.
type Kind =
  | way_out                     // Straight back from the most cable, and far enough for the slip.
  | way_in                      // In again from the last joint, to a deeper one.
  | back_and_way_in             // The same, but it first backed on from the last joint.
  | back_and_in_again(Reading)  // Back from this turn, and in again.
  | since_most_cable            // Any other way.

// `is_deeper` is whether the joint is further in than the last one.
fn kind_of(turns: Turns, slip: Slip, is_deeper: Bool) -> Kind {
  (size, way_out) = (slip.abs(), turns.way_out())
  if way_out >= size and is_one_way(turns.top.count, turns.lowest, turns.now.count) {
    return :way_out
  }

  if is_deeper {
    return if began_by_backing_up(turns) { :back_and_way_in } else { :way_in }
  }

  // Unless the camera was clearly further in than the joint, the trip starts with a reversal.
  // It's the first that's long enough, and not the longest or the last, so that rocking can only
  // make the trip start sooner. A later start would add to the reach. A third is enough because the
  // slip may be in the way back, the way in again or the way out.
  if way_out < 2 * size
      and turns.reversals.first_where(one => 3 * one.length() >= size) is some(first) {
    return :back_and_in_again(first.start)
  }

  :since_most_cable
}

// Returns the trip for a joint that's met now, and shows `slip`.
pub fn trip_to_joint(turns: Turns, slip: Slip, is_deeper: Bool) -> Trip {
  claim turns.has(result.start)
  claim if turns.lowest == turns.now.count and 0 < slip.abs() <= turns.top.count - turns.now.count {
    result.start == turns.top
  }

  match kind_of(turns, slip, is_deeper) {
    :way_out | :since_most_cable => without_overshoot(trip_from(turns.top, turns))
    :way_in => without_overshoot(trip_from(turns.start, turns))
    :back_and_way_in => trip_from(turns.start, turns)
    :back_and_in_again(turn) => trip_from(turn, turns)
  }
}

// Whether the camera went behind the shallower of two counts by less than the way between them.
fn is_one_way(start: Count, lowest: Count, end: Count) -> Bool {
  min(start, end) - lowest < (start - end).abs()
}

// A step either way is only the wheel rocking.
fn began_by_backing_up(turns: Turns) -> Bool {
  (behind, beyond) = (turns.start.count - 1, turns.start.count + 1)
  turns.reversals.any(one => one.start.count <= beyond and one.lowest < behind)
    or (turns.top.count <= beyond and turns.lowest < behind)
}

fn trip_from(start: Reading, turns: Turns) -> Trip {
  var lows = List<Low>(), lowest = start.count
  for reversal in turns.reversals.filter(one => one.end > start.travel()) {
    lowest = min(lowest, reversal.lowest)
    lows.push(Low { travel: reversal.end, count: lowest })
  }

  Trip { start, lowest: min(lowest, turns.lowest), end: turns.now.count, lows }
}

// If the trip is mainly one way, this leaves out any going behind its shallower end.
fn without_overshoot(take trip: Trip) -> Trip {
  if not is_one_way(trip.start.count, trip.lowest, trip.end) { return trip }
  Trip { ..trip, lowest: min(trip.start.count, trip.end) }
}

// The lowest count of a trip so far, at the end of one of its reversals.
data Low { travel: Int, count: Count }

pub type Trip { pub readonly start: Reading, lowest: Count, end: Count, lows: List<Low> }
  where lowest <= start.count and lowest <= end

// Returns how much of the slip had built up by a reading that's on the trip. Rounds up, so that the
// corrected count is rounded down.
pub fn Trip.share(self, slip: Slip, reading: Reading) -> Int {
  claim never panics
  claim min(slip, 0) <= result <= max(slip, 0)

  done = @steps_to(reading)
  if done == 0 { return 0 }
  slip.mul_div(done, @length(), :ceiling) else panic("a share is no larger than the slip")
}

pub fn Trip.length(self) -> Int { (@start.count - @lowest) + (@end - @lowest) }

// How far along the trip the reading is. One that's beyond an end of it counts as level with that.
fn Trip.steps_to(self, reading: Reading) -> Int {
  claim 0 <= result <= @length()

  count = reading.count.clamp(@lowest, max(@start.count, @end))
  turn = max(@lowest_by(reading), @lowest)

  // Coming in from a turn that fell short of the lowest count is still the way back, for as far as
  // it fell short. So it hardly matters which of two nearly level turns is the lower.
  in_again = ((count - turn) - (turn - @lowest)).clamp(0, @end - @lowest)
  max(@start.count - count + 2 * in_again, 0)
}

// The lowest count from the trip's start to the reading.
fn Trip.lowest_by(self, reading: Reading) -> Count {
  passed = @lows.partition_point(low => low.travel <= reading.travel())
  min(reading.lowest, if passed == 0 { @start.count } else { @lows[passed - 1].count })
}
