// Finds the trip that takes the slip that a joint has shown, and shares the slip over it. A trip
// goes back from its start to its lowest count, and then in to the joint. Either part may be empty.
//
// A point's share goes by its place on the trip, and never by the steps that were taken to get
// there. Otherwise a rocking wheel, or another pass over a defect, would draw the slip to itself.
import ./pipe { Count }
import ./reading { Reading }

// The steps by which a count is too high, as a joint shows when it's met again. So a count is
// corrected by taking its slip off. Slip is below zero if the count is too low.
pub type Slip = Count

// Slip above zero is slack: cable that's out, but didn't take the camera any further.
pub fn slack_in(slip: Slip) -> Count { max(slip, 0) }

// The camera backed up from the most cable that was out since the last joint, and had come as far
// in again when its travel was `end`.
pub data Reversal { start: Reading, lowest: Count, end: Int }

fn Reversal.length(self) -> Int { @start.count - @lowest }

// The camera's turns since the last joint that was used.
pub type Turns {
  pub readonly start: Reading,
  pub readonly top: Reading,   // The last time that the most cable was out. The way out follows it.
  pub readonly lowest: Count,  // Since then.
  // The reversals that were longer than all before them. No other can start a trip or lower one,
  // and keeping every one could take gigabytes for a short file.
  pub readonly reversals: List<Reversal> = [],
  longest: Int = 0,   // The length of the last of those.
  in_again: Int = 0,  // The furthest that it has come in from a turn, since `top`.
}
  claim @longest >= 0 and if @in_again > 0 { @lowest < @top.count }
  claim @start.count <= @top.count and @start.travel() <= @top.travel()
  claim every one in @reversals {
    one.start.count <= @top.count and @start.travel() <= one.start.travel() <= @top.travel()
  }

pub fn Turns.new(start: Reading) -> Turns { Turns { start, top: start, lowest: start.count } }

// Whether a trip could start at the reading.
pub spec fn Turns.has(self, reading: Reading) -> Bool {
  reading == @start or reading == @top or any reversal in @reversals { reversal.start == reading }
}

pub spec fn Turns.backed_up_from(self, turn: Reading) -> Bool {
  (turn == @top and @lowest < @top.count) or any reversal in @reversals { reversal.start == turn }
}

// Whether these can be the turns so far, when the wheel shows `now`.
pub spec fn Turns.lead_to(self, now: Reading) -> Bool {
  @lowest <= now.count <= @top.count and @top.travel() <= now.travel() and every turn: Reading {
    if @backed_up_from(turn) {
      turn.travel() < now.travel() and turn.detour() < now.detour()
    }
  }
}

pub spec fn Turns.are_before(self, moment: Reading) -> Bool {
  @start.travel() < moment.travel() and every turn: Reading {
    if @backed_up_from(turn) { turn.travel() < moment.travel() }
  }
}

// Takes the reading after each step.
pub fn Turns.add(edit self, now: Reading) {
  proved require @top.travel() <= now.travel()
  claim @start == old @start
  claim every reading: Reading {
    if @has(reading) { reading == now or (old self).has(reading) }
  }

  if now.count < @top.count {
    @lowest = min(@lowest, now.count)
    @in_again = max(@in_again, now.count - @lowest)
    return
  }

  if @top.count - @lowest > @longest {
    @longest = @top.count - @lowest
    @reversals.push(Reversal { start: @top, lowest: @lowest, end: now.travel() })
  }

  @top = now
  @lowest = now.count
  @in_again = 0
}

// Returns the trip for a joint that's met at the count `end`, and shows `slip`.
// `is_deeper` is whether it's further in than the last joint.
pub fn Turns.trip_to(self, end: Count, slip: Slip, is_deeper: Bool) -> Trip {
  claim @has(result.start)
  claim if @lowest == end and 0 < slip.abs() <= @top.count - end { result.start == @top }

  way_out = @top.count - end
  if way_out >= slip.abs() and is_one_way(@top.count, @lowest, end) {
    return @trip_from(@top, end, true)
  }

  if is_deeper { return @trip_from(@start, end, not @began_by_backing_up()) }

  // Unless the camera was clearly further in than the joint, the trip starts with a reversal.
  // It's the first that's long enough, and not the longest or the last, so that rocking can only
  // make the trip start sooner. A later start would add to the reach. A third is enough because the
  // slip may be in the way back, the way in again or the way out.
  if way_out < 2 * slip.abs()
      and @reversals.first_where(one => 3 * one.length() >= slip.abs()) is some(first) {
    return @trip_from(first.start, end, false)
  }

  @trip_from(@top, end, true)
}

// The last turn that counts toward the reach without all of a joint's slack being taken off, and
// how much of that is taken to have been out already.
pub data Look { turn: Reading, slack: Int = 0 }

// Whether it's no later than the trip's start, and leaves some travel for any slack to come off.
pub spec fn Look.suits(self, trip: Trip, slack: Int, travel_at_joint: Int) -> Bool {
  @turn.travel() <= trip.start.travel()
    and 0 <= @slack <= slack
    and (slack == 0 or @turn.travel() < travel_at_joint)
}

pub fn Turns.last_look(self, trip: Trip, slack: Int) -> Look {
  claim result.turn == trip.start or @has(result.turn)

  if @top.count - trip.end >= slack { return Look { turn: trip.start } }

  // The way out is too short, so cable that's only been paid out again may all be slack.
  if trip.start.count <= @start.highest { return Look { turn: @start } }

  // Nor is the most cable a look, unless a reversal starts there. It's just where a push ended.
  is_reversal = trip.start != @top or @in_again > @longest
  turn = if is_reversal { trip.start } else { @reversals.last()?.start else @start }
  Look { turn, slack: max(turn.count - @most_without(slack), 0) }
}

// Takes the slack off the most cable. Each reversal gives back as much as it's longer than all
// before it, up to its own start. There's no length at which one begins to count in full, since a
// rock can make it a step longer, and that mustn't add more than a step.
fn Turns.most_without(self, slack: Int) -> Int {
  claim result >= @top.count - slack

  var most = @top.count - slack, longest = 0
  for reversal in @reversals {
    most = max(most, min(most + reversal.length() - longest, reversal.start.count))
    longest = reversal.length()
  }

  max(most, min(most + @in_again - longest, @top.count))
}

// Whether the camera went behind the shallower of two counts by less than the way between them.
fn is_one_way(start: Count, lowest: Count, end: Count) -> Bool {
  min(start, end) - lowest < (start - end).abs()
}

// A step either way is only the wheel rocking.
fn Turns.began_by_backing_up(self) -> Bool {
  (behind, beyond) = (@start.count - 1, @start.count + 1)
  @reversals.any(one => one.start.count <= beyond and one.lowest < behind)
    or (@top.count <= beyond and @lowest < behind)
}

// If `allows_overshoot`, a trip that's mainly one way leaves out any going behind its shallower
// end.
fn Turns.trip_from(self, start: Reading, end: Count, allows_overshoot: Bool) -> Trip {
  var lows = List<Low>(), lowest = start.count
  for reversal in @reversals.filter(one => one.end > start.travel()) {
    lowest = min(lowest, reversal.lowest)
    lows.push(Low { travel: reversal.end, count: lowest })
  }

  lowest = min(lowest, @lowest)
  if allows_overshoot and is_one_way(start.count, lowest, end) { lowest = min(start.count, end) }
  Trip { start, lowest, end, lows }
}

// The lowest count of a trip so far, at the end of one of its reversals.
data Low { travel: Int, count: Count }

pub type Trip { pub readonly start: Reading, lowest: Count, end: Count, lows: List<Low> }
  where lowest <= start.count and lowest <= end

// Returns how much of the slip had built up by a reading that's on the trip. Rounds up, so that the
// corrected count is rounded down.
pub fn Trip.share(self, slip: Slip, reading: Reading) -> Int {
  claim never panics
  claim min(slip, 0) <= result <= max(slip, 0)

  done = @steps_to(reading)
  if done == 0 { return 0 }
  slip.mul_div(done, @length(), :ceiling) else panic("a share is no larger than the slip")
}

pub fn Trip.length(self) -> Int { (@start.count - @lowest) + (@end - @lowest) }

// How far along the trip the reading is. One that's beyond an end of it counts as level with that.
fn Trip.steps_to(self, reading: Reading) -> Int {
  claim 0 <= result <= @length()

  count = reading.count.clamp(@lowest, max(@start.count, @end))
  turn = max(@lowest_by(reading), @lowest)

  // Coming in from a turn that fell short of the lowest count is still the way back, for as far as
  // it fell short. So it hardly matters which of two nearly level turns is the lower.
  in_again = ((count - turn) - (turn - @lowest)).clamp(0, @end - @lowest)
  max(@start.count - count + 2 * in_again, 0)
}

// The lowest count from the trip's start to the reading.
fn Trip.lowest_by(self, reading: Reading) -> Count {
  passed = @lows.partition_point(low => low.travel <= reading.travel())
  min(reading.lowest, if passed == 0 { @start.count } else { @lows[passed - 1].count })
}
