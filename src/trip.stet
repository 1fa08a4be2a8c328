// Finds the trip that takes the slip that a joint has shown, and shares the slip over it. A trip
// goes back from its start to its lowest count, and then in to the joint. Either part may be empty.
//
// A point's share goes by its place on the trip, and never by the steps that were taken to get
// there. Otherwise a rocking wheel, or another pass over a defect, would draw the slip to itself.
import ./pipe { Count }
import ./reading { Reading }

// The camera backed up from the most cable that was out since the last joint, and had come as far
// in again when its travel was `end`.
pub data Reversal { start: Reading, lowest: Count, end: Int }

fn Reversal.length(self) -> Int { @start.count - @lowest }

// The camera's turns since the last joint that was used.
pub type Turns {
  pub readonly start: Reading,
  pub readonly top: Reading,   // The last time that the most cable was out. The way out follows it.
  pub readonly lowest: Count,  // Since then.
  // The reversals that were longer than all before them. No other can start a trip or lower one,
  // and keeping every one could take gigabytes for a short file.
  pub readonly reversals: List<Reversal> = [],
  longest: Int = 0,  // The length of the last of those.
}

pub fn Turns.new(start: Reading) -> Turns { Turns { start, top: start, lowest: start.count } }

// Whether a trip could start at the reading.
pub spec fn Turns.has(self, reading: Reading) -> Bool {
  reading == @start or reading == @top or any reversal in @reversals { reversal.start == reading }
}

// Takes the reading after each step.
pub fn Turns.add(edit self, now: Reading) {
  claim @start == old @start
  claim every reading: Reading {
    if @has(reading) { reading == now or (old self).has(reading) }
  }

  if now.count < @top.count {
    @lowest = min(@lowest, now.count)
    return
  }

  if @top.count - @lowest > @longest {
    @longest = @top.count - @lowest
    @reversals.push(Reversal { start: @top, lowest: @lowest, end: now.travel() })
  }

  @top = now
  @lowest = now.count
}

// Returns the trip for a joint that's met at the count `end`, and shows `slip` steps either way.
// `is_deeper` is whether it's further in than the last joint.
pub fn Turns.trip_to(self, end: Count, slip: Int, is_deeper: Bool) -> Trip {
  claim @has(result.start)
  claim if @lowest == end and 0 < slip <= @top.count - end { result.start == @top }

  way_out = @top.count - end
  if way_out >= slip and is_one_way(@top.count, @lowest, end) { return @trip_from(@top, end, true) }
  if is_deeper { return @trip_from(@start, end, not @began_by_backing_up()) }

  // Unless the camera was clearly further in than the joint, the trip starts with a reversal.
  // It's the first that's long enough, and not the longest or the last, so that rocking can only
  // make the trip start sooner. A later start would add to the reach. A third is enough because the
  // slip may be in the way back, the way in again or the way out.
  if way_out < 2 * slip and @reversals.first_where(one => 3 * one.length() >= slip) is some(first) {
    return @trip_from(first.start, end, false)
  }

  @trip_from(@top, end, true)
}

// Returns the travel at which the slip may have begun, for judging how far the camera surely went.
// Cable that's only been paid out again may be slack, unless the way out is long enough for the
// slip.
pub fn Turns.doubted_from(self, trip: Trip, slip: Int) -> Int {
  is_sure = trip.start.count > @start.highest or @top.count - trip.end >= slip
  if is_sure { trip.start.travel() } else { @start.travel() }
}

// Whether the camera went behind the shallower of two counts by less than the way between them.
fn is_one_way(start: Count, lowest: Count, end: Count) -> Bool {
  min(start, end) - lowest < (start - end).abs()
}

// A step either way is only the wheel rocking.
fn Turns.began_by_backing_up(self) -> Bool {
  (behind, beyond) = (@start.count - 1, @start.count + 1)
  @reversals.any(one => one.start.count <= beyond and one.lowest < behind)
    or (@top.count <= beyond and @lowest < behind)
}

// If `allows_overshoot`, a trip that's mainly one way leaves out any going behind its shallower
// end.
fn Turns.trip_from(self, start: Reading, end: Count, allows_overshoot: Bool) -> Trip {
  var lows = List<Low>(), lowest = start.count
  for reversal in @reversals.filter(one => one.end > start.travel()) {
    lowest = min(lowest, reversal.lowest)
    lows.push(Low { travel: reversal.end, count: lowest })
  }

  lowest = min(lowest, @lowest)
  if allows_overshoot and is_one_way(start.count, lowest, end) { lowest = min(start.count, end) }
  Trip { start, lowest, end, lows }
}

// The lowest count of a trip so far, at the end of one of its reversals.
data Low { travel: Int, count: Count }

pub type Trip { pub readonly start: Reading, lowest: Count, end: Count, lows: List<Low> }
  where lowest <= start.count and lowest <= end

// Returns how much of a gap had built up by a reading that's on the trip. Rounds down.
pub fn Trip.share(self, gap: Count, reading: Reading) -> Int {
  claim never panics
  claim min(gap, 0) <= result <= max(gap, 0)

  done = @steps_to(reading)
  if done == 0 { return 0 }
  gap.mul_div(done, @length(), :floor) else panic("a share of the gap is no larger than the gap")
}

pub fn Trip.length(self) -> Int { (@start.count - @lowest) + (@end - @lowest) }

// How far along the trip the reading is. One that's beyond an end of it counts as level with that.
fn Trip.steps_to(self, reading: Reading) -> Int {
  claim 0 <= result <= @length()

  count = reading.count.clamp(@lowest, max(@start.count, @end))
  turn = max(@lowest_by(reading), @lowest)

  // Coming in from a turn that fell short of the lowest count is still the way back, for as far as
  // it fell short. So it hardly matters which of two nearly level turns is the lower.
  in_again = ((count - turn) - (turn - @lowest)).clamp(0, @end - @lowest)
  max(@start.count - count + 2 * in_again, 0)
}

// The lowest count from the trip's start to the reading.
fn Trip.lowest_by(self, reading: Reading) -> Count {
  passed = @lows.partition_point(low => low.travel <= reading.travel())
  min(reading.lowest, if passed == 0 { @start.count } else { @lows[passed - 1].count })
}
