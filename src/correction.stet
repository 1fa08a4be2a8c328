// Corrects one survey's readings by the joints that the camera met.
//
// The first meeting with a joint anchors the scale. A later meeting should have the same count, and
// any difference is slip from a reversal. trip.stet spreads that over the trip to the joint.
//
// It's told only of the joints, so marking one defect can't change how another is corrected.
import ./pipe { Distance, Wheel }
import ./reach { Look }
import ./reading { Reading }
import ./scale { Anchor, Scale }
import ./trip { Slip, Trip, slack_in, trip_to_joint }
import ./turns { Turns }

// A leg whose last joint showed `slip`, on top of the `earlier` slip of other legs. `from` is the
// travel at the joint before, and `to` at this one. `look` is kept for reach.stet.
pub data SlippedLeg { trip: Trip, look: Look, from: Int, to: Int, slip: Slip, earlier: Slip }
  where from <= trip.start.travel() <= to and Slip.of(earlier + slip) is not none

pub type Correction {
  pub readonly scale: Scale,
  slipped: List<SlippedLeg> = [],
  pub readonly total_slip: Slip = 0,
  // The reading at the last joint. No more slip is put before that.
  pub readonly settled: Reading = Reading {},
  last_depth: Distance = 0,  // That joint's.
}
  claim every leg in @slipped { leg.from < leg.to <= @settled.travel() }
  claim every leg in @slipped { leg.look.suits(leg.trip, slack_in(leg.slip), leg.to) }
  claim @total_slip == if @slipped.last() is some(leg) { leg.earlier + leg.slip } else { 0 }
  claim every later in 0..@slipped.size {
    every earlier in 0..later { @slipped[earlier].to < @slipped[later].to }
  }

pub fn Correction.new(wheel: Wheel) -> Correction {
  claim result.has_no_slip() and result.scale.anchors == [Anchor { count: 0, depth: 0 }]

  Correction { scale: Scale.new(wheel) }
}

// Whether the reading is at a joint of that depth, and no later slip can move it from there.
pub spec fn Correction.is_fixed(self, reading: Reading, depth: Int) -> Bool {
  reading.travel() <= @settled.travel() and any anchor in @scale.anchors {
    anchor.depth == depth and anchor.count == reading.count - @slip_at(reading)
  }
}

// Whether no joint has been met again at another count.
pub spec fn Correction.has_no_slip(self) -> Bool { @slipped.is_empty() }

pub spec fn Correction.has_look_at(self, turn: Reading) -> Bool {
  any leg in @slipped { leg.look.turn == turn }
}

// A joint's first meeting has to be in order with the others. A later one may show as much slip as
// there were steps retraced since the last joint. The likelier cause of more than that is that the
// crew named the wrong joint.
pub spec fn Correction.fits(self, reading: Reading, depth: Int) -> Bool {
  count = reading.count - @total_slip
  is_first_and_in_order = every anchor in @scale.anchors {
    (anchor.count < count and anchor.depth < depth)
      or (anchor.count > count and anchor.depth > depth)
  }

  is_first_and_in_order or any anchor in @scale.anchors {
    anchor.depth == depth and (anchor.count - count).abs() <= reading.retraced - @settled.retraced
  }
}

// Takes the camera to be at a joint now. Returns false, and changes nothing, if it can't be.
pub fn Correction.use_joint(edit self, turns: Turns, depth: Distance) -> Bool {
  require turns.now.highest >= @settled.highest, turns.now.retraced >= @settled.retraced
  proved require turns.start == @settled
  claim result == (old self).fits(turns.now, depth)
  claim if result {
    @is_fixed(turns.now, depth) and @settled == turns.now
  } else {
    identical(self, old self)
  }

  // What the camera did before the last joint keeps its slip, and every joint keeps its place.
  claim @agrees_until(old self, old @settled.travel())
  claim every anchor in old @scale.anchors { @scale.anchors.has(anchor) }

  claim every moment: Reading {
    if moment.travel() <= old @settled.travel() {
      reach.most_slip_at(self, moment) == reach.most_slip_at(old self, moment)
    }
  }

  // Cable that goes out after the last turn shows no pipe beyond the joint.
  claim every moment: Reading {
    is_pushed = moment.travel() <= turns.now.travel() and moment.count <= turns.now.count
    if result and is_pushed and turns.are_before(moment) { reach.is_within(self, moment, depth) }
  }

  // Slip that a straight way out is long enough for moves nothing that came before it.
  claim every anchor in old @scale.anchors {
    slip = turns.now.count - old @total_slip - anchor.count
    is_straight = turns.top.travel() < turns.now.travel() and turns.lowest == turns.now.count
    if anchor.depth == depth and is_straight and slip.abs() <= turns.top.count - turns.now.count {
      @agrees_until(old self, turns.top.travel())
    }
  }

  claim every turn: Reading {
    if @has_look_at(turn) { turns.has(turn) or (old self).has_look_at(turn) }
  }

  // Backing up is never taken for slip unless a joint shows some.
  claim if (old self).has_no_slip() {
    @has_no_slip() or any anchor in old @scale.anchors {
      anchor.depth == depth and anchor.count != turns.now.count
    }
  }

  count = turns.now.count - @total_slip
  is_used = match @scale.count_at_anchor(depth) {
    some(first_count) => @spread_slip(turns, depth, count - first_count)
    none => @scale.add(Anchor { count, depth })
  }

  if not is_used { return false }
  @settled = turns.now
  @last_depth = depth
  prove any anchor in @scale.anchors {
    anchor.depth == depth and anchor.count == turns.now.count - @total_slip
  }

  true
}

spec fn Correction.agrees_until(self, other: Correction, travel: Int) -> Bool {
  every reading: Reading {
    if reading.travel() <= travel { @slip_at(reading) == other.slip_at(reading) }
  }
}

fn Correction.spread_slip(edit self, turns: Turns, depth: Distance, slip: Int) -> Bool {
  proved require turns.now.highest >= @settled.highest
  proved require turns.start == @settled

  if slip == 0 { return true }
  if slip.abs() > turns.now.retraced - @settled.retraced { return false }

  trip = trip_to_joint(turns, slip, depth > @last_depth)
  look = reach.last_look(turns, trip, slack_in(slip))
  prove slip < 0 or look.turn == turns.start or turns.backed_up_from(look.turn)
  (from, to) = (@settled.travel(), turns.now.travel())
  @slipped.push(SlippedLeg { trip, look, from, to, slip, earlier: @total_slip })
  @total_slip += slip
  @settled = turns.now
  true
}

// Returns the first leg that slipped, of those that end at or after the reading.
pub fn Correction.next_slipped_leg(self, reading: Reading) -> read SlippedLeg? {
  @slipped.get(@slipped.partition_point(leg => leg.to < reading.travel()))
}

// Returns the slip that's taken to have built up by the time of the reading.
fn Correction.slip_at(self, reading: Reading) -> Int {
  claim never panics

  leg = @next_slipped_leg(reading) else return @total_slip
  if reading.travel() == leg.to { return leg.earlier + leg.slip }
  if reading.travel() <= leg.trip.start.travel() { return leg.earlier }
  leg.earlier + leg.trip.share(leg.slip, reading)
}

// Whether the reading takes a share of some slip.
pub fn Correction.is_on_trip(self, reading: Reading) -> Bool {
  @next_slipped_leg(reading) is some(leg) and reading.travel() > leg.trip.start.travel()
}

// Rounds down. The result is outside the pipe if the count is.
pub fn Correction.depth_of(self, reading: Reading) -> Int {
  claim never panics
  claim every depth: Distance {
    if @is_fixed(reading, depth) { result == depth }
  }

  claim if @has_no_slip() { result == @scale.depth_at(reading.count) }

  @scale.depth_at(reading.count - @slip_at(reading))
}
