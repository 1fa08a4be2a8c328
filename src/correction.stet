// Corrects one survey's readings by the joints that the camera met.
//
// The first meeting with a joint anchors the scale. A later meeting should have the same count, and
// any gap is slip from a reversal. trip.stet spreads that over the trip that led to the joint.
//
// It's told only of the joints, so marking one defect can't change how another is corrected.
import ./decoder { Step }
import ./pipe { Count, Distance, Wheel }
import ./reading { Reading }
import ./scale { Anchor, Scale }
import ./trip { Look, Trip, Turns }

// `gap` steps went uncounted on the trip to a joint, and `earlier` steps before that. `from` is the
// travel at the joint before, and `to` at this one.
data Slip { trip: Trip, look: Look, from: Int, to: Int, gap: Count, earlier: Count }
  where from <= trip.start.travel() <= to and Count.of(earlier + gap) is not none

pub type Correction {
  pub readonly scale: Scale,
  slips: List<Slip> = [],
  total: Count = 0,  // All the gaps together.
  // The reading at the last joint. No more slip is put before that.
  pub readonly settled: Reading = Reading {},
  last_depth: Distance = 0,  // That joint's.
}
  claim every slip in @slips { slip.from < slip.to <= @settled.travel() }
  claim every slip in @slips { slip.look.suits(slip.trip, max(-slip.gap, 0), slip.to) }
  claim @total == if @slips.last() is some(slip) { slip.earlier + slip.gap } else { 0 }
  claim every later in 0..@slips.size {
    every earlier in 0..later { @slips[earlier].to < @slips[later].to }
  }

pub fn Correction.new(wheel: Wheel) -> Correction {
  claim result.has_no_slip() and result.scale.anchors == [Anchor { count: 0, depth: 0 }]

  Correction { scale: Scale.new(wheel) }
}

// Whether the reading is at a joint of that depth, and no later slip can move it from there.
pub spec fn Correction.is_fixed(self, reading: Reading, depth: Int) -> Bool {
  reading.travel() <= @settled.travel() and any anchor in @scale.anchors {
    anchor.depth == depth and anchor.count == reading.count + @slip_at(reading)
  }
}

// Whether the reading shows no pipe beyond a joint of that depth, whatever slip is found later.
pub spec fn Correction.is_within(self, reading: Reading, depth: Int) -> Bool {
  reading.travel() <= @settled.travel() and any anchor in @scale.anchors {
    anchor.depth == depth and reading.count + @least_slip_at(reading) <= anchor.count
  }
}

// Whether no joint has been met again at another count.
pub spec fn Correction.has_no_slip(self) -> Bool { @slips.is_empty() }

pub spec fn Correction.has_look_at(self, turn: Reading) -> Bool {
  any slip in @slips { slip.look.turn == turn }
}

// A joint's first meeting has to be in order with the others. A later one may show as much slip as
// there were steps retraced since the last joint. The likelier cause of more than that is that the
// crew named the wrong joint.
pub spec fn Correction.fits(self, reading: Reading, depth: Int) -> Bool {
  count = reading.count + @total
  is_first_and_in_order = every anchor in @scale.anchors {
    (anchor.count < count and anchor.depth < depth)
      or (anchor.count > count and anchor.depth > depth)
  }

  is_first_and_in_order or any anchor in @scale.anchors {
    anchor.depth == depth and (anchor.count - count).abs() <= reading.retraced - @settled.retraced
  }
}

// Takes the reading to be at a joint. Returns false, and changes nothing, if it can't be.
pub fn Correction.use_joint(edit self, reading: Reading, depth: Distance, turns: Turns) -> Bool {
  require reading.highest >= @settled.highest, reading.retraced >= @settled.retraced
  proved require turns.start == @settled, turns.lead_to(reading)
  claim result == (old self).fits(reading, depth)
  claim if result {
    @is_fixed(reading, depth) and @settled == reading
  } else {
    identical(self, old self)
  }

  // What the camera did before the last joint keeps its slip, and every joint keeps its place.
  claim @agrees_until(old self, old @settled.travel())
  claim every anchor in old @scale.anchors { @scale.anchors.has(anchor) }

  claim every moment: Reading {
    if moment.travel() <= old @settled.travel() {
      @least_slip_at(moment) == (old self).least_slip_at(moment)
    }
  }

  // Cable that goes out after the last turn shows no pipe beyond the joint.
  claim every moment: Reading {
    is_pushed = moment.travel() <= reading.travel() and moment.count <= reading.count
    if result and is_pushed and turns.are_before(moment) { @is_within(moment, depth) }
  }

  // Slip that a straight way out is long enough for moves nothing that came before it.
  claim every anchor in old @scale.anchors {
    gap = anchor.count - reading.count - old @total
    is_straight = turns.top.travel() < reading.travel() and turns.lowest == reading.count
    if anchor.depth == depth and is_straight and gap.abs() <= turns.top.count - reading.count {
      @agrees_until(old self, turns.top.travel())
    }
  }

  claim every turn: Reading {
    if @has_look_at(turn) { turns.has(turn) or (old self).has_look_at(turn) }
  }

  // Backing up is never taken for slip unless a joint shows some.
  claim if (old self).has_no_slip() {
    @has_no_slip() or any anchor in old @scale.anchors {
      anchor.depth == depth and anchor.count != reading.count
    }
  }

  count = reading.count + @total
  is_used = match @scale.count_at_anchor(depth) {
    some(first_count) => @spread_slip(reading, depth, first_count - count, turns)
    none => @scale.add(Anchor { count, depth })
  }

  if not is_used { return false }
  @settled = reading
  @last_depth = depth
  prove any anchor in @scale.anchors {
    anchor.depth == depth and anchor.count == reading.count + @total
  }

  true
}

spec fn Correction.agrees_until(self, other: Correction, travel: Int) -> Bool {
  every reading: Reading {
    if reading.travel() <= travel { @slip_at(reading) == other.slip_at(reading) }
  }
}

fn Correction.spread_slip(
  edit self,
  reading: Reading,
  depth: Distance,
  gap: Int,
  turns: Turns,
) -> Bool {
  proved require reading.highest >= @settled.highest
  proved require turns.start == @settled, turns.lead_to(reading)

  if gap == 0 { return true }
  if gap.abs() > reading.retraced - @settled.retraced { return false }

  trip = turns.trip_to(reading.count, gap.abs(), depth > @last_depth)
  look = turns.last_look(trip, max(-gap, 0))
  prove gap > 0 or look.turn == turns.start or turns.backed_up_from(look.turn)
  (from, to) = (@settled.travel(), reading.travel())
  @slips.push(Slip { trip, look, from, to, gap, earlier: @total })
  @total += gap
  @settled = reading
  true
}

// Returns the first slip that a joint showed at or after the reading.
fn Correction.next_slip(self, reading: Reading) -> read Slip? {
  @slips.get(@slips.partition_point(slip => slip.to < reading.travel()))
}

// Returns the steps that are taken to have gone uncounted by the time of the reading.
fn Correction.slip_at(self, reading: Reading) -> Int {
  claim never panics

  slip = @next_slip(reading) else return @total
  if reading.travel() == slip.to { return slip.earlier + slip.gap }
  if reading.travel() <= slip.trip.start.travel() { return slip.earlier }
  slip.earlier + slip.trip.share(slip.gap, reading)
}

// Whether the reading takes a share of some slip.
pub fn Correction.is_on_trip(self, reading: Reading) -> Bool {
  @next_slip(reading) is some(slip) and reading.travel() > slip.trip.start.travel()
}

// Rounds down. The result is outside the pipe if the count is.
pub fn Correction.depth_of(self, reading: Reading) -> Int {
  claim never panics
  claim every depth: Distance {
    if @is_fixed(reading, depth) { result == depth }
  }

  claim if @has_no_slip() { result == @scale.depth_at(reading.count) }

  @scale.depth_at(reading.count + @slip_at(reading))
}

// Returns how far the camera surely went after `first`, in a leg whose most cable since then was
// out at `deepest`. That may be slack, which mustn't take back how far it had gone before its trip.
pub fn Correction.furthest_after(self, first: Reading, deepest: Reading) -> Int {
  claim result == 0
    or result == @least_depth_of(deepest)
    or any turn: Reading { @has_look_at(turn) and result == @least_depth_of(turn) }

  claim if deepest.count > first.count { result >= @least_depth_of(deepest) }

  if deepest.count <= first.count { return 0 }
  if @next_slip(deepest)?.look.turn is some(turn) and first.travel() < turn.travel() {
    return max(@least_depth_of(turn), @least_depth_of(deepest))
  }

  @least_depth_of(deepest)
}

// How deep the camera was at least, wherever on its trip the cable slipped.
pub fn Correction.least_depth_of(self, reading: Reading) -> Int {
  // No more is taken off than the slack that the next joint showed.
  claim if @next_slip(reading) is some(slip) {
    result >= @scale.depth_at(reading.count + min(slip.earlier, slip.earlier + slip.gap))
  } else {
    result == @depth_of(reading)
  }

  // It's no deeper than a mark would be.
  claim result <= @depth_of(reading)
  claim every depth: Distance {
    if @is_within(reading, depth) { result <= depth }
  }

  proof scale.keeps_order(@scale)
  @scale.depth_at(reading.count + @least_slip_at(reading))
}

fn Correction.least_slip_at(self, reading: Reading) -> Int {
  slip = @next_slip(reading) else return @total
  if reading.travel() <= slip.from { return slip.earlier }
  if reading.travel() <= slip.look.turn.travel() { return slip.earlier - slip.look.slack }
  slip.earlier + min(slip.gap, 0)
}

// Whether the camera was at least that deep at some moment while it took the steps, both by its
// corrected count and wherever on a trip the cable slipped.
pub spec fn Correction.has_reached(self, steps: [Step], depth: Int) -> Bool {
  any reading: Reading {
    is_at_joint = any anchor in @scale.anchors {
      depth <= anchor.depth and @is_fixed(reading, anchor.depth)
    }

    reading.is_during(steps)
      and depth <= @depth_of(reading)
      and (is_at_joint or depth <= @least_depth_of(reading))
  }
}
