// Corrects one survey's readings by the joints that the camera met.
//
// The first meeting with a joint anchors the scale. A later meeting should have the same count, and
// any gap is slip from a reversal. That's spread over the steps that were most recently retraced,
// so that a slack cable on the way out of the pipe doesn't move what was logged on the way in.
//
// It's told only of the joints, so marking one defect can't change how another is corrected.
import ./decoder { Step }
import ./pipe { Distance, Wheel }
import ./reading { Reading, Retraced }
import ./scale { Anchor, Scale, TrueCount }

// `gap` steps went uncounted while the steps retraced rose from `from` to `to`, and `earlier` steps
// before that. A gap larger than the steps retraced would turn some of those steps around.
data Slip { from: Retraced, to: Retraced, gap: Int, earlier: Int }
  where from < to and from - to <= gap <= to - from and -from <= earlier <= from

pub type Correction {
  pub readonly scale: Scale,
  slips: List<Slip> = [],
  // The steps retraced at the last joint. No more slip is put before that.
  pub readonly settled: Retraced = 0,
  last_depth: Distance = 0,  // That joint's.
}
  claim every slip in @slips { slip.to <= @settled }
  claim every later in 0..@slips.size {
    every earlier in 0..later { @slips[earlier].to <= @slips[later].from }
  }

pub fn Correction.new(wheel: Wheel) -> Correction {
  claim result.has_no_slip() and result.scale.anchors == [Anchor { count: 0, depth: 0 }]

  Correction { scale: Scale.new(wheel) }
}

// Whether the reading is at a joint of that depth, and no later slip can move it from there.
pub spec fn Correction.is_fixed(self, reading: Reading, depth: Int) -> Bool {
  reading.retraced <= @settled and any anchor in @scale.anchors {
    anchor.depth == depth and anchor.count == reading.count + @slip_at(reading.retraced)
  }
}

// Whether no joint has been met again at another count.
pub spec fn Correction.has_no_slip(self) -> Bool { @slips.is_empty() }

// A joint's first meeting has to be in order with the others. A later one may show as much slip as
// there were steps retraced since the last joint. The likelier cause of more than that is that the
// crew named the wrong joint.
pub spec fn Correction.fits(self, reading: Reading, depth: Int) -> Bool {
  count = reading.count + @slip_at(reading.retraced)
  is_first_and_in_order = every anchor in @scale.anchors {
    (anchor.count < count and anchor.depth < depth)
      or (anchor.count > count and anchor.depth > depth)
  }

  is_first_and_in_order or any anchor in @scale.anchors {
    anchor.depth == depth and (anchor.count - count).abs() <= reading.retraced - @settled
  }
}

// Takes the reading to be at a joint. Returns false, and changes nothing, if it can't be. `turn` is
// the steps that had been retraced when the camera began its way out to this joint.
pub fn Correction.use_joint(edit self, reading: Reading, depth: Distance, turn: Retraced) -> Bool {
  require @settled <= turn <= reading.retraced
  claim result == (old self).fits(reading, depth)
  claim if result {
    @is_fixed(reading, depth) and @settled == reading.retraced
  } else {
    identical(self, old self)
  }

  // What the camera did before the last joint keeps its slip, and every joint keeps its place.
  claim every retraced in 0..=old @settled { @slip_at(retraced) == (old self).slip_at(retraced) }
  claim every anchor in old @scale.anchors { @scale.anchors.has(anchor) }

  // Slip that the way out is long enough for moves nothing that came before the turn.
  claim every anchor in old @scale.anchors {
    gap = anchor.count - reading.count - (old self).slip_at(reading.retraced)
    if anchor.depth == depth and gap.abs() <= reading.retraced - turn {
      every retraced in 0..=turn { @slip_at(retraced) == (old self).slip_at(retraced) }
    }
  }

  // Backing up is never taken for slip unless a joint shows some.
  claim if (old self).has_no_slip() {
    @has_no_slip() or any anchor in old @scale.anchors {
      anchor.depth == depth and anchor.count != reading.count
    }
  }

  count = @true_count(reading)
  is_used = match @scale.count_at_anchor(depth) {
    some(first_count) => @spread_slip(reading, depth, first_count - count, turn)
    none => @scale.add(Anchor { count, depth })
  }

  if not is_used { return false }
  @settled = reading.retraced
  @last_depth = depth
  true
}

fn Correction.spread_slip(
  edit self,
  reading: Reading,
  depth: Distance,
  gap: Int,
  turn: Retraced,
) -> Bool {
  require turn >= @settled

  if gap == 0 { return true }
  if gap.abs() > reading.retraced - @settled { return false }

  // The way out takes all that it can, since a share would stretch a defect on the way in. But if
  // it's too short, and the camera has gone on to a deeper joint, it's the way in that slipped.
  latest = reading.retraced - gap.abs()
  is_on_way_in = turn > latest and depth > @last_depth
  from = min(if is_on_way_in { max(reading.retraced_at_deepest, @settled) } else { turn }, latest)
  @slips.push(Slip { from, to: reading.retraced, gap, earlier: @slip_at(@settled) })
  @settled = reading.retraced
  true
}

// Returns the start of the first slip that wasn't over by the time that so many steps were
// retraced.
pub fn Correction.next_slip_start(self, retraced: Retraced) -> Retraced? {
  claim if @has_no_slip() { result is none }

  @slips.get(@slips.partition_point(slip => slip.to <= retraced))?.from
}

// Returns the steps that had gone uncounted by the time that so many were retraced.
fn Correction.slip_at(self, retraced: Retraced) -> Int {
  claim never panics

  begun = @slips.partition_point(slip => slip.from < retraced)
  if begun == 0 { 0 } else { @slips[begun - 1].total_at(retraced) }
}

fn Slip.total_at(self, retraced: Retraced) -> Int {
  require @from <= retraced

  if retraced >= @to { return @earlier + @gap }
  share = @gap.mul_div(retraced - @from, @to - @from, :floor)
  @earlier + (share else panic("a share of the gap is no larger than the gap"))
}

// The reading's count, with the slip of reversals taken out.
fn Correction.true_count(self, reading: Reading) -> TrueCount {
  reading.count + @slip_at(reading.retraced)
}

// Rounds down. The result is outside the pipe if the count is.
pub fn Correction.depth_of(self, reading: Reading) -> Int {
  claim never panics
  claim every depth: Distance {
    if @is_fixed(reading, depth) { result == depth }
  }

  claim if @has_no_slip() { result == @scale.depth_at(reading.count) }

  @scale.depth_at(@true_count(reading))
}

// Whether the camera was at least that deep, once corrected, at some moment while it took the
// steps.
pub spec fn Correction.has_reached(self, steps: [Step], depth: Int) -> Bool {
  any reading: Reading { reading.is_during(steps) and depth <= @depth_of(reading) }
}
