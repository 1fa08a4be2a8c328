// Corrects one survey's readings by the joints that the camera met.
//
// The first meeting with a joint anchors the scale. A later meeting should have the same count, and
// any gap is slip from a reversal. That's spread over the steps that were most recently retraced,
// so that a slack cable on the way out of the pipe doesn't move what was logged on the way in.
//
// It's told only of the joints, so marking one defect can't change how another is corrected.
import ./pipe { Count, Distance, Wheel }
import ./reading { Reading, Retraced }
import ./scale { Anchor, Scale }

// `gap` steps went uncounted while the steps retraced rose from `from` to `to`, and `earlier` steps
// before that. A gap larger than the steps retraced would turn some of those steps around.
data Slip { from: Retraced, to: Retraced, gap: Int, earlier: Int }
  where from < to and from - to <= gap <= to - from and -from <= earlier <= from

pub type Correction {
  scale: Scale,
  slips: List<Slip> = [],
  settled: Retraced = 0,  // The steps retraced at the last joint. No more slip is put before that.
}

pub fn Correction.new(wheel: Wheel) -> Correction { Correction { scale: Scale.new(wheel) } }

// Takes the reading to be at a joint. Returns false, and changes nothing, if it can't be.
pub fn Correction.use_joint(edit self, reading: Reading, depth: Distance) -> Bool {
  require reading.retraced >= @settled

  count = @true_count(reading)
  is_used = match @scale.count_at_anchor(depth) {
    some(first_count) => @spread_slip(reading, first_count - count)
    none => @scale.add(Anchor { count, depth })
  }

  if is_used { @settled = reading.retraced }
  is_used
}

// Refuses a gap larger than the steps retraced since the last joint. The likelier cause of that is
// that the crew named the wrong joint.
fn Correction.spread_slip(edit self, reading: Reading, gap: Int) -> Bool {
  if gap == 0 { return true }
  if gap.abs() > reading.retraced - @settled { return false }

  // Go back to when the camera last left its deepest point, and no further than needed. A reversal
  // before that would otherwise take a share, and stretch the defect that it was made in.
  from = min(max(reading.retraced_at_deepest, @settled), reading.retraced - gap.abs())
  @slips.push(Slip { from, to: reading.retraced, gap, earlier: @slip_at(@settled) })
  true
}

// Returns the steps that had gone uncounted by the time that so many were retraced.
fn Correction.slip_at(self, retraced: Retraced) -> Int {
  begun = @slips.partition_point(slip => slip.from < retraced)
  if begun == 0 { 0 } else { @slips[begun - 1].total_at(retraced) }
}

fn Slip.total_at(self, retraced: Retraced) -> Int {
  require @from <= retraced

  if retraced >= @to { return @earlier + @gap }
  share = @gap.mul_div(retraced - @from, @to - @from, :floor)
  @earlier + (share else panic("a share of the gap is no larger than the gap"))
}

// The reading's count, with the slip of reversals taken out.
fn Correction.true_count(self, reading: Reading) -> Count {
  reading.count + @slip_at(reading.retraced)
}

// Rounds down. The result is outside the pipe if the count is.
pub fn Correction.depth_of(self, reading: Reading) -> Int { @scale.depth_at(@true_count(reading)) }
