// Corrects one survey's readings by the joints that the camera met.
//
// The first meeting with a joint anchors the scale. A later meeting should have the same count, and
// any gap is slip from a reversal. That's spread over the steps that were most recently retraced,
// so that a slack cable on the way out of the pipe doesn't move what was logged on the way in.
import ./pipe { Count, Distance, Wheel }
import ./scale { Anchor, Scale }
import ./track { Reading }

pub type Correction {
  scale: Scale,
  readings: List<Reading>,  // The first is at the manhole.
  counts: List<Count>,      // Each reading's count, with the slip of reversals taken out.
  last_joint: Size = 0,     // The readings up to this one are settled.
  slip: Int = 0,            // This is added to each new reading's count.
}

pub fn Correction.new(wheel: Wheel) -> Correction {
  Correction { scale: Scale.new(wheel), readings: [Reading {}], counts: [0] }
}

pub fn Correction.add(edit self, reading: Reading) {
  @counts.push(reading.count + @slip)
  @readings.push(reading)
}

// Takes the latest reading to be at a joint. Returns false, and changes nothing, if it can't be.
pub fn Correction.use_joint(edit self, depth: Distance) -> Bool {
  latest = @readings.size - 1
  count = @counts[latest]
  is_used = match @scale.count_at_anchor(depth) {
    some(first_count) => @spread_slip(first_count - count)
    none => @scale.add(Anchor { count, depth })
  }

  if is_used { @last_joint = latest }
  is_used
}

// A gap larger than the steps retraced would turn some of those steps around, so it's refused. The
// likelier cause is that the crew named the wrong joint.
fn Correction.spread_slip(edit self, gap: Int) -> Bool {
  if gap == 0 { return true }
  retraced_now = @readings[@readings.size - 1].retraced
  if gap.abs() > retraced_now - @readings[@last_joint].retraced { return false }

  // Go back no further than needed, to when the camera last left its deepest point. A reversal
  // before that would otherwise take a share, and stretch the defect that it was made in.
  departure = @readings[@last_joint..].find_last_where(reading => {
    reading.count == reading.highest_count and gap.abs() <= retraced_now - reading.retraced
  })

  first = @last_joint + (departure else 0)
  retraced_before = @readings[first].retraced
  for at in first..@readings.size {
    retraced = @readings[at].retraced - retraced_before
    @counts[at] += gap.mul_div(retraced, retraced_now - retraced_before, :floor)
      else panic("a share of the gap is no larger than the gap")
  }

  @slip += gap
  true
}

// Returns a depth for each reading that was added.
pub fn Correction.depths(self) -> List<Int> { @counts[1..].map(count => @scale.depth_at(count)) }
