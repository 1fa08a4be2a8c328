// Corrects one survey's readings by the joints that the camera met.
//
// The first meeting with a joint anchors the scale. A later meeting should have the same count, and
// any gap is slip from a reversal. That's spread over the steps retraced since the last joint, so
// that a slack cable on the way out of the pipe doesn't move what was logged on the way in.
import ./pipe { Distance, Wheel }
import ./scale { Anchor, Scale }
import ./track { Reading }

pub type Correction {
  scale: Scale,
  readings: List<Reading>,  // These have the slip taken out. The first is at the manhole.
  last_joint: Size = 0,     // The readings up to this one are settled.
  slip: Int = 0,            // This is added to each new reading's count.
}

pub fn Correction.new(wheel: Wheel) -> Correction {
  Correction { scale: Scale.new(wheel), readings: [Reading {}] }
}

pub fn Correction.add(edit self, reading: Reading) {
  @readings.push(Reading { ..reading, count: reading.count + @slip })
}

// Takes the latest reading to be at a joint. Returns false, and changes nothing, if it can't be.
pub fn Correction.use_joint(edit self, depth: Distance) -> Bool {
  latest = @readings.size - 1
  count = @readings[latest].count
  is_used = match @scale.count_at_anchor(depth) {
    some(first_count) => @spread_slip(first_count - count)
    none => @scale.add(Anchor { count, depth })
  }

  if is_used { @last_joint = latest }
  is_used
}

// A gap larger than the steps retraced would turn some of those steps around, so it's refused. The
// likelier cause is that the crew named the wrong joint.
fn Correction.spread_slip(edit self, gap: Int) -> Bool {
  if gap == 0 { return true }
  retraced_before = @readings[@last_joint].retraced
  retraced = @readings[@readings.size - 1].retraced - retraced_before
  if gap.abs() > retraced { return false }

  for edit reading in @readings[@last_joint..] {
    reading.count += gap.mul_div(reading.retraced - retraced_before, retraced, :floor)
      else panic("a share of the gap is no larger than the gap")
  }

  @slip += gap
  true
}

// Returns a depth for each reading that was added.
pub fn Correction.depths(self) -> List<Int> {
  @readings[1..].map(reading => @scale.depth_at(reading.count))
}
