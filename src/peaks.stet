// Finds how far the camera had gone before each slip began. A leg's most cable may be slack, and
// that mustn't take back the pipe that the camera reached earlier in the leg.
//
// Where a slip began isn't known until the joint after it. So the pulses are decoded a second time,
// since keeping every turn of the wheel could take gigabytes for a short file.
import ./correction { Correction }
import ./decoder { Decoder, Step }
import ./pipe { Count, Distance }
import ./reading { Reading, Retraced, deeper }
import ./run { Survey }

// The deepest point in a line of pulses, of those that take no share of a slip.
data Peak { line: Int, depth: Distance }

// Each is deeper than all that came later, so the first after a line is the furthest after it.
pub type Peaks {
  peaks: List<Peak> = [],
  pub readonly taken: ProofOnly<List<Step>> = proof_only([]),  // The steps they were found in.
}
  claim every later in 0..@peaks.size {
    every earlier in 0..later { @peaks[earlier].depth > @peaks[later].depth }
  }

pub fn find(survey: Survey, corrected: Correction, pipe_length: Distance) -> Peaks {
  claim result.furthest() <= pipe_length
  claim if corrected.has_no_slip() { result.furthest() == 0 }
  claim result.furthest() == 0 or corrected.has_reached(result.taken, result.furthest())
  claim before Cable.deepest_until(_, steps, _) {
    last Decoder.decode returned decoded and decoded == steps
  }

  var decoder = Decoder.open(), cable = Cable {}, found = Peaks {}
  for event in survey.events {
    invariant found.furthest() <= pipe_length
    invariant found.furthest() == 0 or corrected.has_reached(cable.taken, found.furthest())

    :pulses(burst) = event.action else continue
    slip_start = corrected.next_slip_start(cable.now.retraced) else break
    burst.each_batch(samples => {
      if cable.deepest_until(decoder.decode(samples), slip_start) is some(deepest) {
        found.add(Peak {
          line: event.line,
          depth: corrected.depth_of(deepest).clamp(0, pipe_length),
        })
      }
    })
  }

  found.taken = cable.taken
  found
}

fn Peaks.add(edit self, peak: Peak) {
  claim @furthest() == max((old self).furthest(), peak.depth)

  @peaks.truncate(@peaks.partition_point(earlier => earlier.depth > peak.depth))
  @peaks.push(peak)
}

pub fn Peaks.furthest(self) -> Distance { @peaks.first()?.depth else 0 }

pub fn Peaks.furthest_after(self, line: Int) -> Distance {
  @peaks.get(@peaks.partition_point(peak => peak.line <= line))?.depth else 0
}

type Cable {
  now: Reading = Reading {},
  highest_count: Count = 0,
  taken: ProofOnly<List<Step>> = proof_only([]),  // Every step so far.
}
  claim @now.is_after(@taken) and @highest_count == reading.tally_of(@taken).highest_count

// Turns the wheel, and returns the reading at which the most cable was out before the slip began.
fn Cable.deepest_until(edit self, steps: [Step], slip_start: Retraced) -> Reading? {
  claim (result is none) == (old @now.retraced > slip_start)
  claim if result is some(deepest) { deepest.retraced <= slip_start and deepest.is_during(@taken) }
  claim @taken == old @taken + steps
  claim every earlier: Reading {
    if earlier.is_during(old @taken) { earlier.is_during(@taken) }
  }

  var deepest = @now
  for at, step in steps {
    invariant @now.is_after(@taken + steps[..at]) and deepest.is_during(@taken + steps[..at])
    invariant @highest_count == reading.tally_of(@taken + steps[..at]).highest_count

    @now.take_step(step, edit @highest_count)
    if @now.retraced <= slip_start { deepest = deeper(deepest, @now) }
  }

  @taken = proof_only(@taken + steps)
  if deepest.retraced <= slip_start { deepest } else { none }
}
