// What the wheel has counted at one moment of a survey.
import ./decoder { Step }
import ./pipe { Count }

// The steps so far, either way, that didn't raise the highest count.
pub type Retraced = Count where it >= 0

pub data Reading {
  count: Count = 0,
  retraced: Retraced = 0,
  retraced_at_deepest: Retraced = 0,  // As it was when the count was last at its highest.
}

// `highest_count` is the survey's so far.
pub fn Reading.take_step(edit self, step: Step, edit highest_count: Count) {
  @count += step
  if @count > highest_count { highest_count = @count } else { @retraced += step.abs() }
  if @count == highest_count { @retraced_at_deepest = @retraced }
}

// Returns the one with more cable out, or the earlier if they tie.
pub fn deeper(earlier: Reading, later: Reading) -> Reading {
  if later.count > earlier.count { later } else { earlier }
}

// What the wheel has counted after some steps, for the claims about where the camera was.
pub spec data Tally { count: Int, highest_count: Int, retraced: Int }

pub spec fn tally_of(steps: [Step]) -> Tally {
  step = steps.last() else return Tally { count: 0, highest_count: 0, retraced: 0 }
  before = tally_of(steps[..steps.size - 1])
  count = before.count + step
  is_retraced = step != 0 and count <= before.highest_count
  Tally {
    count,
    highest_count: max(before.highest_count, count),
    retraced: before.retraced + if is_retraced { 1 } else { 0 },
  }
}

pub spec fn Reading.is_after(self, steps: [Step]) -> Bool {
  @count == tally_of(steps).count and @retraced == tally_of(steps).retraced
}

// Whether the wheel showed this reading at some moment while it took the steps.
pub spec fn Reading.is_during(self, steps: [Step]) -> Bool {
  @is_after(steps) or (steps.size > 0 and @is_during(steps[..steps.size - 1]))
}

pub proof fn more_steps_lose_no_reading(steps: [Step], more: [Step]) {
  claim every reading: Reading {
    if reading.is_during(steps) { reading.is_during(steps + more) }
  }

  if more.size > 0 { more_steps_lose_no_reading(steps, more[..more.size - 1]) }
}
