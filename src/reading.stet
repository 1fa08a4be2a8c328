// What the wheel has counted at one moment of a survey.
import ./decoder { Step }
import ./pipe { Count }

// The steps so far, either way, that didn't raise the highest count.
pub type Retraced = Count where it >= 0

pub data Reading {
  count: Count = 0,
  retraced: Retraced = 0,
  highest: Count = 0,  // The survey's highest count so far.
  lowest: Count = 0,   // The lowest count since the camera last left the deepest point of its leg.
}

// `lowest_before` is the lowest count since the camera left the deepest point of its leg, or none
// if this step ends at that point or beyond.
pub fn Reading.take_step(edit self, step: Step, lowest_before: Count?) {
  @count += step
  if @count > @highest { @highest = @count } else { @retraced += step.abs() }
  @lowest = min(lowest_before else @count, @count)
}

// All the steps so far, either way. It tells which of two readings came first.
pub fn Reading.travel(self) -> Int { @highest + @retraced }

// The steps so far that cancel each other. It grows just when cable is wound in.
pub spec fn Reading.detour(self) -> Int { @travel() - @count }

// Returns the one with more cable out, or the earlier if they tie.
pub fn deeper(earlier: Reading, later: Reading) -> Reading {
  if later.count > earlier.count { later } else { earlier }
}

// What the wheel has counted after some steps, for the claims about where the camera was.
pub spec data Tally { count: Int, highest_count: Int, retraced: Int }

pub spec fn tally_of(steps: [Step]) -> Tally {
  step = steps.last() else return Tally { count: 0, highest_count: 0, retraced: 0 }
  before = tally_of(steps[..steps.size - 1])
  count = before.count + step
  is_retraced = step != 0 and count <= before.highest_count
  Tally {
    count,
    highest_count: max(before.highest_count, count),
    retraced: before.retraced + if is_retraced { 1 } else { 0 },
  }
}

pub spec fn Reading.is_after(self, steps: [Step]) -> Bool {
  tally = tally_of(steps)
  @count == tally.count and @highest == tally.highest_count and @retraced == tally.retraced
}

// Whether the wheel showed this reading at some moment while it took the steps.
pub spec fn Reading.is_during(self, steps: [Step]) -> Bool {
  @is_after(steps) or (steps.size > 0 and @is_during(steps[..steps.size - 1]))
}

pub proof fn detour_never_falls(steps: [Step]) {
  claim every reading: Reading {
    tally = tally_of(steps)
    travel = tally.highest_count + tally.retraced
    if reading.is_during(steps) {
      (tally.count - reading.count).abs() <= travel - reading.travel()
    }
  }

  claim every earlier: Reading {
    every later: Reading {
      if earlier.is_during(steps)
          and later.is_during(steps)
          and earlier.travel() <= later.travel() {
        earlier.detour() <= later.detour()
      }
    }
  }

  if steps.size > 0 { detour_never_falls(steps[..steps.size - 1]) }
}

pub proof fn more_steps_lose_no_reading(steps: [Step], more: [Step]) {
  claim every reading: Reading {
    if reading.is_during(steps) { reading.is_during(steps + more) }
  }

  if more.size > 0 { more_steps_lose_no_reading(steps, more[..more.size - 1]) }
}
