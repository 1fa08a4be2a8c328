// What the wheel has counted at one moment of a survey.
import ./decoder { Step }
import ./pipe { Count }

// The steps so far, either way, that didn't raise the highest count.
pub type Retraced = Count where it >= 0

pub data Reading {
  count: Count = 0,
  retraced: Retraced = 0,
  retraced_at_deepest: Retraced = 0,  // As it was when the count was last at its highest.
}

// `highest_count` is the survey's so far.
pub fn Reading.take_step(edit self, step: Step, edit highest_count: Count) {
  @count += step
  if @count > highest_count { highest_count = @count } else { @retraced += step.abs() }
  if @count == highest_count { @retraced_at_deepest = @retraced }
}

// Returns the one with more cable out, or the earlier if they tie.
pub fn deeper(earlier: Reading, later: Reading) -> Reading {
  if later.count > earlier.count { later } else { earlier }
}
