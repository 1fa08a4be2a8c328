// What the wheel has counted at one moment of a survey.
import ./pipe { Count }

// The steps so far, either way, that didn't raise the highest count.
pub type Retraced = Count where it >= 0

pub data Reading {
  count: Count = 0,
  retraced: Retraced = 0,
  retraced_at_deepest: Retraced = 0,  // As it was when the count was last at its highest.
}

// Returns the one with more cable out, or the earlier if they tie.
pub fn deeper(earlier: Reading, later: Reading) -> Reading {
  if later.count > earlier.count { later } else { earlier }
}
