// What the report warns of, for any stage of the program. report.stet has the words.
import ./run { DefectId }

// Something in the run that couldn't be taken at its word.
pub type Doubt =
  | joint_not_used(name: Text)
  | outside_pipe(DefectId)
  | beyond_reach(DefectId)
  | held_in_order(DefectId)
  | far_from_earlier(DefectId)
  | far_from_first(DefectId)

pub data Warning { line: Int, doubt: Doubt }
