// What a whole run in the short pipe comes to, from the text of its file to the defects' places.
import ./coverage
import ./placing
import ./scripts { gathered, short_run }

pub data Outcome {
  defects: Map<Text, List<(Int, Int)>>,
  unseen: (Int, Int)?,
  held: Set<Text> = Set(),  // The defects that had a mark moved to keep the order.
}

pub fn outcome_of(lines: [Text]) -> Outcome {
  inspected = short_run(lines.join("; "))
  findings = gathered(inspected)
  var found = Map<Text, List<(Int, Int)>>(), held = Set<Text>()
  for id, defect in findings.defects {
    found[inspected.defect_names[id]] =
      defect.parts().map(part => { (Int(part.stretch.from), Int(part.stretch.to)) })
  }

  for warning in findings.warnings {
    if warning.doubt is :held_in_order(id) { held.add(inspected.defect_names[id]) }
  }

  unseen = coverage.unseen(placing.place_all(inspected), inspected.pipe_length)
  Outcome { defects: found, unseen: unseen.map(gap => (Int(gap.from), Int(gap.to))), held }
}
