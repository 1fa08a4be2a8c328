// The corrected log that a repair crew works from. It has every defect, as the new positioning
// places it, and what to measure it from.
import ./coverage
import ./defects { Defect, Pass }
import ./landmarks { Landmark }
import ./pipe { Stretch }
import ./placing { Placement, Warning }
import ./run { DefectId, Run }
import ./totals { Totals }

pub data DefectRow { defect: DefectId, part: Pass, nearest: Landmark }

pub fn DefectRow.offset(self) -> Int { @part.stretch.from - @nearest.distance }

pub data CrewLog {
  defect_rows: List<DefectRow>,
  totals: Totals,
  unseen: Stretch?,
  warnings: List<Warning>,
}

pub fn compile(run: Run) -> CrewLog { compile_placed(run, placing.place_all(run)) }

fn compile_placed(run: Run, placements: [Placement]) -> CrewLog {
  proved require every placement in placements { placement.reach <= run.pipe_length }

  found = defects.gather(placements, run.defect_names.size, run.pipe_length)
  unseen = coverage.unseen(placements, run.pipe_length)
  defect_rows = list_defects(found.defects, landmarks.find(run, placements), unseen)
  damage = defect_rows.map(row => row.part.stretch)
  CrewLog {
    defect_rows,
    totals: totals.add_up(damage, unseen, run.pipe_length),
    unseen,
    warnings: found.warnings,
  }
}

fn list_defects(found: [Defect], known: [Landmark], unseen: Stretch?) -> List<DefectRow> {
  var rows = List<DefectRow>()
  for id, defect in found {
    for part in defect.parts() {
      nearest = landmarks.choose(known, part.stretch.from, unseen)
      rows.push(DefectRow { defect: id, part, nearest })
    }
  }

  rows.sort_by(row => (row.part.stretch.from, row.part.stretch.to, row.defect))
  rows
}
