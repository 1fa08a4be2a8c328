// The corrected log that a repair crew works from. It has every defect, as the new positioning
// places it, what to measure it from, and whether to trust it.
import ./coverage
import ./defects { Defect, Pass }
import ./landmarks { Landmark }
import ./pipe { Distance, Manhole, Stretch }
import ./placing { Placement, Warning }
import ./run { DefectId, Run }
import ./sections { Section }
import ./totals { Totals }

pub data DefectRow { defect: DefectId, part: Pass, nearest: Landmark }

pub fn DefectRow.offset(self) -> Int { @part.stretch.from - @nearest.distance }

// Surveys are numbered from 1. `stretch` is where the section is, as distances from A.
pub data SectionRow { survey: Int, entry: Manhole, stretch: Stretch, section: Section }

pub data CrewLog {
  defect_rows: List<DefectRow>,
  section_rows: List<SectionRow>,
  totals: Totals,
  unseen: Stretch?,
  warnings: List<Warning>,
}

pub fn compile(run: Run) -> CrewLog { compile_placed(run, placing.place_all(run)) }

fn compile_placed(run: Run, placements: [Placement]) -> CrewLog {
  proved require every placement in placements { placement.reach <= run.pipe_length }

  found = defects.gather(placements, run.defect_names.size, run.pipe_length)
  unseen = coverage.unseen(placements, run.pipe_length)
  defect_rows = list_defects(found.defects, landmarks.find(run, placements), unseen)
  damage = defect_rows.map(row => row.part.stretch)
  CrewLog {
    defect_rows,
    section_rows: list_sections(placements, run.pipe_length),
    totals: totals.add_up(damage, unseen, run.pipe_length),
    unseen,
    warnings: found.warnings,
  }
}

fn list_defects(found: [Defect], known: [Landmark], unseen: Stretch?) -> List<DefectRow> {
  proved require landmarks.are_in_order(known)

  var rows = List<DefectRow>()
  for id, defect in found {
    for part in defect.parts() {
      nearest = landmarks.choose(known, part.stretch.from, unseen)
      rows.push(DefectRow { defect: id, part, nearest })
    }
  }

  rows.sort_by(row => (row.part.stretch.from, row.part.stretch.to, row.defect))
  rows
}

fn list_sections(placements: [Placement], pipe_length: Distance) -> List<SectionRow> {
  var rows = List<SectionRow>()
  for at, placement in placements {
    entry = placement.entry
    for section in placement.sections {
      stretch = entry.convert_ends(pipe_length, section.depths.from, section.depths.to)
      rows.push(SectionRow { survey: at + 1, entry, stretch, section })
    }
  }

  rows
}
