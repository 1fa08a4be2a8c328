// The corrected log that a repair crew works from. It has every defect, as the new positioning
// places it, what to measure it from, and whether to trust it.
import ./coverage
import ./defects { Defect, Pass }
import ./landmarks { Landmark }
import ./pipe { Distance, Manhole, Stretch }
import ./placing { Placement }
import ./run { DefectId, Run }
import ./sections { Section }
import ./totals { Totals }
import ./warning { Warning }

pub data DefectRow { defect: DefectId, part: Pass, nearest: Landmark }

pub fn DefectRow.offset(self) -> Int { @part.stretch.from - @nearest.distance }

// Surveys are numbered from 1. `stretch` is where the section is, as distances from A.
pub data SectionRow { survey: Int, entry: Manhole, stretch: Stretch, section: Section }

pub data CrewLog {
  defect_rows: List<DefectRow>,
  section_rows: List<SectionRow>,
  totals: Totals,
  unseen: Stretch?,
  warnings: List<Warning>,
}

pub fn compile(run: Run) -> CrewLog { compile_placed(run, placing.place_all(run)) }

fn compile_placed(run: Run, placements: [Placement]) -> CrewLog {
  proved require every placement in placements { placement.reach <= run.pipe_length }

  // It has the same unseen pipe, warnings and parts as the comparison, with each part listed once.
  claim result.unseen == coverage.unseen(placements, run.pipe_length)
  claim if defects.gather(placements, run.defect_names.size, run.pipe_length) returns found {
    result.warnings == found.warnings and has_each_part_once(result.defect_rows, found.defects)
  }

  claim are_in_pipe_order(result.defect_rows)

  // Each offset is from the best of the manholes and the joints that some survey used.
  claim every row in result.defect_rows {
    landmarks.is_landmark(row.nearest, run, placements)
      and is_measured_well(row, landmarks.find(run, placements), result.unseen)
  }

  // Every millimetre is damaged, clear or unseen, and only one of those.
  claim result.totals.damaged + result.totals.clear + (result.unseen?.length() else 0)
    == run.pipe_length
  claim result.totals.are_counts_of(
    result.defect_rows.map(row => row.part.stretch),
    result.unseen,
    run.pipe_length,
  )

  found = defects.gather(placements, run.defect_names.size, run.pipe_length)
  unseen = coverage.unseen(placements, run.pipe_length)
  defect_rows = list_defects(found.defects, landmarks.find(run, placements), unseen)
  damage = defect_rows.map(row => row.part.stretch)
  CrewLog {
    defect_rows,
    section_rows: list_sections(placements, run.pipe_length),
    totals: totals.add_up(damage, unseen, run.pipe_length),
    unseen,
    warnings: found.warnings,
  }
}

fn list_defects(found: [Defect], known: [Landmark], unseen: Stretch?) -> List<DefectRow> {
  proved require landmarks.are_in_order(known)
  claim has_each_part_once(result, found)
  claim are_in_pipe_order(result)
  claim every row in result {
    known.has(row.nearest) and is_measured_well(row, known, unseen)
  }

  var rows = List<DefectRow>()
  for id, defect in found {
    invariant every row in rows { row.defect < id }
    invariant every done in 0..id {
      every part in found[done].parts() { times_listed(rows, done, part) == 1 }
    }

    parts = defect.parts()
    for at, part in parts {
      invariant every row in rows { row.defect <= id }
      invariant every done in 0..id {
        every other in found[done].parts() { times_listed(rows, done, other) == 1 }
      }

      invariant every place, other in parts {
        times_listed(rows, id, other) == if place < at { 1 } else { 0 }
      }

      nearest = landmarks.choose(known, part.stretch.from, unseen)
      rows.push(DefectRow { defect: id, part, nearest })
    }
  }

  rows.sort_by(row => (row.part.stretch.from, row.part.stretch.to, row.defect))
  rows
}

spec fn has_each_part_once(rows: [DefectRow], found: [Defect]) -> Bool {
  (every row in rows {
    row.defect < found.size and found[row.defect].parts().has(row.part)
  })
    and every id, defect in found {
      every part in defect.parts() { times_listed(rows, id, part) == 1 }
    }
}

spec fn times_listed(rows: [DefectRow], defect: Int, part: Pass) -> Int {
  rows.count(row => row.defect == defect and row.part == part)
}

spec fn are_in_pipe_order(rows: [DefectRow]) -> Bool {
  every later in 0..rows.size {
    every earlier in 0..later {
      (a, b) = (rows[earlier].part.stretch, rows[later].part.stretch)
      a.from < b.from
        or (a.from == b.from and a.to < b.to)
        or (a == b and rows[earlier].defect <= rows[later].defect)
    }
  }
}

spec fn is_measured_well(row: DefectRow, known: [Landmark], unseen: Stretch?) -> Bool {
  from = row.part.stretch.from
  landmarks.is_on_side(row.nearest, from, unseen) and every other in known {
    if landmarks.is_on_side(other, from, unseen) {
      not landmarks.is_better(other, row.nearest, from)
    }
  }
}

fn list_sections(placements: [Placement], pipe_length: Distance) -> List<SectionRow> {
  var rows = List<SectionRow>()
  for at, placement in placements {
    entry = placement.entry
    for section in placement.sections {
      stretch = entry.convert_ends(pipe_length, section.depths.from, section.depths.to)
      rows.push(SectionRow { survey: at + 1, entry, stretch, section })
    }
  }

  rows
}
