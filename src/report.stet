// Words a comparison, or the corrected log, for the crew.
import printf
import unicode
import ./comparison { Comparison, Difference, OldSpan }
import ./crew_log { CrewLog, DefectRow, SectionRow }
import ./pipe { Manhole, Stretch }
import ./precision { Precision }
import ./run { DefectId }
import ./warning { Warning }

pub fn format(compared: Comparison, defect_names: [Text], precision: Precision) -> Text {
  var report = "Distances are in metres from manhole A.\n"
  report.add("Defects that differ: {compared.differences.size} of {defect_names.size}\n")
  if not compared.differences.is_empty() {
    report.add("\n{difference_table(compared.differences, defect_names, precision)}\n")
  }

  add_unseen_and_warnings(edit report, compared.unseen, compared.warnings, defect_names, precision)
  report
}

pub fn format_log(log: CrewLog, defect_names: [Text], precision: Precision) -> Text {
  var report = "Distances are in metres from manhole A.\n"
  report.add("Defects: {defect_names.size}\n")
  (has_defects, has_sections) = (not log.defect_rows.is_empty(), not log.section_rows.is_empty())
  if has_defects {
    report.add("\n{defect_table(log.defect_rows, defect_names, precision)}")
  }

  if has_sections { report.add("\n{section_table(log.section_rows, precision)}") }
  if has_defects or has_sections { report.add("\n") }

  report.add("Damaged: {precision.metres(log.totals.damaged)} m\n")
  report.add("Clear: {precision.metres(log.totals.clear)} m\n")
  add_unseen_and_warnings(edit report, log.unseen, log.warnings, defect_names, precision)
  report
}

fn add_unseen_and_warnings(
  edit report: Text,
  unseen: Stretch?,
  warnings: [Warning],
  defect_names: [Text],
  precision: Precision,
) {
  report.add("Unseen: {describe_unseen(unseen, precision)}\n")
  for warning in warnings {
    doubt = printf.replace_control_chars(describe_doubt(warning, defect_names))
    report.add("Warning: line {warning.line}: {doubt}\n")
  }
}

// One line of the table, before it's put into words. A new part has no `old_entry`.
data Row { defect: DefectId, old_entry: Manhole?, from: Int, to: Int, is_ended: Bool }

fn rows_of(differences: [Difference]) -> List<Row> {
  // Each of a difference's distances gets to the table as it is, and nothing else does.
  claim every row: Row {
    result.has(row) == any difference in differences { is_row_of(row, difference) }
  }

  claim result.size == differences.sum(one => one.old_spans.size + one.new_parts.size)

  differences.flat_map(rows_for)
}

fn rows_for(difference: Difference) -> List<Row> {
  claim every row: Row { result.has(row) == is_row_of(row, difference) }
  claim result.size == difference.old_spans.size + difference.new_parts.size

  defect = difference.defect
  old_rows = difference.old_spans.map(span => {
    Row { defect, old_entry: span.entry, from: span.from, to: span.to, is_ended: span.is_ended }
  })

  new_rows = difference.new_parts.map(part => {
    Row {
      defect,
      old_entry: none,
      from: part.stretch.from,
      to: part.stretch.to,
      is_ended: part.is_ended,
    }
  })

  old_rows + new_rows
}

spec fn is_row_of(row: Row, difference: Difference) -> Bool {
  row.defect == difference.defect and match row.old_entry {
    some(entry) => {
      difference.old_spans.has(OldSpan {
        entry,
        from: row.from,
        to: row.to,
        is_ended: row.is_ended,
      })
    }
    none => any part in difference.new_parts {
      part.stretch.from == row.from and part.stretch.to == row.to and part.is_ended == row.is_ended
    }
  }
}

fn difference_table(differences: [Difference], defect_names: [Text], precision: Precision) -> Text {
  var lines: List<List<Text>> = [["defect", "logger", "from", "to", "length"]]
  for row in rows_of(differences) { lines.push(row.cells(defect_names, precision)) }
  unicode.format_table(lines, [:left, :left, :right, :right, :right])
}

fn Row.cells(self, defect_names: [Text], precision: Precision) -> List<Text> {
  logger: Text = if @old_entry is some(entry) { "old ({entry.label})" } else { "new" }
  var cells: List<Text> = [
    defect_names[@defect],
    logger,
    precision.metres(@from),
    precision.metres(@to),
    precision.metres(@to - @from),
  ]
  if not @is_ended { cells.push("not ended") }
  cells
}

fn defect_table(rows: [DefectRow], defect_names: [Text], precision: Precision) -> Text {
  var lines: List<List<Text>> = [["defect", "from", "to", "length", "nearest", "offset"]]
  for row in rows { lines.push(defect_cells(row, defect_names, precision)) }
  unicode.format_table(lines, [:left, :right, :right, :right, :left, :right])
}

fn defect_cells(row: DefectRow, defect_names: [Text], precision: Precision) -> List<Text> {
  stretch = row.part.stretch
  var cells: List<Text> = [
    defect_names[row.defect],
    precision.metres(stretch.from),
    precision.metres(stretch.to),
    precision.metres(stretch.length()),
    row.nearest.name,
    precision.signed_metres(row.offset()),
  ]

  var notes = List<Str>()
  if not row.part.is_ended { notes.push("not ended") }
  if not row.part.is_checked { notes.push("unchecked") }
  if not notes.is_empty() { cells.push(notes.join(", ")) }
  cells
}

fn section_table(rows: [SectionRow], precision: Precision) -> Text {
  var lines: List<List<Text>> = [["survey", "from", "to", "length", "cable"]]
  for row in rows { lines.push(section_cells(row, precision)) }
  unicode.format_table(lines, [:left, :right, :right, :right, :right])
}

fn section_cells(row: SectionRow, precision: Precision) -> List<Text> {
  var cells: List<Text> = [
    "{row.survey} ({row.entry.label})",
    precision.metres(row.stretch.from),
    precision.metres(row.stretch.to),
    precision.metres(row.stretch.length()),
    precision.metres(row.section.cable),
  ]
  if row.section.is_suspect() { cells.push("suspect") }
  cells
}

// The spec wants the ends exact. Rounding one could pass off pipe that no camera reached as seen.
fn describe_unseen(unseen: Stretch?, precision: Precision) -> Text {
  gap = unseen else return "nothing"
  (from, to) = (precision.exact_metres(gap.from), precision.exact_metres(gap.to))
  "{from} to {to} ({precision.metres(gap.length())} m)"
}

fn describe_doubt(warning: Warning, defect_names: [Text]) -> Text {
  match warning.doubt {
    :joint_not_used(name) => "{name} doesn't fit the joints met before it, so it wasn't used here"
    :outside_pipe(defect) => {
      "the cable puts {defect_names[defect]} outside the pipe, so it was moved to the manhole"
    }
    :beyond_reach(defect) => {
      "{defect_names[defect]} was only partly corrected, or it would be further in than the camera went"
    }
    :held_in_order(defect) => {
      "{defect_names[defect]} was only partly corrected, or it would have passed an earlier mark"
    }
    :far_from_earlier(defect) => {
      "{defect_names[defect]} is more than 1 m from where an earlier survey put it"
    }
    :far_from_first(defect) => {
      "{defect_names[defect]} is more than 1 m from where this survey first put it"
    }
  }
}
