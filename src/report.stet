// Words a comparison for the crew.
import printf
import unicode
import ./comparison { Comparison, Difference }
import ./pipe { Stretch }
import ./placing { Warning }

pub fn format(compared: Comparison, defect_names: [Text]) -> Text {
  var report = "Distances are in metres from manhole A.\n"
  report.add("Defects that differ: {compared.differences.size} of {defect_names.size}\n")
  if not compared.differences.is_empty() {
    report.add("\n{difference_table(compared.differences, defect_names)}\n")
  }

  report.add("Unseen: {describe_unseen(compared.unseen)}\n")
  for warning in compared.warnings {
    doubt = printf.replace_control_chars(describe_doubt(warning, defect_names))
    report.add("Warning: line {warning.line}: {doubt}\n")
  }

  report
}

fn difference_table(differences: [Difference], defect_names: [Text]) -> Text {
  var rows: List<List<Text>> = [["defect", "logger", "from", "to", "length"]]
  for difference in differences {
    name = defect_names[difference.defect]
    for span in difference.old_spans {
      rows.push(row(name, "old ({span.entry.label})", span.from, span.to, span.is_ended))
    }

    for part in difference.new_parts {
      rows.push(row(name, "new", part.stretch.from, part.stretch.to, part.is_ended))
    }
  }

  unicode.format_table(rows, [:left, :left, :right, :right, :right])
}

fn row(name: Str, logger: Str, from: Int, to: Int, is_ended: Bool) -> List<Text> {
  var cells: List<Text> = [name, logger, metres(from), metres(to), metres(to - from)]
  if not is_ended { cells.push("not ended") }
  cells
}

fn describe_unseen(unseen: Stretch?) -> Text {
  gap = unseen else return "nothing"
  "{metres(gap.from)} to {metres(gap.to)} ({metres(gap.length())} m)"
}

fn describe_doubt(warning: Warning, defect_names: [Text]) -> Text {
  match warning.doubt {
    :joint_not_used(name) => "{name} doesn't fit the joints met before it, so it wasn't used here"
    :outside_pipe(defect) => {
      "the cable puts {defect_names[defect]} outside the pipe, so it was moved to the manhole"
    }
    :beyond_reach(defect) => {
      "{defect_names[defect]} was only partly corrected, or it would be further in than the camera went"
    }
    :held_in_order(defect) => {
      "{defect_names[defect]} was only partly corrected, or it would have passed an earlier mark"
    }
    :far_from_earlier(defect) => {
      "{defect_names[defect]} is more than 1 m from where an earlier survey put it"
    }
  }
}

type Metres = Decimal(3)

fn metres(millimetres: Int) -> Text { Metres.units(millimetres).text() }
