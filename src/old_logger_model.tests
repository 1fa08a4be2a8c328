// Reads the printed comparison of wild runs back, and checks it against a slow model of the old
// logger, which shares no code with legacy/.
import ./comparison
import ./outcomes { outcome_of }
import ./report
import ./scripts { short_run }
import ./wild_runs { Line, script_of }

// The old logger's entry for one defect in one survey, in steps.
data Logged { start: Int, length: Int = 0, is_open: Bool = true }

// Follows NOTES.md, and returns each defect's entries as the logger's label and distances from A.
fn old_entries(script: [Text]) -> Map<Text, List<(Text, Int, Int)>> {
  var entries = Map<Text, List<(Text, Int, Int)>>()
  for survey in script.join(";").split_text("survey ").list()[1..] {
    var counter = 0, logged = Map<Text, Logged>()
    for line in survey.split(';') {
      steps = line.to_int() else 0
      counter = if line == "reset" { 0 } else { counter + steps }
      for _, edit entry in logged {
        if entry.is_open { entry.length += steps.abs() }
      }

      if line.cut(' ') is (word, some(name)) and word != "at" {
        logged.get_or_insert(name, Logged { start: counter }).is_open = word == "start"
      }
    }

    for name, Logged { start, length, .. } in logged {
      from = if survey.starts_with("A") { start } else { 1000 - start - length }
      entries.get_or_insert(name, []).push(("old ({survey[..1]})", from, from + length))
    }
  }

  entries
}

fn in_metres(millimetres: Int) -> Text {
  sign = if millimetres < 0 { "-" } else { "" }
  "{sign}{millimetres.abs() / 1000}.{(millimetres.abs() % 1000).zero_pad(3)}"
}

test "the printed report has just the defects that differ, and the unseen pipe" (
  lines: List<(Line, Bool)>,
) {
  var script = List<Text>()
  for at, line in script_of(lines.map(((drawn, _)) => drawn)) {
    script.push(line)
    if lines.get(at) is some((_, true)) { script.push("reset") }
  }

  (outcome, logged) = (outcome_of(script), old_entries(script))
  var rows = List<Text>(), differing = 0
  for name, parts in outcome.defects {
    if Set.of(logged[name].map(((_, from, to)) => (from, to))) == Set.of(parts) { continue }
    differing += 1
    for (logger, from, to) in logged[name] + parts.map(((from, to)) => (Text("new"), from, to)) {
      rows.push("{name} {logger} {in_metres(from)} {in_metres(to)} {in_metres(to - from)}")
    }
  }

  inspected = short_run(script.join("; "))
  text = report.format(comparison.compare(inspected), inspected.defect_names, :millimetres)
  printed = text.lines().map(line => line.trim_suffix("not ended").words().list().join(" "))
  expect printed[1] == "Defects that differ: {differing} of {outcome.defects.size}"
  expect printed.filter(line => line.starts_with("d") and not line.starts_with("defect")) == rows
  expect printed.has(match outcome.unseen {
    some((from, to)) => "Unseen: {in_metres(from)} to {in_metres(to)} ({in_metres(to - from)} m)"
    none => "Unseen: nothing"
  })
}
