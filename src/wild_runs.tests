// Checks the rules in NOTES.md on runs that make no sense: wrong joints, any slip, and marks in any
// order.
import ./outcomes { Outcome, outcome_of }
import ./pipe { Manhole }
import ./placing
import ./run { Run }
import ./scripts { gathered, short_run }
import ./warning { Warning }

pub type Steps = Int where -300 <= it <= 500
pub type OneOfThree = Int where 1 <= it <= 3

pub type Line = turn(Steps) | at(OneOfThree) | start(OneOfThree) | end(OneOfThree) | survey(Manhole)

// Leaves out each end that has no start, since the parser refuses those.
pub fn script_of(lines: [Line]) -> List<Text> {
  var script: List<Text> = ["survey A"], started = Set<Int>()
  for line in lines {
    match line {
      :turn(steps) => script.push("{steps}")
      :at(joint) => script.push("at J{joint}")
      :start(defect) => {
        started.add(defect)
        script.push("start d{defect}")
      }
      :end(defect) => if started.has(defect) { script.push("end d{defect}") }
      :survey(entry) => {
        started = Set()
        script.push("survey {entry.label}")
      }
    }
  }

  script
}

// Whether a repeat or a retry held one of the defect's marks level with an edge beyond the gap. In
// a pipe this short, every pass of a defect that's whole is a repeat, and any other from the same
// manhole is a retry.
fn is_held_across(script: [Text], name: Str, gap_from: Int, gap_to: Int) -> Bool {
  inspected = short_run(script.join("; "))
  warnings = gathered(inspected).warnings
  for at, survey in placing.place_all(inspected) {
    earlier = gathered(Run { ..inspected, surveys: inspected.surveys[..at] }).defects
    for mark in survey.marks {
      if inspected.defect_names[mark.defect] != name
          or not earlier[mark.defect].wholes.is_empty()
          or not warnings.has(Warning { line: mark.line, doubt: :held_in_order(mark.defect) }) {
        continue
      }

      is_after_edge = survey.marks.any(other => {
        defect = earlier[other.defect]
        other.pin.count <= mark.pin.count
          and if defect.wholes.first() is some(whole) {
            if survey.entry is :a { whole.to >= gap_to } else { whole.from <= gap_from }
          } else {
            retried = defect.standing(survey.entry)?.stretch else return false
            if survey.entry is :a { retried.from >= gap_to } else { retried.to <= gap_from }
          }
      })

      if is_after_edge { return true }
    }
  }

  false
}

test "no defect is put outside the pipe, or where nobody looked" (lines: List<Line>) {
  script = script_of(lines)
  outcome = outcome_of(script)
  for name, parts in outcome.defects {
    expect not parts.is_empty()
    for (from, to) in parts {
      expect 0 <= from <= to <= 1000
      (gap_from, gap_to) = outcome.unseen else continue
      expect to <= gap_from
        or from >= gap_to
        or (from <= gap_from and to >= gap_to and is_held_across(script, name, gap_from, gap_to))
    }
  }
}

test "a defect that only its own survey held has no excuse to span unseen pipe" {
  script: List<Text> = ["survey A; +200; at J1; +50; start a; +50; -70; at J1; +40; start b"]
  expect outcome_of(script).held.has("b")
  expect not is_held_across(script, "b", 300, 1000)
}

test "a reset after every line changes nothing" (lines: List<Line>) {
  script = script_of(lines)
  var with_resets = List<Text>()
  for line in script { with_resets.extend([line, "reset"]) }
  expect outcome_of(with_resets) == outcome_of(script)
}

test "the unseen pipe is the same if nothing is marked" (lines: List<Line>) {
  unmarked = lines.filter(line => line is not (:start(_) | :end(_)))
  expect outcome_of(script_of(unmarked)).unseen == outcome_of(script_of(lines)).unseen
}

test "backing up and repeating every mark changes nothing" (lines: List<Line>, back: u8) {
  script = script_of(lines)
  var again = copy script
  again.push("-{back}")
  for at, line in script {
    is_in_last_survey = not script[at..].any(later => later.starts_with("survey"))
    if is_in_last_survey and (line.starts_with("start") or line.starts_with("end")) {
      again.push(line)
    }
  }

  again.push("+{back}")
  expect outcome_of(again) == outcome_of(script)
}

test "a mark goes level with a repeated defect even across unseen pipe" {
  script: List<Text> = ["survey B; start b; end b; +1; survey A; start a; +5; start b; end a"]
  expect outcome_of(script) == Outcome {
    defects: Map.of_pairs([("a", [(0, 1000)]), ("b", [(1000, 1000)])]),
    unseen: (5, 999),
    held: Set.of(["a"]),
  }

  expect is_held_across(script, "a", 5, 999)
}

test "so does one with a retry of a defect that was held there" {
  script: List<Text> = [
    "survey B; start b; end b; +1; survey A; start b; start a",
    "survey A; start c; +5; start a; end c; +5",
  ]
  expect outcome_of(script) == Outcome {
    defects: Map.of_pairs([("a", [(1000, 1000)]), ("b", [(1000, 1000)]), ("c", [(0, 1000)])]),
    unseen: (10, 999),
    held: Set.of(["a", "c"]),
  }

  expect is_held_across(script, "c", 10, 999)
}

test "a retry's shallower mark isn't held, even by a repeat at its count" {
  script: List<Text> = [
    "survey A; start a; survey B; start b; end b; +1; survey A; start a; start b",
  ]
  expect outcome_of(script)
    == Outcome { defects: Map.of_pairs([("a", [(0, 0)]), ("b", [(1000, 1000)])]), unseen: (0, 999) }
}
