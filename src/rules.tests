// Checks the rules in NOTES.md on whole runs, from the text of the file to the defects' places.
import ./comparison
import ./coverage
import ./crew_log
import ./pipe { Manhole }
import ./placing { Warning }
import ./report
import ./run { Run }
import ./scripts { gathered, short_run }

data Outcome {
  defects: Map<Text, List<(Int, Int)>>,
  unseen: (Int, Int)?,
  held: Set<Text> = Set(),  // The defects that had a mark moved to keep the order.
}

fn outcome_of(lines: [Text]) -> Outcome {
  inspected = short_run(lines.join("; "))
  findings = gathered(inspected)
  var found = Map<Text, List<(Int, Int)>>(), held = Set<Text>()
  for id, defect in findings.defects {
    found[inspected.defect_names[id]] =
      defect.parts().map(part => { (Int(part.stretch.from), Int(part.stretch.to)) })
  }

  for warning in findings.warnings {
    if warning.doubt is :held_in_order(id) { held.add(inspected.defect_names[id]) }
  }

  unseen = coverage.unseen(placing.place_all(inspected), inspected.pipe_length)
  Outcome { defects: found, unseen: unseen.map(gap => (Int(gap.from), Int(gap.to))), held }
}

// A model of a real pipe. The camera moves 50 mm at a time, and the crew marks all that it passes.

const true_joints: List<(Text, Int)> = [("J1", 200), ("J2", 400), ("J3", 600)]

const true_defects: List<(Text, Int, Int)> = [
  ("near", 50, 150),
  ("across", 150, 450),
  ("spot", 500, 500),
  ("far", 550, 850),
]

type Stop = Int where 0 <= it <= 20
data Trip { stops: List<Stop>, resets_at_stops: Bool }

fn joint_depths(entry: Manhole) -> List<Int> {
  true_joints.map(((_, at)) => if entry is :a { at } else { 1000 - at })
}

fn last_joint_by(entry: Manhole, depth: Int) -> Int {
  joint_depths(entry).filter(joint => joint <= depth).max() else 0
}

// What the crew says when the camera comes to a depth.
fn sights_at(entry: Manhole, depth: Int) -> List<Text> {
  here = if entry is :a { depth } else { 1000 - depth }
  var lines = List<Text>()
  for (name, at) in true_joints {
    if at == here { lines.push("at {name}") }
  }

  for (name, from, to) in true_defects {
    if here == if entry is :a { from } else { to } { lines.push("start {name}") }
    if here == if entry is :a { to } else { from } { lines.push("end {name}") }
  }

  lines
}

fn true_outcome(reach_a: Int, reach_b: Int) -> Outcome {
  seen_from_b = 1000 - reach_b
  var expected = Map<Text, List<(Int, Int)>>()
  for (name, from, to) in true_defects {
    var parts = List<(Int, Int)>()
    if from <= reach_a { parts.push((from, min(to, reach_a))) }
    if to >= seen_from_b { parts.push((max(from, seen_from_b), to)) }
    if parts.size == 2 and parts[0].1 >= parts[1].0 { parts = [(from, to)] }
    if not parts.is_empty() { expected[name] = parts }
  }

  Outcome {
    defects: expected,
    unseen: if reach_a < seen_from_b { (reach_a, seen_from_b) } else { none },
  }
}

// Returns the survey's lines and how deep it really went. `slack` is extra steps for each move
// between the manhole and the last joint that's reached.
fn drive(entry: Manhole, trip: Trip, slack: Int) -> (List<Text>, Int) {
  reach = 50 * (trip.stops.max() else 0)
  last_joint = last_joint_by(entry, reach)

  var lines: List<Text> = ["survey {entry.label}"], depth = 0
  for stop in trip.stops {
    while depth != 50 * stop {
      next = depth + 50 * (50 * stop - depth).sign()
      steps = if max(depth, next) <= last_joint { 50 + slack } else { 50 }
      lines.push("{steps * (next - depth).sign()}")
      depth = next
      lines += sights_at(entry, depth)
    }

    if trip.resets_at_stops { lines.push("reset") }
  }

  (lines, reach)
}

type Slack = Int where -20 <= it <= 20

test "the true pipe is found, whatever the reversals, resets and steady slip" (
  trip_a: Trip,
  trip_b: Trip,
  slack_a: Slack,
  slack_b: Slack,
) {
  (lines_a, reach_a) = drive(:a, trip_a, slack_a)
  (lines_b, reach_b) = drive(:b, trip_b, slack_b)
  expect outcome_of(each(lines_a + lines_b, lines_b + lines_a)) == true_outcome(reach_a, reach_b)
}

// The same pipe, with slip that differs between sections, between directions and between reversals.
// Each reversal goes back to a joint, since otherwise nothing shows its slip.

type Lost = Int where 0 <= it <= 15

// The camera goes in to `stop`, and back to a joint. The wheel loses steps in each move back.
data Reversal { stop: Stop, joint: u8, lost: Lost }

// `slack` is by section. At the end the camera is pulled out, and the wheel may lose steps or gain.
data Slipping { slack: [Slack; 3], reversals: List<Reversal>, stop: Stop, lost: Lost, gains: Bool }

fn drive_slipping(entry: Manhole, trip: Slipping) -> (List<Text>, Int) {
  reach = 50 * max(trip.stop, trip.reversals.map(reversal => reversal.stop).max() else 0)

  // Each depth that the camera heads for, and the steps that are lost in each move back to it.
  var goals = List<(Int, Int)>()
  for reversal in trip.reversals {
    passed = joint_depths(entry).filter(joint => joint <= 50 * reversal.stop)
    if passed.is_empty() { continue }
    goals.extend([(50 * reversal.stop, 0), (passed[reversal.joint % passed.size], reversal.lost)])
  }

  goals.extend([(reach, 0), (0, if trip.gains { -trip.lost } else { trip.lost })])

  var lines: List<Text> = ["survey {entry.label}"], depth = 0
  for (goal, lost) in goals {
    while depth != goal {
      next = depth + 50 * (goal - depth).sign()
      section = joint_depths(entry).count(joint => joint < max(depth, next))
      is_corrected = max(depth, next) <= last_joint_by(entry, reach)
      steps = 50 + if is_corrected { trip.slack[section] } else { 0 }
      lines.push("{if next > depth { steps } else { lost - steps }}")
      depth = next
      lines += sights_at(entry, depth)
    }
  }

  (lines, reach)
}

test "the true pipe is found when slip differs by section, direction and reversal" (
  trip_a: Slipping,
  trip_b: Slipping,
) {
  (lines_a, reach_a) = drive_slipping(:a, trip_a)
  (lines_b, reach_b) = drive_slipping(:b, trip_b)
  expect outcome_of(each(lines_a + lines_b, lines_b + lines_a)) == true_outcome(reach_a, reach_b)
}

test "defects that are marked only on the slipping way out are found too" (
  slack: [Slack; 3],
  lost: Lost,
  gains: Bool,
) {
  (lines, _) = drive_slipping(:a, Slipping { slack, reversals: [], stop: 20, lost, gains })
  turn = lines.find_where(line => line.starts_with("-")) else panic("the camera is pulled out")
  way_in =
    lines[..turn].filter(line => not line.starts_with("start") and not line.starts_with("end"))

  // Going out, the crew comes to each defect's far edge first. The manhole stands for a joint.
  var way_out = List<Text>(), started = Set<Text>()
  for line in lines[turn..] {
    if line.cut(' ') is ("start" | "end", some(name)) {
      way_out.push(if started.has(name) { "end {name}" } else { "start {name}" })
      started.add(name)
    } else {
      way_out.push(line)
    }
  }

  expect outcome_of(way_in + way_out + ["joint A 0; at A"]) == true_outcome(1000, 0)
}

// The camera goes in from a joint, over a new defect, and is pulled back to the joint. On the way
// in it backs up inside the defect. On the way out the wheel is wrong by `slip` percent.
data Foray { before: u8, length: u8, back: u8, is_ended: Bool, beyond: u8, slip: Percent }
type Percent = Int where -50 <= it <= 50

fn drive_forays(entry: Manhole, forays: [Foray]) -> List<Text> {
  joint = if entry is :a { "J1" } else { "J3" }
  var lines: List<Text> = ["survey {entry.label}; +200; at {joint}"]
  for at, Foray { before, length, back, is_ended, beyond, slip } in forays {
    lines.push("{before}; start d{at}; -{back}; {back}; {length}")
    if is_ended { lines.push("end d{at}") }
    way_in = Int(before) + length + beyond
    lines.push("{beyond}; -{way_in + way_in * slip / 100}; at {joint}")
  }

  lines
}

test "slip on a way out moves nothing that was seen before it, whichever way in it follows" (
  entry: Manhole,
  earlier: List<Foray>,
  last: Foray,
) {
  expect outcome_of(drive_forays(entry, earlier + [last]))
    == outcome_of(drive_forays(entry, earlier + [Foray { ..last, slip: 0 }]))
}

test "what was reached before a reversal stays reached, whatever slack is paid out after it" (
  earlier: List<Foray>,
  way_in: List<u8>,
  slack: u8,
  way_out: u8,
) {
  // The camera goes to each of these depths beyond the joint, and a defect is left open at each.
  // The steady part ends where it backs up far enough for the slip, or else at the deepest.
  most = Int(way_in.max() else 0) + slack
  var lines = drive_forays(:a, earlier), depth = 0, top = 0, is_steady = true
  var steady = copy lines
  for at, next in way_in {
    lines.push("{Int(next) - depth}; start open{at}")
    depth = next
    if depth < top and 3 * (top - depth) >= (most - way_out).abs() { is_steady = false }
    if is_steady and depth >= top {
      top = depth
      steady = copy lines
    }
  }

  // Cable that an earlier foray had out may be slack too.
  var count = 0, paid_out = 0
  for line in drive_forays(:a, earlier).join("; ").split_text("; ") {
    count += line.to_int() else 0
    paid_out = max(paid_out, count)
  }

  // The reversal is long enough for all the slip, and only the slack can have taken it further.
  after = outcome_of(lines + ["-300; +300; {most - depth}; -{way_out}; at J1"])
  before = outcome_of(steady)
  (reach, new_reach) = (before.unseen?.0 else 1000, after.unseen?.0 else 1000)
  is_new_cable = count + top > paid_out
  kept = if is_new_cable { reach } else { min(reach, new_reach) }
  expect (outcome_of(drive_forays(:a, earlier)).unseen?.0 else 1000) <= kept
  expect kept <= new_reach <= max(reach, 200 + most)
  for name, parts in before.defects {
    ((from, to), (new_from, new_to)) = (parts[0], after.defects[name][0])
    expect new_from == min(from, kept) and new_to <= max(to, 200 + most)
    if is_new_cable { expect to <= new_to }
  }
}

// Runs that make no sense: wrong joints, any slip, and marks in any order.

type Steps = Int where -300 <= it <= 500
type OneOfThree = Int where 1 <= it <= 3

type Line = turn(Steps) | at(OneOfThree) | start(OneOfThree) | end(OneOfThree) | survey(Manhole)

// Leaves out each end that has no start, since the parser refuses those.
fn script_of(lines: [Line]) -> List<Text> {
  var script: List<Text> = ["survey A"], started = Set<Int>()
  for line in lines {
    match line {
      :turn(steps) => script.push("{steps}")
      :at(joint) => script.push("at J{joint}")
      :start(defect) => {
        started.add(defect)
        script.push("start d{defect}")
      }
      :end(defect) => if started.has(defect) { script.push("end d{defect}") }
      :survey(entry) => {
        started = Set()
        script.push("survey {entry.label}")
      }
    }
  }

  script
}

// Whether a repeat or a retry held one of the defect's marks level with an edge beyond the gap. In
// a pipe this short, every pass of a defect that's whole is a repeat, and any other from the same
// manhole is a retry.
fn is_held_across(script: [Text], name: Str, gap_from: Int, gap_to: Int) -> Bool {
  inspected = short_run(script.join("; "))
  warnings = gathered(inspected).warnings
  for at, survey in placing.place_all(inspected) {
    earlier = gathered(Run { ..inspected, surveys: inspected.surveys[..at] }).defects
    for mark in survey.marks {
      if inspected.defect_names[mark.defect] != name
          or not earlier[mark.defect].wholes.is_empty()
          or not warnings.has(Warning { line: mark.line, doubt: :held_in_order(mark.defect) }) {
        continue
      }

      is_after_edge = survey.marks.any(other => {
        defect = earlier[other.defect]
        other.pin.count <= mark.pin.count
          and if defect.wholes.first() is some(whole) {
            if survey.entry is :a { whole.to >= gap_to } else { whole.from <= gap_from }
          } else {
            retried = defect.standing(survey.entry)?.stretch else return false
            if survey.entry is :a { retried.from >= gap_to } else { retried.to <= gap_from }
          }
      })

      if is_after_edge { return true }
    }
  }

  false
}

test "no defect is put outside the pipe, or where nobody looked" (lines: List<Line>) {
  script = script_of(lines)
  outcome = outcome_of(script)
  for name, parts in outcome.defects {
    expect not parts.is_empty()
    for (from, to) in parts {
      expect 0 <= from <= to <= 1000
      (gap_from, gap_to) = outcome.unseen else continue
      expect to <= gap_from
        or from >= gap_to
        or (from <= gap_from and to >= gap_to and is_held_across(script, name, gap_from, gap_to))
    }
  }
}

test "a defect that only its own survey held has no excuse to span unseen pipe" {
  script: List<Text> = ["survey A; +200; at J1; +50; start a; +50; -70; at J1; +40; start b"]
  expect outcome_of(script).held.has("b")
  expect not is_held_across(script, "b", 300, 1000)
}

// The old logger's entry for one defect in one survey, in steps.
data Logged { start: Int, length: Int = 0, is_open: Bool = true }

// Follows NOTES.md, and returns each defect's entries as the logger's label and distances from A.
fn old_entries(script: [Text]) -> Map<Text, List<(Text, Int, Int)>> {
  var entries = Map<Text, List<(Text, Int, Int)>>()
  for survey in script.join(";").split_text("survey ").list()[1..] {
    var counter = 0, logged = Map<Text, Logged>()
    for line in survey.split(';') {
      steps = line.to_int() else 0
      counter = if line == "reset" { 0 } else { counter + steps }
      for _, edit entry in logged {
        if entry.is_open { entry.length += steps.abs() }
      }

      if line.cut(' ') is (word, some(name)) and word != "at" {
        logged.get_or_insert(name, Logged { start: counter }).is_open = word == "start"
      }
    }

    for name, Logged { start, length, .. } in logged {
      from = if survey.starts_with("A") { start } else { 1000 - start - length }
      entries.get_or_insert(name, []).push(("old ({survey[..1]})", from, from + length))
    }
  }

  entries
}

fn in_metres(millimetres: Int) -> Text {
  sign = if millimetres < 0 { "-" } else { "" }
  "{sign}{millimetres.abs() / 1000}.{(millimetres.abs() % 1000).zero_pad(3)}"
}

test "the printed report has just the defects that differ, and the unseen pipe" (
  lines: List<(Line, Bool)>,
) {
  var script = List<Text>()
  for at, line in script_of(lines.map(((drawn, _)) => drawn)) {
    script.push(line)
    if lines.get(at) is some((_, true)) { script.push("reset") }
  }

  (outcome, logged) = (outcome_of(script), old_entries(script))
  var rows = List<Text>(), differing = 0
  for name, parts in outcome.defects {
    if Set.of(logged[name].map(((_, from, to)) => (from, to))) == Set.of(parts) { continue }
    differing += 1
    for (logger, from, to) in logged[name] + parts.map(((from, to)) => (Text("new"), from, to)) {
      rows.push("{name} {logger} {in_metres(from)} {in_metres(to)} {in_metres(to - from)}")
    }
  }

  inspected = short_run(script.join("; "))
  text = report.format(comparison.compare(inspected), inspected.defect_names, :millimetres)
  printed = text.lines().map(line => line.trim_suffix("not ended").words().list().join(" "))
  expect printed[1] == "Defects that differ: {differing} of {outcome.defects.size}"
  expect printed.filter(line => line.starts_with("d") and not line.starts_with("defect")) == rows
  expect printed.has(match outcome.unseen {
    some((from, to)) => "Unseen: {in_metres(from)} to {in_metres(to)} ({in_metres(to - from)} m)"
    none => "Unseen: nothing"
  })
}

// Rounds a word such as "+1.309" as the crew did by hand, from its digits. Other words stay.
fn rounded_by_hand(word: Str) -> Text {
  (before, some(decimals)) = word.cut('.') else return word
  if decimals.size != 3 { return word }
  whole = before.trim_chars(ascii_set("(+-"))
  kept = "{whole}{decimals[..1]}".to_int() else panic("only a number has three decimals")
  tenths = if decimals[1] >= '5' { kept + 1 } else { kept }
  "{before.trim_suffix(whole)}{tenths / 10}.{tenths % 10}"
}

// `zero` is what takes the place of a minus zero.
fn expect_only_rounding(exact: Str, in_tenths: Str, zero: Str) {
  var expected = List<Text>()
  for line in exact.lines() {
    var words = List<Text>()
    for word in line.words() {
      is_unseen_end = line.starts_with("Unseen") and not word.starts_with("(")
      stays = is_unseen_end and not word.ends_with("00")
      rounded: Text = if stays { word } else { rounded_by_hand(word) }
      words.push(if rounded == "-0.0" { zero } else { rounded })
    }

    expected.push(words.join(" "))
  }

  expect in_tenths.lines().map(line => line.words().list().join(" ")) == expected
}

test "tenths round the comparison's numbers, and change nothing else" (lines: List<Line>) {
  inspected = short_run(script_of(lines).join("; "))
  compared = comparison.compare(inspected)
  expect_only_rounding(
    report.format(compared, inspected.defect_names, :millimetres),
    report.format(compared, inspected.defect_names, :tenths),
    zero: "0.0",
  )
}

test "tenths round the log's numbers, and change nothing else" (lines: List<Line>) {
  inspected = short_run(script_of(lines).join("; "))
  log = crew_log.compile(inspected)
  expect_only_rounding(
    report.format_log(log, inspected.defect_names, :millimetres),
    report.format_log(log, inspected.defect_names, :tenths),
    zero: "+0.0",  // Only an offset can be negative here.
  )
}

test "a reset after every line changes nothing" (lines: List<Line>) {
  script = script_of(lines)
  var with_resets = List<Text>()
  for line in script { with_resets.extend([line, "reset"]) }
  expect outcome_of(with_resets) == outcome_of(script)
}

test "the unseen pipe is the same if nothing is marked" (lines: List<Line>) {
  unmarked = lines.filter(line => line is not (:start(_) | :end(_)))
  expect outcome_of(script_of(unmarked)).unseen == outcome_of(script_of(lines)).unseen
}

test "backing up and repeating every mark changes nothing" (lines: List<Line>, back: u8) {
  script = script_of(lines)
  var again = copy script
  again.push("-{back}")
  for at, line in script {
    is_in_last_survey = not script[at..].any(later => later.starts_with("survey"))
    if is_in_last_survey and (line.starts_with("start") or line.starts_with("end")) {
      again.push(line)
    }
  }

  again.push("+{back}")
  expect outcome_of(again) == outcome_of(script)
}

test "a mark goes level with a repeated defect even across unseen pipe" {
  script: List<Text> = ["survey B; start b; end b; +1; survey A; start a; +5; start b; end a"]
  expect outcome_of(script) == Outcome {
    defects: Map.of_pairs([("a", [(0, 1000)]), ("b", [(1000, 1000)])]),
    unseen: (5, 999),
    held: Set.of(["a"]),
  }

  expect is_held_across(script, "a", 5, 999)
}

test "so does one with a retry of a defect that was held there" {
  script: List<Text> = [
    "survey B; start b; end b; +1; survey A; start b; start a",
    "survey A; start c; +5; start a; end c; +5",
  ]
  expect outcome_of(script) == Outcome {
    defects: Map.of_pairs([("a", [(1000, 1000)]), ("b", [(1000, 1000)]), ("c", [(0, 1000)])]),
    unseen: (10, 999),
    held: Set.of(["a", "c"]),
  }

  expect is_held_across(script, "c", 10, 999)
}

test "a retry's shallower mark isn't held, even by a repeat at its count" {
  script: List<Text> = [
    "survey A; start a; survey B; start b; end b; +1; survey A; start a; start b",
  ]
  expect outcome_of(script)
    == Outcome { defects: Map.of_pairs([("a", [(0, 0)]), ("b", [(1000, 1000)])]), unseen: (0, 999) }
}
