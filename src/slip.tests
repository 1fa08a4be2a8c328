// Checks how one survey is placed against a slow model of the rules in README.md and NOTES.md. The
// model keeps every step of the wheel, and shares no code with the program.
import ./order { Pin }
import ./pipe { Manhole, Stretch }
import ./placing { Doubt, Mark, Warning }
import ./run { Edge }
import ./scripts { long_run }
import ./sections { Section }

// The wheel's count, that count without the slip, and the steps retraced.
data Tick { count: Int, corrected: Int, retraced: Int, is_slipping: Bool = false }
data Made { line: Int, defect: Int, edge: Edge, tick: Int }

data Model {
  ticks: List<Tick> = [Tick { count: 0, corrected: 0, retraced: 0 }],
  highest: Int = 0,
  departure: Int = 0,                   // The last tick with the highest count.
  joints: List<(Int, Int)> = [(0, 0)],  // The tick and the depth of each one that was used.
  used_names: List<Text> = [],
  made: List<Made> = [],
  warnings: List<Warning> = [],
}

fn Model.now(self) -> Tick { @ticks[@ticks.size - 1] }

fn Model.turn(edit self, steps: Int) {
  for _ in 0..steps.abs() {
    last = @now()
    count = last.count + steps.sign()
    retraced = last.retraced + if count > @highest { 0 } else { 1 }
    if count >= @highest { @departure = @ticks.size }
    @highest = max(@highest, count)
    @ticks.push(Tick { count, corrected: last.corrected + steps.sign(), retraced })
  }
}

fn Model.anchors(self) -> List<(Int, Int)> {
  @joints.map(((tick, depth)) => (@ticks[tick].corrected, depth)).sorted()
}

fn Model.meet(edit self, depth: Int) -> Bool {
  now = @now()
  if @anchors().first_where(((_, known)) => known == depth) is some((first_count, _)) {
    gap = first_count - now.corrected
    (last_joint, last_depth) = @joints[@joints.size - 1]
    var from = last_joint
    for tick in last_joint..@ticks.size {
      if @ticks[tick].count >= @ticks[from].count { from = tick }
    }

    is_short = now.retraced - @ticks[from].retraced < gap.abs()
    if is_short and depth > last_depth { from = max(@departure, last_joint) }
    while now.retraced - @ticks[from].retraced < gap.abs() {
      if from == last_joint { return false }
      from -= 1
    }

    before = @ticks[from].retraced
    for edit tick in @ticks[from..] {
      if gap != 0 and tick.retraced > before { tick.is_slipping = true }
      tick.corrected += (gap * (tick.retraced - before)).floor_div(max(now.retraced - before, 1))
    }
  } else if @anchors().any(((count, known)) => (now.corrected - count) * (depth - known) <= 0) {
    return false
  }

  @joints.push((@ticks.size - 1, depth))
  true
}

fn Model.depth_at(self, tick: Int) -> Int {
  count = @ticks[tick].corrected
  (near_count, near) = @anchors().last_where(((other, _)) => other <= count) else return count * 100
  (far_count, far) = @anchors().first_where(((other, _)) => other > count)
    else return near + (count - near_count) * 100

  near + (far - near) * (count - near_count) / (far_count - near_count)
}

// The furthest that the camera went from a tick on: where each leg had the most cable out, or
// anywhere that the cable wasn't slipping.
fn Model.furthest(self, from: Int) -> Int {
  var furthest = 0
  for at, (start, _) in @joints {
    end = @joints.get(at + 1)?.0 else @ticks.size - 1
    if end < from { continue }
    var deepest = max(start, from)
    for tick in max(start, from)..=end {
      if @ticks[tick].count > @ticks[deepest].count { deepest = tick }
    }

    furthest = max(furthest, max(@depth_at(deepest), @depth_at(max(start, from))))
  }

  later = List.filled_by(@ticks.size - from, at => from + at)
  steady = later.filter(tick => not @ticks[tick].is_slipping)
  if steady.max_by(tick => @ticks[tick].corrected) is some(tick) {
    furthest = max(furthest, @depth_at(tick))
  }

  min(furthest, 20_000)
}

fn Model.sections(self) -> List<Section> {
  var found = List<Section>(), last_count = 0, from = 0
  for (count, to) in @anchors() {
    if to > from {
      found.push(Section { depths: Stretch { from, to }, cable: (count - last_count) * 100 })
    }

    last_count = count
    from = to
  }

  found
}

fn Model.marks(edit self) -> List<Mark> {
  reach = @furthest(0)
  var marks = List<Mark>()
  for Made { line, defect, edge, tick } in copy @made {
    (count, corrected) = (@ticks[tick].count, @depth_at(tick))
    inside = corrected.clamp(0, reach)
    if inside != corrected {
      is_at_manhole = corrected < 0 or inside == 20_000
      doubt: Doubt = if is_at_manhole { :outside_pipe(defect) } else { :beyond_reach(defect) }
      @warnings.push(Warning { line, doubt })
    }

    var depth = inside
    for earlier in marks {
      if earlier.pin.count <= count { depth = max(depth, earlier.pin.depth) }
      if earlier.pin.count >= count { depth = min(depth, earlier.pin.depth) }
    }

    is_held = depth != inside
    if is_held {
      @warnings.push(Warning { line, doubt: :held_in_order(defect) })
    }

    deepest_after = max(depth, min(@furthest(tick), reach))
    marks.push(Mark { line, defect, edge, pin: Pin { count, depth }, deepest_after, is_held })
  }

  marks
}

type Place = Int where -10 <= it <= 210
type Jiggle = Int where -12 <= it <= 12
type Joint = Int where 0 <= it <= 4

// The joints are 5 m apart, which is 50 steps. The camera comes to one with some slip, or the crew
// names one wherever it is.
type Move = go(Place) | jiggle(Jiggle) | meet(Joint, Jiggle) | name(Joint) | mark | reset

const joints = "joint J0 0; joint J1 5; joint J2 10; joint J3 15; joint J4 20"

fn expect_as_modelled(entry: Manhole, moves: [Move]) {
  // The pipe, the wheel and the joints are the file's first 7 lines.
  var model = Model {}, lines: List<Text> = ["survey {entry.label}"]
  for move in moves {
    steps = match move {
      :go(place) => place - model.now().count
      :jiggle(jiggle) => Int(jiggle)
      :meet(joint, slip) => joint * 50 + slip - model.now().corrected
      :name(_) | :mark | :reset => 0
    }

    model.turn(steps)
    lines.push("{steps}")
    line = lines.size + 8
    match move {
      :meet(joint, _) | :name(joint) => {
        name = "J{if entry is :a { Int(joint) } else { 4 - joint }}"
        lines.push("at {name}")
        if model.meet(joint * 5000) {
          model.used_names.push(name)
        } else {
          model.warnings.push(Warning { line, doubt: :joint_not_used(name) })
        }
      }
      :mark => {
        defect = model.made.size / 2
        edge: Edge = if model.made.size % 2 == 0 { :start } else { :end }
        lines.push("{edge.name} d{defect}")
        model.made.push(Made { line, defect, edge, tick: model.ticks.size - 1 })
      }
      :reset => lines.push("reset")
      :go(_) | :jiggle(_) => {}
    }
  }

  inspected = long_run("{joints}; {lines.join("; ")}")
  placement = placing.place(inspected.surveys[0], 20_000, inspected.wheel)
  expect placement.reach == model.furthest(0)
  expect placement.marks == model.marks()
  expect placement.used_joints == model.used_names
  expect placement.sections == model.sections()
  expect placement.warnings == model.warnings.sorted_by(warning => warning.line)
}

test "marks, reach and warnings match the model's" (entry: Manhole, moves: List<Move>) {
  expect_as_modelled(entry, moves)
}

// Few drawn runs of the kind above have a slipping return with two turns that are nearly level.
test "they match on reversals between two meetings with a joint" (
  turns: List<(Jiggle, Bool)>,
  slip: Jiggle,
  after: List<Move>,
) {
  var moves: List<Move> = [:meet(1, 0)]
  for (turn, is_marked) in turns {
    moves.push(:go(65 + turn))
    if is_marked { moves.push(:mark) }
  }

  moves.push(:meet(1, slip))
  expect_as_modelled(:a, moves + after)
}
