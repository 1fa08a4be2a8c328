// Checks how one survey is placed against a slow model of the rules in README.md and NOTES.md. The
// model keeps every step of the wheel, and shares no code with the program.
import ./marks { PlacedMark }
import ./order { Pin }
import ./pipe { Manhole, Stretch }
import ./placing
import ./run { Edge }
import ./scripts { long_run }
import ./sections { Section }
import ./warning { Doubt, Warning }

// The wheel's count, that count without the slip, the least that could be, and the steps retraced.
data Tick { count: Int, corrected: Int, least: Int, retraced: Int, is_on_trip: Bool = false }
data Made { line: Int, defect: Int, edge: Edge, tick: Int, leg: Int }

data Model {
  ticks: List<Tick> = [Tick { count: 0, corrected: 0, least: 0, retraced: 0 }],
  highest: Int = 0,
  joints: List<(Int, Int)> = [(0, 0)],  // The tick and the depth of each one that was used.
  used_names: List<Text> = [],
  made: List<Made> = [],
  made_again: List<Made> = [],
  warnings: List<Warning> = [],
}

fn Model.now(self) -> Tick { @ticks[@ticks.size - 1] }

fn Model.turn(edit self, steps: Int) {
  for _ in 0..steps.abs() {
    last = @now()
    count = last.count + steps.sign()
    retraced = last.retraced + if count > @highest { 0 } else { 1 }
    @highest = max(@highest, count)
    corrected = last.corrected + steps.sign()
    @ticks.push(Tick { count, corrected, least: corrected, retraced })
  }
}

fn Model.anchors(self) -> List<(Int, Int)> {
  @joints.map(((tick, depth)) => (@ticks[tick].corrected, depth)).sorted()
}

fn Model.meet(edit self, depth: Int) -> Bool {
  now = @now()
  if @anchors().first_where(((_, known)) => known == depth) is some((first_count, _)) {
    gap = first_count - now.corrected
    (last_joint, last_depth) = @joints[@joints.size - 1]
    if gap.abs() > now.retraced - @ticks[last_joint].retraced { return false }
    paid_out = @ticks[..last_joint + 1].map(tick => tick.count).max() else 0
    if gap != 0 {
      spread(edit @ticks[last_joint..], gap, depth > last_depth, paid_out)
    }
  } else if @anchors().any(((count, known)) => (now.corrected - count) * (depth - known) <= 0) {
    return false
  }

  @joints.push((@ticks.size - 1, depth))
  true
}

// Returns the tick of a leg at which its slipping trip starts, and the count at which that turns.
fn trip_in(counts: [Int], slip: Int, is_deeper: Bool) -> (Int, Int) {
  end = counts[counts.size - 1]

  // Each tick that has the most cable out so far, and how far the camera backed up from it.
  var backed = List<(Int, Int)>(), top = 0
  for tick, count in counts {
    if count >= counts[top] { top = tick }
    backed.push((top, counts[top] - count))
  }

  way_out = counts[top] - end
  if way_out >= slip and end - lowest_of(counts[top..]) < way_out { return (top, end) }

  var from = top
  if is_deeper {
    from = 0
    if counts.first_where(count => (count - counts[0]).abs() > 1) is some(away)
        and away < counts[0] {
      return (0, lowest_of(counts))
    }
  } else if way_out < 2 * slip {
    for (tick, length) in backed {
      if 3 * length >= slip and tick < top { return (tick, lowest_of(counts[tick..])) }
    }
  }

  (shallower, lowest) = (min(counts[from], end), lowest_of(counts[from..]))
  (from, if shallower - lowest < (counts[from] - end).abs() { shallower } else { lowest })
}

fn lowest_of(counts: [Int]) -> Int { counts.min() else panic("a trip has a start") }

// `paid_out` is the highest count before the leg.
fn spread(edit leg: [Tick], gap: Int, is_deeper: Bool, paid_out: Int) {
  (from, turn) = trip_in(leg.map(tick => tick.count), gap.abs(), is_deeper)
  (start, end) = (leg[from].count, leg[leg.size - 1].count)
  var lowest = start
  for edit tick in leg[min(from + 1, leg.size - 1)..leg.size - 1] {
    count = tick.count.clamp(turn, max(start, end))
    lowest = min(lowest, count)
    forward = (count + turn - 2 * lowest).clamp(0, end - turn)
    along = max(start - count + 2 * forward, 0)
    tick.corrected += (gap * along).floor_div(max(start + end - 2 * turn, 1))
  }

  leg[leg.size - 1].corrected += gap
  for edit tick in leg[from + 1..] { tick.is_on_trip = true }
  if gap < 0 { take_off(edit leg, -gap, from, paid_out) }
}

// Takes slack off the least that each tick could be. `from` is the tick at which its trip starts.
fn take_off(edit leg: [Tick], slack: Int, from: Int, paid_out: Int) {
  counts = leg.map(tick => tick.count)
  most = counts.max() else panic("a leg has a start")
  if most - counts[counts.size - 1] >= slack {
    for edit tick in leg[from + 1..] { tick.least -= slack }
    return
  }

  // Each step that comes further in again than any before it gives one step back.
  var furthest = most - slack, longest = 0, top = 0, lowest = counts[0], look = 0
  for tick, count in counts {
    lowest = min(lowest, count)
    if count <= counts[top] and count - lowest > longest {
      longest += 1
      if furthest < counts[top] { furthest += 1 }
      if top <= from and counts[from] > paid_out { look = top }
    }

    if count >= counts[top] {
      top = tick
      lowest = count
    }
  }

  for tick in 1..leg.size {
    leg[tick].least -= if tick > look { slack } else { max(counts[look] - furthest, 0) }
  }
}

fn Model.depth_at(self, tick: Int) -> Int { @depth_of(@ticks[tick].corrected) }

fn Model.depth_of(self, count: Int) -> Int {
  (near_count, near) = @anchors().last_where(((other, _)) => other <= count) else return count * 100
  (far_count, far) = @anchors().first_where(((other, _)) => other > count)
    else return near + (count - near_count) * 100

  near + (far - near) * (count - near_count) / (far_count - near_count)
}

fn Model.reach(self) -> Int {
  counts = @ticks.map(tick => tick.least) + @anchors().map(((count, _)) => count)
  min(@depth_of(counts.max() else 0), 20_000)
}

// The furthest that the camera went from a mark on: where its leg had the most cable out, if that
// takes a share of slip, each later joint, or anywhere that it was at least.
fn Model.furthest(self, from: Int, leg: Int) -> Int {
  var deepest = from
  for tick in from..=(@joints.get(leg + 1)?.0 else (@ticks.size - 1)) {
    if @ticks[tick].count > @ticks[deepest].count { deepest = tick }
  }

  var depths = @joints[leg + 1..].map(((_, depth)) => depth) + [@depth_at(from)]
  if @ticks[deepest].is_on_trip { depths.push(@depth_at(deepest)) }
  if @ticks[from + 1..].map(tick => tick.least).max() is some(count) {
    depths.push(@depth_of(count))
  }

  depths.max() else 0
}

fn Model.sections(self) -> List<Section> {
  var found = List<Section>(), last_count = 0, from = 0
  for (count, to) in @anchors() {
    if to > from {
      found.push(Section { depths: Stretch { from, to }, cable: (count - last_count) * 100 })
    }

    last_count = count
    from = to
  }

  found
}

fn Model.marks(edit self) -> List<PlacedMark> {
  reach = @reach()
  var marks = List<PlacedMark>()
  for Made { line, defect, edge, tick, leg } in copy @made {
    (count, corrected) = (@ticks[tick].count, @depth_at(tick))
    inside = corrected.clamp(0, reach)
    if inside != corrected {
      is_at_manhole = corrected < 0 or inside == 20_000
      doubt: Doubt = if is_at_manhole { :outside_pipe(defect) } else { :beyond_reach(defect) }

      @warnings.push(Warning { line, doubt })
    }

    var depth = inside
    for earlier in marks {
      if earlier.pin.count <= count { depth = max(depth, earlier.pin.depth) }
      if earlier.pin.count >= count { depth = min(depth, earlier.pin.depth) }
    }

    is_held = depth != inside
    if is_held {
      @warnings.push(Warning { line, doubt: :held_in_order(defect) })
    }

    deepest_after = max(depth, min(@furthest(tick, leg), reach))
    marks.push(PlacedMark { line, defect, edge, pin: Pin { count, depth }, deepest_after, is_held })
  }

  for Made { line, defect, tick, .. } in copy @made_again {
    [start, end] = marks.filter(mark => mark.defect == defect and mark.line < line) else continue
    depth = @depth_at(tick).clamp(0, reach)
    apart = [depth - start.pin.depth, depth - end.pin.depth]
    if apart.all(distance => distance > 1000) or apart.all(distance => distance < -1000) {
      @warnings.push(Warning { line, doubt: :far_from_first(defect) })
    }
  }

  marks
}

type Place = Int where -10 <= it <= 210
type Jiggle = Int where -12 <= it <= 12
type Joint = Int where 0 <= it <= 4

// The joints are 5 m apart, which is 50 steps. The camera comes to one with some slip, or the crew
// names one wherever it is.
type Move =
  | go(Place)
  | jiggle(Jiggle)
  | meet(Joint, Jiggle)
  | name(Joint)
  | mark
  | mark_again(u8, Edge)
  | reset

const joints = "joint J0 0; joint J1 5; joint J2 10; joint J3 15; joint J4 20"

fn expect_as_modelled(entry: Manhole, moves: [Move]) {
  // The pipe, the wheel and the joints are the file's first 7 lines.
  var model = Model {}, lines: List<Text> = ["survey {entry.label}"]
  for move in moves {
    steps = match move {
      :go(place) => place - model.now().count
      :jiggle(jiggle) => Int(jiggle)
      :meet(joint, slip) => joint * 50 + slip - model.now().corrected
      :name(_) | :mark | :mark_again(_, _) | :reset => 0
    }

    model.turn(steps)
    lines.push("{steps}")
    line = lines.size + 8
    match move {
      :meet(joint, _) | :name(joint) => {
        name = "J{if entry is :a { Int(joint) } else { 4 - joint }}"
        lines.push("at {name}")
        if model.meet(joint * 5000) {
          model.used_names.push(name)
        } else {
          model.warnings.push(Warning { line, doubt: :joint_not_used(name) })
        }
      }
      :mark => {
        defect = model.made.size / 2
        edge: Edge = if model.made.size % 2 == 0 { :start } else { :end }
        lines.push("{edge.name} d{defect}")
        model.made.push(Made {
          line,
          defect,
          edge,
          tick: model.ticks.size - 1,
          leg: model.joints.size - 1,
        })
      }
      :mark_again(choice, edge) => {
        // It's of a defect that has been ended, or else the start of one that's still open.
        defects = (model.made.size + if edge is :start { 1 } else { 0 }) / 2
        if defects == 0 { continue }
        (defect, tick) = (choice % defects, model.ticks.size - 1)
        lines.push("{edge.name} d{defect}")
        model.made_again.push(Made { line, defect, edge, tick, leg: model.joints.size - 1 })
      }
      :reset => lines.push("reset")
      :go(_) | :jiggle(_) => {}
    }
  }

  inspected = long_run("{joints}; {lines.join("; ")}")
  placement = placing.place_all(inspected)[0]
  expect placement.reach == model.reach()
  expect placement.marks == model.marks()
  expect placement.used_joints == model.used_names
  expect placement.sections == model.sections()
  expect placement.warnings == model.warnings.sorted_by(warning => warning.line)
}

test "marks, reach and warnings match the model's" (entry: Manhole, moves: List<Move>) {
  expect_as_modelled(entry, moves)
}

// Few drawn runs of the kind above have a slipping return with two turns that are nearly level.
test "they match on reversals between two meetings with a joint" (
  turns: List<(Jiggle, Bool)>,
  slip: Jiggle,
  after: List<Move>,
) {
  var moves: List<Move> = [:meet(1, 0)]
  for (turn, is_marked) in turns {
    moves.push(:go(65 + turn))
    if is_marked { moves.push(:mark) }
  }

  moves.push(:meet(1, slip))
  expect_as_modelled(:a, moves + after)
}

test "they match on a mark in slack that's then held in order" {
  way_in: List<Move> = [:jiggle(1), :name(1), :mark, :go(49)]
  expect_as_modelled(:b, way_in + [:go(0), :name(1), :jiggle(1), :mark, :meet(1, 0)])
}
