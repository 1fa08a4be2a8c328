// Turns a count of wheel steps into a depth, for one survey. Joints are anchors, where both are
// known. Slip is spread evenly between two anchors, and beyond them the wheel is taken at its word.
import ./pipe { Distance, Wheel }

// A count with the slip of reversals taken out, which is no more than the steps retraced.
pub type TrueCount = Int where -2_000_000_000_000 <= it <= 2_000_000_000_000

pub data Anchor { count: TrueCount, depth: Distance }

pub type Scale { pub readonly wheel: Wheel, pub readonly anchors: List<Anchor> }
  claim @anchors.size >= 1
  claim every later in 0..@anchors.size {
    every earlier in 0..later { is_before(@anchors[earlier], @anchors[later]) }
  }

fn is_before(first: Anchor, second: Anchor) -> Bool {
  first.count < second.count and first.depth < second.depth
}

// The first anchor is the manhole where the camera went in.
pub fn Scale.new(wheel: Wheel) -> Scale {
  Scale { wheel, anchors: [Anchor { count: 0, depth: 0 }] }
}

// Returns false, and changes nothing, if the count and the depth put the anchor on different sides
// of another one.
pub fn Scale.add(edit self, anchor: Anchor) -> Bool {
  claim result == (old @anchors).all(other => is_before(other, anchor) or is_before(anchor, other))
  claim if result { @anchors.has(anchor) } else { @anchors == old @anchors }
  claim every other in old @anchors { @anchors.has(other) }

  at = @anchors.partition_point(other => other.count <= anchor.count)
  if at > 0 and not is_before(@anchors[at - 1], anchor) { return false }
  if at < @anchors.size and not is_before(anchor, @anchors[at]) { return false }
  @anchors.insert(at, anchor)
  true
}

pub fn Scale.count_at_anchor(self, depth: Distance) -> TrueCount? {
  anchor = try @anchors.get(@anchors.partition_point(other => other.depth < depth))
  if anchor.depth == depth { anchor.count } else { none }
}

// Rounds down. The result is outside the pipe if the count is.
pub fn Scale.depth_at(self, count: TrueCount) -> Int {
  claim every anchor in @anchors {
    if anchor.count == count { result == anchor.depth }
  }

  // Beyond the deepest joint, each step is the wheel's own length.
  claim if @anchors.last() is some(last) and count >= last.count {
    micrometres = 1000 * last.depth + (count - last.count) * @wheel
    1000 * result <= micrometres < 1000 * (result + 1)
  }

  next = @anchors.partition_point(anchor => anchor.count <= count)
  if next == 0 { return beyond(@anchors[0], count, @wheel) }
  if next == @anchors.size { return beyond(@anchors[next - 1], count, @wheel) }
  between(@anchors[next - 1], @anchors[next], count)
}

fn beyond(anchor: Anchor, count: TrueCount, wheel: Wheel) -> Int {
  anchor.depth + ((count - anchor.count) * wheel).floor_div(1000)
}

fn between(near: Anchor, far: Anchor, count: TrueCount) -> Int {
  require is_before(near, far), near.count <= count <= far.count
  claim near.depth <= result <= far.depth

  share = (far.depth - near.depth).mul_div(count - near.count, far.count - near.count, :floor)
  near.depth + (share else never)
}

// However the cable slipped, more cable is never less depth.
pub proof fn more_cable_is_never_nearer(scale: Scale) {
  claim every less: TrueCount {
    every more: TrueCount {
      if less <= more { scale.depth_at(less) <= scale.depth_at(more) }
    }
  }
}
