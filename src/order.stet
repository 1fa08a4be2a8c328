// The last word on a correction: it may move a mark, but not past another one.
import ./pipe { Count, Distance }

// `count` is the wheel's own, before any correction.
pub data Pin { count: Count, depth: Distance }

pub spec fn is_in_order(pins: [Pin]) -> Bool {
  every a in pins {
    every b in pins {
      if a.count <= b.count { a.depth <= b.depth }
    }
  }
}

// Takes the pins in the order they were made. One that would pass an earlier pin stops level with
// it.
pub fn keep_order(proposed: [Pin]) -> List<Pin> {
  claim is_in_order(result)
  claim result.size == proposed.size
  claim every at in 0..result.size { result[at].count == proposed[at].count }
  claim if is_in_order(proposed) { result == proposed }
  claim every pin in result {
    any other in proposed { other.depth == pin.depth }
  }

  claim every at, pin in result {
    pin == proposed[at] or any earlier in 0..at {
      pin.depth == result[earlier].depth and not is_on_its_side(proposed[at], result[earlier])
    }
  }

  var line = PinLine {}, kept = List<Pin>()
  for pin in proposed {
    invariant every earlier in kept { line.pins.has(earlier) }
    invariant every earlier in line.pins { kept.has(earlier) }

    kept.push(line.add(pin))
  }

  kept
}

spec fn is_on_its_side(pin: Pin, limit: Pin) -> Bool {
  (if pin.count <= limit.count { pin.depth <= limit.depth })
    and (if pin.count >= limit.count { pin.depth >= limit.depth })
}

// Whether nothing with this count could be on its side of both limits.
spec fn conflict_at(count: Int, a: Pin, b: Pin) -> Bool {
  (a.count <= count <= b.count and a.depth > b.depth)
    or (b.count <= count <= a.count and b.depth > a.depth)
}

// Whether the pin is on its side of every limit that doesn't conflict with an earlier one.
pub spec fn respects(pin: Pin, limits: [Pin]) -> Bool {
  every later in 0..limits.size {
    is_on_its_side(pin, limits[later])
      or any earlier in 0..later { conflict_at(pin.count, limits[earlier], limits[later]) }
  }
}

// The depth that the limits leave a pin at. The earliest has the last word.
pub spec fn held_depth(pin: Pin, limits: [Pin]) -> Distance {
  claim respects(Pin { ..pin, depth: result }, limits)

  // It's moved no further than some limit needs it to be.
  claim if result > pin.depth {
    any limit in limits { limit.count <= pin.count and limit.depth >= result }
  }

  claim if result < pin.depth {
    any limit in limits { limit.count >= pin.count and limit.depth <= result }
  }

  first = limits.first() else return pin.depth
  depth = held_depth(pin, limits[1..])
  if is_on_its_side(Pin { ..pin, depth }, first) { depth } else { first.depth }
}

pub proof fn holding_keeps_order(a: Pin, b: Pin, limits: [Pin]) {
  about held_depth(a, limits), held_depth(b, limits)

  require a.count <= b.count, a.depth <= b.depth

  claim held_depth(a, limits) <= held_depth(b, limits)
}

// Keeps each pin on its side of each limit, going by count. One that would cross a limit, or has
// its count, goes level with it. If a pin can't meet two limits, the earlier one wins.
pub fn keep_sides(proposed: [Pin], limits: [Pin]) -> List<Pin> {
  claim is_in_order(result)
  claim result.size == proposed.size
  claim every at in 0..result.size { result[at].count == proposed[at].count }
  claim every pin in result { respects(pin, limits) }
  claim if is_in_order(proposed) {
    every at, pin in proposed { result[at].depth == held_depth(pin, limits) }
  }

  var line = PinLine {}
  for pin in proposed.sorted_by(pin => pin.count) {
    invariant if is_in_order(proposed) {
      every added in line.pins { proposed.has(added) }
    }

    _ = line.add(pin)
  }

  line.keep_sides(limits)
  proposed.map(pin => line.with_count(pin.count))
}

// The pins so far, sorted by count.
type PinLine { pins: List<Pin> = [] }
  claim every later in 0..@pins.size {
    every earlier in 0..later {
      @pins[earlier].count < @pins[later].count and @pins[earlier].depth <= @pins[later].depth
    }
  }

// Adds the pin as near as it can go to where it was proposed, and returns it.
fn PinLine.add(edit self, proposed: Pin) -> Pin {
  claim result.count == proposed.count and @pins.has(result)
  claim every pin in old @pins { @pins.has(pin) }
  claim every pin in @pins { pin == result or (old @pins).has(pin) }
  claim result == proposed or any pin in old @pins {
    result.depth == pin.depth and not is_on_its_side(proposed, pin)
  }

  at = @pins.partition_point(pin => pin.count < proposed.count)
  if at < @pins.size and @pins[at].count == proposed.count { return @pins[at] }

  var pin = proposed
  if at > 0 { pin.depth = max(pin.depth, @pins[at - 1].depth) }
  if at < @pins.size { pin.depth = min(pin.depth, @pins[at].depth) }
  @pins.insert(at, pin)
  pin
}

fn PinLine.with_count(self, count: Count) -> Pin {
  claim @pins.has(result) and result.count == count

  pin = @pins[@pins.partition_point(other => other.count < count)]
  if pin.count != count { panic("it was added") }
  pin
}

fn PinLine.keep_sides(edit self, limits: [Pin]) {
  claim every pin in @pins { respects(pin, limits) }
  claim @pins.size == (old @pins).size
  claim every at, pin in old @pins { @pins[at] == Pin { ..pin, depth: held_depth(pin, limits) } }

  // The earliest goes last, so that it has the last word.
  for limit in reverse limits { @make_way_for(limit) }
}

fn PinLine.make_way_for(edit self, limit: Pin) {
  claim @pins.size == (old @pins).size
  claim every at, pin in old @pins {
    @pins[at] == if is_on_its_side(pin, limit) { pin } else { Pin { ..pin, depth: limit.depth } }
  }

  // The pins are in order, so those that have to move are next to each other.
  first = @pins.partition_point(pin => pin.count < limit.count and pin.depth <= limit.depth)
  end = @pins.partition_point(pin => pin.count <= limit.count or pin.depth < limit.depth)
  for at in first..end { @pins[at].depth = limit.depth }
}
