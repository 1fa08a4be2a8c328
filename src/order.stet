// The last word on a correction: it may move a mark, but not past another one. There are two jobs.
// `keep_order` keeps pins from passing each other, and `keep_sides` keeps them from passing limits,
// which are pins that can't move.
import ./pipe { Count, Distance, max_distance }

// `count` is the wheel's own, before any correction.
pub data Pin { count: Count, depth: Distance }

pub spec fn is_in_order(pins: [Pin]) -> Bool {
  every a in pins {
    every b in pins {
      if a.count <= b.count { a.depth <= b.depth }
    }
  }
}

// Takes the pins in the order they were made. One that would pass an earlier pin stops level with
// it.
pub fn keep_order(proposed: [Pin]) -> List<Pin> {
  claim is_in_order(result)
  claim result.size == proposed.size
  claim every at in 0..result.size { result[at].count == proposed[at].count }
  claim if is_in_order(proposed) { result == proposed }
  claim every pin in result {
    any other in proposed { other.depth == pin.depth }
  }

  claim every at, pin in result {
    pin == proposed[at] or any earlier in 0..at {
      pin.depth == result[earlier].depth and not is_on_its_side(proposed[at], result[earlier])
    }
  }

  claim every pin in result { is_pushed_by(pin, proposed) and is_stopped_by(pin, proposed) }

  var line = PinLine {}, kept = List<Pin>()
  for pin in proposed {
    invariant every earlier in kept { line.pins.has(earlier) }
    invariant every earlier in line.pins { kept.has(earlier) }

    kept.push(line.add(pin))
  }

  kept
}

pub spec fn is_on_its_side(pin: Pin, limit: Pin) -> Bool {
  (if pin.count <= limit.count { pin.depth <= limit.depth })
    and (if pin.count >= limit.count { pin.depth >= limit.depth })
}

// Whether nothing with this count could be on its side of both limits.
spec fn conflict_at(count: Int, a: Pin, b: Pin) -> Bool {
  (a.count <= count <= b.count and a.depth > b.depth)
    or (b.count <= count <= a.count and b.depth > a.depth)
}

// Whether the pin is on its side of every limit that doesn't conflict with an earlier one.
pub spec fn respects(pin: Pin, limits: [Pin]) -> Bool {
  every later in 0..limits.size {
    is_on_its_side(pin, limits[later])
      or any earlier in 0..later { conflict_at(pin.count, limits[earlier], limits[later]) }
  }
}

// The depth that the limits leave a pin at. The earliest has the last word.
pub spec fn held_depth(pin: Pin, limits: [Pin]) -> Distance {
  claim respects(Pin { ..pin, depth: result }, limits)

  // It's moved no further than some limit needs it to be.
  claim if result > pin.depth {
    any limit in limits { limit.count <= pin.count and limit.depth >= result }
  }

  claim if result < pin.depth {
    any limit in limits { limit.count >= pin.count and limit.depth <= result }
  }

  first = limits.first() else return pin.depth
  depth = held_depth(pin, limits[1..])
  if is_on_its_side(Pin { ..pin, depth }, first) { depth } else { first.depth }
}

pub proof fn holding_keeps_order(a: Pin, b: Pin, limits: [Pin]) {
  about held_depth(a, limits), held_depth(b, limits)

  require a.count <= b.count, a.depth <= b.depth

  claim held_depth(a, limits) <= held_depth(b, limits)
}

// Keeps each pin on its side of each limit, going by count. One that would cross a limit, or has
// its count, goes level with it. If a pin can't meet two limits, the earlier one wins. The pins
// have to be in order, and they stay so.
pub fn keep_sides(ordered: [Pin], limits: [Pin]) -> List<Pin> {
  proved require is_in_order(ordered)
  claim is_in_order(result)
  claim result.size == ordered.size
  claim every at, pin in ordered { result[at] == Pin { ..pin, depth: held_depth(pin, limits) } }
  claim every pin in result { respects(pin, limits) }

  var line = PinLine.of(ordered)
  line.keep_sides(limits)
  ordered.map(pin => line.with_count(pin.count))
}

// Does both jobs, for pins that may be out of order. The limits go first, since one may already
// part two pins that would otherwise cross.
pub fn keep_sides_then_order(proposed: [Pin], limits: [Pin]) -> List<Pin> {
  claim is_in_order(result)
  claim result.size == proposed.size
  claim every at in 0..result.size { result[at].count == proposed[at].count }
  claim every pin in result { respects(pin, limits) }

  // A pin is moved no further than a limit, or another pin, needs it to be.
  claim every pin in result { is_pushed_by(pin, proposed) or is_pushed_by(pin, limits) }
  claim every pin in result { is_stopped_by(pin, proposed) or is_stopped_by(pin, limits) }

  keep_order(keep_sides_unordered(proposed, limits))
}

// Whether the pin couldn't be any shallower without passing one of the others.
pub spec fn is_pushed_by(pin: Pin, others: [Pin]) -> Bool {
  any other in others { other.count <= pin.count and other.depth >= pin.depth }
}

// Whether the pin couldn't be any deeper without passing one of the others.
pub spec fn is_stopped_by(pin: Pin, others: [Pin]) -> Bool {
  any other in others { other.count >= pin.count and other.depth <= pin.depth }
}

// Does what `keep_sides` does, for pins that may be out of order, and doesn't put them in order.
fn keep_sides_unordered(proposed: [Pin], limits: [Pin]) -> List<Pin> {
  claim result.size == proposed.size
  claim every at, pin in proposed { result[at] == Pin { ..pin, depth: held_depth(pin, limits) } }

  // Trying every limit on every pin would take quadratic time. So this holds two lines of pins that
  // are in order, one on each side of those proposed, and keeps each pin between them.
  line = levelled(proposed)
  var widest_shift: Distance = 0
  for at, pin in proposed {
    widest_shift = max(widest_shift, (pin.depth - line[at].depth).abs())
  }

  least = keep_sides(line.map(pin => pin.shifted(-widest_shift)), limits)
  most = keep_sides(line.map(pin => pin.shifted(widest_shift)), limits)
  prove every at, pin in proposed {
    held_depth(pin, limits) == max(least[at].depth, min(pin.depth, most[at].depth))
  } by {
    holding_is_clamping(
      line[at].shifted(-widest_shift),
      pin,
      line[at].shifted(widest_shift),
      limits,
    )
  }

  List.filled_by(proposed.size, at => {
    Pin { ..proposed[at], depth: proposed[at].depth.clamp(least[at].depth, most[at].depth) }
  })
}

// Returns pins with the same counts that are in order. One that's too shallow for that goes
// level with the one before it.
fn levelled(pins: [Pin]) -> List<Pin> {
  claim is_in_order(result)
  claim result.size == pins.size
  claim every at in 0..result.size { result[at].count == pins[at].count }

  line = PinLine.of(pins)
  pins.map(pin => line.with_count(pin.count))
}

proof fn holding_is_clamping(least: Pin, pin: Pin, most: Pin, limits: [Pin]) {
  require least.count == pin.count, pin.count == most.count
  require least.depth <= pin.depth <= most.depth

  claim held_depth(pin, limits)
    == max(held_depth(least, limits), min(pin.depth, held_depth(most, limits)))
}

// Stops at the least or the greatest distance.
fn Pin.shifted(self, shift: Int) -> Pin {
  Pin { ..self, depth: (@depth + shift).clamp(0, max_distance) }
}

// The pins so far, sorted by count.
type PinLine { pins: List<Pin> = [] }
  claim every later in 0..@pins.size {
    every earlier in 0..later {
      @pins[earlier].count < @pins[later].count and @pins[earlier].depth <= @pins[later].depth
    }
  }

// Adds the pins by count, which is quick whatever order they were made in.
fn PinLine.of(pins: [Pin]) -> PinLine {
  claim if is_in_order(pins) {
    every added in result.pins { pins.has(added) }
  }

  var line = PinLine {}
  for pin in pins.sorted_by(pin => pin.count) { _ = line.add(pin) }

  line
}

// Adds the pin as near as it can go to where it was proposed, and returns it.
fn PinLine.add(edit self, proposed: Pin) -> Pin {
  claim result.count == proposed.count and @pins.has(result)
  claim every pin in old @pins { @pins.has(pin) }
  claim every pin in @pins { pin == result or (old @pins).has(pin) }
  claim result == proposed or any pin in old @pins {
    result.depth == pin.depth and not is_on_its_side(proposed, pin)
  }

  at = @pins.partition_point(pin => pin.count < proposed.count)
  if at < @pins.size and @pins[at].count == proposed.count { return @pins[at] }

  var pin = proposed
  if at > 0 { pin.depth = max(pin.depth, @pins[at - 1].depth) }
  if at < @pins.size { pin.depth = min(pin.depth, @pins[at].depth) }
  @pins.insert(at, pin)
  pin
}

fn PinLine.with_count(self, count: Count) -> Pin {
  claim @pins.has(result) and result.count == count

  pin = @pins[@pins.partition_point(other => other.count < count)]
  if pin.count != count { panic("it was added") }
  pin
}

fn PinLine.keep_sides(edit self, limits: [Pin]) {
  claim every pin in @pins { respects(pin, limits) }
  claim @pins.size == (old @pins).size
  claim every at, pin in old @pins { @pins[at] == Pin { ..pin, depth: held_depth(pin, limits) } }

  // The earliest goes last, so that it has the last word.
  for limit in reverse limits { @make_way_for(limit) }
}

fn PinLine.make_way_for(edit self, limit: Pin) {
  claim @pins.size == (old @pins).size
  claim every at, pin in old @pins {
    @pins[at] == if is_on_its_side(pin, limit) { pin } else { Pin { ..pin, depth: limit.depth } }
  }

  // The pins are in order, so those that have to move are next to each other.
  first = @pins.partition_point(pin => pin.count < limit.count and pin.depth <= limit.depth)
  end = @pins.partition_point(pin => pin.count <= limit.count or pin.depth < limit.depth)
  for at in first..end { @pins[at].depth = limit.depth }
}
