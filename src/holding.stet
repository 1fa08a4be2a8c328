// Moves placed marks to where order.stet says that they have to be, and warns of each one once.
import ./marks { PlacedMark, are_in_order }
import ./order { Pin }
import ./warning { Warning }

// Keeps a survey's marks in the order of their counts. Of two that would cross, the later moves.
pub fn hold_in_order(edit marks: List<PlacedMark>, edit warnings: List<Warning>) {
  claim are_in_order(marks)
  claim if are_in_order(old marks) { marks == old marks }
  claim marks.map(mark => mark.pin) == order.keep_order((old marks).map(mark => mark.pin))
  claim marks.size == (old marks).size
  claim every mark in marks {
    any other in old marks { other.pin.depth == mark.pin.depth }
  }

  move_marks(edit marks, order.keep_order(marks.map(mark => mark.pin)), edit warnings)
}

// Keeps a survey's marks on their sides of limits that earlier surveys set.
pub fn hold_to_limits(edit marks: List<PlacedMark>, limits: [Pin], edit warnings: List<Warning>) {
  proved require are_in_order(marks)
  claim every mark in marks { order.respects(mark.pin, limits) }
  claim are_in_order(marks)
  claim marks.size == (old marks).size
  claim every at, mark in old marks { marks[at] == held(mark, limits) }

  move_marks(edit marks, order.keep_sides(marks.map(mark => mark.pin), limits), edit warnings)
}

pub spec fn held(mark: PlacedMark, limits: [Pin]) -> PlacedMark {
  moved(mark, Pin { ..mark.pin, depth: order.held_depth(mark.pin, limits) })
}

pub fn move_marks(edit marks: List<PlacedMark>, pins: [Pin], edit warnings: List<Warning>) {
  require pins.size == marks.size
  claim marks.size == (old marks).size
  claim every at, mark in old marks { marks[at] == moved(mark, pins[at]) }
  claim every warning in old warnings { warnings.has(warning) }
  claim every at, mark in old marks {
    mark.pin == pins[at] or mark.is_held or any warning in warnings { warning.line == mark.line }
  }

  for at, pin in pins { move_mark(edit marks[at], pin, edit warnings) }
}

spec fn moved(mark: PlacedMark, pin: Pin) -> PlacedMark {
  if mark.pin == pin { return mark }
  PlacedMark { ..mark, pin, is_held: true, deepest_after: max(mark.deepest_after, pin.depth) }
}

fn move_mark(edit mark: PlacedMark, pin: Pin, edit warnings: List<Warning>) {
  if mark.pin == pin { return }
  if not mark.is_held {
    warnings.push(Warning { line: mark.line, doubt: :held_in_order(mark.defect) })
  }

  mark.is_held = true
  mark.pin = pin
  mark.deepest_after = max(mark.deepest_after, pin.depth)
}
