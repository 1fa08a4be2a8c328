// A repeat or a retry ties a survey to the passes that already stand. Its marks stand for their
// edges, which become limits for the survey's other marks.
import ./holding
import ./marks { PlacedMark, are_distinct, are_in_order }
import ./order { Pin }
import ./pipe { Distance, Stretch }
import ./run { DefectId, Edge }
import ./warning { Warning }

// The distances are depths from the survey's own manhole.
pub data Revisit {
  shallower: Edge,
  near: Distance,             // The edge that the shallower mark stands for.
  far: Distance? = none,      // The edge that the deeper mark stands for, if it does.
  new_far: Distance? = none,  // How far a retry that replaces would run, were it not for the order.
} where (new_far else near) >= near

// Returns the depths of the pass that's to replace the one that stands, if any is.
pub fn Revisit.replacement(self) -> Stretch? {
  unheld = try @new_far
  Stretch { from: @near, to: @far else unheld }
}

// Returns the edge that the mark stands for, at the mark's count.
pub fn limit_at(revisited: Map<DefectId, Revisit>, mark: PlacedMark) -> Pin? {
  revisit = try revisited.get(mark.defect)
  depth = if mark.edge == revisit.shallower { revisit.near } else { try revisit.far }
  Pin { count: mark.pin.count, depth }
}

// Returns where the mark would go, if it's the deeper one of a retry that replaces.
pub fn new_far_at(revisited: Map<DefectId, Revisit>, mark: PlacedMark) -> Pin? {
  revisit = try revisited.get(mark.defect)
  if mark.edge == revisit.shallower { return none }
  Pin { count: mark.pin.count, depth: try revisit.new_far }
}

// Gives each ended retry that replaces its `far`, as near to `new_far` as the order allows.
pub fn hold_far_edges(
  edit revisited: Map<DefectId, Revisit>,
  marks: [PlacedMark],
  edit warnings: List<Warning>,
) {
  proved require are_distinct(marks)
  claim has_only_new_far_edges(revisited, old revisited, marks)
  claim every mark in marks {
    if new_far_at(old revisited, mark) is not none {
      fixed = marks.filter_map(other => limit_at(old revisited, other))
      unheld = marks.filter_map(other => new_far_at(old revisited, other))
      limit_at(revisited, mark) is some(far)
        and is_held_as_needed(far, (old revisited)[mark.defect].near, unheld, fixed)
    }
  }

  claim if order.is_in_order(marks.filter_map(mark => limit_at(old revisited, mark)))
      and every mark in marks { has_near_mark(old revisited, marks, mark) } {
    order.is_in_order(marks.filter_map(mark => limit_at(revisited, mark)))
  }

  claim every pipe_length: Distance {
    if every _, revisit in old revisited { revisit.is_inside(pipe_length) } {
      every _, revisit in revisited { revisit.is_inside(pipe_length) }
    }
  }

  deeper = held_far_marks(revisited, marks, edit warnings)
  for at, mark in deeper {
    invariant every id: DefectId { revisited.has(id) == (old revisited).has(id) }
    invariant every id, revisit in old revisited {
      revisited[id] == Revisit { ..revisit, far: revisited[id].far }
        and (revisited[id] == revisit or any other in deeper { other.defect == id })
    }

    invariant every done in 0..at { revisited[deeper[done].defect].far == deeper[done].pin.depth }

    revisited[mark.defect].far = mark.pin.depth
  }

  prove every mark in marks {
    if new_far_at(old revisited, mark) is none {
      limit_at(revisited, mark) == limit_at(old revisited, mark)
    } else {
      any held in deeper {
        held.defect == mark.defect and limit_at(revisited, mark) == held.pin
      }
    }
  }
}

// Returns the deeper marks of the retries that replace, each at its new far edge.
fn held_far_marks(
  revisited: Map<DefectId, Revisit>,
  marks: [PlacedMark],
  edit warnings: List<Warning>,
) -> List<PlacedMark> {
  claim every mark in marks {
    if new_far_at(revisited, mark) is not none {
      any held in result {
        held.defect == mark.defect and held.pin.count == mark.pin.count
      }
    }
  }

  claim every held in result {
    any mark in marks {
      new_far_at(revisited, mark) is not none
        and held.defect == mark.defect
        and held.pin.count == mark.pin.count
    }
  }

  claim every held in result {
    fixed = marks.filter_map(mark => limit_at(revisited, mark))
    unheld = marks.filter_map(mark => new_far_at(revisited, mark))
    is_held_as_needed(held.pin, revisited[held.defect].near, unheld, fixed)
  }

  claim if order.is_in_order(marks.filter_map(mark => limit_at(revisited, mark)))
      and every mark in marks { has_near_mark(revisited, marks, mark) } {
    are_in_order(result) and every held in result {
      every limit in marks.filter_map(mark => limit_at(revisited, mark)) {
        order.is_on_its_side(held.pin, limit)
      }
    }
  }

  claim every pipe_length: Distance {
    if every _, revisit in revisited { revisit.is_inside(pipe_length) } {
      every held in result { held.pin.depth <= pipe_length }
    }
  }

  limits = marks.filter_map(mark => limit_at(revisited, mark))
  var deeper = marks.filter_map(mark => PlacedMark { ..mark, pin: try new_far_at(revisited, mark) })
  pins = order.keep_sides_then_order(deeper.map(mark => mark.pin), limits)

  // An earlier limit may conflict with a defect's own near edge, which never moves.
  far_edges = List.filled_by(pins.size, at => {
    Pin { ..pins[at], depth: max(pins[at].depth, revisited[deeper[at].defect].near) }
  })

  prove every mark in deeper {
    marks.filter_map(other => new_far_at(revisited, other)).has(mark.pin)
  }

  prove every at, far in far_edges {
    is_held_as_needed(
      far,
      revisited[deeper[at].defect].near,
      marks.filter_map(other => new_far_at(revisited, other)),
      limits,
    )
  }

  prove every mark in marks {
    if has_near_mark(revisited, marks, mark) and revisited.get(mark.defect) is some(revisit) {
      order.is_pushed_by(Pin { ..mark.pin, depth: revisit.near }, limits)
    }
  }

  prove if every mark in marks { has_near_mark(revisited, marks, mark) } {
    every mark in deeper {
      order.is_pushed_by(Pin { ..mark.pin, depth: revisited[mark.defect].near }, limits)
    }
  }

  prove if order.is_in_order(limits) {
    every pin in pins {
      every limit in limits { order.is_on_its_side(pin, limit) }
    }
  }

  prove if order.is_in_order(limits)
      and every mark in marks { has_near_mark(revisited, marks, mark) } {
    every at, pin in pins { far_edges[at] == pin }
  }

  holding.move_marks(edit deeper, far_edges, edit warnings)
  deeper
}

// Whether the two differ only in the `far` of ended retries that replace.
pub spec fn has_only_new_far_edges(
  after: Map<DefectId, Revisit>,
  before: Map<DefectId, Revisit>,
  marks: [PlacedMark],
) -> Bool {
  (every id: DefectId { after.has(id) == before.has(id) }) and every id, revisit in before {
    after.get(id) is some(held)
      and held == Revisit { ..revisit, far: held.far }
      and (held == revisit
        or any mark in marks { mark.defect == id and new_far_at(before, mark) is not none })
  }
}

// Whether a new far edge keeps its side of the fixed limits, unless its near edge is in the way,
// and was moved no further than they or the other new far edges need. `unheld` has all of those,
// and this one, as they'd be were it not for the order.
pub spec fn is_held_as_needed(far: Pin, near: Int, unheld: [Pin], fixed: [Pin]) -> Bool {
  far.depth >= near
    and (far.depth == near or order.respects(far, fixed))
    and (order.is_pushed_by(far, unheld) or order.is_pushed_by(far, fixed))
    and (order.is_stopped_by(far, unheld) or order.is_stopped_by(far, fixed))
}

// Whether the shallower mark of this one's defect is among the marks, with no more cable out.
pub spec fn has_near_mark(
  revisited: Map<DefectId, Revisit>,
  marks: [PlacedMark],
  mark: PlacedMark,
) -> Bool {
  revisit = revisited.get(mark.defect) else return true
  any other in marks {
    other.defect == mark.defect
      and other.edge == revisit.shallower
      and other.pin.count <= mark.pin.count
  }
}

pub spec fn Revisit.is_inside(self, pipe_length: Int) -> Bool {
  @near <= pipe_length and (@far else 0) <= pipe_length and (@new_far else 0) <= pipe_length
}
