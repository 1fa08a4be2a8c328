// A repeat or a retry ties a survey to the passes that already stand. Its marks stand for their
// edges, which become limits for the survey's other marks.
import ./holding
import ./marks { PlacedMark, are_distinct, are_in_order }
import ./order { Pin }
import ./pipe { Distance, Stretch }
import ./run { DefectId, Edge }
import ./warning { Warning }

// Its distances are depths from the survey's own manhole. The shallower mark of every kind stands
// for `near`, an edge that was there already.
pub data Revisit { kind: Kind, shallower: Edge, near: Distance }
  where if kind is :replacing_retry(unheld_far) { unheld_far >= near }

pub type Kind =
  // A repeat that isn't itself whole. Its deeper mark stands for nothing.
  | partial_repeat
  // Its deeper mark stands for the other edge of the pass that it repeats.
  | whole_repeat(far: Distance)
  // A retry that's no better than the pass that stands. Its deeper mark stands for nothing.
  | dropped_retry
  // It would run this far, were it not for the order.
  | replacing_retry(unheld_far: Distance)

// Where each replacing retry that was ended runs to, once it's held to keep the order.
pub type FarEdges = Map<DefectId, Distance>

// Returns the depths of the pass that's to replace the one that stands, if any is. A retry that
// wasn't ended has no deeper mark to hold, and so no `held_far`.
pub fn Revisit.replacement(self, held_far: Distance?) -> Stretch? {
  :replacing_retry(unheld_far) = @kind else return none
  Stretch { from: @near, to: held_far else unheld_far }
}

// Returns the edge that the mark stands for, at the mark's count, if it was there before the
// survey.
pub fn fixed_limit_at(revisited: Map<DefectId, Revisit>, mark: PlacedMark) -> Pin? {
  revisit = try revisited.get(mark.defect)
  if mark.edge == revisit.shallower { return Pin { count: mark.pin.count, depth: revisit.near } }
  :whole_repeat(far) = revisit.kind else return none
  Pin { count: mark.pin.count, depth: far }
}

// Returns where the mark would go, if it's the deeper one of a retry that replaces.
pub fn unheld_edge_at(revisited: Map<DefectId, Revisit>, mark: PlacedMark) -> Pin? {
  revisit = try revisited.get(mark.defect)
  if mark.edge == revisit.shallower { return none }
  :replacing_retry(unheld_far) = revisit.kind else return none
  Pin { count: mark.pin.count, depth: unheld_far }
}

// Returns the edge that the mark stands for, whether that's a fixed one or a new far edge.
pub fn limit_at(revisited: Map<DefectId, Revisit>, far_edges: FarEdges, mark: PlacedMark) -> Pin? {
  if fixed_limit_at(revisited, mark) is some(fixed) { return fixed }
  Pin { count: mark.pin.count, depth: try far_edges.get(mark.defect) }
}

// Puts each new far edge as near to its `unheld_far` as the order allows.
pub fn hold_far_edges(
  revisited: Map<DefectId, Revisit>,
  marks: [PlacedMark],
  edit warnings: List<Warning>,
) -> FarEdges {
  proved require are_distinct(marks)
  claim has_each_new_far_edge(result, revisited, marks)
  claim every mark in marks {
    if unheld_edge_at(revisited, mark) is not none {
      fixed = marks.filter_map(other => fixed_limit_at(revisited, other))
      unheld = marks.filter_map(other => unheld_edge_at(revisited, other))
      limit_at(revisited, result, mark) is some(far)
        and is_held_as_needed(far, revisited[mark.defect].near, unheld, fixed)
    }
  }

  claim if order.is_in_order(marks.filter_map(mark => fixed_limit_at(revisited, mark)))
      and every mark in marks { has_near_mark(revisited, marks, mark) } {
    order.is_in_order(marks.filter_map(mark => limit_at(revisited, result, mark)))
  }

  claim every pipe_length: Distance {
    if every _, revisit in revisited { revisit.is_inside(pipe_length) } {
      every _, far in result { far <= pipe_length }
    }
  }

  deeper = held_far_marks(revisited, marks, edit warnings)
  far_edges = Map.of(deeper, mark => (mark.defect, mark.pin.depth))
  prove every mark in marks {
    if unheld_edge_at(revisited, mark) is none {
      limit_at(revisited, far_edges, mark) == fixed_limit_at(revisited, mark)
    } else {
      any held in deeper {
        held.defect == mark.defect and limit_at(revisited, far_edges, mark) == held.pin
      }
    }
  }

  far_edges
}

// Returns the deeper marks of the retries that replace, each at its new far edge.
fn held_far_marks(
  revisited: Map<DefectId, Revisit>,
  marks: [PlacedMark],
  edit warnings: List<Warning>,
) -> List<PlacedMark> {
  claim every mark in marks {
    if unheld_edge_at(revisited, mark) is not none {
      any held in result {
        held.defect == mark.defect and held.pin.count == mark.pin.count
      }
    }
  }

  claim every held in result {
    any mark in marks {
      unheld_edge_at(revisited, mark) is not none
        and held.defect == mark.defect
        and held.pin.count == mark.pin.count
    }
  }

  claim every held in result {
    fixed = marks.filter_map(mark => fixed_limit_at(revisited, mark))
    unheld = marks.filter_map(mark => unheld_edge_at(revisited, mark))
    is_held_as_needed(held.pin, revisited[held.defect].near, unheld, fixed)
  }

  claim if order.is_in_order(marks.filter_map(mark => fixed_limit_at(revisited, mark)))
      and every mark in marks { has_near_mark(revisited, marks, mark) } {
    are_in_order(result) and every held in result {
      every limit in marks.filter_map(mark => fixed_limit_at(revisited, mark)) {
        order.is_on_its_side(held.pin, limit)
      }
    }
  }

  claim every pipe_length: Distance {
    if every _, revisit in revisited { revisit.is_inside(pipe_length) } {
      every held in result { held.pin.depth <= pipe_length }
    }
  }

  limits = marks.filter_map(mark => fixed_limit_at(revisited, mark))
  var deeper =
    marks.filter_map(mark => PlacedMark { ..mark, pin: try unheld_edge_at(revisited, mark) })
  pins = order.keep_sides_then_order(deeper.map(mark => mark.pin), limits)

  // An earlier limit may conflict with a defect's own near edge, which never moves.
  held_pins = List.filled_by(pins.size, at => {
    Pin { ..pins[at], depth: max(pins[at].depth, revisited[deeper[at].defect].near) }
  })

  prove every mark in deeper {
    marks.filter_map(other => unheld_edge_at(revisited, other)).has(mark.pin)
  }

  prove every at, far in held_pins {
    is_held_as_needed(
      far,
      revisited[deeper[at].defect].near,
      marks.filter_map(other => unheld_edge_at(revisited, other)),
      limits,
    )
  }

  prove every mark in marks {
    if has_near_mark(revisited, marks, mark) and revisited.get(mark.defect) is some(revisit) {
      order.is_pushed_by(Pin { ..mark.pin, depth: revisit.near }, limits)
    }
  }

  prove if every mark in marks { has_near_mark(revisited, marks, mark) } {
    every mark in deeper {
      order.is_pushed_by(Pin { ..mark.pin, depth: revisited[mark.defect].near }, limits)
    }
  }

  prove if order.is_in_order(limits) {
    every pin in pins {
      every limit in limits { order.is_on_its_side(pin, limit) }
    }
  }

  prove if order.is_in_order(limits)
      and every mark in marks { has_near_mark(revisited, marks, mark) } {
    every at, pin in pins { held_pins[at] == pin }
  }

  holding.move_marks(edit deeper, held_pins, edit warnings)
  deeper
}

// Whether there's a far edge for each replacing retry that was ended, and for nothing else.
pub spec fn has_each_new_far_edge(
  far_edges: FarEdges,
  revisited: Map<DefectId, Revisit>,
  marks: [PlacedMark],
) -> Bool {
  every id: DefectId {
    far_edges.has(id) == any mark in marks {
      mark.defect == id and unheld_edge_at(revisited, mark) is not none
    }
  }
}

// Whether a new far edge keeps its side of the fixed limits, unless its near edge is in the way,
// and was moved no further than they or the other new far edges need. `unheld` has all of those,
// and this one, as they'd be were it not for the order.
pub spec fn is_held_as_needed(far: Pin, near: Int, unheld: [Pin], fixed: [Pin]) -> Bool {
  far.depth >= near
    and (far.depth == near or order.respects(far, fixed))
    and (order.is_pushed_by(far, unheld) or order.is_pushed_by(far, fixed))
    and (order.is_stopped_by(far, unheld) or order.is_stopped_by(far, fixed))
}

// Whether the shallower mark of this one's defect is among the marks, with no more cable out.
pub spec fn has_near_mark(
  revisited: Map<DefectId, Revisit>,
  marks: [PlacedMark],
  mark: PlacedMark,
) -> Bool {
  revisit = revisited.get(mark.defect) else return true
  any other in marks {
    other.defect == mark.defect
      and other.edge == revisit.shallower
      and other.pin.count <= mark.pin.count
  }
}

pub spec fn Revisit.is_inside(self, pipe_length: Int) -> Bool {
  @near <= pipe_length and match @kind {
    :whole_repeat(far) | :replacing_retry(far) => far <= pipe_length
    :partial_repeat | :dropped_retry => true
  }
}
