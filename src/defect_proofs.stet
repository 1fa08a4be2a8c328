// The lemmas that tie the steps of `add_survey` to the rules in defect_rules.stet.
part of defects

// The revisits that were found set just the limits that the rules give.
proof fn limits_are_as_ruled(
  revisited: Map<DefectId, Revisit>,
  defects: [Defect],
  placement: Placement,
  furthest: Int,
  pipe_length: Int,
) {
  require are_revisits_for(revisited, defects, placement, furthest, pipe_length)
  require every mark in placement.marks { sighting_of(placement.marks, mark.defect) is not none }

  claim every mark in placement.marks {
    sighting_of(placement.marks, mark.defect) is some(seen)
      and if mark.edge is :start { seen.start == mark } else { seen.end == mark }
  }

  claim every mark in placement.marks { revisits.has_near_mark(revisited, placement.marks, mark) }
  claim every mark in placement.marks {
    revisits.fixed_limit_at(revisited, mark)
      == fixed_limit_for(mark, defects, placement, pipe_length)
  }

  claim every mark in placement.marks {
    revisits.unheld_edge_at(revisited, mark)
        == unheld_edge_for(mark, defects, placement, furthest, pipe_length)
      and (revisits.unheld_edge_at(revisited, mark) is not none)
        == is_new_far_edge(mark, defects, placement, pipe_length)
  }

  claim placement.marks.filter_map(mark => revisits.fixed_limit_at(revisited, mark))
    == fixed_limits_for(defects, placement, pipe_length)
  claim placement.marks.filter_map(mark => revisits.unheld_edge_at(revisited, mark))
    == unheld_edges_for(defects, placement, furthest, pipe_length)
}

// Once those are held and taken, each defect is as the rules have it.
proof fn passes_are_as_ruled(
  revisited: Map<DefectId, Revisit>,
  far_edges: FarEdges,
  before: [Defect],
  after: [Defect],
  placement: Placement,
  furthest: Int,
  pipe_length: Int,
) {
  require are_revisits_for(revisited, before, placement, furthest, pipe_length)
  require every mark in placement.marks { sighting_of(placement.marks, mark.defect) is not none }
  require revisits.has_each_new_far_edge(far_edges, revisited, placement.marks)
  require after.size == before.size, Size.of(before.size) is not none
  require every id, defect in before {
    has_applied(after[id], defect, id, placement, revisited, far_edges, pipe_length)
  }

  claim every mark in placement.marks {
    revisits.limit_at(revisited, far_edges, mark)
      == limit_for(mark, before, after, placement, pipe_length)
  }

  claim placement.marks.filter_map(mark => revisits.limit_at(revisited, far_edges, mark))
    == limits_for(before, after, placement, pipe_length)

  claim every id, defect in before {
    if sighting_of(placement.marks, id) is some(seen) {
      if is_first_pass(before, placement, id, pipe_length) {
        not revisited.has(id) and has_taken(after[id], defect, seen, placement)
      } else if replaces(defect, seen, placement, pipe_length) {
        revisited.get(id) is some(revisit)
          and revisit.kind is :replacing_retry(far)
          and new_far_for(defect, seen, placement, furthest, pipe_length) == far
          and defect.pass_from(placement.entry) is some(pass)
          and not pass.is_whole
          and revisit.near == pass.stretch.near_edge(placement.entry, pipe_length)
          and has_taken(after[id], defect, seen, placement)
          and after[id].has_edges(
            placement.entry,
            pipe_length,
            revisit.near,
            far_edges.get(id) else far,
          )
      } else {
        after[id] == defect
      }
    } else {
      after[id] == defect
    }
  }

  claim every id, defect in before {
    every whole in defect.wholes {
      if sighting_of(placement.marks, id) is some(seen)
          and is_near(seen.start, placement.entry, pipe_length, whole)
          and is_near(seen.end else seen.start, placement.entry, pipe_length, whole) {
        whole_near(defect, seen, placement.entry, pipe_length) is not none
      }
    }
  }

  claim every id, defect in after {
    if sighting_of(placement.marks, id) is some(seen)
        and is_first_pass(before, placement, id, pipe_length) {
      is_at_held_marks(
        defect,
        seen,
        placement.entry,
        limits_for(before, after, placement, pipe_length),
        pipe_length,
      )
    }
  }

  claim every mark in placement.marks {
    if is_first_pass(before, placement, mark.defect, pipe_length) {
      shown_depth(after, placement, mark, pipe_length)
        == order.held_depth(mark.pin, limits_for(before, after, placement, pipe_length))
    }
  }

  limits_are_as_ruled(revisited, before, placement, furthest, pipe_length)
  prove every id, defect in before {
    if sighting_of(placement.marks, id) is some(seen) {
      is_revisit_for(revisited.get(id), defect, seen, placement, furthest, pipe_length)
    }
  }

  prove every id: DefectId {
    if sighting_of(placement.marks, id) is some(seen) and seen.end is none { not far_edges.has(id) }
  }

  prove every mark in placement.marks {
    if not is_new_far_edge(mark, before, placement, pipe_length) {
      revisits.limit_at(revisited, far_edges, mark) == revisits.fixed_limit_at(revisited, mark)
    }
  }

  prove every mark in placement.marks {
    if is_new_far_edge(mark, before, placement, pipe_length) {
      revisited.get(mark.defect) is some(revisit)
        and revisit.kind is :replacing_retry(_)
        and revisit.shallower != mark.edge
        and far_edges.get(mark.defect) is some(far)
        and shown_depth(after, placement, mark, pipe_length) == far
    }
  }
}

proof fn edges_are_in_order(
  before: [Defect],
  after: [Defect],
  placement: Placement,
  pipe_length: Int,
) {
  require every mark in placement.marks {
    if is_first_pass(before, placement, mark.defect, pipe_length) {
      shown_depth(after, placement, mark, pipe_length)
        == order.held_depth(mark.pin, limits_for(before, after, placement, pipe_length))
    }
  }

  claim if order.is_in_order(limits_for(before, after, placement, pipe_length)) {
    every a in placement.marks {
      every b in placement.marks {
        if a.pin.count <= b.pin.count
            and edge_for(a, before, after, placement, pipe_length) is some(a_depth)
            and edge_for(b, before, after, placement, pipe_length) is some(b_depth) {
          a_depth <= b_depth
        }
      }
    }
  }
}

proof fn revisit_is_inside(
  revisit: Revisit,
  defect: Defect,
  seen: Sighting,
  placement: Placement,
  furthest: Int,
  pipe_length: Int,
) {
  require is_revisit_for(revisit, defect, seen, placement, furthest, pipe_length)
  require defect.is_inside(pipe_length), furthest <= pipe_length

  claim revisit.is_inside(pipe_length)
}
