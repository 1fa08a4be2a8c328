// A repeat or a retry ties a survey to the passes that already stand. Its marks stand for their
// edges, which become limits for the survey's other marks.
import ./order { Pin }
import ./pipe { Distance, Stretch }
import ./placing { Mark, Warning }
import ./run { DefectId, Edge }

// The distances are depths from the survey's own manhole.
pub data Revisit {
  shallower: Edge,
  near: Distance,             // The edge that the shallower mark stands for.
  far: Distance? = none,      // The edge that the deeper mark stands for, if it does.
  new_far: Distance? = none,  // How far a retry that replaces would run, were it not for the order.
}

// Returns the edge that one of the defect's marks stands for, at that mark's count.
pub fn Revisit.limit_at(self, mark: Mark) -> Pin? {
  Pin { count: mark.pin.count, depth: if mark.edge == @shallower { @near } else { try @far } }
}

// Returns where the mark would go, if it's the deeper one of a retry that replaces.
pub fn Revisit.new_far_at(self, mark: Mark) -> Pin? {
  if mark.edge == @shallower { none } else { Pin { count: mark.pin.count, depth: try @new_far } }
}

// Returns the depths of the pass that's to replace the one that stands, if any is.
pub fn Revisit.replacement(self) -> Stretch? {
  unheld = try @new_far
  Stretch { from: @near, to: @far else unheld }
}

// Returns a limit for each mark that sets one, in the order they were made.
pub fn limits_in(revisited: Map<DefectId, Revisit>, marks: [Mark]) -> List<Pin> {
  marks.filter_map(mark => (try revisited.get(mark.defect)).limit_at(mark))
}

// Gives each ended retry that replaces its `far`, as near to `new_far` as the order allows.
pub fn hold_far_edges(
  edit revisited: Map<DefectId, Revisit>,
  marks: [Mark],
  edit warnings: List<Warning>,
) {
  var deeper = marks.filter_map(mark => {
    Mark { ..mark, pin: try (try revisited.get(mark.defect)).new_far_at(mark) }
  })

  pins = order.keep_sides_and_order(deeper.map(mark => mark.pin), limits_in(revisited, marks))
  for at, pin in pins {
    edit revisit = revisited[deeper[at].defect]

    // An earlier limit may conflict with this defect's own near edge, which never moves.
    far: Distance = max(pin.depth, revisit.near)
    deeper[at].move_to(Pin { ..pin, depth: far }, edit warnings)
    revisit.far = far
  }
}
