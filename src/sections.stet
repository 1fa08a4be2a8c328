// Compares the cable that one survey counted with the pipe between the joints that it used.
import ./pipe { Distance, Stretch }
import ./scale { Scale }

// `depths` are from the survey's own manhole, and `cable` is in millimetres.
pub data Section { depths: Stretch, cable: Int }

// Returns them from the manhole inward. The anchors' counts already have the slip of reversals
// taken out.
pub fn measure(scale: Scale) -> List<Section> {
  List.filled_by(scale.anchors.size - 1, at => {
    (near, far) = (scale.anchors[at], scale.anchors[at + 1])
    Section {
      depths: Stretch { from: near.depth, to: far.depth },
      cable: (far.count - near.count) * scale.wheel / 1000,
    }
  })
}

pub fn Section.is_suspect(self) -> Bool {
  10 * (@cable - @depths.length()).abs() > @depths.length()
}

// How far in the joints bear out the survey's cable.
pub fn checked_depth(measured: [Section]) -> Distance {
  if measured.first_where(section => section.is_suspect()) is some(suspect) {
    return suspect.depths.from
  }

  measured.last()?.depths.to else 0
}
