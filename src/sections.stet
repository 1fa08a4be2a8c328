// Compares the cable that one survey counted with the pipe between the joints that it used.
import ./pipe { Distance, Stretch }
import ./scale { Scale }

// `depths` are from the survey's own manhole, and `cable` is in millimetres.
pub data Section { depths: Stretch, cable: Int }

// Returns them from the manhole inward. The anchors' counts already have the slip of reversals
// taken out.
pub fn measure(scale: Scale) -> List<Section> {
  claim result.size == scale.anchors.size - 1
  claim every at, section in result {
    (near, far) = (scale.anchors[at], scale.anchors[at + 1])
    micrometres = (far.count - near.count) * scale.wheel
    section.depths.from == near.depth
      and section.depths.to == far.depth
      and 1000 * section.cable <= micrometres < 1000 * (section.cable + 1)
  }

  claim run_inward(result)

  List.filled_by(scale.anchors.size - 1, at => {
    (near, far) = (scale.anchors[at], scale.anchors[at + 1])
    Section {
      depths: Stretch { from: near.depth, to: far.depth },
      cable: (far.count - near.count) * scale.wheel / 1000,
    }
  })
}

pub fn Section.is_suspect(self) -> Bool {
  claim result == not @is_sound()

  10 * (@cable - @depths.length()).abs() > @depths.length()
}

// How far in the joints bear out the survey's cable.
pub fn checked_depth(measured: [Section]) -> Distance {
  proved require run_inward(measured)
  claim every depth: Distance { (depth <= result) == bear_out(measured, depth) }

  if measured.first_where(section => section.is_suspect()) is some(suspect) {
    return suspect.depths.from
  }

  measured.last()?.depths.to else 0
}

// Whether the sections go as far as that depth, with no suspect pipe on the way.
pub spec fn bear_out(measured: [Section], depth: Int) -> Bool {
  (depth == 0 or any section in measured { depth <= section.depths.to })
    and every section in measured { section.is_sound() or depth <= section.depths.from }
}

spec fn Section.is_sound(self) -> Bool {
  length = @depths.to - @depths.from
  9 * length <= 10 * @cable <= 11 * length
}

pub spec fn run_inward(measured: [Section]) -> Bool {
  every later in 0..measured.size {
    every earlier in 0..later { measured[earlier].depths.to <= measured[later].depths.from }
  }
}
