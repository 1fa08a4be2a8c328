// Compares the cable that one survey counted with the pipe between the joints that it used.
import ./pipe { Distance, Stretch }
import ./scale { Scale }

// `depths` are from the survey's own manhole, and `cable` is in millimetres.
pub data Section { depths: Stretch, cable: Int }

// Returns them from the manhole inward. The anchors' counts already have the slip of reversals
// taken out.
pub fn measure(scale: Scale) -> List<Section> {
  claim result.size == scale.anchors.size - 1
  claim every at, section in result {
    (near, far) = (scale.anchors[at], scale.anchors[at + 1])
    micrometres = (far.count - near.count) * scale.wheel
    section.depths.from == near.depth
      and section.depths.to == far.depth
      and 1000 * section.cable <= micrometres < 1000 * (section.cable + 1)
  }

  claim run_inward(result)

  List.filled_by(scale.anchors.size - 1, at => {
    (near, far) = (scale.anchors[at], scale.anchors[at + 1])
    Section {
      depths: Stretch { from: near.depth, to: far.depth },
      cable: (far.count - near.count) * scale.wheel / 1000,
    }
  })
}

pub fn Section.is_suspect(self) -> Bool {
  claim result == not @is_sound()

  10 * (@cable - @depths.length()).abs() > @depths.length()
}

// How far in the joints bear out the survey's cable.
pub fn checked_depth(measured: [Section]) -> Distance {
  proved require run_inward(measured)

  // It takes in a section exactly when that and all before it are sound, and otherwise none of it.
  claim every at, section in measured {
    if every earlier in 0..=at { measured[earlier].is_sound() } {
      result >= section.depths.to
    } else {
      result <= section.depths.from
    }
  }

  claim result <= (measured.last()?.depths.to else 0)

  if measured.first_where(section => section.is_suspect()) is some(suspect) {
    return suspect.depths.from
  }

  measured.last()?.depths.to else 0
}

spec fn Section.is_sound(self) -> Bool {
  length = @depths.to - @depths.from
  9 * length <= 10 * @cable <= 11 * length
}

pub spec fn run_inward(measured: [Section]) -> Bool {
  every later in 0..measured.size {
    every earlier in 0..later { measured[earlier].depths.to <= measured[later].depths.from }
  }
}
