// Chooses what a crew should measure a defect from: a manhole, or a joint that some survey used.
import ./pipe { Distance, Stretch }
import ./placing { Placement }
import ./run { Run }

pub data Landmark { name: Text, distance: Distance }

// Returns them in order along the pipe. At one spot, a manhole is first, and then the joints as
// they were declared.
pub fn find(run: Run, placements: [Placement]) -> List<Landmark> {
  claim every landmark: Landmark {
    result.has(landmark) == is_landmark(landmark, run, placements)
  }

  claim are_in_order(result)

  used = used_names(placements)
  var found: List<Landmark> = [
    Landmark { name: "manhole A", distance: 0 },
    Landmark { name: "manhole B", distance: run.pipe_length },
  ]
  for name, distance in run.joints {
    invariant every landmark in found { is_landmark(landmark, run, placements) }
    invariant every done, place in run.joints {
      _rest.has(done) or not used.has(done) or found.has(Landmark { name: done, distance: place })
    }

    if used.has(name) { found.push(Landmark { name, distance }) }
  }

  found.sort_by(landmark => landmark.distance)
  found
}

fn used_names(placements: [Placement]) -> Set<Text> {
  claim every name: Text {
    result.has(name) == any placement in placements { placement.used_joints.has(name) }
  }

  Set.of(placements.flat_map(placement => placement.used_joints))
}

// Nobody can measure across unseen pipe, so this keeps to the spot's side of it. A spot that's
// itself unseen is measured from A's side.
pub fn choose(landmarks: [Landmark], spot: Distance, unseen: Stretch?) -> Landmark {
  proved require are_in_order(landmarks)
  claim landmarks.has(result) and is_on_side(result, spot, unseen)
  claim every other in landmarks {
    if is_on_side(other, spot, unseen) { not is_better(other, result, spot) }
  }

  // From a spot that was seen, the tape never runs through pipe that wasn't.
  claim if unseen is some(gap) and not (gap.from < spot < gap.to) {
    max(spot, result.distance) <= gap.from or min(spot, result.distance) >= gap.to
  }

  gap = unseen else return nearest(landmarks, spot)
  if spot >= gap.to {
    nearest(landmarks[count_before(landmarks, gap.to)..], spot)
  } else {
    nearest(landmarks[..count_before(landmarks, gap.from + 1)], spot)
  }
}

// Of those that are equally near, returns the first.
fn nearest(landmarks: [Landmark], spot: Distance) -> Landmark {
  proved require are_in_order(landmarks)
  claim landmarks.has(result)
  claim every other in landmarks { not is_better(other, result, spot) }

  next = count_before(landmarks, spot)
  if next == 0 { return landmarks[0] }

  behind = landmarks[next - 1].distance
  if landmarks.get(next) is some(ahead) and ahead.distance - spot < spot - behind { return ahead }
  landmarks[count_before(landmarks, behind)]
}

fn count_before(landmarks: [Landmark], distance: Int) -> Int {
  landmarks.partition_point(landmark => landmark.distance < distance)
}

pub spec fn are_in_order(landmarks: [Landmark]) -> Bool {
  every later in 0..landmarks.size {
    every earlier in 0..later { landmarks[earlier].distance <= landmarks[later].distance }
  }
}

pub spec fn is_landmark(landmark: Landmark, run: Run, placements: [Placement]) -> Bool {
  (landmark.name == "manhole A" and landmark.distance == 0)
    or (landmark.name == "manhole B" and landmark.distance == run.pipe_length)
    or (run.joints.get(landmark.name) == landmark.distance
      and any placement in placements { placement.used_joints.has(landmark.name) })
}

pub spec fn is_on_side(landmark: Landmark, spot: Int, unseen: Stretch?) -> Bool {
  gap = unseen else return true
  if spot >= gap.to { landmark.distance >= gap.to } else { landmark.distance <= gap.from }
}

// Whether `one` is nearer the spot, or as near to it and nearer A.
pub spec fn is_better(one: Landmark, other: Landmark, spot: Int) -> Bool {
  (to_one, to_other) = ((spot - one.distance).abs(), (spot - other.distance).abs())
  to_one < to_other or (to_one == to_other and one.distance < other.distance)
}
