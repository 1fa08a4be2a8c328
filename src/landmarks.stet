// Chooses what a crew should measure a defect from: a manhole, or a joint that some survey used.
import ./pipe { Distance, Stretch }
import ./placing { Placement }
import ./run { Run }

pub data Landmark { name: Text, distance: Distance }

// Returns them in order along the pipe. At one spot, a manhole is first, and then the joints as
// they were declared.
pub fn find(run: Run, placements: [Placement]) -> List<Landmark> {
  var used = Set<Text>()
  for placement in placements { used.extend(placement.used_joints) }

  var found: List<Landmark> = [
    Landmark { name: "manhole A", distance: 0 },
    Landmark { name: "manhole B", distance: run.pipe_length },
  ]
  for name, distance in run.joints {
    if used.has(name) { found.push(Landmark { name, distance }) }
  }

  found.sort_by(landmark => landmark.distance)
  found
}

// Nobody can measure across unseen pipe, so this keeps to the spot's side of it. A spot that's
// itself unseen is measured from A's side.
pub fn choose(landmarks: [Landmark], spot: Distance, unseen: Stretch?) -> Landmark {
  gap = unseen else return nearest(landmarks, spot)
  if spot >= gap.to {
    nearest(landmarks[count_before(landmarks, gap.to)..], spot)
  } else {
    nearest(landmarks[..count_before(landmarks, gap.from + 1)], spot)
  }
}

// Of those that are equally near, returns the first.
fn nearest(landmarks: [Landmark], spot: Distance) -> Landmark {
  next = count_before(landmarks, spot)
  if next == 0 { return landmarks[0] }

  behind = landmarks[next - 1].distance
  if landmarks.get(next) is some(ahead) and ahead.distance - spot < spot - behind { return ahead }
  landmarks[count_before(landmarks, behind)]
}

fn count_before(landmarks: [Landmark], distance: Int) -> Int {
  landmarks.partition_point(landmark => landmark.distance < distance)
}
