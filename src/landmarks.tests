import ./coverage
import ./scripts { short_run }

fn chosen_for(spots: [Distance], script: Str) -> List<Text> {
  inspected = short_run(script)
  placements = placing.place_all(inspected)
  unseen = coverage.unseen(placements, inspected.pipe_length)
  spots.map(spot => choose(find(inspected, placements), spot, unseen).name)
}

test "of two that are equally near, the one nearer A wins" {
  script =
    each("survey A; +200; at J1; +200; at J2; +600", "survey B; +600; at J2; +200; at J1; +200")
  expect chosen_for([0, 100, 101, 300, 301, 700, 701, 1000], script)
    == ["manhole A", "manhole A", "J1", "J1", "J2", "J2", "manhole B", "manhole B"]
}

test "a joint that was never met, or always left out, doesn't count" {
  left_out = "survey A; +200; at J1; at J2; +800"
  expect chosen_for([400, 600], left_out) == ["J1", "J1"]
  expect chosen_for([400], left_out + each("; -600; at J2", "; survey B; +600; at J2")) == ["J2"]
}

test "at one spot a manhole wins, and then the used joint that was declared first" {
  joints = "joint In 0; joint Out 1; joint Z 0.2; joint Y 0.2"
  expect chosen_for(
    [0, 10, 190, 200, 210, 990, 1000],
    "{joints}; survey A; at In; +200; at Y; at Z; +800; at Out",
  ) == ["manhole A", "manhole A", "Z", "Z", "Z", "manhole B", "manhole B"]
}

test "nothing is measured across unseen pipe" {
  expect chosen_for([590, 599, 600], "survey A; +590; survey B; +400; at J3")
    == ["manhole A", "manhole A", "J3"]
  expect chosen_for([400, 409, 410], "survey A; +400; at J2; survey B; +590")
    == ["J2", "J2", "manhole B"]
  expect chosen_for([0, 999, 1000], "survey B") == ["manhole A", "manhole A", "manhole B"]
}
