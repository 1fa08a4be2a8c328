import ./placing
import ./run
import ./scripts { placed, run_file }

fn sections_in(script: Str) -> List<Section> { placed(script).sections }

fn section(from: Int, to: Int, cable: Int) -> Section {
  Section { depths: Stretch { from, to }, cable }
}

test "sections run inward between used joints, in whatever order those were met" {
  expect sections_in("survey B; +810; at J1; -390; at J3")
    == [section(0, 400, 420), section(400, 800, 390)]
  expect sections_in("survey A; +200; at J1; at J2; +390; at J3")
    == [section(0, 200, 200), section(200, 600, 390)]
}

test "joints at one distance, or at the manhole, make no empty section" {
  expect sections_in("joint In 0; joint Twin 0.2; survey A; at In; +200; at J1; at Twin")
    == [section(0, 200, 200)]
}

test "neither a reset nor slip that a second meeting found is counted as cable" {
  expect sections_in("survey A; +200; at J1; +80; -50; at J1; +100; reset; +100; at J2")
    == [section(0, 200, 200), section(200, 400, 200)]

  // This second meeting is left out, so it finds no slip.
  expect sections_in("survey A; +200; at J1; +80; -30; at J1; +100; reset; +100; at J2")
    == [section(0, 200, 200), section(200, 400, 250)]
}

test "each section's cable is rounded down by itself" {
  script = "pipe 1; wheel 0.9; joint J 0.01; joint K 0.02; survey A; +11; at J; +13; at K"
  measured = placing.place_all(run.parse(run_file(script)))[0].sections
  expect measured == [section(0, 10, 9), section(10, 20, 11)]
  expect not measured.any(one => one.is_suspect())
}

test "a section is suspect only beyond a tenth of its length, either way" {
  expect [179, 180, 220, 221].map(cable => section(100, 300, cable).is_suspect())
    == [true, false, false, true]
  expect [17, 18, 20, 21].map(cable => section(0, 19, cable).is_suspect())
    == [true, false, false, true]
}

test "a survey is checked to its first suspect section, or else to its deepest joint" {
  expect checked_depth(sections_in("survey A; +900")) == 0
  expect checked_depth(sections_in("survey A; +200; at J1; +200; at J2; +99; -299; at J1")) == 400
  expect checked_depth(sections_in("survey A; +100; at J1; +200; at J2")) == 0
  expect checked_depth(sections_in("survey B; +400; at J3; +100; at J2; +100; at J1")) == 400
}
