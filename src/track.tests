import ./scripts { short_run }

fn points_of(script: Str) -> List<(Int, Reason)> {
  follow(short_run(script).surveys[0], 1000).map(point => (point.reading.count, point.reason))
}

test "the deepest count between observations is kept, even inside one line of pulses" {
  expect points_of("survey A; pulses 0132 3; start a; pulses 10")
    == [(3, :deepest), (2, :mark(8, 0, :start)), (2, :deepest)]
}

test "a reset doesn't change the count" {
  expect points_of("survey A; +30; reset; +5") == [(35, :deepest)]
}

test "a joint's depth is measured from where the camera went in" {
  expect points_of("survey A; +5; at J1").has((5, :joint(8, "J1", 200)))
  expect points_of("survey B; +5; at J1").has((5, :joint(8, "J1", 800)))
}

test "only a defect's first start and first end are kept" {
  points = points_of("survey A; +5; start a; -2; start a; +9; end a; -20; start a; +30; end a")
  expect points.filter(((_, reason)) => reason is not :deepest)
    == [(5, :mark(8, 0, :start)), (12, :mark(12, 0, :end))]
}

test "backing up and coming forward again are retraced, and new ground isn't" {
  points = follow(short_run("survey A; +50; -20; +100").surveys[0], 1000)
  expect points[0].reading == Reading { count: 130, retraced: 40, retraced_at_deepest: 40 }
}
