import ./scripts { track_of }

test "the deepest count between observations is kept, even inside one line of pulses" {
  followed = track_of("survey A; pulses 0132 3; start a; pulses 10")
  expect followed.route.legs[0].deepest.count == 3
  expect followed.first_marks.map(first => (first.line, first.reading.count, first.deepest.count))
    == [(8, 2, 2)]
}

test "a reset doesn't change the count" {
  expect track_of("survey A; +30; reset; +5").route.now().count == 35
}

test "a joint's depth is measured from where the camera went in" {
  (entry, depth) = each(("A", 200), ("B", 800))
  leg = track_of("survey {entry}; +5; at J1").route.legs[1]
  expect leg.start.count == 5 and leg.start_depth == depth
}

test "only a defect's first start and first end are kept" {
  followed = track_of("survey A; +5; start a; -2; start a; +9; end a; -20; start a; +30; end a")
  expect followed.first_marks.map(
    first => (first.reading.count, first.line, first.defect, first.edge)
  ) == [(5, 8, 0, :start), (12, 12, 0, :end)]
}

test "backing up and coming forward again are retraced, and new ground isn't" {
  expect track_of("survey A; +50; -20; +100").route.now()
    == Reading { count: 130, retraced: 40, highest: 130, lowest: 130 }
}
