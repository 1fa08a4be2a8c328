fn kept(pins: [(Count, Distance)]) -> List<Int> {
  keep_order(pins.map(((count, depth)) => Pin { count, depth })).map(pin => Int(pin.depth))
}

test "pins that are in order stay where they are, whenever they were made" {
  expect kept([]) == []
  expect kept([(30, 35), (10, 5), (20, 35), (-4, 0)]) == [35, 5, 35, 0]
}

test "the later pin gives way" {
  expect kept([(10, 10), (30, 30), (20, 40), (15, 2), (10, 12)]) == [10, 30, 30, 10, 10]
}
