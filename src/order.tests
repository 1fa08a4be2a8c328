fn pins_of(pairs: [(Count, Distance)]) -> List<Pin> {
  pairs.map(((count, depth)) => Pin { count, depth })
}

fn kept(pins: [(Count, Distance)]) -> List<Int> {
  keep_order(pins_of(pins)).map(pin => Int(pin.depth))
}

test "pins that are in order stay where they are, whenever they were made" {
  expect kept([]) == []
  expect kept([(30, 35), (10, 5), (20, 35), (-4, 0)]) == [35, 5, 35, 0]
}

test "the later pin gives way" {
  expect kept([(10, 10), (30, 30), (20, 40), (15, 2), (10, 12)]) == [10, 30, 30, 10, 10]
}

fn sided(pins: [(Count, Distance)], limits: [(Count, Distance)]) -> List<Int> {
  keep_sides(pins_of(pins), pins_of(limits)).map(pin => Int(pin.depth))
}

test "a pin that would cross a limit, or has its count, goes level with it" {
  pins: List<(Count, Distance)> = [(30, 30), (10, 10), (20, 20), (40, 40)]
  expect sided(pins, []) == [30, 10, 20, 40]
  expect sided(pins, [(20, 35)]) == [35, 10, 35, 40]
  expect sided(pins, [(30, 15)]) == [15, 10, 15, 40]
}

test "the earlier limit wins, but only for the pins that can't meet both" {
  pins: List<(Count, Distance)> = [(5, 15), (15, 15), (25, 15)]
  expect sided(pins, [(10, 20), (20, 10)]) == [10, 20, 20]
  expect sided(pins, [(20, 10), (10, 20)]) == [10, 10, 20]
  expect sided(pins, [(15, 10), (15, 20)]) == [10, 10, 20]
}

fn sided_and_kept(pins: [(Count, Distance)], limits: [(Count, Distance)]) -> List<Int> {
  keep_sides_then_order(pins_of(pins), pins_of(limits)).map(pin => Int(pin.depth))
}

test "pins that are out of order give way to the limits first, and then to the earlier pin" {
  pins: List<(Count, Distance)> = [(10, 50), (30, 25)]
  expect sided_and_kept([], [(20, 20)]) == []
  expect sided_and_kept(pins, []) == [50, 50]
  expect sided_and_kept(pins.reversed(), []) == [25, 25]
  expect sided_and_kept(pins, [(20, 20)]) == [20, 25]
  expect sided_and_kept(pins, [(40, 30)]) == [30, 30]
  expect sided_and_kept(pins.reversed(), [(20, 60)]) == [60, 50]
}
