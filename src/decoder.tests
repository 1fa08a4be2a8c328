// These tests call the real C code.

test "the first sample only shows where the wheel stands" {
  var decoder = Decoder.open()
  expect decoder.decode([each(0, 1, 2, 3)]) == [0]
}

test "a turn counts four steps either way, across calls" {
  var decoder = Decoder.open()
  expect decoder.decode([0, 1, 3]) == [0, 1, 1]
  expect decoder.decode([]) == []
  expect decoder.decode([2, 0, 2, 3, 1, 0]) == [1, 1, -1, -1, -1, -1]
}

test "only a move to a neighboring state counts" {
  cycle: List<Sample> = [0, 1, 3, 2]
  from = each(0..4)
  (ahead, step) = each((0, 0), (1, 1), (2, 0), (3, -1))
  var decoder = Decoder.open()
  expect decoder.decode([cycle[from], cycle[(from + ahead) % 4]])[1] == step
}
