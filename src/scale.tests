fn scale_with(anchors: [(Int, Distance)]) -> Scale {
  var scale = Scale.new(2500)
  for (count, depth) in anchors { expect scale.add(Anchor { count, depth }) }
  scale
}

test "with no joints, the wheel is taken at its word" {
  scale = scale_with([])
  expect [-1, 0, 1, 400].map(count => scale.depth_at(count)) == [-3, 0, 2, 1000]
}

test "slip is spread between joints, and not beyond the last" {
  scale = scale_with([(300, 2000), (100, 1000)])
  expect [50, 100, 200, 299, 300, 400].map(count => scale.depth_at(count))
    == [500, 1000, 1500, 1995, 2000, 2250]
}

test "an anchor that contradicts another is refused" {
  var scale = scale_with([(100, 1000)])
  (count, depth) = each((50, 2000), (200, 500), (100, 2000), (200, 1000), (-5, 500), (0, 500))
  expect not scale.add(Anchor { count, depth })
  expect scale == scale_with([(100, 1000)])
}
