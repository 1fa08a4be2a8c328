test "a half goes away from zero, and anything less goes toward it" {
  expect [2249, 2250, 2350, -749, -750, -850].map(exact => Precision.tenths.metres(exact))
    == ["2.2", "2.3", "2.4", "-0.7", "-0.8", "-0.9"]
}

test "rounding carries into the metres" {
  expect [9949, 9950, -950].map(exact => Precision.tenths.metres(exact)) == ["9.9", "10.0", "-1.0"]
}

test "there's no minus zero" {
  exact = each(-49, -1, 0, 1, 49)
  expect Precision.tenths.metres(exact) == "0.0"
  expect Precision.tenths.signed_metres(exact) == "+0.0"
}

test "an offset that doesn't round to zero keeps its sign" {
  expect [-50, 50].map(exact => Precision.tenths.signed_metres(exact)) == ["-0.1", "+0.1"]
  expect [-1, 1].map(exact => Precision.millimetres.signed_metres(exact)) == ["-0.001", "+0.001"]
}

test "an exact distance has one decimal only if that loses nothing" {
  expect [0, 19_100, 19_101, 19_150].map(exact => Precision.tenths.exact_metres(exact))
    == ["0.0", "19.1", "19.101", "19.150"]
  expect Precision.millimetres.exact_metres(19_100) == "19.100"
}
