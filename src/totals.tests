fn totals_of(damage: [(Distance, Distance)], unseen: Stretch?) -> Totals {
  add_up(damage.map(((from, to)) => Stretch { from, to }), unseen, 100)
}

test "overlaps count once, and a spot counts as nothing" {
  expect totals_of([(10, 40), (15, 20), (30, 50), (50, 55), (70, 70)], none)
    == Totals { damaged: 45, clear: 55 }
}

test "unseen pipe is neither damaged nor clear, even under a defect" {
  gap = Stretch { from: 40, to: 60 }
  expect totals_of([(30, 65)], gap) == Totals { damaged: 15, clear: 65 }
  expect totals_of([(45, 50)], gap) == Totals { damaged: 0, clear: 80 }
  expect totals_of([], Stretch { from: 0, to: 100 }) == Totals { damaged: 0, clear: 0 }
}
