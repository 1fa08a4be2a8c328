import ./placing
import ./scripts { short_run }

fn unseen_in(script: Str) -> Stretch? {
  inspected = short_run(script)
  unseen(placing.place_all(inspected), inspected.pipe_length)
}

test "with no survey, the whole pipe is unseen" {
  expect unseen_in(each("", "survey A", "survey B; -5")) == Stretch { from: 0, to: 1000 }
}

test "one survey leaves what's beyond its reach" {
  expect unseen_in("survey A; +300; -300") == Stretch { from: 300, to: 1000 }
  expect unseen_in("survey B; +300; reset; -300") == Stretch { from: 0, to: 700 }
}

test "the deepest survey from each end counts" {
  expect unseen_in("survey A; +300; survey B; +699; survey A; +100; survey B; +5")
    == Stretch { from: 300, to: 301 }
}

test "surveys that meet or overlap leave nothing" {
  expect unseen_in("survey A; +300; survey B; " + each("+700", "+701", "+2000")) is none
}

test "slack cable doesn't hide a gap once a joint shows it" {
  expect unseen_in("survey A; +500; at J2; +10; survey B; +550") == Stretch { from: 410, to: 450 }
}
