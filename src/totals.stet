// Divides the pipe that was seen into what's damaged and what's clear.
import ./pipe { Distance, Stretch }

pub data Totals { damaged: Distance, clear: Distance }

// The damage has to be in order of where it begins. It may overlap, or lie across unseen pipe.
pub fn add_up(damage: [Stretch], unseen: Stretch?, pipe_length: Distance) -> Totals {
  gap = unseen else Stretch { from: pipe_length, to: pipe_length }
  damaged = covered_length(damage, Stretch { from: 0, to: gap.from })
    + covered_length(damage, Stretch { from: gap.to, to: pipe_length })
  Totals { damaged, clear: pipe_length - gap.length() - damaged }
}

fn covered_length(damage: [Stretch], seen: Stretch) -> Int {
  var length = 0, counted_to = seen.from
  for stretch in damage {
    (from, to) = (max(stretch.from, counted_to), min(stretch.to, seen.to))
    if from < to {
      length += to - from
      counted_to = to
    }
  }

  length
}
