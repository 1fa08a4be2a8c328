// Divides the pipe that was seen into what's damaged and what's clear.
import ./pipe { Distance, Stretch }

pub data Totals { damaged: Distance, clear: Distance }

// The damage may overlap, or lie across unseen pipe.
pub fn add_up(damage: [Stretch], unseen: Stretch?, pipe_length: Distance) -> Totals {
  proved require are_in_order(damage)
  proved require if unseen is some(gap) { gap.to <= pipe_length }
  claim result.are_counts_of(damage, unseen, pipe_length)
  claim result.damaged + result.clear + (unseen?.length() else 0) == pipe_length

  gap = unseen else Stretch { from: pipe_length, to: pipe_length }
  damaged = covered_length(damage, Stretch { from: 0, to: gap.from })
    + covered_length(damage, Stretch { from: gap.to, to: pipe_length })
  proof sides_add_up(damage, unseen, gap, pipe_length)
  Totals { damaged, clear: pipe_length - gap.length() - damaged }
}

fn covered_length(damage: [Stretch], seen: Stretch) -> Int {
  proved require are_in_order(damage)
  claim result == covered_between(damage, seen.from, seen.to)

  var length = 0, counted_to = seen.from
  for at, stretch in damage {
    invariant length == covered_between(damage, seen.from, counted_to)
    invariant every done in 0..at {
      min(damage[done].to, seen.to) <= max(damage[done].from, counted_to)
    }

    (from, to) = (max(stretch.from, counted_to), min(stretch.to, seen.to))
    if from < to {
      proof count_on(damage, seen.from, counted_to, from, to)
      length += to - from
      counted_to = to
    }
  }

  length
}

spec fn are_in_order(damage: [Stretch]) -> Bool {
  every later in 0..damage.size {
    every earlier in 0..later { damage[earlier].from <= damage[later].from }
  }
}

// Whether each millimetre that was seen is counted once, as damaged or as clear, and no other is.
pub spec fn Totals.are_counts_of(
  self,
  damage: [Stretch],
  unseen: Stretch?,
  pipe_length: Int,
) -> Bool {
  millimetres = range_list(0, pipe_length)
  @damaged == millimetres.count(at => is_seen(unseen, at) and is_covered(damage, at))
    and @clear == millimetres.count(at => is_seen(unseen, at) and not is_covered(damage, at))
}

spec fn is_seen(unseen: Stretch?, distance: Int) -> Bool {
  not (unseen is some(gap) and gap.covers(distance))
}

spec fn is_covered(damage: [Stretch], distance: Int) -> Bool {
  any stretch in damage { stretch.covers(distance) }
}

spec fn covered_between(damage: [Stretch], from: Int, to: Int) -> Int {
  decreases to - from

  if to <= from { return 0 }
  covered_between(damage, from, to - 1) + if is_covered(damage, to - 1) { 1 } else { 0 }
}

// From `counted`, the pipe is clear as far as `from`, and then damaged as far as `to`.
proof fn count_on(damage: [Stretch], start: Int, counted: Int, from: Int, to: Int) {
  require start <= counted <= from <= to
  require every distance in counted..to { is_covered(damage, distance) == (distance >= from) }
  decreases to - counted

  claim covered_between(damage, start, to) == covered_between(damage, start, counted) + to - from

  if to > counted { count_on(damage, start, counted, min(from, to - 1), to - 1) }
}

proof fn sides_add_up(damage: [Stretch], unseen: Stretch?, gap: Stretch, to: Int) {
  require 0 <= to, every distance in 0..to { is_seen(unseen, distance) != gap.covers(distance) }
  decreases to

  spec damaged = covered_between(damage, 0, min(to, gap.from)) + covered_between(damage, gap.to, to)
  claim range_list(0, to).count(at => is_seen(unseen, at) and is_covered(damage, at)) == damaged
  claim range_list(0, to).count(at => is_seen(unseen, at) and not is_covered(damage, at))
    == min(to, gap.from) + max(to - gap.to, 0) - damaged

  if to > 0 { sides_add_up(damage, unseen, gap, to - 1) }
}
