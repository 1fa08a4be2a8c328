// Follows the wheel through one leg of a survey, and keeps the turns that may matter if the joint
// at its end shows slip.
import ./decoder { Step }
import ./pipe { Count }
import ./reading { Reading }

// The camera backed up from the most cable that was out since the last joint, and had come as far
// in again when its travel was `end`.
pub data Reversal { start: Reading, lowest: Count, end: Int }

pub fn Reversal.length(self) -> Int { @start.count - @lowest }

// The camera's turns since the last joint that was used.
pub type Turns {
  pub readonly start: Reading,
  pub readonly now: Reading,
  pub readonly top: Reading,   // The last time that the most cable was out. The way out follows it.
  pub readonly lowest: Count,  // Since then.
  // The reversals that were longer than all before them. No other can start a trip or lower one,
  // and keeping every one could take gigabytes for a short file.
  pub readonly reversals: List<Reversal> = [],
  pub readonly longest: Int = 0,   // The length of the last of those.
  pub readonly in_again: Int = 0,  // The furthest that it has come in from a turn, since `top`.
}
  claim @longest >= 0 and if @in_again > 0 { @lowest < @top.count }
  claim @start.count <= @top.count and @start.travel() <= @top.travel()
  claim every one in @reversals {
    one.start.count <= @top.count and @start.travel() <= one.start.travel() <= @top.travel()
  }

  claim @lowest <= @now.count <= @top.count and @top.travel() <= @now.travel()
  claim every turn: Reading {
    if @backed_up_from(turn) {
      turn.travel() < @now.travel() and turn.detour() < @now.detour()
    }
  }

pub fn Turns.new(start: Reading) -> Turns {
  Turns { start, now: start, top: start, lowest: start.count }
}

// The steps from the most cable back to where the camera is now.
pub fn Turns.way_out(self) -> Int { @top.count - @now.count }

// Whether a trip could start at the reading.
pub spec fn Turns.has(self, reading: Reading) -> Bool {
  reading == @start or reading == @top or any reversal in @reversals { reversal.start == reading }
}

pub spec fn Turns.backed_up_from(self, turn: Reading) -> Bool {
  (turn == @top and @lowest < @top.count) or any reversal in @reversals { reversal.start == turn }
}

pub spec fn Turns.are_before(self, moment: Reading) -> Bool {
  @start.travel() < moment.travel() and every turn: Reading {
    if @backed_up_from(turn) { turn.travel() < moment.travel() }
  }
}

pub fn Turns.take_step(edit self, step: Step) {
  claim @start == old @start
  claim every reading: Reading {
    if @has(reading) { reading == @now or (old self).has(reading) }
  }

  if @now.count + step < @top.count {
    @now.take_step(step, lowest_before: @lowest)
    @lowest = @now.lowest
    @in_again = max(@in_again, @now.count - @lowest)
    return
  }

  @now.take_step(step, lowest_before: none)
  if @top.count - @lowest > @longest {
    @longest = @top.count - @lowest
    @reversals.push(Reversal { start: @top, lowest: @lowest, end: @now.travel() })
  }

  @top = @now
  @lowest = @now.count
  @in_again = 0
}
