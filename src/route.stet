// Where the camera went in one survey, going by the wheel and the joints alone. It's never told of
// a mark, so how far it reached can't depend on what the crew marked.
import ./correction { Correction }
import ./decoder { Step }
import ./pipe { Distance, Wheel }
import ./reach
import ./reading { Reading, deeper }
import ./turns { Turns }

// The camera's travel from the manhole, or from a joint that was used, to the next one that was.
// Counts can be compared within a leg, but a joint may show slip between one leg and another.
pub data Leg { start: Reading, start_depth: Distance, deepest: Reading }

pub type Route {
  pub readonly legs: List<Leg> = [Leg { start: Reading {}, start_depth: 0, deepest: Reading {} }],
  pub readonly correction: Correction,
  pub readonly taken: ProofOnly<List<Step>> = proof_only([]),  // Every step so far.
  turns: Turns = Turns.new(Reading {}),                        // In this leg.
}
  claim @legs.size >= 1
  claim every leg in @legs { @correction.is_fixed(leg.start, leg.start_depth) }
  claim @now().count <= @legs[@legs.size - 1].deepest.count
  claim every leg in @legs { leg.start.count <= leg.deepest.count <= @now().highest }
  claim any leg in @legs { leg.deepest.count == @now().highest }
  claim @now().is_after(@taken)
  claim every leg in @legs {
    leg.start.is_during(@taken) and leg.deepest.is_during(@taken)
  }

  claim @turns.start == @correction.settled
  claim every turn: Reading {
    if @turns.has(turn) { turn.is_during(@taken) }
  }

  claim every turn: Reading {
    if @correction.has_look_at(turn) { turn.is_during(@taken) }
  }

pub fn Route.new(wheel: Wheel) -> Route { Route { correction: Correction.new(wheel) } }

pub fn Route.now(self) -> Reading { @turns.now }

pub fn Route.current_leg(self) -> Size { @legs.size - 1 }

// Turns the wheel, and returns the reading at which the most cable was out while it did.
pub fn Route.advance(edit self, steps: [Step]) -> Reading {
  // Steps back cancel steps forward, and change nothing that the joints have shown.
  claim @now().count == (old self).now().count + steps.sum()
  claim identical(@correction, old @correction)
  claim @taken == old @taken + steps

  // No moment is missed, however briefly the camera was there, and none is made up.
  claim every done in 0..=steps.size {
    (old self).now().count + steps[..done].sum() <= result.count
  }

  claim any done in 0..=steps.size { (old self).now().count + steps[..done].sum() == result.count }
  claim result.count >= (old self).now().count
  claim @now().highest == max((old self).now().highest, result.count)
  claim @legs.size == (old @legs).size
  claim every at, leg in old @legs {
    is_deeper = at == @legs.size - 1 and result.count > leg.deepest.count
    @legs[at] == if is_deeper { Leg { ..leg, deepest: result } } else { leg }
  }

  edit leg = @legs[@legs.size - 1]
  var deepest = @turns.now
  var turns = replace(edit @turns, Turns.new(deepest))  // The loop is faster with a local.
  for at, step in steps {
    invariant turns.now.is_after(old @taken + steps[..at])
    invariant deepest.is_during(old @taken + steps[..at])
    invariant every turn: Reading {
      if turns.has(turn) { turn.is_during(old @taken + steps[..at]) }
    }

    turns.take_step(step)
    deepest = deeper(deepest, turns.now)
  }

  leg.deepest = deeper(leg.deepest, deepest)
  @turns = turns
  proof reading.more_steps_lose_no_reading(@taken, steps)
  @taken = proof_only(@taken + steps)
  deepest
}

// Takes the camera to be at a joint. Returns false, and changes nothing, if it can't be.
pub fn Route.meet_joint(edit self, depth: Distance) -> Bool {
  claim @now() == (old self).now()
  claim result == (old @correction).fits(@now(), depth)
  claim if result {
    @legs == old @legs + [Leg { start: @now(), start_depth: depth, deepest: @now() }]
  } else {
    identical(self, old self)
  }

  // A last push shows no pipe beyond the joint that it ends at, whatever later joints show.
  claim every moment: Reading {
    if result and (old self).is_on_last_push(moment) { reach.is_within(@correction, moment, depth) }
  }

  claim every moment: Reading {
    every joint: Distance {
      if reach.is_within(old @correction, moment, joint) {
        reach.is_within(@correction, moment, joint)
      }
    }
  }

  proof reading.detour_never_falls(@taken)
  now = @now()
  if not @correction.use_joint(@turns, depth) { return false }
  @turns = Turns.new(now)
  @legs.push(Leg { start: now, start_depth: depth, deepest: now })
  true
}

// Whether the wheel showed the reading after the last joint, and no cable has been wound in since.
pub spec fn Route.is_on_last_push(self, moment: Reading) -> Bool {
  moment.is_during(@taken)
    and moment.travel() > @correction.settled.travel()
    and moment.detour() == @now().detour()
}

// A later joint can change the answer. It's outside the pipe if the count is.
pub fn Route.depth_of(self, reading: Reading) -> Int {
  claim never panics

  // Each joint that was used lands on its known distance, whatever slip was found before or since.
  claim every leg in @legs {
    if leg.start == reading { result == leg.start_depth }
  }

  @correction.depth_of(reading)
}
