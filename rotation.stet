// The order in which one task's rounds take their turns.
//
// Each lap has every round once, in an order that's drawn afresh, since work can keep step with any
// fixed one. This is a Fisher-Yates shuffle that takes one step at each turn, so that no task
// switch has to pay for shuffling a whole lap.

part proofs/rotation

import random { Rng }

// The rounds before `place` have had their turn in this lap, and the rest are waiting for it.
pub type Rotation { rounds: List<Size>, place: Size = 0, rng: Rng }
  claim @place < @rounds.size and every round in @rounds { round < @rounds.size }
  claim @rounds.all_distinct(round => round)

// Each task has a generator of its own, so its order can't depend on what the others do.
pub fn Rotation.new(round_count: Size, seed: Int, task_index: Size) -> Rotation {
  require round_count > 0

  claim result.round_count() == round_count and result.starts_lap()

  Rotation {
    rounds: List.filled_by(round_count, round => Size(round)),
    rng: random.stream(seed, task_index),
  }
}

// Returns the round that has the next turn. All of those that are waiting are equally likely.
pub fn Rotation.draw(edit self) -> Size {
  claim never panics
  claim terminates

  @rounds.swap(@place, @place + @rng.below(@rounds.size - @place))
  round = @rounds[@place]
  @place = if @place + 1 == @rounds.size { 0 } else { @place + 1 }
  round
}

pub spec fn Rotation.round_count(self) -> Int { @rounds.size }

pub spec fn Rotation.starts_lap(self) -> Bool { @place == 0 }

// The rotation once it has drawn this many more turns.
pub spec fn Rotation.after(self, turns: Int) -> Rotation {
  claim result.round_count() == @round_count()

  if turns <= 0 { return self }
  var later = @after(turns - 1)
  _ = later.draw()
  later
}

// The round that it draws next, after that many.
pub spec fn Rotation.round_after(self, turns: Int) -> Int {
  var later = @after(turns)
  later.draw()
}
