// The order in which one task's rounds take their turns.
//
// Each lap has every round once, in an order that's drawn afresh, since work can keep step with any
// fixed one. This is a Fisher-Yates shuffle that takes one step at each turn, so that no task
// switch has to pay for shuffling a whole lap.

import random { Rng }

// The rounds before `place` have had their turn in this lap, and the rest are waiting for it.
pub type Rotation { rounds: List<Size>, place: Size = 0, rng: Rng }
  claim @place < @rounds.size

// Each task has a generator of its own, so its order can't depend on what the others do.
pub fn Rotation.new(round_count: Size, seed: Int, task_index: Size) -> Rotation {
  require round_count > 0

  Rotation {
    rounds: List.filled_by(round_count, round => Size(round)),
    rng: random.stream(seed, task_index),
  }
}

// Returns the round that has the next turn. All of those that are waiting are equally likely.
pub fn Rotation.draw(edit self) -> Size {
  @rounds.swap(@place, @place + @rng.below(@rounds.size - @place))
  round = @rounds[@place]
  @place = if @place + 1 == @rounds.size { 0 } else { @place + 1 }
  round
}
