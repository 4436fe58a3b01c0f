// A law about whole sessions. This file is only here for its proof, and users can't import it.

import ./history { happened }
import ./juggler { Event, Group, Juggler, Total, TurnCycles, Work }

pub data Slice { is_ours: Bool, work: Work }

// However our task's work is cut up and mixed with another's, a pinned event's total is exact, and
// is what really happened in our task.
pub fn pinned_total(
  groups: [Group],
  pinned: Size,
  event: Event,
  turn_cycles: TurnCycles,
  slices: [Slice],
) -> Total {
  require pinned < groups.size, groups[pinned].is_pinned, groups[pinned].events.has(event)

  claim succeeds or fails juggler.NeverFits
  claim if succeeds {
    result is :exact(total) and total == our_count(slices, event)
  }

  var counters = Juggler(groups, turn_cycles)
  ours = counters.add_task()
  theirs = counters.add_task()
  for at, slice in slices {
    invariant happened(counters.past(ours), event) == our_count(slices[..at], event)

    counters.run(if slice.is_ours { ours } else { theirs }, slice.work)
  }

  counters.read(ours, groups[pinned].events).total(event)
}

spec fn our_count(slices: [Slice], event: Event) -> Int {
  slices.sum(slice => if slice.is_ours { slice.work.count(event) } else { 0 })
}
