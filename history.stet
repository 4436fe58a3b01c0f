// What really happened in a task, cycle by cycle. The claims judge every count against this, and
// none of it is ever built.

part proofs/history

import ./assignments { counts_all }
import ./events { Event }
import ./meter { Round }
import ./regions { Part, Region, are_among, are_in_order }
import ./rotation { Rotation, has_one_turn }
import ./work { Work, keeps_to_rate }

// One cycle that a task ran: the cycle `at` of this work, with this round on the counters. `nest`
// has the regions that the task was in, outermost first.
pub spec data Cycle { work: Work, at: Int, round: Int, nest: List<Region> }

// How often the event happened in the cycle, whether or not it was being counted.
pub spec fn Cycle.count(self, event: Event) -> Int {
  if 0 <= @at < @work.cycles { @work.share(event, @at + 1) - @work.share(event, @at) } else { 0 }
}

// How often the event happened in all of these cycles.
pub spec fn happened(cycles: [Cycle], event: Event) -> Int {
  cycles.sum(cycle => cycle.count(event))
}

// The cycles in which this round was on the counters.
pub spec fn in_round(cycles: [Cycle], round: Int) -> [Cycle] {
  cycles.filter(cycle => cycle.round == round)
}

// The cycles that belong to this part of the run.
pub spec fn in_part(cycles: [Cycle], part: Part) -> [Cycle] {
  cycles.filter(cycle => part.covers(cycle.nest))
}

pub spec fn not_in_part(cycles: [Cycle], part: Part) -> [Cycle] {
  cycles.filter(cycle => not part.covers(cycle.nest))
}

// The cycles in which all of the events were on the counters.
pub spec fn watched(cycles: [Cycle], rounds: [Round], events: [Event]) -> [Cycle] {
  cycles.filter(
    cycle => 0 <= cycle.round < rounds.size and counts_all(rounds[cycle.round].assignment, events)
  )
}

// The work's cycles from `start` up to `end`, all in one round and the same regions.
pub spec fn stretch(work: Work, start: Int, end: Int, round: Int, nest: [Region]) -> [Cycle] {
  range_list(start, end).map(at => Cycle { work, at, round, nest })
}

// The round whose turn it is, once a task that began with this rotation has run for this many
// cycles.
pub spec fn round_after(cycles: Int, turn_cycles: Int, initial: Rotation) -> Int {
  if turn_cycles > 0 { initial.round_after(cycles / turn_cycles) } else { 0 }
}

// The rounds took their turns as the rotation drew them, and each turn had its full length.
pub spec fn takes_turns(cycles: [Cycle], turn_cycles: Int, initial: Rotation) -> Bool {
  every at, cycle in cycles { cycle.round == round_after(at, turn_cycles, initial) }
}

// At the end of each whole lap, every round had been on for exactly one turn's cycles a lap.
pub spec fn has_even_laps(cycles: [Cycle], turn_cycles: Int, round_count: Int) -> Bool {
  every round in 0..round_count {
    every laps: Int {
      if laps >= 0 and 0 <= laps * round_count * turn_cycles <= cycles.size {
        in_round(cycles[..laps * round_count * turn_cycles], round).size == laps * turn_cycles
      }
    }
  }
}

// No round was ever off the counters for more than `most` cycles in a row.
pub spec fn waits_at_most(cycles: [Cycle], round_count: Int, most: Int) -> Bool {
  every round in 0..round_count {
    every start in 0..cycles.size - most { is_on_between(cycles, round, start, start + most) }
  }
}

spec fn is_on_between(cycles: [Cycle], round: Int, first: Int, last: Int) -> Bool {
  any at, cycle in cycles { first <= at <= last and cycle.round == round }
}

// `after` is `before`, followed by the work's first cycles, each once and in order.
pub spec fn goes_on_with(before: [Cycle], after: [Cycle], work: Work, cycles: Int) -> Bool {
  after.size == before.size + cycles
    and before.is_prefix_of(after)
    and every at in before.size..after.size {
      after[at].work == work and after[at].at == at - before.size
    }
}

// From the cycle `start` on, the task was in just these regions.
pub spec fn stays_in(cycles: [Cycle], start: Int, nest: [Region]) -> Bool {
  every at, cycle in cycles { at < start or cycle.nest == nest }
}

// `after` has all of the work's cycles and events more than `before` if it's charged for them, and
// otherwise no more at all.
pub spec fn gains(before: [Cycle], after: [Cycle], work: Work, is_charged: Bool) -> Bool {
  after.size == before.size + (if is_charged { work.cycles } else { 0 }) and every event: Event {
    happened(after, event)
      == happened(before, event) + if is_charged { work.count(event) } else { 0 }
  }
}
