// What was counted in some set of cycles, such as a task's whole run. Readings are taken from this.

part proofs/ledger

import ./assignments { counter_of, counts_all, has_counters }
import ./events { Event, counter_count }
import ./history { Cycle, happened, in_round, watched }
import ./meter { Round, Tally }
import ./stand_ins

// There's a tally for each round. Nothing is added up by event or by group until it's asked for,
// so a task switch touches only one tally.
pub data Ledger { tallies: List<Tally>, past: ProofOnly<List<Cycle>> }

pub fn Ledger.new(rounds: [Round]) -> Ledger {
  claim result.past.is_empty() and result.has_true_tallies(rounds)

  Ledger { tallies: List.filled(rounds.size, Tally {}), past: proof_only([]) }
}

// Pools the other's cycles with its own.
pub fn Ledger.add(edit self, other: Ledger) {
  require other.tallies.size == @tallies.size

  claim @past == old @past + other.past and are_sums(@tallies, old @tallies, other.tallies)

  for at, tally in other.tallies { @tallies[at] = @tallies[at].plus(tally) }
  @past = proof_only(@past + other.past)
}

// All of its cycles, whatever was on the counters.
pub fn Ledger.cycles(self) -> Int {
  claim every rounds: List<Round> {
    if @has_true_tallies(rounds) { result == @past.size }
  }

  prove every rounds: List<Round> {
    if @has_true_tallies(rounds) { @tallies.sum(tally => tally.cycles) == @past.size }
  } by {
    tallies_cover_past(@tallies, rounds, @past, rounds.size)
  }

  @tallies.sum(tally => tally.cycles)
}

// The cycles in which all of the events were on the counters.
pub fn Ledger.observed_cycles(self, rounds: [Round], events: [Event]) -> Int {
  require @is_for(rounds)
  proved require @has_true_tallies(rounds)

  claim result == watched(@past, rounds, events).size

  var cycles = 0
  for index, round in rounds {
    invariant cycles == watched(@past, rounds[..index], events).size

    proof watches_one_more(@past, rounds, events, index)
    if has_counters(round.assignment, events) { cycles += @tallies[index].cycles }
  }

  cycles
}

// How often one of the events happened in those cycles.
pub fn Ledger.observed_count(self, rounds: [Round], events: [Event], event: Event) -> Int {
  require @is_for(rounds), stand_ins.has(events, event)
  proved require @has_true_tallies(rounds)

  claim result == happened(watched(@past, rounds, events), event)

  var count = 0
  for index, round in rounds {
    invariant count == happened(watched(@past, rounds[..index], events), event)

    if has_counters(round.assignment, events)
        and counter_of(round.assignment, event) is some(counter) {
      count += @tallies[index].counts[counter]
    }
  }

  count
}

pub fn Ledger.is_for(self, rounds: [Round]) -> Bool { @tallies.size == rounds.size }

// Each round's tally has just what happened in the cycles that the round was on for.
pub spec fn Ledger.has_true_tallies(self, rounds: [Round]) -> Bool {
  are_true_tallies(@tallies, rounds, @past)
}

pub spec fn are_true_tallies(tallies: [Tally], rounds: [Round], past: [Cycle]) -> Bool {
  tallies.size == rounds.size
    and (every cycle in past { 0 <= cycle.round < rounds.size })
    and every at in 0..rounds.size { is_true_tally(tallies[at], rounds[at], in_round(past, at)) }
}

pub spec fn is_true_tally(tally: Tally, round: Round, cycles: [Cycle]) -> Bool {
  tally.cycles == cycles.size and every counter in 0..counter_count {
    if round.assignment[counter] is some(event) { tally.counts[counter] == happened(cycles, event) }
  }
}

pub spec fn are_sums(sums: [Tally], first: [Tally], second: [Tally]) -> Bool {
  sums.size == first.size
    and sums.size == second.size
    and every at, sum in sums { sum.is_sum_of(first[at], second[at]) }
}
