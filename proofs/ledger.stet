part of ledger

pub proof fn tallies_stay_true(
  before: [Tally],
  after: [Tally],
  rounds: [Round],
  past: [Cycle],
  added: [Cycle],
  at: Int,
) {
  require are_true_tallies(before, rounds, past), after.size == rounds.size, 0 <= at < rounds.size
  require every cycle in added { cycle.round == at }
  require every other in 0..rounds.size { other == at or after[other] == before[other] }
  require after[at].cycles == before[at].cycles + added.size
  require every counter in 0..counter_count {
    if rounds[at].assignment[counter] is some(event) {
      after[at].counts[counter] == before[at].counts[counter] + happened(added, event)
    }
  }

  claim are_true_tallies(after, rounds, past + added)

  prove every other in 0..rounds.size {
    is_true_tally(after[other], rounds[other], in_round(past + added, other))
  } by {
    history.joins_one_round(past, added, at, other)
  }
}

// Taking in one more round adds its cycles, if it counts all of the events.
proof fn watches_one_more(past: [Cycle], rounds: [Round], events: [Event], at: Int) {
  require 0 <= at < rounds.size
  decreases past.size

  spec before = watched(past, rounds[..at], events)
  spec after = watched(past, rounds[..at + 1], events)
  spec is_on = counts_all(rounds[at].assignment, events)

  claim after.size == before.size + if is_on { in_round(past, at).size } else { 0 }
  claim every event: Event {
    happened(after, event)
      == happened(before, event) + if is_on { happened(in_round(past, at), event) } else { 0 }
  }

  if past.size > 0 { watches_one_more(past[..past.size - 1], rounds, events, at) }
}

// The first few tallies have between them all the cycles of their rounds.
proof fn tallies_cover_past(tallies: [Tally], rounds: [Round], past: [Cycle], few: Int) {
  require are_true_tallies(tallies, rounds, past), 0 <= few <= rounds.size
  decreases few

  claim tallies[..few].sum(tally => tally.cycles) == past.count(cycle => cycle.round < few)

  if few > 0 { tallies_cover_past(tallies, rounds, past, few - 1) }
}

pub proof fn pooling_keeps_true(pool: Ledger, first: Ledger, second: Ledger, rounds: [Round]) {
  require first.has_true_tallies(rounds), second.has_true_tallies(rounds)
  require pool.past == first.past + second.past,
    are_sums(pool.tallies, first.tallies, second.tallies)

  claim pool.has_true_tallies(rounds)
}
