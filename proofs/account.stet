part of account

spec fn count_at(tallies: [Tally], rounds: [Round], event: Event, at: Int) -> Int {
  if not (0 <= at < rounds.size and at < tallies.size) { return 0 }
  assignment = rounds[at].assignment
  counts = tallies[at].counts
  if assignment[0] == event {
    counts[0]
  } else if assignment[1] == event {
    counts[1]
  } else if assignment[2] == event {
    counts[2]
  } else if assignment[3] == event {
    counts[3]
  } else {
    0
  }
}

spec fn counted_in(tallies: [Tally], rounds: [Round], event: Event) -> Int {
  range_list(0, rounds.size).sum(at => count_at(tallies, rounds, event, at))
}

proof fn one_tally_changed(
  before: [Tally],
  after: [Tally],
  rounds: [Round],
  event: Event,
  at: Int,
) {
  require before.size == rounds.size, after.size == rounds.size, 0 <= at < rounds.size
  require every other in 0..rounds.size { other == at or after[other] == before[other] }

  claim counted_in(after, rounds, event) - counted_in(before, rounds, event)
    == count_at(after, rounds, event, at) - count_at(before, rounds, event, at)
}

proof fn tallies_stay_true(
  before: [Tally],
  after: [Tally],
  rounds: [Round],
  past: [Cycle],
  added: [Cycle],
  at: Int,
) {
  require are_true_tallies(before, rounds, past), after.size == rounds.size, 0 <= at < rounds.size
  require every cycle in added { cycle.round == at }
  require every other in 0..rounds.size { other == at or after[other] == before[other] }
  require after[at].cycles == before[at].cycles + added.size
  require every counter in 0..counter_count {
    if rounds[at].assignment[counter] is some(event) {
      after[at].counts[counter] == before[at].counts[counter] + happened(added, event)
    }
  }

  claim are_true_tallies(after, rounds, past + added)

  prove every other in 0..rounds.size {
    is_true_tally(after[other], rounds[other], in_round(past + added, other))
  } by {
    history.joins_one_round(past, added, at, other)
    cases other == at
  }
}
