part of stopwatch

proof fn press_keeps_timing(
  before: Stopwatch,
  after: Stopwatch,
  part: Part,
  whole: Ledger,
  rounds: [Round],
) {
  require whole.has_true_tallies(rounds), before.times(part, whole.past, rounds)
  require after.is_running != before.is_running
  require if before.tallies.is_empty() {
    after.tallies == whole.tallies
  } else {
    are_sums(whole.tallies, before.tallies, after.tallies)
  }

  claim after.times(part, whole.past, rounds)

  prove every at in 0..rounds.size {
    is_true_tally(after.tallies[at], rounds[at], in_round(after.held(part, whole.past), at))
  } by {
    history.part_splits_round(whole.past, part, at)
  }
}

// The cycles that a task goes on to run are never among those that a stopwatch holds.
pub proof fn run_keeps_timing(
  stopwatch: Stopwatch,
  part: Part,
  past: [Cycle],
  added: [Cycle],
  rounds: [Round],
) {
  require stopwatch.times(part, past, rounds)
  require every cycle in added { part.covers(cycle.nest) == stopwatch.is_running }

  claim stopwatch.times(part, past + added, rounds)
}
