// Tallies the part of a task's run for which it was running, with no work while the task runs.
//
// A stopped one holds the tallies of its part, and a running one those of the rest of the run.
// Neither changes as the task runs, and each is the whole run less the other. So a task switch
// never touches a stopwatch, however many are running.

part proofs/stopwatch

import ./history { Cycle, in_part, in_round, not_in_part }
import ./ledger { Ledger, are_sums, are_true_tallies, is_true_tally }
import ./meter { Round, Tally }
import ./regions { Part }

// It has no tallies until it's first pressed, since they would all be 0.
pub type Stopwatch { pub readonly is_running: Bool, tallies: List<Tally> = [] }

// One that has been running, or stopped, since the task's first cycle.
pub fn Stopwatch.new(is_running: Bool) -> Stopwatch { Stopwatch { is_running } }

// Starts it if it's stopped, and stops it if it's running.
pub fn Stopwatch.press(edit self, whole: Ledger) {
  claim @is_running != old @is_running
  claim every rounds: List<Round> {
    every part: Part {
      if whole.has_true_tallies(rounds) and (old self).times(part, whole.past, rounds) {
        @times(part, whole.past, rounds)
      }
    }
  } by {
    press_keeps_timing(old self, self, part, whole, rounds)
  }

  if @tallies.is_empty() {
    @tallies = whole.tallies
  } else {
    for at, tally in whole.tallies { @tallies[at] = tally.minus(@tallies[at]) }
  }

  @is_running = not @is_running
}

// Each round's tally for its part of the run so far.
pub fn Stopwatch.into_tallies(take self, whole: Ledger) -> List<Tally> {
  claim every rounds: List<Round> {
    every part: Part {
      if whole.has_true_tallies(rounds) and (old self).times(part, whole.past, rounds) {
        are_true_tallies(result, rounds, in_part(whole.past, part))
      }
    }
  }

  if @is_running { @press(whole) }
  if @tallies.is_empty() { List.filled(whole.tallies.size, Tally {}) } else { @tallies }
}

// It's the stopwatch for this part of the past, and its tallies have just what happened.
pub spec fn Stopwatch.times(self, part: Part, past: [Cycle], rounds: [Round]) -> Bool {
  if @tallies.is_empty() {
    @held(part, past).is_empty()
  } else {
    are_true_tallies(@tallies, rounds, @held(part, past))
  }
}

spec fn Stopwatch.held(self, part: Part, past: [Cycle]) -> [Cycle] {
  if @is_running { not_in_part(past, part) } else { in_part(past, part) }
}
