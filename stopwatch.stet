// Tallies the part of a task's run for which it was running, with no work while the task runs.
//
// A stopped one holds the tallies of its part, and a running one those of the rest of the run.
// Neither changes as the task runs, and each is the whole run less the other. So a task switch
// never touches a stopwatch, however many are running.

import ./ledger { Ledger }
import ./meter { Tally }

// It has no tallies until it's first pressed, since they would all be 0.
pub type Stopwatch { pub readonly is_running: Bool, tallies: List<Tally> = [] }

// One that has been running, or stopped, since the task's first cycle.
pub fn Stopwatch.new(is_running: Bool) -> Stopwatch { Stopwatch { is_running } }

// Starts it if it's stopped, and stops it if it's running.
pub fn Stopwatch.press(edit self, whole: Ledger) {
  if @tallies.is_empty() {
    @tallies = whole.tallies
  } else {
    for at, tally in whole.tallies { @tallies[at] = tally.minus(@tallies[at]) }
  }

  @is_running = not @is_running
}

// Each round's tally for its part of the run so far.
pub fn Stopwatch.into_tallies(take self, whole: Ledger) -> List<Tally> {
  if @is_running { @press(whole) }
  if @tallies.is_empty() { List.filled(whole.tallies.size, Tally {}) } else { @tallies }
}
