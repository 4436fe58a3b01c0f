// One task's counts, and its place in the rotation.
//
// Each task rotates by its own cycles. With one rotation for all, a scheduler that kept step with
// it could show a task the same few rounds forever.

import ./events { Event }
import ./meter { Meter, Round, Tally }
import ./rounds { has_all }
import ./work { Work }

// How many of a task's cycles a round stays on the counters for.
pub type TurnCycles = Int where it >= 1

// There's a tally for each round. Nothing is added up by event or by group until it's asked for,
// so a task switch touches only one tally.
pub type Account { tallies: List<Tally>, round: Size = 0, turn_used: Int = 0 }

pub fn Account.new(round_count: Size) -> Account {
  Account { tallies: List.filled(round_count, Tally {}) }
}

// Runs all of the work, and moves on to the next round each time that a turn is used up.
pub fn Account.run(
  edit self,
  edit meter: Meter,
  rounds: [Round],
  turn_cycles: TurnCycles,
  work: Work,
) {
  var done = 0
  while done < work.cycles {
    end = meter.measure(rounds[@round], work, done, turn_cycles - @turn_used, edit @tallies[@round])
    @turn_used += end - done
    done = end
    if @turn_used == turn_cycles {
      @turn_used = 0
      @round = if @round + 1 == rounds.size { 0 } else { @round + 1 }
    }
  }
}

// All the cycles that the task has run.
pub fn Account.cycles(self) -> Int { @tallies.sum(tally => tally.cycles) }

// The cycles in which all of the events were on the counters.
pub fn Account.observed_cycles(self, rounds: [Round], events: [Event]) -> Int {
  var cycles = 0
  for index, round in rounds {
    if has_all(round.assignment, events) { cycles += @tallies[index].cycles }
  }

  cycles
}

// How often one of the events happened in those cycles.
pub fn Account.observed_count(self, rounds: [Round], events: [Event], event: Event) -> Int {
  require events.has(event)

  var count = 0
  for index, round in rounds {
    if has_all(round.assignment, events) and round.assignment.find(event) is some(counter) {
      count += @tallies[index].counts[counter]
    }
  }

  count
}
