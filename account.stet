// One task's counts, and its place in the rotation.
//
// Each task rotates by its own cycles. With one rotation for all, a scheduler that kept step with
// it could show a task the same few rounds forever.

part proofs/account

import ./events { Event, counter_count }
import ./history {
  Cycle, goes_on_with, happened, in_round, round_after, stretch, takes_turns, watched,
}
import ./meter { Meter, Round, Tally }
import ./rotation { Rotation }
import ./rounds { has_all }
import ./work { Work }

// How many of a task's cycles a round stays on the counters for.
pub type TurnCycles = Int where it >= 1

// There's a tally for each round. Nothing is added up by event or by group until it's asked for,
// so a task switch touches only one tally.
pub type Account {
  pub readonly stamp: Int,
  tallies: List<Tally>,
  round: Size,
  turn_used: Int = 0,
  rotation: Rotation,
  pub readonly initial: ProofOnly<Rotation>,  // The rotation before it drew any turn.
  pub readonly past: ProofOnly<List<Cycle>> = proof_only([]),
}

pub fn Account.new(rounds: [Round], stamp: Int, take rotation: Rotation) -> Account {
  proved require rotation.round_count() == rounds.size and rotation.starts_lap()

  claim result.stamp == stamp and result.past.is_empty() and result.has_true_tallies(rounds)
  claim every turn_cycles: TurnCycles { result.is_on_schedule(turn_cycles) }
  claim identical(result.initial, old rotation)

  spec initial = rotation
  round = rotation.draw()
  Account {
    stamp,
    tallies: List.filled(rounds.size, Tally {}),
    round,
    rotation,
    initial: proof_only(initial),
  }
}

// Runs all of the work, and draws the next round each time that a turn is used up.
pub fn Account.run(
  edit self,
  edit meter: Meter,
  rounds: [Round],
  turn_cycles: TurnCycles,
  work: Work,
) {
  require @is_for(rounds)
  proved require rounds.size > 0
  proved require @has_true_tallies(rounds) and @is_on_schedule(turn_cycles)

  claim @has_true_tallies(rounds) and @is_on_schedule(turn_cycles)
  claim goes_on_with(old @past, @past, work, work.cycles)
  claim every event: Event {
    happened(@past, event) == happened(old @past, event) + work.count(event)
  }

  var done = 0
  while done < work.cycles {
    invariant 0 <= done <= work.cycles and @is_for(rounds)
    invariant @has_true_tallies(rounds) and @is_on_schedule(turn_cycles)

    // The task's past has grown by the part of the work that's done.
    invariant goes_on_with(old @past, @past, work, done)
    invariant every event: Event {
      happened(@past, event) == happened(old @past, event) + work.share(event, done)
    }

    spec before = @tallies
    end = meter.measure(rounds[@round], work, done, turn_cycles - @turn_used, edit @tallies[@round])

    // The cycles that were just measured join the past, and all fall within this round's turn.
    spec added = stretch(work, done, end, @round)
    prove every event: Event {
      happened(added, event) == work.share(event, end) - work.share(event, done)
    } by {
      history.stretch_adds_up(work, done, end, @round, event)
    }

    proof tallies_stay_true(before, @tallies, rounds, @past, added, @round)
    proof history.keeps_taking_turns(@past, added, turn_cycles, @initial)
    proof history.within_turn(@past.size, end - done, turn_cycles)
    @past = proof_only(@past + added)
    @turn_used += end - done
    done = end
    if @turn_used == turn_cycles {
      @turn_used = 0
      @round = @rotation.draw()
    }
  }
}

// All the cycles that the task has run.
pub fn Account.cycles(self) -> Int {
  claim every rounds: List<Round> {
    if @has_true_tallies(rounds) { result == @past.size }
  }

  prove every rounds: List<Round> {
    if @has_true_tallies(rounds) { @tallies.sum(tally => tally.cycles) == @past.size }
  } by {
    tallies_cover_past(@tallies, rounds, @past, rounds.size)
  }

  @tallies.sum(tally => tally.cycles)
}

// The cycles in which all of the events were on the counters.
pub fn Account.observed_cycles(self, rounds: [Round], events: [Event]) -> Int {
  require @is_for(rounds)
  proved require @has_true_tallies(rounds)

  claim result == watched(@past, rounds, events).size

  var cycles = 0
  for index, round in rounds {
    invariant cycles == watched(@past, rounds[..index], events).size

    proof watches_one_more(@past, rounds, events, index)
    if has_all(round.assignment, events) { cycles += @tallies[index].cycles }
  }

  cycles
}

// How often one of the events happened in those cycles.
pub fn Account.observed_count(self, rounds: [Round], events: [Event], event: Event) -> Int {
  require @is_for(rounds), events.has(event)
  proved require @has_true_tallies(rounds)

  claim result == happened(watched(@past, rounds, events), event)

  var count = 0
  for index, round in rounds {
    invariant count == happened(watched(@past, rounds[..index], events), event)

    if has_all(round.assignment, events) and round.assignment.find(event) is some(counter) {
      count += @tallies[index].counts[counter]
    }
  }

  count
}

pub fn Account.is_for(self, rounds: [Round]) -> Bool { @tallies.size == rounds.size }

// Each round's tally has just what happened in the cycles that the round was on for.
pub spec fn Account.has_true_tallies(self, rounds: [Round]) -> Bool {
  are_true_tallies(@tallies, rounds, @past)
}

pub spec fn are_true_tallies(tallies: [Tally], rounds: [Round], past: [Cycle]) -> Bool {
  tallies.size == rounds.size
    and (every cycle in past { 0 <= cycle.round < rounds.size })
    and every at in 0..rounds.size { is_true_tally(tallies[at], rounds[at], in_round(past, at)) }
}

pub spec fn is_true_tally(tally: Tally, round: Round, cycles: [Cycle]) -> Bool {
  tally.cycles == cycles.size and every counter in 0..counter_count {
    if round.assignment[counter] is some(event) { tally.counts[counter] == happened(cycles, event) }
  }
}

// The rounds have taken their turns so far, and the task will resume where it left off.
pub spec fn Account.is_on_schedule(self, turn_cycles: TurnCycles) -> Bool {
  @initial.starts_lap()
    and @initial.round_count() == @tallies.size
    and takes_turns(@past, turn_cycles, @initial)
    and @round == round_after(@past.size, turn_cycles, @initial)
    and @turn_used == @past.size % turn_cycles
    and identical(@rotation, @initial.after(@past.size / turn_cycles + 1))
}
