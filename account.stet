// One task's counts, its regions and its place in the rotation.
//
// Each task rotates by its own cycles. With one rotation for all, a scheduler that kept step with
// it could show a task the same few rounds forever.

import ./events { Event }
import ./history { goes_on_with, happened, in_part, round_after, stays_in, stretch, takes_turns }
import ./ledger { Ledger, tallies_stay_true }
import ./marks { Marks }
import ./meter { Meter, Round }
import ./regions { NotInnermost, Part, Region, are_among }
import ./rotation { Rotation }
import ./work { Work }

// How many of a task's cycles a round stays on the counters for.
pub type TurnCycles = Int where it >= 1

pub type Account {
  pub readonly whole: Ledger,
  round: Size,
  turn_used: Int = 0,
  rotation: Rotation,
  pub readonly marks: Marks = Marks(),
  pub readonly initial: ProofOnly<Rotation>,  // The rotation before it drew any turn.
}
  claim @marks.is_in_step()

pub fn Account.new(rounds: [Round], take rotation: Rotation) -> Account {
  proved require rotation.round_count() == rounds.size and rotation.starts_lap()

  claim result.whole.past.is_empty() and result.has_true_parts(rounds)
  claim every turn_cycles: TurnCycles { result.is_on_schedule(turn_cycles) }
  claim result.marks.nest.is_empty() and result.marks.entered.is_empty()
  claim identical(result.initial, old rotation)

  spec initial = rotation
  round = rotation.draw()
  Account { whole: Ledger(rounds), round, rotation, initial: proof_only(initial) }
}

// Runs all of the work, and draws the next round each time that a turn is used up.
pub fn Account.run(
  edit self,
  edit meter: Meter,
  rounds: [Round],
  turn_cycles: TurnCycles,
  work: Work,
) {
  require @whole.is_for(rounds)
  proved require rounds.size > 0
  proved require @has_true_parts(rounds) and @is_on_schedule(turn_cycles)

  claim @has_true_parts(rounds) and @is_on_schedule(turn_cycles)
  claim goes_on_with(old @whole.past, @whole.past, work, work.cycles)
  claim stays_in(@whole.past, (old @whole.past).size, @marks.nest)
  claim every event: Event {
    happened(@whole.past, event) == happened(old @whole.past, event) + work.count(event)
  }

  var done = 0
  while done < work.cycles {
    invariant 0 <= done <= work.cycles and @whole.is_for(rounds)
    invariant @whole.has_true_tallies(rounds) and @is_on_schedule(turn_cycles)

    // The task's past has grown by the part of the work that's done.
    invariant goes_on_with(old @whole.past, @whole.past, work, done)
    invariant stays_in(@whole.past, (old @whole.past).size, @marks.nest)
    invariant every event: Event {
      happened(@whole.past, event) == happened(old @whole.past, event) + work.share(event, done)
    }

    spec before = @whole.tallies
    end = meter.measure(
      rounds[@round],
      work,
      done,
      turn_cycles - @turn_used,
      edit @whole.tallies[@round],
    )

    // The cycles that were just measured join the past, and all fall within this round's turn.
    spec added = stretch(work, done, end, @round, @marks.nest)
    prove every event: Event {
      happened(added, event) == work.share(event, end) - work.share(event, done)
    } by {
      history.stretch_adds_up(work, done, end, @round, @marks.nest, event)
    }

    proof tallies_stay_true(before, @whole.tallies, rounds, @whole.past, added, @round)
    proof history.keeps_taking_turns(@whole.past, added, turn_cycles, @initial)
    proof history.within_turn(@whole.past.size, end - done, turn_cycles)
    @whole.past = proof_only(@whole.past + added)
    @turn_used += end - done
    done = end
    if @turn_used == turn_cycles {
      @turn_used = 0
      @round = @rotation.draw()
    }
  }

  proof marks.run_keeps_timing(@marks, old @whole.past, @whole.past, rounds)
}

pub fn Account.enter(edit self, region: Region) {
  claim identical(self, Account { ..old self, marks: @marks })
  claim every rounds: List<Round> {
    if (old self).has_true_parts(rounds) { @has_true_parts(rounds) }
  }

  @marks.enter(region, @whole)
}

pub fn Account.leave(edit self, region: Region) fails NotInnermost {
  claim identical(self, Account { ..old self, marks: @marks })
  claim every rounds: List<Round> {
    if (old self).has_true_parts(rounds) { @has_true_parts(rounds) }
  }

  @marks.leave(region, @whole)
}

// What has been counted in one part of the run so far.
pub fn Account.ledger(self, part: Part) -> Ledger {
  claim result.past == in_part(@whole.past, part)
  claim every rounds: List<Round> {
    if @has_true_parts(rounds) { result.has_true_tallies(rounds) }
  }

  Ledger {
    tallies: @marks.stopwatch(part).into_tallies(@whole),
    past: proof_only(in_part(@whole.past, part)),
  }
}

// The tallies have just what happened, in the whole run and in each part of it.
pub spec fn Account.has_true_parts(self, rounds: [Round]) -> Bool {
  @whole.has_true_tallies(rounds) and @marks.times_every_part(@whole.past, rounds)
}

// The rounds have taken their turns so far, and the task will resume where it left off.
pub spec fn Account.is_on_schedule(self, turn_cycles: TurnCycles) -> Bool {
  @initial.starts_lap()
    and @initial.round_count() == @whole.tallies.size
    and takes_turns(@whole.past, turn_cycles, @initial)
    and @round == round_after(@whole.past.size, turn_cycles, @initial)
    and @turn_used == @whole.past.size % turn_cycles
    and identical(@rotation, @initial.after(@whole.past.size / turn_cycles + 1))
}

// The task isn't in any other region, and has never run in one.
pub spec fn Account.keeps_to(self, known: [Region]) -> Bool {
  are_among(@marks.nest, known) and every cycle in @whole.past { are_among(cycle.nest, known) }
}

// They're the same apart from their marks.
pub spec fn Account.has_same_run(self, other: Account) -> Bool {
  identical(self, Account { ..other, marks: @marks })
}
