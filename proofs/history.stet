part of history

// The cycles of a stretch add up to what the work does between its ends.
pub proof fn stretch_adds_up(work: Work, start: Int, end: Int, round: Int, event: Event) {
  require 0 <= start <= end <= work.cycles
  decreases end - start

  claim happened(stretch(work, start, end, round), event)
    == work.share(event, end) - work.share(event, start)

  if start < end { stretch_adds_up(work, start, end - 1, round, event) }
}

// Cycles that are all in one round add to that round's, and to no other's.
pub proof fn joins_one_round(before: [Cycle], added: [Cycle], round: Int, other: Int) {
  require every cycle in added { cycle.round == round }

  claim in_round(before + added, other)
    == if other == round { in_round(before, other) + added } else { in_round(before, other) }
}

// The round stays the same until its turn is used up, and then the next one follows.
pub proof fn within_turn(cycles: Int, more: Int, turn_cycles: Int, round_count: Int) {
  require cycles >= 0, more >= 0, turn_cycles > 0, round_count > 0
  require cycles % turn_cycles + more <= turn_cycles

  spec round = round_after(cycles, turn_cycles, round_count)
  spec later = round_after(cycles + more, turn_cycles, round_count)

  claim if cycles % turn_cycles + more < turn_cycles {
    later == round and (cycles + more) % turn_cycles == cycles % turn_cycles + more
  } else {
    later == (if round + 1 == round_count { 0 } else { round + 1 })
      and (cycles + more) % turn_cycles == 0
  }
}

pub proof fn keeps_taking_turns(
  before: [Cycle],
  added: [Cycle],
  turn_cycles: Int,
  round_count: Int,
) {
  require turn_cycles > 0, round_count > 0, takes_turns(before, turn_cycles, round_count)
  require before.size % turn_cycles + added.size <= turn_cycles
  require every cycle in added {
    cycle.round == round_after(before.size, turn_cycles, round_count)
  }

  claim takes_turns(before + added, turn_cycles, round_count)
}

// A round has had a whole turn in each of the first laps.
proof fn has_turn_each_lap(
  cycles: [Cycle],
  turn_cycles: Int,
  round_count: Int,
  round: Int,
  laps: Int,
) {
  require turn_cycles > 0, 0 <= round < round_count, takes_turns(cycles, turn_cycles, round_count)
  require laps >= 0, laps * round_count * turn_cycles <= cycles.size
  decreases laps

  claim in_round(cycles, round).size >= laps * turn_cycles

  if laps > 0 {
    turns = (laps - 1) * round_count + round
    start = turns * turn_cycles
    end = start + turn_cycles
    has_turn_each_lap(cycles[..start], turn_cycles, round_count, round, laps - 1)

    // This is the round's turn in the last of those laps.
    prove every at in start..end { cycles[at].round == round }
    joins_one_round(cycles[..start], cycles[start..end], round, round)
  }
}

// Events that share a round are watched for a whole turn in each lap of the rounds.
pub proof fn is_not_starved(cycles: [Cycle], rounds: [Round], events: [Event], turn_cycles: Int) {
  require turn_cycles > 0, takes_turns(cycles, turn_cycles, rounds.size)
  require any round in rounds { counts_all(round, events) }

  spec laps = cycles.size / (rounds.size * turn_cycles)

  claim watched(cycles, rounds, events).size >= laps * turn_cycles

  if rounds.find_where(round => counts_all(round, events)) is some(at) {
    has_turn_each_lap(cycles, turn_cycles, rounds.size, at, laps)
  }
}

// What wasn't watched can add nothing but what the processor could do in the missed cycles.
pub proof fn misses_at_most(cycles: [Cycle], rounds: [Round], events: [Event], event: Event) {
  spec seen = watched(cycles, rounds, events)

  claim 0
    <= happened(cycles, event) - happened(seen, event)
    <= event.max_per_cycle * (cycles.size - seen.size)

  decreases cycles.size

  if cycles.last() is some(last) {
    misses_at_most(cycles[..cycles.size - 1], rounds, events, event)
    if 0 <= last.at < last.work.cycles { keeps_to_rate(last.work, event, last.at, last.at + 1) }
  }
}
