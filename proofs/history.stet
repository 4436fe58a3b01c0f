part of history

// The cycles of a stretch add up to what the work does between its ends.
pub proof fn stretch_adds_up(
  work: Work,
  start: Int,
  end: Int,
  round: Int,
  nest: [Region],
  event: Event,
) {
  require 0 <= start <= end <= work.cycles
  decreases end - start

  claim happened(stretch(work, start, end, round, nest), event)
    == work.share(event, end) - work.share(event, start)

  if start < end { stretch_adds_up(work, start, end - 1, round, nest, event) }
}

// Cycles that are all in one round add to that round's, and to no other's.
pub proof fn joins_one_round(before: [Cycle], added: [Cycle], round: Int, other: Int) {
  require every cycle in added { cycle.round == round }

  claim in_round(before + added, other)
    == if other == round { in_round(before, other) + added } else { in_round(before, other) }
}

// The turn stays the same until it's used up, and then the next one follows.
pub proof fn within_turn(cycles: Int, more: Int, turn_cycles: Int) {
  require cycles >= 0, more >= 0, turn_cycles > 0
  require cycles % turn_cycles + more <= turn_cycles

  spec turn = cycles / turn_cycles
  spec later = (cycles + more) / turn_cycles

  claim if cycles % turn_cycles + more < turn_cycles {
    later == turn and (cycles + more) % turn_cycles == cycles % turn_cycles + more
  } else {
    later == turn + 1 and (cycles + more) % turn_cycles == 0
  }
}

pub proof fn keeps_taking_turns(
  before: [Cycle],
  added: [Cycle],
  turn_cycles: Int,
  initial: Rotation,
) {
  require turn_cycles > 0, takes_turns(before, turn_cycles, initial)
  require before.size % turn_cycles + added.size <= turn_cycles
  require every cycle in added {
    cycle.round == round_after(before.size, turn_cycles, initial)
  }

  claim takes_turns(before + added, turn_cycles, initial)
}

// A round has had exactly one turn in each of the first laps.
proof fn has_turn_each_lap(
  cycles: [Cycle],
  turn_cycles: Int,
  initial: Rotation,
  round: Int,
  laps: Int,
) {
  require turn_cycles > 0, initial.starts_lap(), takes_turns(cycles, turn_cycles, initial)
  require 0 <= round < initial.round_count()
  require laps >= 0, laps * initial.round_count() * turn_cycles <= cycles.size
  decreases laps

  spec lap_end = laps * initial.round_count() * turn_cycles

  claim in_round(cycles[..lap_end], round).size == laps * turn_cycles

  if laps > 0 {
    has_turn_each_lap(cycles, turn_cycles, initial, round, laps - 1)
    has_one_turn(initial, round, laps - 1)
    lap_start = (laps - 1) * initial.round_count() * turn_cycles
    start = initial.turn_of(round, laps - 1) * turn_cycles
    end = start + turn_cycles

    // In the last of those laps, the round is on for just that turn.
    prove every at in lap_start..lap_end { (cycles[at].round == round) == (start <= at < end) }
    adds_one_turn(cycles, round, lap_start, start, end, lap_end)
  }
}

proof fn adds_one_turn(
  cycles: [Cycle],
  round: Int,
  lap_start: Int,
  start: Int,
  end: Int,
  lap_end: Int,
) {
  require 0 <= lap_start <= start <= end <= lap_end <= cycles.size
  require every at in lap_start..lap_end { (cycles[at].round == round) == (start <= at < end) }

  claim in_round(cycles[..lap_end], round).size
    == in_round(cycles[..lap_start], round).size + end - start

  prove in_round(cycles[lap_start..start], round).size == 0
  prove in_round(cycles[start..end], round).size == end - start
  prove in_round(cycles[end..lap_end], round).size == 0
}

// The longest wait is from the first turn of one lap to the last turn of the next.
proof fn is_on_soon(cycles: [Cycle], turn_cycles: Int, initial: Rotation, round: Int, start: Int) {
  spec last = start + 2 * (initial.round_count() - 1) * turn_cycles

  require turn_cycles > 0, initial.starts_lap(), takes_turns(cycles, turn_cycles, initial)
  require 0 <= round < initial.round_count(), start >= 0, last < cycles.size

  claim is_on_between(cycles, round, start, last)

  turn = start / turn_cycles
  lap = turn / initial.round_count()
  has_one_turn(initial, round, lap)
  has_one_turn(initial, round, lap + 1)
  next_turn = if initial.turn_of(round, lap) >= turn {
    initial.turn_of(round, lap)
  } else {
    initial.turn_of(round, lap + 1)
  }

  prove turn <= next_turn <= turn + 2 * (initial.round_count() - 1)
  at = max(start, next_turn * turn_cycles)
  prove at <= last and at / turn_cycles == next_turn

  // This is the cycle that the claim says exists.
  prove cycles[at].round == round
}

pub proof fn turns_are_fair(cycles: [Cycle], turn_cycles: Int, initial: Rotation) {
  require turn_cycles > 0, initial.starts_lap(), takes_turns(cycles, turn_cycles, initial)

  spec count = initial.round_count()
  spec most = 2 * (count - 1) * turn_cycles

  claim has_even_laps(cycles, turn_cycles, count)
  claim waits_at_most(cycles, count, most)

  prove every round in 0..count {
    every laps: Int {
      if laps >= 0 and 0 <= laps * count * turn_cycles <= cycles.size {
        in_round(cycles[..laps * count * turn_cycles], round).size == laps * turn_cycles
      }
    }
  } by {
    has_turn_each_lap(cycles, turn_cycles, initial, round, laps)
  }

  prove every round in 0..count {
    every start in 0..cycles.size - most { is_on_between(cycles, round, start, start + most) }
  } by {
    is_on_soon(cycles, turn_cycles, initial, round, start)
  }
}

// Events that share a round are watched for a whole turn in each lap of the rounds.
pub proof fn is_not_starved(
  cycles: [Cycle],
  rounds: [Round],
  events: [Event],
  turn_cycles: Int,
  initial: Rotation,
) {
  require turn_cycles > 0, initial.starts_lap(), takes_turns(cycles, turn_cycles, initial)
  require initial.round_count() == rounds.size,
    any round in rounds { counts_all(round.assignment, events) }

  spec laps = cycles.size / (rounds.size * turn_cycles)

  claim watched(cycles, rounds, events).size >= laps * turn_cycles

  if rounds.find_where(round => counts_all(round.assignment, events)) is some(at) {
    has_turn_each_lap(cycles, turn_cycles, initial, at, laps)
    prove in_round(cycles, at).size >= laps * turn_cycles
  }
}

// What wasn't watched can add nothing but what the processor could do in the missed cycles.
proof fn misses_at_most(cycles: [Cycle], rounds: [Round], events: [Event], event: Event) {
  spec seen = watched(cycles, rounds, events)

  claim 0
    <= happened(cycles, event) - happened(seen, event)
    <= event.max_per_cycle * (cycles.size - seen.size)

  decreases cycles.size

  if cycles.last() is some(last) {
    misses_at_most(cycles[..cycles.size - 1], rounds, events, event)
    if 0 <= last.at < last.work.cycles { keeps_to_rate(last.work, event, last.at, last.at + 1) }
  }
}

pub proof fn all_miss_at_most(cycles: [Cycle], rounds: [Round], events: [Event]) {
  spec seen = watched(cycles, rounds, events)

  claim every event in events {
    0
      <= happened(cycles, event) - happened(seen, event)
      <= event.max_per_cycle * (cycles.size - seen.size)
  } by {
    misses_at_most(cycles, rounds, events, event)
  }
}

// A part and the rest of the run have all of a round's cycles between them.
pub proof fn part_splits_round(cycles: [Cycle], part: Part, round: Int) {
  decreases cycles.size

  spec inside = in_round(in_part(cycles, part), round)
  spec rest = in_round(not_in_part(cycles, part), round)

  claim in_round(cycles, round).size == inside.size + rest.size
  claim every event: Event {
    happened(in_round(cycles, round), event) == happened(inside, event) + happened(rest, event)
  }

  if cycles.size > 0 { part_splits_round(cycles[..cycles.size - 1], part, round) }
}

// Work that ran in just these regions is either wholly in a part or not in it at all.
pub proof fn work_joins_part(
  before: [Cycle],
  after: [Cycle],
  work: Work,
  nest: [Region],
  part: Part,
) {
  require before.is_prefix_of(after),
    gains(before, after, work, true),
    stays_in(after, before.size, nest)

  claim gains(in_part(before, part), in_part(after, part), work, part.covers(nest))

  added = after[before.size..]
  prove after == before + added
  prove every cycle in added { part.covers(cycle.nest) == part.covers(nest) }
  prove in_part(added, part) == if part.covers(nest) { added } else { [] }
}

// The cycles outside every region, and the own cycles of the first few regions.
pub spec fn owned_before(cycles: [Cycle], few: Int) -> [Cycle] {
  cycles.filter(cycle => cycle.nest.is_empty() or cycle.nest[cycle.nest.size - 1].index < few)
}

// Taking in one more region adds just its own cycles.
pub proof fn owns_one_more(
  cycles: [Cycle],
  regions: [Region],
  at: Int,
  rounds: [Round],
  events: [Event],
) {
  require 0 <= at < regions.size, are_in_order(regions)
  require every cycle in cycles { are_among(cycle.nest, regions) }
  decreases cycles.size

  spec before = owned_before(cycles, at)
  spec after = owned_before(cycles, at + 1)
  spec own = in_part(cycles, :own(regions[at]))

  claim after.size == before.size + own.size
  claim watched(after, rounds, events).size
    == watched(before, rounds, events).size + watched(own, rounds, events).size
  claim every event: Event {
    happened(watched(after, rounds, events), event)
      == happened(watched(before, rounds, events), event)
        + happened(watched(own, rounds, events), event)
  }

  if cycles.size > 0 {
    owns_one_more(cycles[..cycles.size - 1], regions, at, rounds, events)
  }
}
