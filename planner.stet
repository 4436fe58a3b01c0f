// Packs the groups into rounds, which take turns on the counters. A round here is just its
// Assignment. `Juggler.new` makes each into a meter.Round, which adds how soon it has to be read.
//
// Finding the fewest rounds is a kind of bin packing, so this is greedy. A poor packing only makes
// each group's share of the time smaller.

part proofs/planner

import ./assignments { Assignment, counts, counts_all, has_counters, is_legal, is_within }
import ./events { Event, counter_count }
import ./groups {
  Group, NeverFits, admit, all_fit_at_once, counts_groups, counts_pinned, is_fair_refusal,
}
import ./matching
import ./stand_ins

pub fn plan(groups: [Group]) -> List<Assignment> fails NeverFits {
  claim if succeeds {
    result.size > 0
      and (every round in result { is_legal(round) and counts_pinned(round, groups) })
      and every group in groups { has_round(result, group) }
  }

  claim if succeeds {
    result.size <= max(1, groups.size) and if all_fit_at_once(groups) { result.size == 1 }
  }

  claim if fails NeverFits(refused) { is_fair_refusal(refused, groups) }

  pinned = admit(groups)
  hardest_first = groups.sorted_by(group => (-group.events.size, freedom(group)))
  var rounds = List<Assignment>(), turns = List.filled(groups.size, 0)
  for index, group in hardest_first {
    invariant every at in 0..index { turns[at] > 0 }
    invariant every at in 0..turns.size {
      0 <= turns[at] <= index and if turns[at] > 0 { has_round(rounds, hardest_first[at]) }
    }

    invariant if all_fit_at_once(groups) and rounds.size > 0 {
      rounds.size == 1 and every at in 0..turns.size { turns[at] > 0 }
    }

    if turns[index] > 0 { continue }
    opened = matching.extended(pinned, group.events) else panic("every group was admitted")
    round = filled(opened, hardest_first, turns)

    // If one way counts every group, the round only ever has events of that way, so all can join
    // it.
    prove every way: Assignment {
      if counts_groups(way, groups) {
        every other in hardest_first { counts_all(round, other.events) }
      }
    } by {
      if counts_groups(way, groups) {
        prove counts_groups(way, hardest_first)
        prove is_within(pinned, way)
      }
    }

    count_turn(edit turns, hardest_first, round)
    rounds.push(round)
  }

  if rounds.is_empty() { [pinned] } else { rounds }
}

// How many counters the group's events can choose from, added up.
fn freedom(group: Group) -> Int { group.events.sum(event => event.counter_mask.count_ones()) }

// Adds groups to the round until no more fit. Each takes at least one idle counter.
fn filled(round: Assignment, groups: [Group], turns: [Int]) -> Assignment {
  proved require is_legal(round) and are_turns_of(turns, groups)

  claim builds_on(result, round)
  claim every way: Assignment {
    if counts_groups(way, groups) and is_within(round, way) {
      every group in groups { counts_all(result, group.events) }
    }
  }

  var grown = round
  for added in 0..counter_count {
    invariant builds_on(grown, round) and idle_count(grown) <= counter_count - added
    invariant every way: Assignment {
      if counts_groups(way, groups) and is_within(round, way) { is_within(grown, way) }
    }

    grown = with_neediest(grown, groups, turns) else break
  }

  prove every way: Assignment {
    if idle_count(grown) == 0 and is_within(grown, way) { is_within(way, grown) }
  } by {
    takes_more_counters(grown, way)
  }

  grown
}

// Adds the first of the groups that have had the fewest turns and still fit. So spare counters go
// to groups that have no round yet, and after that to a second turn for some other group.
fn with_neediest(round: Assignment, groups: [Group], turns: [Int]) -> Assignment? {
  proved require is_legal(round) and are_turns_of(turns, groups)

  claim if result is some(grown) {
    builds_on(grown, round) and idle_count(grown) < idle_count(round)
  }

  claim every way: Assignment {
    if counts_groups(way, groups) and is_within(round, way) {
      if result is some(grown) {
        is_within(grown, way)
      } else {
        every group in groups { counts_all(round, group.events) }
      }
    }
  }

  prove every way: Assignment {
    if is_within(round, way) and not is_within(way, round) { idle_count(way) < idle_count(round) }
  } by {
    takes_more_counters(round, way)
  }

  if not stand_ins.has(round, none) { return none }
  var best: Assignment? = none, fewest = Int.max_value()
  for index, group in groups {
    invariant if best is none { fewest == Int.max_value() }
    invariant every way: Assignment {
      if counts_groups(way, groups) and is_within(round, way) {
        if best is some(grown) {
          is_within(grown, way)
        } else {
          every earlier in groups[..index] { counts_all(round, earlier.events) }
        }
      }
    }

    if turns[index] >= fewest or has_counters(round, group.events) { continue }
    best = matching.extended(round, group.events) else continue
    fewest = turns[index]
  }

  best
}

// Counts a turn for each group that the round counts.
fn count_turn(edit turns: [Int], groups: [Group], round: Assignment) {
  require turns.size == groups.size

  claim every at, group in groups {
    turns[at] == (old turns)[at] + Int(counts_all(round, group.events))
  }

  for index, group in groups {
    if has_counters(round, group.events) { turns[index] += 1 }
  }
}

pub spec fn has_round(rounds: [Assignment], group: Group) -> Bool {
  any round in rounds { counts_all(round, group.events) }
}

spec fn builds_on(grown: Assignment, round: Assignment) -> Bool {
  is_legal(grown) and is_within(round, grown)
}
