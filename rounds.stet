// Packs the groups into rounds: assignments of the counters that take turns.
//
// Finding the fewest rounds is a kind of bin packing, so this is greedy. A poor packing only makes
// each group's share of the time smaller.

import ./events { Assignment, Event, counter_count }
import ./groups { Group, NeverFits, admit, holds, holds_pinned, is_fair_refusal }
import ./matching

pub fn plan(groups: [Group]) -> List<Assignment> fails NeverFits {
  claim if succeeds {
    result.size > 0
      and (every round in result { matching.is_legal(round) and holds_pinned(round, groups) })
      and every group in groups { has_round(result, group) }
  }

  claim if fails NeverFits(refused) { is_fair_refusal(refused, groups) }

  pinned = admit(groups)
  hardest_first = groups.sorted_by(group => (-group.events.size, freedom(group)))
  var rounds = List<Assignment>(), turns = List.filled(groups.size, 0)
  for index, group in hardest_first {
    invariant every at in 0..index { turns[at] > 0 }
    invariant every at in 0..turns.size {
      turns[at] >= 0 and if turns[at] > 0 { has_round(rounds, hardest_first[at]) }
    }

    if turns[index] > 0 { continue }
    opened = matching.extended(pinned, group.events) else panic("every group was admitted")
    round = filled(opened, hardest_first, turns)
    count_turn(edit turns, hardest_first, round)
    rounds.push(round)
  }

  if rounds.is_empty() { [pinned] } else { rounds }
}

// How many counters the group's events can choose from, added up.
fn freedom(group: Group) -> Int { group.events.sum(event => event.counter_mask.count_ones()) }

// Adds groups to the round until no more fit.
fn filled(round: Assignment, groups: [Group], turns: [Int]) -> Assignment {
  proved require matching.is_legal(round)

  claim builds_on(result, round)

  var grown = round
  for _ in 0..counter_count { grown = with_neediest(grown, groups, turns) else break }

  grown
}

// Adds the first of the groups that have had the fewest turns and still fit. So spare counters go
// to groups that have no round yet, and after that to a second turn for some other group.
fn with_neediest(round: Assignment, groups: [Group], turns: [Int]) -> Assignment? {
  proved require matching.is_legal(round)

  claim if result is some(grown) { builds_on(grown, round) }

  if not round.has(none) { return none }
  var best: Assignment? = none, fewest = Int.max_value()
  for index, group in groups {
    if turns[index] >= fewest or has_all(round, group.events) { continue }
    best = matching.extended(round, group.events) else continue
    fewest = turns[index]
  }

  best
}

// Counts a turn for each group that the round holds.
fn count_turn(edit turns: [Int], groups: [Group], round: Assignment) {
  require turns.size == groups.size

  claim every at, group in groups { turns[at] == (old turns)[at] + Int(holds(round, group)) }

  for index, group in groups {
    if has_all(round, group.events) { turns[index] += 1 }
  }
}

pub fn has_all(round: Assignment, events: [Event]) -> Bool {
  claim result == every event in events { matching.counts(round, event) }

  events.all(event => round.has(event))
}

pub spec fn has_round(rounds: [Assignment], group: Group) -> Bool {
  any round in rounds { holds(round, group) }
}

spec fn builds_on(grown: Assignment, round: Assignment) -> Bool {
  matching.is_legal(grown) and every event: Event {
    if matching.counts(round, event) { matching.counts(grown, event) }
  }
}
