part of rounds

spec fn are_turns_of(turns: [Int], groups: [Group]) -> Bool {
  turns.size == groups.size and every count in turns { count <= groups.size }
}

spec fn idle_count(round: Assignment) -> Int {
  Int(round[0] is none) + Int(round[1] is none) + Int(round[2] is none) + Int(round[3] is none)
}

// Counting more events takes more counters.
proof fn takes_more_counters(round: Assignment, way: Assignment) {
  require matching.is_legal(round)

  claim if is_within(round, way) and not is_within(way, round) {
    idle_count(way) < idle_count(round)
  }

  if is_within(round, way) and not is_within(way, round) {
    prove keeps(way, round[0])
      and keeps(way, round[1])
      and keeps(way, round[2])
      and keeps(way, round[3])
    prove not (keeps(round, way[0])
      and keeps(round, way[1])
      and keeps(round, way[2])
      and keeps(round, way[3]))

    // Count the pairs of counters that have the same event, from each side.
    spec pairs =
      copies(way, round[0]) + copies(way, round[1]) + copies(way, round[2]) + copies(way, round[3])
    prove every c in 0..counter_count { copies(way, round[c]) >= Int(round[c] is not none) }
    prove every c in 0..counter_count {
      copies(round, way[c]) <= Int(way[c] is not none and keeps(round, way[c]))
    }

    prove pairs
      == copies(round, way[0])
        + copies(round, way[1])
        + copies(round, way[2])
        + copies(round, way[3])
  }
}

spec fn keeps(way: Assignment, selected: Event?) -> Bool {
  if selected is some(event) { matching.counts(way, event) } else { true }
}

spec fn copies(way: Assignment, selected: Event?) -> Int {
  if selected is none { return 0 }
  Int(way[0] == selected)
    + Int(way[1] == selected)
    + Int(way[2] == selected)
    + Int(way[3] == selected)
}
