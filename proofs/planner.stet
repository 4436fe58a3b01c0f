part of planner

spec fn are_turns_of(turns: [Int], groups: [Group]) -> Bool {
  turns.size == groups.size and every count in turns { count <= groups.size }
}

spec fn idle_count(round: Assignment) -> Int {
  Int(round[0] is none) + Int(round[1] is none) + Int(round[2] is none) + Int(round[3] is none)
}

// Counting more events takes more counters.
proof fn takes_more_counters(round: Assignment, way: Assignment) {
  require is_legal(round)

  claim if is_within(round, way) and not is_within(way, round) {
    idle_count(way) < idle_count(round)
  }

  if is_within(round, way) and not is_within(way, round) {
    prove keeps(way, round[0])
      and keeps(way, round[1])
      and keeps(way, round[2])
      and keeps(way, round[3])
  }
}

spec fn keeps(way: Assignment, selected: Event?) -> Bool {
  if selected is some(event) { counts(way, event) } else { true }
}
