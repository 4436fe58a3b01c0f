// The law that no group is starved.

part of proved

// Every group can be read, and our task is charged for just its own cycles. Once those make up a
// turn of each round, the group has been observed for a turn. Returns the number of rounds too.
pub fn group_coverage(session: Session, group: Group) -> (Coverage, Size) {
  require session.groups.has(group)

  spec cycles = our_cycles(session.slices, session.ours)

  claim succeeds or fails NeverFits
  claim if succeeds {
    result.0.task_cycles == cycles
      and if cycles >= result.1 * session.turn_cycles {
        result.0.observed_cycles >= session.turn_cycles
      }
  }

  (counters, task) = play(session)
  (counters.read(task, group.events).coverage, counters.round_count())
}
