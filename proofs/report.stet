part of report

// The same cycles in any order have only one true report.
pub proof fn report_ignores_order(
  first: Report,
  second: Report,
  past: [Cycle],
  reordered: [Cycle],
  rounds: [Round],
  groups: [Group],
) {
  require is_permutation(past, reordered)
  require is_true_report(first, past, rounds, groups),
    is_true_report(second, reordered, rounds, groups)

  claim first == second

  prove every at in 0..groups.size { first.readings[at] == second.readings[at] } by {
    reading_ignores_order(
      first.readings[at],
      second.readings[at],
      past,
      reordered,
      rounds,
      groups[at].events,
    )
  }

  alone = left_out(Event.all, past, rounds, groups)
  leaves_out_the_same(Event.all, past, reordered, rounds, groups)
  prove every at in 0..alone.size { first.throughout[at] == second.throughout[at] } by {
    reading_ignores_order(first.throughout[at], second.throughout[at], past, reordered, rounds, [
      alone[at],
    ])
  }
}

proof fn leaves_out_the_same(
  events: [Event],
  past: [Cycle],
  reordered: [Cycle],
  rounds: [Round],
  groups: [Group],
) {
  require is_permutation(past, reordered)
  decreases events.size

  claim left_out(events, past, rounds, groups) == left_out(events, reordered, rounds, groups)

  prove every group in groups {
    watched(past, rounds, group.events).size == watched(reordered, rounds, group.events).size
  }

  if events.last() is some(last) {
    prove is_left_out(last, past, rounds, groups) == is_left_out(last, reordered, rounds, groups)
    leaves_out_the_same(events[..events.size - 1], past, reordered, rounds, groups)
  }
}
