// Laws about totals: when one is exact, and that it's then true.

part of proved

// A total that was observed throughout is exact, and is what really happened in our task. One that
// was observed in part has that between its bounds. That's so whichever events are read, and
// whether or not they were rotated.
pub fn any_total(session: Session, events: [Event], event: Event) -> (Total, Coverage) {
  require events.has(event)

  spec truth = our_count(session.slices, session.ours, event)
  spec cycles = our_cycles(session.slices, session.ours)

  claim succeeds or fails NeverFits or fails NotMeasured
  claim if succeeds {
    match result.0 {
      :exact(total) => result.1.observed_cycles == cycles and total == truth
      :estimate(estimate) =>
        0 < result.1.observed_cycles < cycles and estimate.at_least <= truth <= estimate.at_most
      :unobserved => 0 == result.1.observed_cycles < cycles
    }
  }

  (counters, task) = play(session)
  reading = counters.read(task, events)
  (reading.total(event), reading.coverage)
}

// Every total in a pinned group's own reading is exact.
pub fn pinned_total(session: Session, group: Group, event: Event) -> Total {
  require session.groups.has(group), group.is_pinned, group.events.has(event)

  claim succeeds or fails NeverFits
  claim if succeeds {
    result is :exact(total) and total == our_count(session.slices, session.ours, event)
  }

  (counters, task) = play(session)
  counters.read(task, group.events).total(event)
}

// That's so for any tasks and any part of their runs too.
pub fn pinned_part_total(
  session: Session,
  tasks: Tasks,
  part: Part,
  group: Group,
  event: Event,
) -> (Total, Juggler) {
  require session.groups.has(group), group.is_pinned, group.events.has(event)

  claim succeeds or fails NeverFits
  claim if succeeds {
    result.0 is :exact(total) and total == happened(result.1.chosen(tasks, part), event)
  }

  (counters, _) = play(session)
  (counters.read_part(tasks, part, group.events).total(event), counters)
}
