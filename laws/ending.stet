// Laws that ending a task changes no figure for all tasks.

part of proved

// A reading for all tasks is the same just after one of them ends as it was just before.
pub fn ending_keeps_reading(
  edit counters: Juggler,
  task: Task,
  part: Part,
  events: [Event],
) -> Bool {
  claim succeeds == (old counters).can_read(events)
  claim if succeeds { result }

  spec run = counters.chosen(:all, part)
  before = counters.read_part(:all, part, events)
  counters.end_task(task)
  after = counters.read_part(:all, part, events)
  proof reading_ignores_order(
    after,
    before,
    counters.chosen(:all, part),
    run,
    counters.all_rounds(),
    events,
  )
  after == before
}

// So is a report.
pub fn ending_keeps_report(edit counters: Juggler, task: Task, part: Part) -> Bool {
  claim result

  spec run = counters.chosen(:all, part)
  before = counters.report_part(:all, part)
  counters.end_task(task)
  after = counters.report_part(:all, part)
  proof report_ignores_order(
    after,
    before,
    counters.chosen(:all, part),
    run,
    counters.all_rounds(),
    counters.all_groups(),
  )
  after == before
}

// So is an entry count.
pub fn ending_keeps_entries(edit counters: Juggler, task: Task, region: Region) -> Bool {
  claim result

  before = counters.entry_count(:all, region)
  counters.end_task(task)
  counters.entry_count(:all, region) == before
}
