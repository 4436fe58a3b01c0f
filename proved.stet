// Laws about whole sessions, most of them in terms of nothing but the work that a caller supplied.
// This file is only here for its proofs, and users can't import it.

import ./figures { is_quotient }
import ./history { happened, owned_before, watched }
import ./juggler {
  Coverage, Event, Group, Juggler, NeverFits, NotMeasured, Part, Ratio, Reading, Region, Task,
  Tasks, Total, TurnCycles, Work,
}
import ./reading { reading_ignores_order }
import ./report { report_ignores_order }
import ./roster

// Any number of tasks run slices of work, in any order. We follow the one that's numbered `ours`.
pub data Session {
  groups: List<Group>,
  turn_cycles: TurnCycles,
  seed: Int,
  slices: List<Slice>,
  ours: Size,
}

// The task makes its marks before it runs the work. Some of them may be refused. After its last
// slice, any task but ours is ended, and a new one takes its number.
pub data Slice { task: Size, work: Work, marks: List<Mark> = [], is_last: Bool = false }

pub data Mark { region: Size, is_entry: Bool }

// A total that was observed throughout is exact, and is what really happened in our task. One that
// was observed in part has that between its bounds. That's so whichever events are read, and
// whether or not they were rotated.
pub fn any_total(session: Session, events: [Event], event: Event) -> (Total, Coverage) {
  require events.has(event)

  spec truth = our_count(session.slices, session.ours, event)
  spec cycles = our_cycles(session.slices, session.ours)

  claim succeeds or fails NeverFits or fails NotMeasured
  claim if succeeds {
    match result.0 {
      :exact(total) => result.1.observed_cycles == cycles and total == truth
      :estimate(estimate) =>
        0 < result.1.observed_cycles < cycles and estimate.at_least <= truth <= estimate.at_most
      :unobserved => 0 == result.1.observed_cycles < cycles
    }
  }

  (counters, task) = play(session)
  reading = counters.read(task, events)
  (reading.total(event), reading.coverage)
}

// Every total in a pinned group's own reading is exact.
pub fn pinned_total(session: Session, group: Group, event: Event) -> Total {
  require session.groups.has(group), group.is_pinned, group.events.has(event)

  claim succeeds or fails NeverFits
  claim if succeeds {
    result is :exact(total) and total == our_count(session.slices, session.ours, event)
  }

  (counters, task) = play(session)
  counters.read(task, group.events).total(event)
}

// That's so for any tasks and any part of their runs too.
pub fn pinned_part_total(
  session: Session,
  tasks: Tasks,
  part: Part,
  group: Group,
  event: Event,
) -> (Total, Juggler) {
  require session.groups.has(group), group.is_pinned, group.events.has(event)

  claim succeeds or fails NeverFits
  claim if succeeds {
    result.0 is :exact(total) and total == happened(result.1.chosen(tasks, part), event)
  }

  (counters, _) = play(session)
  (counters.read_part(tasks, part, group.events).total(event), counters)
}

// Readings of the same tasks and events, with one in `own` for each region.
pub data Breakdown { whole: Reading, outside: Reading, own: List<Reading> }

// No cycle is lost or counted twice, whatever has been done with the Juggler.
pub fn breakdown(counters: Juggler, regions: [Region], tasks: Tasks, events: [Event]) -> Breakdown {
  proved require regions == counters.all_regions()

  claim succeeds == counters.can_read(events)
  claim if succeeds {
    result.whole.coverage.task_cycles
      == result.outside.coverage.task_cycles + result.own.sum(own => own.coverage.task_cycles)
  }

  claim if succeeds {
    result.whole.coverage.observed_cycles
      == result.outside.coverage.observed_cycles
        + result.own.sum(own => own.coverage.observed_cycles)
  }

  claim if succeeds {
    every event in events {
      result.whole.count_of(event)
        == result.outside.count_of(event) + result.own.sum(own => own.count_of(event))
    }
  }

  spec run = counters.chosen(tasks, :whole)
  whole = counters.read_part(tasks, :whole, events)
  outside = counters.read_part(tasks, :outside, events)
  var own = List<Reading>()
  proof roster.parts_are_of_whole(counters.all_tasks(), tasks, regions)
  prove owned_before(run, 0) == counters.chosen(tasks, :outside)
  for at, region in regions {
    invariant owned_before(run, at).size
      == outside.coverage.task_cycles + own.sum(each => each.coverage.task_cycles)
    invariant watched(owned_before(run, at), counters.all_rounds(), events).size
      == outside.coverage.observed_cycles + own.sum(each => each.coverage.observed_cycles)
    invariant every event in events {
      happened(watched(owned_before(run, at), counters.all_rounds(), events), event)
        == outside.count_of(event) + own.sum(each => each.count_of(event))
    }

    proof history.owns_one_more(run, regions, at, counters.all_rounds(), events)
    own.push(counters.read_part(tasks, :own(region), events))
  }

  prove owned_before(run, regions.size) == run
  Breakdown { whole, outside, own }
}

// A reading for all tasks is the same just after one of them ends as it was just before.
pub fn ending_keeps_reading(
  edit counters: Juggler,
  task: Task,
  part: Part,
  events: [Event],
) -> Bool {
  claim succeeds == (old counters).can_read(events)
  claim if succeeds { result }

  spec run = counters.chosen(:all, part)
  before = counters.read_part(:all, part, events)
  counters.end_task(task)
  after = counters.read_part(:all, part, events)
  proof reading_ignores_order(
    after,
    before,
    counters.chosen(:all, part),
    run,
    counters.all_rounds(),
    events,
  )
  after == before
}

// So is a report.
pub fn ending_keeps_report(edit counters: Juggler, task: Task, part: Part) -> Bool {
  claim result

  spec run = counters.chosen(:all, part)
  before = counters.report_part(:all, part)
  counters.end_task(task)
  after = counters.report_part(:all, part)
  proof report_ignores_order(
    after,
    before,
    counters.chosen(:all, part),
    run,
    counters.all_rounds(),
    counters.all_groups(),
  )
  after == before
}

// So is an entry count.
pub fn ending_keeps_entries(edit counters: Juggler, task: Task, region: Region) -> Bool {
  claim result

  before = counters.entry_count(:all, region)
  counters.end_task(task)
  counters.entry_count(:all, region) == before
}

// A ratio that was observed throughout is one true total over the other, and no other passes for
// certain.
pub fn any_ratio(
  session: Session,
  events: [Event],
  dividend: Event,
  divisor: Event,
) -> (Ratio, Coverage) {
  require events.has(dividend), events.has(divisor)

  spec above = our_count(session.slices, session.ours, dividend)
  spec below = our_count(session.slices, session.ours, divisor)

  claim succeeds or fails NeverFits or fails NotMeasured
  claim if succeeds {
    if result.1.observed_cycles == our_cycles(session.slices, session.ours) {
      is_quotient(result.0, above, below, result.1)
    } else {
      result.0 is not (:exact(_) | :undefined)
    }
  }

  (counters, task) = play(session)
  reading = counters.read(task, events)
  (reading.ratio(dividend, divisor), reading.coverage)
}

// For any tasks and any part of their runs, a ratio is plain `undefined` just when every chosen
// cycle was observed and the divisor really never happened in them.
pub fn any_part_ratio(
  counters: Juggler,
  tasks: Tasks,
  part: Part,
  events: [Event],
  dividend: Event,
  divisor: Event,
) -> Ratio {
  require events.has(dividend), events.has(divisor)

  spec chosen = counters.chosen(tasks, part)
  spec seen = watched(chosen, counters.all_rounds(), events)

  claim succeeds == counters.can_read(events)
  claim if succeeds {
    (result is :undefined) == (seen.size == chosen.size and happened(chosen, divisor) == 0)
  }

  counters.read_part(tasks, part, events).ratio(dividend, divisor)
}

// Every group can be read, and our task is charged for just its own cycles. Once those make up a
// turn of each round, the group has been observed for a turn. Returns the number of rounds too.
pub fn group_coverage(session: Session, group: Group) -> (Coverage, Size) {
  require session.groups.has(group)

  spec cycles = our_cycles(session.slices, session.ours)

  claim succeeds or fails NeverFits
  claim if succeeds {
    result.0.task_cycles == cycles
      and if cycles >= result.1 * session.turn_cycles {
        result.0.observed_cycles >= session.turn_cycles
      }
  }

  (counters, task) = play(session)
  (counters.read(task, group.events).coverage, counters.round_count())
}

// Each task or region is added when it's first needed, so some are added while work is under way.
fn play(session: Session) -> (Juggler, Task) fails NeverFits {
  claim if succeeds {
    is_planned_for(result.0, session) and has_run(result.0, result.1, session.slices, session.ours)
  }

  var counters = Juggler(session.groups, session.turn_cycles, session.seed), tasks = List<Task>()
  add_tasks(edit counters, edit tasks, session.ours)
  ours = tasks[session.ours]
  var regions = List<Region>()
  for at, slice in session.slices {
    invariant is_planned_for(counters, session) and are_going(tasks, counters)
    invariant tasks.get(session.ours) == ours
      and has_run(counters, ours, session.slices[..at], session.ours)

    add_tasks(edit counters, edit tasks, slice.task)
    for mark in slice.marks {
      invariant has_run(counters, ours, session.slices[..at], session.ours)

      make_mark(edit counters, edit regions, tasks[slice.task], mark)
    }

    counters.run(tasks[slice.task], slice.work)
    prove has_run(counters, ours, session.slices[..at + 1], session.ours)
    if slice.is_last and slice.task != session.ours {
      replace_task(edit counters, edit tasks, slice.task)
    }
  }

  (counters, ours)
}

fn add_tasks(edit counters: Juggler, edit tasks: List<Task>, last: Size) {
  proved require are_going(tasks, counters)

  claim are_going(tasks, counters) and keeps_tasks(old counters, counters)
  claim (old tasks).is_prefix_of(tasks)

  while tasks.size <= last { tasks.push(counters.add_task()) }
}

fn replace_task(edit counters: Juggler, edit tasks: List<Task>, number: Size) {
  proved require are_going(tasks, counters)

  claim are_going(tasks, counters)
  claim every at, task in old tasks {
    at == number or (tasks.get(at) == task and counters.past(task) == (old counters).past(task))
  }

  counters.end_task(tasks[number])
  tasks[number] = counters.add_task()
}

fn make_mark(edit counters: Juggler, edit regions: List<Region>, task: Task, mark: Mark) {
  claim keeps_tasks(old counters, counters)

  while regions.size <= mark.region { regions.push(counters.add_region()) }
  if mark.is_entry {
    counters.enter(task, regions[mark.region])
  } else {
    counters.leave(task, regions[mark.region]) catch _ {}
  }
}

spec fn is_planned_for(counters: Juggler, session: Session) -> Bool {
  counters.turn_length() == session.turn_cycles and every group in session.groups {
    counters.can_read(group.events)
      and if group.is_pinned {
        every event in group.events { counters.always_counts(event) }
      }
  }
}

spec fn are_going(tasks: [Task], counters: Juggler) -> Bool {
  tasks.all_distinct(task => task) and every task in tasks { counters.has_task(task) }
}

spec fn keeps_tasks(before: Juggler, after: Juggler) -> Bool {
  every task: Task {
    after.past(task) == before.past(task) and if before.has_task(task) { after.has_task(task) }
  }
}

spec fn has_run(counters: Juggler, task: Task, slices: [Slice], ours: Size) -> Bool {
  counters.has_task(task)
    and counters.past(task).size == our_cycles(slices, ours)
    and every event: Event {
      happened(counters.past(task), event) == our_count(slices, ours, event)
    }
}

spec fn our_count(slices: [Slice], ours: Size, event: Event) -> Int {
  slices.sum(slice => if slice.task == ours { slice.work.count(event) } else { 0 })
}

spec fn our_cycles(slices: [Slice], ours: Size) -> Int {
  slices.sum(slice => if slice.task == ours { slice.work.cycles } else { 0 })
}
