// Plays a session through the public calls, so that a law can compare the figures with the work
// that was supplied. There are no laws here.

part of proved

// Any number of tasks run slices of work, in any order. We follow the one that's numbered `ours`.
pub data Session {
  groups: List<Group>,
  turn_cycles: TurnCycles,
  seed: Int,
  slices: List<Slice>,
  ours: Size,
}

// The task makes its marks before it runs the work. Some of them may be refused. After its last
// slice, any task but ours is ended, and a new one takes its number.
pub data Slice { task: Size, work: Work, marks: List<Mark> = [], is_last: Bool = false }

pub data Mark { region: Size, is_entry: Bool }

// Each task or region is added when it's first needed, so some are added while work is under way.
fn play(session: Session) -> (Juggler, Task) fails NeverFits {
  claim if succeeds {
    is_planned_for(result.0, session) and has_run(result.0, result.1, session.slices, session.ours)
  }

  var counters = Juggler(session.groups, session.turn_cycles, session.seed), tasks = List<Task>()
  add_tasks(edit counters, edit tasks, session.ours)
  ours = tasks[session.ours]
  var regions = List<Region>()
  for at, slice in session.slices {
    invariant is_planned_for(counters, session) and are_going(tasks, counters)
    invariant tasks.get(session.ours) == ours
      and has_run(counters, ours, session.slices[..at], session.ours)

    add_tasks(edit counters, edit tasks, slice.task)
    for mark in slice.marks {
      invariant has_run(counters, ours, session.slices[..at], session.ours)

      make_mark(edit counters, edit regions, tasks[slice.task], mark)
    }

    counters.run(tasks[slice.task], slice.work)
    if slice.is_last and slice.task != session.ours {
      replace_task(edit counters, edit tasks, slice.task)
    }
  }

  (counters, ours)
}

fn add_tasks(edit counters: Juggler, edit tasks: List<Task>, last: Size) {
  proved require are_going(tasks, counters)

  claim are_going(tasks, counters) and keeps_tasks(old counters, counters)
  claim (old tasks).is_prefix_of(tasks)

  while tasks.size <= last { tasks.push(counters.add_task()) }
}

fn replace_task(edit counters: Juggler, edit tasks: List<Task>, number: Size) {
  proved require are_going(tasks, counters)

  claim are_going(tasks, counters)
  claim every at, task in old tasks {
    at == number or (tasks.get(at) == task and counters.past(task) == (old counters).past(task))
  }

  counters.end_task(tasks[number])
  tasks[number] = counters.add_task()
}

fn make_mark(edit counters: Juggler, edit regions: List<Region>, task: Task, mark: Mark) {
  claim keeps_tasks(old counters, counters)

  while regions.size <= mark.region { regions.push(counters.add_region()) }
  if mark.is_entry {
    counters.enter(task, regions[mark.region])
  } else {
    counters.leave(task, regions[mark.region]) catch _ {}
  }
}

spec fn is_planned_for(counters: Juggler, session: Session) -> Bool {
  counters.turn_length() == session.turn_cycles and every group in session.groups {
    counters.can_read(group.events)
      and if group.is_pinned {
        every event in group.events { counters.always_counts(event) }
      }
  }
}

spec fn are_going(tasks: [Task], counters: Juggler) -> Bool {
  tasks.all_distinct(task => task) and every task in tasks { counters.has_task(task) }
}

spec fn keeps_tasks(before: Juggler, after: Juggler) -> Bool {
  every task: Task {
    after.past(task) == before.past(task) and if before.has_task(task) { after.has_task(task) }
  }
}

spec fn has_run(counters: Juggler, task: Task, slices: [Slice], ours: Size) -> Bool {
  counters.has_task(task)
    and counters.past(task).size == our_cycles(slices, ours)
    and every event: Event {
      happened(counters.past(task), event) == our_count(slices, ours, event)
    }
}

spec fn our_count(slices: [Slice], ours: Size, event: Event) -> Int {
  slices.sum(slice => if slice.task == ours { slice.work.count(event) } else { 0 })
}

spec fn our_cycles(slices: [Slice], ours: Size) -> Int {
  slices.sum(slice => if slice.task == ours { slice.work.cycles } else { 0 })
}
