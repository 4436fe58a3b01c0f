// A task is never mistaken for the one that has its index in another Juggler.

import juggler { Group, Juggler, Task, Work }
import sim
import tasks { StopReport }
import ./helpers { one_group }

type Call = run | read | report

fn panics(call: Call, counters: Juggler, task: Task) -> Bool {
  tasks.isolated(() => {
    var own = copy counters
    match call {
      :run => own.run(task, Work(100, [(:instructions, 77)]))
      :read => _ = own.read(task, [:instructions])
      :report => _ = own.report(task)
    }
  }) catch StopReport(_) {
    return true
  }

  false
}

test "a task from another Juggler is refused, whether or not its index is in use" {
  var a = one_group(), b = one_group()
  ours = a.add_task()
  theirs = [b.add_task(), b.add_task()]
  expect theirs[0].index == ours.index and theirs[0] != ours
  expect a.has_task(ours) and not theirs.any(task => a.has_task(task))

  call = each(Call.all)
  expect not panics(call, a, ours)
  sim.allow_panics(2)
  expect panics(call, a, theirs[0]) and panics(call, a, theirs[1])
}

test "a copy of a Juggler has the tasks from before the copy, and not later ones" {
  var original = one_group()
  before = original.add_task()
  var twin = copy original
  later = original.add_task()
  twins_own = twin.add_task()
  expect twin.has_task(before) and twin.has_task(twins_own)
  expect not twin.has_task(later) and not original.has_task(twins_own)
}

test "tasks can be keys, and sort in the order that they were added" {
  var counters = one_group()
  added = List.filled_by(20, _ => counters.add_task())
  expect Set.of(added).size == 20 and added.is_sorted()
}

test "no two of many Jugglers give out the same task" {
  firsts = List.filled_by(5000, _ => {
    var counters = one_group()
    counters.add_task()
  })

  expect Set.of(firsts).size == 5000
}

// The parameter makes this a test with generated inputs, where Stet also chooses what some of
// Random's calls return. A caller's own tests are where this mistake should come to light.
test "a task from another Juggler is refused in a test with generated inputs" (cycles: u16) {
  var a = one_group(), b = one_group()
  a.run(a.add_task(), Work(cycles, []))
  sim.allow_panics(1)
  expect panics(:run, a, b.add_task())
}

test "a list is refused if any task in it is another Juggler's, even one whose index repeats" {
  var a = one_group(), b = one_group()
  (ours, theirs) = (a.add_task(), b.add_task())
  expect a.has_tasks(:listed([ours, ours])) and not a.has_tasks(:listed([ours, theirs, ours]))
  sim.allow_panics(1)
  expect tasks.isolated(() => {
    _ = a.report_part(:listed([ours, theirs, ours]), :whole)
  }) fails StopReport { .. }
}
