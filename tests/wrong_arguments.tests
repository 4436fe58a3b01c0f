// Every call that takes a task or a region panics on each kind of wrong one. So does a number
// that's out of range.

import juggler { Juggler, NotMeasured, Part, Region, Task, Tasks, Work }
import sim
import tasks { StopReport }
import ./helpers { one_group, relay, two_rounds }

// A call with its arguments. A new call on a task or a region belongs here, and in the lists below.
type Call =
  | run(Task)
  | end_task(Task)
  | read(Task)
  | report(Task)
  | enter(Task, Region)
  | leave(Task, Region)
  | entry_count(Tasks, Region)
  | read_part(Tasks, Part)
  | report_part(Tasks, Part)

// It's made on a copy, so that each call finds the Juggler the same.
fn panics(call: Call, counters: Juggler) -> Bool {
  tasks.isolated(() => {
    var own = copy counters
    match call {
      :run(task) => own.run(task, Work(100, [(:instructions, 77)]))
      :end_task(task) => own.end_task(task)
      :read(task) => _ = own.read(task, [:instructions])
      :report(task) => _ = own.report(task)
      :enter(task, region) => own.enter(task, region)
      :leave(task, region) => own.leave(task, region)
      :entry_count(chosen, region) => _ = own.entry_count(chosen, region)
      :read_part(chosen, part) => _ = own.read_part(chosen, part, [:instructions])
      :report_part(chosen, part) => _ = own.report_part(chosen, part)
    }
  }) catch StopReport(_) {
    return true
  }

  false
}

// A Juggler with a task and a region that are good for every call, since the task is in the region.
data Scene { counters: Juggler, task: Task, region: Region }

fn Scene.new(take counters: Juggler) -> Scene {
  (task, region) = (counters.add_task(), counters.add_region())
  counters.enter(task, region)
  Scene { counters, task, region }
}

// Every call that can be given this task, in each place that it can go.
fn Scene.calls_on_task(self, task: Task) -> List<Call> {
  choices = [
    Tasks.one(task),
    :listed([task]),
    :listed([@task, task]),
    :listed([@task, task, @task]),
  ]
  parts = [Part.whole, :outside, :in_all(@region), :own(@region)]
  direct: List<Call> = [:run(task), :end_task(task), :read(task), :report(task)]
  direct + marking_calls(task, @region) + reading_calls(choices, parts, @region)
}

// Every call that can be given this region, in each place that it can go.
fn Scene.calls_on_region(self, region: Region) -> List<Call> {
  choices = [Tasks.one(@task), :listed([@task]), :listed([]), :all]
  marking_calls(@task, region) + reading_calls(choices, [:in_all(region), :own(region)], region)
}

fn marking_calls(task: Task, region: Region) -> List<Call> {
  [:enter(task, region), :leave(task, region)]
}

fn reading_calls(choices: [Tasks], parts: [Part], region: Region) -> List<Call> {
  var calls = List<Call>()
  for chosen in choices {
    calls.push(:entry_count(chosen, region))
    for part in parts {
      calls.extend([:read_part(chosen, part), :report_part(chosen, part)])
    }
  }

  calls
}

fn Scene.expect_accepted(self, calls: [Call]) {
  for call in calls { expect not panics(call, @counters) }
}

fn Scene.expect_refused(self, calls: [Call]) {
  sim.allow_panics(calls.size)
  for call in calls { expect panics(call, @counters) }
}

// The parameter also makes Stet choose what some of Random's calls return, as it would in a
// caller's own tests, which are where these mistakes should come to light.
test "every call refuses an ended task, and another Juggler's" (seed: Int) {
  set_time_limit(120s)
  var ours = Scene(two_rounds(seed)), theirs = Scene(two_rounds(seed))
  ended = ours.counters.add_task()
  ours.counters.end_task(ended)

  // The foreign tasks have the indexes of a task that's going, of the ended one and of none so far.
  // Later tasks take that last index, and the ended task's room.
  wrong_tasks = [ended, theirs.task, theirs.counters.add_task(), theirs.counters.add_task()]
  for _ in 0..each(0, 1000) { _ = ours.counters.add_task() }

  ours.expect_accepted(ours.calls_on_task(ours.task))
  for wrong in wrong_tasks { ours.expect_refused(ours.calls_on_task(wrong)) }
}

test "every call refuses another Juggler's region, whether or not its index is in use" {
  var ours = Scene(one_group()), theirs = Scene(one_group())
  ours.expect_accepted(ours.calls_on_region(ours.region))
  for wrong in [theirs.region, theirs.counters.add_region()] {
    ours.expect_refused(ours.calls_on_region(wrong))
  }
}

test "another Juggler's region is refused with no tasks, and with events that can't be read" {
  var ours = Scene(one_group()), theirs = Scene(one_group())
  sim.allow_panics(1)
  expect tasks.isolated(() => {
    _ = ours.counters.read_part(:listed([]), :own(theirs.region), [:divides])
  }) fails StopReport { .. }
}

test "events that can't be read fail for a task that's going, and panic for an ended one" {
  var counters = Juggler(relay, 100)
  task = counters.add_task()
  expect counters.read(task, [:divides]) fails NotMeasured { .. }
  counters.end_task(task)
  sim.allow_panics(1)
  expect tasks.isolated(() => { _ = counters.read(task, [:divides]) }) fails StopReport { .. }
}

fn plan_turns(cycles: Int) {
  tasks.isolated(() => { _ = Juggler([], cycles) })
}

fn make_work(cycles: Int, loads: Int) {
  tasks.isolated(() => { _ = Work(cycles, [(:loads, loads)]) })
}

test "a turn has at least 1 cycle" {
  expect plan_turns(1) succeeds
  sim.allow_panics(1)
  expect plan_turns(0) fails StopReport { .. }
}

test "work has from 0 to 2^56 cycles, and no negative count" {
  expect make_work(1 << 56, 0) succeeds
  sim.allow_panics(3)
  expect make_work((1 << 56) + 1, 0) fails StopReport { .. }
  expect make_work(-1, 0) fails StopReport { .. }
  expect make_work(100, -1) fails StopReport { .. }
}
