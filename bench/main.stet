// Times task switches, marking, ending, a long run and planning. It panics if an exact total is
// wrong.

import juggler { Event, Group, Juggler, Work }
import random

// Thirty measurements, of which one is pinned.
fn thirty() -> List<Group> {
  Event.all.map(event => Group { events: [event], is_pinned: event == :micro_ops })
}

fn busy(cycles: Size) -> Work {
  Work(cycles, Event.all.map(event => (event, Size(event.max_per_cycle * cycles - 1))))
}

// Each task is inside `depth` different regions.
fn time_switches(task_count: Size, depth: Size = 0) {
  switches = 20_000_000
  var counters = Juggler(thirty()), rng = random.new(1)
  tasks = List.filled_by(task_count, _ => counters.add_task())
  for _ in 0..depth {
    region = counters.add_region()
    for task in tasks { counters.enter(task, region) }
  }

  order = List.filled_by(1 << 20, _ => tasks[rng.below(task_count)])
  work = busy(100)

  start = Clock.monotonic()
  for at in 0..switches { counters.run(order[at % (1 << 20)], work) }
  elapsed = Clock.monotonic() - start

  total = tasks.sum(task => exact_micro_ops(counters, task))
  if total != switches * work.count(:micro_ops) { panic("the switches lost counts") }
  each_ns = elapsed.float_seconds() * 1e9 / F64(switches)
  setting = "{task_count.with_commas()} tasks, {depth.with_commas()} regions deep"
  Console.print("a switch among {setting}: {each_ns.to_fixed(1)} ns")
}

// Each of these switches ends a turn, and so draws a round.
fn time_turns(groups: [Group]) {
  switches = 20_000_000
  var counters = Juggler(groups, turn_cycles: 100)
  tasks = [counters.add_task(), counters.add_task()]
  work = busy(100)

  start = Clock.monotonic()
  for at in 0..switches { counters.run(tasks[at % 2], work) }
  elapsed = Clock.monotonic() - start

  cycles = tasks.sum(task => counters.read(task, []).coverage.task_cycles)
  if cycles != switches * work.cycles { panic("the turns lost cycles") }
  each_ns = elapsed.float_seconds() * 1e9 / F64(switches)
  rounds = counters.round_count().with_commas()
  Console.print("a switch that ends a turn, with {rounds} rounds: {each_ns.to_fixed(1)} ns")
}

// The time includes one switch for each visit.
fn time_visits(groups: [Group], visits: Int) {
  var counters = Juggler(groups)
  task = counters.add_task()
  for _ in 0..10 { counters.enter(task, counters.add_region()) }
  region = counters.add_region()
  work = busy(100)

  start = Clock.monotonic()
  for _ in 0..visits {
    counters.enter(task, region)
    counters.run(task, work)
    counters.leave(task, region)
  }

  elapsed = Clock.monotonic() - start

  cycles = counters.read_part(:all, :own(region), []).coverage.task_cycles
  if cycles != visits * work.cycles { panic("the visits lost cycles") }
  each_ns = elapsed.float_seconds() * 1e9 / F64(visits)
  rounds = counters.round_count().with_commas()
  Console.print("a visit to a region, with {rounds} rounds: {each_ns.to_fixed(1)} ns")
}

fn time_pooled_report(task_count: Size) {
  var counters = Juggler(thirty())
  region = counters.add_region()
  work = busy(100)
  for _ in 0..task_count {
    task = counters.add_task()
    counters.enter(task, region)
    counters.run(task, work)
  }

  start = Clock.monotonic()
  report = counters.report_part(:all, :in_all(region))
  elapsed = Clock.monotonic() - start

  cycles = report.readings[0].coverage.task_cycles
  if cycles != task_count * work.cycles { panic("pooling lost cycles") }
  Console.print("a region's report for {task_count.with_commas()} tasks: {elapsed}")
}

// Each task has visited this many regions, and a hundred are going at once.
fn time_endings(groups: [Group], region_count: Size, batches: Int) {
  var counters = Juggler(groups), elapsed = 0s
  regions = List.filled_by(region_count, _ => counters.add_region())
  work = busy(100)
  for _ in 0..batches {
    tasks = List.filled_by(100, _ => counters.add_task())
    for task in tasks {
      for region in regions { counters.enter(task, region) }
      counters.run(task, work)
      for region in reverse regions { counters.leave(task, region) }
    }

    start = Clock.monotonic()
    for task in tasks { counters.end_task(task) }
    elapsed += Clock.monotonic() - start
  }

  ended = 100 * batches
  cycles = counters.read_part(:all, :whole, []).coverage.task_cycles
  if cycles != ended * work.cycles { panic("ending lost cycles") }
  each_ns = elapsed.float_seconds() * 1e9 / F64(ended)
  setting = "{region_count.with_commas()} regions and {counters.round_count().with_commas()} rounds"
  Console.print("ending a task, with {setting}: {each_ns.to_fixed(1)} ns")
}

fn time_long_run() {
  var counters = Juggler(thirty())
  task = counters.add_task()
  work = busy(1_000_000_000_000)

  start = Clock.monotonic()
  counters.run(task, work)
  elapsed = Clock.monotonic() - start

  if exact_micro_ops(counters, task) != work.count(:micro_ops) { panic("the wraps lost counts") }
  Console.print("a run of {work.cycles.with_commas()} cycles: {elapsed}")
}

fn exact_micro_ops(counters: Juggler, task: juggler.Task) -> Int {
  :exact(total) =
    counters.read(task, [:micro_ops]).total(:micro_ops) else panic("a pinned event wasn't exact")
  total
}

// Every set of events that fits on the counters, which is the most that anyone could ask for.
fn every_group() -> List<Group> {
  var groups: List<Group> = [Group { events: [] }]
  for event in Event.all {
    larger = groups.map(group => Group { events: group.events + [event] })
    groups.append(larger.filter(fits))
  }

  groups
}

fn fits(group: Group) -> Bool {
  _ = Juggler([group]) catch _ { return false }
  true
}

fn time_planning(groups: [Group]) {
  start = Clock.monotonic()
  rounds = Juggler(groups).round_count()
  elapsed = Clock.monotonic() - start
  Console.print(
    "planning {groups.size.with_commas()} groups in {rounds.with_commas()} rounds: {elapsed}"
  )
}

fn main() {
  for task_count in [2, 1000, 100_000] { time_switches(task_count) }
  time_switches(2, depth: 10_000)
  time_turns(thirty())
  time_turns(every_group())
  time_visits(thirty(), 5_000_000)
  time_visits(every_group(), 2000)
  time_pooled_report(100_000)
  for region_count in [0, 2] { time_endings(thirty(), region_count, 10_000) }
  time_endings(thirty(), 1000, 5)
  time_endings(every_group(), 2, 2)
  time_long_run()
  time_planning(thirty())
  time_planning(every_group())
}
