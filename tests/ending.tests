// Ending a task, which keeps what it ran and refuses it from then on.

import juggler { Estimate, Juggler, NotInnermost, Part, Region, Tasks, Work }
import ./helpers { cycles_in, instructions_in, two_rounds }

fn expect_nothing_ran(counters: Juggler, chosen: Tasks) {
  expect cycles_in(counters, chosen, :whole) == 0
  for reading in counters.report_part(chosen, :whole).readings {
    expect reading.total(reading.counts[0].event) == :exact(0)
  }
}

test "all tasks have the same figures as each of them ends" (seed: Int) {
  var counters = two_rounds(seed)
  (first, second) = (counters.add_task(), counters.add_task())
  a = counters.add_region()
  counters.run(first, Work(200, [(:instructions, 100), (:l3_misses, 20)]))
  for (task, cycles, instructions, misses) in [(first, 400, 800, 40), (second, 200, 600, 100)] {
    counters.enter(task, a)
    counters.run(task, Work(cycles, [(:instructions, instructions), (:l3_misses, misses)]))
    counters.leave(task, a)
  }

  expect_figures_of_both(counters, a)
  counters.end_task(first)
  expect_figures_of_both(counters, a)
  expect instructions_in(counters, :one(second), :whole) == :exact(600)
  expect instructions_in(counters, :listed([second]), :whole) == :exact(600)
  expect counters.entry_count(:listed([second]), a) == 1
  counters.end_task(second)
  expect_figures_of_both(counters, a)
}

fn expect_figures_of_both(counters: Juggler, a: Region) {
  expect counters.entry_count(:all, a) == 2
  rows = [
    (Part.whole, 800, 1500, Estimate { value: 160, at_least: 80, at_most: 480 }, 400),
    (Part.in_all(a), 600, 1400, Estimate { value: 140, at_least: 70, at_most: 370 }, 300),
    (Part.own(a), 600, 1400, Estimate { value: 140, at_least: 70, at_most: 370 }, 300),
    (Part.outside, 200, 100, Estimate { value: 20, at_least: 10, at_most: 110 }, 100),
  ]

  for (part, cycles, instructions, misses, seen) in rows {
    expect instructions_in(counters, :all, part) == :exact(instructions)
    cache = counters.read_part(:all, part, [:l3_misses])
    expect cache.total(:l3_misses) == :estimate(misses)
    expect cache.coverage.task_cycles == cycles and cache.coverage.observed_cycles == seen
  }
}

test "a task's visits end with it, and the next task starts afresh" (seed: Int) {
  var counters = two_rounds(seed)
  task = counters.add_task()
  (a, b) = (counters.add_region(), counters.add_region())
  for (region, cycles) in [(a, 10), (b, 20), (a, 40)] {
    counters.enter(task, region)
    counters.run(task, Work(cycles, []))
  }

  counters.end_task(task)
  next = counters.add_task()
  expect_nothing_ran(counters, :one(next))
  expect [a, b].all(region => counters.entry_count(:one(next), region) == 0)
  expect counters.leave(next, a) fails NotInnermost { innermost: none, .. }

  counters.run(next, Work(80, []))
  expect cycles_in(counters, :all, :whole) == 150 and cycles_in(counters, :all, :outside) == 80
  late = counters.add_region()
  for (region, in_all, own, entries) in [(a, 70, 50, 2), (b, 60, 20, 1), (late, 0, 0, 0)] {
    expect cycles_in(counters, :all, :in_all(region)) == in_all
    expect cycles_in(counters, :all, :own(region)) == own
    expect counters.entry_count(:all, region) == entries
  }
}

test "a task that never ran can be ended, and doesn't come back" (seed: Int) {
  set_time_limit(120s)
  var counters = two_rounds(seed)
  task = counters.add_task()
  counters.end_task(task)
  expect_nothing_ran(counters, :all)
  expect not counters.has_task(task)
  for _ in 0..1000 {
    later = counters.add_task()
    expect counters.has_task(later) and not counters.has_task(task)
    expect not counters.has_tasks(:one(task)) and not counters.has_tasks(:listed([later, task]))
  }
}

test "a task that's ended in one copy goes on in the other" (seed: Int) {
  var original = two_rounds(seed)
  task = original.add_task()
  original.run(task, Work(100, [(:instructions, 300)]))
  var twin = copy original
  original.end_task(task)
  twin.run(task, Work(100, [(:instructions, 50)]))
  expect instructions_in(original, :all, :whole) == :exact(300)
  expect instructions_in(twin, :all, :whole) == :exact(350)

  second_twin = copy original
  expect instructions_in(second_twin, :all, :whole) == :exact(300)
  expect not second_twin.has_task(task)
}

test "a task that takes an ended one's room still sorts in the order that it was added" {
  var counters = two_rounds(0)
  (first, second) = (counters.add_task(), counters.add_task())
  counters.end_task(first)
  added = [first, second, counters.add_task()]
  expect added.map(task => task.index) == [0, 1, 2] and added.is_sorted()
}
