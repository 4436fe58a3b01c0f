// Marking regions, and reading the parts of a run.

import juggler {
  Coverage, Estimate, Event, Group, Juggler, NotInnermost, NotMeasured, Part, Tasks, Work,
}
import /demo/main as demo
import ./helpers { cycles_in, instructions_in, relay, squeezed, two_rounds }

const rotated = [Event.l3_misses, :useful_prefetches]

// The cycles, the instructions, and l3_misses' total, count and observed cycles.
fn row(counters: Juggler, tasks: Tasks, part: Part) -> Text {
  instructions = instructions_in(counters, tasks, part)
  cache = counters.read_part(tasks, part, [:l3_misses])
  seen = "{cache.counts[0].observed} in {cache.coverage.observed_cycles}"
  "{cache.coverage.task_cycles} | {instructions} | {cache.total(:l3_misses)} | {seen}"
}

test "a task can leave only its own innermost region" {
  var counters = two_rounds(0)
  (task, other) = (counters.add_task(), counters.add_task())
  (a, b) = (counters.add_region(), counters.add_region())
  for region in [a, b, a] { counters.enter(task, region) }
  expect counters.leave(other, a) fails NotInnermost { innermost: none, .. }
  expect counters.leave(task, b) fails NotInnermost { innermost: some(_), .. }
  for region in [a, b, a] { counters.leave(task, region) }
  expect counters.leave(task, a) fails NotInnermost { innermost: none, .. }
}

test "entries are added up over the chosen tasks, each taken once" {
  var counters = two_rounds(0)
  tasks = List.filled_by(3, _ => counters.add_task())
  (a, b) = (counters.add_region(), counters.add_region())
  counters.enter(tasks[0], a)
  for _ in 0..10 { counters.enter(tasks[1], a) }
  for _ in 0..100 {
    counters.enter(tasks[2], a)
    counters.leave(tasks[2], a)
  }

  expect tasks.map(task => counters.entry_count(:one(task), a)) == [1, 10, 100]
  expect counters.entry_count(:listed([tasks[2], tasks[0], tasks[2]]), a) == 101
  expect counters.entry_count(:listed([]), a) == 0
  expect counters.entry_count(:all, a) == 111
  expect counters.entry_count(:all, b) == 0
}

test "each part of a run with nested regions has its own figures" (seed: Int) {
  var counters = two_rounds(seed)
  task = counters.add_task()
  (a, b) = (counters.add_region(), counters.add_region())
  counters.run(task, Work(200, [(:instructions, 100), (:l3_misses, 20)]))
  counters.enter(task, a)
  counters.run(task, Work(400, [(:instructions, 800), (:l3_misses, 40)]))
  counters.enter(task, b)
  counters.run(task, Work(200, [(:instructions, 600), (:l3_misses, 100)]))
  counters.leave(task, b)
  counters.leave(task, a)

  expect row(counters, :one(task), :whole) == "800 | 1,500 | ~160 | 80 in 400"
  expect row(counters, :one(task), :in_all(a)) == "600 | 1,400 | ~140 | 70 in 300"
  expect row(counters, :one(task), :own(a)) == "400 | 800 | ~40 | 20 in 200"
  expect row(counters, :one(task), :in_all(b)) == "200 | 600 | ~100 | 50 in 100"
  expect row(counters, :one(task), :own(b)) == "200 | 600 | ~100 | 50 in 100"
  expect row(counters, :one(task), :outside) == "200 | 100 | ~20 | 10 in 100"
  expect counters.read_part(:one(task), :in_all(a), [:l3_misses]).total(:l3_misses)
    == :estimate(Estimate { value: 140, at_least: 70, at_most: 370 })
}

test "a recursive visit counts each cycle once, even while it's under way" (seed: Int) {
  var counters = two_rounds(seed)
  task = counters.add_task()
  (a, b) = (counters.add_region(), counters.add_region())
  for (region, cycles) in [(a, 10), (b, 20), (a, 40)] {
    counters.enter(task, region)
    counters.run(task, Work(cycles, []))
  }

  expect counters.leave(task, b) fails NotInnermost { .. }
  counters.leave(task, a)
  counters.run(task, Work(80, []))
  counters.leave(task, b)
  counters.run(task, Work(160, []))

  for (region, in_all, own, entries) in [(a, 310, 210, 2), (b, 140, 100, 1)] {
    expect cycles_in(counters, :one(task), :in_all(region)) == in_all
    expect cycles_in(counters, :one(task), :own(region)) == own
    expect counters.entry_count(:one(task), region) == entries
  }

  counters.leave(task, a)
  expect counters.leave(task, a) fails NotInnermost { .. }
}

test "a task stays in its region while it's switched out, and no other task is charged to it" {
  var counters = Juggler(demo.groups)
  (first, second) = (counters.add_task(), counters.add_task())
  a = counters.add_region()
  counters.enter(first, a)
  for _ in 0..1000 {
    counters.run(first, Work(100_000, [(:instructions, 400_000)]))
    counters.run(second, Work(70_000, [(:instructions, 70_000)]))
  }

  for tasks in [Tasks.all, :listed([first, second, first])] {
    expect instructions_in(counters, tasks, :in_all(a)) == :exact(400_000_000)
    expect instructions_in(counters, tasks, :outside) == :exact(70_000_000)
    expect instructions_in(counters, tasks, :whole) == :exact(470_000_000)
  }

  expect instructions_in(counters, :one(second), :in_all(a)) == :exact(0)
  for part in [Part.whole, :in_all(a), :own(a), :outside] {
    expect instructions_in(counters, :listed([]), part) == :exact(0)
  }
}

test "putting each piece of work in a region changes no figure, and the region has them all" {
  var marked = Juggler([
    helpers.pinned_instructions,
    Group { events: [:branches, :branch_misses] },
    helpers.cache,
  ])

  (editor, region, backup) = (marked.add_task(), marked.add_region(), marked.add_task())
  var unmarked = copy marked
  typing = Work(50_000, [(:instructions, 90_000), (:branches, 12_000), (:branch_misses, 600)])
  copying = Work(80_000, [(:instructions, 30_000), (:l3_reads, 4000), (:l3_misses, 3000)])
  for _ in 0..100 {
    for (task, work) in [(editor, typing), (backup, copying)] {
      unmarked.run(task, work)
      marked.enter(task, region)
      marked.run(task, work)
      marked.leave(task, region)
    }
  }

  for task in [editor, backup] {
    report = "{unmarked.report(task)}"
    expect "{marked.report(task)}" == report
    expect "{marked.report_part(:one(task), :in_all(region))}" == report
    expect "{marked.report_part(:one(task), :own(region))}" == report
  }

  expect "{marked.read(backup, [:l3_reads, :l3_misses]).ratio(:l3_misses, :l3_reads)}" == "~0.7500"
  expect marked.entry_count(:all, region) == 200
}

test "a short region misses a group, and one that's never entered has exact zeros" (seed: Int) {
  var counters = two_rounds(seed)
  task = counters.add_task()
  (a, b) = (counters.add_region(), counters.add_region())
  counters.enter(task, a)
  counters.run(task, Work(50, [(:l3_misses, 10), (:useful_prefetches, 10)]))
  counters.leave(task, a)
  counters.run(task, Work(350, []))

  in_a = rotated.map(event => "{counters.read_part(:one(task), :in_all(a), [event]).total(event)}")
  whole = rotated.map(event => "{counters.read(task, [event]).total(event)}")
  expect in_a.sorted() == ["10", "unobserved"] and whole.sorted() == ["~0", "~20"]
  expect counters.entry_count(:one(task), b) == 0
  for part in [Part.in_all(b), :own(b)] {
    expect row(counters, :one(task), part) == "0 | 0 | 0 | 0 in 0"
  }

  for part in [Part.whole, :in_all(a), :own(a), :in_all(b), :own(b), :outside] {
    expect counters.read_part(:one(task), part, rotated) fails NotMeasured { .. }
  }
}

test "the counts of several tasks are pooled, and then scaled once" (seed: Int) {
  var counters = two_rounds(seed)
  (long, short) = (counters.add_task(), counters.add_task())
  counters.run(long, Work(200, [(:l3_misses, 100), (:useful_prefetches, 100)]))
  counters.run(short, Work(100, [(:l3_misses, 10), (:useful_prefetches, 10)]))
  by_short = rotated.sorted_by(event => counters.read(short, [event]).coverage.observed_cycles)
  (missed, seen) = (by_short[0], by_short[1])

  both = counters.read_part(:listed([long, short]), :whole, [seen])
  expect both.coverage == Coverage { observed_cycles: 200, task_cycles: 300 }
  expect both.total(seen) == :estimate(Estimate { value: 90, at_least: 60, at_most: 160 })
  one = counters.read_part(:all, :whole, [missed])
  expect one.coverage == Coverage { observed_cycles: 100, task_cycles: 300 }
  expect one.total(missed) == :estimate(Estimate { value: 150, at_least: 50, at_most: 250 })
}

test "short tasks give cache figures when they're read together" {
  var counters = Juggler(demo.groups)
  work = Work(8000, [(:instructions, 16_000), (:l3_reads, 400), (:l3_misses, 100)])
  for _ in 0..1200 { counters.run(counters.add_task(), work) }

  lines = squeezed("{counters.report_part(:all, :whole)}")
  expect lines.has("0 instructions 19,200,000 exact 9,600,000 (100.0%)")
  expect lines.has("7 l3_misses ~120,000 estimate 776,000 (8.0%)")
  cache = counters.read_part(:all, :whole, [:l3_reads, :l3_misses])
  expect "{cache.ratio(:l3_misses, :l3_reads)}" == "~0.2500"
}

test "a report's lines for the group `any` go by the chosen cycles" (seed: Int) {
  var counters = Juggler(relay, 100, seed)
  task = counters.add_task()
  (short, long) = (counters.add_region(), counters.add_region())
  for (region, cycles) in [(short, 50), (long, 150)] {
    counters.enter(task, region)
    counters.run(task, Work(cycles, [(:instructions, 2 * cycles)]))
    counters.leave(task, region)
  }

  // One group saw all of the short region, so its own line is exact.
  expect counters.report_part(:all, :own(short)).throughout.is_empty()
  throughout = counters.report_part(:all, :own(long)).throughout
  expect throughout.size == 1 and throughout[0].total(:instructions) == :exact(300)
}

test "a copy has each task still inside its regions, and goes its own way" {
  var original = two_rounds(0)
  task = original.add_task()
  region = original.add_region()
  original.enter(task, region)
  original.run(task, Work(10, []))
  var twin = copy original
  original.leave(task, region)
  original.run(task, Work(20, []))
  twin.run(task, Work(40, []))
  twin.leave(task, region)
  expect [Part.own(region), :outside].map(part => cycles_in(original, :all, part)) == [10, 20]
  expect [Part.own(region), :outside].map(part => cycles_in(twin, :all, part)) == [50, 0]
}
