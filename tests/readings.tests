// Readings of a task's whole run: which totals are exact, estimated or unobserved.

import juggler { Coverage, Estimate, Event, Group, Juggler, NotInReading, NotMeasured, Work }
import ./helpers { in_order, overlapping, steady, two_rounds }

test "a pinned event is exact across wraps and task switches" {
  var counters = Juggler(overlapping)
  busy = counters.add_task()
  quiet = counters.add_task()
  for _ in 0..100 {
    counters.run(busy, Work(123_457, [(:instructions, 493_827)]))
    counters.run(quiet, Work(999, [(:instructions, 1)]))
  }

  expect counters.read(busy, [:instructions]).total(:instructions) == :exact(49_382_700)
  expect counters.read(quiet, [:instructions]).total(:instructions) == :exact(100)
}

test "a rotated group is scaled, and says how long it was observed" {
  var counters = Juggler(overlapping, turn_cycles: 1000)
  task = counters.add_task()
  counters.run(task, steady(10_000))
  cache = counters.read(task, [:l3_reads, :l3_misses])
  expect counters.round_count() == 2
  expect cache.coverage == Coverage { observed_cycles: 5000, task_cycles: 10_000 }
  expect cache.total(:l3_misses) == :estimate(Estimate { value: 200, at_least: 100, at_most: 5100 })
  expect cache.ratio(:l3_misses, :l3_reads) == :estimate(0.2)
  expect cache.per_cycle(:l3_reads) == :estimate(0.1)
  expect counters.read(task, [:instructions]).per_cycle(:instructions) == :exact(3.0)
}

test "a task that ends in its first turn has some exact figures, and some that are unobserved" {
  var counters = Juggler(overlapping, turn_cycles: 1000, seed: in_order)
  task = counters.add_task()
  counters.run(task, steady(1000))
  expect counters.read(task, [:l3_misses]).total(:l3_misses) == :exact(20)
  expect counters.read(task, [:useful_prefetches]).total(:useful_prefetches) == :unobserved
}

test "a burst while a group is off is missed by its estimate, but not by its bounds" {
  var counters = Juggler(overlapping, turn_cycles: 1000, seed: in_order)
  task = counters.add_task()
  counters.run(task, Work(1000, []))
  counters.run(task, Work(1000, [(:l3_misses, 1000)]))
  expect counters.read(task, [:l3_misses]).total(:l3_misses)
    == :estimate(Estimate { value: 0, at_least: 0, at_most: 1000 })
}

test "there's no figure for what wasn't measured together" {
  var counters = Juggler(overlapping)
  task = counters.add_task()
  counters.run(task, steady(100_000))
  expect counters.read(task, [:l3_misses, :useful_prefetches]) fails NotMeasured { .. }
  expect counters.read(task, [:divides]) fails NotMeasured { .. }
  expect counters.read(task, [:l3_misses]).ratio(:l3_misses, :instructions) fails NotInReading {
    event: :instructions,
  }
}

test "work of no cycles changes nothing" {
  var counters = Juggler(overlapping)
  task = counters.add_task()
  counters.run(task, Work(0, []))
  expect counters.read(task, [:useful_prefetches]).total(:useful_prefetches) == :exact(0)
}

test "an estimate's upper bound goes by its own event's top speed" {
  event = each(Event.all)

  // Every event is shut out by one of these two groups, which then has the first round.
  crowd: List<Event> = if event.max_per_cycle == 1 {
    [:instructions, :micro_ops, :branches, :integer_ops]
  } else {
    [:calls, :divides, :page_walks, :l3_misses]
  }

  var counters =
    Juggler([Group { events: crowd }, Group { events: [event] }], turn_cycles: 1000, seed: in_order)
  task = counters.add_task()
  counters.run(task, Work(1250, [(event, 500)]))
  expect counters.read(task, [event]).total(event)
    == :estimate(Estimate { value: 500, at_least: 100, at_most: 100 + event.max_per_cycle * 1000 })
}

test "a pinned event that's read with rotated ones keeps to their cycles" {
  var counters = Juggler(overlapping, turn_cycles: 1000, seed: in_order)
  task = counters.add_task()
  mixed = [Event.instructions, :useful_prefetches]
  counters.run(task, Work(1000, [(:instructions, 3000)]))
  expect counters.read(task, mixed).total(:instructions) == :unobserved

  counters.run(task, Work(1000, [(:instructions, 100)]))
  expect counters.read(task, mixed).total(:instructions)
    == :estimate(Estimate { value: 200, at_least: 100, at_most: 4100 })
  expect counters.read(task, [:instructions]).total(:instructions) == :exact(3100)
}

// In two_rounds with seed 2, this fills the cache's first turn.
fn three_reads() -> Work { Work(100, [(:l3_reads, 3), (:l3_misses, 1)]) }

// The missed cycles' shares are 1.5 and 0.5, and each is rounded to the even number.
test "an estimate that falls on a tie can go up or down" {
  var counters = two_rounds(2, helpers.cache)
  task = counters.add_task()
  counters.run(task, three_reads())
  counters.run(task, Work(50, []))
  reading = counters.read(task, [:l3_reads, :l3_misses])
  expect reading.coverage == Coverage { observed_cycles: 100, task_cycles: 150 }
  expect "{reading.total(:l3_reads)}" == "~5" and "{reading.total(:l3_misses)}" == "~1"
  expect "{reading.ratio(:l3_misses, :l3_reads)}" == "~0.3333"
}

test "a reading or a report that's kept doesn't change as its task runs on and ends" {
  var counters = two_rounds(2, helpers.cache)
  task = counters.add_task()
  counters.run(task, three_reads())
  (reading, report) = (counters.read(task, [:l3_reads, :l3_misses]), counters.report(task))
  printed = "{report}"

  counters.run(task, Work(50, []))
  counters.end_task(task)
  expect reading.total(:l3_reads) == :exact(3) and reading.total(:l3_misses) == :exact(1)
  expect reading.coverage == Coverage { observed_cycles: 100, task_cycles: 100 }
  expect "{report}" == printed
}
