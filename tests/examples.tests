import juggler {
  Coverage, Estimate, Event, Group, Juggler, NeverFits, NotInReading, NotMeasured, Work,
}
import ./helpers { in_order, overlapping, steady }

test "a pinned event is exact across wraps and task switches" {
  var counters = Juggler(overlapping)
  busy = counters.add_task()
  quiet = counters.add_task()
  for _ in 0..100 {
    counters.run(busy, Work(123_457, [(:instructions, 493_827)]))
    counters.run(quiet, Work(999, [(:instructions, 1)]))
  }

  expect counters.read(busy, [:instructions]).total(:instructions) == :exact(49_382_700)
  expect counters.read(quiet, [:instructions]).total(:instructions) == :exact(100)
}

test "a rotated group is scaled, and says how long it was observed" {
  var counters = Juggler(overlapping, turn_cycles: 1000)
  task = counters.add_task()
  counters.run(task, steady(10_000))
  cache = counters.read(task, [:l3_reads, :l3_misses])
  expect counters.round_count() == 2
  expect cache.coverage == Coverage { observed_cycles: 5000, task_cycles: 10_000 }
  expect cache.total(:l3_misses) == :estimate(Estimate { value: 200, at_least: 100, at_most: 5100 })
  expect cache.ratio(:l3_misses, :l3_reads) == :estimate(0.2)
  expect cache.per_cycle(:l3_reads) == :estimate(0.1)
  expect counters.read(task, [:instructions]).per_cycle(:instructions) == :exact(3.0)
}

test "a task that ends in its first turn has some exact figures, and some that are unobserved" {
  var counters = Juggler(overlapping, turn_cycles: 1000, seed: in_order)
  task = counters.add_task()
  counters.run(task, steady(1000))
  expect counters.read(task, [:l3_misses]).total(:l3_misses) == :exact(20)
  expect counters.read(task, [:useful_prefetches]).total(:useful_prefetches) == :unobserved
}

test "a burst while a group is off is missed by its estimate, but not by its bounds" {
  var counters = Juggler(overlapping, turn_cycles: 1000, seed: in_order)
  task = counters.add_task()
  counters.run(task, Work(1000, []))
  counters.run(task, Work(1000, [(:l3_misses, 1000)]))
  expect counters.read(task, [:l3_misses]).total(:l3_misses)
    == :estimate(Estimate { value: 0, at_least: 0, at_most: 1000 })
}

test "there's no figure for what wasn't measured together" {
  var counters = Juggler(overlapping)
  task = counters.add_task()
  counters.run(task, steady(100_000))
  expect counters.read(task, [:l3_misses, :useful_prefetches]) fails NotMeasured { .. }
  expect counters.read(task, [:divides]) fails NotMeasured { .. }
  expect counters.read(task, [:l3_misses]).ratio(:l3_misses, :instructions) fails NotInReading {
    event: :instructions,
  }
}

test "a group that can never fit is refused at the start" {
  expect Juggler(
    overlapping + [Group { events: [:return_misses, :icache_misses] }]
  ) fails NeverFits { index: 3, reason: :by_itself, .. }
}

test "work of no cycles changes nothing" {
  var counters = Juggler(overlapping)
  task = counters.add_task()
  counters.run(task, Work(0, []))
  expect counters.read(task, [:useful_prefetches]).total(:useful_prefetches) == :exact(0)
}

test "a report marks its estimates, and says how long each figure was observed" {
  var counters = Juggler(overlapping, turn_cycles: 1000, seed: in_order)
  task = counters.add_task()
  counters.run(task, steady(3000))
  expect "{counters.report(task)}".lines() == [
    "group  event               total  figure    cycles observed",
    "    0  instructions        9,000  exact      3,000 (100.0%)",
    "    1  l3_reads             ~300  estimate    2,000 (66.6%)",
    "    1  l3_misses             ~60  estimate    2,000 (66.6%)",
    "    2  instructions       ~9,000  estimate    1,000 (33.3%)",
    "    2  useful_prefetches      ~0  estimate    1,000 (33.3%)",
  ]
}

test "an event that rotated groups keep on between them is reported exactly" {
  var counters = Juggler(
    [
      Group { events: [:instructions, :l3_misses] },
      Group { events: [:instructions, :useful_prefetches] },
    ],
    turn_cycles: 1000,
    seed: in_order,
  )

  task = counters.add_task()
  counters.run(task, Work(1000, [(:instructions, 100)]))
  counters.run(task, Work(1000, [(:instructions, 300)]))
  expect "{counters.report(task)}".lines() == [
    "group  event              total  figure    cycles observed",
    "    0  instructions        ~200  estimate    1,000 (50.0%)",
    "    0  l3_misses             ~0  estimate    1,000 (50.0%)",
    "    1  instructions        ~600  estimate    1,000 (50.0%)",
    "    1  useful_prefetches     ~0  estimate    1,000 (50.0%)",
    "  any  instructions         400  exact      2,000 (100.0%)",
  ]
}

test "an estimate's upper bound goes by its own event's top speed" {
  event = each(Event.all)

  // Every event is shut out by one of these two groups, which then has the first round.
  crowd: List<Event> = if event.max_per_cycle == 1 {
    [:instructions, :micro_ops, :branches, :integer_ops]
  } else {
    [:calls, :divides, :page_walks, :l3_misses]
  }

  var counters =
    Juggler([Group { events: crowd }, Group { events: [event] }], turn_cycles: 1000, seed: in_order)
  task = counters.add_task()
  counters.run(task, Work(1250, [(event, 500)]))
  expect counters.read(task, [event]).total(event)
    == :estimate(Estimate { value: 500, at_least: 100, at_most: 100 + event.max_per_cycle * 1000 })
}

test "ratios are right for counts that have outgrown 32 bits" {
  var counters = Juggler([Group { events: [:micro_ops, :instructions] }], turn_cycles: 1 << 40)
  task = counters.add_task()
  counters.run(task, Work(1 << 33, [(:micro_ops, 5 << 33), (:instructions, 2 << 33)]))
  reading = counters.read(task, [:micro_ops, :instructions])
  expect reading.ratio(:micro_ops, :instructions) == :exact(2.5)
  expect reading.ratio(:instructions, :micro_ops) == :exact(0.4)
  expect reading.per_cycle(:micro_ops) == :exact(5.0)
}

test "a failure's message names its events" {
  expect "{NotMeasured { events: [:loads, :divides] }}" == "not measured together: loads, divides"
  expect "{NotInReading { event: :loads }}" == "the reading doesn't include loads"
  expect "{juggler.TooFrequent { event: :loads }}"
    == "the work has too many loads: the most is 2 in a cycle"
}

test "each of many rounds gets its own turn, and its own counts" {
  // Each group takes all four counters, so it's alone in its round.
  var groups = List<Group>()
  for first in [Event.return_misses, :icache_misses, :itlb_misses, :fetch_stalls, :atomics] {
    for second in [Event.divides, :calls, :float_ops, :vector_ops] {
      for third in [Event.page_walks, :l2_misses, :dtlb_misses, :loads] {
        groups.push(Group { events: [first, second, third, :l3_misses] })
      }
    }
  }

  var counters = Juggler(groups, turn_cycles: 100)
  task = counters.add_task()
  for turn in 0..80 { counters.run(task, Work(100, [(:l3_misses, turn)])) }
  readings = groups.map(group => counters.read(task, group.events))
  expect counters.round_count() == 80
  expect readings.all(reading => reading.coverage.observed_cycles == 100)
  expect readings.map(reading => reading.counts[3].observed).sorted()
    == List.filled_by(80, turn => turn)
}

test "a pinned event that's read with rotated ones keeps to their cycles" {
  var counters = Juggler(overlapping, turn_cycles: 1000, seed: in_order)
  task = counters.add_task()
  mixed = [Event.instructions, :useful_prefetches]
  counters.run(task, Work(1000, [(:instructions, 3000)]))
  expect counters.read(task, mixed).total(:instructions) == :unobserved

  counters.run(task, Work(1000, [(:instructions, 100)]))
  expect counters.read(task, mixed).total(:instructions)
    == :estimate(Estimate { value: 200, at_least: 100, at_most: 4100 })
  expect counters.read(task, [:instructions]).total(:instructions) == :exact(3100)
}

// The tolerance is five standard deviations.
test "events that happen once in each lap are seen by every group" {
  var counters = Juggler(overlapping, turn_cycles: 1000)
  task = counters.add_task()
  lap = Work(2000, [(:l3_reads, 1), (:l3_misses, 1), (:useful_prefetches, 1)])
  for _ in 0..500 { counters.run(task, lap) }
  cache = counters.read(task, [:l3_reads, :l3_misses])
  expect cache.ratio(:l3_misses, :l3_reads) == :estimate(1.0)
  for event in [Event.l3_misses, :useful_prefetches] {
    expect counters.read(task, [event]).total(event) is :estimate(guess)
      and (guess.value - 500).abs() <= 112
  }
}
