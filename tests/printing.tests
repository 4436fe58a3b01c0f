// What a reading holds is proved. These test that printed reports and ratios say the same, and what
// the failures' messages are.

import juggler { Event, Group, Juggler, NotInReading, NotMeasured, Reading, TooFrequent, Work }
import random
import ./helpers { in_order, overlapping, relay, squeezed, steady, two_rounds }

test "a report marks its estimates, and says how long each figure was observed" {
  var counters = Juggler(overlapping, turn_cycles: 1000, seed: in_order)
  task = counters.add_task()
  counters.run(task, steady(3000))
  expect "{counters.report(task)}".lines() == [
    "group  event               total  figure    cycles observed",
    "    0  instructions        9,000  exact      3,000 (100.0%)",
    "    1  l3_reads             ~300  estimate    2,000 (66.6%)",
    "    1  l3_misses             ~60  estimate    2,000 (66.6%)",
    "    2  instructions       ~9,000  estimate    1,000 (33.3%)",
    "    2  useful_prefetches      ~0  estimate    1,000 (33.3%)",
  ]
}

test "an event that rotated groups keep on between them is reported exactly" {
  var counters = Juggler(relay, turn_cycles: 1000, seed: in_order)
  task = counters.add_task()
  counters.run(task, Work(1000, [(:instructions, 100)]))
  counters.run(task, Work(1000, [(:instructions, 300)]))
  expect "{counters.report(task)}".lines() == [
    "group  event              total  figure    cycles observed",
    "    0  instructions        ~200  estimate    1,000 (50.0%)",
    "    0  l3_misses             ~0  estimate    1,000 (50.0%)",
    "    1  instructions        ~600  estimate    1,000 (50.0%)",
    "    1  useful_prefetches     ~0  estimate    1,000 (50.0%)",
    "  any  instructions         400  exact      2,000 (100.0%)",
  ]
}

test "a report for all tasks can have an exact total that neither task's own has" {
  var counters = Juggler(relay, turn_cycles: 100, seed: 0)
  tasks = [counters.add_task(), counters.add_task()]
  for at, instructions in [100, 300] {
    counters.run(tasks[at], Work(100, [(:instructions, instructions)]))
    expect not squeezed("{counters.report(tasks[at])}").any(line => line.starts_with("any"))
  }

  expected: List<Text> = [
    "group event total figure cycles observed",
    "0 instructions ~600 estimate 100 (50.0%)",
    "0 l3_misses ~0 estimate 100 (50.0%)",
    "1 instructions ~200 estimate 100 (50.0%)",
    "1 useful_prefetches ~0 estimate 100 (50.0%)",
    "any instructions 400 exact 200 (100.0%)",
  ]

  expect squeezed("{counters.report_part(:all, :whole)}") == expected
  for task in tasks { counters.end_task(task) }
  expect squeezed("{counters.report_part(:all, :whole)}") == expected
}

fn line_for(group: Str, reading: Reading, event: Event) -> Text {
  figure = match reading.total(event) {
    :exact(total) => "{total.with_commas()} exact"
    :estimate(guess) => "~{guess.value.with_commas()} estimate"
    :unobserved => "unobserved none"
  }

  observed = reading.coverage.observed_cycles
  whole = reading.coverage.task_cycles
  tenths = if whole == 0 { 1000 } else { observed * 1000 / whole }
  "{group} {event.name} {figure} {observed.with_commas()} ({tenths / 10}.{tenths % 10}%)"
}

// Every group has the first event, so it's on for the whole run even when no group is.
test "a report prints each group's figures, and then the exact total that they share" (seed: u64) {
  var rng = random.new(seed)
  common = [Event.instructions, :micro_ops, :branches][rng.below(3)]
  others = rng.sample(Event.all.filter(event => event != common), 1 + rng.below(12))
  groups = others.map(event => Group { events: [common, event] })
  turn_cycles = [1, 1000, 10_007, 300_000][rng.below(4)]
  var counters = Juggler(groups, turn_cycles)
  task = counters.add_task()
  for _ in 0..5 {
    readings = groups.map(group => counters.read(task, group.events))
    var expected: List<Text> = ["group event total figure cycles observed"]
    for index, group in groups {
      for event in group.events { expected.push(line_for("{index}", readings[index], event)) }
    }

    if readings.all(reading => reading.total(common) is not :exact(_)) {
      expected.push(line_for("any", counters.read(task, [common]), common))
    }

    expect squeezed("{counters.report(task)}") == expected

    cycles = rng.below(6 * turn_cycles)
    counters.run(task, Work(cycles, Event.all.map(event => (event, Size(rng.below(cycles + 1))))))
  }
}

test "a long run's report keeps its exact totals, in the data sheet's order" {
  var counters = Juggler(
    [
      Group { events: [:branches, :instructions, :l3_misses] },
      Group { events: [:branches, :instructions, :useful_prefetches] },
    ],
    turn_cycles: 1_000_000_000,
    seed: 2,  // This gives the third turn to group 0.
  )

  task = counters.add_task()
  counters.run(task, Work(3_000_000_000, [(:instructions, 9_000_000_003), (:branches, 6)]))
  expect squeezed("{counters.report(task)}") == [
    "group event total figure cycles observed",
    "0 branches ~6 estimate 2,000,000,000 (66.6%)",
    "0 instructions ~9,000,000,003 estimate 2,000,000,000 (66.6%)",
    "0 l3_misses ~0 estimate 2,000,000,000 (66.6%)",
    "1 branches ~6 estimate 1,000,000,000 (33.3%)",
    "1 instructions ~9,000,000,003 estimate 1,000,000,000 (33.3%)",
    "1 useful_prefetches ~0 estimate 1,000,000,000 (33.3%)",
    "any instructions 9,000,000,003 exact 3,000,000,000 (100.0%)",
    "any branches 6 exact 3,000,000,000 (100.0%)",
  ]
}

test "a share of the cycles is never rounded up to the whole run" {
  whole = each(1001, 1 << 32, 1 << 60)
  expect "{juggler.Coverage { observed_cycles: whole - 1, task_cycles: whole }}".ends_with(
    "(99.9%)"
  )
}

test "a rare event's rate doesn't print like that of one that never happened" {
  events = [Event.loads, :l3_misses, :page_walks]
  var counters = Juggler([Group { events }])
  task = counters.add_task()
  counters.run(task, Work(100_000_000, [(:loads, 200_000_000), (:l3_misses, 4000)]))
  reading = counters.read(task, events)
  expect "{reading.ratio(:page_walks, :loads)}" == "0.0000"
  expect "{reading.ratio(:l3_misses, :loads)}" == "0.0000200"
  expect "{reading.per_cycle(:l3_misses)}" == "0.0000400"
}

test "a failure's message names its events" {
  expect "{NotMeasured { events: [:loads, :divides] }}" == "not measured together: loads, divides"
  expect "{NotInReading { event: :loads }}" == "the reading doesn't include loads"
  expect "{TooFrequent { event: :loads }}"
    == "the work has too many loads: the most is 2 in a cycle"
}

test "a refusal to leave names both regions" {
  var counters = two_rounds(0), messages = List<Text>()
  task = counters.add_task()
  (a, b) = (counters.add_region(), counters.add_region())
  counters.leave(task, b) catch refused { messages.push("{refused}") }
  counters.enter(task, a)
  counters.leave(task, b) catch refused { messages.push("{refused}") }
  expect messages == [
    "can't leave region 1: the task isn't in any region",
    "can't leave region 1: the task's innermost is region 0",
  ]
}
