// What a reading holds is proved. These test that the printed report says the same.

import juggler { Event, Group, Juggler, Reading, Work }
import random
import ./helpers { squeezed }

fn line_for(group: Str, reading: Reading, event: Event) -> Text {
  figure = match reading.total(event) {
    :exact(total) => "{total.with_commas()} exact"
    :estimate(guess) => "~{guess.value.with_commas()} estimate"
    :unobserved => "unobserved none"
  }

  observed = reading.coverage.observed_cycles
  whole = reading.coverage.task_cycles
  tenths = if whole == 0 { 1000 } else { observed * 1000 / whole }
  "{group} {event.name} {figure} {observed.with_commas()} ({tenths / 10}.{tenths % 10}%)"
}

// Every group has the first event, so it's on for the whole run even when no group is.
test "a report prints each group's figures, and then the exact total that they share" (seed: u64) {
  var rng = random.new(seed)
  common = [Event.instructions, :micro_ops, :branches][rng.below(3)]
  others = rng.sample(Event.all.filter(event => event != common), 1 + rng.below(12))
  groups = others.map(event => Group { events: [common, event] })
  turn_cycles = [1, 1000, 10_007, 300_000][rng.below(4)]
  var counters = Juggler(groups, turn_cycles)
  task = counters.add_task()
  for _ in 0..5 {
    readings = groups.map(group => counters.read(task, group.events))
    var expected: List<Text> = ["group event total figure cycles observed"]
    for index, group in groups {
      for event in group.events { expected.push(line_for("{index}", readings[index], event)) }
    }

    if readings.all(reading => reading.total(common) is not :exact(_)) {
      expected.push(line_for("any", counters.read(task, [common]), common))
    }

    expect squeezed("{counters.report(task)}") == expected

    cycles = rng.below(6 * turn_cycles)
    counters.run(task, Work(cycles, Event.all.map(event => (event, Size(rng.below(cycles + 1))))))
  }
}

test "a long run's report keeps its exact totals, in the data sheet's order" {
  var counters = Juggler(
    [
      Group { events: [:branches, :instructions, :l3_misses] },
      Group { events: [:branches, :instructions, :useful_prefetches] },
    ],
    turn_cycles: 1_000_000_000,
    seed: 2,  // This gives the third turn to group 0.
  )

  task = counters.add_task()
  counters.run(task, Work(3_000_000_000, [(:instructions, 9_000_000_003), (:branches, 6)]))
  expect squeezed("{counters.report(task)}") == [
    "group event total figure cycles observed",
    "0 branches ~6 estimate 2,000,000,000 (66.6%)",
    "0 instructions ~9,000,000,003 estimate 2,000,000,000 (66.6%)",
    "0 l3_misses ~0 estimate 2,000,000,000 (66.6%)",
    "1 branches ~6 estimate 1,000,000,000 (33.3%)",
    "1 instructions ~9,000,000,003 estimate 1,000,000,000 (33.3%)",
    "1 useful_prefetches ~0 estimate 1,000,000,000 (33.3%)",
    "any instructions 9,000,000,003 exact 3,000,000,000 (100.0%)",
    "any branches 6 exact 3,000,000,000 (100.0%)",
  ]
}

test "a share of the cycles is never rounded up to the whole run" {
  whole = each(1001, 1 << 32, 1 << 60)
  expect "{juggler.Coverage { observed_cycles: whole - 1, task_cycles: whole }}".ends_with(
    "(99.9%)"
  )
}

test "a rare event's rate doesn't print like that of one that never happened" {
  events = [Event.loads, :l3_misses, :page_walks]
  var counters = Juggler([Group { events }])
  task = counters.add_task()
  counters.run(task, Work(100_000_000, [(:loads, 200_000_000), (:l3_misses, 4000)]))
  reading = counters.read(task, events)
  expect "{reading.ratio(:page_walks, :loads)}" == "0.0000"
  expect "{reading.ratio(:l3_misses, :loads)}" == "0.0000200"
  expect "{reading.per_cycle(:l3_misses)}" == "0.0000400"
}
