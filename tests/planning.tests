// Which groups a new Juggler accepts, and what it makes of odd ones. groups.tests and planner.tests
// try the planner itself.

import juggler { Coverage, Group, Juggler, NeverFits, Work }
import ./helpers { misses, overlapping, squeezed }

test "a group that can never fit is refused at the start" {
  expect Juggler(
    overlapping + [Group { events: [:return_misses, :icache_misses] }]
  ) fails NeverFits { index: 3, reason: :by_itself, .. }
}

test "an empty group prints no line, and an event that's named twice prints two" {
  var counters =
    Juggler([Group { events: [] }, Group { events: [:instructions, :instructions] }, misses])
  task = counters.add_task()
  counters.run(task, Work(100, [(:instructions, 300), (:l3_misses, 7)]))
  report = counters.report(task)
  expect counters.round_count() == 1 and report.readings.size == 3
  expect squeezed("{report}") == [
    "group event total figure cycles observed",
    "1 instructions 300 exact 100 (100.0%)",
    "1 instructions 300 exact 100 (100.0%)",
    "2 l3_misses 7 exact 100 (100.0%)",
  ]
}

test "with no groups, only the cycles are measured" {
  var counters = Juggler([])
  task = counters.add_task()
  counters.run(task, Work(100, [(:instructions, 300)]))
  expect counters.round_count() == 1
  expect squeezed("{counters.report(task)}") == ["group event total figure cycles observed"]
  expect counters.read(task, []).coverage == Coverage { observed_cycles: 100, task_cycles: 100 }

  var message = ""
  _ = counters.read(task, [:instructions]) catch refused { message = "{refused}" }
  expect message == "not measured together: instructions"
}
