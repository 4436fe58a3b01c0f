// Marking regions, and reading the parts of a run.

import juggler { Group, Juggler, NotInnermost }

// The two rotated groups both need counter 3, so they take turns.
fn two_rounds(seed: Int) -> Juggler {
  groups = [
    Group { events: [:instructions], is_pinned: true },
    Group { events: [:l3_misses] },
    Group { events: [:useful_prefetches] },
  ]

  Juggler(groups, 100, seed)
}

test "a task can leave only its own innermost region" {
  var counters = two_rounds(0)
  (task, other) = (counters.add_task(), counters.add_task())
  (a, b) = (counters.add_region(), counters.add_region())
  for region in [a, b, a] { counters.enter(task, region) }
  expect counters.leave(other, a) fails NotInnermost { innermost: none, .. }
  expect counters.leave(task, b) fails NotInnermost { innermost: some(_), .. }
  for region in [a, b, a] { counters.leave(task, region) }
  expect counters.leave(task, a) fails NotInnermost { innermost: none, .. }
}

test "a refusal to leave names both regions" {
  var counters = two_rounds(0), messages = List<Text>()
  task = counters.add_task()
  (a, b) = (counters.add_region(), counters.add_region())
  counters.leave(task, b) catch refused { messages.push("{refused}") }
  counters.enter(task, a)
  counters.leave(task, b) catch refused { messages.push("{refused}") }
  expect messages == [
    "can't leave region 1: the task isn't in any region",
    "can't leave region 1: the task's innermost is region 0",
  ]
}

test "entries are added up over the chosen tasks, each taken once" {
  var counters = two_rounds(0)
  tasks = List.filled_by(3, _ => counters.add_task())
  (a, b) = (counters.add_region(), counters.add_region())
  counters.enter(tasks[0], a)
  for _ in 0..10 { counters.enter(tasks[1], a) }
  for _ in 0..100 {
    counters.enter(tasks[2], a)
    counters.leave(tasks[2], a)
  }

  expect tasks.map(task => counters.entry_count(:one(task), a)) == [1, 10, 100]
  expect counters.entry_count(:listed([tasks[2], tasks[0], tasks[2]]), a) == 101
  expect counters.entry_count(:listed([]), a) == 0
  expect counters.entry_count(:all, a) == 111
  expect counters.entry_count(:all, b) == 0
}
