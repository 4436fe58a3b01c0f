// The laws are about sessions that succeed, so these show that there are some, with each outcome.

import ./tests/helpers { cache, pinned_instructions, prefetch }

// Task 1 ends within the first turn, and task 0 runs for two.
fn following(ours: Size) -> Session {
  work = Work(100, [(:instructions, 300), (:l3_reads, 40), (:l3_misses, 10)])
  Session {
    groups: [cache, prefetch, pinned_instructions],
    turn_cycles: 100,
    seed: 0,  // This gives task 1's first turn to the cache.
    slices: [Slice { task: 0, work }, Slice { task: 1, work }, Slice { task: 0, work }],
    ours,
  }
}

test "a task that ends in its first turn has exact figures for that round" {
  expect any_total(following(1), cache.events, :l3_misses).0 == :exact(10)
  expect any_ratio(following(1), cache.events, :l3_misses, :l3_reads).0 == :exact(0.25)
  expect any_total(following(1), prefetch.events, :useful_prefetches).0 == :unobserved
}

test "a task that runs for a lap has seen every group" {
  expect any_total(following(0), cache.events, :l3_misses).0 is :estimate(guess)
    and guess.value == 20
  expect pinned_total(following(0), pinned_instructions, :instructions) == :exact(600)
  expect group_coverage(following(0), prefetch)
    == (Coverage { observed_cycles: 100, task_cycles: 200 }, 2)
}

test "a session can have marks, and a pinned group is exact in a part of it" {
  var session = following(0)
  session.slices[2].marks = [
    Mark { region: 1, is_entry: true },
    Mark { region: 0, is_entry: false },
  ]
  expect pinned_total(session, pinned_instructions, :instructions) == :exact(600)
  expect pinned_part_total(session, :all, :whole, pinned_instructions, :instructions).0
    == :exact(900)
  expect pinned_part_total(session, :all, :outside, pinned_instructions, :instructions).0
    == :exact(600)
}

test "a session can end tasks, and a pinned group is still exact for all of them" {
  var session = following(1)
  for edit slice in session.slices { slice.is_last = true }
  expect pinned_total(session, pinned_instructions, :instructions) == :exact(300)
  expect pinned_part_total(session, :all, :whole, pinned_instructions, :instructions).0
    == :exact(900)
}

test "a part's ratio can be undefined, or have a number" {
  var counters = Juggler([cache])
  counters.run(counters.add_task(), Work(100, [(:l3_reads, 40)]))
  expect any_part_ratio(counters, :all, :outside, cache.events, :l3_reads, :l3_misses) == :undefined
  expect any_part_ratio(counters, :all, :outside, cache.events, :l3_misses, :l3_reads)
    == :exact(0.0)
}

test "a run can be broken down by region" {
  var counters = Juggler([cache, prefetch, pinned_instructions], 100)
  task = counters.add_task()
  regions = [counters.add_region(), counters.add_region()]
  counters.run(task, Work(200, [(:l3_misses, 2)]))
  for region, count in [20, 200] {
    counters.enter(task, regions[region])
    counters.run(task, Work(200, [(:l3_misses, count)]))
  }

  parts = breakdown(counters, regions, :all, [:l3_misses])
  expect parts.whole.counts[0].observed == 111 and parts.outside.counts[0].observed == 1
  expect parts.own.map(own => own.counts[0].observed) == [10, 100]
}

test "tasks can be ended between two looks at all of them" {
  var counters = Juggler([cache, prefetch, pinned_instructions], 100)
  region = counters.add_region()
  tasks = List.filled_by(3, _ => counters.add_task())
  for task in tasks {
    counters.enter(task, region)
    counters.run(task, Work(150, [(:l3_misses, 30)]))
  }

  expect ending_keeps_reading(edit counters, tasks[1], :own(region), cache.events)
  expect ending_keeps_report(edit counters, tasks[0], :in_all(region))
  expect ending_keeps_entries(edit counters, tasks[2], region)
}
