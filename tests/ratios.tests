// Ratios at their edges: a divisor of 0, for certain or only while it was observed, and large
// counts.

import juggler { Group, Juggler, Part, Ratio, Reading, Tasks, Work }
import ./helpers { cache, two_rounds }

fn idle(cycles: Size) -> Work { Work(cycles, []) }

fn half_missed() -> Work { Work(100, [(:l3_reads, 100), (:l3_misses, 50)]) }

fn miss_rate(reading: Reading) -> Ratio { reading.ratio(:l3_misses, :l3_reads) }

test "a task whose reads all went unobserved isn't said to have made none" {
  (seed, reads, misses, rate) = each((0, "~0", "~0", "~undefined"), (2, "~200", "~100", "~0.5000"))
  var counters = two_rounds(seed, cache)
  task = counters.add_task()
  counters.run(task, half_missed())
  counters.run(task, idle(100))
  reading = counters.read(task, cache.events)
  expect reading.coverage.observed_cycles == 100 and reading.coverage.task_cycles == 200
  expect "{reading.total(:l3_reads)}" == reads and "{reading.total(:l3_misses)}" == misses
  expect "{miss_rate(reading)}" == rate
}

test "a divisor of 0 in some of the cycles is a guess, whatever the dividend" (seed: Int) {
  var counters = two_rounds(seed, cache)
  task = counters.add_task()
  counters.run(task, Work(200, [(:l3_misses, 100)]))
  reading = counters.read(task, cache.events)
  expect "{miss_rate(reading)}" == "~undefined"
  expect "{reading.ratio(:l3_reads, :l3_misses)}" == "~0.0000"
  expect "{reading.per_cycle(:l3_misses)}" == "~0.5000"
}

test "a ratio is plain undefined until one cycle is missed" {
  var counters = two_rounds(2, cache)
  task = counters.add_task()
  fresh = counters.read(task, cache.events)
  expect miss_rate(fresh) == :undefined and fresh.per_cycle(:l3_reads) == :undefined

  counters.run(task, idle(100))
  known = miss_rate(counters.read(task, cache.events))
  expect known == :undefined and "{known}" == "undefined"

  counters.run(task, idle(1))
  guessed = miss_rate(counters.read(task, cache.events))
  expect guessed != known and guessed == :undefined_estimate and "{guessed}" == "~undefined"
}

test "a ratio with no observed cycle is unobserved" {
  var counters = two_rounds(0, cache)
  task = counters.add_task()
  counters.run(task, idle(100))
  expect miss_rate(counters.read(task, cache.events)) == :unobserved
}

fn miss_rates(counters: Juggler, tasks: Tasks, parts: [Part]) -> List<Text> {
  parts.map(part => "{miss_rate(counters.read_part(tasks, part, cache.events))}")
}

test "each part's ratio goes by its own cycles, even after its task has ended" {
  var counters = two_rounds(2, cache)
  task = counters.add_task()
  (a, b) = (counters.add_region(), counters.add_region())
  for (region, work) in [(a, idle(100)), (b, half_missed())] {
    counters.enter(task, region)
    counters.run(task, work)
    counters.leave(task, region)
  }

  parts = [Part.in_all(a), :in_all(b), :outside, :whole]
  expected: List<Text> = ["undefined", "unobserved", "undefined", "~undefined"]
  expect miss_rates(counters, :one(task), parts) == expected
  counters.end_task(task)
  expect miss_rates(counters, :all, parts) == expected
}

test "ratios are right for counts that have outgrown 32 bits" {
  var counters = Juggler([Group { events: [:micro_ops, :instructions] }], turn_cycles: 1 << 40)
  task = counters.add_task()
  counters.run(task, Work(1 << 33, [(:micro_ops, 5 << 33), (:instructions, 2 << 33)]))
  reading = counters.read(task, [:micro_ops, :instructions])
  expect reading.ratio(:micro_ops, :instructions) == :exact(2.5)
  expect reading.ratio(:instructions, :micro_ops) == :exact(0.4)
  expect reading.per_cycle(:micro_ops) == :exact(5.0)
}
