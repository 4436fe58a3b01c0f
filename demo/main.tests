import juggler { Part, Tasks }
import system { FakeLog, FakeStdout }
import /tests/helpers { instructions_in, squeezed }

test "the demo measures every event" {
  expect Event.all.all(event => groups.any(group => group.events.has(event)))
}

test "the demo shows an exact total, an estimate, a gap and a refusal" {
  var stdout = FakeStdout.new()
  code = with Console = edit stdout, Log = FakeLog.new() { main() }
  expect code == 0
  lines = squeezed(stdout.out.utf8_lossy())
  expect lines.has("solver 278,904,150 2.4960 ~0.3188 ~211,895 211,814 9,306,510 (8.3%)")
  expect lines.has("script 15,808 1.9760 unobserved unobserved 51 0 (0.0%)")
  expect lines.any(line => line.starts_with("Refused: group 0 (l3_misses, useful_prefetches)"))
}

test "a burst of cache misses that comes every lap or two is estimated well" {
  (quiet_cycles, observed_cycles) = each((110_084, 100_070_000), (230_168, 200_140_000))
  var counters = Juggler(groups)
  task = counters.add_task()
  burst = Work(10_000, [(:l3_misses, 5000)])
  quiet = Work(quiet_cycles, [(:l3_misses, 50)])
  for _ in 0..10_000 {
    counters.run(task, burst)
    counters.run(task, quiet)
  }

  truth = 50_500_000
  reading = counters.read(task, [:l3_misses])
  expect counters.round_count() == 12
  expect reading.coverage.observed_cycles == observed_cycles
  expect reading.total(:l3_misses) is :estimate(guess)
    and (guess.value - truth).abs() <= truth * 15 / 100
}

test "tasks that are shorter than a turn see every group between them" {
  var counters = Juggler(groups)
  tasks = List.filled_by(1200, _ => counters.add_task())
  work = Work(8000, [(:instructions, 16_000)])
  for task in tasks {
    counters.run(task, work)
    expect counters.read(task, [:instructions]).total(:instructions) == :exact(16_000)
  }

  for group in groups {
    var observers = 0
    for task in tasks {
      reading = counters.read(task, group.events)
      is_observed = reading.coverage.observed_cycles > 0
      observers += Int(is_observed)
      for event in group.events {
        expect reading.total(event)
          == if is_observed { :exact(work.count(event)) } else { :unobserved }
      }
    }

    expect observers >= 60
    if group.events == [:l3_reads, :l3_misses] { expect observers <= 140 }
  }
}

test "short tasks give cache figures when they're read together" {
  var counters = Juggler(groups)
  work = Work(8000, [(:instructions, 16_000), (:l3_reads, 400), (:l3_misses, 100)])
  for _ in 0..1200 { counters.run(counters.add_task(), work) }

  lines = squeezed("{counters.report_part(:all, :whole)}")
  expect lines.has("0 instructions 19,200,000 exact 9,600,000 (100.0%)")
  expect lines.has("7 l3_misses ~120,000 estimate 776,000 (8.0%)")
  cache = counters.read_part(:all, :whole, [:l3_reads, :l3_misses])
  expect "{cache.ratio(:l3_misses, :l3_reads)}" == "~0.2500"
}

test "a task stays in its region while it's switched out, and no other task is charged to it" {
  var counters = Juggler(groups)
  (first, second) = (counters.add_task(), counters.add_task())
  a = counters.add_region()
  counters.enter(first, a)
  for _ in 0..1000 {
    counters.run(first, Work(100_000, [(:instructions, 400_000)]))
    counters.run(second, Work(70_000, [(:instructions, 70_000)]))
  }

  for tasks in [Tasks.all, :listed([first, second, first])] {
    expect instructions_in(counters, tasks, :in_all(a)) == :exact(400_000_000)
    expect instructions_in(counters, tasks, :outside) == :exact(70_000_000)
    expect instructions_in(counters, tasks, :whole) == :exact(470_000_000)
  }

  expect instructions_in(counters, :one(second), :in_all(a)) == :exact(0)
  for part in [Part.whole, :in_all(a), :own(a), :outside] {
    expect instructions_in(counters, :listed([]), part) == :exact(0)
  }
}
