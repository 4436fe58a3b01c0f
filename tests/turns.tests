// The order of the turns, as a caller sees it.

import juggler { Coverage, Event, Group, Juggler, Task, Total, Work }
import random
import /demo/main as demo
import ./helpers { misses, overlapping, prefetch }

// Both need counter 3, so they take turns.
const rivals: List<Group> = [misses, prefetch]

// With turns of 100 cycles, this loop lasts just one lap of the rivals.
fn busy_then_idle() -> List<Work> {
  [Work(100, [(:l3_misses, 50), (:useful_prefetches, 50)]), Work(100, [])]
}

fn run_loop(edit counters: Juggler, task: Task, times: Int) {
  pieces = busy_then_idle()
  for _ in 0..times {
    for piece in pieces { counters.run(task, piece) }
  }
}

test "a loop that lasts just one lap is estimated well" {
  var counters = Juggler(rivals, turn_cycles: 100)
  task = counters.add_task()
  run_loop(edit counters, task, 10_000)
  for event in [Event.l3_misses, :useful_prefetches] {
    reading = counters.read(task, [event])
    expect reading.coverage == Coverage { observed_cycles: 1_000_000, task_cycles: 2_000_000 }
    expect reading.total(event) is :estimate(guess) and 475_000 <= guess.value <= 525_000
  }
}

// Each group takes all four counters, so it's alone in its round.
fn loners(count: Size) -> List<Group> {
  Event.all
    .filter(event => event.can_use(0))[..count]
    .map(event => Group { events: [event, :divides, :page_walks, :l3_misses] })
}

// In each lap a group counts from 0 to `turn_cycles` misses. If laps are independent and fair, then
// by Hoeffding's inequality its total strays past this tolerance less than once in 10^13 times.
test "no loop keeps step with the turns, whatever its length and its burst" (seed: Int) {
  var rng = random.new(seed)
  groups = loners(rng.between(2, 6))
  turn_cycles = rng.between(1, 50)
  var counters = Juggler(groups, turn_cycles)
  task = counters.add_task()

  // Lengths that go evenly into a few laps are the likeliest to keep step.
  lap_cycles = groups.size * turn_cycles
  period = (lap_cycles * rng.between(1, 3)).ceil_div(rng.between(1, 3))
  busy = rng.between(1, period)
  lead = rng.between(0, period - busy)
  pieces = [Work(lead, []), Work(busy, [(:l3_misses, busy)]), Work(period - lead - busy, [])]
  laps = 2500
  times = laps * lap_cycles / period
  for _ in 0..times {
    for piece in pieces { counters.run(task, piece) }
  }

  counters.run(task, Work(laps * lap_cycles - times * period, []))
  for group in groups {
    expect counters.read(task, group.events).total(:l3_misses) is :estimate(guess)
      and (guess.value - times * busy).abs() <= 4 * laps.isqrt() * lap_cycles
  }
}

// Adds a task to a Juggler of loners whose turns last one cycle, and returns the index of the group
// that has each of its first turns.
fn first_turns(edit counters: Juggler, groups: [Group], count: Size) -> List<Int> {
  task = counters.add_task()
  cycle = Work(1, [])
  var seen = List.filled(groups.size, 0)
  List.filled_by(count, _ => {
    counters.run(task, cycle)
    for index, group in groups {
      if counters.read(task, group.events).coverage.observed_cycles > seen[index] {
        seen[index] += 1
        return index
      }
    }

    panic("no group had the turn")
  })
}

// The turns are those of the first three laps of three tasks in a row. The tolerance is more than
// five standard deviations.
test "any round is as likely as another to get a turn, whoever had one in another lap or task" {
  groups = loners(each(2, 3, 4))
  var counters = Juggler(groups, turn_cycles: 1)
  samples = List.filled_by(
    2000,
    _ => [0, 1, 2].flat_map(_ => first_turns(edit counters, groups, 3 * groups.size)),
  )

  expected = samples.size / (groups.size * groups.size)
  for later in 0..samples[0].size {
    for earlier in 0..later - later % groups.size {
      var pairs = List.filled(groups.size * groups.size, 0)
      for turns in samples { pairs[turns[earlier] * groups.size + turns[later]] += 1 }
      for count in pairs { expect (count - expected).abs() <= 5 * expected.isqrt() }
    }
  }
}

test "a group's longest wait is two turns for each other round" {
  groups = loners(each(1..=4))
  var counters = Juggler(groups, turn_cycles: 1)
  turns = first_turns(edit counters, groups, 2000)
  for index in 0..groups.size {
    var wait = 0, longest = 0
    for turn in turns {
      wait = if turn == index { 0 } else { wait + 1 }
      longest = max(longest, wait)
    }

    expect longest == 2 * (groups.size - 1)
  }
}

fn rivals_figures(counters: Juggler, task: Task) -> List<(Coverage, Total)> {
  rivals.map(group => {
    reading = counters.read(task, group.events)
    (reading.coverage, reading.total(group.events[0]))
  })
}

test "each round has one turn in a lap, whatever the seed" {
  var counters = Juggler(rivals, 100, seed: each(0, 1, -1, Int.min_value(), Int.max_value()))
  task = counters.add_task()
  for (cycles, observed) in [(200, [100, 100]), (50, [100, 150]), (150, [200, 200])] {
    counters.run(task, Work(cycles, []))
    expect rivals_figures(counters, task).map(((coverage, _)) => coverage.observed_cycles).sorted()
      == observed
  }
}

test "reports, other tasks and copying don't change a task's figures" {
  var alone = Juggler(rivals, 100, seed: 7), crowded = Juggler(rivals, 100, seed: 7)
  only = alone.add_task()
  run_loop(edit alone, only, 10_000)

  task = crowded.add_task()
  other = crowded.add_task()
  for time in 0..10_000 {
    if time == 5000 {
      var twin = copy crowded
      run_loop(edit twin, task, 5000)
      expect rivals_figures(twin, task) == rivals_figures(alone, only)
    }

    for piece in busy_then_idle() {
      crowded.run(task, piece)
      _ = crowded.report(task)
      crowded.run(other, Work(37, [(:l3_misses, 37)]))
    }
  }

  expect rivals_figures(crowded, task) == rivals_figures(alone, only)
}

test "a task that's added to a copy takes the turns that it would in the original" {
  var original = Juggler(rivals, 100, seed: 7)
  first = original.add_task()
  var twin = copy original
  run_loop(edit original, first, 3)
  ours = original.add_task()
  theirs = twin.add_task()
  for _ in 0..100 {
    run_loop(edit original, ours, 1)
    run_loop(edit twin, theirs, 1)
    expect rivals_figures(twin, theirs) == rivals_figures(original, ours)
  }
}

fn figures_of_loop(take counters: Juggler) -> List<(Coverage, Total)> {
  task = counters.add_task()
  run_loop(edit counters, task, 10_000)
  rivals_figures(counters, task)
}

test "another seed gives another estimate, from as many cycles" {
  figures = List.filled_by(10, at => figures_of_loop(Juggler(rivals, 100, seed: at + 1))[0])
  expect figures.all(((coverage, _)) => coverage == figures[0].0)
  expect figures.any(((_, total)) => total != figures[0].1)
}

test "the seed is 0 unless it's given" {
  expect figures_of_loop(Juggler(rivals, 100)) == figures_of_loop(Juggler(rivals, 100, seed: 0))
}

test "groups that aren't rotated are exact with any seed" (seed: Int) {
  events = [Event.instructions, :branches]
  var counters = Juggler([Group { events }], seed: seed)
  task = counters.add_task()
  counters.run(task, Work(1_000_000, [(:instructions, 3_000_000), (:branches, 200_000)]))
  reading = counters.read(task, events)
  expect reading.total(:instructions) == :exact(3_000_000)
  expect reading.total(:branches) == :exact(200_000)
}

test "each of many rounds gets its own turn, and its own counts" {
  // Each group takes all four counters, so it's alone in its round.
  var groups = List<Group>()
  for first in [Event.return_misses, :icache_misses, :itlb_misses, :fetch_stalls, :atomics] {
    for second in [Event.divides, :calls, :float_ops, :vector_ops] {
      for third in [Event.page_walks, :l2_misses, :dtlb_misses, :loads] {
        groups.push(Group { events: [first, second, third, :l3_misses] })
      }
    }
  }

  var counters = Juggler(groups, turn_cycles: 100)
  task = counters.add_task()
  for turn in 0..80 { counters.run(task, Work(100, [(:l3_misses, turn)])) }
  readings = groups.map(group => counters.read(task, group.events))
  expect counters.round_count() == 80
  expect readings.all(reading => reading.coverage.observed_cycles == 100)
  expect readings.map(reading => reading.counts[3].observed).sorted()
    == List.filled_by(80, turn => turn)
}

// The tolerance is five standard deviations.
test "events that happen once in each lap are seen by every group" {
  var counters = Juggler(overlapping, turn_cycles: 1000)
  task = counters.add_task()
  lap = Work(2000, [(:l3_reads, 1), (:l3_misses, 1), (:useful_prefetches, 1)])
  for _ in 0..500 { counters.run(task, lap) }
  cache = counters.read(task, [:l3_reads, :l3_misses])
  expect cache.ratio(:l3_misses, :l3_reads) == :estimate(1.0)
  for event in [Event.l3_misses, :useful_prefetches] {
    expect counters.read(task, [event]).total(event) is :estimate(guess)
      and (guess.value - 500).abs() <= 112
  }
}

test "a burst of cache misses that comes every lap or two is estimated well" {
  (quiet_cycles, observed_cycles) = each((110_084, 100_070_000), (230_168, 200_140_000))
  var counters = Juggler(demo.groups)
  task = counters.add_task()
  burst = Work(10_000, [(:l3_misses, 5000)])
  quiet = Work(quiet_cycles, [(:l3_misses, 50)])
  for _ in 0..10_000 {
    counters.run(task, burst)
    counters.run(task, quiet)
  }

  truth = 50_500_000
  reading = counters.read(task, [:l3_misses])
  expect counters.round_count() == 12
  expect reading.coverage.observed_cycles == observed_cycles
  expect reading.total(:l3_misses) is :estimate(guess)
    and (guess.value - truth).abs() <= truth * 15 / 100
}

test "tasks that are shorter than a turn see every group between them" {
  var counters = Juggler(demo.groups)
  tasks = List.filled_by(1200, _ => counters.add_task())
  work = Work(8000, [(:instructions, 16_000)])
  for task in tasks {
    counters.run(task, work)
    expect counters.read(task, [:instructions]).total(:instructions) == :exact(16_000)
  }

  for group in demo.groups {
    var observers = 0
    for task in tasks {
      reading = counters.read(task, group.events)
      is_observed = reading.coverage.observed_cycles > 0
      observers += Int(is_observed)
      for event in group.events {
        expect reading.total(event)
          == if is_observed { :exact(work.count(event)) } else { :unobserved }
      }
    }

    expect observers >= 60
    if group.events == [:l3_reads, :l3_misses] { expect observers <= 140 }
  }
}
