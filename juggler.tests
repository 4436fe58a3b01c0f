// Compares the Juggler with a plain version, which has no counters to wrap and no alarm. It steps
// through every cycle, shuffles a whole lap at once, and shares only the list of rounds with the
// real one. It logs each piece of work with the regions that it ran in, and searches that log.

import random { Rng }

// What a group has seen of one task.
data Seen { cycles: Int = 0, counts: List<Int> }

// `lap` has the events of each round, in the order of the task's current lap.
data PlainTask {
  cycles: Int = 0,
  groups: List<Seen>,
  lap: List<List<Event>>,
  rng: Rng,
  nest: List<Region> = [],
  entered: List<Region> = [],
  log: List<Logged> = [],
}

// A piece of work, with what each group saw of it.
data Logged { nest: List<Region>, cycles: Int, groups: List<Seen> }

fn unseen(wanted: [Group]) -> List<Seen> {
  wanted.map(group => Seen { counts: group.events.map(_ => 0) })
}

fn run_plainly(edit task: PlainTask, wanted: [Group], turn_cycles: Int, piece: Work) {
  var logged = Logged { nest: task.nest, cycles: piece.cycles, groups: unseen(wanted) }
  for cycle in 0..piece.cycles {
    if task.cycles % (task.lap.size * turn_cycles) == 0 {
      for place in 0..task.lap.size {
        task.lap.swap(place, task.rng.between(place, task.lap.size - 1))
      }
    }

    on_counters = task.lap[task.cycles / turn_cycles % task.lap.size]
    task.cycles += 1
    for index, group in wanted {
      if not group.events.all(event => on_counters.has(event)) { continue }
      edit seen = logged.groups[index]
      seen.cycles += 1
      for at, event in group.events {
        count = piece.count(event)
        seen.counts[at] += count * (cycle + 1) / piece.cycles - count * cycle / piece.cycles
      }
    }
  }

  for index, seen in logged.groups {
    task.groups[index].cycles += seen.cycles
    for at, count in seen.counts { task.groups[index].counts[at] += count }
  }

  task.log.push(logged)
}

fn random_work(edit rng: Rng, cycles: Size) -> Work {
  Work(cycles, Event.all.map(event => (event, Size(rng.below(event.max_per_cycle * cycles + 1)))))
}

// Enters or leaves a region in both versions, or tries to leave the wrong one.
fn mark(edit rng: Rng, edit counters: Juggler, task: Task, edit plain: PlainTask) {
  if counters.regions.is_empty() or (counters.regions.size < 3 and rng.chance(0.3)) {
    _ = counters.add_region()
  }

  region = counters.regions[rng.below(counters.regions.size)]
  if rng.chance(0.35) {
    counters.enter(task, region)
    plain.nest.push(region)
    plain.entered.push(region)
  } else if plain.nest.last() == region {
    counters.leave(task, region)
    plain.nest.pop()
  } else {
    expect counters.leave(task, region) fails NotInnermost { .. }
  }
}

// `plain` has each of the chosen tasks once.
fn compare_parts(counters: Juggler, tasks: Tasks, plain: [PlainTask]) {
  log = plain.flat_map(task => task.log)
  compare_part(counters, tasks, :whole, log)
  compare_part(counters, tasks, :outside, log.filter(piece => piece.nest.is_empty()))
  for region in counters.regions {
    compare_part(counters, tasks, :in_all(region), log.filter(piece => piece.nest.has(region)))
    compare_part(counters, tasks, :own(region), log.filter(piece => piece.nest.last() == region))
    expect counters.entry_count(tasks, region)
      == plain.sum(task => task.entered.count(each => each == region))
  }
}

fn compare_part(counters: Juggler, tasks: Tasks, part: Part, log: [Logged]) {
  for index, group in counters.groups {
    found = counters.read_part(tasks, part, group.events)
    expect found.coverage.task_cycles == log.sum(piece => piece.cycles)
    expect found.coverage.observed_cycles == log.sum(piece => piece.groups[index].cycles)
    expect found.counts.map(count => count.observed)
      == List.filled_by(group.events.size, at => log.sum(piece => piece.groups[index].counts[at]))
  }
}

// Runs random work and marks on two tasks in both versions, and compares every group after each
// piece. Returns the plain version's tasks.
fn compare(
  edit rng: Rng,
  wanted: [Group],
  turn_cycles: TurnCycles,
  pieces: Int,
  most_cycles: Int,
) -> List<PlainTask> {
  seed = Int.wrap(rng.next())
  var counters = Juggler(wanted, turn_cycles, seed)
  lap = counters.rounds.map(round => round.assignment.filter_map(event => event))
  tasks = [counters.add_task(), counters.add_task()]
  var plain = tasks.map(task => PlainTask {
    groups: unseen(wanted),
    lap,
    rng: random.stream(seed, task.index),
  })

  var marking = random.new(seed)
  for _ in 0..pieces {
    who = rng.below(2)
    cycles = rng.below(if rng.chance(0.5) { 20 } else { most_cycles })
    piece = random_work(edit rng, cycles)
    counters.run(tasks[who], piece)
    run_plainly(edit plain[who], wanted, turn_cycles, piece)
    for _ in 0..marking.below(6) {
      mark(edit marking, edit counters, tasks[who], edit plain[who])
    }

    for index, group in wanted {
      found = counters.read(tasks[who], group.events)
      expect found.coverage.task_cycles == plain[who].cycles
      expect Seen {
        cycles: found.coverage.observed_cycles,
        counts: found.counts.map(count => count.observed),
      } == plain[who].groups[index]
    }

    match marking.below(3) {
      0 => compare_parts(counters, :one(tasks[who]), [plain[who]])
      1 => compare_parts(counters, :all, plain)
      else => {
        list = List.filled_by(marking.below(4), _ => tasks[marking.below(2)])
        chosen = tasks.filter(task => list.has(task)).map(task => plain[task.index])
        compare_parts(counters, :listed(list), chosen)
      }
    }
  }

  plain
}

test "every count is what a cycle-by-cycle version sees" {
  turn_cycles = each(1, 1000, 8192, 50_000)
  var rng = random.new(turn_cycles)
  wanted = [
    Group { events: [:micro_ops], is_pinned: true },
    Group { events: [:instructions, :branches, :branch_misses] },
    Group { events: [:instructions, :l3_reads, :l3_misses] },
    Group { events: [:useful_prefetches, :prefetches] },
    Group { events: [:instructions] },
    Group { events: [:divides] },
  ]

  plain = compare(edit rng, wanted, turn_cycles, 30, 60_000)

  // The comparison would show little if nothing had wrapped, or some group had never been on.
  expect plain.all(task => task.groups[0].counts[0] > 3 * 65_536)
  expect plain.all(task => task.groups.all(seen => seen.cycles > 0))
}

test "any groups get what a cycle-by-cycle version sees" (seed: u64) {
  var rng = random.new(seed), wanted = List<Group>()

  // With few events, groups often overlap. They may also be empty, or name an event twice.
  few = rng.sample(Event.all, 2 + rng.below(10))
  for _ in 0..rng.below(10) {
    wanted.push(Group {
      events: List.filled_by(rng.below(5), _ => few[rng.below(few.size)]),
      is_pinned: rng.chance(0.1),
    })

    _ = Juggler(wanted) catch _ { _ = wanted.pop() }
  }

  _ = compare(edit rng, wanted, [1, 2, 19, 500][rng.below(4)], 12, 2000)
}

// The plain version keeps every task for good, and only notes which are still going.
test "tasks that end in any order get what a cycle-by-cycle version sees" (seed: Int) {
  wanted = [
    Group { events: [:instructions], is_pinned: true },
    Group { events: [:l3_reads, :l3_misses] },
    Group { events: [:useful_prefetches] },
    Group { events: [:branches, :branch_misses] },
  ]

  turn_cycles = 7
  var counters = Juggler(wanted, turn_cycles, seed), rng = random.new(seed)
  var added = List<Task>(), going = List<Task>(), plain = List<PlainTask>()
  lap = counters.rounds.map(round => round.assignment.filter_map(event => event))
  for _ in 0..30 {
    if going.is_empty() or rng.chance(0.3) {
      added.push(counters.add_task())
      going.push(added[plain.size])
      plain.push(PlainTask { groups: unseen(wanted), lap, rng: random.stream(seed, plain.size) })
    }

    task = going[rng.below(going.size)]
    for _ in 0..rng.below(6) { mark(edit rng, edit counters, task, edit plain[task.index]) }
    piece = random_work(edit rng, rng.below(20))
    counters.run(task, piece)
    run_plainly(edit plain[task.index], wanted, turn_cycles, piece)
    while not going.is_empty() and rng.chance(0.25) {
      counters.end_task(going.remove(rng.below(going.size)))
    }

    expect added.filter(each => counters.has_task(each)) == going
    compare_parts(counters, :all, plain)
    list = rng.sample(going, rng.below(going.size + 1))
    compare_parts(counters, :listed(list), list.map(each => plain[each.index]))
  }
}
