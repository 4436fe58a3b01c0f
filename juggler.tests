// Compares the Juggler with a plain version, which has no counters to wrap and no alarm. It steps
// through every cycle, shuffles a whole lap at once, and shares only the list of rounds with the
// real one.

import random { Rng }

// What a group has seen of one task.
data Seen { cycles: Int = 0, counts: List<Int> }

// `lap` has the events of each round, in the order of the task's current lap.
data PlainTask { cycles: Int = 0, groups: List<Seen>, lap: List<List<Event>>, rng: Rng }

fn run_plainly(edit task: PlainTask, wanted: [Group], turn_cycles: Int, piece: Work) {
  for cycle in 0..piece.cycles {
    if task.cycles % (task.lap.size * turn_cycles) == 0 {
      for place in 0..task.lap.size {
        task.lap.swap(place, task.rng.between(place, task.lap.size - 1))
      }
    }

    on_counters = task.lap[task.cycles / turn_cycles % task.lap.size]
    task.cycles += 1
    for index, group in wanted {
      if not group.events.all(event => on_counters.has(event)) { continue }
      edit seen = task.groups[index]
      seen.cycles += 1
      for at, event in group.events {
        count = piece.count(event)
        seen.counts[at] += count * (cycle + 1) / piece.cycles - count * cycle / piece.cycles
      }
    }
  }
}

// Runs random work on two tasks in both versions, and compares every group after each piece.
// Returns the plain version's tasks.
fn compare(
  edit rng: Rng,
  wanted: [Group],
  turn_cycles: TurnCycles,
  pieces: Int,
  most_cycles: Int,
) -> List<PlainTask> {
  seed = Int.wrap(rng.next())
  var counters = Juggler(wanted, turn_cycles, seed)
  lap = counters.rounds.map(round => round.assignment.filter_map(event => event))
  tasks = [counters.add_task(), counters.add_task()]
  unseen = wanted.map(group => Seen { counts: group.events.map(_ => 0) })
  var plain =
    tasks.map(task => PlainTask { groups: unseen, lap, rng: random.stream(seed, task.index) })
  for _ in 0..pieces {
    who = rng.below(2)
    cycles = rng.below(if rng.chance(0.5) { 20 } else { most_cycles })
    piece = Work(
      cycles,
      Event.all.map(event => (event, Size(rng.below(event.max_per_cycle * cycles + 1)))),
    )
    counters.run(tasks[who], piece)
    run_plainly(edit plain[who], wanted, turn_cycles, piece)
    for index, group in wanted {
      found = counters.read(tasks[who], group.events)
      expect found.coverage.task_cycles == plain[who].cycles
      expect Seen {
        cycles: found.coverage.observed_cycles,
        counts: found.counts.map(count => count.observed),
      } == plain[who].groups[index]
    }
  }

  plain
}

test "every count is what a cycle-by-cycle version sees" {
  turn_cycles = each(1, 1000, 8192, 50_000)
  var rng = random.new(turn_cycles)
  wanted = [
    Group { events: [:micro_ops], is_pinned: true },
    Group { events: [:instructions, :branches, :branch_misses] },
    Group { events: [:instructions, :l3_reads, :l3_misses] },
    Group { events: [:useful_prefetches, :prefetches] },
    Group { events: [:instructions] },
    Group { events: [:divides] },
  ]

  plain = compare(edit rng, wanted, turn_cycles, 30, 60_000)

  // The comparison would show little if nothing had wrapped, or some group had never been on.
  expect plain.all(task => task.groups[0].counts[0] > 3 * 65_536)
  expect plain.all(task => task.groups.all(seen => seen.cycles > 0))
}

test "any groups get what a cycle-by-cycle version sees" (seed: u64) {
  var rng = random.new(seed), wanted = List<Group>()

  // With few events, groups often overlap. They may also be empty, or name an event twice.
  few = rng.sample(Event.all, 2 + rng.below(10))
  for _ in 0..rng.below(10) {
    wanted.push(Group {
      events: List.filled_by(rng.below(5), _ => few[rng.below(few.size)]),
      is_pinned: rng.chance(0.1),
    })

    _ = Juggler(wanted) catch _ { _ = wanted.pop() }
  }

  _ = compare(edit rng, wanted, [1, 2, 19, 500][rng.below(4)], 12, 2000)
}
