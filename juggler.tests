// Compares the Juggler with a plain version, which has no counters to wrap and no alarm. It steps
// through every cycle, and shares only the list of rounds with the real one.

import random

// What a group has seen of one task.
data Seen { cycles: Int = 0, counts: List<Int> }
data PlainTask { cycles: Int = 0, groups: List<Seen> }

fn run_plainly(
  edit task: PlainTask,
  wanted: [Group],
  schedule: [List<Event>],
  turn_cycles: Int,
  piece: Work,
) {
  for cycle in 0..piece.cycles {
    on_counters = schedule[task.cycles / turn_cycles % schedule.size]
    task.cycles += 1
    for index, group in wanted {
      if not group.events.all(event => on_counters.has(event)) { continue }
      edit seen = task.groups[index]
      seen.cycles += 1
      for at, event in group.events {
        count = piece.count(event)
        seen.counts[at] += count * (cycle + 1) / piece.cycles - count * cycle / piece.cycles
      }
    }
  }
}

test "every count is what a cycle-by-cycle version sees" {
  turn_cycles = each(1, 1000, 8192, 50_000)
  var rng = random.new(turn_cycles)
  wanted = [
    Group { events: [:micro_ops], is_pinned: true },
    Group { events: [:instructions, :branches, :branch_misses] },
    Group { events: [:instructions, :l3_reads, :l3_misses] },
    Group { events: [:useful_prefetches, :prefetches] },
    Group { events: [:instructions] },
    Group { events: [:divides] },
  ]

  var counters = Juggler(wanted, turn_cycles)
  schedule = counters.rounds.map(round => round.assignment.filter_map(event => event))
  tasks = [counters.add_task(), counters.add_task()]
  fresh = PlainTask { groups: wanted.map(group => Seen { counts: group.events.map(_ => 0) }) }
  var plain = [fresh, fresh]
  for _ in 0..30 {
    who = rng.below(2)
    cycles = rng.below(if rng.chance(0.5) { 20 } else { 60_000 })
    piece = Work(
      cycles,
      Event.all.map(event => (event, Size(rng.below(event.max_per_cycle * cycles + 1)))),
    )
    counters.run(tasks[who], piece)
    run_plainly(edit plain[who], wanted, schedule, turn_cycles, piece)
    for index, group in wanted {
      found = counters.read(tasks[who], group.events)
      expect found.coverage.task_cycles == plain[who].cycles
      expect Seen {
        cycles: found.coverage.observed_cycles,
        counts: found.counts.map(count => count.observed),
      } == plain[who].groups[index]
    }
  }

  // The comparison would show little if nothing had wrapped, or some group had never been on.
  expect plain.all(task => task.groups[0].counts[0] > 3 * 65_536)
  expect plain.all(task => task.groups.all(seen => seen.cycles > 0))
}
