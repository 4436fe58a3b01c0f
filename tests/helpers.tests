// The groups, Jugglers and ways of reading them that several files of tests use.

import juggler { Group, Juggler, Part, Tasks, Total, Work }

pub const pinned_instructions = Group { events: [:instructions], is_pinned: true }

// These all need counter 3, so `prefetch` takes turns with either of the others.
pub const misses = Group { events: [:l3_misses] }
pub const cache = Group { events: [:l3_reads, :l3_misses] }
pub const prefetch = Group { events: [:useful_prefetches] }

// The two rotated groups take turns, and the last of them shares the pinned event.
pub const overlapping: List<Group> = [
  pinned_instructions,
  cache,
  Group { events: [:instructions, :useful_prefetches] },
]

// These two take turns, and keep instructions on between them.
pub const relay: List<Group> = [
  Group { events: [:instructions, :l3_misses] },
  Group { events: [:instructions, :useful_prefetches] },
]

// With this seed, the first task takes two rounds in order for its first two laps.
pub const in_order = 2

pub fn one_group() -> Juggler { Juggler([Group { events: [:instructions] }]) }

// Instructions are pinned, and `rival` and `prefetch` take turns of 100 cycles. The first task's
// first turn goes to `rival` with seed 2, and to `prefetch` with seed 0.
pub fn two_rounds(seed: Int, rival: Group = misses) -> Juggler {
  Juggler([pinned_instructions, rival, prefetch], 100, seed)
}

pub fn steady(cycles: Size) -> Work {
  Work(cycles, [(:instructions, 3 * cycles), (:l3_reads, cycles / 10), (:l3_misses, cycles / 50)])
}

pub fn cycles_in(counters: Juggler, tasks: Tasks, part: Part) -> Int {
  counters.read_part(tasks, part, []).coverage.task_cycles
}

pub fn instructions_in(counters: Juggler, tasks: Tasks, part: Part) -> Total {
  counters.read_part(tasks, part, [:instructions]).total(:instructions)
}

// The lines of a printed table, with one space between columns.
pub fn squeezed(table: Str) -> List<Text> {
  table.lines().map(line => line.words().list().join(" "))
}
