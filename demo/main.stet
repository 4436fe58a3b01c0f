// Measures all thirty events for three tasks that share the processor, and sets some of the figures
// beside the truth, which only a simulation can know.

import juggler { Event, Group, Juggler, Task, Work }
import random { Rng }
import unicode

// Related events share a group, so that their ratios come from the same cycles.
pub const groups: List<Group> = [
  Group { events: [:instructions], is_pinned: true },
  Group { events: [:branches, :branch_misses, :pipeline_flushes] },
  Group { events: [:calls, :return_misses] },
  Group { events: [:icache_reads, :icache_misses, :itlb_misses] },
  Group { events: [:fetch_stalls, :issue_stalls, :memory_stalls] },
  Group { events: [:loads, :stores, :l1_misses] },
  Group { events: [:l2_reads, :l2_misses] },
  Group { events: [:l3_reads, :l3_misses] },
  Group { events: [:dtlb_misses, :page_walks] },
  Group { events: [:prefetches, :useful_prefetches] },
  Group { events: [:micro_ops, :integer_ops] },
  Group { events: [:float_ops, :vector_ops, :atomics] },
  Group { events: [:divides] },
  Group { events: [:atomics, :atomic_retries] },
]

// How often each event happens in a thousand cycles of two kinds of code.
table per_thousand(event: Event) -> (Int, Int) {
  :instructions      => (2600, 520)
  :micro_ops         => (3100, 640)
  :branches          => (310, 95)
  :branch_misses     => (4, 11)
  :calls             => (42, 16)
  :return_misses     => (1, 1)
  :pipeline_flushes  => (5, 13)
  :icache_reads      => (700, 160)
  :icache_misses     => (2, 6)
  :itlb_misses       => (1, 2)
  :fetch_stalls      => (45, 90)
  :issue_stalls      => (110, 150)
  :memory_stalls     => (60, 640)
  :loads             => (680, 210)
  :stores            => (240, 45)
  :l1_misses         => (14, 70)
  :l2_reads          => (16, 76)
  :l2_misses         => (4, 41)
  :l3_reads          => (4, 43)
  :l3_misses         => (1, 19)
  :dtlb_misses       => (2, 15)
  :page_walks        => (1, 9)
  :prefetches        => (30, 55)
  :useful_prefetches => (26, 12)
  :integer_ops       => (900, 250)
  :float_ops         => (640, 5)
  :vector_ops        => (300, 2)
  :divides           => (8, 1)
  :atomics           => (2, 7)
  :atomic_retries    => (0, 2)
}

// A task of the demo, with the work that it has really done.
data Program { name: Text, task: Task, history: List<Work> = [] }

fn Program.true_total(self, event: Event) -> Int { @history.sum(work => work.count(event)) }

// Work that spends this percentage of its time waiting on memory, and the rest computing.
fn blend(cycles: Size, waiting: Int) -> Work {
  Work(cycles, Event.all.map(event => {
    (computing_rate, waiting_rate) = per_thousand(event)
    (event, Size(cycles * (computing_rate * (100 - waiting) + waiting_rate * waiting) / 100_000))
  }))
}

fn Program.run(edit self, edit counters: Juggler, take work: Work) {
  counters.run(@task, work)
  @history.push(work)
}

fn time_slice(edit rng: Rng) -> Size { 20_000 + rng.below(180_000) }

fn comparison(counters: Juggler, programs: [Program]) -> Text {
  var rows: List<List<Text>> = [
    ["task", "instructions", "a cycle", "l3 miss rate", "l3_misses", "truly", "l3 observed"],
  ]
  for program in programs {
    overall = counters.read(program.task, [:instructions])
    cache = counters.read(program.task, [:l3_reads, :l3_misses])
    rows.push([
      program.name,
      "{overall.total(:instructions)}",
      "{overall.per_cycle(:instructions)}",
      "{cache.ratio(:l3_misses, :l3_reads)}",
      "{cache.total(:l3_misses)}",
      program.true_total(:l3_misses).with_commas(),
      "{cache.coverage}",
    ])
  }

  unicode.format_table(rows, [:left, :right, :right, :right, :right, :right, :right])
}

fn main() {
  var counters = Juggler(groups), rng = random.new(1)
  var solver = Program { name: "solver", task: counters.add_task() }
  var database = Program { name: "database", task: counters.add_task() }
  var script = Program { name: "script", task: counters.add_task() }

  // The solver is steady, the database swings between phases, and the script ends almost at once.
  script.run(edit counters, blend(8000, 30))
  for _ in 0..1000 {
    solver.run(edit counters, blend(time_slice(edit rng), 5))
    database.run(edit counters, blend(time_slice(edit rng), if rng.chance(0.3) { 10 } else { 95 }))
  }

  Console.print(
    "{groups.size} groups take turns in {counters.round_count()} rounds. For the database:\n"
  )
  Console.print("{counters.report(database.task)}")
  Console.print("{comparison(counters, [solver, database, script])}")

  // Only one counter can count these two.
  _ = Juggler([Group { events: [:l3_misses, :useful_prefetches] }]) catch refused {
    Console.print("Refused: {refused}")
  }
}
