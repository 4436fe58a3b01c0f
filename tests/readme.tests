// The examples in README.md.

import juggler { Group, Juggler, Work }

fn three_groups() -> Juggler {
  Juggler([
    Group { events: [:instructions], is_pinned: true },
    Group { events: [:branches, :branch_misses] },
    Group { events: [:l3_reads, :l3_misses] },
  ])
}

test "the first example prints the same with each piece of work in a region" {
  var counters = three_groups()
  editor = counters.add_task()
  region = counters.add_region()
  backup = counters.add_task()
  typing = Work(50_000, [(:instructions, 90_000), (:branches, 12_000), (:branch_misses, 600)])
  copying = Work(80_000, [(:instructions, 30_000), (:l3_reads, 4000), (:l3_misses, 3000)])
  for _ in 0..100 {
    for (task, work) in [(editor, typing), (backup, copying)] {
      counters.enter(task, region)
      counters.run(task, work)
      counters.leave(task, region)
    }
  }

  report = "{counters.report(editor)}"
  expect report.lines() == [
    "group  event               total  figure       cycles observed",
    "    0  instructions    9,000,000  exact     5,000,000 (100.0%)",
    "    1  branches       ~1,200,002  estimate   2,498,250 (49.9%)",
    "    1  branch_misses     ~59,998  estimate   2,498,250 (49.9%)",
    "    2  l3_reads               ~0  estimate   2,501,750 (50.0%)",
    "    2  l3_misses              ~0  estimate   2,501,750 (50.0%)",
  ]

  cache = counters.read(backup, [:l3_reads, :l3_misses])
  expect "{cache.ratio(:l3_misses, :l3_reads)}" == "~0.7500"
  expect "{counters.report_part(:one(editor), :in_all(region))}" == report
  expect "{counters.report_part(:one(editor), :own(region))}" == report
  expect counters.entry_count(:all, region) == 200
}
