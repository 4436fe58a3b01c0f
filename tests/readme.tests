// The examples in README.md.

import juggler { Group, Juggler, Part, Work }

fn three_groups() -> Juggler {
  Juggler([
    Group { events: [:instructions], is_pinned: true },
    Group { events: [:branches, :branch_misses] },
    Group { events: [:l3_reads, :l3_misses] },
  ])
}

test "the first example prints the same with each piece of work in a region" {
  var counters = three_groups()
  editor = counters.add_task()
  region = counters.add_region()
  backup = counters.add_task()
  typing = Work(50_000, [(:instructions, 90_000), (:branches, 12_000), (:branch_misses, 600)])
  copying = Work(80_000, [(:instructions, 30_000), (:l3_reads, 4000), (:l3_misses, 3000)])
  for _ in 0..100 {
    for (task, work) in [(editor, typing), (backup, copying)] {
      counters.enter(task, region)
      counters.run(task, work)
      counters.leave(task, region)
    }
  }

  report = "{counters.report(editor)}"
  expect report.lines() == [
    "group  event               total  figure       cycles observed",
    "    0  instructions    9,000,000  exact     5,000,000 (100.0%)",
    "    1  branches       ~1,200,002  estimate   2,498,250 (49.9%)",
    "    1  branch_misses     ~59,998  estimate   2,498,250 (49.9%)",
    "    2  l3_reads               ~0  estimate   2,501,750 (50.0%)",
    "    2  l3_misses              ~0  estimate   2,501,750 (50.0%)",
  ]

  cache = counters.read(backup, [:l3_reads, :l3_misses])
  expect "{cache.ratio(:l3_misses, :l3_reads)}" == "~0.7500"
  expect "{counters.report_part(:one(editor), :in_all(region))}" == report
  expect "{counters.report_part(:one(editor), :own(region))}" == report
  expect counters.entry_count(:all, region) == 200
}

test "the second example has the figures that are shown, whether or not its requests are ended" {
  ends_requests = each(true, false)
  var counters = three_groups()
  query = counters.add_region()
  scan = counters.add_region()
  for _ in 0..1000 {
    request = counters.add_task()
    counters.run(request, Work(1000, [(:instructions, 1500)]))
    counters.enter(request, query)
    counters.run(request, Work(2000, [(:instructions, 4800), (:branches, 600)]))
    counters.enter(request, scan)
    counters.run(request, Work(4000, [(:instructions, 2400), (:l3_reads, 200), (:l3_misses, 80)]))
    counters.leave(request, scan)
    counters.leave(request, query)
    if ends_requests { counters.end_task(request) }
  }

  expect "{counters.report_part(:all, :in_all(query))}".lines() == [
    "group  event              total  figure       cycles observed",
    "    0  instructions   7,200,000  exact     6,000,000 (100.0%)",
    "    1  branches        ~600,000  estimate   3,102,000 (51.7%)",
    "    1  branch_misses         ~0  estimate   3,102,000 (51.7%)",
    "    2  l3_reads        ~200,000  estimate   2,898,000 (48.3%)",
    "    2  l3_misses        ~80,000  estimate   2,898,000 (48.3%)",
  ]

  expect counters.entry_count(:all, scan) == 1000
  for (shown, part) in [("2.4000", Part.own(query)), ("0.6000", :own(scan)), ("1.5000", :outside)] {
    expect "{counters.read_part(:all, part, [:instructions]).per_cycle(:instructions)}" == shown
  }
}
