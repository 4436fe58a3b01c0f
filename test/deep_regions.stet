// Visits a region a million times, from inside 10,000 others.

import juggler { Juggler, Work }
import /demo/main as demo

fn main() {
  start = Clock.monotonic()
  var counters = Juggler(demo.groups)
  task = counters.add_task()
  around = List.filled_by(10_000, _ => counters.add_region())
  for region in around { counters.enter(task, region) }
  visited = counters.add_region()
  work = Work(50, [(:instructions, 100)])
  for _ in 0..1_000_000 {
    counters.enter(task, visited)
    counters.run(task, work)
    counters.leave(task, visited)
  }

  for region in [visited, around[0]] {
    total = counters.read_part(:one(task), :in_all(region), [:instructions]).total(:instructions)
    if total != :exact(100_000_000) { panic("a region's total is wrong") }
  }

  if counters.read_part(:one(task), :own(around[0]), []).coverage.task_cycles != 0 {
    panic("the outermost region has cycles of its own")
  }

  if Clock.monotonic() - start > 10s { panic("marking is too slow") }
}
