// Serves a million requests, and ends each once a hundred later ones have been added.

import juggler { Juggler, Part, Task, Work }
import unix { Process }
import /demo/main as demo

fn main() {
  serve(10_000)
  peak_for_few = peak_bytes()

  start = Clock.monotonic()
  serve(1_000_000)
  if Clock.monotonic() - start > 10s { panic("ending tasks is too slow") }

  // That's about a byte for each extra request.
  if peak_bytes() - peak_for_few > 1_000_000 { panic("ended tasks take memory") }
}

fn serve(requests: Int) {
  var counters = Juggler(demo.groups), going = Deque<Task>()
  counters.run(counters.add_task(), Work(1000, [(:instructions, 500)]))
  region = counters.add_region()
  work = Work(8000, [(:instructions, 16_000)])
  for _ in 0..requests {
    request = counters.add_task()
    going.push_back(request)
    if going.size > 100 and going.pop_front() is some(oldest) { counters.end_task(oldest) }
    counters.enter(request, region)
    counters.run(request, work)
    counters.leave(request, region)
  }

  for (part, truth) in [(Part.in_all(region), 16_000 * requests), (Part.outside, 500)] {
    total = counters.read_part(:all, part, [:instructions]).total(:instructions)
    if total != :exact(truth) { panic("a total is wrong") }
  }

  if counters.entry_count(:all, region) != requests { panic("the entries are wrong") }
}

fn peak_bytes() -> Int {
  :ok(_, _, bytes) = Process.resource_usage() else panic("can't measure memory")
  bytes
}
