// Has 100,000 tasks stop partway through a lap, to check what README.md says of their estimates.

import juggler { Juggler, Total, Work }
import /demo/main as demo

const lap_cycles = 120_084

fn main() {
  (estimates, together) = estimate_bursts(idle_laps: 1)
  if estimates.count(value => value == 0) != 91_724 { panic("the estimates of 0 have changed") }
  if estimates.count(value => value == 6500) != 8276 { panic("the other estimates have changed") }
  if together != 99_364_587 { panic("the estimate for all tasks has changed") }

  // The truth is 100,000,000. Added up, the estimates above come to 53,794,000.
  for (idle_laps, sum) in [(2, 69_397_224), (10, 90_200_000)] {
    if estimate_bursts(idle_laps).0.sum() != sum { panic("the skew fades at a different rate") }
  }
}

// Each task idles, and then has 1,000 misses in one more turn. Returns each task's estimate of
// those, and the one for all of them together.
fn estimate_bursts(idle_laps: Int) -> (List<Int>, Int) {
  var counters = Juggler(demo.groups)
  (idle, burst) = (Work(idle_laps * lap_cycles, []), Work(10_007, [(:l3_misses, 1000)]))
  estimates = List.filled_by(100_000, _ => {
    task = counters.add_task()
    counters.run(task, idle)
    counters.run(task, burst)
    total = counters.read(task, [:l3_misses]).total(:l3_misses)
    counters.end_task(task)
    estimated(total)
  })

  (estimates, estimated(counters.read_part(:all, :whole, [:l3_misses]).total(:l3_misses)))
}

fn estimated(total: Total) -> Int {
  :estimate(estimate) = total else panic("a rotated event's total wasn't an estimate")
  estimate.value
}
