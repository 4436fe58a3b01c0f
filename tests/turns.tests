// The order of the turns, as a caller sees it.

import juggler { Coverage, Event, Group, Juggler, Task, Work }

// Both need counter 3, so they take turns.
const rivals: List<Group> = [Group { events: [:l3_misses] }, Group { events: [:useful_prefetches] }]

// With turns of 100 cycles, this loop lasts just one lap of the rivals.
fn busy_then_idle() -> List<Work> {
  [Work(100, [(:l3_misses, 50), (:useful_prefetches, 50)]), Work(100, [])]
}

fn run_loop(edit counters: Juggler, task: Task, times: Int) {
  pieces = busy_then_idle()
  for _ in 0..times {
    for piece in pieces { counters.run(task, piece) }
  }
}

test "a loop that lasts just one lap is estimated well" {
  var counters = Juggler(rivals, turn_cycles: 100)
  task = counters.add_task()
  run_loop(edit counters, task, 10_000)
  for event in [Event.l3_misses, :useful_prefetches] {
    reading = counters.read(task, [event])
    expect reading.coverage == Coverage { observed_cycles: 1_000_000, task_cycles: 2_000_000 }
    expect reading.total(event) is :estimate(guess) and 475_000 <= guess.value <= 525_000
  }
}
