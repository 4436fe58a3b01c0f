// Takes thirty measurements of two tasks over 2 * 10^10 cycles, so that the totals outgrow 32 bits.

import juggler { Event, Group, Juggler, Work }

const slices = 1000
const slice_cycles = 10_000_019

fn main() {
  groups = Event.all.map(event => Group { events: [event], is_pinned: event == :micro_ops })
  var counters = Juggler(groups)
  tasks = [counters.add_task(), counters.add_task()]
  works = [at_speed(100), at_speed(37)]
  for _ in 0..slices {
    for index, task in tasks { counters.run(task, works[index]) }
  }

  for index, task in tasks {
    for event in Event.all {
      truth = slices * works[index].count(event)
      is_right = match counters.read(task, [event]).total(event) {
        :exact(total) => total == truth

        // The work is steady, so only rounding at the ends of turns separates this from the truth.
        :estimate(estimate) =>
          event != :micro_ops and (estimate.value - truth).abs() <= truth / 1000
        :unobserved => false
      }

      if not is_right { panic("a total is wrong") }
    }
  }
}

// Every event happens at this percentage of its top speed.
fn at_speed(percent: Int) -> Work {
  Work(
    slice_cycles,
    Event.all.map(event => (event, Size(event.max_per_cycle * slice_cycles * percent / 100))),
  )
}
