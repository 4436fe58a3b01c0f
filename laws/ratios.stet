// Laws about ratios: when one may pass for certain.

part of proved

// A ratio that was observed throughout is one true total over the other, and no other passes for
// certain.
pub fn any_ratio(
  session: Session,
  events: [Event],
  dividend: Event,
  divisor: Event,
) -> (Ratio, Coverage) {
  require events.has(dividend), events.has(divisor)

  spec above = our_count(session.slices, session.ours, dividend)
  spec below = our_count(session.slices, session.ours, divisor)

  claim succeeds or fails NeverFits or fails NotMeasured
  claim if succeeds {
    if result.1.observed_cycles == our_cycles(session.slices, session.ours) {
      is_quotient(result.0, above, below, result.1)
    } else {
      result.0 is not (:exact(_) | :undefined)
    }
  }

  (counters, task) = play(session)
  reading = counters.read(task, events)
  (reading.ratio(dividend, divisor), reading.coverage)
}

// For any tasks and any part of their runs, a ratio is plain `undefined` just when every chosen
// cycle was observed and the divisor really never happened in them.
pub fn any_part_ratio(
  counters: Juggler,
  tasks: Tasks,
  part: Part,
  events: [Event],
  dividend: Event,
  divisor: Event,
) -> Ratio {
  require events.has(dividend), events.has(divisor)

  spec chosen = counters.chosen(tasks, part)
  spec seen = watched(chosen, counters.all_rounds(), events)

  claim succeeds == counters.can_read(events)
  claim if succeeds {
    (result is :undefined) == (seen.size == chosen.size and happened(chosen, divisor) == 0)
  }

  counters.read_part(tasks, part, events).ratio(dividend, divisor)
}
