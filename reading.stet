// What is known about some events, in one task's run or in the cycles that were chosen.

part proofs/reading

import ./events { Event }
import ./figures { Coverage, Ratio, Total, divided, is_quotient, is_scaled_from, scaled }
import ./history { Cycle, happened, watched }
import ./ledger { Ledger }
import ./meter { Round }

// Counts of events that were all taken over exactly the same cycles.
pub type Reading { pub readonly coverage: Coverage, pub readonly counts: List<Count> }

// How often an event was really seen, before any scaling.
pub data Count { event: Event, observed: Int }

// These events are never on the counters together.
pub data NotMeasured { events: List<Event> }

pub NotMeasured is Shown {
  fn text(self) -> Text {
    "not measured together: {@events.map(event => event.name).join(", ")}"
  }
}

// The reading wasn't asked to include this event.
pub data NotInReading { event: Event }

pub NotInReading is Shown {
  fn text(self) -> Text { "the reading doesn't include {@event.name}" }
}

pub fn take_reading(ledger: Ledger, rounds: [Round], events: [Event]) -> Reading {
  proved require ledger.has_true_tallies(rounds)

  claim is_true_reading(result, ledger.past, rounds, events)

  Reading {
    coverage: Coverage {
      observed_cycles: ledger.observed_cycles(rounds, events),
      task_cycles: ledger.cycles(),
    },
    counts: events.map(event => Count {
      event,
      observed: ledger.observed_count(rounds, events, event),
    }),
  }
}

// The event's total for all of the chosen cycles, observed or not.
pub fn Reading.total(self, event: Event) -> Total fails NotInReading {
  claim succeeds == @has(event)
  claim if succeeds {
    is_scaled_from(result, @count_of(event), @coverage, event.max_per_cycle)
  }

  scaled(@observed(event), @coverage, event.max_per_cycle)
}

// How often one event happened for each time that the other did.
pub fn Reading.ratio(self, dividend: Event, divisor: Event) -> Ratio fails NotInReading {
  claim succeeds == (@has(dividend) and @has(divisor))
  claim if fails NotInReading(missing) {
    missing.event == if @has(dividend) { divisor } else { dividend }
  }

  claim if succeeds {
    is_quotient(result, @count_of(dividend), @count_of(divisor), @coverage)
  }

  divided(@observed(dividend), @observed(divisor), @coverage)
}

// How often the event happened in a cycle. The clock takes no counter.
pub fn Reading.per_cycle(self, event: Event) -> Ratio fails NotInReading {
  claim succeeds == @has(event)
  claim if succeeds {
    is_quotient(result, @count_of(event), @coverage.observed_cycles, @coverage)
  }

  divided(@observed(event), @coverage.observed_cycles, @coverage)
}

fn Reading.observed(self, event: Event) -> Int fails NotInReading {
  count = @counts.first_where(each => each.event == event) else fail NotInReading { event }
  count.observed
}

pub spec fn Reading.has(self, event: Event) -> Bool {
  any count in @counts { count.event == event }
}

// How often the reading saw the event.
pub spec fn Reading.count_of(self, event: Event) -> Int {
  if @counts.find_where(count => count.event == event) is some(at) {
    @counts[at].observed
  } else {
    0
  }
}

// It has the events that were asked for. One set of the task's cycles, those in which they were all
// on the counters, gives its coverage and every one of its counts.
pub spec fn is_true_reading(
  reading: Reading,
  past: [Cycle],
  rounds: [Round],
  events: [Event],
) -> Bool {
  seen = watched(past, rounds, events)
  reading.coverage.task_cycles == past.size
    and reading.coverage.observed_cycles == seen.size
    and reading.counts.size == events.size
    and every at, event in events {
      reading.counts[at].event == event and reading.counts[at].observed == happened(seen, event)
    }
}

// No count has more than happened, or lacks more than could have happened in the missed cycles.
pub spec fn bounds_truth(reading: Reading, past: [Cycle]) -> Bool {
  missed = reading.coverage.task_cycles - reading.coverage.observed_cycles
  every count in reading.counts {
    0 <= happened(past, count.event) - count.observed <= count.event.max_per_cycle * missed
  }
}
