// Settings of the counters, and whether some events are on them.
//
// That question has two forms. The code asks `has_counter` and `has_counters`, and the claims say
// `counts` and `counts_all`. Keep them apart: the claims would share any slip in the code's.

import ./events { Event, counter_count }
import ./stand_ins

// The event that each counter is set to count, or none for a counter that's idle.
pub type Assignment = [Event?; counter_count]

pub const all_idle: Assignment = [none; counter_count]

pub inline fn counter_of(assignment: Assignment, event: Event) -> Int? {
  stand_ins.find(assignment, some(event))
}

pub inline fn has_counter(assignment: Assignment, event: Event) -> Bool {
  stand_ins.has(assignment, some(event))
}

pub fn has_counters(assignment: Assignment, events: [Event]) -> Bool {
  claim result == counts_all(assignment, events)

  events.all(event => has_counter(assignment, event))
}

pub spec fn counts(assignment: Assignment, event: Event) -> Bool {
  assignment[0] == event
    or assignment[1] == event
    or assignment[2] == event
    or assignment[3] == event
}

pub spec fn counts_all(assignment: Assignment, events: [Event]) -> Bool {
  every event in events { counts(assignment, event) }
}

// The other counts every event that this one does, on whichever counters.
pub spec fn is_within(assignment: Assignment, other: Assignment) -> Bool {
  every event: Event {
    if counts(assignment, event) { counts(other, event) }
  }
}

// Each counter is able to count its event.
pub spec fn is_allowed(assignment: Assignment) -> Bool {
  every c in 0..counter_count {
    if assignment[c] is some(event) { event.can_use(c) }
  }
}

// It's allowed, and no event has two counters.
pub spec fn is_legal(assignment: Assignment) -> Bool {
  is_allowed(assignment) and every c in 0..counter_count {
    every d in 0..counter_count {
      c == d or assignment[c] is none or assignment[c] != assignment[d]
    }
  }
}
