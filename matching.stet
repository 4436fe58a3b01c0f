// Matches events to counters by augmenting paths (Kuhn's algorithm).

part proofs/matching

import ./assignments {
  Assignment, counts, counts_all, has_counter, is_allowed, is_legal, is_within,
}
import ./events { Counter, Event, counter_count }

// Whether each counter has been tried in the search for one augmenting path.
type Tried = [Bool; counter_count]

// Gives a counter to each of the events as well as to those that have one, which may have to move.
// Returns none if there's no way to count them all at once.
pub fn extended(assignment: Assignment, events: [Event]) -> Assignment? {
  proved require is_legal(assignment)

  claim if result is some(grown) {
    is_legal(grown) and every event: Event {
      counts(grown, event) == (counts(assignment, event) or events.has(event))
    }
  }

  claim if result is none {
    every other: Assignment { not is_extension(other, assignment, events) }
  }

  var grown = assignment
  for at, event in events {
    invariant is_legal(grown)
    invariant every each: Event {
      counts(grown, each) == (counts(assignment, each) or events[..at].has(each))
    }

    if has_counter(grown, event) { continue }
    var tried = [false; counter_count]
    if not place(event, edit grown, edit tried) {
      prove every other: Assignment { not is_extension(other, assignment, events) } by {
        if is_extension(other, assignment, events) { too_few_counters(grown, tried, event, other) }
      }

      return none
    }
  }

  grown
}

// Finds the event a counter that hasn't been tried, by moving other events along if it has to.
fn place(event: Event, edit assignment: Assignment, edit tried: Tried) -> Bool {
  decreases Int(not tried[0]) + Int(not tried[1]) + Int(not tried[2]) + Int(not tried[3])

  claim every c in 0..counter_count {
    if (old tried)[c] { tried[c] and assignment[c] == (old assignment)[c] }
  }

  claim if result {
    (if is_allowed(old assignment) { is_allowed(assignment) }) and every each: Event {
      untried_uses(assignment, old tried, each)
        == untried_uses(old assignment, old tried, each) + Int(each == event)
    }
  } else {
    assignment == old assignment
      and is_dead_end(assignment, old tried, tried)
      and has_tried_all(tried, event)
  }

  for counter in 0..counter_count {
    // Each counter that has been tried so far led nowhere, and nothing has moved.
    invariant assignment == old assignment and is_dead_end(assignment, old tried, tried)
    invariant every c in 0..counter_count {
      if (old tried)[c] { tried[c] }
    }

    if tried[counter] or not event.can_use(counter) { continue }
    tried[counter] = true
    spec before = tried
    holder = assignment[counter]
    if holder is some(other) and not place(other, edit assignment, edit tried) { continue }
    spec moved = assignment
    assignment[counter] = event
    prove every each: Event {
      untried_uses(assignment, old tried, each)
        == untried_uses(old assignment, old tried, each) + Int(each == event)
    } by {
      replaces_holder(old assignment, moved, assignment, old tried, before, counter, event, each)
    }

    return true
  }

  false
}

pub spec fn is_extension(other: Assignment, assignment: Assignment, events: [Event]) -> Bool {
  is_allowed(other) and is_within(assignment, other) and counts_all(other, events)
}
