// Matches events to counters by augmenting paths (Kuhn's algorithm).

import ./events { Assignment, Event, counter_count }

pub const all_idle: Assignment = [none; counter_count]

// Gives a counter to each of the events as well as to those that have one, which may have to move.
// Returns none if there's no way to count them all at once.
pub fn extended(assignment: Assignment, events: [Event]) -> Assignment? {
  var grown = assignment
  for event in events {
    if grown.has(event) { continue }
    var tried = [false; counter_count]
    if not place(event, edit grown, edit tried) { return none }
  }

  grown
}

// Finds the event a counter that hasn't been tried, by moving other events along if it has to.
fn place(event: Event, edit assignment: Assignment, edit tried: [Bool; counter_count]) -> Bool {
  for counter in 0..counter_count {
    if tried[counter] or not event.can_use(counter) { continue }
    tried[counter] = true
    holder = assignment[counter]
    if holder is some(other) and not place(other, edit assignment, edit tried) { continue }
    assignment[counter] = event
    return true
  }

  false
}
