part of matching

spec fn has_tried_all(tried: Tried, event: Event) -> Bool {
  every c in 0..counter_count {
    if event.can_use(c) { tried[c] }
  }
}

// Each counter that was tried since `before` holds an event with nowhere else to go.
spec fn is_dead_end(assignment: Assignment, before: Tried, tried: Tried) -> Bool {
  every c in 0..counter_count {
    if tried[c] and not before[c] { assignment[c] is some(event) and has_tried_all(tried, event) }
  }
}

spec fn use(assignment: Assignment, tried: Tried, event: Event, counter: Counter) -> Int {
  if not tried[counter] and assignment[counter] == event { 1 } else { 0 }
}

// How many of the counters that haven't been tried are counting the event.
spec fn untried_uses(assignment: Assignment, tried: Tried, event: Event) -> Int {
  use(assignment, tried, event, 0)
    + use(assignment, tried, event, 1)
    + use(assignment, tried, event, 2)
    + use(assignment, tried, event, 3)
}

spec fn position(assignment: Assignment, event: Event?) -> Int {
  if assignment[0] == event {
    0
  } else if assignment[1] == event {
    1
  } else if assignment[2] == event {
    2
  } else {
    3
  }
}

// Hall's condition: the tried counters are wanted by their holders and by one more event.
proof fn too_few_counters(held: Assignment, tried: Tried, event: Event, other: Assignment) {
  require is_legal(held), not counts(held, event)
  require is_dead_end(held, [false; counter_count], tried), has_tried_all(tried, event)
  require is_allowed(other), is_within(held, other)

  claim not counts(other, event)

  if counts(other, event) {
    p = position(other, event)
    a = position(other, held[0])
    b = position(other, held[1])
    c = position(other, held[2])
    d = position(other, held[3])

    // The event and each tried counter's holder would need a tried counter of their own.
    prove tried[p] and other[p] == event
    prove if tried[0] { tried[a] and other[a] == held[0] and a != p }
    prove if tried[1] { tried[b] and other[b] == held[1] and b != p }
    prove if tried[2] { tried[c] and other[c] == held[2] and c != p }
    prove if tried[3] { tried[d] and other[d] == held[3] and d != p }
  }
}

// Once a counter's holder has moved on, giving that counter to the event adds just that event.
proof fn replaces_holder(
  start: Assignment,
  moved: Assignment,
  end: Assignment,
  was_tried: Tried,
  tried: Tried,
  counter: Int,
  event: Event,
  each: Event,
) {
  require 0 <= counter < counter_count, not was_tried[counter], tried[counter]
  require every c in 0..counter_count {
    if was_tried[c] { tried[c] }
  }

  require every c in 0..counter_count {
    if tried[c] { moved[c] == start[c] }
  }

  require every c in 0..counter_count {
    end[c] == if c == counter { some(event) } else { moved[c] }
  }

  require untried_uses(moved, tried, each)
    == untried_uses(start, tried, each) + Int(start[counter] == each)

  claim untried_uses(end, was_tried, each)
    == untried_uses(start, was_tried, each) + Int(each == event)

  prove every c in 0..counter_count {
    use(end, was_tried, each, c) - use(start, was_tried, each, c)
      == use(moved, tried, each, c)
        - use(start, tried, each, c)
        + if c == counter { Int(each == event) - Int(start[counter] == each) } else { 0 }
  }
}
