part of juggler

// A rising list of the chosen tasks' slots has each of them once.
proof fn lists_chosen_slots(counters: Juggler, slots: [Int], tasks: Tasks, count: Int) {
  require count >= 0, slots.strictly_sorted((a, b) => a < b)
  require every slot in slots { 0 <= slot < count and counters.is_chosen(tasks, slot) }
  require every slot in 0..count {
    if counters.is_chosen(tasks, slot) { slots.has(slot) }
  }

  decreases count

  claim slots == counters.chosen_below(tasks, count)

  if count > 0 {
    if counters.is_chosen(tasks, count - 1) {
      // The list rises, so that slot can only be its last.
      prove slots.last() == count - 1
      lists_chosen_slots(counters, slots[..slots.size - 1], tasks, count - 1)
    } else {
      lists_chosen_slots(counters, slots, tasks, count - 1)
    }
  }
}

// What one task ran joins the cycles of the chosen tasks in the first few slots, just once.
proof fn work_joins_chosen(
  before: Juggler,
  after: Juggler,
  task: Task,
  piece: Work,
  tasks: Tasks,
  part: Part,
  few: Int,
) {
  require few >= 0, before.past(task).is_prefix_of(after.past(task))
  require history.gains(before.past(task), after.past(task), piece, true)
  require stays_in(after.past(task), before.past(task).size, after.nest(task))
  require every slot in 0..few {
    after.is_chosen(tasks, slot) == before.is_chosen(tasks, slot)
  }

  require every other in 0..few {
    other == task.slot or after.past_at(other) == before.past_at(other)
  }

  decreases few

  spec slots = after.chosen_below(tasks, few)

  claim slots == before.chosen_below(tasks, few)
  claim history.gains(
    in_part(before.pasts(slots), part),
    in_part(after.pasts(slots), part),
    piece,
    task.slot < few and after.is_chosen(tasks, task.slot) and part.covers(after.nest(task)),
  )

  if few > 0 {
    work_joins_chosen(before, after, task, piece, tasks, part, few - 1)
    history.work_joins_part(before.past(task), after.past(task), piece, after.nest(task), part)
    earlier = after.chosen_below(tasks, few - 1)
    if after.is_chosen(tasks, few - 1) {
      prove slots == earlier + [few - 1]
      prove before.pasts(slots) == before.pasts(earlier) + before.past_at(few - 1)
      prove after.pasts(slots) == after.pasts(earlier) + after.past_at(few - 1)
    }
  }
}

internal proof fn parts_are_of_whole(counters: Juggler, tasks: Tasks) {
  spec run = counters.chosen(tasks, :whole)

  claim every part: Part { counters.chosen(tasks, part) == in_part(run, part) }
  claim every cycle in run { regions.are_among(cycle.nest, counters.regions) }

  prove run == counters.ended_past(tasks) + counters.pasts(counters.chosen_slots(tasks))
}
