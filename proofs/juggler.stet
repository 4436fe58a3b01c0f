part of juggler

// A rising list of the indexes that the tasks include has each of them once.
proof fn lists_chosen_slots(indexes: [Int], tasks: Tasks, count: Int) {
  require count >= 0, indexes.strictly_sorted((a, b) => a < b)
  require every index in indexes { 0 <= index < count and tasks.includes(index) }
  require every index in 0..count {
    if tasks.includes(index) { indexes.has(index) }
  }

  decreases count

  claim indexes == range_list(0, count).filter(index => tasks.includes(index))

  if count > 0 {
    if tasks.includes(count - 1) {
      // The list rises, so that index can only be its last.
      prove indexes.last() == count - 1
      lists_chosen_slots(indexes[..indexes.size - 1], tasks, count - 1)
    } else {
      lists_chosen_slots(indexes, tasks, count - 1)
    }
  }
}

// What one task ran joins the cycles of those of the first few tasks that are chosen, just once.
proof fn work_joins_chosen(
  before: Juggler,
  after: Juggler,
  task: Task,
  piece: Work,
  tasks: Tasks,
  part: Part,
  few: Int,
) {
  require few >= 0, before.past(task).is_prefix_of(after.past(task))
  require history.gains(before.past(task), after.past(task), piece, true)
  require stays_in(after.past(task), before.past(task).size, after.nest(task))
  require every other in 0..few {
    other == task.index or after.past_at(other) == before.past_at(other)
  }

  decreases few

  spec indexes = range_list(0, few).filter(index => tasks.includes(index))

  claim history.gains(
    in_part(before.pasts(indexes), part),
    in_part(after.pasts(indexes), part),
    piece,
    task.index < few and tasks.includes(task.index) and part.covers(after.nest(task)),
  )

  if few > 0 {
    work_joins_chosen(before, after, task, piece, tasks, part, few - 1)
    history.work_joins_part(before.past(task), after.past(task), piece, after.nest(task), part)
    earlier = range_list(0, few - 1).filter(index => tasks.includes(index))
    if tasks.includes(few - 1) {
      prove indexes == earlier + [few - 1]
      prove before.pasts(indexes) == before.pasts(earlier) + before.past_at(few - 1)
      prove after.pasts(indexes) == after.pasts(earlier) + after.past_at(few - 1)
    }
  }
}

internal proof fn parts_are_of_whole(counters: Juggler, tasks: Tasks) {
  spec run = counters.chosen(tasks, :whole)

  claim every part: Part { counters.chosen(tasks, part) == in_part(run, part) }
  claim every cycle in run { regions.are_among(cycle.nest, counters.regions) }

  prove run == counters.pasts(counters.chosen_slots(tasks))
}
