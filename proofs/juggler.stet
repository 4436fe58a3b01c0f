part of juggler

// A rising list of the indexes that the tasks include has each of them once.
proof fn lists_chosen_tasks(indexes: [Int], tasks: Tasks, count: Int) {
  require count >= 0, indexes.strictly_sorted((a, b) => a < b)
  require every index in indexes { 0 <= index < count and tasks.includes(index) }
  require every index in 0..count {
    if tasks.includes(index) { indexes.has(index) }
  }

  decreases count

  claim indexes == range_list(0, count).filter(index => tasks.includes(index))

  if count > 0 {
    if tasks.includes(count - 1) {
      prove indexes.last() == count - 1
      lists_chosen_tasks(indexes[..indexes.size - 1], tasks, count - 1)
    } else {
      lists_chosen_tasks(indexes, tasks, count - 1)
    }
  }
}
