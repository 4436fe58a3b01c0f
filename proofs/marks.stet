part of marks

// The stopwatches stay right as the task runs, though nothing touches them.
pub proof fn run_keeps_timing(marks: Marks, before: [Cycle], after: [Cycle], rounds: [Round]) {
  require marks.is_in_step(), marks.times_every_part(before, rounds)
  require before.is_prefix_of(after), stays_in(after, before.size, marks.nest)

  claim marks.times_every_part(after, rounds)

  prove every part: Part { marks.stopwatch(part).times(part, after, rounds) } by {
    stopwatch.run_keeps_timing(marks.stopwatch(part), part, before, after[before.size..], rounds)
  }
}

// What changes when a task goes one region deeper, or comes back out.
proof fn nests_one_deeper(outer: [Region], inner: [Region], region: Region) {
  require inner == outer + [region]

  claim inner.last() == region and outer.has(region) == (outer.count_of(region) > 0)
  claim every other: Region {
    inner.count_of(other) == outer.count_of(other) + Int(other == region)
      and inner.has(other) == (outer.has(other) or other == region)
  }
}
