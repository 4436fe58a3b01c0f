test "events are spread evenly over the cycles" {
  work = Work(6, [(:loads, 3), (:divides, 1)])
  expect List.filled_by(7, at => work.count_before(:loads, at)) == [0, 0, 1, 1, 2, 2, 3]
  expect work.count_before(:divides, 5) == 0 and work.count_before(:divides, 6) == 1
  expect work.count(:stores) == 0
}

test "work can't outrun the processor" (event: Event, cycles: u32) {
  most = event.max_per_cycle * cycles
  expect Work(cycles, [(event, most)]).count(event) == most
  expect Work(cycles, [(event, most + 1)]) fails TooFrequent { .. }
}

test "an event that's listed twice is added up" {
  expect Work(10, [(:stores, 4), (:stores, 6)]).count(:stores) == 10
  expect Work(10, [(:stores, 5), (:stores, 6)]) fails TooFrequent { event: :stores }
}

test "work is refused for the first event in its list to pass its top speed" {
  expect Work(10, [(:stores, 6), (:calls, 11), (:stores, 5)]) fails TooFrequent { event: :calls }
  expect Work(10, [(:stores, 6), (:stores, 5), (:calls, 11)]) fails TooFrequent { event: :stores }
}

test "the longest work doesn't overflow" {
  work = Work(1 << 56, List.filled(8, (Event.micro_ops, Size(1 << 56))))
  expect work.count_before(:micro_ops, (1 << 56) - 1) == (1 << 59) - 8
}

test "the count so far is its share of the cycles, rounded down" (a: Size, b: Size, c: Size) {
  cycles = max(max(a, b), max(c, 1))
  work = Work(cycles, [(:calls, a)])
  expect work.count_before(:calls, b) == i128(a) * b / cycles
}
