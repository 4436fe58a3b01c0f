import ./assignments { all_idle }
import ./events { Event }

fn measure_all(edit meter: Meter, round: Round, work: Work) -> Tally {
  var tally = Tally {}
  while tally.cycles < work.cycles {
    _ = meter.measure(round, work, tally.cycles, Int.max_value(), edit tally)
  }

  tally
}

test "every event is counted exactly at its top speed, on each of its counters" {
  var meter = Meter()
  for event in Event.all {
    for counter in 0..counter_count {
      if not event.can_use(counter) { continue }
      var assignment = all_idle, expected = Tally { cycles: 300_000 }
      assignment[counter] = event
      expected.counts[counter] = event.max_per_cycle * 300_000
      work = Work(300_000, [(event, expected.counts[counter])])
      expect measure_all(edit meter, Round(assignment), work) == expected
    }
  }
}

test "a count of one whole wrap isn't taken for 0" {
  var meter = Meter()
  count = each(65_535, 65_536, 65_537)
  work = Work(count, [(:calls, count)])
  expect measure_all(edit meter, Round([:calls, none, none, none]), work).counts == [count, 0, 0, 0]
}

test "the fastest event of a round says how soon it's read" {
  expect Round([:calls, none, none, :l3_misses]).safe_cycles == 65_535
  expect Round([:calls, :micro_ops, none, :l3_misses]).safe_cycles == 8191
}

test "measuring stops at the limit" {
  var meter = Meter(), tally = Tally {}
  work = Work(100, [(:calls, 50)])
  expect meter.measure(Round([:calls, none, none, none]), work, 20, 10, edit tally) == 30
  expect tally == Tally { cycles: 10, counts: [5, 0, 0, 0] }
}
