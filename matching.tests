import ./assignments { all_idle }

test "an event moves over for one that has only one counter" {
  expect extended(all_idle, [:branch_misses, :icache_misses])
    == [:icache_misses, :branch_misses, none, none]
}

test "three events can move along for a fourth" {
  before: Assignment = [:calls, :l2_misses, :l1_misses, none]
  expect extended(before, [:return_misses]) == [:return_misses, :calls, :l2_misses, :l1_misses]
}

test "an event that's named twice takes one counter" {
  expect extended(all_idle, [:divides, :divides]) == [none, :divides, none, none]
}

test "events that have too few counters between them don't fit" {
  expect extended(all_idle, [:l3_misses, :useful_prefetches]) is none
  expect extended(all_idle, [:l1_misses, :l2_reads, :l3_reads]) is none
  expect extended(all_idle, [:instructions, :micro_ops, :branches, :integer_ops, :loads]) is none
}

// Tries every way to give the events different counters.
fn fits_by_search(events: [Event], taken: [Counter]) -> Bool {
  event = events.first() else return true
  for counter in 0..counter_count {
    if event.can_use(counter) and not taken.has(counter) {
      if fits_by_search(events[1..], taken + [counter]) { return true }
    }
  }

  false
}

test "every set of four events is matched exactly when a search can match it" {
  all = Event.all
  for a in 0..all.size {
    for b in 0..a {
      for c in 0..b {
        for d in 0..c {
          four = [all[a], all[b], all[c], all[d]]
          found = extended(all_idle, four)
          expect (found is not none) == fits_by_search(four, [])
          assignment = found else continue
          expect four.all(event => assignment.find(event) is some(at) and event.can_use(at))
        }
      }
    }
  }
}
