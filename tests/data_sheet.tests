// The processor's data sheet, written out a second time, by counter and by speed. The proofs and
// the other tests take the table in events.stet as given, so only these would notice a slip in it.

import juggler { Event, Group, Juggler, NeverFits, TooFrequent, Work }

// Each counter's events, apart from those that any counter can count.
const on_any_counter = "instructions micro_ops branches integer_ops"

const on_counter: List<Text> = [
  """
    branch_misses calls return_misses pipeline_flushes icache_reads icache_misses itlb_misses
    fetch_stalls float_ops vector_ops atomics atomic_retries
    """,
  """
    branch_misses calls icache_reads issue_stalls loads stores l2_misses dtlb_misses prefetches
    float_ops vector_ops divides
    """,
  """
    pipeline_flushes itlb_misses fetch_stalls memory_stalls loads stores l1_misses l2_reads
    l2_misses l3_reads dtlb_misses page_walks prefetches
    """,
  """
    issue_stalls memory_stalls loads stores l1_misses l2_reads l3_reads l3_misses prefetches
    useful_prefetches atomics atomic_retries
    """,
]

fn is_listed(event: Event, counter: Int) -> Bool {
  on_any_counter.words().has(event.name) or on_counter[counter].words().has(event.name)
}

table top_speed(event: Event) -> Int {
  :micro_ops                                  => 8
  :instructions or :integer_ops or :float_ops => 4
  :branches or :icache_reads or :loads or :l1_misses or :prefetches or :vector_ops => 2
  else                                        => 1
}

test "each counter can count just the events that are listed for it" {
  event = each(Event.all)
  for counter in 0..4 { expect event.can_use(counter) == is_listed(event, counter) }
}

test "an event is refused exactly when its counters are all taken" {
  // Each of these has only one counter, from 0 to 3.
  holders = [Event.return_misses, :divides, :page_walks, :l3_misses]
  for taken in 0..16 {
    free = [0, 1, 2, 3].filter(counter => ((taken >> counter) & 1) == 0)
    held = holders.filter(holder => not free.any(counter => holders[counter] == holder))
    for event in Event.all {
      groups = [Group { events: held, is_pinned: true }, Group { events: [event] }]
      if held.has(event) or free.any(counter => is_listed(event, counter)) {
        expect Juggler(groups).round_count() == 1
      } else {
        expect Juggler(groups) fails NeverFits { index: 1, reason: :beside_pinned, .. }
      }
    }
  }
}

test "each event can happen at its top speed, and no faster" {
  event = each(Event.all)
  most = top_speed(event) * 1000
  expect Work(1000, [(event, most)]).count(event) == most
  expect Work(1000, [(event, most + 1)]) fails TooFrequent { .. }
}
