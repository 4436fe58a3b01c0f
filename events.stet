// The invented processor's data sheet: its counters, and the events that each can count.

pub const counter_count = 4
pub const event_count = 30

pub type Counter = Int where 0 <= it < counter_count

// Bit n of `counter_mask` is set if counter n can count the event. An event happens at most
// `max_per_cycle` times in a cycle, which is what says how soon its counter may wrap.
pub table Event     | counter_mask: u8 | max_per_cycle: Rate {
  instructions      | 0b1111           | 4
  micro_ops         | 0b1111           | 8
  branches          | 0b1111           | 2
  branch_misses     | 0b0011           | 1
  calls             | 0b0011           | 1
  return_misses     | 0b0001           | 1
  pipeline_flushes  | 0b0101           | 1
  icache_reads      | 0b0011           | 2
  icache_misses     | 0b0001           | 1
  itlb_misses       | 0b0101           | 1
  fetch_stalls      | 0b0101           | 1
  issue_stalls      | 0b1010           | 1
  memory_stalls     | 0b1100           | 1
  loads             | 0b1110           | 2
  stores            | 0b1110           | 1
  l1_misses         | 0b1100           | 2
  l2_reads          | 0b1100           | 1
  l2_misses         | 0b0110           | 1
  l3_reads          | 0b1100           | 1
  l3_misses         | 0b1000           | 1
  dtlb_misses       | 0b0110           | 1
  page_walks        | 0b0100           | 1
  prefetches        | 0b1110           | 2
  useful_prefetches | 0b1000           | 1
  integer_ops       | 0b1111           | 4
  float_ops         | 0b0011           | 4
  vector_ops        | 0b0011           | 2
  divides           | 0b0010           | 1
  atomics           | 0b1001           | 1
  atomic_retries    | 0b1001           | 1
}

pub type Rate = Int where 1 <= it <= 8

pub fn Event.can_use(self, counter: Counter) -> Bool { ((@counter_mask >> counter) & 1) == 1 }

expect Event.all.size == event_count
