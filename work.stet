// What a task does on the simulated processor.

import ./events { Event, event_count }

// A stretch of cycles, and how many of each event happen in it. They're spread as evenly as whole
// numbers allow, so a program with phases is several of these in a row.
pub type Work { pub readonly cycles: Size, counts: [Int; event_count] }
  claim every event: Event { 0 <= @counts[Int(event)] <= event.max_per_cycle * @cycles }

// The work has more of this event than the processor could do in its cycles.
pub data TooFrequent { event: Event }

pub TooFrequent is Shown {
  fn text(self) -> Text {
    "the work has too many {@event.name}: the most is {@event.max_per_cycle} in a cycle"
  }
}

// An event that's left out doesn't happen, and one that's listed twice has its counts added.
pub fn Work.new(cycles: Size, counts: [(Event, Size)]) -> Work fails TooFrequent {
  claim never panics
  claim if fails TooFrequent(refused) {
    listed(counts, refused.event) > refused.event.max_per_cycle * cycles
  }

  claim if succeeds {
    result.cycles == cycles and every event: Event { result.count(event) == listed(counts, event) }
  }

  var totals = [0; event_count]
  for (event, count) in counts {
    // A faster event could wrap its counter twice between two readings, and nothing would show it.
    if count > event.max_per_cycle * cycles - totals[Int(event)] { fail TooFrequent { event } }
    totals[Int(event)] += count
  }

  Work { cycles, counts: totals }
}

// How many times the event really happens.
pub fn Work.count(self, event: Event) -> Int { @counts[Int(event)] }

// How many times it happens in the first `cycles` cycles.
pub fn Work.count_before(self, event: Event, cycles: Int) -> Int {
  require 0 <= cycles <= @cycles

  claim result == @share(event, cycles)

  // Most work runs whole, and needs no division.
  if cycles == 0 { return 0 }
  if cycles == @cycles { return @count(event) }
  fraction_of(@count(event), cycles, @cycles)
}

// The product can take 128 bits, and Int.mul_div is slow on those.
inline fn fraction_of(count: Int, part: Int, whole: Int) -> Int {
  require count >= 0, 0 <= part < whole

  claim result == count * part / whole

  high = u64(count).mul_high(u64(part))
  low = u64(count) *% u64(part)

  // The two words make up the whole product.
  prove high * (1 << 64) + low == count * part
  (quotient, _) = high.div_wide(low, u64(whole))
  Int(quotient)
}

spec fn listed(counts: [(Event, Size)], event: Event) -> Int {
  counts.sum(((each, count)) => if each == event { count } else { 0 })
}

pub spec fn Work.share(self, event: Event, cycles: Int) -> Int {
  if @cycles == 0 { 0 } else { @count(event) * cycles / @cycles }
}

// No part of the work goes faster than the processor can.
pub proof fn keeps_to_rate(work: Work, event: Event, start: Int, end: Int) {
  require 0 <= start <= end <= work.cycles

  claim 0
    <= work.share(event, end) - work.share(event, start)
    <= event.max_per_cycle * (end - start)

  if work.cycles > 0 {
    floors_keep_to_rate(work.count(event), work.cycles, event.max_per_cycle, start, end)
  }
}

proof fn floors_keep_to_rate(count: Int, cycles: Int, rate: Int, start: Int, end: Int) {
  require cycles > 0, 0 <= count <= rate * cycles, 0 <= start <= end

  claim 0 <= count * end / cycles - count * start / cycles <= rate * (end - start)
}
