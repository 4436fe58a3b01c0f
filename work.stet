// What a task does on the simulated processor.

import ./events { Event, event_count }

// A stretch of cycles, and how many of each event happen in it. They're spread as evenly as whole
// numbers allow, so a program with phases is several of these in a row.
pub type Work { pub readonly cycles: Size, counts: [Int; event_count] }
  claim every event: Event { 0 <= @counts[Int(event)] <= event.max_per_cycle * @cycles }

// The work has more of this event than the processor could do in its cycles.
pub data TooFrequent { event: Event }

pub TooFrequent is Shown {
  fn text(self) -> Text {
    "the work has too many {@event.name}: the most is {@event.max_per_cycle} in a cycle"
  }
}

// An event that's left out doesn't happen, and one that's listed twice has its counts added.
pub fn Work.new(cycles: Size, counts: [(Event, Size)]) -> Work fails TooFrequent {
  var totals = [0; event_count]
  for (event, count) in counts {
    invariant every each: Event { 0 <= totals[Int(each)] <= each.max_per_cycle * cycles }

    // A faster event could wrap its counter twice between two readings, and nothing would show it.
    if count > event.max_per_cycle * cycles - totals[Int(event)] { fail TooFrequent { event } }
    totals[Int(event)] += count
  }

  Work { cycles, counts: totals }
}

// How many times the event really happens.
pub fn Work.count(self, event: Event) -> Int { @counts[Int(event)] }

// How many times it happens in the first `cycles` cycles.
pub fn Work.count_before(self, event: Event, cycles: Int) -> Int {
  require 0 <= cycles <= @cycles

  // Most work runs whole, and needs no division.
  if cycles == 0 { return 0 }
  if cycles == @cycles { return @count(event) }

  // This is count * cycles / @cycles. The product can take 128 bits, and mul_div is slow on those.
  count = u64(@count(event))
  (quotient, _) = count.mul_high(u64(cycles)).div_wide(count *% u64(cycles), u64(@cycles))
  Int(quotient)
}
