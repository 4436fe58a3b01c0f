// Drives the processor, and extends its narrow counts into wide ones.
//
// The counters are never cleared or restored. Each reading is subtracted from the next, so saving
// costs one read of each counter. That's right as long as no counter gains 2^16 in between, which
// the alarm sees to.

import ./assignments { Assignment }
import ./events { Rate, counter_count }
import ./processor { Processor }
import ./work { Work, keeps_to_rate }

// An assignment, with the most cycles for which its counters can go unread.
pub type Round { pub readonly assignment: Assignment, pub readonly safe_cycles: Int }
  claim @safe_cycles > 0 and every selected in @assignment {
    if selected is some(event) { event.max_per_cycle * @safe_cycles < 1 << 16 }
  }

pub fn Round.new(assignment: Assignment) -> Round {
  claim result.assignment == assignment

  var fastest: Rate = 1
  for selected in assignment {
    if selected is some(event) { fastest = max(fastest, event.max_per_cycle) }
  }

  Round { assignment, safe_cycles: Int(u16.max_value()) / fastest }
}

// What was counted in one round. The four counts have a single number of cycles, which they all
// cover.
pub data Tally { cycles: Int = 0, counts: [Int; counter_count] = [0; counter_count] }

pub fn Tally.plus(self, other: Tally) -> Tally {
  claim result.is_sum_of(self, other)

  var sum = Tally { cycles: @cycles + other.cycles }
  for counter, count in @counts { sum.counts[counter] = count + other.counts[counter] }
  sum
}

pub fn Tally.minus(self, other: Tally) -> Tally {
  claim @is_sum_of(other, result)

  var rest = Tally { cycles: @cycles - other.cycles }
  for counter, count in @counts { rest.counts[counter] = count - other.counts[counter] }
  rest
}

pub spec fn Tally.is_sum_of(self, first: Tally, second: Tally) -> Bool {
  @cycles == first.cycles + second.cycles and every counter in 0..counter_count {
    @counts[counter] == first.counts[counter] + second.counts[counter]
  }
}

pub type Meter {
  processor: Processor = Processor(),
  last_readings: [u16; counter_count] = [0; counter_count],
}
  claim every counter in 0..counter_count { @last_readings[counter] == @processor.read(counter) }

pub fn Meter.new() -> Meter { Meter {} }

// Runs the work from its cycle `start` with the round on the counters, and adds what they count to
// the tally. It stops after `limit` cycles, or sooner if the work ends or the counters need
// reading. Returns the cycle that it reached.
pub fn Meter.measure(
  edit self,
  round: Round,
  work: Work,
  start: Int,
  limit: Int,
  edit tally: Tally,
) -> Int {
  require 0 <= start < work.cycles, limit > 0

  claim start < result <= min(work.cycles, start + limit)

  // Every counter is credited with all that happened in the same cycles, wherever it wrapped.
  claim tally.cycles == (old tally).cycles + result - start
  claim every counter in 0..counter_count {
    if round.assignment[counter] is some(event) {
      tally.counts[counter]
        == (old tally).counts[counter] + work.share(event, result) - work.share(event, start)
    }
  }

  if @processor.selected != round.assignment { @processor.select(round.assignment) }
  @processor.set_alarm(min(limit, round.safe_cycles))
  started_at = @processor.now()
  end = @processor.execute(work, start)
  prove every selected in round.assignment {
    if selected is some(event) {
      0 <= work.share(event, end) - work.share(event, start) < 1 << 16
    }
  } by {
    if selected is some(event) { keeps_to_rate(work, event, start, end) }
  }

  tally.cycles += @processor.now() - started_at
  for counter in 0..counter_count {
    reading = @processor.read(counter)
    gained: u16 = reading -% @last_readings[counter]
    tally.counts[counter] += gained
    @last_readings[counter] = reading
  }

  end
}
