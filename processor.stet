// The simulated processor. The rest of the package sees only what a driver would:
// four narrow counters that wrap silently, a clock and an alarm.

import ./assignments { Assignment, all_idle }
import ./events { Counter, counter_count }
import ./work { Work }

pub type Processor {
  pub readonly selected: Assignment = all_idle,
  counters: [u16; counter_count] = [0; counter_count],
  clock: Int = 0,
  alarm: Int = 0,
}

pub fn Processor.new() -> Processor { Processor {} }

// Chooses what each counter counts. They keep their values.
pub fn Processor.select(edit self, assignment: Assignment) {
  for counter, selected in assignment {
    if selected is some(event) and not event.can_use(counter) {
      panic("a counter was set to an event that it can't count")
    }
  }

  @selected = assignment
}

pub fn Processor.read(self, counter: Counter) -> u16 { @counters[counter] }

// The cycles that have run so far.
pub fn Processor.now(self) -> Int { @clock }

// Makes the processor stop after this many more cycles.
pub fn Processor.set_alarm(edit self, cycles: Int) {
  require cycles > 0

  @alarm = @clock + cycles
}

pub fn Processor.is_alarm_due(self) -> Bool { @clock >= @alarm }

// Runs the work from its cycle `start`, until it ends or the alarm is due. Returns the cycle that
// it reached.
pub fn Processor.execute(edit self, work: Work, start: Int) -> Int {
  require 0 <= start <= work.cycles, not @is_alarm_due()

  claim result == min(work.cycles, start + old @alarm - old @clock)
  claim @clock == old @clock + result - start and @selected == old @selected
  claim every counter in 0..counter_count {
    if @selected[counter] is some(event) {
      @counters[counter]
        == (
          (old @counters)[counter] + work.share(event, result) - work.share(event, start)
        ).floor_mod(1 << 16)
    }
  }

  end = start + min(work.cycles - start, @alarm - @clock)
  for counter in 0..counter_count {
    event = @selected[counter] else continue
    happened = work.count_before(event, end) - work.count_before(event, start)
    @counters[counter] = @counters[counter] +% u16.wrap(happened)
  }

  @clock += end - start
  end
}
