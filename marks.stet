// Where one task has been among the regions.

import ./history { Cycle, stays_in }
import ./ledger { Ledger }
import ./meter { Round }
import ./regions { NotInnermost, Part, Region }
import ./stopwatch { Stopwatch }

// Each part of the run has a stopwatch, which runs while the task is in that part.
pub type Marks {
  pub readonly nest: List<Region> = [],  // The visits that are under way, outermost first.
  visits: Map<Region, Visits> = Map(),
  outside: Stopwatch = Stopwatch(is_running: true),
  pub readonly entered: ProofOnly<List<Region>> = proof_only([]),
}

// All of a task's visits to one region.
data Visits {
  entries: Int = 0,
  under_way: Int = 0,
  in_all: Stopwatch = Stopwatch(is_running: false),
  own: Stopwatch = Stopwatch(is_running: false),
}

pub fn Marks.new() -> Marks { Marks {} }

pub fn Marks.enter(edit self, region: Region, whole: Ledger) {
  proved require @is_in_step()

  claim @nest == old @nest + [region] and @entered == old @entered + [region]
  claim @is_in_step()
  claim every rounds: List<Round> {
    if whole.has_true_tallies(rounds) and (old self).times_every_part(whole.past, rounds) {
      @times_every_part(whole.past, rounds)
    }
  }

  @press_innermost(whole)
  @nest.push(region)
  edit visits = @visits.get_or_insert(region, Visits {})
  visits.own.press(whole)
  if visits.under_way == 0 { visits.in_all.press(whole) }
  visits.under_way += 1
  visits.entries += 1
  @entered = proof_only(@entered + [region])
}

pub fn Marks.leave(edit self, region: Region, whole: Ledger) fails NotInnermost {
  proved require @is_in_step()

  claim succeeds == ((old @nest).last() == region)
  claim if fails NotInnermost(refused) {
    identical(self, old self) and refused.region == region and refused.innermost == @nest.last()
  }

  claim if succeeds { old @nest == @nest + [region] and @entered == old @entered }
  claim @is_in_step()
  claim every rounds: List<Round> {
    if whole.has_true_tallies(rounds) and (old self).times_every_part(whole.past, rounds) {
      @times_every_part(whole.past, rounds)
    }
  }

  if @nest.last() != region { fail NotInnermost { region, innermost: @nest.last() } }
  edit visits = @visits[region]
  visits.under_way -= 1
  if visits.under_way == 0 { visits.in_all.press(whole) }
  visits.own.press(whole)
  @nest.pop()
  @press_innermost(whole)
}

fn Marks.press_innermost(edit self, whole: Ledger) {
  match @nest.last() {
    some(innermost) => @visits[innermost].own.press(whole)
    none => @outside.press(whole)
  }
}

pub fn Marks.entry_count(self, region: Region) -> Int { @visits.get(region)?.entries else 0 }

pub fn Marks.stopwatch(self, part: Part) -> Stopwatch {
  match part {
    :whole => Stopwatch(is_running: true)
    :in_all(region) => @visits.get(region)?.in_all else Stopwatch(is_running: false)
    :own(region) => @visits.get(region)?.own else Stopwatch(is_running: false)
    :outside => @outside
  }
}

// The visits are counted correctly, and a stopwatch runs just when the task is in its part.
pub spec fn Marks.is_in_step(self) -> Bool {
  (every region: Region {
    @entry_count(region) == @entered.count_of(region)
      and (@visits.get(region)?.under_way else 0) == @nest.count_of(region)
  }) and every part: Part { @stopwatch(part).is_running == part.covers(@nest) }
}

pub spec fn Marks.times_every_part(self, past: [Cycle], rounds: [Round]) -> Bool {
  every part: Part { @stopwatch(part).times(part, past, rounds) }
}

// The stopwatches stay right as the task runs, though nothing touches them.
pub proof fn run_keeps_timing(marks: Marks, before: [Cycle], after: [Cycle], rounds: [Round]) {
  require marks.is_in_step(), marks.times_every_part(before, rounds)
  require before.is_prefix_of(after), stays_in(after, before.size, marks.nest)

  claim marks.times_every_part(after, rounds)

  prove every part: Part { marks.stopwatch(part).times(part, after, rounds) } by {
    stopwatch.run_keeps_timing(marks.stopwatch(part), part, before, after[before.size..], rounds)
  }
}
