// Where one task has been among the regions.

part proofs/marks

import ./history { Cycle, in_part, stays_in }
import ./ledger { Ledger }
import ./meter { Round }
import ./regions { NotInnermost, Part, Region }
import ./stopwatch { Stopwatch }

// Each part of the run has a stopwatch, which runs while the task is in that part.
pub type Marks {
  pub readonly nest: List<Region> = [],  // The visits that are under way, outermost first.
  visits: Map<Region, Visits> = Map(),
  outside: Stopwatch = Stopwatch(is_running: true),
  pub readonly entered: ProofOnly<List<Region>> = proof_only([]),
}

// All of a task's visits to one region.
data Visits {
  entries: Int = 0,
  under_way: Int = 0,
  in_all: Stopwatch = Stopwatch(is_running: false),
  own: Stopwatch = Stopwatch(is_running: false),
}

pub fn Marks.new() -> Marks { Marks {} }

pub fn Marks.enter(edit self, region: Region, whole: Ledger) {
  proved require @is_in_step()

  claim @nest == old @nest + [region] and @entered == old @entered + [region]
  claim @is_in_step()
  claim @keeps_timing(old self, whole)

  @press_innermost(whole)
  @nest.push(region)
  proof nests_one_deeper(old @nest, @nest, region)
  edit visits = @visits.get_or_insert(region, Visits {})
  visits.own.press(whole)
  if visits.under_way == 0 { visits.in_all.press(whole) }
  visits.under_way += 1
  visits.entries += 1
  @entered = proof_only(@entered + [region])

  // Taking this region apart from the others saves the prover a long search.
  prove @is_in_step_for(region)
  prove every other: Region { other == region or @is_in_step_for(other) }
}

pub fn Marks.leave(edit self, region: Region, whole: Ledger) fails NotInnermost {
  proved require @is_in_step()

  claim succeeds == ((old @nest).last() == region)
  claim if fails NotInnermost(refused) {
    identical(self, old self) and refused.region == region and refused.innermost == @nest.last()
  }

  claim if succeeds { old @nest == @nest + [region] and @entered == old @entered }
  claim @is_in_step()
  claim @keeps_timing(old self, whole)

  if @nest.last() != region { fail NotInnermost { region, innermost: @nest.last() } }
  edit visits = @visits[region]
  visits.under_way -= 1
  if visits.under_way == 0 { visits.in_all.press(whole) }
  visits.own.press(whole)
  @nest.pop()
  proof nests_one_deeper(@nest, old @nest, region)
  @press_innermost(whole)

  // As in `enter`, this saves a long search.
  prove @is_in_step_for(region)
  prove every other: Region { other == region or @is_in_step_for(other) }
}

fn Marks.press_innermost(edit self, whole: Ledger) {
  claim @keeps_timing(old self, whole)

  match @nest.last() {
    some(innermost) => @visits[innermost].own.press(whole)
    none => @outside.press(whole)
  }
}

pub fn Marks.entry_count(self, region: Region) -> Int {
  proved require @is_in_step()

  claim result == @entered.count_of(region)

  @visits.get(region)?.entries else 0
}

// Each region that the task has ever entered, once.
pub fn Marks.visited(self) -> List<Region> {
  proved require @is_in_step()

  claim result.all_distinct(region => region)
  claim every region: Region { result.has(region) or @never_entered(region) }

  @visits.keys()
}

pub fn Marks.stopwatch(self, part: Part) -> Stopwatch {
  match part {
    :whole => Stopwatch(is_running: true)
    :in_all(region) => @visits.get(region)?.in_all else Stopwatch(is_running: false)
    :own(region) => @visits.get(region)?.own else Stopwatch(is_running: false)
    :outside => @outside
  }
}

// The visits are counted correctly, and a stopwatch runs just when the task is in its part.
pub spec fn Marks.is_in_step(self) -> Bool {
  @outside.is_running == @nest.is_empty() and every region: Region { @is_in_step_for(region) }
}

spec fn Marks.is_in_step_for(self, region: Region) -> Bool {
  visits = @visits.get(region) else return not @nest.has(region) and @entered.count_of(region) == 0
  visits.entries == @entered.count_of(region)
    and visits.under_way == @nest.count_of(region)
    and visits.in_all.is_running == @nest.has(region)
    and visits.own.is_running == (@nest.last() == region)
}

pub spec fn Marks.never_entered(self, region: Region) -> Bool {
  not @visits.has(region) and @entered.count_of(region) == 0
}

pub spec fn Marks.times_every_part(self, past: [Cycle], rounds: [Round]) -> Bool {
  every part: Part { @stopwatch(part).times(part, past, rounds) }
}

spec fn Marks.keeps_timing(self, before: Marks, whole: Ledger) -> Bool {
  every rounds: List<Round> {
    if whole.has_true_tallies(rounds) and before.times_every_part(whole.past, rounds) {
      @times_every_part(whole.past, rounds)
    }
  }
}
