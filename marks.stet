// Where one task has been among the regions.

import ./ledger { Ledger }
import ./regions { NotInnermost, Part, Region }
import ./stopwatch { Stopwatch }

// Each part of the run has a stopwatch, which runs while the task is in that part.
pub type Marks {
  pub readonly nest: List<Region> = [],  // The visits that are under way, outermost first.
  visits: Map<Region, Visits> = Map(),
  outside: Stopwatch = Stopwatch(is_running: true),
}

// All of a task's visits to one region.
data Visits {
  entries: Int = 0,
  under_way: Int = 0,
  in_all: Stopwatch = Stopwatch(is_running: false),
  own: Stopwatch = Stopwatch(is_running: false),
}

pub fn Marks.new() -> Marks { Marks {} }

pub fn Marks.enter(edit self, region: Region, whole: Ledger) {
  @press_innermost(whole)
  @nest.push(region)
  edit visits = @visits.get_or_insert(region, Visits {})
  visits.own.press(whole)
  if visits.under_way == 0 { visits.in_all.press(whole) }
  visits.under_way += 1
  visits.entries += 1
}

pub fn Marks.leave(edit self, region: Region, whole: Ledger) fails NotInnermost {
  if @nest.last() != region { fail NotInnermost { region, innermost: @nest.last() } }
  edit visits = @visits[region]
  visits.under_way -= 1
  if visits.under_way == 0 { visits.in_all.press(whole) }
  visits.own.press(whole)
  @nest.pop()
  @press_innermost(whole)
}

fn Marks.press_innermost(edit self, whole: Ledger) {
  match @nest.last() {
    some(innermost) => @visits[innermost].own.press(whole)
    none => @outside.press(whole)
  }
}

pub fn Marks.entry_count(self, region: Region) -> Int { @visits.get(region)?.entries else 0 }

pub fn Marks.stopwatch(self, part: Part) -> Stopwatch {
  match part {
    :whole => Stopwatch(is_running: true)
    :in_all(region) => @visits.get(region)?.in_all else Stopwatch(is_running: false)
    :own(region) => @visits.get(region)?.own else Stopwatch(is_running: false)
    :outside => @outside
  }
}
