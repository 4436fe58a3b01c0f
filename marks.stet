// Where one task has been among the regions.

import ./regions { NotInnermost, Region }

pub type Marks {
  pub readonly nest: List<Region> = [],  // The visits that are under way, outermost first.
  visits: Map<Region, Visits> = Map(),
}

// All of a task's visits to one region.
data Visits { entries: Int = 0 }

pub fn Marks.new() -> Marks { Marks {} }

pub fn Marks.enter(edit self, region: Region) {
  edit visits = @visits.get_or_insert(region, Visits {})
  visits.entries += 1
  @nest.push(region)
}

pub fn Marks.leave(edit self, region: Region) fails NotInnermost {
  if @nest.last() != region { fail NotInnermost { region, innermost: @nest.last() } }
  @nest.pop()
}

pub fn Marks.entry_count(self, region: Region) -> Int { @visits.get(region)?.entries else 0 }
