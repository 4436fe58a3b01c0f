// Where one task has been among the regions.

import ./regions { NotInnermost, Region }

pub type Marks {
  pub readonly nest: List<Region> = [],  // The visits that are under way, outermost first.
}

pub fn Marks.new() -> Marks { Marks {} }

pub fn Marks.enter(edit self, region: Region) { @nest.push(region) }

pub fn Marks.leave(edit self, region: Region) fails NotInnermost {
  if @nest.last() != region { fail NotInnermost { region, innermost: @nest.last() } }
  @nest.pop()
}
