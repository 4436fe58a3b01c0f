// Regions of code, which tasks enter and leave.

import clock { random_id }

// A Region is only good for the Juggler that it came from, and is told apart as a Task is.
pub type Region { pub readonly index: Size, stamp: Int }

Region is Ordered

// This isn't a method, since callers would then get it along with the type.
pub fn new_region(index: Size) -> Region uses Random {
  Region { index, stamp: random_id(Int.max_value()) }
}

// Which of a task's cycles to read.
pub type Part =
  | whole
  | in_all(Region)  // Those inside the region, each taken once however deeply it was nested.
  | own(Region)     // Those in which the region was the innermost.
  | outside         // Those in no region.

// A task can't leave `region`, since it isn't the task's innermost. That's none if it's in no
// region.
pub data NotInnermost { region: Region, innermost: Region? }

pub NotInnermost is Shown {
  fn text(self) -> Text {
    why = match @innermost {
      some(innermost) => "the task's innermost is region {innermost.index}"
      none => "the task isn't in any region"
    }

    "can't leave region {@region.index}: {why}"
  }
}

// Whether the part has the cycles that a task runs inside these regions, listed outermost first.
pub spec fn Part.covers(self, nest: [Region]) -> Bool {
  match self {
    :whole => true
    :in_all(region) => nest.has(region)
    :own(region) => nest.last() == region
    :outside => nest.is_empty()
  }
}

// Each is at its own index, so no two are the same.
pub spec fn are_in_order(regions: [Region]) -> Bool {
  every at, region in regions { region.index == at }
}

pub spec fn are_among(nest: [Region], regions: [Region]) -> Bool {
  every region in nest { regions.get(region.index) == region }
}
