// Regions of code, which tasks enter and leave.

import clock { random_id }

// A Region is only good for the Juggler that it came from, and is told apart as a Task is.
pub type Region { pub readonly index: Size, stamp: Int }

Region is Ordered

// This isn't a method, since callers would then get it along with the type.
pub fn new_region(index: Size) -> Region uses Random {
  Region { index, stamp: random_id(Int.max_value()) }
}

// A task can't leave `region`, since it isn't the task's innermost. That's none if it's in no
// region.
pub data NotInnermost { region: Region, innermost: Region? }

pub NotInnermost is Shown {
  fn text(self) -> Text {
    why = match @innermost {
      some(innermost) => "the task's innermost is region {innermost.index}"
      none => "the task isn't in any region"
    }

    "can't leave region {@region.index}: {why}"
  }
}
