// Which groups and turns a new Juggler accepts. groups.tests and rounds.tests try the planner
// itself.

import juggler { Group, Juggler, NeverFits }
import ./helpers { overlapping }

test "a group that can never fit is refused at the start" {
  expect Juggler(
    overlapping + [Group { events: [:return_misses, :icache_misses] }]
  ) fails NeverFits { index: 3, reason: :by_itself, .. }
}
