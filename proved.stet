// Laws about several calls together. They're only here to be proved, and users can't import them.
//
// This is where to find the main results for each rule of NOTES.md:
//
// Rule                             Laws, in laws/             Claims, in juggler.stet
//  1 A group shares its cycles                                read, read_part
//  2 Counts are true               totals.stet                read, read_part, both reports
//  3 Refusals are right                                       Juggler.new
//  4 No guess passes for certain   totals.stet, ratios.stet
//  5 No other task is charged      totals.stet, turns.stet    run
//  6 No group is starved           turns.stet                 run, read
//  7 The seed decides the turns                               add_task, run
//  8 The parts add up              regions.stet               run
//  9 Ending keeps the figures      ending.stet                end_task
// 10 An ended task stays refused                              end_task, the type Juggler
//
// Four laws speak only of the work that a caller supplied: `any_total`, `pinned_total`, `any_ratio`
// and `group_coverage`. The others compare figures with each other, or with the record of each
// cycle that history.stet defines.

part laws/totals, laws/ratios, laws/turns, laws/regions, laws/ending, laws/session

import ./figures { is_quotient }
import ./history { happened, owned_before, watched }
import ./juggler {
  Coverage, Event, Group, Juggler, NeverFits, NotMeasured, Part, Ratio, Reading, Region, Task,
  Tasks, Total, TurnCycles, Work,
}
import ./reading { reading_ignores_order }
import ./report { report_ignores_order }
import ./roster
