# Notes

## Open questions about the spec
None.

## Rules that must always hold
1. The events of one group are counted over exactly the same cycles.
2. An event that was counted for a task's whole run is exact, however often its counter wrapped and
   however often the task was switched out. That total is in a reading of the event alone, and in the
   report.
3. A group that can never fit is refused at the start, and a group that can fit is never refused.
4. A figure is called exact only if it was observed for all the cycles that it's about: a task's whole
   run, or the chosen cycles. An estimate says how long it was observed, and what was never observed
   gets no number.
5. No task is charged for another task's events or cycles.
6. No group is starved: a task that runs for one turn of each round has seen every group, however
   the task switches fall.
7. After each whole lap of a task, every round has had exactly the same number of its cycles,
   whatever the seed.
8. With the same seed, a task's figures are the same in every run, whatever the other tasks do and
   wherever the switches and readings fall.
9. No cycle is lost or counted twice. For any tasks and events, the regions' own cycles and those
   outside add up exactly to the whole run's. So do their observed cycles and their unscaled counts.
10. A reading's counts are just what happened in those of the chosen cycles in which all of its events
    were on. So a pinned group is exact in every region and for any tasks, whatever the wraps and
    switches.
11. Every reading, report and entry count for all tasks is the same just after a task ends as it was
    just before.
12. An ended task stays refused, however many tasks are added later.
13. A ratio is plain `undefined` only if its divisor truly was 0 over all of the chosen cycles, and all
    of them were observed.

## Other rules
- The processor is the package's own: thirty events, four counters of 16 bits, a clock and an alarm.
  The caller supplies the work that runs on it. It stands still while its counters are being read or
  reassigned, so measuring costs a task no simulated cycles.
- An event is counted for the whole run if all the groups fit at once, if the caller pins its group,
  or if it happens to be in every round. A group that can't fit beside the pinned ones is refused.
- Groups that have an event in common share its counter when both are on, but each keeps to its own
  cycles. So they may give different estimates of it, even if it was on for the whole run. Its exact
  total is then in a reading of that event alone, and on a line of its own in the report.
- Rule 1 wins when a pinned event is read beside a rotated one. Its total there is an estimate, or
  even unobserved, though it was counted throughout.
- A call that's given another Juggler's task or region panics before it changes anything, even if it
  would otherwise fail, or no tasks are chosen. Both are told apart by a random stamp, so a program has
  to grant the package `Random`. The stamp affects no figure.
- A task's own cycles fall into laps, counted from its first cycle. In each lap every round has
  exactly one turn, and a task resumes its turn where it left off.
- The order of the turns is drawn afresh for each lap of each task, the first lap too. Every round is
  as likely as any other to get each place, whatever happened in other laps and other tasks.
- A seed is any Int, and is 0 unless it's given. For the same groups, a lap's order depends only on
  the seed, on how many tasks were added before this one, and on which of its laps it is.
- A copy of a Juggler goes on just as the original would. It has the tasks and regions from before the
  copy, with each task still inside its own, and counts of its own from then on. A task or a region
  that's added to either one afterward is no good for the other.
- Every entry to a region is counted, even if the task was already in it, runs no cycles there or
  hasn't left yet.
- "All tasks" means every task that has been added so far, including the ended ones. In every other
  way an ended task is a foreign one, even to the call that ends it.
- A task may be ended at any time between pieces of work. That takes no simulated cycles, ends any
  visits that are under way, and leaves the task going in a copy of the Juggler.
- A task's `index` is how many tasks were added before it, including the ended ones. So ending a task
  changes neither the turns of later ones nor how they sort.
- Memory, and the time to read all tasks, may grow with the regions and with the most tasks that were
  ever going at once, but not with the number that have ended.
- A reading's `task_cycles` is the number of chosen cycles, however many tasks they came from.
- Spare counters in a round go to the groups that have had the fewest turns, so some groups are
  observed for longer than others.
- An event that's named twice in a group takes one counter. One that's listed twice in a piece of
  work has its counts added.
- An empty group, an empty list of groups and work of no cycles are all accepted. A task that hasn't
  run has exact totals of 0.
- A refusal names one group, by its index from 0. Pinned groups are checked first, in order.
- A report's lines for the group `any` come last, in the data sheet's order.
- A printed share of cycles is rounded down, so 100.0% means that every chosen cycle was observed.
- A printed ratio has four decimal places, or more if it needs them for three significant digits. So
  only a count of 0 shows as 0.0000.
