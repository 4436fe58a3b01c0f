# Notes

## Open questions about the spec
None.

## Rules that must always hold
1. The events of one group are counted over exactly the same cycles.
2. A reading's counts are just what happened in those of the chosen cycles in which all of its events
   were on, whatever the wraps and switches. So a pinned group is exact for any tasks and in every
   region. So is any event that was on throughout, in a reading of that event alone and in the report.
3. A group that can never fit is refused at the start, and a group that can fit is never refused.
4. A figure passes for certain only if it was observed for all the cycles that it's about: a task's
   whole run, or the chosen cycles. That goes for an exact figure, and for a ratio that's plain
   `undefined`, whose divisor truly was 0. An estimate says how long it was observed, and what was
   never observed gets no number.
5. No task is charged for another task's events or cycles.
6. No group is starved. After each whole lap of a task, every round has had exactly the same number of
   its cycles and the task has seen every group, whatever the seed and however the switches fall.
7. With the same seed, a task's figures are the same in every run, whatever the other tasks do and
   wherever the switches and readings fall.
8. No cycle is lost or counted twice. For any tasks and events, the regions' own cycles and those
   outside add up exactly to the whole run's. So do their observed cycles and their unscaled counts.
9. Every reading, report and entry count for all tasks is the same just after a task ends as it was
   just before.
10. An ended task stays refused, however many tasks are added later.

## Other rules
- Spare counters in a round go to the groups that have had the fewest turns, so some groups are
  observed for longer than others.
- A refusal names one group, by its index from 0. Pinned groups are checked first, in order.
- An event that's named twice in a group takes one counter. One that's listed twice in a piece of
  work has its counts added.
- An empty group, an empty list of groups and work of no cycles are all accepted.
- A call that's given an ended task, or another Juggler's task or region, panics before it changes
  anything. It does so even if it would otherwise fail, or no tasks are chosen.
- The random stamp of a task or a region affects no figure.
- A task's `index` is how many tasks were added before it, including the ended ones. Tasks sort in
  that order.
- Every entry to a region is counted, even if the task was already in it, runs no cycles there or
  hasn't left yet.
- A copy of a Juggler goes on just as the original would. It has the tasks and regions from before the
  copy, with each task still inside its own, and counts of its own from then on. A task or a region
  that's added to either one afterward is no good for the other, and a task that's ended in one goes on
  in the other.
- Memory, and the time to read all tasks, may grow with the regions and with the most tasks that were
  ever going at once, but not with the number that have ended.
- A report's lines for the group `any` come last, in the data sheet's order.
- A printed share of cycles is rounded down, so 100.0% means that every chosen cycle was observed.
- A printed ratio has four decimal places, or more if it needs them for three significant digits. So
  only a count of 0 shows as 0.0000.
