# Notes

## Open questions about the spec
- **Is the processor ours or the caller's?** The spec calls it invented and simulated, so the package
  has it: thirty events, four counters of 16 bits, a clock and an alarm. The caller supplies the work
  that runs on it. The processor stands still while its counters are being read or reassigned, so
  measuring costs a task no simulated cycles.
- **How does an event come to be counted for the whole run?** Either all the groups fit at once, or
  the caller pins its group, or it happens to be in every round. A group that can't fit beside the
  pinned ones could never be counted, so it's refused too.
- **What if an event is in two groups?** They share one counter when both are on. Each group's
  figures still cover only the cycles in which that whole group was on, so two groups may give
  different estimates of one event. That's so even if the event itself was on for the whole run. Its
  exact total is then in a reading of that event alone, and on a line of its own in the report.
- **Which wins when rules 1 and 2 meet?** Rule 1 does. If a pinned event is read along with a rotated
  one, its total there is an estimate, or even unobserved, though it was counted throughout. The
  alternative is an exact total there too, and then a group's totals would cover different cycles.
- **Should the turns vary?** They have one length and one order, so runs repeat and rule 6 is simple.
  But a loop that lasts just one lap skews its estimates however long it runs, and tasks that are
  shorter than a lap all miss the same groups. The alternative is random turns and a random first round.
- **What if a task is given to the wrong Juggler?** That's a caller's mistake, so the call panics
  before it changes anything. Two Jugglers can be equal in every way, so each task gets a random
  stamp. The price is that a program has to grant the package `Random`.

## Rules that must always hold
1. The events of one group are counted over exactly the same cycles.
2. An event that was counted for a task's whole run is exact, however often its counter wrapped and
   however often the task was switched out. That total is in a reading of the event alone, and in the
   report.
3. A group that can never fit is refused at the start, and a group that can fit is never refused.
4. A figure is called exact only if it was observed for the whole run. An estimate says how long it
   was observed, and what was never observed gets no number.
5. No task is charged for another task's events or cycles.
6. No group is starved: a task that runs for one turn of each round has seen every group, however
   the task switches fall.

## Other rules
- Each task goes through the rounds by its own cycles, from the first round, and resumes its turn
  where it left off.
- A copy of a Juggler has the tasks from before the copy, with counts of its own from then on. A
  task that's added to either one afterward is no good for the other.
- Spare counters in a round go to the groups that have had the fewest turns, so some groups are
  observed for longer than others.
- An event that's named twice in a group takes one counter. One that's listed twice in a piece of
  work has its counts added.
- An empty group, an empty list of groups and work of no cycles are all accepted. A task that hasn't
  run has exact totals of 0.
- A refusal names one group, by its index from 0. Pinned groups are checked first, in order.
- A report's lines for the group `any` come last, in the data sheet's order.
- A printed share of cycles is rounded down, so only a whole run shows as 100.0%.
- A printed ratio has four decimal places, or more if it needs them for three significant digits. So
  only a count of 0 shows as 0.0000.
