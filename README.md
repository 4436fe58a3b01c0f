# juggler
A Stet package that shares a simulated processor's four 16-bit event counters among many
measurements. It matches groups of events to the counters that can count them, rotates the groups,
extends the wrapping counts and saves them at each task switch. Every figure says how long it was
really observed, and whether it's an estimate.

## Use it
Add it to your project with `stet add PATH_TO_THIS_FOLDER perf/juggler`. Then put `may use Random`
below its entry in your package.stet, since each task gets a random stamp.

```stet
import perf/juggler { Group, Juggler, Work }

fn main() {
  var counters = Juggler([
    Group { events: [:instructions], is_pinned: true },
    Group { events: [:branches, :branch_misses] },
    Group { events: [:l3_reads, :l3_misses] },
  ])

  editor = counters.add_task()
  backup = counters.add_task()
  typing = Work(50_000, [(:instructions, 90_000), (:branches, 12_000), (:branch_misses, 600)])
  copying = Work(80_000, [(:instructions, 30_000), (:l3_reads, 4000), (:l3_misses, 3000)])
  for _ in 0..100 {
    counters.run(editor, typing)
    counters.run(backup, copying)
  }

  Console.print("{counters.report(editor)}")
  cache = counters.read(backup, [:l3_reads, :l3_misses])
  Console.print("backup's miss rate: {cache.ratio(:l3_misses, :l3_reads)}")
}
```
```text
group  event               total  figure       cycles observed
    0  instructions    9,000,000  exact     5,000,000 (100.0%)
    1  branches       ~1,200,002  estimate   2,498,250 (49.9%)
    1  branch_misses     ~59,998  estimate   2,498,250 (49.9%)
    2  l3_reads               ~0  estimate   2,501,750 (50.0%)
    2  l3_misses              ~0  estimate   2,501,750 (50.0%)

backup's miss rate: ~0.7500
```
demo/main.stet takes thirty measurements of three tasks, and sets estimates beside the truth. Build
it with `stet build demo/main.stet -o tmp/demo`, and run `tmp/demo`.

| Call | What it does |
|-|-|
| `Juggler(groups, turn_cycles, seed)` | Packs the groups into *rounds*, which take turns on the counters. A turn is 10,007 cycles unless you say otherwise. The seed decides the order of the turns. It's any Int, and 0 unless you give one. The call fails with `NeverFits` if a group can't fit, by itself or beside the pinned groups, which are in every round. |
| `Work(cycles, counts)` | Describes a stretch of execution, with its events spread evenly. It fails with `TooFrequent` if the processor couldn't go that fast. |
| `add_task()` | Returns a new task, which is only good for this Juggler. |
| `has_task(task)` | Says whether a task is this Juggler's. `run`, `read` and `report` panic if it isn't. |
| `run(task, work)` | Switches to the task, runs the work and saves the counts. |
| `read(task, events)` | Returns a `Reading` of the task so far, over the cycles in which all of those events were on. It fails with `NotMeasured` if they never share a round, so put related events in one group. |
| `report(task)` | Returns a `Reading` for each group, and prints as a table. If rotated groups keep an event on for the whole run between them, its exact total is added, under the group `any`. |
| `round_count()` | The number of turns in a *lap*. A task has seen every group after its first lap. |

A `Reading` has the `coverage` (cycles observed, and cycles run), the unscaled `counts`, and these:

| Call | Its answer |
|-|-|
| `total(event)` | `:exact(n)`, `:estimate(e)` or `:unobserved`. An estimate has a `value`, and the bounds `at_least` and `at_most`. |
| `ratio(a, b)`, `per_cycle(event)` | `:exact(x)`, `:estimate(x)`, `:unobserved`, or `:undefined` if the divisor was 0 in the observed cycles |

A task's own cycles fall into laps, in which every round has one turn. The order is drawn afresh for
each lap of each task, so a loop can't keep step with it, and short tasks see different groups. Runs
still repeat: with the same groups and seed, a lap's order depends only on which lap it is, and on how
many tasks were added before this one.

A round can come first in one lap and last in the next. So a group can go unobserved for up to
2 × (`round_count()` − 1) turns in a row, which is 220,154 of a task's cycles with the demo's 12
rounds. At the start of a task it's at most half of that.

An estimate supposes that the task behaved the same while its group was off. Chance can fool it, as
when a burst is rare or a run is short. Another seed, as in `Juggler(groups, seed: 1)`, gives a second
opinion. An estimate's bounds suppose only the processor's top speed, so they always hold, and are
wide. Pin a group if you need its exact totals, and read it by itself: a reading that also has a
rotated event covers only that event's cycles.

events.stet lists the thirty events, the counters that each can use and its top speed.

## Speed
A task switch reads each counter once and adds to one record. It never clears or restores a count.
The end of a turn draws just the next round, so no switch pays for shuffling a whole lap. These are
bench/main.stet's best times on one core of a busy machine, including simulating the processor:

| Job | Time |
|-|-|
| A switch, with thirty measurements and up to 1,000 tasks | about 30 ns |
| The same with 100,000 tasks, which don't fit in the cache | about 120 ns |
| A switch that ends a turn, with 10 rounds | about 40 ns |
| The same with 22,304 rounds | about 60 ns |
| A run of 10^12 cycles, in which a counter wraps 122 million times | 8 s |
| Planning thirty groups | 0.03 ms |
| Planning all 26,658 groups that can fit | 3 s |

A task takes 48 bytes for each round, and keeps them as long as the Juggler lives. A reading looks at
every round, so a report takes 0.02 ms for thirty groups, and about 12 s for all 26,658.

## What's proved
The claims judge each count against a record of every cycle that its task ran (history.stet), which
only the proofs keep. proved.stet states the main results for whole sessions, with any number of
tasks and any seed. The numbers are those of the rules in NOTES.md.

- A reading's counts are just what happened in one set of the task's cycles: those in which all of
  its events were on the counters. Its coverage is how many those were, and how many the task ran.
  That's so for rotated groups too (1).
- A total that was observed for the whole run is exact, and is what really happened in that task,
  however the counters wrap and the tasks are mixed. Every total in a pinned group's own reading
  is (2).
- A group is refused exactly when no setting of the counters could count it beside the pinned groups,
  and the refusal blames those only if the group would fit alone. If the pinned groups clash, it
  names the first that can't join the earlier ones. Every group that's accepted can be read, and no
  counter is given an event that it can't count (3).
- Groups that all fit at once are never rotated, and there are never more rounds than groups, apart
  from one for an empty list. Planning ends, and neither it nor making a `Work` panics, unless memory
  or the stack runs out.
- A total or a ratio is called exact only if every cycle was observed, and has no number if the task
  ran and none was. An estimated total is the count scaled to the nearest whole number. Its bounds
  are the count, and the count plus the event's top speed in each missed cycle, and the truth is
  between them. A ratio is the floating-point quotient of its two counts (4).
- Running work charges its task for all of it and for nothing else, and changes no other task's
  counts (5). It always ends, and never allocates.
- In each lap of a task's own cycles, every round has exactly one whole turn, whatever the seed (7).
  So every group is observed for at least a turn in each lap (6), and no round is off the counters for
  more than 2 × (`round_count()` − 1) turns in a row.
- Which round is on in each of a task's cycles depends only on the number of rounds, the turn's
  length, the seed and how many tasks were added before it (8).
- A report has each group's reading. It has one more for each measured event that was on for the
  whole run though none of its groups was, and no others.

Otherwise the proofs cover just the calls that return. They take as given the data sheet in
events.stet, and that work spreads its events evenly. They don't say how near an estimate is to the
truth, beyond its bounds.

## What's checked at run time
- That a task is this Juggler's own (5). A task from another one gets through only if its random
  stamp matches, which is one chance in 2^63.
- Overflow of the 64-bit totals, which would take at least 2^60 cycles.

## What's only tested
- The data sheet, against a second copy that's laid out by counter and by speed.
- That every round is equally likely to get each place in a lap, whatever happened in other laps and
  tasks or with the next seed, and so that a long loop's estimates come near the truth.
- That two whole runs with the same seed give equal figures, as does a copy that's made partway (8).
- That tasks of different Jugglers get different stamps, and are refused.
- That running, reading and reporting don't panic except on a foreign task or an overflow.
- Who gets a round's spare counters. The packing is greedy, and may use more rounds than it has to.
- Which group a refusal names, when several that aren't pinned can't fit.
- All printed text. Reports of random runs are compared with their readings, and printed ratios of
  every size with their values.

The proved counts are also compared with a cycle-by-cycle version, on random groups and seeds.
