# juggler
This Stet package lets you take many measurements of a simulated processor that has only four event
counters. You say which events you want, such as instructions and cache misses, and run your tasks'
work. The package shares the counters out, and gives you totals and ratios for each task, for a region
of code, or for many tasks together. Every figure says how long it was really observed, and whether
it's exact or an estimate.

## Get started
Make a project, and add the package to it. It needs `may use Random` below its entry in package.stet,
since each task and region gets a random stamp.

```sh
stet new . tool empty
stet add PATH_TO_THIS_FOLDER perf/juggler
echo '  may use Random' >>package.stet
```

Put this in src/main.stet, and run it with `stet run`. It measures five events for two tasks.

```stet
import perf/juggler { Group, Juggler, Work }

fn main() {
  var counters = Juggler([
    Group { events: [:instructions], is_pinned: true },
    Group { events: [:branches, :branch_misses] },
    Group { events: [:l3_reads, :l3_misses] },
  ])

  editor = counters.add_task()
  backup = counters.add_task()
  typing = Work(50_000, [(:instructions, 90_000), (:branches, 12_000), (:branch_misses, 600)])
  copying = Work(80_000, [(:instructions, 30_000), (:l3_reads, 4000), (:l3_misses, 3000)])
  for _ in 0..100 {
    counters.run(editor, typing)
    counters.run(backup, copying)
  }

  Console.print("{counters.report(editor)}")
  cache = counters.read(backup, [:l3_reads, :l3_misses])
  Console.print("backup's miss rate: {cache.ratio(:l3_misses, :l3_reads)}")
}
```
```text
group  event               total  figure       cycles observed
    0  instructions    9,000,000  exact     5,000,000 (100.0%)
    1  branches       ~1,200,002  estimate   2,498,250 (49.9%)
    1  branch_misses     ~59,998  estimate   2,498,250 (49.9%)
    2  l3_reads               ~0  estimate   2,501,750 (50.0%)
    2  l3_misses              ~0  estimate   2,501,750 (50.0%)

backup's miss rate: ~0.7500
```

A `~` marks an estimate. Instructions were counted all the time, so their total is exact. The other two
groups took turns, so each was observed for about half of the cycles, and scaled up to the whole run.

demo/main.stet takes thirty measurements of three tasks, and sets estimates beside the truth. To see it,
run `stet run demo/main.stet` in this folder.

## How it works
The processor is the package's own, and you supply the work that runs on it. It has thirty events and
four counters of 16 bits, each of which can count only certain events. events.stet lists the events, the
counters that each can use and its top speed. The package extends the counts as they wrap, and saves
them at each task switch. The processor stands still while its counters are read or reassigned, so
measuring costs a task no simulated cycles.

You put related events in a *group*, and they're always counted over exactly the same cycles. That's
what makes their ratios meaningful. A group that could never fit on the counters is refused at the start.

The groups are packed into *rounds*. A round is one setting of the four counters, which counts one or
more whole groups. If all of the groups fit at once, there's one round and every figure is exact.
Otherwise the rounds are *rotated*: each stays on the counters for a *turn*, which is a fixed number of
a task's cycles, and then gives way to another.

If you *pin* a group, it's in every round, so its totals are exact. That leaves fewer counters for the
other groups, and one that can't fit beside the pinned groups is refused.

Groups that have an event in common share its counter when both are on, but each keeps to its own
cycles. So they may give different estimates of it, even if it was on for the whole run. In that case,
read the event alone to get its exact total.

A task's own cycles fall into *laps*, counted from its first cycle, and every round has one turn in each
lap. A task that's switched out resumes its turn where it left off. The order of the turns is drawn
afresh for each lap of each task, so a loop can't keep step with it, and short tasks see different
groups. Runs still repeat: with the same groups and *seed*, a lap's order depends only on which lap it
is, and on how many tasks were added before this one.

## The calls
| Call | What it does |
|-|-|
| `Juggler(groups, turn_cycles, seed)` | Packs the groups into rounds. A turn is 10,007 cycles unless you say otherwise. The seed is any Int, and 0 unless you give one. The call fails with `NeverFits` if a group can't fit, by itself or beside the pinned groups. |
| `Work(cycles, counts)` | Describes a stretch of execution, with its events spread evenly. It fails with `TooFrequent` if the processor couldn't go that fast. |
| `add_task()` | Returns a new task, which is only good for this Juggler. |
| `end_task(task)` | Ends the task and any visits that it has under way, and frees its room for later tasks. What it ran stays in the figures for [all tasks](#regions-and-many-tasks). It takes no simulated cycles. |
| `has_task(task)` | Says whether a task is this Juggler's, and hasn't ended. The other calls that take a task, even `end_task`, panic if that isn't so, which [can stop a whole server](#sharing-a-juggler-in-a-server). |
| `run(task, work)` | Switches to the task, runs the work and saves the counts. |
| `read(task, events)` | Returns a `Reading` of the task so far, over the cycles in which all of those events were on. It fails with `NotMeasured` if they never share a round, so put related events in one group. |
| `report(task)` | Returns a `Reading` for each group, and prints as a table. If rotated groups keep an event on for the whole run between them, its exact total is added, under the group `any`. |
| `round_count()` | Returns the number of rounds, and so of turns in a lap. A task has seen every group after its first lap. |

A `Reading` has the `coverage` (cycles observed, and cycles run), the unscaled `counts`, and these:

| Call | Its answer |
|-|-|
| `total(event)` | `:exact(n)`, `:estimate(e)` or `:unobserved`. An estimate has a `value`, and the bounds `at_least` and `at_most`. |
| `ratio(a, b)`, `per_cycle(event)` | `:exact(x)`, `:estimate(x)` or `:unobserved`. If the divisor was 0, it's `:undefined` when every cycle was observed, or there were none. When only some were, it's `:undefined_estimate`, which prints as `~undefined`: the divisor may have happened in the others. |

## Regions, and many tasks
To see where the cycles go, have tasks enter and leave *regions* between their pieces of work. In this
example, each task is too short to see every group, but together they do. Each is ended when it's done,
so the memory doesn't grow with their number.

```stet
import perf/juggler { Group, Juggler, Part, Work }

fn main() {
  var counters = Juggler([
    Group { events: [:instructions], is_pinned: true },
    Group { events: [:branches, :branch_misses] },
    Group { events: [:l3_reads, :l3_misses] },
  ])

  query = counters.add_region()
  scan = counters.add_region()
  for _ in 0..1000 {
    request = counters.add_task()
    counters.run(request, Work(1000, [(:instructions, 1500)]))
    counters.enter(request, query)
    counters.run(request, Work(2000, [(:instructions, 4800), (:branches, 600)]))
    counters.enter(request, scan)
    counters.run(request, Work(4000, [(:instructions, 2400), (:l3_reads, 200), (:l3_misses, 80)]))
    counters.leave(request, scan)
    counters.leave(request, query)
    counters.end_task(request)
  }

  Console.print("{counters.report_part(:all, :in_all(query))}")
  Console.print("scans: {counters.entry_count(:all, scan)}")
  for (name, part) in [("query", Part.own(query)), ("scan", :own(scan)), ("the rest", :outside)] {
    reading = counters.read_part(:all, part, [:instructions])
    Console.print("{name}: {reading.per_cycle(:instructions)} instructions a cycle")
  }
}
```
```text
group  event              total  figure       cycles observed
    0  instructions   7,200,000  exact     6,000,000 (100.0%)
    1  branches        ~600,000  estimate   3,102,000 (51.7%)
    1  branch_misses         ~0  estimate   3,102,000 (51.7%)
    2  l3_reads        ~200,000  estimate   2,898,000 (48.3%)
    2  l3_misses        ~80,000  estimate   2,898,000 (48.3%)

scans: 1000
query: 2.4000 instructions a cycle
scan: 0.6000 instructions a cycle
the rest: 1.5000 instructions a cycle
```

| Call | What it does |
|-|-|
| `add_region()` | Returns a new region, which is only good for this Juggler. Any of its tasks may enter it. |
| `has_region(region)` | Says whether a region is this Juggler's. The other calls that take a region panic if it isn't. `has_tasks(tasks)` and `has_part(part)` ask the same of the choices below. |
| `enter(task, region)` | Makes the region the task's innermost. Regions nest to any depth, even inside themselves, and a task stays in them while it's switched out. |
| `leave(task, region)` | Ends the task's innermost visit. If that isn't to this region, it fails with `NotInnermost` and changes nothing. |
| `read_part(tasks, part, events)` | Is like `read`, over the chosen cycles. |
| `report_part(tasks, part)` | Is like `report`, over the chosen cycles. |
| `entry_count(tasks, region)` | How many times those tasks have entered the region. |

`tasks` is a `Tasks`: `:one(task)`, `:listed([first, second])` or `:all`. A task that's listed twice
counts once. Only `:all` includes the ended tasks, so take a task's own readings before you end it.
`part` is a `Part` of their runs so far, which includes visits that are still under way:

| Part | Its cycles |
|-|-|
| `:whole` | All of them |
| `:in_all(region)` | Those inside the region, each counted once however deeply it was nested |
| `:own(region)` | Those in which the region was the task's innermost |
| `:outside` | Those in no region |

The chosen cycles are treated as one task's whole run, and a reading's `coverage.task_cycles` is how
many they are. Their counts are pooled and then scaled once, so estimates needn't add up, though the
unscaled counts do. No cycles at all give exact totals of 0.

Marking takes no simulated cycles and never moves a turn, so it changes no figure for a whole run.
**A short or rare region may therefore never see some group,** however long its task runs, and that
group's events are then `:unobserved` there. Read it over more visits or tasks, or pin the group.

## How far to trust an estimate
An estimate supposes that the task behaved the same while its group was off. Chance can fool it, as
when a burst is rare or a run is short. Another seed, as in `Juggler(groups, seed: 1)`, gives a second
opinion on that.

A run that stops partway through a lap can be skewed as well, which averaging over seeds doesn't cure.
The skew fades with more laps. **So [read short tasks together](#regions-and-many-tasks), and don't add
or average their estimates.** Say that 100,000 tasks with the demo's groups each idle for a lap, and
then have 1,000 `l3_misses` in one more turn. Read together, they give 99% of the truth, but their own
estimates add up to 54%. That's 69% if they idle for two laps, and 90% for ten.

A round can come first in one lap and last in the next. So a group can go unobserved for up to
2 × (`round_count()` − 1) turns in a row, which is 220,154 of a task's cycles with the demo's 12
rounds. At the start of a task it's at most half of that.

An estimate's bounds suppose only the processor's top speed, so they always hold, and are wide. Pin a
group if you need its exact totals, and read it by itself: a reading that also has a rotated event
covers only that event's cycles.

## Sharing a Juggler in a server
**Any late call on an ended task panics, and if requests share the Juggler, that can stop the whole
program and lose every count.** Stet ends a program on a panic in a shared edit, such as `run`, `enter`,
`leave` or `end_task`, even inside `tasks.isolated`. A late reading panics too. So wherever a task may
have ended, as when a timeout and a reply both end it, ask `has_task` first. Ask and act in one `atomic`
block, so that no other request can end it in between.

```stet
import perf/juggler { Group, Juggler, Task, Work }
import tasks

// Write `locked port` if several cores share it.
shared port Counters = Juggler { add_task, has_task, run, end_task, read_part }

fn end_if_going(request: Task) {
  atomic Counters {
    if Counters.has_task(request) { Counters.end_task(request) }
  }
}

fn main() {
  with Counters = Juggler([Group { events: [:instructions], is_pinned: true }]) {
    request = Counters.add_task()
    Counters.run(request, Work(100, [(:instructions, 300)]))
    tasks.map(["timeout", "reply"], _ => tasks.isolated(() => end_if_going(request)))
    reading = Counters.read_part(:all, :whole, [:instructions])
    Console.print("{reading.total(:instructions)} instructions")
  }
}
```
```text
300 instructions
```

Guard any other call that may come late in the same way. `has_tasks` asks it of a list.

## Keeping a Juggler in a constant
You can plan at build time, by keeping a Juggler in a `const` and adding tasks to a copy of it. Stet has
one limit there. It won't prove or release the program if working that constant out calls a function of
yours that has a `require`, and that leads to std's `has`, `find` or `sorted`, or prints a report. It
blames one of this package's claims. To get round that, write `proved require` there instead, or do
that function's work in a constant of its own.

## Speed
A task switch reads each counter once and adds to one record. It never clears or restores a count.
The end of a turn draws just the next round, so no switch pays for shuffling a whole lap. Nor does it
touch any region: entering and leaving do that work, in time that grows with the number of rounds but
not with the depth. Ending a task takes time that grows with the rounds, and with the regions that it
entered. These are bench/main.stet's best times on one core of a busy machine, including simulating
the processor:

| Job | Time |
|-|-|
| A switch, with thirty measurements and up to 1,000 tasks | about 30 ns |
| The same with 100,000 tasks, which don't fit in the cache | about 160 ns |
| The same with 2 tasks, each inside 10,000 regions | about 30 ns |
| A switch that ends a turn, with 10 rounds | about 40 ns |
| The same with 22,304 rounds | about 60 ns |
| A visit (entering, one switch and leaving), with 10 rounds | about 300 ns |
| The same with 22,304 rounds | about 0.5 ms |
| A region's report for 100,000 tasks, with 10 rounds | 55 ms |
| Ending a task that entered no region, with 10 rounds | about 100 ns |
| The same if it entered 2 regions | about 550 ns |
| The same with 1,000 regions | about 0.5 ms |
| The same with 2 regions and 22,304 rounds | about 1.6 ms, or 1 ms on an idle machine |
| A run of 10^12 cycles, in which a counter wraps 122 million times | 8 s |
| Planning thirty groups | 0.03 ms |
| Planning all 26,658 groups that can fit | 3 s |

A reading looks at every round, so a report takes 0.02 ms for thirty groups, and about 12 s for all
26,658. `read_part` and `report_part` first add up every round of each chosen task, once. The ended
tasks are already added up, so together they cost as much as one.

| What takes memory | Bytes |
|-|-|
| A task | 48 for each round, and about 280 more |
| A region | 16 |
| Each region that a task has entered, however often | 80 for each round, and about 200 more |
| Once more for a task that has entered any region | 40 for each round, and about 100 more |
| Each level of a task's deepest nesting | 16 |
| An ended task's place, until a later task takes it | under 300 |
| All of the ended tasks together, and again for each region that any of them entered | 80 for each round, and about 250 more |

A task's memory is kept until it ends, and the rest as long as the Juggler lives. Repeating a visit
takes no more, and a task takes none for a region that it never entered. With the demo's groups,
200,000 requests like those in the [example of regions](#regions-and-many-tasks) take under 1 MB, or about
750 MB if they aren't ended.

## What's proved
The proofs compare each count with a record of every cycle that its task ran (history.stet), which the
running program doesn't keep. They hold for any number of tasks and any seed. The numbers in brackets are
those of the rules in NOTES.md, and proved.stet says where to find the laws and claims for each.

Planning:
- A group is refused exactly when no setting of the counters could count it beside the pinned groups.
  Every group that's accepted can be read, and no counter is given an event that it can't count (3).
- A refusal blames the pinned groups only if the group would fit alone. If the pinned groups clash, it
  names the first that can't join the earlier ones.
- Groups that all fit at once are never rotated. There are never more rounds than groups, except that
  an empty list gets one round.
- Planning always finishes. Neither it nor making a `Work` panics, if the numbers given are
  [in range](#whats-checked-at-run-time) and there's enough memory and stack.

Running:
- Work is charged in full to its own task, and to no other (5). Running it always finishes, and never
  allocates.
- In each whole lap of a task, every round has exactly one turn, so every group is observed for at
  least a turn (6). No round is off the counters for more than 2 × (`round_count()` − 1) turns in a row.
- Which round is on in each of a task's cycles depends only on the number of rounds, the turn's
  length, the seed and how many tasks were added before it (7).

Figures:
- A reading counts just what happened in the cycles in which all of its events were on the counters,
  even if they're rotated. Its coverage is how many cycles those were, and how many the task ran (1, 2).
- If a reading covers the whole run, its totals are exact and true, however the counters wrap and the
  tasks are switched. A pinned group that's read by itself always covers the whole run (2).
- A total or a ratio is called exact only if every cycle was observed. It has no number if the task ran
  and no cycle was observed (4).
- A ratio is plain `:undefined` just when every cycle was observed and its divisor truly was 0 (4). It's
  `:undefined_estimate` just when only some were observed, and the divisor was 0 in those.
- An estimated total is the count, scaled to the whole run and rounded to the nearest whole number.
  The truth is between its bounds: the count itself, and the count plus the event's top speed in each
  missed cycle. A ratio is the floating-point quotient of its two counts.
- A report has each group's reading. It has one more for each measured event that was on for the
  whole run though none of its groups was, and no others.

Regions, and ending tasks:
- The rules for figures also hold for any part of any tasks' runs, with each chosen task taken once.
  The same events can be read there, and a pinned group that's read by itself is still exact (2, 4).
- Work is charged once to each part that its task is in, and to no other part. The regions' own cycles
  and those outside add up to the whole run's, and so do their observed cycles and their unscaled
  counts (8).
- Entering and leaving change only that task's regions. They take no cycles and move no turn. Leaving
  fails exactly when the region isn't the innermost, and then changes nothing. `entry_count` is how
  often the chosen tasks entered.
- Every reading, report and entry count for all tasks is the same just after a task ends as it was
  just before (9). Ending takes no cycles, and changes no other task.
- `has_task` stays false for an ended task, whatever calls follow and whatever stamps are drawn (10).
- A new task reuses free room whenever there is any. That ending a task frees its room, so that memory
  doesn't grow with the ended tasks, is only tested.

The proofs don't rule out a panic, except where that's said above. They take as given the data sheet in
events.stet, and that work spreads its events evenly. They don't say how near an estimate is to the
truth, beyond a total's bounds. An estimated ratio has no bounds.

## What's checked at run time
- That a task (5) or a region is this Juggler's own, and that the task hasn't ended (10). One from
  another Juggler gets through only if its random stamp matches, which is one chance in 2^63.
- That a turn is at least 1 cycle, and that a `Work`'s cycles and counts are from 0 to 2^56. Any other
  number panics, and isn't a failure that you can catch.
- Overflow of the 64-bit totals, which would take at least 2^60 cycles.

## What's only tested
- That this page's three programs run as they're written, and print what's shown.
- The data sheet, against a second copy that's laid out by counter and by speed.
- That every round is equally likely to get each place in a lap, whatever happened in other laps and
  tasks or with the next seed, and so that a long loop's estimates come near the truth.
- The figures above for the skew of short runs, with seed 0.
- That two whole runs with the same seed give equal figures, as does a copy that's made partway (7).
- That a copy keeps its regions, with each task still inside its own, and keeps a task that's ended in
  the original.
- That requests which share a Juggler can race to end a task if they ask first, as shown above, and that
  ending it twice without asking stops the program.
- That a separate program whose Juggler is a constant can be proved and released.
- That tasks and regions of different Jugglers get different stamps, and that every call refuses them.
- That running, marking, ending, reading and reporting don't panic, except on a foreign or ended task,
  a foreign region or an overflow.
- That a million visits from inside 10,000 regions take under 10 s. So do a million requests that are
  ended, in at most 1 MB more than 10,000 take. The other times and sizes are only measured.
- Who gets a round's spare counters. The packing is greedy, and may use more rounds than it has to.
- Which group a refusal names, when several that aren't pinned can't fit.
- All printed text. Reports and ratios of random runs are compared with their readings, and printed
  ratios of every size with their values.

The proved counts are also compared with a cycle-by-cycle version, on random groups, seeds and marks,
and with tasks that end at random.

## Working on the package
Run `stet test` as you work. A change has to pass `stet prove --thorough`, and then
`stet test --thorough --scripts`. NOTES.md has the rules that it must keep.

| To find | Look in |
|-|-|
| The public calls and their claims | juggler.stet, with the claims' terms in terms.stet |
| The simulated processor | events.stet, work.stet and processor.stet |
| Planning the rounds | assignments.stet, matching.stet, groups.stet and planner.stet |
| Running a task | meter.stet, rotation.stet, account.stet and ledger.stet |
| Regions | regions.stet, marks.stet and stopwatch.stet |
| Adding, ending and pooling tasks | roster.stet, archive.stet and pooling.stet |
| Figures | reading.stet, figures.stet and report.stet |
| Where std's `has`, `find` and `sorted` mustn't be used | stand_ins.stet |
| The proofs | proved.stet and laws/ for the results, history.stet for what they're judged against, and proofs/ for the lemmas |
| The tests | Each module's .tests file, tests/ for the public calls, and test/ for whole programs |
