# Reviews
The owner has settled all four of the questions below, and README.md has the answers.

## 2027-01-08: after "End a task that has finished" (5ac99d1)
**No bug found.**

### What was tried
All of it went through a separate project that adds the package and grants it only `Random`.

- Both README examples, which print just what's shown.
- 4,000 random sessions against an independent model, which learned only the order of the turns from
  the package. They mixed running, nested and recursive visits, wrong leaves, copies and about 64,000
  endings. They had empty, repeated and pinned groups, turns of 1 to 2^63 − 1 cycles, the extreme seeds,
  and work that stops at a turn's end or wraps a counter at top speed. All 370,000 answers agreed,
  including the words and numbers of printed reports. So did all 238 refusals of groups.
- Every call on an ended task whose room had been reused, and ending a task that was added to a copy.
  Each panics.
- 10 million requests that end inside two regions: 12 s, with the same peak memory and time to read
  all tasks as 10,000. Twenty bursts of 100,000 tasks, ended out of order, take the memory of one burst.
- A task that ends inside 200,000 regions, one that ends 10 million visits deep, and 100,000 repeats
  of the demo's groups. Each takes under a second.
- 300 seeds with 300 tasks each, which gave 90,000 different orders of turns. Estimates pooled over
  200,000 uneven requests were within 3% of the truth, with each of four seeds.

### For the owner to decide
1. **Should a caller be able to keep a Juggler in a `const`?** A program that copies
   `const planned = Juggler([Group { events: [:instructions] }]) catch _ { panic("fits") }` runs
   correctly, but its `stet prove` and `stet release` fail on the package's claim at meter.stet:58
   ("the prover wasn't run on it"). Proving fails even if the caller has no claims, and passes if the
   Juggler is made at run time. That was so before this ticket too. README.md doesn't mention it.
2. **Should `:undefined` say whether it's an estimate?** Take the groups [instructions] (pinned),
   [l3_reads, l3_misses] and [useful_prefetches], with turns of 100 cycles and seed 0. A task runs 100
   cycles with 100 l3_reads and 50 l3_misses, and then 100 idle ones. Its true miss rate is 0.5, but the
   ratio is `undefined`, just as for a task that's known to have made no reads. README.md allows this,
   and only the reading's coverage tells the two apart.

Earlier tickets settled the other gaps that could hurt: a pinned event that's read beside a rotated one
is only estimated, the packing is greedy, and a report on thousands of groups is slow.

## 2027-01-08: a second look at the same code (7746815)
**No bug found.** This review looked where the one above didn't.

### What was tried
Except for the demo, the benchmark and the package's release, all of it went through a separate project.

- 20,000 requests that share a Juggler through a `shared port`, 500 at a time with random sleeps. Their
  report and entry count are the same as when they run one by one.
- `stet release` of the package and of that caller, and `stet prove deps` there. All pass, and so does
  proving a caller that has a `const` Work.
- One program built with and without `--dev`, and as JavaScript. All three print the same figures for
  the extreme seeds, and for turns just either side of a counter's wrap. Its 2,000 splits of work of up
  to 2^56 cycles agree with exact arithmetic.
- 3,000 random lists of 2 to 11 groups, against a search for the best packing. 2,896 got the fewest
  rounds possible, and the rest one more. Giving a list twice over never changed its number of rounds,
  and reversing it changed that for 77. Every group had a turn, and each pinned one had them all.
- One burst at the start or the end of a run of 1 to 10 laps, with 100,000 seeds each (question 1).
- README.md's sizes for tasks, regions, nesting and ended tasks' regions, with 200,000 of each. They're
  as it says. Reading after every step, while 200,000 tasks or regions pile up, takes under a second in
  all. So does a report on a list that names each of 200,000 tasks three times.
- Printed ratios at the edges of their rounding, and a reading that's kept after its task ends.
- The demo and the benchmark. Most times here were about twice README.md's. The furthest off was
  ending a task with 2 regions and 22,304 rounds, which took 2.4 ms where it says 0.5.

### For the owner to decide
1. **Should README.md warn against averaging or adding short runs' estimates?** With the demo's groups,
   a task runs 120,084 idle cycles (one lap), and then 10,007 with 1,000 l3_misses. Of the seeds 0 to
   99,999, 91,528 give ~0 and 8,472 give ~6,500, so their mean is 551. Adding the estimates of 100,000
   such tasks gives 54% of the truth, while reading them together with `:all` gives 99%. After two idle
   laps the mean is about 700, and after ten about 900. A run of just one whole lap has no such skew.
   Each figure follows the rule for scaling, and its bounds hold. But README.md puts a short run's error
   down to chance and offers another seed, and no number of seeds removes this one.
2. **Should README.md tell a server to ask `has_task` first?** If the Juggler is behind a `shared port`,
   one request that ends its task twice stops the whole program with exit code 101, even inside
   `tasks.isolated`, and every count is lost. The ticket asks for that panic, and Stet ends a program on
   any panic in a shared edit. But a server whose timeout and whose reply both end the task would meet it.
