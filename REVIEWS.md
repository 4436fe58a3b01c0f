# Reviews

## 2027-01-08: after "End a task that has finished" (5ac99d1)
**No bug found.**

### What was tried
All of it went through a separate project that adds the package and grants it only `Random`.

- Both README examples, which print just what's shown.
- 4,000 random sessions against an independent model, which learned only the order of the turns from
  the package. They mixed running, nested and recursive visits, wrong leaves, copies and about 64,000
  endings. They had empty, repeated and pinned groups, turns of 1 to 2^63 − 1 cycles, the extreme seeds,
  and work that stops at a turn's end or wraps a counter at top speed. All 370,000 answers agreed,
  including the words and numbers of printed reports. So did all 238 refusals of groups.
- Every call on an ended task whose room had been reused, and ending a task that was added to a copy.
  Each panics.
- 10 million requests that end inside two regions: 12 s, with the same peak memory and time to read
  all tasks as 10,000. Twenty bursts of 100,000 tasks, ended out of order, take the memory of one burst.
- A task that ends inside 200,000 regions, one that ends 10 million visits deep, and 100,000 repeats
  of the demo's groups. Each takes under a second.
- 300 seeds with 300 tasks each, which gave 90,000 different orders of turns. Estimates pooled over
  200,000 uneven requests were within 3% of the truth, with each of four seeds.

### For the owner to decide
1. **Should a caller be able to keep a Juggler in a `const`?** A program that copies
   `const planned = Juggler([Group { events: [:instructions] }]) catch _ { panic("fits") }` runs
   correctly, but its `stet prove` and `stet release` fail on the package's claim at meter.stet:58
   ("the prover wasn't run on it"). Proving fails even if the caller has no claims, and passes if the
   Juggler is made at run time. That was so before this ticket too. README.md doesn't mention it.
2. **Should `:undefined` say whether it's an estimate?** Take the groups [instructions] (pinned),
   [l3_reads, l3_misses] and [useful_prefetches], with turns of 100 cycles and seed 0. A task runs 100
   cycles with 100 l3_reads and 50 l3_misses, and then 100 idle ones. Its true miss rate is 0.5, but the
   ratio is `undefined`, just as for a task that's known to have made no reads. README.md allows this,
   and only the reading's coverage tells the two apart.

Earlier tickets settled the other gaps that could hurt: a pinned event that's read beside a rotated one
is only estimated, the packing is greedy, and a report on thousands of groups is slow.
