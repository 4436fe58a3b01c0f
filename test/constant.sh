#!/bin/sh
# Proves, releases and runs separate programs that keep their Juggler in a constant.
# stand_ins.stet explains the limit of Stet's that these would run into.
set -eu

package=$PWD
project=$(mktemp -d)
trap 'rm -rf "$project"' EXIT
cd "$project"

stet new . tool empty
stet add "$package" perf/juggler
echo '  may use Random' >>package.stet

cat >expected.txt <<'END'
group  event         total  figure  cycles observed
    0  instructions    100  exact       50 (100.0%)

END

# Standard input has the middle of the program, which defines `ready_counters`.
try_program() {
  cat >src/main.stet <<END
import perf/juggler { Group, Juggler, Work }

const groups = [Group { events: [:instructions], is_pinned: true }]

$(cat)

fn main() {
  var counters = ready_counters()
  task = counters.add_task()
  counters.run(task, Work(50, [(:instructions, 100)]))
  Console.print("{counters.report(task)}")
}
END

  stet prove
  stet release
  out/main | diff expected.txt -
}

try_program <<'END'
const planned = Juggler(groups) catch _ { panic("one group fits") }

fn ready_counters() -> Juggler { planned }
END

# This one has a claim of its own, which relies on the package's.
try_program <<'END'
const planned = Juggler(groups) catch _ { panic("one group fits") }

fn ready_counters() -> Juggler {
  claim result.round_count() == 1

  planned
}
END

# This constant makes every call that one can. The others need a task or a region, and so Random.
# They're all under a `require`, as a user's may be, since that's where the limit shows.
try_program <<'END'
const planned = checked(100) catch _ { panic("the group fits, and can be read") }

fn checked(turn_cycles: Int) -> Juggler {
  require turn_cycles > 0

  counters = Juggler(groups, turn_cycles, seed: 1)
  reading = counters.read_part(:listed([]), :whole, [:instructions])
  is_as_planned = counters.round_count() == 1
    and counters.has_tasks(:all)
    and counters.has_part(:outside)
    and counters.report_part(:all, :outside).readings.size == 1
    and reading.coverage.is_complete()
    and reading.total(:instructions) == :exact(0)
    and reading.ratio(:instructions, :instructions) == :undefined
    and reading.per_cycle(:instructions) == :undefined
    and Work(50, [(:instructions, 100)]).count(:instructions) == 100
  if not is_as_planned { panic("the plan is wrong") }
  counters
}

fn ready_counters() -> Juggler { planned }
END
