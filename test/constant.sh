#!/bin/sh
# Proves, releases and runs separate programs that keep their Juggler in a constant.
set -eu

package=$PWD
project=$(mktemp -d)
trap 'rm -rf "$project"' EXIT
cd "$project"

stet new . tool empty
stet add "$package" perf/juggler
echo '  may use Random' >>package.stet

cat >expected.txt <<'END'
group  event         total  figure  cycles observed
    0  instructions    100  exact       50 (100.0%)

END

# Standard input has the middle of the program, which defines `ready_counters`.
try_program() {
  cat >src/main.stet <<END
import perf/juggler { Group, Juggler, Work }

const groups = [Group { events: [:instructions], is_pinned: true }]

$(cat)

fn main() {
  var counters = ready_counters()
  task = counters.add_task()
  counters.run(task, Work(50, [(:instructions, 100)]))
  Console.print("{counters.report(task)}")
}
END

  stet prove
  stet release
  out/main | diff expected.txt -
}

try_program <<'END'
const planned = Juggler(groups) catch _ { panic("one group fits") }

fn ready_counters() -> Juggler { planned }
END

# This one has a claim of its own, which relies on the package's.
try_program <<'END'
const planned = Juggler(groups) catch _ { panic("one group fits") }

fn ready_counters() -> Juggler {
  claim result.round_count() == 1

  planned
}
END
