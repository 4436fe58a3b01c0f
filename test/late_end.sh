#!/bin/sh
# Runs README.md's example of a shared Juggler, as it's written and then without asking `has_task`.
set -eu

mkdir -p tmp
trap 'rm -f tmp/asks.stet tmp/does_not_ask.stet tmp/late_end.log' EXIT

awk '/^## Sharing/ { in_section = 1 } in_code && /^```/ { exit } in_code { print }
  in_section && /^```stet/ { in_code = 1 }' README.md | sed 's|perf/juggler|juggler|' >tmp/asks.stet
output=$(stet run tmp/asks.stet)
test "$output" = "300 instructions"

sed 's/if Counters.has_task(request) { \(.*\) }/\1/' tmp/asks.stet >tmp/does_not_ask.stet
code=0
output=$(stet run tmp/does_not_ask.stet 2>tmp/late_end.log) || code=$?
cat tmp/late_end.log
test "$code" = 101
test "$output" = ""
grep -q has_task tmp/late_end.log
