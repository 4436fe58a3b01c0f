#!/bin/sh
# Runs each of README.md's programs as it's written, in a project of its own that's set up as
# README.md says. Each has to print just the text block that follows it.
set -eu

package=$PWD
project=$(mktemp -d)
trap 'rm -rf "$project" "$package/tmp/does_not_ask.stet"' EXIT
cd "$project"

stet new . tool empty
stet add "$package" perf/juggler
echo '  may use Random' >>package.stet

# The nth program goes in examples/n.program, and its output in examples/n.expected.
mkdir examples
awk '/^```/ { file = "" }
  file { print >file }
  /^```stet$/ { file = "examples/" ++n ".program" }
  /^```text$/ { file = "examples/" n ".expected" }' "$package/README.md"

for program in examples/*.program; do
  cp "$program" src/main.stet
  stet run >output.txt
  diff "${program%.program}.expected" output.txt
done

# Makes src/main.stet the example that has the text $1, changed by the sed script $2.
vary() {
  program=$(grep -lF "$1" examples/*.program)
  sed "$2" "$program" >src/main.stet
  if cmp -s "$program" src/main.stet; then
    echo "$2 no longer changes README.md's example" >&2
    exit 1
  fi
}

# The example of regions prints the same if its requests aren't ended.
vary 'add_region' '/counters.end_task(request)/d'
stet run >output.txt
diff "${program%.program}.expected" output.txt

# The example of a shared Juggler stops the whole program if it doesn't ask `has_task`. It's run
# inside the package, since only there does the panic quote the `require` that wasn't met.
vary 'shared port' 's/if Counters.has_task(request) { \(.*\) }/\1/'
mkdir -p "$package/tmp"
sed 's|perf/juggler|juggler|' src/main.stet >"$package/tmp/does_not_ask.stet"
code=0
(cd "$package" && stet run tmp/does_not_ask.stet) >output.txt 2>errors.txt || code=$?
cat errors.txt
test "$code" = 101
test ! -s output.txt
grep -q has_task errors.txt
