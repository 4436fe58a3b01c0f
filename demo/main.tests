import system { FakeLog, FakeStdout }
import /tests/helpers { squeezed }

test "the demo measures every event" {
  expect Event.all.all(event => groups.any(group => group.events.has(event)))
}

test "the demo shows an exact total, an estimate, a gap and a refusal" {
  var stdout = FakeStdout.new()
  code = with Console = edit stdout, Log = FakeLog.new() { main() }
  expect code == 0
  lines = squeezed(stdout.out.utf8_lossy())
  expect lines.has("solver 278,904,150 2.4960 ~0.3188 ~211,895 211,814 9,306,510 (8.3%)")
  expect lines.has("script 15,808 1.9760 unobserved unobserved 51 0 (0.0%)")
  expect lines.any(line => line.starts_with("Refused: group 0 (l3_misses, useful_prefetches)"))
}
