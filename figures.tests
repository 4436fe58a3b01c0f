import random

fn seen(observed_cycles: Int, task_cycles: Int) -> Coverage {
  Coverage { observed_cycles, task_cycles }
}

test "a count from a quarter of the run is scaled by four" {
  expect scaled(30, seen(100, 400), 2)
    == :estimate(Estimate { value: 120, at_least: 30, at_most: 630 })
}

test "one missed cycle makes an estimate" {
  expect "{scaled(7000, seen(1_000_000, 1_000_000), 1)}" == "7,000"
  expect "{scaled(7000, seen(999_999, 1_000_000), 1)}" == "~7,000"
  expect "{seen(999_999, 1_000_000)}" == "999,999 (99.9%)"
}

test "never looking isn't the same as seeing nothing" {
  expect "{scaled(0, seen(0, 50), 1)}" == "unobserved"
  expect "{scaled(0, seen(1, 50), 1)}" == "~0"
}

test "a task that hasn't run has exactly nothing" {
  expect scaled(0, seen(0, 0), 1) == :exact(0)
  expect divided(0, 0, seen(0, 0)) == :undefined
  expect "{seen(0, 0)}" == "0 (100.0%)"
}

test "scaling keeps every digit of a very long run" {
  expect scaled((1 << 57) + 1, seen(1 << 55, 3 << 55), 8) is :estimate(estimate)
    and estimate.value == (3 << 57) + 3
}

test "a ratio says whether it's an estimate" {
  expect "{divided(1, 8, seen(9, 9))}" == "0.1250"
  expect "{divided(1, 8, seen(8, 9))}" == "~0.1250"
  expect "{divided(1, 0, seen(9, 9))}" == "undefined"
  expect "{divided(1, 0, seen(8, 9))}" == "~undefined"
  expect "{divided(0, 0, seen(0, 9))}" == "unobserved"
}

test "a printed ratio is within half a percent of its value, at any size" (seed: u64) {
  var rng = random.new(seed)
  dividend = rng.below(1 << rng.below(63))
  divisor = 1 + rng.below(1 << rng.below(63))
  value = F64(dividend) / F64(divisor)
  printed = "{divided(dividend, divisor, seen(9, 9))}"
  expect printed.to_float() is some(shown) and shown.is_near(value, value / 200.0)
  expect "{divided(dividend, divisor, seen(8, 9))}" == "~{printed}"
}

test "only a ratio below 0.01 gets more than four places" {
  expect [0.0, 0.00999, 0.01, 1234.5].map(ratio_digits)
    == ["0.0000", "0.00999", "0.0100", "1234.5000"]
  expect "{divided(1, 1 << 62, seen(9, 9))}" == "0.000000000000000000217"
}
