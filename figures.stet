// Turns what was counted into figures that say how far they can be trusted.

import ./events { Rate }

// How often an event happened in a task's whole run, or in all the chosen cycles.
pub type Total = exact(Int) | estimate(Estimate) | unobserved

// `value` supposes that the event kept its observed rate in the cycles that weren't observed. The
// bounds suppose nothing: the true total is always between them.
pub data Estimate { value: Int, at_least: Int, at_most: Int }

// One count divided by another from the same cycles.
pub type Ratio =
  | exact(F64)
  | estimate(F64)
  | undefined           // The divisor was 0, and every cycle was observed.
  | undefined_estimate  // It was 0 in the cycles that were observed, but some were missed.
  | unobserved

// How many cycles something was really observed for. `task_cycles` is all that the task ran, or all
// that were chosen, however many tasks those came from.
pub data Coverage { observed_cycles: Int, task_cycles: Int }
  where 0 <= observed_cycles <= task_cycles

pub fn Coverage.is_complete(self) -> Bool { @observed_cycles == @task_cycles }

// Scales a count from the observed cycles up to the whole run.
pub fn scaled(counted: Int, coverage: Coverage, max_per_cycle: Rate) -> Total {
  require 0 <= counted <= max_per_cycle * coverage.observed_cycles

  claim is_scaled_from(result, counted, coverage, max_per_cycle)

  if coverage.is_complete() { return :exact(counted) }
  if coverage.observed_cycles == 0 { return :unobserved }
  missed_cycles = coverage.task_cycles - coverage.observed_cycles
  missed = counted.mul_div(missed_cycles, coverage.observed_cycles, :half_even)
    else panic("a task's total has outgrown 63 bits")
  proof share_is_bounded(missed, counted, missed_cycles, coverage.observed_cycles, max_per_cycle)
  :estimate(Estimate {
    value: counted + missed,
    at_least: counted,
    at_most: counted + max_per_cycle * missed_cycles,
  })
}

// Divides two counts from the same cycles. They need no scaling, since it would cancel out.
pub fn divided(dividend: Int, divisor: Int, coverage: Coverage) -> Ratio {
  claim is_quotient(result, dividend, divisor, coverage)

  if coverage.observed_cycles == 0 and not coverage.is_complete() { return :unobserved }
  if divisor == 0 {
    return if coverage.is_complete() { :undefined } else { :undefined_estimate }
  }

  value = F64(dividend) / F64(divisor)
  if coverage.is_complete() { :exact(value) } else { :estimate(value) }
}

// An estimate is printed with a ~, so that it can't pass for a count.
pub Total is Shown {
  fn text(self) -> Text {
    match self {
      :exact(total) => total.with_commas()
      :estimate(estimate) => "~{estimate.value.with_commas()}"
      :unobserved => "unobserved"
    }
  }
}

pub Ratio is Shown {
  fn text(self) -> Text {
    match self {
      :exact(value) => ratio_digits(value)
      :estimate(value) => "~{ratio_digits(value)}"
      :undefined => "undefined"
      :undefined_estimate => "~undefined"
      :unobserved => "unobserved"
    }
  }
}

// Four places, or as many more as it takes to show three significant digits. The upper limit is
// to_fixed's, and no quotient of two counts comes near it.
fn ratio_digits(value: F64) -> Text {
  first_place = if value == 0.0 { 0.0 } else { -value.abs().log10().floor() }
  value.to_fixed((first_place + 2.0).to_int_clamped(4, 100))
}

// The share is rounded down, so only a whole run is printed as 100%.
pub Coverage is Shown {
  fn text(self) -> Text {
    tenths = if @is_complete() {
      1000
    } else {
      1000.mul_div(@observed_cycles, @task_cycles, :floor) else never
    }

    "{@observed_cycles.with_commas()} ({tenths / 10}.{tenths % 10}%)"
  }
}

// The total is called exact only if every cycle was observed, and has no number if none was. An
// estimate is the count scaled to the nearest whole number. Its bounds are for an event that never
// happened while nobody was looking, and for one that went at its top speed.
pub spec fn is_scaled_from(total: Total, counted: Int, coverage: Coverage, top_speed: Int) -> Bool {
  observed = coverage.observed_cycles
  whole = coverage.task_cycles
  match total {
    :exact(value) => observed == whole and value == counted
    :unobserved => 0 == observed < whole
    :estimate(estimate) => 0 < observed < whole
      and 2 * (estimate.value * observed - counted * whole).abs() <= observed
      and estimate.at_least == counted
      and estimate.at_most == counted + top_speed * (whole - observed)
      and estimate.at_least <= estimate.value <= estimate.at_most
  }
}

// The ratio is one count over the other, and is labeled as a total would be.
pub spec fn is_quotient(ratio: Ratio, dividend: Int, divisor: Int, coverage: Coverage) -> Bool {
  observed = coverage.observed_cycles
  whole = coverage.task_cycles
  match ratio {
    :exact(value) => is_float_quotient(value, dividend, divisor) and observed == whole
    :estimate(value) => is_float_quotient(value, dividend, divisor) and 0 < observed < whole
    :undefined => divisor == 0 and observed == whole
    :undefined_estimate => divisor == 0 and 0 < observed < whole
    :unobserved => 0 == observed < whole
  }
}

spec fn is_float_quotient(value: F64, dividend: Int, divisor: Int) -> Bool {
  divisor != 0 and identical(value, F64(dividend) / F64(divisor))
}

// Rounding can't carry an estimate past what the processor could do.
proof fn share_is_bounded(share: Int, counted: Int, missed: Int, observed: Int, rate: Int) {
  require observed > 0, missed >= 0, 0 <= counted <= rate * observed
  require 2 * (share * observed - counted * missed).abs() <= observed

  claim 0 <= share <= rate * missed
}
