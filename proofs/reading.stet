part of reading

// The same cycles in any order have only one true reading.
pub proof fn reading_ignores_order(
  first: Reading,
  second: Reading,
  past: [Cycle],
  reordered: [Cycle],
  rounds: [Round],
  events: [Event],
) {
  require is_permutation(past, reordered)
  require is_true_reading(first, past, rounds, events),
    is_true_reading(second, reordered, rounds, events)

  claim first == second
}
