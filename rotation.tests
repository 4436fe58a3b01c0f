fn Rotation.lap(edit self) -> List<Size> { List.filled_by(@rounds.size, _ => @draw()) }

test "each lap has every round once" (seed: Int, task_index: Size, extra_rounds: u8) {
  count = 1 + Int(extra_rounds)
  var rotation = Rotation(count, seed, task_index)
  for _ in 0..4 {
    expect rotation.lap().sorted() == List.filled_by(count, round => Size(round))
  }
}

// The tolerance is five standard deviations.
test "each of many rounds is as likely as another to get each place in a first lap" {
  var counts = List.filled(80, List.filled(80, 0))
  for task_index in 0..8000 {
    var rotation = Rotation(80, 0, task_index)
    for place, round in rotation.lap() { counts[round][place] += 1 }
  }

  for places in counts { expect places.all(count => 50 <= count <= 150) }
}

// Three rounds have 36 pairs of orders. The tolerance is five standard deviations.
fn expect_independent(two_laps: fn(Int) -> List<Size>) {
  var counts = Map<List<Size>, Int>()
  for sample in 0..36_000 { counts.increment(two_laps(sample)) }
  expect counts.size == 36
  for _, count in counts { expect (count - 1000).abs() <= 156 }
}

fn first_lap(seed: Int, task_index: Size) -> List<Size> {
  var rotation = Rotation(3, seed, task_index)
  rotation.lap()
}

test "a lap's order says nothing about the next lap's" {
  var rotation = Rotation(3, each(0, -1, Int.min_value(), Int.max_value()), 0)
  expect_independent(_ => {
    first = rotation.lap()
    first + rotation.lap()
  })
}

test "a task's first lap says nothing about the next task's" {
  seed = each(0, -1, Int.min_value(), Int.max_value())
  expect_independent(at => first_lap(seed, 2 * at) + first_lap(seed, 2 * at + 1))
}

// The next seed is the likeliest choice for a second opinion.
test "one seed's orders say nothing about the next seed's" {
  ours = each(0, 1)
  theirs = each(0, 1)
  expect_independent(at => first_lap(2 * at, ours) + first_lap(2 * at + 1, theirs))
}
