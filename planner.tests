import random
import ./assignments { all_idle }

fn alone(event: Event) -> Group { Group { events: [event] } }

fn turns_of(rounds: [Assignment], event: Event) -> Int { rounds.count(round => round.has(event)) }

test "thirty single events take the fewest rounds that four counters allow" {
  rounds = plan(Event.all.map(alone))
  expect rounds.size == 8
  expect Event.all.all(event => turns_of(rounds, event) > 0)
}

test "groups that share an event share its counter" {
  pairs = [Event.branches, :loads, :stores].map(event => Group { events: [:instructions, event] })
  expect plan(pairs).size == 1
}

test "a spare counter gives a group another turn" {
  rounds = plan([alone(:l3_misses), alone(:useful_prefetches), alone(:calls)])
  expect rounds.size == 2 and turns_of(rounds, :calls) == 2
}

test "with nothing to measure, there's one idle round" {
  expect plan([]) == [all_idle]
  expect plan([Group { events: [] }]) == [all_idle]
}

test "groups that all fit at once are never rotated" (a: Event, b: Event, c: Event, d: Event) {
  if matching.extended(all_idle, [a, b, c, d]) is none { return }
  expect plan([alone(a), Group { events: [b, c] }, alone(d), Group { events: [d, a] }]).size == 1
}

test "groups that all fit at once aren't rotated, whichever are pinned or empty" (seed: u64) {
  var rng = random.new(seed), four = rng.sample(Event.all, 4)
  while matching.extended(all_idle, four) is none { four = rng.sample(Event.all, 4) }
  groups = List.filled_by(rng.below(8), _ => Group {
    events: List.filled_by(rng.below(3), _ => four[rng.below(4)]),
    is_pinned: rng.chance(0.2),
  })

  expect plan(groups).size == 1
}

test "groups that all fit at once aren't rotated, however many there are" {
  groups =
    List.filled(500, alone(:calls)) + [alone(:divides), alone(:page_walks), alone(:l3_misses)]
  expect plan(groups).size == 1
}
