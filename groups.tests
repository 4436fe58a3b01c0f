fn rotated(take events: List<Event>) -> Group { Group { events } }
fn pinned(take events: List<Event>) -> Group { Group { events, is_pinned: true } }

fn refusal_text(groups: [Group]) -> Text {
  _ = admit(groups) catch e { return "{e}" }
  "admitted"
}

test "groups that exclude each other are admitted, since they can take turns" {
  expect admit([rotated([:l3_misses]), rotated([:useful_prefetches])]) == all_idle
}

test "a group that can't fit by itself is refused" {
  expect refusal_text([rotated([:loads]), rotated([:l3_misses, :useful_prefetches])])
    == "group 1 (l3_misses, useful_prefetches) can never fit: there's no way to give each of its events a counter"
}

test "a group is refused if a pinned one shuts it out, even one that's listed later" {
  expect refusal_text([rotated([:l3_misses]), pinned([:useful_prefetches])])
    == "group 0 (l3_misses) can never fit: the pinned groups hold counters that it needs"
}

test "pinned groups have to fit together" {
  expect admit([pinned([:icache_misses]), pinned([:return_misses])]) fails NeverFits {
    index: 1,
    reason: :beside_pinned,
    ..,
  }
}

test "a harmless group isn't blamed when pinned groups clash" {
  harmless = each(rotated([:loads]), pinned([:loads]))
  expect admit([
    harmless,
    pinned([:icache_misses]),
    pinned([:return_misses]),
    harmless,
  ]) fails NeverFits { index: 2, .. }
}

test "a pinned event moves to another counter to make room" {
  expect refusal_text([pinned([:instructions]), rotated([:icache_misses])]) == "admitted"
}

test "a group can share a pinned event's counter" {
  four = rotated([:instructions, :micro_ops, :branches, :loads])
  expect refusal_text([pinned([:instructions]), four]) == "admitted"
  expect admit([pinned([:stores]), four]) fails NeverFits { index: 1, .. }
}

test "a pinned group is named before a rotated one that's listed earlier" {
  too_big = [Event.l3_misses, :useful_prefetches]
  expect admit([rotated(too_big), pinned([:calls]), pinned(too_big)]) fails NeverFits {
    index: 2,
    ..,
  }

  expect admit([rotated([:calls]), rotated(too_big), rotated(too_big)]) fails NeverFits {
    index: 1,
    ..,
  }
}
