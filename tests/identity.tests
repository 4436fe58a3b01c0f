// A task or a region is never mistaken for the one that has its index in another Juggler.
// wrong_arguments.tests has the calls that panic on those.

import ./helpers { one_group }

test "a Juggler doesn't have another's task, whether or not its index is in use" {
  var a = one_group(), b = one_group()
  ours = a.add_task()
  theirs = [b.add_task(), b.add_task()]
  expect theirs[0].index == ours.index and theirs[0] != ours
  expect a.has_task(ours) and not theirs.any(task => a.has_task(task))
}

test "a Juggler doesn't have another's region, whether or not its index is in use" {
  var a = one_group(), b = one_group()
  ours = a.add_region()
  theirs = [b.add_region(), b.add_region()]
  expect theirs[0].index == ours.index and theirs[0] != ours
  expect a.has_region(ours) and not theirs.any(region => a.has_region(region))
}

test "a Juggler doesn't have a list with another's task in it, even one whose index repeats" {
  var a = one_group(), b = one_group()
  (ours, theirs) = (a.add_task(), b.add_task())
  expect a.has_tasks(:listed([ours, ours])) and not a.has_tasks(:listed([ours, theirs, ours]))
}

test "no two of many Jugglers give out the same task" {
  firsts = List.filled_by(5000, _ => {
    var counters = one_group()
    counters.add_task()
  })

  expect Set.of(firsts).size == 5000
}

test "a copy of a Juggler has the tasks from before the copy, and not later ones" {
  var original = one_group()
  before = original.add_task()
  var twin = copy original
  later = original.add_task()
  twins_own = twin.add_task()
  expect twin.has_task(before) and twin.has_task(twins_own)
  expect not twin.has_task(later) and not original.has_task(twins_own)
}

test "a copy of a Juggler has the regions from before the copy, and not later ones" {
  var original = one_group()
  before = original.add_region()
  var twin = copy original
  later = original.add_region()
  twins_own = twin.add_region()
  expect twin.has_region(before) and twin.has_region(twins_own)
  expect not twin.has_region(later) and not original.has_region(twins_own)
}

test "tasks can be keys, and sort in the order that they were added" {
  var counters = one_group()
  added = List.filled_by(20, _ => counters.add_task())
  expect Set.of(added).size == 20 and added.is_sorted()
}

test "regions can be keys, and sort in the order that they were added" {
  var counters = one_group()
  added = List.filled_by(20, _ => counters.add_region())
  expect Set.of(added).size == 20 and added.is_sorted()
}
