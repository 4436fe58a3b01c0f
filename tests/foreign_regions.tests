// A region is never mistaken for the one that has its index in another Juggler.

import juggler { Group, Juggler, Region, Task }
import sim
import tasks { StopReport }
import ./helpers { one_group }

type Call = enter | leave | entry_count | read | report

fn panics(call: Call, counters: Juggler, task: Task, region: Region) -> Bool {
  tasks.isolated(() => {
    var own = copy counters
    match call {
      :enter => own.enter(task, region)
      :leave => own.leave(task, region)
      :entry_count => _ = own.entry_count(:listed([task]), region)
      :read => _ = own.read_part(:one(task), :in_all(region), [:instructions])
      :report => _ = own.report_part(:listed([task]), :own(region))
    }
  }) catch StopReport(_) {
    return true
  }

  false
}

test "a call about a region refuses another Juggler's region or task" {
  var a = one_group(), b = one_group()
  task = a.add_task()
  ours = a.add_region()
  theirs = [b.add_region(), b.add_region()]
  expect theirs[0].index == ours.index and theirs[0] != ours
  expect a.has_region(ours) and not theirs.any(region => a.has_region(region))

  a.enter(task, ours)
  call = each(Call.all)
  expect not panics(call, a, task, ours)
  sim.allow_panics(3)
  expect panics(call, a, task, theirs[0]) and panics(call, a, task, theirs[1])
  expect panics(call, a, b.add_task(), ours)
}

test "another Juggler's region is refused with no tasks, and with events that can't be read" {
  var other = one_group()
  region = other.add_region()
  sim.allow_panics(1)
  expect tasks.isolated(() => {
    _ = one_group().read_part(:listed([]), :own(region), [:divides])
  }) fails StopReport { .. }
}

test "a copy of a Juggler has the regions from before the copy, and not later ones" {
  var original = one_group()
  before = original.add_region()
  var twin = copy original
  later = original.add_region()
  twins_own = twin.add_region()
  expect twin.has_region(before) and twin.has_region(twins_own)
  expect not twin.has_region(later) and not original.has_region(twins_own)
}

test "regions can be keys, and sort in the order that they were added" {
  var counters = one_group()
  added = List.filled_by(20, _ => counters.add_region())
  expect Set.of(added).size == 20 and added.is_sorted()
}
