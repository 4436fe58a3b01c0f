// The law that the parts of a run add up to the whole.

part of proved

// Readings of the same tasks and events, with one in `own` for each region.
pub data Breakdown { whole: Reading, outside: Reading, own: List<Reading> }

// No cycle is lost or counted twice, whatever has been done with the Juggler.
pub fn breakdown(counters: Juggler, regions: [Region], tasks: Tasks, events: [Event]) -> Breakdown {
  proved require regions == counters.all_regions()

  claim succeeds == counters.can_read(events)
  claim if succeeds {
    result.whole.coverage.task_cycles
      == result.outside.coverage.task_cycles + result.own.sum(own => own.coverage.task_cycles)
  }

  claim if succeeds {
    result.whole.coverage.observed_cycles
      == result.outside.coverage.observed_cycles
        + result.own.sum(own => own.coverage.observed_cycles)
  }

  claim if succeeds {
    every event in events {
      result.whole.count_of(event)
        == result.outside.count_of(event) + result.own.sum(own => own.count_of(event))
    }
  }

  spec run = counters.chosen(tasks, :whole)
  whole = counters.read_part(tasks, :whole, events)
  outside = counters.read_part(tasks, :outside, events)
  var own = List<Reading>()
  proof roster.parts_are_of_whole(counters.all_tasks(), tasks, regions)
  prove owned_before(run, 0) == counters.chosen(tasks, :outside)
  for at, region in regions {
    invariant owned_before(run, at).size
      == outside.coverage.task_cycles + own.sum(each => each.coverage.task_cycles)
    invariant watched(owned_before(run, at), counters.all_rounds(), events).size
      == outside.coverage.observed_cycles + own.sum(each => each.coverage.observed_cycles)
    invariant every event in events {
      happened(watched(owned_before(run, at), counters.all_rounds(), events), event)
        == outside.count_of(event) + own.sum(each => each.count_of(event))
    }

    proof history.owns_one_more(run, regions, at, counters.all_rounds(), events)
    own.push(counters.read_part(tasks, :own(region), events))
  }

  prove owned_before(run, regions.size) == run
  Breakdown { whole, outside, own }
}
