// The rules in NOTES.md, tried on random sessions through the package's public calls.

import juggler { Event, Group, Juggler, Task, Work }
import random { Rng }

const task_count = 3

data Slice { task: Size, work: Work }
data Session { groups: List<Group>, turn_cycles: Int, seed: Int, slices: List<Slice> }

// Turns range from one cycle to many wraps of a counter, and slices from nothing to many turns.
fn random_session(seed: u64) -> Session {
  var rng = random.new(seed)
  turn_cycles = [1, 7, 8191, 8192, 10_007, 65_536, 300_000][rng.below(7)]
  slices = List.filled_by(rng.below(16), _ => {
    cycles = if rng.chance(0.3) { turn_cycles * rng.below(3) } else { rng.below(4 * turn_cycles) }
    counts = Event.all.map(event => (event, random_count(edit rng, event.max_per_cycle * cycles)))
    Slice { task: rng.below(task_count), work: Work(cycles, counts) }
  })

  Session { groups: random_groups(edit rng), turn_cycles, seed: Int.wrap(rng.next()), slices }
}

fn random_count(edit rng: Rng, most: Int) -> Size { [0, most, rng.below(most + 1)][rng.below(3)] }

// It keeps only groups that are admitted. Which those are is proved, and tested in groups.tests.
fn random_groups(edit rng: Rng) -> List<Group> {
  var groups = List<Group>()
  for _ in 0..rng.below(12) {
    groups.push(Group {
      events: rng.sample(Event.all, 1 + rng.below(4)),
      is_pinned: rng.chance(0.2),
    })

    _ = Juggler(groups) catch _ { _ = groups.pop() }
  }

  groups
}

fn play(session: Session) -> (Juggler, List<Task>) {
  var counters = Juggler(session.groups, session.turn_cycles, session.seed)
  tasks = List.filled_by(task_count, _ => counters.add_task())
  for slice in session.slices { counters.run(tasks[slice.task], slice.work) }
  (counters, tasks)
}

fn work_of(session: Session, task: Size) -> List<Work> {
  session.slices.filter(slice => slice.task == task).map(slice => slice.work)
}

test "no figure contradicts what really happened" (seed: u64) {
  session = random_session(seed)
  (counters, tasks) = play(session)
  for index, task in tasks {
    works = work_of(session, index)
    cycles = works.sum(work => work.cycles)
    for group in session.groups {
      reading = counters.read(task, group.events)
      observed = reading.coverage.observed_cycles
      expect reading.coverage.task_cycles == cycles
      if group.is_pinned { expect observed == cycles }
      for event in group.events {
        truth = works.sum(work => work.count(event))
        match reading.total(event) {
          :exact(total) => expect total == truth and observed == cycles
          :estimate(guess) =>
            expect guess.at_least <= truth <= guess.at_most and 0 < observed < cycles
          :unobserved => expect 0 == observed < cycles
        }
      }
    }
  }
}

test "a printed ratio passes for certain only if every cycle was observed" (seed: u64) {
  session = random_session(seed)
  (counters, tasks) = play(session)
  for index, task in tasks {
    for group in session.groups {
      reading = counters.read(task, group.events)
      for at, divisor in group.events {
        printed = "{reading.ratio(group.events[0], divisor)}"
        if reading.coverage.is_complete() {
          truth = work_of(session, index).sum(work => work.count(divisor))
          expect if truth == 0 { printed == "undefined" } else { printed.to_float() is not none }
        } else if reading.coverage.observed_cycles > 0 {
          expect printed.starts_with("~")
          expect (printed == "~undefined") == (reading.counts[at].observed == 0)
        } else {
          expect printed == "unobserved"
        }
      }
    }
  }
}

test "every group gets a turn in each lap of the rounds" (seed: u64) {
  session = random_session(seed)
  (counters, tasks) = play(session)
  for task in tasks {
    for group in session.groups {
      coverage = counters.read(task, group.events).coverage
      laps = coverage.task_cycles / (counters.round_count() * session.turn_cycles)
      expect coverage.observed_cycles >= laps * session.turn_cycles
    }
  }
}

test "a task's readings are the same as if it had run alone" (seed: u64) {
  session = random_session(seed)
  ours = each(0..task_count)
  (crowded, tasks) = play(session)
  (alone, own_tasks) =
    play(Session { ..session, slices: session.slices.filter(slice => slice.task == ours) })
  for group in session.groups {
    together = crowded.read(tasks[ours], group.events)
    apart = alone.read(own_tasks[ours], group.events)
    expect together.coverage == apart.coverage and together.counts == apart.counts
  }
}

// Within a slice all events happen in the same cycles, at a rate that varies between slices. So two
// counts would differ if they covered different cycles, even the same number of them.
test "events that happen together are counted alike within a group" (seed: u64) {
  var session = random_session(seed)
  for edit slice in session.slices {
    count = slice.work.count(:calls)
    slice.work = Work(slice.work.cycles, Event.all.map(event => (event, Size(count))))
  }

  (counters, tasks) = play(session)
  for task in tasks {
    for group in session.groups {
      counts = counters.read(task, group.events).counts
      expect counts.all(count => count.observed == counts[0].observed)
    }
  }
}
