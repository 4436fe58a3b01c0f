// Shares a simulated processor's four event counters among many measurements.
//
// Make a Juggler from groups of events, add tasks, run their work in any order, and then take
// readings. Tasks can mark regions, to have those read separately. Ending a task frees its room.
// README.md has examples.
//
// This file has the public calls and their claims, and terms.stet defines the claims' terms.

pub module

part terms

import ./account
import ./assignments { counts, counts_all, has_counters, is_legal }
import ./events
import ./figures
import ./groups
import ./history { goes_on_with, happened, stays_in }
import ./meter { Meter, Round }
import ./planner { plan }
import ./reading
import ./regions
import ./report
import ./roster { Roster }
import ./rotation { Rotation }
import ./work

pub type Counter = events.Counter
pub type Rate = events.Rate
pub type Event = events.Event
pub type Group = groups.Group
pub type Work = work.Work
pub type TurnCycles = account.TurnCycles
pub type Task = roster.Task
pub type Tasks = roster.Tasks
pub type Region = regions.Region
pub type Part = regions.Part

pub type Report = report.Report
pub type Reading = reading.Reading
pub type Count = reading.Count
pub type Coverage = figures.Coverage
pub type Total = figures.Total
pub type Estimate = figures.Estimate
pub type Ratio = figures.Ratio

pub type NeverFits = groups.NeverFits
pub type Misfit = groups.Misfit
pub type TooFrequent = work.TooFrequent
pub type NotMeasured = reading.NotMeasured
pub type NotInReading = reading.NotInReading
pub type NotInnermost = regions.NotInnermost

// A prime, so that turns start at different points of work whose period is a round number.
pub const default_turn_cycles: TurnCycles = 10_007

pub type Juggler {
  groups: List<Group>,
  rounds: List<Round>,
  turn_cycles: TurnCycles,
  seed: Int,
  meter: Meter = Meter(),
  roster: Roster = Roster(),
  regions: List<Region> = [],
}
  claim @rounds.size > 0
  claim @roster.is_for(@rounds)

  // No counter is ever given an event that it can't count.
  claim every round in @rounds { is_legal(round.assignment) }

  // Every task takes the turns that were drawn for it, and its tallies hold what really happened.
  claim @roster.is_on_schedule(@turn_cycles)
  claim @roster.is_true(@rounds)

  // No task is ever in a region but those that were handed out, which are all different.
  claim regions.are_in_order(@regions)
  claim @roster.keeps_to(@regions)

  // An ended task stays refused, whatever is done afterward.
  claim every pub method {
    every each: Task {
      if (old self).is_gone(each) { @is_gone(each) }
    }
  }

// Plans how the groups will share the counters, and refuses one that could never be counted. The
// seed decides the order of the turns, so the same one gives the same figures in every run.
pub fn Juggler.new(
  wanted: [Group],
  turn_cycles: TurnCycles = default_turn_cycles,
  seed: Int = 0,
) -> Juggler fails NeverFits {
  // The only recursion is the matching's, which goes a level deeper for each counter.
  claim never panics except ["deep recursion"]
  claim terminates

  claim if fails NeverFits(refused) { groups.is_fair_refusal(refused, wanted) }
  claim if succeeds {
    every index in 0..wanted.size { not groups.can_never_fit(wanted, index) }
  }

  claim if succeeds {
    result.groups == wanted and result.turn_length() == turn_cycles and result.seed == seed
  }

  claim if succeeds {
    result.task_count() == 0
      and result.all_regions().is_empty()
      and every group in wanted { result.can_read(group.events) }
  }

  claim if succeeds {
    every group in wanted {
      if group.is_pinned {
        every event in group.events { result.always_counts(event) }
      }
    }
  }

  // Groups aren't rotated unless they have to be, and a lap has no more turns than there are
  // groups.
  claim if succeeds {
    result.rounds.size <= max(1, wanted.size)
      and if groups.all_fit_at_once(wanted) { result.rounds.size == 1 }
  }

  Juggler {
    groups: wanted,
    rounds: plan(wanted).map(assignment => Round(assignment)),
    turn_cycles,
    seed,
  }
}

// The turns in a lap. A task has seen every group once it has run for this many. If it's 1, nothing
// is rotated and every figure is exact.
pub fn Juggler.round_count(self) -> Size { @rounds.size }

// Returns a new task, which is only good for this Juggler.
pub fn Juggler.add_task(edit self) -> Task uses Random {
  claim @has_task(result) and not (old self).has_task(result)
  claim every other: Task {
    other == result or @has_task(other) == (old self).has_task(other)
  }

  claim result.index == (old self).task_count() and @task_count() == result.index + 1
  claim @past(result).is_empty() and @nest(result).is_empty() and @entered(result).is_empty()
  claim identical(self, Juggler { ..old self, roster: @roster })
  claim @roster.adds_only(old @roster, result)

  // There's never room for more tasks than the most that were going at once.
  claim @roster.grows_only_if_full(old @roster)

  // Nothing but these three numbers decides the order of the task's turns.
  claim identical(@initial(result), Rotation(@rounds.size, @seed, result.index))

  @roster.add(@rounds, Rotation(@rounds.size, @seed, @roster.tasks_added))
}

// Ends the task, and any visits that it has under way. What it ran stays in the figures for all
// tasks, but the Juggler no longer has the task itself.
pub fn Juggler.end_task(edit self, task: Task) {
  require @has_task(task)

  claim @is_gone(task)
  claim every other: Task {
    other == task or @has_task(other) == (old self).has_task(other)
  }

  // No cycle passes, and no other task changes.
  claim identical(self, Juggler { ..old self, roster: @roster })
  claim @roster.ends_only(old @roster, task)

  // All tasks have the same cycles and entries as before.
  claim every part: Part {
    is_permutation(@chosen(:all, part), (old self).chosen(:all, part))
  } by {
    roster.ending_keeps_cycles(old @roster, @roster, task, part)
  }

  claim every region: Region {
    @chosen_entries(:all, region) == (old self).chosen_entries(:all, region)
  } by {
    roster.ending_keeps_entries(old @roster, @roster, task, region)
  }

  @roster.end(task, @rounds)
}

// Whether the task is one of this Juggler's, and hasn't ended. The calls that take a task panic
// otherwise.
pub fn Juggler.has_task(self, task: Task) -> Bool { @roster.has(task) }

// Returns a new region, which any of this Juggler's tasks may enter.
pub fn Juggler.add_region(edit self) -> Region uses Random {
  claim @has_region(result) and not (old self).has_region(result)
  claim identical(self, Juggler { ..old self, regions: old @regions + [result] })

  region = regions.new_region(@regions.size)
  @regions.push(region)
  region
}

// Whether the region is one of this Juggler's. The calls that take a region panic if it isn't.
pub fn Juggler.has_region(self, region: Region) -> Bool { @regions.get(region.index) == region }

// Makes the region the task's innermost, even if the task is already in it.
pub fn Juggler.enter(edit self, task: Task, region: Region) {
  require @has_task(task), @has_region(region)

  claim @nest(task) == (old self).nest(task) + [region]
  claim @entered(task) == (old self).entered(task) + [region]
  claim @differs_only_in_marks(old self, task)

  @roster.account(task).enter(region)
}

// Ends the task's innermost visit, which has to be to this region.
pub fn Juggler.leave(edit self, task: Task, region: Region) fails NotInnermost {
  require @has_task(task), @has_region(region)

  spec innermost = (old self).nest(task).last()

  claim succeeds == (innermost == region)
  claim if fails NotInnermost(refused) {
    identical(self, old self) and refused.region == region and refused.innermost == innermost
  }

  claim if succeeds { @nest(task) + [region] == (old self).nest(task) }
  claim @entered(task) == (old self).entered(task)
  claim @differs_only_in_marks(old self, task)

  @roster.account(task).leave(region)
}

// Switches to the task, runs the work on the processor, and saves the task's counts.
pub fn Juggler.run(edit self, task: Task, piece: Work) {
  require @has_task(task)

  // The task goes through all of the work, and through nothing else.
  claim goes_on_with((old self).past(task), @past(task), piece, piece.cycles)
  claim every event: Event {
    happened(@past(task), event) == happened((old self).past(task), event) + piece.count(event)
  }

  // It stays in its regions. The work is added once to each part that it's in, for any tasks that
  // include this one, and to nothing else.
  claim identical(@roster.held(task)?.marks, (old @roster).held(task)?.marks)
  claim stays_in(@past(task), (old self).past(task).size, @nest(task))
  claim every tasks: Tasks {
    every part: Part {
      history.gains(
        (old self).chosen(tasks, part),
        @chosen(tasks, part),
        piece,
        tasks.includes(task.index) and part.covers(@nest(task)),
      )
    }
  } by {
    roster.work_joins_chosen(old @roster, @roster, task, piece, tasks, part)
  }

  // Where the switches fall makes no difference to the order of its turns.
  claim identical(@initial(task), (old self).initial(task))

  // Whatever the seed, the rounds share each lap equally, and none waits for more than two turns of
  // each of the others.
  claim history.has_even_laps(@past(task), @turn_cycles, @rounds.size)
  claim history.waits_at_most(@past(task), @rounds.size, 2 * (@rounds.size - 1) * @turn_cycles)

  claim never allocates
  claim terminates

  // Every task is still good, and no other is charged for any of it.
  claim every each: Task { @has_task(each) == (old self).has_task(each) }
  claim identical(self, Juggler { ..old self, meter: @meter, roster: @roster })
  claim @roster.changes_only(old @roster, task)

  @roster.account(task).run(edit @meter, @rounds, @turn_cycles, piece)
  proof history.turns_are_fair(@past(task), @turn_cycles, @roster.account(task).initial)
}

// Reads the task's counts so far, over the cycles in which all of these events were on the
// counters. A group's events, or some of them, can always be read.
//
// This gives what `read_part(:one(task), :whole, wanted)` does, but it reads the task's tallies in
// place, where pooling would copy them all. It can also claim that no group is starved, which is
// only true of one task's whole run.
pub fn Juggler.read(self, task: Task, wanted: [Event]) -> Reading fails NotMeasured {
  require @has_task(task)

  claim succeeds == @can_read(wanted)
  claim if fails NotMeasured(refused) { refused.events == wanted }
  claim if succeeds {
    reading.is_true_reading(result, @past(task), @rounds, wanted)
  }

  claim if succeeds { reading.bounds_truth(result, @past(task)) }

  // No group is starved. It's observed for a whole turn in each lap of the rounds.
  claim if succeeds {
    result.coverage.observed_cycles >= @laps(result.coverage.task_cycles) * @turn_length()
  }

  @check_measured(wanted)

  spec past = @past(task)
  proof history.all_miss_at_most(past, @rounds, wanted)
  proof history.is_not_starved(past, @rounds, wanted, @turn_cycles, @roster.account(task).initial)
  reading.take_reading(@roster.account(task).whole, @rounds, wanted)
}

// Reads every group for the task. It stands apart from `report_part` to save the same copying.
pub fn Juggler.report(self, task: Task) -> Report {
  require @has_task(task)

  claim report.is_true_report(result, @past(task), @rounds, @groups)

  report.take_report(@roster.account(task).whole, @rounds, @groups)
}

// Reads one part of the tasks' runs so far, as if its cycles were a single task's whole run.
pub fn Juggler.read_part(self, tasks: Tasks, part: Part, wanted: [Event]) -> Reading
    fails NotMeasured {
  require @has_tasks(tasks), @has_part(part)

  spec chosen = @chosen(tasks, part)

  claim succeeds == @can_read(wanted)
  claim if fails NotMeasured(refused) { refused.events == wanted }
  claim if succeeds { reading.is_true_reading(result, chosen, @rounds, wanted) }
  claim if succeeds { reading.bounds_truth(result, chosen) }

  // Events that are in every round, as a pinned group's are, miss nothing.
  claim if succeeds and (every event in wanted { @always_counts(event) }) {
    result.coverage.is_complete()
  }

  @check_measured(wanted)
  proof history.all_miss_at_most(chosen, @rounds, wanted)
  reading.take_reading(@roster.pooled(tasks, part, @rounds), @rounds, wanted)
}

// Reads every group for one part of the tasks' runs.
pub fn Juggler.report_part(self, tasks: Tasks, part: Part) -> Report {
  require @has_tasks(tasks), @has_part(part)

  claim report.is_true_report(result, @chosen(tasks, part), @rounds, @groups)

  report.take_report(@roster.pooled(tasks, part, @rounds), @rounds, @groups)
}

// How many times the tasks have entered the region, including visits that are still under way.
pub fn Juggler.entry_count(self, tasks: Tasks, region: Region) -> Int {
  require @has_tasks(tasks), @has_region(region)

  claim result == @chosen_entries(tasks, region)

  @roster.entry_count(tasks, region)
}

// Whether the tasks are all this Juggler's.
pub fn Juggler.has_tasks(self, tasks: Tasks) -> Bool { @roster.has_all(tasks) }

// Whether the part's region, if it has one, is this Juggler's.
pub fn Juggler.has_part(self, part: Part) -> Bool {
  match part {
    :in_all(region) | :own(region) => @has_region(region)
    :whole | :outside => true
  }
}

fn Juggler.check_measured(self, wanted: [Event]) fails NotMeasured {
  if not @rounds.any(round => has_counters(round.assignment, wanted)) {
    fail NotMeasured { events: wanted }
  }
}
