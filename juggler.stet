// Shares a simulated processor's four event counters among many measurements.
//
// Make a Juggler from groups of events, add tasks, run their work in any order, and then take
// readings. README.md has an example.

pub module

import ./account { Account }
import ./events
import ./figures
import ./groups
import ./meter { Meter, Round }
import ./reading
import ./report
import ./rounds { has_all, plan }
import ./work

pub type Counter = events.Counter

pub type Rate = events.Rate

pub type Event = events.Event
pub type Group = groups.Group
pub type Work = work.Work
pub type TurnCycles = account.TurnCycles

pub type Report = report.Report
pub type Reading = reading.Reading
pub type Count = reading.Count
pub type Coverage = figures.Coverage
pub type Total = figures.Total
pub type Estimate = figures.Estimate
pub type Ratio = figures.Ratio

pub type NeverFits = groups.NeverFits
pub type Misfit = groups.Misfit
pub type TooFrequent = work.TooFrequent
pub type NotMeasured = reading.NotMeasured
pub type NotInReading = reading.NotInReading

// A prime, so that work with a round number for its period doesn't keep step with the turns.
pub const default_turn_cycles: TurnCycles = 10_007

// Use a Task only with the Juggler that it came from.
pub type Task = index of Juggler.accounts

pub type Juggler {
  groups: List<Group>,
  rounds: List<Round>,
  turn_cycles: TurnCycles,
  meter: Meter = Meter(),
  accounts: List<Account> = [],
}

// Plans how the groups will share the counters, and refuses one that could never be counted.
pub fn Juggler.new(wanted: [Group], turn_cycles: TurnCycles = default_turn_cycles) -> Juggler
    fails NeverFits {
  Juggler { groups: wanted, rounds: plan(wanted).map(assignment => Round(assignment)), turn_cycles }
}

// A task has seen every group once it has run for this many turns. If it's 1, nothing is rotated
// and every figure is exact.
pub fn Juggler.round_count(self) -> Size { @rounds.size }

pub fn Juggler.add_task(edit self) -> Task {
  @accounts.push(Account(@rounds))
  Task.at(@accounts, @accounts.size - 1)
}

// Switches to the task, runs the work on the processor, and saves the task's counts.
pub fn Juggler.run(edit self, task: Task, piece: Work) {
  @accounts[task].run(edit @meter, @rounds, @turn_cycles, piece)
}

// Reads the task's counts so far, over the cycles in which all of these events were on the
// counters. A group's events, or some of them, can always be read.
pub fn Juggler.read(self, task: Task, wanted: [Event]) -> Reading fails NotMeasured {
  if not @rounds.any(round => has_all(round.assignment, wanted)) {
    fail NotMeasured { events: wanted }
  }

  reading.take_reading(@accounts[task], @rounds, wanted)
}

// Reads every group for the task.
pub fn Juggler.report(self, task: Task) -> Report {
  Report {
    readings: @groups.map(group => reading.take_reading(@accounts[task], @rounds, group.events)),
  }
}
