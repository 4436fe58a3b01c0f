// Every group's reading, which print as a table. Cycles that were chosen by task and region are
// treated here as one whole run.

part proofs/report

import unicode
import ./events { Event }
import ./figures { Total }
import ./groups { Group }
import ./history { Cycle, watched }
import ./ledger { Ledger }
import ./meter { Round }
import ./reading { Reading, is_true_reading, reading_ignores_order, take_reading }
import ./stand_ins

pub data Report {
  // One for each group, in the order that the groups were given.
  readings: List<Reading>,

  // One for each event that was counted for the whole run though none of its groups was. Those
  // groups can only estimate it, since each keeps to its own cycles.
  throughout: List<Reading>,
}

pub fn take_report(ledger: Ledger, rounds: [Round], groups: [Group]) -> Report {
  proved require ledger.has_true_tallies(rounds)

  claim is_true_report(result, ledger.past, rounds, groups)

  readings = groups.map(group => take_reading(ledger, rounds, group.events))
  var throughout = List<Reading>()
  for at, event in Event.all {
    invariant are_read_alone(
      throughout,
      left_out(Event.all[..at], ledger.past, rounds, groups),
      ledger.past,
      rounds,
    )

    if needs_own_reading(event, ledger, rounds, groups) {
      throughout.push(take_reading(ledger, rounds, [event]))
    }
  }

  Report { readings, throughout }
}

fn needs_own_reading(event: Event, ledger: Ledger, rounds: [Round], groups: [Group]) -> Bool {
  proved require ledger.has_true_tallies(rounds)

  claim result == is_left_out(event, ledger.past, rounds, groups)

  cycles = ledger.cycles()
  if ledger.observed_cycles(rounds, [event]) != cycles { return false }
  var is_measured = false
  for group in groups {
    if not stand_ins.has(group.events, event) { continue }
    if ledger.observed_cycles(rounds, group.events) == cycles { return false }
    is_measured = true
  }

  is_measured
}

pub Report is Shown {
  fn text(self) -> Text {
    var rows: List<List<Text>> = [["group", "event", "total", "figure", "cycles observed"]]
    for index, reading in @readings { rows.append(rows_of(reading, "{index}")) }
    for reading in @throughout { rows.append(rows_of(reading, "any")) }
    unicode.format_table(rows, [:right, :left, :right, :left, :right])
  }
}

fn rows_of(reading: Reading, group: Str) -> List<List<Text>> {
  var rows = List<List<Text>>()
  for count in reading.counts {
    total = reading.total(count.event) catch _ { panic("a reading includes its own events") }
    rows.push([group, count.event.name, "{total}", kind(total), "{reading.coverage}"])
  }

  rows
}

table kind(total: Total) -> Str {
  :exact(_)    => "exact"
  :estimate(_) => "estimate"
  :unobserved  => "none"
}

// It has each group's reading. Every measured event that was on for the whole run has an exact
// total, either there or in one reading of its own, and no other event has a reading of its own.
pub spec fn is_true_report(
  report: Report,
  past: [Cycle],
  rounds: [Round],
  groups: [Group],
) -> Bool {
  report.readings.size == groups.size
    and (every at, group in groups {
      is_true_reading(report.readings[at], past, rounds, group.events)
    })
    and are_read_alone(report.throughout, left_out(Event.all, past, rounds, groups), past, rounds)
}

spec fn are_read_alone(
  readings: [Reading],
  events: [Event],
  past: [Cycle],
  rounds: [Round],
) -> Bool {
  readings.size == events.size
    and every at, event in events { is_true_reading(readings[at], past, rounds, [event]) }
}

spec fn left_out(events: [Event], past: [Cycle], rounds: [Round], groups: [Group]) -> [Event] {
  events.filter(event => is_left_out(event, past, rounds, groups))
}

spec fn is_left_out(event: Event, past: [Cycle], rounds: [Round], groups: [Group]) -> Bool {
  (any group in groups { group.events.has(event) })
    and watched(past, rounds, [event]).size == past.size
    and every group in groups {
      if group.events.has(event) { watched(past, rounds, group.events).size < past.size }
    }
}
