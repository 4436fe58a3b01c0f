// All of a task's readings, which print as a table.

import unicode
import ./account { Account }
import ./events { Event }
import ./figures { Total }
import ./groups { Group }
import ./meter { Round }
import ./reading { Reading, take_reading }

pub data Report {
  // One for each group, in the order that the groups were given.
  readings: List<Reading>,

  // One for each event that was counted for the whole run though none of its groups was. Those
  // groups can only estimate it, since each keeps to its own cycles.
  throughout: List<Reading>,
}

pub fn take_report(account: Account, rounds: [Round], groups: [Group]) -> Report {
  proved require account.has_true_tallies(rounds)

  readings = groups.map(group => take_reading(account, rounds, group.events))
  throughout = Event.all
    .filter(event => not readings.any(reading => is_exact_in(reading, event)))
    .filter(event => groups.any(group => group.events.has(event)))
    .map(event => take_reading(account, rounds, [event]))
    .filter(reading => reading.coverage.is_complete())
  Report { readings, throughout }
}

fn is_exact_in(reading: Reading, event: Event) -> Bool {
  reading.coverage.is_complete() and reading.counts.any(count => count.event == event)
}

pub Report is Shown {
  fn text(self) -> Text {
    var rows: List<List<Text>> = [["group", "event", "total", "figure", "cycles observed"]]
    for index, reading in @readings { rows.append(rows_of(reading, "{index}")) }
    for reading in @throughout { rows.append(rows_of(reading, "any")) }
    unicode.format_table(rows, [:right, :left, :right, :left, :right])
  }
}

fn rows_of(reading: Reading, group: Str) -> List<List<Text>> {
  var rows = List<List<Text>>()
  for count in reading.counts {
    total = reading.total(count.event) catch _ { panic("a reading includes its own events") }
    rows.push([group, count.event.name, "{total}", kind(total), "{reading.coverage}"])
  }

  rows
}

table kind(total: Total) -> Str {
  :exact(_)    => "exact"
  :estimate(_) => "estimate"
  :unobserved  => "none"
}
