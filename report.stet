// All of a task's readings, which print as a table.

import unicode
import ./figures { Total }
import ./reading { Reading }

// There's a reading for each group, in the order that the groups were given.
pub data Report { readings: List<Reading> }

pub Report is Shown {
  fn text(self) -> Text {
    var rows: List<List<Text>> = [["group", "event", "total", "figure", "cycles observed"]]
    for index, reading in @readings {
      for count in reading.counts {
        total = reading.total(count.event) catch _ { panic("a reading includes its own events") }
        rows.push(["{index}", count.event.name, "{total}", kind(total), "{reading.coverage}"])
      }
    }

    unicode.format_table(rows, [:right, :left, :right, :left, :right])
  }
}

table kind(total: Total) -> Str {
  :exact(_)    => "exact"
  :estimate(_) => "estimate"
  :unobserved  => "none"
}
