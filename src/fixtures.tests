// What several files of tests make their inputs from.
import ./migration { Migration }
import ./reader
import ./road { Count }

// Counts that are close to the pace make jams that come and go.
pub type Few = Int where 0 <= it <= 12
pub type Fortnight = List<Few> where 1 <= it.size <= 14

// This is never 0, since a test that draws one tries each of its inputs with no backlog too.
pub type Backlog = Int where 1 <= it <= 30

// The days on some lines of input.
pub fn parse(text: Str, backlog: Count = 0) -> Migration {
  var crabs = Migration(backlog)
  for line in text.lines() { _ = reader.add_line(edit crabs, line) }
  crabs
}

// Each day's label and count, as in "Mon=40; day 2=9".
pub fn days_in(text: Str) -> Text {
  crabs = parse(text)
  List
    .filled_by(crabs.labels.size, at => "{crabs.labels[at]}={crabs.arrivals.counts[at]}")
    .join("; ")
}

// The counts in a text, or none if it's refused.
pub fn counts_in(text: Str) -> List<Count>? {
  crabs = parse(text) catch _ { return none }
  crabs.arrivals.counts
}
