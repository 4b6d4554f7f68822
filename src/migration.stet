// The days that are charted, whether they were read or made up.
import ./looks { as_date }
import ./problem { Problem }
import ./road { Arrivals, Count }

// Each day's label and arrivals, in order.
pub type Migration { pub readonly arrivals: Arrivals, pub readonly labels: List<Text> = [] }
  claim @labels.size == @arrivals.counts.size
  // No date comes after a later one, or comes twice.
  claim every at in 0..@labels.size, above in 0..at {
    if as_date(@labels[at]) is some(date) and as_date(@labels[above]) is some(earlier) {
      earlier < date
    }
  }

pub fn Migration.new(backlog: Count = 0) -> Migration {
  Migration { arrivals: Arrivals([], backlog) }
}

// Adds the next day. One that has no label is named by its number.
pub fn Migration.add_day(edit self, label: Str, arrived: Count) {
  claim fails == (old @arrivals.total + arrived > Int.max_value() or goes_back(old @labels, label))
  claim if succeeds { @arrivals.counts == old @arrivals.counts + [arrived] }

  if not @arrivals.has_room_for(arrived) {
    fail if @arrivals.backlog > 0 {
      Problem.backlog_and_counts_overflow
    } else {
      Problem.counts_overflow
    }
  }

  // The search stops at the last date, so it passes over each other label only once in all.
  if as_date(label) is some(date) and last_date(@labels) is some(latest) and date <= latest {
    fail Problem.date_not_later
  }

  @labels.push(if label.is_empty() { "day {@labels.size + 1}" } else { label })
  @arrivals.push(arrived)
}

fn last_date(labels: [Text]) -> Text? {
  as_date(try labels.last_where(label => as_date(label) is not none))
}

// Whether a label is a date, and any of those above it is the same date or a later one.
spec fn goes_back(above: [Text], label: Str) -> Bool {
  as_date(label) is some(date)
    and any other in above { as_date(other) is some(was) and date <= was }
}
