// The lines at the bottom of the chart: which there are, and their figures. Their words are in
// sentence.stet.
import ./promise
import ./road { Arrivals, Count, Day }
import ./sentence

// A run of days on which the road was never empty, by their positions.
data Jam { first: Int, last: Int }

fn Jam.days(self) -> Int { @last - @first + 1 }

// Whether crabs were on the road at dusk on each day from `first` to `last`.
spec fn is_blocked(days: [Day], first: Int, last: Int) -> Bool {
  0 <= first <= last < days.size and every at in first..=last { days[at].queue() > 0 }
}

// No other jam is longer, and none that's as long is earlier.
spec fn is_longest(jam: Jam, days: [Day]) -> Bool {
  is_blocked(days, jam.first, jam.last) and every first in 0..days.size {
    every last in first..days.size {
      if is_blocked(days, first, last) {
        last - first < jam.last - jam.first
          or (last - first == jam.last - jam.first and jam.first <= first)
      }
    }
  }
}

// The earliest jam wins a tie.
fn longest_jam(days: [Day]) -> Jam? {
  claim (result is none) == every day in days { day.queue() == 0 }
  claim if result is some(jam) { is_longest(jam, days) }

  var longest: Jam? = none, first = 0
  for at, day in days {
    invariant 0 <= first <= at and (first == 0 or days[first - 1].is_clear())
    invariant every i in first..at { not days[i].is_clear() }

    // The jam that's under way counts too, as far as it has got.
    invariant if longest is some(best) { is_longest(best, days[..at]) }

    if day.is_clear() {
      first = at + 1
      continue
    }

    jam = Jam { first, last: at }
    if jam.days() > (longest?.days() else 0) { longest = jam }
  }

  longest
}

// `days` is the arrivals as they played out at `pace`.
pub fn lines(arrivals: Arrivals, labels: [Text], days: [Day], pace: Count) -> List<Text> {
  // Each line is given letter for letter, so these hold for what's read on the page.
  claim result.size == if longest_jam(days) is none { 2 } else { 3 }
  claim result[0] == sentence.totals_wording(
    arrivals.backlog,
    arrivals.counts.sum(),
    days.sum(day => day.crossed),
    road.left_after(days, arrivals.backlog),
  )
  claim result[1] == sentence.moves_wording(pace, days.count(day => day.queue() == 0), days.size)
  claim if longest_jam(days) is some(jam) {
    result[2] == sentence.longest_jam_wording(
      jam.last - jam.first + 1,
      jam.last == days.size - 1,
      labels[jam.first],
      if jam.first == 0 { arrivals.backlog } else { 0 },
      days[jam.first].arrived,
    )
  }

  in_sea = days.sum(day => day.crossed)
  var result: List<Text> = [
    sentence.totals(arrivals.backlog, arrivals.counts.sum(), in_sea, left_at_end(arrivals, days)),
    sentence.moves(pace, days.count(day => day.is_clear()), days.size),
  ]

  if longest_jam(days) is some(jam) {
    is_ongoing = jam.last == days.size - 1
    backlog = if jam.first == 0 { arrivals.backlog } else { 0 }
    arrived = days[jam.first].arrived
    result.push(sentence.longest_jam(jam.days(), is_ongoing, labels[jam.first], backlog, arrived))
  }

  result
}

// The lines about a promise that each crab crosses within so many days.
pub fn promise_lines(
  arrivals: Arrivals,
  labels: [Text],
  days: [Day],
  pace: Count,
  within: Count,
) -> List<Text> {
  proved require road.is_played(arrivals, days, pace)

  // These are given letter for letter too.
  spec left = road.left_after(days, arrivals.backlog)
  spec has_wait = pace > 0 and promise.longest_wait(arrivals, days, pace) is not none
  claim result.size == 2 + (if left > 0 { 1 } else { 0 }) + (if has_wait { 1 } else { 0 })
  claim result[0]
    == sentence.crossed_wording(promise.tally(arrivals, days, pace, within).in_sea, within)
  claim if left > 0 {
    result[1] == sentence.still_on_road_wording(
      promise.tally(arrivals, days, pace, within).on_road,
      left,
      pace,
    )
  }

  claim if pace > 0 and promise.longest_wait(arrivals, days, pace) is some(wait) {
    result[result.size - 2] == sentence.longest_wait_wording(
      wait.days,
      if wait.since is :day(at) { labels[at] } else { "before " + labels[0] },
    )
  }

  claim result[result.size - 1]
    == sentence.pace_for_promise_wording(promise.smallest_pace(arrivals, within))

  tally = promise.tally(arrivals, days, pace, within)
  var result: List<Text> = [sentence.crossed(tally.in_sea, within)]
  on_road = left_at_end(arrivals, days)
  if on_road > 0 {
    result.push(sentence.still_on_road(tally.on_road, on_road, pace))
  }

  if pace > 0 and promise.longest_wait(arrivals, days, pace) is some(wait) {
    arrival = match wait.since {
      :backlog => "before {labels[0]}"
      :day(at) => labels[at]
    }

    result.push(sentence.longest_wait(wait.days, arrival))
  }

  result.push(sentence.pace_for_promise(promise.smallest_pace(arrivals, within)))
  result
}

pub fn last_line(arrivals: Arrivals) -> Text {
  claim result == sentence.pace_for_sedan_wording(road.smallest_pace(arrivals))

  sentence.pace_for_sedan(road.smallest_pace(arrivals))
}

fn left_at_end(arrivals: Arrivals, days: [Day]) -> Count {
  days.last()?.waiting() else arrivals.backlog
}
