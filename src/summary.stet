// The lines at the bottom of the chart.
import ./promise { Split }
import ./road { Arrivals, Count, Day }

// A run of days on which the road was never empty, by their positions.
data Jam { first: Int, last: Int }

fn Jam.days(self) -> Int { @last - @first + 1 }

// Whether crabs were on the road at dusk on each day from `first` to `last`.
spec fn is_blocked(days: [Day], first: Int, last: Int) -> Bool {
  0 <= first <= last < days.size and every at in first..=last { days[at].queue() > 0 }
}

// No other jam is longer, and none that's as long is earlier.
spec fn is_longest(jam: Jam, days: [Day]) -> Bool {
  is_blocked(days, jam.first, jam.last) and every first in 0..days.size {
    every last in first..days.size {
      if is_blocked(days, first, last) {
        last - first < jam.last - jam.first
          or (last - first == jam.last - jam.first and jam.first <= first)
      }
    }
  }
}

// The earliest jam wins a tie.
fn longest_jam(days: [Day]) -> Jam? {
  claim (result is none) == every day in days { day.queue() == 0 }
  claim if result is some(jam) { is_longest(jam, days) }

  var longest: Jam? = none, first = 0
  for at, day in days {
    invariant 0 <= first <= at and (first == 0 or days[first - 1].is_clear())
    invariant every i in first..at { not days[i].is_clear() }

    // The jam that's under way counts too, as far as it has got.
    invariant if longest is some(best) { is_longest(best, days[..at]) }

    if day.is_clear() {
      first = at + 1
      continue
    }

    jam = Jam { first, last: at }
    if jam.days() > (longest?.days() else 0) { longest = jam }
  }

  longest
}

pub fn counted(count: Int, noun: Str) -> Text {
  "{count.with_commas()} {noun}{if count == 1 { "" } else { "s" }}"
}

fn who_came(backlog: Count, arrived: Count) -> Text {
  if backlog == 0 { return "{counted(arrived, "crab")} arrived" }

  verb = if backlog == 1 { "was" } else { "were" }
  "{counted(backlog, "crab")} {verb} waiting and {arrived.with_commas()} arrived"
}

// `days` is the arrivals as they played out at `pace`.
pub fn lines(arrivals: Arrivals, labels: [Text], days: [Day], pace: Count) -> List<Text> {
  // Each line is given letter for letter, so these hold for what's read on the page.
  claim result.size == if longest_jam(days) is none { 2 } else { 3 }
  claim result[0] == totals_line(
    arrivals.backlog,
    arrivals.counts.sum(),
    days.sum(day => day.crossed),
    road.left_after(days, arrivals.backlog),
  )
  claim result[1] == moves_line(pace, days.count(day => day.queue() == 0), days.size)
  claim if longest_jam(days) is some(jam) {
    result[2] == jam_line(
      jam.last - jam.first + 1,
      jam.last == days.size - 1,
      labels[jam.first],
      if jam.first == 0 { arrivals.backlog } else { 0 },
      days[jam.first].arrived,
    )
  }

  in_sea = days.sum(day => day.crossed).with_commas()
  on_road = (days.last()?.waiting() else arrivals.backlog).with_commas()
  var result: List<Text> = [
    "{who_came(arrivals.backlog, arrivals.counts.sum())}: {in_sea} in the sea, {on_road} on the road.",
  ]

  moving = days.count(day => day.is_clear()).with_commas()
  result.push(
    "At {pace.with_commas()} a day, the sedan moved on {moving} of {counted(days.size, "day")}."
  )

  if longest_jam(days) is some(jam) {
    start = labels[jam.first]
    cause = who_came(if jam.first == 0 { arrivals.backlog } else { 0 }, days[jam.first].arrived)
    length = counted(jam.days(), "day")
    so_far = if jam.last == days.size - 1 { " so far" } else { "" }
    result.push("Longest jam: {length}{so_far}, from {start}, when {cause}.")
  }

  result
}

// The lines about a promise that each crab crosses within so many days.
pub fn promise_lines(
  arrivals: Arrivals,
  labels: [Text],
  days: [Day],
  pace: Count,
  within: Count,
) -> List<Text> {
  proved require road.is_played(arrivals, days, pace)

  // These are given letter for letter too.
  spec left = road.left_after(days, arrivals.backlog)
  spec has_wait = pace > 0 and promise.longest_wait(arrivals, days, pace) is not none
  claim result.size == 2 + (if left > 0 { 1 } else { 0 }) + (if has_wait { 1 } else { 0 })
  claim result[0] == sea_line(promise.tally(arrivals, days, pace, within).in_sea, within)
  claim if left > 0 {
    result[1] == road_line(promise.tally(arrivals, days, pace, within).on_road, left, pace)
  }

  claim if pace > 0 and promise.longest_wait(arrivals, days, pace) is some(wait) {
    result[result.size - 2] == wait_line(
      wait.days,
      if wait.since is :day(at) { labels[at] } else { "before " + labels[0] },
    )
  }

  claim result[result.size - 1] == kept_line(promise.smallest_pace(arrivals, within))

  tally = promise.tally(arrivals, days, pace, within)
  var result: List<Text> = [sea_report(tally.in_sea, within)]
  on_road = days.last()?.waiting() else arrivals.backlog
  if on_road > 0 { result.push(road_report(tally.on_road, on_road, pace)) }

  if pace > 0 and promise.longest_wait(arrivals, days, pace) is some(wait) {
    arrival = match wait.since {
      :backlog => "before {labels[0]}"
      :day(at) => labels[at]
    }

    result.push("Longest wait: {counted(wait.days, "day")}, for crabs from {arrival}.")
  }

  smallest = promise.smallest_pace(arrivals, within)?.with_commas()
    else "none, since the backlog is already late."
  result.push("Smallest daily pace with no crab late: {smallest}")
  result
}

fn sea_report(crabs: Split, within: Count) -> Text {
  claim result == sea_line(crabs, within)

  // There's no percentage of no crabs.
  percent = crabs.on_time.mul_div(100, crabs.on_time + crabs.late, :floor)
  share = if percent is some(figure) { " ({figure}%)" } else { "" }
  on_time = crabs.on_time.with_commas()
  late = crabs.late.with_commas()
  "Within {counted(within, "day")}: {on_time} crossed on time{share} and {late} crossed late."
}

fn road_report(crabs: Split, left: Count, pace: Count) -> Text {
  claim result == road_line(crabs, left, pace)

  if pace == 0 {
    return "Still on the road: {left.with_commas()} will never cross."
  }

  on_time = crabs.on_time.with_commas()
  late = crabs.late.with_commas()
  length = counted(promise.days_to_clear(left, pace), "day")
  "Still on the road: {on_time} will cross on time and {late} late, the last in {length}."
}

// The chart's last line.
pub fn advice(arrivals: Arrivals) -> Text {
  claim result == pace_line(road.smallest_pace(arrivals))

  smallest = road.smallest_pace(arrivals).with_commas()
  "Smallest daily pace that would have kept him moving: {smallest}"
}

// The wording, for the claims above.

spec fn amount(count: Int, noun: [u8]) -> [u8] {
  decimal_with_commas(count) + " " + noun + if count == 1 { "" } else { "s" }
}

spec fn crabs_phrase(backlog: Int, arrived: Int) -> [u8] {
  if backlog == 0 { return amount(arrived, "crab") + " arrived" }

  amount(backlog, "crab")
    + (if backlog == 1 { " was" } else { " were" })
    + " waiting and "
    + decimal_with_commas(arrived)
    + " arrived"
}

spec fn totals_line(backlog: Int, arrived: Int, in_sea: Int, on_road: Int) -> [u8] {
  crabs_phrase(backlog, arrived)
    + ": "
    + decimal_with_commas(in_sea)
    + " in the sea, "
    + decimal_with_commas(on_road)
    + " on the road."
}

spec fn moves_line(pace: Int, moves: Int, days: Int) -> [u8] {
  "At "
    + decimal_with_commas(pace)
    + " a day, the sedan moved on "
    + decimal_with_commas(moves)
    + " of "
    + amount(days, "day")
    + "."
}

spec fn jam_line(days: Int, is_ongoing: Bool, label: [u8], backlog: Int, arrived: Int) -> [u8] {
  "Longest jam: "
    + amount(days, "day")
    + (if is_ongoing { " so far" } else { "" })
    + ", from "
    + label
    + ", when "
    + crabs_phrase(backlog, arrived)
    + "."
}

spec fn sea_line(crabs: Split, within: Int) -> [u8] {
  all = crabs.on_time + crabs.late
  "Within "
    + amount(within, "day")
    + ": "
    + decimal_with_commas(crabs.on_time)
    + " crossed on time"
    + (if all == 0 { "" } else { " (" + decimal(100 * crabs.on_time / all) + "%)" })
    + " and "
    + decimal_with_commas(crabs.late)
    + " crossed late."
}

spec fn road_line(crabs: Split, left: Int, pace: Count) -> [u8] {
  if pace == 0 {
    return "Still on the road: " + decimal_with_commas(left) + " will never cross."
  }

  "Still on the road: "
    + decimal_with_commas(crabs.on_time)
    + " will cross on time and "
    + decimal_with_commas(crabs.late)
    + " late, the last in "
    + amount((left + pace - 1) / pace, "day")
    + "."
}

spec fn wait_line(days: Int, label: [u8]) -> [u8] {
  "Longest wait: " + amount(days, "day") + ", for crabs from " + label + "."
}

spec fn kept_line(pace: Count?) -> [u8] {
  "Smallest daily pace with no crab late: "
    + if pace is some(figure) {
      decimal_with_commas(figure)
    } else {
      "none, since the backlog is already late."
    }
}

pub spec fn pace_line(pace: Int) -> [u8] {
  opaque

  claim result.last() is some(end) and not end.is_space()

  "Smallest daily pace that would have kept him moving: " + decimal_with_commas(pace)
}
