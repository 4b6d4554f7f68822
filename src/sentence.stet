// The words of the summary, with a function for each sentence or phrase.
//
// Each is followed by a spec function whose name ends in `_wording`, and claims to match it letter
// for letter. The two are written apart on purpose, so that one slip can't change both.
import ./promise { Split }
import ./road { Count }

pub fn counted(count: Int, noun: Str) -> Text {
  claim result == counted_wording(count, noun)

  "{count.with_commas()} {noun}{if count == 1 { "" } else { "s" }}"
}

spec fn counted_wording(count: Int, noun: [u8]) -> [u8] {
  decimal_with_commas(count) + " " + noun + if count == 1 { "" } else { "s" }
}

fn who_came(backlog: Count, arrived: Count) -> Text {
  claim result == who_came_wording(backlog, arrived)

  if backlog == 0 { return "{counted(arrived, "crab")} arrived" }

  verb = if backlog == 1 { "was" } else { "were" }
  "{counted(backlog, "crab")} {verb} waiting and {arrived.with_commas()} arrived"
}

spec fn who_came_wording(backlog: Int, arrived: Int) -> [u8] {
  if backlog == 0 { return counted_wording(arrived, "crab") + " arrived" }

  counted_wording(backlog, "crab")
    + (if backlog == 1 { " was" } else { " were" })
    + " waiting and "
    + decimal_with_commas(arrived)
    + " arrived"
}

pub fn totals(backlog: Count, arrived: Count, in_sea: Count, on_road: Count) -> Text {
  claim result == totals_wording(backlog, arrived, in_sea, on_road)

  came = who_came(backlog, arrived)
  "{came}: {in_sea.with_commas()} in the sea, {on_road.with_commas()} on the road."
}

pub spec fn totals_wording(backlog: Int, arrived: Int, in_sea: Int, on_road: Int) -> [u8] {
  who_came_wording(backlog, arrived)
    + ": "
    + decimal_with_commas(in_sea)
    + " in the sea, "
    + decimal_with_commas(on_road)
    + " on the road."
}

pub fn moves(pace: Count, days_moved: Count, days: Count) -> Text {
  claim result == moves_wording(pace, days_moved, days)

  moved = days_moved.with_commas()
  "At {pace.with_commas()} a day, the sedan moved on {moved} of {counted(days, "day")}."
}

pub spec fn moves_wording(pace: Int, days_moved: Int, days: Int) -> [u8] {
  "At "
    + decimal_with_commas(pace)
    + " a day, the sedan moved on "
    + decimal_with_commas(days_moved)
    + " of "
    + counted_wording(days, "day")
    + "."
}

// The label, the backlog and the arrivals are those of the jam's first day.
pub fn longest_jam(
  days: Int,
  is_ongoing: Bool,
  label: Str,
  backlog: Count,
  arrived: Count,
) -> Text {
  claim result == longest_jam_wording(days, is_ongoing, label, backlog, arrived)

  so_far = if is_ongoing { " so far" } else { "" }
  "Longest jam: {counted(days, "day")}{so_far}, from {label}, when {who_came(backlog, arrived)}."
}

pub spec fn longest_jam_wording(
  days: Int,
  is_ongoing: Bool,
  label: [u8],
  backlog: Int,
  arrived: Int,
) -> [u8] {
  "Longest jam: "
    + counted_wording(days, "day")
    + (if is_ongoing { " so far" } else { "" })
    + ", from "
    + label
    + ", when "
    + who_came_wording(backlog, arrived)
    + "."
}

pub fn crossed(crabs: Split, within: Count) -> Text {
  claim result == crossed_wording(crabs, within)

  // There's no percentage of no crabs.
  percent = crabs.on_time.mul_div(100, crabs.on_time + crabs.late, :floor)
  share = if percent is some(figure) { " ({figure}%)" } else { "" }
  on_time = crabs.on_time.with_commas()
  late = crabs.late.with_commas()
  "Within {counted(within, "day")}: {on_time} crossed on time{share} and {late} crossed late."
}

pub spec fn crossed_wording(crabs: Split, within: Int) -> [u8] {
  all = crabs.on_time + crabs.late
  "Within "
    + counted_wording(within, "day")
    + ": "
    + decimal_with_commas(crabs.on_time)
    + " crossed on time"
    + (if all == 0 { "" } else { " (" + decimal(100 * crabs.on_time / all) + "%)" })
    + " and "
    + decimal_with_commas(crabs.late)
    + " crossed late."
}

pub fn still_on_road(crabs: Split, left: Count, pace: Count) -> Text {
  claim result == still_on_road_wording(crabs, left, pace)

  if pace == 0 {
    return "Still on the road: {left.with_commas()} will never cross."
  }

  on_time = crabs.on_time.with_commas()
  late = crabs.late.with_commas()
  length = counted(promise.days_to_clear(left, pace), "day")
  "Still on the road: {on_time} will cross on time and {late} late, the last in {length}."
}

pub spec fn still_on_road_wording(crabs: Split, left: Int, pace: Count) -> [u8] {
  if pace == 0 {
    return "Still on the road: " + decimal_with_commas(left) + " will never cross."
  }

  "Still on the road: "
    + decimal_with_commas(crabs.on_time)
    + " will cross on time and "
    + decimal_with_commas(crabs.late)
    + " late, the last in "
    + counted_wording((left + pace - 1) / pace, "day")
    + "."
}

pub fn longest_wait(days: Count, label: Str) -> Text {
  claim result == longest_wait_wording(days, label)

  "Longest wait: {counted(days, "day")}, for crabs from {label}."
}

pub spec fn longest_wait_wording(days: Int, label: [u8]) -> [u8] {
  "Longest wait: " + counted_wording(days, "day") + ", for crabs from " + label + "."
}

pub fn pace_for_promise(pace: Count?) -> Text {
  claim result == pace_for_promise_wording(pace)

  figure = pace?.with_commas() else "none, since the backlog is already late."
  "Smallest daily pace with no crab late: {figure}"
}

pub spec fn pace_for_promise_wording(pace: Count?) -> [u8] {
  "Smallest daily pace with no crab late: "
    + if pace is some(figure) {
      decimal_with_commas(figure)
    } else {
      "none, since the backlog is already late."
    }
}

pub fn pace_for_sedan(pace: Count) -> Text {
  claim result == pace_for_sedan_wording(pace)

  "Smallest daily pace that would have kept him moving: {pace.with_commas()}"
}

pub spec fn pace_for_sedan_wording(pace: Int) -> [u8] {
  opaque

  claim result.last() is some(end) and not end.is_space()

  "Smallest daily pace that would have kept him moving: " + decimal_with_commas(pace)
}
