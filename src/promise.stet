// What becomes of a promise that each crab crosses within so many days.
//
// A crab that's on the road at dusk has only to wait its turn, since later arrivals queue behind it
// and the whole pace is spent each day until it crosses. So its wait follows from its place in the
// queue, and the days after the chart's last never have to be played out.
import ./road { Count, Day }

// How many of a group of crabs cross on time, and how many late.
pub data Split { on_time: Count, late: Count }

pub data Tally { in_sea: Split, on_road: Split }

// How many of a queue are still on the road `days` later.
fn still_waiting(queue: Count, pace: Count, days: Count) -> Count {
  cleared = pace.checked_mul(days) else return 0  // That's more than any queue.
  max(queue - cleared, 0)
}

// Sorts every crab by where it is at the end, and by whether it's late. Those on the road go on
// crossing at the same pace.
pub fn tally(days: [Day], pace: Count, within: Count) -> Tally {
  in_sea = days.sum(day => day.crossed)
  var arrived: Count = 0, late_in_sea: Count = 0, late_on_road: Count = 0
  for day in days {
    arrived += day.arrived

    // Both of these groups are the last of the day's arrivals, so one lies within the other.
    late = min(still_waiting(day.waiting(), pace, within), day.arrived)
    stranded = min(max(arrived - in_sea, 0), day.arrived)
    late_on_road += min(late, stranded)
    late_in_sea += late - min(late, stranded)
  }

  Tally {
    in_sea: Split { on_time: in_sea - late_in_sea, late: late_in_sea },
    on_road: Split { on_time: arrived - in_sea - late_on_road, late: late_on_road },
  }
}

// How many days after `day` the last of the crabs that it left on the road crosses.
pub fn days_to_clear(day: Day, pace: Count) -> Count {
  proved require pace > 0

  day.waiting().ceil_div(pace)
}

// How many days some crabs wait, and the position of the day on which they arrived.
pub data Wait { days: Count, since: Int }

// The earliest day wins a tie. It's none if no crab waits overnight.
pub fn longest_wait(days: [Day], pace: Count) -> Wait? {
  proved require pace > 0

  // A day that brings no crabs can't win, since the day before it left a longer queue.
  var longest: Wait? = none
  for at, day in days {
    wait = days_to_clear(day, pace)
    if wait > (longest?.days else 0) { longest = Wait { days: wait, since: at } }
  }

  longest
}

// Whether every crab crosses on time. The search below asks up to 63 times, so this keeps only the
// size of the queue, where road.play would keep each day.
fn is_fast_enough(arrivals: [Count], pace: Count, within: Count) -> Bool {
  var queue: Count = 0
  for arrived in arrivals {
    queue = max(queue + arrived - pace, 0)
    if still_waiting(queue, pace, within) > 0 { return false }
  }

  true
}

// The smallest pace at which no crab is late. One that keeps the road empty is fast enough, so the
// search starts from there.
pub fn smallest_pace(arrivals: [Count], within: Count) -> Count {
  var low: Count = 0, high = road.smallest_pace(arrivals)
  while low < high {
    middle = low + (high - low) / 2
    if is_fast_enough(arrivals, middle, within) { high = middle } else { low = middle + 1 }
  }

  high
}
