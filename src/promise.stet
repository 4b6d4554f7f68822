// What becomes of a promise that each crab crosses within so many days.
//
// A crab that's on the road at dusk has only to wait its turn, since later arrivals queue behind it
// and the whole pace is spent each day until it crosses. So its wait follows from its place in the
// queue, and the days after the chart's last never have to be played out.
//
// The backlog is the queue at the dusk before the first day. In the claims here, that day's
// position is -1.
import ./road { Arrivals, Count, Day, arrived_by, crossed_by, left_after }

// How many of a group of crabs cross on time, and how many late.
pub data Split { on_time: Count, late: Count }

pub data Tally { in_sea: Split, on_road: Split }

// Whether the crabs of the day at position `at`, and all before them, cross within `wait` days of
// it.
spec fn is_across(arrivals: Arrivals, pace: Count, at: Int, wait: Int) -> Bool {
  crossed_by(arrivals, pace, at + 1 + wait) >= arrived_by(arrivals, at + 1)
}

// Whether every crab crosses, and none waits for more than `within` days.
spec fn is_kept(arrivals: Arrivals, pace: Count, within: Int) -> Bool {
  every at in -1..arrivals.counts.size { is_across(arrivals, pace, at, within) }
}

// How many of the crabs of the day at position `at` cross in the first `days` days.
spec fn crossed_of(arrivals: Arrivals, pace: Count, at: Int, days: Int) -> Int {
  max(
    min(crossed_by(arrivals, pace, days), arrived_by(arrivals, at + 1)) - arrived_by(arrivals, at),
    0,
  )
}

// How many of the backlog and of the crabs of the first `days` days cross late, and do so after the
// last count if `is_on_road`, or else by then.
spec fn late_of(
  arrivals: Arrivals,
  pace: Count,
  within: Count,
  days: Int,
  is_on_road: Bool,
) -> Int {
  if days < 0 { return 0 }
  at = days - 1
  on_time = crossed_of(arrivals, pace, at, at + 1 + within)
  in_sea = crossed_of(arrivals, pace, at, arrivals.counts.size)
  all = arrived_by(arrivals, at + 1) - arrived_by(arrivals, at)
  late = if is_on_road { all - max(on_time, in_sea) } else { max(in_sea - on_time, 0) }
  late_of(arrivals, pace, within, at, is_on_road) + late
}

// Of the crabs that have arrived by some dusk, the whole pace crosses each day until none is left.
proof fn queue_drains(arrivals: Arrivals, pace: Count, days: Int, more: Int) {
  require days >= 0 and more >= 0
  claim min(crossed_by(arrivals, pace, days + more), arrived_by(arrivals, days))
    == min(crossed_by(arrivals, pace, days) + pace * more, arrived_by(arrivals, days))

  if more > 0 { queue_drains(arrivals, pace, days, more - 1) }
}

// How many of a queue are still on the road `days` later.
fn still_waiting(queue: Count, pace: Count, days: Count) -> Count {
  claim result == max(queue - pace * days, 0)

  cleared = pace.checked_mul(days) else return 0  // That's more than any queue.
  max(queue - cleared, 0)
}

// Sorts every crab by where it is at the end, and by whether it's late. Those on the road go on
// crossing at the same pace.
pub fn tally(arrivals: Arrivals, days: [Day], pace: Count, within: Count) -> Tally {
  proved require road.is_played(arrivals, days, pace)
  claim never panics

  // Every crab is counted once.
  claim result.in_sea.on_time + result.in_sea.late == crossed_by(arrivals, pace, days.size)
  claim result.on_road.on_time + result.on_road.late
    == arrivals.total - crossed_by(arrivals, pace, days.size)

  claim result.in_sea.late == late_of(arrivals, pace, within, days.size, is_on_road: false)
  claim result.on_road.late == late_of(arrivals, pace, within, days.size, is_on_road: true)

  in_sea = days.sum(day => day.crossed)
  proof queue_drains(arrivals, pace, 0, within)
  late_backlog = still_waiting(arrivals.backlog, pace, within)
  var arrived = arrivals.backlog
  var late_on_road: Count = min(late_backlog, max(arrivals.backlog - in_sea, 0))
  var late_in_sea: Count = late_backlog - late_on_road
  for at, day in days {
    invariant arrived == arrived_by(arrivals, at)
    invariant late_in_sea == late_of(arrivals, pace, within, at, is_on_road: false)
    invariant late_on_road == late_of(arrivals, pace, within, at, is_on_road: true)
    invariant late_in_sea <= min(arrived, in_sea) and late_on_road <= max(arrived - in_sea, 0)

    proof queue_drains(arrivals, pace, at + 1, within)
    arrived += day.arrived

    // Both of these groups are the last of the day's arrivals, so one lies within the other.
    late = min(still_waiting(day.waiting(), pace, within), day.arrived)
    stranded = min(max(arrived - in_sea, 0), day.arrived)
    late_on_road += min(late, stranded)
    late_in_sea += late - min(late, stranded)
  }

  Tally {
    in_sea: Split { on_time: in_sea - late_in_sea, late: late_in_sea },
    on_road: Split { on_time: arrived - in_sea - late_on_road, late: late_on_road },
  }
}

// How many days after some dusk the last of the crabs that were then on the road crosses.
pub fn days_to_clear(queue: Count, pace: Count) -> Count {
  proved require pace > 0
  claim pace * (result - 1) < queue <= pace * result

  queue.ceil_div(pace)
}

// When some crabs arrived: before the first day, or on the day at a position.
pub type Since = backlog | day(at: Count)

spec fn Since.position(self) -> Int {
  match self {
    :backlog => -1
    :day(at) => at
  }
}

// How many days some crabs wait.
pub data Wait { days: Count, since: Since }

// The earliest day wins a tie, so the backlog does. It's none if no crab waits overnight.
pub fn longest_wait(arrivals: Arrivals, days: [Day], pace: Count) -> Wait? {
  proved require pace > 0 and road.is_played(arrivals, days, pace)
  claim never panics
  claim (result is none) == is_kept(arrivals, pace, 0)

  // No crab waits longer, some crab of that day waits that long, and none of an earlier day does.
  claim if result is some(wait) {
    since = wait.since.position()
    is_kept(arrivals, pace, wait.days)
      and since < days.size
      and (if wait.since is :day(at) { arrivals.counts[at] } else { arrivals.backlog }) > 0
      and not is_across(arrivals, pace, since, wait.days - 1)
      and every earlier in -1..since { is_across(arrivals, pace, earlier, wait.days - 1) }
  }

  var longest: Wait? = none
  if arrivals.backlog > 0 {
    longest = Wait { days: days_to_clear(arrivals.backlog, pace), since: :backlog }
  }

  // A day that brings no crabs can't win, since the day before it left a longer queue.
  for at, day in days {
    invariant every earlier in -1..at {
      left_after(days[..earlier + 1], arrivals.backlog) <= pace * (longest?.days else 0)
    }

    invariant if longest is some(best) {
      since = best.since.position()
      since < at
        and best.days > 0
        and left_after(days[..since + 1], arrivals.backlog) > pace * (best.days - 1)
        and every earlier in -1..since {
          left_after(days[..earlier + 1], arrivals.backlog) <= pace * (best.days - 1)
        }
    }

    wait = days_to_clear(day.waiting(), pace)
    if wait > (longest?.days else 0) { longest = Wait { days: wait, since: :day(at) } }
  }

  spec most = longest?.days else 0
  proof waits_follow_queues(arrivals, days, pace, most)
  proof waits_follow_queues(arrivals, days, pace, max(most - 1, 0))
  longest
}

proof fn waits_follow_queues(arrivals: Arrivals, days: [Day], pace: Count, wait: Int) {
  require wait >= 0 and road.is_played(arrivals, days, pace)
  claim every at in -1..days.size {
    is_across(arrivals, pace, at, wait)
      == (left_after(days[..at + 1], arrivals.backlog) <= pace * wait)
  } by {
    queue_drains(arrivals, pace, at + 1, wait)
  }
}

// Whether every crab crosses on time. The search below asks up to 63 times, so this keeps only the
// size of the queue, where road.play would keep each day.
fn is_fast_enough(arrivals: Arrivals, pace: Count, within: Count) -> Bool {
  claim never panics
  claim result == is_kept(arrivals, pace, within)

  proof queue_drains(arrivals, pace, 0, within)
  if still_waiting(arrivals.backlog, pace, within) > 0 { return false }

  var queue = arrivals.backlog
  for at, arrived in arrivals.counts {
    invariant queue == arrived_by(arrivals, at) - crossed_by(arrivals, pace, at)

    proof queue_drains(arrivals, pace, at + 1, within)
    queue = max(queue + arrived - pace, 0)
    if still_waiting(queue, pace, within) > 0 { return false }
  }

  true
}

// The smallest pace at which no crab is late. It's none if the backlog is late already, which it is
// if no crab may wait overnight.
pub fn smallest_pace(arrivals: Arrivals, within: Count) -> Count? {
  claim never panics
  claim every pace: Count {
    is_kept(arrivals, pace, within) == (result is some(least) and pace >= least)
  }

  claim (result == 0) == (arrivals.total == 0)
  claim (result is none) == (arrivals.backlog > 0 and within == 0)

  if arrivals.backlog > 0 and within == 0 { return none }

  // The search starts from a pace at which the queue never grows, and takes at most a day to cross.
  var low: Count = 0, high: Count = max(arrivals.backlog, arrivals.counts.max() else 0)
  proof busiest_day_is_enough(arrivals, high, within)
  while low < high {
    // The answer lies from low to high.
    invariant low <= high and is_kept(arrivals, high, within)

    // Every pace below low is too slow.
    invariant low == 0 or not is_kept(arrivals, low - 1, within)

    middle = low + (high - low) / 2
    if is_fast_enough(arrivals, middle, within) { high = middle } else { low = middle + 1 }
  }

  prove every pace: Count { is_kept(arrivals, pace, within) == (pace >= high) } by {
    if pace >= high { faster_keeps_it(arrivals, high, pace, within) }
  }

  proof standing_still(arrivals, within)
  high
}

proof fn standing_still(arrivals: Arrivals, within: Count) {
  claim if is_kept(arrivals, 0, within) { arrivals.total == 0 }
}

proof fn faster_keeps_it(arrivals: Arrivals, slow: Count, fast: Count, within: Count) {
  require slow <= fast
  claim if is_kept(arrivals, slow, within) { is_kept(arrivals, fast, within) }
}

proof fn busiest_day_is_enough(arrivals: Arrivals, pace: Count, within: Count) {
  require arrivals.backlog <= pace and every count in arrivals.counts { count <= pace }
  require arrivals.backlog == 0 or within > 0
  claim is_kept(arrivals, pace, within)
}
