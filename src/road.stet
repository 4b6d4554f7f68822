// Who crosses each day, and who is left on the road.
//
// The *queue* is the crabs on the road at any dusk. The *backlog* is only those that were there
// before the first day.

// A number of crabs or of days. The message is for an option that gives one.
pub type Count = Int where it >= 0, "can't be negative"

// All the crabs that come to the road: the backlog, which arrived the day before the first, and
// then each day's count.
pub type Arrivals {
  pub readonly backlog: Count,
  pub readonly counts: List<Count>,
  pub readonly total: Count,
}
  // The total fits in an Int, so any queue on the road does too.
  claim @total == @backlog + @counts.sum()

pub fn Arrivals.new(counts: [Count], backlog: Count = 0) -> Arrivals {
  require backlog + counts.sum() <= Int.max_value()

  Arrivals { backlog, counts, total: backlog + counts.sum() }
}

pub fn Arrivals.has_room_for(self, count: Count) -> Bool { count <= Int.max_value() - @total }

pub fn Arrivals.push(edit self, count: Count) {
  proved require @has_room_for(count)

  @counts.push(count)
  @total += count
}

// One day, as it stands at dusk.
pub data Day {
  arrived: Count,
  crossed: Count,
  yellow: Count,    // These are on the road, and arrived today.
  red: Count,       // These are on the road, and have waited overnight.
  late: Count = 0,  // These are the oldest of the yellow and red, and can no longer cross on time.
}

// How many are on the road. Claims use this and not `waiting`, so that one slip can't change both
// the code and what's claimed of it, and because their arithmetic can't overflow.
pub spec fn Day.queue(self) -> Int { @yellow + @red }

pub fn Day.waiting(self) -> Count {
  claim result == @queue()

  @yellow + @red
}

pub fn Day.late_red(self) -> Count { min(@late, @red) }

pub fn Day.late_yellow(self) -> Count { @late - @late_red() }

pub fn Day.is_clear(self) -> Bool { @yellow == 0 and @red == 0 }

// Whether `day` is what should happen when it begins with `overnight` crabs on the road.
spec fn is_fair(day: Day, overnight: Int, pace: Int) -> Bool {
  day.crossed == min(pace, overnight + day.arrived)
    and day.crossed + day.queue() == overnight + day.arrived
    // The whole pace goes to yesterday's crabs before any of it goes to today's.
    and day.red == max(overnight - pace, 0)
    and (day.red == 0 or day.yellow == day.arrived)
}

fn pass_day(overnight: Count, arrived: Count, pace: Count) -> Day {
  claim result.arrived == arrived and is_fair(result, overnight, pace)

  old_crossed = min(overnight, pace)
  new_crossed = min(arrived, pace - old_crossed)
  Day {
    arrived,
    crossed: old_crossed + new_crossed,
    yellow: arrived - new_crossed,
    red: overnight - old_crossed,
  }
}

// The queue at dusk on the last of `days`, or the backlog if there are none.
pub spec fn left_after(days: [Day], backlog: Count) -> Int {
  if days.last() is some(day) { day.queue() } else { backlog }
}

// How many crabs have arrived by the end of the first `days` days. None come after the last count.
pub spec fn arrived_by(arrivals: Arrivals, days: Int) -> Int {
  if days < 0 {
    0
  } else {
    arrivals.backlog + arrivals.counts[..min(days, arrivals.counts.size)].sum()
  }
}

// How many cross in the first `days` days, which may run past the last count. They cross in order
// of arrival, so these are the first to have arrived.
pub spec fn crossed_by(arrivals: Arrivals, pace: Count, days: Int) -> Int {
  claim 0 <= result <= arrived_by(arrivals, days)

  if days <= 0 { return 0 }
  min(crossed_by(arrivals, pace, days - 1) + pace, arrived_by(arrivals, days))
}

// Whether `days` have the arrivals, the queues and the total in the sea that they should.
pub spec fn is_played(arrivals: Arrivals, days: [Day], pace: Count) -> Bool {
  days.size == arrivals.counts.size
    and days.sum(day => day.crossed) == crossed_by(arrivals, pace, days.size)
    and every at in 0..days.size {
      days[at].arrived == arrivals.counts[at]
        and days[at].queue() == arrived_by(arrivals, at + 1) - crossed_by(arrivals, pace, at + 1)
    }
}

// Plays out the days. `within` is how many days a crab may wait, if that was promised.
pub fn play(arrivals: Arrivals, pace: Count, within: Count? = none) -> List<Day> {
  claim never panics
  claim is_played(arrivals, result, pace)
  claim every i in 0..result.size {
    is_fair(result[i], left_after(result[..i], arrivals.backlog), pace)
  }

  // At each dusk, every crab that was waiting or has arrived is either in the sea or on the road.
  // This overlaps is_played on purpose, to give SPEC.md's rule without relying on crossed_by.
  claim every n in 0..=result.size {
    arrivals.backlog + arrivals.counts[..n].sum()
      == result[..n].sum(day => day.crossed) + left_after(result[..n], arrivals.backlog)
  }

  // The late crabs are those that arrived `within` or more days ago, and haven't crossed.
  claim every i in 0..result.size {
    result[i].late
      == if within is some(allowed) {
        max(arrived_by(arrivals, i + 1 - allowed) - crossed_by(arrivals, pace, i + 1), 0)
      } else {
        0
      }
  }

  var days = List<Day>(), overnight = arrivals.backlog
  var not_due: Count = 0  // These were counted too lately to be late, wherever they are now.
  for at, arrived in arrivals.counts {
    invariant days.size == at and overnight == left_after(days, arrivals.backlog)
    invariant overnight == arrived_by(arrivals, at) - crossed_by(arrivals, pace, at)
    invariant if within is some(allowed) {
      not_due == arrived_by(arrivals, at) - arrived_by(arrivals, max(at - allowed, 0))
    }

    var day = pass_day(overnight, arrived, pace)
    overnight = day.waiting()
    if within is some(allowed) {
      not_due += arrived
      if at >= allowed { not_due -= arrivals.counts[at - allowed] }

      // No crab is late until the backlog, which is the oldest, has had its days.
      if at + 1 >= allowed { day.late = max(overnight - not_due, 0) }
    }

    days.push(day)
  }

  days
}

pub proof fn promise_changes_no_crossing(arrivals: Arrivals, pace: Count, within: Count) {
  claim every i in 0..arrivals.counts.size {
    Day { ..play(arrivals, pace, within)[i], late: 0 } == play(arrivals, pace)[i]
  }
}

// No crab that was counted jumps the queue: while any of the backlog is left, all of them are still
// on the road behind it, and only that day's are yellow.
pub proof fn backlog_crosses_first(arrivals: Arrivals, pace: Count) {
  claim every at, day in play(arrivals, pace) {
    left = arrivals.backlog - pace * (at + 1)
    if left >= 0 {
      day.crossed == pace
        and day.yellow == arrivals.counts[at]
        and day.red == left + arrivals.counts[..at].sum()
    }
  }
}

// The smallest pace that leaves the road empty at every dusk. An empty road carries nothing over,
// so each day only has to clear its own arrivals, and the first day the backlog too.
pub fn smallest_pace(arrivals: Arrivals) -> Count {
  first = arrivals.counts.first() else return 0
  max(arrivals.backlog + first, arrivals.counts.max() else 0)
}

pub proof fn smallest_pace_is_exact(arrivals: Arrivals, pace: Count) {
  claim play(arrivals, pace).all(day => day.is_clear()) == (pace >= smallest_pace(arrivals))
}
