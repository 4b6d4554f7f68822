// The backlog itself: who crosses each day, and who is left on the road.

pub type Count = Int where it >= 0

// One day, as it stands at dusk.
pub data Day {
  arrived: Count,
  crossed: Count,
  yellow: Count,    // These are on the road, and arrived today.
  red: Count,       // These are on the road, and have waited overnight.
  late: Count = 0,  // These are the oldest of the yellow and red, and can no longer cross on time.
}

pub fn Day.waiting(self) -> Count { @yellow + @red }

pub fn Day.late_red(self) -> Count { min(@late, @red) }

pub fn Day.late_yellow(self) -> Count { @late - @late_red() }

pub fn Day.is_clear(self) -> Bool { @yellow == 0 and @red == 0 }

// Whether `day` is what should happen when it begins with `overnight` crabs on the road.
spec fn is_fair(day: Day, overnight: Int, pace: Int) -> Bool {
  day.crossed == min(pace, overnight + day.arrived)
    and day.crossed + day.yellow + day.red == overnight + day.arrived
    // The whole pace goes to yesterday's crabs before any of it goes to today's.
    and day.red == max(overnight - pace, 0)
    and (day.red == 0 or day.yellow == day.arrived)
}

fn pass_day(overnight: Count, arrived: Count, pace: Count) -> Day {
  claim result.arrived == arrived and is_fair(result, overnight, pace)

  old_crossed = min(overnight, pace)
  new_crossed = min(arrived, pace - old_crossed)
  Day {
    arrived,
    crossed: old_crossed + new_crossed,
    yellow: arrived - new_crossed,
    red: overnight - old_crossed,
  }
}

pub spec fn left_after(days: [Day]) -> Int {
  if days.last() is some(day) { day.yellow + day.red } else { 0 }
}

// Plays out the days on a road that starts empty. `within` is how many days a crab may wait, if
// that was promised.
pub fn play(arrivals: [Count], pace: Count, within: Count? = none) -> List<Day> {
  proved require arrivals.sum() <= Int.max_value()
  claim never panics
  claim result.size == arrivals.size
  claim every i in 0..result.size {
    result[i].arrived == arrivals[i] and is_fair(result[i], left_after(result[..i]), pace)
  }

  // At each dusk, every crab that has arrived is either in the sea or on the road.
  claim every n in 0..=result.size {
    arrivals[..n].sum() == result[..n].sum(day => day.crossed) + left_after(result[..n])
  }

  var days = List<Day>(), overnight: Count = 0
  var not_due: Count = 0  // These arrived too lately to be late, wherever they are now.
  for at, arrived in arrivals {
    invariant days.size == at and overnight == left_after(days)

    var day = pass_day(overnight, arrived, pace)
    overnight = day.waiting()
    if within is some(allowed) {
      not_due += arrived
      if at >= allowed { not_due -= arrivals[at - allowed] }
      day.late = max(overnight - not_due, 0)
    }

    days.push(day)
  }

  days
}

// The smallest pace that leaves the road empty at every dusk. An empty road carries nothing over,
// so each day only has to clear its own arrivals.
pub fn smallest_pace(arrivals: [Count]) -> Count { arrivals.max() else 0 }

pub proof fn smallest_pace_is_exact(arrivals: [Count], pace: Count) {
  require arrivals.sum() <= Int.max_value()
  claim play(arrivals, pace).all(day => day.is_clear()) == (pace >= smallest_pace(arrivals))
}
