import ./fixtures { Backlog }

// These reach further than Few, so that one day's count or pace can match any backlog.
type UpToThirty = Int where 0 <= it <= 30

// Follows each crab by itself. The queue holds the day on which each one arrived.
fn crab_by_crab(arrivals: Arrivals, pace: Count, within: Count? = none) -> List<Day> {
  var queue = Deque<Int>(), days = List<Day>()
  for _ in 0..arrivals.backlog { queue.push_back(-1) }

  for today, arrived in arrivals.counts {
    for _ in 0..arrived { queue.push_back(today) }

    var crossed = 0
    while crossed < pace and not queue.is_empty() {
      queue.pop_front()
      crossed += 1
    }

    yellow = queue.count(since => since == today)
    red = queue.count(since => since < today)
    late = queue.count(since => within is some(allowed) and today - since >= allowed)
    days.push(Day { arrived, crossed, yellow, red, late })
  }

  days
}

test "one bad Monday ruins Thursday" {
  expect play(Arrivals([20, 4, 4, 4, 1]), 7) == [
    Day { arrived: 20, crossed: 7, yellow: 13, red: 0 },
    Day { arrived: 4, crossed: 7, yellow: 4, red: 6 },
    Day { arrived: 4, crossed: 7, yellow: 4, red: 3 },
    Day { arrived: 4, crossed: 7, yellow: 4, red: 0 },
    Day { arrived: 1, crossed: 5, yellow: 0, red: 0 },
  ]
}

test "a quiet day's pace isn't saved up" { expect play(Arrivals([0, 6]), 5)[1].waiting() == 1 }

test "a crab on the road is late from the dusk on which its days run out" {
  expect play(Arrivals([8, 2, 0, 0]), 3, within: 0).map(day => day.late) == [5, 4, 1, 0]
  expect play(Arrivals([8, 2, 0, 0]), 3, within: 1).map(day => day.late) == [0, 2, 1, 0]
  expect play(Arrivals([8, 2, 0, 0]), 0, within: Int.max_value()).all(day => day.late == 0)
}

test "a backlog is red from the first day, and crosses first" {
  expect play(Arrivals([3, 4], backlog: 8), 6) == [
    Day { arrived: 3, crossed: 6, yellow: 3, red: 2 },
    Day { arrived: 4, crossed: 6, yellow: 3, red: 0 },
  ]
}

test "a backlog has waited a day by the first dusk" {
  expect play(Arrivals([1, 0, 0], backlog: 5), 0, within: 0).map(day => day.late) == [6, 6, 6]
  expect play(Arrivals([1, 0, 0], backlog: 5), 0, within: 1).map(day => day.late) == [5, 6, 6]
  expect play(Arrivals([1, 0, 0], backlog: 5), 0, within: 2).map(day => day.late) == [0, 5, 6]
}

test "the days are those of a queue of single crabs" (
  counts: List<UpToThirty>,
  pace: UpToThirty,
  waiting: Backlog,
) {
  for backlog in [Count(0), Count(waiting)] {
    arrivals = Arrivals(counts.map(count => Count(count)), backlog)
    expect play(arrivals, pace) == crab_by_crab(arrivals, pace)
    for within in 0..=counts.size + 1 {
      expect play(arrivals, pace, within) == crab_by_crab(arrivals, pace, within)
    }
  }
}

test "the smallest pace is the first that works" (counts: List<UpToThirty>, waiting: Backlog) {
  for backlog in [Count(0), Count(waiting)] {
    arrivals = Arrivals(counts.map(count => Count(count)), backlog)
    var pace = 0
    while crab_by_crab(arrivals, pace).any(day => day.yellow + day.red > 0) { pace += 1 }

    expect smallest_pace(arrivals) == pace
  }
}
