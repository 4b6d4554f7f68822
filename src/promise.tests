import ./fixtures { Backlog, Fortnight }
import ./queue { Trip }

type SlowPace = Int where 1 <= it <= 8

fn split_of(trips: [Trip], within: Int) -> Split {
  Split {
    on_time: trips.count(trip => trip.wait() <= within),
    late: trips.count(trip => trip.wait() > within),
  }
}

test "the tally is that of a queue of single crabs" (
  counts: Fortnight,
  pace: SlowPace,
  waiting: Backlog,
) {
  backlog: Count = each(0, waiting)
  arrivals = Arrivals(counts.map(count => Count(count)), backlog)
  days = road.play(arrivals, pace)
  trips = queue.trips(counts.map(count => Int(count)), backlog, pace)
  for within in 0..=20 {
    expect tally(arrivals, days, pace, within) == Tally {
      in_sea: split_of(trips.filter(trip => trip.crossed < days.size), within),
      on_road: split_of(trips.filter(trip => trip.crossed >= days.size), within),
    }
  }

  last_day = days.size - 1
  expect last_day + days_to_clear(days[last_day].waiting(), pace)
    == max(trips.last()?.crossed else 0, last_day)
}

test "a pace and a promise may multiply to more than any count" {
  most = Int.max_value()
  arrivals = Arrivals([most])
  days = road.play(arrivals, 2)
  expect tally(arrivals, days, 2, most) == Tally {
    in_sea: Split { on_time: 2, late: 0 },
    on_road: Split { on_time: most - 2, late: 0 },
  }

  expect tally(arrivals, days, 2, most / 2 - 1).on_road == Split { on_time: most - 3, late: 1 }
}

test "the longest wait is that of a queue of single crabs" (
  counts: Fortnight,
  pace: SlowPace,
  waiting: Backlog,
) {
  backlog: Count = each(0, waiting)
  arrivals = Arrivals(counts.map(count => Count(count)), backlog)
  days = road.play(arrivals, pace)
  found = longest_wait(arrivals, days, pace)
  trips = queue.trips(counts.map(count => Int(count)), backlog, pace)
  longest = trips.map(trip => trip.wait()).max() else 0
  if longest > 0 and trips.first_where(trip => trip.wait() == longest) is some(earliest) {
    since: Since = if earliest.arrived == -1 { :backlog } else { :day(earliest.arrived) }
    expect found == Wait { days: longest, since }
  } else {
    expect found is none
  }
}

test "the smallest pace is the first at which every crab crosses on time" (
  counts: Fortnight,
  waiting: Backlog,
) {
  backlog: Count = each(0, waiting)
  arrivals = Arrivals(counts.map(count => Count(count)), backlog)
  plain_counts = counts.map(count => Int(count))
  total = backlog + plain_counts.sum()

  // The last of these paces clears the road every day, so a faster one would change nothing.
  trips_by_pace = List.filled_by(backlog + 13, pace => queue.trips(plain_counts, backlog, pace))
  for within in 0..=20 {
    first = trips_by_pace.find_where(trips => split_of(trips, within).on_time == total)
    expect smallest_pace(arrivals, within) == first
  }
}

test "the smallest pace is exact for the largest counts and promises" {
  most = Int.max_value()
  expect smallest_pace(Arrivals([most]), 0) == most
  expect smallest_pace(Arrivals([most]), 1) == most / 2 + 1
  expect smallest_pace(Arrivals([most]), most - 2) == 2
  expect smallest_pace(Arrivals([most]), each(most - 1, most)) == 1
  expect smallest_pace(Arrivals([0, 1]), most) == 1
}

test "the largest backlog has one day less to cross than the first count would" {
  most = Int.max_value()
  expect smallest_pace(Arrivals([0], backlog: most), 0) is none
  expect smallest_pace(Arrivals([0], backlog: most), 1) == most
  expect smallest_pace(Arrivals([0], backlog: most), most - 1) == 2
  expect smallest_pace(Arrivals([0], backlog: most), most) == 1

  arrivals = Arrivals([1], backlog: most - 1)
  expect longest_wait(arrivals, road.play(arrivals, 1), 1)
    == Wait { days: most - 1, since: :backlog }
}
