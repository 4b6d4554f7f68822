import ./fixtures { Backlog, Fortnight }
import ./queue { Trip }

type SlowPace = Int where 1 <= it <= 8

fn split_of(trips: [Trip], within: Int) -> Split {
  Split {
    on_time: trips.count(trip => trip.wait() <= within),
    late: trips.count(trip => trip.wait() > within),
  }
}

test "the tally is that of a queue of single crabs" (
  counts: Fortnight,
  pace: SlowPace,
  waiting: Backlog,
) {
  backlog: Count = each(0, waiting)
  days = road.play(counts.map(count => Count(count)), pace, none, backlog)
  trips = queue.trips(counts.map(count => Int(count)), backlog, pace)
  for within in 0..=20 {
    expect tally(days, backlog, pace, within) == Tally {
      in_sea: split_of(trips.filter(trip => trip.crossed < days.size), within),
      on_road: split_of(trips.filter(trip => trip.crossed >= days.size), within),
    }
  }

  last_day = days.size - 1
  expect last_day + days_to_clear(days[last_day].waiting(), pace)
    == max(trips.last()?.crossed else 0, last_day)
}

test "a pace and a promise may multiply to more than any count" {
  most = Int.max_value()
  expect tally(road.play([most], 2), 0, 2, most) == Tally {
    in_sea: Split { on_time: 2, late: 0 },
    on_road: Split { on_time: most - 2, late: 0 },
  }

  expect tally(road.play([most], 2), 0, 2, most / 2 - 1).on_road
    == Split { on_time: most - 3, late: 1 }
}

test "the longest wait is that of a queue of single crabs" (
  counts: Fortnight,
  pace: SlowPace,
  waiting: Backlog,
) {
  backlog: Count = each(0, waiting)
  days = road.play(counts.map(count => Count(count)), pace, none, backlog)
  found = longest_wait(days, backlog, pace)
  trips = queue.trips(counts.map(count => Int(count)), backlog, pace)
  longest = trips.map(trip => trip.wait()).max() else 0
  if longest > 0 and trips.first_where(trip => trip.wait() == longest) is some(earliest) {
    expect found == Wait { days: longest, since: earliest.arrived }
  } else {
    expect found is none
  }
}

test "the smallest pace is the first at which every crab crosses on time" (
  counts: Fortnight,
  waiting: Backlog,
) {
  backlog: Count = each(0, waiting)
  arrivals = counts.map(count => Int(count))
  total = backlog + arrivals.sum()

  // The last of these paces clears the road every day, so a faster one would change nothing.
  trips_by_pace = List.filled_by(backlog + 13, pace => queue.trips(arrivals, backlog, pace))
  for within in 0..=20 {
    first = trips_by_pace.find_where(trips => split_of(trips, within).on_time == total)
    expect smallest_pace(counts.map(count => Count(count)), backlog, within) == first
  }
}

test "the smallest pace is exact for the largest counts and promises" {
  most = Int.max_value()
  expect smallest_pace([most], 0, 0) == most
  expect smallest_pace([most], 0, 1) == most / 2 + 1
  expect smallest_pace([most], 0, most - 2) == 2
  expect smallest_pace([most], 0, each(most - 1, most)) == 1
  expect smallest_pace([0, 1], 0, most) == 1
}

test "the largest backlog has one day less to cross than the first count would" {
  most = Int.max_value()
  expect smallest_pace([0], most, 0) is none
  expect smallest_pace([0], most, 1) == most
  expect smallest_pace([0], most, most - 1) == 2
  expect smallest_pace([0], most, most) == 1
  expect longest_wait(road.play([1], 1, none, most - 1), most - 1, 1)
    == Wait { days: most - 1, since: -1 }
}
