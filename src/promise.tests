import ./queue { Trip }

type Few = Int where 0 <= it <= 12
type Fortnight = List<Few> where 1 <= it.size <= 14
type SlowPace = Int where 1 <= it <= 8

fn split_of(trips: [Trip], within: Int) -> Split {
  Split {
    on_time: trips.count(trip => trip.wait() <= within),
    late: trips.count(trip => trip.wait() > within),
  }
}

test "the tally is that of a queue of single crabs" (counts: Fortnight, pace: SlowPace) {
  days = road.play(counts.map(count => Count(count)), pace)
  trips = queue.trips(counts.map(count => Int(count)), pace)
  for within in 0..=20 {
    expect tally(days, pace, within) == Tally {
      in_sea: split_of(trips.filter(trip => trip.crossed < days.size), within),
      on_road: split_of(trips.filter(trip => trip.crossed >= days.size), within),
    }
  }

  last_day = days.size - 1
  expect last_day + days_to_clear(days[last_day], pace)
    == max(trips.last()?.crossed else 0, last_day)
}

test "a pace and a promise may multiply to more than any count" {
  most = Int.max_value()
  expect tally(road.play([most], 2), 2, most) == Tally {
    in_sea: Split { on_time: 2, late: 0 },
    on_road: Split { on_time: most - 2, late: 0 },
  }

  expect tally(road.play([most], 2), 2, most / 2 - 1).on_road
    == Split { on_time: most - 3, late: 1 }
}

test "the longest wait is that of a queue of single crabs" (counts: Fortnight, pace: SlowPace) {
  found = longest_wait(road.play(counts.map(count => Count(count)), pace), pace)
  trips = queue.trips(counts.map(count => Int(count)), pace)
  longest = trips.map(trip => trip.wait()).max() else 0
  if longest > 0 and trips.first_where(trip => trip.wait() == longest) is some(earliest) {
    expect found == Wait { days: longest, since: earliest.arrived }
  } else {
    expect found is none
  }
}

test "the smallest pace is the first at which every crab crosses on time" (counts: Fortnight) {
  arrivals = counts.map(count => Int(count))
  trips_by_pace = List.filled_by(13, pace => queue.trips(arrivals, pace))
  for within in 0..=20 {
    first = trips_by_pace.find_where(trips => split_of(trips, within).on_time == arrivals.sum())
    expect smallest_pace(counts.map(count => Count(count)), within) == first
  }
}

test "the smallest pace is exact for the largest counts and promises" {
  most = Int.max_value()
  expect smallest_pace([most], 0) == most
  expect smallest_pace([most], 1) == most / 2 + 1
  expect smallest_pace([most], most - 2) == 2
  expect smallest_pace([most], each(most - 1, most)) == 1
  expect smallest_pace([0, 1], most) == 1
}
