// How many crabs one drawn crab stands for. The whole chart has one scale, so days can be compared.
import ./road { Count, Day }

pub type Scale = Int where it >= 1

// How many drawn crabs each part of a day's strip can hold.
pub const forest_room = 15
pub const road_room = 21
pub const sea_room = 9

// This rounds up, so that a single crab is never hidden.
pub fn drawn(crabs: Count, scale: Scale) -> Count {
  claim (result == 0) == (crabs == 0)
  claim (result - 1) * scale < crabs <= result * scale

  crabs.ceil_div(scale)
}

pub spec fn fits(day: Day, scale: Scale) -> Bool {
  drawn(day.arrived, scale) <= forest_room
    and drawn(day.yellow, scale) + drawn(day.red, scale) <= road_room
    and drawn(day.crossed, scale) <= sea_room
}

// Whether some part of the strip would be too full, or the road would have no place spare.
spec fn is_crowded(day: Day, scale: Int) -> Bool {
  day.arrived > forest_room * scale
    or day.queue() > (road_room - 1) * scale
    or day.crossed > sea_room * scale
}

// The road keeps one place spare, since its yellow and red crabs are each rounded up.
fn needed_by(day: Day) -> Scale {
  claim every scale: Scale {
    if scale >= result { fits(day, scale) }
  }

  for_forest = day.arrived.ceil_div(forest_room)
  for_road = day.waiting().ceil_div(road_room - 1)
  for_sea = day.crossed.ceil_div(sea_room)
  max(max(for_forest, for_road), max(for_sea, 1))
}

pub fn choose(days: [Day]) -> Scale {
  claim every day in days { fits(day, result) }

  // A huge scale would fit too, but would draw every queue as one crab.
  claim result == 1 or any day in days { is_crowded(day, result - 1) }

  days.map(day => needed_by(day)).max() else 1
}

test "small counts are drawn one for one" {
  expect choose(road.play(road.Arrivals([15, 15, 15]), 9)) == 1
}

test "the fullest part of the worst day sets the scale" {
  expect choose(road.play(road.Arrivals([3, 31, 3]), 9)) == 3       // the forest
  expect choose(road.play(road.Arrivals([9, 9, 9, 9, 9]), 0)) == 3  // the road
  expect choose(road.play(road.Arrivals([10]), 10)) == 2            // the sea
}

test "a large queue still fills the road" {
  days = road.play(road.Arrivals([60_000, 60_000, 60_000]), 0)
  expect choose(days) == 9000 and drawn(days[2].red, 9000) + drawn(days[2].yellow, 9000) == 21
}
