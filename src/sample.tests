import ./road

test "whatever the seed, one bad Monday ruins Thursday" (seed: Int) {
  crabs = generate(seed)
  days = road.play(crabs.arrivals, pace)
  expect crabs.labels[2] == "Mon 3" and crabs.labels[5] == "Thu 6"
  expect crabs.arrivals.count(arrived => arrived > pace) == 1
  expect days[1].is_clear() and days[2..6].all(day => not day.is_clear())
}

test "the seed decides the days" (seed: Int) {
  expect generate(seed).arrivals == generate(seed).arrivals
  expect generate(1).arrivals != generate(2).arrivals
}
