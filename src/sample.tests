test "whatever the seed, one bad Monday ruins Thursday" (seed: Int) {
  crabs = generate(seed)
  days = road.play(crabs.arrivals, pace)
  expect crabs.labels[1] == "Mon 2" and crabs.labels[4] == "Thu 5"
  expect crabs.arrivals.counts.count(arrived => arrived > pace) == 1
  expect days[0].is_clear() and days[1..5].all(day => not day.is_clear())
}

test "the seed decides the days" (seed: Int) {
  expect generate(seed).arrivals == generate(seed).arrivals
  expect generate(1).arrivals != generate(2).arrivals
}
