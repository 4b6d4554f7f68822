import ./migration { Migration }

fn summary_of(counts: Str, pace: Count) -> List<Text> {
  var migration = Migration()
  migration.add_line(counts)
  lines(migration.arrivals, migration.labels, road.play(migration.arrivals, pace), pace)
}

test "a jam is traced to the day that began it" {
  expect summary_of("8 0 20 4 4 4 1", 7) == [
    "41 crabs arrived: 41 in the sea, 0 on the road.",
    "At 7 a day, the sedan moved on 2 of 7 days.",
    "Longest jam: 4 days, from day 3, when 20 crabs arrived.",
    "Smallest daily pace that would have kept him moving: 20",
  ]
}

test "a jam may outlast the chart" {
  expect summary_of("1", 0) == [
    "1 crab arrived: 0 in the sea, 1 on the road.",
    "At 0 a day, the sedan moved on 0 of 1 day.",
    "Longest jam: 1 day so far, from day 1, when 1 crab arrived.",
    "Smallest daily pace that would have kept him moving: 1",
  ]
}

test "a road that's always empty has no jam" {
  expect summary_of("0 0", 1000) == [
    "0 crabs arrived: 0 in the sea, 0 on the road.",
    "At 1,000 a day, the sedan moved on 2 of 2 days.",
    "Smallest daily pace that would have kept him moving: 0",
  ]
}

test "the earlier of two equal jams is named" {
  expect longest_jam(road.play([0, 6, 0, 7, 0], 5)) == Jam { first: 1, last: 1 }
}
