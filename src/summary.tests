import ./fixtures { Few, parse }
import ./sentence { counted }

fn summary_of(counts: Str, pace: Count, backlog: Count = 0) -> List<Text> {
  crabs = parse(counts, backlog)
  days = road.play(crabs.arrivals, pace)
  lines(crabs.arrivals, crabs.labels, days, pace) + [last_line(crabs.arrivals)]
}

test "a jam is traced to the day that began it" {
  expect summary_of("8 0 20 4 4 4 1", 7) == [
    "41 crabs arrived: 41 in the sea, 0 on the road.",
    "At 7 a day, the sedan moved on 2 of 7 days.",
    "Longest jam: 4 days, from day 3, when 20 crabs arrived.",
    "Smallest daily pace that would have kept him moving: 20",
  ]
}

test "a jam may outlast the chart" {
  expect summary_of("1", 0) == [
    "1 crab arrived: 0 in the sea, 1 on the road.",
    "At 0 a day, the sedan moved on 0 of 1 day.",
    "Longest jam: 1 day so far, from day 1, when 1 crab arrived.",
    "Smallest daily pace that would have kept him moving: 1",
  ]
}

test "a road that's always empty has no jam" {
  expect summary_of("0 0", 1000) == [
    "0 crabs arrived: 0 in the sea, 0 on the road.",
    "At 1,000 a day, the sedan moved on 2 of 2 days.",
    "Smallest daily pace that would have kept him moving: 0",
  ]
}

test "the earlier of two equal jams is named" {
  expect longest_jam(road.play(Arrivals([0, 6, 0, 7, 0]), 5)) == Jam { first: 1, last: 1 }
}

test "the busiest day and the longest jam may come late" {
  expect summary_of("6 0 0 0 0 0 0 0 0 0 0 7 5 1500 0", 5) == [
    "1,518 crabs arrived: 26 in the sea, 1,492 on the road.",
    "At 5 a day, the sedan moved on 10 of 15 days.",
    "Longest jam: 4 days so far, from day 12, when 7 crabs arrived.",
    "Smallest daily pace that would have kept him moving: 1,500",
  ]
}

test "a jam on the first day is put down to the backlog too" {
  expect summary_of("1000 0 0", 1000, backlog: 1200) == [
    "1,200 crabs were waiting and 1,000 arrived: 2,200 in the sea, 0 on the road.",
    "At 1,000 a day, the sedan moved on 1 of 3 days.",
    "Longest jam: 2 days, from day 1, when 1,200 crabs were waiting and 1,000 arrived.",
    "Smallest daily pace that would have kept him moving: 2,200",
  ]
}

test "one crab was waiting" {
  expect summary_of("1", 1, backlog: 1)[2]
    == "Longest jam: 1 day so far, from day 1, when 1 crab was waiting and 1 arrived."
}

test "a later jam isn't put down to the backlog" {
  expect summary_of("0 0 11 0 0", 5, backlog: 6)[2]
    == "Longest jam: 2 days, from day 3, when 11 crabs arrived."
}

test "a backlog that's cleared on the first day is no jam" {
  expect summary_of("0", 5, backlog: 5) == [
    "5 crabs were waiting and 0 arrived: 5 in the sea, 0 on the road.",
    "At 5 a day, the sedan moved on 1 of 1 day.",
    "Smallest daily pace that would have kept him moving: 5",
  ]
}

// How many are on the road at each dusk.
fn queues(counts: [Few], pace: Int) -> List<Int> {
  var result = List<Int>()
  for count in counts { result.push(max((result.last() else 0) + count - pace, 0)) }
  result
}

test "the figures agree with a plain count" (counts: List<Few>, pace: Few) {
  left = queues(counts, pace)
  total = counts.sum()
  on_road = left.last() else 0
  in_sea = (total - on_road).with_commas()
  moves = left.count(crabs => crabs == 0)
  var expected: List<Text> = [
    "{counted(total, "crab")} arrived: {in_sea} in the sea, {on_road.with_commas()} on the road.",
    "At {pace} a day, the sedan moved on {moves} of {counted(counts.size, "day")}.",
  ]

  // How long he would wait from each day on.
  waits = List.filled_by(left.size, at => left[at..].find(0) else (left.size - at))
  if waits.max() is some(longest) and longest > 0 and waits.find(longest) is some(first) {
    length = "{counted(longest, "day")}{if first + longest == left.size { " so far" } else { "" }}"
    cause = counted(counts[first], "crab")
    expected.push("Longest jam: {length}, from day {first + 1}, when {cause} arrived.")
  }

  var smallest = 0
  while queues(counts, smallest).any(crabs => crabs > 0) { smallest += 1 }
  expected.push("Smallest daily pace that would have kept him moving: {smallest}")
  expect summary_of(counts.map(count => "{count}").join(" "), pace) == expected
}

fn promise_of(counts: Str, pace: Count, within: Count, backlog: Count = 0) -> List<Text> {
  crabs = parse(counts, backlog)
  days = road.play(crabs.arrivals, pace, within)
  promise_lines(crabs.arrivals, crabs.labels, days, pace, within)
}

test "a promise counts the crabs in the sea, and then those on the road" {
  expect promise_of("20 4 5 1 16", 6, 1)[..2] == [
    "Within 1 day: 13 crossed on time (43%) and 17 crossed late.",
    "Still on the road: 6 will cross on time and 10 late, the last in 3 days.",
  ]
}

test "the percentage is rounded down, so one late crab spoils it" {
  expect promise_of("1000001 0", 1_000_000, 0)[0]
    == "Within 0 days: 1,000,000 crossed on time (99%) and 1 crossed late."
  expect promise_of("9223372036854775807 0", Int.max_value() - 1, 0)[0]
    == "Within 0 days: 9,223,372,036,854,775,806 crossed on time (99%) and 1 crossed late."
}

test "in 1 day is the day after the chart's last" {
  expect promise_of("6", 5, 1)[1]
    == "Still on the road: 1 will cross on time and 0 late, the last in 1 day."
}

test "at a pace of 0 there's no percentage, and the crabs never cross" {
  expect promise_of("2000 0 3", 0, 1)[..2] == [
    "Within 1 day: 0 crossed on time and 0 crossed late.",
    "Still on the road: 2,003 will never cross.",
  ]
}

test "an empty road gets no line" {
  expect not promise_of("9 0", 5, 0).any(line => line.starts_with("Still"))
}

fn longest_wait_of(counts: Str, pace: Count) -> Text? {
  promise_of(counts, pace, 1).filter(line => line.starts_with("Longest wait")).first()
}

test longest_wait_of {
  "0 6 0 10 0", 5 => "Longest wait: 1 day, for crabs from day 2."
  "6 0 5000", 1   => "Longest wait: 5,003 days, for crabs from day 3."
  "5 0 4", 5      => none
  "5 0 4", 0      => none
}

test "a spike on the last day sets the pace, whatever pace was given" {
  expect promise_of("1 1 9001", each(0, 1, 10_000), 2).last()
    == "Smallest daily pace with no crab late: 3,001"
}

test "a promise is kept if no crabs come" {
  expect promise_of("0 0", each(0, 5), 3) == [
    "Within 3 days: 0 crossed on time and 0 crossed late.",
    "Smallest daily pace with no crab late: 0",
  ]
}

test "a backlog's wait is from before the first day, and wins a tie" {
  expect promise_of("5 0 0", 5, 1, backlog: 10)[1]
    == "Longest wait: 2 days, for crabs from before day 1."
  expect promise_of("6 0 0 0", 5, 1, backlog: 10)[1]
    == "Longest wait: 3 days, for crabs from day 1."
}

test "a backlog that crosses on the first day has waited one day" {
  expect promise_of("2", 5, 1, backlog: 3) == [
    "Within 1 day: 5 crossed on time (100%) and 0 crossed late.",
    "Longest wait: 1 day, for crabs from before day 1.",
    "Smallest daily pace with no crab late: 3",
  ]
}

test "no pace gets a backlog across on the day that it arrived" {
  expect promise_of("2", 5, 0, backlog: 3) == [
    "Within 0 days: 2 crossed on time (40%) and 3 crossed late.",
    "Longest wait: 1 day, for crabs from before day 1.",
    "Smallest daily pace with no crab late: none, since the backlog is already late.",
  ]
}

test "at a pace of 0, a backlog never crosses and has no wait to name" {
  expect promise_of("0", 0, 2, backlog: 3) == [
    "Within 2 days: 0 crossed on time and 0 crossed late.",
    "Still on the road: 3 will never cross.",
    "Smallest daily pace with no crab late: 2",
  ]
}
