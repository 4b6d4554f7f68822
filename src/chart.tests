import ./fixtures { Few, parse }

fn chart_of(input: Str, pace: Count, within: Count? = none, backlog: Count = 0) -> List<Text> {
  var rows = List<Text>()
  draw(parse(input, backlog), pace, within, row => rows.push(row.text(in_color: false)))
  rows
}

test "the key gives the scale" {
  expect chart_of("3", 5)[1].ends_with("Each is 1 crab.")
  expect chart_of("45", 5)[1].ends_with("Each is up to 3 crabs.")
}

test "a day's exact numbers are beside its strip" {
  rows = chart_of("Mon 45\nTue 0", 40)
  expect rows[4..10].map(row => copy row[..8].trim())
    == ["Mon", "+45 -40", "5 left", "Tue", "+0 -5", "clear"]
}

test "a day with late crabs says how many, and the left column widens to fit" {
  rows = chart_of("Mon 300\nTue 50", 40, within: 1)
  expect rows[6].starts_with("260 left     ") and rows[9].starts_with("220/270 late ")
  expect rows[3..10].all(row => row.find('|') == 28)
}

test "the road runs straight past wide labels and large numbers" {
  rows = chart_of("月曜日 5\nmiércoles 4000000000000\n{"long".repeat(30)} 1", 7)
  expect rows[3..13].all(row => unicode.display_width(row.cut('|').0) == max_label_width + 16)
}

test "a label is cut to 20 columns, beside its strip and in the summary" {
  whole = chart_of("{"x".repeat(20)} 9", 1)
  expect whole[4].starts_with("{"x".repeat(20)} ")

  cut = chart_of("{"x".repeat(21)} 9", 1)
  expect cut[4].starts_with("{"x".repeat(19)}… ")
  expect cut[10] == "Longest jam: 1 day so far, from {"x".repeat(19)}…, when 9 crabs arrived."
  expect chart_of("{"x".repeat(21)} 9", 1, within: 1)[13]
    == "Longest wait: 8 days, for crabs from {"x".repeat(19)}…."
}

test "the label that a backlog came before is cut too" {
  expect chart_of("{"x".repeat(21)} 0", 1, within: 1, backlog: 9)[13]
    == "Longest wait: 9 days, for crabs from before {"x".repeat(19)}…."
}

test "a label can't send an escape to the terminal" {
  within: Count? = if each(false, true) { 1 } else { none }
  expect chart_of("\u{1b}[2J\tMon 9", 1, within).all(row => not row.has(0x1b) and not row.has('\t'))
}

// This is measured from the roadside, since the gutter's width differs from chart to chart.
fn wheel_position(row: Str) -> Int {
  row.cut_last('|').1?.find_bytes("(O)") else panic("the row has a road and a car")
}

test "a wider gutter doesn't move the car" {
  expect wheel_position(chart_of("1000", 0)[5]) == wheel_position(chart_of("1", 0)[5])
}

test "on the page, the car moves exactly when the road is empty" (counts: List<Few>, pace: Few) {
  rows = chart_of(counts.map(count => "{count}").join(" "), pace)
  var parked_at = wheel_position(chart_of("1", 0)[5]), queue = 0
  for at, count in counts {
    queue = max(queue + count - pace, 0)
    strip = rows[4 + at * 3..7 + at * 3]
    has_crabs = strip.any(row => row.split('|').get(1)?.has('>') == true)
    expect has_crabs == (queue > 0)

    wheel = wheel_position(strip[1])
    expect (wheel == parked_at) == has_crabs
    parked_at = wheel
  }
}

// A line for each count, from 2027-01-01 on. A date needn't be in the calendar.
fn dated(counts: [Int]) -> Text {
  List.filled_by(counts.size, at => "2027-01-{(at + 1).zero_pad(2)} {counts[at]}\n").join("")
}

test "a chart that's labeled by date fits in 80 columns" {
  rows = chart_of(dated(List.filled(8, 9) + List.filled(30, 250)), 10)
  expect rows.all(row => unicode.display_width(row) <= 80)
}

test "it fits at each of the car's stops" {
  input = dated(List.filled(each(6, 7, 8), 9) + List.filled(40, 30))
  expect chart_of(input, 10).all(row => unicode.display_width(row) <= 80)
}

test "it fits with the longer key of a promise" {
  rows = chart_of("99999 0", 99, within: 5)
  expect rows[1].ends_with(">!< late   Each is up to 6,667 crabs.")
  expect rows[..10].all(row => unicode.display_width(row) <= 80)  // The summary may be wider.
}
