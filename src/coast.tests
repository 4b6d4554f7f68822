import ./paint { Color }
import ./screen

fn strip(day: Day, per_crab: Scale) -> List<Text> {
  List.filled_by(rows_per_day, level => strip_row(day, 0, level, per_crab).text(in_color: false))
}

// Counts a face in the forest (0), on the road (1) or in the sea (2).
fn faces(rows: [Text], part: Int, face: Str) -> Int {
  rows.sum(row => (row.split('|').get(part) else panic("a strip has three parts")).count(face))
}

fn stands_for(shown: Int, crabs: Int, per_crab: Int) -> Bool {
  (shown - 1) * per_crab < crabs <= shown * per_crab
}

test "red crabs sit between the yellow ones and the sea" {
  expect strip(Day { arrived: 4, crossed: 2, yellow: 4, red: 4 }, 1) == [
    "       ^^>o<>o<|            >o<>#<>#<|>o< ~~ ~",
    " ^^^   ^   ^>o<|          : >o<>o<>#<|>o<~   ~~",
    " ^   ^      >o<|               >o<>#<|      ~",
  ]
}

test "each part of each strip shows its crabs, to scale" (counts: List<u32>, pace: u32) {
  days = road.play(road.Arrivals(counts.map(count => road.Count(count))), pace)
  per_crab = scale.choose(days)
  for day in days {
    rows = strip(day, per_crab)
    expect stands_for(faces(rows, 0, ">o<"), day.arrived, per_crab)
    expect stands_for(faces(rows, 1, ">o<"), day.yellow, per_crab)
    expect stands_for(faces(rows, 1, ">#<"), day.red, per_crab)
    expect stands_for(faces(rows, 2, ">o<"), day.crossed, per_crab)
  }
}

test "one crab shows on the road, however large the scale" {
  day = Day { arrived: 1_000_001, crossed: 1_000_000, yellow: 1, red: 0 }
  expect faces(strip(day, scale.choose([day])), 1, ">o<") == 1
}

test "late crabs are marked from the column nearest the sea, top first" {
  expect strip(Day { arrived: 4, crossed: 2, yellow: 4, red: 5, late: 4 }, 1) == [
    "       ^^>o<>o<|            >o<>!<>!<|>o< ~~ ~",
    " ^^^   ^   ^>o<|          : >o<>#<>!<|>o<~   ~~",
    " ^   ^      >o<|            >o<>o<>!<|      ~",
  ]
}

test "one late crab shows among many that aren't" {
  day = Day { arrived: 0, crossed: 0, yellow: 0, red: 1_000_000, late: 1 }
  expect faces(strip(day, scale.choose([day])), 1, ">!<") == 1
}

test "waiting crabs are yellow or red blocks on a white road, between green and blue" {
  row = strip_row(Day { arrived: 1, crossed: 1, yellow: 1, red: 3 }, 0, 0, 1).text(in_color: true)
  expect row.starts_with("\u{1b}[30;42m")
  expect row.contains("\u{1b}[30;43m>o<\u{1b}[0m\u{1b}[30;41m>#<\u{1b}[0m\u{1b}[30;47m|")
  expect row.contains("\u{1b}[36;44m")
}

// A letter for the color behind each character, with k for black.
fn grounds(row: Row) -> Text {
  screen.cells(row.text(in_color: true)).map(cell => initial(cell.style.ground)).join("")
}

fn initial(color: Color?) -> Text {
  name = color?.name else return "."
  if name == "black" { "k" } else { name[..1] }
}

test "only waiting crabs change the ground's color" {
  day = Day { arrived: 7, crossed: 4, yellow: 7, red: 4 }
  expect List.filled_by(rows_per_day, level => grounds(strip_row(day, 0, level, 1))) == [
    "gggggggggggggggwwwwwwwwwwyyyyyyrrrrrrwbbbbbbbbb",
    "gggggggggggggggwwwwwwwwwwyyyyyyyyyrrrwbbbbbbbbb",
    "gggggggggggggggwwwwwwwwwwwwwyyyyyyrrrwbbbbbbbbb",
  ]
  expect grounds(heading()) == "gggggggggggggggwwwwwwwwwwwwwwwwwwwwwwwbbbbbbbbb"
}

test "no crab or scenery is drawn in the color of its ground" {
  row = strip_row(Day { arrived: 4, crossed: 4, yellow: 4, red: 4 }, each(0..7), each(0..3), 1)
  for cell in screen.cells(row.text(in_color: true)) {
    expect cell.style.ink is not none and cell.style.ink != cell.style.ground
  }
}
