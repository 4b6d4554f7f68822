// Reads a whole printed chart as a person would, and checks it against a count of its own. It uses
// none of the program's functions, so that a slip there can't hide here.
import ./paint { Color }
import ./screen { Cell }

const first_strip = 4

// What a day should look like at dusk.
data Dusk {
  arrived: Int,
  crossed: Int,
  red: Int,
  yellow: Int,
  late_red: Int,
  late_yellow: Int,
  moves: Int,
  stuck: Int,
}

fn Dusk.waiting(self) -> Int { @red + @yellow }

// Keeps what's left of each day's arrivals, and spends the pace on the earliest first. The
// backlog has a day of its own, before the first.
fn dusks(counts: [Int], backlog: Int, pace: Int, within: Int? = none) -> List<Dusk> {
  var left: List<Int> = [backlog], result = List<Dusk>(), moves = 0, stuck = 0
  for arrived in counts {
    today = left.size
    left.push(arrived)
    var crossed = 0
    for edit crabs in left {
      leaving = min(crabs, pace - crossed)
      crabs -= leaving
      crossed += leaving
    }

    if left.sum() == 0 { moves += 1 }
    stuck = if left.sum() == 0 { 0 } else { stuck + 1 }
    red = left[..today].sum()
    yellow = left[today]
    late = List.filled_by(left.size, since => {
      if within is some(allowed) and today - since >= allowed { left[since] } else { 0 }
    })

    late_red = late[..today].sum()
    late_yellow = late[today]
    result.push(Dusk { arrived, crossed, red, yellow, late_red, late_yellow, moves, stuck })
  }

  result
}

// One printed row of a day. The columns are counted from where the forest's green begins.
data Parts { note: Text, forest: List<Cell>, road: List<Cell>, sea: List<Cell>, margin: List<Cell> }

fn parts_of(line: Str) -> Parts {
  cells = screen.cells(line)
  start = cells.find_where(cell => cell.style.ground == :green) else panic("a strip has a forest")
  coast = cells[start..]
  Parts {
    note: screen.letters(cells[..start]).trim(),
    forest: coast[..15],
    road: coast[15..38],
    sea: coast[38..47],
    margin: coast[48..],
  }
}

fn faces_in(cells: [Cell], face: Str) -> Int { screen.letters(cells).count(face) }

fn on_ground(cells: [Cell], color: Color) -> List<Cell> {
  cells.filter(cell => cell.style.ground == color)
}

fn in_ink(cells: [Cell], color: Color) -> List<Cell> {
  cells.filter(cell => cell.style.ink == color)
}

// The road's blocks of one color, from the column nearest the sea, top first.
fn queue_on(rows: [Parts], color: Color) -> Text {
  var result = ""
  for column in reverse 0..7 {
    for row in rows {
      result.add(screen.letters(on_ground(row.road[1 + 3 * column..][..3], color)))
    }
  }

  result
}

fn queue_of(face: Str, crabs: Int, late: Int, per_crab: Int) -> Text {
  marked = late.ceil_div(per_crab)
  ">!<".repeat(marked) + face.repeat(crabs.ceil_div(per_crab) - marked)
}

fn check_coast(rows: [Parts], dusk: Dusk, per_crab: Int) {
  forest = rows.flat_map(row => row.forest)
  expect on_ground(forest, :green) == forest
  expect faces_in(forest, ">o<") == dusk.arrived.ceil_div(per_crab)

  road = rows.flat_map(row => row.road)
  expect queue_on(rows, :red) == queue_of(">#<", dusk.red, dusk.late_red, per_crab)
  expect queue_on(rows, :yellow) == queue_of(">o<", dusk.yellow, dusk.late_yellow, per_crab)
  expect rows.all(row => [row.road[0], row.road[22]].all(edge => edge.style.ground == :white))
  expect road.all(cell => cell.style.ground is some(:white | :red | :yellow))
  expect faces_in(on_ground(road, :white), ">") == 0

  sea = rows.flat_map(row => row.sea)
  expect on_ground(sea, :blue) == sea
  expect faces_in(sea, ">o<") == dusk.crossed.ceil_div(per_crab)
}

fn check_car(roof: [Cell], wheels: [Cell], dusk: Dusk) {
  indent = "  ".repeat(dusk.moves % 3)
  is_moving = dusk.waiting() == 0
  expect screen.letters(wheels) == "{indent}{if is_moving { "=" } else { " " }} [=(O)=====(O)=>"
  expect screen.letters(roof).starts_with("{indent}{if is_moving { "-" } else { " " }} ")
  expect screen.letters(roof).find_bytes("/[][]") == indent.size + 5

  riders = min(min(dusk.stuck, 3), dusk.waiting())
  red = min(riders, dusk.red)
  expect screen.letters(in_ink(roof, :red)) == ">#<".repeat(red)
  expect screen.letters(in_ink(roof, :yellow)) == ">o<".repeat(riders - red)
}

fn scale_in_key(line: Str, has_promise: Bool) -> Int {
  key = screen.cells(line)
  late = if has_promise { ">!< late   " } else { "" }
  expect screen.letters(key).starts_with(">o< came today   >#< waited overnight   {late}Each is ")
  expect screen.letters(on_ground(key, :yellow)) == ">o<"
  expect screen.letters(on_ground(key, :red)) == if has_promise { ">#<>!<" } else { ">#<" }
  screen.letters(key).replace(",", "").words().filter_map(word => word.to_int()).first()
    else panic("the key has a number")
}

fn check_summary(lines: [Str], days: [Dusk], labels: [Text], backlog: Int, pace: Int) {
  last = days.last() else panic("a chart has a day")
  in_sea = days.sum(day => day.crossed).with_commas()
  arrived = days.sum(day => day.arrived).with_commas()
  if backlog > 0 {
    expect lines[0].starts_with("{backlog.with_commas()} crab")
    expect lines[0].contains(" waiting and {arrived} arrived: ")
  } else {
    expect lines[0].starts_with("{arrived} crab") and not lines[0].contains("waiting")
  }

  expect lines[0].ends_with(": {in_sea} in the sea, {last.waiting().with_commas()} on the road.")
  expect lines[1].starts_with(
    "At {pace.with_commas()} a day, the sedan moved on {last.moves} of {days.size} day"
  )

  longest = days.map(day => day.stuck).max() else 0
  expect lines.size == if longest > 0 { 4 } else { 3 }
  if longest > 0 and days.find_where(day => day.stuck == longest) is some(end) {
    expect lines[2].starts_with("Longest jam: {longest} day")
    expect lines[2].contains(", from {labels[end + 1 - longest]}, ")
    expect lines[2].contains(" waiting and ") == (backlog > 0 and end + 1 == longest)
  }

  // The pace at the bottom works, and one less doesn't.
  figure = lines.last()?.strip_prefix("Smallest daily pace that would have kept him moving: ")
  smallest = figure?.replace(",", "").to_int() else panic("the last line gives a pace")
  counts = days.map(day => day.arrived)
  expect dusks(counts, backlog, smallest).all(day => day.waiting() == 0)
  expect smallest == 0 or dusks(counts, backlog, smallest - 1).any(day => day.waiting() > 0)
}

// The numbers in a line of the summary.
fn figures(line: Str) -> List<Int> {
  line.replace(",", "").words().filter_map(word => word.to_int())
}

// The crabs of any run of days have those days to cross, and `within` more. A run from the
// first day has the backlog ahead of it, which by itself has only `within` days.
fn needed_pace(days: [Dusk], backlog: Int, within: Int) -> i128 {
  var result: i128 = if backlog > 0 { backlog.ceil_div(within) } else { 0 }
  for first in 0..days.size {
    var crabs: i128 = if first == 0 { backlog } else { 0 }
    for last in first..days.size {
      crabs += days[last].arrived
      time = i128(within) + (last - first + 1)
      result = max(result, (crabs + time - 1) / time)
    }
  }

  result
}

fn check_promise(lines: [Str], days: [Dusk], backlog: Int, pace: Int, within: Int) {
  last = days.last() else panic("a chart has a day")
  has_wait = pace > 0 and (backlog > 0 or days.any(day => day.waiting() > 0))
  expect lines.size == 2 + [last.waiting() > 0, has_wait].count(is_shown => is_shown)
  expect lines[lines.size - 2].starts_with("Longest wait: ") == has_wait

  // The crabs that are late at one dusk are the first to cross after it.
  var late: Int = if within == 0 { min(backlog, days[0].crossed) } else { 0 }
  for at in 1..days.size {
    late += min(days[at - 1].late_red + days[at - 1].late_yellow, days[at].crossed)
  }

  // Between them, the first two lines count every crab once.
  expect lines[0].starts_with("Within ")
  expect figures(lines[0]) == [within, days.sum(day => day.crossed) - late, late]
  if last.waiting() > 0 {
    expect lines[1].starts_with("Still on the road: ")
    expect figures(lines[1]).first_items(if pace == 0 { 1 } else { 2 }).sum() == last.waiting()
  }

  smallest = if backlog > 0 and within == 0 {
    "none, since the backlog is already late."
  } else {
    Int(needed_pace(days, backlog, within)).with_commas()
  }

  expect lines.last() == "Smallest daily pace with no crab late: {smallest}"
}

// `output` is in color.
pub fn check(
  output: Str,
  labels: [Text],
  counts: [Int],
  pace: Int,
  within: Int? = none,
  backlog: Int = 0,
) {
  lines = output.lines()
  per_crab = scale_in_key(lines[1], has_promise: within is not none)
  days = dusks(counts, backlog, pace, within)
  for at, dusk in days {
    rows = lines[first_strip + 3 * at..][..3].map(line => parts_of(line))
    var note = if dusk.waiting() == 0 { "clear" } else { "{dusk.waiting()} left" }
    late = dusk.late_red + dusk.late_yellow
    if late > 0 { note = "{late}/{dusk.waiting()} late" }
    expect rows.map(row => row.note) == [labels[at], "+{dusk.arrived} -{dusk.crossed}", note]
    check_coast(rows, dusk, per_crab)
    check_car(rows[0].margin, rows[1].margin, dusk)
    expect screen.letters(rows[2].margin).starts_with("\"")
  }

  end = first_strip + 3 * days.size
  expect lines[end] == ""
  var summary = copy lines[end + 1..]
  if within is some(allowed) {
    first = if days.any(day => day.stuck > 0) { 3 } else { 2 }
    check_promise(summary[first..summary.size - 1], days, backlog, pace, allowed)
    summary.remove_range(first, summary.size - 1)
  }

  check_summary(summary, days, labels, backlog, pace)
}
