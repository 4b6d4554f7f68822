// These tests run the real main on a simulated machine.
import server/scenarios { CommandResult, run_command }
import ./page

const week = "Mon 20\nTue 4\nWed 4\nThu 4\nFri 1\n"

fn with_tool(scene: fn()) {
  scenarios.run(main, autostart: false, files: [("week", week)], scene)
}

test "the last line gives the smallest pace" with scenarios {
  with_tool(() => {
    run = run_command("--pace 7 week")
    expect run.exit_code == 0 and run.stderr == ""
    expect run.stdout.ends_with("\nSmallest daily pace that would have kept him moving: 20\n")
    expect run_command("-p 7", input: week) == run
    expect run_command("-p 7 -", input: week.replace("\n", "\r\n")) == run
  })
}

test "bad input is refused, and nothing is drawn" with scenarios {
  with_tool(() => {
    expect run_command("-p 7", input: "Mon 3\n\nTue 1,200\nWed 4\n") == CommandResult {
      exit_code: 1,
      stderr: "crabs: line 3: {migration.Problem.unclear_comma.message}\n",
    }

    expect run_command("-p 7", input: "# nothing\n")
      == CommandResult { exit_code: 1, stderr: "crabs: the input has no counts\n" }
    expect run_command("-p 7 lost")
      == CommandResult { exit_code: 2, stderr: "crabs: \"lost\": no such file or folder\n" }
  })
}

test "a file whose lines end in a bare CR isn't charted as one day" with scenarios {
  with_tool(() => {
    expect run_command("-p 7", input: "Mon,3\rTue,40\rWed,5\r") == CommandResult {
      exit_code: 1,
      stderr: "crabs: line 1: {migration.Problem.odd_line_ending.message}\n",
    }
  })
}

test "the first bad line is named, wherever it is and whatever is wrong" with scenarios {
  with_tool(() => {
    bad: [List<u8>; 4] = [
      copy "Tue lots".bytes,
      copy "1,200".bytes,
      [0xff, ' ', '1'],
      copy "9223372036854775807".bytes,
    ]
    problems: [migration.Problem; 4] = [:bad_count, :unclear_comma, :not_utf8, :too_many]
    kind = each(0..4)
    skipped = each(0, 1, 400)
    input =
      concat(["1 2\n", "\n# note\nMon 3\r\n".repeat(skipped), bad[kind], each("", "\n4\nx\n")])
    expect run_command("-p 7", input: input) == CommandResult {
      exit_code: 1,
      stderr: "crabs: line {3 * skipped + 2}: {problems[kind].message}\n",
    }
  })
}

// Expects exit code 1, no chart, and a message that names the line and has the advice.
fn check_refused(input: Str, line: Int, advice: Str) {
  run = run_command("--pace 12", input: input)
  expect run.exit_code == 1 and run.stdout == ""
  expect run.stderr.starts_with("crabs: line {line}: ") and run.stderr.contains(advice)
}

test "counts don't vanish into a label" with scenarios {
  with_tool(() => {
    check_refused(each("Mon 3 Tue 40 Wed 9\n", "Mon 1 200\n", "Jan 5 7\n"), 1, "`Jan 5: 7`")
    check_refused("2027-01-03,7\n2027-01-04,40,12\n", 2, "`Jan 5: 7`")
  })
}

test "row numbers and dates aren't charted as crabs" with scenarios {
  with_tool(() => {
    check_refused("# day, orders\n\n1,40\n2,9\n3,7\n", 3, "`1: 40`")
    check_refused("20270104\t40\n20270105 9\n", 1, "one count to a line")
  })
}

test "an empty cell doesn't lose a day" with scenarios {
  with_tool(() => {
    check_refused("5 4 3\n30,,0\n", 2, "write 0 for a day with no arrivals")
    check_refused("30\t\t0\t4\n", 1, "write 0 for a day with no arrivals")
  })
}

test "a decimal comma doesn't wipe out a count" with scenarios {
  with_tool(() => {
    check_refused("Mon\t40,00\nTue\t9,00\n", 1, "`Jan 6: 1200`")
    check_refused("Sun 7\n2027-01-04;40,00\n", 2, "`Jan 6: 1200`")
    check_refused("2027-01-04|1,200\n", 1, "`Jan 6: 1200`")
  })
}

test "an export with the newest day first doesn't run backward" with scenarios {
  with_tool(() => {
    check_refused("2027-01-07,0\n2027-01-06,0\n2027-01-05,0\n2027-01-04,40\n", 2, "oldest first")
  })
}

test "two rows for one date don't each get a day's pace" with scenarios {
  with_tool(() => {
    check_refused("2027-01-04,10\n# the late shift\nextra 3\n2027-01-04: 10\n", 4, "one line")
  })
}

test "the thousands don't go missing after a colon" with scenarios {
  with_tool(() => {
    check_refused("2027-01-04:1,200\n2027-01-05:1,350\n", 1, "`Q1: 1200`")
    check_refused(each("Q1:1,200\n", "Mon:40,00\n"), 1, "`Q1: 1200`")
  })
}

test "a spreadsheet's error doesn't vanish" with scenarios {
  with_tool(() => {
    check_refused("20\n#N/A\n20\n", 2, "write the count")
    check_refused("#N/A\t40\t9\n", 1, "write the count")
  })
}

table InputLine | text: Str    | counts: Int | is_pair: Bool {
  blank         | " "          | 0           | false
  comment       | "# 1,40"     | 0           | false
  comma_pair    | "1,40"       | 2           | true
  tab_pair      | "2\t9"       | 2           | true
  space_pair    | "20270104 7" | 2           | true
  padded_pair   | ", 0, 0,"    | 2           | true
  single        | "5"          | 1           | false
  triple        | "8 40 9"     | 3           | false
  four          | "1 2 3 4"    | 4           | false
  labeled       | "Mon,40"     | 1           | false
  numbered      | "1: 40"      | 1           | false
}

fn check_columns(lines: [InputLine]) {
  input = lines.map(line => "{line.text}\n").join("")
  first = lines.find_where(line => line.counts > 0) else return
  counted = lines.filter(line => line.counts > 0)
  if counted.size >= 2 and counted.all(line => line.is_pair) {
    check_refused(input, first + 1, "`1: 40`")
  } else {
    run = run_command("--pace 12", input: input)
    expect run.exit_code == 0 and run.stdout.contains(" of {lines.sum(line => line.counts)} day")
  }

  // Any other fault is reported instead.
  check_refused("{input}3,x\n", lines.size + 1, "expected whole numbers")
}

type InputLines = List<InputLine> where it.size <= 6

test "two columns of numbers are refused, and any other mix is charted whole" (lines: InputLines)
    with scenarios {
  with_tool(() => {
    check_columns(lines)

    // A drawn mix seldom has only pairs, or just one other line among them.
    pairs = lines.filter(line => line.is_pair or line.counts == 0)
    check_columns(pairs)
    for line in lines { check_columns(pairs + [line] + pairs) }
  })
}

test "the pace has to be a whole number from 0 up" with scenarios {
  with_tool(() => {
    run = run_command(each("week", "week -p -1", "week -p 2.5"))
    expect run.exit_code == 2 and run.stdout == "" and run.stderr.contains("--pace")
  })
}

test "a promise has to be a whole number of days from 0 up" with scenarios {
  with_tool(() => {
    days = each("-1", "2.5", "two", "1d", "1,000", "9223372036854775808", "")
    run = run_command("--pace 12 --within {days}", input: "8 40 9\n")
    expect run.exit_code == 2 and run.stdout == "" and run.stderr.contains("--within")
  })
}

test "a backlog has to be a whole number from 0 up" with scenarios {
  with_tool(() => {
    backlog = each("-1", "2.5", "two", "1,000", "9223372036854775808", "")
    run = run_command("--pace 6 --backlog {backlog}", input: "8 40 9\n")
    expect run.exit_code == 2 and run.stdout == "" and run.stderr.contains("--backlog")
  })
}

test "a backlog with no counts is refused" with scenarios {
  with_tool(() => {
    expect run_command("--pace 6 --backlog 8", input: each("", "# nothing\n"))
      == CommandResult { exit_code: 1, stderr: "crabs: the input has no counts\n" }
  })
}

test "a backlog and the counts can't add up to more than the largest Int" with scenarios {
  with_tool(() => {
    message = "--backlog and the counts add up to more than 9,223,372,036,854,775,807"
    expect run_command("--pace 6 --backlog {Int.max_value() - 3}", input: "1\n2\n1\n")
      == CommandResult { exit_code: 1, stderr: "crabs: line 3: {message}\n" }

    // The usual sample has 159 crabs.
    expect run_command("--sample --backlog {Int.max_value() - 159}").exit_code == 0
    expect run_command("--sample --backlog {Int.max_value() - 158}")
      == CommandResult { exit_code: 2, stderr: "crabs: {message}\n" }
  })
}

fn has_color(arguments: Str, has_terminal: Bool) -> Bool {
  run = run_command(arguments, has_terminal: has_terminal)
  expect run.exit_code == 0
  run.stdout.has(0x1b)
}

test "color is for terminals, unless it's asked for or turned off" with scenarios {
  with_tool(() => {
    expect has_color("TERM=xterm week -p 7", has_terminal: true)
    expect has_color("week -p 7 --color on", has_terminal: false)
    expect not has_color("TERM=xterm week -p 7", has_terminal: false)
    expect not has_color("TERM=xterm NO_COLOR=1 week -p 7", has_terminal: true)
    expect not has_color("TERM=xterm week -p 7 --color off", has_terminal: true)
  })
}

test "the sample needs no input, and takes a seed and a pace" with scenarios {
  with_tool(() => {
    usual = run_command("--sample")
    expect usual.exit_code == 0 and usual.stdout.contains("At 12 a day")
    expect run_command("--sample --seed {default_seed}") == usual
    expect run_command("--sample --seed -7").stdout != usual.stdout
    expect run_command("--sample -p 45").stdout.contains("moved on 14 of 14 days")
  })
}

test "the usual sample never changes" with scenarios {
  with_tool(() => {
    week_days = ["Sun", "Mon", "Tue", "Wed", "Thu", "Fri", "Sat"]
    labels = List.filled_by(14, at => "{week_days[at % 7]} {at + 1}")
    counts = [7, 43, 9, 10, 9, 10, 9, 10, 8, 8, 11, 7, 8, 10]
    page.check(run_command("--sample --color on").stdout, labels, counts, 12)
  })
}

test "options that would be ignored are refused" with scenarios {
  with_tool(() => {
    run = run_command(each("--sample week", "week -p 7 --seed 2"))
    expect run.exit_code == 2 and run.stdout == "" and run.stderr.contains("--sample")
  })
}

fn check_chart(counts: [Int], pace: Int, within: Int? = none, backlog: Int = 0) {
  labels = List.filled_by(counts.size, at => "No. {at + 100}")
  input = List.filled_by(counts.size, at => "{labels[at]}: {counts[at]}\n").join("")
  promise = if within is some(days) { " --within {days}" } else { "" }
  waiting = if backlog > 0 { " --backlog {backlog}" } else { "" }
  run = run_command("--pace {pace} --color on{promise}{waiting}", input: input)
  expect run.exit_code == 0 and run.stderr == ""
  page.check(run.stdout, labels, counts, pace, within, backlog)
}

// Counts that are close to the pace make jams that come and go.
type Few = Int where 0 <= it <= 12
type Fortnight = List<Few> where 1 <= it.size <= 14

test "the printed chart shows what happened" (counts: Fortnight, pace: Few) with scenarios {
  with_tool(
    () => for unit in [1, 7, 1_000_003] {
      check_chart(counts.map(count => count * unit), pace * unit)
    }
  )
}

test "so does a long one, whose worst day comes late" with scenarios {
  counts = List.filled_by(120, at => if at == 70 { 150 } else { at * at % 13 })
  with_tool(() => check_chart(counts, each(0, 6, 10, 149, 150)))
}

test "one crab blocks the road, next to the largest counts" with scenarios {
  half = Int.max_value() / 2
  with_tool(() => check_chart([half, half + 1, 0], each(0, half, Int.max_value())))
}

type FewDays = Int where 0 <= it <= 4

test "the printed chart shows who is late" (counts: Fortnight, pace: Few, within: FewDays)
    with scenarios {
  with_tool(
    () => for unit in [1, 7, 1_000_003] {
      check_chart(counts.map(count => count * unit), pace * unit, within)
    }
  )
}

// Takes out of a chart all that a promise should add, and the left column's padding.
fn without_promise(chart: Str) -> List<Text> {
  added = ["Within ", "Still on the road: ", "Longest wait: ", "Smallest daily pace with no "]
  chart.lines().filter(line => not added.any(start => line.starts_with(start))).map(line => {
    var rest = line.replace(">!< late   ", "").replace(">!<", ">o<")
    if rest.contains(" late ") and rest.cut('/') is (_, some(backlog)) {
      rest = backlog.replace(" late ", " left ")
    }

    // A mark hides the face of a crab on the road. The margin is kept whole.
    (coast, margin) = rest.cut_last('|')
    "{coast.replace(">#<", ">o<").words().list().join(" ")}|{margin else ""}"
  })
}

test "a promise changes nothing else" (counts: Fortnight, pace: Few, within: FewDays, backlog: Few)
    with scenarios {
  with_tool(() => {
    input = counts.map(count => "{count}\n").join("")
    for options in ["--pace {pace}", "--pace {pace} --backlog {backlog}"] {
      plain = run_command(options, input: input)
      promised = run_command("{options} --within {within}", input: input)
      expect without_promise(promised.stdout) == without_promise(plain.stdout)
    }
  })
}

test "late crabs are shown in a long chart" with scenarios {
  counts = List.filled_by(120, at => if at == 70 { 150 } else { at * at % 13 })
  with_tool(() => check_chart(counts, each(0, 6, 10), each(0, 9, 200)))
}

test "late crabs are shown next to the largest counts, paces and promises" with scenarios {
  most = Int.max_value()
  half = most / 2
  with_tool(() => check_chart([half, half + 1, 0], each(0, half / 2, half, most), each(0, 1, most)))
}

type Waiting = Int where 1 <= it <= 30

test "the printed chart shows a backlog" (
  counts: Fortnight,
  pace: Few,
  within: FewDays,
  backlog: Waiting,
) with scenarios {
  with_tool(
    () => for unit in [1, 1_000_003] {
      scaled = counts.map(count => count * unit)
      check_chart(scaled, pace * unit, none, backlog * unit)
      check_chart(scaled, pace * unit, within, backlog * unit)
    }
  )
}

test "the largest backlog is shown next to the largest paces and promises" with scenarios {
  most = Int.max_value()
  with_tool(() => check_chart([1, 0, 0], each(0, 1, most / 2, most), each(0, 1, most), most - 1))
}

test "a backlog of 0 changes nothing" (counts: Fortnight, pace: Few, within: FewDays)
    with scenarios {
  with_tool(() => {
    input = counts.map(count => "{count}\n").join("")
    for options in ["-p {pace} --color on", "-p {pace} --within {within}", "--sample"] {
      expect run_command("{options} --backlog 0", input: input)
        == run_command(options, input: input)
    }
  })
}

const readme_chart = """
  CRABS ON THE ROAD
  >o< came today   >#< waited overnight   Each is 1 crab.

  +in -out  forest        | road                | sea
  Mon      >o<>o<>o<>o<>o<|            >o<>o<>o<|>o<>o< ~    ___/[][]\\>o<___
  +15 -6   >o<>o<>o<>o<>o<|          : >o<>o<>o<|>o<>o< ~~   [=(O)=====(O)=>
  9 left   >o<>o<>o<>o<>o<|            >o<>o<>o<|>o<>o<~   "Five minutes, tops."
  Tue               >o<>o<|            >o<>o<>#<|>o<>o<      ___/[][]\\>#<>#<
  +4 -6        ^^^   ^ >o<|          :    >o<>#<|>o<>o<      [=(O)=====(O)=>
  7 left   ^   ^   ^   >o<|               >o<>#<|>o<>o< ~  "The horn is no use."
  Wed        ^      >o<>o<|               >o<>#<|>o<>o< ~~   >o</[][]\\>#<>o<
  +5 -6           ^^>o<>o<|          :    >o<>o<|>o<>o<~     [=(O)=====(O)=>
  6 left    ^^^   ^   ^>o<|               >o<>o<|>o<>o<    "A peso each to go."
  Thu       ^   ^   >o<>o<|               >o<>o<|>o<>o<      >o</[][]\\>o<>o<
  +4 -6              ^^>o<|          :       >o<|>o<>o< ~    [=(O)=====(O)=>
  4 left       ^^^   ^ >o<|                  >o<|>o<>o< ~~ "Not the wipers!"
  Fri      ^   ^   ^   >o<|                     |>o<>o<~     - ___/[][]\\______
  +1 -5      ^          ^^|          :          |>o<>o<      = [=(O)=====(O)=>
  clear           ^^^   ^ |                     |>o< ~     "She starts!"

  29 crabs arrived: 29 in the sea, 0 on the road.
  At 6 a day, the sedan moved on 1 of 5 days.
  Longest jam: 4 days, from Mon, when 15 crabs arrived.
  Smallest daily pace that would have kept him moving: 15
  """

test "the chart in the README is what's printed" with scenarios {
  with_tool(() => {
    run = run_command("--pace 6", input: "Mon 15\nTue 4\nWed 5\nThu 4\nFri 1\n")
    expect run == CommandResult { stdout: "{readme_chart}\n" }
  })
}

const labeled_chart = """
  CRABS ON THE ROAD
  >o< came today   >#< waited overnight   Each is up to 2 crabs.

  +in -out    forest        | road                | sea
  Jan 5             ^^>o<>o<|                     |>o<>o< ~    - ___/[][]\\______
  +7 -7       ^^^   ^   ^>o<|          :          |>o<~   ~~   = [=(O)=====(O)=>
  clear       ^   ^      >o<|                     |>o<   ~   "Havana by lunch!"
  Jan 6         >o<>o<>o<>o<|               >o<>o<|>o<>o<        ___/[][]\\>o<___
  +20 -12        ^^>o<>o<>o<|          :       >o<|>o<>o<        [=(O)=====(O)=>
  8 left     ^   ^ >o<>o<>o<|                  >o<|>o<>o< ~  "Five minutes, tops."
  Week 1       ^         >o<|                     |>o<>o< ~~     - ___/[][]\\______
  +3 -11            ^^^  >o<|          :          |>o<>o<~       = [=(O)=====(O)=>
  clear       ^^^   ^   ^   |                     |>o<>o<    "She starts!"
  Q1          ^   ^   >o<>o<|                     |>o<>o<    - ___/[][]\\______
  +7 -7                ^^>o<|          :          |>o< ~~ ~  = [=(O)=====(O)=>
  clear          ^^^   ^ >o<|                     |>o<~   ~~ "Listen to her purr."
  2027-01-09 ^   ^   ^   >o<|                     |>o<   ~     - ___/[][]\\______
  +4 -4        ^         >o<|          :          |>o<         = [=(O)=====(O)=>
  clear             ^^^   ^ |                     | ~~ ~     "What a coast."

  41 crabs arrived: 41 in the sea, 0 on the road.
  At 12 a day, the sedan moved on 4 of 5 days.
  Longest jam: 1 day, from Jan 6, when 20 crabs arrived.
  Smallest daily pace that would have kept him moving: 20
  """

test "labels that are closed off, or have no number by itself, are charted" with scenarios {
  with_tool(() => {
    input = "Jan 5: 7\nJan 6,20\nWeek 1\t3\nQ1 7\n2027-01-09 4\n"
    expect run_command("--pace 12", input: input) == CommandResult { stdout: "{labeled_chart}\n" }
  })
}

const runs_chart = """
  CRABS ON THE ROAD
  >o< came today   >#< waited overnight   Each is up to 2 crabs.

  +in -out  forest        | road                | sea
  day 1           ^^>o<>o<|                     |>o<>o< ~    - ___/[][]\\______
  +8 -8     ^^^   ^   ^>o<|          :          |>o<~   ~~   = [=(O)=====(O)=>
  clear     ^   ^      >o<|                     |>o<   ~   "Havana by lunch!"
  day 2       >o<>o<>o<>o<|               >o<>o<|>o<>o<        ___/[][]\\>o<___
  +20 -12      ^^>o<>o<>o<|          :       >o<|>o<>o<        [=(O)=====(O)=>
  8 left   ^   ^ >o<>o<>o<|                  >o<|>o<>o< ~  "Five minutes, tops."
  day 3      ^      >o<>o<|                  >o<|>o<>o< ~~     ___/[][]\\>o<>o<
  +9 -12          ^^>o<>o<|          :       >o<|>o<>o<~       [=(O)=====(O)=>
  5 left    ^^^   ^   ^>o<|                  >o<|>o<>o<    "The horn is no use."
  day 4     ^   ^   >o<>o<|                     |>o<>o<        - ___/[][]\\______
  +7 -12             ^^>o<|          :          |>o<>o< ~      = [=(O)=====(O)=>
  clear        ^^^   ^ >o<|                     |>o<>o< ~~ "She starts!"
  day 5    ^   ^   ^   >o<|                     |>o<   ~   - ___/[][]\\______
  +6 -6      ^         >o<|          :          |>o<       = [=(O)=====(O)=>
  clear           ^^^  >o<|                     |>o< ~     "Listen to her purr."

  50 crabs arrived: 50 in the sea, 0 on the road.
  At 12 a day, the sedan moved on 3 of 5 days.
  Longest jam: 2 days, from day 2, when 20 crabs arrived.
  Smallest daily pace that would have kept him moving: 20
  """

test "a line of two counts is two days, alone or among lines of another length" with scenarios {
  with_tool(() => {
    expect run_command("--pace 12", input: "8, 20, 9,\n7 6\n")
      == CommandResult { stdout: "{runs_chart}\n" }

    lone = run_command("--pace 12 --color on", input: "20270104,40\n")
    page.check(lone.stdout, ["day 1", "day 2"], [20270104, 40], 12)
  })
}

const timed_chart = """
  CRABS ON THE ROAD
  >o< came today   >#< waited overnight   Each is up to 12 crabs.

  +in -out    forest        | road                | sea
  2026-12-31        ^^^  >o<|                     |>o< ~~ ~    - ___/[][]\\______
  +8 -8       ^^^   ^   ^   |          :          |   ~   ~~   = [=(O)=====(O)=>
  clear       ^   ^         |                     |      ~   "Havana by lunch!"
  2027-01-04          >o<>o<|                     |>o<>o<        - ___/[][]\\______
  +40 -40        ^^^   ^ >o<|          :          |>o< ~         = [=(O)=====(O)=>
  clear      ^   ^   ^   >o<|                     |>o< ~~ ~  "Listen to her purr."
  09:30        ^>o<>o<>o<>o<|                  >o<|>o<>o<>o<       ___/[][]\\>o<___
  +120 -100        >o<>o<>o<|          :       >o<|>o<>o<>o<       [=(O)=====(O)=>
  20 left     ^^^  >o<>o<>o<|                     |>o<>o<>o< "Five minutes, tops."
  09:30       ^ >o<>o<>o<>o<|                  >o<|>o<>o<>o<       ___/[][]\\>o<>o<
  +110 -100        >o<>o<>o<|          :       >o<|>o<>o<>o<       [=(O)=====(O)=>
  30 left        ^^>o<>o<>o<|                  >o<|>o<>o<>o< "The horn is no use."
  day 5      ^   ^   ^   >o<|                     |>o<>o<~   - ___/[][]\\______
  +9 -39       ^          ^^|          :          |>o<       = [=(O)=====(O)=>
  clear             ^^^   ^ |                     |>o< ~     "She starts!"
  day 6       ^^^   ^   ^>o<|                     |>o< ~~ ~    - ___/[][]\\______
  +7 -7       ^   ^         |          :          |   ~   ~~   = [=(O)=====(O)=>
  clear                ^^^  |                     |      ~   "What a coast."
  day 7          ^^^   ^ >o<|                     |>o<           - ___/[][]\\______
  +3 -3      ^   ^   ^      |          :          | ~~ ~         = [=(O)=====(O)=>
  clear        ^          ^^|                     |~   ~~ ~  "Not bad for a '55."

  297 crabs arrived: 297 in the sea, 0 on the road.
  At 100 a day, the sedan moved on 5 of 7 days.
  Longest jam: 2 days, from 09:30, when 120 crabs arrived.
  Smallest daily pace that would have kept him moving: 120
  """

test "skipped dates, repeated times, indented runs and comments are charted" with scenarios {
  with_tool(() => {
    input = "#Notes;1,200\n2026-12-31,8\n2027-01-04\t40\n09:30,120\n09:30,110\n\t9,7,3\n"
    expect run_command("--pace 100", input: input) == CommandResult { stdout: "{timed_chart}\n" }
  })
}

const late_chart = """
  CRABS ON THE ROAD
  >o< came today   >#< waited overnight   >!< late   Each is up to 2 crabs.

  +in -out   forest        | road                | sea
  Mon          >o<>o<>o<>o<|            >o<>o<>o<|>o< ~~ ~    ___/[][]\\>o<___
  +20 -6     ^^^  >o<>o<>o<|          :    >o<>o<|>o<~   ~~   [=(O)=====(O)=>
  14 left    ^   ^>o<>o<>o<|               >o<>o<|>o<   ~   "Five minutes, tops."
  Tue                 ^^>o<|               >!<>!<|>o<         ___/[][]\\>#<>#<
  +4 -6         ^^^   ^ >o<|          :    >o<>!<|>o< ~       [=(O)=====(O)=>
  8/12 late ^   ^   ^      |               >o<>!<|>o< ~~ ~  "The horn is no use."
  Wed         ^         >o<|               >o<>!<|>o<~   ~~   >#</[][]\\>#<>#<
  +5 -6            ^^^  >o<|          :    >o<>!<|>o<   ~     [=(O)=====(O)=>
  6/11 late  ^^^   ^   ^>o<|               >o<>!<|>o<       "A peso each to go."
  Thu        ^   ^      >o<|               >o<>!<|>o< ~       >#</[][]\\>#<>#<
  +1 -6               ^^^  |          :       >!<|>o< ~~ ~    [=(O)=====(O)=>
  5/6 late      ^^^   ^   ^|                  >!<|>o<~   ~~ "Not the wipers!"
  Fri       ^   ^ >o<>o<>o<|            >o<>o<>o<|>o<   ~     >o</[][]\\>o<>o<
  +16 -6      ^   >o<>o<>o<|          : >o<>o<>o<|>o<         [=(O)=====(O)=>
  16 left          ^^>o<>o<|               >o<>o<|>o< ~     "Engine's off."

  46 crabs arrived: 30 in the sea, 16 on the road.
  At 6 a day, the sedan moved on 0 of 5 days.
  Longest jam: 5 days so far, from Mon, when 20 crabs arrived.
  Within 1 day: 13 crossed on time (43%) and 17 crossed late.
  Still on the road: 6 will cross on time and 10 late, the last in 3 days.
  Longest wait: 3 days, for crabs from Mon.
  Smallest daily pace with no crab late: 10
  Smallest daily pace that would have kept him moving: 20
  """

test "the README's chart of late crabs is what's printed" with scenarios {
  with_tool(() => {
    run = run_command("--within 1 --pace 6", input: "Mon 20\nTue 4\nWed 5\nThu 1\nFri 16\n")
    expect run == CommandResult { stdout: "{late_chart}\n" }
  })
}

const late_sample_chart = """
  CRABS ON THE ROAD
  >o< came today   >#< waited overnight   >!< late   Each is up to 3 crabs.

  +in -out   forest        | road                | sea
  Sun 1            ^^^  >o<|                     |>o< ~~ ~    - ___/[][]\\______
  +7 -7      ^^^   ^   ^>o<|          :          |>o<~   ~~   = [=(O)=====(O)=>
  clear      ^   ^      >o<|                     |>o<   ~   "Havana by lunch!"
  Mon 2     >o<>o<>o<>o<>o<|         >o<>o<>o<>o<|>o<>o<        ___/[][]\\>o<___
  +43 -12   >o<>o<>o<>o<>o<|         >o<>o<>o<>o<|>o< ~         [=(O)=====(O)=>
  31 left   >o<>o<>o<>o<>o<|            >o<>o<>o<|>o< ~~ ~  "Five minutes, tops."
  Tue 3       ^         >o<|         >o<>#<>#<>#<|>o<>o< ~~     ___/[][]\\>#<>#<
  +9 -12           ^^^  >o<|          : >o<>#<>#<|>o<   ~       [=(O)=====(O)=>
  28 left    ^^^   ^   ^>o<|            >o<>#<>#<|>o<       "The horn is no use."
  Wed 4      ^   ^   >o<>o<|         >o<>o<>#<>!<|>o<>o<        >#</[][]\\>#<>#<
  +10 -12             ^^>o<|          : >o<>#<>!<|>o< ~~ ~      [=(O)=====(O)=>
  7/26 late     ^^^   ^ >o<|            >o<>#<>!<|>o<~   ~~ "A peso each to go."
  Thu 5     ^   ^   ^   >o<|            >o<>#<>!<|>o<>o<~       >#</[][]\\>#<>#<
  +9 -12      ^         >o<|          : >o<>#<>!<|>o<           [=(O)=====(O)=>
  4/23 late        ^^^  >o<|               >o<>#<|>o< ~     "Not the wipers!"
  Fri 6      ^^^   ^ >o<>o<|            >o<>#<>!<|>o<>o< ~      >#</[][]\\>#<>#<
  +10 -12    ^   ^      >o<|          : >o<>o<>#<|>o<~   ~~     [=(O)=====(O)=>
  2/21 late           ^^>o<|               >o<>#<|>o<   ~   "Engine's off."
  Sat 7         ^^^   ^ >o<|               >o<>#<|>o<>o<        >#</[][]\\>#<>#<
  +9 -12    ^   ^   ^   >o<|          :    >o<>#<|>o< ~         [=(O)=====(O)=>
  18 left     ^         >o<|               >o<>#<|>o< ~~ ~  "They've wed by now."
  Sun 8            ^^>o<>o<|               >o<>#<|>o<>o< ~~     >#</[][]\\>#<>#<
  +10 -12    ^^^   ^   ^>o<|          :    >o<>#<|>o<   ~       [=(O)=====(O)=>
  16 left    ^   ^      >o<|               >o<>o<|>o<       "Forward my mail."
  Mon 9               ^^>o<|               >o<>#<|>o<>o<        >#</[][]\\>#<>#<
  +8 -12        ^^^   ^ >o<|          :    >o<>#<|>o< ~~ ~      [=(O)=====(O)=>
  12 left   ^   ^   ^   >o<|                  >o<|>o<~   ~~ "It's their car now."
  Tue 10      ^         >o<|                  >o<|>o<>o<~       >o</[][]\\>o<>o<
  +8 -12           ^^^  >o<|          :       >o<|>o<           [=(O)=====(O)=>
  8 left     ^^^   ^   ^>o<|                  >o<|>o< ~     "I planted tomatoes."
  Wed 11     ^   ^   >o<>o<|                  >o<|>o<>o< ~      >o</[][]\\>o<>o<
  +11 -12             ^^>o<|          :       >o<|>o<~   ~~     [=(O)=====(O)=>
  7 left        ^^^   ^ >o<|                  >o<|>o<   ~   "We play dominoes."
  Thu 12    ^   ^   ^   >o<|                  >o<|>o<>o<        ___/[][]\\>o<>o<
  +7 -12      ^         >o<|          :          |>o< ~         [=(O)=====(O)=>
  2 left           ^^^  >o<|                     |>o< ~~ ~  "What was Havana?"
  Fri 13     ^^^   ^   ^>o<|                     |>o<>o< ~~     - ___/[][]\\______
  +8 -10     ^   ^      >o<|          :          |>o<   ~       = [=(O)=====(O)=>
  clear               ^^>o<|                     |>o<       "She starts!"
  Sat 14        ^^^  >o<>o<|                     |>o<>o<    - ___/[][]\\______
  +10 -10   ^   ^   ^   >o<|          :          |>o< ~~ ~  = [=(O)=====(O)=>
  clear       ^         >o<|                     |>o<~   ~~ "Listen to her purr."

  159 crabs arrived: 159 in the sea, 0 on the road.
  At 12 a day, the sedan moved on 3 of 14 days.
  Longest jam: 11 days, from Mon 2, when 43 crabs arrived.
  Within 2 days: 146 crossed on time (91%) and 13 crossed late.
  Longest wait: 3 days, for crabs from Mon 2.
  Smallest daily pace with no crab late: 15
  Smallest daily pace that would have kept him moving: 43
  """

test "the sample takes a promise" with scenarios {
  with_tool(() => {
    run = run_command("--within 2 --sample")
    expect run == CommandResult { stdout: "{late_sample_chart}\n" }
  })
}

const same_day_chart = """
  CRABS ON THE ROAD
  >o< came today   >#< waited overnight   >!< late   Each is 1 crab.

  +in -out  forest        | road                | sea
  day 1          >o<>o<>o<|               >!<>!<|>o< ~~ ~    ___/[][]\\>o<___
  +8 -3     ^^^  >o<>o<>o<|          :    >!<>!<|>o<~   ~~   [=(O)=====(O)=>
  5/5 late  ^   ^   >o<>o<|                  >!<|>o<   ~   "Five minutes, tops."
  day 2              ^^>o<|               >!<>!<|>o<         ___/[][]\\>#<>#<
  +2 -3        ^^^   ^ >o<|          :       >!<|>o< ~       [=(O)=====(O)=>
  4/4 late ^   ^   ^      |                  >!<|>o< ~~ ~  "The horn is no use."
  day 3      ^          ^^|                  >!<|>o<~   ~~   ___/[][]\\>#<___
  +0 -3           ^^^   ^ |          :          |>o<   ~     [=(O)=====(O)=>
  1/1 late  ^^^   ^   ^   |                     |>o<       "A peso each to go."
  day 4     ^   ^         |                     |>o< ~       - ___/[][]\\______
  +0 -1              ^^^  |          :          |~   ~~ ~    = [=(O)=====(O)=>
  clear        ^^^   ^   ^|                     |   ~   ~~ "She starts!"

  10 crabs arrived: 10 in the sea, 0 on the road.
  At 3 a day, the sedan moved on 1 of 4 days.
  Longest jam: 3 days, from day 1, when 8 crabs arrived.
  Within 0 days: 3 crossed on time (30%) and 7 crossed late.
  Longest wait: 2 days, for crabs from day 1.
  Smallest daily pace with no crab late: 8
  Smallest daily pace that would have kept him moving: 8
  """

test "within 0 days, yellow crabs are late too" with scenarios {
  with_tool(() => {
    run = run_command("--within 0 --pace 3", input: "8 2 0 0\n")
    expect run == CommandResult { stdout: "{same_day_chart}\n" }
  })
}

const last_day_spike_chart = """
  CRABS ON THE ROAD
  >o< came today   >#< waited overnight   >!< late   Each is up to 167 crabs.

  +in -out    forest        | road                | sea
  2027-01-04        ^^^  >o<|                     |>o< ~~ ~    - ___/[][]\\______
  +300 -300   ^^^   ^   ^>o<|          :          |>o<~   ~~   = [=(O)=====(O)=>
  clear       ^   ^         |                     |      ~   "Havana by lunch!"
  2027-01-05           ^^^  |                     | ~            - ___/[][]\\______
  +0 -0          ^^^   ^   ^|          :          | ~~ ~         = [=(O)=====(O)=>
  clear      ^   ^   ^      |                     |~   ~~ ~  "Listen to her purr."
  2027-01-06 >o<>o<>o<>o<>o<|      >o<>o<>o<>o<>o<|>o<~   ~~       ___/[][]\\>o<___
  +2500 -400 >o<>o<>o<>o<>o<|         >o<>o<>o<>o<|>o<   ~         [=(O)=====(O)=>
  2100 left  >o<>o<>o<>o<>o<|         >o<>o<>o<>o<|>o<       "Five minutes, tops."

  2,800 crabs arrived: 700 in the sea, 2,100 on the road.
  At 400 a day, the sedan moved on 2 of 3 days.
  Longest jam: 1 day so far, from 2027-01-06, when 2,500 crabs arrived.
  Within 3 days: 700 crossed on time (100%) and 0 crossed late.
  Still on the road: 1,200 will cross on time and 900 late, the last in 6 days.
  Longest wait: 6 days, for crabs from 2027-01-06.
  Smallest daily pace with no crab late: 625
  Smallest daily pace that would have kept him moving: 2,500
  """

test "a spike on the last day can't hide" with scenarios {
  with_tool(() => {
    scenarios.write_file("orders.csv", "2027-01-04,300\n2027-01-05,0\n2027-01-06,2500\n")
    run = run_command("--within 3 --pace 400 orders.csv")
    expect run == CommandResult { stdout: "{last_day_spike_chart}\n" }
  })
}

const no_pace_chart = """
  CRABS ON THE ROAD
  >o< came today   >#< waited overnight   >!< late   Each is 1 crab.

  +in -out  forest        | road                | sea
  day 1           ^^^  >o<|                  >o<|~   ~~ ~    ___/[][]\\>o<___
  +2 -0     ^^^   ^   ^>o<|          :       >o<|   ~   ~~   [=(O)=====(O)=>
  2 left    ^   ^         |                     |      ~   "Five minutes, tops."
  day 2              ^^^  |                  >!<| ~          ___/[][]\\>#<>#<
  +0 -0        ^^^   ^   ^|          :       >!<| ~~ ~       [=(O)=====(O)=>
  2/2 late ^   ^   ^      |                     |~   ~~ ~  "The horn is no use."
  day 3      ^         >o<|               >o<>!<|   ~   ~~   >o</[][]\\>#<>#<
  +3 -0           ^^^  >o<|          :    >o<>!<|      ~     [=(O)=====(O)=>
  2/5 late  ^^^   ^   ^>o<|                  >o<| ~        "A peso each to go."

  5 crabs arrived: 0 in the sea, 5 on the road.
  At 0 a day, the sedan moved on 0 of 3 days.
  Longest jam: 3 days so far, from day 1, when 2 crabs arrived.
  Within 1 day: 0 crossed on time and 0 crossed late.
  Still on the road: 5 will never cross.
  Smallest daily pace with no crab late: 2
  Smallest daily pace that would have kept him moving: 3
  """

test "at a pace of 0, crabs grow late and never cross" with scenarios {
  with_tool(() => {
    run = run_command("--within 1 --pace 0", input: "2 0 3\n")
    expect run == CommandResult { stdout: "{no_pace_chart}\n" }
  })
}

const kept_promise_chart = """
  CRABS ON THE ROAD
  >o< came today   >#< waited overnight   >!< late   Each is 1 crab.

  +in -out  forest        | road                | sea
  day 1           ^^>o<>o<|                     |>o<>o< ~    - ___/[][]\\______
  +5 -5     ^^^   ^ >o<>o<|          :          |>o<>o< ~~   = [=(O)=====(O)=>
  clear     ^   ^      >o<|                     |>o<   ~   "Havana by lunch!"
  day 2              ^^^  |                     | ~            - ___/[][]\\______
  +0 -0        ^^^   ^   ^|          :          | ~~ ~         = [=(O)=====(O)=>
  clear    ^   ^   ^      |                     |~   ~~ ~  "Listen to her purr."
  day 3      ^      >o<>o<|                     |>o<>o< ~~ - ___/[][]\\______
  +4 -4           ^^^  >o<|          :          |>o<   ~   = [=(O)=====(O)=>
  clear     ^^^   ^   ^>o<|                     |>o<       "What a coast."

  9 crabs arrived: 9 in the sea, 0 on the road.
  At 5 a day, the sedan moved on 3 of 3 days.
  Within 2 days: 9 crossed on time (100%) and 0 crossed late.
  Smallest daily pace with no crab late: 2
  Smallest daily pace that would have kept him moving: 5
  """

test "a promise that's kept has no wait to name" with scenarios {
  with_tool(() => {
    run = run_command("--within 2 --pace 5", input: "5 0 4\n")
    expect run == CommandResult { stdout: "{kept_promise_chart}\n" }
  })
}

const long_wait_chart = """
  CRABS ON THE ROAD
  >o< came today   >#< waited overnight   >!< late   Each is up to 200,000,000,000 crabs.

  +in -out            forest        | road                | sea
  day 1              >o<>o<>o<>o<>o<|      >o<>o<>o<>o<>o<|>o< ~~ ~    ___/[][]\\>o<___
  +3000000000000 -1  >o<>o<>o<>o<>o<|      >o<>o<>o<>o<>o<|   ~   ~~   [=(O)=====(O)=>
  2999999999999 left >o<>o<>o<>o<>o<|      >o<>o<>o<>o<>o<|      ~   "Five minutes, tops."

  3,000,000,000,000 crabs arrived: 1 in the sea, 2,999,999,999,999 on the road.
  At 1 a day, the sedan moved on 0 of 1 day.
  Longest jam: 1 day so far, from day 1, when 3,000,000,000,000 crabs arrived.
  Within 1,000,000,000,000 days: 1 crossed on time (100%) and 0 crossed late.
  Still on the road: 1,000,000,000,000 will cross on time and 1,999,999,999,999 late, the last in 2,999,999,999,999 days.
  Longest wait: 2,999,999,999,999 days, for crabs from day 1.
  Smallest daily pace with no crab late: 3
  Smallest daily pace that would have kept him moving: 3,000,000,000,000
  """

test "a wait of trillions of days is exact" with scenarios {
  with_tool(() => {
    run = run_command("--within 1000000000000 --pace 1", input: "3000000000000\n")
    expect run == CommandResult { stdout: "{long_wait_chart}\n" }
  })
}

const backlog_chart = """
  CRABS ON THE ROAD
  >o< came today   >#< waited overnight   Each is 1 crab.

  +in -out  forest        | road                | sea
  Mon             ^^^  >o<|               >o<>#<|>o<>o< ~    ___/[][]\\>#<___
  +3 -6     ^^^   ^   ^>o<|          :    >o<>#<|>o<>o< ~~   [=(O)=====(O)=>
  5 left    ^   ^      >o<|                  >o<|>o<>o<~   "Five minutes, tops."
  Tue               >o<>o<|                  >o<|>o<>o<      ___/[][]\\>o<>o<
  +4 -6        ^^^   ^ >o<|          :       >o<|>o<>o<      [=(O)=====(O)=>
  3 left   ^   ^   ^   >o<|                  >o<|>o<>o< ~  "The horn is no use."
  Wed      >o<>o<>o<>o<>o<|         >o<>o<>o<>o<|>o<>o< ~~   >o</[][]\\>o<>o<
  +14 -6   >o<>o<>o<>o<>o<|         >o<>o<>o<>o<|>o<>o<~     [=(O)=====(O)=>
  11 left   ^^>o<>o<>o<>o<|            >o<>o<>o<|>o<>o<    "A peso each to go."
  Thu       ^   ^      >o<|               >#<>#<|>o<>o<      >#</[][]\\>#<>#<
  +1 -6              ^^^  |          :    >#<>#<|>o<>o< ~    [=(O)=====(O)=>
  6 left       ^^^   ^   ^|               >o<>#<|>o<>o< ~~ "Not the wipers!"
  Fri      ^   ^   ^      |                     |>o<>o<~     - ___/[][]\\______
  +0 -6      ^          ^^|          :          |>o<>o<      = [=(O)=====(O)=>
  clear           ^^^   ^ |                     |>o<>o<    "She starts!"

  8 crabs were waiting and 22 arrived: 30 in the sea, 0 on the road.
  At 6 a day, the sedan moved on 1 of 5 days.
  Longest jam: 4 days, from Mon, when 8 crabs were waiting and 3 arrived.
  Smallest daily pace that would have kept him moving: 14
  """

test "a backlog is red on the first day, and isn't among its arrivals" with scenarios {
  with_tool(() => {
    run = run_command("--pace 6 --backlog 8", input: "Mon 3\nTue 4\nWed 14\nThu 1\nFri 0\n")
    expect run == CommandResult { stdout: "{backlog_chart}\n" }
  })
}

const one_waiting_chart = """
  CRABS ON THE ROAD
  >o< came today   >#< waited overnight   Each is 1 crab.

  +in -out  forest        | road                | sea
  day 1           ^^^  >o<|                     |>o< ~~ ~    - ___/[][]\\______
  +2 -3     ^^^   ^   ^>o<|          :          |>o<~   ~~   = [=(O)=====(O)=>
  clear     ^   ^         |                     |>o<   ~   "Havana by lunch!"
  day 2          >o<>o<>o<|               >o<>o<|>o<>o<        ___/[][]\\>o<___
  +9 -5        ^^>o<>o<>o<|          :       >o<|>o<>o<        [=(O)=====(O)=>
  4 left   ^   ^ >o<>o<>o<|                  >o<|>o< ~~ ~  "Five minutes, tops."
  day 3      ^         >o<|                  >o<|>o<>o< ~~     ___/[][]\\>o<>o<
  +3 -5           ^^^  >o<|          :       >o<|>o<>o<~       [=(O)=====(O)=>
  2 left    ^^^   ^   ^>o<|                     |>o<       "The horn is no use."

  1 crab was waiting and 14 arrived: 13 in the sea, 2 on the road.
  At 5 a day, the sedan moved on 1 of 3 days.
  Longest jam: 2 days so far, from day 2, when 9 crabs arrived.
  Smallest daily pace that would have kept him moving: 9
  """

test "one crab was waiting, and the jam came later" with scenarios {
  with_tool(() => {
    run = run_command("--pace 5 --backlog 1", input: "2 9 3\n")
    expect run == CommandResult { stdout: "{one_waiting_chart}\n" }
  })
}

const late_backlog_chart = """
  CRABS ON THE ROAD
  >o< came today   >#< waited overnight   >!< late   Each is up to 2 crabs.

  +in -out  forest        | road                | sea
  Mon             ^^^  >o<|               >#<>#<|>o< ~~ ~    ___/[][]\\>#<___
  +1 -4     ^^^   ^   ^   |          :    >o<>#<|>o<~   ~~   [=(O)=====(O)=>
  8 left    ^   ^         |                  >#<|      ~   "Five minutes, tops."
  Tue                ^^^  |                  >!<|>o<         ___/[][]\\>#<>#<
  +0 -4        ^^^   ^   ^|          :       >!<|>o< ~       [=(O)=====(O)=>
  3/4 late ^   ^   ^      |                     |~   ~~ ~  "The horn is no use."
  Wed        ^          ^^|                     |>o<~   ~~   - ___/[][]\\______
  +0 -4           ^^^   ^ |          :          |>o<   ~     = [=(O)=====(O)=>
  clear     ^^^   ^   ^   |                     | ~        "She starts!"
  Thu       ^   ^      >o<|                     |>o< ~         - ___/[][]\\______
  +2 -2              ^^^  |          :          |~   ~~ ~      = [=(O)=====(O)=>
  clear        ^^^   ^   ^|                     |   ~   ~~ "Havana by lunch!"
  Fri      ^   ^ >o<>o<>o<|            >o<>o<>o<|>o<   ~         ___/[][]\\>o<___
  +18 -4     ^   >o<>o<>o<|          :    >o<>o<|>o<             [=(O)=====(O)=>
  14 left        >o<>o<>o<|               >o<>o<| ~~ ~     "After you, señora."

  11 crabs were waiting and 21 arrived: 18 in the sea, 14 on the road.
  At 4 a day, the sedan moved on 2 of 5 days.
  Longest jam: 2 days, from Mon, when 11 crabs were waiting and 1 arrived.
  Within 2 days: 15 crossed on time (83%) and 3 crossed late.
  Still on the road: 8 will cross on time and 6 late, the last in 4 days.
  Longest wait: 4 days, for crabs from Fri.
  Smallest daily pace with no crab late: 6
  Smallest daily pace that would have kept him moving: 18
  """

test "a backlog grows late, though a later day waits longer" with scenarios {
  with_tool(() => {
    run = run_command(
      "--pace 4 --backlog 11 --within 2",
      input: "Mon 1\nTue 0\nWed 0\nThu 2\nFri 18\n",
    )
    expect run == CommandResult { stdout: "{late_backlog_chart}\n" }
  })
}

const tied_wait_chart = """
  CRABS ON THE ROAD
  >o< came today   >#< waited overnight   >!< late   Each is up to 2 crabs.

  +in -out    forest        | road                | sea
  2027-01-04        ^^^   ^ |               >#<>#<|>o< ~~ ~    ___/[][]\\>#<___
  +0 -5       ^^^   ^   ^   |          :    >#<>#<|>o<~   ~~   [=(O)=====(O)=>
  11 left     ^   ^         |               >#<>#<|>o<   ~   "Five minutes, tops."
  2027-01-05           ^^>o<|               >o<>#<|>o<         ___/[][]\\>#<>#<
  +1 -5          ^^^   ^   ^|          :       >#<|>o< ~       [=(O)=====(O)=>
  7 left     ^   ^   ^      |                  >#<|>o< ~~ ~  "The horn is no use."
  2027-01-06   ^          ^^|                  >!<|>o<~   ~~   ___/[][]\\>#<>#<
  +0 -5             ^^^   ^ |          :          |>o<   ~     [=(O)=====(O)=>
  1/2 late    ^^^   ^   ^   |                     |>o<       "A peso each to go."
  2027-01-07  ^   ^      >o<|                     |>o< ~       - ___/[][]\\______
  +2 -4                ^^^  |          :          |>o< ~~ ~    = [=(O)=====(O)=>
  clear          ^^^   ^   ^|                     |   ~   ~~ "She starts!"
  2027-01-08 ^  >o<>o<>o<>o<|            >o<>o<>o<|>o<   ~       ___/[][]\\>o<___
  +23 -5       ^>o<>o<>o<>o<|          : >o<>o<>o<|>o<           [=(O)=====(O)=>
  18 left       >o<>o<>o<>o<|            >o<>o<>o<|>o< ~     "After you, señora."

  16 crabs were waiting and 26 arrived: 24 in the sea, 18 on the road.
  At 5 a day, the sedan moved on 1 of 5 days.
  Longest jam: 3 days, from 2027-01-04, when 16 crabs were waiting and 0 arrived.
  Within 3 days: 23 crossed on time (95%) and 1 crossed late.
  Still on the road: 15 will cross on time and 3 late, the last in 4 days.
  Longest wait: 4 days, for crabs from before 2027-01-04.
  Smallest daily pace with no crab late: 6
  Smallest daily pace that would have kept him moving: 23
  """

test "a backlog's wait wins a tie" with scenarios {
  with_tool(() => {
    scenarios.write_file(
      "orders.csv",
      "2027-01-04,0\n2027-01-05,1\n2027-01-06,0\n2027-01-07,2\n2027-01-08,23\n",
    )
    run = run_command("--pace 5 --backlog 16 --within 3 orders.csv")
    expect run == CommandResult { stdout: "{tied_wait_chart}\n" }
  })
}

const stuck_backlog_chart = """
  CRABS ON THE ROAD
  >o< came today   >#< waited overnight   Each is up to 135 crabs.

  +in -out   forest        | road                | sea
  Mon              ^^^   ^ |            >#<>#<>#<|~   ~~ ~    ___/[][]\\>#<___
  +0 -0      ^^^   ^   ^   |          : >#<>#<>#<|   ~   ~~   [=(O)=====(O)=>
  1200 left  ^   ^         |            >#<>#<>#<|      ~   "Five minutes, tops."
  Tue          >o<>o<>o<>o<|>o<>o<>o<>o<>#<>#<>#<| ~          ___/[][]\\>#<>#<
  +1500 -0     >o<>o<>o<>o<|>o<>o<>o<>o<>#<>#<>#<| ~~ ~       [=(O)=====(O)=>
  2700 left ^  >o<>o<>o<>o<|>o<>o<>o<>o<>#<>#<>#<|~   ~~ ~  "The horn is no use."

  1,200 crabs were waiting and 1,500 arrived: 0 in the sea, 2,700 on the road.
  At 0 a day, the sedan moved on 0 of 2 days.
  Longest jam: 2 days so far, from Mon, when 1,200 crabs were waiting and 0 arrived.
  Smallest daily pace that would have kept him moving: 1,500
  """

test "at a pace of 0, a backlog stays on the road" with scenarios {
  with_tool(() => {
    run = run_command("--pace 0 --backlog 1200", input: "Mon 0\nTue 1500\n")
    expect run == CommandResult { stdout: "{stuck_backlog_chart}\n" }
  })
}

const backlog_sample_chart = """
  CRABS ON THE ROAD
  >o< came today   >#< waited overnight   Each is up to 3 crabs.

  +in -out  forest        | road                | sea
  Sun 1           ^^^  >o<|               >o<>#<|>o<>o< ~    ___/[][]\\>#<___
  +7 -12    ^^^   ^   ^>o<|          :    >o<>#<|>o<~   ~~   [=(O)=====(O)=>
  15 left   ^   ^      >o<|               >o<>#<|>o<   ~   "Five minutes, tops."
  Mon 2    >o<>o<>o<>o<>o<|   >o<>o<>o<>o<>o<>#<|>o<>o<      ___/[][]\\>#<>#<
  +43 -12  >o<>o<>o<>o<>o<|      >o<>o<>o<>o<>o<|>o< ~       [=(O)=====(O)=>
  46 left  >o<>o<>o<>o<>o<|      >o<>o<>o<>o<>o<|>o< ~~ ~  "The horn is no use."
  Tue 3      ^         >o<|      >o<>#<>#<>#<>#<|>o<>o< ~~   >#</[][]\\>#<>#<
  +9 -12          ^^^  >o<|      >o<>#<>#<>#<>#<|>o<   ~     [=(O)=====(O)=>
  43 left   ^^^   ^   ^>o<|      >o<>#<>#<>#<>#<|>o<       "A peso each to go."
  Wed 4     ^   ^   >o<>o<|      >o<>#<>#<>#<>#<|>o<>o<      >#</[][]\\>#<>#<
  +10 -12            ^^>o<|      >o<>#<>#<>#<>#<|>o< ~~ ~    [=(O)=====(O)=>
  41 left      ^^^   ^ >o<|      >o<>o<>#<>#<>#<|>o<~   ~~ "Not the wipers!"
  Thu 5    ^   ^   ^   >o<|      >o<>#<>#<>#<>#<|>o<>o<~     >#</[][]\\>#<>#<
  +9 -12     ^         >o<|         >o<>#<>#<>#<|>o<         [=(O)=====(O)=>
  38 left         ^^^  >o<|         >o<>#<>#<>#<|>o< ~     "Engine's off."
  Fri 6     ^^^   ^ >o<>o<|      >o<>o<>#<>#<>#<|>o<>o< ~    >#</[][]\\>#<>#<
  +10 -12   ^   ^      >o<|         >o<>#<>#<>#<|>o<~   ~~   [=(O)=====(O)=>
  36 left            ^^>o<|         >o<>#<>#<>#<|>o<   ~   "They've wed by now."
  Sat 7        ^^^   ^ >o<|         >o<>#<>#<>#<|>o<>o<      >#</[][]\\>#<>#<
  +9 -12   ^   ^   ^   >o<|         >o<>#<>#<>#<|>o< ~       [=(O)=====(O)=>
  33 left    ^         >o<|            >o<>#<>#<|>o< ~~ ~  "Forward my mail."
  Sun 8           ^^>o<>o<|         >o<>#<>#<>#<|>o<>o< ~~   >#</[][]\\>#<>#<
  +10 -12   ^^^   ^   ^>o<|         >o<>o<>#<>#<|>o<   ~     [=(O)=====(O)=>
  31 left   ^   ^      >o<|            >o<>#<>#<|>o<       "It's their car now."
  Mon 9              ^^>o<|         >o<>#<>#<>#<|>o<>o<      >#</[][]\\>#<>#<
  +8 -12       ^^^   ^ >o<|          : >o<>#<>#<|>o< ~~ ~    [=(O)=====(O)=>
  27 left  ^   ^   ^   >o<|            >o<>#<>#<|>o<~   ~~ "I planted tomatoes."
  Tue 10     ^         >o<|            >o<>#<>#<|>o<>o<~     >#</[][]\\>#<>#<
  +8 -12          ^^^  >o<|          : >o<>#<>#<|>o<         [=(O)=====(O)=>
  23 left   ^^^   ^   ^>o<|               >o<>#<|>o< ~     "We play dominoes."
  Wed 11    ^   ^   >o<>o<|            >o<>#<>#<|>o<>o< ~    >#</[][]\\>#<>#<
  +11 -12            ^^>o<|          : >o<>o<>#<|>o<~   ~~   [=(O)=====(O)=>
  22 left      ^^^   ^ >o<|               >o<>#<|>o<   ~   "What was Havana?"
  Thu 12   ^   ^   ^   >o<|            >o<>#<>#<|>o<>o<      >#</[][]\\>#<>#<
  +7 -12     ^         >o<|          :    >o<>#<|>o< ~       [=(O)=====(O)=>
  17 left         ^^^  >o<|               >o<>#<|>o< ~~ ~  "I walk sideways."
  Fri 13    ^^^   ^   ^>o<|               >o<>#<|>o<>o< ~~   >#</[][]\\>#<>#<
  +8 -12    ^   ^      >o<|          :    >o<>#<|>o<   ~     [=(O)=====(O)=>
  13 left            ^^>o<|                  >o<|>o<       "We live here."
  Sat 14       ^^^  >o<>o<|               >o<>#<|>o<>o<      >o</[][]\\>#<>o<
  +10 -12  ^   ^   ^   >o<|          :    >o<>o<|>o< ~~ ~    [=(O)=====(O)=>
  11 left    ^         >o<|                  >o<|>o<~   ~~ "I molt on Tuesday."

  20 crabs were waiting and 159 arrived: 168 in the sea, 11 on the road.
  At 12 a day, the sedan moved on 0 of 14 days.
  Longest jam: 14 days so far, from Sun 1, when 20 crabs were waiting and 7 arrived.
  Smallest daily pace that would have kept him moving: 43
  """

test "the sample takes a backlog" with scenarios {
  with_tool(() => {
    run = run_command("--sample --backlog 20")
    expect run == CommandResult { stdout: "{backlog_sample_chart}\n" }
  })
}

const no_backlog_chart = """
  CRABS ON THE ROAD
  >o< came today   >#< waited overnight   Each is 1 crab.

  +in -out  forest        | road                | sea
  Mon            >o<>o<>o<|                  >o<|>o<>o< ~    ___/[][]\\>o<___
  +9 -6     ^^^  >o<>o<>o<|          :       >o<|>o<>o< ~~   [=(O)=====(O)=>
  3 left    ^   ^>o<>o<>o<|                  >o<|>o<>o<~   "Five minutes, tops."
  Tue                ^^>o<|                     |>o<>o<      - ___/[][]\\______
  +2 -5        ^^^   ^ >o<|          :          |>o<>o<      = [=(O)=====(O)=>
  clear    ^   ^   ^      |                     |>o< ~~ ~  "She starts!"

  11 crabs arrived: 11 in the sea, 0 on the road.
  At 6 a day, the sedan moved on 1 of 2 days.
  Longest jam: 1 day, from Mon, when 9 crabs arrived.
  Smallest daily pace that would have kept him moving: 9
  """

test "a backlog of 0 is never mentioned" with scenarios {
  with_tool(() => {
    run = run_command("--pace 6 --backlog 0", input: "Mon 9\nTue 2\n")
    expect run == CommandResult { stdout: "{no_backlog_chart}\n" }
  })
}

const already_late_chart = """
  CRABS ON THE ROAD
  >o< came today   >#< waited overnight   >!< late   Each is 1 crab.

  +in -out  forest        | road                | sea
  Mon             ^^>o<>o<|                  >!<|>o<>o< ~    ___/[][]\\>o<___
  +5 -6     ^^^   ^ >o<>o<|          :       >!<|>o<>o< ~~   [=(O)=====(O)=>
  2/2 late  ^   ^      >o<|                     |>o<>o<~   "Five minutes, tops."
  Tue                ^^>o<|                     |>o<>o<      - ___/[][]\\______
  +2 -4        ^^^   ^ >o<|          :          |>o< ~       = [=(O)=====(O)=>
  clear    ^   ^   ^      |                     |>o< ~~ ~  "She starts!"

  3 crabs were waiting and 7 arrived: 10 in the sea, 0 on the road.
  At 6 a day, the sedan moved on 1 of 2 days.
  Longest jam: 1 day, from Mon, when 3 crabs were waiting and 5 arrived.
  Within 0 days: 5 crossed on time (50%) and 5 crossed late.
  Longest wait: 1 day, for crabs from before Mon.
  Smallest daily pace with no crab late: none, since the backlog is already late.
  Smallest daily pace that would have kept him moving: 8
  """

test "within 0 days, no pace saves a backlog" with scenarios {
  with_tool(() => {
    expect run_command("--pace 6 --backlog 3 --within 0", input: "Mon 5\nTue 2\n")
      == CommandResult { stdout: "{already_late_chart}\n" }
  })
}
