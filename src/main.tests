// These tests run the real main on a simulated machine.
import server/scenarios { CommandResult, run_command }
import ./page

const week = "Mon 20\nTue 4\nWed 4\nThu 4\nFri 1\n"

// The other files that run main use this too.
pub fn with_tool(scene: fn()) {
  scenarios.run(main, autostart: false, files: [("week", week)], scene)
}

test "the last line gives the smallest pace" with scenarios {
  with_tool(() => {
    run = run_command("--pace 7 week")
    expect run.exit_code == 0 and run.stderr == ""
    expect run.stdout.ends_with("\nSmallest daily pace that would have kept him moving: 20\n")
    expect run_command("-p 7", input: week) == run
    expect run_command("-p 7 -", input: week.replace("\n", "\r\n")) == run
  })
}

test "bad input is refused, and nothing is drawn" with scenarios {
  with_tool(() => {
    expect run_command("-p 7", input: "Mon 3\n\nTue 1,200\nWed 4\n") == CommandResult {
      exit_code: 1,
      stderr: "crabs: line 3: {migration.Problem.unclear_comma.message}\n",
    }

    expect run_command("-p 7", input: "# nothing\n")
      == CommandResult { exit_code: 1, stderr: "crabs: the input has no counts\n" }
    expect run_command("-p 7 lost")
      == CommandResult { exit_code: 2, stderr: "crabs: \"lost\": no such file or folder\n" }
  })
}

test "a file whose lines end in a bare CR isn't charted as one day" with scenarios {
  with_tool(() => {
    expect run_command("-p 7", input: "Mon,3\rTue,40\rWed,5\r") == CommandResult {
      exit_code: 1,
      stderr: "crabs: line 1: {migration.Problem.odd_line_ending.message}\n",
    }
  })
}

test "the first bad line is named, wherever it is and whatever is wrong" with scenarios {
  with_tool(() => {
    bad: [List<u8>; 4] = [
      copy "Tue lots".bytes,
      copy "1,200".bytes,
      [0xff, ' ', '1'],
      copy "9223372036854775807".bytes,
    ]
    problems: [migration.Problem; 4] = [:bad_count, :unclear_comma, :not_utf8, :too_many]
    kind = each(0..4)
    skipped = each(0, 1, 400)
    input =
      concat(["1 2\n", "\n# note\nMon 3\r\n".repeat(skipped), bad[kind], each("", "\n4\nx\n")])
    expect run_command("-p 7", input: input) == CommandResult {
      exit_code: 1,
      stderr: "crabs: line {3 * skipped + 2}: {problems[kind].message}\n",
    }
  })
}

// Expects exit code 1, no chart, and a message that names the line and has the advice.
fn check_refused(input: Str, line: Int, advice: Str) {
  run = run_command("--pace 12", input: input)
  expect run.exit_code == 1 and run.stdout == ""
  expect run.stderr.starts_with("crabs: line {line}: ") and run.stderr.contains(advice)
}

test "counts don't vanish into a label" with scenarios {
  with_tool(() => {
    check_refused(each("Mon 3 Tue 40 Wed 9\n", "Mon 1 200\n", "Jan 5 7\n"), 1, "`Jan 5: 7`")
    check_refused("2027-01-03,7\n2027-01-04,40,12\n", 2, "`Jan 5: 7`")
  })
}

test "row numbers and dates aren't charted as crabs" with scenarios {
  with_tool(() => {
    check_refused("# day, orders\n\n1,40\n2,9\n3,7\n", 3, "`1: 40`")
    check_refused("20270104\t40\n20270105 9\n", 1, "one count to a line")
  })
}

test "an empty cell doesn't lose a day" with scenarios {
  with_tool(() => {
    check_refused("5 4 3\n30,,0\n", 2, "write 0 for a day with no arrivals")
    check_refused("30\t\t0\t4\n", 1, "write 0 for a day with no arrivals")
  })
}

test "a decimal comma doesn't wipe out a count" with scenarios {
  with_tool(() => {
    check_refused("Mon\t40,00\nTue\t9,00\n", 1, "`Jan 6: 1200`")
    check_refused("Sun 7\n2027-01-04;40,00\n", 2, "`Jan 6: 1200`")
    check_refused("2027-01-04|1,200\n", 1, "`Jan 6: 1200`")
  })
}

test "an export with the newest day first doesn't run backward" with scenarios {
  with_tool(() => {
    check_refused("2027-01-07,0\n2027-01-06,0\n2027-01-05,0\n2027-01-04,40\n", 2, "oldest first")
  })
}

test "two rows for one date don't each get a day's pace" with scenarios {
  with_tool(() => {
    check_refused("2027-01-04,10\n# the late shift\nextra 3\n2027-01-04: 10\n", 4, "one line")
  })
}

test "the thousands don't go missing after a colon" with scenarios {
  with_tool(() => {
    check_refused("2027-01-04:1,200\n2027-01-05:1,350\n", 1, "`Q1: 1200`")
    check_refused(each("Q1:1,200\n", "Mon:40,00\n"), 1, "`Q1: 1200`")
  })
}

test "a spreadsheet's error doesn't vanish" with scenarios {
  with_tool(() => {
    check_refused("20\n#N/A\n20\n", 2, "write the count")
    check_refused("#N/A\t40\t9\n", 1, "write the count")
  })
}

table InputLine | text: Str    | counts: Int | is_pair: Bool {
  blank         | " "          | 0           | false
  comment       | "# 1,40"     | 0           | false
  comma_pair    | "1,40"       | 2           | true
  tab_pair      | "2\t9"       | 2           | true
  space_pair    | "20270104 7" | 2           | true
  padded_pair   | ", 0, 0,"    | 2           | true
  single        | "5"          | 1           | false
  triple        | "8 40 9"     | 3           | false
  four          | "1 2 3 4"    | 4           | false
  labeled       | "Mon,40"     | 1           | false
  numbered      | "1: 40"      | 1           | false
}

fn check_columns(lines: [InputLine]) {
  input = lines.map(line => "{line.text}\n").join("")
  first = lines.find_where(line => line.counts > 0) else return
  counted = lines.filter(line => line.counts > 0)
  if counted.size >= 2 and counted.all(line => line.is_pair) {
    check_refused(input, first + 1, "`1: 40`")
  } else {
    run = run_command("--pace 12", input: input)
    expect run.exit_code == 0 and run.stdout.contains(" of {lines.sum(line => line.counts)} day")
  }

  // Any other fault is reported instead.
  check_refused("{input}3,x\n", lines.size + 1, "expected whole numbers")
}

type InputLines = List<InputLine> where it.size <= 6

test "two columns of numbers are refused, and any other mix is charted whole" (lines: InputLines)
    with scenarios {
  with_tool(() => {
    check_columns(lines)

    // A drawn mix seldom has only pairs, or just one other line among them.
    pairs = lines.filter(line => line.is_pair or line.counts == 0)
    check_columns(pairs)
    for line in lines { check_columns(pairs + [line] + pairs) }
  })
}

test "a lone line of two counts is two days" with scenarios {
  with_tool(() => {
    lone = run_command("--pace 12 --color on", input: "20270104,40\n")
    page.check(lone.stdout, ["day 1", "day 2"], [20270104, 40], 12)
  })
}

test "the pace has to be a whole number from 0 up" with scenarios {
  with_tool(() => {
    run = run_command(each("week", "week -p -1", "week -p 2.5"))
    expect run.exit_code == 2 and run.stdout == "" and run.stderr.contains("--pace")
  })
}

test "a promise has to be a whole number of days from 0 up" with scenarios {
  with_tool(() => {
    days = each("-1", "2.5", "two", "1d", "1,000", "9223372036854775808", "")
    run = run_command("--pace 12 --within {days}", input: "8 40 9\n")
    expect run.exit_code == 2 and run.stdout == "" and run.stderr.contains("--within")
  })
}

test "a backlog has to be a whole number from 0 up" with scenarios {
  with_tool(() => {
    backlog = each("-1", "2.5", "two", "1,000", "9223372036854775808", "")
    run = run_command("--pace 6 --backlog {backlog}", input: "8 40 9\n")
    expect run.exit_code == 2 and run.stdout == "" and run.stderr.contains("--backlog")
  })
}

test "a backlog with no counts is refused" with scenarios {
  with_tool(() => {
    expect run_command("--pace 6 --backlog 8", input: each("", "# nothing\n"))
      == CommandResult { exit_code: 1, stderr: "crabs: the input has no counts\n" }
  })
}

test "a backlog and the counts can't add up to more than the largest Int" with scenarios {
  with_tool(() => {
    message = "--backlog and the counts add up to more than 9,223,372,036,854,775,807"
    expect run_command("--pace 6 --backlog {Int.max_value() - 3}", input: "1\n2\n1\n")
      == CommandResult { exit_code: 1, stderr: "crabs: line 3: {message}\n" }

    // The usual sample has 159 crabs.
    expect run_command("--sample --backlog {Int.max_value() - 159}").exit_code == 0
    expect run_command("--sample --backlog {Int.max_value() - 158}")
      == CommandResult { exit_code: 2, stderr: "crabs: {message}\n" }
  })
}

fn has_color(arguments: Str, has_terminal: Bool) -> Bool {
  run = run_command(arguments, has_terminal: has_terminal)
  expect run.exit_code == 0
  run.stdout.has(0x1b)
}

test "color is for terminals, unless it's asked for or turned off" with scenarios {
  with_tool(() => {
    expect has_color("TERM=xterm week -p 7", has_terminal: true)
    expect has_color("week -p 7 --color on", has_terminal: false)
    expect not has_color("TERM=xterm week -p 7", has_terminal: false)
    expect not has_color("TERM=xterm NO_COLOR=1 week -p 7", has_terminal: true)
    expect not has_color("TERM=xterm week -p 7 --color off", has_terminal: true)
  })
}

test "the sample needs no input, and takes a seed and a pace" with scenarios {
  with_tool(() => {
    usual = run_command("--sample")
    expect usual.exit_code == 0 and usual.stdout.contains("At 12 a day")
    expect run_command("--sample --seed {default_seed}") == usual
    expect run_command("--sample --seed -7").stdout != usual.stdout
    expect run_command("--sample -p 45").stdout.contains("moved on 14 of 14 days")
  })
}

test "the usual sample never changes" with scenarios {
  with_tool(() => {
    week_days = ["Sun", "Mon", "Tue", "Wed", "Thu", "Fri", "Sat"]
    labels = List.filled_by(14, at => "{week_days[at % 7]} {at + 1}")
    counts = [7, 43, 9, 10, 9, 10, 9, 10, 8, 8, 11, 7, 8, 10]
    page.check(run_command("--sample --color on").stdout, labels, counts, 12)
  })
}

test "options that would be ignored are refused" with scenarios {
  with_tool(() => {
    run = run_command(each("--sample week", "week -p 7 --seed 2"))
    expect run.exit_code == 2 and run.stdout == "" and run.stderr.contains("--sample")
  })
}

fn check_chart(counts: [Int], pace: Int, within: Int? = none, backlog: Int = 0) {
  labels = List.filled_by(counts.size, at => "No. {at + 100}")
  input = List.filled_by(counts.size, at => "{labels[at]}: {counts[at]}\n").join("")
  promise = if within is some(days) { " --within {days}" } else { "" }
  waiting = if backlog > 0 { " --backlog {backlog}" } else { "" }
  run = run_command("--pace {pace} --color on{promise}{waiting}", input: input)
  expect run.exit_code == 0 and run.stderr == ""
  page.check(run.stdout, labels, counts, pace, within, backlog)
}

// Counts that are close to the pace make jams that come and go.
type Few = Int where 0 <= it <= 12
type Fortnight = List<Few> where 1 <= it.size <= 14

test "the printed chart shows what happened" (counts: Fortnight, pace: Few) with scenarios {
  with_tool(
    () => for unit in [1, 7, 1_000_003] {
      check_chart(counts.map(count => count * unit), pace * unit)
    }
  )
}

test "so does a long one, whose worst day comes late" with scenarios {
  counts = List.filled_by(120, at => if at == 70 { 150 } else { at * at % 13 })
  with_tool(() => check_chart(counts, each(0, 6, 10, 149, 150)))
}

test "one crab blocks the road, next to the largest counts" with scenarios {
  half = Int.max_value() / 2
  with_tool(() => check_chart([half, half + 1, 0], each(0, half, Int.max_value())))
}

type FewDays = Int where 0 <= it <= 4

test "the printed chart shows who is late" (counts: Fortnight, pace: Few, within: FewDays)
    with scenarios {
  with_tool(
    () => for unit in [1, 7, 1_000_003] {
      check_chart(counts.map(count => count * unit), pace * unit, within)
    }
  )
}

// Takes out of a chart all that a promise should add, and the left column's padding.
fn without_promise(chart: Str) -> List<Text> {
  added = ["Within ", "Still on the road: ", "Longest wait: ", "Smallest daily pace with no "]
  chart.lines().filter(line => not added.any(start => line.starts_with(start))).map(line => {
    var rest = line.replace(">!< late   ", "").replace(">!<", ">o<")
    if rest.contains(" late ") and rest.cut('/') is (_, some(backlog)) {
      rest = backlog.replace(" late ", " left ")
    }

    // A mark hides the face of a crab on the road. The margin is kept whole.
    (coast, margin) = rest.cut_last('|')
    "{coast.replace(">#<", ">o<").words().list().join(" ")}|{margin else ""}"
  })
}

test "a promise changes nothing else" (counts: Fortnight, pace: Few, within: FewDays, backlog: Few)
    with scenarios {
  with_tool(() => {
    input = counts.map(count => "{count}\n").join("")
    for options in ["--pace {pace}", "--pace {pace} --backlog {backlog}"] {
      plain = run_command(options, input: input)
      promised = run_command("{options} --within {within}", input: input)
      expect without_promise(promised.stdout) == without_promise(plain.stdout)
    }
  })
}

test "late crabs are shown in a long chart" with scenarios {
  counts = List.filled_by(120, at => if at == 70 { 150 } else { at * at % 13 })
  with_tool(() => check_chart(counts, each(0, 6, 10), each(0, 9, 200)))
}

test "late crabs are shown next to the largest counts, paces and promises" with scenarios {
  most = Int.max_value()
  half = most / 2
  with_tool(() => check_chart([half, half + 1, 0], each(0, half / 2, half, most), each(0, 1, most)))
}

type Waiting = Int where 1 <= it <= 30

test "the printed chart shows a backlog" (
  counts: Fortnight,
  pace: Few,
  within: FewDays,
  backlog: Waiting,
) with scenarios {
  with_tool(
    () => for unit in [1, 1_000_003] {
      scaled = counts.map(count => count * unit)
      check_chart(scaled, pace * unit, none, backlog * unit)
      check_chart(scaled, pace * unit, within, backlog * unit)
    }
  )
}

test "the largest backlog is shown next to the largest paces and promises" with scenarios {
  most = Int.max_value()
  with_tool(() => check_chart([1, 0, 0], each(0, 1, most / 2, most), each(0, 1, most), most - 1))
}

test "a backlog of 0 changes nothing" (counts: Fortnight, pace: Few, within: FewDays)
    with scenarios {
  with_tool(() => {
    input = counts.map(count => "{count}\n").join("")
    for options in ["-p {pace} --color on", "-p {pace} --within {within}", "--sample"] {
      expect run_command("{options} --backlog 0", input: input)
        == run_command(options, input: input)
    }
  })
}
