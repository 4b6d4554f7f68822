// Runs the real main on input that it should refuse, and checks the message and the exit code.
import server/scenarios { CommandResult, run_command }
import ./main { with_tool }
import ./problem { Problem }

test "bad input is refused, and nothing is drawn" with scenarios {
  with_tool(() => {
    expect run_command("-p 7", input: "Mon 3\n\nTue 1,200\nWed 4\n")
      == CommandResult { exit_code: 1, stderr: "crabs: line 3: {Problem.unclear_comma.message}\n" }

    expect run_command("-p 7", input: "# nothing\n")
      == CommandResult { exit_code: 1, stderr: "crabs: the input has no counts\n" }
    expect run_command("-p 7 lost")
      == CommandResult { exit_code: 2, stderr: "crabs: \"lost\": no such file or folder\n" }
  })
}

test "a file whose lines end in a bare CR isn't charted as one day" with scenarios {
  with_tool(() => {
    expect run_command("-p 7", input: "Mon,3\rTue,40\rWed,5\r") == CommandResult {
      exit_code: 1,
      stderr: "crabs: line 1: {Problem.odd_line_ending.message}\n",
    }
  })
}

test "the first bad line is named, wherever it is and whatever is wrong" with scenarios {
  with_tool(() => {
    bad: [List<u8>; 4] = [
      copy "Tue lots".bytes,
      copy "1,200".bytes,
      [0xff, ' ', '1'],
      copy "9223372036854775807".bytes,
    ]
    problems: [Problem; 4] = [:bad_count, :unclear_comma, :not_utf8, :counts_overflow]
    kind = each(0..4)
    skipped = each(0, 1, 400)
    input =
      concat(["1 2\n", "\n# note\nMon 3\r\n".repeat(skipped), bad[kind], each("", "\n4\nx\n")])
    expect run_command("-p 7", input: input) == CommandResult {
      exit_code: 1,
      stderr: "crabs: line {3 * skipped + 2}: {problems[kind].message}\n",
    }
  })
}

// Expects exit code 1, no chart, and a message that names the line and has the advice.
fn check_refused(input: Str, line: Int, advice: Str) {
  run = run_command("--pace 12", input: input)
  expect run.exit_code == 1 and run.stdout == ""
  expect run.stderr.starts_with("crabs: line {line}: ") and run.stderr.contains(advice)
}

test "counts don't vanish into a label" with scenarios {
  with_tool(() => {
    check_refused(each("Mon 3 Tue 40 Wed 9\n", "Mon 1 200\n", "Jan 5 7\n"), 1, "`Jan 5: 7`")
    check_refused("2027-01-03,7\n2027-01-04,40,12\n", 2, "`Jan 5: 7`")
  })
}

test "row numbers and dates aren't charted as crabs" with scenarios {
  with_tool(() => {
    check_refused("# day, orders\n\n1,40\n2,9\n3,7\n", 3, "`1: 40`")
    check_refused("20270104\t40\n20270105 9\n", 1, "one count to a line")
  })
}

test "an empty cell doesn't lose a day" with scenarios {
  with_tool(() => {
    check_refused("5 4 3\n30,,0\n", 2, "write 0 for a day with no arrivals")
    check_refused("30\t\t0\t4\n", 1, "write 0 for a day with no arrivals")
  })
}

test "a decimal comma doesn't wipe out a count" with scenarios {
  with_tool(() => {
    check_refused("Mon\t40,00\nTue\t9,00\n", 1, "`Jan 6: 1200`")
    check_refused("Sun 7\n2027-01-04;40,00\n", 2, "`Jan 6: 1200`")
    check_refused("2027-01-04|1,200\n", 1, "`Jan 6: 1200`")
  })
}

test "an export with the newest day first doesn't run backward" with scenarios {
  with_tool(() => {
    check_refused("2027-01-07,0\n2027-01-06,0\n2027-01-05,0\n2027-01-04,40\n", 2, "oldest first")
  })
}

test "two rows for one date don't each get a day's pace" with scenarios {
  with_tool(() => {
    check_refused("2027-01-04,10\n# the late shift\nextra 3\n2027-01-04: 10\n", 4, "one line")
  })
}

test "the thousands don't go missing after a colon" with scenarios {
  with_tool(() => {
    check_refused("2027-01-04:1,200\n2027-01-05:1,350\n", 1, "`Q1: 1200`")
    check_refused(each("Q1:1,200\n", "Mon:40,00\n"), 1, "`Q1: 1200`")
  })
}

test "a spreadsheet's error doesn't vanish" with scenarios {
  with_tool(() => {
    check_refused("20\n#N/A\n20\n", 2, "write the count")
    check_refused("#N/A\t40\t9\n", 1, "write the count")
  })
}

table InputLine | text: Str    | counts: Int | is_pair: Bool {
  blank         | " "          | 0           | false
  comment       | "# 1,40"     | 0           | false
  comma_pair    | "1,40"       | 2           | true
  tab_pair      | "2\t9"       | 2           | true
  space_pair    | "20270104 7" | 2           | true
  padded_pair   | ", 0, 0,"    | 2           | true
  single        | "5"          | 1           | false
  triple        | "8 40 9"     | 3           | false
  four          | "1 2 3 4"    | 4           | false
  labeled       | "Mon,40"     | 1           | false
  numbered      | "1: 40"      | 1           | false
}

fn check_columns(lines: [InputLine]) {
  input = lines.map(line => "{line.text}\n").join("")
  first = lines.find_where(line => line.counts > 0) else return
  counted = lines.filter(line => line.counts > 0)
  if counted.size >= 2 and counted.all(line => line.is_pair) {
    check_refused(input, first + 1, "`1: 40`")
  } else {
    run = run_command("--pace 12", input: input)
    expect run.exit_code == 0 and run.stdout.contains(" of {lines.sum(line => line.counts)} day")
  }

  // Any other fault is reported instead.
  check_refused("{input}3,x\n", lines.size + 1, "expected whole numbers")
}

type InputLines = List<InputLine> where it.size <= 6

test "two columns of numbers are refused, and any other mix is charted whole" (lines: InputLines)
    with scenarios {
  with_tool(() => {
    check_columns(lines)

    // A drawn mix seldom has only pairs, or just one other line among them.
    pairs = lines.filter(line => line.is_pair or line.counts == 0)
    check_columns(pairs)
    for line in lines { check_columns(pairs + [line] + pairs) }
  })
}

test "a backlog with no counts is refused" with scenarios {
  with_tool(() => {
    expect run_command("--pace 6 --backlog 8", input: each("", "# nothing\n", "# nothing yet\n\n"))
      == CommandResult { exit_code: 1, stderr: "crabs: the input has no counts\n" }
  })
}

test "a backlog and the counts can't add up to more than the largest Int" with scenarios {
  with_tool(() => {
    message = "--backlog and the counts add up to more than 9,223,372,036,854,775,807"
    expect run_command("--pace 6 --backlog {Int.max_value() - 3}", input: "1\n2\n1\n")
      == CommandResult { exit_code: 1, stderr: "crabs: line 3: {message}\n" }

    // The usual sample has 159 crabs.
    expect run_command("--sample --backlog {Int.max_value() - 159}").exit_code == 0
    expect run_command("--sample --backlog {Int.max_value() - 158}")
      == CommandResult { exit_code: 2, stderr: "crabs: {message}\n" }
  })
}

test "a file that's missing isn't made up for by standard input" with scenarios {
  with_tool(() => {
    expect run_command("--pace 6 orders.txt", input: "8 40 9\n")
      == CommandResult { exit_code: 2, stderr: "crabs: \"orders.txt\": no such file or folder\n" }
  })
}

test "input that breaks two rules gets the message of the first that's tried" with scenarios {
  with_tool(() => {
    check_refused("Sun 7\nMon\t1,200 # was 12\n", 2, "a comma could join one number or divide two")
    check_refused("1,40\n2,9\nWed 7 # was 12\n", 3, "a # after a number could start a comment")

    message = "--backlog and the counts add up to more than 9,223,372,036,854,775,807"
    input = "2027-01-04,1\n2027-01-05,2\n2027-01-05,1\n"
    expect run_command("--pace 6 --backlog 9223372036854775804", input: input)
      == CommandResult { exit_code: 1, stderr: "crabs: line 3: {message}\n" }
  })
}
