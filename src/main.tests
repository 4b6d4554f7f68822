// These tests run the real main on a simulated machine, and check its options. Three more files do
// the same for the rest: refusals.tests, drawn_charts.tests and whole_charts.tests.
import server/scenarios { run_command }

const week = "Mon 20\nTue 4\nWed 4\nThu 4\nFri 1\n"

pub fn with_tool(scene: fn()) {
  scenarios.run(main, autostart: false, files: [("week", week)], scene)
}

test "the last line gives the smallest pace" with scenarios {
  with_tool(() => {
    run = run_command("--pace 7 week")
    expect run.exit_code == 0 and run.stderr == ""
    expect run.stdout.ends_with("\nSmallest daily pace that would have kept him moving: 20\n")
    expect run_command("-p 7", input: week) == run
    expect run_command("-p 7 -", input: week.replace("\n", "\r\n")) == run
  })
}

test "the pace has to be a whole number from 0 up" with scenarios {
  with_tool(() => {
    run = run_command(each("week", "week -p -1", "week -p 2.5"))
    expect run.exit_code == 2 and run.stdout == "" and run.stderr.contains("--pace")
  })
}

test "a promise has to be a whole number of days from 0 up" with scenarios {
  with_tool(() => {
    days = each("-1", "2.5", "two", "1d", "1,000", "9223372036854775808", "")
    run = run_command("--pace 12 --within {days}", input: "8 40 9\n")
    expect run.exit_code == 2 and run.stdout == "" and run.stderr.contains("--within")
  })
}

test "a backlog has to be a whole number from 0 up" with scenarios {
  with_tool(() => {
    backlog = each("-1", "2.5", "two", "1,000", "9223372036854775808", "")
    run = run_command("--pace 6 --backlog {backlog}", input: "8 40 9\n")
    expect run.exit_code == 2 and run.stdout == "" and run.stderr.contains("--backlog")
  })
}

test "a negative number is refused in the same words for each option" with scenarios {
  with_tool(() => {
    option = each("--pace", "--within", "--backlog")
    expect run_command("--sample {option} -1").stderr
      == "crabs: {option}: can't be negative (see --help)\n"
  })
}

fn has_color(arguments: Str, has_terminal: Bool) -> Bool {
  run = run_command(arguments, has_terminal: has_terminal)
  expect run.exit_code == 0
  run.stdout.has(0x1b)
}

test "color is for terminals, unless it's asked for or turned off" with scenarios {
  with_tool(() => {
    expect has_color("TERM=xterm week -p 7", has_terminal: true)
    expect has_color("week -p 7 --color on", has_terminal: false)
    expect not has_color("TERM=xterm week -p 7", has_terminal: false)
    expect not has_color("TERM=xterm NO_COLOR=1 week -p 7", has_terminal: true)
    expect not has_color("TERM=xterm week -p 7 --color off", has_terminal: true)
  })
}

test "the sample needs no input, and takes a seed and a pace" with scenarios {
  with_tool(() => {
    usual = run_command("--sample")
    expect usual.exit_code == 0 and usual.stdout.contains("At 12 a day")
    expect run_command("--sample --seed {default_seed}") == usual
    expect run_command("--sample --seed -7").stdout != usual.stdout
    expect run_command("--sample -p 45").stdout.contains("moved on 14 of 14 days")
  })
}

test "options that would be ignored are refused" with scenarios {
  with_tool(() => {
    run = run_command(each("--sample week", "week -p 7 --seed 2"))
    expect run.exit_code == 2 and run.stdout == "" and run.stderr.contains("--sample")
  })
}
