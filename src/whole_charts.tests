// Runs the real main, and compares all that it prints with a file in charts/, letter for letter.
import server/scenarios { CommandResult, run_command }
import ./main { with_tool }

const charts = embed "charts/"

fn check_prints(chart: Str, arguments: Str, input: Str = "", file: (Str, Str)? = none) {
  (_, contents) = charts.first_where(((name, _)) => name == chart) else panic("no such chart")
  with_tool(() => {
    if file is some((name, counts)) { scenarios.write_file(name, counts) }
    expect run_command(arguments, input: input) == CommandResult { stdout: contents.utf8_lossy() }
  })
}

// The counts alone

test "the chart in the README is what's printed" with scenarios {
  check_prints("week.txt", "--pace 6", "Mon 15\nTue 4\nWed 5\nThu 4\nFri 1\n")
}

test "labels that are closed off, or have no number by itself, are charted" with scenarios {
  check_prints("labeled.txt", "--pace 12", "Jan 5: 7\nJan 6,20\nWeek 1\t3\nQ1 7\n2027-01-09 4\n")
}

test "a line of two counts is two days, among lines of another length" with scenarios {
  check_prints("runs.txt", "--pace 12", "8, 20, 9,\n7 6\n")
}

test "skipped dates, repeated times, indented runs and comments are charted" with scenarios {
  input = "#Notes;1,200\n2026-12-31,8\n2027-01-04\t40\n09:30,120\n09:30,110\n\t9,7,3\n"
  check_prints("timed.txt", "--pace 100", input)
}

test "a chart in color has just these codes" with scenarios {
  check_prints("in_color.txt", "--pace 3 --color on", "Mon 8\nTue 2\nWed 0\nThu 1\n")
}

test "another seed gives another sample" with scenarios {
  check_prints("other_sample.txt", "--sample --seed 17 --pace 11")
}

test "a file may mix each kind of line, with a byte-order mark and CR LF" with scenarios {
  counts = "\u{feff}# orders\r\nWednesday, January 6th: 9\r\nThu,4\r\nFri\t0\r\n\r\n12 3 0"
  check_prints("mixed_file.txt", "-p 6 orders.txt", file: ("orders.txt", counts))
}

// With a promise

test "the README's chart of late crabs is what's printed" with scenarios {
  check_prints("late_week.txt", "--within 1 --pace 6", "Mon 20\nTue 4\nWed 5\nThu 1\nFri 16\n")
}

test "the sample takes a promise" with scenarios {
  check_prints("late_sample.txt", "--within 2 --sample")
}

test "within 0 days, yellow crabs are late too" with scenarios {
  check_prints("same_day.txt", "--within 0 --pace 3", "8 2 0 0\n")
}

test "a spike on the last day can't hide" with scenarios {
  file = ("orders.csv", "2027-01-04,300\n2027-01-05,0\n2027-01-06,2500\n")
  check_prints("last_day_spike.txt", "--within 3 --pace 400 orders.csv", file: file)
}

test "at a pace of 0, crabs grow late and never cross" with scenarios {
  check_prints("no_pace.txt", "--within 1 --pace 0", "2 0 3\n")
}

test "a promise that's kept has no wait to name" with scenarios {
  check_prints("kept_promise.txt", "--within 2 --pace 5", "5 0 4\n")
}

test "a wait of trillions of days is exact" with scenarios {
  check_prints("long_wait.txt", "--within 1000000000000 --pace 1", "3000000000000\n")
}

// With a backlog

test "a backlog is red on the first day, and isn't among its arrivals" with scenarios {
  check_prints("backlog.txt", "--pace 6 --backlog 8", "Mon 3\nTue 4\nWed 14\nThu 1\nFri 0\n")
}

test "one crab was waiting, and the jam came later" with scenarios {
  check_prints("one_waiting.txt", "--pace 5 --backlog 1", "2 9 3\n")
}

test "at a pace of 0, a backlog stays on the road" with scenarios {
  check_prints("stuck_backlog.txt", "--pace 0 --backlog 1200", "Mon 0\nTue 1500\n")
}

test "the sample takes a backlog" with scenarios {
  check_prints("backlog_sample.txt", "--sample --backlog 20")
}

test "a backlog of 0 is never mentioned" with scenarios {
  check_prints("no_backlog.txt", "--pace 6 --backlog 0", "Mon 9\nTue 2\n")
}

// With both

test "a backlog grows late, though a later day waits longer" with scenarios {
  input = "Mon 1\nTue 0\nWed 0\nThu 2\nFri 18\n"
  check_prints("late_backlog.txt", "--pace 4 --backlog 11 --within 2", input)
}

test "a backlog's wait wins a tie" with scenarios {
  file = ("orders.csv", "2027-01-04,0\n2027-01-05,1\n2027-01-06,0\n2027-01-07,2\n2027-01-08,23\n")
  check_prints("tied_wait.txt", "--pace 5 --backlog 16 --within 3 orders.csv", file: file)
}

test "within 0 days, no pace saves a backlog" with scenarios {
  check_prints("already_late.txt", "--pace 6 --backlog 3 --within 0", "Mon 5\nTue 2\n")
}
