// Runs the real main on many counts, and checks each chart by page.tests or against another run.
import server/scenarios { run_command }
import ./fixtures { Backlog, Few, Fortnight }
import ./main { with_tool }
import ./page

fn check_chart(counts: [Int], pace: Int, within: Int? = none, backlog: Int = 0) {
  labels = List.filled_by(counts.size, at => "No. {at + 100}")
  input = List.filled_by(counts.size, at => "{labels[at]}: {counts[at]}\n").join("")
  promise = if within is some(days) { " --within {days}" } else { "" }
  waiting = if backlog > 0 { " --backlog {backlog}" } else { "" }
  run = run_command("--pace {pace} --color on{promise}{waiting}", input: input)
  expect run.exit_code == 0 and run.stderr == ""
  page.check(run.stdout, labels, counts, pace, within, backlog)
}

type FewDays = Int where 0 <= it <= 4

test "the printed chart shows what happened, with and without a promise and a backlog" (
  counts: Fortnight,
  pace: Few,
  within: FewDays,
  waiting: Backlog,
) with scenarios {
  with_tool(() => {
    for unit in [1, 7, 1_000_003] {
      scaled = counts.map(count => count * unit)
      for backlog in [0, waiting * unit] {
        check_chart(scaled, pace * unit, none, backlog)
        check_chart(scaled, pace * unit, within, backlog)
      }
    }
  })
}

test "so does a long one, whose worst day comes late" with scenarios {
  counts = List.filled_by(120, at => if at == 70 { 150 } else { at * at % 13 })
  with_tool(() => check_chart(counts, each(0, 6, 10, 149, 150)))
}

test "one crab blocks the road, next to the largest counts" with scenarios {
  half = Int.max_value() / 2
  with_tool(() => check_chart([half, half + 1, 0], each(0, half, Int.max_value())))
}

// Takes out of a chart all that a promise should add, and the left column's padding.
fn without_promise(chart: Str) -> List<Text> {
  added = ["Within ", "Still on the road: ", "Longest wait: ", "Smallest daily pace with no "]
  chart.lines().filter(line => not added.any(start => line.starts_with(start))).map(line => {
    var rest = line.replace(">!< late   ", "").replace(">!<", ">o<")
    if rest.contains(" late ") and rest.cut('/') is (_, some(queue)) {
      rest = queue.replace(" late ", " left ")
    }

    // A mark hides the face of a crab on the road. The margin is kept whole.
    (coast, margin) = rest.cut_last('|')
    "{coast.replace(">#<", ">o<").words().list().join(" ")}|{margin else ""}"
  })
}

test "a promise changes nothing else" (counts: Fortnight, pace: Few, within: FewDays, backlog: Few)
    with scenarios {
  with_tool(() => {
    input = counts.map(count => "{count}\n").join("")
    for options in ["--pace {pace}", "--pace {pace} --backlog {backlog}"] {
      plain = run_command(options, input: input)
      promised = run_command("{options} --within {within}", input: input)
      expect without_promise(promised.stdout) == without_promise(plain.stdout)
    }
  })
}

test "late crabs are shown in a long chart" with scenarios {
  counts = List.filled_by(120, at => if at == 70 { 150 } else { at * at % 13 })
  with_tool(() => check_chart(counts, each(0, 6, 10), each(0, 9, 200)))
}

test "late crabs are shown next to the largest counts, paces and promises" with scenarios {
  most = Int.max_value()
  half = most / 2
  with_tool(() => check_chart([half, half + 1, 0], each(0, half / 2, half, most), each(0, 1, most)))
}

test "the largest backlog is shown next to the largest paces and promises" with scenarios {
  most = Int.max_value()
  with_tool(() => check_chart([1, 0, 0], each(0, 1, most / 2, most), each(0, 1, most), most - 1))
}

test "a backlog of 0 changes nothing" (counts: Fortnight, pace: Few, within: FewDays)
    with scenarios {
  with_tool(() => {
    input = counts.map(count => "{count}\n").join("")
    for options in ["-p {pace} --color on", "-p {pace} --within {within}", "--sample"] {
      expect run_command("{options} --backlog 0", input: input)
        == run_command(options, input: input)
    }
  })
}

test "a lone line of two counts is two days" with scenarios {
  with_tool(() => {
    lone = run_command("--pace 12 --color on", input: "20270104,40\n")
    page.check(lone.stdout, ["day 1", "day 2"], [20270104, 40], 12)
  })
}

test "the usual sample never changes" with scenarios {
  with_tool(() => {
    week_days = ["Sun", "Mon", "Tue", "Wed", "Thu", "Fri", "Sat"]
    labels = List.filled_by(14, at => "{week_days[at % 7]} {at + 1}")
    counts = [7, 43, 9, 10, 9, 10, 9, 10, 8, 8, 11, 7, 8, 10]
    page.check(run_command("--sample --color on").stdout, labels, counts, 12)
  })
}
