// crabs --pace N [FILE]
//
// Reads all of the counts, and only then prints, since the scale depends on the worst day.
import cli
import io
import ./migration { Migration }
import ./road
import ./summary

// Charts a backlog as land crabs blocking a coast road. Each line of input has daily counts, as in
// "8 40 9", or one day's label and count, as in "Mon 40".
data Options {
  file: cli.FileOrDash?,  // the counts, or else standard input
  pace: Pace,             // how many you can clear in a day
}

type Pace = Int where it >= 0, "can't be negative"

Options is cli.Cli { file as "FILE", pace as "-p --pace N" }

type BadLine { number: Int, problem: migration.Problem }
type NoCounts {}

fn read_migration(path: Path?) -> Migration {
  var result = Migration(), number = 0
  io.reader_or_stdin(path).each_line(line => {
    number += 1
    result.add_line(line) catch problem { fail BadLine { number, problem } }
  })

  if result.arrivals.is_empty() { fail NoCounts {} }
  result
}

fn main() -> u8 {
  options = cli.read<Options>("crabs") catch e { return cli.report(e) }
  crabs = read_migration(options.file?.path()) catch e {
    return match e {
      BadLine(bad) => io.report(1, "crabs: line {bad.number}: {bad.problem.message}")
      NoCounts(_) => io.report(1, "crabs: the input has no counts")
      io.Error(reason) => io.report(2, "crabs: {reason}")
    }
  }

  days = road.play(crabs.arrivals, options.pace)
  for line in summary.lines(crabs, days, options.pace) { Console.print(line) }
  0
}
