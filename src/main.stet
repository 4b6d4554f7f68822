// crabs --pace N [--within N] [--backlog N] [FILE]
// crabs --sample [--seed N] [--pace N] [--within N] [--backlog N]
//
// Reads all of the counts, and only then prints, since the scale depends on the worst day.
import cli
import io
import terminal
import ./chart
import ./migration { Migration }
import ./problem { Problem }
import ./reader { BadLine, NoCounts }
import ./road { Count }
import ./sample
import ./sentence

// Charts a backlog as land crabs blocking a coast road. Each line of input has daily counts, as in
// "8 40 9", or one day's label and count, as in "Mon 40".
data Options {
  file: cli.FileOrDash?,  // the counts, or else standard input
  pace: Count?,           // how many you can clear in a day
  within: Count?,         // show the crabs that wait more than N days, and the pace that avoids it
  backlog: Count = 0,     // how many are already on the road before the first count
  sample: Bool,           // chart a made-up fortnight, at a pace of 12 unless you give one
  seed: Int?,             // choose another sample
  color: When = :auto,    // auto uses color on a terminal
}
  where sample or pace is not none, "give your daily pace with --pace N, or try --sample",
    sample or seed is none, "--seed needs --sample",
    not sample or file is none, "give either a file or --sample"

const default_seed = 5

type When = auto | on | off

Options is cli.Cli {
  file as "FILE",
  pace as "-p --pace N",
  within as "--within N",
  backlog as "--backlog N",
  seed as "--seed N",
  color as "--color"
}

fn load(options: Options) -> Migration {
  if options.sample {
    return sample.generate(options.seed else default_seed, options.backlog)
  }

  reader.read(options.file?.path(), options.backlog)
}

fn uses_color(when: When) -> Bool {
  match when {
    :auto => terminal.palette(:output) is not :plain | :no_color
    :on => true
    :off => false
  }
}

fn main() -> u8 {
  // Nothing is printed until all of the input has been read, and none of it was refused.
  claim before Console.print(_) { load returned _ and reader.add_line never failed }
  claim if reader.add_line failed _ { result == 1 }

  // The same goes for input that's refused as a whole.
  claim before Console.print(_) { reader.read never failed }
  claim if reader.read failed BadLine(_) { result == 1 }

  // What's charted is what was read, with the backlog, the pace and the promise that were asked
  // for.
  claim before chart.draw(charted, its_pace, its_promise, _) {
    any cli.read<Options>(_, _, _, _, _) returned asked {
      its_pace == (asked.pace else sample.pace)
        and its_promise == asked.within
        and charted.arrivals.backlog == asked.backlog
        and any load(_) returned loaded {
          charted.arrivals == loaded.arrivals and charted.labels == loaded.labels
        }
    }
  }

  // The last line that's printed gives the smallest pace for those counts.
  claim after load(_) returned loaded {
    result == 0
      and last Console.print(line) returned _
      and line == sentence.pace_for_sedan_wording(road.smallest_pace(loaded.arrivals))
  }

  options = cli.read<Options>("crabs") catch e { return cli.report(e) }
  crabs = load(options) catch e {
    return match e {
      BadLine(bad) => io.report(1, "crabs: line {bad.number}: {bad.problem.message}")
      NoCounts(_) => io.report(1, "crabs: the input has no counts")
      Problem(reason) => io.report(2, "crabs: {reason.message}")  // from the sample
      io.Error(reason) => io.report(2, "crabs: {reason}")
    }
  }

  in_color = uses_color(options.color)
  pace = options.pace else sample.pace  // Only a sample can be without one.
  chart.draw(crabs, pace, options.within, row => Console.print(row.text(in_color)))
  0
}
