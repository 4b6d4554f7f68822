// Lays out the whole page: a key, a strip for each day, and the summary.
import printf
import unicode
import ./coast { Crab }
import ./driver { Driver }
import ./migration { Migration }
import ./paint { Row, Style }
import ./road { Count, Day }
import ./scale { Scale }
import ./sedan { Sedan }
import ./sentence
import ./summary

// A longer label is cut short, so that it can't push every day's coast off the screen.
const max_label_width = 20

const gutter_heading = "+in -out"

// Passes each row to `print`, from top to bottom. `within` is how many days a crab may wait, if
// that was promised.
pub fn draw<E>(crabs: Migration, pace: Count, within: Count?, print: fn(Row) fails E) {
  spec played = road.play(crabs.arrivals, pace, within)

  // Each day's strip is drawn once, in order, and all at one scale.
  claim before coast.strip_row(day, at, level, per_crab) {
    coast.strip_row.calls.size == 3 * at + level
      and 0 <= at < played.size
      and day == played[at]
      and per_crab == scale.choose(played)
  } except [print]

  claim if succeeds { coast.strip_row.calls.size == 3 * crabs.arrivals.counts.size } except [print]

  // The car beside it, and the driver who speaks, have lived through the days up to that one.
  claim before Sedan.draw(car, day) {
    at = Sedan.draw.calls.size
    at < played.size and day == played[at] and car.has_seen(played[..at + 1])
  } except [print]

  claim before Driver.remark(_, before, car) {
    at = Driver.remark.calls.size
    at < played.size and before.has_seen(played[..at]) and car.has_seen(played[..at + 1])
  } except [print]

  // The summary is of the same days.
  claim before summary.lines(arrivals, labels, days, its_pace) {
    arrivals == crabs.arrivals
      and days == played
      and its_pace == pace
      and labels == crabs.labels.map(label => shown_label(label))
  } except [print]

  claim before summary.promise_lines(arrivals, labels, days, its_pace, allowed) {
    arrivals == crabs.arrivals
      and days == played
      and its_pace == pace
      and within == allowed
      and labels == crabs.labels.map(label => shown_label(label))
  } except [print]

  days = road.play(crabs.arrivals, pace, within)
  per_crab = scale.choose(days)
  labels = crabs.labels.map(label => shown_label(label))
  width = gutter_width(labels, days)

  print(Row.of("CRABS ON THE ROAD", Style { is_bold: true }))
  print(key(per_crab, has_promise: within is not none))
  print(Row())

  var heading = gutter(gutter_heading, width)
  heading.append(coast.heading())
  print(heading)

  var car = Sedan(), voice = Driver()
  for at, day in days {
    invariant Sedan.draw.calls.size == at and Driver.remark.calls.size == at
    invariant coast.strip_row.calls.size == 3 * at
    invariant car.has_seen(days[..at])

    before = car
    car = before.after(day)
    [roof, wheels] = car.draw(day)
    margin = [roof, wheels, Row.of(voice.remark(before, car))]
    for level, note in gutter_notes(labels[at], day) {
      var row = gutter(note, width, Style { is_bold: level == 0 })
      row.append(coast.strip_row(day, at, level, per_crab))
      row.add(" ")
      row.append(margin[level])
      print(row)
    }
  }

  print(Row())
  for line in summary.lines(crabs.arrivals, labels, days, pace) { print(Row.of(line)) }

  if within is some(allowed) {
    for line in summary.promise_lines(crabs.arrivals, labels, days, pace, allowed) {
      print(Row.of(line))
    }
  }

  print(Row.of(summary.last_line(crabs.arrivals)))
}

fn shown_label(label: Str) -> Text {
  unicode.truncate(printf.replace_control_chars(label.replace("\t", " ")), max_label_width)
}

fn key(per_crab: Scale, has_promise: Bool) -> Row {
  var row = Row()
  Crab.yellow.draw(edit row)
  row.add(" came today   ")
  Crab.red.draw(edit row)
  row.add(" waited overnight   ")
  if has_promise {
    Crab.late_red.draw(edit row)
    row.add(" late   ")
  }

  row.add("Each is {if per_crab > 1 { "up to " } else { "" }}{sentence.counted(per_crab, "crab")}.")
  row
}

// The exact numbers, to the left of a day's strip.
fn gutter_notes(label: Str, day: Day) -> [Text; coast.rows_per_day] {
  [label, "+{day.arrived} -{day.crossed}", queue_note(day)]
}

fn queue_note(day: Day) -> Text {
  if day.is_clear() {
    "clear"
  } else if day.late > 0 {
    "{day.late}/{day.waiting()} late"
  } else {
    "{day.waiting()} left"
  }
}

fn gutter_width(labels: [Text], days: [Day]) -> Int {
  var width = gutter_heading.size
  for at, day in days {
    for note in gutter_notes(labels[at], day) { width = max(width, unicode.display_width(note)) }
  }

  width
}

fn gutter(note: Str, width: Int, style: Style = Style {}) -> Row {
  var row = Row.of(note, style)
  row.add(" ".repeat(width + 1 - unicode.display_width(note)))
  row
}
