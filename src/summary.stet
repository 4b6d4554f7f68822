// The lines at the bottom of the chart.
import ./road { Count, Day }

// A run of days on which the road was never empty, by their positions.
data Jam { first: Int, last: Int }

fn Jam.days(self) -> Int { @last - @first + 1 }

// The earliest jam wins a tie.
fn longest_jam(days: [Day]) -> Jam? {
  var longest: Jam? = none, first = 0
  for at, day in days {
    if day.is_clear() {
      first = at + 1
      continue
    }

    jam = Jam { first, last: at }
    if jam.days() > (longest?.days() else 0) { longest = jam }
  }

  longest
}

pub fn counted(count: Int, noun: Str) -> Text {
  "{count.with_commas()} {noun}{if count == 1 { "" } else { "s" }}"
}

// `days` is the arrivals as they played out at `pace`.
pub fn lines(arrivals: [Count], labels: [Text], days: [Day], pace: Count) -> List<Text> {
  in_sea = days.sum(day => day.crossed).with_commas()
  on_road = (days.last()?.waiting() else 0).with_commas()
  var result: List<Text> = [
    "{counted(arrivals.sum(), "crab")} arrived: {in_sea} in the sea, {on_road} on the road.",
  ]

  moving = days.count(day => day.is_clear()).with_commas()
  result.push(
    "At {pace.with_commas()} a day, the sedan moved on {moving} of {counted(days.size, "day")}."
  )

  if longest_jam(days) is some(jam) {
    start = labels[jam.first]
    cause = counted(days[jam.first].arrived, "crab")
    length = counted(jam.days(), "day")
    so_far = if jam.last == days.size - 1 { " so far" } else { "" }
    result.push("Longest jam: {length}{so_far}, from {start}, when {cause} arrived.")
  }

  smallest = road.smallest_pace(arrivals).with_commas()
  result.push("Smallest daily pace that would have kept him moving: {smallest}")
  result
}
