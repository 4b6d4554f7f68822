// The old sedan in the margin: when it moves, and what settles on it.
import ./coast { Crab }
import ./paint { Row, Style }
import ./road { Count, Day }

pub type Sedan {
  pub readonly days_moved: Count = 0,
  pub readonly days_stuck: Count = 0,  // This counts days in a row, up to today.
}

pub fn Sedan.new() -> Sedan { Sedan {} }

pub fn Sedan.after(self, day: Day) -> Sedan {
  // The car moves exactly when the road is empty.
  claim if day.queue() == 0 {
    result.days_moved == @days_moved + 1 and result.days_stuck == 0
  } else {
    result.days_moved == @days_moved and result.days_stuck == @days_stuck + 1
  }

  if day.is_clear() {
    Sedan { days_moved: @days_moved + 1, days_stuck: 0 }
  } else {
    Sedan { days_moved: @days_moved, days_stuck: @days_stuck + 1 }
  }
}

// It has moved on each of `days` that ended with an empty road, and been stuck since the last.
pub spec fn Sedan.has_seen(self, days: [Day]) -> Bool {
  @days_moved == days.count(day => day.queue() == 0) and @days_stuck == latest_jam(days)
}

spec fn latest_jam(days: [Day]) -> Int {
  last = days.last() else return 0
  if last.queue() == 0 { 0 } else { latest_jam(days[..days.size - 1]) + 1 }
}

const body = Style { ink: :black, ground: :magenta }
const trim = Style { ink: :magenta }
const glass = Style { ink: :black, ground: :cyan }
const tire = Style { ink: :white, ground: :black }

// Each move takes the car a step across the margin. From the last stop, it starts again.
const stops = 3
const step_width = 2

// Draws the car as it is at the end of `day`, in two rows.
pub fn Sedan.draw(self, day: Day) -> [Row; 2] {
  // It stands at one of three stops, and trails speed lines unless it's stuck.
  claim result[1].letters()
    == " ".repeat(@days_moved % 3 * 2)
      + (if @days_stuck == 0 { "= " } else { "  " })
      + "[=(O)=====(O)=>"

  // Each crab on it is three letters wide. One climbs on for each day of a jam, up to three, and
  // they're red as long as there are red crabs to climb.
  spec riders = min(min(@days_stuck, 3), day.queue())
  claim result[0].in_ink(:red) == 3 * min(riders, day.red)
  claim result[0].in_ink(:yellow) == 3 * max(riders - day.red, 0)

  indent = " ".repeat(@days_moved % stops * step_width)
  is_moving = @days_stuck == 0

  var top = Row.of("{indent}{if is_moving { "- " } else { "  " }}")
  @draw_seat(2, day, edit top)
  top.add("/", body)
  top.add("[][]", glass)
  top.add("\\", body)
  @draw_seat(0, day, edit top)
  @draw_seat(1, day, edit top)

  var bottom = Row.of("{indent}{if is_moving { "= " } else { "  " }}")
  bottom.add("[=", body)
  bottom.add("(O)", tire)
  bottom.add("=====", body)
  bottom.add("(O)", tire)
  bottom.add("=>", body)
  [top, bottom]
}

// Another crab climbs on for each day of a jam: two on the hood, and then one on the trunk. They
// are single crabs from among those on the road, and the oldest climb first. They aren't solid
// blocks here, since those would turn the car's outline into a brick.
fn Sedan.draw_seat(self, seat: Int, day: Day, edit row: Row) {
  spec is_taken = seat < @days_stuck and seat < day.queue()
  claim row.in_ink(:red) == (old row).in_ink(:red) + if is_taken and seat < day.red { 3 } else { 0 }
  claim row.in_ink(:yellow)
    == (old row).in_ink(:yellow) + if is_taken and seat >= day.red { 3 } else { 0 }

  if seat >= min(@days_stuck, day.waiting()) {
    row.add("___", trim)
  } else if seat < day.red {
    row.add(Crab.red.face, Style { ink: :red, is_bold: true })
  } else {
    row.add(Crab.yellow.face, Style { ink: :yellow, is_bold: true })
  }
}
