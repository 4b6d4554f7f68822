// Draws a day as a strip of forest, road and sea. The crabs head for the sea, on the right.
//
// Each part is a grid of blocks. Crabs fill it a column at a time, so that it reads as a bar.
import ./paint { Row, Style }
import ./road { Count, Day }
import ./scale { Scale, drawn }

pub const rows_per_day = 3
const block_width = 3

const forest_columns = scale.forest_room / rows_per_day
const road_columns = scale.road_room / rows_per_day
const sea_columns = scale.sea_room / rows_per_day

const forest = Style { ink: :black, ground: :green }
const pavement = Style { ink: :black, ground: :white }
const sea = Style { ink: :cyan, ground: :blue }

// Only waiting crabs are solid blocks, so that the queue is what stands out. A red one has its
// own face, for charts without color, and so has a late one.
pub table Crab | face: Str | style: Style {
  marching     | ">o<"     | Style { ink: :yellow, ground: :green, is_bold: true }
  yellow       | ">o<"     | Style { ink: :black, ground: :yellow }
  red          | ">#<"     | Style { ink: :black, ground: :red }
  late_yellow  | ">!<"     | Style { ink: :black, ground: :yellow }
  late_red     | ">!<"     | Style { ink: :black, ground: :red }
  swimming     | ">o<"     | Style { ink: :white, ground: :blue, is_bold: true }
}

pub fn Crab.draw(self, edit row: Row) { row.add(@face, @style) }

// The scenery's patterns have prime lengths, so that they don't line up with the days.
const trees: List<Text> = [" ^ ", "   ", "^  ", "   ", " ^^", "  ^", "   "]
const waves: List<Text> = ["~  ", "   ", " ~~", "   ", " ~ "]

pub fn heading() -> Row {
  var row = Row()
  row.add(" forest".pad_end(forest_columns * block_width), forest)
  row.add("{"| road".pad_end(road_columns * block_width + 1)}|", pavement)
  row.add(" sea".pad_end(sea_columns * block_width), Style { ..sea, ink: :white })
  row
}

// How many letters wide the first `crabs` of a part are, in one row of its grid.
spec fn width_at(level: Int, crabs: Int) -> Int {
  block_width * ((crabs + rows_per_day - 1 - level) / rows_per_day)
}

// Between them, a day's three rows show every crab.
claim every crabs: Count {
  width_at(0, crabs) + width_at(1, crabs) + width_at(2, crabs) == block_width * crabs
}

// Draws one row of the strip for the day at position `at`.
pub fn strip_row(day: Day, at: Int, level: Int, per_crab: Scale) -> Row {
  proved require scale.fits(day, per_crab) and 0 <= level < rows_per_day
  proved require day.late <= day.queue()

  // Each of these four colors is used for one group of crabs, and for nothing else.
  claim result.in_ink(:yellow) == width_at(level, drawn(day.arrived, per_crab))
  claim result.on_ground(:red) == width_at(level, drawn(day.red, per_crab))
  claim result.on_ground(:red) + result.on_ground(:yellow)
    == width_at(level, drawn(day.red, per_crab) + drawn(day.yellow, per_crab))
  claim result.in_ink(:white) == width_at(level, drawn(day.crossed, per_crab))

  // Each late crab's face has one exclamation mark.
  spec late_red = drawn(min(day.late, day.red), per_crab)
  spec late_yellow = drawn(max(day.late - day.red, 0), per_crab)
  spec red = drawn(day.red, per_crab)
  claim block_width * result.marks_on(:red) == width_at(level, late_red)
  claim block_width * result.marks_on(:yellow)
    == width_at(level, red + late_yellow) - width_at(level, red)

  prove late_red <= red and late_yellow <= drawn(day.yellow, per_crab)
  var row = Row()
  line = at * rows_per_day + level

  // The forest and the road fill from their seaward edge, and the sea from the shore.
  for column in reverse 0..forest_columns {
    invariant row.in_ink(:yellow)
      == max(width_at(level, drawn(day.arrived, per_crab)) - block_width * column, 0)
    invariant row.on_ground(:red) == 0 and row.on_ground(:yellow) == 0 and row.in_ink(:white) == 0
    invariant row.marks_on(:red) == 0 and row.marks_on(:yellow) == 0

    if place(column, level) < drawn(day.arrived, per_crab) {
      Crab.marching.draw(edit row)
    } else {
      row.add(scenery(trees, line, column), forest)
    }
  }

  row.add("|", pavement)
  for column in reverse 0..road_columns {
    invariant row.in_ink(:yellow) == width_at(level, drawn(day.arrived, per_crab))
      and row.in_ink(:white) == 0
    invariant row.on_ground(:red)
      == max(width_at(level, drawn(day.red, per_crab)) - block_width * column, 0)
    invariant row.on_ground(:red) + row.on_ground(:yellow) == max(
      width_at(level, drawn(day.red, per_crab) + drawn(day.yellow, per_crab))
        - block_width * column,
      0,
    )

    invariant block_width * row.marks_on(:red)
      == max(width_at(level, late_red) - block_width * column, 0)
    invariant block_width * row.marks_on(:yellow)
      == max(width_at(level, red + late_yellow) - block_width * column, 0)
        - max(width_at(level, red) - block_width * column, 0)

    if crab_on_road(day, place(column, level), per_crab) is some(crab) {
      crab.draw(edit row)
    } else {
      is_center_line = column == road_columns / 2 and level == rows_per_day / 2
      row.add(if is_center_line { " : " } else { "   " }, pavement)
    }
  }

  row.add("|", pavement)
  for column in 0..sea_columns {
    invariant row.in_ink(:white)
      == min(width_at(level, drawn(day.crossed, per_crab)), block_width * column)

    if place(column, level) < drawn(day.crossed, per_crab) {
      Crab.swimming.draw(edit row)
    } else {
      row.add(scenery(waves, line, column), sea)
    }
  }

  row
}

fn place(column: Int, level: Int) -> Int { column * rows_per_day + level }

// The oldest are nearest to the water, so the late ones come first in each color.
fn crab_on_road(day: Day, place_in_line: Int, per_crab: Scale) -> Crab? {
  red = drawn(day.red, per_crab)
  if place_in_line < red {
    if place_in_line < drawn(day.late_red(), per_crab) { :late_red } else { :red }
  } else if place_in_line < red + drawn(day.yellow, per_crab) {
    if place_in_line - red < drawn(day.late_yellow(), per_crab) { :late_yellow } else { :yellow }
  } else {
    none
  }
}

fn scenery(pattern: [Text], line: Int, column: Int) -> Str {
  pattern[(line * 3 + column * 2) % pattern.size]
}
