// Reads a printed line as a terminal would, so that tests can see each letter's colors.
import ./paint { Color, Style }

pub data Cell { letter: Char, style: Style }

pub fn cells(line: Str) -> List<Cell> {
  var result = List<Cell>(), style = Style {}
  for at, piece in line.split_text("\u{1b}[").list() {
    var letters = piece
    if at > 0 {
      (codes, some(rest)) = piece.cut('m') else panic("only colors are escaped")
      for code in codes.split(';') { style = after_code(style, code) }
      letters = rest
    }

    for letter in letters.chars { result.push(Cell { letter, style }) }
  }

  expect style == Style {}  // A color mustn't run on into the next line.
  result
}

pub fn letters(shown: [Cell]) -> Text { shown.map(cell => "{cell.letter}").join("") }

fn after_code(style: Style, code: Str) -> Style {
  match code.bytes {
    ['0'] => Style {}
    ['1'] => Style { ..style, is_bold: true }
    ['3', digit] => Style { ..style, ink: color(digit) }
    ['4', digit] => Style { ..style, ground: color(digit) }
    else => panic("only the eight colors are used")
  }
}

// These are the ANSI standard's, written out so that they don't depend on Color's order.
fn color(digit: u8) -> Color {
  match digit {
    '0' => :black
    '1' => :red
    '2' => :green
    '3' => :yellow
    '4' => :blue
    '5' => :magenta
    '6' => :cyan
    '7' => :white
    else => panic("only the eight colors are used")
  }
}
