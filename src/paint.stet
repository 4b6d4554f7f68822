// Rows of text in the terminal's eight colors.

// The colors are in the order of their ANSI codes.
pub type Color = black | red | green | yellow | blue | magenta | cyan | white

// A color that's left out is the terminal's own.
pub data Style { ink: Color? = none, ground: Color? = none, is_bold: Bool = false }

data Span { text: Text, style: Style }

pub type Row { spans: List<Span> = [] }

const reset = "\u{1b}[0m"

pub fn Row.new() -> Row { Row {} }

pub fn Row.of(text: Str, style: Style = Style {}) -> Row {
  var row = Row()
  row.add(text, style)
  row
}

pub fn Row.add(edit self, text: Str, style: Style = Style {}) {
  if text.is_empty() { return }
  if edit @spans.last() is some(last) and last.style == style {
    last.text.add(text)
  } else {
    @spans.push(Span { text, style })
  }
}

pub fn Row.append(edit self, other: Row) {
  for span in other.spans { @add(span.text, span.style) }
}

// Each span resets its own colors, so none can leak into the next line or the shell's prompt.
pub fn Row.text(self, in_color: Bool) -> Text {
  var result = ""
  for span in @spans {
    if in_color and span.style != Style {} {
      result.add("{span.style.escape()}{span.text}{reset}")
    } else {
      result.add(span.text)
    }
  }

  result.trim_end()
}

fn Style.escape(self) -> Text {
  var codes = List<Text>()
  if @is_bold { codes.push("1") }
  if @ink is some(color) { codes.push("3{Int(color)}") }
  if @ground is some(color) { codes.push("4{Int(color)}") }
  "\u{1b}[{codes.join(";")}m"
}

test "neighbors in one style share an escape, and plain text has none" {
  var row = Row()
  row.add("Mon ")
  row.add(">o<", Style { ink: :black, ground: :yellow })
  row.add(">o<", Style { ink: :black, ground: :yellow })
  row.add("~", Style { ink: :white, is_bold: true })
  row.add("  ")
  expect row.text(in_color: false) == "Mon >o<>o<~"
  expect row.text(in_color: true) == "Mon \u{1b}[30;43m>o<>o<\u{1b}[0m\u{1b}[1;37m~\u{1b}[0m"
}
