// Rows of text in the terminal's eight colors.

// The colors are in the order of their ANSI codes.
pub type Color = black | red | green | yellow | blue | magenta | cyan | white

// A color that's left out is the terminal's own.
pub data Style { ink: Color? = none, ground: Color? = none, is_bold: Bool = false }

data Span { text: Text, style: Style }

pub type Row { spans: List<Span> = [] }

// What a row shows, however it's divided into spans.
pub spec fn Row.letters(self) -> [u8] {
  opaque
  @spans.flat_map(span => span.text.bytes)
}

// How many of its letters are written in a color.
pub spec fn Row.in_ink(self, color: Color) -> Int {
  opaque
  @spans.sum(span => if span.style.ink == color { span.text.size } else { 0 })
}

// How many of its letters stand on a color.
pub spec fn Row.on_ground(self, color: Color) -> Int {
  opaque
  @spans.sum(span => if span.style.ground == color { span.text.size } else { 0 })
}

// How many exclamation marks stand on a color.
pub spec fn Row.marks_on(self, color: Color) -> Int {
  opaque
  @spans.sum(span => if span.style.ground == color { marks_in(span.text.bytes) } else { 0 })
}

pub spec fn marks_in(text: [u8]) -> Int { text.count(letter => letter == '!') }

pub spec fn Row.is_plain(self) -> Bool {
  every span in @spans { span.style == Style {} }
}

const reset = "\u{1b}[0m"

pub fn Row.new() -> Row {
  claim result.letters().is_empty()
  claim every color: Color { result.in_ink(color) == 0 and result.on_ground(color) == 0 }
  claim every color: Color { result.marks_on(color) == 0 }

  Row {}
}

pub fn Row.of(text: Str, style: Style = Style {}) -> Row {
  claim result.letters() == text.bytes
  claim if style == Style {} { result.is_plain() }

  var row = Row()
  row.add(text, style)
  row
}

pub fn Row.add(edit self, text: Str, style: Style = Style {}) {
  claim @letters() == (old self).letters() + text.bytes
  claim every color: Color {
    @in_ink(color) == (old self).in_ink(color) + if style.ink == color { text.size } else { 0 }
  }

  claim every color: Color {
    @on_ground(color)
      == (old self).on_ground(color) + if style.ground == color { text.size } else { 0 }
  }

  claim every color: Color {
    @marks_on(color)
      == (old self).marks_on(color) + if style.ground == color { marks_in(text.bytes) } else { 0 }
  }

  if text.is_empty() { return }
  if edit @spans.last() is some(last) and last.style == style {
    last.text.add(text)
  } else {
    @spans.push(Span { text, style })
  }
}

pub fn Row.append(edit self, other: Row) {
  claim @letters() == (old self).letters() + other.letters()
  claim every color: Color {
    @in_ink(color) == (old self).in_ink(color) + other.in_ink(color)
  }

  claim every color: Color {
    @on_ground(color) == (old self).on_ground(color) + other.on_ground(color)
  }

  for span in other.spans { @add(span.text, span.style) }
}

// Each span resets its own colors, so none can leak into the next line or the shell's prompt.
pub fn Row.text(self, in_color: Bool) -> Text {
  claim if not in_color or @is_plain() {
    result.bytes.is_prefix_of(@letters()) and every c in @letters()[result.size..] { c.is_space() }
  }

  claim if @is_plain() and @letters().last() is some(end) and not end.is_space() {
    result == @letters()
  }

  var result = ""
  for at, span in @spans {
    invariant if not in_color or @is_plain() {
      result == @spans[..at].flat_map(done => done.text.bytes)
    }

    if in_color and span.style != Style {} {
      result.add("{span.style.escape()}{span.text}{reset}")
    } else {
      result.add(span.text)
    }
  }

  result.trim_end()
}

fn Style.escape(self) -> Text {
  var codes = List<Text>()
  if @is_bold { codes.push("1") }
  if @ink is some(color) { codes.push("3{Int(color)}") }
  if @ground is some(color) { codes.push("4{Int(color)}") }
  "\u{1b}[{codes.join(";")}m"
}

test "neighbors in one style share an escape, and plain text has none" {
  var row = Row()
  row.add("Mon ")
  row.add(">o<", Style { ink: :black, ground: :yellow })
  row.add(">o<", Style { ink: :black, ground: :yellow })
  row.add("~", Style { ink: :white, is_bold: true })
  row.add("  ")
  expect row.text(in_color: false) == "Mon >o<>o<~"
  expect row.text(in_color: true) == "Mon \u{1b}[30;43m>o<>o<\u{1b}[0m\u{1b}[1;37m~\u{1b}[0m"
}
