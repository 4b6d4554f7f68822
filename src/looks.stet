// What a piece of input looks like to the person who wrote it.
import unicode

pub const digits = ascii_set("0123456789")
pub const separators = ascii_set(" \t,")  // These divide a line into fields.
pub const label_edges = ascii_set(" \t,:")

pub fn is_unseen(c: Char) -> Bool { c.is_space() or unicode.is_default_ignorable(c) }

// Makes every space but a tab a plain one, and leaves out what's invisible.
pub fn as_seen(line: Str) -> Text {
  var result = ""
  for c in line.chars {
    if c == '\t' or not is_unseen(c) {
      result.push_char(c)
    } else if c.is_space() {
      result.push(' ')
    }
  }

  result
}

// What follows the last separator, which is empty if the text ends with one.
pub fn last_field(text: Str) -> Str {
  last_separator = text.bytes.find_last_where(byte => separators.has(byte)) else return text
  text[last_separator + 1..]
}

pub fn is_digits(text: Str) -> Bool {
  not text.is_empty() and text.bytes.all(byte => byte.is_digit())
}

// The date that a whole label looks like, such as 2027-01-04, whether or not it's in the calendar.
// These sort as text.
pub fn as_date(label: Str) -> Text? {
  if not label.has('-') { return none }  // Most labels are spared the copy below.

  seen = as_seen(label)
  date = seen.trim_chars(label_edges)
  [year, month, day] = date.split('-').list() else return none
  if year.size != 4 or month.size != 2 or day.size != 2 { return none }
  if is_digits(year) and is_digits(month) and is_digits(day) { date } else { none }
}
