// A comma between two digits may divide two fields, or be part of one number. These are the three
// places where it's refused, and each rule is given text as it's seen.
import ./looks { digits, is_digits, separators }

const cell_dividers = ascii_set("\t;|")

// Whether a line has a number like 1,200 or Mon:1,200. A date, as in 2027-01-04,120, isn't one.
pub fn could_mark_thousands(line: Str) -> Bool {
  has_comma_between_digits(line, (before, after) => {
    (right, _) = after.cut_in(separators)
    if right.size != 3 or not is_digits(right) { return false }

    field = looks.last_field(before)
    left = field[(field.find_in(digits) else field.size)..]
    left.size <= 3 and is_digits(left)
  })
}

// Where something else divides a line's cells, any comma in a later one could be a decimal comma.
pub fn could_split_cell(line: Str) -> Bool {
  line.cut_in(cell_dividers) is (_, some(cells)) and has_comma_between_digits(cells, (_, _) => true)
}

// Whether a word is like Q1:1,200 or Mon:40,00. One with a time of day, as in 09:30,120, isn't.
pub fn could_split_after_colon(line: Str) -> Bool {
  line.has(':') and line.words().any(word => {
    has_comma_between_digits(word, (before, _) => before.trim_end_chars(digits).ends_with(":"))
      and not word.split('T').any(starts_with_time)
  })
}

// Asks `is_suspect` about each such comma, with all the text before it and after it. A line may
// have a million of them, so it should look no further than the next comma on either side.
fn has_comma_between_digits(text: Str, is_suspect: fn(Str, Str) -> Bool) -> Bool {
  var at = text.bytes.find_or_end(',')
  while at < text.size - 1 {
    (before, after) = (text[..at], text[at + 1..])
    is_between = at > 0 and before[at - 1].is_digit() and after[0].is_digit()
    if is_between and is_suspect(before, after) { return true }
    at += 1 + after.bytes.find_or_end(',')
  }

  false
}

fn starts_with_time(text: Str) -> Bool {
  (hours, some(rest)) = text.cut(':') else return false
  is_digits(hours) and hours.size <= 2 and rest.bytes.skip(0, digits) == 2
}
