// A comma between two digits may divide two fields, or be part of one number. These are the three
// places where it's refused, and each rule is given text as it's seen.
import ./looks { digits, is_digits, separators }

const cell_dividers = ascii_set("\t;|")

// Whether a line has a number like 1,200 or Mon:1,200. A date, as in 2027-01-04,120, isn't one.
pub fn could_mark_thousands(line: Str) -> Bool {
  has_comma_between_digits(line, (before, after) => {
    field = looks.last_field(before)
    left = field[(field.find_in(digits) else field.size)..]
    (right, _) = after.cut_in(separators)
    left.size <= 3 and right.size == 3 and is_digits(left) and is_digits(right)
  })
}

// Where something else divides a line's cells, any comma in a later one could be a decimal comma.
pub fn could_split_cell(line: Str) -> Bool {
  line.cut_in(cell_dividers) is (_, some(cells)) and has_comma_between_digits(cells, (_, _) => true)
}

// Whether a word is like Q1:1,200 or Mon:40,00. One with a time of day, as in 09:30,120, isn't.
pub fn could_split_after_colon(line: Str) -> Bool {
  line.words().any(word => {
    has_comma_between_digits(word, (before, _) => before.trim_end_chars(digits).ends_with(":"))
      and not word.split('T').any(starts_with_time)
  })
}

// Asks `is_suspect` about each such comma, with all the text before it and after it. A line may
// have a million of them, so it should look no further than the next comma on either side.
fn has_comma_between_digits(text: Str, is_suspect: fn(Str, Str) -> Bool) -> Bool {
  for at in 1..text.size - 1 {
    is_between = text[at] == ',' and text[at - 1].is_digit() and text[at + 1].is_digit()
    if is_between and is_suspect(text[..at], text[at + 1..]) { return true }
  }

  false
}

fn starts_with_time(text: Str) -> Bool {
  (hours, some(rest)) = text.cut(':') else return false
  is_digits(hours) and hours.size <= 2 and rest.bytes.skip(0, digits) == 2
}
