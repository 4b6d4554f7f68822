// The commas that are refused because they could be part of a number.
import ./looks { digits, is_digits }

const cell_dividers = ascii_set("\t;|")

// Whether a word has a part like 1,200 or Mon:1,200. A date, as in 2027-01-04,120, isn't one.
pub fn has_thousands_comma(word: Str) -> Bool {
  parts = word.split(',').list()
  for at in 1..parts.size {
    before = parts[at - 1]
    left = before[(before.find_in(digits) else before.size)..]
    right = parts[at]
    if left.size <= 3 and right.size == 3 and is_digits(left) and is_digits(right) { return true }
  }

  false
}

// Where something else divides a line's cells, a comma between digits could be a decimal comma.
pub fn has_comma_in_cell(line: Str) -> Bool {
  (_, some(cells)) = line.cut_in(cell_dividers) else return false
  for at in 1..cells.size - 1 {
    if cells[at] == ',' and cells[at - 1].is_digit() and cells[at + 1].is_digit() { return true }
  }

  false
}

// Whether a word is like Q1:1,200 or Mon:40,00. One with a time of day, as in 09:30,120, isn't.
pub fn has_comma_after_colon(word: Str) -> Bool {
  (_, some(rest)) = word.cut(':') else return false
  rest.split(':').any(starts_with_comma_number) and not word.split('T').any(starts_with_time)
}

fn starts_with_comma_number(text: Str) -> Bool {
  text.cut(',') is (left, some(right)) and is_digits(left) and leading_digits(right) > 0
}

fn starts_with_time(text: Str) -> Bool {
  (hours, some(rest)) = text.cut(':') else return false
  is_digits(hours) and hours.size <= 2 and leading_digits(rest) == 2
}

fn leading_digits(text: Str) -> Int { text.bytes.skip(0, digits) }
