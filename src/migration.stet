// A run of daily counts, and how it's read from lines of text.
import unicode
import ./road { Count }

// Each day's label and arrivals, in order.
pub type Migration {
  pub readonly backlog: Count,  // These were on the road before the first day.
  pub readonly labels: List<Text> = [],
  pub readonly arrivals: List<Count> = [],
  pub readonly total: Count,
}
  claim @labels.size == @arrivals.size
  // The total fits in an Int, so any queue on the road does too.
  claim @total == @backlog + @arrivals.sum()
  // No date comes after a later one, or comes twice.
  claim every at in 0..@labels.size, above in 0..at {
    if as_date(@labels[at]) is some(date) and as_date(@labels[above]) is some(earlier) {
      earlier < date
    }
  }

pub table Problem | message: LogLine {
  not_utf8        | "it isn't UTF-8"
  odd_line_ending | "it has a line break other than LF or CR LF, so save the file with one of those"
  bad_count       | "expected whole numbers from 0 up, as in `8 40 9`, or a label and one count, as in `Mon 40`"
  unclear_comma   | "a comma could join one number or divide two, so write `1200` or `1, 200`"
  comma_in_cell   | "a comma after a tab, ; or | could be part of a number, so write whole counts with no commas, as in `Jan 6: 1200` or `8 40 9`"
  colon_and_comma | "a comma after a colon could be part of a number, so write a whole count with no comma, as in `Q1: 1200`"
  late_comment    | "a # after a number could start a comment, so put that on a line of its own"
  open_label      | "a number in the label could be a count, so end the label with a colon, as in `Jan 5: 7`, or give each count its own line"
  empty_cell      | "a cell is empty, so write 0 for a day with no arrivals"
  sheet_error     | "it starts with a spreadsheet's error, so write the count or the label that belongs there"
  two_columns     | "every line has two numbers, so write `1: 40` if the first is a label, or else one count to a line"
  date_not_later  | "its date isn't later than the last one above it, so list the days oldest first, with each date's total on one line"
  unseen_in_count | "a count touches an invisible character or an unusual space, so retype it"
  too_many        | "the counts add up to more than 9,223,372,036,854,775,807"
  too_many_in_all | "--backlog and the counts add up to more than 9,223,372,036,854,775,807"
}

const separators = ascii_set(" \t,")
const label_edges = ascii_set(" \t,:")
const cell_dividers = ascii_set("\t;|")
const digits = ascii_set("0123456789")

const sheet_errors: List<Text> = [
  "#N/A", "#DIV/0!", "#VALUE!", "#REF!", "#NAME?", "#NUM!", "#NULL!",
]

pub fn Migration.new(backlog: Count = 0) -> Migration { Migration { backlog, total: backlog } }

// Adds the next day. One that has no label is named by its number.
pub fn Migration.add_day(edit self, label: Str, arrived: Count) {
  claim fails == (old @total + arrived > Int.max_value() or goes_back(old @labels, label))
  claim if succeeds { @arrivals == old @arrivals + [arrived] }

  if arrived > Int.max_value() - @total {
    fail if @backlog > 0 { Problem.too_many_in_all } else { Problem.too_many }
  }

  // The search stops at the last date, so it passes over each other label only once in all.
  if as_date(label) is some(date) and last_date(@labels) is some(latest) and date <= latest {
    fail Problem.date_not_later
  }

  @labels.push(if label.is_empty() { "day {@labels.size + 1}" } else { label })
  @arrivals.push(arrived)
  @total += arrived
}

// Adds the days on one line of input, which has either a run of counts, or a label and a count.
pub fn Migration.add_line(edit self, bytes: [u8]) {
  // A line never changes the counts that came before it.
  claim (old @arrivals).is_prefix_of(@arrivals)

  // A day that doesn't fit is never just left out.
  claim if Migration.add_day failed _ { fails }

  line = unicode.trim_where(bytes.utf8() else fail Problem.not_utf8, is_unseen)
  if line.chars.any(is_line_break) { fail Problem.odd_line_ending }

  // A line's looks decide what kind it is. Its counts are still read as they were written, since an
  // unusual space, like a comma, could join one number or divide two.
  looks = as_seen(line)
  if sheet_errors.any(error => looks.starts_with(error)) { fail Problem.sheet_error }
  if line.is_empty() or line.starts_with("#") { return }

  if looks.words().any(has_thousands_comma) { fail Problem.unclear_comma }
  if has_comma_in_cell(looks) { fail Problem.comma_in_cell }
  if looks.words().any(has_comma_after_colon) { fail Problem.colon_and_comma }
  if has_late_comment(looks) { fail Problem.late_comment }

  seen_fields = fields_in(looks)
  if has_early_count(seen_fields) { fail Problem.bad_count }

  fields = fields_in(line)
  last = fields.last() else fail Problem.bad_count
  if is_run(seen_fields) {
    if has_empty_cell(line) { fail Problem.empty_cell }
    for field in fields { @add_day("", parse_count(field)) }
  } else {
    label = line.strip_suffix(last) else fail Problem.bad_count
    count = parse_count(last)
    if not has_closed_label(looks) and seen_fields[..seen_fields.size - 1].any(is_number) {
      fail Problem.open_label
    }

    @add_day(label.trim_chars(label_edges), count)
  }
}

// The date that a whole label looks like, such as 2027-01-04, whether or not it's in the calendar.
// These sort as text.
fn as_date(label: Str) -> Text? {
  if not label.has('-') { return none }  // Most labels are spared the copy below.

  looks = as_seen(label)
  date = looks.trim_chars(label_edges)
  [year, month, day] = date.split('-').list() else return none
  if year.size != 4 or month.size != 2 or day.size != 2 { return none }
  if is_digits(year) and is_digits(month) and is_digits(day) { date } else { none }
}

fn last_date(labels: [Text]) -> Text? {
  as_date(try labels.last_where(label => as_date(label) is not none))
}

// Whether a label is a date, and any of those above it is the same date or a later one.
spec fn goes_back(above: [Text], label: Str) -> Bool {
  as_date(label) is some(date)
    and any other in above { as_date(other) is some(was) and date <= was }
}

fn is_line_break(c: Char) -> Bool { c is '\n'..='\r' | '\u{85}' | '\u{2028}' | '\u{2029}' }

fn is_unseen(c: Char) -> Bool { c.is_space() or unicode.is_default_ignorable(c) }

// Makes every space but a tab a plain one, and leaves out what's invisible.
fn as_seen(line: Str) -> Text {
  var result = ""
  for c in line.chars {
    if c == '\t' or not is_unseen(c) {
      result.push_char(c)
    } else if c.is_space() {
      result.push(' ')
    }
  }

  result
}

fn fields_in(line: Str) -> List<Str> {
  line.split_in(separators).filter(field => not field.is_empty())
}

// A line that starts with any kind of number is a run, so that a slip such as `3 -4 5` is refused,
// and not read as one day called "3 -4". A label that starts with a number ends with a colon.
fn is_run(fields: [Str]) -> Bool {
  has_colon_before_count = fields.get(fields.size - 2)?.ends_with(":") == true
  fields.first() is some(first) and is_number(first) and not has_colon_before_count
}

// Whether two commas have only spaces or tabs between them, or two tabs have only spaces.
fn has_empty_cell(run: Str) -> Bool {
  unspaced = run.replace(" ", "")
  unspaced.contains("\t\t") or unspaced.replace("\t", "").contains(",,")
}

// Whether a colon, or the line's only comma or only tab, comes between its label and its count.
fn has_closed_label(line: Str) -> Bool {
  before_count = line.trim_end_chars(digits)
  gap = before_count[before_count.trim_end_chars(label_edges).size..]
  gap.has(':') or [",", "\t"].any(mark => gap.contains(mark) and line.count(mark) == 1)
}

// A number after a colon is a count, so nothing may follow it, as it does in `orders: 8 40`.
fn has_early_count(fields: [Str]) -> Bool {
  for at in 1..fields.size - 1 {
    if fields[at - 1].ends_with(":") and is_number(fields[at]) { return true }
  }

  false
}

// Punctuation may follow it, as in `8; 40; 9`.
fn is_number(field: Str) -> Bool {
  (number, _) = unicode.split_suffix_where(field, unicode.is_punctuation_or_symbol)
  _ = number.parse_float() catch e { return e is :too_large }
  true
}

fn has_late_comment(line: Str) -> Bool {
  line.cut_last('#') is (before, some(_)) and before.find_in(digits) is not none
}

// Whether a word has a part like 1,200 or Mon:1,200. A date, as in 2027-01-04,120, isn't one.
fn has_thousands_comma(word: Str) -> Bool {
  parts = word.split(',').list()
  for at in 1..parts.size {
    before = parts[at - 1]
    left = before[(before.find_in(digits) else before.size)..]
    right = parts[at]
    if left.size <= 3 and right.size == 3 and is_digits(left) and is_digits(right) { return true }
  }

  false
}

// Where something else divides a line's cells, a comma between digits could be a decimal comma.
fn has_comma_in_cell(line: Str) -> Bool {
  (_, some(cells)) = line.cut_in(cell_dividers) else return false
  for at in 1..cells.size - 1 {
    if cells[at] == ',' and cells[at - 1].is_digit() and cells[at + 1].is_digit() { return true }
  }

  false
}

// Whether a word is like Q1:1,200 or Mon:40,00. One with a time of day, as in 09:30,120, isn't.
fn has_comma_after_colon(word: Str) -> Bool {
  (_, some(rest)) = word.cut(':') else return false
  rest.split(':').any(starts_with_comma_number) and not word.split('T').any(starts_with_time)
}

fn starts_with_comma_number(text: Str) -> Bool {
  text.cut(',') is (left, some(right)) and is_digits(left) and leading_digits(right) > 0
}

fn starts_with_time(text: Str) -> Bool {
  (hours, some(rest)) = text.cut(':') else return false
  is_digits(hours) and hours.size <= 2 and leading_digits(rest) == 2
}

fn leading_digits(text: Str) -> Int { text.bytes.skip(0, digits) }

fn is_digits(text: Str) -> Bool {
  not text.is_empty() and text.bytes.all(byte => byte.is_digit())
}

fn parse_count(field: Str) -> Count {
  if field.chars.any(is_unseen) { fail Problem.unseen_in_count }
  if not is_digits(field) { fail Problem.bad_count }
  Count.of(field.to_int() else fail Problem.too_many) else panic("digits have no sign")
}
