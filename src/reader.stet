// Reads the days from lines of text, or says which line is refused and why.
import io
import unicode
import ./commas
import ./looks { as_seen, digits, is_digits, is_unseen, label_edges, separators }
import ./migration { Migration }
import ./problem { Problem }
import ./road { Count }

const sheet_errors: List<Text> = [
  "#N/A", "#DIV/0!", "#VALUE!", "#REF!", "#NAME?", "#NUM!", "#NULL!",
]

pub data BadLine { number: Int, problem: Problem }
pub data NoCounts {}

// Reads standard input if there's no path.
pub fn read(path: Path?, backlog: Count) -> Migration {
  claim if succeeds { result.backlog == backlog }

  var result = Migration(backlog), number = 0, first_with_counts = 0, has_only_pairs = true
  io.reader_or_stdin(path).each_line(line => {
    number += 1
    days_before = result.arrivals.size
    if days_before == 0 { first_with_counts = number }
    add_line(edit result, line) catch reason { fail BadLine { number, problem: reason } }
    if result.arrivals.size - days_before is not 0 | 2 { has_only_pairs = false }
  })

  if result.arrivals.is_empty() { fail NoCounts {} }

  // Several lines that each have two counts could be a spreadsheet's row numbers and counts.
  if has_only_pairs and result.arrivals.size > 2 {
    fail BadLine { number: first_with_counts, problem: :two_columns }
  }

  result
}

// Adds the days on one line of input, which has either a run of counts, or a label and a count.
pub fn add_line(edit crabs: Migration, bytes: [u8]) {
  // A line never changes the counts that came before it.
  claim (old crabs.arrivals).is_prefix_of(crabs.arrivals)

  // A day that doesn't fit is never just left out.
  claim if Migration.add_day failed _ { fails }

  line = unicode.trim_where(bytes.utf8() else fail Problem.not_utf8, is_unseen)
  if line.chars.any(is_line_break) { fail Problem.odd_line_ending }

  // A line's looks decide what kind it is. Its counts are still read as they were written, since an
  // unusual space, like a comma, could join one number or divide two.
  seen = as_seen(line)
  if sheet_errors.any(error => seen.starts_with(error)) { fail Problem.sheet_error }
  if line.is_empty() or line.starts_with("#") { return }

  if commas.could_mark_thousands(seen) { fail Problem.unclear_comma }
  if commas.could_split_cell(seen) { fail Problem.comma_in_cell }
  if commas.could_split_after_colon(seen) { fail Problem.colon_and_comma }
  if has_late_comment(seen) { fail Problem.late_comment }

  seen_fields = fields_in(seen)
  if has_early_count(seen_fields) { fail Problem.bad_count }

  fields = fields_in(line)
  last = fields.last() else fail Problem.bad_count
  if is_run(seen_fields) {
    if has_empty_cell(line) { fail Problem.empty_cell }
    for field in fields { crabs.add_day("", parse_count(field)) }
  } else {
    label = line.strip_suffix(last) else fail Problem.bad_count
    count = parse_count(last)
    if not has_closed_label(seen) and seen_fields[..seen_fields.size - 1].any(is_number) {
      fail Problem.open_label
    }

    crabs.add_day(label.trim_chars(label_edges), count)
  }
}

fn is_line_break(c: Char) -> Bool { c is '\n'..='\r' | '\u{85}' | '\u{2028}' | '\u{2029}' }

fn fields_in(line: Str) -> List<Str> {
  line.split_in(separators).filter(field => not field.is_empty())
}

// A line that starts with any kind of number is a run, so that a slip such as `3 -4 5` is refused,
// and not read as one day called "3 -4". A label that starts with a number ends with a colon.
fn is_run(fields: [Str]) -> Bool {
  has_colon_before_count = fields.get(fields.size - 2)?.ends_with(":") == true
  fields.first() is some(first) and is_number(first) and not has_colon_before_count
}

// Whether two commas have only spaces or tabs between them, or two tabs have only spaces.
fn has_empty_cell(run: Str) -> Bool {
  unspaced = run.replace(" ", "")
  unspaced.contains("\t\t") or unspaced.replace("\t", "").contains(",,")
}

// Whether a colon, or the line's only comma or only tab, comes between its label and its count.
fn has_closed_label(line: Str) -> Bool {
  before_count = line.trim_end_chars(digits)
  gap = before_count[before_count.trim_end_chars(label_edges).size..]
  gap.has(':') or [",", "\t"].any(mark => gap.contains(mark) and line.count(mark) == 1)
}

// A number after a colon is a count, so nothing may follow it, as it does in `orders: 8 40`.
fn has_early_count(fields: [Str]) -> Bool {
  for at in 1..fields.size - 1 {
    if fields[at - 1].ends_with(":") and is_number(fields[at]) { return true }
  }

  false
}

// Punctuation may follow it, as in `8; 40; 9`.
fn is_number(field: Str) -> Bool {
  (number, _) = unicode.split_suffix_where(field, unicode.is_punctuation_or_symbol)
  _ = number.parse_float() catch e { return e is :too_large }
  true
}

fn has_late_comment(line: Str) -> Bool {
  line.cut_last('#') is (before, some(_)) and before.find_in(digits) is not none
}

fn parse_count(field: Str) -> Count {
  if field.chars.any(is_unseen) { fail Problem.unseen_in_count }
  if not is_digits(field) { fail Problem.bad_count }
  Count.of(field.to_int() else fail Problem.too_many) else panic("digits have no sign")
}
