// Reads the days from lines of text, or says which line is refused and why.
//
// A line is judged as it's seen, so that an invisible character can't hide what it is. Its counts
// are then read as they're written, since an unusual space could join one number or divide two.
//
// A line may break several rules, and gets the message of the first that's tried. So the order of
// the refusals, in add_line and in all that it calls, is something that users see.
import io
import unicode
import ./commas
import ./looks { as_seen, digits, is_digits, is_unseen, label_edges, separators }
import ./migration { Migration }
import ./problem { Problem }
import ./road { Count }

const sheet_errors: List<Text> = [
  "#N/A", "#DIV/0!", "#VALUE!", "#REF!", "#NAME?", "#NUM!", "#NULL!",
]

pub data BadLine { number: Int, problem: Problem }
pub data NoCounts {}

// Reads standard input if there's no path.
pub fn read(path: Path?, backlog: Count) -> Migration {
  claim if succeeds { result.arrivals.backlog == backlog }

  var crabs = Migration(backlog), columns = Columns.no_counts, number = 0
  io.reader_or_stdin(path).each_line(line => {
    number += 1
    counts = add_line(edit crabs, line) catch reason { fail BadLine { number, problem: reason } }
    columns = columns.after(number, counts)
  })

  match columns {
    :no_counts => fail NoCounts {}
    :only_pairs(first_line) => fail BadLine { number: first_line, problem: :two_columns }
    :one_pair(_) | :other => crabs
  }
}

// How the counts have been laid out so far. Several lines that each have two could be a
// spreadsheet's row numbers and counts.
type Columns = no_counts | one_pair(line: Int) | only_pairs(first_line: Int) | other

fn Columns.after(self, line: Int, counts: Int) -> Columns {
  match (self, counts) {
    (_, 0) => self
    (:no_counts, 2) => :one_pair(line)
    (:one_pair(first_line) | :only_pairs(first_line), 2) => :only_pairs(first_line)
    else => :other
  }
}

// Adds the days on one line of input, and returns how many it has.
pub fn add_line(edit crabs: Migration, bytes: [u8]) -> Int {
  // A line never changes the counts that came before it.
  claim (old crabs.arrivals.counts).is_prefix_of(crabs.arrivals.counts)

  // A day that doesn't fit is never just left out.
  claim if Migration.add_day failed _ { fails }

  written = decode(bytes)
  match judge(as_seen(written)) {
    :skipped => 0
    :run => {
      fields = run_fields(written)
      for field in fields { crabs.add_day("", parse_count(field)) }
      fields.size
    }
    :labeled(is_open) => {
      (label, count) = label_and_count(written)
      if is_open { fail Problem.open_label }  // A bad count is reported ahead of this.
      crabs.add_day(label, count)
      1
    }
  }
}

// The text of a line, without what's blank or invisible at either end.
fn decode(bytes: [u8]) -> Str {
  line = unicode.trim_where(bytes.utf8() else fail Problem.not_utf8, is_unseen)
  if line.chars.any(is_line_break) { fail Problem.odd_line_ending }
  line
}

fn is_line_break(c: Char) -> Bool { c is '\n'..='\r' | '\u{85}' | '\u{2028}' | '\u{2029}' }

fn fields_in(line: Str) -> List<Str> {
  line.split_in(separators).filter(field => not field.is_empty())
}

// Judging a line as it's seen

// A label is open if it has a number that could be a count, and nothing closes it off.
type Kind = skipped | run | labeled(is_open: Bool)

fn judge(seen: Str) -> Kind {
  if sheet_errors.any(error => seen.starts_with(error)) { fail Problem.sheet_error }
  if seen.is_empty() or seen.starts_with("#") { return :skipped }

  if commas.could_mark_thousands(seen) { fail Problem.unclear_comma }
  if commas.could_split_cell(seen) { fail Problem.comma_in_cell }
  if commas.could_split_after_colon(seen) { fail Problem.colon_and_comma }
  if has_late_comment(seen) { fail Problem.late_comment }

  fields = fields_in(seen)
  if fields.is_empty() or has_early_count(fields) { fail Problem.bad_count }
  if is_run(fields) { return :run }

  :labeled(not has_closed_label(seen) and fields[..fields.size - 1].any(is_number))
}

// A line that starts with any kind of number is a run, so that a slip such as `3 -4 5` is refused,
// and not read as one day called "3 -4". A label that starts with a number ends with a colon.
fn is_run(fields: [Str]) -> Bool {
  has_colon_before_count = fields.get(fields.size - 2)?.ends_with(":") == true
  fields.first() is some(first) and is_number(first) and not has_colon_before_count
}

// Whether a colon, or the line's only comma or only tab, comes between its label and its count.
fn has_closed_label(line: Str) -> Bool {
  before_count = line.trim_end_chars(digits)
  gap = before_count[before_count.trim_end_chars(label_edges).size..]
  gap.has(':') or [",", "\t"].any(mark => gap.contains(mark) and line.count(mark) == 1)
}

// A number after a colon is a count, so nothing may follow it, as it does in `orders: 8 40`.
fn has_early_count(fields: [Str]) -> Bool {
  for at in 1..fields.size - 1 {
    if fields[at - 1].ends_with(":") and is_number(fields[at]) { return true }
  }

  false
}

// Punctuation may follow it, as in `8; 40; 9`.
fn is_number(field: Str) -> Bool {
  (number, _) = unicode.split_suffix_where(field, unicode.is_punctuation_or_symbol)
  _ = number.parse_float() catch e { return e is :too_large }
  true
}

fn has_late_comment(line: Str) -> Bool {
  line.cut_last('#') is (before, some(_)) and before.find_in(digits) is not none
}

// Reading its counts as they're written

fn run_fields(run: Str) -> List<Str> {
  if has_empty_cell(run) { fail Problem.empty_cell }
  fields_in(run)
}

// Whether two commas have only spaces or tabs between them, or two tabs have only spaces.
fn has_empty_cell(run: Str) -> Bool {
  unspaced = run.replace(" ", "")
  unspaced.contains("\t\t") or unspaced.replace("\t", "").contains(",,")
}

fn label_and_count(line: Str) -> (Str, Count) {
  last = looks.last_field(line)
  (line[..line.size - last.size].trim_chars(label_edges), parse_count(last))
}

fn parse_count(field: Str) -> Count {
  if field.chars.any(is_unseen) { fail Problem.unseen_in_count }
  if not is_digits(field) { fail Problem.bad_count }
  Count.of(field.to_int() else fail Problem.counts_overflow) else panic("digits have no sign")
}
