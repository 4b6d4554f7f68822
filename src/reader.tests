import ./fixtures { parse }

fn days_in(text: Str) -> Text {
  crabs = parse(text)
  List.filled_by(crabs.labels.size, at => "{crabs.labels[at]}={crabs.arrivals[at]}").join("; ")
}

test "a run of counts may be on one line or several" {
  expect days_in("8 40\t9\n0") == "day 1=8; day 2=40; day 3=9; day 4=0"
  expect days_in("8,40, 900,") == "day 1=8; day 2=40; day 3=900"
}

test "a label is whatever comes before the count" {
  expect days_in("Mon 40\n  Jan 5: 7 \n3") == "Mon=40; Jan 5=7; day 3=3"
  expect days_in("2027-01-04,120\n09:00 3\n5 Jan: 2") == "2027-01-04=120; 09:00=3; 5 Jan=2"
  expect days_in("miércoles\t007") == "miércoles=7"
}

test "blank lines and comments aren't days" { expect days_in("# date,orders\n\n \n4") == "day 1=4" }

test "a line that starts with a spreadsheet's error isn't a comment, but any other # line is" {
  expect parse(each("#N/A means none", "#REF!x", "#\u{200b}N/A")) fails Problem.sheet_error
  comment = each("#n/a", "# N/A", "##N/A", "# #N/A", "#N/", "#REF", "#NAME!", "#SPILL!", "#1 40")
  expect days_in("{comment}\n4") == "day 1=4"
}

test "what isn't a count is refused" {
  line = each("Mon", "Mon -3", "Mon 2.5", "Mon,", "Mon 3,", "3 -4 5", "-3 4", "2.5 4", "3 x 5", ",")
  expect parse(line) fails Problem.bad_count
}

test "a stray colon doesn't turn a run of counts into one day's label" {
  expect parse(each("8 40: 9 7", "8 40 9:")) fails Problem.bad_count
}

test "counts after a label's colon aren't taken for more of the label" {
  expect parse(
    each("orders: 8 40 9 7", "1: 12 14", "Mon: 3, Tue: 40, Wed: 5")
  ) fails Problem.bad_count
}

test "a run with semicolons isn't taken for a label" {
  expect parse("8; 40; 9") fails Problem.bad_count
}

test "a number in a remark isn't taken for the day's count" {
  expect parse("Mon 40 # outage, ticket 4521") fails Problem.late_comment
}

test "a label may still have a colon or a # in it" {
  expect days_in("Orders: Jan 5: 40\nMon: 09:00 3\nBatch #5 7\n1) Mon: 2")
    == "Orders: Jan 5=40; Mon: 09:00=3; Batch #5=7; 1) Mon=2"
}

test "a colon, comma or tab closes a label only if it comes just before the count" {
  expect parse(
    each("Orders: Jan 5 40", "Mon 3: Tue 40", "Mon,3 40", "Mon\t3 40")
  ) fails Problem.open_label
}

test "a tab at either end of a line doesn't count as a second one" {
  expect days_in("\tWeek 1\t40\t") == "Week 1=40"
}

test "a run may have one comma at either end, but two are an empty cell" {
  expect days_in(each(",30,0,", "\t\t30\t0\t\t", "30\t,\t0")) == "day 1=30; day 2=0"
  expect parse(each(",,30,0", "30,0,,", "30,\t\t0")) fails Problem.empty_cell
}

test "an empty cell after a label isn't a day" {
  expect days_in("Mon,,7\nTue\t\t4") == "Mon=7; Tue=4"
}

test "a number that's too large for a float still starts a run" {
  expect parse("{"9".repeat(400)} 4") fails Problem.too_many
  expect parse("1e999 4") fails Problem.bad_count
}

test "a byte-order mark is skipped on any line, as where two files were joined" {
  expect days_in("3\n\u{feff}8 40 9") == "day 1=3; day 2=8; day 3=40; day 4=9"
  expect days_in("3\n\u{feff}# week 2\n4") == "day 1=3; day 2=4"
}

test "a no-break space doesn't turn a run of counts into one day's label" {
  expect days_in("\u{a0}8 40 9") == "day 1=8; day 2=40; day 3=9"
  expect parse("8\u{a0}40 9") fails Problem.unseen_in_count
}

test "a no-break space may be in a label, but doesn't split a count in two" {
  expect days_in("Jan\u{a0}5: 40") == "Jan\u{a0}5=40"
  expect parse("Jan\u{a0}5 40") fails Problem.open_label
  expect parse(each("1\u{a0}200", "Mon 1\u{202f}200")) fails Problem.unseen_in_count
}

test "a thousands comma is refused, and not read as two numbers" {
  line = each("1,200", "Mon 1,200", "Mon,1,200", "Mon:1,200", "-1,200", "90,120,100")
  expect parse(line) fails Problem.unclear_comma
}

test "a comma is unclear only between one to three digits and three more" {
  expect parse(each("12,200", "123,200")) fails Problem.unclear_comma
  expect days_in("1234,200") == "day 1=1234; day 2=200"
  expect days_in("1,2000") == "day 1=1; day 2=2000"
  expect days_in("1,20") == "day 1=1; day 2=20"
}

test "a comma is refused after a tab, ; or | only if it has a digit on each side" {
  expect parse(
    each("8\t40,9", "Jan\t5,7", "a;1,2: 7", "a|b 1,2", "Mon\t40\u{200b},00")
  ) fails Problem.comma_in_cell
  expect days_in("a;b,7\nQ|1, 4\nJan\t5 ,3\n1,2\t9")
    == "a;b=7; Q|1=4; Jan\t5=3; day 4=1; day 5=2; day 6=9"
}

test "a tab that indents a line doesn't divide cells, and a comment has none" {
  expect days_in("#Notes;1,200\n\t9,7,3\t\n\u{feff}\tQ1,4") == "day 1=9; day 2=7; day 3=3; Q1=4"
}

test "a comma is refused after a colon only if there are just digits between them" {
  expect parse(
    each("a:b:1,2", "a:1,2:b 7", "Jan-5:40,00", "Q1:\u{200b}1,200")
  ) fails Problem.colon_and_comma
  expect days_in("orders.csv:2027-01-04,40\na:Q1,4\na:1, 5\na:,6\na:1,b 7")
    == "orders.csv:2027-01-04=40; a:Q1=4; a:1=5; a=6; a:1,b=7"
}

test "a time of day is one or two digits and two more, at a word's start or after a T" {
  line = each(
    "109:30,12",
    "9:3,12",
    "9:300,12",
    ":30,12",
    "Q9:30,12",
    "2027-01-04t09:30,12",
    "2027-01-04,09:30,12",
    "09:30 Q1:30,12",
  )
  expect parse(line) fails Problem.colon_and_comma
  expect days_in("99:99,12\nTueT9:30,12\n09:30:1,2") == "99:99=12; TueT9:30=12; 09:30:1=2"
}

test "the counts may add up to the largest Int, and no more" {
  expect parse("9223372036854775806 1").total == Int.max_value()
  expect parse("9223372036854775807 1") fails Problem.too_many
  expect parse("9223372036854775808") fails Problem.too_many
}

test "a backlog counts toward that total, and isn't a day" {
  full = parse("1 2", backlog: Int.max_value() - 3)
  expect full.total == Int.max_value() and full.arrivals == [1, 2]
  expect full.labels == ["day 1", "day 2"]
  expect parse("1 3", backlog: Int.max_value() - 3) fails Problem.too_many_in_all
}

test "a line has to be UTF-8" {
  var crabs = Migration()
  expect add_line(edit crabs, [0xff, ' ', '1']) fails Problem.not_utf8
}

test "a line that breaks several rules is refused for the first" {
  expect parse("#N/A\r1,200") fails Problem.odd_line_ending
  expect parse("Q1:40,00\t4,5 1,200") fails Problem.unclear_comma
  expect parse("Q1:40,00\t4,5") fails Problem.comma_in_cell
  expect parse("Q1:40,00 # was 12") fails Problem.colon_and_comma
  expect parse("orders: 8 40 # was 12") fails Problem.late_comment
  expect parse("1: 2,,3") fails Problem.bad_count
  expect parse("1,,x") fails Problem.empty_cell
  expect parse("Jan 5 x") fails Problem.bad_count
  expect parse("Jan 5 4\u{200b}x") fails Problem.unseen_in_count
  expect parse("1\nJan 5 9223372036854775807") fails Problem.open_label
}

test "a run is refused for its first bad count, even if that's only too much for the total" {
  expect parse("9223372036854775807 1 x") fails Problem.too_many
  expect parse("9223372036854775807 x 1") fails Problem.bad_count
  expect parse("9223372036854775808", backlog: 1) fails Problem.too_many
}

test "decimals that look like a label's count are read as one, as the README warns" {
  expect days_in("Mon 40,00\n5:40,00") == "Mon 40=0; 5:40=0"
  expect days_in("Mon:1.200,50\nMon:1 200,50") == "Mon:1.200=50; Mon:1 200=50"
}

test "any counts read back as they were written" (counts: List<u32>) {
  between = each(" ", ", ", "\n")
  expect parse(counts.map(count => "{count}").join(between)).arrivals
    == counts.map(count => Count(count))
}

table Label | written: Str | shown: Str {
  weekday   | "Mon"        | "Mon"
  two_words | "Jan 5"      | "Jan 5"
  date      | "2027-01-04" | "2027-01-04"
  time      | "09:00"      | "09:00"
  numbered  | "5 Jan:"     | "5 Jan"
  just_year | "2027:"      | "2027"
}

table Gap | text: Str {
  space   | " "
  tab     | "\t"
  comma   | ", "
}

type Line = blank | comment(u32) | run(List<u32>, Gap) | labeled(Label, Gap, u32)

test "any mix of lines reads back, with each label on its own day" (lines: List<Line>) {
  var text = "", expected = List<Text>()
  for at, line in lines {
    match line {
      :blank => text.add(" \t")
      :comment(count) => text.add("# Mon {count}")
      :run(counts, gap) => for count in counts {
        text.add("{count}{gap.text}")
        expected.push("day {expected.size + 1}={count}")
      }
      :labeled(label, gap, count) => {
        closing = if label is :two_words and gap is :space { ":" } else { "" }
        year = (2027 + at).zero_pad(4)  // Dates have to go forward.
        text.add("{label.written.replace("2027", year)}{closing}{gap.text}{count}")
        expected.push("{label.shown.replace("2027", year)}={count}")
      }
    }

    text.add("\n")
  }

  expect days_in(text) == expected.join("; ")
}

// The counts in a text, or none if it's refused.
fn counts_in(text: Str) -> List<Count>? {
  crabs = parse(text) catch _ { return none }
  crabs.arrivals
}

table Unseen       | text: Str  | looks_like: Str {
  no_break_space   | "\u{a0}"   | " "
  thin_space       | "\u{2009}" | " "
  narrow_space     | "\u{202f}" | " "
  wide_space       | "\u{3000}" | " "
  soft_hyphen      | "\u{ad}"   | ""
  zero_width_space | "\u{200b}" | ""
  direction_mark   | "\u{200e}" | ""
  word_joiner      | "\u{2060}" | ""
  byte_order_mark  | "\u{feff}" | ""
}

test "a line means what it looks like or is refused, whatever can't be seen in it" {
  line = each(
    "",
    "# week 2",
    "8 40 9",
    "8,40",
    "Mon 40",
    "5 Jan: 12",
    "3 -4 5",
    "Mon 1,200",
    "Mon 3 40",
    "Week 1\t40",
  )
  for unseen in Unseen.all {
    for at in 0..=line.size {
      counts = counts_in("{line[..at]}{unseen.text}{line[at..]}")
      apparent = counts_in("{line[..at]}{unseen.looks_like}{line[at..]}")
      is_at_edge = at == 0 or at == line.size
      expect counts == apparent or (counts is none and not is_at_edge)
    }
  }
}

test "whatever ends a line, the day on the next one is read or the input is refused" {
  first = each("Mon 3", "8 3", "5 Jan: 3", "# orders")
  second = each("Tue 40", "40")
  ending = each("\r\n", "\r\r\n", "\n\r", "\r", "\u{b}", "\u{c}", "\u{85}", "\u{2028}", "\u{2029}")
  counts = counts_in("{first}{ending}{second}{ending}")
  expect counts == counts_in("{first}\n{second}") or (counts is none and not ending.has('\n'))
}

type Run = List<u16> where 2 <= it.size <= 6

test "a run is read whole or refused, whatever heads it or divides it" (run: Run) {
  for heading in ["", "orders: ", "Week 1: ", "2027: ", "5 Jan : "] {
    for mark in " ,;:|/+-.#)".chars {
      // `8: 40` is how a day called 8 is written.
      if heading == "" and mark == ':' and run.size == 2 { continue }

      for gap in ["{mark} ", " {mark} "] {
        counts = counts_in(heading + run.map(count => "{count}").join(gap))
        expect counts is none or counts == run.map(count => Count(count))
      }
    }
  }
}

type Cells = List<u16?> where it.size <= 5

test "each cell between a row's first and last counts is a day, or the row is refused" (
  cells: Cells,
) {
  row: List<u16?> = [30] + cells + [0]
  for divider in [",", ", ", " , ", ",\t", "\t, ", "\t", "\t ", "  \t "] {
    // The space after each count keeps a comma from looking like the one in 1,200.
    line = row.map(cell => if cell is some(count) { "{count} " } else { "" }).join(divider)
    if row.any(cell => cell is none) {
      expect counts_in(line) is none
    } else {
      expect counts_in(line) == row.filter_map(cell => cell.map(count => Count(count)))
    }
  }
}

table SheetError | text: Str {
  no_value       | "#N/A"
  by_zero        | "#DIV/0!"
  wrong_type     | "#VALUE!"
  lost_cell      | "#REF!"
  unknown_name   | "#NAME?"
  bad_number     | "#NUM!"
  no_overlap     | "#NULL!"
}

type SheetCell = count(u16) | error(SheetError)
type Sheet = List<SheetCell> where it.size <= 5

test "each cell that's pasted from a spreadsheet is a day, or the input is refused" (sheet: Sheet) {
  has_error = sheet.any(cell => cell is :error(_))
  cells = sheet.map(cell => match cell {
    :count(count) => "{count}"
    :error(error) => "{error.text}"
  })

  for indent in ["", " ", "\t", "\u{a0}", "\u{feff}"] {
    for divider in ["\n{indent}", "\t", ", "] {
      counts = counts_in(indent + cells.join(divider))
      if has_error { expect counts is none } else { expect counts?.size == sheet.size }
    }
  }
}

table Word   | text: Str    | is_number: Bool {
  name       | "Tue"        | false
  quarter    | "Q1"         | false
  ordinal    | "5th"        | false
  date       | "2027-01-04" | false
  time       | "09:00"      | false
  dash       | "-"          | false
  whole      | "40"         | true
  negative   | "-3"         | true
  fraction   | "2.5"        | true
  punctuated | "12;"        | true
}

table Divider | text: Str | commas: Int | tabs: Int {
  space       | " "       | 0           | 0
  comma       | ","       | 1           | 0
  loose_comma | " , "     | 1           | 0
  two_commas  | ",,"      | 2           | 0
  tab         | "\t"      | 0           | 1
  two_tabs    | "\t\t"    | 0           | 2
  both        | ",\t"     | 1           | 1
}

type Words = List<(Divider, Word)> where it.size <= 4

// Whether a comma between two digits comes anywhere after a tab, ; or |.
fn could_have_decimals(line: Str) -> Bool {
  shape = line.char_list().map(c => if c.is_digit() { "0" } else { "{c}" }).join("")
  shape.cut_last_text("0,0") is (before, some(_)) and "\t;|".bytes.any(mark => before.has(mark))
}

// Whether a time that doesn't start a word is followed by a comma and a digit, as in `Mon,09:00,7`.
fn could_split_after_colon(line: Str) -> Bool {
  line.words().any(word => {
    not word.starts_with("09:00") and "0123456789".chars.any(digit => word.contains(":00,{digit}"))
  })
}

test "a number is left uncounted only in a label that's closed off" (words: Words) {
  label = "Mon" + words.map(((divider, word)) => "{divider.text}{word.text}").join("")
  has_number = words.any(((_, word)) => word.is_number)
  commas = words.sum(((divider, _)) => divider.commas)
  tabs = words.sum(((divider, _)) => divider.tabs)
  for last in Divider.all {
    for colon in [":", " :"] {
      closed = "{label}{colon}{last.text}7"
      if could_have_decimals(closed) {
        expect parse(closed) fails Problem.comma_in_cell
      } else if could_split_after_colon(closed) {
        expect parse(closed) fails Problem.colon_and_comma
      } else {
        expect days_in(closed) == "{label}=7"
      }
    }

    line = "{label}{last.text}7"
    is_two_columns = (commas == 0 and last.commas == 1) or (tabs == 0 and last.tabs == 1)
    has_unclear_comma = could_have_decimals(line) or could_split_after_colon(line)
    if has_unclear_comma or (has_number and not is_two_columns) {
      expect counts_in(line) is none
    } else {
      expect days_in(line) == "{label}=7"
    }
  }
}

// The ways in which an export might put a comma in one number, such as 1,200 or 1.200,50.
fn numbers_with_commas(whole: u32, decimals: u8) -> List<Text> {
  grouped = (1000 + Int(whole)).with_commas()
  [
    grouped,
    "{grouped}.{decimals}",
    "{whole},{decimals}",
    "{whole},{decimals.zero_pad(2)}",
    "{grouped.replace(",", ".")},{decimals}",
    "{grouped.replace(",", " ")},{decimals}",
  ]
}

test "no piece of a cell's number is taken for a count" (whole: u32, decimals: u8) {
  for start in ["Mon", "Q1", "Jan 5", "2027-01-04", "09:00", "7", "Mon, 09:00"] {
    for mark in "\t;|".chars {
      for gap in ["{mark}", " {mark} ", "{mark}{mark}", "{mark}orders ", "{mark}$"] {
        for number in numbers_with_commas(whole, decimals) {
          for rest in ["", "{mark}", "\t9"] {
            expect counts_in("{start}{gap}{number}{rest}") is none
          }
        }
      }
    }
  }
}

test "no piece of a number after a colon is taken for a count" (whole: u32, decimals: u8) {
  // A label of one or two digits isn't among these, since `5:40,00` is a time of day and a count.
  for label in ["Mon", "Q1", "SAT", "2027", "2027-01-04", "Jan-05", "orders.csv:Mon", "09:30 Q1"] {
    for gap in [":", ": ", " :", " : ", "::"] {
      for number in numbers_with_commas(whole, decimals) {
        // The rule doesn't reach a comma that follows a dot or a space, as in `Mon:1.200,50`.
        if not is_digits(number.cut(',').0) { continue }
        expect counts_in("{label}{gap}{number}") is none
      }
    }
  }
}

type Hour = Int where 0 <= it <= 23
type Minute = Int where 0 <= it <= 59

test "a time of day and its count are read, with a comma between them" (
  hour: Hour,
  minute: Minute,
  count: u32,
) {
  for start in ["", "Mon ", "T", "2027-01-04 ", "2027-01-04T"] {
    for hours in ["{hour}", hour.zero_pad(2)] {
      for rest in ["", ":00", ":00Z", ":00+01:00"] {
        label = "{start}{hours}:{minute.zero_pad(2)}{rest}"
        expect days_in("{label},{count}") == "{label}={count}"
      }
    }
  }
}

test "a remark after a count is never counted" (count: u16, other: u16) {
  for label in Label.all {
    for remark in [" # ", "# ", " #", " # was ", " orders # ticket: "] {
      counts = counts_in("{label.written} {count}{remark}{other}")
      expect counts is none or counts == [Count(count)]
    }
  }
}

// These are in order, oldest first, and some aren't in the calendar.
const dates: List<Text> = [
  "0000-00-00", "2026-12-31", "2027-01-04", "2027-01-05", "2027-02-01", "2027-02-30", "9999-99-99",
]

table DateRow  | before: Str | after: Str {
  spaced       | ""          | " 5"
  csv          | ""          | ",5"
  pasted       | "\t"        | "\t5\t"
  colon        | ""          | ": 5"
  second_cell  | ","         | ",5"
  joined_file  | "\u{feff}"  | ",5"
  french_colon | ""          | "\u{a0}: 5"
  zero_width   | ""          | "\u{200b},5"
}

type DateIndex = Int where 0 <= it < 7
type Entry = dated(DateIndex, DateRow) | named | counted | skipped

test "rows are read for just as long as their dates go forward" (entries: List<Entry>) {
  var crabs = Migration(), latest = -1
  for entry in entries {
    match entry {
      :dated(index, row) => {
        line = "{row.before}{dates[index]}{row.after}"
        if index > latest {
          add_line(edit crabs, line)
          latest = index
        } else {
          expect add_line(edit crabs, line) fails Problem.date_not_later
        }
      }
      :named => add_line(edit crabs, "Mon 5")
      :counted => add_line(edit crabs, "8 40 9")
      :skipped => add_line(edit crabs, "# 2027-01-04,5")
    }
  }
}

test "a label that isn't wholly such a date may repeat, and doesn't hold a date back" {
  label = each(
    "Mon",
    "2027-1-04",
    "2027-01-4",
    "927-01-04",
    "20270-01-04",
    "2027-01-045",
    "2027-01-04-05",
    "2027-01-0x",
    "2027/01/04",
    "Mon 2027-01-04",
    "2027-01-04 09:30",
  )
  expect days_in("{label}: 1\n{label}: 2\n2026-12-31: 3\n{label}: 4")
    == "{label}=1; {label}=2; 2026-12-31=3; {label}=4"
}

test "a date that's skipped is no day" {
  expect days_in("2026-12-31,8\n2027-01-04,40") == "2026-12-31=8; 2027-01-04=40"
}

test "no line causes a panic" (line: Text) {
  _ = parse(line) catch _ { return }
}
