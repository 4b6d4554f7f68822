import ./fixtures { counts_in, days_in, parse }

test "a run of counts may be on one line or several" {
  expect days_in("8 40\t9\n0") == "day 1=8; day 2=40; day 3=9; day 4=0"
  expect days_in("8,40, 900,") == "day 1=8; day 2=40; day 3=900"
}

test "a label is whatever comes before the count" {
  expect days_in("Mon 40\n  Jan 5: 7 \n3") == "Mon=40; Jan 5=7; day 3=3"
  expect days_in("2027-01-04,120\n09:00 3\n5 Jan: 2") == "2027-01-04=120; 09:00=3; 5 Jan=2"
  expect days_in("miércoles\t007") == "miércoles=7"
}

test "blank lines and comments aren't days" { expect days_in("# date,orders\n\n \n4") == "day 1=4" }

test "a line that starts with a spreadsheet's error isn't a comment, but any other # line is" {
  expect parse(each("#N/A means none", "#REF!x", "#\u{200b}N/A")) fails Problem.sheet_error
  comment = each("#n/a", "# N/A", "##N/A", "# #N/A", "#N/", "#REF", "#NAME!", "#SPILL!", "#1 40")
  expect days_in("{comment}\n4") == "day 1=4"
}

test "what isn't a count is refused" {
  line = each("Mon", "Mon -3", "Mon 2.5", "Mon,", "Mon 3,", "3 -4 5", "-3 4", "2.5 4", "3 x 5", ",")
  expect parse(line) fails Problem.bad_count
}

test "a stray colon doesn't turn a run of counts into one day's label" {
  expect parse(each("8 40: 9 7", "8 40 9:")) fails Problem.bad_count
}

test "counts after a label's colon aren't taken for more of the label" {
  expect parse(
    each("orders: 8 40 9 7", "1: 12 14", "Mon: 3, Tue: 40, Wed: 5")
  ) fails Problem.bad_count
}

test "a run with semicolons isn't taken for a label" {
  expect parse("8; 40; 9") fails Problem.bad_count
}

test "a number in a remark isn't taken for the day's count" {
  expect parse("Mon 40 # outage, ticket 4521") fails Problem.late_comment
}

test "a label may still have a colon or a # in it" {
  expect days_in("Orders: Jan 5: 40\nMon: 09:00 3\nBatch #5 7\n1) Mon: 2")
    == "Orders: Jan 5=40; Mon: 09:00=3; Batch #5=7; 1) Mon=2"
}

test "a colon, comma or tab closes a label only if it comes just before the count" {
  expect parse(
    each("Orders: Jan 5 40", "Mon 3: Tue 40", "Mon,3 40", "Mon\t3 40")
  ) fails Problem.open_label
}

test "a tab at either end of a line doesn't count as a second one" {
  expect days_in("\tWeek 1\t40\t") == "Week 1=40"
}

test "a run may have one comma at either end, but two are an empty cell" {
  expect days_in(each(",30,0,", "\t\t30\t0\t\t", "30\t,\t0")) == "day 1=30; day 2=0"
  expect parse(each(",,30,0", "30,0,,", "30,\t\t0")) fails Problem.empty_cell
}

test "an empty cell after a label isn't a day" {
  expect days_in("Mon,,7\nTue\t\t4") == "Mon=7; Tue=4"
}

test "a number that's too large for a float still starts a run" {
  expect parse("{"9".repeat(400)} 4") fails Problem.counts_overflow
  expect parse("1e999 4") fails Problem.bad_count
}

test "a byte-order mark is skipped on any line, as where two files were joined" {
  expect days_in("3\n\u{feff}8 40 9") == "day 1=3; day 2=8; day 3=40; day 4=9"
  expect days_in("3\n\u{feff}# week 2\n4") == "day 1=3; day 2=4"
}

test "a no-break space doesn't turn a run of counts into one day's label" {
  expect days_in("\u{a0}8 40 9") == "day 1=8; day 2=40; day 3=9"
  expect parse("8\u{a0}40 9") fails Problem.unseen_in_count
}

test "a no-break space may be in a label, but doesn't split a count in two" {
  expect days_in("Jan\u{a0}5: 40") == "Jan\u{a0}5=40"
  expect parse("Jan\u{a0}5 40") fails Problem.open_label
  expect parse(each("1\u{a0}200", "Mon 1\u{202f}200")) fails Problem.unseen_in_count
}

test "a line has to be UTF-8" {
  var crabs = Migration()
  expect add_line(edit crabs, [0xff, ' ', '1']) fails Problem.not_utf8
}

test "a line that breaks several rules is refused for the first" {
  expect parse("#N/A\r1,200") fails Problem.odd_line_ending
  expect parse("Q1:40,00\t4,5 1,200") fails Problem.unclear_comma
  expect parse("Q1:40,00\t4,5") fails Problem.comma_in_cell
  expect parse("Q1:40,00 # was 12") fails Problem.colon_and_comma
  expect parse("orders: 8 40 # was 12") fails Problem.late_comment
  expect parse("1: 2,,3") fails Problem.bad_count
  expect parse("1,,x") fails Problem.empty_cell
  expect parse("Jan 5 x") fails Problem.bad_count
  expect parse("Jan 5 4\u{200b}x") fails Problem.unseen_in_count
  expect parse("1\nJan 5 9223372036854775807") fails Problem.open_label
}

test "a run is refused for its first bad count, even if that's only too much for the total" {
  expect parse("9223372036854775807 1 x") fails Problem.counts_overflow
  expect parse("9223372036854775807 x 1") fails Problem.bad_count
  expect parse("9223372036854775808", backlog: 1) fails Problem.counts_overflow
}

test "any counts read back as they were written" (counts: List<u32>) {
  between = each(" ", ", ", "\n")
  expect parse(counts.map(count => "{count}").join(between)).arrivals.counts
    == counts.map(count => Count(count))
}

table Label | written: Str | shown: Str {
  weekday   | "Mon"        | "Mon"
  two_words | "Jan 5"      | "Jan 5"
  date      | "2027-01-04" | "2027-01-04"
  time      | "09:00"      | "09:00"
  numbered  | "5 Jan:"     | "5 Jan"
  just_year | "2027:"      | "2027"
}

table Gap | text: Str {
  space   | " "
  tab     | "\t"
  comma   | ", "
}

type Line = blank | comment(u32) | run(List<u32>, Gap) | labeled(Label, Gap, u32)

test "any mix of lines reads back, with each label on its own day" (lines: List<Line>) {
  var text = "", expected = List<Text>()
  for at, line in lines {
    match line {
      :blank => text.add(" \t")
      :comment(count) => text.add("# Mon {count}")
      :run(counts, gap) => for count in counts {
        text.add("{count}{gap.text}")
        expected.push("day {expected.size + 1}={count}")
      }
      :labeled(label, gap, count) => {
        closing = if label is :two_words and gap is :space { ":" } else { "" }
        year = (2027 + at).zero_pad(4)  // Dates have to go forward.
        text.add("{label.written.replace("2027", year)}{closing}{gap.text}{count}")
        expected.push("{label.shown.replace("2027", year)}={count}")
      }
    }

    text.add("\n")
  }

  expect days_in(text) == expected.join("; ")
}

table Unseen       | text: Str  | looks_like: Str {
  no_break_space   | "\u{a0}"   | " "
  thin_space       | "\u{2009}" | " "
  narrow_space     | "\u{202f}" | " "
  wide_space       | "\u{3000}" | " "
  soft_hyphen      | "\u{ad}"   | ""
  zero_width_space | "\u{200b}" | ""
  direction_mark   | "\u{200e}" | ""
  word_joiner      | "\u{2060}" | ""
  byte_order_mark  | "\u{feff}" | ""
}

test "a line means what it looks like or is refused, whatever can't be seen in it" {
  line = each(
    "",
    "# week 2",
    "8 40 9",
    "8,40",
    "Mon 40",
    "5 Jan: 12",
    "3 -4 5",
    "Mon 1,200",
    "Mon 3 40",
    "Week 1\t40",
  )
  for unseen in Unseen.all {
    for at in 0..=line.size {
      counts = counts_in("{line[..at]}{unseen.text}{line[at..]}")
      apparent = counts_in("{line[..at]}{unseen.looks_like}{line[at..]}")
      is_at_edge = at == 0 or at == line.size
      expect counts == apparent or (counts is none and not is_at_edge)
    }
  }
}

test "whatever ends a line, the day on the next one is read or the input is refused" {
  first = each("Mon 3", "8 3", "5 Jan: 3", "# orders")
  second = each("Tue 40", "40")
  ending = each("\r\n", "\r\r\n", "\n\r", "\r", "\u{b}", "\u{c}", "\u{85}", "\u{2028}", "\u{2029}")
  counts = counts_in("{first}{ending}{second}{ending}")
  expect counts == counts_in("{first}\n{second}") or (counts is none and not ending.has('\n'))
}

type Run = List<u16> where 2 <= it.size <= 6

test "a run is read whole or refused, whatever heads it or divides it" (run: Run) {
  for heading in ["", "orders: ", "Week 1: ", "2027: ", "5 Jan : "] {
    for mark in " ,;:|/+-.#)".chars {
      // `8: 40` is how a day called 8 is written.
      if heading == "" and mark == ':' and run.size == 2 { continue }

      for gap in ["{mark} ", " {mark} "] {
        counts = counts_in(heading + run.map(count => "{count}").join(gap))
        expect counts is none or counts == run.map(count => Count(count))
      }
    }
  }
}

type Cells = List<u16?> where it.size <= 5

test "each cell between a row's first and last counts is a day, or the row is refused" (
  cells: Cells,
) {
  row: List<u16?> = [30] + cells + [0]
  for divider in [",", ", ", " , ", ",\t", "\t, ", "\t", "\t ", "  \t "] {
    // The space after each count keeps a comma from looking like the one in 1,200.
    line = row.map(cell => if cell is some(count) { "{count} " } else { "" }).join(divider)
    if row.any(cell => cell is none) {
      expect counts_in(line) is none
    } else {
      expect counts_in(line) == row.filter_map(cell => cell.map(count => Count(count)))
    }
  }
}

table SheetError | text: Str {
  no_value       | "#N/A"
  by_zero        | "#DIV/0!"
  wrong_type     | "#VALUE!"
  lost_cell      | "#REF!"
  unknown_name   | "#NAME?"
  bad_number     | "#NUM!"
  no_overlap     | "#NULL!"
}

type SheetCell = count(u16) | error(SheetError)
type Sheet = List<SheetCell> where it.size <= 5

test "each cell that's pasted from a spreadsheet is a day, or the input is refused" (sheet: Sheet) {
  has_error = sheet.any(cell => cell is :error(_))
  cells = sheet.map(cell => match cell {
    :count(count) => "{count}"
    :error(error) => "{error.text}"
  })

  for indent in ["", " ", "\t", "\u{a0}", "\u{feff}"] {
    for divider in ["\n{indent}", "\t", ", "] {
      counts = counts_in(indent + cells.join(divider))
      if has_error { expect counts is none } else { expect counts?.size == sheet.size }
    }
  }
}

table Word   | text: Str    | is_number: Bool {
  name       | "Tue"        | false
  quarter    | "Q1"         | false
  ordinal    | "5th"        | false
  date       | "2027-01-04" | false
  time       | "09:00"      | false
  dash       | "-"          | false
  whole      | "40"         | true
  negative   | "-3"         | true
  fraction   | "2.5"        | true
  punctuated | "12;"        | true
}

table Divider | text: Str | commas: Int | tabs: Int {
  space       | " "       | 0           | 0
  comma       | ","       | 1           | 0
  loose_comma | " , "     | 1           | 0
  two_commas  | ",,"      | 2           | 0
  tab         | "\t"      | 0           | 1
  two_tabs    | "\t\t"    | 0           | 2
  both        | ",\t"     | 1           | 1
}

type Words = List<(Divider, Word)> where it.size <= 4

// Whether a comma between two digits comes anywhere after a tab, ; or |.
fn could_have_decimals(line: Str) -> Bool {
  shape = line.char_list().map(c => if c.is_digit() { "0" } else { "{c}" }).join("")
  shape.cut_last_text("0,0") is (before, some(_)) and "\t;|".bytes.any(mark => before.has(mark))
}

// Whether a time that doesn't start a word is followed by a comma and a digit, as in `Mon,09:00,7`.
fn has_comma_after_inner_time(line: Str) -> Bool {
  line.words().any(word => {
    not word.starts_with("09:00") and "0123456789".chars.any(digit => word.contains(":00,{digit}"))
  })
}

test "a number is left uncounted only in a label that's closed off" (words: Words) {
  label = "Mon" + words.map(((divider, word)) => "{divider.text}{word.text}").join("")
  has_number = words.any(((_, word)) => word.is_number)
  commas = words.sum(((divider, _)) => divider.commas)
  tabs = words.sum(((divider, _)) => divider.tabs)
  for last in Divider.all {
    for colon in [":", " :"] {
      closed = "{label}{colon}{last.text}7"
      if could_have_decimals(closed) {
        expect parse(closed) fails Problem.comma_in_cell
      } else if has_comma_after_inner_time(closed) {
        expect parse(closed) fails Problem.colon_and_comma
      } else {
        expect days_in(closed) == "{label}=7"
      }
    }

    line = "{label}{last.text}7"
    is_two_columns = (commas == 0 and last.commas == 1) or (tabs == 0 and last.tabs == 1)
    has_unclear_comma = could_have_decimals(line) or has_comma_after_inner_time(line)
    if has_unclear_comma or (has_number and not is_two_columns) {
      expect counts_in(line) is none
    } else {
      expect days_in(line) == "{label}=7"
    }
  }
}

test "a remark after a count is never counted" (count: u16, other: u16) {
  for label in Label.all {
    for remark in [" # ", "# ", " #", " # was ", " orders # ticket: "] {
      counts = counts_in("{label.written} {count}{remark}{other}")
      expect counts is none or counts == [Count(count)]
    }
  }
}

test "no line causes a panic" (line: Text) {
  _ = parse(line) catch _ { return }
}
