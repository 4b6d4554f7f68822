import ./fixtures { days_in, parse }
import ./reader

test "the counts may add up to the largest Int, and no more" {
  expect parse("9223372036854775806 1").arrivals.total == Int.max_value()
  expect parse("9223372036854775807 1") fails Problem.counts_overflow
  expect parse("9223372036854775808") fails Problem.counts_overflow
}

test "a backlog counts toward that total, and isn't a day" {
  full = parse("1 2", backlog: Int.max_value() - 3)
  expect full.arrivals.total == Int.max_value() and full.arrivals.counts == [1, 2]
  expect full.labels == ["day 1", "day 2"]
  expect parse("1 3", backlog: Int.max_value() - 3) fails Problem.backlog_and_counts_overflow
}

// These are in order, oldest first, and some aren't in the calendar.
const dates: List<Text> = [
  "0000-00-00", "2026-12-31", "2027-01-04", "2027-01-05", "2027-02-01", "2027-02-30", "9999-99-99",
]

table DateRow  | before: Str | after: Str {
  spaced       | ""          | " 5"
  csv          | ""          | ",5"
  pasted       | "\t"        | "\t5\t"
  colon        | ""          | ": 5"
  second_cell  | ","         | ",5"
  joined_file  | "\u{feff}"  | ",5"
  french_colon | ""          | "\u{a0}: 5"
  zero_width   | ""          | "\u{200b},5"
}

type DateIndex = Int where 0 <= it < 7
type Entry = dated(DateIndex, DateRow) | named | counted | skipped

test "rows are read for just as long as their dates go forward" (entries: List<Entry>) {
  var crabs = Migration(), latest = -1
  for entry in entries {
    match entry {
      :dated(index, row) => {
        line = "{row.before}{dates[index]}{row.after}"
        if index > latest {
          _ = reader.add_line(edit crabs, line)
          latest = index
        } else {
          expect reader.add_line(edit crabs, line) fails Problem.date_not_later
        }
      }
      :named => _ = reader.add_line(edit crabs, "Mon 5")
      :counted => _ = reader.add_line(edit crabs, "8 40 9")
      :skipped => _ = reader.add_line(edit crabs, "# 2027-01-04,5")
    }
  }
}

test "a label that isn't wholly such a date may repeat, and doesn't hold a date back" {
  label = each(
    "Mon",
    "2027-1-04",
    "2027-01-4",
    "927-01-04",
    "20270-01-04",
    "2027-01-045",
    "2027-01-04-05",
    "2027-01-0x",
    "2027/01/04",
    "Mon 2027-01-04",
    "2027-01-04 09:30",
  )
  expect days_in("{label}: 1\n{label}: 2\n2026-12-31: 3\n{label}: 4")
    == "{label}=1; {label}=2; 2026-12-31=3; {label}=4"
}

test "a date that's skipped is no day" {
  expect days_in("2026-12-31,8\n2027-01-04,40") == "2026-12-31=8; 2027-01-04=40"
}
