import ./fixtures { counts_in, days_in, parse }
import ./problem { Problem }

test "a thousands comma is refused, and not read as two numbers" {
  line = each("1,200", "Mon 1,200", "Mon,1,200", "Mon:1,200", "-1,200", "90,120,100")
  expect parse(line) fails Problem.unclear_comma
}

test "a comma is unclear only between one to three digits and three more" {
  expect parse(each("12,200", "123,200")) fails Problem.unclear_comma
  expect days_in("1234,200") == "day 1=1234; day 2=200"
  expect days_in("1,2000") == "day 1=1; day 2=2000"
  expect days_in("1,20") == "day 1=1; day 2=20"
}

test "a comma is refused after a tab, ; or | only if it has a digit on each side" {
  expect parse(
    each("8\t40,9", "Jan\t5,7", "a;1,2: 7", "a|b 1,2", "Mon\t40\u{200b},00")
  ) fails Problem.comma_in_cell
  expect days_in("a;b,7\nQ|1, 4\nJan\t5 ,3\n1,2\t9")
    == "a;b=7; Q|1=4; Jan\t5=3; day 4=1; day 5=2; day 6=9"
}

test "a tab that indents a line doesn't divide cells, and a comment has none" {
  expect days_in("#Notes;1,200\n\t9,7,3\t\n\u{feff}\tQ1,4") == "day 1=9; day 2=7; day 3=3; Q1=4"
}

test "a comma is refused after a colon only if there are just digits between them" {
  expect parse(
    each("a:b:1,2", "a:1,2:b 7", "Jan-5:40,00", "Q1:\u{200b}1,200")
  ) fails Problem.colon_and_comma
  expect days_in("orders.csv:2027-01-04,40\na:Q1,4\na:1, 5\na:,6\na:1,b 7")
    == "orders.csv:2027-01-04=40; a:Q1=4; a:1=5; a=6; a:1,b=7"
}

test "a time of day is one or two digits and two more, at a word's start or after a T" {
  line = each(
    "109:30,12",
    "9:3,12",
    "9:300,12",
    ":30,12",
    "Q9:30,12",
    "2027-01-04t09:30,12",
    "2027-01-04,09:30,12",
    "09:30 Q1:30,12",
  )
  expect parse(line) fails Problem.colon_and_comma
  expect days_in("99:99,12\nTueT9:30,12\n09:30:1,2") == "99:99=12; TueT9:30=12; 09:30:1=2"
}

test "decimals that look like a label's count are read as one, as the README warns" {
  expect days_in("Mon 40,00\n5:40,00") == "Mon 40=0; 5:40=0"
  expect days_in("Mon:1.200,50\nMon:1 200,50") == "Mon:1.200=50; Mon:1 200=50"
}

// The ways in which an export might put a comma in one number, such as 1,200 or 1.200,50.
fn numbers_with_commas(whole: u32, decimals: u8) -> List<Text> {
  grouped = (1000 + Int(whole)).with_commas()
  [
    grouped,
    "{grouped}.{decimals}",
    "{whole},{decimals}",
    "{whole},{decimals.zero_pad(2)}",
    "{grouped.replace(",", ".")},{decimals}",
    "{grouped.replace(",", " ")},{decimals}",
  ]
}

test "no piece of a cell's number is taken for a count" (whole: u32, decimals: u8) {
  for start in ["Mon", "Q1", "Jan 5", "2027-01-04", "09:00", "7", "Mon, 09:00"] {
    for mark in "\t;|".chars {
      for gap in ["{mark}", " {mark} ", "{mark}{mark}", "{mark}orders ", "{mark}$"] {
        for number in numbers_with_commas(whole, decimals) {
          for rest in ["", "{mark}", "\t9"] {
            expect counts_in("{start}{gap}{number}{rest}") is none
          }
        }
      }
    }
  }
}

test "no piece of a number after a colon is taken for a count" (whole: u32, decimals: u8) {
  // A label of one or two digits isn't among these, since `5:40,00` is a time of day and a count.
  for label in ["Mon", "Q1", "SAT", "2027", "2027-01-04", "Jan-05", "orders.csv:Mon", "09:30 Q1"] {
    for gap in [":", ": ", " :", " : ", "::"] {
      for number in numbers_with_commas(whole, decimals) {
        // The rule doesn't reach a comma that follows a dot or a space, as in `Mon:1.200,50`.
        if not is_digits(number.cut(',').0) { continue }
        expect counts_in("{label}{gap}{number}") is none
      }
    }
  }
}

type Hour = Int where 0 <= it <= 23
type Minute = Int where 0 <= it <= 59

test "a time of day and its count are read, with a comma between them" (
  hour: Hour,
  minute: Minute,
  count: u32,
) {
  for start in ["", "Mon ", "T", "2027-01-04 ", "2027-01-04T"] {
    for hours in ["{hour}", hour.zero_pad(2)] {
      for rest in ["", ":00", ":00Z", ":00+01:00"] {
        label = "{start}{hours}:{minute.zero_pad(2)}{rest}"
        expect days_in("{label},{count}") == "{label}={count}"
      }
    }
  }
}
