// Why some counts were refused, and what to write instead.

pub table Problem             | message: LogLine {
  not_utf8                    | "it isn't UTF-8"
  odd_line_ending             | "it has a line break other than LF or CR LF, so save the file with one of those"
  bad_count                   | "expected whole numbers from 0 up, as in `8 40 9`, or a label and one count, as in `Mon 40`"
  unclear_comma               | "a comma could join one number or divide two, so write `1200` or `1, 200`"
  comma_in_cell               | "a comma after a tab, ; or | could be part of a number, so write whole counts with no commas, as in `Jan 6: 1200` or `8 40 9`"
  colon_and_comma             | "a comma after a colon could be part of a number, so write a whole count with no comma, as in `Q1: 1200`"
  late_comment                | "a # after a number could start a comment, so put that on a line of its own"
  open_label                  | "a number in the label could be a count, so end the label with a colon, as in `Jan 5: 7`, or give each count its own line"
  empty_cell                  | "a cell is empty, so write 0 for a day with no arrivals"
  sheet_error                 | "it starts with a spreadsheet's error, so write the count or the label that belongs there"
  two_columns                 | "every line has two numbers, so write `1: 40` if the first is a label, or else one count to a line"
  date_not_later              | "its date isn't later than the last one above it, so list the days oldest first, with each date's total on one line"
  unseen_in_count             | "a count touches an invisible character or an unusual space, so retype it"
  counts_overflow             | "the counts add up to more than 9,223,372,036,854,775,807"
  backlog_and_counts_overflow | "--backlog and the counts add up to more than 9,223,372,036,854,775,807"
}
