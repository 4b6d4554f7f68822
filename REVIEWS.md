# Reviews

## 2027-01-06, at b1a6a7d
**No bug found.**

### What was tried
All of it was on the built program.
- 4,000 random charts, with and without `--backlog` and `--within`, against a separate queue that
  follows each crab. Every summary line, both paces, the numbers on the left, the colored blocks, the
  late marks and whether the car moves all agreed. So did the 24 given cases.
- About 190 odd inputs: spreadsheet exports, dates, empty cells, quotes, other scripts, control
  characters and UTF-16. Also a file cut short, one through a link, and the chart piped into itself.
- Bad and repeated options, the largest backlog, pace and promise, 500 sample seeds, color on a
  terminal and in a pipe, and a full disk.
- A million days, as rows or on one line, take under 5 s. Labels of several megabytes take under 1 s.

### For the owner to decide
Each of these follows the rules in README.md and NOTES.md, but could hurt a user. They're worst
first, and at `--pace 12` unless another is given. All but the last draw a chart with no warning.

1. **One odd row gets row numbers counted as crabs.** `1,40`, `2,9`, `3,`, `4,7` on four lines has 56
   crabs and an empty cell, but is charted as 66 crabs in 7 days. `1,40`, `2,9`, `Total,49` is 101 in
   5 days. Without the odd row, both are refused. Three or more columns of numbers are never refused:
   `2027,1,4,40` and `2027,1,5,9` are 4,114 crabs. Should a pair among other rows be refused too?
2. **A date whose count is missing becomes the count.** In rows pasted from a spreadsheet,
   `Jan 6<TAB>` is 6 crabs on "Jan", and `Jan 6, 2027<TAB>` is 2,027. With a comma in place of the
   tab, both are refused. Should a tab with nothing after it be refused too? A lone `20270104,40` is
   also misread, as 20,270,144 crabs.
3. **A day with no count vanishes, and its pace goes with it.** `20`, a blank line, `20` is two days
   and ends with 16 on the road, where `20 0 20` ends with 8. The same goes for a spreadsheet's
   `#N/A`, which is taken for a comment, for empty cells before a run's first tab-separated count,
   and for dates that skip days. README.md doesn't say that dates are only labels.
4. **A count can end up in a label, or come from the wrong column.** `orders:8 40` is one day of 40,
   though `orders: 8 40` is refused. `2027-01-04,"40",12` is one day of 12, though it's refused
   without the quotes. `2027-01-04,,12` takes its 12 from the third column. A `Total 9` row is a day.
5. **The pace with no crab late can be far too low to keep to.** `10 10 10` with `--pace 10 --within
   30` gives 1. README.md warns of this, but the chart doesn't.
6. **A file that worked is refused once a count has three digits.** `Jan 5,99` is read, but
   `Jan 6,120` is refused as a possible `6,120`, and so are `Jan-06,120` and `Q1,120`. README.md
   recommends the form `Jan 5,7`, and doesn't mention this. The message's cure, a space, works.

The open question in NOTES.md, on `--within 0` with a backlog, still stands. The line says `none`,
which is true.

## 2027-01-06, again, at 1513399
**One bug found,** in a narrow form of input.

### The bug: a thousands comma after a date loses the thousands
    printf '2027-01-04:1,200\n2027-01-05:1,350\n' | tmp/main --pace 1000

- **The right answer** is to refuse line 1 and exit with 1. NOTES.md says that `1,200` is refused,
  since it could be one count or two, and `Mon:1,200` and `2027-01-04: 1,200` both are. As meant,
  these days have 2,550 crabs, leave 550 on the road, and need a pace of 1,350.
- **The program** exits with 0, and charts 200 crabs on "2027-01-04:1" and 350 on "2027-01-05:1". It
  says that 550 arrived, that the sedan moved on both days, and that a pace of 350 would do.

`2027-01-04;1,200`, `2027-01-04|1,200` and `Q1:1,200` are each 200 crabs too. A file in these forms
gets through only if every count is 1,000 or more, since `2027-01-04;900` is refused.

### What was tried
All of it was on the built program, and left the queue's arithmetic to the review above.
- About 120 chosen inputs: other countries' numbers, joined files, headings, the output of `wc` and
  `uniq`, dates out of order, and labels with emoji, escapes and direction marks.
- 20,000 random lines, against the rule that every number is counted unless its label is closed off.
- 2,000 random charts with wide and combining letters in their labels. The columns lined up, the
  width of 80 held where it's promised, no color leaked, and the car had the right number of crabs.
- Named and non-blocking pipes, input split inside a letter, a slow reader, closed streams, signals,
  odd file names, a file replaced while it's read, and typing at several kinds of terminal.
- Three million days take 14 s and under 400 MB. Lines of a million words or marks take under 1 s.

### For the owner to decide
These are besides the six above, which still stand. Each follows the rules in README.md and NOTES.md,
and draws a chart with no warning. They're worst first, and at `--pace 12`.

1. **A decimal comma makes the decimals the count.** `Mon<TAB>40,00` and `Tue<TAB>9,00`, as many
   countries' spreadsheets give them, are 0 crabs, a clear road and a pace of 0. `2027-01-04;40,00`
   is 0 too, and `Mon<TAB>12,5` is 5. The comma is taken to close a label, though `Mon<TAB>40.00` is
   refused. Should a comma between two digits close a label on a line that has a tab or a semicolon?
2. **Joining two files can lose a day.** If the first has no final line break, `cat` makes
   `Tue 40Wed 9`, which is one day of 9. The 40 is gone, and the road is shown as clear.
   `2027-01-05,402027-01-06,9` does the same. Only the odd label gives it away.
3. **A heading that ends in a number is a day.** `January 2027` above the rows, or a header row
   `Orders<TAB>2027`, adds 2,027 crabs. `Week 1` above a run adds a day of 1. Other headings are
   refused, and README.md's warning about `Jan 5` doesn't bring these to mind.
4. **Dates out of order, or given twice, are charted as they come.** An export with the newest day
   first runs backward: `40 0 0 0`, which clears, ends with 28 on the road. Two rows of 10 for one
   date get a day's pace each, so that day never jams.
5. **A pasted row that starts with `#N/A` vanishes with all of its counts.** `#N/A<TAB>40<TAB>9` is a
   comment, though `7<TAB>#N/A<TAB>9` is refused. This widens the first review's gap 3. A row
   with a label such as `#1 40` vanishes too.
6. **A plain space between thousands makes two days.** `950`, `1 200` and `870` on three lines are
   four days and 2,021 crabs, in place of 3,020. With a no-break space, they're refused.
7. **The summary may not tell which day it means.** Labels are cut from the right, so it can read
   `from Wednesday, January …`, or give a `logs/orders-2027-01…` that every day shares. `from Tue`
   is as unclear in a chart of several weeks.
