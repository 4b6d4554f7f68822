# Reviews

## 2027-01-06, at b1a6a7d
**No bug found.**

### What was tried
All of it was on the built program.
- 4,000 random charts, with and without `--backlog` and `--within`, against a separate queue that
  follows each crab. Every summary line, both paces, the numbers on the left, the colored blocks, the
  late marks and whether the car moves all agreed. So did the 24 given cases.
- About 190 odd inputs: spreadsheet exports, dates, empty cells, quotes, other scripts, control
  characters and UTF-16. Also a file cut short, one through a link, and the chart piped into itself.
- Bad and repeated options, the largest backlog, pace and promise, 500 sample seeds, color on a
  terminal and in a pipe, and a full disk.
- A million days, as rows or on one line, take under 5 s. Labels of several megabytes take under 1 s.

### For the owner to decide
Each of these follows the rules in README.md and NOTES.md, but could hurt a user. They're worst
first, and at `--pace 12` unless another is given. All but the last draw a chart with no warning.

1. **One odd row gets row numbers counted as crabs.** `1,40`, `2,9`, `3,`, `4,7` on four lines has 56
   crabs and an empty cell, but is charted as 66 crabs in 7 days. `1,40`, `2,9`, `Total,49` is 101 in
   5 days. Without the odd row, both are refused. Three or more columns of numbers are never refused:
   `2027,1,4,40` and `2027,1,5,9` are 4,114 crabs. Should a pair among other rows be refused too?
2. **A date whose count is missing becomes the count.** In rows pasted from a spreadsheet,
   `Jan 6<TAB>` is 6 crabs on "Jan", and `Jan 6, 2027<TAB>` is 2,027. With a comma in place of the
   tab, both are refused. Should a tab with nothing after it be refused too? A lone `20270104,40` is
   also misread, as 20,270,144 crabs.
3. **A day with no count vanishes, and its pace goes with it.** `20`, a blank line, `20` is two days
   and ends with 16 on the road, where `20 0 20` ends with 8. The same goes for a spreadsheet's
   `#N/A`, which is taken for a comment, for empty cells before a run's first tab-separated count,
   and for dates that skip days. README.md doesn't say that dates are only labels.
4. **A count can end up in a label, or come from the wrong column.** `orders:8 40` is one day of 40,
   though `orders: 8 40` is refused. `2027-01-04,"40",12` is one day of 12, though it's refused
   without the quotes. `2027-01-04,,12` takes its 12 from the third column. A `Total 9` row is a day.
5. **The pace with no crab late can be far too low to keep to.** `10 10 10` with `--pace 10 --within
   30` gives 1. README.md warns of this, but the chart doesn't.
6. **A file that worked is refused once a count has three digits.** `Jan 5,99` is read, but
   `Jan 6,120` is refused as a possible `6,120`, and so are `Jan-06,120` and `Q1,120`. README.md
   recommends the form `Jan 5,7`, and doesn't mention this. The message's cure, a space, works.

The open question in NOTES.md, on `--within 0` with a backlog, still stands. The line says `none`,
which is true.
