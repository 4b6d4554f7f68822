# Notes

## Open questions about the spec
- **What does "kept him moving" ask for?** It's taken to mean that the road is empty at the end of
  every day. That makes the smallest pace the busiest day's count. A pace that only catches up by
  the last day would be lower, but he would sit still on the way.
- **When is a day drawn?** At dusk, after that day's crabs have arrived and the pace has been spent.
  So a crab can cross on the day that it arrives, and one that doesn't is yellow on that day's strip
  and red from the next. Pace that isn't used can't be saved for another day.
- **Should a label that has a number in it need a closing colon?** It doesn't, so that `Jan 5 7`
  works. But then `Mon 3 4`, `Mon 3 Tue 40`, `Mon,40,12` and `Mon 1 200` are each one day with only
  the last count, and `Jan 5` with its count left out is 5 crabs. Only the chart's labels show it.
  Asking for the colon would refuse all but the last of those, and `Jan 5 7` and `Jan 5,7` too.
- **Is an empty cell a day?** It's skipped, so `8,,9` is two days, and the road loses a day in which
  to clear. It could be a day of 0, or be refused.
- **Can a row start with a bare number as its label?** It can't, so `20270104,40` is two days, the
  first with 20 million crabs. A spreadsheet with such dates, or with row numbers, is charted wrongly.
- **Should the summary's sentences wrap at 80 columns?** They're left whole, so that each stays one
  line for a script. It takes about a million days to overrun: with a pace of 19 digits, one has 83.

## Rules that must always hold
1. Every crab that has arrived is either on the road or in the sea.
2. The oldest cross first. Each day as many cross as my pace allows, and no more.
3. A crab on the road is yellow on the day that it arrives, and red once it has waited overnight.
4. The car moves exactly when the road is empty.
5. The pace at the bottom would have kept him moving every day, and no smaller one would.
6. The picture never hides a backlog: even one waiting crab shows, and the worst day fits.
7. A line that can't be read is refused by its number, and no chart is drawn from the rest.

## Other rules
- Counts and the pace are whole numbers from 0 up. The road starts empty, and the chart ends with
  the last count, even if crabs are still waiting. Input with no counts is refused.
- A line whose first field is a number, even with punctuation after it, is a run of counts. So `1 12`
  is two days, and `8; 40; 9` is refused. To start a label with a number, end the label with a colon,
  as in `1: 12` or `5 Jan: 12`. On any other line, all but the last field is the label. A day that
  has none is named by its position.
- A number after a colon and a space has to be the last thing on its line, so `orders: 8 40` is
  refused. So is a `#` anywhere after a digit, as in `Mon 40 # was 12`.
- `1,200` is refused, since it could be one count or two. So is `90,120`, but not `90, 120`.
- Lines end with LF or CR LF. Any other line break inside one is refused, even in a comment.
- Unusual spaces and invisible characters, such as a byte-order mark, are skipped at either end of a
  line, and allowed in a label or a comment. Anywhere else they're refused.
- Labels are cut to 20 columns, and their control characters are replaced. The chart fits in 80
  columns while the labels and numbers on the left fit in 10.
- One scale serves the whole chart, and each group of crabs is rounded up to it. The forest shows all
  of a day's arrivals, so those crabs appear again on the road or in the sea. The sea shows only that
  day's crossings.
- The car steps across the margin when it moves, and starts again from the left after three stops.
- One more crab climbs on the car for each day of a jam, up to three, and never more than are
  waiting. Each is a single crab, whatever the scale, and still counts as on the road.
- The driver's mood depends on how many days in a row he has been stuck, and not on the backlog's
  size.
- Of two longest jams, the summary names the earlier.
- The sample is the same each time, unless you give another seed. It always has one bad Monday, which
  at the sample's own pace still blocks the road on Thursday.
