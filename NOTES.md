# Notes

## Rules that must always hold
1. Every crab that was waiting at the start, or has arrived since, is either on the road or in the sea.
2. The oldest cross first, so the backlog goes ahead of every crab that I counted. Each day as many
   cross as my pace allows, and no more.
3. A crab on the road is yellow on the day that it arrives, and red once it has waited overnight.
4. The car moves exactly when the road is empty.
5. Each pace that the summary suggests is enough, and no smaller one is. The one at the bottom leaves
   the road empty at every dusk of the chart. The one for `--within N` gets every crab across on
   time, and if no pace can, the line reads `none, since the backlog is already late.`
6. The picture never hides a queue: even one waiting crab shows, so does even one late one, and the
   worst day fits.
7. The `Within` and `Still on the road` lines count every crab exactly once.
8. A promise only judges the crossings. It changes none of them, nor the car, nor the summary's other
   lines.
9. Input is charted whole or not at all. A line that can't be read, or that README.md rules out, is
   refused by its number, and never charted or skipped. So in a chart, every field that's a number
   was counted, unless it's in a comment or in a label that I closed off, and no date of the form
   `2027-01-04` is out of order or there twice.

## Other rules

### Options
- `--pace`, `--within` and `--backlog` each take a whole number from 0 up to the largest 64-bit
  integer, also with the sample. Anything else exits with 2.
- The sample is the same each time, unless you give another seed. It always has one bad Monday, which
  at the sample's own pace still blocks the road on Thursday.

### Input
- Input with no counts is refused, even with a backlog.
- If the backlog and the counts add up to more than the largest 64-bit integer, the line that takes
  them past it is the one that's refused.
- Input that's refused for having two counts on every line is named by the first of those lines. If
  any line is refused for another reason, that's reported instead.
- A line whose first field is a number, even with punctuation after it, is a run of counts. So
  `8; 40; 9` is refused. On any other line, all but the last field is the label. A day that has none
  is named by its position.
- Whatever closes a label has to come just before the count, so `Mon,3 40` and `Orders: Jan 5 40` are
  refused. A number in a label may have a sign or a fraction, as in `Mon -3 4`, and any kind of space
  sets it apart.
- A number after a colon and a space has to be the last thing on its line, so `orders: 8 40` is
  refused. So is a `#` anywhere after a digit, as in `Mon 40 # was 12`.
- An empty cell is refused only in a run, so `Mon,,7` is one day of 7.
- A tab at either end of a line divides no cells, so `<TAB>Week 1<TAB>40` has only one tab.
- `1,200` is refused, since it could be one count or two. So is `90,120`, but not `90, 120`.
- A time of day is one or two digits, a colon and exactly two digits, at a word's start or just after
  a `T`. Only blank space ends a word. So `5:400,00` and `2027-01-04,09:30,120` are refused.
- A date needn't be in the calendar, and is compared with the last date above it, whatever lies
  between them.
- Lines end with LF or CR LF. Any other line break inside one is refused, even in a comment.
- Unusual spaces and invisible characters, such as a byte-order mark, are skipped at either end of a
  line, and allowed in a label or a comment. Anywhere else they're refused. A line is judged by how
  it looks, so they can't hide a date, a comma between digits or a spreadsheet's error.

### The days
- A day is drawn at dusk, after its crabs have arrived and the pace has been spent, so a crab can
  cross on the day that it arrives. Pace that isn't used isn't saved for another day.
- The chart ends with the last count, even if crabs are still waiting.
- The backlog was all on the road at dusk on the day before the first count. That day has no strip,
  and isn't one of the chart's days, so a jam, the driver's mood and the crabs on the car begin with
  the first count at the earliest.
- The backlog isn't in any day's `+` or forest. It's in a day's `-` and sea when it crosses.

### The picture
- Labels are cut to 20 columns, and their control characters are replaced. The chart fits in 80
  columns while the labels and numbers on the left fit in 10. That leaves out the summary, whose
  sentences each stay on one line, however long.
- The forest shows all of a day's arrivals, so those crabs appear again on the road or in the sea.
  The sea shows only that day's crossings.
- Late crabs keep their color and place, and are marked from the column nearest the sea, top first.
  Crabs on the car aren't marked.
- With `--within`, the key has a red `>!<` even if no crab is late. Without it, a chart says nothing
  about lateness.
- The car steps across the margin when it moves, and starts again from the left after three stops.
- Each crab on the car is a single crab, whatever the scale, and still counts as on the road.
- The driver's mood depends on how many days in a row he has been stuck, and not on the queue's size.

### The summary
- Only a backlog above 0 is mentioned. The summary then starts `8 crabs were waiting and 22 arrived`,
  or `1 crab was waiting and`. The longest jam has that phrase too, with the first day's count, if it
  starts on that day.
- The promise's lines go just above the summary's last:
  - `Within` is about crabs in the sea. Its percentage is rounded down, and left out if none crossed.
  - In `Still on the road`, "in 1 day" is the day after the chart's last. At a pace of 0, the crabs
    "will never cross".
  - `Longest wait` covers crabs that cross after the chart ends too. If it's the backlog's, it says
    `from before Mon`, with the first day's label as it's shown.
  - The smallest pace with no crab late doesn't depend on the pace that I gave.
