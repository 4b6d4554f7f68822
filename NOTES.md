# Notes

## Open questions about the spec
- Should `Mon:1.200,50` and `Mon:1 200,50` be refused? A comma after a colon is refused only if just
  digits lie between them, and other input has to be charted as it was. So each is 50 crabs for now.

## Rules that must always hold
1. Every crab that has arrived is either on the road or in the sea.
2. The oldest cross first. Each day as many cross as my pace allows, and no more.
3. A crab on the road is yellow on the day that it arrives, and red once it has waited overnight.
4. The car moves exactly when the road is empty.
5. The pace at the bottom would have kept him moving, which means an empty road at every dusk of the
   chart, and no smaller one would.
6. The picture never hides a backlog: even one waiting crab shows, and the worst day fits.
7. A line that can't be read is refused by its number, and no chart is drawn from the rest.
8. When a chart is drawn, every field that's a number was counted, unless it's in a comment or in a
   label that I closed off.
9. With `--within N`, no crab is late at the pace that's given for that promise, and at any smaller
   one some crab is late or never crosses. With `--within 0` and a backlog there's no such pace, and
   the line reads `none, since the backlog is already late.`
10. The `Within` and `Still on the road` lines count every crab exactly once, and even one late crab
    on the road shows in the picture.
11. `--within` changes none of the crossings, the car or the other summary lines. Without it, a chart
    says nothing about lateness.
12. Every crab of the backlog is either on the road or in the sea, and crosses ahead of those that I
    counted.
13. `--backlog 0` gives the same chart as no `--backlog`, and that chart says nothing of crabs that
    were waiting.
14. A chart never shows dates of the form `2027-01-04` out of order, or one of them twice.
15. A line is never charted or skipped if it starts with a spreadsheet's error, or if, outside a
    comment, it has a comma between digits that README.md rules out after a tab, `;`, `|` or colon.

## Other rules
- Counts and the pace are whole numbers from 0 up. The road starts with the backlog, or else empty,
  and the chart ends with the last count, even if crabs are still waiting. Input with no counts is
  refused, even with a backlog.
- `--backlog N` takes a whole number from 0 up, also with the sample. Any other N exits with 2, and so
  does one past the largest 64-bit integer.
- The backlog and the counts together can't pass that integer either. The line that would take them
  past it is refused. The sample has no lines, so there it's `--backlog` that's refused, with 2.
- The backlog arrived the day before the first count, and was all on the road at that dusk. So it's
  red from the first strip on, and its wait is counted from that day: 1 day if it crosses on the first.
- That earlier day has no strip, and isn't one of the chart's days. A jam, the driver's mood and the
  crabs on the car begin with the first count at the earliest.
- The backlog isn't in any day's `+` or forest. It's in a day's `-` and sea when it crosses.
- With a backlog above 0, the summary starts `8 crabs were waiting and 22 arrived`, or `1 crab was
  waiting and`. The longest jam has that phrase too, with the first day's count, if it starts on that
  day. The longest wait says `from before Mon`, with the first day's label as it's shown, if it's the
  backlog's, which wins a tie.
- A day is drawn at dusk, after its crabs have arrived and the pace has been spent, so a crab can
  cross on the day that it arrives. Pace that isn't used isn't saved for another day.
- A line whose first field is a number, even with punctuation after it, is a run of counts. So a lone
  `1 12` is two days, and `8; 40; 9` is refused. On any other line, all but the last field is the
  label. A day that has none is named by its position.
- Whatever closes a label has to come just before the count, so `Mon,3 40` and `Orders: Jan 5 40` are
  refused. A number in a label may have a sign or a fraction, as in `Mon -3 4`, and any kind of space
  sets it apart.
- A number after a colon and a space has to be the last thing on its line, so `orders: 8 40` is
  refused. So is a `#` anywhere after a digit, as in `Mon 40 # was 12`.
- Input that's refused for having two counts on every line is named by the first of those lines. If
  any line is refused for another reason, that's reported instead.
- An empty cell is refused only in a run, so `Mon,,7` is one day of 7.
- Tabs at either end of a line are blank space, like an indent. So `30<TAB>0<TAB><TAB>` is two days,
  though `30,0,,` is refused, and `<TAB>Week 1<TAB>40` counts as having only one tab.
- `1,200` is refused, since it could be one count or two. So is `90,120`, but not `90, 120`.
- A time of day is one or two digits, a colon and exactly two digits, at a word's start or just after
  a `T`. Only blank space ends a word. So `5:40,00` is 0 crabs at 5:40, and `5:400,00` and
  `2027-01-04,09:30,120` are refused.
- A date needn't be in the calendar, and is compared with the last date above it, whatever lies
  between them. Other labels may repeat, in any order.
- Lines end with LF or CR LF. Any other line break inside one is refused, even in a comment.
- Unusual spaces and invisible characters, such as a byte-order mark, are skipped at either end of a
  line, and allowed in a label or a comment. Anywhere else they're refused. A line is judged by how
  it looks, so they can't hide a date, a comma between digits or a spreadsheet's error.
- Labels are cut to 20 columns, and their control characters are replaced. The chart fits in 80
  columns while the labels and numbers on the left fit in 10. That leaves out the summary, whose
  sentences each stay on one line, however long.
- One scale serves the whole chart, and each group of crabs is rounded up to it. The forest shows all
  of a day's arrivals, so those crabs appear again on the road or in the sea. The sea shows only that
  day's crossings.
- The car steps across the margin when it moves, and starts again from the left after three stops.
- One more crab climbs on the car for each day of a jam, up to three, and never more than are
  waiting. Each is a single crab, whatever the scale, and still counts as on the road.
- The driver's mood depends on how many days in a row he has been stuck, and not on the backlog's
  size.
- Of two longest jams, the summary names the earlier.
- `--within N` takes a whole number of days from 0 up. Any other N exits with 2, and so does one past
  the largest 64-bit integer, as a pace does.
- Crabs cross in order of arrival, the red ones too. A crab's wait is the day it crosses minus the day
  it arrives, and it's late if that's more than N. On the road, it shows as late from the dusk N days
  after it arrived.
- Late crabs keep their color and place, and are drawn `>!<`. Each color's late crabs are rounded up
  to the scale, and marked from the column nearest the sea, top first. Crabs on the car aren't marked.
- A day with late crabs on the road says `7/26 late` in place of `26 left`. With `--within`, the key
  has a red `>!<` even if no crab is late.
- The promise's lines go just above the summary's last:
  - `Within` is about crabs in the sea. Its percentage is rounded down, and left out if none crossed.
  - `Still on the road` appears if crabs are left, and supposes that I go on at the same pace. "In 1
    day" is the day after the chart's last. At a pace of 0, they "will never cross".
  - `Longest wait` covers crabs that cross after the chart ends too. It names their day of arrival,
    the earliest on a tie, and is left out if no crab waits overnight or the pace is 0.
  - The smallest pace with no crab late covers them too. It doesn't depend on the pace that I gave,
    and is 0 only if no crabs came and none were waiting.
- The sample is the same each time, unless you give another seed. It always has one bad Monday, which
  at the sample's own pace still blocks the road on Thursday.
