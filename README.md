# Crabs on the Road

Why did one bad Monday ruin Thursday? This terminal program shows how unfinished work piles up. Give
it your daily counts, such as orders or emails, and say how many you can clear in a day. It charts
that work as land crabs blocking a Cuban coast road, and tells you the smallest daily pace that would
have kept the road clear.

## Making a chart
Build the program, write a line for each day in a file, and name that file along with your pace:

    stet build -o crabs
    printf 'Mon 15\nTue 4\nWed 5\nThu 4\nFri 1\n' > orders.txt
    ./crabs --pace 6 orders.txt

Without its colors, the chart looks like this:

```
CRABS ON THE ROAD
>o< came today   >#< waited overnight   Each is 1 crab.

+in -out  forest        | road                | sea
Mon      >o<>o<>o<>o<>o<|            >o<>o<>o<|>o<>o< ~    ___/[][]\>o<___
+15 -6   >o<>o<>o<>o<>o<|          : >o<>o<>o<|>o<>o< ~~   [=(O)=====(O)=>
9 left   >o<>o<>o<>o<>o<|            >o<>o<>o<|>o<>o<~   "Five minutes, tops."
Tue               >o<>o<|            >o<>o<>#<|>o<>o<      ___/[][]\>#<>#<
+4 -6        ^^^   ^ >o<|          :    >o<>#<|>o<>o<      [=(O)=====(O)=>
7 left   ^   ^   ^   >o<|               >o<>#<|>o<>o< ~  "The horn is no use."
Wed        ^      >o<>o<|               >o<>#<|>o<>o< ~~   >o</[][]\>#<>o<
+5 -6           ^^>o<>o<|          :    >o<>o<|>o<>o<~     [=(O)=====(O)=>
6 left    ^^^   ^   ^>o<|               >o<>o<|>o<>o<    "A peso each to go."
Thu       ^   ^   >o<>o<|               >o<>o<|>o<>o<      >o</[][]\>o<>o<
+4 -6              ^^>o<|          :       >o<|>o<>o< ~    [=(O)=====(O)=>
4 left       ^^^   ^ >o<|                  >o<|>o<>o< ~~ "Not the wipers!"
Fri      ^   ^   ^   >o<|                     |>o<>o<~     - ___/[][]\______
+1 -5      ^          ^^|          :          |>o<>o<      = [=(O)=====(O)=>
clear           ^^^   ^ |                     |>o< ~     "She starts!"

29 crabs arrived: 29 in the sea, 0 on the road.
At 6 a day, the sedan moved on 1 of 5 days.
Longest jam: 4 days, from Mon, when 15 crabs arrived.
Smallest daily pace that would have kept him moving: 15
```

Each day is a strip of coast. Its crabs march out of the green forest, and those that you clear reach
the blue sea. The rest sit on the white road, yellow at first and red after a night. The numbers on
the left say how many arrived, how many crossed and how many were left. The old sedan on the right
moves only when the road is empty.

If you have no counts to hand, the program can make up a fortnight, and a seed chooses another one:

    ./crabs --sample
    ./crabs --sample --seed 17 --pace 11

## Giving your counts
The ordinary way to write a day is a label and a count on a line of its own, such as `Mon 40` or
`2027-01-04,40`. A count is a whole number from 0 up, and the oldest day comes first. If the label
has a number in it, end it with a colon, as in `Jan 5: 7`. Blank lines are skipped, and so are
comments, which start with `#`.

If you don't need labels, a line can be a run of counts, with one for each day. If you name no file,
the program reads standard input:

    echo 8 40 9 7 6 3 | ./crabs --pace 12

If your counts come from a spreadsheet or an export, see [the input's rules](#the-inputs-rules).

## Starting with a backlog
If crabs are already on the road before your first count, add `--backlog N`. They're taken to have
arrived the day before, so they're red from the first strip on, and cross ahead of those you counted.

    printf 'Mon 3\nTue 4\nWed 14\nThu 1\nFri 0\n' | ./crabs --pace 6 --backlog 8

## Keeping a promise
If you promise that each order goes out within so many days, add `--within N`. A crab's wait is the
day it crosses minus the day it arrives, and it's late if that's more than N. So 0 means the same day.

    printf 'Mon 20\nTue 4\nWed 5\nThu 1\nFri 16\n' | ./crabs --pace 6 --within 1

```
CRABS ON THE ROAD
>o< came today   >#< waited overnight   >!< late   Each is up to 2 crabs.

+in -out   forest        | road                | sea
Mon          >o<>o<>o<>o<|            >o<>o<>o<|>o< ~~ ~    ___/[][]\>o<___
+20 -6     ^^^  >o<>o<>o<|          :    >o<>o<|>o<~   ~~   [=(O)=====(O)=>
14 left    ^   ^>o<>o<>o<|               >o<>o<|>o<   ~   "Five minutes, tops."
Tue                 ^^>o<|               >!<>!<|>o<         ___/[][]\>#<>#<
+4 -6         ^^^   ^ >o<|          :    >o<>!<|>o< ~       [=(O)=====(O)=>
8/12 late ^   ^   ^      |               >o<>!<|>o< ~~ ~  "The horn is no use."
Wed         ^         >o<|               >o<>!<|>o<~   ~~   >#</[][]\>#<>#<
+5 -6            ^^^  >o<|          :    >o<>!<|>o<   ~     [=(O)=====(O)=>
6/11 late  ^^^   ^   ^>o<|               >o<>!<|>o<       "A peso each to go."
Thu        ^   ^      >o<|               >o<>!<|>o< ~       >#</[][]\>#<>#<
+1 -6               ^^^  |          :       >!<|>o< ~~ ~    [=(O)=====(O)=>
5/6 late      ^^^   ^   ^|                  >!<|>o<~   ~~ "Not the wipers!"
Fri       ^   ^ >o<>o<>o<|            >o<>o<>o<|>o<   ~     >o</[][]\>o<>o<
+16 -6      ^   >o<>o<>o<|          : >o<>o<>o<|>o<         [=(O)=====(O)=>
16 left          ^^>o<>o<|               >o<>o<|>o< ~     "Engine's off."

46 crabs arrived: 30 in the sea, 16 on the road.
At 6 a day, the sedan moved on 0 of 5 days.
Longest jam: 5 days so far, from Mon, when 20 crabs arrived.
Within 1 day: 13 crossed on time (43%) and 17 crossed late.
Still on the road: 6 will cross on time and 10 late, the last in 3 days.
Longest wait: 3 days, for crabs from Mon.
Smallest daily pace with no crab late: 10
Smallest daily pace that would have kept him moving: 20
```

A crab on the road is drawn `>!<` from the dusk N days after it arrived, and `8/12 late` means that 8
of the 12 on the road are late. For the crabs that are left at the end, the summary supposes that you
go on at the same pace.

**The pace with no crab late is for these counts alone.** It may use the N days after the last count
to catch up, as if nothing else needed them. So with a long N it can fall below your average day, and
you couldn't keep to it for good. A backlog has already waited a day, so with one and `--within 0`
there's no such pace, and the line says `none`.

## Color and exit codes
Color is on for a terminal, unless `NO_COLOR` is set, and `--color on` or `--color off` overrides
that. The program exits with 1 for bad counts, with 2 for a wrong option or a file that it can't
read, and with 101 if the chart can't be written.

## The input's rules
Input that could mean other counts than you gave is refused, with the line's number and no chart:
- **A label with a number in it has to be closed off from its count,** by a colon, or by the line's
  only comma or only tab. So write `Jan 5: 7`. `Jan 5 7`, `Mon 3 Tue 40` and `2027-01-04,40,12` are
  refused. Digits inside a longer field, as in `Q1 7` or `2027-01-04 40`, need no closing. A label
  that starts with a number needs the colon, as in `5 Jan: 7`.
- **Two or more lines of counts can't all be runs of exactly two,** since rows such as `1,40` and
  `2,9` could be row numbers and counts. Write `1: 40` for a label, or else one count to a line.
- **A run can't have an empty cell,** as `30,,0` does. That's two commas with only spaces or tabs
  between them, or two tabs with only spaces. Write 0 for a day with no arrivals. One comma at either
  end of a run is skipped, and tabs at either end of a line are blank space.
- **A comma between two digits can't come after a tab, `;` or `|`,** since it could be part of a
  number, as in `Mon<TAB>40,00` or `2027-01-04|1,200`. Write `Mon 40` or `2027-01-04: 1200`.
- **Nor can it come in the digits just after a colon,** as in `Q1:1,200` or `Mon:40,00`. Write
  `Q1: 1200`. A word with a time of day, such as `09:30,120` or `2027-01-04T09:30:00+01:00,120`, is
  still read.
- **A label that's a date, in the form `2027-01-04`, has to be later than the last one above it.**
  List the days oldest first, with each date's total on one line.
- **A line can't start with a spreadsheet's error:** `#N/A`, `#DIV/0!`, `#VALUE!`, `#REF!`, `#NAME?`,
  `#NUM!` or `#NULL!`, in capitals. Write the count or the label that belongs there.

These rules have limits:
- **Dates are only labels,** and only the form `2027-01-04` is checked for order, so sort any others
  oldest first yourself. A blank line or a skipped date spends no pace, so write 0 for a day on which
  you worked and nothing arrived.
- **Whatever looks like a label and a count is a day:** `January 2027`, `Total 9`, `Jan 6<TAB>`,
  or `Tue 40Wed 9` from joined files. Decimals can become the count in this way: `Mon 40,00` and
  `5:40,00` are each 0 crabs, and `Mon:1.200,50` and `Mon:1 200,50` are each 50. Put `#` before
  headings and totals, give every day a whole count with no decimals, and end each file with a line
  break before you join them.
- **Bare numbers are days,** so `1 200` is two, and so is a lone `20270104,40`. Write `1200`. Row
  numbers are caught only when every row has exactly two numbers, so leave them out, or write `1: 40`.
- **`Jan 6,120` is refused,** since it could hold the number `6,120`. Write `Jan 6: 120`, which works
  for any count.

## What's proved
The statements below hold whatever the counts, the starting backlog, the pace and the promise.
`stet prove` checks them, and `stet prove --list-claims` has their exact words.

Most of the proofs end at a figure, a row of the picture or a sentence of the summary. Each of those
is proved to come from the counts that were read and the options that you gave. Putting them together
on the page is only tested.

**The road**
- At the end of each day, every crab that was waiting at the start or has arrived since is either on
  the road or in the sea.
- Each day as many cross as the pace allows, and none of that day's arrivals crosses while an older
  crab waits. Those left from earlier days are counted as red, and the others as yellow.
- While any of the starting backlog is left, it's red, and every crab that you counted is still on
  the road.
- No chart is drawn if the starting backlog and the counts add up to more than the largest 64-bit
  integer. That you get a message for this, and not a crash, is only tested.

**The dates**
- Of the days that are read, each one whose label is a date is later than every date above it. A day
  is turned down for its date only if it would break that. Telling which labels are dates, and
  printing each label beside its day, are only tested.

**The promise.** These suppose that crabs cross in order of arrival, that the starting backlog arrived
the day before the first count, and that you go on at the same pace after the last.
- At the "pace with no crab late", every crab crosses on time. At any smaller one, some crab is late
  or never crosses. It's 0 only if there are no crabs at all. It's `none` exactly when you have a
  starting backlog and `--within 0`, and then every pace leaves a crab late.
- At each dusk, the crabs counted as late are those on the road that arrived N or more days before.
- Every crab is counted once, as in the sea or on the road, and as on time or late, and each count is
  right.
- At any pace above 0, no crab waits longer than the "longest wait". The day that's named is the
  earliest with a crab that waits that long.
- A promise doesn't change how many cross on any day, or how many are left.

**The picture**
- One scale has room for every day, and it's no coarser than the worst day needs, with one place on
  the road to spare.
- A day's strip has as many red blocks, and as many yellow ones, as there are such crabs on the
  road, rounded up to the scale. So even one waiting crab shows. The day's arrivals and crossings
  are all drawn too.
- Its red blocks have as many `!` marks as there are late red crabs, rounded up to the scale, and the
  same goes for yellow. So even one late crab shows.
- The car's wheels move on to the next of three stops exactly when the road is empty.
- The car carries a crab for each day of the jam, up to three, and never more than are waiting. As
  many of them are red as can be, and the rest are yellow.
- The driver is in a good mood exactly when the road is empty, and a longer wait never makes him more
  hopeful. What he says is one of the remarks for his mood.

**The summary**
- Its figures are right, letter for letter. The jam that it names is the longest, and the earliest of
  those, with the label and the arrivals of its first day. A starting backlog above 0 is in the first
  line, and also in the jam's line if that jam starts on the first day.
- The promise's lines give its figures, letter for letter. `Still on the road` is there exactly when
  crabs are left, and its days are their number divided by the pace, rounded up. `Longest wait` is
  there exactly when some crab waits overnight and the pace is above 0.

**What's printed.** These two are proved all the way to the output.
- The last line gives a pace that leaves the road empty at every dusk, and no smaller pace does.
- If a line of input is refused, no part of the chart is printed, and the exit code is 1.

## What's only tested
`stet test --scripts` runs the tests. They check these things, which no proof covers:
- The options and the input are read as described above. That covers which lines are refused, the
  message and its line number, and the counts and labels that the other lines give.
- Labels are cut and cleaned, and the sample has its bad Monday.
- The page is laid out as it should be. That covers the key, the labels and numbers on the left,
  where things are in a strip, the car's roof, the other colors, the color codes, and the width of
  80 columns.
- A red crab is drawn `>#<` and a yellow one `>o<`, which is what tells them apart without color.
- `--within` leaves the rest of the page alone, and marks the blocks nearest the sea.
- `--backlog 0` prints the same page as no `--backlog`, and a backlog that's too large for the sample
  exits with 2.
- Each of the driver's moods lasts as many days as it should, and he uses all of a mood's remarks
  before he repeats one.

The tests read whole charts back from the real `main`, colors and all, and check them against a
count of their own. They also compare the days, and the promise's figures, with a queue that follows
each crab by itself, and whole charts with those in src/charts/, letter for letter.

## What's checked as it runs
Working out each day's crossings, the late counts, the longest wait and the pace with no crab late is
proved never to overflow or crash. Elsewhere, arithmetic and indexes are checked as the program runs.
A slip there would stop it, and the proofs above are about runs that don't stop in that way.
