# Crabs on the Road

Why did one bad Monday ruin Thursday? Give this tool your daily counts and how many you can clear in
a day, and it charts the backlog as land crabs blocking a Cuban coast road. They march out of the
green forest, and those that you clear reach the blue sea. The rest sit on the white road, yellow at
first and red after a night. An old sedan waits for them.

Build it with `stet build -o crabs`, and then try:

    ./crabs --sample                       # a made-up fortnight
    ./crabs --sample --seed 17 --pace 11   # a worse one
    echo 8 40 9 7 6 3 | ./crabs --pace 12
    printf 'Mon 15\nTue 4\nWed 5\nThu 4\nFri 1\n' | ./crabs --pace 6

Without its colors, the last of those prints:

```
CRABS ON THE ROAD
>o< came today   >#< waited overnight   Each is 1 crab.

+in -out  forest        | road                | sea
Mon      >o<>o<>o<>o<>o<|            >o<>o<>o<|>o<>o< ~    ___/[][]\>o<___
+15 -6   >o<>o<>o<>o<>o<|          : >o<>o<>o<|>o<>o< ~~   [=(O)=====(O)=>
9 left   >o<>o<>o<>o<>o<|            >o<>o<>o<|>o<>o<~   "Five minutes, tops."
Tue               >o<>o<|            >o<>o<>#<|>o<>o<      ___/[][]\>#<>#<
+4 -6        ^^^   ^ >o<|          :    >o<>#<|>o<>o<      [=(O)=====(O)=>
7 left   ^   ^   ^   >o<|               >o<>#<|>o<>o< ~  "The horn is no use."
Wed        ^      >o<>o<|               >o<>#<|>o<>o< ~~   >o</[][]\>#<>o<
+5 -6           ^^>o<>o<|          :    >o<>o<|>o<>o<~     [=(O)=====(O)=>
6 left    ^^^   ^   ^>o<|               >o<>o<|>o<>o<    "A peso each to go."
Thu       ^   ^   >o<>o<|               >o<>o<|>o<>o<      >o</[][]\>o<>o<
+4 -6              ^^>o<|          :       >o<|>o<>o< ~    [=(O)=====(O)=>
4 left       ^^^   ^ >o<|                  >o<|>o<>o< ~~ "Not the wipers!"
Fri      ^   ^   ^   >o<|                     |>o<>o<~     - ___/[][]\______
+1 -5      ^          ^^|          :          |>o<>o<      = [=(O)=====(O)=>
clear           ^^^   ^ |                     |>o< ~     "She starts!"

29 crabs arrived: 29 in the sea, 0 on the road.
At 6 a day, the sedan moved on 1 of 5 days.
Longest jam: 4 days, from Mon, when 15 crabs arrived.
Smallest daily pace that would have kept him moving: 15
```

The counts come from standard input, or from a file that you name. A line has either a run of counts
(`8 40 9`) or one day's label and count (`Mon 40` or `2027-01-04,40`). Blank lines and lines that
start with `#` are skipped. Color is on for a terminal, unless `NO_COLOR` is set, and `--color on` or
`--color off` overrides that. It exits with 1 for bad counts, and with 2 for a wrong option or a
file that it can't read.

## What's proved
These hold for the numbers behind the chart, whatever the counts and the pace:
- At the end of each day, every crab that has arrived is either on the road or in the sea.
- Each day as many cross as the pace allows, and none of that day's arrivals crosses while an older
  crab waits. Those left from earlier days are counted as red, and the others as yellow. Red crabs
  are all alike, so the program keeps no order among them.
- The car's count of moves goes up exactly when the road is empty.
- The suggested pace leaves the road empty every day, and no smaller pace does.
- The scale has room for every day, and never rounds a group of crabs down to nothing.
- A longer wait never puts the driver in a more hopeful mood.

## What's only tested
Reading the input, the sample, the summary's other figures, and turning the numbers into a picture:
where the crabs and the car are drawn, their colors, and the remarks. The tests also compare the
days with a queue that follows each crab by itself. A total that's too large for 64 bits is refused
as it's read, and the later arithmetic is checked for overflow as it runs.
