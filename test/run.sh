#!/bin/sh
# Tries the built program, $PROGRAM, in an empty folder.
set -eu

expect_line() {
  grep -qxF -- "$1" out || { echo "expected the line '$1', but got: $(tail out)"; exit 1; }
}

pace_line='Smallest daily pace that would have kept him moving:'

# The pace that it suggests keeps him moving, and one less doesn't.
"$PROGRAM" --sample > out
smallest=$(tail -n 1 out | sed "s/^$pace_line //")
"$PROGRAM" --sample --pace "$smallest" > out
expect_line "At $smallest a day, the sedan moved on 14 of 14 days."
"$PROGRAM" --sample --pace $((smallest - 1)) > out
expect_line "At $((smallest - 1)) a day, the sedan moved on 13 of 14 days."

# Color changes nothing but the color.
"$PROGRAM" --sample > plain
"$PROGRAM" --sample --color on | sed "s/$(printf '\033')\[[0-9;]*m//g; s/ *\$//" > out
diff plain out

# The largest count can wait on the road.
echo 9223372036854775807 0 | "$PROGRAM" --pace 1 > out
expect_line "$pace_line 9,223,372,036,854,775,807"

# One bad day can take centuries to clear.
awk 'BEGIN { print 100000; for (day = 2; day <= 100000; day++) print 1 }' > long
"$PROGRAM" --pace 2 long > out
expect_line '199,999 crabs arrived: 199,999 in the sea, 0 on the road.'
expect_line 'Longest jam: 99,998 days, from day 1, when 100,000 crabs arrived.'

# The pace that it suggests for a promise leaves no crab late, and one less doesn't.
promise_line='Smallest daily pace with no crab late:'
"$PROGRAM" --sample --within 2 --pace 15 > out
expect_line "$promise_line 15"
expect_line 'Within 2 days: 159 crossed on time (100%) and 0 crossed late.'
"$PROGRAM" --sample --within 2 --pace 14 > out
expect_line 'Within 2 days: 158 crossed on time (99%) and 1 crossed late.'

# A million days end with the largest total, which makes the longest search for a pace.
awk 'BEGIN { for (day = 1; day < 1000000; day++) print 1; print "9223372036853775808" }' > million
"$PROGRAM" --pace 1 --within 1 million | tail > out
expect_line 'Within 1 day: 1,000,000 crossed on time (100%) and 0 crossed late.'
expect_line 'Longest wait: 9,223,372,036,853,775,807 days, for crabs from day 1000000.'
expect_line "$promise_line 4,611,686,018,426,887,904"

# The largest backlog that leaves room for a million days holds up every one of them.
awk 'BEGIN { for (day = 1; day <= 1000000; day++) print 1 }' > million
"$PROGRAM" --pace 1 --within 2 --backlog 9223372036853775807 million | tail > out
expect_line 'Within 2 days: 2 crossed on time (0%) and 999,998 crossed late.'
expect_line 'Longest wait: 9,223,372,036,853,775,807 days, for crabs from before day 1.'
expect_line "$promise_line 4,611,686,018,426,887,904"
expect_line "$pace_line 9,223,372,036,853,775,808"

# A date is checked against the last one above it, however far back that is.
awk 'BEGIN {
  for (day = 0; day < 500000; day++) printf "%04d-%02d-01,1\n", day / 100, day % 100
  for (day = 0; day < 500000; day++) print "late-shift,1"
  print "4999-99-01,1"
}' > million
code=0
"$PROGRAM" --pace 1 million > out 2> err || code=$?
test "$code" = 1
grep -q '^crabs: line 1000001: its date' err

# A bad line stops it before anything is drawn.
code=0
printf 'Mon 4\nTue lots\n' | "$PROGRAM" --pace 3 > out 2> err || code=$?
test "$code" = 1
test ! -s out
grep -q '^crabs: line 2: ' err
