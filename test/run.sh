#!/bin/sh
# Runs the built program, $PROGRAM, on large and hostile sales. It starts in an empty folder.
set -eu

expect_line() {
  grep -qE -- "$1" out || { echo "expected '$1', but got: $(tail -20 out)"; exit 1; }
}

# The same seed gives the same run, and another seed doesn't.
"$PROGRAM" run --seed 7 | tail -n +2 > first
"$PROGRAM" run --seed 7 | tail -n +2 | cmp - first
if "$PROGRAM" run --seed 8 | tail -n +2 | cmp -s - first; then exit 1; fi

"$PROGRAM" run --lots 100 --bids 1000 > out
expect_line '^[0-9]+ of 100100 took the slow path'
expect_line '^leader +100100 '

"$PROGRAM" run --replicas 9 --down 4 --loss 90 > out
expect_line '^186 of 186 took the slow path'

"$PROGRAM" run --delay 1h --jitter 1h --clock-error 1h > out
expect_line '^leader +186 '

# A last call gets through the worst network, and no bid misses the close.
"$PROGRAM" run --last-call --replicas 9 --down 4 --loss 90 --winners > out
[ "$(grep -cE ' 0 +0$' out)" -eq 6 ]

# A sale of the full 12 hours, whose 20,000 lots are all in their last calls at once. Each has a bid
# that barn 3 takes after the hammer, and one that the ring turns away.
awk 'BEGIN {
  for (lot = 1; lot <= 20000; lot++) print "lot 1000000000 Ewe " lot
  for (lot = 1; lot <= 20000; lot++) {
    print "12h hammer " lot
    print "12h bid " lot " ring 1 1000000000"
    print "12h bid " lot " 3 1000000000 1000000000"
  }
}' > sale.txt
"$PROGRAM" run --sale sale.txt --last-call > out
[ "$(grep -cE 'paddle 1000000000, barn 3 +0 +1$' out)" -eq 20000 ]
expect_line '^20,?000 bids were turned away'

# The barns sign off with 20,000 last calls under way, and a bid of barn 3's on each lot in flight.
awk 'BEGIN {
  for (lot = 1; lot <= 20000; lot++) print "lot 100 Ewe " lot
  for (lot = 1; lot <= 20000; lot++) print "12h hammer " lot "\n12h bid " lot " 3 401 100"
  for (barn = 1; barn <= 3; barn++) print "12h signoff " barn
}' > sale.txt
"$PROGRAM" run --sale sale.txt --last-call --winners > out
[ "$(grep -cE 'paddle 401, barn 3 +0 +0$' out)" -eq 20000 ]

# On the worst network too, a barn's last bid is ordered before the close that its word allows.
printf 'lot 100 Ewe\n0s signoff 1\n1s bid 1 3 401 100\n1s signoff 3\n1s hammer 1\n' > sale.txt
"$PROGRAM" run --sale sale.txt --last-call --replicas 9 --down 4 --loss 90 --winners > out
expect_line 'paddle 401, barn 3 +0 +0$'

# 100,000 equal bids from four gateways share one deadline, and the ring's are placed last.
awk 'BEGIN {
  print "lot 100 Ewe"
  split("1000ms bid 1 3,1010ms bid 1 2,1020ms bid 1 1,1035ms bid 1 ring", from, ",")
  for (at = 1; at <= 4; at++) for (paddle = 1; paddle <= 25000; paddle++) print from[at], paddle, 500
  print "2s hammer 1"
}' > sale.txt
"$PROGRAM" run --sale sale.txt --delay 30ms --jitter 0s --clock-error 0s > out
expect_line 'paddle 1, ring +0$'
expect_line '^0 of 100001 took the slow path'

# By default, a sweep has a header and 24 rows.
"$PROGRAM" sweep > out
[ "$(wc -l < out)" -eq 25 ]
expect_line '^ *20ms +0s +0s +186 +0 '

# Output that can't be written exits with 3.
if [ -c /dev/full ]; then
  for arguments in run sweep --help 'run --help' 'sweep -h' help 'help run'; do
    status=0
    "$PROGRAM" $arguments > /dev/full 2> out || status=$?
    [ "$status" -eq 3 ] || { echo "'$arguments' exited with $status"; exit 1; }
    expect_line '^bids: output was lost'
  done
fi
