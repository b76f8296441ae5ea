#!/bin/sh
# Reconciles 50,000 fees on numbered paying-in slips. One slip in ten has a fee with the wrong sign,
# and every second one of those is corrected the next day.
set -eu

awk 'BEGIN {
  heading = "date,ref,details,amount,balance\n2020-01-01,,,,0"
  print heading > "book"
  print heading > "bank"
  for (slip = 0; slip < 2500; slip++) {
    month = int(slip / 25)
    format = sprintf("%d-%02d-%%02d,%d", 2020 + int(month / 12), month % 12 + 1, 500000 + slip)
    day = slip % 25 + 1
    total = 0
    for (i = 1; i <= 20; i++) {
      total += 12 * i
      printf format ",Hut fee,%d\n", day, (i == 1 && slip % 10 == 0 ? -12 : 12 * i) > "book"
    }
    printf format ",DEPOSIT,%d\n", day, total > "bank"
    if (slip % 20 == 0) printf format ",Correction,24\n", day + 1 > "book"
  }
}'

"$PROGRAM" book bank > out
grep -q '^Suggested corrections: 125\.' out
test "$(grep -c 'Reversed sign? .* from -12.00 to +12.00' out)" = 250
test "$(grep -c 'put right by a correcting entry' out)" = 125
