#!/bin/sh
# Reconciles ten years of a club far busier than any real one: 50,000 entries, with one mistake.
set -eu

awk 'BEGIN {
  heading = "date,ref,details,amount,balance\n2020-01-01,,,,0"
  print heading > "book"
  print heading > "bank"
  for (month = 0; month < 120; month++) for (day = 1; day <= 28; day++) {
    date = sprintf("%d-%02d-%02d", 2020 + int(month / 12), month % 12 + 1, day)
    for (i = 0; i < 10; i++) {
      fee = 12 * (1 + (count++ * 7) % 9)
      box += fee
      printf "%s,%d,Hut fee,%d\n", date, 500000 + count, fee > "book"
    }
    for (i = 0; i < 5; i++) {
      amount = 100 + ++cheque % 700
      printf "%s,%d,Goods,-%d\n", date, 1000 + cheque, cheque == 7023 ? 132 : amount > "book"
      printf "%s,,CHQ %d,-%d\n", date, 1000 + cheque, amount > "bank"
    }
    if (day % 7 == 0) { printf "%s,,DEPOSIT,%d\n", date, box > "bank"; box = 0 }
  }
}'

"$PROGRAM" book bank > out
test "$(grep -c '^Bank balance at' out)" = 120
grep -q '^Suggested corrections: 1\.' out
grep -q 'Swapped digits? .* from -132.00 to -123.00' out
