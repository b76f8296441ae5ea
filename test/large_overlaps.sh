#!/bin/sh
# Reconciles ten years with 50,400 bank lines, from a download each month of the last three months.
# The report has to be the one for a single statement, but for the places and the count.
set -eu

awk 'BEGIN {
  heading = "date,ref,details,amount,balance"
  print heading "\n2020-01-01,,,,0" > "book"
  print heading > "bank"
  for (month = 0; month < 120; month++) {
    for (day = 1; day <= 28; day++) for (i = 0; i < 15; i++) {
      date = sprintf("%d-%02d-%02d", 2020 + int(month / 12), month % 12 + 1, day)
      amount = 100 + ++cheque % 700
      balance -= amount
      printf "%s,%d,Goods,-%d\n", date, 1000 + cheque, cheque == 7023 ? 132 : amount > "book"
      lines[month] = lines[month] sprintf("%s,,CHQ %d,-%d,%d\n", date, 1000 + cheque, amount, balance)
    }
    printf "%s", lines[month] > "bank"
    name = "download" month
    printf "%s\n%s%s%s", heading, lines[month - 2], lines[month - 1], lines[month] > name
    close(name)
  }
}'

without_places() { sed -E 's/(bank|download[0-9]+):[0-9]+//' | tr -s ' '; }

"$PROGRAM" book bank | without_places > whole
timeout 60 "$PROGRAM" book download* > out
grep -q '^Repeated bank lines, counted once: 99540\.$' out
grep -q '^Suggested corrections: 1\.' out
grep -v '^Repeated bank lines' out | without_places | cmp - whole
