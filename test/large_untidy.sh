#!/bin/sh
# Reconciles 120 monthly statements with 52,920 lines, each with one that's dated the month before.
# The cashbook opens halfway. It has a family's subs each day, and a cheque corrected in four parts
# each month.
set -eu

awk 'BEGIN {
  heading = "date,ref,details,amount,balance"
  print heading > "book"
  split("Ann Ben Cat Dan Eve Fay Gus Hal Ivy Jon Kim Leo Mia Ned Ola Pia Ray Sam Tom Una", names)
  for (month = 0; month < 120; month++) {
    file = "statement" month
    print heading > file
    is_kept = month >= 60
    if (month == 60) printf "2025-01-01,,Opening balance,,%d\n", balance > "book"
    for (day = 2; day <= 22; day++) {
      date = sprintf("%d-%02d-%02d", 2020 + int(month / 12), month % 12 + 1, day)
      subs = 100 + count % 500
      for (i = 1; i <= 20; i++) {
        if (is_kept) printf "%s,,Subs %s Adams,%d\n", date, names[i], subs > "book"
        balance += subs
        printf "%s,,FPI %s ADAMS,%d,%d\n", date, substr(names[21 - i], 1, 1), subs, balance > file
      }
      cheque = 1000 + ++count
      late = sprintf("%d-%02d-15", 2020 + int((month - 1) / 12), (month - 1) % 12 + 1)
      if (day == 9 && month % 60 > 0) date = late
      printf "%s,,CHQ %d,-29,%d\n", date, cheque, balance -= 29 > file
      if (!is_kept) continue
      printf "%s,%d,Rope,%d\n", date, cheque, day == 2 ? 29 : -29 > "book"
      if (day != 2) continue
      for (i = 0; i < 4; i++) printf "%s,%d,Correction,%d\n", date, cheque, i % 2 ? -36 : 7 > "book"
    }
    close(file)
  }
}'

timeout 60 "$PROGRAM" book statement* > out
grep -q '^Suggested corrections: 0\.' out
grep -Eq '^2029-12 .* 0\.00 +0$' out
test "$(grep -c "^The cashbook doesn't reach" out)" = 60
test "$(grep -c 'put right by a correcting entry' out)" = 60
