#!/bin/sh
# Reconciles 50,000 entries with 7,500 decisions. Each day has a transfer for two claims, a deposit
# that one fee wasn't in, and a cheque that's right. The bank gets one cheque in ten wrong.
set -eu

awk 'BEGIN {
  heading = "date,ref,details,amount,balance\n2020-01-01,,,,0"
  print heading > "book"
  print heading > "bank"
  for (at = 0; at < 2500; at++) {
    month = int(at / 25)
    date = sprintf("%d-%02d-%02d", 2020 + int(month / 12), month % 12 + 1, at % 25 + 1)
    printf "%s,,Fuel,-45\n%s,,Food,-30\n", date, date > "book"
    printf "%s,,TFR ANN,-75\n", date > "bank"
    printf "together\ncashbook %s -45 Fuel\ncashbook %s -30 Food\n", date, date > "decisions"
    printf "bank %s -75 TFR ANN\n", date > "decisions"

    slip = 500000 + at
    for (i = 1; i <= 16; i++) printf "%s,%d,Hut fee,%d\n", date, slip, 12 * i > "book"
    printf "%s,%d,Hut fee Diaz,7\n", date, slip > "book"
    printf "%s,%d,DEPOSIT,1632\n%s,,FPI DIAZ,7\n", date, slip, date > "bank"
    printf "apart\ncashbook %s 7 Hut fee Diaz [%d]\n", date, slip > "decisions"
    printf "bank %s 1,632 DEPOSIT [%d]\n", date, slip > "decisions"

    printf "%s,%d,Rope,-186\n", date, 1000 + at > "book"
    printf "%s,,CHQ %d,%d\n", date, 1000 + at, (at % 10 == 0 ? -168 : -186) > "bank"
    printf "right\ncashbook %s -186 Rope [%d]\n", date, 1000 + at > "decisions"
  }
}'

timeout 60 "$PROGRAM" book bank --decisions decisions > out
grep -q '^Suggested corrections: 250\.' out
grep -q '^Decisions: 7500\. Guesses still to check: 0\.' out
test "$(grep -c 'confirmed by the treasurer' out)" = 2500
test "$(grep -c 'one total for several entries' out)" = 2500
test "$(sed -n '/^All suggested/,$p' out | grep -c 'Ask the bank')" = 250
