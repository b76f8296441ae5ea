#!/bin/sh
# Reconciles 4,000 members' subs that all reach the bank less a card fee, so that nothing pairs.
set -eu

awk 'BEGIN {
  heading = "date,details,amount,balance\n2026-01-01,,,0"
  print heading > "book"
  print heading > "bank"
  for (i = 0; i < 4000; i++) {
    day = int(i * 336 / 4000)
    date = sprintf("2026-%02d-%02d", 1 + int(day / 28), 1 + day % 28)
    name = sprintf("Mc%c%c%c", 97 + i % 26, 97 + int(i / 26) % 26, 97 + int(i / 676))
    printf "%s,Subs %s,30.00\n", date, name > "book"
    printf "%s,FPI %s,29.35\n", date, name > "bank"
  }
}'

# This takes a few seconds, and minutes if the time grows with the cube of the lines.
timeout 60 "$PROGRAM" book bank > out
test "$(sed -n '/^All suggested/,$p' out | grep -c 'enter +29.35')" = 4000
