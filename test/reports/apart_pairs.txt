Bank reconciliation
===================
The cashbook runs from 2026-01-01 to 2026-01-10.
The statements run from 2026-01-01 to 2026-01-25.

Month    Cashbook      Bank  Difference  Items
2026-01  1,075.00  1,084.00       +9.00      4

Suggested corrections: 2. None is applied to any figure here.
Decisions: 2. Guesses still to check: 0.

January 2026
============
Cashbook balance at 2026-01-31          1,075.00
  Receipts not yet banked
    2026-01-05  Hut fee Ann Smith         -30.00  cashbook.csv:3
    2026-01-10  Dinner Chen               -45.00  cashbook.csv:4
  Other bank lines not in the cashbook
    2026-01-13  FPI K HAAS DINNER         +54.00  bank.csv:3      see suggestion 1
    2026-01-25  FPI BOB JONES             +30.00  bank.csv:4      see suggestion 2
Bank balance at 2026-01-31              1,084.00

Suggested corrections
  1. Not in the cashbook. If the bank is right, enter +54.00.
     bank      2026-01-13      +54.00  FPI K HAAS DINNER (bank.csv:3)
  2. Not in the cashbook. If the bank is right, enter +30.00.
     bank      2026-01-25      +30.00  FPI BOB JONES (bank.csv:4)

All suggested corrections
=========================
  1. Not in the cashbook. If the bank is right, enter +54.00.
     bank      2026-01-13      +54.00  FPI K HAAS DINNER (bank.csv:3)
  2. Not in the cashbook. If the bank is right, enter +30.00.
     bank      2026-01-25      +30.00  FPI BOB JONES (bank.csv:4)
