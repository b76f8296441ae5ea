Bank reconciliation
===================
The cashbook runs from 2026-01-01 to 2026-02-02.
The statements run from 2026-01-01 to 2026-02-28.

Month    Cashbook      Bank  Difference  Items
2026-01  1,060.00  1,030.00      -30.00      1
2026-02  1,084.00  1,030.00      -54.00      2

Suggested corrections: 1. None is applied to any figure here.

January 2026
============
Cashbook balance at 2026-01-31   1,060.00
  Receipts not yet banked
    2026-01-03  Subs Anna Adams    -30.00  cashbook.csv:4  see suggestion 1
Bank balance at 2026-01-31       1,030.00

Suggested corrections
  1. Not banked after 56 days. Find out where this money went.
     cashbook  2026-01-03      +30.00  Subs Anna Adams (cashbook.csv:4)

February 2026
=============
Cashbook balance at 2026-02-28      1,084.00
  Receipts not yet banked
    2026-01-03  Subs Anna Adams       -30.00  cashbook.csv:4  brought forward, see suggestion 1
    2026-02-02  Hut fee Anna Adams    -24.00  cashbook.csv:5
Bank balance at 2026-02-28          1,030.00

All suggested corrections
=========================
  1. Not banked after 56 days. Find out where this money went.
     cashbook  2026-01-03      +30.00  Subs Anna Adams (cashbook.csv:4)
