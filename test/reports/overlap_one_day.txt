Bank reconciliation
===================
The cashbook runs from 2026-01-01 to 2026-02-02.
The statements run from 2026-01-01 to 2026-02-03.
Repeated bank lines, counted once: 1.

Month    Cashbook      Bank  Difference  Items
2026-01  1,030.00  1,060.00      +30.00      1
2026-02  1,075.00  1,105.00      +30.00      1

Suggested corrections: 1. None is applied to any figure here.

January 2026
============
Cashbook balance at 2026-01-31          1,030.00
  Other bank lines not in the cashbook
    2026-01-30  TFR BOB CHEN              +30.00  second.csv:3  see suggestion 1
Bank balance at 2026-01-31              1,060.00

Suggested corrections
  1. Not in the cashbook. If the bank is right, enter +30.00.
     bank      2026-01-30      +30.00  TFR BOB CHEN (second.csv:3)

February 2026
=============
Cashbook balance at 2026-02-28          1,075.00
  Other bank lines not in the cashbook
    2026-01-30  TFR BOB CHEN              +30.00  second.csv:3  brought forward, see suggestion 1
Bank balance at 2026-02-28              1,105.00

All suggested corrections
=========================
  1. Not in the cashbook. If the bank is right, enter +30.00.
     bank      2026-01-30      +30.00  TFR BOB CHEN (second.csv:3)
