Bank reconciliation
===================
The cashbook runs from 2026-01-01 to 2026-02-16.
The statements run from 2026-01-01 to 2026-02-10.
Repeated bank lines, counted once: 2.

Month    Cashbook    Bank  Difference  Items
2026-01    794.00  825.00      +31.00      2
2026-02    752.00  730.00      -22.00      2

Suggested corrections: 1. None is applied to any figure here.

January 2026
============
Cashbook balance at 2026-01-31          794.00
  Payments not yet through the bank
    2026-01-26  Chimney sweep [102]     +95.00  cashbook.csv:6  clears 2026-02-10
  Other bank lines not in the cashbook
    2026-01-27  CARD VALLEY GAS         -64.00  first.csv:5     see suggestion 1
Bank balance at 2026-01-31              825.00

Cleared this month
  - one total for several entries
     cashbook  2026-01-05      +30.00  Hut fee Ann Abel (cashbook.csv:3)
     cashbook  2026-01-06      +45.00  Hut fee Bob Chen (cashbook.csv:4)
     bank      2026-01-09      +75.00  COUNTER CREDIT (first.csv:3)

Suggested corrections
  1. Not in the cashbook. If the bank is right, enter -64.00.
     bank      2026-01-27      -64.00  CARD VALLEY GAS (first.csv:5)

February 2026
=============
Cashbook balance at 2026-02-28          752.00
  Payments not yet through the bank
    2026-02-16  Paint [103]             +42.00  cashbook.csv:7
  Other bank lines not in the cashbook
    2026-01-27  CARD VALLEY GAS         -64.00  first.csv:5     brought forward, see suggestion 1
Bank balance at 2026-02-28              730.00

Cleared this month
  - same amount and reference
     cashbook  2026-01-26      -95.00  Chimney sweep [102] (cashbook.csv:6)
     bank      2026-02-10      -95.00  CHQ 102 (second.csv:4)

All suggested corrections
=========================
  1. Not in the cashbook. If the bank is right, enter -64.00.
     bank      2026-01-27      -64.00  CARD VALLEY GAS (first.csv:5)
