Bank reconciliation
===================
The cashbook runs from 2026-01-01 to 2026-01-27.
The statements run from 2026-01-01 to 2026-02-03.

Month    Cashbook      Bank  Difference  Items
2026-01    925.00  1,000.00      +75.00      2
2026-02    925.00    925.00        0.00      0

Suggested corrections: 0. None is applied to any figure here.
Decisions: 1. Guesses still to check: 0.

January 2026
============
Cashbook balance at 2026-01-31         925.00
  Payments not yet through the bank
    2026-01-24  Fuel Ann Smith         +45.00  cashbook.csv:3  clears 2026-02-03
    2026-01-27  Food Ann Smith         +30.00  cashbook.csv:4  clears 2026-02-03
Bank balance at 2026-01-31           1,000.00

February 2026
=============
The cashbook doesn't reach this month, so its balance is the nearest known.
Cashbook balance at 2026-02-28  925.00
Bank balance at 2026-02-28      925.00

Cleared this month
  - confirmed by the treasurer
     cashbook  2026-01-24      -45.00  Fuel Ann Smith (cashbook.csv:3)
     cashbook  2026-01-27      -30.00  Food Ann Smith (cashbook.csv:4)
     bank      2026-02-03      -75.00  TFR ANN SMITH (bank.csv:3)

All suggested corrections
=========================
None.
