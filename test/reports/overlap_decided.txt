Bank reconciliation
===================
The cashbook runs from 2026-01-01 to 2026-01-26.
The statements run from 2026-01-01 to 2026-02-10.
Repeated bank lines, counted once: 2.

Month    Cashbook    Bank  Difference  Items
2026-01    644.00  739.00      +95.00      1
2026-02    644.00  644.00        0.00      0

Suggested corrections: 0. None is applied to any figure here.
Decisions: 1. Guesses still to check: 0.

January 2026
============
Cashbook balance at 2026-01-31       644.00
  Payments not yet through the bank
    2026-01-26  Chimney sweep [102]  +95.00  cashbook.csv:6  clears 2026-02-10
Bank balance at 2026-01-31           739.00

Cleared this month
  - confirmed by the treasurer
     cashbook  2026-01-20      -45.00  Fuel Ann Smith (cashbook.csv:4)
     cashbook  2026-01-22      -30.00  Food Ann Smith (cashbook.csv:5)
     bank      2026-01-28      -75.00  TFR ANN SMITH (first.csv:4)

February 2026
=============
The cashbook doesn't reach this month, so its balance is the nearest known.
Cashbook balance at 2026-02-28  644.00
Bank balance at 2026-02-28      644.00

Cleared this month
  - same amount and reference
     cashbook  2026-01-26      -95.00  Chimney sweep [102] (cashbook.csv:6)
     bank      2026-02-10      -95.00  CHQ 102 (second.csv:4)

All suggested corrections
=========================
None.
