Bank reconciliation
===================
The cashbook runs from 2026-01-01 to 2026-02-01.
The statements run from 2026-01-01 to 2026-02-09.

Month    Cashbook    Bank  Difference  Items
2026-01    902.00  922.00      +20.00      1
2026-02    926.00  926.00        0.00      0

Suggested corrections: 0. None is applied to any figure here.

January 2026
============
Cashbook balance at 2026-01-31       902.00
  Payments not yet through the bank
    2026-01-28  Maps [102]           +20.00  cashbook.csv:5  clears 2026-02-09
Bank balance at 2026-01-31           922.00

February 2026
=============
Cashbook balance at 2026-02-28  926.00
Bank balance at 2026-02-28      926.00

Cleared this month
  - same amount and reference
     cashbook  2026-01-28      -20.00  Maps [102] (cashbook.csv:5)
     bank      2026-02-09      -20.00  CHQ 000102 (february.csv:4)

All suggested corrections
=========================
None.
