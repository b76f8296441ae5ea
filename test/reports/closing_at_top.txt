Bank reconciliation
===================
The cashbook runs from 2026-01-01 to 2026-01-26.
The statements run from 2026-01-09 to 2026-01-31.

Month    Cashbook    Bank  Difference  Items
2026-01    876.00  971.00      +95.00      1

Suggested corrections: 0. None is applied to any figure here.

January 2026
============
Cashbook balance at 2026-01-31       876.00
  Payments not yet through the bank
    2026-01-26  Chimney sweep [102]  +95.00  cashbook.csv:2
Bank balance at 2026-01-31           971.00

All suggested corrections
=========================
None.
