Bank reconciliation
===================
The cashbook runs from 2026-01-01 to 2026-02-03.
The statements run from 2026-01-01 to 2026-02-28.

Month    Cashbook    Bank  Difference  Items
2026-01    996.00  996.00        0.00      0
2026-02  1,044.00  996.00      -48.00      1

Suggested corrections: 0. None is applied to any figure here.

January 2026
============
Cashbook balance at 2026-01-31  996.00
Bank balance at 2026-01-31      996.00

February 2026
=============
Cashbook balance at 2026-02-28  1,044.00
  Receipts not yet banked
    2026-02-03  Hut fee Chen      -48.00  cashbook.csv:7
Bank balance at 2026-02-28        996.00

All suggested corrections
=========================
None.
