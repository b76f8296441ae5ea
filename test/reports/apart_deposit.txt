Bank reconciliation
===================
The cashbook runs from 2026-01-01 to 2026-01-08.
The statements run from 2026-01-01 to 2026-01-12.

Month    Cashbook      Bank  Difference  Items
2026-01  1,120.00  1,084.00      -36.00      1

Suggested corrections: 0. None is applied to any figure here.
Decisions: 1. Guesses still to check: 0.

January 2026
============
Cashbook balance at 2026-01-31  1,120.00
  Receipts not yet banked
    2026-01-08  Hut fee Diaz      -36.00  cashbook.csv:5
Bank balance at 2026-01-31      1,084.00

Cleared this month
  - one total for several entries
     cashbook  2026-01-05      +36.00  Hut fee Abel (cashbook.csv:3)
     cashbook  2026-01-06      +48.00  Hut fee Chen (cashbook.csv:4)
     bank      2026-01-12      +84.00  DEPOSIT (bank.csv:3)

All suggested corrections
=========================
None.
