Bank reconciliation
===================
The cashbook runs from 2026-01-01 to 2026-01-25.
The statements run from 2026-01-01 to 2026-02-02.

Month    Cashbook      Bank  Difference  Items
2026-01  1,180.00  1,084.00      -96.00      3
2026-02  1,180.00  1,180.00        0.00      0

Suggested corrections: 0. None is applied to any figure here.
Decisions: 1. Guesses still to check: 0.

January 2026
============
Cashbook balance at 2026-01-31  1,180.00
  Receipts not yet banked
    2026-01-08  Hut fee Diaz      -24.00  cashbook.csv:5  clears 2026-02-02
    2026-01-09  Hut fee Evans     -12.00  cashbook.csv:6  clears 2026-02-02
    2026-01-25  Hut fee Gray      -60.00  cashbook.csv:7  clears 2026-02-02
Bank balance at 2026-01-31      1,084.00

Cleared this month
  - confirmed by the treasurer
     cashbook  2026-01-05      +36.00  Hut fee Abel (cashbook.csv:3)
     cashbook  2026-01-06      +48.00  Hut fee Chen (cashbook.csv:4)
     bank      2026-01-12      +84.00  DEPOSIT (bank.csv:3)

February 2026
=============
The cashbook doesn't reach this month, so its balance is the nearest known.
Cashbook balance at 2026-02-28  1,180.00
Bank balance at 2026-02-28      1,180.00

Cleared this month
  - one total for several entries
     cashbook  2026-01-08      +24.00  Hut fee Diaz (cashbook.csv:5)
     cashbook  2026-01-09      +12.00  Hut fee Evans (cashbook.csv:6)
     cashbook  2026-01-25      +60.00  Hut fee Gray (cashbook.csv:7)
     bank      2026-02-02      +96.00  DEPOSIT (bank.csv:4)

All suggested corrections
=========================
None.
