Bank reconciliation
===================
The cashbook runs from 2025-12-19 to 2026-01-28.
The statements run from 2025-12-22 to 2026-01-31.

Month    Cashbook      Bank  Difference  Items
2025-12  1,500.00  1,710.00     +210.00      1
2026-01  1,560.00  1,500.00      -60.00      1

Suggested corrections: 0. None is applied to any figure here.

December 2025
=============
The cashbook doesn't reach this month, so its balance is the nearest known.
Cashbook balance at 2025-12-31          1,500.00
  Payments not yet through the bank
    2025-12-19  Christmas dinner [100]   +210.00  cashbook.csv:2  clears 2026-01-06
Bank balance at 2025-12-31              1,710.00

Cleared this month
  - the opening balances agree
     cashbook  2025-12-19   +1,710.00  Opening balance in the cashbook (cashbook.csv:3)
     bank      2025-12-19   +1,650.00  Opening balance in the statements (bank.csv:2)
     bank      2025-12-22      +60.00  TFR ABEL (bank.csv:2)

January 2026
============
Cashbook balance at 2026-01-31  1,560.00
  Receipts not yet banked
    2026-01-28  Hut fee Abel      -60.00  cashbook.csv:4
Bank balance at 2026-01-31      1,500.00

Cleared this month
  - same amount and reference
     cashbook  2025-12-19     -210.00  Christmas dinner [100] (cashbook.csv:2)
     bank      2026-01-06     -210.00  CHQ 000100 (bank.csv:3)

All suggested corrections
=========================
None.
