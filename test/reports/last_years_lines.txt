Bank reconciliation
===================
The cashbook runs from 2025-11-01 to 2026-01-01.
The statements run from 2025-11-03 to 2026-01-06.

Month    Cashbook      Bank  Difference  Items
2025-11  1,500.00  1,710.00     +210.00      5
2025-12  1,500.00  1,710.00     +210.00      1
2026-01  1,500.00  1,500.00        0.00      0

Suggested corrections: 0. None is applied to any figure here.

November 2025
=============
The cashbook doesn't reach this month, so its balance is the nearest known.
Cashbook balance at 2025-11-30                      1,500.00
  Opening balances that don't agree
    2025-11-01  Opening balance in the cashbook    -1,710.00  cashbook.csv:3  clears 2025-12-15
    2025-11-01  Opening balance in the statements  +1,300.00  bank.csv:2      clears 2025-12-15
  Payments not yet through the bank
    2025-11-01  Guide [100]                          +210.00  cashbook.csv:2  clears 2026-01-06
  Bank charges and interest not in the cashbook
    2025-11-03  ACCOUNT FEE                            -5.00  bank.csv:2      clears 2025-12-15
  Other bank lines not in the cashbook
    2025-11-20  DEPOSIT                              +415.00  bank.csv:3      clears 2025-12-15
Bank balance at 2025-11-30                          1,710.00

December 2025
=============
The cashbook doesn't reach this month, so its balance is the nearest known.
Cashbook balance at 2025-12-31       1,500.00
  Payments not yet through the bank
    2025-11-01  Guide [100]           +210.00  cashbook.csv:2  brought forward, clears 2026-01-06
Bank balance at 2025-12-31           1,710.00

Cleared this month
  - the opening balances agree
     cashbook  2025-11-01   +1,710.00  Opening balance in the cashbook (cashbook.csv:3)
     bank      2025-11-01   +1,300.00  Opening balance in the statements (bank.csv:2)
     bank      2025-11-03       -5.00  ACCOUNT FEE (bank.csv:2)
     bank      2025-11-20     +415.00  DEPOSIT (bank.csv:3)
     bank      2025-12-05     +240.00  DEPOSIT (bank.csv:4)
     bank      2025-12-15     -240.00  CHQ 000099 (bank.csv:5)

January 2026
============
Cashbook balance at 2026-01-31  1,500.00
Bank balance at 2026-01-31      1,500.00

Cleared this month
  - same amount and reference
     cashbook  2025-11-01     -210.00  Guide [100] (cashbook.csv:2)
     bank      2026-01-06     -210.00  CHQ 000100 (bank.csv:6)

All suggested corrections
=========================
None.
