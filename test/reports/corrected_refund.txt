Bank reconciliation
===================
The cashbook runs from 2026-01-01 to 2026-01-29.
The statements run from 2026-01-01 to 2026-01-20.

Month    Cashbook      Bank  Difference  Items
2026-01  1,022.00  1,022.00        0.00      0

Suggested corrections: 0. None is applied to any figure here.

January 2026
============
Cashbook balance at 2026-01-31  1,022.00
Bank balance at 2026-01-31      1,022.00

Cleared this month
  - put right by a correcting entry
     cashbook  2026-01-08      -45.00  Refund Abel (cashbook.csv:3)
     bank      2026-01-10      -54.00  TFR ABEL (bank.csv:3)
     cashbook  2026-01-26       -9.00  Correction refund Abel (cashbook.csv:8)
  - put right by a correcting entry
     cashbook  2026-01-09      +78.00  Hut fee Chen (cashbook.csv:4)
     bank      2026-01-12      +72.00  DEPOSIT (bank.csv:4)
     cashbook  2026-01-27       -6.00  Correction cash fee Chen (cashbook.csv:9)
  - put right by a correcting entry
     cashbook  2026-01-14      -30.00  Refund Diaz (cashbook.csv:5)
     cashbook  2026-01-28      +30.00  Cancel refund Diaz (cashbook.csv:10)
  - put right by a correcting entry
     cashbook  2026-01-20       +4.00  Interest (cashbook.csv:7)
     cashbook  2026-01-29       -4.00  Reversal interest (cashbook.csv:11)

All suggested corrections
=========================
None.
