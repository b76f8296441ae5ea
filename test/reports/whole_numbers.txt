Bank reconciliation
===================
The cashbook runs from 2026-01-01 to 2026-01-28.
The statements run from 2026-01-01 to 2026-01-12.

Month    Cashbook      Bank  Difference  Items
2026-01  1,121.00  1,121.00        0.00      0

Suggested corrections: 0. None is applied to any figure here.

January 2026
============
Cashbook balance at 2026-01-31  1,121.00
Bank balance at 2026-01-31      1,121.00

Cleared this month
  - put right by a correcting entry
     cashbook  2026-01-08      +29.00  Rope [417] (cashbook.csv:6)
     bank      2026-01-12      -29.00  CHQ 000417 (bank.csv:4)
     cashbook  2026-01-20       +7.00  Correction [417] (cashbook.csv:7)
     cashbook  2026-01-21      -36.00  Correction [417] (cashbook.csv:8)
     cashbook  2026-01-22       +7.00  Correction [417] (cashbook.csv:9)
     cashbook  2026-01-23      -36.00  Correction [417] (cashbook.csv:10)
  - put right by a correcting entry
     cashbook  2026-01-05      +45.00  Hut fee Abel [502] (cashbook.csv:3)
     cashbook  2026-01-06     +150.00  Hut fee Chen [502] (cashbook.csv:4)
     cashbook  2026-01-07      +90.00  Hut fee Diaz [502] (cashbook.csv:5)
     bank      2026-01-09     +150.00  DEPOSIT 502 (bank.csv:3)
     cashbook  2026-01-28     -135.00  Correction Chen [502] (cashbook.csv:11)

All suggested corrections
=========================
None.
