Bank reconciliation
===================
The cashbook runs from 2026-01-01 to 2026-01-08.
The statements run from 2026-01-01 to 2026-02-20.

Month    Cashbook      Bank  Difference  Items
2026-01    960.00  1,066.00     +106.00      2
2026-02    960.00  1,002.00      +42.00      1

Suggested corrections: 1. None is applied to any figure here.
Decisions: 2. Guesses still to check: 1.

January 2026
============
Cashbook balance at 2026-01-31         960.00
  Payments not yet through the bank
    2026-01-05  Maps                   +42.00  cashbook.csv:5  see suggestion 1
    2026-01-06  Gas bottles            +64.00  cashbook.csv:7  clears 2026-02-20
Bank balance at 2026-01-31           1,066.00

Cleared this month
  - confirmed by the treasurer
     cashbook  2026-01-05      -42.00  Maps (cashbook.csv:4)
     bank      2026-01-08      -42.00  CARD OUTDOOR SHOP (bank.csv:3)
  - confirmed by the treasurer
     cashbook  2026-01-08      +24.00  Hut fee Diaz [502] (cashbook.csv:8)
     bank      2026-01-09      +24.00  FPI M DIAZ (bank.csv:4)
  - one total for several entries
     cashbook  2026-01-05      +36.00  Hut fee Abel [502] (cashbook.csv:3)
     cashbook  2026-01-06      +48.00  Hut fee Chen [502] (cashbook.csv:6)
     bank      2026-01-12      +84.00  DEPOSIT [502] (bank.csv:5)

Suggested corrections
  1. Entered twice? If so, remove or reverse cashbook.csv:5.
     cashbook  2026-01-05      -42.00  Maps (cashbook.csv:5)
     cashbook  2026-01-05      -42.00  Maps (cashbook.csv:4)

February 2026
=============
The cashbook doesn't reach this month, so its balance is the nearest known.
Cashbook balance at 2026-02-28         960.00
  Payments not yet through the bank
    2026-01-05  Maps                   +42.00  cashbook.csv:5  brought forward, see suggestion 1
Bank balance at 2026-02-28           1,002.00

Cleared this month
  - same amount only: check this
     cashbook  2026-01-06      -64.00  Gas bottles (cashbook.csv:7)
     bank      2026-02-20      -64.00  CARD VALLEY LTD (bank.csv:6)

All suggested corrections
=========================
  1. Entered twice? If so, remove or reverse cashbook.csv:5.
     cashbook  2026-01-05      -42.00  Maps (cashbook.csv:5)
     cashbook  2026-01-05      -42.00  Maps (cashbook.csv:4)
