Bank reconciliation
===================
The cashbook runs from 2026-01-01 to 2026-02-03.
The statements run from 2026-01-01 to 2026-02-28.

Month    Cashbook      Bank  Difference  Items
2026-01  1,108.00  1,007.00     -101.00      4
2026-02  1,107.00  1,007.00     -100.00      2

Suggested corrections: 1. None is applied to any figure here.

January 2026
============
Cashbook balance at 2026-01-31                   1,108.00
  Payments not yet through the bank
    2026-01-20  Bank charges                       +12.00  cashbook.csv:6  clears 2026-02-03
  Receipts not yet banked
    2026-01-05  Rope [104]                         -50.00  cashbook.csv:3  see suggestion 1
  Bank charges and interest not in the cashbook
    2026-01-21  ACCOUNT FEE                        -13.00  bank.csv:5      clears 2026-02-03
  Other bank lines not in the cashbook
    2026-01-09  CHQ 104                            -50.00  bank.csv:3      see suggestion 1
Bank balance at 2026-01-31                       1,007.00

Cleared this month
  - one total for several entries
     cashbook  2026-01-06      +50.00  Hut fee Abel [104] (cashbook.csv:4)
     cashbook  2026-01-07      +20.00  Hut fee Diaz (cashbook.csv:5)
     bank      2026-01-12      +70.00  DEPOSIT (bank.csv:4)

Suggested corrections
  1. Reversed sign? Change cashbook.csv:3 from +50.00 to -50.00.
     cashbook  2026-01-05      +50.00  Rope [104] (cashbook.csv:3)
     bank      2026-01-09      -50.00  CHQ 104 (bank.csv:3)

February 2026
=============
Cashbook balance at 2026-02-28          1,107.00
  Receipts not yet banked
    2026-01-05  Rope [104]                -50.00  cashbook.csv:3  brought forward, see suggestion 1
  Other bank lines not in the cashbook
    2026-01-09  CHQ 104                   -50.00  bank.csv:3      brought forward, see suggestion 1
Bank balance at 2026-02-28              1,007.00

Cleared this month
  - put right by a correcting entry
     cashbook  2026-01-20      -12.00  Bank charges (cashbook.csv:6)
     bank      2026-01-21      -13.00  ACCOUNT FEE (bank.csv:5)
     cashbook  2026-02-03       -1.00  Correction bank charges (cashbook.csv:7)

All suggested corrections
=========================
  1. Reversed sign? Change cashbook.csv:3 from +50.00 to -50.00.
     cashbook  2026-01-05      +50.00  Rope [104] (cashbook.csv:3)
     bank      2026-01-09      -50.00  CHQ 104 (bank.csv:3)
