Bank reconciliation
===================
The cashbook runs from 2026-01-01 to 2026-03-31.
The statements run from 2026-01-01 to 2026-03-31.

Month    Cashbook      Bank  Difference  Items
2026-01  1,000.00    995.00       -5.00      1
2026-02  1,000.00    990.00      -10.00      2
2026-03  1,958.00  1,060.00     -898.00      3

Suggested corrections: 1. None is applied to any figure here.

January 2026
============
Cashbook balance at 2026-01-31                   1,000.00
  Bank charges and interest not in the cashbook
    2026-01-28  ACCOUNT FEE                         -5.00  bank.csv:3  clears 2026-03-31
Bank balance at 2026-01-31                         995.00

February 2026
=============
Cashbook balance at 2026-02-28                   1,000.00
  Bank charges and interest not in the cashbook
    2026-01-28  ACCOUNT FEE                         -5.00  bank.csv:3  brought forward, clears 2026-03-31
    2026-02-28  ACCOUNT FEE                         -5.00  bank.csv:4  clears 2026-03-31
Bank balance at 2026-02-28                         990.00

March 2026
==========
Cashbook balance at 2026-03-31                   1,958.00
  Receipts not yet banked
    2026-03-02  Hut fee Chen                      -400.00  cashbook.csv:4
    2026-03-04  Hut fee Evans                     -500.00  cashbook.csv:6
  Bank charges and interest not in the cashbook
    2026-03-31  INTEREST                            +2.00  bank.csv:7      see suggestion 1
Bank balance at 2026-03-31                       1,060.00

Cleared this month
  - these add up, but others might too: check the paying-in slip
     cashbook  2026-03-01      +21.00  Hut fee Abel (cashbook.csv:3)
     cashbook  2026-03-03      +35.00  Hut fee Diaz (cashbook.csv:5)
     cashbook  2026-03-05      +17.00  Hut fee Ford (cashbook.csv:7)
     bank      2026-03-20      +73.00  DEPOSIT (bank.csv:5)
  - one total for several entries
     bank      2026-01-28       -5.00  ACCOUNT FEE (bank.csv:3)
     bank      2026-02-28       -5.00  ACCOUNT FEE (bank.csv:4)
     bank      2026-03-28       -5.00  ACCOUNT FEE (bank.csv:6)
     cashbook  2026-03-31      -15.00  Bank charges for the quarter (cashbook.csv:8)

Suggested corrections
  1. Not in the cashbook. If the bank is right, enter +2.00.
     bank      2026-03-31       +2.00  INTEREST (bank.csv:7)

All suggested corrections
=========================
  1. Not in the cashbook. If the bank is right, enter +2.00.
     bank      2026-03-31       +2.00  INTEREST (bank.csv:7)
