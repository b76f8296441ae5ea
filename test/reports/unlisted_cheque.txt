Bank reconciliation
===================
The cashbook runs from 2026-01-01 to 2026-01-10.
The statements run from 2026-01-01 to 2026-01-11.

Month    Cashbook      Bank  Difference  Items
2026-01  1,036.00  1,036.00        0.00      3

Suggested corrections: 1. None is applied to any figure here.

January 2026
============
Cashbook balance at 2026-01-31                      1,036.00
  Opening balances that don't agree
    2026-01-01  Opening balance in the cashbook    -1,000.00  cashbook.csv:2  see suggestion 1
    2026-01-01  Opening balance in the statements  +1,210.00  bank.csv:2      see suggestion 1
  Other bank lines not in the cashbook
    2026-01-06  CHQ 000100                           -210.00  bank.csv:3      see suggestion 1
Bank balance at 2026-01-31                          1,036.00

Suggested corrections
  1. The openings differ by just these bank lines. If they're last year's, list them above the cashbook's opening balance.
     cashbook  2026-01-01   +1,000.00  Opening balance in the cashbook (cashbook.csv:2)
     bank      2026-01-01   +1,210.00  Opening balance in the statements (bank.csv:2)
     bank      2026-01-06     -210.00  CHQ 000100 (bank.csv:3)

All suggested corrections
=========================
  1. The openings differ by just these bank lines. If they're last year's, list them above the cashbook's opening balance.
     cashbook  2026-01-01   +1,000.00  Opening balance in the cashbook (cashbook.csv:2)
     bank      2026-01-01   +1,210.00  Opening balance in the statements (bank.csv:2)
     bank      2026-01-06     -210.00  CHQ 000100 (bank.csv:3)
