Bank reconciliation
===================
The cashbook runs from 2026-01-01 to 2026-01-12.
The statements run from 2026-01-07 to 2026-01-07.

Month    Cashbook    Bank  Difference  Items
2026-01    801.50  765.50      -36.00      1

Suggested corrections: 0. None is applied to any figure here.

January 2026
============
Cashbook balance at 2026-01-31  801.50
  Receipts not yet banked
    2026-01-12  Hut fee Abel    -36.00  cashbook.csv:5
Bank balance at 2026-01-31      765.50

Cleared this month
  - the opening balances agree
     cashbook  2026-01-01   +2,000.00  Opening balance in the cashbook (cashbook.csv:3)
     bank      2026-01-01   +2,000.00  Opening balance in the statements (bank.csv:2)
  - same amount, close in date
     cashbook  2026-01-05   -1,234.50  Roof repair (cashbook.csv:4)
     bank      2026-01-07   -1,234.50  CARD VALLEY LTD (bank.csv:2)

All suggested corrections
=========================
None.
