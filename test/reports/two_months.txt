Bank reconciliation
===================
The cashbook runs from 2026-01-01 to 2026-02-27.
The statements run from 2026-01-01 to 2026-01-31.

Month    Cashbook      Bank  Difference  Items
2026-01    821.00  3,500.00   +2,679.00      5
2026-02    851.00  3,500.00   +2,649.00      6

Suggested corrections: 3. None is applied to any figure here.

January 2026
============
Cashbook balance at 2026-01-31                        821.00
  Opening balances that don't agree
    2026-01-01  Opening balance in the cashbook      -900.00  book:2  see suggestion 1
    2026-01-01  Opening balance in the statements  +1,000.00  bank:2  see suggestion 1
  Payments not yet through the bank
    2026-01-20  Rope [104]                            +80.00  book:3
  Other bank lines not in the cashbook
    2026-01-31  Gift                               +2,500.00  bank:3  see suggestion 3
  Slips in the cashbook's running balance
    2026-01-20  Balance after Rope [104]               -1.00  book:3  see suggestion 2
Bank balance at 2026-01-31                          3,500.00

Suggested corrections
  1. The bank opens 100.00 above the cashbook. Look for the cause in last year's records.
     cashbook  2026-01-01     +900.00  Opening balance in the cashbook (book:2)
     bank      2026-01-01   +1,000.00  Opening balance in the statements (bank:2)
  2. Slip in the balance, or a line left out? book:3 has 821.00, but the sum is 820.00.
     cashbook  2026-01-20       +1.00  Balance after Rope [104] (book:3)
  3. Not in the cashbook. If the bank is right, enter +2,500.00.
     bank      2026-01-31   +2,500.00  Gift (bank:3)

February 2026
=============
The statements don't reach this month, so the bank balance is the nearest known.
Cashbook balance at 2026-02-28                        851.00
  Opening balances that don't agree
    2026-01-01  Opening balance in the cashbook      -900.00  book:2  brought forward, see suggestion 1
    2026-01-01  Opening balance in the statements  +1,000.00  bank:2  brought forward, see suggestion 1
  Payments not yet through the bank
    2026-01-20  Rope [104]                            +80.00  book:3  brought forward
  Receipts not yet banked
    2026-02-27  Hut fee                               -30.00  book:4
  Other bank lines not in the cashbook
    2026-01-31  Gift                               +2,500.00  bank:3  brought forward, see suggestion 3
  Slips in the cashbook's running balance
    2026-01-20  Balance after Rope [104]               -1.00  book:3  brought forward, see suggestion 2
Bank balance at 2026-02-28                          3,500.00

All suggested corrections
=========================
  1. The bank opens 100.00 above the cashbook. Look for the cause in last year's records.
     cashbook  2026-01-01     +900.00  Opening balance in the cashbook (book:2)
     bank      2026-01-01   +1,000.00  Opening balance in the statements (bank:2)
  2. Slip in the balance, or a line left out? book:3 has 821.00, but the sum is 820.00.
     cashbook  2026-01-20       +1.00  Balance after Rope [104] (book:3)
  3. Not in the cashbook. If the bank is right, enter +2,500.00.
     bank      2026-01-31   +2,500.00  Gift (bank:3)
