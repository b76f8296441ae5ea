Bank reconciliation
===================
The cashbook runs from 2026-01-01 to 2026-01-12.
The statements run from 2026-01-01 to 2026-01-28.

Month    Cashbook    Bank  Difference  Items
2026-01  1,370.00  970.00     -400.00      6

Suggested corrections: 2. None is applied to any figure here.

January 2026
============
Cashbook balance at 2026-01-31          1,370.00
  Payments not yet through the bank
    2026-01-05  Rope [101]                +80.00  cashbook.csv:3  see suggestion 1
  Receipts not yet banked
    2026-01-10  Hut fee Abel              -20.00  cashbook.csv:4  see suggestion 2
    2026-01-11  Hut fee Chen             -400.00  cashbook.csv:5
    2026-01-12  Hut fee Diaz              -30.00  cashbook.csv:6  see suggestion 2
  Other bank lines not in the cashbook
    2026-01-08  CHQ 000110                -80.00  bank.csv:3      see suggestion 1
    2026-01-28  GIFT MRS BROWN            +50.00  bank.csv:4      see suggestion 2
Bank balance at 2026-01-31                970.00

Suggested corrections
  1. If these are the same, mend the date, reference or words at cashbook.csv:3.
     cashbook  2026-01-05      -80.00  Rope [101] (cashbook.csv:3)
     bank      2026-01-08      -80.00  CHQ 000110 (bank.csv:3)
  2. Banked together? If so, give these the same reference. If not, enter +50.00.
     bank      2026-01-28      +50.00  GIFT MRS BROWN (bank.csv:4)
     cashbook  2026-01-10      +20.00  Hut fee Abel (cashbook.csv:4)
     cashbook  2026-01-12      +30.00  Hut fee Diaz (cashbook.csv:6)

All suggested corrections
=========================
  1. If these are the same, mend the date, reference or words at cashbook.csv:3.
     cashbook  2026-01-05      -80.00  Rope [101] (cashbook.csv:3)
     bank      2026-01-08      -80.00  CHQ 000110 (bank.csv:3)
  2. Banked together? If so, give these the same reference. If not, enter +50.00.
     bank      2026-01-28      +50.00  GIFT MRS BROWN (bank.csv:4)
     cashbook  2026-01-10      +20.00  Hut fee Abel (cashbook.csv:4)
     cashbook  2026-01-12      +30.00  Hut fee Diaz (cashbook.csv:6)
