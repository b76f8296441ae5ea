Bank reconciliation
===================
The cashbook runs from 2026-01-01 to 2026-01-20.
The statements run from 2026-01-01 to 2026-01-21.

Month    Cashbook    Bank  Difference  Items
2026-01    935.00  843.00      -92.00      2

Suggested corrections: 2. None is applied to any figure here.

January 2026
============
Cashbook balance at 2026-01-31             935.00
  Slips in the cashbook's running balance
    2026-01-12  Balance after Maps         -50.00  cashbook.csv:5  see suggestion 1
    2026-01-20  Balance after Paint        -42.00  cashbook.csv:6  see suggestion 2
Bank balance at 2026-01-31                 843.00

Cleared this month
  - a slip in the running balance, which a later balance undoes
     cashbook  2026-01-05      -18.00  Balance after Rope (cashbook.csv:3)
     cashbook  2026-01-08      +18.00  Balance after Gas (cashbook.csv:4)

Suggested corrections
  1. Entry counted the wrong way? cashbook.csv:5 has 935.00, but the sum is 885.00.
     cashbook  2026-01-12      +50.00  Balance after Maps (cashbook.csv:5)
  2. Entry left out of the balance? cashbook.csv:6 has 935.00, but the sum is 893.00.
     cashbook  2026-01-20      +42.00  Balance after Paint (cashbook.csv:6)

All suggested corrections
=========================
  1. Entry counted the wrong way? cashbook.csv:5 has 935.00, but the sum is 885.00.
     cashbook  2026-01-12      +50.00  Balance after Maps (cashbook.csv:5)
  2. Entry left out of the balance? cashbook.csv:6 has 935.00, but the sum is 893.00.
     cashbook  2026-01-20      +42.00  Balance after Paint (cashbook.csv:6)
