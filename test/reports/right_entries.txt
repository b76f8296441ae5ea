Bank reconciliation
===================
The cashbook runs from 2026-01-01 to 2026-01-14.
The statements run from 2026-01-01 to 2026-01-21.

Month    Cashbook    Bank  Difference  Items
2026-01    921.00  921.00        0.00      6

Suggested corrections: 2. None is applied to any figure here.
Decisions: 1. Guesses still to check: 0.

January 2026
============
Cashbook balance at 2026-01-31           921.00
  Payments not yet through the bank
    2026-01-14  Rope [101]              +186.00  cashbook.csv:6  see suggestion 2
  Receipts not yet banked
    2026-01-05  Hut fee Abel [502]       -42.00  cashbook.csv:3  see suggestion 1
    2026-01-06  Hut fee Chen [502]       -53.00  cashbook.csv:4  see suggestion 1
    2026-01-08  Hut fee Diaz [502]       -12.00  cashbook.csv:5  see suggestion 1
  Other bank lines not in the cashbook
    2026-01-12  DEPOSIT [502]            +89.00  bank.csv:3      see suggestion 1
    2026-01-21  CHQ 000101              -168.00  bank.csv:4      see suggestion 2
Bank balance at 2026-01-31               921.00

Suggested corrections
  1. Swapped digits? Change cashbook.csv:4 from +53.00 to +35.00, and these add up to the deposit.
     cashbook  2026-01-06      +53.00  Hut fee Chen [502] (cashbook.csv:4)
     cashbook  2026-01-05      +42.00  Hut fee Abel [502] (cashbook.csv:3)
     cashbook  2026-01-08      +12.00  Hut fee Diaz [502] (cashbook.csv:5)
     bank      2026-01-12      +89.00  DEPOSIT [502] (bank.csv:3)
  2. The entry is right. Ask the bank about the difference.
     cashbook  2026-01-14     -186.00  Rope [101] (cashbook.csv:6)
     bank      2026-01-21     -168.00  CHQ 000101 (bank.csv:4)

All suggested corrections
=========================
  1. Swapped digits? Change cashbook.csv:4 from +53.00 to +35.00, and these add up to the deposit.
     cashbook  2026-01-06      +53.00  Hut fee Chen [502] (cashbook.csv:4)
     cashbook  2026-01-05      +42.00  Hut fee Abel [502] (cashbook.csv:3)
     cashbook  2026-01-08      +12.00  Hut fee Diaz [502] (cashbook.csv:5)
     bank      2026-01-12      +89.00  DEPOSIT [502] (bank.csv:3)
  2. The entry is right. Ask the bank about the difference.
     cashbook  2026-01-14     -186.00  Rope [101] (cashbook.csv:6)
     bank      2026-01-21     -168.00  CHQ 000101 (bank.csv:4)
