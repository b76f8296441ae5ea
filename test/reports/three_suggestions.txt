Bank reconciliation
===================
The cashbook runs from 2026-01-01 to 2026-07-03.
The statements run from 2026-01-01 to 2026-07-31.

Month    Cashbook      Bank  Difference  Items
2026-01    920.00  1,000.00      +80.00      1
2026-02    920.00  1,000.00      +80.00      1
2026-03    920.00  1,000.00      +80.00      1
2026-04    920.00  1,000.00      +80.00      1
2026-05    920.00  1,000.00      +80.00      1
2026-06    920.00  1,000.00      +80.00      1
2026-07  1,223.00    975.00     -248.00      5

Suggested corrections: 3. None is applied to any figure here.

January 2026
============
Cashbook balance at 2026-01-31         920.00
  Payments not yet through the bank
    2026-01-06  Guide [101]            +80.00  cashbook.csv:3  see suggestion 1
Bank balance at 2026-01-31           1,000.00

Suggested corrections
  1. Not presented after 206 days. Ask the payee, and reverse cashbook.csv:3 if it has lapsed.
     cashbook  2026-01-06      -80.00  Guide [101] (cashbook.csv:3)

February 2026
=============
Cashbook balance at 2026-02-28         920.00
  Payments not yet through the bank
    2026-01-06  Guide [101]            +80.00  cashbook.csv:3  brought forward, see suggestion 1
Bank balance at 2026-02-28           1,000.00

March 2026
==========
Cashbook balance at 2026-03-31         920.00
  Payments not yet through the bank
    2026-01-06  Guide [101]            +80.00  cashbook.csv:3  brought forward, see suggestion 1
Bank balance at 2026-03-31           1,000.00

April 2026
==========
Cashbook balance at 2026-04-30         920.00
  Payments not yet through the bank
    2026-01-06  Guide [101]            +80.00  cashbook.csv:3  brought forward, see suggestion 1
Bank balance at 2026-04-30           1,000.00

May 2026
========
Cashbook balance at 2026-05-31         920.00
  Payments not yet through the bank
    2026-01-06  Guide [101]            +80.00  cashbook.csv:3  brought forward, see suggestion 1
Bank balance at 2026-05-31           1,000.00

June 2026
=========
Cashbook balance at 2026-06-30         920.00
  Payments not yet through the bank
    2026-01-06  Guide [101]            +80.00  cashbook.csv:3  brought forward, see suggestion 1
Bank balance at 2026-06-30           1,000.00

July 2026
=========
Cashbook balance at 2026-07-31          1,223.00
  Payments not yet through the bank
    2026-01-06  Guide [101]               +80.00  cashbook.csv:3  brought forward, see suggestion 1
    2026-07-02  Paint [102]               +57.00  cashbook.csv:4  see suggestion 3
  Receipts not yet banked
    2026-07-03  Hut fee Abel             -360.00  cashbook.csv:5  see suggestion 2
  Other bank lines not in the cashbook
    2026-07-06  TFR ABEL                  +36.00  bank.csv:3      see suggestion 2
    2026-07-09  CHQ 000102                -61.00  bank.csv:4      see suggestion 3
Bank balance at 2026-07-31                975.00

Suggested corrections
  2. Misplaced decimal point? Change cashbook.csv:5 from +360.00 to +36.00.
     cashbook  2026-07-03     +360.00  Hut fee Abel (cashbook.csv:5)
     bank      2026-07-06      +36.00  TFR ABEL (bank.csv:3)
  3. Same reference, different amount. Change cashbook.csv:4 from -57.00 to -61.00?
     cashbook  2026-07-02      -57.00  Paint [102] (cashbook.csv:4)
     bank      2026-07-09      -61.00  CHQ 000102 (bank.csv:4)

All suggested corrections
=========================
  1. Not presented after 206 days. Ask the payee, and reverse cashbook.csv:3 if it has lapsed.
     cashbook  2026-01-06      -80.00  Guide [101] (cashbook.csv:3)
  2. Misplaced decimal point? Change cashbook.csv:5 from +360.00 to +36.00.
     cashbook  2026-07-03     +360.00  Hut fee Abel (cashbook.csv:5)
     bank      2026-07-06      +36.00  TFR ABEL (bank.csv:3)
  3. Same reference, different amount. Change cashbook.csv:4 from -57.00 to -61.00?
     cashbook  2026-07-02      -57.00  Paint [102] (cashbook.csv:4)
     bank      2026-07-09      -61.00  CHQ 000102 (bank.csv:4)
