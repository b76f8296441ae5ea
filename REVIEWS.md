# Reviews

## 2027-01-09, at 29ef4dc

Four bugs. The first matters most, since a 90-day download usually begins before the cashbook does.

### What I tried
- About 60,000 made-up accounts, cut into overlapping downloads: newest first or oldest, with a
  day's lines shuffled, with lines that read alike or cancel out, and with balances in five styles.
  One was refused (bug 4). The rest had the right closing balance and count of repeated lines.
- 60,000 muddled pairs of records, each with up to three decisions pasted from its own report.
  Nothing panicked, and every month's column added up.
- Years of 2,000 fees with slips, shared words and about 100 corrections. The slowest took 12 s,
  and a year of 400 fees took 0.5 s at most.
- A file cut short, a link to a statement beside that statement, the report as an input, decisions
  with a byte order mark and CRLF, semicolons under a title, and years from 0000 to 9999.
- The limits that README.md and NOTES.md name. Those that could hurt are at the end.

Each file below has the headings `Date,Details,Ref,Amount,Balance`.

### Bug 1. Listing last year's cheque makes the openings disagree, and can hide an unbanked fee

    cashbook.csv
    2025-12-19,Christmas dinner,100,-210.00,
    2026-01-01,Opening balance,,,1500.00
    2026-01-28,Hut fee Abel,,60.00,1560.00

    bank.csv
    2025-12-22,TFR ABEL,,60.00,1710.00
    2026-01-06,CHQ 000100,,-210.00,1500.00
    2026-01-31,Closing balance,,,1500.00

**Right:** the openings agree, and January lists Abel's fee of the 28th as not yet banked. On
1 January the bank has 1,710.00, which is the cashbook's 1,500.00 and the outstanding cheque. The
cheque is listed as README.md says to, and NOTES.md says that the earlier record's first lines may
account for the openings "up to the date on which the other opens".

**It did:** listed "Opening balances that don't agree" in every month, with "The bank opens 60.00
below the cashbook. Look for the cause in last year's records." It cleared January's fee with
December's transfer as "same amount and name", with no "check", so the unbanked fee is never listed.
With the transfer dated 2025-12-18, before the cheque, the report is right.

If last year's lines pair with nothing, it may tell the treasurer to enter them, which would count
them twice. The files under bug 3 get "Not in the cashbook. If the bank is right, enter +415.00."

A smaller case needs no listed cheque. The cashbook opens at 1,000.00 on 2026-01-01, and the bank
has these lines. All three are before that opening, but it says to enter +240.00 and -240.00.

    2025-11-10,DEPOSIT,,100.00,1000.00
    2025-12-05,DEPOSIT,,240.00,1240.00
    2025-12-15,CHQ 000099,,-240.00,1000.00

### Bug 2. A closing balance at the top is taken as the opening one, and the other way round

    cashbook.csv
    2026-01-01,Opening balance,,,1000.00
    2026-01-09,Rope,,-40.00,960.00
    2026-01-10,Maps,,-25.00,935.00
    2026-01-20,Hut fee Abel,,36.00,971.00

    bank.csv, newest first but for one line
    2026-01-31,Closing balance,,,971.00
    2026-01-20,TFR ABEL,,36.00,
    2026-01-09,CARD ROPE,,-40.00,
    2026-01-10,CARD MAPS,,-25.00,

**Right:** both balances are 971.00 on 31 January, and nothing is listed. Or else the statement is
refused. It gives just one balance, for that very day, and rule 6 in NOTES.md says "The balances are
the ones in my records".

**It did:** exited with 0, printed "Bank balance at 2026-01-31 942.00", and said "The bank opens
29.00 below the cashbook. Look for the cause in last year's records." Nothing points to the order of
the rows. An oldest-first statement with its closing balance at the top gets the same.

So does a cashbook that's kept newest first, with one late entry. This one is said to open at
1,029.00 and to end January at 1,000.00, where it opens at 1,000.00 and ends at 971.00:

    2026-01-20,Hut fee Abel,,36.00,
    2026-01-09,Rope,,-40.00,
    2026-01-10,Maps,,-25.00,
    2026-01-01,Opening balance,,,1000.00

### Bug 3. Months before the cashbook opens get no warning, if an old cheque is listed

    cashbook.csv
    2025-10-15,Guide,100,-210.00,
    2026-01-01,Opening balance,,,1500.00

    bank.csv
    2025-10-20,ACCOUNT FEE,,-5.00,1295.00
    2025-11-20,DEPOSIT,,415.00,1710.00
    2026-01-06,CHQ 000100,,-210.00,1500.00

**Right:** the months of 2025 say "The cashbook doesn't reach this month". It opens on 1 January,
and the row above that is only a cheque that was still outstanding. Rule 18 says "A month that
either record doesn't reach always says so".

**It did:** printed a cashbook balance of 1,500.00 for October, November and December, with no
warning. The files don't give those balances. October's would be 1,085.00, going by the bank.

### Bug 4. Sound statements are refused in one order, and accepted in another

    a.csv
    2026-01-26,Opening balance,,,1000
    2026-01-29,SUBS,,20,1020
    2026-01-29,REFUND,,3,1023

    b.csv
    2026-01-29,SUBS,,20,1023
    2026-02-01,GAS,,-64,959

    c.csv
    2026-01-29,REFUND,,3,1023
    2026-01-29,HUT,,-20,1003
    2026-01-29,SUBS,,20,1023
    2026-02-01,GAS,,-64,959

**Right:** they're accepted with 3 repeated lines, as they are when named `a.csv c.csv b.csv`.
README.md says "the statements in any order", and NOTES.md lets one begin partway through a day.

**It did:** for `a.csv b.csv c.csv`, exited with 2 and "c.csv:2: the balance is 20.00 above what the
lines before it add up to". This is rare, and prints no wrong figure.

### For the owner to decide
I saw each of these. They look deliberate, but could mislead a treasurer.

1. **Should a month between two statements get a warning?** January's closes at 1,000.00 on the
   31st, February's is left out, and March's has one line and no balance. February is printed with a
   bank balance of 1,000.00 and no warning, a cheque that cleared in it stays outstanding, and later
   bank balances are out by that cheque. Only a balance in a later statement shows up the gap.
2. **Should a pair that shares just a word such as "dinner" be marked "check"?** "Dinner Abel"
   clears with "TFR CHEN DINNER", and the usual report doesn't show the pair at all.
3. **Should a back-dated line get statements refused?** If February's has a card payment dated
   30 January, and January's runs to the 31st, there's no report until a file is edited.
4. **Should 0.00 under Balance beat an opening row's figure?** "Opening balance" with 1,000.00 under
   Amount and 0.00 under Balance opens at nothing, and the treasurer is sent to last year's records.
5. **Should the first written balance always be trusted?** With no opening row, and 690.00 written
   for 960.00, the next balance is blamed though it's right, and the openings are said to differ.
6. **Should openings that only agree by coincidence be marked "check"?** The cashbook opens at
   1,000.00 and has a fee of 36.00 on 5 January. A statement that begins on the 20th from 1,036.00
   clears that fee, though no bank line shows it.
7. **Should a receipt with no number come before a copying mistake?** Slip 502 has 48.00 and 24.00,
   a fee of 36.00 lacks the number, and 108.00 is banked. It suggests changing the 48.00 to 84.00.
8. **Should "check" always mean a cheque?** "Gas safety check 2026", with no reference, is taken for
   cheque 2026, so it doesn't pair with "CHQ 000104" for its amount. It does get a suggestion.
