# Reviews

## 2027-01-09, at 29ef4dc

Four bugs. The first matters most, since a 90-day download usually begins before the cashbook does.

### What I tried
- About 60,000 made-up accounts, cut into overlapping downloads: newest first or oldest, with a
  day's lines shuffled, with lines that read alike or cancel out, and with balances in five styles.
  One was refused (bug 4). The rest had the right closing balance and count of repeated lines.
- 60,000 muddled pairs of records, each with up to three decisions pasted from its own report.
  Nothing panicked, and every month's column added up.
- Years of 2,000 fees with slips, shared words and about 100 corrections. The slowest took 12 s,
  and a year of 400 fees took 0.5 s at most.
- A file cut short, a link to a statement beside that statement, the report as an input, decisions
  with a byte order mark and CRLF, semicolons under a title, and years from 0000 to 9999.
- The limits that README.md and NOTES.md name. Those that could hurt are at the end.

Each file below has the headings `Date,Details,Ref,Amount,Balance`.

### Bug 1. Listing last year's cheque makes the openings disagree, and can hide an unbanked fee

    cashbook.csv
    2025-12-19,Christmas dinner,100,-210.00,
    2026-01-01,Opening balance,,,1500.00
    2026-01-28,Hut fee Abel,,60.00,1560.00

    bank.csv
    2025-12-22,TFR ABEL,,60.00,1710.00
    2026-01-06,CHQ 000100,,-210.00,1500.00
    2026-01-31,Closing balance,,,1500.00

**Right:** the openings agree, and January lists Abel's fee of the 28th as not yet banked. On
1 January the bank has 1,710.00, which is the cashbook's 1,500.00 and the outstanding cheque. The
cheque is listed as README.md says to, and NOTES.md says that the earlier record's first lines may
account for the openings "up to the date on which the other opens".

**It did:** listed "Opening balances that don't agree" in every month, with "The bank opens 60.00
below the cashbook. Look for the cause in last year's records." It cleared January's fee with
December's transfer as "same amount and name", with no "check", so the unbanked fee is never listed.
With the transfer dated 2025-12-18, before the cheque, the report is right.

If last year's lines pair with nothing, it may tell the treasurer to enter them, which would count
them twice. The files under bug 3 get "Not in the cashbook. If the bank is right, enter +415.00."

A smaller case needs no listed cheque. The cashbook opens at 1,000.00 on 2026-01-01, and the bank
has these lines. All three are before that opening, but it says to enter +240.00 and -240.00.

    2025-11-10,DEPOSIT,,100.00,1000.00
    2025-12-05,DEPOSIT,,240.00,1240.00
    2025-12-15,CHQ 000099,,-240.00,1000.00

### Bug 2. A closing balance at the top is taken as the opening one, and the other way round

    cashbook.csv
    2026-01-01,Opening balance,,,1000.00
    2026-01-09,Rope,,-40.00,960.00
    2026-01-10,Maps,,-25.00,935.00
    2026-01-20,Hut fee Abel,,36.00,971.00

    bank.csv, newest first but for one line
    2026-01-31,Closing balance,,,971.00
    2026-01-20,TFR ABEL,,36.00,
    2026-01-09,CARD ROPE,,-40.00,
    2026-01-10,CARD MAPS,,-25.00,

**Right:** both balances are 971.00 on 31 January, and nothing is listed. Or else the statement is
refused. It gives just one balance, for that very day, and rule 6 in NOTES.md says "The balances are
the ones in my records".

**It did:** exited with 0, printed "Bank balance at 2026-01-31 942.00", and said "The bank opens
29.00 below the cashbook. Look for the cause in last year's records." Nothing points to the order of
the rows. An oldest-first statement with its closing balance at the top gets the same.

So does a cashbook that's kept newest first, with one late entry. This one is said to open at
1,029.00 and to end January at 1,000.00, where it opens at 1,000.00 and ends at 971.00:

    2026-01-20,Hut fee Abel,,36.00,
    2026-01-09,Rope,,-40.00,
    2026-01-10,Maps,,-25.00,
    2026-01-01,Opening balance,,,1000.00

### Bug 3. Months before the cashbook opens get no warning, if an old cheque is listed

    cashbook.csv
    2025-10-15,Guide,100,-210.00,
    2026-01-01,Opening balance,,,1500.00

    bank.csv
    2025-10-20,ACCOUNT FEE,,-5.00,1295.00
    2025-11-20,DEPOSIT,,415.00,1710.00
    2026-01-06,CHQ 000100,,-210.00,1500.00

**Right:** the months of 2025 say "The cashbook doesn't reach this month". It opens on 1 January,
and the row above that is only a cheque that was still outstanding. Rule 18 says "A month that
either record doesn't reach always says so".

**It did:** printed a cashbook balance of 1,500.00 for October, November and December, with no
warning. The files don't give those balances. October's would be 1,085.00, going by the bank.

### Bug 4. Sound statements are refused in one order, and accepted in another

    a.csv
    2026-01-26,Opening balance,,,1000
    2026-01-29,SUBS,,20,1020
    2026-01-29,REFUND,,3,1023

    b.csv
    2026-01-29,SUBS,,20,1023
    2026-02-01,GAS,,-64,959

    c.csv
    2026-01-29,REFUND,,3,1023
    2026-01-29,HUT,,-20,1003
    2026-01-29,SUBS,,20,1023
    2026-02-01,GAS,,-64,959

**Right:** they're accepted with 3 repeated lines, as they are when named `a.csv c.csv b.csv`.
README.md says "the statements in any order", and NOTES.md lets one begin partway through a day.

**It did:** for `a.csv b.csv c.csv`, exited with 2 and "c.csv:2: the balance is 20.00 above what the
lines before it add up to". This is rare, and prints no wrong figure.

### For the owner to decide
I saw each of these. They look deliberate, but could mislead a treasurer.

1. **Should a month between two statements get a warning?** January's closes at 1,000.00 on the
   31st, February's is left out, and March's has one line and no balance. February is printed with a
   bank balance of 1,000.00 and no warning, a cheque that cleared in it stays outstanding, and later
   bank balances are out by that cheque. Only a balance in a later statement shows up the gap.
2. **Should a pair that shares just a word such as "dinner" be marked "check"?** "Dinner Abel"
   clears with "TFR CHEN DINNER", and the usual report doesn't show the pair at all.
3. **Should a back-dated line get statements refused?** If February's has a card payment dated
   30 January, and January's runs to the 31st, there's no report until a file is edited.
4. **Should 0.00 under Balance beat an opening row's figure?** "Opening balance" with 1,000.00 under
   Amount and 0.00 under Balance opens at nothing, and the treasurer is sent to last year's records.
5. **Should the first written balance always be trusted?** With no opening row, and 690.00 written
   for 960.00, the next balance is blamed though it's right, and the openings are said to differ.
6. **Should openings that only agree by coincidence be marked "check"?** The cashbook opens at
   1,000.00 and has a fee of 36.00 on 5 January. A statement that begins on the 20th from 1,036.00
   clears that fee, though no bank line shows it.
7. **Should a receipt with no number come before a copying mistake?** Slip 502 has 48.00 and 24.00,
   a fee of 36.00 lacks the number, and 108.00 is banked. It suggests changing the 48.00 to 84.00.
8. **Should "check" always mean a cheque?** "Gas safety check 2026", with no reference, is taken for
   cheque 2026, so it doesn't pair with "CHQ 000104" for its amount. It does get a suggestion.

## 2027-01-09, at 450bffe

Eight more bugs. The review above looked most at balances and overlaps, so this one looked at
headings, at the words in a row, and at whether the advice is sound. The code hasn't changed, so
bugs 1 to 4 are still there, and the numbers go on from them.

### What I tried
- Corrections written as README.md says, short and accented names, dates in the bank's descriptions,
  spare columns, split and bounced cheques, regular charges, and statements that begin late.
- 5,000 sets of overlapping downloads, for whose words and place a repeated line gets. In 597 of
  them a line was missing, and the right one was named. All were as TICKET.md says.
- Line breaks and control characters in a cell, a stray quote, CR line endings and a full disk. Each
  was read rightly, or gave a clear message.
- Years of up to 2,080 fees with uneven amounts, another account's statements, or fees that are
  reversed and entered again. None took over 2 s. But `apart` between two fees is slow where the
  amounts are uneven and some deposits are short: 52 such decisions took 6 s with 416 fees, and
  70 s with 2,080. As many between a fee and its deposit took under a second.

Unless it's shown otherwise, each file below has the headings `Date,Details,Ref,Amount,Balance`, and
then the row `2026-01-01,Opening balance,,,1000.00`.

### Bug 5. A correction is ignored if it's to a refund, a bank charge or interest

    cashbook.csv
    2026-01-10,Refund Abel,,-45.00,
    2026-01-28,Correction refund Abel,,-9.00,

    bank.csv
    2026-01-12,TFR ABEL,,-54.00,

**Right:** all three clear on 28 January, as they do with "fuel" in place of "refund". README.md
says to begin with "Correction", "Reversal" or "Cancel" and give the old line's name, and rule 2
says that an item is never listed after it's corrected.

**It did:** left all three outstanding, and still said "Swapped digits? Change cashbook.csv:3 from
-45.00 to -54.00." Doing that would correct it twice. These never clear either:

| Entry | Its correction | At the bank | The advice |
|-|-|-|-|
| Bank charges -12.30 | Correction bank charges -0.90 | ACCOUNT FEE -13.20 | Change it to -13.20 |
| Interest 4.20, twice | Reversal interest -4.20 | INTEREST 4.20 | Remove or reverse it |
| Hut fee Abel 45.00 | Correction cash fee Abel -9.00 | DEPOSIT 36.00 | Check the slip |
| Refund Abel -45.00 | Cancel refund Abel 45.00 | nothing | none |

### Bug 6. Receipt numbers are counted as money, and the Income column is ignored

    cashbook.csv, whole
    Date,Details,Receipt,Income,Expenses,Balance
    2026-01-01,Opening balance,,,,1000.00
    2026-01-10,Hut fee Abel,17,36.00,,
    2026-01-12,Rope,18,,40.00,

    bank.csv
    2026-01-11,TFR ABEL,,36.00,
    2026-01-13,CARD ROPE,,-40.00,

**Right:** both balances are 996.00 and nothing is listed, as when that column is called Voucher. Or
else it's refused, as it is with Receipt beside Amount. Rule 6 says "The balances are the ones in my
records", and NOTES.md says "What can be read two ways is refused".

**It did:** exited with 0, and gave a cashbook balance of 995.00. It listed Abel's fee as 17.00 and
the rope as 22.00, and said to enter +36.00 and -40.00, which are there already.

### Bug 7. A date in the bank's description is taken for a slip's or a cheque's number

    cashbook.csv
    2026-01-05,Hut fee Abel,526,36.00,
    2026-01-06,Hut fee Chen,526,48.00,
    2026-02-02,Hut fee Diaz,527,24.00,
    2026-02-03,Hut fee Evans,527,36.00,

    bank.csv
    2026-01-08,CASH DEPOSIT 08JAN26,,84.00,
    2026-02-05,CASH DEPOSIT 05FEB26,,60.00,

**Right:** each deposit clears its two fees, as it does without the dates. The records have no
mistake, and no bank line has the number 526.

**It did:** put January's fees with the deposit of "05FEB26", and cleared nothing. It said of
January's deposit "Not in the cashbook. If the bank is right, enter +84.00", and that February's was
24.00 short.

Cheques go the same way. With `2026-03-28,Coach hire,104,-320.00,` outstanding, the bank's
`2026-04-02,CARD TESCO ON 01/04,,-12.40,` gets "Same reference, different amount. Change
cashbook.csv:3 from -320.00 to -12.40?", and isn't reported as missing from the cashbook.

### Bug 8. A member called Li, Wu or Ng has no name, so the wrong member is chased

    cashbook.csv
    2026-01-05,Hut fee Abel,,36.00,
    2026-01-07,Hut fee Li,,36.00,

    bank.csv
    2026-01-08,TFR J LI,,36.00,
    2026-03-31,Closing balance,,,1036.00

**Right:** Li's fee clears and Abel's is outstanding, as with "Lee". README.md says that the pair
which shares the most names comes before the nearest date. Here Li's is both.

**It did:** cleared Abel's fee with Li's transfer, with no "check", in a pair that the usual report
doesn't show. Of Li's fee it said "Not banked after 83 days. Find out where this money went."

Such a transfer also counts as a deposit. "TFR J WU" for 60.00 cleared Chen's 36.00 and Abel's 24.00
with no "check", where "TFR J WOO" gets one.

### Bug 9. A cheque that's entered in two lines is said to be missing, if one is miscopied

    cashbook.csv
    2026-01-10,Rope,104,-40.00,
    2026-01-10,Maps,104,-52.00,

    bank.csv
    2026-01-12,CHQ 000104,,-65.00,

**Right:** it suggests -25.00 for the maps, or at least shows the cheque beside its entries. SPEC.md
says that leftovers are tested for copying mistakes, and with -25.00 the three lines clear.

**It did:** gave just one suggestion, "Not in the cashbook. If the bank is right, enter -65.00."
That would enter cheque 104 a second time. It says the same if the maps have the wrong sign, or are
entered twice.

### Bug 10. If the statements begin after the cashbook, money that was banked is said to be missing

    cashbook.csv
    2026-01-10,Hut fee Abel,,36.00,
    2026-01-14,Rope,101,-186.20,
    2026-09-26,Chimney sweep,102,-95.00,
    2026-09-28,Hut fee Chen,,48.00,

    bank.csv, with this opening row
    2026-10-03,Opening balance,,,897.80
    2026-10-06,CHQ 000102,,-95.00,802.80

**Right:** the openings agree, and nothing is listed at the end of October. The bank's 897.80 is the
cashbook's 802.80 and cheque 102, which the statement shows clearing. NOTES.md says that the earlier
record's first lines may account for the openings. A treasurer with only the last 90 days' download
is in just this position. At the least, a line from before the statements can't be called unbanked.

**It did:** said "The bank opens 102.20 below the cashbook. Look for the cause in last year's
records." Of Abel's fee it said "Not banked after 269 days. Find out where this money went", and of
cheque 101 "Not presented after 265 days. Ask the payee, and reverse cashbook.csv:4 if it has
lapsed." It only goes right if no cleared entry comes after the outstanding cheque.

### Bug 11. A quarter's bank charges take the next quarter's first charge

    cashbook.csv
    2026-03-31,Bank charges for the quarter,,-15.00,

    bank.csv
    2026-01-02,ACCOUNT FEE,,-5.00,
    2026-02-02,ACCOUNT FEE,,-5.00,
    2026-03-02,ACCOUNT FEE,,-5.00,
    2026-04-02,ACCOUNT FEE,,-5.00,

**Right:** the entry clears the three charges before it, and March lists nothing. That's what
happens if they're on the 4th. NOTES.md says "Several bank charges may be entered as one."

**It did:** cleared February's, March's and April's, with no "check". March lists four items though
its balances agree, and it says to enter January's charge, and not April's.

### Bug 12. With a slip's number under Cheque, two members' fees are "entered twice"

    cashbook.csv, with Cheque in place of Ref
    2026-01-05,Hut fee Abel,502,36.00,
    2026-01-06,Hut fee Chen,502,36.00,
    2026-01-07,Hut fee Diaz,502,24.00,

    bank.csv
    2026-01-09,DEPOSIT 502,,60.00,

**Right:** nothing clears, and "The deposit is 36.00 below the receipts before it", as under Ref.
README.md allows a slip's number in either column. NOTES.md takes a reference for a sign of a
duplicate if "only those two" have it, and three have this one.

**It did:** cleared the slip without Chen's fee, and said "Entered twice? If so, remove or reverse
cashbook.csv:4", with Abel's as its twin. So 36.00 of missing cash is put down to copying.

### For the owner to decide
I saw each of these too. They look deliberate, or follow from NOTES.md.

9. **Should two different names pair with no "check"?** "Hut fee Abel" on 5 January clears with "TFR
   CHEN" on the 28th, and the usual report shows neither. That hides one fee that's unpaid and
   another that was never entered.
10. **Should the date come before a name that's over 31 days away?** With "Subs Abel" on 5 January
    and "Subs Chen" on 19 February, "TFR ABEL" on the 20th clears Chen's. Abel's is "Not banked".
11. **Should "Müller" match "MULLER"?** It doesn't, so another member's equal fee may clear instead.
12. **Should a regular payment pair with the next month's entry?** Rent is entered on the 1st and
    paid on the 25th, from January to April. The first three months each list two items though their
    balances agree, since a payment is nearer to the entry after it.
13. **Should a row with both In and Out count as two entries?** "Dinner" with 300.00 under each is
    nothing, so both of its bank lines get "Not in the cashbook".
14. **Should a month that the statements only partly cover say so?** With a statement that ends on
    2 January, it prints "Bank balance at 2026-01-31". Only the summary gives the last date.
