# Notes

A *slip* here is a paying-in slip. A *discrepancy* is a wrong running balance, which the report
calls "a slip in the running balance".

## Rules that must always hold
1. Each month's two balances differ by exactly the listed items, to the cent.
2. An outstanding item is listed every month until it clears or is corrected, and never after.
3. Nothing clears twice, and items only clear each other if they agree to the cent, whatever my
   decisions say.
4. A suspected copying mistake stays a suggestion: it changes no balance and clears no item.
5. No balancing entry is invented: every listed item comes from a line of my files.
6. The balances are the ones in my records, and no decision changes one. Every wrong running balance
   is pointed out.
7. My files are never changed.
8. When two lines pair by name or reference, no outstanding line that could have taken the place of
   either, within 31 days, shares more names with the other. A line on a slip couldn't have, and nor
   could one with a weaker claim to the reference.
9. A row that only states a balance is never counted as a receipt or a payment.
10. A fee on a deposit's slip never clears with another bank line.
11. If an uncorrected slip doesn't add up, and just one copying mistake would explain it, that
    mistake is the one suggested.
12. Changing the year in a reference such as "Subs 2026" changes nothing that clears.
13. A correction that shares no name or number with what it clears is always marked "check".
14. Once corrections with a slip's or a cheque's number make up its difference, I'm never told to
    correct it again.
15. No report goes against one of my decisions. Each is obeyed, or the file is refused. For its own
    lines, a decision outranks the rules about names, slips and corrections, even 8, 10, 11, 13
    and 14.
16. If a statement has a balance, giving it twice changes no figure but the count of repeated lines.
17. A month that either record doesn't reach always says so.
18. If the cashbook has an opening row, and the statements cover its date and then differ from it by
    just last year's listed items, the openings agree.
19. The word "refund", "charges", "interest" or "cash" never stops a correction from clearing.
20. In each file by itself, a closing row at the top, with no later date below it, is that day's
    balance.

## Other rules

### Reading a file
- Headings, and the words for cheques, deposits, charges and corrections, are English.
- An amount has to be below ten billion, and a two-digit year is in the 2000s.
- A row with figures under both Amount and In or Out goes by In and Out.
- What can be read two ways is refused: 1.234, a negative figure under In or Out, Debit and Credit
  as a cashbook's headings, and a row whose Amount isn't 0 and differs from its In or Out by more
  than its sign.
- A column headed Receipt holds receipts' numbers, and is ignored, if it's beside Amount or another
  column for money in. But it's money if another column is headed Payment.
- A row only states a balance if its whole description is one of those below, whatever is under
  Payee. "Booking carried forward Ito" is an ordinary entry. Capitals and spaces don't matter, "bal"
  means "balance", and "b/fwd" and "c/fwd" mean "b/f" and "c/f".
  - An *opening row* says "opening balance", or else "brought forward", "brought down", "b/f" or
    "b/d", with or without "balance" before it.
  - A *closing row* says "closing balance", or else "carried forward", "carried down", "c/f" or
    "c/d", with or without "balance" before it.
- Such a row's figure is the one under Balance, or else under In, Out or Amount, and it's checked
  like any other balance. Under Out it means overdrawn, except in a cashbook's closing row whose In
  and Balance are both empty or 0, where it's money in hand.

### The order of a file's rows
- A closing row at the top, with no later date below it, comes after all the other rows. An opening
  row at the bottom, with no earlier date above it, comes before them all.
- A file whose dates only run backward is read from the bottom up, and one that has a single date
  from the top. Each day's lines are read the other way if they then add up better. If both ways add
  up, it's the one that has an opening row first in its day, or a closing row last. But a file that
  only adds up from the top is read from the top.
- A file whose dates run both ways is read from the top. It's read from the bottom if it's a
  statement that only adds up that way, or if it has a closing row at the top or an opening row at
  the bottom and adds up better that way.

### Balances and months
- The report runs from the first statement line or cashbook balance to the last date in either
  record. The cashbook doesn't reach a month that ends before its opening row.
- Rows count by their dates, and running balances are checked in the order of the rows. So a late
  entry or a back-dated line changes an earlier month's balance. If January's statement closes at
  986.00, and February's has -64.00 dated 30 January, the report has 922.00 for January.
- A record's first written balance is taken as right. A later discrepancy in the cashbook is listed
  once, where it was made. One in a statement gets it refused, with the place and the amount.
- A payment is called overdue after 183 days, and a receipt after 31.

### Several statements
- A statement's first and last days are its earliest and latest dates. It may begin or end partway
  through a day, or lie inside another. It may list a day's lines in another order than one that it
  overlaps, unless it's part of a single day and stops short of the other.
- Two files with the same rows and a balance are one statement that's given twice.
- Two statements' lines are the same if they have the same date, amount, description and references,
  under both Reference and Cheque, whatever their capitals and extra spaces. The report takes the
  words and the place from the statement that begins earliest, or else the one that's named first.
- Lines that read alike in one statement are all counted, and a statement that spans their day needs
  as many. Where one statement ends on the day when the next begins, a line in each is two payments
  if the balances show two, and one if they allow either.
- A statement may have a back-dated line, if it opens at the closing balance of those that end
  before it, and shares no line with any of them. A download that has lines from both sides of that
  break gets them refused.
- Otherwise, statements are refused if:
  - a receipt or payment is dated after another statement's first day and before its last, and that
    statement hasn't got it. The message names the earliest such line.
  - their balances disagree, written or worked out, as when the bank has reworded a line
  - two begin or end on the same day, and each has a line there that the other hasn't
  - one of two that overlap has no balance anywhere. That includes two that only meet on one day, if
    both have a line for the same amount on it.
- Statements that each cover only the same day have to be given in order if one has no balance.

### The opening balances
- The cashbook's opening row is its first with a balance, if that's worded as one. "Start of year"
  isn't, since such a balance could as well be a check partway through the year.
- If all of the bank's lines from before that row's date make the openings agree, they all clear
  with them, and none is a slip's deposit. Otherwise, the first lines of whichever record begins
  earlier may, up to the date on which the other opens.
- If nothing is listed above the opening row, the bank's lines on that date only count toward the
  openings up to one for which the cashbook has an entry of that date and amount.
- Both opening balances count from the earliest date in either record. If they differ, both are
  listed, month after month, and no entry is suggested.

### Pairs
- Equal amounts pair at any distance if they share a reference number or a name. Otherwise they pair
  within 62 days, or 366 if the bank's line is later and names nobody, and past 31 days the pair is
  marked "check". Days by which the bank is earlier count double.
- Past 31 days, the date comes before the number of names. An entry that a correction brings to the
  bank's amount chooses its bank line as any other entry does.
- An initial fits if, just before a shared name, one line has a single letter and the other has that
  letter or a name beginning with it. An initial isn't a name.
- Under Reference, a year from 2000 to 2099, or a season such as 2026/27, 2026-27 or 2026/2027, is
  no number if it stands beside a word, as in "Subs 2026". A bare 2026, "CHQ 2026", "Slip 2026" and
  INV-2026-014 are numbers, and so is the 502 in "Subs 2026 slip 502".
- Different cheque numbers never pair, and a bank charge doesn't pair with a named purchase. Several
  bank charges may be entered as one.
- A payment goes to the entry that has its number under Reference or Cheque, before one whose
  description has it. An entry with a bare reference and "104" in its description may still be
  cheque 104, since that reference may be a voucher's.
- An entry may be "entered twice" if another for the same amount has the same names within 21 days,
  the same words on the same day, or a reference that only those two have. On a slip, both have to
  be on it, and of several such entries the latest is suspected. An entry that was reversed doesn't
  count, and nor do entries that are `together` with no bank line.

### Paying-in slips
- A credit, other than interest, is a deposit if it names nobody, and "BGC", "CREDIT" and
  "HUT FEES" aren't names. It's also one if its description has "deposit", "deposits", "dep",
  "paid in", "post office", "lodgement", "takings", "banked", "banking", "counter" or "cash", and
  none of "transfer", "TFR", "TRF", "FPI", "faster", "BACS" and "SEPA".
- Where two or more entries and just one deposit share a number, and none is for the deposit's
  amount, those entries are that deposit's slip. The deposit takes no entry with another number.
- An entry is on a slip by its reference, and not by a number that its description only mentions.
  The deposit may have the number in either place, and any date. A row with numbers under both
  Reference and Cheque has them both, and the one under Reference is tried first.
- A payment isn't on a slip if the receipts alone add up. Each payment that the bank made under the
  slip's number keeps one entry off it: one for that amount, or else for a miscopy of it.
- The first of these five steps that fits applies:
  1. The slip adds up, and clears.
  2. It adds up without an entry that's made twice. The rest clears on its own date, and the later
     of the two gets "Entered twice?", or clears by itself with a correction.
  3. One reversed sign, swap of digits or misplaced point would make it add up. Nothing clears, and
     that change is suggested. Of several, the one that leaves the fewest payments on the slip comes
     first. Then a misplaced point goes last, and a change to an amount that's often entered first.
  4. Receipts with no number make up the rest, found as for any other deposit. They clear with it.
  5. Otherwise nothing clears, and the suggestion shows the deposit beside the slip's entries.

### Other deposits
- Other fees that share a reference go with a line for their total that has it too, or failing that,
  with a deposit of their total in the next 14 days.
- Any other deposit is first taken to hold the receipts since the last one, give or take three days.
  Failing that, it's any unbroken run of receipts, or a batch that varies up to 16 of them, marked
  "check". A credit that isn't a deposit may take the usual receipts or an unbroken run, marked
  "check". If it would take a batch that varies more, it only gets a suggestion.
- A receipt isn't put in a batch if the bank paid out a cheque with its number and amount, unless
  the bank says that the cheque was returned. It's suspected of a reversed sign. Each cheque keeps
  out just one receipt: the one with most of its names, then one that the next deposit doesn't need,
  then one that doesn't say "fee", "subs" or the like, and then the oldest.
- If a deposit's receipts only add up once another suggestion has explained one of those around
  them, they get "Banked together?", and don't clear.

### Corrections
- A correction is an entry whose description calls it one, or a reversal or the like. A receipt
  needs no such word to take back a payment under its own number, if no other outstanding receipt or
  deposit has that number. Two entries that merely cancel out stay outstanding.
- A refund or a bank charge that only has a word such as "canceled", "duplicate" or "unpaid" is a
  real one, since that may be why it was made. But it's a correction if it begins with "Cancel" or
  "Error", if it's a charge with "error" anywhere, or if it takes back the whole of an earlier
  refund and has all of its names.
- An entry with a word such as "correction" or "unpaid" is first tried as a correction. If it's
  none, it takes a bank line from another entry if it fits that line better by reference, names or
  initial, or is banked like any other receipt. It's only taken to enter a whole deposit if neither
  has a better partner in that way. If it corrects nothing, the word doesn't get it marked "check".
- If a correction's names best fit a line that paired by name or reference, or that's on a slip, it
  reverses no entry that has other names, unless they share a reference.
- Rule 13 covers the bank's own reversals too, and corrections that only share a name with each
  other, and not with what they put right.
- A cheque or a transfer clears with several corrections, if each has its reference or a name from
  it. They needn't be in a row, but picking them out from among others is only sure for ten in all.
  A cheque may be entered in several lines, and a payment may be canceled in parts. Corrections with
  a cheque's number come before any pairing of it by name or date.
- Corrections that make up a slip's difference clear it, if each has its number, or a name that's on
  it and no other number. That holds too if a fee was miscopied as the whole deposit, and it comes
  before receipts with no number. Those with its number are tried first, and needn't be in a row,
  but those with only a name have to be.
- A correction may have a slip's number in its description, and then it clears no other slip. If a
  slip and a cheque have the same number, a correction that would put either right is the slip's.
- A correction that has a slip's number and goes only part of the way clears nothing, even if it
  reverses a fee, and counts as one of its entries. If it's dated after the deposit, it doesn't
  count where that would hide the slip's copying mistake, or where the bank returned a cheque for
  that amount.
- If all the entries and corrections that have a slip's or a cheque's number come to the bank's
  amount, none stays listed, even if a few come to that amount by themselves. They may clear in
  several groups, as when an entry is reversed and made again. They clear as one if that would leave
  any of them listed, or if a correction names the one entry that's for the whole amount. That
  doesn't apply to a number that more than two bank lines have.
- Fees and corrections that share a number which no deposit has are first matched like any others.
  If they're left over, they clear with a deposit of their total within 14 days of the last fee.
- A fee in any other deposit may be corrected before or after it's banked. Several corrections clear
  one deposit between them if each has a name or a reference from it. A fee with the wrong sign has
  to be from the 31 days before the deposit.
- A receipt that's entered on the day of a correction, and shares a name with it, is first tried as
  a fee's replacement, as if it said "Correct". It's an ordinary receipt if that makes no slip or
  other deposit add up, or if it's entered before its deposit and its correction doesn't clear with
  that deposit too.
- If a fee in a deposit with no number is reversed and entered again, the reversal clears the old
  fee, and the new one clears the deposit, unless that's more than three days older than the old
  fee. That's marked "check". Two such replacements don't clear one deposit, though two corrections
  by the difference do.

### Decisions
- In a decision's lines, spacing, capitals, a plus sign and thousands commas don't matter. The words
  are first read whole, and then without a place at the end, which is optional and ignored. So
  "Dinner (19:30)" can be named with or without one. Blank lines are skipped.
- Of several rows that read alike, `together` takes the first that isn't taken yet, in the order in
  which the balance runs. `apart` and `right` cover them all, so a row may be `apart` from itself.
- The file is refused if a line can't be read or names no receipt or payment, if a decision has too
  few or too many lines, if `right` has a bank line, if `together` names a row that's already taken
  or doesn't cancel, or if two rows are both together and apart. If the fault is in one of a
  decision's lines, the refusal names that line and the decision's first. For rows that are both
  together and apart, it names both decisions.
- The other lines clear as if those that are `together` were in neither record, though one of those
  may still be shown as a twin.
- Each of two lines that are `apart` is matched as if the other weren't there, so a fee that's apart
  from a deposit isn't on its slip, and a correction doesn't clear with an entry that it's apart
  from. If many lines that could be in one group are apart from each other, 64 ways to choose among
  them are tried.
- Of two entries on one slip that are `apart`, the one with which the slip gets to the earlier of
  its five steps stays on it, or else the older. The other is matched like any entry. If two
  deposits have one number, it's only a slip's once each of its entries is `apart` from one.
- A receipt that's `apart` from the deposits after it may be in the next one with no "check", like
  one from just before the last deposit. That deposit may also add up without it.
- A slip passes over a step that would blame only entries that are `right`. If the later of two
  twins is right, the earlier isn't "entered twice" while both are outstanding, or on one slip.
- A `right` entry may still clear with a correction. It isn't left out of a deposit as a likely
  twin, and doesn't keep a deposit from a looser batch as a likely swap of digits. If a bank line
  other than a slip's deposit has its number and another amount, the advice is "Ask the bank", and
  if that amount is a miscopy of the entry's, the two are kept from other pairs for it.
