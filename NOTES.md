# Notes

## Open questions
- **Are two lines that read alike one line, if the balances show two?** They're two, as they were
  before, where one statement ends on the day when the next begins. Counting one would go against
  rule 6. Where the balances allow either, they're one.
- **What if two statements end on the same day, and each has a line there that the other hasn't?**
  They're refused, and so are two that begin like that. It may be one line that the bank reworded,
  and counting both would give a balance that's in neither statement (rule 6).
- **Does a back-dated line change the last statement's closing balance?** It does, since each line
  counts by its date. If January's closes at 986.00, and February's has -64.00 dated 30 January, the
  report has 922.00 for January. So rule 21 holds for each file by itself.
- **Is a first balance with other words, such as "Start of year", an opening row?** It isn't, since
  it could as well be a check partway through the year. Rule 19 needs an opening row.

## Rules that must always hold
1. Each month's two balances differ by exactly the listed items, to the cent.
2. An outstanding item is listed every month until it clears or is corrected, and never after.
3. Nothing clears twice, and items only clear each other if they agree to the cent.
4. A suspected copying mistake stays a suggestion: it changes no balance and clears no item.
5. No balancing entry is invented: every listed item comes from a line of my files.
6. The balances are the ones in my records, and every wrong running balance is pointed out.
7. My files are never changed.
8. When two lines pair by name or reference, no outstanding line that could have taken the place of
   either, within 31 days, shares more names with the other. A line on a paying-in slip couldn't
   have, and nor could one with a weaker claim to the reference.
9. A row that only states a balance is never counted as a receipt or a payment.
10. A fee on a deposit's slip never clears with another bank line.
11. If an uncorrected slip doesn't add up, and just one copying mistake would explain it, that
    mistake is the one suggested.
12. Changing the year in a reference such as "Subs 2026" changes nothing that clears.
13. A correction that shares no name or number with what it clears is always marked "check".
14. Once corrections with a slip's or a cheque's number make up its difference, I'm never told to
    correct it again.
15. No report goes against one of my decisions. Each is obeyed, or the file is refused.
16. A decision never changes a balance, and never clears lines that differ by even a cent.
17. If a statement has a balance, giving it twice changes no figure but the count of repeated lines.
18. A month that either record doesn't reach always says so.
19. If the statements cover my opening date, and then differ from my balance by just last year's
    listed items, the openings agree.
20. The word "refund", "charges", "interest" or "cash" never stops a correction from clearing.
21. A closing row at the top, with no later date below it, is that day's balance.

For its own lines, a decision outranks the rules about shared names, slips and corrections (8, 10,
11, 13 and 14).

## Other rules
- The report runs from the first statement line or cashbook balance to the last date in either
  record.
- Rows count by their dates, and running balances are checked in the order of the rows. So with a
  late entry, a month's cashbook balance may not be one that's written down.
- A record's first written balance is taken as right. A later slip is listed once, where it was
  made.
- A file whose dates only run backward is read from the bottom up, and one that has a single date
  from the top. Each day's lines are read the other way if they then add up better. If both ways add
  up, it's the one that has an opening row first in its day, or a closing row last. But a file that
  only adds up from the top is read from the top.
- If a file has a closing row at the top or an opening row at the bottom, and its dates run both
  ways, its other rows are read from the top unless they add up better from the bottom.
- Statements that each cover only the same day have to be given in order if one has no balance.
- A statement may begin or end partway through a day, and may list a day's lines in another order
  than one that it overlaps, unless it's part of a single day and stops short of the other.
- A statement's first and last days are its earliest and latest dates. One with a back-dated line
  may follow several, if it shares no line with any of them. A download that has lines from both
  sides of that break gets them refused.
- A statement whose dates run both ways is read from the bottom if it only adds up that way.
- Two files with the same rows and a balance are one statement that's given twice.
- Lines that read alike in one statement are all counted, and a statement that spans their day needs
  as many. A row with numbers under both Reference and Cheque is only repeated if both are the same.
- A statement whose running balance doesn't add up is refused, with the place and the amount. A slip
  in the cashbook's running balance is listed as an item instead.
- Opening balances that differ are both listed, month after month, and no entry is suggested.
- If one record begins earlier, its first lines may account for the difference in the openings, up
  to the date on which the other opens. A statement with no opening row opens at its first line.
- The cashbook's opening row is its first with a balance, if that says "opening balance", "b/f" or
  the like. A bank line that clears with the openings there is no slip's deposit.
- If nothing is listed above the opening row, the bank's lines on that date only count toward the
  openings up to one for which the cashbook has an entry of that date and amount.
- Words that many rows have aren't names: "hut", "fee", "sub", "subs", "subscription",
  "subscriptions", "membership" and the like.
- A year that's joined to other digits, as in INV-2026-014, is part of a number. A number that
  stands apart from the year, as in "Subs 2026 slip 502", counts by itself.
- Equal amounts pair at any distance if they share a reference number or a name. Otherwise they pair
  within 62 days, or 366 if the bank's line is later and names nobody, and past 31 days the pair is
  marked "check". Days by which the bank is earlier count double.
- Within 31 days, a shared reference comes first, then the pair that shares the most names, then one
  whose initial fits, and then the nearest. Further apart, the date comes before the number of
  names. An entry that a correction brings to the bank's amount chooses its bank line in the same
  way.
- An entry with a word such as "correction" or "unpaid" is first tried as a correction. If it's
  none, it takes a bank line from another entry if it fits that line better by reference, names or
  initial, or is banked like any other receipt. It's only taken to enter a whole deposit if neither
  has a better partner in that way. If it corrects nothing, the word doesn't get it marked "check".
- Different cheque numbers never pair, and a bank charge doesn't pair with a named purchase.
- A payment goes to the entry that has its number under Reference or Cheque, before one whose
  description has it. An entry with a bare reference and "104" in its description may still be
  cheque 104, since that reference may be a voucher's.
- An entry is on a paying-in slip by its reference, and not by a number that its description only
  mentions. The deposit may have the number in either place, and any date. A row with numbers under
  both Reference and Cheque has them both, and the one under Reference is tried first.
- Each payment that the bank made under a slip's number keeps one entry off the slip: one for that
  amount, or else for a miscopy of it.
- Of several mistakes that would explain a slip, the one that leaves the fewest payments on it comes
  first. Then a misplaced point goes last, and a change to an amount that's often entered first.
- A correction to a slip comes before receipts with no number. But a slip that adds up without an
  entry that's made twice clears on its own date, and the correction then clears just that entry.
- A correction may have a slip's number in its description, and then it clears no other slip.
- Several corrections may make up a slip's difference between them. Those with its number are tried
  first, and needn't be in a row, but those with only a name have to be. One that has its number and
  goes only part of the way clears nothing, even if it reverses a fee, and counts as one of its
  entries. If it's dated after the deposit, it doesn't count where that would hide the slip's
  copying mistake, or where the bank returned a cheque for that amount.
- Other fees that share a reference go with a line for their total that has it too, or failing that,
  with a deposit of their total in the next 14 days.
- Any other deposit is first taken to hold the receipts since the last one, give or take three days.
  Failing that, it's any unbroken run of receipts, or a batch that varies up to 16 of them, marked
  "check". A credit that isn't a deposit may take the usual receipts or an unbroken run, marked
  "check". If it would take a batch that varies more, it only gets a suggestion.
- A receipt isn't put in a batch if the bank paid out a cheque with its number and amount, unless
  the bank says that the cheque was returned. It's suspected of a reversed sign. Each cheque keeps
  out just one receipt: the one with most of its names, then one that the next deposit doesn't need,
  then one that doesn't say "fee", "subs" or the like, and then the oldest.
- If a deposit's receipts only add up once another suggestion has explained one of those around
  them, they get "Banked together?", and don't clear.
- An item is "corrected" by an edit to the cashbook, or by a later entry whose description calls it
  a correction, a reversal or the like, or which takes back a payment under its own number. Two
  entries that merely cancel out stay outstanding.
- A refund or a bank charge that only has a word such as "canceled", "duplicate" or "unpaid" is a
  real one, since that may be why it was made. But it's a correction if it begins with "Cancel" or
  "Error", if it's a charge with "error" anywhere, or if it takes back the whole of an earlier
  refund and has all of its names.
- A correction that shares no name or reference may still reverse an entry of its amount. But if its
  names best fit a line that paired by name or reference, or that's on a slip, it reverses no entry
  that has other names, unless they share a reference.
- The bank's own reversals are marked "check" in the same way as yours. So are corrections that only
  share a name with each other, and not with what they put right.
- A fee in any other deposit may be corrected before or after it's banked. Several corrections clear
  one deposit between them if each has a name or a reference from it. A fee with the wrong sign has
  to be from the 31 days before the deposit.
- Corrections with a cheque's number come before any pairing of it by name or date. It may be
  entered in several lines.
- If a slip's or a cheque's entries and corrections come to the bank's amount, they may clear in
  several groups, as when an entry is reversed and made again. They clear as one if that would leave
  any of them listed, or if a correction names the one entry that's for the whole amount. That
  doesn't apply to a number that more than two bank lines have.
- Fees and corrections that share a number which no deposit has are first matched like any others.
  If they're left over, they clear with a deposit of their total within 14 days of the last fee.
- A payment may be canceled in parts. A cheque's or a transfer's corrections needn't be in a row,
  but picking them out from among others is only sure for ten in all.
- If a slip and a cheque have the same number, a correction that would put either right is the
  slip's.
- If a fee in a deposit with no number is reversed and entered again, the reversal clears the old
  fee, and the new one clears the deposit, unless that's more than three days older than the old
  fee. That's marked "check". Two such replacements don't clear one deposit, though two corrections
  by the difference do.
- A receipt that's entered before its deposit is only a replacement if its correction clears with
  that deposit too. Otherwise it's banked like any other.
- A payment is only written back by its number alone if no other outstanding receipt or deposit has
  that number.
- Several bank charges may be entered as one.
- An entry may be "entered twice" if another for the same amount has the same names within 21 days,
  the same words on the same day, or a reference that only those two have. On a paying-in slip, both
  have to be on it, and of several such entries the latest is suspected. An entry that was reversed
  doesn't count.
- If the later of two twins is `right`, the earlier isn't "entered twice" while both are
  outstanding, or on one slip.
- `right` doesn't stop a correcting entry from clearing with that entry. `apart` does.
- Of two entries on one slip that are `apart`, the one with which the slip gets to the earlier of
  its five steps stays on it, or else the older. The other is matched like any entry.
- A row may be `apart` from itself, which keeps rows that read alike from each other.
- Of rows that read alike, the first is the first in the order in which the balance runs.
- A decision's words are first read whole, and then without a place, so "Dinner (19:30)" can be
  named with or without one.
- If a fault in a decision is in one of its lines, the refusal names that line and the decision's
  first. For rows that are both together and apart, it names both decisions.
- Entries that are `together` with no bank line count as reversed, so neither is anyone's twin.
- A receipt that's `apart` from the deposits after it may be in the next one with no "check", like
  one from just before the last deposit. That deposit may also add up without it.
- If two deposits have one number, it's only a slip's once each of its entries is `apart` from one.
- If many lines that could be in one group are `apart` from each other, 64 ways to choose among them
  are tried. They're kept apart all the same.
- A `right` entry isn't left out of a deposit as a likely twin, and doesn't keep a deposit from a
  looser batch as a likely swap of digits. If a bank line has its number and a miscopy of its
  amount, the two are still kept for "Ask the bank".
- A payment is called overdue after 183 days, and a receipt after 31.
- Headings, and the words for cheques, deposits, charges and corrections, are English.
- An amount has to be below ten billion, and a two-digit year is in the 2000s.
- What can be read two ways is refused: 1.234, a negative figure under In or Out, Debit and
  Credit as a cashbook's headings, and a row whose Amount isn't 0 and differs from its In or Out by
  more than its sign.
