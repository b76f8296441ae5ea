import random
import ./samples { matches }

test "a cheque is known by its number, however late it clears" {
  cashbook = ["01-05,101,Rope,-80", "12-01,102,Gas,-80"]
  expect matches(cashbook, ["12-03,,CHQ 000101,-80"]) == ["reference: Rope, CHQ 000101"]
}

test "different cheques for the same amount don't pair" {
  expect matches(["01-05,101,Rope,-80"], ["01-06,,CHQ 102,-80"]) == []
}

test "a name counts for more than a date" {
  cashbook = ["03-01,,Hut fee Smith,20", "03-05,,Hut fee Jones,20"]
  expect matches(cashbook, ["03-05,,TFR A SMITH,20"]) == ["name: Hut fee Smith, TFR A SMITH"]
}

test "one missing payment doesn't shift the rest of a series" {
  cashbook = ["01-01,,Rent 1,-50", "02-01,,Rent 2,-50", "03-01,,Rent 3,-50"]
  expect matches(cashbook, ["02-03,,SO 2,-50", "03-03,,SO 3,-50"])
    == ["near: Rent 2, SO 2", "near: Rent 3, SO 3"]
}

test "a late payment pairs by its amount, unless the bank names someone else" {
  cashbook = ["01-05,,Rope,-80"]
  expect matches(cashbook, ["11-20,,CHEQUE,-80"]) == ["amount: Rope, CHEQUE"]
  expect matches(cashbook, ["11-20,,DD MUTUAL INSURANCE,-80"]) == []
}

test "a cheque doesn't clear months before it's written" {
  expect matches(["06-05,,Rope,-80"], ["01-20,,CHEQUE,-80"]) == []
}

test "a charge pairs with its late entry, and not with stamps at the same price" {
  cashbook = ["01-31,,Stamps,-5", "12-31,,Bank charges,-5"]
  expect matches(cashbook, ["01-31,,ACCOUNT FEE,-5"]) == ["name: ACCOUNT FEE, Bank charges"]
}

test "a cent's difference, or the other sign, is no pair" {
  expect matches(["01-05,101,Rope,-80"], [each("01-05,101,Rope,-80.01", "01-05,101,Rope,80")]) == []
}

test "a miscopied cheque doesn't take another payment's place" {
  cashbook = ["01-05,104,Rope,-54", "01-06,,Gas,-45"]
  expect matches(cashbook, ["01-07,,CHQ 104,-45"]) == []
}

test "of two entries, the one that shares more names takes the bank line" {
  cashbook = [
    "01-05,,Skye trip Ben Adams,80",
    "01-08,,Skye trip Emma Brook,80",
    "01-09,,Hut fee Clare Dunne,45",
    "01-20,,Skye trip Hugh Clark,80",
  ]

  expect matches(cashbook, ["01-08,,FPI B ADAMS SKYE TRIP,80", "01-14,,COUNTER CREDIT,125"]) == [
    "name: Skye trip Ben Adams, FPI B ADAMS SKYE TRIP",
    "batch: Skye trip Emma Brook, Hut fee Clare Dunne, COUNTER CREDIT",
  ]
}

test "of two bank lines, the one that shares more names takes the entry" {
  bank = ["01-10,,FPI E BROOK DINNER,42", "01-13,,FPI B ADAMS DINNER,42"]
  expect matches(["01-10,,Dinner Ben Adams,42"], bank)
    == ["name: Dinner Ben Adams, FPI B ADAMS DINNER"]
}

test "a transfer that wasn't entered doesn't take another member's cash subs" {
  subs = each("Sub", "Subs", "Subscription", "Subscriptions", "Membership")
  cashbook = ["01-10,,{subs} Emma Brook,30", "01-11,,Hut fee Clare Dunne,45"]
  bank = ["01-10,,FPI K HAAS {subs.upper_ascii()},30", "01-15,,COUNTER CREDIT,75"]
  expect matches(cashbook, bank)
    == ["batch: {subs} Emma Brook, Hut fee Clare Dunne, COUNTER CREDIT"]
}

test "more names win for 31 days, and days by which the bank is earlier count double" {
  (day, winner) =
    each(("03-01", "Adams"), ("02-28", "Brook"), ("04-16", "Adams"), ("04-17", "Brook"))
  cashbook = ["{day},,Dinner Adams,42", "04-01,,Dinner Brook,42"].sorted()
  expect matches(cashbook, ["04-01,,ADAMS DINNER,42"]) is [only] and only.contains(winner)
}

test "a reference comes before any number of names" {
  cashbook = ["01-02,7041,Dinner,42", "01-10,,Dinner Ben Adams,42"]
  expect matches(cashbook, ["01-10,7041,BEN ADAMS DINNER,42"])
    == ["reference: Dinner, BEN ADAMS DINNER"]
}

test "with equally many names, the nearer date wins" {
  bank = ["01-10,,ADAMS 1,42", "01-12,,ADAMS 2,42"]
  expect matches(["01-20,,Adams,42"], bank) == ["name: ADAMS 2, Adams"]
}

test "different cheques don't pair, however many names they share" {
  expect matches(["01-05,101,Alpine Sports,-80"], ["01-06,,CHQ 102 ALPINE SPORTS,-80"]) == []
}

test "of two entries that share the reference, the one that shares more names takes the line" {
  cashbook = ["01-10,,Subs 2026 Ben Adams,30", "01-12,,Subs 2026 Emma Brook,30"]
  expect matches(cashbook, ["01-12,2026,FPI B ADAMS,30"])
    == ["reference: Subs 2026 Ben Adams, FPI B ADAMS"]
}

test "a cheque that turns up isn't taken for the one that replaced it" {
  (number, words) = each(("chq 105", "Replaces 104"), ("105", "Replaces cheque 104"))
  replacement = "01-20,{number},{words},-80"
  expect matches(["01-05,104,Rope,-80", replacement], ["01-22,,CHQ 104,-80"])
    == ["reference: Rope, CHQ 104"]
}

// Cheques for one amount, whose entries may mention each other's numbers.
test "each cheque clears with its own entry, whatever numbers the others mention" {
  var rng = random.new(each(0..500)), cashbook = List<Text>(), bank = List<Text>()
  prefix = each("", "chq ")
  var expected = List<Text>()
  for number in 101..=104 {
    mention = "{["for", "replaces", "replaces cheque"][rng.below(3)]} {rng.between(101, 104)}"
    words = "{["Rope", "Maps", "Paint", "Coach"][number - 101]} {mention}"
    cashbook.push("01-{rng.between(10, 19)},{prefix}{number},{words},-80")
    if rng.chance(0.6) {
      bank.push("01-{rng.between(20, 29)},,CHQ {number},-80")
      expected.push("reference: {words}, CHQ {number}")
    }
  }

  (entries, lines) = (cashbook.sorted(), bank.sorted())
  expect matches(entries, lines).sorted() == expected.sorted()
}

test "a cheque that's only mentioned by another's entry neither pairs with it nor mends it" {
  line = "01-22,,CHQ 104,{each(-54, -45, -70)}"
  cashbook: [Str] = ["01-20,chq 105,Replaces 104,-54"]
  expect matches(cashbook, [line]) == []
  expect not samples.advice(cashbook, [line]).any(text => text.contains("Change"))
}

test "a line that's apart from its likeliest entry pairs with the next" {
  (reference, words, basis) =
    each(("104", "CHQ", "reference"), ("", "ANN", "name"), ("", "X", "near"))
  cashbook = ["03-01,{reference},Ann Smith,-30", "03-04,{reference},Ann Jones,-30"]
  bank = ["03-05,{reference},{words},-30"]
  expect samples.matches(cashbook, bank, ["apart: Ann Jones, {words}"])
    == ["{basis}: Ann Smith, {words}"]
}

test "a cheque isn't kept for a miscopy of it that it's apart from" {
  bank = ["03-05,,CHQ 104,-45", "03-06,,CARD,-54"]
  expect samples.matches(["03-01,104,Rope,-54"], bank) == []
  expect samples.matches(["03-01,104,Rope,-54"], bank, ["apart: Rope, CHQ 104"])
    == ["near: Rope, CARD"]
}

test "of members who share a surname, only those who haven't paid are left" {
  var rng = random.new(each(0..300)), cashbook = List<Text>(), bank = List<Text>()
  (is_short_here, is_short_at_bank) = each((false, true), (true, false), (true, true))
  reference = each("", "7041")
  var expected = List<Text>()
  for name in ["Anna", "Ben", "Gita", "Zoë"] {
    note = if rng.chance(0.2) { " (unpaid last year)" } else { "" }
    entry = "Subs {if is_short_here { name[..1] } else { name }} Adams{note}"
    cashbook.push("01-{rng.between(10, 24)},{reference},{entry},30")
    if rng.chance(0.6) {
      line = "FPI {if is_short_at_bank { name[..1] } else { name }}. ADAMS"
      bank.push("01-{rng.between(10, 24)},{reference},{line},30")
      expected.push("{line} {entry}")
    }
  }

  (entries, lines) = (cashbook.sorted(), bank.sorted())
  found = matches(entries, lines)
  pairs =
    found.map(each => (each.cut_text(": ").1 else "").split_text(", ").list().sorted().join(" "))
  expect pairs.sorted() == expected.sorted()
}

// Which entry a line takes, if the first is further from it in date.
fn winner(further: Str, nearer: Str, line: Str, day: Str = "03-20") -> Text {
  (first, second) = ("{day},,{further},30", "04-01,,{nearer},30")
  at_bank = "04-01,,{line},30"
  [only] = matches([first, second], [at_bank]) else panic("one of them pairs")
  if only.contains(further) { "further" } else { "nearer" }
}

test "an initial only breaks a tie, within 31 days, from just before a shared name" {
  expect winner("Gita Adams", "Anna Adams", "TFR G ADAMS", "03-01") == "further"
  expect winner("Gita Adams", "Anna Adams", "TFR G ADAMS", "02-28") == "nearer"
  expect winner("Gita Adams", "Dinner Anna Adams", "TFR G ADAMS DINNER") == "nearer"
  expect winner("Gita Adams", "Anna Adams", "TFR ADAMS G") == "nearer"
  expect winner("Gita Adams", "Anna Adams", "TFR GRACE ADAMS") == "nearer"
  expect winner("Gita Brook", "Anna Chen", "TFR G ADAMS") == "nearer"
  expect winner("Subs Adams", "Anna Adams", "TFR S ADAMS") == "nearer"
  expect winner("2 Adams", "Anna Adams", "TFR 2 ADAMS") == "nearer"
}

test "an initial that doesn't fit rules nothing out" {
  expect matches(["01-05,,Anna Adams,30"], ["01-06,,G ADAMS,30"]) == ["name: Anna Adams, G ADAMS"]
}

test "a corrected entry takes the bank line that has its initial" {
  cashbook = ["01-10,,Gita Adams,40", "03-01,,Correction Gita,2"]
  expect matches(cashbook, ["01-10,,A ADAMS,42", "01-20,,G ADAMS,42"])
    == ["correction: Gita Adams, G ADAMS, Correction Gita"]
}
