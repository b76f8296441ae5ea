import ./dates
import ./rows { Place }

fn clues(reference: Str, description: Str, amount: Money = -5) -> Clues {
  date = dates.parse("2026-01-01", none)
  of(Row { place: Place { file: "", line: 1 }, date, reference, description, amount })
}

test "a reference is found however it's written" {
  bank = each(clues("000104", ""), clues("TX9", "CHQ000104"), clues("", "Paid INV-104 Alpine"))
  expect clues("104", "Rope").shares_reference(bank) and bank.shares_reference(clues("104", ""))
  expect clues("", "Rope, cheque no. 104").shares_reference(bank)
}

test "a year or a count isn't a reference" {
  expect not clues("", "Subs 2026").shares_reference(clues("", "Insurance 2026"))
  expect not clues("2", "").shares_reference(clues("", "2 nights"))
}

test "under Reference, a year or a season beside a word is no number" {
  year = each("2000", "2099", "2026/27", "2026-27", "2026/2027", "2099/00", "2026 – 27", "2026 27")
  reference = each("Subs {year}", "{year} subs", "SUBS{year}", "{year}-subs", "Paid ({year}).")
  expect clues(reference, "").references == []
}

test "any other figure under Reference is still a number" {
  (reference, number) = each(
    ("2026", "2026"),
    ("2026/27", "202627"),
    ("CHQ 2026", "2026"),
    ("Slip 2026", "2026"),
    ("Paying-in slip no. 2026 subs", "2026"),
    ("Subs 1999", "1999"),
    ("Subs 2100", "2100"),
    ("DEP 002026", "2026"),
    ("INV-2026-014", "2026014"),
    ("Subs 2026 slip 502", "502"),
    ("502 subs 2026/27", "502"),
    ("Subs 9223372036854775807", "9223372036854775807"),
  )

  expect clues(reference, "").references == [number]
}

test "cheques are told apart, but a bank's own numbering is no cheque" {
  expect clues("", "Cheque 7").is_other_cheque(clues("", "CHQ 8"))
  expect clues("104", "Rope").is_other_cheque(clues("105", "Payment"))
  expect not clues("104", "Rope").is_other_cheque(clues("105", "Cheque 104"))
  expect not clues("104", "Rope").is_other_cheque(clues("88213", "Card"))
  expect not clues("7", "Rope").is_other_cheque(clues("8", "Card"))
}

test "names leave out the words that every row has" {
  expect clues("", "Hut fee, 2 nights: Zoë MÜLLER").names == ["müller", "zoë"]
}

test "a bank's charges are told from other fees" {
  expect clues(
    "",
    each("MONTHLY ACCOUNT FEE", "Bank charges Q1", "FEE", "Gross interest"),
  ).is_charge
  expect not clues("", each("Hut fee", "Federation fee", "Bank deposit", "")).is_charge
  expect not clues("", each("Club fee", "CARD CAMPSITE FEE")).is_charge
  expect not clues("", each("FEES", "CASH FEES BANKED"), 60).is_charge
}

test "any words can be read" (reference: Text, description: Text) {
  found = clues(reference, description)
  expect not found.is_other_cheque(found)
}
