import random
import ./matching
import ./samples { advice }

test "a reversed sign" {
  expect advice(["01-05,,Gas,45"], ["01-09,,CARD 7,-45"])
    == ["Reversed sign? Change cashbook:3 from +45.00 to -45.00."]
}

test "swapped digits in a cheque that cleared much later" {
  expect advice(["01-05,104,Rope,-186.20"], ["11-09,,CHQ 104,-168.20"])
    == ["Swapped digits? Change cashbook:3 from -186.20 to -168.20."]
}

test "a misplaced decimal point needs a name or a reference" {
  expect advice(["01-05,,Rope,-8"], ["01-09,,ROPE SHOP,-80"])
    == ["Misplaced decimal point? Change cashbook:3 from -8.00 to -80.00."]
  expect not advice(["01-05,,Rope,-8"], ["01-09,,GAS,-80"]).any(text => text.contains("decimal"))
}

test "a cheque for some other amount" {
  expect advice(["01-05,104,Rope,-80"], ["01-09,,CHQ 104,-30"])
    == ["Same reference, different amount. Change cashbook:3 from -80.00 to -30.00?"]
}

test "different cheques aren't taken for a copying mistake" {
  expect not advice(["01-05,104,Rope,-54"], ["01-09,,CHQ 105,-45"])
    .any(text => text.contains("Swapped"))
}

test "a mistake in one fee of a batch" {
  (fee, expected) = each(
    ("54", "Swapped digits? Change cashbook:4 from +54.00"),
    ("-45", "Reversed sign? Change cashbook:4 from -45.00"),
    ("4.50", "Misplaced decimal point? Change cashbook:4 from +4.50"),
  )

  expect advice(["03-01,,A,20", "03-02,,B,{fee}", "03-03,,C,30"], ["03-09,,DEPOSIT,95"])
    == ["{expected} to +45.00, and these add up to the deposit."]
}

test "of two fees that could have swapped digits, the unfamiliar one is suspected" {
  cashbook = ["03-01,,A,36", "03-02,,B,69", "03-20,,C,96"]
  expect advice(cashbook, ["03-09,,DEPOSIT,132"])
    == ["Swapped digits? Change cashbook:4 from +69.00 to +96.00, and these add up to the deposit."]
}

test "an entry made twice, whether or not the real one has cleared" {
  cashbook = ["01-05,104,Rope,-80", "01-06,104,Rope,-80"]
  expect advice(cashbook, []) == ["Entered twice? If so, remove or reverse cashbook:4."]
  expect advice(cashbook, ["01-09,104,CHQ,-80"]) is [text] and text.starts_with("Entered twice?")
}

test "a payment entered again months later, under the same reference" {
  expect advice(["01-05,104,Rope,-80", "03-06,104,Climbing gear,-80"], ["01-09,104,CHQ,-80"])
    == ["Entered twice? If so, remove or reverse cashbook:4."]
  rents = ["01-28,777,Rent,-80", "02-28,777,Rent,-80", "03-28,777,Rent,-80"]
  expect advice(rents, rents[..2]) == []
}

test "once an entry that was made twice is reversed, the real one isn't suspected" {
  expect advice(["01-05,104,Rope,-80", "01-06,104,Rope,-80", "01-20,104,Reversal,80"], []) == []
}

test "two equal entries that both cleared are no mistake" {
  expect advice(["01-05,,Gas,-9", "01-05,,Gas,-9"], ["01-06,,GAS,-9", "01-06,,GAS,-9"]) == []
}

test "a fee entered twice in a batch" {
  cashbook = ["03-01,,Ann,20", "03-02,,Bob,45", "03-02,,Bob,45", "03-03,,Cat,30"]
  expect advice(cashbook, ["03-19,,DEPOSIT,95"])
    == ["Entered twice? If so, remove or reverse cashbook:5."]
}

test "a charge is to be entered, and a recent cheque just waits" {
  expect advice(["01-05,,Stamps,-5"], ["01-31,,ACCOUNT FEE,-5"])
    == ["Not in the cashbook. If the bank is right, enter -5.00."]
}

test "a discrepancy in the running balance, with its likely cause" {
  (balance, cause) = each(
    ("1,080.00", "Entry counted the wrong way?"),
    ("1,000.00", "Entry left out of the balance?"),
    ("902.00", "Swapped digits in the balance?"),
    ("930.00", "Slip in the balance, or a line left out?"),
  )

  expect advice(["01-05,,Rope,-80,\"{balance}\""], [])
    == ["{cause} cashbook:3 has {balance}, but the sum is 920.00."]
}

test "a balance that was worked out from the right amount needs no second correction" {
  expect advice(["01-05,,Rope,-54,955"], ["01-09,,ROPE,-45"])
    == ["Swapped digits? Change cashbook:3 from -54.00 to -45.00."]
}

test "no entry is suggested for a difference in the openings" {
  cashbook = ["01-01,,Opening balance,890"]
  expect advice(cashbook, [])
    == ["The bank opens 110.00 above the cashbook. Look for the cause in last year's records."]
  expect advice(cashbook, ["01-09,,CHQ 98,-80", "01-10,,GAS,-7", "02-09,,CHQ 99,-30"])
      is [early, gas]
    and early.starts_with("The openings differ by just these")
    and gas.ends_with("enter -7.00.")
}

test "a deposit that doesn't add up isn't forced to" {
  expect advice(["03-01,,A,20", "03-02,,B,30"], ["03-09,,DEPOSIT,57"])
    == ["The deposit is 7.00 above the receipts before it. Check its paying-in slip."]
}

test "a miscopied cheque number" {
  expect advice(["01-05,140,Rope,-80"], ["01-09,,CHQ 104,-80"])
    == ["If these are the same, mend the date, reference or words at cashbook:3."]
}

test "money that should have reached the bank by now" {
  expect advice(["01-05,,Ann,20", "03-20,,Bob,30"], [])
    == ["Not banked after 85 days. Find out where this money went."]
  cheque = matching.run(samples.items_of(["01-05,104,Rope,-80"], []))
  expect find(cheque, samples.day("07-07")) == []
  expect find(cheque, samples.day("07-08")) is [Suggestion { finding: :overdue(184), .. }]
}

test "a charge that may be there under another name isn't to be entered again" {
  expect advice(["01-31,,Barclays,-5"], ["01-31,,ACCOUNT FEE,-5"]) is [text]
    and text.starts_with("If these are the same")
}

test "fees that add up to a named credit are pointed out before it's entered again" {
  expect advice(["03-01,,A,20", "03-02,,B,400", "03-03,,C,30"], ["03-20,,WARDEN,50"])
    == ["Banked together? If so, give these the same reference. If not, enter +50.00."]
}

test "whichever way a mistake is put right, nothing more is suggested" {
  amount = each(-54, 54)
  reference = each("", "104")
  (real, mistake) = ("03-05,{reference},Alpine,{amount}", "03-04,{reference},Alpine")
  correction = "03-{each("05", "20")},{each("", reference)},{each("Reversal", "Cancel")} Alpine"
  swapped = amount / 54 * 45
  cashbook: List<Text> = each(
    ["{mistake},{amount}", real, "{correction},{-amount}"],
    ["{mistake},{-amount}", real, "{correction},{amount}"],
    ["{mistake},{swapped}", real, "{correction},{-swapped}"],
  )

  bank: List<Text> = each([], ["03-{each("06", "25")},{reference},ALPINE,{amount}"])
  expect advice(cashbook, bank) == []
}

test "if an entry is right and a bank line has its number, the bank is asked" {
  amount = each("-45", "54", "-540", "-30")
  expect advice(["03-05,104,Rope,{amount}"], ["03-09,,CHQ 104,-54"], ["right: Rope"])
    == ["The entry is right. Ask the bank about the difference."]
}

test "a wrong balance beside an entry that's right gets its own suggestion" {
  expect advice(["03-05,104,Rope,-45,946"], ["03-09,,CHQ 104,-54"], ["right: Rope"]) == [
    "The entry is right. Ask the bank about the difference.",
    "Slip in the balance, or a line left out? cashbook:3 has 946.00, but the sum is 955.00.",
  ]
}

test "the next likeliest entry is suspected in place of one that's right" {
  cashbook = ["03-05,,Rope,-54", "03-06,,Gas,45"]
  bank = ["03-09,,{each("ROPE SHOP", "CARD")},-45"]
  expect advice(cashbook, [bank[0]], ["right: Rope"])
    == ["Reversed sign? Change cashbook:4 from +45.00 to -45.00."]
  expect advice(cashbook, [bank[0]], ["right: Rope, Gas"])
    == ["Not in the cashbook. If the bank is right, enter -45.00."]
}

test "a fee that's right isn't blamed for its deposit" {
  cashbook = ["03-01,,Abel,42", "03-02,,Chen,53", "03-03,,Diaz,-12"]
  expect advice(cashbook[..2], ["03-09,,DEPOSIT,77"], ["right: Abel"])
    == ["Swapped digits? Change cashbook:4 from +53.00 to +35.00, and these add up to the deposit."]
  expect advice(cashbook, ["03-09,,DEPOSIT,107"], ["right: Diaz"])
    == ["The deposit is 12.00 above the receipts before it. Check its paying-in slip."]
}

test "an entry that's right isn't entered twice, but may be the twin of one that is" {
  cashbook = ["03-05,,Maps,-42", "03-09,,New maps,-42"]
  expect advice(cashbook, ["03-06,,MAPS,-42"], ["right: New maps"]) == []
  expect advice(cashbook, ["03-06,,MAPS,-42"], ["right: Maps"])
    == ["Entered twice? If so, remove or reverse cashbook:4."]
}

test "no suggestion links an entry with a bank line that it's apart from" {
  entry = "03-05,{each("", "104")},Rope,{each("-45", "54", "-54", "-30")}"
  expect advice([entry], ["03-09,104,ROPE,-54"], ["apart: Rope, ROPE"])
    == ["Not in the cashbook. If the bank is right, enter -54.00."]
}

test "entries that are apart aren't twins" {
  reference = each("", "104")
  cashbook = ["03-05,{reference},Maps,-42", "03-09,{reference},New maps,-42"]
  expect advice(cashbook, [], ["apart: Maps, New maps"]) == []
}

test "a deposit's suggestion never shows two lines that are apart" {
  cashbook = ["03-01,,Abel,42", "03-02,,Chen,20", "03-03,,Diaz,7"]
  decision = each("apart: Diaz, DEPOSIT", "apart: Diaz, Chen")
  expect advice(cashbook, ["03-19,,DEPOSIT,44"], [decision])
    == ["Swapped digits? Change cashbook:3 from +42.00 to +24.00, and these add up to the deposit."]
  expect advice(cashbook, ["03-19,,DEPOSIT,63"], [decision])
    == ["The deposit is 1.00 above the receipts before it. Check its paying-in slip."]
}

test "two lines that are apart don't explain the openings between them" {
  cashbook = ["01-01,,Opening balance,970"]
  bank = ["01-05,,CHQ 98,-10", "01-06,,CHQ 99,-20"]
  expect advice(cashbook, bank)[0].starts_with("The openings differ by just these")
  expect advice(cashbook, bank, ["apart: CHQ 98, CHQ 99"])[0].starts_with("The bank opens 30.00")

  // Here the cashbook opens after them.
  late = ["02-01,,Opening balance,970"]
  expect advice(late, bank) == []
  expect advice(late, bank, ["apart: CHQ 98, CHQ 99"])[0].starts_with("The bank opens 30.00")
}

// Gas may be a swapped 24.00, so the deposit doesn't clear without it. Then its cheque explains it.
test "a deposit that's left with just its receipts is shown with them" {
  cashbook = ["02-12,503,Gas,42", "02-13,,Diaz,24", "02-15,,Abel,24"]
  expect samples.advice(cashbook, ["02-13,,CHQ 503,-54", "02-17,,DEPOSIT,48"])[1]
    == "Banked together? If so, give these the same reference. If not, enter +48.00."
}

test "no deposit is said to differ from its receipts by nothing" {
  var rng = random.new(each(0..2000))
  amounts = List.filled_by(4, _ => [12, 21, 24, 42][rng.below(4)])
  cashbook = [
    "02-{rng.between(10, 19)},503,Gas,{amounts[0]}",
    "02-{rng.between(10, 19)},{["", "503"][rng.below(2)]},Diaz,{amounts[1]}",
    "02-{rng.between(10, 19)},,Abel,{amounts[2]}",
  ].sorted()

  bank = [
    "02-19,503,{["CHQ", "CARD"][rng.below(2)]},{-amounts[[0, 3][rng.below(2)]]}",
    "02-20,,DEPOSIT,{amounts[1] + amounts[2]}",
  ]

  expect not samples.advice(cashbook, bank).any(text => text.contains(" is 0.00 "))
}
