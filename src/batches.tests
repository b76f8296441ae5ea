import random
import ./samples { matches }

test "the fees since the last deposit are banked together" {
  cashbook = ["03-01,,A,20", "03-03,,B,40", "03-08,,C,60", "03-09,,D,30"]
  expect matches(cashbook, ["03-06,,DEPOSIT 1,60", "03-13,,DEPOSIT 2,90"])
    == ["batch: A, B, DEPOSIT 1", "batch: C, D, DEPOSIT 2"]
}

test "a fee that just missed one deposit goes in the next" {
  cashbook = ["03-01,,A,20", "03-02,,B,45", "03-05,,C,31", "03-09,,D,12"]
  expect matches(cashbook, ["03-06,,DEPOSIT 1,65", "03-13,,DEPOSIT 2,43"])
    == ["batch: A, B, DEPOSIT 1", "batch: C, D, DEPOSIT 2"]
}

test "a fee that was paid by transfer stays out of the batch" {
  cashbook = ["03-01,,Ann,20", "03-02,,Bob,20", "03-03,,Cat,35"]
  expect matches(cashbook, ["03-08,,DEPOSIT,55", "03-20,,TFR ANN,20"])
    == ["name: Ann, TFR ANN", "batch: Bob, Cat, DEPOSIT"]
}

test "a batch with gaps in it is found, and marked to be checked" {
  cashbook = ["03-01,,A,21", "03-02,,B,400", "03-03,,C,35", "03-04,,D,500", "03-05,,E,17"]
  expect matches(cashbook, ["03-20,,DEPOSIT,73"]) == ["loose_batch: A, C, E, DEPOSIT"]
}

test "a batch may have more fees than the search can vary" {
  lines = List.filled_by(80, at => "03-{1 + at / 4},,Fee,{100 + at}")
  found = matches(lines, ["03-25,,DEPOSIT,4780"])
  expect found.size == 1 and found[0].count("Fee") == 40
}

test "a paying-in slip's number decides between batches of the same total" {
  cashbook = ["03-01,501,A,20", "03-02,502,B,25", "03-03,501,C,30", "03-04,502,D,25"]
  expect matches(cashbook, ["07-01,,DEPOSIT 502,50"]) == ["batch: B, D, DEPOSIT 502"]
}

test "a deposit takes its own slip's fees, though another slip's came first and add up too" {
  cashbook = ["03-01,501,A,20", "03-02,502,B,25", "03-03,501,C,30", "03-04,502,D,25"]
  expect matches(cashbook, ["03-09,,DEPOSIT 502,50"]) == ["batch: B, D, DEPOSIT 502"]
  expect matches(cashbook, ["03-09,,DEPOSIT 9977,50"]) == ["batch: A, C, DEPOSIT 9977"]
}

test "a named gift isn't explained by picking out fees" {
  cashbook = ["03-01,,A,20", "03-02,,B,400", "03-03,,C,30"]
  expect matches(cashbook, ["03-20,,GIFT MRS BROWN,50"]) == []
}

test "a member's transfer for hut fees isn't a deposit" {
  cashbook = ["03-01,,A,20", "03-02,,B,400", "03-03,,C,30"]
  expect matches(cashbook, ["03-20,,FPI K HAAS HUT FEES,50"]) == []
}

test "fees aren't banked long before they're taken" {
  expect matches(["03-20,,A,20", "03-21,,B,30"], ["03-10,,DEPOSIT,50"]) == []
}

test "several charges may be entered as one" {
  bank = ["01-31,,FEE 1,-5", "02-15,,INTEREST,1", "02-28,,FEE 2,-5", "04-30,,FEE 3,-5"]
  expect matches(["03-31,,Bank charges,-10"], bank) == ["batch: FEE 1, FEE 2, Bank charges"]
}

test "fees that happen to add up don't hide swapped digits" {
  cashbook = ["03-01,,A,9", "03-02,,B,54", "03-03,,C,30"]
  expect matches(cashbook, ["03-20,,DEPOSIT,84"]) == []
}

test "a deposit doesn't take a fee that the next one needs" {
  cashbook = [
    "01-20,,A,24", "01-22,,B,48", "01-24,,C,36", "02-10,,D,60", "02-17,,E,36", "02-25,,F,7",
  ]
  expect matches(cashbook, ["01-25,,DEPOSIT 1,72", "02-17,,DEPOSIT 2,96", "03-01,,DEPOSIT 3,43"])
    == ["batch: A, B, DEPOSIT 1", "batch: C, D, DEPOSIT 2", "batch: E, F, DEPOSIT 3"]
}

test "a cheque that's entered the wrong way isn't taken for one of a deposit's fees" {
  cashbook = ["03-01,,A,24", "03-02,118,Rope,60", "03-03,,B,36"]
  deposit = "03-20,,DEPOSIT,{each(120, 84)}"
  expect matches(cashbook, ["03-09,,CHQ 118,-60", deposit]) == []
  expect samples.advice(cashbook, ["03-09,,CHQ 118,-60", deposit])
    .has("Reversed sign? Change cashbook:4 from +60.00 to -60.00.")
}

test "a member's cheque that bounces was still part of its deposit" {
  bank = ["03-05,,DEPOSIT,84", "03-09,,RETURNED CHQ 555,-60"]
  expect matches(["03-01,,A,24", "03-02,555,B,60"], bank) == ["batch: A, B, DEPOSIT"]
}

test "a fee with a word such as unpaid is banked like any other" {
  cashbook = ["01-03,,Subs Adams (unpaid last year),30", "01-04,,Chen,45"]
  expect matches(cashbook, ["01-12,,DEPOSIT,75"])
    == ["batch: Subs Adams (unpaid last year), Chen, DEPOSIT"]
}

test "whatever words its fees have, a sound deposit clears with all of them" {
  var rng = random.new(each(0..300)), cashbook = List<Text>(), bank = List<Text>()
  var expected = List<Text>()
  for month in 1..=3 {
    var total = 0, fees = ""
    for at in 0..rng.between(2, 5) {
      words = ["Hut fee", "Subs", "Unpaid subs", "Lapsed member", "Key returned"][rng.below(5)]
      amount = rng.between(1000, 900_000)
      total += amount
      fees.add("{words} {month}{at}, ")
      cashbook.push("{month}-{1 + 3 * at},,{words} {month}{at},{amount}")
    }

    bank.push("{month}-20,,DEPOSIT,{total}")
    expected.push("{fees}DEPOSIT")
  }

  found = matches(cashbook, bank)
  expect found.size == 3 and expected.all(batch => found.any(each => each.ends_with(": {batch}")))
}

test "a fee that's right isn't taken for swapped digits, which would rule out a loose batch" {
  cashbook = ["03-01,,Abel,42", "03-02,,Chen,18", "03-03,,Diaz,30"]
  expect samples.matches(cashbook, ["03-19,,DEPOSIT,72"]) == []
  expect samples.matches(cashbook, ["03-19,,DEPOSIT,72"], ["right: Abel"])
    == ["loose_batch: Abel, Diaz, DEPOSIT"]
}

test "it's only a guess to leave a fee out of a deposit, if it's right and so no twin" {
  cashbook = ["03-01,,Abel,40", "03-02,,Fee Abel,40", "03-03,,Diaz,30"]
  expect samples.matches(cashbook, ["03-19,,DEPOSIT,70"]) == ["batch: Abel, Diaz, DEPOSIT"]
  expect samples.matches(cashbook, ["03-19,,DEPOSIT,70"], ["right: Fee Abel"])
    == ["loose_batch: Fee Abel, Diaz, DEPOSIT"]
}

test "a deposit takes the usual receipts, but for one that it's apart from" {
  cashbook = ["03-01,,Abel,36", "03-02,,Chen,36", "03-03,,Diaz,48"]
  (fee, expected) = each(("Abel", "Chen"), ("Chen", "Abel"))
  expect samples.matches(cashbook, ["03-19,,DEPOSIT,84"], ["apart: {fee}, DEPOSIT"])
    == ["batch: {expected}, Diaz, DEPOSIT"]
}

test "a fee that's apart from one deposit waits for the next, if that adds up with it" {
  cashbook = [
    "03-01,,Abel,10", "03-02,,Chen,20", "03-03,,Diaz,40", "03-22,,Evans,7", "03-23,,Fox,8",
  ]
  (total, expected) = each((35, "batch: Chen, Evans, Fox, CASH"), (15, "batch: Evans, Fox, CASH"))
  bank = ["03-19,,DEPOSIT,50", "03-29,,CASH,{total}"]
  expect samples.matches(cashbook, bank, ["apart: Chen, DEPOSIT"])
    == ["batch: Abel, Diaz, DEPOSIT", expected]
}

test "a deposit takes either of two fees that are apart, as if the other weren't there" {
  cashbook = ["03-01,,Abel,10", "03-02,,Chen,20", "03-03,,Diaz,40", "03-04,,Evans,80"]
  (total, expected) = each(
    (130, "batch: Abel, Diaz, Evans, DEPOSIT"),
    (110, "batch: Abel, Chen, Evans, DEPOSIT"),
    (90, "loose_batch: Abel, Evans, DEPOSIT"),
    (150, ""),
  )

  bank = "03-19,,DEPOSIT,{total}"
  expect samples.matches(cashbook, [bank], ["apart: Chen, Diaz"]).join("") == expected
}

test "an entry for several charges passes over one that's apart" {
  bank = ["01-31,,CHARGE A,-5", "02-28,,CHARGE B,-5", "03-28,,CHARGE C,-5"]
  decision = each("apart: Bank charges, CHARGE B", "apart: CHARGE B, CHARGE C")
  expect samples.matches(["03-30,,Bank charges,-10"], bank, [decision])
    == ["batch: CHARGE A, CHARGE C, Bank charges"]
}

test "entries that share a number go with their total, but for one that's apart" {
  cashbook = ["03-01,104,Rope,-10", "03-02,104,Gas,-20", "03-03,104,Maps,-40"]
  decision = each("apart: Gas, CHQ 104", "apart: Gas, Maps")
  expect samples.matches(cashbook, ["03-09,,CHQ 104,-50"], [decision])
    == ["batch: Rope, Maps, CHQ 104"]
  expect samples.matches(cashbook, ["03-09,,CHQ 104,-70"], [decision]) == []

  // An entry is only left out of a group that it's apart from.
  bank = ["03-09,,CHQ 104,-50", "03-10,,CARD,-1"]
  expect samples.matches(cashbook, bank, ["apart: Gas, CARD"]) == []
}

test "a cheque with the wrong sign keeps just its own entry out of the deposit" {
  cashbook = ["01-05,104,Rope,50", "01-06,104,Abel,50", "01-07,,Diaz,20"]
  bank = ["01-08,,CHQ 104,-50", "01-09,,DEPOSIT,70"]
  expect samples.matches(cashbook, bank) == ["batch: Abel, Diaz, DEPOSIT"]
  expect samples.advice(cashbook, bank)
    == ["Reversed sign? Change cashbook:3 from +50.00 to -50.00."]
}

test "whenever a cheque is entered with the wrong sign, the fees that look like it are banked" {
  var rng = random.new(each(0..1000)), cashbook = List<Text>()
  fee = each("Hut fee ", "Subs ")
  count = rng.between(1, 2)
  for name in ["Abel", "Chen"][..count] {
    cashbook.push("01-{rng.between(10, 19)},104,{fee}{name},50")
  }

  written = rng.between(10, 27)
  cashbook.extend(["01-{written},104,Rope,50", "01-{rng.between(10, 19)},,{fee}Diaz,20"])
  bank = ["01-{rng.between(written, 31)},,CHQ 104,-50", "01-20,,DEPOSIT,{50 * count + 20}"].sorted()
  entries = cashbook.sorted()
  expect samples.matches(entries, bank) is [only]
    and only.split(',').count() == count + 2
    and not only.contains("Rope")
}

test "with no words to go by, a cheque keeps the entry that no deposit needs" {
  (rope, cheque) = each(("01-02", "01-03"), ("01-02", "01-30"), ("01-25", "01-30"))
  cashbook = ["{rope},104,Rope,50", "01-10,104,Abel,50", "01-11,,Diaz,20"].sorted()
  bank = ["{cheque},,CHQ 104,-50", "01-19,,DEPOSIT,70"].sorted()
  expect samples.matches(cashbook, bank) == ["batch: Abel, Diaz, DEPOSIT"]
}
