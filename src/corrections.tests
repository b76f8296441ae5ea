import random { Rng }
import ./matching
import ./samples { matches }
import ./suggestions

test "a lapsed cheque is written back, and its replacement clears" {
  cashbook = ["01-05,104,Rope,-80", "08-01,,Cancel cheque 104,80", "08-01,131,Rope again,-80"]
  expect matches(cashbook, ["08-09,,CHQ 131,-80"])
    == ["reference: Rope again, CHQ 131", "correction: Rope, Cancel cheque 104"]
}

test "a fee and a payment that merely cancel out both stay outstanding" {
  expect matches(["01-05,,Ann,20", each("01-06,,Gas,-20", "01-06,,Refund Ann (canceled),-20")], [])
    == []
}

test "a payment is written back under its own number" {
  expect matches(["01-05,104,Rope,-80", "08-01,104,Never sent,80"], [])
    == ["correction: Rope, Never sent"]
}

test "a payment is still written back if the other receipt with its number has cleared" {
  cashbook = ["01-05,104,Rope,-80", "01-06,104,Gift,25", "08-01,104,Never sent,80"]
  expect matches(cashbook, ["{each("01-09", "07-01")},,CREDIT,25"]) is [gift, rope]
    and gift.ends_with("Gift, CREDIT")
    and rope == "correction: Rope, Never sent"
}

test "a fee with the wrong sign isn't written back by another fee that has its slip's number" {
  cashbook = [
    "01-03,501,Hut fee Abel,30",
    "01-04,501,Hut fee Chen,-60",
    "01-05,501,Hut fee Diaz,60",
  ]
  bank = ["01-12,,COUNTER CREDIT,150"]
  expect matches(cashbook, bank) == []
  expect samples.advice(cashbook, bank)
    == ["Reversed sign? Change cashbook:4 from -60.00 to +60.00, and these add up to the deposit."]
}

test "canceling one member's subs doesn't clear another's" {
  cashbook = ["01-05,,Subs Ben Adams,30", "01-10,,Subs Emma Brook,30", "01-20,,Cancel Adams,-30"]
  expect matches(cashbook, ["01-05,,FPI B ADAMS,30"]) == ["name: Subs Ben Adams, FPI B ADAMS"]
}

test "canceling one cheque doesn't cancel another" {
  expect matches(["01-05,104,Rope,-80", "08-01,,Cancel cheque 105,80"], []) == []
}

test "a mistake is corrected by the difference" {
  (wrong, difference) = each(("-54", "9"), ("45", "-90"))
  (words, basis) = each(("Correction", "loose_correction"), ("Correct rope", "correction"))
  expect matches(["01-05,,Rope,{wrong}", "12-31,,{words},{difference}"], ["01-09,,CARD,-45"])
    == ["{basis}: Rope, CARD, {words}"]
}

test "a mistake is reversed, and entered again" {
  cashbook = ["01-05,104,Rope,45", "03-01,104,Reversal,-45", "03-01,104,Again,-45"]
  expect matches(cashbook, ["01-09,104,CHQ,-45"])
    == ["reference: CHQ, Again", "correction: Rope, Reversal"]
}

test "a fee in a batch is corrected" {
  cashbook = ["03-01,,A,20", "03-02,,B,54", "12-31,,Correction,-9"]
  expect matches(cashbook, ["03-09,,DEPOSIT,65"]) == ["loose_correction: A, B, DEPOSIT, Correction"]
}

test "a fee in a batch may be corrected before it's banked" {
  cashbook = ["03-01,,Abel,20", "03-02,,Chen,54", "03-03,,Correction Chen,-9"]
  expect matches(cashbook, ["03-09,,DEPOSIT,65"])
    == ["correction: Abel, Chen, Correction Chen, DEPOSIT"]
}

test "a fee with the wrong sign in a batch is corrected by the difference" {
  cashbook = ["03-01,,Abel,20", "03-02,,Chen,-45", "03-20,,Correction Chen,90"]
  expect matches(cashbook, ["03-09,,DEPOSIT,65"])
    == ["correction: Abel, Chen, DEPOSIT, Correction Chen"]
}

test "two fees in one batch are corrected" {
  fees: [Str] = ["03-01,,Abel,20", "03-02,,Chen,42"]
  cashbook = fees + ["03-20,,Correct Chen,-18", "03-21,,Correct Abel,7"]
  expect matches(cashbook, ["03-09,,DEPOSIT,51"])
    == ["correction: Abel, Chen, DEPOSIT, Correct Chen, Correct Abel"]
}

test "a correction doesn't put a cheque that's entered the wrong way in a batch" {
  cashbook = ["03-01,,A,24", "03-02,118,Rope,60", "03-30,,Correction,7"]
  (deposit, expected) = each((91, ""), (31, "loose_correction: A, DEPOSIT, Correction"))
  line = "03-20,,DEPOSIT,{deposit}"
  expect matches(cashbook, ["03-09,,CHQ 118,-60", line]).join("") == expected
}

test "a correction may just enter what was left out" {
  expect matches(["12-31,,Correction: insurance omitted,-99"], ["01-09,,INSURANCE,-99"])
    == ["name: INSURANCE, Correction: insurance omitted"]
}

test "a discrepancy is corrected by an entry, or undone by a later balance" {
  expect matches(["01-05,,Rope,-80,921", "02-01,,Adding error,-1,920"], [])
    == ["loose_correction: Rope, Adding error"]
  expect matches(["01-05,,Rope,-80,902", "02-01,,Gas,-10,910"], [])
    == ["undone_discrepancy: Rope, Gas"]
}

test "the treasurer may correct the opening balance" {
  expect matches(["01-01,,Opening balance,990", "02-01,,Correction,10"], [])
    == ["loose_correction: Opening balance, Opening balance, Correction"]
}

test "the bank reverses its own mistake" {
  expect matches([], ["01-05,,DD ACME,-70", "02-02,,REVERSAL,70"])
    == ["loose_correction: DD ACME, REVERSAL"]
}

test "a member's cheque bounces in both records" {
  cashbook = ["01-05,,Ann,20", "01-20,,Ann's cheque returned,-20"]
  expect matches(cashbook, ["01-07,,DEPOSIT,20", "01-15,,UNPAID,-20"])
    == ["near: Ann, DEPOSIT", "near: UNPAID, Ann's cheque returned"]
}

test "an entry that corrects nothing keeps its bank line from one that shares fewer names" {
  purpose = each("Subs", "Dinner")
  cashbook = ["01-10,,{purpose} Adams (unpaid last year),30", "01-12,,{purpose} Brook,30"]
  expect matches(cashbook, ["01-12,,ADAMS {purpose},30"])
    == ["name: {purpose} Adams (unpaid last year), ADAMS {purpose}"]
}

test "an entry that corrects nothing keeps the bank line that has its reference" {
  cashbook = ["01-10,7041,Subs (unpaid last year),30", "01-12,,Subs Brook,30"]
  words = each("TFR BROOK", "TFR")
  expect matches(cashbook, ["01-12,7041,{words},30"])
    == ["reference: Subs (unpaid last year), {words}"]
}

test "an entry that corrects nothing takes its own bank line, and not an earlier deposit" {
  (reference, own) = each(("7041", "TFR"), ("", "TFR ADAMS"))
  bank = ["01-05,,DEPOSIT,30", "01-12,{reference},{own},30"]
  expect matches(["01-10,7041,Subs Adams (unpaid last year),30"], bank) is [only]
    and only.ends_with(own)
}

test "a deposit goes to the entry that has its number, though another entry was tried first" {
  (other, deposit) = each(("01-02,,Subs Ben,30", "02-20"), ("01-02,,Unpaid Ben,30", "01-01"))
  cashbook = [other, "01-10,7041,Subs Adams (unpaid last year),30"]
  expect matches(cashbook, ["{deposit},7041,DEPOSIT,30"]) is [only] and only.contains("Adams")
}

test "a correction may enter a whole deposit that was left out" {
  expect matches(["12-31,,Correction,30"], ["01-05,,DEPOSIT,30"])
    == ["loose_correction: DEPOSIT, Correction"]
}

test "the entry that gives way may take another bank line in turn" {
  cashbook = ["01-10,,Unpaid dinner Ben Adams,30", "01-12,,Dinner Ann Adams,30", "01-20,,Dinner,30"]
  expect matches(cashbook, ["01-12,,BEN ADAMS DINNER,30", "01-20,,A ADAMS DINNER,30"])
    == ["name: Unpaid dinner Ben Adams, BEN ADAMS DINNER", "name: Dinner Ann Adams, A ADAMS DINNER"]
}

test "a reversal doesn't take the bank line, however many names they share" {
  cashbook = ["01-05,,Alpine,45", "01-08,,Alpine,-45", "01-09,,Reversal Alpine Sports,-45"]
  expect matches(cashbook, ["01-09,,ALPINE SPORTS,-45"])
    == ["name: Alpine, ALPINE SPORTS", "correction: Alpine, Reversal Alpine Sports"]
}

test "a corrected entry clears with its own member's bank line, however near another's is" {
  own_day = each("01-01", "01-13", "02-10")
  (reference, own) = each(("", "B ADAMS DINNER"), ("7041", "TFR"))
  cashbook = ["01-10,7041,Dinner Ben Adams,40", "03-01,,Correction Ben Adams,2"]
  bank = ["01-10,,E BROOK DINNER,42", "{own_day},{reference},{own},42"].sorted()
  expect matches(cashbook, bank) is [only] and only.contains(own)
}

// The amounts are uneven, so that no other fees add up alike.
test "whichever fees are wrong, and whenever they're corrected by name, nothing stays listed" {
  var rng = random.new(each(0..1000)), cashbook = List<Text>(), bank = List<Text>()
  for month in 1..=2 {
    var total = 0
    for at in 0..rng.between(2, 4) {
      member = ["Abel", "Chen", "Diaz", "Evans", "Fox", "Gray", "Haas", "Ito"][4 * (month - 1) + at]
      (day, amount) = (10 + at, rng.between(1000, 900_000))
      total += amount
      written =
        [amount, amount, -amount, amount * 10, amount + rng.between(1, 99_999)][rng.below(5)]
      cashbook.push("0{month}-{day},,Hut fee {member},{written}")
      if written != amount {
        date = "0{month + rng.below(2)}-{rng.between(day + 1, 28)}"
        cashbook.push("{date},,Correction {member},{amount - written}")
      }
    }

    bank.push("0{month}-20,,DEPOSIT,{total}")
  }

  entries = cashbook.sorted()
  all_items = samples.items_of(entries, bank)
  pool = matching.run(all_items)
  expect not pool.all.any(item => pool.is_outstanding(item))
}

test "a correction for a member whose money is known to be banked clears nobody else's" {
  var rng = random.new(each(0..100)), cashbook = List<Text>(), bank = List<Text>()
  purpose = each("Subs", "Dinner", "Skye trip")
  is_on_slip = each(false, true)
  var unpaid = List<Text>(), banked = 0
  for at, member in ["Adams", "Brook", "Clark", "Dunne", "Evans"] {
    has_paid = at < 2 or rng.chance(0.5)
    (day, words) = (rng.between(10, 19), "{purpose} {member}")
    cashbook.push("01-{day},{if has_paid and is_on_slip { "501" } else { "" }},{words},30")
    if not has_paid {
      unpaid.push(words)
      continue
    }

    banked += 30
    if not is_on_slip { bank.push("01-{day},,{words},30") }
    if rng.chance(0.5) {
      cashbook.push("02-{day},,{["Cancel", "Returned"][rng.below(2)]} {words},-30")
    }
  }

  if is_on_slip { bank.push("01-20,501,DEPOSIT,{banked}") }
  (entries, lines) = (cashbook.sorted(), bank.sorted())
  found = matches(entries, lines)
  expect not found.any(
    each => each.contains("correction:") or unpaid.any(fee => each.contains(fee))
  )
}

test "a duplicate is still reversed by the name on the entry that cleared" {
  duplicate = "01-10,,{each("Dinner Ben Adams", "Dinner Adams", "Subs")},30"
  cashbook = ["01-05,,Dinner Ben Adams,30", duplicate, "01-20,,Reverse dinner Ben Adams,-30"]
  expect matches(cashbook, ["01-05,,BEN ADAMS DINNER,30"]).size == 2
}

// The deposit is guessed to hold both of Ito's fees, which leaves Lund's.
test "a correction may be about a fee in a batch, though the same member once paid by transfer" {
  cashbook = [
    "01-05,,Ito,24",
    "03-01,,Ito,24",
    "03-01,,Ito,24",
    "03-08,,Lund,24",
    "03-20,,Correction Ito,-24",
  ]

  expect matches(cashbook, ["01-05,,TFR ITO,24", "03-09,,DEPOSIT,48"]).size == 3
}

// From one to four amounts, none of them 0, that come to a total.
fn parts_of(total: Int, edit rng: Rng) -> List<Int> {
  parts = List.filled_by(rng.below(4), _ => rng.between(-9, 9))
  (parts + [total - parts.sum()]).filter(part => part != 0)
}

// Cheque 101 is paid as 168.00. The lines around it could take its entry, its bank line or one of
// its corrections by their amounts and names.
test "once corrections with a cheque's number make up its difference, it's never corrected again" {
  var rng = random.new(each(0..1000)), cashbook = List<Text>()
  var bank: List<Text> = ["01-09,,CHQ 101,-168"]
  written: List<Int> = each([-186], [168], [-150], [-100, -86])
  for amount in written { cashbook.push("01-05,101,Rope,{amount}") }

  // The corrections may make up the difference, or reverse the entry and make it again.
  parts = if each(false, true) {
    written.map(amount => -amount) + parts_of(-168, edit rng)
  } else {
    parts_of(-168 - written.sum(), edit rng)
  }

  for part in parts {
    words = ["101,Correction", "101,Correct rope", ",Adjust cheque 101"][rng.below(3)]
    cashbook.push("0{rng.between(1, 2)}-{rng.between(10, 28)},{words},{part}")
  }

  part = parts[rng.below(parts.size)]
  if rng.chance(0.3) { bank.push("01-06,,CARD,{written[0]}") }
  if rng.chance(0.3) { cashbook.push("01-08,,Gas,-168") }
  if rng.chance(0.3) { cashbook.push("01-07,,Rope clips,{-part}") }
  if rng.chance(0.3) {
    cashbook.push("01-19,,Correct rope,{rng.between(1000, 2000)}")
  }

  if rng.chance(0.5) {
    slip = ["", "101"][rng.below(2)]
    cashbook.extend(["01-02,{slip},Abel,3000", "01-03,{slip},Chen,4000"])

    // A correction that makes up the difference of a slip with its number is that slip's.
    excess = [0, 777, if slip.is_empty() { part } else { -777 }][rng.below(3)]
    bank.push("01-{["04", "30"][rng.below(2)]},{slip},DEPOSIT,{7000 + excess}")
  }

  (entries, lines) = (cashbook.sorted(), bank.sorted())
  all_items = samples.items_of(entries, lines)
  pool = matching.run(all_items)
  expect not pool.all.any(
    item => item.clues.cheque == "101" and item.side == :bank and pool.is_outstanding(item)
  )
  for suggestion in suggestions.find(pool, samples.day("02-28")) {
    if suggestion.finding is :overdue(_) { continue }
    expect all_items[suggestion.ids[0]].row.description != "Rope"
  }
}

// The amounts are uneven, so that no other member's corrections add up alike.
test "each member's transfer clears with that member's corrections, however many there are" {
  var rng = random.new(each(0..300)), cashbook = List<Text>(), bank = List<Text>()
  purpose = each("Subs", "Dinner")
  members = ["Adams", "Brook", "Clark"]
  for member in members {
    parts = List.filled_by(rng.between(2, 3), _ => rng.between(-90_000, 90_000))
    cashbook.push("01-{rng.between(10, 19)},,{purpose} {member},{500_000 - parts.sum()}")
    bank.push("01-20,,FPI {member} Mc{member} {purpose},500000")
    for part in parts {
      name = ["{member}", "Mc{member}", "{purpose} {member}"][rng.below(3)]
      cashbook.push("02-{rng.between(10, 28)},,Correction {name},{part}")
    }
  }

  entries = cashbook.sorted()
  found = matches(entries, bank)
  for member in members {
    own = entries.count(entry => entry.contains(member))
    expect found.any(each => {
      each.starts_with("correction:")
        and each.split(',').count() == own + 1
        and each.split(',').all(line => line.contains(member))
    })
  }
}

test "each of several corrections needs the cheque's number or a name from it" {
  (second, clears) = each(
    (",Correct rope", true),
    (",Correct Alpine", true),
    ("101,Correct", true),
    (",Correct", false),
    (",Correct rope cheque 102", false),
  )

  line = "02-01,{second},8"
  cashbook = ["01-05,101,Rope,-186", "01-20,,Correct rope,10", line]
  expect matches(cashbook, ["01-09,,CHQ 101 ALPINE,-168"]).size == Int(clears)
}

test "there's no limit to a cheque's corrections" {
  parts = List.filled_by(30, at => "02-01,101,Correction,{2.pow(at)}")
  line = "01-09,,CHQ 101,{2.pow(30) - 2_000_000_001}"
  cashbook = parts + ["01-05,101,Rope,-2000000000"]
  expect matches(cashbook, [line]) is [only] and only.count("Correction") == 30
}

test "the first of a transfer's corrections isn't taken for a deposit that's out by as much" {
  fees: [Str] = ["01-02,,Abel,200", "01-03,,Chen,400"]
  cashbook = fees + ["01-10,,Subs Ito,40", "02-01,,Correct Ito,-7", "02-09,,Correct Ito,-3"]
  expect matches(cashbook, ["01-08,,DEPOSIT,593", "01-11,,FPI ITO,30"])
    == ["correction: Subs Ito, FPI ITO, Correct Ito, Correct Ito"]
}

test "a cheque may be canceled in parts" {
  cashbook = ["01-05,101,Rope,-80", "02-01,,Cancel rope,50", "03-01,101,Cancel,30"]
  expect matches(cashbook, []) == ["correction: Rope, Cancel rope, Cancel"]
}

test "two shops' cancellations don't clear a third's payment between them" {
  paid: [Str] = ["01-05,,Rope Alpine,-15", "01-05,,Rope Basecamp,-15"]
  canceled: [Str] = ["02-01,,Cancel rope Alpine,15", "02-02,,Cancel rope Basecamp,15"]
  expect matches(paid + ["01-09,,Rope Cairn,-30"] + canceled, paid).size == 2
}

test "a fee isn't canceled by two of its member's corrections that happen to come to it" {
  expect matches(["01-05,,Chen,12", "02-01,,Correct Chen,-18", "02-09,,Correct Chen,6"], []) == []
}

test "corrections clear a slip that's only numbered in the cashbook, though cash was held over" {
  fees: [Str] = ["01-04,502,Evans,12", "01-05,501,Abel,36", "01-24,502,Chen,42"]
  (wrong, corrections, size): (List<Str>, List<Str>, Int) = each(
    ([], ["02-01,502,Correction,-10", "02-02,502,Correction,-8"], 2),
    (["01-25,502,Diaz,-18", "01-25,502,Ford,50"], ["02-01,502,Reversal,-50"], 3),
  )

  bank = ["01-12,,DEPOSIT,36", "01-31,,DEPOSIT,36"]
  found = matches(fees + wrong + corrections, bank)
  expect found.size == size and found.any(each => each.contains("Evans, Chen"))
}

// The amounts are uneven, so that no other fees add up alike.
test "however wrong fees are reversed and entered again, nothing stays listed" {
  var rng = random.new(each(0..500)), cashbook = List<Text>(), bank = List<Text>()
  is_numbered = each(false, true)
  for month in 1..=2 {
    var total = 0
    slip = if is_numbered { "50{month}" } else { "" }
    wrong = rng.below(3)
    for at in 0..3 {
      member = ["Abel", "Chen", "Diaz", "Evans", "Fox", "Gray"][3 * (month - 1) + at]
      amount = rng.between(1000, 900_000)
      total += amount
      is_wrong = at == wrong or (is_numbered and rng.chance(0.3))
      written = if is_wrong { amount + rng.between(1, 99_999) } else { amount }
      cashbook.push("0{month}-1{at},{slip},Hut fee {member},{written}")
      if not is_wrong { continue }

      day = ["0{month}-15", "0{month}-25", "03-10"][rng.below(3)]
      var mended: List<Text> = [
        "{day},{if rng.chance(0.3) { slip } else { "" }},Reversal {member},{-written}",
        "{day},,Hut fee {member},{amount}",
      ]

      // The member may pay for something else on that day.
      if rng.chance(0.3) {
        other = rng.between(1000, 900_000)
        mended.push("{day},,Subs {member},{other}")
        bank.push("{day},,FPI {member},{other}")
      }

      rng.shuffle(edit mended)
      cashbook.extend(mended)
    }

    bank.push("0{month}-20,{slip},DEPOSIT,{total}")
  }

  (entries, lines) = (cashbook.sorted_by(entry => entry[..5]), bank.sorted())
  all_items = samples.items_of(entries, lines)
  pool = matching.run(all_items)
  expect not pool.all.any(item => pool.is_outstanding(item))
}

const wrong_fee: [Str] = ["01-05,,Abel,12", "01-06,,Chen,42", "01-07,,Diaz,48"]

test "a receipt only replaces a fee on the day of a correction that shares a name with it" {
  (again, clears) = each(("02-10,,Chen", true), ("02-11,,Chen", false), ("02-10,,Diaz", false))
  line = "{again},24"
  cashbook = wrong_fee + ["02-10,,Reversal Chen,-42", line]
  found = matches(cashbook, ["01-09,,DEPOSIT,84"])
  expect found.any(each => each.contains("DEPOSIT")) == clears
}

test "a receipt is tried as a replacement before it takes a bank line of its own" {
  cashbook = wrong_fee + ["02-10,,Reversal Chen,-42", "02-10,,Fee Chen,24"]
  expect matches(cashbook, ["01-09,,DEPOSIT,84", "02-10,,FPI CHEN,24"])
    == ["correction: Chen, Reversal Chen", "loose_correction: Abel, Diaz, DEPOSIT, Fee Chen"]
}

test "a replacement doesn't make up a deposit from before the fee that it replaces" {
  later: [Str] = ["02-02,,Ito,42", "02-03,,Reversal Ito,-42", "02-03,,Fee Ito,24"]
  expect matches(wrong_fee + later, ["01-09,,DEPOSIT,126", "02-09,,FPI ITO,24"])
    == ["name: Fee Ito, FPI ITO", "correction: Ito, Reversal Ito"]
}

test "a receipt that replaces nothing is banked with the others" {
  later: [Str] = ["01-07,,Rope,-80", "01-07,,Cancel rope Diaz,80"]
  expect matches(wrong_fee + later, ["01-29,,DEPOSIT,102"])
    == ["batch: Abel, Chen, Diaz, DEPOSIT", "correction: Rope, Cancel rope Diaz"]
  expect matches(["01-04,,Diaz,5"] + wrong_fee + later, ["01-29,,DEPOSIT,107"])
    == ["batch: Diaz, Abel, Chen, Diaz, DEPOSIT", "correction: Rope, Cancel rope Diaz"]
}

test "a receipt that replaces nothing doesn't make a guess of its deposit's correction" {
  later: [Str] = ["01-07,,Rope,-80", "01-07,,Cancel rope Diaz,80", "02-01,,Correct Chen,-18"]
  expect matches(wrong_fee + later, ["01-29,,DEPOSIT,84"])
    .has("correction: Abel, Chen, Diaz, DEPOSIT, Correct Chen")
}

test "a cheque with the wrong sign isn't banked while it waits to be reversed and entered again" {
  again: List<Str> = each(["-60"], ["-50", "-10"])
  mended = (["-60"] + again).map(amount => "03-30,118,Correction,{amount}")
  cashbook = ["03-01,,A,24", "03-02,118,Rope,60"] + mended
  found = matches(cashbook, ["03-09,,CHQ 118,-60", "03-20,,DEPOSIT,84"])
  expect found.size == 2 and found.has("correction: Rope, Correction")
}

test "two numbered corrections that reverse each other only clear once" {
  cashbook = ["01-05,101,Rope,-186", "02-01,101,Reversal,5", "02-01,101,Reversal,-5"]
  expect matches(cashbook + ["02-02,101,Correction,18"], ["01-09,,CHQ 101,-168"])
    == ["correction: Reversal, Reversal", "correction: Rope, CHQ 101, Correction"]
}

test "an entry that's right may still be corrected, but isn't guessed to be miscopied" {
  cashbook = ["03-01,,Rope,-54", "03-20,,Adjustment,9"]
  expect samples.matches(cashbook, ["03-05,,ROPE,-45"], ["right: Rope"])
    == ["loose_correction: Rope, ROPE, Adjustment"]
  expect samples.matches(cashbook, ["03-05,,CARD,-45"]).size == 1
  expect samples.matches(cashbook, ["03-05,,CARD,-45"], ["right: Rope"]) == []
}

test "a payment that's right isn't guessed to be a fee with the wrong sign" {
  cashbook = ["03-01,,Abel,20", "03-02,,Gas,-30", "03-20,,Adjustment,60"]
  expect samples.matches(cashbook, ["03-05,,DEPOSIT,50"]).size == 1
  expect samples.matches(cashbook, ["03-05,,DEPOSIT,50"], ["right: Gas"]) == []
}

test "a correction that's apart from an entry reverses the next likeliest" {
  cashbook = ["03-01,,Subs Adams,30", "03-02,,Subs Brook,30", "03-20,,Cancel,-30"]
  expect samples.matches(cashbook, [], ["apart: Cancel, Subs Brook"])
    == ["loose_correction: Subs Adams, Cancel"]
}

test "a correction clears nothing that it's apart from, even with its number" {
  cashbook = ["03-01,502,Abel,10", "03-02,502,Chen,20", "03-20,502,Correction,7"]
  bank = "03-09,{each("502", "")},DEPOSIT,37"
  expect samples.matches(cashbook, [bank]).size == 1
  decision = "apart: Correction, {each("Abel", "DEPOSIT")}"
  expect samples.matches(cashbook, [bank], [decision]) == []
}

test "a corrected deposit passes over a fee that its correction is apart from" {
  cashbook = ["03-01,,Abel,10", "03-02,,Chen,20", "03-03,,Diaz,40", "03-25,,Correct Abel,7"]
  expect samples.matches(cashbook, ["03-19,,DEPOSIT,57"], ["apart: Correct Abel, Chen"])
    == ["correction: Abel, Diaz, DEPOSIT, Correct Abel"]
}

test "a cheque takes other corrections in place of one that's apart" {
  cashbook = [
    "03-01,104,Rope,-50",
    "03-10,104,Error A,2",
    "03-11,104,Error B,2",
    "03-12,104,Error C,3",
  ]
  decision = "apart: Error A, {each("Rope", "CHQ 104", "Error C")}"
  expect samples.matches(cashbook, ["03-05,,CHQ 104,-45"], [decision])
    == ["correction: Rope, CHQ 104, Error B, Error C"]
}

test "a payment isn't written back by a receipt that it's apart from" {
  cashbook = ["03-01,104,Rope,-50", "03-10,104,Gift,50"]
  expect samples.matches(cashbook, [], ["apart: Rope, Gift"]) == []
}

test "a bank charge is corrected by the difference" {
  cashbook = ["01-10,,Bank charges,-12.30", "01-28,,Correction bank charges,-0.90"]
  expect matches(cashbook, ["01-12,,ACCOUNT FEE,-13.20"])
    == ["correction: Bank charges, ACCOUNT FEE, Correction bank charges"]
}

test "whatever an entry was for, its correction clears it" {
  purpose = each("fuel", "refund", "bank charges", "charges", "interest", "cash fee", "cash")
  form = each("Correction X", "Reversal X", "Cancel X", "Adjust X", "X corrected", "X written back")
  (sign, is_reversed) = (each(1, -1), each(false, true))
  words = "{purpose} Abel"
  cashbook = [
    "01-10,,{words},{45 * sign}",
    "01-28,,{form.replace("X", words)},{sign * if is_reversed { -45 } else { each(-7, 7) }}",
  ]

  corrected = cashbook.sum(entry => entry.cut_last(',').1?.to_int() else panic("it's an amount"))
  line = "01-12,,TFR ABEL,{corrected}"
  expect matches(cashbook, if is_reversed { [] } else { [line] }) is [only]
    and only.starts_with("correction")
}

test "whatever an entry was for, any word for a correction takes it back" {
  words = "{each("Fuel", "Refund", "Bank charges", "Interest", "Cash fee")} Abel"
  word = each("cancelled", "returned", "stale", "duplicate", "error", "void")
  sign = if words.starts_with("Interest") { 1 } else { -1 }
  cashbook = [
    "01-10,,{words},{45 * sign}",
    "01-28,,{each("{word} {words}", "{words} ({word})")},{-45 * sign}",
  ]

  expect matches(cashbook, []) is [only] and only.starts_with("correction")
}

test "a refund or a charge that only says why it was made takes nothing back" {
  (words, sign) = each(
    ("Cancelled booking refund Ann", -1),
    ("Refund Ann paid in error", -1),
    ("Refund of duplicate payment Ann", -1),
    ("Refund for Ann's cancelled coach", 1),
    ("Returned cheque fee Ann", -1),
    ("Unpaid cheque charge Ann", -1),
  )

  cashbook = ["01-05,,Ann,{-20 * sign}", "01-06,,{words},{20 * sign}"]
  expect matches(cashbook, []) == []
}
