import random { Rng }
import ../matching
import ../samples { matches }

// There are few amounts, so some of a number's lines often add up without the rest.
fn amount(edit rng: Rng) -> Int {
  [7, 15, 29, 36, 45, 90][rng.below(6)] * [1, 1, -1][rng.below(3)]
}

// The entries and the bank line that have a number, with corrections that make up the difference.
fn add_number(edit rng: Rng, number: Int, edit cashbook: List<Text>, edit bank: List<Text>) {
  (sign, words) = [(1, "DEPOSIT"), (-1, "CHQ")][rng.below(2)]
  written = List.filled_by(rng.between(1, 3), _ => sign * amount(edit rng))
  for at, each in written {
    cashbook.push("01-0{at + 2},{number},{["Abel", "Chen", "Diaz"][at]},{each}")
  }

  paid = sign * amount(edit rng).abs()
  bank.push("01-15,,{words} {number},{paid}")

  parts = List.filled_by(rng.between(1, 4), _ => amount(edit rng))
  for part in (parts + [paid - written.sum() - parts.sum()]).filter(part => part != 0) {
    cashbook.push("01-{rng.between(10, 28)},{number},Correction,{part}")
  }
}

test "once corrections make up the difference, no line with that number stays listed" {
  var rng = random.new(each(0..3000)), cashbook = List<Text>(), bank = List<Text>()
  for number in [417, 902][..rng.between(1, 2)] {
    add_number(edit rng, number, edit cashbook, edit bank)
  }

  entries = cashbook.sorted()
  pool = matching.run(samples.items_of(entries, bank))
  expect not pool.all.any(item => pool.is_outstanding(item))
}

test "however a fee for the whole deposit is corrected, it clears with the other fees" {
  (others, rest): (List<Str>, Int) =
    each((["01-05,502,Abel,45"], 45), (["01-05,502,Abel,45", "01-05,502,Diaz,90"], 135))
  (day, number) = (each("01-07", "01-28"), each("502", ""))
  corrections: List<Text> = each(
    ["{day},{number},Correction Chen,{-rest}"],
    ["{day},,Correction Chen slip 502,{-rest}"],
    ["{day},{number},Correction Chen,-7", "{day},,Correction Chen,{7 - rest}"],
    ["{day},{number},Reversal Chen,-150", "{day},{number},Fee Chen,{150 - rest}"],
  )

  cashbook = others + ["01-06,502,Chen,150"] + corrections
  expect matches(cashbook, [each("01-09,,DEPOSIT 502,150", "01-09,502,DEPOSIT,150")]) is [only]
    and only.starts_with("correction:")
    and only.split(',').count() == cashbook.size + 1
}

test "a fee for the whole deposit keeps it, if the others with its number are taken back" {
  (other, amount) = each(("Abel", 45), ("Chen", 150))
  (fee, reversal) =
    ("01-07,502,{other},{amount}", "01-28,{each("502", "")},Cancel {other},{-amount}")
  expect matches(["01-06,502,Chen,150", fee, reversal], ["01-06,502,DEPOSIT,150"])
    == ["reference: Chen, DEPOSIT", "correction: {other}, Cancel {other}"]
}

test "a cheque that's returned at the bank isn't corrected by the entry that says so" {
  cashbook = ["01-05,104,Rope,-80", "01-12,104,Returned,80", "01-28,104,Rope again,-80"]
  expect matches(cashbook, ["01-07,,CHQ 104,-80", "01-12,,UNPAID,80"])
    == ["reference: Rope, CHQ 104", "loose_correction: Returned, UNPAID"]
}

test "a slip's lines all clear, though a cheque has its number too" {
  cashbook = [
    "01-04,502,Rope,-80",
    "01-05,502,Abel,45",
    "01-06,502,Chen,150",
    "01-07,502,Diaz,90",
    "01-28,502,Correction,-135",
  ]

  expect matches(cashbook, ["01-08,,CHQ 502,-80", "01-09,502,DEPOSIT,150"]).sorted()
    == ["correction: Abel, Chen, Diaz, DEPOSIT, Correction", "reference: Rope, CHQ 502"]
}
