import random { Rng }
import ./analysis { Analysis }
import ./club_year { Event }
import ./money { Money }
import ./rows { File, Side }
import ./samples { advice, matches }

test "a fee on a slip isn't paired by its name, its number or its date" {
  cashbook = ["03-01,501,Abel,30", "03-02,501,Chen,54"]
  rival = "03-02,{each("501,TFR ABEL", ",TFR ABEL", ",DEPOSIT")},30"
  expect matches(cashbook, [rival, "03-09,501,DEPOSIT,75"]) == []
}

test "there's no slip if two deposits have the number, or an entry is for the deposit's amount" {
  cashbook = ["03-01,501,Abel,30", "03-02,501,Chen,54"]
  expect matches(cashbook, ["03-02,,TFR ABEL,30", "03-09,501,DEPOSIT,75", "03-10,501,DEPOSIT,7"])
    == ["name: Abel, TFR ABEL"]
  expect matches(cashbook, ["03-09,501,DEPOSIT,54"]) == ["reference: Chen, DEPOSIT"]
}

test "a payment out of the takings is on the slip, unless the receipts alone add up" {
  cashbook = ["03-01,501,Abel,30", "03-02,501,Gas,-10", "03-03,501,Chen,45"]
  expect matches(cashbook, ["03-09,501,DEPOSIT,65"]) == ["batch: Abel, Gas, Chen, DEPOSIT"]
  expect matches(cashbook, ["03-04,,GAS,-10", "03-09,501,DEPOSIT,75"])
    == ["batch: Abel, Chen, DEPOSIT", "name: Gas, GAS"]
}

test "a cheque that the bank paid under the slip's number isn't on it, even if it's miscopied" {
  (rope, mistake) = each(("-68", "Swapped digits"), ("86", "Reversed sign"))
  cashbook = ["03-01,501,Abel,30", "03-02,501,Rope,{rope}", "03-03,501,Chen,45"]
  bank = ["03-04,,CHQ 501,-86", "03-09,501,DEPOSIT,75"]
  expect matches(cashbook, bank) == ["batch: Abel, Chen, DEPOSIT"]
  expect advice(cashbook, bank) is [only] and only.starts_with("{mistake}? Change cashbook:4")
}

test "one cheque doesn't account for both its own entry and a fee with the wrong sign" {
  cashbook = ["03-01,501,Abel,30", "03-02,501,Chen,-60", "03-03,501,Rope,-60"]
  bank = ["03-04,,CHQ 501,-60", "03-09,501,DEPOSIT,90"]
  expect matches(cashbook, bank) == ["reference: Rope, CHQ 501"]
  expect advice(cashbook, bank) is [only] and only.starts_with("Reversed sign? Change cashbook:4")
}

test "the later of two like entries on a slip is left out, and pairs with no other line" {
  cashbook = ["01-04,501,Chen,24", "01-05,501,Abel,60", "{each("01-06", "03-01")},501,Chen,24"]
  bank = ["03-02,,TFR CHEN,24", "03-09,501,DEPOSIT,84"]
  expect matches(cashbook, bank) == ["batch: Chen, Abel, DEPOSIT"]
  expect advice(cashbook, bank)[0] == "Entered twice? If so, remove or reverse cashbook:5."
}

test "an entry that's made twice comes before swapped digits, but two members' fees aren't one" {
  (member, expected) = each(("Chen", "Entered twice?"), ("Diaz", "Swapped digits?"))
  cashbook = ["03-01,501,Chen,18", "03-02,501,{member},18", "03-03,501,Abel,42"]
  expect advice(cashbook, ["03-09,501,DEPOSIT,60"]) is [only] and only.starts_with(expected)
}

test "receipts with no number make up the rest of a slip, and those with another number don't" {
  (number, expected) = each(("", "batch: Abel, Diaz, Chen, DEPOSIT"), ("502", ""))
  cashbook = ["03-01,501,Abel,30", "03-02,{number},Diaz,24", "03-03,501,Chen,45"]
  expect matches(cashbook, ["03-09,501,DEPOSIT,99"]).join("") == expected
}

test "the rest of a slip is found past another slip's fees, and is marked if it's picked out" {
  (number, basis) = each(("502", "batch"), ("", "loose_batch"))
  cashbook = [
    "03-01,501,A,30",
    "03-02,,B,10",
    "03-03,{number},C,400",
    "03-04,,D,14",
    "03-05,501,E,45",
  ]
  expect matches(cashbook, ["03-19,501,DEPOSIT,99"]) == ["{basis}: A, B, D, E, DEPOSIT"]
}

test "the rest of a slip isn't a fee that was paid by transfer, or that the next deposit needs" {
  cashbook = ["03-01,501,A,30", "03-02,501,B,45", "03-03,,Cat,24", "03-08,,D,24", "03-12,,E,7"]
  bank = ["03-04,,TFR CAT,24", "03-09,501,DEPOSIT 1,99", "03-19,,DEPOSIT 2,7"]
  expect matches(cashbook, bank) is [_, slip, _] and slip == "batch: A, B, D, DEPOSIT 1"
  expect matches(cashbook, ["03-09,501,DEPOSIT 1,99", "03-19,,DEPOSIT 2,31"])
    == ["batch: A, B, Cat, DEPOSIT 1", "batch: D, E, DEPOSIT 2"]
}

test "a copying mistake on a slip comes before a receipt that happens to make up the rest" {
  cashbook = ["03-01,501,Abel,30", "03-02,501,Chen,45", "03-03,,Diaz,9"]
  expect matches(cashbook, ["03-09,501,DEPOSIT,84"]) == []
}

test "of several mistakes on a slip, the one is chosen that any other deposit would get" {
  (first, second, deposit, expected) = each(
    ("36", "69", 132, "Swapped digits? Change cashbook:4 from +69.00 to +96.00"),
    ("1", "12", 22, "Swapped digits? Change cashbook:4 from +12.00 to +21.00"),
    ("9", "42", 33, "Swapped digits? Change cashbook:4 from +42.00 to +24.00"),
    ("-9", "24", 33, "Reversed sign? Change cashbook:3 from -9.00 to +9.00"),
  )

  number = each("501", "")
  cashbook = ["03-01,{number},A,{first}", "03-02,{number},B,{second}", "03-20,,C,96"]
  expect advice(cashbook, ["03-09,{number},DEPOSIT,{deposit}"])
    == ["{expected}, and these add up to the deposit."]
}

const swapped_fee: [Str] = ["03-01,501,Abel,30", "03-02,501,Chen,42"]

test "a correction needs the slip's number, or a name that's on it and no other number" {
  (correction, clears) = each(
    ("04-01,501,Correction", true),
    ("03-03,501,Correction", true),
    ("04-01,,Correction of slip 501", true),
    ("04-01,,Correction Abel", true),
    ("04-01,502,Correction Chen", false),
    ("04-01,,Correction Diaz", false),
    ("04-01,,Correction", false),
    ("02-01,,Correction Chen", false),
  )

  line = "{correction},-18"
  found = matches(swapped_fee + [line], ["03-09,501,DEPOSIT,54"])
  expect if clears { found is [only] and only.starts_with("correction") } else { found == [] }
}

test "a fee on a slip may be reversed and entered again" {
  again = each("04-01,501,Again,24", "04-01,501,Correct,24", "04-01,,Correct Chen,24")
  cashbook = swapped_fee + ["04-01,,Reverse Chen,-42", again]
  expect matches(cashbook, ["03-09,501,DEPOSIT,54"]) is [only]
    and only.starts_with("correction: Abel, Chen, DEPOSIT, Reverse Chen, ")
}

test "a slip clears with its own corrections, though a member's other one lies between them" {
  between = ["04-01,501,Correction,-10", "04-02,,Cancel Chen,-25", "04-03,501,Correction,-8"]
  cashbook = swapped_fee + ["03-20,,Dinner Chen,25"] + between
  expect matches(cashbook, ["03-09,501,DEPOSIT,54"]) == [
    "correction: Abel, Chen, DEPOSIT, Correction, Correction",
    "correction: Dinner Chen, Cancel Chen",
  ]
}

test "a correction may happen to be for the deposit's amount" {
  cashbook = ["03-01,501,Abel,60", "03-02,501,Chen,-60", "04-01,501,Correction,120"]
  expect matches(cashbook, ["03-09,501,DEPOSIT,120"])
    == ["correction: Abel, Chen, DEPOSIT, Correction"]
}

test "a correction goes to the slip that has most of its names, and before a guess" {
  cashbook = [
    "03-01,501,Ben Adams,30",
    "03-02,501,Chen,45",
    "03-03,,Diaz,24",
    "03-11,502,Ben Brook,30",
    "03-12,502,Evans,45",
    "04-01,,Correction Ben Adams,24",
  ]

  expect matches(cashbook, ["03-09,501,DEPOSIT 1,99", "03-19,502,DEPOSIT 2,99"])[0]
    == "correction: Ben Adams, Chen, DEPOSIT 1, Correction Ben Adams"
}

test "a correction goes to the slip that it mentions, though its member is on a later one too" {
  later: [Str] = ["03-12,502,Chen,42", "03-13,502,Diaz,60", "03-30,,Correction Chen slip 501,-18"]
  expect matches(swapped_fee + later, ["03-09,501,DEPOSIT 1,54", "03-19,502,DEPOSIT 2,84"])
    == ["correction: Abel, Chen, DEPOSIT 1, Correction Chen slip 501"]
}

test "an entry that's on a slip twice is reversed by itself, and clears with no bank line" {
  cashbook: [Str] = ["03-01,501,Abel,30", "03-02,501,Chen,24", "03-02,501,Chen,24"]
  (reversal, basis) =
    each(("04-01,501,Reversal,-24", "correction"), ("04-01,,Reversal,-24", "loose_correction"))
  expect matches(cashbook + [reversal], ["03-09,501,DEPOSIT,54"])
    == ["batch: Abel, Chen, DEPOSIT", "{basis}: Chen, Reversal"]
  bank = ["03-02,,TFR CHEN,42", "03-09,501,DEPOSIT,54"]
  expect matches(cashbook + ["04-01,,Correction Chen,18"], bank) == ["batch: Abel, Chen, DEPOSIT"]
}

test "a correction that goes part of the way clears nothing, and what's still wrong is found" {
  (deposit, correction, expected) = each(
    (99, "Correction,20", "The deposit is 7.00 above"),
    (27, "Correction,-18", "Misplaced decimal point? Change cashbook:3 from +30.00 to +3.00"),
    (54, "Correction,-81", "Swapped digits? Change cashbook:5 from -81.00 to -18.00"),
    (54, "Correction,-11", "Swapped digits? Change cashbook:4 from +42.00 to +24.00"),
  )

  (entry, line) = ("03-20,501,{correction}", "03-09,501,DEPOSIT,{deposit}")
  expect matches(swapped_fee + [entry], [line]) == []
  expect advice(swapped_fee + [entry], [line]) is [only] and only.starts_with(expected)
}

test "a member's cheque that bounces isn't taken off its slip" {
  cashbook = swapped_fee + ["03-03,,Diaz,7", "03-20,501,Chen returned,-42"]
  expect matches(cashbook, ["03-09,501,DEPOSIT,79", "03-19,,UNPAID,-42"])
    == ["batch: Abel, Chen, Diaz, DEPOSIT", "near: UNPAID, Chen returned"]
}

test "a cheque with a slip's number is canceled by itself" {
  cashbook = swapped_fee + ["01-05,501,Rope,-80", "{each("02-01", "04-01")},501,Cancel,80"]
  expect matches(cashbook, ["03-09,501,DEPOSIT,72"])
    == ["batch: Abel, Chen, DEPOSIT", "correction: Rope, Cancel"]
}

test "a fee with a word such as unpaid is on its slip like any other" {
  cashbook = swapped_fee + ["03-03,501,Diaz (unpaid last year),54"]
  bank = ["03-03,,TFR DIAZ,54", "03-09,501,DEPOSIT,117"]
  expect matches(cashbook, bank) == []
  expect advice(cashbook, bank)[0].starts_with("Swapped digits? Change cashbook:5")
}

// The rest are made-up slips with mistakes on them, among lines that their fees could be taken for.

// The entries that are on a slip, as they were written, in order of date.
data Drawn { entries: List<Event>, deposit: Event }

data Books { cashbook: List<Event> = [], bank: List<Event> = [], slips: List<Drawn> = [] }

// There are few members and amounts, and several amounts are miscopies of each other.
fn fee(edit rng: Rng, reference: Str) -> Event {
  Event {
    day: rng.below(20),
    reference,
    description: "Hut fee {["Abel", "Chen", "Diaz", "Evans"][rng.below(4)]}",
    amount: Money([9, 12, 21, 24, 30, 42, 48, 120][rng.below(8)]),
  }
}

type Fault = reversed_sign | swapped_digits | shifted_point | entered_twice | forgotten | unnumbered

fn Books.spoil(edit self, edit entries: List<Event>, edit rng: Rng) {
  at = rng.below(entries.size)
  entry = copy entries[at]
  cents = entry.amount.units
  match Fault.all[rng.below(Fault.all.size)] {
    :reversed_sign => entries[at].amount = -entry.amount
    :swapped_digits =>
      entries[at].amount = Money.units(cents + 900 * (cents / 100 % 10 - cents / 1000 % 10))
    :shifted_point => entries[at].amount = entry.amount * 10
    :entered_twice => entries.push(Event { ..entry, day: rng.below(20) })
    :forgotten => _ = entries.remove(at)
    :unnumbered => @cashbook.push(Event { ..entries.remove(at), reference: "" })
  }
}

fn Books.add_slip(edit self, edit rng: Rng, reference: Str) {
  var entries = List.filled_by(rng.between(3, 5), _ => fee(edit rng, reference))
  amount = entries.sum(entry => entry.amount)
  deposit = Event { day: rng.between(15, 30), reference, description: "DEPOSIT", amount }
  for _ in 0..[0, 1, 1, 1, 2][rng.below(5)] { @spoil(edit entries, edit rng) }
  entries.sort_by(entry => entry.day)
  @cashbook.extend(entries)
  @bank.push(deposit)

  // A cheque may have the slip's number by chance.
  if rng.chance(0.2) {
    @cashbook.push(Event { day: rng.below(20), reference, description: "Rope", amount: -50 })
    @bank.push(Event { day: rng.between(15, 30), description: "CHQ {reference}", amount: -50 })
  }

  receipts = entries.filter(entry => entry.amount > 0)
  if receipts.sum(entry => entry.amount) == amount { entries = receipts }
  if entries.size >= 2 and not entries.any(entry => entry.amount == amount) {
    @slips.push(Drawn { entries, deposit })
  }
}

// Adds a bank line that some entry would pair with, or be batched with, if it weren't on a slip.
fn Books.add_rival(edit self, edit rng: Rng) {
  entry = @cashbook[rng.below(@cashbook.size)]
  line = Event { ..entry, day: entry.day + rng.below(4), reference: "" }
  @bank.push(match rng.below(4) {
    0 if entry.amount > 0 => Event { ..line, reference: entry.reference }
    1 => Event { ..line, description: "DEPOSIT" }
    2 => Event { ..line, description: "DEPOSIT", amount: entry.amount + fee(edit rng, "").amount }
    else => line
  })
}

fn books(seed: Int) -> Books {
  var rng = random.new(u64(seed)), made = Books {}
  for number in 501..=rng.between(501, 503) { made.add_slip(edit rng, "{number}") }

  // Slip 509 hasn't been banked yet.
  for _ in 0..rng.below(5) { made.cashbook.push(fee(edit rng, ["", "509"][rng.below(2)])) }
  for _ in 0..rng.below(4) { made.add_rival(edit rng) }
  made
}

fn Books.analyzed(self) -> Analysis { club_year.analyzed(@cashbook, @bank) }

// One side's lines among some items.
fn written(found: Analysis, ids: [Int], side: Side) -> List<Event> {
  ids.map(id => found.item(id)).filter(item => item.side == side).map(item => Event {
    day: item.day - club_year.date(0).day_number(),
    reference: item.row.reference,
    description: item.row.description,
    amount: item.amount,
  })
}

fn Drawn.shortfall(self) -> Money { @deposit.amount - @entries.sum(entry => entry.amount) }

test "a fee on a slip only clears with its deposit, which takes no fee with another number" {
  made = books(each(0..2000))
  found = made.analyzed()
  for slip in made.slips {
    for group in found.matches {
      entries = written(found, group.ids, :cashbook)
      lines = written(found, group.ids, :bank)
      if entries.any(entry => slip.entries.has(entry)) { expect lines == [slip.deposit] }
      if lines.has(slip.deposit) {
        expect entries.all(entry => slip.entries.has(entry) or entry.reference.is_empty())
      }
    }

    if slip.shortfall() == 0 {
      expect found.matches.any(
        group => written(found, group.ids.sorted(), :cashbook) == slip.entries
      )
    }
  }
}

// The plain version compares the written figures, a character at a time.
fn is_miscopy(wrong: Int, right: Int) -> Bool {
  (a, b) = ("{wrong}", "{right}")
  is_swap = a.size == b.size
    and List.filled_by(a.size, at => at).filter(at => a[at] != b[at]) is [i, j]
    and a[i] == b[j]
    and a[j] == b[i]
  is_swap or wrong == -right or [10, 100].any(by => wrong == right * by or right == wrong * by)
}

// Each entry in which one mistake would explain the slip, with what it should have been for.
fn Drawn.explanations(self) -> List<(Event, Money)> {
  var found = List<(Event, Money)>()
  for at, entry in @entries {
    right = entry.amount + @shortfall()
    is_repeat = @entries[..at].any(earlier => Event { ..earlier, day: entry.day } == entry)
    if is_miscopy(entry.amount.units, right.units) or (right == 0 and is_repeat) {
      found.push((entry, right))
    }
  }

  found
}

test "if just one copying mistake would make a slip add up, that's the one suggested" {
  made = books(each(0..2000))
  found = made.analyzed()
  for slip in made.slips {
    [(entry, right)] = slip.explanations() else continue
    suggested = found.suggestions.filter(suggestion => {
      written(found, suggestion.ids, :cashbook).any(other => slip.entries.has(other))
    })

    expect suggested is [only]
      and written(found, only.ids[..1], :cashbook) == [entry]
      and match only.finding {
        :miscopied_in_batch(_, amount) => amount == right
        :entered_twice => right == 0
        else => false
      }
  }
}

test "whatever is wrong with a slip, a correction for the difference leaves none of it listed" {
  var made = books(each(0..1000))
  slip = copy (made.slips.first_where(slip => slip.shortfall() != 0) else return)
  has_name = each(false, true)

  // Two slips that are out by the same amount may have the same member on them.
  if has_name and made.slips.count(other => other.shortfall() == slip.shortfall()) > 1 { return }
  correction = Event {
    day: 40,
    reference: if has_name { "" } else { slip.deposit.reference },
    description: "Correction {if has_name { slip.entries[0].description } else { "" }}".trim(),
    amount: slip.shortfall(),
  }

  made.cashbook.push(correction)
  found = made.analyzed()
  listed = found.ledger.reconcile(club_year.date(40).day_number()).outstanding.map(line => line.id)
  expect not written(found, listed, :bank).has(slip.deposit)
  expect not written(found, listed, :cashbook)
    .any(entry => entry == correction or slip.entries.has(entry))
  expect found.matches.any(group => {
    // If the slip cleared without a repeated entry, the correction may name some other member.
    entries = written(found, group.ids, :cashbook)
    is_sure = not has_name or entries.any(entry => entry.description == slip.entries[0].description)
    entries.has(correction) and group.basis == if is_sure { :correction } else { :loose_correction }
  })
}

test "once corrections with a slip's number make up its difference, it's never corrected again" {
  seed = each(0..2000)
  var made = books(seed), rng = random.new(u64(seed))
  slip = copy (made.slips.first_where(slip => slip.shortfall() != 0) else return)
  number = slip.deposit.reference
  parts = List.filled_by(rng.below(4), _ => Money.units(rng.between(-5000, 5000)))
  for amount in parts + [slip.shortfall() - parts.sum()] {
    (reference, words) = if rng.chance(0.7) { (Text(number), "") } else { ("", "slip {number}") }
    made.cashbook.push(Event {
      day: rng.between(40, 50),
      reference,
      description: "Correction {words}",
      amount,
    })
  }

  // Its members have other corrections, and one's cheque may bounce.
  for _ in 0..rng.below(3) {
    description = "Cancel {slip.entries[rng.below(slip.entries.size)].description}"
    made.cashbook.push(Event { day: rng.between(40, 50), description, amount: -7000 })
  }

  if rng.chance(0.3) {
    bounced = Event { day: 45, reference: number, description: "Returned", amount: -9000 }
    made.cashbook.push(bounced)
    made.bank.push(Event { ..bounced, reference: "" })
  }

  found = made.analyzed()
  listed = found.ledger.reconcile(club_year.date(50).day_number()).outstanding.map(line => line.id)
  expect not written(found, listed, :bank).has(slip.deposit)
  expect not written(found, listed, :cashbook).any(entry => slip.entries.has(entry))
}

// Adds a Cheque column, in which some of the numbered receipts have a number of their own.
fn file_with_cheques(events: [Event], side: Side, edit rng: Rng) -> File {
  by_day = events.sorted_by(event => event.day)
  var text = ""
  for at, line in samples.csv_of(club_year.lines_of(by_day)).lines() {
    is_numbered_receipt =
      by_day.get(at - 2) is some(event) and event.amount > 0 and not event.reference.is_empty()
    cheque = if is_numbered_receipt and rng.chance(0.5) {
      "{rng.between(1000, 999_999)}"
    } else {
      ""
    }

    text.add("{line},{if at == 0 { "cheque" } else { cheque }}\n")
  }

  File.parse(side.name, text, side)
}

test "a number under Cheque doesn't change what a slip's number finds" {
  seed = each(0..1000)
  made = books(seed)
  var rng = random.new(u64(seed))
  found = samples.analyzed(
    file_with_cheques(made.cashbook, :cashbook, edit rng),
    file_with_cheques(made.bank, :bank, edit rng),
  )

  expected = made.analyzed()
  expect found.matches == expected.matches and found.suggestions == expected.suggestions
}

test "the slip's number may be under Cheque, beside a receipt's under Reference" {
  text = "date,ref,cheque,details,amount,balance\n2026-01-01,,,,,5000\n"
    + "2026-03-01,R7,501,Abel,30\n2026-03-02,R8,501,Chen,42"
  book = File.parse("book", text, :cashbook)
  deposit = Event { day: 70, reference: "501", description: "DEPOSIT", amount: 54 }
  found = samples.analyzed(book, club_year.file([deposit], :bank))
  expect found.suggestions is [only] and only.ids.size == 3
}

test "of slips that are out alike, a correction clears the one whose number it has anywhere" {
  number = each(501..=503)
  (reference, words) = each(("{number}", ""), ("", "slip {number}"), ("", "{number}"))
  var cashbook = List<Text>(), bank = List<Text>()
  for at, member in ["Abel", "Diaz", "Evans"] {
    cashbook.push("0{at + 1}-02,{501 + at},Chen,42")
    cashbook.push("0{at + 1}-03,{501 + at},{member},30")
    bank.push("0{at + 1}-09,,DEPOSIT {501 + at},54")
  }

  // An earlier correction that only has a name has to make do with another slip.
  if each(false, true) { cashbook.push("04-01,,Correction Chen,-18") }
  correction = "Correct {each("fee", "Chen", "Chen Evans")} {words}".trim()
  cashbook.push("04-02,{reference},{correction},-18")
  found = matches(cashbook, bank)
  expect found.any(each => each.ends_with("DEPOSIT {number}, {correction}"))
}

test "a slip passes over each step that would blame only entries that are right" {
  cashbook = ["03-01,502,Abel,18", "03-02,502,Fee Abel,18", "03-03,502,Chen,42"]
  bank = ["03-09,502,DEPOSIT,60"]
  expect samples.matches(cashbook, bank, ["right: Abel"]) == ["batch: Abel, Chen, DEPOSIT"]
  expect samples.matches(cashbook, bank, ["right: Fee Abel"]) == []
  expect samples.advice(cashbook, bank, ["right: Fee Abel"])
    == ["Swapped digits? Change cashbook:5 from +42.00 to +24.00, and these add up to the deposit."]
  expect samples.advice(cashbook, bank, ["right: Fee Abel, Chen"])
    == ["The deposit is 18.00 below the receipts before it. Check its paying-in slip."]
}

test "once a slip's suspect is right, a receipt with no number may make up the rest" {
  cashbook = ["03-01,502,Abel,48", "03-02,502,Chen,20", "03-03,,Diaz,36"]
  bank = ["03-09,502,DEPOSIT,104"]
  expect samples.matches(cashbook, bank) == []
  expect samples.matches(cashbook, bank, ["right: Abel"]) == ["batch: Abel, Chen, Diaz, DEPOSIT"]
}

test "a fee that's apart from a deposit isn't on its slip" {
  cashbook = ["03-01,502,Abel,36", "03-02,502,Chen,48", "03-03,502,Diaz,24"]
  bank = ["03-04,,FPI DIAZ,24", "03-09,502,DEPOSIT,84"]
  expect samples.matches(cashbook, bank) == []
  expect samples.matches(cashbook, bank, ["apart: Diaz, DEPOSIT"])
    == ["batch: Abel, Chen, DEPOSIT", "name: Diaz, FPI DIAZ"]
}

test "of two fees that are apart, a slip keeps the one that explains it best" {
  cashbook = ["03-01,502,Abel,36", "03-02,502,Chen,48", "03-03,502,Diaz,25"]
  decided = ["apart: Chen, Diaz"]
  expect samples.matches(cashbook, ["03-09,502,DEPOSIT,84"], decided)
    == ["batch: Abel, Chen, DEPOSIT"]
  expect samples.matches(cashbook, ["03-09,502,DEPOSIT,61"], decided)
    == ["batch: Abel, Diaz, DEPOSIT"]
  expect samples.advice(cashbook, ["03-09,502,DEPOSIT,88"], decided)
    == ["Swapped digits? Change cashbook:3 from +36.00 to +63.00, and these add up to the deposit."]
  expect samples.advice(cashbook, ["03-09,502,DEPOSIT,109"], decided)
    == ["The deposit is 25.00 above the receipts before it. Check its paying-in slip."]
}

test "a receipt with no number doesn't make up a slip if it's apart from an entry on it" {
  cashbook = ["03-01,502,Abel,10", "03-02,502,Chen,20", "03-03,,Diaz,7"]
  expect samples.matches(cashbook, ["03-09,502,DEPOSIT,37"], ["apart: Diaz, Abel"]) == []
}

test "fees are on one of two slips with their number, once all are apart from the other" {
  cashbook = ["03-01,502,Abel,10", "03-02,502,Chen,20", "03-03,502,Diaz,40"]
  bank = ["01-09,502,CASH,5", "03-29,502,DEPOSIT,{each(70, 71)}"]
  decided = ["apart: Abel, CASH", "apart: Chen, CASH", "apart: Diaz, CASH"]
  for count in [2, 3] {
    expect samples.matches(cashbook, bank, decided[..count]) == samples.matches(cashbook, [bank[1]])
  }
}
