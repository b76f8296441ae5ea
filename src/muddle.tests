// Makes up small records with few words and amounts, so that every search finds something in them.
import random { Rng }
import ./analysis { Analysis }
import ./club_year
import ./decisions { Decisions }
import ./items { Item }
import ./money { Money }
import ./records { Record }
import ./rows { File, Place, Row, Side }

// Each row's place is its own, whatever rows are added or left out.
pub data Muddle { rows: List<Row> = [], bank_opening: Money = 1000 }

const names: List<Text> = ["Abel", "Chen", "Diaz", ""]
const fees: List<Int> = [12, 24, 24, 36, 48, 42]

pub fn new(edit rng: Rng) -> Muddle {
  var muddle = Muddle {}
  for _ in 0..rng.between(2, 5) { muddle.add_event(edit rng) }
  if rng.chance(0.15) { muddle.bank_opening += Money(12 * rng.between(-6, 6)) }
  muddle
}

pub fn Muddle.add_event(edit self, edit rng: Rng) {
  day = 1 + rng.below(40)
  number = ["", "", "502", "503"][rng.below(4)]
  (sign, words, at_bank) = [
    (1, "Hut fee", "DEPOSIT"),
    (1, "Hut fee", "DEPOSIT"),
    (1, "Hut fee", "FPI CHEN"),
    (-1, "Gas", "CHQ {number}"),
    (-1, "Gas", "CARD ABEL"),
  ].map(((sign, words, at_bank)) => (sign, Text(words), Text(at_bank)))[rng.below(5)]

  var total = 0
  for _ in 0..rng.between(1, if at_bank == "DEPOSIT" { 4 } else { 2 }) {
    amount = sign * fees[rng.below(fees.size)]
    total += amount
    @add_entry(edit rng, day + rng.below(6), number, words, amount)
  }

  if rng.chance(0.9) {
    @add(:bank, day + rng.between(3, 9), if rng.chance(0.7) { number } else { "" }, at_bank, total)
  }

  if rng.chance(0.1) {
    for _ in 0..3 { @add(:bank, day + rng.below(9), "", "ACCOUNT FEE", -12) }
    @add(:cashbook, day + 9, "", "Bank charges", -24)
  }
}

// Writes an entry, perhaps wrongly, and perhaps with corrections.
fn Muddle.add_entry(edit self, edit rng: Rng, day: Int, number: Str, words: Str, amount: Int) {
  name = names[rng.below(names.size)]
  swapped = amount % 10 * 10 + amount / 10
  written = if rng.chance(0.3) { [swapped, -amount, amount * 2][rng.below(3)] } else { amount }
  @add(:cashbook, day, if rng.chance(0.85) { number } else { "" }, "{words} {name}", written)
  is_twice = rng.chance(0.1)
  if is_twice {
    @add(:cashbook, day + rng.below(2), number, "{words} {name}", written)
  }

  excess = written * (1 + Int(is_twice)) - amount
  if excess == 0 or rng.chance(0.4) { return }
  (later, reference) = (day + rng.below(12), if rng.chance(0.6) { number } else { "" })
  match rng.below(3) {
    0 => @add(:cashbook, later, reference, "Correction {name}", -excess)
    1 => {
      @add(:cashbook, later, reference, "Correction {name}", 5 - excess)
      @add(:cashbook, later + rng.below(3), reference, "Correction {name}", -5)
    }
    else => {
      @add(:cashbook, later, reference, "{["Reversal", words][rng.below(2)]} {name}", -written)
      @add(:cashbook, later, reference, "{words} {name}", amount)
    }
  }
}

pub fn Muddle.add(edit self, side: Side, day: Int, reference: Str, words: Str, amount: Int) {
  @rows.push(Row {
    place: Place { file: side.name, line: @rows.size + 1 },
    date: club_year.date(day),
    reference,
    description: words.trim(),
    amount: Money(amount),
  })
}

fn Muddle.record(self, side: Side) -> Record {
  // If the openings differ, the bank's is late, so that early entries may explain it.
  is_late = side == :bank and @bank_opening != 1000
  closing = Row { place: Place { file: side.name, line: 0 }, date: club_year.date(80) }
  opening = Row {
    ..closing,
    date: club_year.date(if is_late { 30 } else { 0 }),
    balance: if is_late { @bank_opening } else { 1000 },
  }

  written = @rows.filter(row => row.place.file == side.name).sorted_by(row => row.date)
  records.cashbook(File { name: side.name, rows: [opening] + written + [closing] })
}

pub fn Muddle.items(self) -> List<Item> { items.of(@record(:cashbook), @record(:bank)) }

pub fn Muddle.analyzed(self, decided: Decisions = Decisions {}) -> Analysis {
  analysis.of(@record(:cashbook), @record(:bank), decided)
}

// Each match but the confirmed ones, with its rows' places.
pub fn matches(found: Analysis) -> List<Text> {
  found.matches
    .filter(each => each.basis != :confirmed)
    .map(each => "{each.basis.name}: {places(found, each.ids)}")
}

pub fn places(found: Analysis, ids: [Int]) -> Text {
  ids.map(id => "{found.item(id).row.place}").join(" ")
}
