import random { Rng }
import ./analysis { Analysis }
import ./club_year
import ./money { Money }
import ./rows { File, Place, Row }
import ./samples

// Last year's lines and this year's have the same few words, numbers and amounts.
fn line(edit rng: Rng, side: Side, day: Int) -> Row {
  words = if side == :bank { ["DEPOSIT", "TFR ABEL", "CHQ"] } else { ["Fee Abel", "Chen", "Rope"] }
  kind = rng.below(3)
  Row {
    place: Place { file: side.name, line: 0 },
    date: club_year.date(day),
    description: words[kind],
    reference: ["", "502"][rng.below(2)],
    amount: Money([30, 30, 60][rng.below(3)] * if kind == 2 { -1 } else { 1 }),
  }
}

// Up to four lines, dated from one day to another.
fn lines(edit rng: Rng, side: Side, first: Int, last: Int) -> List<Row> {
  days = List.filled_by(rng.below(5), _ => rng.between(first, last)).sorted()
  days.map(day => line(edit rng, side, day))
}

fn opening_row(side: Side, day: Int, balance: Money) -> Row {
  place = Place { file: side.name, line: 0 }
  Row { place, date: club_year.date(day), description: "Opening balance", balance }
}

fn total(written: [Row]) -> Money { written.sum(row => row.amount) }

// The cashbook opens at 1,000.00 on day 0, below what's listed. The bank differs from that by just
// those items, once it has taken in `last_year`.
fn analyzed(edit rng: Rng, listed: [Row], last_year: [Row]) -> Analysis {
  // With no later date, the cashbook could be newest first, and then nothing would be listed.
  this_year = lines(edit rng, :cashbook, 0, 9) + [line(edit rng, :cashbook, 9)]
  book = listed + [opening_row(:cashbook, 0, 1000)] + this_year
  start = opening_row(:bank, -60, 1000 - total(listed) - total(last_year))
  statement = [start] + last_year + lines(edit rng, :bank, 1, 9)
  samples.analyzed(File { name: "cashbook", rows: book }, File { name: "bank", rows: statement })
}

// The rows that cleared with the openings, if those agree.
fn with_openings(found: Analysis) -> List<Row>? {
  group = try found.matches.first_where(each => each.basis == :opening)
  group.ids.map(id => found.item(id)).filter(item => item.kind == :entry).map(item => item.row)
}

test "whatever is listed, just the bank's lines from before the opening row clear with it" {
  var rng = random.new(each(0..2000))
  (listed, last_year) = (lines(edit rng, :cashbook, -50, -1), lines(edit rng, :bank, -50, -1))
  expect with_openings(analyzed(edit rng, listed, last_year)) == last_year
}

test "the openings agree if the bank only reaches that balance on the opening row's date" {
  var rng = random.new(each(0..2000))
  listed = lines(edit rng, :cashbook, -1, 0) + [line(edit rng, :cashbook, 0)]
  last_year = lines(edit rng, :bank, -50, -1) + lines(edit rng, :bank, 0, 0)
  expect with_openings(analyzed(edit rng, listed, last_year)) is some(cleared)
    and total(cleared) == total(last_year)
}

test "a bank line on the opening row's date goes to that day's entry, if it has one" {
  (amount, expected) = each(("30", "name: Abel, TFR ABEL"), ("12", ""))
  entry = "01-01,,Abel,{amount}"
  bank = ["01-01,,Opening balance,970", "01-01,,TFR ABEL,30"]
  expect samples.matches([entry], bank).join("") == expected
  expect samples.advice([entry], bank).any(text => text.contains("opens")) == (amount == "30")
}

test "two of last year's lines that are apart don't both clear with the openings" {
  bank = ["01-05,,Gift,30", "01-06,,Gas,-30"]
  expect samples.advice(["02-01,,Opening balance,1000"], bank) == []
  expect samples.advice(["02-01,,Opening balance,1000"], bank, ["apart: Gift, Gas"]).size == 2
}
