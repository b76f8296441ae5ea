// Makes up a hiking club's year, in which it's known what really happened.
import random { Rng }
import time { Date }
import ./analysis { Analysis }
import ./money { Money }
import ./rows { File, Side }
import ./samples

pub data Event { day: Int, reference: Text = "", description: Text, amount: Money }

// `clears` has the day on which each cashbook entry reaches the bank, which may be next year.
pub data Year {
  cashbook: List<Event> = [],
  clears: List<Int> = [],
  bank: List<Event> = [],
  paid_in_cash: Set<Int> = Set(),
}

pub const days = 365

const members: List<Text> =
  "Abel Baker Chen Diaz Evans Fox Gray Haas Ito Jones King Lund Moss Novak".words()
    .map(name => Text(name))

const goods: List<Text> = ["Rope", "Firewood", "Maps", "Paint", "Coach hire", "Printing"]

// `held_over` is the chance that a cash fee misses its deposit, and goes in the next.
pub data Habits { fees_a_week: Int = 2, held_over: F64 = 0.0 }

pub fn new(seed: u64, habits: Habits = Habits {}) -> Year {
  var rng = random.new(seed), year = Year {}
  var cash_box: Money = 0, banking_day = 10, credit_day = 11, cheque = 100
  var held = List<Int>()
  for day in 0..days {
    for _ in 0..habits.fees_a_week {
      if not rng.chance(0.15) { continue }
      cash = year.take_fee(edit rng, day, credit_day)
      if cash > 0 and habits.held_over > 0.0 and rng.chance(habits.held_over) {
        held.push(year.cashbook.size - 1)
        year.clears[year.cashbook.size - 1] = days
      } else {
        cash_box += cash
      }
    }

    if day == banking_day {
      if cash_box > 0 {
        year.bank.push(Event { day: credit_day, description: "DEPOSIT", amount: cash_box })
      }

      cash_box = 0
      banking_day += rng.between(7, 28)
      credit_day = banking_day + rng.between(0, 2)
      for at in replace(edit held, []) {
        cash_box += year.cashbook[at].amount
        year.clears[at] = credit_day
      }
    }

    if rng.chance(0.1) {
      cheque += 1
      year.write_cheque(edit rng, day, cheque)
    }

    if day % 30 == 3 {
      year.add(Event { day, description: "Hut rent", amount: -150 }, day + 1, "SO ESTATE")
    }

    if day % 30 == 28 {
      year.bank.push(Event { day, description: "ACCOUNT FEE", amount: -5 })
    }
  }

  year.bank.retain(line => line.day < days)
  year.bank.sort_by(line => line.day)
  year
}

// Returns what goes into the cash box. Fees are round amounts, so many of them add up alike.
fn Year.take_fee(edit self, edit rng: Rng, day: Int, credit_day: Int) -> Money {
  member = members[rng.below(members.size)]
  fee = Event { day, description: "Hut fee {member}", amount: Money(12 * rng.between(1, 8)) }
  if rng.chance(0.25) {
    @add(fee, day + rng.between(0, 2), "TFR {member}")
    return 0
  }

  @paid_in_cash.add(@cashbook.size)
  @cashbook.push(fee)
  @clears.push(credit_day)
  fee.amount
}

fn Year.write_cheque(edit self, edit rng: Rng, day: Int, number: Int) {
  amount = Money.units(-rng.between(1000, 30_000))
  entry = Event { day, reference: "{number}", description: goods[rng.below(goods.size)], amount }
  wait = if rng.chance(0.2) { rng.between(30, 250) } else { rng.between(2, 20) }
  @add(entry, day + wait, "CHQ 000{number}")
}

fn Year.add(edit self, entry: Event, clears: Int, at_bank: Str) {
  @cashbook.push(entry)
  @clears.push(clears)
  @bank.push(Event { day: clears, description: at_bank, amount: entry.amount })
}

pub fn date(day: Int) -> Date { Date.from_day_number(20_454 + day) }

// The events by date, after an opening balance of 5,000.00.
pub fn lines_of(events: [Event]) -> List<Text> {
  var lines: List<Text> = ["{date(0)},,,,5000"], balance: Money = 5000
  for event in events.sorted_by(event => event.day) {
    balance += event.amount
    lines.push("{date(event.day)},{event.reference},{event.description},{event.amount},{balance}")
  }

  lines
}

// If the events are in order of date, each one's line is its position plus 3.
pub fn file(events: [Event], side: Side) -> File { samples.file(side.name, lines_of(events), side) }

pub fn analyzed(cashbook: [Event], bank: [Event]) -> Analysis {
  samples.analyzed(file(cashbook, :cashbook), file(bank, :bank))
}
