// Everything that makes up either balance: the two opening balances, the entries, and the
// discrepancies in the cashbook's running balance. An item is known by its position in the list of
// all items.
import time { Date, DayNumber }
import ./money { Money }
import ./records { Record }
import ./rows { Row, Side }

pub type Kind = opening | entry | discrepancy

// `day` is the first day on which `amount` is part of its side's balance.
pub data Item { side: Side, kind: Kind, row: Row, day: DayNumber, amount: Money }

// How much the item adds to the bank's balance less the cashbook's.
pub fn Item.effect(self) -> Money {
  if @side == :bank { @amount } else { -@amount }
}

pub fn Item.date(self) -> Date { Date.from_day_number(@day) }

// Lists both records' items by date. Both opening balances count from the earliest date in either.
pub fn of(cashbook: Record, bank: Record) -> List<Item> {
  // Each opening balance, entry and discrepancy is there just once, on its own day, and nothing
  // else is.
  spec first = opening_day(cashbook, bank)
  claim is_permutation(result, due(cashbook, :cashbook, first) + due(bank, :bank, first))

  // So each side's items come to its record's balance, on every day.
  claim every day: Int {
    if day >= first {
      cents_on(result, :cashbook, day) == cashbook.cents_on(day)
        and cents_on(result, :bank, day) == bank.cents_on(day)
    }
  }

  start = opening_day(cashbook, bank)
  in_cashbook = of_side(cashbook, :cashbook, start)
  at_bank = of_side(bank, :bank, start)
  prove every day: Int, side: Side {
    cents_on(in_cashbook + at_bank, side, day)
      == cents_on(in_cashbook, side, day) + cents_on(at_bank, side, day)
  }

  spec unsorted = in_cashbook + at_bank
  by_date = (in_cashbook + at_bank).sorted_by(item => item.day)

  // Sorting changes no balance. The proof is slow without this step.
  prove every day: Int, side: Side {
    cents_on(by_date, side, day) == cents_on(unsorted, side, day)
  }

  by_date
}

// The items that a record has to give.
pub spec fn due(record: Record, side: Side, start: DayNumber) -> [Item] {
  [
    Item {
      side,
      kind: :opening,
      row: record.first_stated(),
      day: start,
      amount: record.running.opening,
    },
  ] + range_list(0, record.rows.size).flat_map(at => due_from_row(record, side, at))
}

spec fn due_from_row(record: Record, side: Side, at: Int) -> List<Item> {
  if not (0 <= at < record.rows.size) { return [] }
  row = record.rows[at]
  entry = Item { side, kind: :entry, row, day: row.date.day_number(), amount: row.amount }
  discrepancy = Item { ..entry, kind: :discrepancy, amount: record.running.discrepancies[at] }
  (if entry.amount == 0 { [] } else { [entry] })
    + if discrepancy.amount == 0 { [] } else { [discrepancy] }
}

pub spec fn cents_on(listed: [Item], side: Side, day: Int) -> Int {
  listed.sum(item => if item.side == side and item.day <= day { item.amount.units } else { 0 })
}

// The earliest date in either record.
pub fn opening_day(cashbook: Record, bank: Record) -> DayNumber {
  claim never panics
  claim every row in cashbook.rows + bank.rows { result <= row.date.day_number() }
  claim any row in cashbook.rows + bank.rows { result == row.date.day_number() }

  min(first_day(cashbook), first_day(bank))
}

fn first_day(record: Record) -> DayNumber {
  record.rows.map(row => row.date.day_number()).min() else panic("a record has a row")
}

fn of_side(record: Record, side: Side, start: DayNumber) -> List<Item> {
  claim result == due(record, side, start)
  claim every day: Int, other: Side {
    if day >= start {
      cents_on(result, other, day) == if other == side { record.cents_on(day) } else { 0 }
    }
  }

  stated = record.first_stated()
  var found: List<Item> = [
    Item { side, kind: :opening, row: stated, day: start, amount: record.running.opening },
  ]

  spec opening = found
  for at, row in record.rows {
    invariant found
      == opening + range_list(0, at).flat_map(earlier => due_from_row(record, side, earlier))
    invariant every day: Int, other: Side {
      if day >= start {
        cents_on(found, other, day)
          == if other == side {
            record.running.opening.units
              + range_list(0, at).sum(earlier => record.moved_by(earlier, day))
          } else {
            0
          }
      }
    }

    day = row.date.day_number()
    discrepancy = record.running.discrepancies[at]
    if row.amount != 0 {
      found.push(Item { side, kind: :entry, row, day, amount: row.amount })
    }

    if discrepancy != 0 {
      found.push(Item { side, kind: :discrepancy, row, day, amount: discrepancy })
    }
  }

  found
}
