// Checks a record's running balances. The report calls a discrepancy "a slip in the running
// balance", but in the code a slip is always a paying-in slip.
import ./money { Money }
import ./rows { BadRecord, Row, bad_line }

// There's a discrepancy for each row: how much more its balance moved than the amounts explain. A
// discrepancy is counted once, where it's made, though it stays in every later balance.
pub data Running { opening: Money, discrepancies: List<Money> }

// Every written balance is the opening balance, plus the amounts and the discrepancies up to its
// row.
pub spec fn adds_up(record: [Row], running: Running) -> Bool {
  running.discrepancies.size == record.size and every at, row in record {
    if row.balance is some(written) {
      written
        == running.opening
          + record[..at + 1].sum(earlier => earlier.amount)
          + running.discrepancies[..at + 1].sum()
    }
  }
}

// A discrepancy is only ever found between two written balances.
pub spec fn has_no_stray_discrepancy(record: [Row], running: Running) -> Bool {
  running.discrepancies.size == record.size and every at, row in record {
    if row.balance is none or record[..at].all(earlier => earlier.balance is none) {
      running.discrepancies[at] == 0
    }
  }
}

// A balance that isn't the one before it plus the amounts in between has a discrepancy of just the
// difference, and one that's right has none.
pub proof fn wrong_balance_is_found(record: [Row], running: Running, previous: Int, at: Int) {
  require adds_up(record, running), has_no_stray_discrepancy(record, running)
  require 0 <= previous < at < record.size
  require every between in previous + 1..at { record[between].balance is none }
  claim if record[previous].balance is some(before) and record[at].balance is some(written) {
    running.discrepancies[at]
      == written - before - record[previous + 1..at + 1].sum(row => row.amount)
  }

  prove every count in previous + 1..=at {
    running.discrepancies[..count].sum() == running.discrepancies[..previous + 1].sum()
  }
}

// Returns none if no row states a balance. The first one that's stated is taken as right, and the
// opening balance is worked back from it.
pub fn check(record: [Row]) -> Running? {
  claim (result is none) == record.all(row => row.balance is none)
  claim if result is some(running) { adds_up(record, running) }
  claim if result is some(running) { has_no_stray_discrepancy(record, running) }

  first = try record.find_where(row => row.balance is not none)
  first_balance = record[first].balance else panic("that row was found by its balance")
  opening = first_balance - record[..first + 1].sum(row => row.amount)
  var balance = opening, discrepancies = List<Money>()
  for done, row in record {
    // Each row so far has its discrepancy, and the balance takes them in.
    invariant discrepancies.size == done
    invariant balance
      == opening + record[..done].sum(earlier => earlier.amount) + discrepancies.sum()

    // Up to the first written balance, it's just the amounts.
    invariant if done <= first { discrepancies.sum() == 0 }

    // A discrepancy is only found at a written balance after the first.
    invariant every at in 0..done {
      if at <= first or record[at].balance is none { discrepancies[at] == 0 }
    }

    invariant every at in 0..done {
      if record[at].balance is some(written) {
        written
          == opening
            + record[..at + 1].sum(earlier => earlier.amount)
            + discrepancies[..at + 1].sum()
      }
    }

    expected = balance + row.amount
    balance = row.balance else expected
    discrepancies.push(balance - expected)
  }

  Running { opening, discrepancies }
}

// A bank's own sums are right, so a discrepancy in its statements means that lines are missing,
// repeated or mistyped, and every pairing after it would be in doubt.
pub fn refuse_discrepancies(record: [Row], running: Running) {
  if running.discrepancies.find_where(discrepancy => discrepancy != 0) is some(at) {
    fail wrong_balance(record[at], running.discrepancies[at])
  }
}

pub fn wrong_balance(row: Row, discrepancy: Money) -> BadRecord {
  bad_line(
    row.place,
    "the balance is {money.above_or_below(discrepancy)} what the lines before it add up to: a "
      + "line or a statement is missing, repeated or mistyped",
  )
}
