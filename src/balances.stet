// Checks a record's running balances.
import ./money { Money }
import ./rows { BadRecord, Row, bad_line }

// There's a slip for each row: how much more its balance moved than the amounts explain. A slip is
// counted once, where it's made, though it stays in every later balance.
pub data Running { opening: Money, slips: List<Money> }

// Every written balance is the opening balance, plus the amounts and the slips up to its row.
pub spec fn adds_up(record: [Row], running: Running) -> Bool {
  running.slips.size == record.size and every at, row in record {
    if row.balance is some(written) {
      written
        == running.opening
          + record[..at + 1].sum(earlier => earlier.amount)
          + running.slips[..at + 1].sum()
    }
  }
}

// A slip is only ever found between two written balances.
pub spec fn has_no_stray_slip(record: [Row], running: Running) -> Bool {
  running.slips.size == record.size and every at, row in record {
    if row.balance is none or record[..at].all(earlier => earlier.balance is none) {
      running.slips[at] == 0
    }
  }
}

// A balance that isn't the one before it plus the amounts in between has a slip of just the
// difference, and one that's right has none.
pub proof fn wrong_balance_is_a_slip(record: [Row], running: Running, previous: Int, at: Int) {
  require adds_up(record, running), has_no_stray_slip(record, running)
  require 0 <= previous < at < record.size
  require every between in previous + 1..at { record[between].balance is none }
  claim if record[previous].balance is some(before) and record[at].balance is some(written) {
    running.slips[at] == written - before - record[previous + 1..at + 1].sum(row => row.amount)
  }

  prove every count in previous + 1..=at {
    running.slips[..count].sum() == running.slips[..previous + 1].sum()
  }
}

// Returns none if no row states a balance. The first one that's stated is taken as right, and the
// opening balance is worked back from it.
pub fn check(record: [Row]) -> Running? {
  claim (result is none) == record.all(row => row.balance is none)
  claim if result is some(running) { adds_up(record, running) }
  claim if result is some(running) { has_no_stray_slip(record, running) }

  first = try record.find_where(row => row.balance is not none)
  first_balance = record[first].balance else panic("that row was found by its balance")
  opening = first_balance - record[..first + 1].sum(row => row.amount)
  var balance = opening, slips = List<Money>()
  for done, row in record {
    // Each row so far has its slip, and the balance takes them in.
    invariant slips.size == done
    invariant balance == opening + record[..done].sum(earlier => earlier.amount) + slips.sum()

    // Up to the first written balance, it's just the amounts.
    invariant if done <= first { slips.sum() == 0 }

    // A slip is only found at a written balance after the first.
    invariant every at in 0..done {
      if at <= first or record[at].balance is none { slips[at] == 0 }
    }

    invariant every at in 0..done {
      if record[at].balance is some(written) {
        written == opening + record[..at + 1].sum(earlier => earlier.amount) + slips[..at + 1].sum()
      }
    }

    expected = balance + row.amount
    balance = row.balance else expected
    slips.push(balance - expected)
  }

  Running { opening, slips }
}

// A bank's own sums are right, so a slip in its statements means that lines are missing, repeated
// or mistyped, and every pairing after it would be in doubt.
pub fn refuse_slips(record: [Row], running: Running) {
  if running.slips.find_where(slip => slip != 0) is some(at) {
    fail wrong_balance(record[at], running.slips[at])
  }
}

pub fn wrong_balance(row: Row, slip: Money) -> BadRecord {
  bad_line(
    row.place,
    "the balance is {money.above_or_below(slip)} what the lines before it add up to: a line or a "
      + "statement is missing, repeated or mistyped",
  )
}
