// The cashbook, or all of the bank's statements, as one record with checked balances.
import ./balances { Running }
import ./joining { has_lines_of, is_copy, rows_of, share_no_day }
import ./row_order { closes_at_top, may_be_reordered, opens_at_bottom }
import ./rows { BadRecord, File, Row }

// The rows are in the order in which the balance runs. `repeated_count` is how many receipts and
// payments were left out, since another statement has them too.
pub type Record {
  pub readonly rows: List<Row>,
  pub readonly running: Running,
  pub readonly repeated_count: Int = 0,
} where rows.size > 0 and running.discrepancies.size == rows.size
  claim @rows.any(row => row.balance is not none)
  claim balances.adds_up(@rows, @running) and balances.has_no_stray_discrepancy(@rows, @running)

// The first row that states a balance.
pub fn Record.first_stated(self) -> Row {
  claim never panics

  @rows.first_where(row => row.balance is not none) else panic("a record states a balance")
}

// The balance at the end of a day: the opening one, with every amount and discrepancy dated by
// then.
pub spec fn Record.cents_on(self, day: Int) -> Int {
  @running.opening.units + range_list(0, @rows.size).sum(at => @moved_by(at, day))
}

pub spec fn Record.moved_by(self, at: Int, day: Int) -> Int {
  is_counted = 0 <= at < @rows.size and @rows[at].date.day_number() <= day
  if is_counted { @rows[at].amount.units + @running.discrepancies[at].units } else { 0 }
}

// Whether a row is the last up to a day, with no later one above it and no earlier one below.
pub spec fn Record.closes(self, at: Int, day: Int) -> Bool {
  0 <= at < @rows.size
    and every other, row in @rows { (row.date.day_number() <= day) == (other <= at) }
}

// The balance that's written beside a day's last row is that day's balance.
pub proof fn written_balance_stands(record: Record, at: Int, day: Int) {
  about record.closes(at, day)

  require record.closes(at, day)

  claim if record.rows[at].balance is some(written) { record.cents_on(day) == written.units }

  prove every count in 0..=at + 1 {
    range_list(0, count).sum(other => record.moved_by(other, day))
      == record.rows[..count].sum(row => row.amount).units
        + record.running.discrepancies[..count].sum().units
  }

  prove every count in at + 1..=record.rows.size {
    range_list(0, count).sum(other => record.moved_by(other, day))
      == range_list(0, at + 1).sum(other => record.moved_by(other, day))
  }
}

pub fn cashbook(file: File) -> Record {
  claim fails == file.rows.all(row => row.balance is none)

  // Every row is kept just once. They stay in their order unless the dates run backward, or the
  // file closes at the top or opens at the bottom.
  claim if succeeds { is_permutation(result.rows, file.rows) }
  claim if succeeds and not may_be_reordered(file.rows) { result.rows == file.rows }

  // A closing row at the top, with no later date below it, is that day's balance.
  claim if succeeds and closes_at_top(file.rows) and file.rows[0].balance is some(written) {
    result.cents_on(file.rows[0].date.day_number()) == written.units
  }

  // An opening row at the bottom, with no earlier date above it, comes first.
  claim if succeeds and opens_at_bottom(file.rows) { result.rows.first() == file.rows.last() }

  record = checked(file.name, row_order.oldest_first(file.rows, :cashbook))
  spec (last, day) = (record.rows.size - 1, file.rows[0].date.day_number())
  prove if closes_at_top(file.rows) {
    record.closes(last, day) and record.rows[last] == file.rows[0]
  }

  record
}

// Joins statements that are given in any order, and may overlap.
pub fn bank(statements: [File]) -> Record {
  require statements.size > 0
  claim if succeeds { result.running.discrepancies.all(each => each == 0) }

  // Unless two statements share a day, every row of every statement is kept just once.
  claim if succeeds and share_no_day(statements) {
    is_permutation(result.rows, rows_of(statements))
  }

  // However they overlap, a receipt or a payment is only left out if one of its date and amount is
  // kept, and then it's counted.
  claim if succeeds { has_lines_of(result.rows, statements) }
  claim if succeeds {
    result.rows.count(row => row.amount != 0) + result.repeated_count
      == statements.sum(file => file.rows.count(row => row.amount != 0))
  }

  record = checked(statements[0].name, joining.joined(joining.without_copies(statements)))
  balances.refuse_discrepancies(record.rows, record.running)
  given_count = statements.sum(file => entry_count(file.rows))
  Record { ..record, repeated_count: given_count - entry_count(record.rows) }
}

// Giving a statement that has a balance again, anywhere after the first time, changes no row and
// no balance.
pub proof fn copy_changes_nothing(before: [File], again: File, after: [File]) {
  require is_copy(again, before), before.size + after.size < Size.max_items()
  claim if bank(before + after) returns once and bank(before + [again] + after) returns twice {
    twice.rows == once.rows and twice.running == once.running
  }

  joining.copy_is_left_out(before, again, after)
}

fn entry_count(record: [Row]) -> Int { record.count(row => row.amount != 0) }

fn checked(name: Str, take all_rows: List<Row>) -> Record {
  running = balances.check(all_rows) else fail BadRecord {
    message: "{name}: no balance is given: add a Balance column, or an \"Opening balance\" row",
  }

  Record { rows: all_rows, running }
}
