// Puts the cashbook, or all of the bank's statements, together as one record with checked balances.
import time { Date }
import ./balances { Running }
import ./money { Money }
import ./overlaps { Statement }
import ./rows { BadRecord, Row, bad_line }

pub data File { name: Text, rows: List<Row> }

// The rows are in the order in which the balance runs. `repeated_count` is how many receipts and
// payments were left out, since another statement has them too.
pub type Record {
  pub readonly rows: List<Row>,
  pub readonly running: Running,
  pub readonly repeated_count: Int = 0,
} where rows.size > 0 and running.slips.size == rows.size
  claim @rows.any(row => row.balance is not none)
  claim balances.adds_up(@rows, @running) and balances.has_no_stray_slip(@rows, @running)

// The first row that states a balance.
pub fn Record.first_stated(self) -> Row {
  claim never panics

  @rows.first_where(row => row.balance is not none) else panic("a record states a balance")
}

// The balance at the end of a day: the opening one, with every amount and slip dated by then.
pub spec fn Record.cents_on(self, day: Int) -> Int {
  @running.opening.units + range_list(0, @rows.size).sum(at => @moved_by(at, day))
}

pub spec fn Record.moved_by(self, at: Int, day: Int) -> Int {
  is_counted = 0 <= at < @rows.size and @rows[at].date.day_number() <= day
  if is_counted { @rows[at].amount.units + @running.slips[at].units } else { 0 }
}

// Whether a row is the last up to a day, with no later one above it and no earlier one below.
pub spec fn Record.closes(self, at: Int, day: Int) -> Bool {
  0 <= at < @rows.size
    and every other, row in @rows { (row.date.day_number() <= day) == (other <= at) }
}

// The balance that's written beside a day's last row is that day's balance.
pub proof fn written_balance_stands(record: Record, at: Int, day: Int) {
  about record.closes(at, day)

  require record.closes(at, day)

  claim if record.rows[at].balance is some(written) { record.cents_on(day) == written.units }

  prove every count in 0..=at + 1 {
    range_list(0, count).sum(other => record.moved_by(other, day))
      == record.rows[..count].sum(row => row.amount).units
        + record.running.slips[..count].sum().units
  }

  prove every count in at + 1..=record.rows.size {
    range_list(0, count).sum(other => record.moved_by(other, day))
      == range_list(0, at + 1).sum(other => record.moved_by(other, day))
  }
}

pub fn cashbook(file: File) -> Record {
  claim fails == file.rows.all(row => row.balance is none)

  // Every row is kept just once, and they stay in their order unless the dates run backward.
  claim if succeeds { is_permutation(result.rows, file.rows) }
  claim if succeeds and not runs_backward(file.rows) { result.rows == file.rows }

  checked(file.name, oldest_first(file.rows))
}

spec fn runs_backward(written: [Row]) -> Bool {
  every at in 1..written.size { written[at].date <= written[at - 1].date }
}

spec fn rows_of(statements: [File]) -> [Row] { statements.flat_map(file => file.rows) }

spec fn reaches(written: [Row], day: Date) -> Bool {
  written.any(row => row.date <= day) and written.any(row => row.date >= day)
}

spec fn share_no_day(statements: [File]) -> Bool {
  every day: Date { statements.count(file => reaches(file.rows, day)) <= 1 }
}

// Joins statements that are given in any order, and may overlap.
pub fn bank(statements: [File]) -> Record {
  require statements.size > 0
  claim if succeeds { result.running.slips.all(slip => slip == 0) }

  // Unless two statements share a day, every row of every statement is kept just once.
  claim if succeeds and share_no_day(statements) {
    is_permutation(result.rows, rows_of(statements))
  }

  record = checked(statements[0].name, joined(without_copies(statements)))
  balances.refuse_slips(record.rows, record.running)
  given_count = statements.sum(file => entry_count(file.rows))
  Record { ..record, repeated_count: given_count - entry_count(record.rows) }
}

fn entry_count(record: [Row]) -> Int { record.count(row => row.amount != 0) }

// Leaves out each statement that has a balance and was given before, under any name.
fn without_copies(statements: [File]) -> List<File> {
  var kept = List<File>()
  for file in statements {
    is_copy = has_balance(file.rows) and kept.any(earlier => read_alike(earlier.rows, file.rows))
    if not is_copy { kept.push(file) }
  }

  kept
}

fn read_alike(a: [Row], b: [Row]) -> Bool {
  if a.size != b.size { return false }
  for at, row in a {
    if Row { ..row, place: b[at].place } != b[at] { return false }
  }

  true
}

fn checked(name: Str, take all_rows: List<Row>) -> Record {
  running = balances.check(all_rows) else fail BadRecord {
    message: "{name}: no balance is given: add a Balance column, or an \"Opening balance\" row",
  }

  Record { rows: all_rows, running }
}

fn joined(files: [File]) -> List<Row> {
  each_in_order = files.map(file => oldest_first(file.rows))
  proof same_rows_in_each(each_in_order, files)
  parts = each_in_order.filter(part => not part.is_empty())
  statements = List
    .filled_by(parts.size, at => Statement.of(at, parts[at]))
    .sorted_by(statement => (statement.span.first, statement.span.last))
  for at, later in statements {
    earlier = statements[..at].last_where(other => overlap_blindly(other, later)) else continue
    fail bad_line(
      later.rows[0].place,
      "this overlaps {earlier.name()}, which runs to {earlier.span.last}",
    )
  }

  var all_rows = List<Row>(), start = 0
  while start < statements.size {
    end = start + linked_count(statements[start..])
    all_rows.append(
      if end == start + 1 {
        statements[start].rows
      } else {
        overlaps.merged(statements[start..end], all_rows)
      }
    )

    start = end
  }

  all_rows
}

// How many statements are linked to the first by days that they share, if that has a balance.
fn linked_count(statements: [Statement]) -> Int {
  require statements.size > 0

  if not has_balance(statements[0].rows) { return 1 }
  var last = statements[0].span.last
  for at in 1..statements.size {
    if statements[at].span.first > last { return at }
    last = max(last, statements[at].span.last)
  }

  statements.size
}

// If a line may be in both statements, it takes a balance in each to tell.
fn overlap_blindly(earlier: Statement, later: Statement) -> Bool {
  (last, first) = (earlier.span.last, later.span.first)
  if last < first or (has_balance(earlier.rows) and has_balance(later.rows)) { return false }
  first < last
    or earlier.name() == later.name()
    or amounts_on(earlier.rows, last).has_any(amounts_on(later.rows, last))
}

fn has_balance(statement: [Row]) -> Bool { statement.any(row => row.balance is not none) }

fn amounts_on(statement: [Row], date: Date) -> Set<Money> {
  Set.of(statement.filter(row => row.date == date and row.amount != 0).map(row => row.amount))
}

// Many banks list the newest day first, with each day's lines in either order.
fn oldest_first(written: [Row]) -> List<Row> {
  claim is_permutation(result, written)
  claim if runs_backward(written) {
    every at in 1..result.size { result[at - 1].date <= result[at].date }
  } else {
    result == written
  }

  backwards = written.reversed()
  if not backwards.map(row => row.date).is_sorted() { return written }
  prove every at in 1..written.size { written[at].date <= written[at - 1].date }

  by_date = written.sorted_by(row => row.date)
  readings = if by_date == written { [by_date, backwards] } else { [backwards, by_date] }
  if is_likelier(readings[1], readings[0]) { readings[1] } else { readings[0] }
}

fn is_likelier(reading: [Row], usual: [Row]) -> Bool {
  (slips, usual_slips) = (slip_count(reading), slip_count(usual))
  slips < usual_slips or (slips == 0 and misplaced_count(reading) < misplaced_count(usual))
}

// How many opening rows come after an entry of their day, and closing rows before one.
fn misplaced_count(record: [Row]) -> Int {
  record.chunks_by(row => row.date).sum(day => {
    first = day.find_where(row => row.amount != 0) else return 0
    last = day.find_last_where(row => row.amount != 0) else first
    day[first..].count(row => rows.balance_row(row.description) == :opening)
      + day[..last].count(row => rows.balance_row(row.description) == :closing)
  })
}

fn slip_count(record: [Row]) -> Int {
  running = balances.check(record) else return 0
  running.slips.count(slip => slip != 0)
}

proof fn same_rows_in_each(parts: [List<Row>], statements: [File]) {
  require parts.size == statements.size
  require every at, part in parts { is_permutation(part, statements[at].rows) }
  claim is_permutation(parts.flat_map(part => part), rows_of(statements))

  spec written = statements.map(file => file.rows)
  permutation_flat_map(parts, written, part => part)
  flat_map_same(written, part => part, statements, file => file.rows)
}

proof fn same_rows_in_any_order(a: [List<Row>], b: [List<Row>]) {
  require is_permutation(a, b)
  claim is_permutation(a.flat_map(part => part), b.flat_map(part => part))

  prove every row in a.flat_map(part => part) + b.flat_map(part => part) {
    a.flat_map(part => part).count_of(row) == b.flat_map(part => part).count_of(row)
  } by {
    count_in_parts(a, row)
    count_in_parts(b, row)  // In each list, the row's count is a sum over the parts.

    // The order of the parts doesn't change that sum.
    permutation_sum(a, b, part => part.count_of(row))
  }
}

proof fn count_in_parts(parts: [List<Row>], row: Row) {
  claim parts.flat_map(part => part).count_of(row) == parts.sum(part => part.count_of(row))
}
