// Puts the cashbook, or all of the bank's statements, together as one record with checked balances.
import ./balances { Running }
import ./money
import ./rows { BadRecord, Row, bad_line }

pub data File { name: Text, rows: List<Row> }

// The rows are in the order in which the balance runs.
pub data Record { rows: List<Row>, running: Running }
  where rows.size > 0 and running.slips.size == rows.size

// The first row that states a balance.
pub fn Record.first_stated(self) -> Row {
  @rows.first_where(row => row.balance is not none) else panic("a record states a balance")
}

pub fn cashbook(file: File) -> Record { checked(file.name, oldest_first(file.rows)) }

// Joins statements that are given in any order. A bank's own sums are right, so a slip here means
// that lines are missing, repeated or mistyped, and every pairing after it would be in doubt.
pub fn bank(statements: [File]) -> Record {
  require statements.size > 0
  claim if succeeds { result.running.slips.all(slip => slip == 0) }

  record = checked(statements[0].name, joined(statements))
  if record.running.slips.find_where(slip => slip != 0) is some(at) {
    fail bad_line(
      record.rows[at].place,
      "the balance is {money.above_or_below(record.running.slips[at])} what the lines before it "
        + "add up to: a line or a statement is missing, repeated or mistyped",
    )
  }

  record
}

fn checked(name: Str, take all_rows: List<Row>) -> Record {
  running = balances.check(all_rows) else fail BadRecord {
    message: "{name}: no balance is given: add a Balance column, or an \"Opening balance\" row",
  }

  Record { rows: all_rows, running }
}

fn joined(statements: [File]) -> List<Row> {
  var parts = statements.map(file => oldest_first(file.rows)).filter(part => not part.is_empty())
  parts.sort_by(part => (part[0].date, part[part.size - 1].date))
  for at in 1..parts.size {
    last = parts[at - 1][parts[at - 1].size - 1]
    first = parts[at][0]
    if first.date < last.date or first.place.file == last.place.file {
      fail bad_line(first.place, "this overlaps {last.place.file}, which runs to {last.date}")
    }
  }

  parts.flat_map(part => part)
}

// Many banks list the newest day first, with each day's lines in either order.
fn oldest_first(written: [Row]) -> List<Row> {
  backwards = written.reversed()
  if not backwards.map(row => row.date).is_sorted() { return written }
  by_date = written.sorted_by(row => row.date)
  readings = if by_date == written { [by_date, backwards] } else { [backwards, by_date] }
  if slip_count(readings[1]) < slip_count(readings[0]) { readings[1] } else { readings[0] }
}

fn slip_count(record: [Row]) -> Int {
  running = balances.check(record) else return 0
  running.slips.count(slip => slip != 0)
}
