// Joins the bank's statements end to end. back_dating.stet finds those that only seem to overlap,
// and overlaps.stet merges those that really do.
import time { Date }
import ./back_dating { turn_of }
import ./money { Money }
import ./overlaps { Statement, has_entry, times_in }
import ./row_order
import ./rows { File, Row, bad_line }

pub spec fn rows_of(statements: [File]) -> [Row] { statements.flat_map(file => file.rows) }

spec fn reaches(written: [Row], day: Date) -> Bool {
  written.any(row => row.date <= day) and written.any(row => row.date >= day)
}

pub spec fn share_no_day(statements: [File]) -> Bool {
  every day: Date { statements.count(file => reaches(file.rows, day)) <= 1 }
}

// No row is made up or used twice, and money moves by the same amounts on the same dates.
pub spec fn has_lines_of(record: [Row], statements: [File]) -> Bool {
  (every row: Row {
    times_in(record, row) <= statements.sum(file => times_in(file.rows, row))
  })
    and every date: Date, amount: Money {
      has_entry(record, date, amount) == statements.any(file => has_entry(file.rows, date, amount))
    }
}

spec fn are_copies(a: [Row], b: [Row]) -> Bool {
  a.size == b.size and every at, row in a { Row { ..row, place: b[at].place } == b[at] }
}

// Whether a statement has a balance, and was given before under any name.
pub spec fn is_copy(file: File, before: [File]) -> Bool {
  file.rows.any(row => row.balance is not none)
    and before.any(earlier => are_copies(earlier.rows, file.rows))
}

pub spec fn originals(files: [File]) -> [File] {
  last = files.last() else return []
  before = files[..files.size - 1]
  if is_copy(last, before) { originals(before) } else { originals(before) + [last] }
}

pub fn without_copies(statements: [File]) -> List<File> {
  claim result == originals(statements)
  claim if share_no_day(statements) { result == statements }
  claim every record: List<Row> {
    if has_lines_of(record, result) { has_lines_of(record, statements) }
  }

  var kept = List<File>()
  for at, file in statements {
    invariant kept == originals(statements[..at])
    invariant if share_no_day(statements) { kept == statements[..at] }
    invariant every row: Row {
      kept.sum(each => times_in(each.rows, row))
        <= statements[..at].sum(each => times_in(each.rows, row))
    }

    invariant every date: Date, amount: Money {
      kept.any(each => has_entry(each.rows, date, amount))
        == statements[..at].any(each => has_entry(each.rows, date, amount))
    }

    is_repeat = statements[..at].any(earlier => read_alike(earlier.rows, file.rows))
    if not (is_repeat and has_balance(file.rows)) { kept.push(file) }
  }

  kept
}

fn read_alike(a: [Row], b: [Row]) -> Bool {
  claim result == are_copies(a, b)

  if a.size != b.size { return false }
  for at, row in a {
    if Row { ..row, place: b[at].place } != b[at] { return false }
  }

  true
}

pub fn joined(files: [File]) -> List<Row> {
  claim if succeeds { has_lines_of(result, files) }
  claim if succeeds and share_no_day(files) { is_permutation(result, rows_of(files)) }

  statements = by_date(files)
  for at, later in statements {
    earlier = statements[..at].last_where(other => overlap_blindly(other, later)) else continue
    fail bad_line(
      later.rows[0].place,
      "this overlaps {earlier.name()}, which runs to {earlier.span.last}",
    )
  }

  prove every row: Row {
    rows_of(files).count_of(row) == files.sum(file => file.rows.count_of(row))
  } by {
    count_in_files(files, row)
  }

  breaks = back_dating.breaks(statements)
  end_to_end(statements.sorted_by(each => (turn_of(each, breaks), each.span.first)), breaks)
}

// Whether the statements have the files' rows, and cover no day more often than they do.
spec fn stand_for(statements: [Statement], files: [File]) -> Bool {
  (every row: Row {
    statements.sum(each => each.rows.count_of(row)) == files.sum(file => file.rows.count_of(row))
      and statements.sum(each => times_in(each.rows, row))
        == files.sum(file => times_in(file.rows, row))
  })
    and (every date: Date, amount: Money {
      statements.any(each => has_entry(each.rows, date, amount))
        == files.any(file => has_entry(file.rows, date, amount))
    })
    and every day: Date {
      statements.count(each => each.span.first <= day <= each.span.last)
        <= files.count(file => reaches(file.rows, day))
    }
}

// The statements that have any rows, by their first days and then their last.
fn by_date(files: [File]) -> List<Statement> {
  claim stand_for(result, files)
  claim every each in result { each.span.first <= each.span.last }
  claim every at in 1..result.size { result[at - 1].span.first <= result[at].span.first }

  var statements = List<Statement>()
  for position, file in files {
    invariant stand_for(statements, files[..position])
    invariant every each in statements { each.span.first <= each.span.last }

    if file.rows.is_empty() { continue }
    in_order = row_order.oldest_first(file.rows, :bank)
    proof same_entries(in_order, file.rows)
    statements.push(Statement.of(position, in_order))
  }

  statements.sorted_by(statement => (statement.span.first, statement.span.last))
}

// Merges those that share days, and leaves the others as they are.
fn end_to_end(statements: [Statement], breaks: [Date]) -> List<Row> {
  proved require every each in statements { each.span.first <= each.span.last }
  proved require every at in 1..statements.size {
    if turn_of(statements[at - 1], breaks) == turn_of(statements[at], breaks) {
      statements[at - 1].span.first <= statements[at].span.first
    }
  }

  spec are_apart = every day: Date {
    statements.count(each => each.span.first <= day <= each.span.last) <= 1
  }

  claim if succeeds { overlaps.are_merged(result, statements) }
  claim if succeeds and are_apart {
    every row: Row {
      result.count_of(row) == statements.sum(each => each.rows.count_of(row))
    }
  }

  var all_rows = List<Row>(), start = 0
  while start < statements.size {
    invariant 0 <= start <= statements.size and overlaps.are_merged(all_rows, statements[..start])
    invariant if are_apart {
      every row: Row {
        all_rows.count_of(row) == statements[..start].sum(each => each.rows.count_of(row))
      }
    }

    end = start + linked_count(statements[start..], breaks)
    if end == start + 1 {
      all_rows.extend(statements[start].rows)
    } else {
      spec day = statements[start + 1].span.first
      prove statements.count(each => each.span.first <= day <= each.span.last) >= 2
      all_rows.append(overlaps.merged(statements[start..end], all_rows))
    }

    start = end
  }

  all_rows
}

// How many statements are linked to the first by days that they share, if that has a balance.
fn linked_count(statements: [Statement], breaks: [Date]) -> Int {
  require statements.size > 0
  claim 1 <= result <= statements.size
  claim if result > 1 {
    statements[1].span.first <= statements[0].span.last
      and turn_of(statements[1], breaks) == turn_of(statements[0], breaks)
  }

  if not has_balance(statements[0].rows) { return 1 }
  var last = statements[0].span.last
  turn = turn_of(statements[0], breaks)
  for at in 1..statements.size {
    if statements[at].span.first > last or turn_of(statements[at], breaks) != turn { return at }
    last = max(last, statements[at].span.last)
  }

  statements.size
}

// If a line may be in both statements, it takes a balance in each to tell.
fn overlap_blindly(earlier: Statement, later: Statement) -> Bool {
  (last, first) = (earlier.span.last, later.span.first)
  if last < first or (has_balance(earlier.rows) and has_balance(later.rows)) { return false }
  first < last
    or earlier.name() == later.name()
    or amounts_on(earlier.rows, last).has_any(amounts_on(later.rows, last))
}

fn has_balance(statement: [Row]) -> Bool { statement.any(row => row.balance is not none) }

fn amounts_on(statement: [Row], date: Date) -> Set<Money> {
  Set.of(statement.filter(row => row.date == date and row.amount != 0).map(row => row.amount))
}

proof fn same_entries(a: [Row], b: [Row]) {
  require is_permutation(a, b)
  claim every row: Row {
    times_in(a, row) == times_in(b, row) and a.count_of(row) == b.count_of(row)
  }

  claim every date: Date, amount: Money { has_entry(a, date, amount) == has_entry(b, date, amount) }
  claim every day: Date { reaches(a, day) == reaches(b, day) }
}

proof fn count_in_files(files: [File], row: Row) {
  claim rows_of(files).count_of(row) == files.sum(file => file.rows.count_of(row))
}

pub proof fn copy_is_left_out(before: [File], again: File, after: [File]) {
  require is_copy(again, before)
  claim originals(before + [again] + after) == originals(before + after)

  if after.size > 0 { copy_is_left_out(before, again, after[..after.size - 1]) }
}
