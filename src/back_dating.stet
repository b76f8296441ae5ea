// Finds where statements follow on, though a back-dated line makes them seem to overlap.
import time { Date }
import ./balances
import ./money { Money }
import ./overlaps { Reading, Statement, reading_of }

// The days after which the statements follow on like that. Those that end later share no line with
// those that end by then, and open at their closing balance.
pub fn breaks(by_first_day: [Statement]) -> List<Date> {
  var found = List<Date>()
  if not any_overlap(by_first_day) { return found }
  statements = by_first_day.sorted_by(each => each.span.last)
  starts = unshared_starts(statements)
  for at in 1..starts.size {
    (earlier, later) = (statements[..starts[at]], statements[starts[at]..])
    last = earlier[earlier.size - 1].span.last
    if later.all(each => each.span.first >= last) { continue }

    next = statements[starts[at]..(starts.get(at + 1) else statements.size)]
    first = next.map(each => each.span.first).min()
    closings = earlier.filter(each => each.span.last == last).filter_map(closing_of)
    openings = next.filter(each => each.span.first == first).filter_map(opening_of)
    if openings.any(opening => closings.has(opening)) { found.push(last) }
  }

  found
}

// Statements only overlap if they have the same turn, and otherwise follow on in that order.
pub fn turn_of(statement: Statement, breaks: [Date]) -> Int {
  breaks.count(day => day < statement.span.last)
}

fn any_overlap(by_first_day: [Statement]) -> Bool {
  for at in 1..by_first_day.size {
    if by_first_day[at].span.first < by_first_day[at - 1].span.last { return true }
  }

  false
}

// The positions from which on the statements share no line, nor their last day, with any before.
fn unshared_starts(by_last_day: [Statement]) -> List<Int> {
  var starts = List<Int>(), first_in = Map<Reading, Int>()
  for at, statement in by_last_day {
    var linked = by_last_day.partition_point(each => each.span.last < statement.span.last)
    for row in statement.rows {
      if row.amount != 0 {
        linked = min(linked, first_in.get_or_insert(reading_of(row), at))
      }
    }

    starts.push(at)
    starts.retain(start => start <= linked)
  }

  starts
}

fn opening_of(statement: Statement) -> Money? { balances.check(statement.rows)?.opening }

fn closing_of(statement: Statement) -> Money? {
  running = try balances.check(statement.rows)
  running.opening + statement.rows.sum(row => row.amount) + running.discrepancies.sum()
}
