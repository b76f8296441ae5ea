// Merges statements that share days. The first has a balance, and so has any that may repeat a
// line.
import time { Date }
import unicode
import ./balances
import ./money { Money }
import ./period { Span }
import ./rows { BadRecord, Row, bad_line }

// The rows are in the order in which the balance runs. `position` is among the statements as they
// were given.
pub data Statement { position: Int, rows: List<Row>, span: Span }

pub fn Statement.of(position: Int, take in_order: List<Row>) -> Statement {
  require in_order.size > 0
  claim result.rows == in_order
  claim in_order.any(row => row.date == result.span.first)
  claim in_order.any(row => row.date == result.span.last)
  claim result.span.first <= result.span.last

  span = period.span(in_order.map(row => row.date))
  Statement { position, rows: in_order, span }
}

pub fn Statement.name(self) -> Str { @rows[0].place.file }

// A repeated line has the words and the place that it has in the statement of the lowest rank.
fn Statement.rank(self) -> (Date, Int) { (@span.first, @position) }

// What two lines have in common if they're the same.
pub data Reading {
  date: Date,
  amount: Money,
  description: Text,
  reference: Text,
  other_reference: Text,
}

pub fn reading_of(row: Row) -> Reading {
  Reading {
    date: row.date,
    amount: row.amount,
    description: plain(row.description),
    reference: plain(row.reference),
    other_reference: plain(row.other_reference),
  }
}

fn plain(words: Str) -> Text { unicode.words(unicode.name_key(words)).join(" ") }

// How often a row is there, with its balance or without.
pub spec fn times_in(record: [Row], row: Row) -> Int { record.count(each => is_row(each, row)) }

spec fn is_row(a: Row, b: Row) -> Bool { Row { ..a, balance: none } == Row { ..b, balance: none } }

// Whether money moved, by this amount on this date.
pub spec fn has_entry(record: [Row], date: Date, amount: Money) -> Bool {
  amount != 0 and record.any(row => row.date == date and row.amount == amount)
}

// No row is made up or used twice, and money moves by the same amounts on the same dates.
pub spec fn are_merged(record: [Row], statements: [Statement]) -> Bool {
  (every row: Row {
    times_in(record, row) <= statements.sum(each => times_in(each.rows, row))
  })
    and every date: Date, amount: Money {
      has_entry(record, date, amount) == statements.any(each => has_entry(each.rows, date, amount))
    }
}

// The rows of all the statements, with each repeated line just once. `before` has the rows of
// earlier statements, which may show whose balance is wrong if these don't fit together.
pub fn merged(statements: [Statement], before: [Row]) -> List<Row> {
  require statements.size > 0
  claim if succeeds { are_merged(result, statements) }

  refuse_missing_lines(statements)

  // One that ends on the day when it begins comes before those that go on.
  var waiting = statements.sorted_by(each => {
    (each.span.first, each.span.first < each.span.last, each.position)
  })

  var so_far = Stretch.of(waiting.remove(0)) else panic("the first has a balance")
  while not waiting.is_empty() {
    // What's joined and what's waiting make up the statements.
    invariant every row: Row {
      times_among(so_far.lines, row) + waiting.sum(each => times_in(each.rows, row))
        <= statements.sum(each => times_in(each.rows, row))
    }

    invariant every date: Date, amount: Money {
      (moves(so_far.lines, date, amount) or waiting.any(each => has_entry(each.rows, date, amount)))
        == statements.any(each => has_entry(each.rows, date, amount))
    }

    joined = so_far.join_one_of(waiting) catch e {
      refuse_discrepancies(before + so_far.rows())
      fail e
    }

    _ = waiting.remove(joined)
  }

  so_far.rows()
}

// A statement may have only part of its first and last days, but it has all of those in between.
fn refuse_missing_lines(statements: [Statement]) {
  // Each line is numbered among those that read like it in its statement.
  var held = List.filled(statements.size, Map<Reading, Int>()), lines = Map<(Reading, Int), Row>()
  by_rank = statements.sorted_by(statement => statement.rank())
  for at, statement in by_rank {
    for row in statement.rows {
      if row.amount == 0 { continue }
      reading = reading_of(row)
      edit count = held[at].get_or_insert(reading, 0)
      count += 1
      _ = lines.get_or_insert((reading, count), row)
    }
  }

  for line in lines.entry_list().sorted_by(line => line.value.date) {
    ((reading, number), row) = (line.key, line.value)
    for at, other in by_rank {
      if other.span.first < row.date < other.span.last and (held[at].get(reading) else 0) < number {
        fail bad_line(row.place, "{other.name()} overlaps this date, but hasn't got this line")
      }
    }
  }
}

type Line { row: Row, reading: Reading, rank: (Date, Int) }
  claim @reading.date == @row.date and @reading.amount == @row.amount

spec fn times_among(lines: [Line], row: Row) -> Int { lines.count(line => is_row(line.row, row)) }

spec fn moves(lines: [Line], date: Date, amount: Money) -> Bool {
  amount != 0 and lines.any(line => line.row.date == date and line.row.amount == amount)
}

// Whether `all` has no rows but those of `a` and `b`, none twice, and each of their amounts.
spec fn has_lines_of_both(all: [Line], a: [Line], b: [Line]) -> Bool {
  (every row: Row {
    times_among(all, row) <= times_among(a, row) + times_among(b, row)
  })
    and every date: Date, amount: Money {
      moves(all, date, amount) == (moves(a, date, amount) or moves(b, date, amount))
    }
}

// The same, where `record` has the second set of rows.
spec fn takes_in(after: [Line], before: [Line], record: [Row]) -> Bool {
  (every row: Row {
    times_among(after, row) <= times_among(before, row) + times_in(record, row)
  })
    and every date: Date, amount: Money {
      moves(after, date, amount) == (moves(before, date, amount) or has_entry(record, date, amount))
    }
}

spec fn are_alike(repeats: [Repeat], earlier: [Line], later: [Line]) -> Bool {
  every each in repeats {
    0 <= each.earlier < earlier.size
      and 0 <= each.later < later.size
      and earlier[each.earlier].reading == later[each.later].reading
  }
}

// The lines of one statement or of several, and the balance before them.
type Stretch { opening: Money, span: Span, lines: List<Line> }

// The positions of one line in an earlier stretch and in a later one, and whether it has the same
// balance in both.
data Repeat { earlier: Int, later: Int, is_in_step: Bool }

fn lines_of(statement: Statement) -> List<Line> {
  claim takes_in(result, [], statement.rows)

  statement.rows.map(row => Line { row, reading: reading_of(row), rank: statement.rank() })
}

// Returns none if the statement has no balance.
fn Stretch.of(statement: Statement) -> Stretch? {
  running = try balances.check(statement.rows)
  Stretch { opening: running.opening, span: statement.span, lines: lines_of(statement) }
}

fn Stretch.rows(self) -> List<Row> {
  claim every row: Row { times_in(result, row) == times_among(@lines, row) }
  claim every date: Date, amount: Money {
    has_entry(result, date, amount) == moves(@lines, date, amount)
  }

  @lines.map(line => line.row)
}

// The balance after each line, whether it's written or not.
fn Stretch.balances(self) -> List<Money> {
  var balance = @opening
  @lines.map(line => {
    balance += line.row.amount
    balance
  })
}

fn refuse_discrepancies(written: [Row]) {
  balances.refuse_discrepancies(
    written,
    balances.check(written) else panic("a stretch has a balance"),
  )
}

// Joins the next statement, and returns its position. The dates don't say which comes next of those
// that begin on one day, so it's the first of them whose balance fits.
fn Stretch.join_one_of(edit self, waiting: [Statement]) -> Int {
  require waiting.size > 0
  claim if succeeds {
    0 <= result < waiting.size and takes_in(@lines, old @lines, waiting[result].rows)
  }

  @join(waiting[0]) catch e {
    for at in 1..waiting.size {
      if waiting[at].span.first > waiting[0].span.first { break }
      @join(waiting[at]) catch _ { continue }
      return at
    }

    fail e
  }

  0
}

fn Stretch.join(edit self, statement: Statement) {
  claim if succeeds { takes_in(@lines, old @lines, statement.rows) } else { self == old self }

  var next = Stretch.of(statement) else {
    @append(lines_of(statement), statement.span.last)
    return
  }

  if @span.first == next.span.first and next.comes_before(self) {
    refuse_discrepancies(next.rows())
    next.absorb(self, next.repeats_in(self))
    self = next
  } else {
    @absorb(next, @repeats_in(next))
  }
}

// Whether the other fits after this, and either not before it or with fewer lines in common.
fn Stretch.comes_before(self, other: Stretch) -> Bool {
  in_this_order = @repeats_in(other) catch _ { return false }
  other_way = other.repeats_in(self) catch _ { return true }
  in_this_order.size > other_way.size
}

// The lines that a later stretch repeats. Fails if its balance doesn't follow from this one's.
fn Stretch.repeats_in(self, later: Stretch) -> List<Repeat> {
  claim if succeeds { are_alike(result, @lines, later.lines) }

  most = @alike(later)
  misfit = @misfit(later, most) else return most

  // Where they only meet, the balances may show that two lines which read alike are two payments.
  if @span.last == later.span.first {
    for count in reverse 0..most.size {
      if @misfit(later, most[..count]) is none { return most[..count] }
    }
  }

  fail misfit
}

// Pairs as many lines as it can with those that read like them, in the later stretch's order.
// A line takes one with its own balance. Failing that, a receipt or a payment takes the first.
fn Stretch.alike(self, later: Stretch) -> List<Repeat> {
  claim are_alike(result, @lines, later.lines)

  var waiting = Map<Reading, List<Int>>(), found = List<Repeat>()
  (balances_here, later_balances) = (@balances(), later.balances())
  for at, line in @lines {
    if line.row.date >= later.span.first { waiting.get_or_insert(line.reading, []).push(at) }
  }

  for at, line in later.lines {
    invariant are_filed(waiting, @lines) and are_alike(found, @lines, later.lines)

    edit positions = waiting.get(line.reading) else continue
    if positions.is_empty() { continue }
    in_step = positions.find_where(other => balances_here[other] == later_balances[at])
    if in_step is none and line.row.amount == 0 { continue }
    earlier = positions.remove(in_step else 0)
    found.push(Repeat { earlier, later: at, is_in_step: in_step is not none })
  }

  found
}

spec fn are_filed(positions: Map<Reading, List<Int>>, lines: [Line]) -> Bool {
  every reading, found in positions {
    every at in found { 0 <= at < lines.size and lines[at].reading == reading }
  }
}

// Why the two can't both be parts of one account, if they have just these lines in common.
fn Stretch.misfit(self, later: Stretch, repeats: [Repeat]) -> BadRecord? {
  day = later.span.first
  lacked = @entries_from(day, repeats.map(each => each.earlier))
  added = later.entries_from(day, repeats.map(each => each.later))

  // What the later one lacks of its first day came before it. If it lies inside that one day, some
  // may have come after it instead.
  is_inside = later.span.last == day and added.is_empty() and repeats.all(each => each.is_in_step)
  var balance = @opening + @lines.sum(line => if line.row.date < day { line.row.amount } else { 0 })
  for row in lacked.filter(row => row.date == day) {
    if is_inside and balance == later.opening { return none }
    balance += row.amount
  }

  if balance != later.opening {
    stated = later.lines.first_where(line => line.row.balance is not none)
      else panic("a stretch has a balance")
    return balances.wrong_balance(stated.row, later.opening - balance)
  }

  // It can't change the balance at the end of a day that this one goes past. And if both stop on
  // one day, one of them has to have all of the other's lines.
  is_changed = day < @span.last and added.filter(row => row.date == day).sum(row => row.amount) != 0
  stray = try added.first_where(row => {
    if row.date == day { is_changed } else { lacked.any(other => other.date == row.date) }
  })

  bad_line(stray.place, "a statement that overlaps this hasn't got it, so their balances disagree")
}

// The receipts and payments from a day on, but for those at some positions.
fn Stretch.entries_from(self, day: Date, except: [Int]) -> List<Row> {
  skipped = Set.of(except)
  var found = List<Row>()
  for at, line in @lines {
    if line.row.date >= day and line.row.amount != 0 and not skipped.has(at) {
      found.push(line.row)
    }
  }

  found
}

// Adds the other lines of a later stretch that fits, once its own balances are checked.
fn Stretch.absorb(edit self, later: Stretch, repeats: [Repeat]) {
  proved require are_alike(repeats, @lines, later.lines)
  claim if succeeds { has_lines_of_both(@lines, old @lines, later.lines) } else { self == old self }

  refuse_discrepancies(later.rows())
  twins = Map.of(repeats, each => (each.later, each.earlier))
  var others = List<Line>()
  for at, line in later.lines {
    // Each line so far is in `others`, or has a twin, whose place it may have taken.
    invariant every other, kept in @lines { kept.reading == (old @lines)[other].reading }
    invariant every row: Row {
      times_among(@lines, row) + times_among(others, row)
        <= times_among(old @lines, row) + times_among(later.lines[..at], row)
    }

    invariant every date: Date, amount: Money {
      (moves(old @lines, date, amount) or moves(others, date, amount))
        == (moves(old @lines, date, amount) or moves(later.lines[..at], date, amount))
    }

    twin = twins.get(at) else {
      others.push(line)
      continue
    }

    // The twin's balance stays, since it's the one that's right for this order.
    if line.rank < @lines[twin].rank {
      @lines[twin] = Line { ..line, row: Row { ..line.row, balance: @lines[twin].row.balance } }
    }
  }

  @append(others, later.span.last)
}

fn Stretch.append(edit self, lines: [Line], last: Date) {
  claim has_lines_of_both(@lines, old @lines, lines)

  var balance = @opening + @lines.sum(line => line.row.amount)
  for done, line in lines {
    invariant has_lines_of_both(@lines, old @lines, lines[..done])

    if line.row.amount == 0 and line.row.date < @span.last { continue }
    balance += line.row.amount

    // A balance that differs here is right for the order that its own statement has the day in.
    written = if line.row.balance == balance { line.row.balance } else { none }
    @lines.push(Line { ..line, row: Row { ..line.row, balance: written } })
  }

  @span.last = max(@span.last, last)
}
