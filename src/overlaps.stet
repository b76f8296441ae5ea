// Compares statements that overlap, and that each have a balance.
import time { Date }
import unicode
import ./money { Money }
import ./period { Span }
import ./rows { Row, bad_line }

// The rows are in the order in which the balance runs. `position` is among the statements as they
// were given.
pub data Statement { position: Int, rows: List<Row>, span: Span }

pub fn Statement.of(position: Int, take in_order: List<Row>) -> Statement {
  require in_order.size > 0

  span = period.span(in_order.map(row => row.date))
  Statement { position, rows: in_order, span }
}

pub fn Statement.name(self) -> Str { @rows[0].place.file }

// A repeated line has the words and the place that it has in the statement of the lowest rank.
fn Statement.rank(self) -> (Date, Int) { (@span.first, @position) }

// What two lines have in common if they're the same.
data Reading {
  date: Date,
  amount: Money,
  description: Text,
  reference: Text,
  other_reference: Text,
}

fn reading_of(row: Row) -> Reading {
  Reading {
    date: row.date,
    amount: row.amount,
    description: plain(row.description),
    reference: plain(row.reference),
    other_reference: plain(row.other_reference),
  }
}

fn plain(words: Str) -> Text { unicode.words(unicode.name_key(words)).join(" ") }

// A statement may have only part of its first and last days, but it has all of those in between.
pub fn refuse_missing_lines(statements: [Statement]) {
  // Each line is numbered among those that read like it in its statement.
  var held = List.filled(statements.size, Map<Reading, Int>()), lines = Map<(Reading, Int), Row>()
  by_rank = statements.sorted_by(statement => statement.rank())
  for at, statement in by_rank {
    for row in statement.rows {
      if row.amount == 0 { continue }
      reading = reading_of(row)
      edit count = held[at].get_or_insert(reading, 0)
      count += 1
      _ = lines.get_or_insert((reading, count), row)
    }
  }

  for line in lines.entry_list().sorted_by(line => line.value.date) {
    ((reading, number), row) = (line.key, line.value)
    for at, other in by_rank {
      if other.span.first < row.date < other.span.last and (held[at].get(reading) else 0) < number {
        fail bad_line(row.place, "{other.name()} overlaps this date, but hasn't got this line")
      }
    }
  }
}
