// Reads the printed report back, and checks it against records that are generated to be confusing.
import ./decisions
import ./items
import ./money { Money }
import ./records
import ./rows { File, Place, Row }
import ./samples

// There are few of each, so that lines often pair, batch, repeat and correct each other.
table Words  | text: Str {
  fee        | "Hut fee Ann"
  deposit    | "Deposit"
  cheque     | "Cheque 104"
  charge     | "Bank charge"
  correction | "Correction Ann"
  reversal   | "Cancel cheque 104"
}

table Figure | cents: Int {
  nine       | 900
  small      | 4500
  swapped    | 5400
  double     | 9000
  both       | 9900
}

table Day    | month: Int | day: Int {
  new_year   | 1          | 1
  late_jan   | 1          | 30
  end_of_jan | 1          | 31
  first_feb  | 2          | 1
  end_of_feb | 2          | 28
  end_of_may | 5          | 31
}

data Written { day: Day, words: Words, figure: Figure, is_payment: Bool, discrepancy: Figure? }

fn file_of(name: Str, opening: Money, lines: [Written], has_discrepancies: Bool) -> File {
  var written: List<Row> = [
    Row { place: Place { file: name, line: 1 }, date: date_of(:new_year), balance: opening },
  ]
  var balance = opening
  for at, line in lines.sorted_by(line => Int(line.day)) {
    amount = Money.units(if line.is_payment { -line.figure.cents } else { line.figure.cents })
    balance += amount
    if has_discrepancies and line.discrepancy is some(discrepancy) {
      balance += Money.units(discrepancy.cents - 4950)
    }

    place = Place { file: name, line: at + 2 }
    written.push(Row {
      place,
      date: date_of(line.day),
      description: line.words.text,
      amount,
      balance,
    })
  }

  File { name, rows: written }
}

fn date_of(day: Day) -> Date {
  Date.of(2026, day.month, day.day) else panic("those are dates")
}

fn last_balance(record: [Row], end: Date) -> Money? {
  record.last_where(row => row.date <= end)?.balance
}

fn figure_in(line: Str) -> Money {
  word = line.words().first_where(word => word.contains(".")) else panic("the line has a figure")
  money.parse(word) else panic("that's an amount")
}

// The lines from a month's cashbook balance to its bank balance, without the sections' titles.
fn month_lines(text: Str, end: Date) -> List<Text> {
  lines = text.lines()
  first = lines.find_where(line => line.starts_with("Cashbook balance at {end}"))
    else panic("every month is there")
  last = lines.find_where(line => line.starts_with("Bank balance at {end}"))
    else panic("every month is there")
  lines[first..last + 1].filter(line => line.contains(".")).map(line => Text(line))
}

// An item's line without its notes or its padding.
fn identity(line: Str) -> Text {
  words = line.words().list()
  place = words.find_where(word => word.contains(":")) else panic("an item has a place")
  words[..place + 1].join(" ")
}

test "the printed months add up, and carry each item until it clears" (
  entries: List<Written>,
  lines: List<Written>,
  opening: Figure,
) {
  cashbook = records.cashbook(file_of("book", Money.units(opening.cents), entries, true))
  bank = records.bank([file_of("bank", 45, lines, false)])
  found = analysis.of(cashbook, bank)
  var printed = List<u8>(), carried = List<Text>()
  write(found, true, piece => printed.extend(piece))
  text = printed.utf8_lossy()
  for month in found.period.months {
    end = month.last_day()
    column = month_lines(text, end)
    listed = column[1..column.size - 1]
    expect figure_in(column[0]) == last_balance(cashbook.rows, end)
    expect figure_in(column[column.size - 1]) == last_balance(bank.rows, end)
    expect figure_in(column[0]) + listed.sum(line => figure_in(line))
      == figure_in(column[column.size - 1])

    still_due = carried.filter(line => not line.contains("clears {month}"))
    expect listed.filter(line => line.contains("brought forward")).map(line => identity(line))
      == still_due.map(line => identity(line))

    // An item that's under suspicion never clears.
    expect not listed.any(line => line.contains("clears") and line.contains("see suggestion"))
    carried = listed
  }
}

test "just the months that a record doesn't reach say so" (
  entries: List<Written>,
  lines: List<Written>,
  has_decisions: Bool,
  is_late: (Bool, Bool),
) {
  // A record that's late has no opening row, and so may begin after January.
  files = [(entries, is_late.0), (lines, is_late.1)].map(((written, has_no_opening)) => {
    var file = file_of("file", 45, written, false)
    if has_no_opening and file.rows.size > 1 { _ = file.rows.remove(0) }
    file
  })

  decided = decisions.Decisions { count: if has_decisions { 0 } else { none } }
  found = analysis.of(records.cashbook(files[0]), records.bank([files[1]]), decided)
  for month in found.period.months {
    text = month_report(found, month, Map())
    for at, warning in ["The cashbook doesn't reach", "The statements don't reach"] {
      is_before = files[at].rows.all(row => row.date > month.last_day())
      is_after = files[at].rows.all(row => row.date < month.first_day())
      expect text.contains(warning) == (is_before or is_after)
    }
  }
}

test "a month that ends before the cashbook's opening row says so, whatever is listed above it" (
  listed: List<Written>,
  opens: Day,
) {
  above = file_of("book", 0, listed, false).rows[1..].map(row => Row { ..row, balance: none })
  place = Place { file: "book", line: 0 }
  opening = Row { place, date: date_of(opens), description: "Balance b/f", balance: 45 }
  last = Row { place, date: date_of(:end_of_may), amount: 9 }
  book = File { name: "book", rows: above.filter(row => row.date < opening.date) + [opening, last] }

  found = samples.analyzed(book, file_of("bank", 45, [], false))
  expect found.period.cashbook.first == book.rows[0].date
  for month in found.period.months {
    expect month_report(found, month, Map()).contains("The cashbook doesn't reach")
      == (month.last_day() < opening.date)
  }
}

// A cashbook as it was really kept, with late entries, and a balance on only some of its rows.
// Returns it with each row's discrepancy.
fn untidy_file(entries: [(Written, Bool)]) -> (File, List<Money>) {
  var book = file_of("book", 45, [], false), discrepancies: List<Money> = [0], balance: Money = 45
  for at, (entry, has_balance) in entries {
    row = file_of("book", 0, [entry], true).rows[1]
    moved = if has_balance { row.balance else panic("each row there has one") } else { row.amount }
    balance += moved
    discrepancies.push(moved - row.amount)
    book.rows.push(Row {
      ..row,
      place: Place { file: "book", line: at + 2 },
      balance: if has_balance { balance } else { none },
    })
  }

  (book, discrepancies)
}

test "however the cashbook is kept, every month is printed, and so is every wrong balance" (
  entries: List<(Written, Bool)>,
  lines: List<Written>,
) {
  (book, discrepancies) = untidy_file(entries)
  statement = file_of("bank", 45, lines, false)
  var printed = List<u8>()
  write(samples.analyzed(book, statement), false, piece => printed.extend(piece))
  text = printed.utf8_lossy()
  months = (book.rows + statement.rows).map(row => Int(row.date.month)).max() else 0
  expect text.count("Bank balance at") == months
  for month in 1..=months {
    end = Date.of(2026, month, [31, 28, 31, 30, 31][month - 1]) else panic("those are dates")
    var balance: Money = 45
    for at, row in book.rows {
      if row.date <= end { balance += row.amount + discrepancies[at] }
    }

    expect figure_in(month_lines(text, end)[0]) == balance
  }

  for at, row in book.rows {
    is_pointed_out = text.lines().any(line => {
      line.contains("Balance after")
        and line.words().any(word => word.trim_chars(ascii_set("()")) == "{row.place}")
    })

    expect is_pointed_out == (discrepancies[at] != 0)
  }
}

// Whether both lines of a printed pair can be pasted under "together", and then are confirmed.
fn can_be_pasted(description: Str, reference: Str) -> Bool {
  var book = file_of("my book (2).csv", 45, [], false), statement = file_of("bank", 45, [], false)
  row = Row { place: book.rows[0].place, date: date_of(:late_jan), amount: 1234.5 }
  book.rows.push(Row { ..row, description, reference })
  statement.rows.push(Row { ..row, description: "Deposit" })
  (cashbook, bank) = (records.cashbook(book), records.bank([statement]))
  found = analysis.of(cashbook, bank)
  text = "together\n{as_written(found, [2, 3])}"
  decisions.read("file", text, items.of(cashbook, bank)).together == [[2, 3]]
}

test "whatever a row's words are, it can be pasted into a decision" (
  description: Text,
  reference: Text,
) {
  expect can_be_pasted(description, reference)
}

test "a row with marks that don't print can be pasted too" {
  mark = each(
    "\t",
    "\r\n",
    "\u{85}",
    "\u{200e}",
    "\u{61c}",
    "\u{202e}",
    "\u{2028}",
    "\u{feff}",
    "\u{301}",
  )
  expect can_be_pasted("{mark}a{mark}b{mark}", each("", ")", "(a:1)"))
}
