// Reads the rows of a cashbook or a bank statement from CSV.
import csv
import time { Date }
import unicode
import ./dates
import ./money { Amount, Money }

pub type Side = cashbook | bank

pub data Place { file: Text, line: Int }

pub Place is Shown {
  fn text(self) -> Text { "{@file}:{@line}" }
}

// A row that only states a balance has an amount of 0.
pub data Row {
  place: Place,
  date: Date,
  description: Text = "",
  reference: Text = "",
  other_reference: Text = "",  // what's under Reference, if `reference` is a cheque's number
  amount: Money = 0,
  balance: Money? = none,
}

// The rows are in the order in which they're written.
pub data File { name: Text, rows: List<Row> }

pub fn File.parse(name: Str, text: Str, side: Side, order: dates.Order? = none) -> File {
  File { name, rows: read(name, text, side, order) }
}

// Why a record can't be used. The message begins with the file, and the line if there is one.
pub data BadRecord { message: Text }

pub fn bad_line(place: Place, problem: Str) -> BadRecord {
  BadRecord { message: "{place}: {problem}" }
}

// The headings that each column may have. If a file has several of them, the first here is used.
table Column  | headings: Str {
  date        | "date,transaction date,booking date,posting date,posted date,value date"
  description | "description,transaction description,details,particulars,narrative,memo"
  party       | "payee,payer,name,counterparty"
  reference   | "reference,ref"
  cheque      | "cheque,cheque no,cheque number,chq,chq no,check,check no,check number"
  amount      | "amount"
  money_in    | "in,money in,paid in,receipts,receipt,deposits,income,credit,credit amount"
  money_out   | "out,money out,paid out,payments,payment,withdrawals,expenses,debit,debit amount"
  balance     | "balance,running balance"
}

pub type BalanceRow = opening | closing

// A row with one of these descriptions states a balance, whichever column its figure is in.
pub fn balance_row(description: Str) -> BalanceRow? {
  claim (result is not none) == only_states_balance(description)
  claim (result == :closing) == is_closing(description)

  words = squeezed(description)
  if words is "openingbalance" | "openingbal" { return :opening }
  if words is "closingbalance" | "closingbal" { return :closing }
  match words.strip_prefix("balance") else words.trim_prefix("bal") {
    "broughtforward" | "broughtdown" | "b/f" | "b/fwd" | "b/d" => :opening
    "carriedforward" | "carrieddown" | "c/f" | "c/fwd" | "c/d" => :closing
    else => none
  }
}

pub fn Row.is_opening(self) -> Bool { balance_row(@description) == :opening }

data Line { place: Place, cells: List<Text> }

fn Line.is_blank(self) -> Bool {
  claim result == every cell in @cells { cell.is_blank() }

  @cells.all(cell => cell.is_blank())
}

type Header { positions: Map<Column, Int>, size: Int }

type Cells { place: Place, by_column: Map<Column, Text> }

pub spec fn only_states_balance(description: Str) -> Bool {
  is_closing(description)
    or squeezed(description) is "openingbalance" | "openingbal" | "broughtforward" | "broughtdown"
      | "b/f" | "b/fwd" | "b/d" | "balancebroughtforward" | "balancebroughtdown" | "balanceb/f"
      | "balanceb/fwd" | "balanceb/d" | "balbroughtforward" | "balbroughtdown" | "balb/f"
      | "balb/fwd" | "balb/d"
}

pub spec fn is_closing(description: Str) -> Bool {
  squeezed(description) is "closingbalance" | "closingbal" | "carriedforward" | "carrieddown"
    | "c/f" | "c/fwd" | "c/d" | "balancecarriedforward" | "balancecarrieddown" | "balancec/f"
    | "balancec/fwd" | "balancec/d" | "balcarriedforward" | "balcarrieddown" | "balc/f" | "balc/fwd"
    | "balc/d"
}

// In lower case, and with no spaces.
fn squeezed(description: Str) -> Text { unicode.words(description.lower_ascii()).join("") }

spec fn Cells.cents_under(self, column: Column) -> Int? {
  (try money.parse(try @by_column.get(column))).units
}

// In less Out, or else what's under Amount.
spec fn Cells.cents_moved(self) -> Int? {
  if @cents_under(:money_in) is none and @cents_under(:money_out) is none {
    return @cents_under(:amount)
  }

  (@cents_under(:money_in) else 0) - (@cents_under(:money_out) else 0)
}

// Whether a row has the amount and the balance that README.md and NOTES.md give for these cells.
spec fn Cells.are_figures_of(self, row: Row, side: Side) -> Bool {
  amount = row.amount.units
  balance = row.balance.map(written => written.units)
  is_ruled_off = side == :cashbook
    and is_closing(row.description)
    and @cents_under(:money_out) is not none
    and (@cents_under(:money_in) else 0) == 0
    and (@cents_under(:balance) else 0) == 0
  if not only_states_balance(row.description) {
    not (@by_column.get(:description) is some(written) and only_states_balance(written))
      and amount == (@cents_moved() else 0)
      and balance == @cents_under(:balance)
  } else if is_ruled_off {
    amount == 0 and balance == @cents_under(:money_out)
  } else {
    amount == 0 and balance == (@cents_under(:balance) else @cents_moved())
  }
}

pub fn read(file: Str, text: Str, side: Side, order: dates.Order?) -> List<Row> {
  // A row that only states a balance is never a receipt or a payment.
  claim if succeeds {
    every row in result {
      if only_states_balance(row.description) { row.amount == 0 and row.balance is not none }
    }
  }

  // Each line below the headings gives one row, with the figures that are written on it.
  claim if succeeds and lines_of(file, text) returns all_lines {
    lines = all_lines.filter(line => not line.is_blank())
    top = lines.size - result.size - 1
    top >= 0
      and have_no_headings(lines[..top], side)
      and read_header(lines[top].cells, lines[top].place, side) is some(header)
      and header.gives(result, lines[top + 1..], side)
  }

  lines = lines_of(file, text).filter(line => not line.is_blank())
  for top, headings in lines {
    invariant have_no_headings(lines[..top], side)

    header = read_header(headings.cells, headings.place, side) else continue
    return header.rows(lines[top + 1..], side, order)
  }

  fail BadRecord { message: "{file}: no heading row with a Date column" }
}

spec fn have_no_headings(lines: [Line], side: Side) -> Bool {
  every line in lines { read_header(line.cells, line.place, side) returns none }
}

// Whether there's a row for each line, with that line's place and figures.
spec fn Header.gives(self, rows: [Row], lines: [Line], side: Side) -> Bool {
  rows.size == lines.size and every at, line in lines {
    @cells(line.cells, line.place) returns cells
      and rows[at].place == line.place
      and cells.are_figures_of(rows[at], side)
  }
}

fn Header.rows(self, lines: [Line], side: Side, order: dates.Order?) -> List<Row> {
  claim if succeeds { @gives(result, lines, side) }
  claim if succeeds {
    every row in result {
      if only_states_balance(row.description) { row.amount == 0 and row.balance is not none }
    }
  }

  var rows = List<Row>()
  for done, line in lines {
    // Each line so far has given its row.
    invariant @gives(rows, lines[..done], side)

    rows.push(@cells(line.cells, line.place).row(side, order))
  }

  rows
}

spec fn bytes_of(lines: [Line]) -> List<List<List<u8>>> {
  lines.map(line => line.cells.map(cell => cell.bytes))
}

fn lines_of(file: Str, text: Str) -> List<Line> {
  // No line or cell of the CSV is lost, repeated or changed.
  spec separator = csv.guess_separator(text)
  spec table = csv.table_of(csv.without_bom(text, true), separator)
  claim if succeeds { bytes_of(result) == table }

  var reader = csv.reader(text, csv.guess_separator(text)), lines = List<Line>()
  loop {
    invariant not reader.is_exact() and reader.separator_byte() == separator
    invariant bytes_of(lines) + csv.table_of(reader.remaining(), separator) == table

    if not next_line(edit reader, file) { return lines }
    lines.push(Line { place: Place { file, line: reader.line }, cells: reader.row })
  }
}

fn next_line(edit reader: csv.Reader, file: Str) -> Bool {
  reader.next() catch e {
    fail bad_line(Place { file, line: e.line }, "{e.kind.message()}")
  }
}

// Returns none for a title, or anything else that comes before the headings.
fn read_header(cells: [Text], place: Place, side: Side) -> Header? {
  headings = without_receipt_numbers(cells.map(plain_heading))
  var positions = Map<Column, Int>()
  for column in Column.all {
    heading = column.headings.split(',').first_where(name => headings.has(name)) else continue
    positions[column] = headings.find_where(other => other == heading) else continue
    if headings.count(other => other == heading) > 1 {
      fail bad_line(place, "two columns are called \"{heading}\"")
    }

    is_amount_column = column is :money_in | :money_out
    if side == :cashbook and is_amount_column and is_bookkeeping_term(heading) {
      fail bad_line(place, "a cashbook's debit may be money in or out: call the columns In and Out")
    }
  }

  if not positions.has(:date) { return none }
  if not (positions.has(:amount) or (positions.has(:money_in) and positions.has(:money_out))) {
    fail bad_line(place, "there has to be an Amount column, or both In and Out")
  }

  Header { positions, size: cells.size }
}

// Turns "Paid In (£)" into "paid in".
fn plain_heading(cell: Str) -> Text {
  cell.cut('(').0.replace("_", " ").replace(".", "").trim().lower_ascii()
}

// Beside another column for money in, Receipt holds numbers, unless it goes with Payment.
fn without_receipt_numbers(headings: [Text]) -> List<Text> {
  others = headings.map(heading => Text(if heading == "receipt" { "" } else { heading }))
  has_money_in =
    others.has("amount") or Column.money_in.headings.split(',').any(name => others.has(name))
  if has_money_in and not headings.has("payment") { others } else { headings }
}

fn is_bookkeeping_term(heading: Str) -> Bool {
  heading.starts_with("debit") or heading.starts_with("credit")
}

fn Header.cells(self, row: [Text], place: Place) -> Cells {
  // Each column has the cell that's under its heading, unless that's blank.
  claim if succeeds {
    every column: Column {
      if @positions.get(column) is some(position)
          and row.get(position) is some(cell)
          and not cell.is_blank() {
        result.by_column.get(column) is some(kept) and kept == cell.trim()
      } else {
        not result.by_column.has(column)
      }
    }
  }

  if row.size > @size and row[@size..].any(cell => not cell.is_blank()) {
    fail bad_line(place, "more cells than headings: a cell with a comma needs quotes around it")
  }

  var by_column = Map<Column, Text>()
  for column, position in @positions {
    if row.get(position) is some(cell) and not cell.is_blank() { by_column[column] = cell.trim() }
  }

  Cells { place, by_column }
}

fn Cells.row(self, side: Side, order: dates.Order?) -> Row {
  claim if succeeds and only_states_balance(result.description) {
    result.amount == 0 and result.balance is not none
  }

  claim if succeeds { result.place == @place and @are_figures_of(result, side) }

  // Whatever other columns there are, an entry is never for more or less than is under Amount.
  claim if succeeds and not only_states_balance(result.description) {
    if @cents_under(:amount) is some(cents) and cents != 0 {
      result.amount.units.abs() == cents.abs()
    }
  }

  (reference, other_reference) = @references()
  row = Row {
    place: @place,
    date: @date(order),
    description: @description(),
    reference,
    other_reference,
  }

  amount = @signed_amount()
  balance: Money? = @figure(:balance)
  if balance_row(row.description) is some(kind) {
    if side == :cashbook and kind == :closing and @ruled_off() is some(in_hand) {
      return Row { ..row, balance: in_hand }
    }

    stated = balance else amount else fail bad_line(@place, "the balance is missing")
    return Row { ..row, balance: stated }
  }

  if amount is none and balance is none {
    fail bad_line(@place, "no amount and no balance: write 0 if no money moved")
  }

  Row { ..row, amount: amount else 0, balance }
}

// A book is ruled off by writing the money in hand under Out, which leaves nothing.
fn Cells.ruled_off(self) -> Money? {
  if (@figure(:money_in) else 0) != 0 or (@figure(:balance) else 0) != 0 { return none }
  @figure(:money_out)
}

fn Cells.text(self, column: Column) -> Text { @by_column.get(column) else "" }

// The payee joins the description, unless that would hide that the row states a balance.
fn Cells.description(self) -> Text {
  claim if @by_column.get(:description) is some(written) and only_states_balance(written) {
    only_states_balance(result)
  }

  if @by_column.get(:description) is some(written) and balance_row(written) is not none {
    return written
  }

  "{@text(:description)} {@text(:party)}".trim()
}

fn Cells.references(self) -> (Text, Text) {
  cheque = @text(:cheque)
  if cheque.to_u64() is some(number) and number > 0 {
    return ("cheque {cheque}", @text(:reference))
  }

  (@by_column.get(:reference) else cheque, "")
}

fn Cells.date(self, order: dates.Order?) -> Date {
  cell = @text(:date)
  dates.parse(cell, order) catch e {
    fail bad_line(@place, match e {
      :not_a_date => "\"{cell}\" isn't a date, such as 2026-01-31"
      :order_unknown => "say how to read \"{cell}\", with --dates dmy or --dates mdy"
    })
  }
}

fn Cells.figure(self, column: Column) -> Amount? {
  cell = try @by_column.get(column)
  amount = money.parse(cell)
    else fail bad_line(@place, "\"{cell}\" isn't an amount in whole cents below ten billion")
  amount
}

fn Cells.signed_amount(self) -> Money? {
  money_in: Money? = @figure(:money_in)
  money_out: Money? = @figure(:money_out)
  if money_in is none and money_out is none { return @figure(:amount) }

  // Some mean a refund by a negative payment, and others mean an ordinary payment.
  if (money_in else 0) < 0 or (money_out else 0) < 0 {
    fail bad_line(@place, "money in and money out are written without a minus sign")
  }

  // A column such as Receipts may hold a voucher's number. Some banks repeat the figure unsigned.
  moved = (money_in else 0) - (money_out else 0)
  if money.parse(@text(:amount)) is some(amount) and amount != 0 and amount.abs() != moved.abs() {
    fail bad_line(@place, "Amount differs from money in or out: rename the column that isn't money")
  }

  moved
}
