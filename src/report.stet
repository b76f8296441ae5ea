// Lays out the report: a summary, and then each month's reconciliation.
import time { YearMonth }
import unicode
import zone
import ./analysis { Analysis }
import ./ledger { Line, Reconciliation }
import ./money
import ./period { Period }
import ./wording

table Section | title: Str {
  openings    | "Opening balances that don't agree"
  payments    | "Payments not yet through the bank"
  receipts    | "Receipts not yet banked"
  charges     | "Bank charges and interest not in the cashbook"
  unrecorded  | "Other bank lines not in the cashbook"
  slips       | "Slips in the cashbook's running balance"
}

// Passes the report to `add`, a piece at a time.
pub fn write<E>(found: Analysis, add: fn([u8]) fails E) {
  add(summary(found))
  for month in found.period.months { add(month_report(found, month)) }
}

fn summary(found: Analysis) -> Text {
  var lines: List<List<Text>> = [["Month", "Cashbook", "Bank", "Difference", "Items"]]
  for month in found.period.months {
    balances = at_end_of(found, month)
    lines.push([
      "{month}",
      money.show(balances.cashbook),
      money.show(balances.bank),
      money.show_signed(balances.bank - balances.cashbook),
      "{balances.outstanding.size}",
    ])
  }

  Period { cashbook, bank, .. } = found.period
  heading("Bank reconciliation")
    + "The cashbook runs from {cashbook.first} to {cashbook.last}.\n"
    + "The statements run from {bank.first} to {bank.last}.\n\n"
    + unicode.format_table(lines, [:left, :right, :right, :right, :right])
}

fn heading(title: Str) -> Text { "{title}\n{"=".repeat(title.size)}\n" }

fn at_end_of(found: Analysis, month: YearMonth) -> Reconciliation {
  found.ledger.reconcile(month.last_day().day_number())
}

fn month_report(found: Analysis, month: YearMonth) -> Text {
  balances = at_end_of(found, month)
  end = month.last_day()
  var lines: List<List<Text>> = [["Cashbook balance at {end}", money.show(balances.cashbook)]]
  for section in Section.all {
    listed = balances.outstanding.filter(line => section_of(found, line) == section)
    if not listed.is_empty() { lines.push(["  {section.title}"]) }
    for line in listed { lines.push(item_cells(line, month)) }
  }

  lines.push(["Bank balance at {end}", money.show(balances.bank)])
  "\n"
    + heading(zone.format("%B %Y", end.start_of_day()))
    + warnings(found.period, month)
    + unicode.format_table(lines, [:left, :right])
}

fn warnings(period: Period, month: YearMonth) -> Text {
  var text = ""
  if not period.bank.covers(month) {
    text.add("The statements don't reach this month, so the bank balance is the nearest known.\n")
  }

  if not period.cashbook.covers(month) {
    text.add("The cashbook doesn't reach this month, so its balance is the nearest known.\n")
  }

  text
}

fn section_of(found: Analysis, line: Line) -> Section {
  item = line.item
  match item.kind {
    :opening => :openings
    :slip => :slips
    :entry if item.side == :bank => if found.charges.has(line.id) { :charges } else { :unrecorded }
    :entry => if item.amount < 0 { :payments } else { :receipts }
  }
}

// The amount is signed so that the column adds up from the cashbook's balance to the bank's.
fn item_cells(line: Line, month: YearMonth) -> List<Text> {
  item = line.item
  var notes = List<Text>()
  if item.date() < month.first_day() { notes.push("brought forward") }
  if line.cleared is some(day) { notes.push("clears {time.Date.from_day_number(day)}") }
  var cells: List<Text> = [
    "    {item.date()}  {wording.title(item)}",
    money.show_signed(item.effect()),
    wording.place(item),
  ]

  if not notes.is_empty() { cells.push(notes.join(", ")) }
  cells
}
