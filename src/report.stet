// Lays out the report: a summary, each month's reconciliation, and then all the suggestions.
import time { Date, YearMonth }
import unicode
import zone
import ./analysis { Analysis }
import ./ledger { Line, Reconciliation }
import ./money
import ./period { Period, Span }
import ./pool { Match }
import ./wording

table Section   | title: Str {
  openings      | "Opening balances that don't agree"
  payments      | "Payments not yet through the bank"
  receipts      | "Receipts not yet banked"
  charges       | "Bank charges and interest not in the cashbook"
  unrecorded    | "Other bank lines not in the cashbook"
  discrepancies | "Slips in the cashbook's running balance"
}

// Passes the report to `add`, a piece at a time.
pub fn write<E>(found: Analysis, all_pairs: Bool, add: fn([u8]) fails E) {
  numbers = suggestion_numbers(found)
  add(summary(found))
  cleared = found.matches
    .filter(each => all_pairs or not is_routine(found, each))
    .sorted_by(each => dates_of(found, each).last)
    .group_by(each => found.period.month_of(dates_of(found, each).last))
  for month in found.period.months {
    add(month_report(found, month, numbers))
    if cleared.get(month) is some(matches) {
      add(titled("Cleared this month", match_list(found, matches)))
    }

    add(
      titled(
        "Suggested corrections",
        suggestions_where(found, date => found.period.month_of(date) == month),
      )
    )
  }

  add("\n{heading("All suggested corrections")}")
  add(if found.suggestions.is_empty() { "None.\n" } else { suggestions_where(found, _ => true) })
}

// For each item that a suggestion accounts for, that suggestion's number.
fn suggestion_numbers(found: Analysis) -> Map<Int, Int> {
  var numbers = Map<Int, Int>()
  for at, suggestion in found.suggestions {
    for id in suggestion.ids { numbers[id] = at + 1 }
  }

  numbers
}

fn summary(found: Analysis) -> Text {
  var lines: List<List<Text>> = [["Month", "Cashbook", "Bank", "Difference", "Items"]]
  for month in found.period.months {
    balances = at_end_of(found, month)
    lines.push([
      "{month}",
      money.show(balances.cashbook),
      money.show(balances.bank),
      money.show_signed(balances.bank - balances.cashbook),
      "{balances.outstanding.size}",
    ])
  }

  Period { cashbook, bank, .. } = found.period
  heading("Bank reconciliation")
    + "The cashbook runs from {cashbook.first} to {cashbook.last}.\n"
    + "The statements run from {bank.first} to {bank.last}.\n"
    + repeats(found)
    + "\n"
    + unicode.format_table(lines, [:left, :right, :right, :right, :right])
    + "\nSuggested corrections: {found.suggestions.size}. None is applied to any figure here.\n"
    + progress(found)
}

fn repeats(found: Analysis) -> Text {
  count = found.repeated_count
  if count == 0 { "" } else { "Repeated bank lines, counted once: {count}.\n" }
}

fn progress(found: Analysis) -> Text {
  count = found.decision_count else return ""
  guesses = found.matches.count(each => each.basis.is_guess())
  "Decisions: {count}. Guesses still to check: {guesses}.\n"
}

fn heading(title: Str) -> Text { "{title}\n{"=".repeat(title.size)}\n" }

fn at_end_of(found: Analysis, month: YearMonth) -> Reconciliation {
  found.ledger.reconcile(month.last_day().day_number())
}

fn month_report(found: Analysis, month: YearMonth, numbers: Map<Int, Int>) -> Text {
  balances = at_end_of(found, month)
  end = month.last_day()
  var lines: List<List<Text>> = [["Cashbook balance at {end}", money.show(balances.cashbook)]]
  for section in Section.all {
    listed = balances.outstanding.filter(line => section_of(found, line) == section)
    if not listed.is_empty() { lines.push(["  {section.title}"]) }
    for line in listed { lines.push(item_cells(line, month, numbers.get(line.id))) }
  }

  lines.push(["Bank balance at {end}", money.show(balances.bank)])
  "\n"
    + heading(zone.format("%B %Y", end.start_of_day()))
    + warnings(found, month)
    + unicode.format_table(lines, [:left, :right])
}

fn titled(title: Str, body: Str) -> Text {
  if body.is_empty() { "" } else { "\n{title}\n{body}" }
}

// A plain pair that was never outstanding at a month's end isn't worth the reader's time.
fn is_routine(found: Analysis, pair: Match) -> Bool {
  Span { first, last } = dates_of(found, pair)
  pair.basis is :opening | :reference | :name | :near
    and pair.ids.size == 2
    and first.year_month() == last.year_month()
}

fn dates_of(found: Analysis, group: Match) -> Span {
  period.span(group.ids.map(id => found.item(id).date()))
}

fn match_list(found: Analysis, matches: [Match]) -> Text {
  matches.map(each => "  - {each.basis.text}\n{as_written(found, each.ids.sorted())}").join("")
}

// The suggestions that arise on the chosen dates.
fn suggestions_where(found: Analysis, is_chosen: fn(Date) -> Bool) -> Text {
  var text = ""
  for at, suggestion in found.suggestions {
    if not is_chosen(found.item(suggestion.last_id()).date()) { continue }
    text.add("  {at + 1}. {wording.advice(suggestion.finding, found.item(suggestion.ids[0]))}\n")
    text.add(as_written(found, suggestion.ids + suggestion.evidence))
  }

  text
}

// Lists items with the signs that they have in their own records.
fn as_written(found: Analysis, ids: [Int]) -> Text {
  lines = ids.map(id => {
    item = found.item(id)
    cells: List<Text> = [
      "     {item.side.name.pad_end(8)}",
      "{item.date()}",
      money.show_signed(item.amount).pad_start(10),
      "{wording.title(item)} ({wording.place(item)})",
    ]

    cells
  })

  unicode.format_table(lines, [:left, :left, :right])
}

fn warnings(found: Analysis, month: YearMonth) -> Text {
  // A month that either record doesn't reach says so, whatever the options are.
  spec cashbook = found.period.cashbook_from_opening
  spec bank = found.period.bank
  claim if month < bank.first.year_month() or month > bank.last.year_month() {
    result.starts_with("The statements don't reach this month")
  }

  claim if month < cashbook.first.year_month() or month > cashbook.last.year_month() {
    result.ends_with(
      "The cashbook doesn't reach this month, so its balance is the nearest known.\n"
    )
  }

  var text = ""
  if not found.period.bank.covers(month) {
    text.add("The statements don't reach this month, so the bank balance is the nearest known.\n")
  }

  if not found.period.cashbook_from_opening.covers(month) {
    text.add("The cashbook doesn't reach this month, so its balance is the nearest known.\n")
  }

  text
}

fn section_of(found: Analysis, line: Line) -> Section {
  item = line.item
  match item.kind {
    :opening => :openings
    :discrepancy => :discrepancies
    :entry if item.side == :bank => if found.charges.has(line.id) { :charges } else { :unrecorded }
    :entry => if item.amount < 0 { :payments } else { :receipts }
  }
}

// The amount is signed so that the column adds up from the cashbook's balance to the bank's.
fn item_cells(line: Line, month: YearMonth, suggestion: Int?) -> List<Text> {
  item = line.item
  var notes = List<Text>()
  if item.date() < month.first_day() { notes.push("brought forward") }
  if line.cleared is some(day) { notes.push("clears {Date.from_day_number(day)}") }
  if suggestion is some(number) { notes.push("see suggestion {number}") }
  var cells: List<Text> = [
    "    {item.date()}  {wording.title(item)}",
    money.show_signed(item.effect()),
    wording.place(item),
  ]

  if not notes.is_empty() { cells.push(notes.join(", ")) }
  cells
}
