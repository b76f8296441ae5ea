// Small records for tests. Each line is "date,reference,description,amount", with an optional
// balance after that. A date such as 01-31 is in 2026.
import ./analysis { Analysis }
import ./dates
import ./decisions { Decisions }
import ./items { Item }
import ./matching
import ./records
import ./rows { File, Side }
import ./suggestions
import ./wording

pub fn csv_of(lines: [Str]) -> Text {
  var text = "date,reference,description,amount,balance\n"
  for line in lines {
    has_year = line.cut(',').0.count("-") == 2
    text.add(if has_year { "{line}\n" } else { "2026-{line}\n" })
  }

  text
}

pub fn file(name: Str, lines: [Str], side: Side = :bank) -> File {
  File.parse(name, csv_of(lines), side)
}

// Opens a record at 1,000.00, unless its first line is an opening balance of its own.
pub fn opened(lines: [Str]) -> List<Str> {
  is_open = lines.first() is some(first) and first.contains("Opening balance")
  if is_open { lines } else { ["01-01,,Opening balance,1000"] + lines }
}

// The items of two records, which are `opened` first.
pub fn items_of(cashbook: [Str], bank: [Str]) -> List<Item> {
  items.of(
    records.cashbook(file("cashbook", opened(cashbook), :cashbook)),
    records.bank([file("bank", opened(bank))]),
  )
}

pub fn analyzed(cashbook: File, statement: File) -> Analysis {
  analysis.of(records.cashbook(cashbook), records.bank([statement]))
}

pub fn day(month_and_day: Str) -> Int { dates.parse("2026-{month_and_day}", none).day_number() }

// A row as the report prints it.
pub fn pasted(item: Item) -> Text {
  "{item.side} {item.date()} {item.amount} {wording.title(item)} ({wording.place(item)})"
}

// Each decision names its rows by their descriptions, as in "apart: Fee Abel, DEPOSIT".
fn decide(all_items: [Item], decided: [Str]) -> Decisions {
  var text = ""
  for decision in decided {
    (verb, some(named)) = decision.cut(':') else panic("a decision has a colon")
    text.add("{verb}\n")
    for words in named.split(',') {
      item = all_items.first_where(item => item.row.description == words.trim())
        else panic("a row has that description")
      text.add("{pasted(item)}\n")
    }
  }

  decisions.read("decisions", text, all_items)
}

// Each match of entries, as its basis and its items' descriptions in order of date.
pub fn matches(cashbook: [Str], bank: [Str], decided: [Str] = []) -> List<Text> {
  all_items = items_of(cashbook, bank)
  matched = matching.run(all_items, decide(all_items, decided))
  matched.matches.filter(found => found.basis != :opening).map(found => {
    "{found.basis.name}: {found.ids.sorted().map(id => all_items[id].row.description).join(", ")}"
  })
}

// Each suggestion's advice at the end of March. A record's first line after its opening balance is
// line 3.
pub fn advice(cashbook: [Str], bank: [Str], decided: [Str] = []) -> List<Text> {
  all_items = items_of(cashbook, bank)
  suggestions.find(matching.run(all_items, decide(all_items, decided)), day("03-31"))
    .map(found => wording.advice(found.finding, all_items[found.ids[0]]))
}
