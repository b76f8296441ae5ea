// Works out everything that the report says.
import ./items { Item }
import ./ledger { Ledger, balance_cents }
import ./matching
import ./period { Period }
import ./pool { Match }
import ./records { Record }
import ./rows { Side }
import ./suggestions { Suggestion }

pub data Analysis {
  period: Period,
  ledger: Ledger,
  matches: List<Match>,
  charges: Set<Int>,
  suggestions: List<Suggestion>,
}

pub fn Analysis.item(self, id: Int) -> read Item { @ledger.lines[id].item }

pub fn of(cashbook: Record, bank: Record) -> Analysis {
  // The ledger has every opening balance, entry and slip just once, and nothing else.
  spec first = items.opening_day(cashbook, bank)
  spec lines = result.ledger.lines
  claim is_permutation(
    lines.map(line => line.item),
    items.due(cashbook, :cashbook, first) + items.due(bank, :bank, first),
  )

  // Whatever is matched or suggested, each day's balances are the ones in the records.
  claim every day: Int {
    if day >= first {
      balance_cents(lines, :cashbook, day) == cashbook.cents_on(day)
        and balance_cents(lines, :bank, day) == bank.cents_on(day)
    }
  }

  // In particular, a day's balance is the one that's written beside its last row.
  claim every day: Int, side: Side {
    record = if side == :bank { bank } else { cashbook }
    every at, row in record.rows {
      if record.closes(at, day) and row.balance is some(written) {
        balance_cents(lines, side, day) == written.units
      }
    }
  }

  all_items = items.of(cashbook, bank)
  matched = matching.run(all_items)
  covered = period.of(cashbook, bank)
  suggested = suggestions.find(matched, covered.bank.last.day_number())
  settled = cleared(all_items, matched.matches)
  prove settled.lines.map(line => line.item) == all_items
  prove every day: Int, side: Side {
    balance_cents(settled.lines, side, day) == items.cents_on(all_items, side, day)
  }

  Analysis {
    period: covered,
    ledger: settled,
    matches: matched.matches,
    charges: Set.of(matched.all.filter(each => each.clues.is_charge).map(each => each.id)),
    suggestions: suggested.sorted_by(found => found.last_id()),
  }
}

fn cleared(all_items: [Item], matches: [Match]) -> Ledger {
  // Whatever was matched, no item is added, dropped or changed.
  claim result.lines.size == all_items.size
  claim every id, item in all_items { result.lines[id].item == item }

  // Only a match clears an item.
  claim every id in 0..all_items.size {
    if result.lines[id].cleared is not none {
      any found in matches { found.ids.has(id) }
    }
  }

  var ledger = Ledger.new(all_items)
  for found in matches {
    if not ledger.clear(found.ids) { panic("a match is of unmatched items that cancel out") }
  }

  ledger
}
