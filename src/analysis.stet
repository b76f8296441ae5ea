// Works out everything that the report says.
import ./items { Item }
import ./ledger { Ledger }
import ./matching
import ./period { Period }
import ./pool { Match }
import ./records { Record }
import ./suggestions { Suggestion }

pub data Analysis {
  period: Period,
  ledger: Ledger,
  matches: List<Match>,
  charges: Set<Int>,
  suggestions: List<Suggestion>,
}

pub fn Analysis.item(self, id: Int) -> read Item { @ledger.lines[id].item }

pub fn of(cashbook: Record, bank: Record) -> Analysis {
  all_items = items.of(cashbook, bank)
  matched = matching.run(all_items)
  covered = period.of(cashbook, bank)
  suggested = suggestions.find(matched, covered.bank.last.day_number())
  Analysis {
    period: covered,
    ledger: cleared(all_items, matched.matches),
    matches: matched.matches,
    charges: Set.of(matched.all.filter(each => each.clues.is_charge).map(each => each.id)),
    suggestions: suggested.sorted_by(found => found.last_id()),
  }
}

fn cleared(all_items: [Item], matches: [Match]) -> Ledger {
  // Whatever was matched, no item is added, dropped or changed.
  claim result.lines.size == all_items.size
  claim every id, item in all_items { result.lines[id].item == item }

  // Only a match clears an item.
  claim every id in 0..all_items.size {
    if result.lines[id].cleared is not none {
      any found in matches { found.ids.has(id) }
    }
  }

  var ledger = Ledger.new(all_items)
  for found in matches {
    if not ledger.clear(found.ids) { panic("a match is of unmatched items that cancel out") }
  }

  ledger
}
