// Works out everything that the report says.
import ./decisions { Decisions }
import ./items { Item }
import ./ledger { Ledger, Line, balance_cents, have_cleared_together }
import ./matching
import ./obedience
import ./period { Period }
import ./pool { Match }
import ./records { Record }
import ./rows { Side }
import ./suggestions { Suggestion }

pub data Analysis {
  period: Period,
  ledger: Ledger,
  matches: List<Match>,
  charges: Set<Int>,
  suggestions: List<Suggestion>,
  decision_count: Int?,
  repeated_count: Int,
}

pub fn Analysis.item(self, id: Int) -> read Item { @ledger.lines[id].item }

// Every match has cleared, on the date of its latest item, and nothing else has.
spec fn follows(lines: [Line], matches: [Match]) -> Bool {
  (every found in matches { have_cleared_together(lines, found.ids) }) and every id, line in lines {
    if line.cleared is not none {
      any found in matches { found.ids.has(id) }
    }
  }
}

pub fn of(cashbook: Record, bank: Record, decided: Decisions = Decisions {}) -> Analysis {
  // The ledger has every opening balance, entry and discrepancy just once, and nothing else.
  spec first = items.opening_day(cashbook, bank)
  spec lines = result.ledger.lines
  claim is_permutation(
    lines.map(line => line.item),
    items.due(cashbook, :cashbook, first) + items.due(bank, :bank, first),
  )

  // Whatever is matched or suggested, each day's balances are the ones in the records.
  claim every day: Int {
    if day >= first {
      balance_cents(lines, :cashbook, day) == cashbook.cents_on(day)
        and balance_cents(lines, :bank, day) == bank.cents_on(day)
    }
  }

  // In particular, a day's balance is the one that's written beside its last row.
  claim every day: Int, side: Side {
    record = if side == :bank { bank } else { cashbook }
    every at, row in record.rows {
      if record.closes(at, day) and row.balance is some(written) {
        balance_cents(lines, side, day) == written.units
      }
    }
  }

  // What clears is just what matching found, which is settled before anything is suggested.
  claim follows(lines, result.matches)
  claim result.matches == matching.run(items.of(cashbook, bank), decided).matches

  // An item that a suggestion accounts for never clears.
  claim every suggestion in result.suggestions {
    every id, line in lines {
      if suggestion.ids.has(id) { line.cleared is none }
    }
  }

  // No report goes against a decision, and lines that are together clear on the latest one's date.
  claim obedience.are_obeyed(decided, result.matches, result.suggestions)
  claim every ids in decided.together { have_cleared_together(lines, ids) }

  all_items = items.of(cashbook, bank)
  matched = matching.run(all_items, decided)
  covered = period.of(cashbook, bank)
  suggested =
    suggestions.find(matched, covered.bank.last.day_number()).sorted_by(found => found.last_id())
  if not obedience.check(decided, matched.matches, suggested) { panic("every decision is obeyed") }
  settled = cleared(all_items, matched.matches)
  prove settled.lines.map(line => line.item) == all_items

  Analysis {
    period: covered,
    ledger: settled,
    matches: matched.matches,
    charges: Set.of(matched.all.filter(each => each.clues.is_charge).map(each => each.id)),
    suggestions: suggested,
    decision_count: decided.count,
    repeated_count: bank.repeated_count,
  }
}

fn cleared(all_items: [Item], matches: [Match]) -> Ledger {
  // Whatever was matched, no item is added, dropped or changed.
  claim result.lines.size == all_items.size
  claim every id, item in all_items { result.lines[id].item == item }

  // Every match clears, and nothing else does.
  claim follows(result.lines, matches)

  // Each item knows its own number, by which the report looks up its suggestion.
  claim every id, line in result.lines { line.id == id }

  var ledger = Ledger.new(all_items)
  for found in matches {
    if not ledger.clear(found.ids) { panic("a match is of unmatched items that cancel out") }
  }

  ledger
}
