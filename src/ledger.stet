// Keeps track of when each item cleared, and works out the reconciliation for any day. Other
// modules propose which items belong together, but only `clear` can take an item off the list.
import ./items { Item }
import ./money { Money }
import ./rows { Side }

// `cleared` is the day on which the item stopped being outstanding.
pub data Line { id: Int, item: Item, cleared: Int? }

pub type Ledger { pub readonly lines: List<Line> }
  // Nothing clears before its own date.
  claim every line in @lines {
    if line.cleared is some(day) { line.item.day <= day }
  }
  // On every day, what has cleared comes to the same amount in both records.
  claim every day: Int { cleared_total(@lines, day) == 0 }

pub data Reconciliation { cashbook: Money, bank: Money, outstanding: List<Line> }

spec fn effect_cents(item: Item) -> Int {
  if item.side == :bank { item.amount.units } else { -item.amount.units }
}

spec fn has_cleared(line: Line, day: Int) -> Bool { line.cleared is some(on) and on <= day }

spec fn is_listed(line: Line, day: Int) -> Bool {
  line.item.day <= day and not has_cleared(line, day)
}

spec fn cleared_total(lines: [Line], day: Int) -> Int {
  lines.sum(line => if has_cleared(line, day) { effect_cents(line.item) } else { 0 })
}

spec fn total_effect(lines: [Line], ids: [Int]) -> Int {
  ids.sum(id => if 0 <= id < lines.size { effect_cents(lines[id].item) } else { 0 })
}

pub spec fn balance_cents(lines: [Line], side: Side, day: Int) -> Int {
  lines.sum(line => if line.item.side == side and line.item.day <= day {
    line.item.amount.units
  } else {
    0
  })
}

// Whether these are different items, are all outstanding and cancel out to the cent.
spec fn may_clear(lines: [Line], ids: [Int]) -> Bool {
  ids.size > 0 and total_effect(lines, ids) == 0 and every at, id in ids {
    0 <= id < lines.size and lines[id].cleared is none and not ids[..at].has(id)
  }
}

// Whether these items have all cleared, on the date of the latest of them.
pub spec fn have_cleared_together(lines: [Line], ids: [Int]) -> Bool {
  (every id in ids { 0 <= id < lines.size }) and any last in ids {
    every id in ids {
      lines[id].cleared == Int(lines[last].item.day) and lines[id].item.day <= lines[last].item.day
    }
  }
}

pub fn Ledger.new(all_items: [Item]) -> Ledger {
  claim result.lines.size == all_items.size
  claim every id, item in all_items { result.lines[id] == Line { id, item, cleared: none } }

  Ledger {
    lines: List.filled_by(all_items.size, id => Line { id, item: all_items[id], cleared: none }),
  }
}

fn Ledger.can_clear(self, ids: [Int]) -> Bool {
  claim result == may_clear(@lines, ids)

  if ids.is_empty() { return false }
  for at, id in ids {
    if not (0 <= id < @lines.size) or @lines[id].cleared is not none { return false }
    if ids[..at].has(id) { return false }
  }

  ids.sum(id => @lines[id].item.effect().units) == 0
}

// Clears items against each other, on the date of the latest of them. Returns false, and changes
// nothing, unless they're all outstanding and cancel out to the cent.
pub fn Ledger.clear(edit self, ids: [Int]) -> Bool {
  claim result == may_clear(old @lines, ids)
  claim @lines.size == (old @lines).size
  claim if not result { @lines == old @lines }

  // No item is changed, and none clears twice.
  claim every id, line in old @lines {
    @lines[id].item == line.item
      and @lines[id].id == line.id
      and if line.cleared is not none or not ids.has(id) { @lines[id] == line }
  }

  // They clear together, to the cent, on the date of the latest of them.
  claim if result { total_effect(old @lines, ids) == 0 }
  claim if result { have_cleared_together(@lines, ids) }

  if not @can_clear(ids) { return false }
  day = ids.map(id => Int(@lines[id].item.day)).max() else panic("there's at least one item")
  spec before = @lines
  for done, id in ids {
    invariant every other in 0..before.size {
      @lines[other]
        == if ids[..done].has(other) {
          Line { ..before[other], cleared: day }
        } else {
          before[other]
        }
    }

    invariant every later: Int {
      cleared_total(@lines, later)
        == if day <= later { total_effect(before, ids[..done]) } else { 0 }
    }

    @lines[id].cleared = day
  }

  true
}

// The two balances at the end of a day, and the items between them.
pub fn Ledger.reconcile(self, day: Int) -> Reconciliation {
  // The two balances differ by exactly the listed items.
  claim result.bank.units - result.cashbook.units
    == result.outstanding.sum(line => effect_cents(line.item))

  // Each balance is all of its side's items so far, whatever was paired.
  claim result.cashbook.units == balance_cents(@lines, :cashbook, day)
  claim result.bank.units == balance_cents(@lines, :bank, day)

  // An item is listed from its date until it clears, and nothing else is listed.
  claim result.outstanding == @lines.filter(line => is_listed(line, day))

  var cashbook: Money = 0, bank: Money = 0, outstanding = List<Line>()
  for done, line in @lines {
    invariant outstanding == @lines[..done].filter(earlier => is_listed(earlier, day))
    invariant bank.units - cashbook.units
      == outstanding.sum(listed => effect_cents(listed.item)) + cleared_total(@lines[..done], day)

    if line.item.day > day { continue }
    match line.item.side {
      :cashbook => cashbook += line.item.amount
      :bank => bank += line.item.amount
    }

    if not (line.cleared is some(on) and on <= day) { outstanding.push(line) }
  }

  Reconciliation { cashbook, bank, outstanding }
}
