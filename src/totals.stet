// Finds which of some correcting entries come to a total, where others may lie between them.
import ./apart
import ./money { Money }
import ./pool { Candidate }

// Each entry may double the totals. Past this many, it's only added to all those before it.
const max_totals = 1024

// `last_in` has, for each total, the position of the last entry that it needs.
pub type Totals { entries: List<Candidate>, last_in: Map<Money, Int> }

pub fn Totals.new(entries: [Candidate]) -> Totals {
  var last_in = Map<Money, Int>(), so_far: Money = 0
  for at, entry in entries {
    before = if last_in.size < max_totals { last_in.keys() + [Money(0)] } else { [so_far] }
    for total in before {
      if total + entry.amount != 0 { _ = last_in.get_or_insert(total + entry.amount, at) }
    }

    so_far += entry.amount
  }

  Totals { entries, last_in }
}

// Every total but 0 that some of the entries come to.
pub fn Totals.all(self) -> List<Money> { @last_in.keys() }

// The entries that come to a total, from as early in the list as they can.
pub fn Totals.making(self, total: Money) -> List<Candidate>? {
  var found = List<Candidate>(), rest = total
  while found.is_empty() or rest != 0 {
    entry = @entries[try @last_in.get(rest)]
    found.push(entry)
    rest -= entry.amount
  }

  found.reversed()
}

// The first unbroken run of entries that comes to a total, or failing that, any of them that do.
// No two of them are apart.
pub fn first_making(entries: [Candidate], total: Money) -> List<Candidate>? {
  for end in 1..=entries.size {
    if apart.latest_run(entries[..end], total) is some(run) { return run }
  }

  apart.first_found(entries, way => Totals(way).making(total))
}
