// Matches the two opening balances. If one record begins earlier, its balance may only reach the
// other's opening after some lines.
import ./apart
import ./items { Item }
import ./money { Money }
import ./pool { Candidate, Pool, dated, total_effect }
import ./rows { Side }

// Tries all of the bank's lines from before the cashbook's opening row, and then its first lines up
// to that date.
pub fn at_opening_row(edit pool: Pool, all_items: [Item]) {
  openings = pool.of_kind(:opening)
  in_cashbook = openings.first_where(each => each.side == :cashbook) else panic("each has one")
  opening = all_items[in_cashbook.id]
  if not opening.row.is_opening() { return }

  (day, difference) = (opening.row.date.day_number(), total_effect(openings))
  last_year = pool.entries(:bank).filter(line => line.day < day)
  lines = apart.ways(last_year).first_where(way => total_effect(way) == -difference)
    else first_lines(last_year + unentered_on_its_day(pool, opening), difference)
    else return
  pool.settle(:opening, openings + lines)
}

// The bank's lines on the opening row's date, up to one that the cashbook has on that date too. If
// anything is listed above that row, such an entry may be last year's, and says nothing.
fn unentered_on_its_day(pool: Pool, opening: Item) -> List<Candidate> {
  day = opening.row.date.day_number()
  lines = dated(pool.entries(:bank), day, day)
  entries = pool.entries(:cashbook).filter(entry => entry.day <= day)

  // What's listed makes the opening differ from the row's figure, unless it cancels out.
  if opening.row.balance != opening.amount or first_canceling(entries, 0) is not none {
    return lines
  }

  entered = Set.of(dated(entries, day, day).map(entry => entry.amount))
  lines[..lines.find_where(line => entered.has(line.amount)) else lines.size]
}

// Tries either record's first lines, if the openings are still unmatched.
pub fn by_first_lines(edit pool: Pool, all_items: [Item]) {
  openings = pool.of_kind(:opening)
  if openings.is_empty() { return }
  for (earlier, later) in [(Side.bank, Side.cashbook), (Side.cashbook, Side.bank)] {
    last_day = last_day_before(pool, all_items, later)
    early = pool.entries(earlier).filter(entry => entry.day <= last_day)
    lines = first_lines(early, total_effect(openings)) else continue
    pool.settle(:opening, openings + lines)
    return
  }
}

// The fewest of the first entries that cancel a difference, passing over those that are apart.
fn first_lines(early: [Candidate], difference: Money) -> List<Candidate>? {
  if difference == 0 { return [] }
  for way in apart.ways(early) {
    lines = first_canceling(way, difference) else continue
    so_far = early.filter(entry => entry.id <= lines[lines.size - 1].id)
    if lines.size == so_far.size or apart.accounts_for(lines, so_far) { return lines }
  }

  none
}

fn first_canceling(entries: [Candidate], difference: Money) -> [Candidate]? {
  var rest = difference
  for at, entry in entries {
    rest += entry.effect()
    if rest == 0 { return entries[..at + 1] }
  }

  none
}

// The last day that a record's opening balance could take in: the date of the row that states it,
// or the day before the first entry if that's earlier.
fn last_day_before(pool: Pool, all_items: [Item], side: Side) -> Int {
  pool.all
      .filter(each => each.side == side and not each.is_confirmed)
      .map(each => all_items[each.id])
      .map(item => if item.kind == :opening { item.row.date.day_number() } else { item.day - 1 })
      .min()
    else panic("a record has an opening balance")
}
