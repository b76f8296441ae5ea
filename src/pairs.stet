// Pairs one cashbook entry with one bank line of the same amount.
import ./miscopy
import ./pool { Basis, Candidate, Pool, dated }

// This is more days than lie between any two dates.
pub const any_distance = 10_000_000

// Within this distance, an equal amount is taken as evidence enough.
pub const near_days = 31

const longest_days = 366

// Pairs are looked for at each of these distances in turn, so that one payment missing from a
// regular series doesn't shift all the others.
const distances = [0, 1, 2, 3, 5, 7, 10, 14, 21, 31, 45, 62, 92, 183, 366, any_distance]

// The days from the entry to the bank line. It's unusual for the bank to be first, so those days
// count double.
pub fn distance(entry: Candidate, line: Candidate) -> Int {
  if line.day >= entry.day { line.day - entry.day } else { 2 * (entry.day - line.day) }
}

pub fn are_different_cheques(entry: Candidate, line: Candidate) -> Bool {
  line.amount < 0 and entry.clues.is_other_cheque(line.clues)
}

pub fn by_reference(edit pool: Pool) {
  pair(
    edit pool,
    :reference,
    any_distance,
    (entry, line) => entry.clues.shares_reference(line.clues),
  )
}

pub fn by_name(edit pool: Pool, within_days: Int) {
  pair(edit pool, :name, within_days, (entry, line) => entry.clues.shared_names(line.clues) > 0)
}

pub fn by_date(edit pool: Pool, within_days: Int, is_chosen: fn(Candidate) -> Bool) {
  guess(edit pool, :near, within_days, is_chosen)
}

pub fn by_amount(edit pool: Pool) { guess(edit pool, :amount, longest_days, _ => true) }

// Whether two lines that share no reference or name could be the same. A bank's charge isn't the
// stamps that happened to cost as much. A cheque may lie in a drawer for a year, but if the bank
// names someone whom the cashbook doesn't, amounts that are months apart are likely a coincidence.
pub fn could_be_same(entry: Candidate, line: Candidate) -> Bool {
  if line.clues.is_charge and not entry.clues.is_charge and not entry.clues.names.is_empty() {
    return false
  }

  may_be_late = line.clues.names.is_empty() and entry.day <= line.day
  distance(entry, line) <= if may_be_late { longest_days } else { 62 }
}

fn guess(edit pool: Pool, basis: Basis, within_days: Int, is_chosen: fn(Candidate) -> Bool) {
  spoken_for = miscopied_by_reference(pool)
  pair(edit pool, basis, within_days, (entry, line) => {
    is_chosen(line)
      and could_be_same(entry, line)
      and not spoken_for.has(entry.id)
      and not spoken_for.has(line.id)
  })
}

// If cheque 104 is 54.00 in the cashbook and 45.00 at the bank, neither is some other payment.
fn miscopied_by_reference(pool: Pool) -> Set<Int> {
  by_cents = pool.entries(:bank).group_by(line => line.amount.units)
  var ids = Set<Int>()
  for entry in pool.entries(:cashbook).filter(entry => not entry.clues.references.is_empty()) {
    for (amount, _) in miscopy.originals(entry.amount) {
      lines = by_cents.get(amount.units) else continue
      line = lines.first_where(line => entry.clues.shares_reference(line.clues)) else continue
      ids.extend([entry.id, line.id])
    }
  }

  ids
}

fn pair(edit pool: Pool, basis: Basis, within_days: Int, fits: fn(Candidate, Candidate) -> Bool) {
  by_cents = pool.entries(:cashbook).group_by(entry => entry.amount.units)
  for limit in distances {
    if limit > within_days { break }
    for line in pool.entries(:bank) {
      same_amount = by_cents.get(line.amount.units) else continue
      fitting = dated(same_amount, line.day - limit, line.day + limit / 2).filter(entry => {
        pool.is_open(entry) and fits(entry, line) and not are_different_cheques(entry, line)
      })

      best = fitting.min_by(entry => (-entry.clues.shared_names(line.clues), distance(entry, line)))
      if best is some(entry) { pool.settle(basis, [entry, line]) }
    }
  }
}
