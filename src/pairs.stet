// Pairs one cashbook entry with one bank line of the same amount.
import ./miscopy
import ./pool { Basis, Candidate, Pool, dated }

// This is more days than lie between any two dates.
const any_distance = 10_000_000

// Within this distance, an equal amount is taken as evidence enough.
pub const near_days = 31

// A card payment or a transfer reaches the bank within this many days.
pub const prompt_days = 3

// A line that names someone is too late for a guess after two months, but a cheque may lie in a
// drawer for a year.
const longest_named_days = 62
pub const longest_days = 366

// Pairs are looked for at each of these distances in turn, so that one payment missing from a
// regular series doesn't shift all the others.
const distances = [
  0,
  1,
  2,
  prompt_days,
  5,
  7,
  10,
  14,
  21,
  near_days,
  45,
  longest_named_days,
  92,
  183,
  longest_days,
  any_distance,
]

// The days from the entry to the bank line. It's unusual for the bank to be first, so those days
// count double.
pub fn distance(entry: Candidate, line: Candidate) -> Int {
  if line.day >= entry.day { line.day - entry.day } else { 2 * (entry.day - line.day) }
}

// Whether two lines are different cheques, or the treasurer says that they're apart.
pub fn are_ruled_out(entry: Candidate, line: Candidate) -> Bool {
  entry.is_apart_from(line) or (line.amount < 0 and entry.clues.is_other_cheque(line.clues))
}

// A cheque's own entry comes before one that mentions it, as that of its replacement may.
pub fn by_reference(edit pool: Pool) {
  cheques = likeliest_first(edit pool, (entry, line) => {
    line.amount < 0 and entry.clues.filed_under.any(number => line.clues.references.has(number))
  })

  others = likeliest_first(edit pool, (entry, line) => entry.clues.shares_reference(line.clues))
  settle(edit pool, :reference, cheques + others)
}

// One reference may be on everyone's line, so names still come before dates.
fn likeliest_first(edit pool: Pool, fits: fn(Candidate, Candidate) -> Bool) -> List<Pair> {
  named = most_names_first(edit pool, fits)
  named + nearest_first(edit pool, any_distance, fits)
}

pub fn by_most_names(edit pool: Pool) {
  found = most_names_first(edit pool, (_, _) => true)
  settle(edit pool, :name, found)
}

// An entry and its bank line, which are set aside until they're settled.
data Pair { entry: Candidate, line: Candidate }

// The report lists a day's matches as they're settled, so the nearest go first.
fn settle(edit pool: Pool, basis: Basis, take found: List<Pair>) {
  found.sort_by(
    pair => (distances.count(limit => limit < distance(pair.entry, pair.line)), pair.line.id)
  )
  for pair in found { pool.settle(basis, [pair.entry, pair.line]) }
}

// Pairs the lines that are near in date and share a name. A word such as "dinner" counts as a name
// and may be on everyone's line, so the pairs that share the most names go first, and of those, the
// ones whose initial fits.
fn most_names_first(edit pool: Pool, fits: fn(Candidate, Candidate) -> Bool) -> List<Pair> {
  entries = pool.entries(:cashbook)
  by_cents = entries.group_by(entry => entry.amount.units)
  lines = with_most_shared(pool.entries(:bank), entries)
  var found = List<Pair>()
  for wanted in reverse per_name..=(lines.map(((_, most)) => most).max() else 0) {
    hopeful = lines.filter(((_, most)) => most >= wanted)
    for days in 0..=near_days {
      for (line, _) in hopeful {
        if not pool.is_open(line) { continue }
        same_amount = by_cents.get(line.amount.units) else panic("it shares a name with one")
        open = at_distance(same_amount, line, days).filter(entry => pool.is_open(entry))
        entry = open.first_where(entry => name_score(entry, line) >= wanted and fits(entry, line))
          else continue
        pool.set_aside([entry, line])
        found.push(Pair { entry, line })
      }
    }
  }

  found
}

// An initial counts for 1, so it only tells apart pairs that share equally many names.
const per_name = 2

// How well two lines' names agree, or 0 if they're too far apart in date or are ruled out.
pub fn name_score(entry: Candidate, line: Candidate) -> Int {
  if distance(entry, line) > near_days or are_ruled_out(entry, line) { return 0 }
  per_name * entry.clues.shared_names(line.clues) + Int(entry.clues.shares_initial(line.clues))
}

// How well two lines of one amount fit: a shared reference counts for more than any names.
fn likeness(entry: Candidate, line: Candidate) -> (Bool, Int) {
  (entry.shares_reference(line), name_score(entry, line))
}

// Whether either of two lines is more like some other that's still unmatched.
pub fn have_better_partner(pool: Pool, entry: Candidate, line: Candidate) -> Bool {
  fit = likeness(entry, line)
  pool.all.any(rival => {
    rival.kind == :entry
      and rival.amount == line.amount
      and pool.is_open(rival)
      and fit < if rival.side == :bank { likeness(entry, rival) } else { likeness(rival, line) }
  })
}

// Each line, with the score for the names that the entries of its amount have between them. No one
// entry scores more, so the search for it can begin there.
fn with_most_shared(lines: [Candidate], entries: [Candidate]) -> List<(Candidate, Int)> {
  entered = Set.of(
    entries.flat_map(entry => entry.clues.names.map(name => (entry.amount.units, Text(name))))
  )
  any_letter = entries.any(has_single_letter)
  lines.map(line => {
    count = line.clues.names.count(name => entered.has((line.amount.units, Text(name))))
    (line, per_name * count + Int(any_letter or has_single_letter(line)))
  })
}

fn has_single_letter(line: Candidate) -> Bool {
  line.clues.initials.any(initial => initial.is_alone)
}

// The entries whose `distance` from the line is just this many days, oldest first.
fn at_distance(entries: [Candidate], line: Candidate, days: Int) -> List<Candidate> {
  before = dated(entries, line.day - days, line.day - days)
  if days == 0 or days % 2 == 1 { return before }
  before + dated(entries, line.day + days / 2, line.day + days / 2)
}

// Undoes each pair whose bank line is more like an entry that was held back. The entry that this
// frees may suit another line, so that amount's pairs by name all go too, and if it had a shared
// reference, so do all its other pairs.
pub fn reopen_for(edit pool: Pool, held_back: [Candidate]) {
  var beaten = Set<Int>(), amounts = Set<Int>(), referenced_amounts = Set<Int>()
  for found in pool.matches.filter(found => is_pair(found.basis)) {
    (entry, line) = (pool.all[found.ids[0]], pool.all[found.ids[1]])
    fit = likeness(entry, line)
    if held_back.any(rival => rival.amount == line.amount and likeness(rival, line) > fit) {
      beaten.add(entry.id)
      amounts.add(entry.amount.units)
      if found.basis == :reference { referenced_amounts.add(entry.amount.units) }
    }
  }

  pool.reopen((basis, entry) => {
    beaten.has(entry.id)
      or (basis == :name and amounts.has(entry.amount.units))
      or (is_pair(basis) and referenced_amounts.has(entry.amount.units))
  })
}

fn is_pair(basis: Basis) -> Bool { basis is :reference | :name | :near | :amount }

// Pairs what's left that shares a name, however far apart, nearest first.
pub fn by_name(edit pool: Pool) {
  found = nearest_first(edit pool, any_distance, (entry, line) => {
    entry.clues.shared_names(line.clues) > 0
  })

  settle(edit pool, :name, found)
}

pub fn by_date(edit pool: Pool, within_days: Int, is_chosen: fn(Candidate) -> Bool) {
  guess(edit pool, :near, within_days, is_chosen)
}

pub fn by_amount(edit pool: Pool) { guess(edit pool, :amount, longest_days, _ => true) }

// Whether two lines that share no reference or name could be the same. A bank's charge isn't the
// stamps that happened to cost as much. If the bank names someone whom the cashbook doesn't,
// amounts that are months apart are likely a coincidence.
pub fn could_be_same(entry: Candidate, line: Candidate) -> Bool {
  if line.clues.is_charge and not entry.clues.is_charge and not entry.clues.names.is_empty() {
    return false
  }

  may_be_late = line.clues.names.is_empty() and entry.day <= line.day
  distance(entry, line) <= if may_be_late { longest_days } else { longest_named_days }
}

fn guess(edit pool: Pool, basis: Basis, within_days: Int, is_chosen: fn(Candidate) -> Bool) {
  spoken_for = miscopied_by_reference(pool)
  found = nearest_first(edit pool, within_days, (entry, line) => {
    is_chosen(line)
      and could_be_same(entry, line)
      and not spoken_for.has(entry.id)
      and not spoken_for.has(line.id)
  })

  settle(edit pool, basis, found)
}

// If cheque 104 is 54.00 in the cashbook and 45.00 at the bank, neither is some other payment.
fn miscopied_by_reference(pool: Pool) -> Set<Int> {
  by_cents = pool.entries(:bank).group_by(line => line.amount.units)
  var ids = Set<Int>()
  for entry in pool.entries(:cashbook).filter(entry => not entry.clues.references.is_empty()) {
    for (amount, _) in miscopy.originals(entry.amount) {
      lines = by_cents.get(amount.units) else continue
      line = lines.first_where(line => entry.shares_reference(line)) else continue
      ids.extend([entry.id, line.id])
    }
  }

  ids
}

fn nearest_first(
  edit pool: Pool,
  within_days: Int,
  fits: fn(Candidate, Candidate) -> Bool,
) -> List<Pair> {
  var found = List<Pair>()
  by_cents = pool.entries(:cashbook).group_by(entry => entry.amount.units)
  for limit in distances {
    if limit > within_days { break }
    for line in pool.entries(:bank) {
      same_amount = by_cents.get(line.amount.units) else continue
      fitting = dated(same_amount, line.day - limit, line.day + limit / 2).filter(entry => {
        pool.is_open(entry) and fits(entry, line) and not are_ruled_out(entry, line)
      })

      best = fitting.min_by(entry => (-entry.clues.shared_names(line.clues), distance(entry, line)))
      entry = best else continue
      pool.set_aside([entry, line])
      found.push(Pair { entry, line })
    }
  }

  found
}
