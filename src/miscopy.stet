// Recognizes the common copying mistakes.
import ./money { Money }
import ./pool { Candidate, dated }

pub table Mistake | title: Str {
  reversed_sign   | "Reversed sign"
  swapped_digits  | "Swapped digits"
  shifted_point   | "Misplaced decimal point"
}

// Every amount that could have been miscopied as this one, and how.
pub fn originals(written: Money) -> List<(Money, Mistake)> {
  var found: List<(Money, Mistake)> = [(-written, :reversed_sign)]
  cents = written.units

  // An amount is written with at least three digits, as in 0.05, and no more zeros in front.
  places = max("{cents.abs()}".size, 3)
  for high in 1..places {
    for low in 0..high {
      step = (digit(cents, low) - digit(cents, high)) * (10.pow(high) - 10.pow(low))
      has_leading_zero = high == places - 1 and places > 3 and digit(cents, low) == 0
      if step != 0 and not has_leading_zero {
        found.push((Money.units(cents + cents.sign() * step), :swapped_digits))
      }
    }
  }

  for factor in [10, 100] {
    found.push((written * factor, :shifted_point))
    if cents % factor == 0 { found.push((Money.units(cents / factor), :shifted_point)) }
  }

  found
}

fn digit(cents: Int, place: Int) -> Int { cents.abs() / 10.pow(place) % 10 }

pub fn mistake(written: Money, actual: Money) -> Mistake? {
  originals(written).first_where(((amount, _)) => amount == actual)?.1
}

// The mistake that an entry is suspected of, if it should have been for another amount.
pub fn suspected(entry: Candidate, actual: Money) -> Mistake? {
  if entry.is_right { none } else { mistake(entry.amount, actual) }
}

// Entries with the same names may be one entry made twice if they're no further apart than this.
const twin_days = 21

// Whether two cashbook entries may be one entry made twice. Many members pay the same fee, so
// entries that name nobody only count if they're on the same day.
pub fn are_twins(a: Candidate, b: Candidate) -> Bool {
  if a.id == b.id or a.amount != b.amount or a.is_apart_from(b) { return false }
  if a.clues.cheque is not none and a.clues.cheque == b.clues.cheque { return true }
  days_apart = (a.day - b.day).abs()
  if a.clues.names.is_empty() or b.clues.names.is_empty() {
    return days_apart == 0
      and a.clues.words == b.clues.words
      and not have_different_references(a, b)
  }

  fewest_names = min(a.clues.names.size, b.clues.names.size)
  days_apart <= twin_days
    and a.clues.shared_names(b.clues) == fewest_names
    and not have_different_references(a, b)
}

// A reference that's used just twice is suspect however far apart the entries are. A standing
// order's is used more often, and a paying-in slip's is shared by different people's fees.
pub fn is_only_repeat(entry: Candidate, other: Candidate, same_reference: [Candidate]) -> Bool {
  same_reference.size == 2
    and not entry.is_apart_from(other)
    and same_reference.any(each => each.id == other.id)
    and (entry.amount < 0 or entry.clues.words == other.clues.words)
}

// For each entry, whether it's the twin of an earlier one. They're oldest first.
pub fn repeats(entries: [Candidate]) -> List<Bool> {
  if not entries.any(entry => entry.may_repeat) { return List.filled(entries.size, false) }
  by_cents = entries.group_by(entry => entry.amount.units)
  by_cheque = entries
    .filter(entry => entry.clues.cheque is not none)
    .group_by(entry => entry.clues.cheque else "")
  entries.map(entry => {
    if not entry.may_repeat { return false }
    same_amount = by_cents.get(entry.amount.units) else panic("the entry itself is there")
    repeats_one_of(entry, dated(same_amount, entry.day - twin_days, entry.day))
      or (entry.clues.cheque is some(number)
        and by_cheque.get(number) is some(same_cheque)
        and repeats_one_of(entry, same_cheque))
  })
}

fn repeats_one_of(entry: Candidate, others: [Candidate]) -> Bool {
  others.any(other => other.id < entry.id and are_twins(other, entry))
}

fn have_different_references(a: Candidate, b: Candidate) -> Bool {
  not a.clues.references.is_empty()
    and not b.clues.references.is_empty()
    and not a.clues.shares_reference(b.clues)
}
