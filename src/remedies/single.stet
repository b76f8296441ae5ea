// Finds what one correction puts right: an entry that it reverses, one that it brings to a bank
// line's amount, a deposit or the opening balances, in that order.
import ../pool { Candidate, Pool, total_effect }
import ./of_deposits
import ./remedy { Evidence, Remedy, could_be_for, is_someone_elses, may_correct, unlikeness }

// This leaves the pool as it was.
pub fn find(edit pool: Pool, correction: Candidate, evidence: Evidence) -> Remedy? {
  // While it's tried as a correction, it isn't one of a deposit's receipts too.
  pool.without([correction], (edit rest) => {
    reversed(rest, correction, evidence)
      else adjusted(rest, correction, evidence)
      else of_deposits.find(edit rest, correction, evidence)
      else openings(rest, correction)
  })
}

// The unmatched entries and discrepancies that a correction could be about, likeliest first.
fn targets(pool: Pool, correction: Candidate, evidence: Evidence) -> List<Candidate> {
  pool.all
    .filter(each => {
      each.side == correction.side
        and each.kind != :opening
        and each.id != correction.id
        and (pool.is_open(each) or pool.is_left_off_slip(each))
        and not each.clues.is_other_cheque(correction.clues)
        and may_correct(correction, each, evidence)
    })
    .sorted_by(
      each => (
        not each.clues.shares_reference(correction.clues),
        -each.clues.shared_names(correction.clues),
        -each.id,
      )
    )
}

// A canceled cheque, a duplicate that's taken back, or a discrepancy that's made good.
pub fn reversed(pool: Pool, correction: Candidate, evidence: Evidence) -> Remedy? {
  candidates = targets(pool, correction, evidence).filter(each => each.amount == -correction.amount)
  if candidates.is_empty() { return none }
  named = surely_named(pool, correction)
  target = try candidates.first_where(each => not is_someone_elses(each, correction, named))
  Remedy { targets: [target], corrections: [correction] }
}

// The lines that a correction names and would cancel, if they paired by a name or a number, or are
// on a slip. There are none if it fits a guess as well, since that may have left the wrong fee
// over.
fn surely_named(pool: Pool, correction: Candidate) -> List<Candidate> {
  paired = pool.matches.filter(found => found.basis is :reference | :name)
  on_slips = pool.slips.values().flat_map(slip => slip.entries.map(entry => entry.id))
  sure = Set.of(paired.flat_map(found => found.ids) + on_slips)
  taken = pool.all.filter(each => {
    each.side == correction.side
      and each.amount == -correction.amount
      and not pool.is_open(each)
      and not each.is_confirmed
      and may_correct(correction, each, :reference_or_name)
  })

  guessed = taken.filter(each => not sure.has(each.id))
  most = guessed.map(each => each.clues.shared_names(correction.clues)).max() else 0
  taken.filter(each => each.clues.shared_names(correction.clues) > most)
}

// An entry and a bank line that differ by just the correction.
fn adjusted(pool: Pool, correction: Candidate, evidence: Evidence) -> Remedy? {
  if correction.side != :cashbook { return none }
  by_cents = pool.entries(:bank).group_by(line => line.amount.units)
  for entry in targets(pool, correction, evidence) {
    if entry.kind != :entry or not pool.is_open(entry) { continue }
    lines = by_cents.get((entry.amount + correction.amount).units) else continue
    fitting = lines.filter(line => could_be_for(entry, line, [correction]))
    best = fitting.min_by(line => unlikeness(entry, line))
    if best is some(line) {
      return Remedy { targets: [entry], line, corrections: [correction] }
    }
  }

  none
}

fn openings(pool: Pool, correction: Candidate) -> Remedy? {
  both = pool.of_kind(:opening)
  if total_effect(both) + correction.effect() != 0 { return none }
  Remedy { targets: both, corrections: [correction] }
}
