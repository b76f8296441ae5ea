// Recognizes the common copying mistakes.
import ./pool { Candidate }

// Whether two cashbook entries may be one entry made twice. Many members pay the same fee, so
// entries that name nobody only count if they're on the same day.
pub fn are_twins(a: Candidate, b: Candidate) -> Bool {
  if a.id == b.id or a.amount != b.amount { return false }
  if a.clues.cheque is not none and a.clues.cheque == b.clues.cheque { return true }
  days_apart = (a.day - b.day).abs()
  if a.clues.names.is_empty() or b.clues.names.is_empty() {
    return days_apart == 0 and a.clues.words == b.clues.words and not have_own_references(a, b)
  }

  fewest_names = min(a.clues.names.size, b.clues.names.size)
  days_apart <= 21
    and a.clues.shared_names(b.clues) == fewest_names
    and not have_own_references(a, b)
}

fn have_own_references(a: Candidate, b: Candidate) -> Bool {
  not a.clues.references.is_empty()
    and not b.clues.references.is_empty()
    and not a.clues.shares_reference(b.clues)
}
