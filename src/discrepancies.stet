// Matches the discrepancies in the cashbook's running balance that need no correcting entry.
import ./pool { Candidate, Pool }

// A balance that's miscopied once, and right on a later line, makes two discrepancies that cancel
// out.
pub fn settle_undone(edit pool: Pool) {
  var earlier = Map<Int, List<Candidate>>()
  for discrepancy in pool.of_kind(:discrepancy) {
    if earlier.get_or_insert(-discrepancy.amount.units, []).pop() is some(first) {
      pool.settle(:undone_discrepancy, [first, discrepancy])
    } else {
      earlier.get_or_insert(discrepancy.amount.units, []).push(discrepancy)
    }
  }
}
