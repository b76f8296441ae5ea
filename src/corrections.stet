// Matches the treasurer's own correcting entries, and the bank's, with what they put right. A fee
// and a payment may cancel out by chance, so it takes a word such as "reversal", or a shared
// number.
import ./pool { Pool }
import ./remedies/of_cheques
import ./remedies/remedy { Evidence, Remedy }
import ./remedies/single
import ./rows { Side }

pub fn settle(edit pool: Pool, remedy: Remedy) {
  pool.settle(if remedy.is_guess() { :loose_correction } else { :correction }, remedy.members())
}

// Tries each correction in turn. The `held` remedies are set aside, and only wait for their turn.
pub fn apply(edit pool: Pool, evidence: Evidence, held: [Remedy] = []) {
  due = Map.of(held, remedy => (remedy.last_id(), remedy))
  var shared = Map<Int, Remedy>()
  for remedy in of_cheques.find(edit pool) {
    for member in remedy.members() { shared[member.id] = remedy }
  }

  for side in Side.all {
    for correction in pool.all.filter(each => each.side == side and each.role != :ordinary) {
      if due.get(correction.id) is some(remedy) { settle(edit pool, remedy) }
      if correction.kind != :entry or not pool.is_open(correction) { continue }
      found = single.find(edit pool, correction, evidence)

      // Its part among several corrections comes before a guess.
      if (found?.is_guess() else true)
          and shared.get(correction.id) is some(remedy)
          and remedy.members().all(member => pool.is_open(member)) {
        if remedy.last_id() == correction.id { settle(edit pool, remedy) }
      } else if found is some(remedy) {
        settle(edit pool, remedy)
      }
    }
  }
}
