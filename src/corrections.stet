// Clears the treasurer's correcting entries, and the bank's reversals, with what they put right. A
// fee and a payment may cancel out by chance, so it takes a word such as "reversal", or a shared
// number.
//
// The searches in remedies/ only find remedies, and this module alone settles them. A corrected
// cheque clears by the first of these that finds it:
// 1. remedies/reserved, if its corrections and its bank line all have its number.
// 2. remedies/single, if one correction is enough, or else remedies/of_cheques.
// But if the lines with its number add up, and that leaves some of them listed, remedies/broken_up
// finds them all, and matching starts again without them.
import ./pool { Candidate, Pool }
import ./remedies/broken_up
import ./remedies/of_cheques
import ./remedies/of_slips
import ./remedies/remedy { Evidence, Remedy }
import ./remedies/single
import ./remedies/written_back
import ./rows { Side }

pub fn settle_slips(edit pool: Pool, corrections: [Candidate]) {
  for remedy in of_slips.find(pool, corrections) { settle(edit pool, remedy) }
}

// Tries each correction, oldest first. The `reserved` remedies are set aside, and are each settled
// in the turn of their last correction, since a day's matches are printed in that order.
pub fn settle_in_turn(edit pool: Pool, evidence: Evidence, reserved: [Remedy] = []) {
  due = Map.of(reserved, remedy => (remedy.last_id(), remedy))

  // These are found ahead, so that no guess takes the first correction before the last is made.
  var shared = Map<Int, Remedy>()
  for remedy in of_cheques.find(pool, :reference_or_name, each => each.corrections.size > 1) {
    for member in remedy.members() { shared[member.id] = remedy }
  }

  for side in Side.all {
    for correction in pool.all.filter(each => each.side == side and each.role != :ordinary) {
      if due.get(correction.id) is some(remedy) { settle(edit pool, remedy) }
      if correction.kind != :entry or not pool.is_open(correction) { continue }
      found = single.find(edit pool, correction, evidence)

      // Its part among several corrections comes before a guess.
      if (found?.is_guess() else true)
          and shared.get(correction.id) is some(remedy)
          and is_open(pool, remedy) {
        if remedy.last_id() == correction.id { settle(edit pool, remedy) }
      } else if found is some(remedy) {
        settle(edit pool, remedy)
      }
    }
  }
}

pub fn settle_written_back(edit pool: Pool) {
  for remedy in written_back.find(pool) { settle(edit pool, remedy) }
}

// Settles the entries and corrections that share a number, with a line for their total. That may be
// a deposit which is only known by its date, so this is for what's left over.
pub fn settle_numbered_groups(edit pool: Pool) {
  for remedy in of_cheques.find(pool, :reference, each => each.targets.size > 1) {
    settle(edit pool, remedy)
  }
}

// Settles, in the pool that matching began with, each slip and cheque that it then broke up.
// Returns whether there were any.
pub fn settle_broken_up(edit unmatched: Pool, matched: Pool) -> Bool {
  remedies = broken_up.find(unmatched, matched)
  for remedy in remedies {
    if is_open(unmatched, remedy) { settle(edit unmatched, remedy) }
  }

  not remedies.is_empty()
}

fn is_open(pool: Pool, remedy: Remedy) -> Bool {
  remedy.members().all(member => pool.is_open(member))
}

fn settle(edit pool: Pool, remedy: Remedy) {
  pool.settle(if remedy.is_guess() { :loose_correction } else { :correction }, remedy.members())
}
