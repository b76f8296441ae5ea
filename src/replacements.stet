// A fee may be reversed and entered again, with no word to say that the new entry is a correction.
// So such a receipt is first tried as one, and stays one if a deposit then adds up.
import ./batches { is_deposit }
import ./pool { Candidate, Match, Pool, dated }
import ./takings { lag_days }

// The receipts that share a day and a name with a correction.
pub fn suspects(pool: Pool) -> List<Candidate> {
  corrections = worded_corrections(pool)
  pool.entries(:cashbook).filter(entry => {
    entry.amount > 0 and not entry.is_correction() and not beside(entry, corrections).is_empty()
  })
}

// The receipts that made a deposit add up, in a pool where they were tried as corrections.
pub fn confirmed(matched: Pool, tried: [Candidate]) -> List<Candidate> {
  corrections = worded_corrections(matched)
  var match_of = Map<Int, Match>()
  for found in matched.matches.filter(found => found.basis is :correction | :loose_correction) {
    for id in found.ids { match_of[id] = found }
  }

  tried.filter(receipt => {
    found = match_of.get(receipt.id) else return false
    deposit = found.ids.map(id => matched.all[id]).first_where(is_deposit) else return false

    reversals = beside(receipt, corrections).filter_map(each => match_of.get(each.id))
    if receipt.day <= deposit.day {
      // It's banked like any other, unless the deposit needs its correction too.
      reversals.has(found)
    } else {
      // If it only fits by its amount, the fee that it replaces can't be newer than the deposit.
      found.basis == :correction or reversals.any(reversal => {
        reversal.ids.any(id => matched.all[id].day <= deposit.day + lag_days)
      })
    }
  })
}

fn worded_corrections(pool: Pool) -> List<Candidate> {
  pool.all.filter(
    each => each.kind == :entry and each.role == :correction and not each.is_confirmed
  )
}

// The corrections that have a receipt's day, and a name from it.
fn beside(receipt: Candidate, corrections: [Candidate]) -> List<Candidate> {
  dated(corrections, receipt.day, receipt.day)
    .filter(each => each.clues.shared_names(receipt.clues) > 0 and not each.is_apart_from(receipt))
}
