// Matches the treasurer's own correcting entries, and the bank's, with what they put right. A fee
// and a payment may cancel out by chance, so it takes a word such as "reversal", or a shared
// number.
import ./batches
import ./miscopy
import ./pairs
import ./pool { Candidate, Pool, by_number, total_effect }
import ./rows { Side }

// What a correction has to share with its target.
pub type Evidence = reference_or_name | amount_only

pub fn apply(edit pool: Pool, evidence: Evidence) {
  for side in Side.all {
    for correction in pool.entries(side).filter(entry => entry.clues.is_correction) {
      if not pool.is_open(correction) { continue }
      targets = reversed(pool, correction, evidence)
        else adjusted(pool, correction, evidence)
        else completed_deposit(pool, correction)
        else openings(pool, correction)
        else continue
      pool.settle(:correction, targets + [correction])
    }
  }
}

// A payment that's entered back in under its own number needs no word to say so. But if more money
// came in under that number, the payment may be a fee on a paying-in slip, with the wrong sign.
pub fn written_back(edit pool: Pool) {
  entries = pool.entries(:cashbook)
  came_in = by_number(pool.all.filter(each => pool.is_outstanding(each) and is_money_in(each)))
  by_cents = entries.group_by(entry => entry.amount.units)
  for receipt in entries.filter(entry => entry.amount > 0) {
    payments = by_cents.get(-receipt.amount.units) else continue
    payment = payments.last_where(each => {
      each.id < receipt.id and pool.is_open(each) and each.clues.shares_reference(receipt.clues)
    }) else continue

    is_shared = payment.clues.numbers().any(number => {
      came_in.get(number) is some(others) and others.any(other => {
        other.id != receipt.id and other.clues.shares_reference(payment.clues)
      })
    })

    if not is_shared { pool.settle(:correction, [payment, receipt]) }
  }
}

// A receipt in the cashbook, or a deposit at the bank.
fn is_money_in(item: Candidate) -> Bool {
  item.kind == :entry and item.amount > 0 and (item.side == :cashbook or batches.is_deposit(item))
}

// A balance that's miscopied once, and right on a later line, makes two slips that cancel out.
pub fn undone_slips(edit pool: Pool) {
  var earlier = Map<Int, List<Candidate>>()
  for slip in pool.of_kind(:slip) {
    if earlier.get_or_insert(-slip.amount.units, []).pop() is some(first) {
      pool.settle(:undone_slip, [first, slip])
    } else {
      earlier.get_or_insert(slip.amount.units, []).push(slip)
    }
  }
}

// The unmatched entries and slips that a correction could be about, likeliest first.
fn targets(pool: Pool, correction: Candidate, evidence: Evidence) -> List<Candidate> {
  pool.all
    .filter(each => {
      each.side == correction.side
        and each.kind != :opening
        and each.id != correction.id
        and each.day <= correction.day
        and pool.is_open(each)
        and not each.clues.is_other_cheque(correction.clues)
        and (evidence == :amount_only or are_linked(each, correction))
    })
    .sorted_by(
      each => (
        not each.clues.shares_reference(correction.clues),
        -each.clues.shared_names(correction.clues),
        -each.id,
      )
    )
}

fn are_linked(a: Candidate, b: Candidate) -> Bool {
  a.clues.shares_reference(b.clues) or a.clues.shared_names(b.clues) > 0
}

// A canceled cheque, a duplicate that's taken back, or a slip that's made good.
fn reversed(pool: Pool, correction: Candidate, evidence: Evidence) -> List<Candidate>? {
  candidates = targets(pool, correction, evidence)
  [try candidates.first_where(each => each.amount == -correction.amount)]
}

// An entry and a bank line that differ by just the correction.
fn adjusted(pool: Pool, correction: Candidate, evidence: Evidence) -> List<Candidate>? {
  if correction.side != :cashbook { return none }
  by_cents = pool.entries(:bank).group_by(line => line.amount.units)
  for entry in targets(pool, correction, evidence).filter(each => each.kind == :entry) {
    lines = by_cents.get((entry.amount + correction.amount).units) else continue
    fitting = lines.filter(line => {
      is_miscopy = miscopy.mistake(entry.amount, line.amount) is not none
      not pairs.are_different_cheques(entry, line)
        and (are_linked(entry, line)
          or (pairs.could_be_same(entry, line) and (is_miscopy or are_linked(entry, correction))))
    })

    best = fitting.min_by(line => {
      shares_reference = entry.clues.shares_reference(line.clues)
      (not shares_reference, -pairs.near_names(entry, line), pairs.distance(entry, line))
    })

    if best is some(line) { return [entry, line] }
  }

  none
}

// An earlier deposit whose batch is out by just the correction.
fn completed_deposit(pool: Pool, correction: Candidate) -> List<Candidate>? {
  if correction.side != :cashbook { return none }
  for line in pool.entries(:bank).filter(batches.is_deposit) {
    if line.day > correction.day { break }

    // To make up the whole of a deposit is just to pair with it.
    is_whole = line.amount == correction.amount
    if is_whole and pairs.have_better_partner(pool, correction, line) { continue }
    waiting = batches.takings_for(pool, line)
    batch = waiting.batches(2).get(line.amount - correction.amount) else continue
    return waiting.members(batch) + [line]
  }

  none
}

fn openings(pool: Pool, correction: Candidate) -> List<Candidate>? {
  both = pool.of_kind(:opening)
  if total_effect(both) + correction.effect() == 0 { both } else { none }
}
