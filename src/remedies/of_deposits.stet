// Finds a deposit that adds up with a correction, where no slip says which fees it holds.
import ../apart
import ../batches
import ../pairs
import ../pool { Candidate, Pool, dated }
import ../takings
import ./remedy { Evidence, Remedy, may_correct }

// A deposit whose batch is out by just the correction, or by that and the ones before it. This
// leaves the pool as it was.
pub fn find(edit pool: Pool, correction: Candidate, evidence: Evidence) -> Remedy? {
  if correction.side != :cashbook { return none }
  cheques = batches.reversed_cheques(pool)
  pool.without(cheques, (edit rest) => first_deposit(edit rest, correction, evidence))
}

fn first_deposit(edit pool: Pool, correction: Candidate, evidence: Evidence) -> Remedy? {
  earlier = pool.corrections().filter(each => each.id < correction.id)
  for line in pool.entries(:bank).filter(batches.is_deposit) {
    if line.day > correction.day + takings.longest_gap_days { break }
    if line.is_apart_from(correction) { continue }

    // To make up the whole of a deposit is just to pair with it.
    is_whole = line.amount == correction.amount
    if is_whole and pairs.have_better_partner(pool, correction, line) { continue }
    found = corrected_batch(pool, line, [correction], evidence)
      else with_earlier(edit pool, line, earlier, correction)
    if found is not none { return found }
  }

  none
}

// Several fees in one deposit may be wrong. Each correction then has to say which it's about.
fn with_earlier(
  edit pool: Pool,
  line: Candidate,
  earlier: [Candidate],
  last: Candidate,
) -> Remedy? {
  if earlier.is_empty() { return none }
  nearby = batches.takings_for(pool, line).usual() + recent_payments(pool, line)
  fees = nearby.filter(fee => not fee.is_correction())
  if not is_about_one_of(last, fees, :reference_or_name) { return none }
  linked = earlier.filter(each => is_about_one_of(each, fees, :reference_or_name))
  pool.without(linked, (edit rest) => {
    apart.first_found(apart.without(linked, [line, last]), way => {
      corrected_batch(rest, line, way + [last], :reference_or_name)
    })
  })
}

// A deposit, with the fees and the fewest of the latest corrections that add up to it. The
// corrections are set aside, so that none is taken for a fee.
fn corrected_batch(
  pool: Pool,
  line: Candidate,
  corrections: [Candidate],
  evidence: Evidence,
) -> Remedy? {
  var waiting = batches.takings_for(pool, line)
  var by_total = waiting.batches(takings.mistake_cost)
  var payments = recent_payments(pool, line), wrong_way = List<Candidate>(), rest = line.amount
  for first, correction in reverse corrections {
    rest -= correction.amount
    used = corrections[first..]
    if correction.apart_from is not none {
      waiting = batches.takings_for(pool, line, used)
      by_total = waiting.batches(takings.mistake_cost)
    }

    if payments.find_last_where(fee => has_wrong_sign(fee, correction, evidence)) is some(at) {
      wrong_way.push(payments.remove(at))
    }

    for count in reverse 0..=wrong_way.size {
      batch = by_total.get(rest - wrong_way[..count].sum(fee => fee.amount)) else continue
      fees = waiting.members(batch) + wrong_way[..count]
      if apart.has_clash(fees + used) { continue }

      // A correction that's made before the cash is banked has to be about one of its fees.
      if used.all(each => line.day <= each.day or is_about_one_of(each, fees, evidence)) {
        return Remedy { targets: fees, line, corrections: used }
      }
    }
  }

  none
}

// It takes twice a fee's amount to correct its sign. An entry that's right is never guessed at.
fn has_wrong_sign(fee: Candidate, correction: Candidate, evidence: Evidence) -> Bool {
  fee.amount * 2 == -correction.amount
    and may_correct(correction, fee, if fee.is_right { :reference_or_name } else { evidence })
}

// The payments that could be a deposit's fees, entered with the wrong sign.
fn recent_payments(pool: Pool, line: Candidate) -> List<Candidate> {
  dated(pool.all, line.day - pairs.near_days, line.day).filter(each => {
    each.is_cashbook_entry()
      and each.amount < 0
      and pool.is_open(each)
      and not each.is_apart_from(line)
  })
}

fn is_about_one_of(correction: Candidate, fees: [Candidate], evidence: Evidence) -> Bool {
  fees.any(fee => may_correct(correction, fee, evidence))
}
