// Decides which items belong together. The surest evidence is used first, so that a weaker guess
// can't take an item that's needed for a better one.
import ./batches { is_credit, is_deposit, loose_searches, sure_searches }
import ./corrections
import ./decisions { Decisions }
import ./discrepancies
import ./items { Item }
import ./openings
import ./pairs { near_days, prompt_days }
import ./pool { Candidate, Pool }
import ./remedies/reserved { Reserved }
import ./replacements

pub fn run(all_items: [Item], decided: Decisions = Decisions {}) -> Pool {
  // Last year's lines go first, since none of them is a deposit for this year's slips.
  var unmatched = Pool.new(all_items, decided)
  openings.at_opening_row(edit unmatched, all_items)

  // Two kinds of mistake only show in the outcome, so matching starts again until it has neither.
  var start = Start(unmatched)
  loop {
    matched = match_all(start, all_items)
    confirmed = replacements.confirmed(matched, start.replacements)
    if confirmed.size < start.replacements.size {
      // A receipt that turned out to replace no fee is an ordinary one from the start.
      start.replacements = confirmed
    } else if corrections.settle_broken_up(edit unmatched, matched) {
      // A slip or a cheque that was broken up is now settled whole, which may change the slips.
      start = Start(unmatched)
    } else {
      return matched
    }
  }
}

// A pool with its paying-in slips found, and the receipts to try as replacements for wrong fees.
data Start { pool: Pool, replacements: List<Candidate> }

fn Start.new(unmatched: Pool) -> Start {
  var pool = copy unmatched
  pool.find_slips()
  suspects = replacements.suspects(pool)
  Start { pool, replacements: suspects }
}

fn match_all(start: Start, all_items: [Item]) -> Pool {
  var pool = copy start.pool
  pool.mark_replacements(start.replacements)
  match_balances(edit pool, all_items)

  // An entry that reverses a mistake may look just like the bank's line, so corrections wait. So do
  // the cheques that they put right by number, once those are known.
  waiting = pool.corrections()
  pool.without(waiting, (edit rest) => match_by_number(edit rest, waiting))
  cheques = reserved.find(pool)
  pool.without(waiting + cheques.members(), match_routine)

  match_corrections(edit pool, waiting, cheques)
  match_likely(edit pool)
  match_leftovers(edit pool)
  pool
}

fn match_balances(edit pool: Pool, all_items: [Item]) {
  openings.by_first_lines(edit pool, all_items)
  discrepancies.settle_undone(edit pool)
}

// Cheques, paying-in slips and other lines that share a number. A correction to a slip needn't
// wait, since the slip says which lines it has to add up with.
fn match_by_number(edit pool: Pool, waiting: [Candidate]) {
  pairs.by_reference(edit pool)
  batches.slips(edit pool)
  corrections.settle_slips(edit pool, waiting)
  batches.by_reference(edit pool)
}

// Lines that share a name or are days apart, and deposits of the usual receipts.
fn match_routine(edit pool: Pool) {
  pairs.by_most_names(edit pool)

  // Deposits go before pairs by date, which could take one fee out of the middle of a batch.
  batches.deposits_in_order(edit pool)
  pairs.by_date(edit pool, prompt_days, line => not is_deposit(line))

  // They're tried again, since a fee that has now paired may have broken a run of cash.
  batches.deposits_in_order(edit pool)
  batches.deposits(edit pool, sure_searches, is_deposit)
}

// Corrections that share a number or a name with what they put right.
fn match_corrections(edit pool: Pool, waiting: [Candidate], cheques: Reserved) {
  pool.without(cheques.members(), (edit rest) => {
    corrections.settle_in_turn(edit rest, :reference_or_name, cheques.remedies)
  })

  // Those that are left may be ordinary entries, which missed the pairing by number and name. So
  // it's done again, once they've freed any bank line that they fit better than its entry.
  pairs.reopen_for(edit pool, waiting.filter(entry => pool.is_open(entry)))
  pairs.by_reference(edit pool)
  pairs.by_most_names(edit pool)
}

// Looser batches, pairs that are further apart, and corrections that only fit by their amounts.
fn match_likely(edit pool: Pool) {
  // The sure searches go first again, since the corrections have changed which receipts are left.
  batches.deposits(edit pool, sure_searches + loose_searches, is_deposit)

  // A credit that names someone may be a deposit too, but the plain ones choose first.
  batches.deposits(edit pool, sure_searches, is_credit)
  pairs.by_date(edit pool, near_days, _ => true)
  pairs.by_name(edit pool)
  corrections.settle_in_turn(edit pool, :amount_only)

  // This can't wait for the end, or a weaker guess might take the payment or its receipt.
  corrections.settle_written_back(edit pool)
}

// The weakest guesses, for what nothing else explains.
fn match_leftovers(edit pool: Pool) {
  batches.charges(edit pool)
  batches.deposits(edit pool, [:run], is_credit)
  pairs.by_amount(edit pool)

  // Entries that share a number may only add up now, without those that were reversed, or with
  // their corrections.
  batches.by_reference(edit pool)
  corrections.settle_numbered_groups(edit pool)

  // A receipt that kept a payment from being written back may have cleared since.
  corrections.settle_written_back(edit pool)
}
