// Decides which items belong together. The surest evidence is used first, so that a weaker guess
// can't take an item that's needed for a better one.
import ./batches { is_credit, is_deposit, loose_searches, sure_searches }
import ./corrections
import ./decisions { Decisions }
import ./discrepancies
import ./items { Item }
import ./openings
import ./pairs { near_days, prompt_days }
import ./pool { Candidate, Pool }
import ./remedies/reserved
import ./replacements

pub fn run(all_items: [Item], decided: Decisions = Decisions {}) -> Pool {
  // Last year's lines go first, since none of them is a deposit for this year's slips.
  var unmatched = Pool.new(all_items, decided)
  openings.at_opening_row(edit unmatched, all_items)

  // A slip or a cheque that the searches break up is settled whole, and they start again.
  loop {
    matched = search(unmatched, all_items)
    if not corrections.settle_broken_up(edit unmatched, matched) { return matched }
  }
}

fn search(take unmatched: Pool, all_items: [Item]) -> Pool {
  unmatched.find_slips()

  // A receipt that turns out to replace no fee is an ordinary one from the start.
  var tried = replacements.suspects(unmatched)
  loop {
    var pool = copy unmatched
    pool.mark_replacements(tried)
    match_all(edit pool, all_items)
    confirmed = replacements.confirmed(pool, tried)
    if confirmed.size == tried.size { return pool }
    tried = confirmed
  }
}

fn match_all(edit pool: Pool, all_items: [Item]) {
  openings.by_first_lines(edit pool, all_items)
  discrepancies.settle_undone(edit pool)

  // An entry that reverses a mistake may look just like the bank's line, so corrections wait.
  waiting = pool.corrections()
  pool.without(waiting, (edit rest) => match_by_number(edit rest, waiting))
  held = reserved.find(pool)
  pool.without(waiting + held.members(), match_routine)
  pool.without(held.members(), (edit rest) => {
    corrections.settle_in_turn(edit rest, :reference_or_name, held.remedies)
  })

  pairs.reopen_for(edit pool, waiting.filter(entry => pool.is_open(entry)))
  pairs.by_reference(edit pool)
  pairs.by_most_names(edit pool)

  batches.deposits(edit pool, sure_searches + loose_searches, is_deposit)
  batches.deposits(edit pool, sure_searches, is_credit)
  pairs.by_date(edit pool, near_days, _ => true)
  pairs.by_name(edit pool)
  corrections.settle_in_turn(edit pool, :amount_only)
  corrections.settle_written_back(edit pool)

  batches.charges(edit pool)
  batches.deposits(edit pool, [:run], is_credit)
  pairs.by_amount(edit pool)
  batches.by_reference(edit pool)
  corrections.settle_numbered_groups(edit pool)

  // A receipt that kept a payment from being written back may have cleared since.
  corrections.settle_written_back(edit pool)
}

fn match_by_number(edit pool: Pool, waiting: [Candidate]) {
  pairs.by_reference(edit pool)
  batches.slips(edit pool)
  corrections.settle_slips(edit pool, waiting)
  batches.by_reference(edit pool)
}

fn match_routine(edit pool: Pool) {
  pairs.by_most_names(edit pool)

  // Deposits go before pairs by date, which could take one fee out of the middle of a batch.
  batches.deposits_in_order(edit pool)
  pairs.by_date(edit pool, prompt_days, line => not is_deposit(line))
  batches.deposits_in_order(edit pool)
  batches.deposits(edit pool, sure_searches, is_deposit)
}
