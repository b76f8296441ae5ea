// Matches one line with several in the other record, such as hut fees that were banked together.
import ./apart
import ./deposit_plans
import ./pairs
import ./pool { Basis, Candidate, Pool, by_filed_number, dated, is_matched }
import ./rows { Side }
import ./takings { Takings, lag_days }

// A way to look for a deposit's receipts: the usual ones, varied up to a cost, or an unbroken run.
pub type Search = varied(Int) | run

pub const sure_searches: List<Search> = [:varied(0), :varied(takings.low_cost)]

pub const loose_searches: List<Search> = [
  :run,
  :varied(takings.moderate_cost),
  :varied(takings.any_cost),
]

// Fees that share a number are banked within this many days of the last of them.
const longest_banking_days = 14

// One entry may be for as much as two years of bank charges.
const longest_charges_days = 2 * 366

// Matches each numbered paying-in slip that adds up, perhaps without an entry that's made twice.
pub fn slips(edit pool: Pool) {
  for _, slip in copy pool.slips {
    members = match slip.verdict {
      :adds_up => slip.members()
      :repeated(later, _) => slip.members().filter(member => member.id != later.id)
      :miscopied(_) | :unexplained => continue
    }

    is_corrected = slip.entries.any(entry => entry.is_correction())
    pool.settle(if is_corrected { :correction } else { :batch }, members)
  }
}

// Matches other entries that share a reference with their total. A bank may give a deposit a number
// of its own, so failing that, the total is found by its date.
pub fn by_reference(edit pool: Pool) {
  with_total(edit pool, (last, line) => line.clues.shares_reference(last.clues))
  with_total(edit pool, is_next_deposit)
}

// Whether a line is a deposit that comes soon enough after the last of some fees to be theirs.
pub fn is_next_deposit(last: Candidate, line: Candidate) -> Bool {
  is_deposit(line) and 0 <= line.day - last.day <= longest_banking_days
}

// `fits` is given the last entry of a group, and a line that's for the group's total.
fn with_total(edit pool: Pool, fits: fn(Candidate, Candidate) -> Bool) {
  for (many, one) in [(Side.cashbook, Side.bank), (Side.bank, Side.cashbook)] {
    lines = pool.entries(one)
    by_cents = lines.group_by(line => line.amount.units)
    for _, with_number in by_filed_number(pool.entries(many)) {
      open = with_number.filter(entry => pool.is_open(entry))
      if open.size < 2 { continue }
      for group in apart.ways_for(lines, open) {
        if group.size < 2 or not group.all(entry => pool.is_open(entry)) { continue }
        last = group[group.size - 1]
        totals = by_cents.get(group.sum(entry => entry.amount.units)) else continue
        line = totals.first_where(line => {
          pool.is_open(line)
            and fits(last, line)
            and not line.is_apart_from_any(group)
            and (group.size == open.size or apart.accounts_for(group + [line], open))
        }) else continue

        pool.settle(:batch, group + [line])
      }
    }
  }
}

// Matches an entry such as "Bank charges for the quarter" with those charges.
pub fn charges(edit pool: Pool) {
  all_charges = pool.entries(:bank).filter(line => line.clues.is_charge)
  for entry in pool.entries(:cashbook).filter(entry => entry.clues.is_charge) {
    open = dated(all_charges, entry.day - longest_charges_days, entry.day + lag_days)
      .filter(line => pool.is_open(line) and (line.amount < 0) == (entry.amount < 0))
      .filter(line => not line.is_apart_from(entry))
    if apart.latest_run(open, entry.amount) is some(run) { pool.settle(:batch, run + [entry]) }
  }
}

pub fn is_credit(line: Candidate) -> Bool {
  line.side == :bank and line.amount > 0 and not line.clues.is_charge
}

// A credit that says it's a deposit, or doesn't say who it's from.
pub fn is_deposit(line: Candidate) -> Bool {
  is_credit(line) and (line.clues.says_deposit or line.clues.names.is_empty())
}

// A cheque that the club wrote, and not a member's that was returned.
pub fn is_paid_cheque(line: Candidate) -> Bool {
  line.amount < 0 and line.clues.cheque is not none and line.role != :returned
}

// Matches the deposits that took the receipts in the order in which they came.
pub fn deposits_in_order(edit pool: Pool) {
  cheques = reversed_cheques(pool)
  receipts = pool.without(cheques, (edit rest) => rest.all.filter(item => is_waiting(rest, item)))
  lines = to_make_up(pool, is_deposit)
  shares =
    deposit_plans.share_out(receipts, lines, (line, receipt) => is_kept_out(pool, line, receipt))
  for (members, line) in shares {
    if members.all(member => may_hold(pool, line, member)) {
      settle_deposit(edit pool, members, line, is_sure: true)
    }
  }
}

// Tries each search on all of the chosen bank lines, before it goes on to the next.
pub fn deposits(edit pool: Pool, searches: [Search], is_chosen: fn(Candidate) -> Bool) {
  cheques = reversed_cheques(pool)
  pool.without(cheques, (edit rest) => {
    for search in searches {
      for line in to_make_up(rest, is_chosen) { make_up(edit rest, line, search) }
    }
  })
}

fn make_up(edit pool: Pool, line: Candidate, search: Search) {
  waiting = takings_for(pool, line)

  // A loose search might find some other fees that add up, and so hide the mistake.
  if not sure_searches.has(search)
      and waiting.near_misses(line.amount, []).any(miss => miss.mistake == :swapped_digits) {
    return
  }

  members = match search {
    :varied(cost) => waiting.members(waiting.batches(cost).get(line.amount) else return)
    :run => apart.latest_run(waiting.up_to(line.day), line.amount) else return
  }

  settle_deposit(edit pool, members, line, sure_searches.has(search))
}

// The chosen bank lines that need receipts, oldest first. If nothing explains a paying-in slip, its
// deposit is among them, for just the amount that the slip leaves over.
fn to_make_up(pool: Pool, is_chosen: fn(Candidate) -> Bool) -> List<Candidate> {
  pool.all.filter_map(line => {
    if line.side != :bank or line.kind != :entry or not is_chosen(line) { return none }
    if pool.is_open(line) { return line }
    slip = try pool.slips.get(line.id)
    if slip.verdict is not :unexplained or not pool.is_outstanding(line) { return none }
    Candidate { ..line, amount: slip.shortfall() }
  })
}

// Beside its own entries, a slip's deposit only takes receipts that have no number.
fn may_hold(pool: Pool, line: Candidate, receipt: Candidate) -> Bool {
  receipt.clues.references.is_empty() or not pool.slips.has(line.id)
}

// Whether a receipt is apart from a deposit, or from an entry on its slip.
fn is_kept_out(pool: Pool, line: Candidate, receipt: Candidate) -> Bool {
  receipt.apart_from is not none
    and (receipt.is_apart_from(line)
      or (pool.slips.get(line.id) is some(slip) and receipt.is_apart_from_any(slip.entries)))
}

fn settle_deposit(edit pool: Pool, receipts: [Candidate], line: Candidate, is_sure: Bool) {
  members = receipts + (pool.slips.get(line.id)?.entries else [])
  pool.settle(basis(members, line, is_sure), members + [line])
}

// If the bank paid cheque 104 and the cashbook has it coming in, it's no part of any deposit. A fee
// may have that number and amount too, so each cheque accounts for just its likeliest entry.
pub fn reversed_cheques(pool: Pool) -> List<Candidate> {
  paid = pool.entries(:bank).filter(is_paid_cheque)
  amounts = Set.of(paid.map(line => -line.amount))
  by_amount = pool.entries(:cashbook)
    .filter(entry => amounts.has(entry.amount))
    .group_by(entry => entry.amount)
  var found = Map<Int, Candidate>()
  for line in paid {
    same_amount = by_amount.get(-line.amount) else continue
    entries = same_amount.filter(entry => entry.shares_reference(line) and not found.has(entry.id))
    likeliest = entries.min_by(
      entry => (
        -entry.clues.shared_names(line.clues),
        entries.size > 1 and is_needed_by_deposit(pool, entry),
        entry.clues.is_for_fee(),
      )
    ) else continue

    found[likeliest.id] = likeliest
  }

  found.values()
}

// Whether a receipt is among the usual ones for the next deposit, and those add up to it.
fn is_needed_by_deposit(pool: Pool, receipt: Candidate) -> Bool {
  line = pool.all.first_where(
    each => each.day >= receipt.day and each.kind == :entry and is_deposit(each)
  ) else return false
  usual = takings_for(pool, line).usual()
  usual.any(each => each.id == receipt.id) and usual.sum(each => each.amount) == line.amount
}

// `corrections` are to clear with the line too.
pub fn takings_for(pool: Pool, line: Candidate, corrections: [Candidate] = []) -> Takings {
  claim every entry: Candidate {
    if result.has(entry) { not is_matched(pool.matches, entry.id) }
  }

  nearby = dated(pool.all, line.day - takings.longest_gap_days, line.day + lag_days)
  previous = nearby.last_where(other => is_deposit_before(other, line))
  waiting = nearby.filter(entry => {
    is_waiting(pool, entry)
      and may_hold(pool, line, entry)
      and not is_kept_out(pool, line, entry)
      and not entry.is_apart_from_any(corrections)
  })

  held_over = waiting.filter(entry => {
    entry.apart_from is not none and dated(nearby, entry.day, line.day).all(other => {
      not is_deposit_before(other, line) or other.is_apart_from(entry)
    })
  })

  Takings.new(waiting, line.day, previous?.day, held_over)
}

fn is_deposit_before(other: Candidate, line: Candidate) -> Bool {
  other.day < line.day
    and other.kind == :entry
    and is_deposit(other)
    and not other.is_confirmed
    and not other.is_apart_from(line)
}

// Whether an item is a receipt that may still be part of a deposit.
fn is_waiting(pool: Pool, item: Candidate) -> Bool {
  item.side == :cashbook and item.kind == :entry and item.amount > 0 and pool.is_open(item)
}

fn basis(members: [Candidate], line: Candidate, is_sure: Bool) -> Basis {
  if members is [entry] {
    return if pairs.distance(entry, line) <= pairs.near_days { :near } else { :amount }
  }

  if is_sure and is_deposit(line) { :batch } else { :loose_batch }
}
