// Finds the payments that are entered back in under their own numbers.
import ../batches
import ../pool { Candidate, Pool, by_any_number }
import ./remedy { Remedy, Unused }

// A payment that's entered back in under its own number needs no word to say so. But if more money
// came in under that number, the payment may be a fee on a paying-in slip, with the wrong sign.
pub fn find(pool: Pool) -> List<Remedy> {
  entries = pool.entries(:cashbook)
  came_in = by_any_number(pool.all.filter(each => pool.is_outstanding(each) and is_money_in(each)))
  by_cents = entries.group_by(entry => entry.amount.units)
  var found = List<Remedy>(), unused = Unused(pool, item => pool.is_open(item))
  for receipt in entries.filter(entry => entry.amount > 0) {
    payments = by_cents.get(-receipt.amount.units) else continue
    payment = payments.last_where(each => {
      each.id < receipt.id and unused.has(each) and each.shares_reference(receipt)
    }) else continue

    is_shared = payment.clues.all_numbers().any(number => {
      came_in.get(number) is some(others) and others.any(other => {
        other.id != receipt.id
          and other.shares_reference(payment)
          and not other.is_apart_from(receipt)
      })
    })

    if is_shared { continue }
    remedy = Remedy { targets: [payment], corrections: [receipt] }
    unused.use_up(remedy)
    found.push(remedy)
  }

  found
}

// A receipt in the cashbook, or a deposit at the bank.
fn is_money_in(item: Candidate) -> Bool {
  item.kind == :entry and item.amount > 0 and (item.side == :cashbook or batches.is_deposit(item))
}
