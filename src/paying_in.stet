// Finds the paying-in slips whose number is in both records, and tests whether each adds up. Its
// number says which fees a deposit holds, so a slip is kept out of the searches that have to guess.
import ./apart
import ./batches { is_deposit }
import ./miscopy { Mistake }
import ./money { Money }
import ./pairs
import ./pool { Candidate, Pool, by_any_number }
import ./totals { Totals }

// `entries` are oldest first.
pub data Slip { deposit: Candidate, entries: List<Candidate>, verdict: Verdict }

// A slip gets the first of these that fits.
pub type Verdict =
  | adds_up
  | repeated(later: Candidate, earlier: Candidate)  // it adds up without the later of these
  | miscopied(List<Suspect>)                        // any one of these mistakes would explain it
  | unexplained

// An entry that would make its slip add up if it were for `amount`.
pub data Suspect { entry: Candidate, mistake: Mistake, amount: Money }

pub fn Slip.members(self) -> List<Candidate> { @entries + [@deposit] }

// The numbers that the deposit shares with its entries. It may mention others, such as a year.
pub fn Slip.numbers(self) -> List<Text> {
  @deposit.clues.all_numbers()
    .filter(number => @entries.any(entry => entry.clues.filed_under.has(number)))
}

// How much the deposit is above the entries.
pub fn Slip.shortfall(self) -> Money { @deposit.amount - total(@entries) }

// Returns the slips by their deposits' ids, in the order of their first entries.
pub fn find(pool: Pool) -> Map<Int, Slip> {
  lines = pool.entries(:bank)
  deposits = by_any_number(lines.filter(is_deposit))
  debits = by_any_number(lines.filter(line => line.amount < 0))
  returned = Set.of(lines.filter(line => line.role == :returned).map(line => line.amount))
  numbered = by_deposit(pool.entries(:cashbook), deposits)
  var slips = Map<Int, Slip>()
  for id, with_number in numbered {
    all_paid = pool.all[id].clues.all_numbers().filter_map(number => debits.get(number)).join([])
    (entries, paid) = without_corrected_cheques(with_number, all_paid)
    slip = slip_of(pool.all[id], entries, paid) else continue

    // A member's cheque that bounces was still part of the deposit.
    corrections = entries.filter(entry => {
      is_later_correction(entry, slip.deposit) and not returned.has(entry.amount)
    })

    slips[id] = slip.with_corrections(not_paid_out(apart.without(corrections, slip.entries), paid))
  }

  slips
}

// For each deposit's id, the entries for which it's the only one with their number. If some entry
// could be in either of two deposits, that number is no slip's.
fn by_deposit(
  entries: [Candidate],
  deposits: Map<Text, List<Candidate>>,
) -> Map<Int, List<Candidate>> {
  var placed = List<(Text, Int, Candidate)>(), shared = Set<Text>()
  for entry in entries {
    for number in entry.clues.filed_under {
      match apart.without(deposits.get(number) else continue, [entry]) {
        [] => continue
        [deposit] => placed.push((number, deposit.id, entry))
        else => shared.add(number)
      }

      break
    }
  }

  var found = Map<Int, List<Candidate>>()
  for (number, id, entry) in placed {
    if not shared.has(number) { found.get_or_insert(id, []).push(entry) }
  }

  found
}

// A cheque that has a slip's number by chance may have been corrected under it too. Returns the
// other entries, and the bank's other payments.
fn without_corrected_cheques(
  numbered: [Candidate],
  debits: [Candidate],
) -> (List<Candidate>, List<Candidate>) {
  var entries = copy numbered, other_debits = List<Candidate>()
  for debit in debits {
    possible = apart.without(entries, [debit])
    if apart.first_found(possible, way => corrected_to(debit, way)) is some(cheque) {
      entries.retain(entry => not cheque.any(part => part.id == entry.id))
    } else {
      other_debits.push(debit)
    }
  }

  (entries, other_debits)
}

// The entries that a payment was written as, with the corrections that bring them to its amount.
fn corrected_to(debit: Candidate, entries: [Candidate]) -> List<Candidate>? {
  written = entries.filter(entry => not entry.is_correction())
  if written.any(entry => entry.amount == debit.amount) { return none }
  sums = Totals(entries.filter(entry => entry.is_correction()))
  payments = written.filter(entry => entry.amount < 0)
  alone = written.filter(entry => entry.amount < 0 or could_be_paid_by(entry, debit))
  for cheque in alone.map(entry => List.filled(1, entry)) + [payments] {
    if sums.making(debit.amount - total(cheque)) is some(used) { return cheque + used }
  }

  none
}

// `numbered` and `debits` are the entries and the bank's payments that have the deposit's number.
// Of entries that are apart, it keeps those that give the earliest verdict.
fn slip_of(deposit: Candidate, numbered: [Candidate], debits: [Candidate]) -> Slip? {
  whole = try whole_slip(deposit, numbered, debits)
  if not apart.has_clash(whole.entries) { return whole }
  apart.ways(whole.entries)
    .filter_map(way => whole_slip(deposit, way, []))
    .min_by(slip => slip.verdict.step())
}

fn Verdict.step(self) -> Int {
  match self {
    :adds_up => 1
    :repeated(_, _) => 2
    :miscopied(_) => 3
    :unexplained => 4
  }
}

fn whole_slip(deposit: Candidate, numbered: [Candidate], debits: [Candidate]) -> Slip? {
  written = numbered.filter(entry => not is_later_correction(entry, deposit))
  receipts = written.filter(entry => entry.amount > 0)

  // A cheque that's canceled under the slip's number looks like a receipt, so that's tried last.
  entries = [receipts.filter(entry => not entry.is_correction()), receipts].first_where(
    alone => total(alone) == deposit.amount
  ) else not_paid_out(written, debits)
  if entries.size < 2 or entries.any(entry => entry.amount == deposit.amount) { return none }
  Slip(deposit, entries)
}

fn is_later_correction(entry: Candidate, deposit: Candidate) -> Bool {
  entry.is_correction() and entry.day > deposit.day
}

// Corrections that go only part of the way count as entries, so that what's still wrong is found.
// But they mustn't hide the one mistake that would explain the slip without them.
fn Slip.with_corrections(self, corrections: [Candidate]) -> Slip {
  is_settled = @verdict is :adds_up | :repeated(_, _)
    or totals.first_making(corrections, @shortfall()) is not none
  if is_settled or corrections.is_empty() { return self }
  corrected = Slip(@deposit, (@entries + apart.ways(corrections)[0]).sorted_by(entry => entry.id))
  if @verdict is :miscopied(_) and corrected.verdict is :unexplained { self } else { corrected }
}

// A cheque may have a slip's number by chance. Each of the bank's payments accounts for one entry,
// which may have been miscopied.
fn not_paid_out(entries: [Candidate], debits: [Candidate]) -> List<Candidate> {
  var rest = copy entries
  for debit in debits {
    paid = rest.filter(entry => could_be_paid_by(entry, debit)).min_by(entry => {
      shared_names = entry.clues.shared_names(debit.clues)
      (entry.amount != debit.amount, -shared_names, pairs.distance(entry, debit))
    }) else continue

    rest.retain(entry => entry.id != paid.id)
  }

  rest
}

fn could_be_paid_by(entry: Candidate, debit: Candidate) -> Bool {
  if entry.is_apart_from(debit) { return false }
  if entry.amount > 0 {
    return entry.amount == -debit.amount and batches.is_paid_cheque(debit)
  }

  entry.amount == debit.amount or miscopy.mistake(entry.amount, debit.amount) is not none
}

fn Slip.new(deposit: Candidate, entries: [Candidate]) -> Slip {
  Slip { deposit, entries, verdict: verdict(entries, deposit.amount - total(entries)) }
}

fn verdict(entries: [Candidate], shortfall: Money) -> Verdict {
  if shortfall == 0 { return :adds_up }
  same_amount = entries.filter(entry => entry.amount == -shortfall)
  for at, later in reverse same_amount {
    if later.is_right { continue }
    earlier = same_amount[..at].last_where(other => {
      miscopy.are_twins(later, other) or miscopy.is_only_repeat(later, other, same_amount)
    }) else continue

    return :repeated(later, earlier)
  }

  suspects = entries.filter_map(entry => {
    amount = entry.amount + shortfall
    Suspect { entry, mistake: try miscopy.suspected(entry, amount), amount }
  })

  if suspects.is_empty() { :unexplained } else { :miscopied(suspects) }
}

fn total(entries: [Candidate]) -> Money { entries.sum(entry => entry.amount) }
