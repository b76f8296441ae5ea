// Matches the treasurer's own correcting entries, and the bank's, with what they put right. A fee
// and a payment may cancel out by chance, so it takes a word such as "reversal", or a shared
// number.
import ./apart
import ./batches
import ./in_parts
import ./miscopy
import ./money { Money }
import ./pairs
import ./paying_in { Slip }
import ./pool { Candidate, Pool, by_any_number, dated, total_effect }
import ./rows { Side }
import ./takings
import ./totals

// What a correction has to share with its target.
pub type Evidence = reference | reference_or_name | amount_only

pub fn Evidence.links(self, a: Candidate, b: Candidate) -> Bool {
  if a.is_apart_from(b) { return false }
  match self {
    :reference => a.clues.shares_reference(b.clues)
    :reference_or_name => are_linked(a, b)
    :amount_only => true
  }
}

// Corrections, and the `targets` that they put right. Together they come to the amount of the
// bank's `line`, or if there's none, they cancel out.
pub data Remedy { targets: List<Candidate>, line: Candidate? = none, corrections: List<Candidate> }

pub fn Remedy.members(self) -> List<Candidate> { @corrected() + @corrections }

// All of its members but the corrections.
fn Remedy.corrected(self) -> List<Candidate> {
  if @line is some(line) { @targets + [line] } else { @targets }
}

// The correction in whose turn it's settled.
fn Remedy.last_id(self) -> Int {
  @corrections.map(each => each.id).max() else panic("a remedy has a correction")
}

// Whether a correction only fits by its amount. One may also be among a deposit's receipts.
fn Remedy.is_guess(self) -> Bool {
  (members, corrected) = (@members(), @corrected())
  banked = @targets.filter(each => each.kind == :entry and each.role == :correction)
  @corrections.any(each => not corrected.any(other => are_linked(each, other)))
    or banked.any(each => not members.any(other => other.id != each.id and are_linked(each, other)))
}

pub fn settle(edit pool: Pool, remedy: Remedy) {
  pool.settle(if remedy.is_guess() { :loose_correction } else { :correction }, remedy.members())
}

// Tries each correction in turn. The `held` remedies are set aside, and only wait for their turn.
pub fn apply(edit pool: Pool, evidence: Evidence, held: [Remedy] = []) {
  due = Map.of(held, remedy => (remedy.last_id(), remedy))
  var shared = Map<Int, Remedy>()
  for remedy in in_parts.find(edit pool) {
    for member in remedy.members() { shared[member.id] = remedy }
  }

  for side in Side.all {
    for correction in pool.all.filter(each => each.side == side and each.role != :ordinary) {
      if due.get(correction.id) is some(remedy) { settle(edit pool, remedy) }
      if correction.kind != :entry or not pool.is_open(correction) { continue }
      found = by_itself(edit pool, correction, evidence)

      // Its part among several corrections comes before a guess.
      if (found?.is_guess() else true)
          and shared.get(correction.id) is some(remedy)
          and remedy.members().all(member => pool.is_open(member)) {
        if remedy.last_id() == correction.id { settle(edit pool, remedy) }
      } else if found is some(remedy) {
        settle(edit pool, remedy)
      }
    }
  }
}

fn by_itself(edit pool: Pool, correction: Candidate, evidence: Evidence) -> Remedy? {
  // While it's tried as a correction, it isn't one of a deposit's receipts too.
  pool.set_aside([correction])
  found = reversed(pool, correction, evidence)
    else adjusted(pool, correction, evidence)
    else completed_deposit(edit pool, correction, evidence)
    else openings(pool, correction)
  pool.put_back([correction])
  found
}

// Matches what's left of each paying-in slip with the corrections that make up its difference. The
// corrections that have a slip's number go first, since a member may be on several slips.
pub fn completed_slips(edit pool: Pool, waiting: [Candidate]) {
  unsettled = pool.slips.values().filter(slip => slip.verdict is not :adds_up)
  numbers = Set.of(pool.slips.values().flat_map(slip => slip.numbers()))
  for correction in waiting.sorted_by(each => not has_any_number(each, numbers)) {
    if not pool.is_outstanding(correction) { continue }
    linked = unsettled.filter(slip => is_about(correction, slip, numbers))
    for slip in linked.sorted_by(slip => (-most_names(correction, slip), -slip.deposit.id)) {
      rest = slip.members().filter(member => pool.is_outstanding(member))
      if rest.is_empty() { continue }
      about = waiting.filter(each => {
        pool.is_outstanding(each)
          and is_about(each, slip, numbers)
          and not each.is_apart_from_any(rest)
      })

      so_far = about.filter(each => each.id <= correction.id)
      difference = total_effect(rest)
      used = totals.first_making(about.filter(each => has_its_number(each, slip)), difference)
        else apart.latest_run(so_far, difference)
        else apart.first_found(so_far, way => with_some_replacements(way, difference))
        else continue
      remedy = Remedy {
        targets: rest.filter(member => member.side == :cashbook),
        line: rest.first_where(member => member.side == :bank),
        corrections: used,
      }

      if remedy.last_id() > correction.id { continue }
      settle(edit pool, remedy)
      if not pool.is_outstanding(correction) { break }
    }
  }
}

// The latest corrections in a row, with just some of the receipts that are tried as replacements,
// since the others may be ordinary ones.
fn with_some_replacements(so_far: [Candidate], difference: Money) -> List<Candidate>? {
  sums = totals.Totals(so_far.filter(each => each.role == :replacement))
  worded = so_far.filter(each => each.role == :correction)
  for count in 0..=worded.size {
    latest = worded.last_items(count)
    if sums.making(difference - latest.sum(each => each.amount)) is some(receipts) {
      return latest + receipts
    }
  }

  none
}

// A slip's deposit takes no entry that has another number, whatever names it has.
fn is_about(correction: Candidate, slip: Slip, slip_numbers: Set<Text>) -> Bool {
  has_its_number(correction, slip)
    or (not has_any_number(correction, slip_numbers) and most_names(correction, slip) > 0)
}

fn has_its_number(correction: Candidate, slip: Slip) -> Bool {
  correction.clues.shares_reference(slip.deposit.clues)
    or correction.clues.mentions.any(number => slip.numbers().has(number))
}

// A number in a description may be a year or an amount, so it only counts if it's a slip's.
fn has_any_number(correction: Candidate, slip_numbers: Set<Text>) -> Bool {
  not correction.clues.references.is_empty()
    or correction.clues.mentions.any(number => slip_numbers.has(number))
}

// The most names that a correction shares with one of a slip's entries up to its date.
fn most_names(correction: Candidate, slip: Slip) -> Int {
  slip.entries
      .filter(entry => entry.day <= correction.day)
      .map(entry => entry.clues.shared_names(correction.clues))
      .max()
    else 0
}

// A payment that's entered back in under its own number needs no word to say so. But if more money
// came in under that number, the payment may be a fee on a paying-in slip, with the wrong sign.
pub fn written_back(edit pool: Pool) {
  entries = pool.entries(:cashbook)
  came_in = by_any_number(pool.all.filter(each => pool.is_outstanding(each) and is_money_in(each)))
  by_cents = entries.group_by(entry => entry.amount.units)
  for receipt in entries.filter(entry => entry.amount > 0) {
    payments = by_cents.get(-receipt.amount.units) else continue
    payment = payments.last_where(each => {
      each.id < receipt.id and pool.is_open(each) and each.shares_reference(receipt)
    }) else continue

    is_shared = payment.clues.all_numbers().any(number => {
      came_in.get(number) is some(others) and others.any(other => {
        other.id != receipt.id
          and other.shares_reference(payment)
          and not other.is_apart_from(receipt)
      })
    })

    if not is_shared {
      settle(edit pool, Remedy { targets: [payment], corrections: [receipt] })
    }
  }
}

// A receipt in the cashbook, or a deposit at the bank.
fn is_money_in(item: Candidate) -> Bool {
  item.kind == :entry and item.amount > 0 and (item.side == :cashbook or batches.is_deposit(item))
}

// A balance that's miscopied once, and right on a later line, makes two discrepancies that cancel
// out.
pub fn undone_discrepancies(edit pool: Pool) {
  var earlier = Map<Int, List<Candidate>>()
  for discrepancy in pool.of_kind(:discrepancy) {
    if earlier.get_or_insert(-discrepancy.amount.units, []).pop() is some(first) {
      pool.settle(:undone_discrepancy, [first, discrepancy])
    } else {
      earlier.get_or_insert(discrepancy.amount.units, []).push(discrepancy)
    }
  }
}

// The unmatched entries and discrepancies that a correction could be about, likeliest first.
fn targets(pool: Pool, correction: Candidate, evidence: Evidence) -> List<Candidate> {
  pool.all
    .filter(each => {
      each.side == correction.side
        and each.kind != :opening
        and each.id != correction.id
        and (pool.is_open(each) or pool.is_left_off_slip(each))
        and not each.clues.is_other_cheque(correction.clues)
        and may_correct(correction, each, evidence)
    })
    .sorted_by(
      each => (
        not each.clues.shares_reference(correction.clues),
        -each.clues.shared_names(correction.clues),
        -each.id,
      )
    )
}

fn are_linked(a: Candidate, b: Candidate) -> Bool {
  a.clues.shares_reference(b.clues) or a.clues.shared_names(b.clues) > 0
}

// A canceled cheque, a duplicate that's taken back, or a discrepancy that's made good.
pub fn reversed(pool: Pool, correction: Candidate, evidence: Evidence) -> Remedy? {
  candidates = targets(pool, correction, evidence).filter(each => each.amount == -correction.amount)
  if candidates.is_empty() { return none }
  named = surely_named(pool, correction)
  target = try candidates.first_where(each => not is_someone_elses(each, correction, named))
  Remedy { targets: [target], corrections: [correction] }
}

// The lines that a correction names and would cancel, if they paired by a name or a number, or are
// on a slip. There are none if it fits a guess as well, since that may have left the wrong fee
// over.
fn surely_named(pool: Pool, correction: Candidate) -> List<Candidate> {
  paired = pool.matches.filter(found => found.basis is :reference | :name)
  on_slips = pool.slips.values().flat_map(slip => slip.entries.map(entry => entry.id))
  sure = Set.of(paired.flat_map(found => found.ids) + on_slips)
  taken = pool.all.filter(each => {
    each.side == correction.side
      and each.amount == -correction.amount
      and not pool.is_open(each)
      and not each.is_confirmed
      and may_correct(correction, each, :reference_or_name)
  })

  guessed = taken.filter(each => not sure.has(each.id))
  most = guessed.map(each => each.clues.shared_names(correction.clues)).max() else 0
  taken.filter(each => each.clues.shared_names(correction.clues) > most)
}

// Whether a correction has more names from another line, of which the entry is no duplicate.
pub fn is_someone_elses(entry: Candidate, correction: Candidate, others: [Candidate]) -> Bool {
  not entry.clues.shares_reference(correction.clues) and others.any(other => {
    other.clues.shared_names(correction.clues) > entry.clues.shared_names(correction.clues)
      and entry.clues.shared_names(other.clues) < entry.clues.names.size
      and not other.is_apart_from(correction)
  })
}

// An entry and a bank line that differ by just the correction.
fn adjusted(pool: Pool, correction: Candidate, evidence: Evidence) -> Remedy? {
  if correction.side != :cashbook { return none }
  by_cents = pool.entries(:bank).group_by(line => line.amount.units)
  for entry in targets(pool, correction, evidence) {
    if entry.kind != :entry or not pool.is_open(entry) { continue }
    lines = by_cents.get((entry.amount + correction.amount).units) else continue
    fitting = lines.filter(line => could_be_for(entry, line, [correction]))
    best = fitting.min_by(line => unlikeness(entry, line))
    if best is some(line) {
      return Remedy { targets: [entry], line, corrections: [correction] }
    }
  }

  none
}

// Whether an entry could be for a bank line of another amount.
pub fn could_be_for(entry: Candidate, line: Candidate, corrections: [Candidate]) -> Bool {
  if pairs.are_ruled_out(entry, line) or line.is_apart_from_any(corrections) { return false }
  if are_linked(entry, line) { return true }
  pairs.could_be_same(entry, line)
    and (corrections.any(each => are_linked(entry, each))
      or miscopy.suspected(entry, line.amount) is not none)
}

// Puts a corrected entry's likeliest bank line first.
pub fn unlikeness(entry: Candidate, line: Candidate) -> (Bool, Int, Int) {
  shares_reference = entry.clues.shares_reference(line.clues)
  (not shares_reference, -pairs.name_score(entry, line), pairs.distance(entry, line))
}

// A deposit whose batch is out by just the correction, or by that and the ones before it.
fn completed_deposit(edit pool: Pool, correction: Candidate, evidence: Evidence) -> Remedy? {
  if correction.side != :cashbook { return none }
  cheques = batches.reversed_cheques(pool)
  pool.set_aside(cheques)
  earlier = pool.entries(:cashbook).filter(each => each.is_correction() and each.id < correction.id)
  var found: Remedy? = none
  for line in pool.entries(:bank).filter(batches.is_deposit) {
    if found is not none or line.day > correction.day + takings.longest_gap_days { break }
    if line.is_apart_from(correction) { continue }

    // To make up the whole of a deposit is just to pair with it.
    is_whole = line.amount == correction.amount
    if is_whole and pairs.have_better_partner(pool, correction, line) { continue }
    found = corrected_batch(pool, line, [correction], evidence)
      else with_earlier(edit pool, line, earlier, correction)
  }

  pool.put_back(cheques)
  found
}

// Several fees in one deposit may be wrong. Each correction then has to say which it's about.
fn with_earlier(
  edit pool: Pool,
  line: Candidate,
  earlier: [Candidate],
  last: Candidate,
) -> Remedy? {
  if earlier.is_empty() { return none }
  nearby = batches.takings_for(pool, line).usual() + recent_payments(pool, line)
  fees = nearby.filter(fee => not fee.is_correction())
  if not is_about_one_of(last, fees, :reference_or_name) { return none }
  linked = earlier.filter(each => is_about_one_of(each, fees, :reference_or_name))
  pool.set_aside(linked)
  found = apart.first_found(apart.without(linked, [line, last]), way => {
    corrected_batch(pool, line, way + [last], :reference_or_name)
  })

  pool.put_back(linked)
  found
}

// A deposit, with the fees and the fewest of the latest corrections that add up to it. The
// corrections are set aside, so that none is taken for a fee.
fn corrected_batch(
  pool: Pool,
  line: Candidate,
  corrections: [Candidate],
  evidence: Evidence,
) -> Remedy? {
  var waiting = batches.takings_for(pool, line)
  var by_total = waiting.batches(takings.mistake_cost)
  var payments = recent_payments(pool, line), wrong_way = List<Candidate>(), rest = line.amount
  for first, correction in reverse corrections {
    rest -= correction.amount
    used = corrections[first..]
    if correction.apart_from is not none {
      waiting = batches.takings_for(pool, line, used)
      by_total = waiting.batches(takings.mistake_cost)
    }

    if payments.find_last_where(fee => has_wrong_sign(fee, correction, evidence)) is some(at) {
      wrong_way.push(payments.remove(at))
    }

    for count in reverse 0..=wrong_way.size {
      batch = by_total.get(rest - wrong_way[..count].sum(fee => fee.amount)) else continue
      fees = waiting.members(batch) + wrong_way[..count]
      if apart.has_clash(fees + used) { continue }

      // A correction that's made before the cash is banked has to be about one of its fees.
      if used.all(each => line.day <= each.day or is_about_one_of(each, fees, evidence)) {
        return Remedy { targets: fees, line, corrections: used }
      }
    }
  }

  none
}

// It takes twice a fee's amount to correct its sign. An entry that's right is never guessed at.
fn has_wrong_sign(fee: Candidate, correction: Candidate, evidence: Evidence) -> Bool {
  fee.amount * 2 == -correction.amount
    and may_correct(correction, fee, if fee.is_right { :reference_or_name } else { evidence })
}

// The payments that could be a deposit's fees, entered with the wrong sign.
fn recent_payments(pool: Pool, line: Candidate) -> List<Candidate> {
  dated(pool.all, line.day - pairs.near_days, line.day).filter(each => {
    each.is_cashbook_entry()
      and each.amount < 0
      and pool.is_open(each)
      and not each.is_apart_from(line)
  })
}

fn is_about_one_of(correction: Candidate, fees: [Candidate], evidence: Evidence) -> Bool {
  fees.any(fee => may_correct(correction, fee, evidence))
}

pub fn may_correct(correction: Candidate, entry: Candidate, evidence: Evidence) -> Bool {
  entry.day <= correction.day and evidence.links(entry, correction)
}

fn openings(pool: Pool, correction: Candidate) -> Remedy? {
  both = pool.of_kind(:opening)
  if total_effect(both) + correction.effect() != 0 { return none }
  Remedy { targets: both, corrections: [correction] }
}
