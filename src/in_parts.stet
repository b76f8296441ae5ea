// Finds the cheques and transfers whose corrections make up the difference between them. These are
// found ahead of their turn, so that no guess takes the first correction before the last is made.
import ./apart
import ./batches
import ./corrections { Evidence, Remedy, is_someone_elses, may_correct }
import ./pool { Candidate, Pool, by_filed_number }
import ./totals { Totals }

// What's kept from every guess. `entered_again` has corrections that each make a reversed cheque's
// entry afresh, with their bank lines. They only have to pair.
pub data Held { remedies: List<Remedy> = [], entered_again: List<Candidate> = [] }

pub fn Held.members(self) -> List<Candidate> {
  @remedies.flat_map(remedy => remedy.members()) + @entered_again
}

// Sets aside each cheque that's put right by the corrections with its number. `waiting` are all the
// corrections, which are set aside already.
pub fn hold_by_number(edit pool: Pool, waiting: [Candidate]) -> Held {
  numbered =
    waiting.filter(each => pool.is_outstanding(each) and not each.clues.all_numbers().is_empty())
  if numbered.is_empty() { return Held {} }

  // A correction that takes back a whole entry clears with just that, in its turn.
  pool.put_back(numbered)
  var reversals = List<Remedy>()
  for correction in numbered {
    reversal = corrections.reversed(pool, correction, :reference) else continue
    if not reversal.members().all(member => pool.is_open(member)) { continue }
    pool.set_aside(reversal.members())
    reversals.push(reversal)
  }

  entered_again = reversals.flat_map(each => hold_new_entry(edit pool, each.targets[0], numbered))
  by_one =
    hold(edit pool, :reference, each => is_tied_by_number(each) and each.corrections.size == 1)
  by_several = hold(edit pool, :reference, is_tied_by_number)
  var held = Held { remedies: by_one + by_several, entered_again }

  // A reversed entry may still have a bank line, unless the one with its number is spoken for.
  lines = held.members().filter(member => member.side == :bank)
  for reversal in reversals {
    if lines.any(line => line.clues.shares_reference(reversal.targets[0].clues)) {
      held.remedies.push(reversal)
    } else {
      pool.put_back(reversal.targets)
    }
  }

  pool.set_aside(numbered)
  held
}

// Sets aside the correction that makes a reversed entry afresh, and its bank line.
fn hold_new_entry(edit pool: Pool, entry: Candidate, numbered: [Candidate]) -> List<Candidate> {
  lines = pool.entries(:bank).filter(line => line.clues.shares_reference(entry.clues))
  for line in lines.filter(line => not batches.is_deposit(line)) {
    again = numbered.first_where(each => {
      pool.is_open(each) and each.amount == line.amount and each.shares_reference(line)
    }) else continue

    pool.set_aside([again, line])
    return [again, line]
  }

  []
}

// Whether the bank's line has the entry's number.
fn is_tied_by_number(remedy: Remedy) -> Bool {
  remedy.line is some(line) and remedy.targets[0].clues.shares_reference(line.clues)
}

// Matches the fees and corrections that share a number which their deposit lacks. The deposit is
// only known by its date, so this is for what's left over.
pub fn unnumbered_deposits(edit pool: Pool) {
  batches.by_reference(edit pool)
  for remedy in hold(edit pool, :reference, each => each.targets.size > 1) {
    corrections.settle(edit pool, remedy)
  }
}

// The cheques and transfers that several corrections would put right, by a reference or a name.
pub fn find(edit pool: Pool) -> List<Remedy> {
  found = hold(edit pool, :reference_or_name, each => each.corrections.size > 1)
  pool.put_back(found.flat_map(remedy => remedy.members()))
  found
}

// What's found is set aside.
fn hold(edit pool: Pool, evidence: Evidence, is_wanted: fn(Remedy) -> Bool) -> List<Remedy> {
  entries = pool.entries(:cashbook)
  all_corrections = entries.filter(entry => entry.is_correction())
  if all_corrections.is_empty() { return [] }
  lines = pool.entries(:bank)
  by_cents = lines.group_by(line => line.amount.units)
  named = lines.filter(line => all_corrections.any(each => evidence.links(each, line)))
  var found = List<Remedy>()
  for written in ways_written(entries, all_corrections, lines) {
    if not written.all(entry => pool.is_open(entry)) { continue }

    // A correction may have the bank's words for it, and not the cashbook's.
    last = written[written.size - 1]
    at_bank = named
      .filter(line => pool.is_open(line) and corrections.could_be_for(last, line, []))
      .min_by(line => corrections.unlikeness(last, line))
    about = all_corrections
      .filter(each => pool.is_open(each) and is_about(each, written, at_bank, evidence))
      .sorted_by(each => (not Evidence.reference.links(each, last), -names_from(each, written)))
    remedies = apart.ways_for(lines, about).flat_map(way => {
      sums = Totals(way)
      with_lines(pool, written, sums, by_cents, evidence) + canceled(pool, written, sums, evidence)
    })

    remedy = remedies.first_where(is_wanted) else continue
    pool.set_aside(remedy.members())
    found.push(remedy)
  }

  found
}

// Each entry by itself, likeliest first, and then the entries that share a number, since one cheque
// may be entered under several heads. A correction may be what enters a line that was left out.
fn ways_written(
  entries: [Candidate],
  all_corrections: [Candidate],
  lines: [Candidate],
) -> List<List<Candidate>> {
  ordinary = entries.filter(entry => not entry.is_correction())
  alone = ordinary
    .map(entry => (names_from(entry, all_corrections), entry))
    .sorted_by(((names, entry)) => (-names, -entry.id))
    .map(((_, entry)) => List.filled(1, entry))
  groups = by_filed_number(ordinary).values().filter(group => group.size > 1)
  alone
    + groups.flat_map(group => apart.ways_for(lines, group)).filter(group => group.size > 1)
    + all_corrections.map(entry => List.filled(1, entry))
}

// The most names that a line shares with one of the others.
fn names_from(line: Candidate, others: [Candidate]) -> Int {
  others.map(other => line.clues.shared_names(other.clues)).max() else 0
}

fn is_about(
  correction: Candidate,
  written: [Candidate],
  line: Candidate?,
  evidence: Evidence,
) -> Bool {
  first = written[0]
  is_linked = written.any(entry => evidence.links(correction, entry))
    or (line is some(at_bank) and evidence.links(correction, at_bank))
  is_linked
    and not correction.is_apart_from_any(written)
    and first.id != correction.id
    and first.day <= correction.day
    and not first.clues.is_other_cheque(correction.clues)
}

// Each bank line that the entries come to with some of their corrections, likeliest first.
fn with_lines(
  pool: Pool,
  written: [Candidate],
  about: Totals,
  by_cents: Map<Int, List<Candidate>>,
  evidence: Evidence,
) -> List<Remedy> {
  last = written[written.size - 1]
  amount = written.sum(entry => entry.amount)
  var found = List<(Candidate, List<Candidate>)>()
  for total in about.all() {
    lines = by_cents.get((amount + total).units) else continue
    used = about.making(total) else panic("it's one of the totals")
    fitting = lines.filter(line => {
      pool.is_open(line)
        and could_be_for(written, line, used)
        and used.all(each => is_about(each, written, line, evidence))
    })

    line = fitting.min_by(line => corrections.unlikeness(last, line)) else continue
    found.push((line, used))
  }

  found
    .sorted_by(((line, _)) => corrections.unlikeness(last, line))
    .map(((line, used)) => Remedy { targets: written, line, corrections: used })
}

fn could_be_for(written: [Candidate], line: Candidate, used: [Candidate]) -> Bool {
  last = written[written.size - 1]
  if written.size == 1 { return corrections.could_be_for(last, line, used) }
  if line.is_apart_from_any(written) or line.is_apart_from_any(used) { return false }
  last.clues.shares_reference(line.clues) or batches.is_next_deposit(last, line)
}

// A payment that's taken back in parts. A member's round fee too often fits two corrections by
// chance.
fn canceled(pool: Pool, written: [Candidate], about: Totals, evidence: Evidence) -> List<Remedy> {
  [entry] = written else return []
  if entry.amount > 0 { return [] }
  used = about.making(-entry.amount) else return []
  others = pool.all.filter(each => {
    each.side == :cashbook and not each.is_correction() and not each.is_confirmed
  })

  are_its_own = used.all(each => {
    may_correct(each, entry, evidence) and not is_someone_elses(entry, each, others)
  })

  if are_its_own { [Remedy { targets: written, corrections: used }] } else { [] }
}
