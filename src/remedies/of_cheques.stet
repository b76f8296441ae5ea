// Finds the cheques and transfers that any number of corrections bring to the bank's amount, or
// cancel. Entries that share a number count as one, so that covers fees too, if just their deposit
// lacks their number.
import ../apart
import ../batches
import ../pool { Candidate, Pool, by_filed_number }
import ../totals { Totals }
import ./remedy {
  Evidence, Remedy, Unused, could_be_for, is_someone_elses, may_correct, unlikeness,
}

// Each entry gets the likeliest of its remedies that `is_wanted`.
pub fn find(pool: Pool, evidence: Evidence, is_wanted: fn(Remedy) -> Bool) -> List<Remedy> {
  all_corrections = pool.corrections()
  if all_corrections.is_empty() { return [] }
  (entries, lines) = (pool.entries(:cashbook), pool.entries(:bank))
  by_cents = lines.group_by(line => line.amount.units)
  named = lines.filter(line => all_corrections.any(each => evidence.links(each, line)))
  var found = List<Remedy>(), unused = Unused(pool, item => pool.is_open(item))
  for written in ways_written(entries, all_corrections, lines) {
    if not written.all(entry => unused.has(entry)) { continue }

    // A correction may have the bank's words for it, and not the cashbook's.
    last = written[written.size - 1]
    at_bank = named
      .filter(line => unused.has(line) and could_be_for(last, line, []))
      .min_by(line => unlikeness(last, line))
    about = all_corrections
      .filter(each => unused.has(each) and is_about(each, written, at_bank, evidence))
      .sorted_by(each => (not Evidence.reference.links(each, last), -names_from(each, written)))
    remedies = apart.ways_for(lines, about).flat_map(way => {
      sums = Totals(way)
      with_lines(unused, written, sums, by_cents, evidence)
        + canceled(pool, written, sums, evidence)
    })

    remedy = remedies.first_where(is_wanted) else continue
    unused.use_up(remedy)
    found.push(remedy)
  }

  found
}

// Each entry by itself, likeliest first, and then the entries that share a number, since one cheque
// may be entered under several heads. A correction may be what enters a line that was left out.
fn ways_written(
  entries: [Candidate],
  all_corrections: [Candidate],
  lines: [Candidate],
) -> List<List<Candidate>> {
  ordinary = entries.filter(entry => not entry.is_correction())
  alone = ordinary
    .map(entry => (names_from(entry, all_corrections), entry))
    .sorted_by(((names, entry)) => (-names, -entry.id))
    .map(((_, entry)) => List.filled(1, entry))
  groups = by_filed_number(ordinary).values().filter(group => group.size > 1)
  alone
    + groups.flat_map(group => apart.ways_for(lines, group)).filter(group => group.size > 1)
    + all_corrections.map(entry => List.filled(1, entry))
}

// The most names that a line shares with one of the others.
fn names_from(line: Candidate, others: [Candidate]) -> Int {
  others.map(other => line.clues.shared_names(other.clues)).max() else 0
}

fn is_about(
  correction: Candidate,
  written: [Candidate],
  line: Candidate?,
  evidence: Evidence,
) -> Bool {
  first = written[0]
  is_linked = written.any(entry => evidence.links(correction, entry))
    or (line is some(at_bank) and evidence.links(correction, at_bank))
  is_linked
    and not correction.is_apart_from_any(written)
    and first.id != correction.id
    and first.day <= correction.day
    and not first.clues.is_other_cheque(correction.clues)
}

// Each bank line that the entries come to with some of their corrections, likeliest first.
fn with_lines(
  unused: Unused,
  written: [Candidate],
  about: Totals,
  by_cents: Map<Int, List<Candidate>>,
  evidence: Evidence,
) -> List<Remedy> {
  last = written[written.size - 1]
  amount = written.sum(entry => entry.amount)
  var found = List<(Candidate, List<Candidate>)>()
  for total in about.all() {
    lines = by_cents.get((amount + total).units) else continue
    used = about.making(total) else panic("it's one of the totals")
    fitting = lines.filter(line => {
      unused.has(line)
        and could_all_be_for(written, line, used)
        and used.all(each => is_about(each, written, line, evidence))
    })

    line = fitting.min_by(line => unlikeness(last, line)) else continue
    found.push((line, used))
  }

  found
    .sorted_by(((line, _)) => unlikeness(last, line))
    .map(((line, used)) => Remedy { targets: written, line, corrections: used })
}

fn could_all_be_for(written: [Candidate], line: Candidate, used: [Candidate]) -> Bool {
  last = written[written.size - 1]
  if written.size == 1 { return could_be_for(last, line, used) }
  if line.is_apart_from_any(written) or line.is_apart_from_any(used) { return false }
  last.clues.shares_reference(line.clues) or batches.is_next_deposit(last, line)
}

// A payment that's taken back in parts. A member's round fee too often fits two corrections by
// chance.
fn canceled(pool: Pool, written: [Candidate], about: Totals, evidence: Evidence) -> List<Remedy> {
  [entry] = written else return []
  if entry.amount > 0 { return [] }
  used = about.making(-entry.amount) else return []
  others = pool.all.filter(each => {
    each.side == :cashbook and not each.is_correction() and not each.is_confirmed
  })

  are_its_own = used.all(each => {
    may_correct(each, entry, evidence) and not is_someone_elses(entry, each, others)
  })

  if are_its_own { [Remedy { targets: written, corrections: used }] } else { [] }
}
