// Finds the slips and cheques that add up with their corrections, but that matching broke up. Each
// search takes the fewest lines that fit, so it can't see that the rest then have nowhere to go.
import ../apart
import ../batches { is_deposit }
import ../pool { Candidate, Pool, by_any_number }
import ../replacements
import ../totals
import ./remedy { Remedy, may_correct }

// `unmatched` and `matched` are one pool, before the searches and after. Two remedies may share
// lines, and then the likelier is first.
pub fn find(unmatched: Pool, matched: Pool) -> List<Remedy> {
  worded = unmatched.corrections()
  if worded.is_empty() { return [] }
  (entries, lines) = (unmatched.entries(:cashbook), unmatched.entries(:bank))
  (entries_with, lines_with) = (by_any_number(entries), by_any_number(lines))
  owners = owners_of(matched)
  unnumbered = (worded + replacements.suspects(unmatched))
    .filter(entry => entry.clues.references.is_empty())
    .sorted_by(entry => entry.id)

  // A slip and a cheque may have one number, but any more lines are a series, such as the rent.
  var found = List<(Candidate, Remedy)>()
  for number, with_number in lines_with {
    if with_number.size > 2 { continue }

    // Only a correction counts by a number that its description mentions.
    mentioning = entries_with.get(number) else continue
    numbered = mentioning.filter(each => each.clues.filed_under.has(number) or each.is_correction())
    for line in with_number {
      free = numbered.filter(entry => is_free(entry, line, owners))
      remedy = apart.first_found(free, way => {
        remedy_for(line, way, unnumbered, entry => is_free(entry, line, owners))
      }) else continue

      is_broken =
        remedy.members().any(each => matched.is_outstanding(each)) or corrects_whole(remedy, line)
      if is_broken and not is_disputed(remedy, line, matched) { found.push((line, remedy)) }
    }
  }

  // What would fit either is the slip's, unless that added up without it.
  batched = Set.of(matched.matches.filter(each => each.basis == :batch).flat_map(each => each.ids))
  found
    .sorted_by(((line, _)) => (batched.has(line.id), not is_deposit(line)))
    .map(((_, remedy)) => remedy)
}

// The bank line that each entry surely belongs to: its slip's deposit, or one that it cleared with
// and that has its number or says that money was returned.
fn owners_of(matched: Pool) -> Map<Int, Int> {
  var owners = Map<Int, Int>()
  for found in matched.matches {
    members = found.ids.map(id => matched.all[id])
    line = members.first_where(member => member.side == :bank) else continue
    if line.role == :returned
        or members.any(each => each.id != line.id and each.shares_reference(line)) {
      for id in found.ids { owners[id] = line.id }
    }
  }

  for deposit_id, slip in matched.slips {
    for entry in slip.entries { owners[entry.id] = deposit_id }
  }

  owners
}

fn is_free(entry: Candidate, line: Candidate, owners: Map<Int, Int>) -> Bool {
  (owners.get(entry.id) else line.id) == line.id and not entry.is_apart_from(line)
}

// All the entries and corrections that have a line's number, if they come to its amount. Where one
// entry is for that amount by itself, corrections that only have a name may make up the rest.
fn remedy_for(
  line: Candidate,
  numbered: [Candidate],
  unnumbered: [Candidate],
  is_available: fn(Candidate) -> Bool,
) -> Remedy? {
  written = numbered.filter(entry => not entry.is_correction())
  first = try written.first()
  var used = numbered.filter(entry => entry.is_correction() and entry.day >= first.day)
  rest = line.amount - (written + used).sum(entry => entry.amount)
  if rest != 0 {
    if written.size < 2 or not written.any(entry => entry.amount == line.amount) { return none }
    named = unnumbered.filter(each => {
      is_available(each)
        and not numbered.any(entry => entry.id == each.id or entry.is_apart_from(each))
        and written.any(entry => may_correct(each, entry, :reference_or_name))
    })

    used.append(try totals.first_making(named, rest))
  }

  if not used.any(each => each.is_correction()) { return none }
  Remedy { targets: written, line, corrections: used }
}

// Whether a correction names the one entry that's for the line's whole amount, more than any other.
// That entry is then wrong, even if the correction happens to cancel the others.
fn corrects_whole(remedy: Remedy, line: Candidate) -> Bool {
  written = remedy.targets
  [whole] = written.filter(entry => entry.amount == line.amount) else return false
  written.size > 1 and remedy.corrections.any(each => {
    most = each.clues.shared_names(whole.clues)
    written.all(other => other.id == whole.id or each.clues.shared_names(other.clues) < most)
  })
}

// Whether one of its corrections has cleared with an entry that's apart from its line.
fn is_disputed(remedy: Remedy, line: Candidate, matched: Pool) -> Bool {
  others = line.apart_from else return false
  matched.matches.any(found => {
    found.ids.any(id => others.has(id)) and remedy.corrections.any(each => found.ids.has(each.id))
  })
}
