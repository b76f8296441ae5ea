// Finds the corrections that make up a paying-in slip's difference.
import ../apart
import ../money { Money }
import ../paying_in { Slip }
import ../pool { Candidate, Pool, total_effect }
import ../totals
import ./remedy { Remedy, Unused }

// The corrections that have a slip's number go first, since a member may be on several slips.
pub fn find(pool: Pool, corrections: [Candidate]) -> List<Remedy> {
  if corrections.is_empty() { return [] }
  unsettled = pool.slips.values().filter(slip => slip.verdict is not :adds_up)
  numbers = Set.of(pool.slips.values().flat_map(slip => slip.numbers()))
  var found = List<Remedy>(), unused = Unused(pool, item => pool.is_outstanding(item))
  for correction in corrections.sorted_by(each => not has_any_number(each, numbers)) {
    if not unused.has(correction) { continue }
    linked = unsettled.filter(slip => is_about(correction, slip, numbers))
    for slip in linked.sorted_by(slip => (-most_names(correction, slip), -slip.deposit.id)) {
      rest = slip.members().filter(member => unused.has(member))
      if rest.is_empty() { continue }
      about = corrections.filter(each => {
        unused.has(each) and is_about(each, slip, numbers) and not each.is_apart_from_any(rest)
      })

      remedy = remedy_for(slip, rest, about, correction) else continue
      unused.use_up(remedy)
      found.push(remedy)
      if not unused.has(correction) { break }
    }
  }

  found
}

// What's left of a slip, with the corrections about it that make up its difference, if none of
// those comes after `latest`.
fn remedy_for(slip: Slip, rest: [Candidate], about: [Candidate], latest: Candidate) -> Remedy? {
  so_far = about.filter(each => each.id <= latest.id)
  difference = total_effect(rest)
  used = totals.first_making(about.filter(each => has_its_number(each, slip)), difference)
    else apart.latest_run(so_far, difference)
    else apart.first_found(so_far, way => with_some_replacements(way, difference))
    else return none
  remedy = Remedy {
    targets: rest.filter(member => member.side == :cashbook),
    line: rest.first_where(member => member.side == :bank),
    corrections: used,
  }

  if remedy.last_id() <= latest.id { remedy } else { none }
}

// The latest corrections in a row, with just some of the receipts that are tried as replacements,
// since the others may be ordinary ones.
fn with_some_replacements(so_far: [Candidate], difference: Money) -> List<Candidate>? {
  sums = totals.Totals(so_far.filter(each => each.role == :replacement))
  worded = so_far.filter(each => each.role == :correction)
  for count in 0..=worded.size {
    latest = worded.last_items(count)
    if sums.making(difference - latest.sum(each => each.amount)) is some(receipts) {
      return latest + receipts
    }
  }

  none
}

// A slip's deposit takes no entry that has another number, whatever names it has.
fn is_about(correction: Candidate, slip: Slip, slip_numbers: Set<Text>) -> Bool {
  has_its_number(correction, slip)
    or (not has_any_number(correction, slip_numbers) and most_names(correction, slip) > 0)
}

fn has_its_number(correction: Candidate, slip: Slip) -> Bool {
  correction.clues.shares_reference(slip.deposit.clues)
    or correction.clues.mentions.any(number => slip.numbers().has(number))
}

// A number in a description may be a year or an amount, so it only counts if it's a slip's.
fn has_any_number(correction: Candidate, slip_numbers: Set<Text>) -> Bool {
  not correction.clues.references.is_empty()
    or correction.clues.mentions.any(number => slip_numbers.has(number))
}

// The most names that a correction shares with one of a slip's entries up to its date.
fn most_names(correction: Candidate, slip: Slip) -> Int {
  slip.entries
      .filter(entry => entry.day <= correction.day)
      .map(entry => entry.clues.shared_names(correction.clues))
      .max()
    else 0
}
