// Finds the cheques that are put right by the corrections with their numbers. They're reserved
// ahead of those corrections' turn, so that no guess takes one of their lines in the meantime.
import ../batches
import ../pool { Candidate, Pool }
import ./of_cheques
import ./remedy { Remedy, members_of }
import ./single

// `entered_again` has corrections that each make a reversed cheque's entry afresh, with their bank
// lines. They only have to pair.
pub data Reserved { remedies: List<Remedy> = [], entered_again: List<Candidate> = [] }

pub fn Reserved.members(self) -> List<Candidate> { members_of(@remedies) + @entered_again }

pub fn find(pool: Pool) -> Reserved {
  corrections = pool.corrections()
  numbered = corrections.filter(each => not each.clues.all_numbers().is_empty())
  if numbered.is_empty() { return Reserved {} }

  // Each step sets aside what it finds, in a copy of the pool, so that the next can't have it.
  var rest = copy pool
  rest.set_aside(corrections.filter(each => each.clues.all_numbers().is_empty()))
  reversals = numbered.filter_map(correction => take_reversal(edit rest, correction))
  entered_again = reversals.flat_map(each => take_new_entry(edit rest, each.targets[0], numbered))
  by_one = of_cheques.find(
    rest,
    :reference,
    each => is_tied_by_number(each) and each.corrections.size == 1,
  )
  rest.set_aside(members_of(by_one))
  by_several = of_cheques.find(rest, :reference, is_tied_by_number)

  // A reversed entry may still have a bank line, unless the one with its number is spoken for.
  lines = (members_of(by_one + by_several) + entered_again).filter(member => member.side == :bank)
  superseded = reversals.filter(each => {
    lines.any(line => line.clues.shares_reference(each.targets[0].clues))
  })

  Reserved { remedies: by_one + by_several + superseded, entered_again }
}

// A correction that takes back a whole entry clears with just that.
fn take_reversal(edit rest: Pool, correction: Candidate) -> Remedy? {
  reversal = try single.reversed(rest, correction, :reference)
  if not reversal.members().all(member => rest.is_open(member)) { return none }
  rest.set_aside(reversal.members())
  reversal
}

// The correction that makes a reversed entry afresh, and its bank line.
fn take_new_entry(edit rest: Pool, entry: Candidate, numbered: [Candidate]) -> List<Candidate> {
  lines = rest.entries(:bank).filter(line => line.clues.shares_reference(entry.clues))
  for line in lines.filter(line => not batches.is_deposit(line)) {
    again = numbered.first_where(each => {
      rest.is_open(each) and each.amount == line.amount and each.shares_reference(line)
    }) else continue

    rest.set_aside([again, line])
    return [again, line]
  }

  []
}

// Whether the bank's line has the entry's number.
fn is_tied_by_number(remedy: Remedy) -> Bool {
  remedy.line is some(line) and remedy.targets[0].clues.shares_reference(line.clues)
}
