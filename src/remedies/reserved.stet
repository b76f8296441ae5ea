// Finds the cheques that are put right by the corrections with their numbers.
import ../batches
import ../pool { Candidate, Pool }
import ./of_cheques { hold }
import ./remedy { Remedy }
import ./single

// What's kept from every guess. `entered_again` has corrections that each make a reversed cheque's
// entry afresh, with their bank lines. They only have to pair.
pub data Held { remedies: List<Remedy> = [], entered_again: List<Candidate> = [] }

pub fn Held.members(self) -> List<Candidate> {
  @remedies.flat_map(remedy => remedy.members()) + @entered_again
}

// Sets aside each cheque that's put right by the corrections with its number. `waiting` are all the
// corrections, which are set aside already.
pub fn hold_by_number(edit pool: Pool, waiting: [Candidate]) -> Held {
  numbered =
    waiting.filter(each => pool.is_outstanding(each) and not each.clues.all_numbers().is_empty())
  if numbered.is_empty() { return Held {} }

  // A correction that takes back a whole entry clears with just that, in its turn.
  pool.put_back(numbered)
  var reversals = List<Remedy>()
  for correction in numbered {
    reversal = single.reversed(pool, correction, :reference) else continue
    if not reversal.members().all(member => pool.is_open(member)) { continue }
    pool.set_aside(reversal.members())
    reversals.push(reversal)
  }

  entered_again = reversals.flat_map(each => hold_new_entry(edit pool, each.targets[0], numbered))
  by_one =
    hold(edit pool, :reference, each => is_tied_by_number(each) and each.corrections.size == 1)
  by_several = hold(edit pool, :reference, is_tied_by_number)
  var held = Held { remedies: by_one + by_several, entered_again }

  // A reversed entry may still have a bank line, unless the one with its number is spoken for.
  lines = held.members().filter(member => member.side == :bank)
  for reversal in reversals {
    if lines.any(line => line.clues.shares_reference(reversal.targets[0].clues)) {
      held.remedies.push(reversal)
    } else {
      pool.put_back(reversal.targets)
    }
  }

  pool.set_aside(numbered)
  held
}

// Sets aside the correction that makes a reversed entry afresh, and its bank line.
fn hold_new_entry(edit pool: Pool, entry: Candidate, numbered: [Candidate]) -> List<Candidate> {
  lines = pool.entries(:bank).filter(line => line.clues.shares_reference(entry.clues))
  for line in lines.filter(line => not batches.is_deposit(line)) {
    again = numbered.first_where(each => {
      pool.is_open(each) and each.amount == line.amount and each.shares_reference(line)
    }) else continue

    pool.set_aside([again, line])
    return [again, line]
  }

  []
}

// Whether the bank's line has the entry's number.
fn is_tied_by_number(remedy: Remedy) -> Bool {
  remedy.line is some(line) and remedy.targets[0].clues.shares_reference(line.clues)
}
