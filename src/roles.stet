// Decides whether a line is an ordinary one, or puts right or takes back an earlier one.
import ./pool { Candidate }

pub type Role =
  | ordinary
  | correction   // in the cashbook, its words say that it puts right an earlier line
  | returned     // at the bank, they say that it takes one back, as for a cheque that bounced
  | replacement  // an ordinary receipt, while it's tried as a correction: see replacements.stet

// Each item's role by its row's words, which is never `replacement`. An opening balance or a
// discrepancy goes by its row's words too.
pub fn of(all: [Candidate]) -> List<Role> {
  refunds = all.filter(is_refund)
  all.map(item => {
    if not undoes_earlier_line(item, refunds) { return :ordinary }
    if item.side == :bank { :returned } else { :correction }
  })
}

fn undoes_earlier_line(item: Candidate, refunds: [Candidate]) -> Bool {
  clues = item.clues
  if clues.says_correction() { return true }
  if not clues.tells_of_mishap() { return false }

  // The refund for a canceled booking is a real payment, and so is the fee for an unpaid cheque.
  if clues.words.has("refund") {
    return is_refund(item) and refunds.any(refund => takes_back(item, refund))
  }

  not clues.is_charge or clues.words.has("interest") or clues.words.has("error")
}

fn is_refund(item: Candidate) -> Bool {
  item.kind == :entry and not item.is_confirmed and item.clues.words.has("refund")
}

// Whether an item cancels an earlier refund, and has all of its names.
fn takes_back(item: Candidate, refund: Candidate) -> Bool {
  refund.side == item.side
    and refund.id < item.id
    and refund.amount == -item.amount
    and refund.clues.shared_names(item.clues) == refund.clues.names.size
    and not refund.is_apart_from(item)
}
