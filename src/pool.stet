// The items that are still to be matched, and the matches found so far.
import ./clues { Clues }
import ./items { Item, Kind }
import ./money { Money }
import ./rows { Side }

// An item as matching sees it.
pub data Candidate {
  id: Int,
  side: Side,
  kind: Kind,
  day: Int,
  amount: Money,
  clues: Frozen<Clues>,
}

// Why some items were taken to belong together.
pub table Basis | text: Str {
  opening       | "the opening balances agree"
  reference     | "same amount and reference"
  name          | "same amount and name"
  near          | "same amount, close in date"
  amount        | "same amount only: check this"
  batch         | "one total for several entries"
  loose_batch   | "these add up, but others might too: check the paying-in slip"
  correction    | "put right by a correcting entry"
  undone_slip   | "a slip in the running balance, which a later balance undoes"
}

pub data Match { basis: Basis, ids: List<Int> }

pub type Pool {
  pub readonly all: List<Candidate>,
  pub readonly matches: List<Match> = [],
  is_taken: List<Bool>,
}

pub fn Pool.new(all_items: [Item]) -> Pool {
  all = List.filled_by(all_items.size, id => {
    Item { side, kind, day, amount, row } = all_items[id]
    Candidate { id, side, kind, day, amount, clues: Frozen.of(clues.of(row)) }
  })

  Pool { all, is_taken: List.filled(all.size, false) }
}

pub fn Pool.is_open(self, candidate: Candidate) -> Bool { not @is_taken[candidate.id] }

// One side's unmatched entries, oldest first.
pub fn Pool.entries(self, side: Side) -> List<Candidate> {
  @all.filter(each => each.side == side and each.kind == :entry and @is_open(each))
}

// The unmatched items of one kind, oldest first.
pub fn Pool.of_kind(self, kind: Kind) -> List<Candidate> {
  @all.filter(each => each.kind == kind and @is_open(each))
}

// Takes items out of the search without matching them.
pub fn Pool.set_aside(edit self, members: [Candidate]) {
  for member in members { @is_taken[member.id] = true }
}

pub fn Pool.put_back(edit self, members: [Candidate]) {
  for member in members { @is_taken[member.id] = false }
}

pub fn Pool.settle(edit self, basis: Basis, members: [Candidate]) {
  @set_aside(members)
  @matches.push(Match { basis, ids: members.map(member => member.id) })
}

// Undoes the matches that are chosen, by their basis and their first member.
pub fn Pool.reopen(edit self, is_chosen: fn(Basis, Candidate) -> Bool) {
  for found in replace(edit @matches, []) {
    if is_chosen(found.basis, @all[found.ids[0]]) {
      for id in found.ids { @is_taken[id] = false }
    } else {
      @matches.push(found)
    }
  }
}

pub fn Candidate.effect(self) -> Money {
  if @side == :bank { @amount } else { -@amount }
}

pub fn total_effect(members: [Candidate]) -> Money { members.sum(member => member.effect()) }

// The part of a list, oldest first, that's dated from one day to another.
pub fn dated(candidates: [Candidate], first: Int, last: Int) -> [Candidate] {
  rest = candidates[candidates.partition_point(each => each.day < first)..]
  rest[..rest.partition_point(each => each.day <= last)]
}
