// The items that are still to be matched, and the matches found so far.
import ./clues { Clues }
import ./decisions { Decisions }
import ./items { Item, Kind }
import ./miscopy
import ./money { Money }
import ./paying_in { Slip }
import ./roles { Role }
import ./rows { Side }

// An item as matching sees it.
pub data Candidate {
  id: Int,
  side: Side,
  kind: Kind,
  day: Int,
  amount: Money,
  clues: Frozen<Clues>,
  role: Role = :ordinary,
  may_repeat: Bool = true,     // false if it's known to be no earlier receipt's twin
  is_confirmed: Bool = false,  // the treasurer matched it, so no search may notice it
  is_right: Bool = false,      // the treasurer checked it against its voucher
  apart_from: Frozen<Set<Int>>? = none,
}

// Why some items were taken to belong together.
pub table Basis      | text: Str {
  confirmed          | "confirmed by the treasurer"
  opening            | "the opening balances agree"
  reference          | "same amount and reference"
  name               | "same amount and name"
  near               | "same amount, close in date"
  amount             | "same amount only: check this"
  batch              | "one total for several entries"
  loose_batch        | "these add up, but others might too: check the paying-in slip"
  correction         | "put right by a correcting entry"
  loose_correction   | "perhaps put right by a correcting entry: check this"
  undone_discrepancy | "a slip in the running balance, which a later balance undoes"
}

pub fn Basis.is_guess(self) -> Bool { self is :amount | :loose_batch | :loose_correction }

// The summary counts the guesses, and the treasurer finds them by this word in their headings.
claim every basis: Basis { basis.is_guess() == basis.text.contains("check") }

pub data Match { basis: Basis, ids: List<Int> }

// A paying-in slip's entries and deposit are never open, so no search takes them for anything else.
type State = open | set_aside | on_slip(deposit_id: Int) | matched

pub type Pool {
  pub readonly all: List<Candidate>,
  pub readonly slips: Map<Int, Slip> = Map(),  // the paying-in slips, by their deposits' ids
  pub readonly matches: List<Match> = [],
  states: List<State>,
}
  // An item that's in a match is never offered as open.
  claim every found in @matches {
    every id in found.ids { 0 <= id < @states.size and @states[id] == :matched }
  }

pub spec fn is_matched(matches: [Match], id: Int) -> Bool {
  opaque
  any found in matches { found.ids.has(id) }
}

pub spec fn Pool.are_unmatched(self, members: [Candidate]) -> Bool {
  every member in members { not is_matched(@matches, member.id) }
}

pub fn Pool.new(all_items: [Item], decided: Decisions = Decisions {}) -> Pool {
  var all = List.filled_by(all_items.size, id => {
    Item { side, kind, day, amount, row } = all_items[id]
    Candidate { id, side, kind, day, amount, clues: Frozen.of(clues.of(row)) }
  })

  for id in decided.together.join([]) { all[id].is_confirmed = true }
  for id, others in decided.apart { all[id].apart_from = Frozen.of(others) }
  for id in decided.right {
    all[id].is_right = true
    all[id].may_repeat = false
  }

  for id, role in roles.of(all) { all[id].role = role }

  // Each search for a batch asks which receipts are repeats, so most are ruled out once, here.
  receipts = all.filter(each => each.side == :cashbook and each.kind == :entry and each.amount > 0)
  for at, is_repeat in miscopy.repeats(receipts) { all[receipts[at].id].may_repeat = is_repeat }

  states = List.filled(all.size, State.open)
  var pool = Pool { all, states }
  for ids in decided.together { pool.add(Match { basis: :confirmed, ids }) }
  pool
}

// Finds the paying-in slips among the open entries.
pub fn Pool.find_slips(edit self) {
  @slips = paying_in.find(self)
  for deposit_id, slip in @slips {
    for member in slip.members() {
      if @states[member.id] == :open { @states[member.id] = :on_slip(deposit_id) }
    }
  }
}

// Takes ordinary receipts as if they said "Correct".
pub fn Pool.mark_replacements(edit self, receipts: [Candidate]) {
  for receipt in receipts { @all[receipt.id].role = :replacement }
}

pub fn Pool.is_open(self, candidate: Candidate) -> Bool {
  claim if result { not is_matched(@matches, candidate.id) }

  @states[candidate.id] == :open
}

// Whether an item is in no match, even if the searches can't have it.
pub fn Pool.is_outstanding(self, candidate: Candidate) -> Bool {
  claim if result { not is_matched(@matches, candidate.id) }

  @states[candidate.id] != :matched
}

// Whether an entry's paying-in slip has cleared without it, since it seems to be made twice.
pub fn Pool.is_left_off_slip(self, entry: Candidate) -> Bool {
  @states[entry.id] is :on_slip(deposit_id) and @states[deposit_id] == :matched
}

// One side's open entries, oldest first.
pub fn Pool.entries(self, side: Side) -> List<Candidate> {
  claim @are_unmatched(result)

  @all.filter(each => each.side == side and each.kind == :entry and @is_open(each))
}

// The treasurer's open corrections, oldest first.
pub fn Pool.corrections(self) -> List<Candidate> {
  @all.filter(each => each.kind == :entry and each.is_correction() and @is_open(each))
}

// The unmatched items of one kind, oldest first.
pub fn Pool.of_kind(self, kind: Kind) -> List<Candidate> {
  claim @are_unmatched(result)

  @all.filter(each => each.kind == kind and @is_open(each))
}

// Takes items out of every later search, without matching them yet.
pub fn Pool.set_aside(edit self, members: [Candidate]) {
  claim @matches == old @matches

  for member in members {
    if @states[member.id] == :open { @states[member.id] = :set_aside }
  }
}

// Runs a search that can't have some items, and then opens those that it hasn't settled.
pub fn Pool.without<T: Owned>(edit self, members: [Candidate], search: fn(edit Pool) -> T) -> T {
  ids = members.filter_map(member => if @is_open(member) { member.id } else { none })
  @set_aside(members)
  found = search(edit self)
  for id in ids {
    if @states[id] == :set_aside { @states[id] = :open }
  }

  found
}

// allow(slow-guard): settling goes through the members anyway
pub fn Pool.settle(edit self, basis: Basis, members: [Candidate]) {
  require @keeps_to_slips(members)

  @add(Match { basis, ids: members.map(member => member.id) })
}

// Nothing on a paying-in slip may clear with any bank line but its deposit.
fn Pool.keeps_to_slips(self, members: [Candidate]) -> Bool {
  lines = members.filter(member => member.side == :bank)
  members.all(member => {
    :on_slip(deposit_id) = @states[member.id] else return true
    lines.all(line => line.id == deposit_id)
  })
}

fn Pool.add(edit self, take found: Match) {
  for id in found.ids { @states[id] = :matched }
  @matches.push(found)
}

// Undoes the matches that are chosen, by their basis and their first member.
pub fn Pool.reopen(edit self, is_chosen: fn(Basis, Candidate) -> Bool) {
  var kept = List<Match>()
  for found in replace(edit @matches, []) {
    if is_chosen(found.basis, @all[found.ids[0]]) {
      for id in found.ids { @states[id] = :open }
    } else {
      kept.push(found)
    }
  }

  // An item that's also in a match which is kept mustn't be left open.
  for found in take kept { @add(found) }
}

pub fn Candidate.is_apart_from(self, other: Candidate) -> Bool {
  @apart_from is some(ids) and ids.has(other.id)
}

pub fn Candidate.is_apart_from_any(self, others: [Candidate]) -> Bool {
  @apart_from is not none and others.any(other => @is_apart_from(other))
}

// A number doesn't tie two lines that are apart.
pub fn Candidate.shares_reference(self, other: Candidate) -> Bool {
  @clues.shares_reference(other.clues) and not @is_apart_from(other)
}

pub fn Candidate.is_cashbook_entry(self) -> Bool { @side == :cashbook and @kind == :entry }

// Whether it's matched as one of the treasurer's corrections.
pub fn Candidate.is_correction(self) -> Bool { @role is :correction | :replacement }

pub fn Candidate.effect(self) -> Money {
  if @side == :bank { @amount } else { -@amount }
}

pub fn total_effect(members: [Candidate]) -> Money { members.sum(member => member.effect()) }

// For each number, the candidates that have it as a reference or mention it.
pub fn by_any_number(candidates: [Candidate]) -> Map<Text, List<Candidate>> {
  var found = Map<Text, List<Candidate>>()
  for each in candidates {
    for number in each.clues.all_numbers() { found.get_or_insert(number, []).push(each) }
  }

  found
}

// For each number, the candidates that are filed under it.
pub fn by_filed_number(candidates: [Candidate]) -> Map<Text, List<Candidate>> {
  var found = Map<Text, List<Candidate>>()
  for each in candidates {
    for number in each.clues.filed_under { found.get_or_insert(number, []).push(each) }
  }

  found
}

// The part of a list, oldest first, that's dated from one day to another.
pub fn dated(candidates: [Candidate], first: Int, last: Int) -> [Candidate] {
  rest = candidates[candidates.partition_point(each => each.day < first)..]
  rest[..rest.partition_point(each => each.day <= last)]
}
