// What every search in this folder finds, and the tests of a fit that they share.
import ../miscopy
import ../pairs
import ../pool { Candidate, Pool }

// Corrections, and the `targets` that they put right. Together they come to the amount of the
// bank's `line`, or if there's none, they cancel out.
pub data Remedy { targets: List<Candidate>, line: Candidate? = none, corrections: List<Candidate> }

pub fn Remedy.members(self) -> List<Candidate> { @corrected() + @corrections }

pub fn members_of(remedies: [Remedy]) -> List<Candidate> {
  remedies.flat_map(remedy => remedy.members())
}

// All of its members but the corrections.
fn Remedy.corrected(self) -> List<Candidate> {
  if @line is some(line) { @targets + [line] } else { @targets }
}

// The correction in whose turn it's settled.
pub fn Remedy.last_id(self) -> Int {
  @corrections.map(each => each.id).max() else panic("a remedy has a correction")
}

// Whether a correction only fits by its amount. One may also be among a deposit's receipts.
pub fn Remedy.is_guess(self) -> Bool {
  (members, corrected) = (@members(), @corrected())
  banked = @targets.filter(each => each.kind == :entry and each.role == :correction)
  @corrections.any(each => not corrected.any(other => are_linked(each, other)))
    or banked.any(each => not members.any(other => other.id != each.id and are_linked(each, other)))
}

// The items that a search may still use, so that no two of the remedies that it finds share one.
pub type Unused { by_id: List<Bool> }

pub fn Unused.new(pool: Pool, is_usable: fn(Candidate) -> Bool) -> Unused {
  Unused { by_id: pool.all.map(is_usable) }
}

pub fn Unused.has(self, item: Candidate) -> Bool { @by_id[item.id] }

pub fn Unused.use_up(edit self, remedy: Remedy) {
  for member in remedy.members() { @by_id[member.id] = false }
}

// What a correction has to share with its target.
pub type Evidence = reference | reference_or_name | amount_only

pub fn Evidence.links(self, a: Candidate, b: Candidate) -> Bool {
  if a.is_apart_from(b) { return false }
  match self {
    :reference => a.clues.shares_reference(b.clues)
    :reference_or_name => are_linked(a, b)
    :amount_only => true
  }
}

fn are_linked(a: Candidate, b: Candidate) -> Bool {
  a.clues.shares_reference(b.clues) or a.clues.shared_names(b.clues) > 0
}

pub fn may_correct(correction: Candidate, entry: Candidate, evidence: Evidence) -> Bool {
  entry.day <= correction.day and evidence.links(entry, correction)
}

// Whether a correction has more names from another line, of which the entry is no duplicate.
pub fn is_someone_elses(entry: Candidate, correction: Candidate, others: [Candidate]) -> Bool {
  not entry.clues.shares_reference(correction.clues) and others.any(other => {
    other.clues.shared_names(correction.clues) > entry.clues.shared_names(correction.clues)
      and entry.clues.shared_names(other.clues) < entry.clues.names.size
      and not other.is_apart_from(correction)
  })
}

// Whether an entry could be for a bank line of another amount.
pub fn could_be_for(entry: Candidate, line: Candidate, corrections: [Candidate]) -> Bool {
  if pairs.are_ruled_out(entry, line) or line.is_apart_from_any(corrections) { return false }
  if are_linked(entry, line) { return true }
  pairs.could_be_same(entry, line)
    and (corrections.any(each => are_linked(entry, each))
      or miscopy.suspected(entry, line.amount) is not none)
}

// Puts a corrected entry's likeliest bank line first.
pub fn unlikeness(entry: Candidate, line: Candidate) -> (Bool, Int, Int) {
  shares_reference = entry.clues.shares_reference(line.clues)
  (not shares_reference, -pairs.name_score(entry, line), pairs.distance(entry, line))
}
