// Looks for the likely causes of what matching left over. This works on its own copy of the
// leftovers, and never sees the ledger, so a suggestion can't change a balance or clear an item.
import ./apart
import ./batches
import ./miscopy { Mistake }
import ./money { Money }
import ./pairs
import ./paying_in { Suspect }
import ./pool { Candidate, Pool, dated, is_matched, total_effect }
import ./takings

// What's suspected of a suggestion's subject. Unless noted, an amount is what the entry should have
// been for.
pub type Finding =
  | miscopied(Mistake, Money)
  | miscopied_in_batch(Mistake, Money)
  | other_amount(Money)
  | ask_bank  // an entry that's right, and a bank line with its number
  | entered_twice
  | same_amount             // an entry and a bank line that were too unlike to pair
  | from_before_opening     // bank lines that add up to the difference in the openings
  | openings_differ(Money)  // by how much the bank's is higher
  | deposit_differs(Money)  // the total of the receipts that were waiting
  | maybe_batch             // receipts that add up to a credit, but were too doubtful to clear
  | not_entered
  | discrepancy
  | overdue(Int)  // the days from the entry to the statements' end

// `ids` are the outstanding items that it accounts for, beginning with its subject, and `evidence`
// are other items to look at.
pub data Suggestion { finding: Finding, ids: List<Int>, evidence: List<Int> = [] }

// Items are numbered by date, so this is the one with which the suggestion arises.
pub fn Suggestion.last_id(self) -> Int { @ids.max() else panic("a suggestion has a subject") }

type Leftovers { pool: Pool, found: List<Suggestion> = [] }
  claim every method { @pool.matches == old @pool.matches }
  claim every suggestion in @found {
    every id in suggestion.ids { not is_matched(@pool.matches, id) }
  }

// What ties an entry to a bank line, from the strongest to the weakest.
type Link = reference | name | date

// A cheque usually lapses after six months.
const stale_days = 183

// The search for last year's items takes twice as long for each bank line that it tries.
const max_early_lines = 12

// `last_day` is the end of the statements.
pub fn find(matched: Pool, last_day: Int) -> List<Suggestion> {
  // No item that a suggestion accounts for is in a match.
  claim every suggestion in result {
    every id in suggestion.ids { not is_matched(matched.matches, id) }
  }

  var leftovers = Leftovers { pool: matched }
  leftovers.explain_slips()
  leftovers.look_for_miscopies(:reference)
  leftovers.look_for_other_amounts()
  leftovers.look_for_miscopies(:name)
  leftovers.look_for_miscopies_in_batches()
  leftovers.look_for_miscopies(:date)
  leftovers.look_for_twins()
  leftovers.explain_openings()
  leftovers.look_for_equal_amounts()
  leftovers.look_for_doubtful_batches()
  leftovers.advise_on_rest(last_day)
  leftovers.found
}

fn Leftovers.add(edit self, finding: Finding, members: [Candidate], evidence: [Candidate] = []) {
  proved require @pool.are_unmatched(members)

  accounted = members + @discrepancy_from(finding, members[0])
  @pool.set_aside(accounted)
  @found.push(Suggestion {
    finding,
    ids: accounted.map(member => member.id),
    evidence: evidence.map(other => other.id),
  })
}

// If the balance beside a wrong entry was worked out from the right amount, mending the entry mends
// that discrepancy too.
fn Leftovers.discrepancy_from(self, finding: Finding, entry: Candidate) -> List<Candidate> {
  change = match finding {
    :miscopied(_, amount) | :miscopied_in_batch(_, amount) | :other_amount(amount) =>
      amount - entry.amount
    :entered_twice => -entry.amount
    else => return []
  }

  next = @pool.all.get(entry.id + 1) else return []
  if next.kind == :discrepancy and next.amount == change and @pool.is_open(next) {
    [next]
  } else {
    []
  }
}

// How often the cashbook has each amount.
type Usage { times_seen: Map<Money, Int> }

fn Usage.new(pool: Pool) -> Usage {
  var times_seen = Map<Money, Int>()
  for each in pool.all {
    if each.side == :cashbook and not each.is_confirmed { times_seen.increment(each.amount) }
  }

  Usage { times_seen }
}

// Puts the likeliest mistake first: a misplaced point goes last, and otherwise it's the one that
// gives an amount which the cashbook often has.
fn Usage.rank(self, mistake: Mistake, written: Money, actual: Money) -> (Bool, Int) {
  familiarity = (@times_seen.get(actual) else 0) - (@times_seen.get(written) else 0)
  (mistake == :shifted_point, -familiarity)
}

// A paying-in slip's items aren't open, so this is the only suggestion that they get.
fn Leftovers.explain_slips(edit self) {
  usage = Usage(@pool)
  for _, slip in copy @pool.slips {
    match slip.verdict {
      :adds_up => {}
      :repeated(later, earlier) => @add_if_outstanding(:entered_twice, [later], [earlier])
      :miscopied(suspects) => {
        Suspect { entry, mistake, amount } = likeliest(suspects, usage)
        others = slip.members().filter(member => member.id != entry.id)
        @add_if_outstanding(:miscopied_in_batch(mistake, amount), [entry] + others)
      }
      :unexplained => @add_if_outstanding(
        :deposit_differs(slip.entries.sum(entry => entry.amount)),
        [slip.deposit] + slip.entries,
      )
    }
  }
}

// This chooses as `look_for_miscopies_in_batches` does, whose batches only have receipts once
// they're mended.
fn likeliest(suspects: [Suspect], usage: Usage) -> Suspect {
  suspects.min_by(suspect => {
    Suspect { entry, mistake, amount } = suspect
    payments_added = Int(amount < 0) - Int(entry.amount < 0)
    (payments_added, usage.rank(mistake, entry.amount, amount))
  }) else panic("a miscopied slip has a suspect")
}

fn Leftovers.add_if_outstanding(
  edit self,
  finding: Finding,
  members: [Candidate],
  evidence: [Candidate] = [],
) {
  if members.all(member => @pool.is_outstanding(member)) { @add(finding, members, evidence) }
}

fn Leftovers.look_for_miscopies(edit self, link: Link) {
  by_cents = @pool.entries(:bank).group_by(line => line.amount.units)
  for entry in @pool.entries(:cashbook) {
    if entry.is_right and link != :reference { continue }
    var suspects = List<(Candidate, Mistake)>()
    for (amount, mistake) in miscopy.originals(entry.amount) {
      invariant every suspect in suspects { not is_matched(@pool.matches, suspect.0.id) }

      // Round amounts are too often ten times each other for that to mean anything by itself.
      if mistake == :shifted_point and link == :date { continue }
      lines = by_cents.get(amount.units) else continue
      linked = lines.filter(line => @pool.is_open(line) and is_linked(link, entry, line))
      if linked.min_by(line => pairs.distance(entry, line)) is some(line) {
        suspects.push((line, mistake))
      }
    }

    (line, mistake) = suspects.min_by(((line, _)) => pairs.distance(entry, line)) else continue
    @add(if entry.is_right { :ask_bank } else { :miscopied(mistake, line.amount) }, [entry, line])
  }
}

fn is_linked(link: Link, entry: Candidate, line: Candidate) -> Bool {
  fits = match link {
    :reference => entry.clues.shares_reference(line.clues)
    :name =>
      entry.clues.shared_names(line.clues) > 0 and pairs.distance(entry, line) <= pairs.longest_days
    :date => pairs.could_be_same(entry, line)
  }

  fits and not pairs.are_ruled_out(entry, line)
}

// Finds a reference that only one entry has, on a bank line for some other amount.
fn Leftovers.look_for_other_amounts(edit self) {
  entries = @pool.entries(:cashbook)
  for line in @pool.entries(:bank) {
    nearby = dated(entries, line.day - pairs.longest_days, line.day + pairs.near_days)
    [entry] = nearby.filter(each => is_linked(:reference, each, line)) else continue
    if @pool.is_open(entry) and entry.amount != line.amount {
      @add(if entry.is_right { :ask_bank } else { :other_amount(line.amount) }, [entry, line])
    }
  }
}

// If several mistakes would explain a deposit, this picks the one that leaves the most usual batch,
// and then the likeliest.
fn Leftovers.look_for_miscopies_in_batches(edit self) {
  payments =
    @pool.entries(:cashbook).filter(entry => entry.amount < 0 and entry.clues.cheque is none)
  usage = Usage(@pool)
  for line in @pool.entries(:bank).filter(batches.is_deposit) {
    recent = dated(payments, line.day - pairs.near_days, line.day)
      .filter(entry => @pool.is_open(entry) and not entry.is_apart_from(line))
    miss = batches.takings_for(@pool, line).near_misses(line.amount, recent).min_by(miss => {
      (miss.cost, usage.rank(miss.mistake, miss.entry.amount, miss.amount))
    }) else continue

    finding: Finding = if miss.others.is_empty() {
      :miscopied(miss.mistake, miss.amount)
    } else {
      :miscopied_in_batch(miss.mistake, miss.amount)
    }

    @add(finding, [miss.entry] + miss.others + [line])
  }
}

// Of two that are both outstanding, the later is the suspect. An entry that was reversed is
// nobody's twin, and nor is its reversal.
fn Leftovers.look_for_twins(edit self) {
  reversals = @pool.matches.filter(found => found.ids.all(id => @pool.all[id].side == :cashbook))
  taken_back = Set.of(reversals.flat_map(found => found.ids))
  by_cents = @pool.all
    .filter(each => each.side == :cashbook and each.kind == :entry and not taken_back.has(each.id))
    .group_by(entry => entry.amount.units)
  for entry in @pool.entries(:cashbook) {
    if entry.is_right { continue }
    same_amount = by_cents.get(entry.amount.units) else panic("the entry itself is there")
    same_reference = same_amount.filter(other => other.shares_reference(entry))
    twins = same_amount.filter(other => {
      (other.id < entry.id or not @pool.is_open(other))
        and (miscopy.are_twins(entry, other)
          or miscopy.is_only_repeat(entry, other, same_reference))
    })

    twin = twins.min_by(other => (other.day - entry.day).abs()) else continue
    @add(:entered_twice, [entry], [twin])
  }
}

// The openings often differ by last year's cheques, which then reach the bank with no entry.
fn Leftovers.explain_openings(edit self) {
  openings = @pool.of_kind(:opening)
  if openings.is_empty() { return }
  difference = total_effect(openings)
  lines = @pool.entries(:bank).filter(line => not line.clues.is_charge)
  choices = apart.ways(lines.first_items(max_early_lines))
  if choices.filter_map(way => fewest_making(way, -difference)).min_by(found => found.size)
      is some(early) {
    @add(:from_before_opening, openings + early)
  } else {
    @add(:openings_differ(difference), openings)
  }
}

fn fewest_making(lines: [Candidate], wanted: Money) -> List<Candidate>? {
  claim if result is some(found) {
    every line in found { lines.has(line) }
  }

  var fewest = Map<Money, List<Candidate>>()
  fewest[0] = []
  for line in lines {
    for known in fewest.entry_list() {
      total = known.key + line.amount
      is_beaten = fewest.get(total) is some(rival) and rival.size <= known.value.size + 1
      if not is_beaten { fewest[total] = known.value + [line] }
    }
  }

  fewest.get(wanted)
}

fn Leftovers.look_for_equal_amounts(edit self) {
  by_cents = @pool.entries(:cashbook).group_by(entry => entry.amount.units)
  for line in @pool.entries(:bank) {
    same_amount = by_cents.get(line.amount.units) else continue
    open = same_amount.filter(entry => @pool.is_open(entry) and not entry.is_apart_from(line))
    entry = open.min_by(entry => pairs.distance(entry, line)) else continue
    if line.clues.is_charge and pairs.distance(entry, line) > takings.lag_days { continue }
    @add(:same_amount, [entry, line])
  }
}

fn Leftovers.look_for_doubtful_batches(edit self) {
  for line in @pool.entries(:bank)
      .filter(line => batches.is_credit(line) and not batches.is_deposit(line)) {
    waiting = batches.takings_for(@pool, line)
    batch = waiting.batches(takings.moderate_cost).get(line.amount) else continue
    @add(:maybe_batch, [line] + waiting.members(batch))
  }
}

fn Leftovers.advise_on_rest(edit self, last_day: Int) {
  // Entering such a deposit whole would count its receipts twice.
  for line in @pool.entries(:bank).filter(batches.is_deposit) {
    waiting = apart.ways(batches.takings_for(@pool, line).usual())[0]
    if waiting.is_empty() { continue }
    total = waiting.sum(entry => entry.amount)
    @add(
      if total == line.amount { :maybe_batch } else { :deposit_differs(total) },
      [line] + waiting,
    )
  }

  for line in @pool.entries(:bank) { @add(:not_entered, [line]) }
  for discrepancy in @pool.of_kind(:discrepancy) { @add(:discrepancy, [discrepancy]) }
  for entry in @pool.entries(:cashbook) {
    usual_days = if entry.amount < 0 { stale_days } else { pairs.near_days }
    if last_day - entry.day > usual_days { @add(:overdue(last_day - entry.day), [entry]) }
  }
}
