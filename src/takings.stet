// Searches for the receipts that make up one deposit.
//
// Among enough receipts, some always add up to any amount by chance. So the search starts from what
// treasurers usually do, which is to bank everything taken since the last deposit, and counts a
// cost for each receipt that it has to leave out or add.
import ./apart
import ./miscopy { Mistake }
import ./money { Money }
import ./pool { Candidate, dated }

// A deposit may take this many days to reach the statement, or a receipt to reach the cashbook.
pub const lag_days = 3

// How far back the first deposit may reach.
pub const longest_gap_days = 366

// How long a receipt may have waited, if it missed the last deposit.
const longest_wait_days = 92

// The search takes twice as long for each receipt that it may vary.
const max_varied = 16

const likely = 1
const unlikely = 4

// How far a batch may vary. If it also needs a mistake or a correction to add up, that's less far
// than for one that's taken as sure.
pub const mistake_cost = 2 * likely
pub const low_cost = 3 * likely
pub const moderate_cost = 2 * unlikely
pub const any_cost = max_varied * unlikely

// `cost` is for leaving out a usual receipt, or for adding another.
data Receipt { entry: Candidate, is_usual: Bool, cost: Int }

pub type Takings { receipts: List<Receipt> }

pub spec fn Takings.has(self, entry: Candidate) -> Bool {
  any receipt in @receipts { receipt.entry == entry }
}

// `varied` holds positions among the receipts.
pub type Batch { pub readonly cost: Int, varied: List<Int> }

// `open` is all the unmatched receipts, oldest first, and `previous_day` is the last deposit's.
// `held_over` are those that are apart from every deposit since their dates.
pub fn Takings.new(
  open: [Candidate],
  deposit_day: Int,
  previous_day: Int?,
  held_over: [Candidate],
) -> Takings {
  claim every entry: Candidate {
    if result.has(entry) { open.has(entry) }
  }

  since = previous_day else deposit_day - longest_gap_days
  first_day = min(since - lag_days, deposit_day - longest_wait_days)
  nearby =
    dated(open, min(first_day, held_over.first()?.day else first_day), deposit_day + lag_days)
  is_repeat = miscopy.repeats(nearby)
  Takings {
    receipts: List.filled_by(nearby.size, at => {
      day = nearby[at].day
      is_usual = since < day <= deposit_day
      is_borderline =
        since - lag_days <= day <= since or deposit_day - lag_days <= day <= deposit_day
      is_held_over = day <= since and held_over.any(entry => entry.id == nearby[at].id)
      is_likely = is_borderline or is_held_over or (is_usual and is_repeat[at])
      Receipt { entry: nearby[at], is_usual, cost: if is_likely { likely } else { unlikely } }
    }),
  }
}

// The receipts since the last deposit.
pub fn Takings.usual(self) -> List<Candidate> {
  claim every entry in result { @has(entry) }

  @receipts.filter(receipt => receipt.is_usual).map(receipt => receipt.entry)
}

// For each total that can be reached within a cost, the cheapest batch.
pub fn Takings.batches(self, max_cost: Int) -> Map<Money, Batch> {
  disputed = @receipts.filter_map(receipt => {
    if receipt.entry.apart_from is none { none } else { receipt.entry }
  })

  if not apart.has_clash(disputed) { return @batches_without([], max_cost) }
  var cheapest = Map<Money, Batch>()
  for way in apart.ways(disputed) {
    absent = @positions().filter(at => @receipts[at].entry.is_apart_from_any(way))
    for total, batch in @batches_without(absent, max_cost) {
      // It only costs nothing to leave a receipt out of a batch that has one it's apart from.
      unexplained = absent.filter(at => @receipts[at].is_usual and not @keeps_out(batch, at))
      cost = batch.cost + unexplained.sum(at => @receipts[at].cost)
      is_beaten = cheapest.get(total) is some(rival) and rival.cost <= cost
      if cost <= max_cost and not is_beaten { cheapest[total] = Batch { ..batch, cost } }
    }
  }

  cheapest
}

// Whether a batch has a member that's apart from the receipt at a position.
fn Takings.keeps_out(self, batch: Batch, position: Int) -> Bool {
  for at, receipt in @receipts {
    is_apart = receipt.entry.is_apart_from(@receipts[position].entry)
    if is_apart and receipt.is_usual != batch.varied.has(at) { return true }
  }

  false
}

fn Takings.positions(self) -> List<Int> { List.filled_by(@receipts.size, at => at) }

// The same, as if the receipts at some positions weren't there.
fn Takings.batches_without(self, absent: [Int], max_cost: Int) -> Map<Money, Batch> {
  var cheapest = Map<Money, Batch>()
  left_out = absent.filter(at => @receipts[at].is_usual)
  usual_total = @receipts.sum(receipt => if receipt.is_usual { receipt.entry.amount } else { 0 })
    - left_out.sum(at => @receipts[at].entry.amount)
  cheapest[usual_total] = Batch { cost: 0, varied: left_out }
  by_cost = @positions().filter(at => not absent.has(at)).sorted_by(at => (@receipts[at].cost, -at))
  for at in by_cost.first_items(max_varied) {
    Receipt { entry, is_usual, cost } = @receipts[at]
    change = if is_usual { -entry.amount } else { entry.amount }
    for known in cheapest.entry_list() {
      batch = Batch { cost: known.value.cost + cost, varied: known.value.varied + [at] }
      is_beaten = cheapest.get(known.key + change) is some(rival) and rival.cost <= batch.cost
      if batch.cost <= max_cost and not is_beaten { cheapest[known.key + change] = batch }
    }
  }

  cheapest
}

pub fn Takings.members(self, batch: Batch) -> List<Candidate> {
  claim every entry in result { @has(entry) }

  var members = List<Candidate>()
  for at, receipt in @receipts {
    if receipt.is_usual != batch.varied.has(at) { members.push(receipt.entry) }
  }

  members
}

// A batch that would come to its deposit if `entry` were for `amount`. `others` are the rest of it.
pub data NearMiss {
  mistake: Mistake,
  entry: Candidate,
  amount: Money,
  others: List<Candidate>,
  cost: Int,
}

// Every way in which one copying mistake explains a deposit. Any of `payments` may be a fee that
// was entered with the wrong sign.
pub fn Takings.near_misses(self, deposit: Money, payments: [Candidate]) -> List<NearMiss> {
  claim every miss in result {
    (@has(miss.entry) or payments.has(miss.entry)) and every other in miss.others { @has(other) }
  }

  var found = List<NearMiss>()
  for total, batch in @batches(mistake_cost) {
    members = @members(batch)
    for entry in members {
      amount = entry.amount + deposit - total
      mistake = miscopy.suspected(entry, amount) else continue
      if mistake == :reversed_sign { continue }
      others = members.filter(member => member.id != entry.id)
      found.push(NearMiss { mistake, entry, amount, others, cost: batch.cost })
    }

    for entry in payments.filter(
      payment => not payment.is_right and total - payment.amount == deposit
    ) {
      if entry.is_apart_from_any(members) { continue }
      found.push(NearMiss {
        mistake: :reversed_sign,
        entry,
        amount: -entry.amount,
        others: members,
        cost: batch.cost,
      })
    }
  }

  found
}

pub fn Takings.up_to(self, day: Int) -> List<Candidate> {
  @receipts.map(receipt => receipt.entry).filter(entry => entry.day <= day)
}

// The latest unbroken run of entries that adds up to a total.
pub fn latest_run(entries: [Candidate], total: Money) -> [Candidate]? {
  var starts = Map<Money, Int>(), so_far: Money = 0, run: (Int, Int)? = none
  for at, entry in entries {
    starts[so_far] = at
    so_far += entry.amount
    if starts.get(so_far - total) is some(start) { run = (start, at + 1) }
  }

  (start, end) = try run
  entries[start..end]
}
