// Shares the receipts out among the deposits, first in and first banked, for all deposits at once.
//
// A deposit may stop a few days short of its date, so there can be several ways to make it up. With
// round fees, picking one by itself often takes a fee that the next deposit needs. So this keeps
// the best plan for each place where a deposit may end, and chooses among them after the last
// deposit.
import ./apart
import ./miscopy
import ./money { Money }
import ./pool { Candidate }
import ./takings { lag_days }

// The receipts from `start` up to `end`, perhaps without one that seems to be entered twice.
data Run { start: Int, end: Int, repeat: Int? }

fn Run.members(self, receipts: [Candidate]) -> List<Candidate> {
  var members = copy receipts[@start..@end]
  if @repeat is some(repeat) { _ = members.remove(repeat - @start) }
  members
}

// `before` is the position of the step before this one.
data Step { deposit: Int, run: Run, before: Int? }

// `is_unbroken` says that the plan explains the latest deposit, so the next should begin at `end`.
data Plan { score: Int = 0, end: Int = 0, is_unbroken: Bool = false, last_step: Int? = none }

// Explaining a deposit is worth more than the receipts that it may pass over.
const deposit_score = 5
const max_gap_cost = 3

// Both lists are oldest first. Returns groups of receipts, each with its deposit. A deposit
// passes over the receipts that `is_kept_out` of it.
pub fn share_out(
  receipts: [Candidate],
  deposits: [Candidate],
  is_kept_out: fn(Candidate, Candidate) -> Bool,
) -> List<(List<Candidate>, Candidate)> {
  var steps = List<Step>(), plans: List<Plan> = [Plan {}]
  for at, deposit in deposits {
    since = if at == 0 { deposit.day - takings.longest_gap_days } else { deposits[at - 1].day }
    var next = still_useful(plans, count_before(receipts, since - lag_days))
    for run in runs(receipts, deposit, since, receipt => is_kept_out(deposit, receipt)) {
      best = plans.filter(plan => plan.end <= run.start).max_by(plan => score_with(plan, run))
        else continue
      next.push(Plan {
        score: score_with(best, run),
        end: run.end,
        is_unbroken: true,
        last_step: steps.size,
      })

      steps.push(Step { deposit: at, run, before: best.last_step })
    }

    plans = next
  }

  winner = plans.max_by(plan => plan.score) else panic("a deposit can always be left unexplained")
  var groups = List<(List<Candidate>, Candidate)>(), position = winner.last_step
  while position is some(at) {
    Step { deposit, run, before } = steps[at]
    members = run.members(receipts).filter(each => not is_kept_out(deposits[deposit], each))
    groups.push((members, deposits[deposit]))
    position = before
  }

  groups.reversed()
}

fn score_with(plan: Plan, run: Run) -> Int {
  gap_cost = if plan.is_unbroken { min(2 * (run.start - plan.end), max_gap_cost) } else { 0 }
  plan.score + deposit_score - gap_cost - if run.repeat is none { 0 } else { 1 }
}

// The plans as they stand if a deposit is left unexplained. Those that end before any later run can
// start only differ in their scores.
fn still_useful(plans: [Plan], earliest_start: Int) -> List<Plan> {
  var kept = List<Plan>()
  for _, alike in plans.group_by(plan => max(plan.end, earliest_start)) {
    best = alike.max_by(plan => plan.score) else panic("a group has a member")
    kept.push(Plan { ..best, is_unbroken: false })
  }

  kept
}

fn count_before(receipts: [Candidate], day: Int) -> Int {
  receipts.partition_point(receipt => receipt.day < day)
}

// The ways to make up a deposit from a run that begins close to the last deposit and ends close to
// this one.
fn runs(
  receipts: [Candidate],
  deposit: Candidate,
  since: Int,
  is_kept_out: fn(Candidate) -> Bool,
) -> List<Run> {
  first = count_before(receipts, since - lag_days)
  positions = List
    .filled_by(count_before(receipts, deposit.day + 1) - first, at => first + at)
    .filter(at => not is_kept_out(receipts[at]))
  nearby = positions.map(at => receipts[at])
  may_clash = apart.has_clash(nearby)
  is_repeat = miscopy.repeats(nearby)
  var totals: List<Money> = [0], repeats = Map<Money, List<Int>>()
  for at, receipt in nearby {
    totals.push(totals[at] + receipt.amount)
    if is_repeat[at] { repeats.get_or_insert(receipt.amount, []).push(at) }
  }

  var found = List<Run>()
  for start in 0..=count_before(nearby, since + 1) {
    for end in reverse max(start + 1, count_before(nearby, deposit.day - lag_days))
        ..nearby.size + 1 {
      excess = totals[end] - totals[start] - deposit.amount
      repeat = repeats.get(excess)?.first_where(at => start < at < end)
      if excess != 0 and repeat is none { continue }
      if may_clash and apart.has_clash(Run { start, end, repeat }.members(nearby)) { continue }
      found.push(Run {
        start: positions[start],
        end: positions[end - 1] + 1,
        repeat: repeat.map(at => positions[at]),
      })
    }
  }

  found
}
