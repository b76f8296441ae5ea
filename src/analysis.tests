// Whole years, compared with what really happened in them.
import random { Rng }
import ./club_year { Event, Habits, Year }
import ./money { Money }

fn analyzed(year: Year) -> Analysis { club_year.analyzed(year.cashbook, year.bank) }

// The suggestions, apart from those that a faultless year has too.
fn suspicions(found: Analysis) -> List<Suggestion> {
  found.suggestions.filter(each => {
    subject = found.item(each.ids[0])
    subject.row.description != "ACCOUNT FEE"
      and not (each.finding is :overdue(_) and subject.amount < 0)
  })
}

type Planted = reversed_sign | swapped_digits | entered_twice

// Spoils a sound entry that reaches the bank within the year, and returns it as it's now written.
fn plant(edit year: Year, mistake: Planted, edit rng: Rng) -> Event {
  loop {
    at = rng.below(year.cashbook.size)
    entry = copy year.cashbook[at]
    cents = entry.amount.units
    step = 900 * (cents / 100 % 10 - cents / 1000 % 10)
    if year.clears[at] >= club_year.days or step == 0 or cents / 100 % 10 == 0 { continue }
    match mistake {
      :reversed_sign => year.cashbook[at].amount = -entry.amount
      :swapped_digits => year.cashbook[at].amount = Money.units(cents + step)
      :entered_twice => {
        year.cashbook.insert(at, entry)
        year.clears.insert(at, club_year.days)
        year.clears[at + 1] = club_year.days
      }
    }

    year.clears[at] = club_year.days
    return year.cashbook[at]
  }
}

fn is_pinpointed(found: Analysis, mistake: Planted, entry: Event) -> Bool {
  suspicions(found).any(suspicion => {
    subject = found.item(suspicion.ids[0])
    name = match suspicion.finding {
      :miscopied(how, _) | :miscopied_in_batch(how, _) => how.name
      :entered_twice => "entered_twice"
      else => ""
    }

    name == mistake.name
      and subject.amount == entry.amount
      and subject.row.description == entry.description
      and subject.date() == club_year.date(entry.day)
  })
}

// What had been entered by the end of a day, and hadn't reached the bank.
fn really_outstanding(year: Year, day: Int) -> Money {
  var total: Money = 0
  for at, entry in year.cashbook {
    if entry.day <= day < year.clears[at] { total += entry.amount }
  }

  total
}

test "in a faultless year, each month lists what was really outstanding" {
  year = club_year.new(u64(each(0..100)))
  found = analyzed(year)
  for month in found.period.months {
    end = month.last_day().day_number()
    entries = found.ledger.reconcile(end).outstanding.filter(line => line.item.side == :cashbook)
    expect entries.sum(line => line.item.amount)
      == really_outstanding(year, end - club_year.date(0).day_number())
  }

  // A fee that's still in the cash box may look like the same member's last one.
  for suspicion in suspicions(found) {
    expect suspicion.finding == :entered_twice
    expect year.clears[found.item(suspicion.ids[0]).row.place.line - 3] >= club_year.days
  }
}

// Other round fees sometimes add up to the same deposit, and then amounts alone can't tell.
test "a planted mistake is pinpointed in every cheque, and nine times in ten overall" {
  set_time_limit(120s)
  mistake = each(Planted.all)
  var missed = 0
  for seed in 0..100 {
    var year = club_year.new(u64(seed)), rng = random.new(u64(seed))
    entry = plant(edit year, mistake, edit rng)
    if not is_pinpointed(analyzed(year), mistake, entry) {
      expect entry.reference.is_empty()
      missed += 1
    }
  }

  expect missed <= 10
}

// A mistake in one deposit frees fees that may add up to another, so the rate falls fast.
test "with more fees or more mistakes, every cheque's is still pinpointed, but fewer of the rest" {
  set_time_limit(120s)
  (fees_a_week, mistakes, percent) = each((8, 1, 65), (2, 8, 60), (8, 8, 30))
  var pinpointed = 0
  for seed in 0..100 {
    var year = club_year.new(u64(seed), Habits { fees_a_week }), rng = random.new(u64(seed))
    var planted = List<(Planted, Event)>()
    for at in 0..mistakes {
      mistake = Planted.all[(seed + at) % 3]
      planted.push((mistake, plant(edit year, mistake, edit rng)))
    }

    found = analyzed(year)
    expect_references_to_clear(year, found)
    for (mistake, entry) in planted {
      if is_pinpointed(found, mistake, entry) {
        pinpointed += 1
      } else {
        expect entry.reference.is_empty()
      }
    }
  }

  expect pinpointed >= percent * mistakes
}

// Each sound entry that has a reference clears on the day when it really did.
fn expect_references_to_clear(year: Year, found: Analysis) {
  for line in found.ledger.lines.filter(line => line.item.side == :cashbook) {
    if line.item.row.reference.is_empty() { continue }
    clears = year.clears[line.item.row.place.line - 3]
    if clears < club_year.days { expect line.cleared == club_year.date(clears).day_number() }
  }
}

// The search often can't tell which round fees were held over, and then leaves a deposit unmatched.
test "however the cash is banked, a month's total is only out by deposits that it points out" {
  set_time_limit(120s)
  (habits, most_wrong_months) = each(
    (Habits { fees_a_week: 8 }, 10),
    (Habits { held_over: 0.1 }, 370),
    (Habits { fees_a_week: 8, held_over: 0.1 }, 640),
  )

  var wrong_months = 0
  for seed in 0..60 {
    year = club_year.new(u64(seed), habits)
    found = analyzed(year)
    expect_references_to_clear(year, found)
    for month in found.period.months {
      end = month.last_day().day_number()
      listed = found.ledger.reconcile(end).outstanding
      deposits = listed.filter(line => line.item.row.description == "DEPOSIT")
      expect listed.filter(line => line.item.side == :cashbook).sum(line => line.item.amount)
        == really_outstanding(year, end - club_year.date(0).day_number())
          + deposits.sum(line => line.item.amount)
      expect deposits.all(line => found.suggestions.any(each => each.ids.has(line.id)))
      if not deposits.is_empty() { wrong_months += 1 }
    }
  }

  expect wrong_months <= most_wrong_months
}

// A year with a tenth of its cash held over, and each paying-in slip's number in both records.
fn numbered_year(seed: Int, fees_a_week: Int) -> Year {
  var year = club_year.new(u64(seed), Habits { fees_a_week, held_over: 0.1 })
  for at in 0..year.cashbook.size {
    if year.paid_in_cash.has(at) { year.cashbook[at].reference = "{500_000 + year.clears[at]}" }
  }

  for edit line in year.bank {
    if line.description == "DEPOSIT" { line.reference = "{500_000 + line.day}" }
  }

  year
}

test "with paying-in slip numbers, every fee clears with its own deposit, however it was banked" {
  year = numbered_year(each(0..60), each(2, 8))
  expect_references_to_clear(year, analyzed(year))
}

// Two mistakes on one slip hide each other, and sometimes several fees would explain a slip.
test "with paying-in slip numbers, most of eight mistakes a year are pinpointed" {
  set_time_limit(120s)
  (fees_a_week, percent) = each((2, 80), (8, 70))
  var pinpointed = 0
  for seed in 0..100 {
    var year = numbered_year(seed, fees_a_week), rng = random.new(u64(seed))
    var planted = List<(Planted, Event)>()
    for at in 0..8 {
      mistake = Planted.all[(seed + at) % 3]
      planted.push((mistake, plant(edit year, mistake, edit rng)))
    }

    found = analyzed(year)
    pinpointed += planted.count(((mistake, entry)) => is_pinpointed(found, mistake, entry))
  }

  expect pinpointed >= percent * 8
}

test "what a member says a transfer is for changes nothing that's matched or suggested" {
  seed = each(0..30)
  var year = club_year.new(u64(seed)), rng = random.new(u64(seed))
  for mistake in Planted.all { _ = plant(edit year, mistake, edit rng) }
  expected = analyzed(year)
  (how, purpose) = each(
    ("TFR", "HUT FEES"),
    ("FPI", "DEPOSIT"),
    ("BACS", "CASH"),
    ("TFR", "PAID IN FULL"),
    ("", "HUT FEES"),
    ("BGC", "FEES"),
  )

  for edit line in year.bank {
    if line.description.strip_prefix("TFR ") is some(member) {
      line.description = "{how} {member} {purpose}"
    }
  }

  found = analyzed(year)
  expect found.matches == expected.matches and found.suggestions == expected.suggestions
}

test "how the bank words a deposit changes nothing that's matched or suggested" {
  seed = each(0..15)
  var year = each(club_year.new(u64(seed)), numbered_year(seed, 2)), rng = random.new(u64(seed))
  for mistake in Planted.all { _ = plant(edit year, mistake, edit rng) }
  expected = analyzed(year)
  words = each("PAID IN AT KENDAL", "Paid-in Kendal", "POST OFFICE KENDAL", "BGC", "HUT FEES", "")
  for edit line in year.bank {
    if line.description == "DEPOSIT" { line.description = words }
  }

  found = analyzed(year)
  expect found.matches == expected.matches and found.suggestions == expected.suggestions
}
