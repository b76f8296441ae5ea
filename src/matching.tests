import random { Rng }
import ./club_year
import ./money { Money }
import ./pool { Match }
import ./records
import ./rows { File, Side }
import ./samples

fn unmatched(cashbook: [Str], bank: [Str]) -> List<Text> {
  pool = run(samples.items_of(cashbook, bank))
  pool.all
    .filter(each => pool.is_outstanding(each))
    .map(each => "{each.side} {each.kind} {each.amount}")
}

test "openings that differ stay listed, and nothing is made up for them" {
  expect unmatched(["01-01,,Opening balance,920"], [])
    == ["cashbook opening 920.00", "bank opening 1000.00"]
}

test "either record may begin earlier than the other" {
  longer = ["01-10,,Gift,30", "01-20,,Gas,-10", "02-05,,Rope,-80"]
  shorter = ["02-01,,Opening balance,1020", "02-05,,Rope,-80"]
  expect unmatched(longer, shorter) == [] and unmatched(shorter, longer) == []
}

test "an entry doesn't make up a difference in openings that are on the same day" {
  bank = ["01-01,,Opening balance,1030", "01-09,,FPI B ADAMS,30"]
  expect unmatched(["01-02,,Subs Ben Adams,30"], bank)
    == ["cashbook opening 1000.00", "bank opening 1030.00"]
}

test "just the lines from before the other record opens can explain the opening balances" {
  var rng = random.new(each(0..300))
  amounts = List.filled_by(rng.between(1, 5), _ => [30, 45, 60][rng.below(3)])
  is_cashbook_earlier = each(false, true)

  // The later record opens after `missed` lines, with a balance that takes in `counted` of them.
  missed = rng.between(0, amounts.size)
  counted = rng.between(missed, amounts.size)
  var earlier = List<Text>()
  var later: List<Text> = ["01-{1 + 2 * missed},,Opening balance,{1000 + amounts[..counted].sum()}"]
  for at, amount in amounts {
    earlier.push("01-{2 + 2 * at},{101 + at},Gift,{amount}")
    if at >= missed { later.push("01-{20 + at},{101 + at},Gift,{amount}") }
  }

  (cashbook, bank) = if is_cashbook_earlier { (earlier, later) } else { (later, earlier) }
  left = unmatched(cashbook, bank)
  if counted == missed {
    expect left == []
  } else if missed == 0 {
    expect left.size == 2 and left.all(item => item.contains("opening"))
  } else {
    expect left.count(item => item.contains("opening")) == 2 and left.size == 2 + missed
  }
}

// A made-up line of either record. `names` are the words of its description that count as names.
data Written {
  side: Side,
  day: Int,
  amount: Int,
  names: List<Text>,
  other_words: Text = "",
  number: Number? = none,
}

// A reference number, which its line may call a cheque's.
data Number { value: Int, is_cheque: Bool }

// Returns the matches of entries, each with its basis, and the lines that are left outstanding.
fn outcome(written: [Written]) -> (List<(Text, List<Written>)>, List<Written>) {
  by_day = written.sorted_by(line => line.day)
  cashbook = by_day.filter(line => line.side == :cashbook)
  bank = by_day.filter(line => line.side == :bank)
  all_items = items.of(record(cashbook, :cashbook), record(bank, :bank))
  pool = run(all_items)
  var sources = Map<Int, Written>()
  for id, item in all_items {
    lines = if item.side == :bank { bank } else { cashbook }
    if item.kind == :entry { sources[id] = lines[item.row.place.line - 3] }
  }

  (
    pool.matches.map(
      found => (Text(found.basis.name), found.ids.filter_map(id => sources.get(id)))
    ),
    pool.all.filter(each => pool.is_outstanding(each)).filter_map(each => sources.get(each.id)),
  )
}

fn record(lines: [Written], side: Side) -> records.Record {
  events = lines.map(line => club_year.Event {
    day: line.day,
    reference: line.number.map(
      number => "{if number.is_cheque { "chq " } else { "" }}{number.value}"
    ) else "",
    description: "{line.other_words} {line.names.join(" ")}",
    amount: Money(line.amount),
  })

  records.cashbook(club_year.file(events, side))
}

// There are few words and amounts, so that many lines could take each other's places.
fn confusing_line(edit rng: Rng) -> Written {
  names: List<Text> = ["Ben", "Adams", "Brook", "Skye", "Dinner"]
  other_words = ["", "Hut fee", "Subs", "Membership", "Deposit", "Corrected"]
  Written {
    side: if rng.chance(0.5) { :cashbook } else { :bank },
    day: rng.below(45),
    amount: [30, 30, 30, 60, -30][rng.below(5)],
    names: rng.sample(names, rng.below(5)),
    other_words: other_words[rng.below(other_words.size)],
  }
}

fn names_shared(a: Written, b: Written) -> Int { a.names.count(name => b.names.has(name)) }

// Days by which the bank is earlier count double.
fn days_apart(a: Written, b: Written) -> Int {
  bank_lag = if a.side == :bank { a.day - b.day } else { b.day - a.day }
  max(bank_lag, -2 * bank_lag)
}

// 104 and 105 could come from one chequebook, but 7041 couldn't.
fn confusing_records(seed: Int, has_numbers: Bool) -> List<Written> {
  var rng = random.new(u64(seed)), written = List<Written>()
  for _ in 0..rng.between(3, 12) { written.push(confusing_line(edit rng)) }
  if not has_numbers { return written }
  are_payments = rng.chance(0.5)
  for edit line in written {
    if are_payments { line.amount = -line.amount }
    if rng.chance(0.4) {
      line.number = Number { value: [104, 105, 7041][rng.below(3)], is_cheque: rng.chance(0.5) }
    }
  }

  written
}

fn share_number(a: Written, b: Written) -> Bool {
  a.number is some(mine) and b.number is some(theirs) and mine.value == theirs.value
}

fn are_different_cheques(a: Written, b: Written) -> Bool {
  (some(mine), some(theirs)) = (a.number, b.number) else return false
  a.amount < 0
    and mine.value != theirs.value
    and ((mine.is_cheque and theirs.is_cheque) or (mine.value - theirs.value).abs() < 100)
}

test "a shared reference comes before a name or a date, and different cheques never pair" {
  (matches, outstanding) = outcome(confusing_records(each(0..2000), true))
  for line in outstanding {
    expect not outstanding.any(
      other => other.side != line.side and other.amount == line.amount and share_number(line, other)
    )
  }

  for (basis, members) in matches {
    [a, b] = members else continue
    if a.side == b.side { continue }
    expect not are_different_cheques(a, b)
    if basis == "reference" { expect share_number(a, b) }
    if share_number(a, b) { continue }
    for (replaced, other) in [(a, b), (b, a)] {
      expect not outstanding.any(
        rival => rival.side == replaced.side
          and rival.amount == other.amount
          and share_number(rival, other)
      )
    }
  }
}

// Two or more entries and just one deposit share a number, and none is for the deposit's amount.
fn is_on_slip(line: Written, written: [Written]) -> Bool {
  numbered = written.filter(other => share_number(line, other))
  entries = numbered.filter(other => other.side == :cashbook)
  [deposit] = numbered.filter(other => {
    other.side == :bank
      and other.amount > 0
      and (other.other_words == "Deposit" or other.names.is_empty())
  }) else return false

  entries.size >= 2
    and not entries.any(entry => entry.amount == deposit.amount)
    and (line.side == :cashbook or line == deposit)
}

test "nothing outstanding within 31 days fits better than a line that paired by name or number" {
  written = confusing_records(each(0..2000), each(false, true))
  (matches, outstanding) = outcome(written)
  for (basis, pair) in matches {
    if basis != "name" and basis != "reference" { continue }
    if basis == "name" { expect names_shared(pair[0], pair[1]) > 0 }
    for rival in outstanding {
      (replaced, other) = if rival.side == pair[0].side {
        (pair[0], pair[1])
      } else {
        (pair[1], pair[0])
      }

      if rival.amount != other.amount or days_apart(rival, other) > 31 { continue }
      if are_different_cheques(rival, other) or is_on_slip(rival, written) { continue }
      if basis == "reference" and not share_number(rival, other) { continue }
      expect names_shared(rival, other) <= names_shared(replaced, other)

      // With equally many names the nearer date wins, but a correcting entry waits its turn.
      is_correction = rival.side == :cashbook and rival.other_words == "Corrected"
      if names_shared(rival, other) == names_shared(replaced, other) and not is_correction {
        expect days_apart(rival, other) >= days_apart(replaced, other)
      }
    }
  }
}

test "whatever everyone pays for, only those who haven't paid are left outstanding" {
  var rng = random.new(each(0..100)), written = List<Written>(), unpaid = List<Written>()
  purpose = each("Subs", "Dinner", "Skye trip")
  number: Number? = each(none, Number { value: 2026, is_cheque: false })
  for member in ["Adams", "Brook", "Clark", "Dunne", "Evans", "Fox"] {
    entry = Written {
      side: :cashbook,
      day: 15 + rng.below(15),
      amount: 30,
      names: [member],
      other_words: if rng.chance(0.1) { "{purpose} (unpaid last year)" } else { purpose },
      number,
    }

    written.push(entry)
    if rng.chance(0.4) {
      unpaid.push(entry)
    } else {
      day = entry.day + rng.between(-15, 31)
      written.push(Written { ..entry, side: :bank, day, other_words: purpose })
    }
  }

  expect outcome(written).1 == unpaid.sorted_by(entry => entry.day)
}

// Nameless lines that have one of two numbers, and may be months apart.
fn numbered_records(seed: Int) -> List<Written> {
  var rng = random.new(u64(seed))
  List.filled_by(rng.between(2, 7), _ => Written {
    side: if rng.chance(0.8) { :cashbook } else { :bank },
    day: rng.below(200),
    amount: [-60, 60, 25][rng.below(3)],
    names: [],
    number: if rng.chance(0.8) {
      Number { value: [104, 7041][rng.below(2)], is_cheque: false }
    } else {
      none
    },
  })
}

test "a payment is written back by its number just if nothing else that came in has that number" {
  (matches, outstanding) = outcome(numbered_records(each(0..2000)))
  came_in = outstanding.filter(line => line.amount > 0)
  for (basis, members) in matches {
    if basis == "correction" {
      expect not came_in.any(line => share_number(line, members[0]))
    }
  }

  for payment in outstanding.filter(line => line.side == :cashbook and line.amount < 0) {
    [only] = came_in.filter(line => share_number(line, payment)) else continue
    expect only.side == :bank or only.amount != -payment.amount or only.day <= payment.day
  }
}

// The matches in confusing records, some of whose lines get a reference with a word and a year.
fn matches_with_years(seed: Int, reference_for: fn(Int) -> Text) -> List<Match> {
  var rng = random.new(u64(seed))
  written = confusing_records(seed, true).sorted_by(line => line.day)
  both = Side.all.map(side => {
    var dated = copy record(written.filter(line => line.side == side), side).rows
    for edit row in dated {
      year = 2000 + [0, 25, 26, 26, 99][rng.below(5)]
      if rng.chance(0.7) { row.reference = "{reference_for(year)} {row.reference}" }
    }

    records.cashbook(File { name: side.name, rows: dated })
  })

  run(items.of(both[0], both[1])).matches
}

test "whatever year or season stands beside a word under Reference, the same things clear" {
  seed = each(0..300)
  form = each("Subs Y", "Y subs", "SUBSY", "Subs Y/N", "Subs Y-N", "Y/Z Subs")
  found = matches_with_years(seed, year => {
    next = "{year + 1}"
    "{form} fee".replace("Y", "{year}").replace("N", next[2..]).replace("Z", next)
  })

  expect found == matches_with_years(seed, _ => "Subs fee")
}

fn share_anything(a: Written, b: Written) -> Bool { share_number(a, b) or names_shared(a, b) > 0 }

test "a correction is shown as certain just if it shares a name or a number with what it clears" {
  seed = each(0..2000)
  var written = confusing_records(seed, each(false, true)), rng = random.new(u64(seed))
  for edit line in written {
    if rng.chance(0.3) { line.other_words = "Corrected" }
    line.names.truncate(1)
  }

  for (basis, members) in outcome(written).0 {
    if not basis.ends_with("correction") { continue }
    side: Side = if members.any(line => line.side == :cashbook) { :cashbook } else { :bank }
    corrections = members.filter(line => line.side == side and line.other_words == "Corrected")
    others = members.filter(line => not corrections.has(line))
    if basis == "correction" {
      for at, line in members {
        rest = members[..at] + members[at + 1..]
        expect not corrections.has(line) or rest.any(other => share_anything(line, other))
      }
    } else {
      expect corrections.any(line => not others.any(other => share_anything(line, other)))
    }
  }
}
