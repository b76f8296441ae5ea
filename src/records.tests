import random
import ./samples { file }

fn refusal(statements: [File]) -> Text {
  _ = bank(statements) catch e { return e.message }
  "accepted"
}

test "a discrepancy is counted once, on the line where it was made" {
  book = cashbook(file("book", ["01-02,,,10,110", "01-03,,,-5,106", "01-04,,,1,", "01-05,,,3,110"]))
  expect book.running == Running { opening: 100, discrepancies: [0, 1, 0, 0] }
}

test "the opening balance is worked back from the first one that's written" {
  expect cashbook(file("book", ["01-02,,,-30,", "01-03,,,5,", "01-31,,,,75"])).running.opening
    == 100
}

test "a cashbook with a late entry keeps its order" {
  book = cashbook(file("book", ["01-05,,,1,1", "01-09,,,2,3", "01-02,,,4,7"]))
  expect book.running == Running { opening: 0, discrepancies: [0, 0, 0] }
}

test "statements are joined by date, whichever way each is listed" {
  february = file(
    "feb",
    each(
      ["02-01,,,2,13", "02-01,,,4,17", "02-09,,,8,25"],
      ["02-09,,,8,25", "02-01,,,4,17", "02-01,,,2,13"],
      ["02-09,,,8,25", "02-01,,,2,13", "02-01,,,4,17"],
    ),
  )

  record = bank([february, file("empty", []), file("jan", ["01-02,,,1,11"])])
  expect record.running.opening == 10 and record.rows.map(row => row.amount) == [1, 2, 4, 8]
}

test "however a run of lines is cut into statements and listed, it's put together again" {
  var rng = random.new(each(0..200)), statements = List<File>(), amounts = List<Int>()
  for month in 1..=rng.between(1, 4) {
    var days = List<List<Text>>()
    for day in 1..=rng.between(1, 3) {
      var lines = List<Text>()
      for _ in 0..rng.between(1, 3) {
        amounts.push(rng.between(-900_000, 900_000))
        lines.push("{month}-{day},,,{amounts[amounts.size - 1]},{amounts.sum()}")
      }

      days.push(lines)
    }

    forward = days.flat_map(lines => lines)
    listed = [forward, forward.reversed(), days.reversed().flat_map(lines => lines)][rng.below(3)]
    statements.push(file("month {month}", listed))
  }

  rng.shuffle(edit statements)
  record = bank(statements)
  expect record.running.opening == 0
  expect record.rows.map(row => row.amount.units / 100) == amounts
}

test "one day's lines that add up in either direction are read from the top" {
  expect bank([file("jan", ["01-02,,,-5,10", "01-02,,,5,15"])]).running.opening == 15
}

test "a missing statement is refused" {
  expect refusal([file("jan", ["01-02,,,1,11"]), file("mar", ["03-02,,,1,42"])])
    .starts_with("mar:2: the balance is 30.00 above what the lines before it add up to")
}

test "statements that overlap are refused, even with no balance to show it" {
  january = file("jan", ["01-01,,,,10", "01-20,,,1,"])
  expect refusal([january, file("more", ["01-15,,,1,"])])
    == "more:2: this overlaps jan, which runs to 2026-01-20"
  february = file("feb", ["02-01,,,1,"])
  expect refusal([january, february, february]).starts_with("feb:2: this overlaps feb")
}

test "a record with no balance is refused" {
  expect refusal([each(file("jan", ["01-02,,,1,"]), file("jan", []))])
    .starts_with("jan: no balance is given")
}

// Three downloads all have some of 31 January's lines. The last may repeat one from the others.
test "statements that meet on a day are never accepted with a line counted twice" {
  var rng = random.new(each(0..500)), statements = List<File>()
  amounts = [1, 2, 4, 8, 16]
  is_repeated = rng.chance(0.5)
  var downloads: List<List<Int>> = [[0, 1], [2], [3, 4]]
  repeated = rng.between(1, 2)
  if is_repeated { downloads[2].insert(rng.below(2), repeated) }
  with_balances = rng.below(3)
  var can_tell = true
  for part, positions in downloads {
    has_balances = part == with_balances or rng.chance(0.3)
    if is_repeated and positions.has(repeated) and not has_balances { can_tell = false }
    lines = positions.map(at => {
      balance = if has_balances and at == positions.last() {
        "{amounts[..at + 1].sum()}"
      } else {
        ""
      }

      "{["01-05", "01-31", "01-31", "01-31", "02-09"][at]},,,{amounts[at]},{balance}"
    })

    statements.push(file("part {part}", lines))
  }

  rng.shuffle(edit statements)
  if can_tell {
    record = bank(statements)
    expect record.rows.map(row => row.amount.units / 100).sorted() == amounts
    expect record.repeated_count == Int(is_repeated)
  } else {
    expect refusal(statements).contains("overlaps")
  }
}

test "equal lines on the day when statements meet are two payments, if each has a balance" {
  january = file("jan", ["01-01,,,,100", "01-31,,,-50,"])
  expect refusal([january, file("feb", ["01-31,,,-50,", "02-28,,,,0"])]) == "accepted"
  expect refusal([january, file("feb", [each("01-31,,,50,", "02-01,,,-50,")])]) == "accepted"
  expect refusal([file("jan", ["01-01,,,,100", "01-31,,,,100"]), file("feb", ["01-31,,,0,"])])
    == "accepted"
}

test "however a record with just an opening or a closing row is listed, it opens as it really did" {
  var rng = random.new(each(0..200)), days = List<List<Text>>(), balance = 1000
  for day in 1..=rng.between(1, 3) {
    amounts = List.filled_by(rng.between(1, 3), _ => rng.between(-900, 900))
    balance += amounts.sum()
    days.push(amounts.map(amount => "1-{day},,Line,{amount},"))
  }

  if each(false, true) {
    days[0].insert(0, "1-1,,{each("Opening balance", "Balance b/f")},,1000")
  } else {
    closing = "1-{days.size},,{each("Closing balance", "Carried forward")},,{balance}"
    days[days.size - 1].push(closing)
  }

  forward = days.flat_map(lines => lines)
  listed = each(forward, forward.reversed(), days.reversed().flat_map(lines => lines))
  written = file("file", listed)
  expect bank([written]).running.opening == 1000 and cashbook(written).running.opening == 1000
}

test "a statement may be given again after one that has no balance" {
  first = file("first", ["01-31,,,5,105"])
  record = bank([first, file("second", ["01-31,,,2,"]), first])
  expect record.rows.map(row => row.amount) == [5, 2] and record.repeated_count == 1
}

test "an opening balance and then last year's payment add up, and have no discrepancy" {
  lines = ["01-01,,Opening balance,,1000", "2025-12-30,,Rope,-50,950"]
  book = cashbook(file("book", lines, :cashbook))
  expect book.running == Running { opening: 1000, discrepancies: [0, 0] }
}

// Lines from a balance of 1,000 in the order in which they were entered, with any dates in January.
// Returns them with the closing balance.
fn entered(edit rng: random.Rng, has_balances: Bool) -> (List<Text>, Int) {
  var lines = List<Text>(), balance = 1000
  for _ in 0..rng.between(1, 5) {
    amount = rng.between(1, 900_000) * [1, -1][rng.below(2)]
    balance += amount
    lines.push("1-{rng.between(2, 5)},,Line,{amount},{if has_balances { "{balance}" } else { "" }}")
  }

  (lines, balance)
}

test "whatever order the lines are in, a closing row may be at the top and an opening row last" {
  var rng = random.new(each(0..300))
  (forward, closing) = entered(edit rng, each(false, true))
  var lines = each(forward, forward.reversed())
  (has_top, has_bottom) = each((true, false), (false, true), (true, true))
  if has_top {
    lines.insert(0, "1-{rng.between(5, 6)},,Closing balance,,{closing}")
  }

  if has_bottom { lines.push("1-{rng.between(1, 2)},,Opening balance,,1000") }

  for record in [cashbook(file("file", lines)), bank([file("file", lines)])] {
    expect record.running.opening == 1000 and record.running.discrepancies.all(each => each == 0)
  }
}

test "a cashbook that adds up from the top has no discrepancy, whatever its dates are" {
  var rng = random.new(each(0..500))
  opening: List<Text> = each([], ["1-{rng.between(1, 6)},,Opening balance,,1000"])
  book = cashbook(file("file", opening + entered(edit rng, true).0))
  expect book.running.opening == 1000 and book.running.discrepancies.all(each => each == 0)
}
