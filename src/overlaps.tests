import random
import ./records
import ./rows { File }
import ./samples { file }

// The places of the receipts and payments that are kept, or else why the statements are refused.
fn outcome(statements: [File]) -> Text {
  record = records.bank(statements) catch e { return e.message }
  record.rows.filter(row => row.amount != 0).map(row => "{row.place}").join(" ")
}

// The outcome, which has to be the same whichever statement is named first.
fn either_way(a: [Str], b: [Str]) -> Text {
  found = outcome([file("a", a), file("b", b)])
  expect outcome([file("b", b), file("a", a)]) == found
  found
}

test "the earliest line that another statement lacks is named, whichever has it" {
  a = ["01-01,,w,1,101", "01-05,,x,2,", "01-12,,y,4,", "01-20,,z,8,"]
  expect either_way(a, ["01-05,,x,2,103", "01-15,,v,4,", "01-20,,z,8,"])
    == "a:4: b overlaps this date, but hasn't got this line"
  expect either_way(a, ["01-05,,x,2,103", "01-09,,v,4,", "01-20,,z,8,"])
    == "b:3: a overlaps this date, but hasn't got this line"
}

test "a missing line is named, and not the balance that it spoils" {
  a = ["01-01,,w,1,101", "01-05,,x,2,103", "01-12,,y,4,107", "01-20,,z,8,115"]
  expect either_way(a, ["01-05,,x,2,103", "01-20,,z,8,115"]).starts_with("a:4: b overlaps")
}

test "a missing line is named in the statement that begins earliest" {
  lacking = file("c", ["01-03,,,,100", "01-20,,,,100"])
  expect outcome([
    file("b", ["01-02,,,,100", "01-09,,x,5,"]),
    lacking,
    file("a", ["01-01,,,,100", "01-09,,x,5,"]),
  ]).starts_with("a:3: c overlaps")
}

test "a statement that has one of two lines that read alike lacks the second" {
  a = ["01-01,,w,1,101", "01-09,,x,2,", "01-09,,x,2,", "01-20,,z,8,"]
  expect either_way(a, ["01-05,,,,101", "01-09,,x,2,", "01-20,,z,8,"])
    .starts_with("a:4: b overlaps")
}

test "a line with another date, amount, description or reference is another line" {
  a = ["01-01,,w,1,101", "01-09,R1,Gas bill,2,", "01-20,,z,8,"]
  other = each(
    "01-10,R1,Gas bill,2,",
    "01-09,R1,Gas bill,-2,",
    "01-09,R1,Gas,2,",
    "01-09,R2,Gas bill,2,",
    "01-09,,Gas bill,2,",
  )

  expect either_way(a, ["01-05,,,,101", other, "01-20,,z,8,"]).starts_with("a:3: b overlaps")
}

test "a statement's first and last days are its earliest and latest dates" {
  expect either_way(
    ["01-01,,w,1,101", "01-31,,x,2,"],
    ["02-01,,y,4,108", "01-30,,late,8,", "02-09,,z,1,"],
  ).starts_with("b:3: a overlaps")
}

test "capitals and extra spaces don't matter" {
  a = ["01-01,,w,1,101", "01-09,AB 1,CAFÉ  ROMA,2,", "01-20,,z,8,"]
  expect either_way(a, ["01-05,,,,101", "01-09,ab   1, café roma,2,", "01-20,,Z,8,", "01-21,,v,4,"])
    == "a:2 a:3 a:4 b:5"
}

test "a line that's made twice in a day is kept twice" {
  a = ["01-01,,w,1,101", "01-09,,x,2,103", "01-09,,x,2,105", "01-20,,z,8,113"]
  expect either_way(a, ["01-09,,x,2,105", "01-20,,z,8,113", "01-20,,z,8,121"])
    == "a:2 a:3 a:4 a:5 b:4"
}

test "where statements meet, the balances say how many lines that read alike are repeated" {
  a = ["01-01,,w,1,101", "01-31,,x,2,103", "01-31,,x,2,105"]
  (closing, kept) = each((113, "b:4"), (115, "b:3 b:4"), (117, "b:2 b:3 b:4"))
  expect either_way(a, ["01-31,,x,2,", "01-31,,x,2,", "02-09,,z,8,{closing}"])
    == "a:2 a:3 a:4 {kept}"
}

test "a payment that's returned and made again, in the next statement, is no repeat" {
  a = ["01-01,,w,1,101", "01-31,,x,-5,96", "01-31,,unpaid,5,101"]
  expect either_way(a, ["01-31,,x,-5,96", "02-09,,z,8,"]) == "a:2 a:3 a:4 b:2 b:3"
}

test "nor is one that's made again in a statement of one day" {
  a = ["01-01,,w,1,101", "01-31,,refund,5,106", "01-31,,x,-5,101"]
  expect either_way(a, ["01-31,,x,-5,96"]) == "a:2 a:3 a:4 b:2"
}

test "the opening balance keeps its place, though another statement opens later that day" {
  a = file("a", ["01-05,,Opening balance,,100", "01-05,,x,2,"])
  b = file("b", ["01-05,,Opening balance,,102", "01-09,,y,4,"])
  expect "{records.bank([b, a]).first_stated().place}" == "a:2"
}

test "a day's lines may be in another order, with the balances that go with it" {
  a = ["01-01,,w,1,101", "01-31,,x,2,103", "01-31,,y,4,107"]
  b = ["01-31,,v,16,117", "01-31,,y,4,121", "01-31,,x,2,123", "02-09,,z,8,131"]
  expect either_way(a, b) == "a:2 a:3 a:4 b:2 b:5"
}

test "a wrong balance is refused, even on a line that's left out" {
  a = ["01-01,,w,1,101", "01-05,,x,2,103", "01-12,,y,4,107", "01-20,,z,8,115"]
  expect either_way(a, ["01-05,,x,2,104", "01-12,,y,4,108"])
    .starts_with("b:2: the balance is 1.00 above")
  expect either_way(a, ["01-05,,x,2,103", "01-12,,y,4,106"])
    .starts_with("b:3: the balance is 1.00 below")
  expect either_way(a, ["01-06,,Closing balance,,101"])
    .starts_with("b:2: the balance is 2.00 below")
}

test "a discrepancy in the earlier statement isn't blamed on the later" {
  a = ["01-01,,w,1,101", "01-05,,x,2,113", "01-12,,y,4,117"]
  expect either_way(a, ["01-12,,y,4,117", "01-20,,z,8,125"])
    .starts_with("a:3: the balance is 10.00")
}

test "a wrong balance that an earlier statement shows up isn't blamed on a later one" {
  expect outcome([
    file("a", ["01-05,,w,1,101"]),
    file("b", ["02-05,,x,2,", "02-28,,Closing balance,,130"]),
    file("c", ["02-28,,Opening balance,,103", "03-05,,y,4,"]),
  ]).starts_with("b:3: the balance is 27.00 above")
}

test "a line that the bank has reworded isn't counted twice, on a first day or a last" {
  a = ["01-01,,w,1,101", "01-05,,x,2,", "01-12,,CARD,4,"]
  expect either_way(a, ["01-12,,CARD ROMA,4,107", "01-20,,z,8,"]).starts_with("b:2: the balance is")
  expect either_way(a, ["01-05,,x,2,103", "01-12,,CARD ROMA,4,"])
    == "b:3: a statement that overlaps this hasn't got it, so their balances disagree"
}

test "statements that open alike can't differ in their first day's lines" {
  a = file("a", ["01-01,,Opening balance,,100", "01-09,,y,4,"])
  b = file("b", ["01-01,,Opening balance,,100", "01-01,,x,2,", "01-09,,y,4,"])
  expect outcome([a, b]).starts_with("b:3: a statement that overlaps this hasn't got it")
}

test "statements that overlap are refused if either has no balance" {
  (a, b) = each(("101", ""), ("", "103"))
  expect either_way(
    ["01-01,,w,1,{a}", "01-05,,x,2,", "01-12,,y,4,"],
    ["01-05,,x,2,{b}", "01-20,,z,8,"],
  ) == "b:2: this overlaps a, which runs to 2026-01-12"
}

test "of two that begin on one day, either may have more of that day" {
  fewer = file("a", ["01-05,,x,2,105", "01-12,,y,4,109", "01-20,,z,8,117"])
  more = file("b", ["01-05,,w,1,101", "01-05,,x,2,103", "01-05,,x,2,105", "01-12,,y,4,109"])
  expect outcome([fewer, more]) == "b:2 b:3 a:2 a:3 a:4"
  expect outcome([more, fewer]) == "b:2 b:3 b:4 b:5 a:4"
}

test "the statement that closes a gap may be named after the one beyond it" {
  december = file("a", ["01-01,,v,16,100", "01-05,,w,1,101"])
  fewer = file("b", ["01-05,,y,4,107", "01-20,,z,8,115"])
  more = file("c", ["01-05,,x,2,103", "01-05,,y,4,107", "01-06,,Closing balance,,107"])
  expect outcome([december, fewer, more]) == "a:2 a:3 c:2 b:2 b:3"
}

test "a statement may lie inside one day of another" {
  whole = file("a", ["01-05,,w,1,101", "01-05,,x,2,103", "01-05,,y,4,107", "01-20,,z,8,115"])
  part = file("b", ["01-05,,x,2,103"])
  expect outcome([whole, part]) == "a:2 a:3 a:4 a:5"
  expect outcome([part, whole]) == "a:2 b:2 a:4 a:5"
}

test "statements that cover the same single day may be named in any order" {
  a = file("a", ["01-05,,w,1,101", "01-05,,x,2,103"])
  b = file("b", ["01-05,,x,2,103", "01-05,,y,4,107"])
  expect outcome([b, a]) == "a:2 b:2 b:3"
}

test "a statement inside one day finds its own line among those that read alike" {
  whole = ["01-01,,v,8,100", "01-05,,x,2,", "01-05,,y,1,", "01-05,,x,2,", "01-20,,z,8,"]
  expect either_way(whole, ["01-05,,x,2,105"]) == "a:2 a:3 a:4 a:5 a:6"
}

// A line of a made-up account, with the balance after it.
data Posted { day: Int, words: Text, amount: Int, balance: Int }

// The lines from `start` up to `end`, as they were downloaded.
data Download { start: Int, end: Int, file: File }

// A few busy days, from a balance of 1,000. Lines that read alike are all receipts, since the
// balances can't show whether a run of lines that cancel out was made once or twice.
fn account(edit rng: random.Rng, has_alike: Bool) -> List<Posted> {
  var lines = List<Posted>(), day = 1, balance = 1000
  for at in 0..rng.between(1, 12) {
    if rng.chance(0.4) { day += rng.between(1, 2) }
    amount = if has_alike { rng.between(1, 2) } else { (1 << at) * [1, -1][rng.below(2)] }
    balance += amount
    lines.push(Posted { day, words: "Card shop {amount}", amount, balance })
  }

  lines
}

// Each has a balance on every line, on one, or in a row of its own.
fn download(edit rng: random.Rng, name: Str, lines: [Posted]) -> File {
  (style, stated, is_upper) = (rng.below(4), rng.below(lines.size), rng.chance(0.5))
  var written = List<Text>()
  for at, line in lines {
    words = if is_upper { line.words.upper_ascii().replace(" ", "  ") } else { line.words }
    balance = if style == 0 or (style == 1 and at == stated) { "{line.balance}" } else { "" }
    written.push("1-{line.day},,{words},{line.amount},{balance}")
  }

  (first, last) = (lines[0], lines[lines.size - 1])
  if style == 2 {
    written.insert(0, "1-{first.day},,Opening balance,,{first.balance - first.amount}")
  }

  if style == 3 {
    written.push("1-{last.day},,Closing balance,,{last.balance}")
  }

  if style != 1 and rng.chance(0.3) { written.reverse() }
  file(name, written)
}

// They're cut anywhere, and have every line between them.
fn downloads(edit rng: random.Rng, lines: [Posted]) -> List<Download> {
  var found = List<Download>(), reached = 0
  while reached < lines.size or rng.chance(0.3) {
    start = rng.between(0, min(reached, lines.size - 1))
    end = rng.between(start + 1, lines.size)
    found.push(Download {
      start,
      end,
      file: download(edit rng, "f{found.size}", lines[start..end]),
    })

    reached = max(reached, end)
  }

  rng.shuffle(edit found)
  found
}

// The row for a line, from the statement that has it and begins earliest, or was named first.
fn first_row(given: [Download], lines: [Posted], at: Int) -> Row {
  source = given.filter(each => each.start <= at < each.end).min_by(each => lines[each.start].day)
    else panic("every line was downloaded")
  source.file.rows.first_where(row => row.amount.units == lines[at].amount * 100)
    else panic("each line has an amount of its own")
}

fn days_and_cents(record: [Row]) -> List<(Int, Int)> {
  record.filter(row => row.amount != 0).map(row => (Int(row.date.day), row.amount.units)).sorted()
}

test "however an account is downloaded, it's put together again with each line once" {
  has_alike = each(false, true)
  var rng = random.new(each(0..3000))
  lines = account(edit rng, has_alike)
  given = downloads(edit rng, lines)
  record = records.bank(given.map(each => each.file))
  expect record.running.opening == 1000
  expect days_and_cents(record.rows) == lines.map(line => (line.day, line.amount * 100)).sorted()
  expect record.repeated_count == given.sum(each => each.end - each.start) - lines.size
  if not has_alike {
    expect record.rows.filter(row => row.amount != 0).map(row => (row.place, row.description))
      == List
        .filled_by(lines.size, at => first_row(given, lines, at))
        .map(row => (row.place, row.description))
  }
}

test "a line that's dropped from the middle of a download is named where it's first given" {
  var rng = random.new(each(0..2000))
  lines = account(edit rng, false)
  var given = downloads(edit rng, lines)
  (start, end) = (given[0].start, given[0].end)
  dropped = rng.between(start, end - 1)
  if not (lines[start].day < lines[dropped].day < lines[end - 1].day) { return }
  if not given[1..].any(each => each.start <= dropped < each.end) { return }
  given[0].file.rows.retain(row => row.amount.units != lines[dropped].amount * 100)
  if given[0].file.rows.all(row => row.balance is none) {
    expect outcome(given.map(each => each.file)).contains("this overlaps")
    return
  }

  expect outcome(given.map(each => each.file))
    == "{first_row(given[1..], lines, dropped).place}: {given[0].file.name} overlaps this date, "
      + "but hasn't got this line"
}

test "no download is accepted with a balance that's out by a cent" {
  var rng = random.new(each(0..2000))
  lines = account(edit rng, rng.chance(0.5))
  var given = downloads(edit rng, lines).map(each => each.file)
  if given.size == 1 { return }
  stated =
    List.filled_by(given[0].rows.size, at => at).filter(at => given[0].rows[at].balance is not none)
  edit row = given[0].rows[stated[rng.below(stated.size)]]
  row.balance = row.balance.map(balance => balance + 0.01)
  expect outcome(given).contains("the balance is")
}

// A few months' statements, whose lines may be dated up to 40 days before they were posted.
fn back_dated_months(edit rng: random.Rng) -> List<List<Text>> {
  var months = List<List<Text>>(), balance = 1000
  for month in 3..=rng.between(4, 6) {
    count = rng.between(1, 4)
    months.push(List.filled_by(count, at => {
      amount = rng.between(1, 900_000) * [1, -1][rng.below(2)]
      balance += amount
      is_late = at != count - 1 and rng.chance(0.5)
      date = if is_late {
        "{month - rng.between(1, 2)}-{rng.between(20, 28)}"
      } else {
        "{month}-2{at}"
      }

      "{date},,Card {amount},{amount},{balance}"
    }))
  }

  months
}

test "statements that follow on are read as one file would be, however their lines are dated" {
  var rng = random.new(each(0..2000))
  months = back_dated_months(edit rng)
  var given = List<File>()
  for at, lines in months {
    listed = if rng.chance(0.3) { lines.reversed() } else { copy lines }
    given.push(file("month {at}", listed))
  }

  // The last month may also be in a later download.
  last = months[months.size - 1]
  more: List<Text> = if rng.chance(0.3) { ["7-1,,Gas,-5,"] } else { [] }
  if not more.is_empty() { given.push(file("again", (last + more))) }

  rng.shuffle(edit given)
  record = records.bank(given)
  whole = records.bank([file("all", (months.join([]) + more))])
  expect record.running.opening == 1000
  expect record.rows.map(row => (row.date, row.amount))
    == whole.rows.map(row => (row.date, row.amount))
  expect record.repeated_count == last.size * more.size
}

test "a back-dated statement is still refused if it doesn't follow on, or shares a line" {
  a = ["01-01,,w,1,101", "01-29,,x,2,103", "01-31,,y,-2,101"]
  expect either_way(a, ["02-01,,v,4,105", "01-30,,late,8,", "02-09,,z,1,"])
    == "a:2 a:3 a:4 b:2 b:3 b:4"
  expect either_way(a, ["02-01,,v,4,106", "01-30,,late,8,", "02-09,,z,1,"])
    .starts_with("b:3: a overlaps")
  expect either_way(a, ["02-01,,v,4,105", "01-29,,x,2,", "02-09,,z,1,"])
    .starts_with("a:4: b overlaps")
  expect either_way(a, ["02-01,,v,4,", "01-30,,late,8,", "02-09,,z,1,"]).contains("this overlaps")
}

test "a wrong balance in a back-dated statement is named, and not the back-dated line" {
  expect either_way(
    ["01-01,,w,1,101", "01-31,,x,2,103"],
    ["02-01,,y,4,107", "01-30,,late,8,115", "02-09,,z,1,117"],
  ).starts_with("b:4: the balance is 1.00 above")
}
