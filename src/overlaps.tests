import ./records { File }

// Each line is "MM-DD,description,amount", in 2026, with an optional balance and then a reference.
fn file(name: Str, lines: [Str]) -> File {
  text = "date,details,amount,balance,ref\n" + lines.map(line => "2026-{line}").join("\n")
  File { name, rows: rows.read(name, text, :bank, none) }
}

// The places of the receipts and payments that are kept, or else why the statements are refused.
fn outcome(statements: [File]) -> Text {
  record = records.bank(statements) catch e { return e.message }
  record.rows.filter(row => row.amount != 0).map(row => "{row.place}").join(" ")
}

// The outcome, which has to be the same whichever statement is named first.
fn either_way(a: [Str], b: [Str]) -> Text {
  found = outcome([file("a", a), file("b", b)])
  expect outcome([file("b", b), file("a", a)]) == found
  found
}

test "the earliest line that another statement lacks is named, whichever has it" {
  a = ["01-01,w,1,101", "01-05,x,2,", "01-12,y,4,", "01-20,z,8,"]
  expect either_way(a, ["01-05,x,2,103", "01-15,v,4,", "01-20,z,8,"])
    == "a:4: b overlaps this date, but hasn't got this line"
  expect either_way(a, ["01-05,x,2,103", "01-09,v,4,", "01-20,z,8,"])
    == "b:3: a overlaps this date, but hasn't got this line"
}

test "a missing line is named, and not the balance that it spoils" {
  a = ["01-01,w,1,101", "01-05,x,2,103", "01-12,y,4,107", "01-20,z,8,115"]
  expect either_way(a, ["01-05,x,2,103", "01-20,z,8,115"]).starts_with("a:4: b overlaps")
}

test "a missing line is named in the statement that begins earliest" {
  lacking = file("c", ["01-03,,,100", "01-20,,,100"])
  expect outcome([
    file("b", ["01-02,,,100", "01-09,x,5,"]),
    lacking,
    file("a", ["01-01,,,100", "01-09,x,5,"]),
  ]).starts_with("a:3: c overlaps")
}

test "a statement that has one of two lines that read alike lacks the second" {
  a = ["01-01,w,1,101", "01-09,x,2,", "01-09,x,2,", "01-20,z,8,"]
  expect either_way(a, ["01-05,,,101", "01-09,x,2,", "01-20,z,8,"]).starts_with("a:4: b overlaps")
}

test "a line with another date, amount, description or reference is another line" {
  a = ["01-01,w,1,101", "01-09,Gas bill,2,,R1", "01-20,z,8,"]
  other = each(
    "01-10,Gas bill,2,,R1",
    "01-09,Gas bill,-2,,R1",
    "01-09,Gas,2,,R1",
    "01-09,Gas bill,2,,R2",
    "01-09,Gas bill,2,,",
  )

  expect either_way(a, ["01-05,,,101", other, "01-20,z,8,"]).starts_with("a:3: b overlaps")
}

test "a statement's first and last days are its earliest and latest dates" {
  expect either_way(
    ["01-01,w,1,101", "01-31,x,2,"],
    ["02-01,y,4,107", "01-30,late,8,", "02-09,z,1,"],
  ).starts_with("b:3: a overlaps")
}

test "capitals and extra spaces don't matter" {
  a = ["01-01,w,1,101", "01-09,CAFÉ  ROMA,2,,AB 1", "01-20,z,8,"]
  expect either_way(a, ["01-05,,,101", "01-09, café roma,2,,ab   1", "01-20,Z,8,", "01-21,v,4,"])
    == "a:2 a:3 a:4 b:5"
}

test "a line that's made twice in a day is kept twice" {
  a = ["01-01,w,1,101", "01-09,x,2,103", "01-09,x,2,105", "01-20,z,8,113"]
  expect either_way(a, ["01-09,x,2,105", "01-20,z,8,113", "01-20,z,8,121"]) == "a:2 a:3 a:4 a:5 b:4"
}

test "where statements meet, the balances say how many lines that read alike are repeated" {
  a = ["01-01,w,1,101", "01-31,x,2,103", "01-31,x,2,105"]
  (closing, kept) = each((113, "b:4"), (115, "b:3 b:4"), (117, "b:2 b:3 b:4"))
  expect either_way(a, ["01-31,x,2,", "01-31,x,2,", "02-09,z,8,{closing}"]) == "a:2 a:3 a:4 {kept}"
}

test "a payment that's returned and made again, in the next statement, is no repeat" {
  a = ["01-01,w,1,101", "01-31,x,-5,96", "01-31,unpaid,5,101"]
  expect either_way(a, ["01-31,x,-5,96", "02-09,z,8,"]) == "a:2 a:3 a:4 b:2 b:3"
}

test "a day's lines may be in another order, with the balances that go with it" {
  a = ["01-01,w,1,101", "01-31,x,2,103", "01-31,y,4,107"]
  b = ["01-31,v,16,117", "01-31,y,4,121", "01-31,x,2,123", "02-09,z,8,131"]
  expect either_way(a, b) == "a:2 a:3 a:4 b:2 b:5"
}

test "a wrong balance is refused, even on a line that's left out" {
  a = ["01-01,w,1,101", "01-05,x,2,103", "01-12,y,4,107", "01-20,z,8,115"]
  expect either_way(a, ["01-05,x,2,104", "01-12,y,4,108"])
    .starts_with("b:2: the balance is 1.00 above")
  expect either_way(a, ["01-05,x,2,103", "01-12,y,4,106"])
    .starts_with("b:3: the balance is 1.00 below")
  expect either_way(a, ["01-06,Closing balance,,101"]).starts_with("b:2: the balance is 2.00 below")
}

test "a slip in the earlier statement isn't blamed on the later" {
  a = ["01-01,w,1,101", "01-05,x,2,113", "01-12,y,4,117"]
  expect either_way(a, ["01-12,y,4,117", "01-20,z,8,125"]).starts_with("a:3: the balance is 10.00")
}

test "a line that the bank has reworded isn't counted twice, on a first day or a last" {
  a = ["01-01,w,1,101", "01-05,x,2,", "01-12,CARD,4,"]
  expect either_way(a, ["01-12,CARD ROMA,4,107", "01-20,z,8,"]).starts_with("b:2: the balance is")
  expect either_way(a, ["01-05,x,2,103", "01-12,CARD ROMA,4,"])
    == "b:3: a statement that overlaps this hasn't got it, so their balances disagree"
}

test "statements that open alike can't differ in their first day's lines" {
  a = file("a", ["01-01,Opening balance,,100", "01-09,y,4,"])
  b = file("b", ["01-01,Opening balance,,100", "01-01,x,2,", "01-09,y,4,"])
  expect outcome([a, b]).starts_with("b:3: a statement that overlaps this hasn't got it")
}

test "statements that overlap are refused if either has no balance" {
  (a, b) = each(("101", ""), ("", "103"))
  expect either_way(["01-01,w,1,{a}", "01-05,x,2,", "01-12,y,4,"], ["01-05,x,2,{b}", "01-20,z,8,"])
    == "b:2: this overlaps a, which runs to 2026-01-12"
}

test "of two that begin on one day, either may have more of that day" {
  fewer = file("a", ["01-05,x,2,105", "01-12,y,4,109", "01-20,z,8,117"])
  more = file("b", ["01-05,w,1,101", "01-05,x,2,103", "01-05,x,2,105", "01-12,y,4,109"])
  expect outcome([fewer, more]) == "b:2 b:3 a:2 a:3 a:4"
  expect outcome([more, fewer]) == "b:2 b:3 b:4 b:5 a:4"
}

test "the statement that closes a gap may be named after the one beyond it" {
  december = file("a", ["01-01,v,16,100", "01-05,w,1,101"])
  fewer = file("b", ["01-05,y,4,107", "01-20,z,8,115"])
  more = file("c", ["01-05,x,2,103", "01-05,y,4,107", "01-06,Closing balance,,107"])
  expect outcome([december, fewer, more]) == "a:2 a:3 c:2 b:2 b:3"
}

test "a statement may lie inside one day of another" {
  whole = file("a", ["01-05,w,1,101", "01-05,x,2,103", "01-05,y,4,107", "01-20,z,8,115"])
  part = file("b", ["01-05,x,2,103"])
  expect outcome([whole, part]) == "a:2 a:3 a:4 a:5"
  expect outcome([part, whole]) == "a:2 b:2 a:4 a:5"
}

test "statements that cover the same single day may be named in any order" {
  a = file("a", ["01-05,w,1,101", "01-05,x,2,103"])
  b = file("b", ["01-05,x,2,103", "01-05,y,4,107"])
  expect outcome([b, a]) == "a:2 b:2 b:3"
}
