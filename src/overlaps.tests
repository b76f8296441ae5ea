import ./records { File }

// Each line is "MM-DD,description,amount", in 2026, with an optional balance and then a reference.
fn file(name: Str, lines: [Str]) -> File {
  text = "date,details,amount,balance,ref\n" + lines.map(line => "2026-{line}").join("\n")
  File { name, rows: rows.read(name, text, :bank, none) }
}

// The places of the receipts and payments that are kept, or else why the statements are refused.
fn outcome(statements: [File]) -> Text {
  record = records.bank(statements) catch e { return e.message }
  record.rows.filter(row => row.amount != 0).map(row => "{row.place}").join(" ")
}

// The outcome, which has to be the same whichever statement is named first.
fn either_way(a: [Str], b: [Str]) -> Text {
  found = outcome([file("a", a), file("b", b)])
  expect outcome([file("b", b), file("a", a)]) == found
  found
}

test "the earliest line that another statement lacks is named, whichever has it" {
  a = ["01-01,w,1,101", "01-05,x,2,", "01-12,y,4,", "01-20,z,8,"]
  expect either_way(a, ["01-05,x,2,103", "01-15,v,4,", "01-20,z,8,"])
    == "a:4: b overlaps this date, but hasn't got this line"
  expect either_way(a, ["01-05,x,2,103", "01-09,v,4,", "01-20,z,8,"])
    == "b:3: a overlaps this date, but hasn't got this line"
}

test "a missing line is named, and not the balance that it spoils" {
  a = ["01-01,w,1,101", "01-05,x,2,103", "01-12,y,4,107", "01-20,z,8,115"]
  expect either_way(a, ["01-05,x,2,103", "01-20,z,8,115"]).starts_with("a:4: b overlaps")
}

test "a missing line is named in the statement that begins earliest" {
  lacking = file("c", ["01-03,,,100", "01-20,,,100"])
  expect outcome([
    file("b", ["01-02,,,100", "01-09,x,5,"]),
    lacking,
    file("a", ["01-01,,,100", "01-09,x,5,"]),
  ]).starts_with("a:3: c overlaps")
}

test "a statement that has one of two lines that read alike lacks the second" {
  a = ["01-01,w,1,101", "01-09,x,2,", "01-09,x,2,", "01-20,z,8,"]
  expect either_way(a, ["01-05,,,101", "01-09,x,2,", "01-20,z,8,"]).starts_with("a:4: b overlaps")
}

test "a line with another date, amount, description or reference is another line" {
  a = ["01-01,w,1,101", "01-09,Gas bill,2,,R1", "01-20,z,8,"]
  other = each(
    "01-10,Gas bill,2,,R1",
    "01-09,Gas bill,-2,,R1",
    "01-09,Gas,2,,R1",
    "01-09,Gas bill,2,,R2",
    "01-09,Gas bill,2,,",
  )

  expect either_way(a, ["01-05,,,101", other, "01-20,z,8,"]).starts_with("a:3: b overlaps")
}

test "a statement's first and last days are its earliest and latest dates" {
  expect either_way(
    ["01-01,w,1,101", "01-31,x,2,"],
    ["02-01,y,4,107", "01-30,late,8,", "02-09,z,1,"],
  ).starts_with("b:3: a overlaps")
}
