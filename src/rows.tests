fn cashbook(text: Str) -> List<Row> { read("book.csv", text, :cashbook, none) }

fn refusal(text: Str) -> Text {
  _ = cashbook(text) catch e { return e.message }
  "accepted"
}

test "a row keeps its place, its words and its figures" {
  rows = cashbook("Date,Ref.,Details,Amount,Balance\n\n2026-01-05,104,\"Rope, 60 m\",-80,20\n")
  expect rows == [
    Row {
      place: Place { file: "book.csv", line: 3 },
      date: dates.parse("2026-01-05", none),
      description: "Rope, 60 m",
      reference: "104",
      amount: -80,
      balance: 20,
    },
  ]
}

test "a bank's export may have a title, semicolons and columns for debit and credit" {
  text = "\u{feff}Account 123\r\nBooking date;Debit (€);Credit (€);Other\r\n"
    + "5.1.2026;12,50;;x\r\n6.1.2026;0;1.000,00\r\n;;;\r\n"
  expect read("bank.csv", text, :bank, :dmy).map(row => row.amount) == [-12.50, 1000]
}

test "a payee joins the description, and a cheque number comes before any other reference" {
  rows = cashbook("date,ref,cheque no,payee,details,amount\n2026-01-05,V7,104,Alpine Ltd,Rope,-80")
  expect rows is [Row { description: "Rope Alpine Ltd", reference: "cheque 104", .. }]
}

test "an opening balance is never taken for a receipt" {
  text = each(
    "date,details,amount\n2026-01-01,Opening balance,50",
    "date,details,in,out,balance\n2026-01-01,Balance b/f,50,,50",
    "date,details,in,out,balance\n2026-01-01,Start of year,,,50",
  )

  expect cashbook(text) is [Row { amount: 0, balance: some(50), .. }]
}

// Each way to describe a balance, and whether it's a closing one.
fn each_balance_description() -> (Text, Bool) {
  is_closing = each(false, true)
  words = if is_closing {
    each("closing balance", "carried forward", "carried down", "c/f", "c/d")
  } else {
    each("opening balance", "brought forward", "brought down", "b/f", "b/d")
  }

  prefix = if words.ends_with("balance") { "" } else { each("", "Balance ") }
  (each("{prefix}{words}", "{prefix}{words}".upper_ascii()), is_closing)
}

fn row_of(side: Side, description: Str, figures: Str) -> Row {
  read(
    "file",
    "date,details,in,out,amount,balance\n2026-01-31,{description},{figures}",
    side,
    none,
  )[0]
}

test "every balance row states its figure, and only a cashbook is ruled off under Out" {
  side = each(Side.all)
  (description, is_closing) = each_balance_description()

  // The cells under In, Out, Amount and Balance, what they usually state, and what they state in a
  // cashbook's closing row.
  for (figures, usual, ruled_off) in [
    ("50,,,", 50, 50),
    (",,50,", 50, 50),
    (",,,50", 50, 50),
    (",,-50,", -50, -50),
    (",,,-50", -50, -50),
    (",50,,", -50, 50),
    (",50,,0.00", 0, 50),
    (",0,,", 0, 0),
    (",50,,70", 70, 70),
    (",50,,-50", -50, -50),
    ("20,50,,", -30, -30),
    ("0,50,,", -50, 50),
    ("0.00,50,0.00,0.00", 0, 50),
    ("0.00,0.00,0.00,-50", -50, -50),
    ("50,,,0", 0, 0),
    (",,50,0", 0, 0),
  ] {
    row = row_of(side, description, figures)
    stated = if side == :cashbook and is_closing { ruled_off } else { usual }
    expect row.amount == 0 and row.balance == Money(stated)
  }

  expect refusal("date,details,amount\n2026-01-31,{description},").ends_with("balance is missing")
}

test "a balance row reads the same with extra spaces, and with its words cut short" {
  (description, _) = each_balance_description()
  words = description.lower_ascii()
    .replace("balance", each("balance", "Bal"))
    .replace("/f", each("/f", "/fwd"))
    .replace(" ", each(" ", "   ", "\u{a0}"))
    .replace("/", each("/", " / "))
  row = row_of(:cashbook, words, ",50,,")
  expect Row { ..row, description } == row_of(:cashbook, description, ",50,,")
}

test "beside any other column for money in, Receipt changes no row" {
  money_in =
    each(Column.money_in.headings.split(',').filter(name => name != "receipt") + ["amount"])
  money_out = each(Column.money_out.headings.split(',').filter(name => name != "payment"))
  text = "date,X,{money_in},{money_out}\n2026-01-05,17,36,\n2026-01-06,{each("18", "R18")},,40"
  expect read("file", text.replace("X", each("Receipt", "RECEIPT (no.)")), :bank, none)
    == read("file", text.replace("X", "Voucher"), :bank, none)
}

test "Receipt is money beside Payment, or if nothing else is for money in" {
  headings = each("receipt,payment,income", "receipt,payment,amount", "receipt,expenses,voucher")
  expect cashbook("date,{headings}\n2026-01-05,17,,")[0].amount == 17
}

test "a balance row is one whatever is under Payee" {
  payee = each("Treasurer", "Balance c/f", "0.00")
  rows = cashbook("date,details,payee,in,out\n2026-01-31,Balance c/f,{payee},,950")
  expect rows is [Row { amount: 0, balance: some(950), .. }]
}

test "a longer description is an ordinary entry" {
  (words, _) = each_balance_description()
  description = each("Booking {words}", "{words} Ito", "Balance balance {words}")
  expect row_of(each(Side.all), description, ",50,,") is Row { amount: -50, balance: none, .. }
}

test "a receipt's number is never taken for the amount beside it" {
  expect cashbook("date,details,receipt,amount\n2026-01-05,Rope,1042,-80")[0].amount == -80
  expect refusal("date,details,receipts,amount\n2026-01-05,Rope,1042,-80")
    == "book.csv:2: Amount differs from money in or out: rename the column that isn't money"
  expect row_of(:cashbook, "Rope", each(",80,-80,", ",80,80,", ",80,0,", ",,-80,")).amount == -80
}

test "a bad heading row is refused" {
  expect refusal("") == "book.csv: no heading row with a Date column"
  expect refusal("date,in") == "book.csv:1: there has to be an Amount column, or both In and Out"
  expect refusal("date,amount,Amount") == "book.csv:1: two columns are called \"amount\""
  expect refusal("date,debit,credit").ends_with("call the columns In and Out")
}

test "a bad row is refused with its line" {
  (row, problem) = each(
    ("2026-02-30,1,", "\"2026-02-30\" isn't a date, such as 2026-01-31"),
    ("1/2/2026,1,", "say how to read \"1/2/2026\", with --dates dmy or --dates mdy"),
    ("2026-02-01,1.005,", "\"1.005\" isn't an amount in whole cents below ten billion"),
    ("2026-02-01,,", "no amount and no balance: write 0 if no money moved"),
    ("2026-02-01,,-5", "money in and money out are written without a minus sign"),
    ("2026-02-01,,1,200", "more cells than headings: a cell with a comma needs quotes around it"),
    ("2026-02-01,\"1,", "a quote isn't closed"),
  )

  expect refusal("date,in,out\n{row}") == "book.csv:2: {problem}"
}

test "damaged input is read or refused" (position: u8, new_byte: u8?) {
  var input = copy "date,ref,details,in,out,balance\n5 Jan 26,1,\"a, b\",,\"1,200.50\",(3)\n".bytes
  index = Int(position) % input.size
  if new_byte is some(byte) { input[index] = byte } else { input.truncate(index) }
  _ = refusal(input.utf8_lossy())
}
