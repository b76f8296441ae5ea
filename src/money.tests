test "amounts are read as people write them" {
  expect parse(each("1234.5", "1,234.50", "1.234,50", "1'234.50", "1 234,5", "+1234.50")) == 1234.50
  expect parse(each("-12", "(12.00)", "-£12", "$-12.00", " -12,00 € ")) == -12
  expect parse(".5") == 0.50 and parse("1,234") == 1234 and parse("0") == 0
}

test "an unclear amount is refused, and never rounded" {
  expect parse(each("", "-", ".", "ten", "1.234", "0,123", "1,23,4", "1e3", "--1", "(-1)", "1.2.3"))
    is none
}

test "an amount has to be below ten billion" {
  expect parse("9999999999.99") == 9_999_999_999.99
  expect parse(each("10000000000", "-10000000000", "99999999999999999999999")) is none
}

test "an amount reads back as it's shown" (amount: Amount) {
  expect parse(show(amount)) == amount and parse(show_signed(amount)) == amount
}

test "any text is read or refused" (cell: Text) { _ = parse(cell) }
