test "a date that can only be read one way needs no order" {
  cell = each("2026-04-03", "2026/4/3", "3 Apr 2026", "03-APR-26", "April 3, 2026")
  expect "{parse(cell, none)}" == "2026-04-03"
  expect "{parse(cell, :mdy)}" == "2026-04-03"
}

test "the order of day and month is never guessed" {
  expect parse("03/04/2026", none) fails :order_unknown
  expect "{parse("03/04/2026", :dmy)}" == "2026-04-03"
  expect "{parse("3.4.26", :mdy)}" == "2026-03-04"
}

test "what isn't a date is refused" {
  cell = each("", "soon", "2026-02-30", "2026-04", "1/13/2026", "3 Ap 2026", "3/4/202", "a/b/c")
  expect parse(cell, :dmy) fails :not_a_date
}

test "a date reads back as it's shown" (date: Date) { expect parse("{date}", none) == date }
