// Dates as they're written in a cashbook or a bank's export.
import time { Date }

// How to read a date such as 03/04/2026.
pub type Order = dmy | mdy

pub type DateError = not_a_date | order_unknown

const month_names: List<Text> = [
  "january", "february", "march", "april", "may", "june",
  "july", "august", "september", "october", "november", "december",
]

// Reads 2026-04-03, 3 Apr 2026 or April 3, 2026, and 03/04/2026 if its order is known. The order is
// never guessed, since a wrong guess would quietly move entries to other months.
pub fn parse(cell: Str, order: Order?) -> Date {
  parts = cell.split_in(ascii_set("-/., ")).filter(part => not part.is_empty())
  [first, second, third] = parts else fail DateError.not_a_date
  date = if first.size == 4 and number(first) is not none {
    assemble(first, number(second), third)
  } else if month_named(second) is some(month) {
    assemble(third, month, first)
  } else if month_named(first) is some(month) {
    assemble(third, month, second)
  } else {
    if parts.any(part => number(part) is none) { fail DateError.not_a_date }
    match (order else fail DateError.order_unknown) {
      :dmy => assemble(third, number(second), first)
      :mdy => assemble(third, number(first), second)
    }
  }

  date else fail DateError.not_a_date
}

fn number(digits: Str) -> Int? { Int.of(try digits.parse_digits(10)) }

fn month_named(word: Str) -> Int? {
  if word.size < 3 { return none }
  (try month_names.find_where(name => name.starts_with(word.lower_ascii()))) + 1
}

fn assemble(year: Str, month: Int?, day: Str) -> Date? {
  full_year = match year.size {
    2 => try number("20{year}")
    4 => try number(year)
    else => return none
  }

  Date.of(full_year, try month, try number(day))
}
