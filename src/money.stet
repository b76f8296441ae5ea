// Amounts of money, exact to the cent. Money coming in is positive, and money going out is
// negative.

pub type Money = Decimal(2)

// What one cell may hold. The limit leaves room to add up millions of them.
pub type Amount = Money where -10_000_000_000 < it < 10_000_000_000

// Reads an amount as people and banks write it: 1234.5, -1,234.50, 1.234,50, (12.00) or £12.
pub fn parse(cell: Str) -> Amount? {
  (is_negative, unsigned) = split_sign(without_currency(cell))
  (whole, fraction) = split_fraction(without_currency(unsigned))
  if whole.is_empty() and fraction.is_empty() { return none }

  // 1.234 may be a fraction of a cent or a thousand times as much, so it is refused.
  if fraction.is_empty() and whole.contains(".") { return none }
  size = try Money.read("0{try ungrouped(whole)}.{fraction}")
  Amount.of(if is_negative { -size } else { size })
}

pub fn show(amount: Money) -> Text { amount.text().with_commas() }

pub fn show_signed(amount: Money) -> Text {
  if amount > 0 { "+{show(amount)}" } else { show(amount) }
}

// Words a difference that isn't zero, as in "7.00 below".
pub fn above_or_below(difference: Money) -> Text {
  "{show(difference.abs())} {if difference > 0 { "above" } else { "below" }}"
}

fn without_currency(text: Str) -> Str {
  var rest = text.trim()
  for symbol in ["$", "£", "€"] { rest = rest.trim_prefix(symbol).trim_suffix(symbol) }
  rest.trim()
}

fn split_sign(text: Str) -> (Bool, Str) {
  if text.strip_prefix("(")?.strip_suffix(")") is some(inside) { return (true, inside) }
  if text.strip_prefix("-") is some(rest) { return (true, rest) }
  (false, text.trim_prefix("+"))
}

// A point or a comma is the decimal mark if one or two digits follow it.
fn split_fraction(text: Str) -> (Str, Str) {
  (before_point, after_point) = text.cut_last('.')
  if after_point is some(digits) and is_cents(digits) { return (before_point, digits) }
  (before_comma, after_comma) = text.cut_last(',')
  if after_comma is some(digits) and is_cents(digits) { return (before_comma, digits) }
  (text, "")
}

fn is_cents(text: Str) -> Bool { 1 <= text.size <= 2 and is_digits(text) }

fn is_digits(text: Str) -> Bool { text.bytes.all(byte => byte.is_digit()) }

// Removes the marks between thousands, or returns none if they're in the wrong places.
fn ungrouped(whole: Str) -> Text? {
  if is_digits(whole) { return whole }
  groups = whole.split_in(ascii_set(",.' ")).list()
  [first, ..] = groups else return none
  if not (1 <= first.size <= 3) or first.starts_with("0") { return none }
  if not groups.all(is_digits) or groups[1..].any(group => group.size != 3) { return none }
  groups.join("")
}
