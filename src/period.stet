// The months that are reconciled, and how far each record reaches.
import time { Date, YearMonth }
import ./records { Record }

pub data Span { first: Date, last: Date }

// The cashbook only reaches the months from its opening row on, since what's before that is last
// year's.
pub data Period { cashbook: Span, cashbook_from_opening: Span, bank: Span, months: List<YearMonth> }

pub fn Span.covers(self, month: YearMonth) -> Bool {
  @first.year_month() <= month <= @last.year_month()
}

// The month whose report covers a date. The first also covers all that came before it.
pub fn Period.month_of(self, date: Date) -> YearMonth {
  if date.year_month() < @months[0] { @months[0] } else { date.year_month() }
}

// Cashbook rows above its first balance may be last year's outstanding items, so they don't make
// the report begin any earlier.
pub fn of(cashbook_record: Record, bank_record: Record) -> Period {
  // The cashbook reaches no further than its dates, nor to before its opening row.
  claim result.cashbook.first <= result.cashbook_from_opening.first
    and result.cashbook_from_opening.last == result.cashbook.last
  claim if cashbook_record.first_stated().is_opening() {
    result.cashbook_from_opening.first == cashbook_record.first_stated().date
  }

  cashbook = span(cashbook_record.rows.map(row => row.date))
  bank = span(bank_record.rows.map(row => row.date))
  stated = cashbook_record.first_stated()
  cashbook_from_opening = if stated.is_opening() {
    Span { ..cashbook, first: stated.date }
  } else {
    cashbook
  }

  first = min(bank.first, stated.date)
  last = max(bank.last, cashbook.last)
  Period {
    cashbook,
    cashbook_from_opening,
    bank,
    months: first.year_month().through(last.year_month()),
  }
}

pub fn span(dates: [Date]) -> Span {
  require dates.size > 0
  claim dates.has(result.first) and dates.has(result.last)
  claim every date in dates { result.first <= date <= result.last }

  days = dates.sorted()
  Span { first: days[0], last: days[days.size - 1] }
}
