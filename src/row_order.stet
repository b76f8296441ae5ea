// Guesses the order in which a file's balance runs. Many banks list the newest day first, with each
// day's lines in either order. The dates say which ways are worth trying, and the balances choose.
import ./balances
import ./rows { Row, Side }

pub spec fn closes_at_top(written: [Row]) -> Bool {
  written.first() is some(top)
    and rows.is_closing(top.description)
    and every row in written { row.date <= top.date }
}

pub spec fn opens_at_bottom(written: [Row]) -> Bool {
  written.last() is some(bottom)
    and rows.only_states_balance(bottom.description)
    and not rows.is_closing(bottom.description)
    and every row in written { row.date >= bottom.date }
}

pub spec fn may_be_reordered(written: [Row]) -> Bool {
  runs_backward(written) or closes_at_top(written) or opens_at_bottom(written)
}

spec fn runs_backward(written: [Row]) -> Bool {
  every at in 1..written.size { written[at].date <= written[at - 1].date }
}

pub fn oldest_first(written: [Row], side: Side) -> List<Row> {
  claim is_permutation(result, written)
  claim if closes_at_top(written) { result.last() == written[0] }
  claim if opens_at_bottom(written) { result[0] == written[written.size - 1] }
  claim if side == :cashbook and not may_be_reordered(written) { result == written }
  claim if side == :cashbook and not (closes_at_top(written) or opens_at_bottom(written)) {
    result == written or every at in 1..result.size { result[at - 1].date <= result[at].date }
  }

  ends = Ends(written)
  ways = ways_to_try(trend_of(written), not ends.are_absent(), side)
  best = if ways is [only] {
    only
  } else {
    ways.min_by(way => unlikeliness(arranged(written, way.direction, ends), way))
      else panic("there's always a way")
  }

  arranged(written, best.direction, ends)
}

// How a file's dates run, from the top down.
type Trend = one_date | forward | backward | both_ways

fn trend_of(written: [Row]) -> Trend {
  dates = written.map(row => row.date)
  if dates.reversed().is_sorted() {
    if dates.is_sorted() { :one_date } else { :backward }
  } else {
    if dates.is_sorted() { :forward } else { :both_ways }
  }
}

// `by_date` takes the days oldest first, and each day's lines from the top.
type Direction = from_top | from_bottom | by_date

// A last resort is only taken if it adds up, and no other way does.
data Way { direction: Direction, is_last_resort: Bool = false }

// The usual way is first.
fn ways_to_try(trend: Trend, has_ends: Bool, side: Side) -> List<Way> {
  (top, bottom) = (Way { direction: :from_top }, Way { direction: :from_bottom })
  by_date = Way { direction: :by_date }
  match trend {
    :one_date => if has_ends { [bottom, top] } else { [top, bottom] }

    // The dates may only run backward because of a late entry.
    :backward => [bottom, by_date, Way { ..top, is_last_resort: true }]
    :forward | :both_ways if has_ends => [top, bottom]

    // A back-dated line keeps a statement's dates from showing that it's newest first.
    :both_ways if side == :bank => [top, Way { ..bottom, is_last_resort: true }]
    :forward | :both_ways => [top]
  }
}

// A way that adds up comes first, and of those, the one with its balance rows where they belong.
// Failing that, it's the one with the fewest discrepancies.
fn unlikeliness(record: [Row], way: Way) -> (Bool, Bool, Int) {
  wrong_count = discrepancy_count(record)
  faults = if wrong_count > 0 { wrong_count } else { misplaced_count(record) }
  (wrong_count > 0, way.is_last_resort, faults)
}

fn discrepancy_count(record: [Row]) -> Int {
  running = balances.check(record) else return 0
  running.discrepancies.count(each => each != 0)
}

// How many opening rows come after an entry of their day, and closing rows before one.
fn misplaced_count(record: [Row]) -> Int {
  record.chunks_by(row => row.date).sum(day => {
    first = day.find_where(row => row.amount != 0) else return 0
    last = day.find_last_where(row => row.amount != 0) else first
    day[first..].count(row => row.amount == 0 and row.is_opening())
      + day[..last].count(row => row.amount == 0 and rows.balance_row(row.description) == :closing)
  })
}

// The rows in one direction, but with the opening row first and the closing row last.
fn arranged(written: [Row], direction: Direction, ends: Ends) -> List<Row> {
  reading = match direction {
    :from_top => copy written
    :from_bottom => written.reversed()
    :by_date => written.sorted_by(row => row.date)
  }

  if ends.are_absent() { return reading }
  reading.sorted_by(row => if ends.closing == row {
    2
  } else if ends.opening == row {
    0
  } else {
    1
  })
}

// A file's opening row if that's at the bottom, with no earlier date above it, and its closing row
// if that's at the top, with no later date below it.
data Ends { opening: Row?, closing: Row? }

fn Ends.new(written: [Row]) -> Ends {
  claim result.opening == if opens_at_bottom(written) { written.last() } else { none }
  claim result.closing == if closes_at_top(written) { written.first() } else { none }

  (some(top), some(bottom)) = (written.first(), written.last())
    else return Ends { opening: none, closing: none }
  opens = bottom.is_opening() and written.all(row => row.date >= bottom.date)
  closes =
    rows.balance_row(top.description) == :closing and written.all(row => row.date <= top.date)
  Ends { opening: if opens { bottom } else { none }, closing: if closes { top } else { none } }
}

fn Ends.are_absent(self) -> Bool { @opening is none and @closing is none }
