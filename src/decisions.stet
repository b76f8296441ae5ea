// Reads what the treasurer has checked, and finds the rows that each decision is about.
import time { Date }
import unicode
import ./dates
import ./items { Item }
import ./money { Money }
import ./rows { BadRecord, Place, Side, bad_line }
import ./wording

// Items are given by their ids. `count` is none if no file of decisions was given.
pub data Decisions {
  count: Int? = none,
  together: List<List<Int>> = [],
  apart: Map<Int, Set<Int>> = Map(),  // for each item, the others that it's apart from
  right: Set<Int> = Set(),
}

table Verb | fewest: Int | most: Int? | wanted: Str {
  together | 2           | none       | "two or more lines"
  apart    | 2           | 2          | "two lines"
  right    | 1           | none       | "one or more cashbook entries"
}

// A decision as it's written. `place` is its first line.
data Decision { place: Place, verb: Verb, lines: List<Line> = [] }

// `ids` are all the rows that read like the line, in their record's order.
data Line { place: Place, ids: List<Int> }

// How a row reads in the report, but for its spacing and capitals.
data Reading { side: Side, date: Date, amount: Money, words: Text }

pub fn read(file: Str, text: Str, all_items: [Item]) -> Decisions {
  written = parse(file, text, all_items)
  var decided = Decisions { count: written.size }, taken = Map<Int, Place>()
  for decision in written {
    Decision { place, verb, lines } = decision
    if lines.size < verb.fewest or (verb.most is some(most) and lines.size > most) {
      fail bad_line(place, "\"{verb}\" needs {verb.wanted}, but has {lines.size}")
    }

    match verb {
      :together => decided.together.push(take_rows(decision, all_items, edit taken))
      :apart => decided.keep_apart(lines[0].ids, lines[1].ids)
      :right => decided.right.extend(entries_of(decision, all_items))
    }
  }

  for decision in written.filter(each => each.verb == :apart) {
    together = joined_at(decision, taken) else continue
    fail bad_line(decision.place, "these rows can't be apart, since they're together at {together}")
  }

  decided
}

pub fn Decisions.keep_apart(edit self, some_ids: [Int], other_ids: [Int]) {
  for (ids, others) in [(some_ids, other_ids), (other_ids, some_ids)] {
    for id in ids {
      @apart.get_or_insert(id, Set()).extend(others.filter(other => other != id))
    }
  }
}

// The place of a `together` that took two rows which are to be apart.
fn joined_at(apart: Decision, taken: Map<Int, Place>) -> Place? {
  for id in apart.lines[0].ids {
    place = taken.get(id) else continue
    if apart.lines[1].ids.any(other => other != id and taken.get(other) == place) { return place }
  }

  none
}

// Each line takes the first row that reads like it and isn't taken yet. `taken` has the place of
// the decision that took each row.
fn take_rows(together: Decision, all_items: [Item], edit taken: Map<Int, Place>) -> List<Int> {
  var ids = List<Int>()
  for line in together.lines {
    id = line.ids.first_where(id => not taken.has(id)) else fail bad_line(
      line.place,
      "this row is already taken, so the decision at {together.place} can't have it",
    )

    taken[id] = together.place
    ids.push(id)
  }

  difference = ids.sum(id => all_items[id].effect())
  if difference != 0 {
    fail bad_line(
      together.place,
      "these lines don't cancel: they differ by {money.show(difference.abs())}",
    )
  }

  ids
}

fn entries_of(right: Decision, all_items: [Item]) -> List<Int> {
  if right.lines.first_where(line => all_items[line.ids[0]].side == :bank) is some(line) {
    fail bad_line(right.place, "\"right\" is for cashbook entries, but {line.place} is a bank line")
  }

  right.lines.flat_map(line => line.ids)
}

fn parse(file: Str, text: Str, all_items: [Item]) -> List<Decision> {
  alike = by_reading(all_items)
  var found = List<Decision>()
  for at, written in text.lines() {
    place = Place { file, line: at + 1 }
    line = unicode.name_key(written)
    if line.is_blank() or line.starts_with("#") { continue }
    if Verb.from_name(line) is some(verb) {
      found.push(Decision { place, verb })
      continue
    }

    reading = read_line(line) else fail bad_line(
      place,
      "expected a decision, or a row such as: cashbook 2026-01-24 -45.00 Fuel",
    )

    if found.is_empty() { fail bad_line(place, "a row needs a decision above it") }
    ids = alike.get(reading)
      else alike.get(Reading { ..reading, words: without_place(reading.words) })
      else fail bad_line(place, "no receipt or payment reads like this: has the row been edited?")
    found[found.size - 1].lines.push(Line { place, ids })
  }

  found
}

// The ids of the receipts and payments that read each way.
fn by_reading(all_items: [Item]) -> Map<Reading, List<Int>> {
  var found = Map<Reading, List<Int>>()
  for id, item in all_items {
    if item.kind != :entry { continue }
    words = unicode.words(unicode.name_key(wording.title(item))).join("")
    reading = Reading { side: item.side, date: item.date(), amount: item.amount, words }
    found.get_or_insert(reading, []).push(id)
  }

  found
}

// `line` is in lower case. The words may still end with a place.
fn read_line(line: Str) -> Reading? {
  parts = unicode.words(line)
  [record, date, amount, ..] = parts else return none
  Reading {
    side: try Side.from_name(record),
    date: dates.parse(date, none) catch _ { return none },
    amount: try money.parse(amount),
    words: parts[3..].join(""),
  }
}

// Drops an ending such as "(cashbook.csv:4)". A file's name may have brackets of its own.
fn without_place(words: Str) -> Str {
  (before, some(number)) =
    (words.strip_suffix(")") else return words).cut_last(':') else return words
  if number.parse_digits(10) is none { return words }
  var depth = 1
  for at, byte in reverse before.bytes {
    depth += Int(byte == ')') - Int(byte == '(')
    if depth == 0 { return before[..at] }
  }

  words
}
