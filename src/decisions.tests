import random { Rng }
import ./analysis { Analysis }
import ./muddle
import ./pool { Basis }
import ./rows { Row }
import ./samples

const cashbook: List<Text> = [
  "01-05,,Maps,-42",
  "01-05,,Maps,-42",
  "01-14,101,Rope (blue),-1186.50",
  "01-15,,Dinner (19:30),42",
  "01-16,,,42",
  "01-17,,Café Müller,42,-100",
]

const bank: List<Text> = ["01-08,,CARD,-42", "01-09,,CARD,-42", "01-21,,CHQ 101,-1186.50"]

const maps: Str = "cashbook 2026-01-05 -42.00 Maps"
const card: Str = "bank 2026-01-08 -42.00 CARD"
const rope: Str = "cashbook 2026-01-14 -1,186.50 Rope (blue) [101]"
const cheque: Str = "bank 2026-01-21 -1,186.50 CHQ 101"

fn sample_items() -> List<Item> { samples.items_of(cashbook, bank) }

fn read_lines(lines: [Str]) -> Decisions { read("file", lines.join("\n"), sample_items()) }

fn places(ids: [Int]) -> Text {
  all_items = sample_items()
  ids.map(id => "{all_items[id].row.place}").join(" ")
}

fn groups(lines: [Str]) -> List<Text> { read_lines(lines).together.map(ids => places(ids)) }

fn refusal(lines: [Str]) -> Text {
  _ = read_lines(lines) catch e { return e.message }
  "accepted"
}

test "a file with no decisions is fine" {
  text = each("", "\u{feff}", "\n  \r\n# together\n  # Later\n")
  expect read("file", text, []) == Decisions { count: 0 }
}

test "spacing, capitals, thousands commas and the place don't matter" {
  line = each(
    "     cashbook  2026-01-14   -1,186.50  Rope (blue) [101] (cashbook.csv:5)",
    "CASHBOOK\t2026-01-14\u{a0}-1186.50 ROPE  (Blue)[101]  \r",
    "cashbook 2026-01-14 -1186.50 Rope (blue) [101] (C:\\Club\\book (2).csv:99)",
  )

  expect groups(["\u{feff} Together ", "", line, "# The cheque", cheque]) == ["cashbook:5 bank:5"]
}

test "a row is named by its words as they're printed, with or without a plus sign" {
  (line, place) = each(
    ("cashbook 2026-01-15 +42.00 Dinner (19:30)", "cashbook:6"),
    ("cashbook 2026-01-15 42.00 Dinner (19:30) (book:6)", "cashbook:6"),
    ("cashbook 2026-01-16 42.00 (no description) (book:7)", "cashbook:7"),
    ("cashbook 2026-01-17 42.00 CAFÉ MÜLLER", "cashbook:8"),
  )

  expect groups(["together", line, maps]) == ["{place} cashbook:3"]
}

test "of rows that read alike, together takes the first that isn't taken yet" {
  other_card = "bank 2026-01-09 -42.00 CARD"
  expect groups(["together", "{maps} (cashbook:4)", card, "together", other_card, maps])
    == ["cashbook:3 bank:3", "bank:4 cashbook:4"]
  expect groups(["together", maps, maps, card, other_card])
    == ["cashbook:3 cashbook:4 bank:3 bank:4"]
}

test "a line that can't be read is refused" {
  line = each(
    "togther",
    "together at last",
    "ledger 2026-01-05 -42.00 Maps",
    "cashbook 05/01/2026 -42.00 Maps",
    "cashbook 2026-01-05 Maps",
    "cashbook 2026-01-05",
  )

  expect refusal(["# Checked", "together", card, line]).starts_with("file:4: expected ")
  expect refusal(["", maps]) == "file:2: a row needs a decision above it"
}

test "a line that names no receipt or payment is refused" {
  line = each(
    "bank 2026-01-05 -42.00 Maps",
    "cashbook 2026-01-06 -42.00 Maps",
    "cashbook 2026-01-05 42.00 Maps",
    "cashbook 2026-01-05 -42.01 Maps",
    "cashbook 2026-01-05 -42.00 Map",
    "cashbook 2026-01-05 -42.00",
    "cashbook 2026-01-05 -42.00 Maps (old)",
    "cashbook 2026-01-05 -42.00 Maps (old) (book:3)",
    "cashbook 2026-01-14 -1,186.50 Rope (blue)",
    "cashbook 2026-01-01 +1,000.00 Opening balance in the cashbook",
    "cashbook 2026-01-17 +44.50 Balance after Café Müller",
  )

  expect refusal(["together", card, line]).starts_with("file:3: no receipt or payment ")
}

test "together is refused if it has too few lines, or they don't cancel" {
  expect refusal(["together", "together", maps, card])
    == "file:1: \"together\" needs two or more lines, but has 0"
  expect refusal(["together", maps, card, "", "together", rope])
    == "file:5: \"together\" needs two or more lines, but has 1"
  expect refusal(["", "together", rope, card])
    == "file:2: these lines don't cancel: they differ by 1,144.50"
  expect refusal(["together", maps, maps])
    == "file:1: these lines don't cancel: they differ by 84.00"
}

test "together is refused if a row is already taken" {
  expect refusal(["together", maps, card, "together", maps, card])
    == "file:6: this row is already taken, so the decision at file:4 can't have it"
  expect refusal(["together", rope, cheque, rope, cheque]).starts_with("file:4: this row is ")
}

test "apart covers all the rows that read alike, and keeps no row from itself" {
  id = read_lines(["right", maps]).right.keys()[0]
  expect places(read_lines(["apart", card, maps]).apart[id].keys()) == "bank:3"
  expect places(read_lines(["apart", card, maps]).apart.keys()) == "bank:3 cashbook:3 cashbook:4"
  expect places(read_lines(["apart", maps, maps]).apart[id].keys()) == "cashbook:4"
}

test "apart is refused unless it has two lines" {
  expect refusal(["apart", maps]) == "file:1: \"apart\" needs two lines, but has 1"
  expect refusal(["apart", maps, card, rope]) == "file:1: \"apart\" needs two lines, but has 3"
}

test "two rows can't be both together and apart" {
  expect refusal(["together", maps, card, "apart", card, maps])
    == "file:4: these rows can't be apart, since they're together at file:1"
  expect refusal(["apart", maps, rope, "together", rope, cheque, card, maps])
    == "file:1: these rows can't be apart, since they're together at file:4"
  expect refusal(["together", maps, card, "together", rope, cheque, "apart", maps, rope])
    == "accepted"
  expect refusal(["together", maps, card, "apart", maps, maps]) == "accepted"
}

test "right covers all the rows that read alike" {
  expect places(read_lines(["right", maps, rope]).right.keys())
    == "cashbook:3 cashbook:4 cashbook:5"
}

test "right is refused if it has no lines, or a bank line" {
  expect refusal(["right"]) == "file:1: \"right\" needs one or more cashbook entries, but has 0"
  expect refusal(["right", maps, card])
    == "file:1: \"right\" is for cashbook entries, but file:3 is a bank line"
}

fn suggested(found: Analysis) -> List<Text> {
  found.suggestions.map(each => "{each.finding}: {muddle.places(found, each.ids + each.evidence)}")
}

test "the other lines clear as if those that are together were in neither record" {
  var rng = random.new(each(0..1500))
  plain = muddle.new(edit rng)
  var more = copy plain
  more.add_event(edit rng)
  difference =
    more.items().filter(item => item.row.place.line > plain.rows.size).sum(item => item.effect())
  if difference != 0 {
    more.add(:cashbook, rng.below(50), "", "Abel", difference.units / 100)
  }

  all_items = more.items()
  ids = List
    .filled_by(all_items.size, id => id)
    .filter(id => all_items[id].row.place.line > plain.rows.size)

  (before, after) = (plain.analyzed(), more.analyzed(Decisions { together: [ids] }))
  last_day = ids.map(id => Int(all_items[id].day)).max()
  expect ids.all(id => after.ledger.lines[id].cleared == last_day)
  expect muddle.matches(after) == muddle.matches(before)

  // A confirmed entry may still be a twin, or show that a reference is used more than twice.
  if not (before.suggestions + after.suggestions).any(each => each.finding == :entered_twice) {
    expect suggested(after) == suggested(before)
  }
}

// The items of each cleared group and each suggestion.
fn shown(found: Analysis) -> List<List<Int>> {
  found.matches.map(each => each.ids) + found.suggestions.map(each => each.ids + each.evidence)
}

// Decisions against much of what a report says: two lines of a group are apart, or its first entry
// is right. They're pasted as the treasurer would.
fn objections(found: Analysis, edit rng: Rng) -> Text {
  var text = ""
  for ids in shown(found) {
    lines = ids.map(id => found.item(id)).filter(item => item.kind == :entry)
    if lines.size >= 2 and rng.chance(0.5) {
      text.add("apart\n{rng.sample(lines, 2).map(samples.pasted).join("\n")}\n")
    } else if lines.first() is some(item) and item.side == :cashbook and rng.chance(0.3) {
      text.add("right\n{samples.pasted(item)}\n")
    }
  }

  text
}

test "however often the treasurer objects, no report goes against a decision" {
  var rng = random.new(each(0..1500)), text = ""
  drawn = muddle.new(edit rng)
  var found = drawn.analyzed()
  for _ in 0..4 {
    text.add(objections(found, edit rng))
    decided = read("file", text, drawn.items())
    found = drawn.analyzed(decided)
    for id, others in decided.apart {
      expect not shown(found).any(ids => ids.has(id) and ids.any(other => others.has(other)))
    }

    for suggestion in found.suggestions.filter(each => decided.right.has(each.ids[0])) {
      expect suggestion.finding is :ask_bank | :same_amount | :overdue(_)
    }
  }
}

test "the drawn records reach every way to clear, but for those that they have no rows for" {
  var seen = Set<Basis>()
  for seed in 0..1500 {
    var rng = random.new(u64(seed))
    seen.extend(muddle.new(edit rng).analyzed().matches.map(each => each.basis))
  }

  expect Basis.all.filter(basis => not seen.has(basis)) == [:confirmed, :undone_discrepancy]
}

test "a bank line is matched as if an entry that it's apart from weren't there" {
  var rng = random.new(each(0..3000)), drawn = muddle.Muddle {}
  drawn.add_event(edit rng)
  [line] = drawn.items().filter(item => item.kind == :entry and item.side == :bank) else return
  entries = drawn.items().filter(item => item.kind == :entry and item.side == :cashbook)
  entry = entries[rng.below(entries.size)]
  decided = read("file", "apart\n{samples.pasted(line)}\n{samples.pasted(entry)}", drawn.items())
  found = drawn.analyzed(decided)

  // If the entry clears with another one, that one isn't free for the bank line.
  if found.matches.any(each => each.ids.any(id => is_alike(found.item(id), entry))) { return }
  var without = copy drawn
  gone = entries.filter(other => is_alike(other, entry)).map(other => other.row.place)
  without.rows.retain(row => not gone.has(row.place))
  expect group_of(line, found) == group_of(line, without.analyzed())
}

fn group_of(line: Item, found: Analysis) -> List<Text> {
  muddle.matches(found).filter(text => text.words().has("{line.row.place}"))
}

fn is_alike(a: Item, b: Item) -> Bool {
  a.side == b.side and Row { ..a.row, place: b.row.place } == b.row
}
