// How the report names an item, and words a suggestion.
import printf
import ./items { Item }
import ./money { show_signed }
import ./suggestions { Finding }

// The row's own words, with its reference unless the description already has it.
pub fn title(item: Item) -> Text {
  row = item.row
  words = if row.description.contains(row.reference) {
    row.description
  } else {
    "{row.description} [{row.reference}]".trim()
  }

  printf.replace_control_chars(match item.kind {
    :entry => if words.is_empty() { "(no description)" } else { words }
    :slip => "Balance after {if words.is_empty() { "this line" } else { words }}"
    :opening =>
      "Opening balance in the {if item.side == :bank { "statements" } else { "cashbook" }}"
  })
}

pub fn place(item: Item) -> Text { printf.replace_control_chars("{item.row.place}") }

pub fn advice(finding: Finding, subject: Item) -> Text {
  change = "Change {place(subject)} from {show_signed(subject.amount)} to"
  match finding {
    :miscopied(mistake, amount) => "{mistake.title}? {change} {show_signed(amount)}."
    :miscopied_in_batch(mistake, amount) =>
      "{mistake.title}? {change} {show_signed(amount)}, and these add up to the deposit."
    :other_amount(amount) => "Same reference, different amount. {change} {show_signed(amount)}?"
    :entered_twice => "Entered twice? If so, remove or reverse {place(subject)}."
  }
}
