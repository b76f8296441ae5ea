// How the report names an item.
import printf
import ./items { Item }

// The row's own words, with its reference unless the description already has it.
pub fn title(item: Item) -> Text {
  row = item.row
  words = if row.description.contains(row.reference) {
    row.description
  } else {
    "{row.description} [{row.reference}]".trim()
  }

  printf.replace_control_chars(match item.kind {
    :entry => if words.is_empty() { "(no description)" } else { words }
    :slip => "Balance after {if words.is_empty() { "this line" } else { words }}"
    :opening =>
      "Opening balance in the {if item.side == :bank { "statements" } else { "cashbook" }}"
  })
}

pub fn place(item: Item) -> Text { printf.replace_control_chars("{item.row.place}") }
