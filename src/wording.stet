// How the report names an item, and words a suggestion.
import printf
import ./items { Item }
import ./miscopy
import ./money { above_or_below, show_signed }
import ./suggestions { Finding }

// The row's own words, with its reference unless the description already has it.
pub fn title(item: Item) -> Text {
  row = item.row
  words = if row.description.contains(row.reference) {
    row.description
  } else {
    "{row.description} [{row.reference}]".trim()
  }

  printf.replace_control_chars(match item.kind {
    :entry => if words.is_empty() { "(no description)" } else { words }
    :discrepancy => "Balance after {if words.is_empty() { "this line" } else { words }}"
    :opening =>
      "Opening balance in the {if item.side == :bank { "statements" } else { "cashbook" }}"
  })
}

pub fn place(item: Item) -> Text { printf.replace_control_chars("{item.row.place}") }

pub fn advice(finding: Finding, subject: Item) -> Text {
  change = "Change {place(subject)} from {show_signed(subject.amount)} to"
  match finding {
    :miscopied(mistake, amount) => "{mistake.title}? {change} {show_signed(amount)}."
    :miscopied_in_batch(mistake, amount) =>
      "{mistake.title}? {change} {show_signed(amount)}, and these add up to the deposit."
    :other_amount(amount) => "Same reference, different amount. {change} {show_signed(amount)}?"
    :ask_bank => "The entry is right. Ask the bank about the difference."
    :entered_twice => "Entered twice? If so, remove or reverse {place(subject)}."
    :same_amount => "If these are the same, mend the date, reference or words at {place(subject)}."
    :from_before_opening =>
      "The openings differ by just these bank lines. If they're last year's, list them above the "
        + "cashbook's opening balance."
    :openings_differ(difference) => "The bank opens {above_or_below(difference)} the cashbook. Look for the cause in last year's records."
    :deposit_differs(waiting) => "The deposit is {above_or_below(subject.amount - waiting)} the receipts before it. Check its paying-in slip."
    :maybe_batch => "Banked together? If so, give these the same reference. If not, enter {show_signed(subject.amount)}."
    :not_entered =>
      "Not in the cashbook. If the bank is right, enter {show_signed(subject.amount)}."
    :discrepancy => discrepancy_advice(subject)
    :overdue(days) if subject.amount < 0 => "Not presented after {days} days. Ask the payee, and reverse {place(subject)} if it has lapsed."
    :overdue(days) => "Not banked after {days} days. Find out where this money went."
  }
}

fn discrepancy_advice(discrepancy: Item) -> Text {
  written = discrepancy.row.balance else panic("a discrepancy is in a written balance")
  expected = written - discrepancy.amount
  cause = if discrepancy.amount == -discrepancy.row.amount * 2 {
    "Entry counted the wrong way?"
  } else if discrepancy.amount == -discrepancy.row.amount {
    "Entry left out of the balance?"
  } else if miscopy.mistake(written, expected) is some(mistake) {
    "{mistake.title} in the balance?"
  } else {
    "Slip in the balance, or a line left out?"
  }

  "{cause} {place(discrepancy)} has {money.show(written)}, but the sum is {money.show(expected)}."
}
