// What a row's reference and description say about it.
import unicode
import ./money { Money }
import ./rows { Row }

// A number is kept as its digits with no leading zeros, so "CHQ 000104" and "104" are the same.
//
// There are three sets of numbers, and each has all of the one before:
// - Use `filed_under` to say which slip or cheque an entry is part of. An entry that's filed under
//   105 and says "replaces cheque 104" is no part of 104.
// - Use `references` to ask whether a row is numbered at all, or as a certain cheque. To compare
//   two rows, use `shares_reference`, which also lets one of them only mention the number.
// - Use `all_numbers()` to look a row up by any number that it might share, as for a bank line,
//   which often has a slip's number in its description.
pub data Clues {
  filed_under: List<Text>,  // the numbers under Reference and Cheque, or if none, its `cheque`
  references: List<Text>,   // the numbers under Reference and Cheque, and its `cheque`
  mentions: List<Text>,     // the long numbers in its description
  cheque: Text?,            // a number that it calls a cheque's
  words: List<Text>,
  names: List<Text>,  // the words that could tell it from other rows
  initials: List<Initial>,
  is_charge: Bool,     // a bank's charge, or interest
  says_deposit: Bool,  // it has words for money that was taken to the bank
}

// How the word just before a name begins, if that's a single letter or another name.
pub data Initial { name: Text, letter: Char, is_alone: Bool }

// Shorter words are mostly abbreviations, and shorter numbers are mostly counts.
const min_name_letters = 3
const min_mention_digits = 3

const first_cheque_number = 100
const chequebook_size = 100

const cheque_words = set_of("cheque chq check chk")
const charge_words = set_of("charge charges chg fee fees commission")

const deposit_words = set_of("deposit deposits dep lodgement takings banked banking counter cash")

const fee_words = set_of("hut fee fees night nights sub subs subscription subscriptions membership")

// A member's transfer may be for a trip's "deposit", or say "paid in full".
const transfer_words = set_of("transfer tfr trf fpi faster bacs sepa")

const correction_words = set_of(
  "correction correct corrects corrected correcting adjustment adjust reversal reverse reverses "
    + "reversed void voided"
)

// These make a correction too, unless they only say why a refund or a charge was made.
const mishap_words =
  set_of("error duplicate cancel canceled cancelled stale stopped lapsed returned bounced unpaid")

const bank_words = set_of(
  "bank account service monthly quarterly maintenance transaction overdraft handling card cheque "
    + "unpaid returned statement cash"
)

// So many rows have these that sharing one says nothing.
const common_words = set_of(
  "and the for from ltd inc ref number hut fee fees night nights club member members cash card "
    + "bank payment payments paid paying receipt deposit deposits banked credit debit direct "
    + "transfer tfr standing order online faster bacs bgc giro counter branch presented cleared "
    + "sub subs subscription subscriptions membership"
)

fn set_of(words: Str) -> Set<Text> { Set.of(words.words().map(word => Text(word))) }

pub fn of(row: Row) -> Clues {
  words = words_in(row.description)
  reference_words = words_in(row.reference)
  cheque = cheque_number(reference_words) else cheque_number(words)
  is_charge = describes_charge(words, row.amount)
  var in_cells = List<Text>()
  for cell in [row.other_reference[..], row.reference[..]] {
    if number_in(without_years(cell)) is some(number) { in_cells.push_unique(number) }
  }

  var references = copy in_cells
  if cheque is some(number) { references.push_unique(number) }
  filed_under = if in_cells.is_empty() { copy references } else { in_cells }

  // A treasurer's "Bank charges" and a bank's "Account fee" have no word in common.
  var names = (words + reference_words).filter(is_name)
  if is_charge { names.push("charge") }
  names.sort()
  names.dedup()

  mentions = row.description.words()
    .filter(word => word.bytes.count(byte => byte.is_digit()) >= min_mention_digits)
    .filter_map(number_in)
  says_deposit = describes_deposit(words)
  initials = initials_in(words) + initials_in(reference_words)
  Clues {
    filed_under,
    references,
    mentions,
    cheque,
    words,
    names,
    initials,
    is_charge,
    says_deposit,
  }
}

// Splits text into runs of letters and runs of digits, in lower case. A run of digits keeps any
// `joiners` that follow its first digit.
fn words_in(text: Str, joiners: [Char] = []) -> List<Text> {
  var spaced = "", was_digit = false
  for char in unicode.name_key(text).chars {
    is_digit = char.is_digit() or (was_digit and joiners.has(char))
    if is_digit != was_digit { spaced.add(" ") }
    was_digit = is_digit
    spaced.push_char(if is_digit or unicode.is_letter(char) { char } else { ' ' })
  }

  spaced.words().map(word => Text(word))
}

// The year in "Subs 2026" is on everyone's line, so it's no number. "INV-2026-014" is one number.
fn without_years(reference: Str) -> Text {
  var parts = words_in(reference, ['/', '-', '–', '.'])
  for at in reverse 0..parts.size {
    size = [2, 1].first_where(size => is_year_or_season(parts[at..].first_items(size).join(" ")))
      else continue
    end = min(at + size, parts.size)
    beside = parts[..at].last_items(1) + parts[end..].first_items(1)
    is_number = parts[..at].last_where(word => not is_filler(word)) is some(label)
      and (label == "slip" or cheque_words.has(label))
    if not is_number and beside.any(part => not part[0].is_digit()) { parts.remove_range(at, end) }
  }

  parts.join(" ")
}

// A bank may print the season 2026/27 as 2026 27.
fn is_year_or_season(text: Str) -> Bool {
  figures = words_in(text)
  year = figures.first()?.to_int() else return false
  if figures[0].size != 4 or not (2000 <= year <= 2099) { return false }
  next = "{year + 1}"
  figures is [_] or (figures is [_, end] and (end == next or end == next[2..]))
}

fn number_in(text: Str) -> Text? {
  var digits = ""
  for char in text.chars {
    if char.is_digit() and not (digits.is_empty() and char == '0') { digits.push_char(char) }
  }

  if digits.is_empty() { none } else { digits }
}

fn cheque_number(words: [Text]) -> Text? {
  telling = words.filter(word => not is_filler(word))
  for at in 1..telling.size {
    if cheque_words.has(telling[at - 1]) and number_in(telling[at]) is some(number) {
      return number
    }
  }

  none
}

// These may come between "cheque" and its number.
fn is_filler(word: Str) -> Bool { word is "no" | "nr" | "number" | "paid" }

fn is_name(word: Str) -> Bool {
  word.char_count() >= min_name_letters
    and not word[0].is_digit()
    and not common_words.has(word)
    and not cheque_words.has(word)
    and not correction_words.has(word)
    and not mishap_words.has(word)
}

fn initials_in(words: [Text]) -> List<Initial> {
  var found = List<Initial>()
  for at in 1..words.size {
    (before, name) = (words[at - 1], words[at])
    letter = before.chars.first() else panic("a word isn't empty")
    is_alone = before.char_count() == 1 and not letter.is_digit()
    if (is_alone or is_name(before)) and is_name(name) {
      found.push(Initial { name, letter, is_alone })
    }
  }

  found
}

// "Account fee" and "Charges" are the bank's, but "Hut fee" and "Fees banked" aren't.
fn describes_charge(words: [Text], amount: Money) -> Bool {
  if words.has("interest") { return true }
  at = words.find_where(word => charge_words.has(word)) else return false
  if amount > 0 or words.has("hut") { return false }
  at == 0 or bank_words.has(words[at - 1]) or words[0] == "bank"
}

fn describes_deposit(words: [Text]) -> Bool {
  phrase = " {words.join(" ")} "
  says_so = words.any(word => deposit_words.has(word))
    or phrase.contains(" paid in ")
    or phrase.contains(" post office ")
  says_so and not words.any(word => transfer_words.has(word))
}

// Whether it plainly says that it puts right or takes back an earlier line.
pub fn Clues.says_correction(self) -> Bool {
  @words is ["cancel" | "error", ..]
    or @words.any(word => correction_words.has(word))
    or (@words.has("back") and (@words.has("write") or @words.has("written")))
}

pub fn Clues.tells_of_mishap(self) -> Bool { @words.any(word => mishap_words.has(word)) }

pub fn Clues.is_for_fee(self) -> Bool { @words.any(word => fee_words.has(word)) }

// Every number by which the row could share a reference, once each.
pub fn Clues.all_numbers(self) -> List<Text> { Set.of(@references + @mentions).keys() }

pub fn Clues.shares_reference(self, other: Clues) -> Bool {
  @references.any(number => other.references.has(number) or other.mentions.has(number))
    or other.references.any(number => @mentions.has(number))
}

pub fn Clues.shared_names(self, other: Clues) -> Int { @names.count(name => other.names.has(name)) }

// Whether, just before a shared name, one has a single letter, and the other has that letter or a
// name that begins with it.
pub fn Clues.shares_initial(self, other: Clues) -> Bool {
  @initials.any(mine => other.initials.any(theirs => {
    (mine.is_alone or theirs.is_alone) and mine.letter == theirs.letter and mine.name == theirs.name
  }))
}

// Whether two payments are different cheques. A bare reference counts as a cheque's number if it
// could come from the same chequebook as the other.
pub fn Clues.is_other_cheque(self, other: Clues) -> Bool {
  if @cheque is not none and other.cheque is not none {
    return not @references.any(number => other.references.has(number))
  }

  if @shares_reference(other) { return false }
  mine = @references.last()?.to_int() else return false
  theirs = other.references.last()?.to_int() else return false
  min(mine, theirs) >= first_cheque_number and (mine - theirs).abs() < chequebook_size
}
