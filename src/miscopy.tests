import random
import ./pool { Pool }
import ./samples

test "each mistake is told from the amounts" {
  expect mistake(45, -45) == :reversed_sign
  expect mistake(-54, -45) == :swapped_digits and mistake(12.30, 13.20) == :swapped_digits
  expect mistake(0.05, 0.50) == :swapped_digits and mistake(123, 321) == :swapped_digits
  expect mistake(20, 2) == :shifted_point and mistake(-12.50, -1250) == :shifted_point
  expect mistake(54, each(54, -45, 63, 54.01)) is none
}

// The plain version compares the written figures, a character at a time.
fn differ_by_a_swap(a: Int, b: Int) -> Bool {
  left = a.zero_pad(3)
  right = b.zero_pad(3)
  if left.size != right.size { return false }
  different = List.filled_by(left.size, at => at).filter(at => left[at] != right[at])
  different is [i, j] and left[i] == right[j] and left[j] == right[i]
}

test "swapped digits are found exactly, for every pair of amounts up to 12.00" {
  for written in 1..=1200 {
    swaps = originals(Money.units(-written)).filter(((_, how)) => how == :swapped_digits)
    for actual in 1..=1200 {
      expect swaps.any(((amount, _)) => amount.units == -actual)
        == differ_by_a_swap(written, actual)
    }
  }
}

fn twins(first: Str, second: Str) -> Bool {
  entries = Pool.new(samples.items_of([first, second], [])).entries(:cashbook)
  are_twins(entries[0], entries[1])
}

test "an entry made twice is told from two that are alike" {
  expect twins("01-05,,Rope,-80", "01-12,104,Rope from Alpine,-80")
  expect twins("01-05,,Cheque 104,-80", "06-05,,Chq 104 rope,-80")
  expect twins("01-05,,Hut fee,20", "01-05,,Hut fee,20")
  expect not twins("01-05,,Hut fee,20", "01-06,,Hut fee,20")
  expect not twins("01-05,,Hut fee Ann Lee,20", "01-05,,Hut fee Bob Lee,20")
  expect not twins("01-05,104,Rope,-80", "01-05,105,Rope,-80")
  expect not twins("01-05,,Rent,-80", "02-05,,Rent,-80")
}

test "the repeats among any receipts are those with an earlier twin among them" {
  var rng = random.new(each(0..300))
  lines = List
    .filled_by(12, _ => {
      words = ["Hut fee", "Ann", "Ann Lee", "Bob Lee", "Cheque 7", "Ann cheque 7"][rng.below(6)]
      "0{rng.between(1, 2)}-{rng.between(10, 28)},,{words},{[20, 30][rng.below(2)]}"
    })
    .sorted()

  pool = Pool.new(samples.items_of(lines, []))
  receipts = pool.entries(:cashbook).filter(_ => rng.chance(0.7))
  expect repeats(receipts)
    == receipts.map(entry => receipts.any(other => other.id < entry.id and are_twins(other, entry)))
}
