import random
import ./decisions { Decisions }
import ./pool { Pool }
import ./samples

test "the ways are just the largest choices in which no two are apart" {
  var rng = random.new(each(0..200)), decided = Decisions {}
  for _ in 0..rng.below(8) { decided.keep_apart([2 + rng.below(6)], [2 + rng.below(6)]) }
  all_items = samples.items_of(List.filled(6, "01-05,,Fee,12"), [])
  fees = Pool.new(all_items, decided).entries(:cashbook)
  choices = List.filled_by(64, bits => fees.filter(fee => (bits >> (fee.id - 2)) % 2 == 1))
  largest = choices.filter(chosen => {
    fees.all(fee => ids(chosen).has(fee.id) != chosen.any(other => fee.is_apart_from(other)))
  })

  expect ways(fees).map(ids).sorted() == largest.map(ids).sorted()
  expect ways(fees)[0][0].id == 2
}
