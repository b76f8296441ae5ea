test "lines that are together have to be matched as confirmed" {
  decided = Decisions { together: [[2, 3]] }
  expect check(decided, [Match { basis: :confirmed, ids: [2, 3] }], [])
  expect not check(decided, [], [])
  expect not check(decided, [Match { basis: :amount, ids: [2, 3] }], [])
  expect not check(decided, [Match { basis: :confirmed, ids: [2, 4] }], [])
}

test "lines that are apart can't share a match or a suggestion" {
  var decided = Decisions {}
  decided.keep_apart([2], [4])
  other = each(3, 4)
  twins = Suggestion { finding: :entered_twice, ids: [2], evidence: [other] }
  expect check(decided, [Match { basis: :batch, ids: [2, other, 5] }], []) == (other == 3)
  expect check(decided, [], [twins]) == (other == 3)
}

test "an entry that's right can be shown, but not blamed" {
  decided = Decisions { right: Set.of([2]) }
  expect check(decided, [], [Suggestion { finding: :ask_bank, ids: [2, 3] }])
  expect check(decided, [], [Suggestion { finding: :entered_twice, ids: [3], evidence: [2] }])
  expect not check(decided, [], [Suggestion { finding: :other_amount(5), ids: [2, 3] }])
}
