import ./samples

fn unmatched(cashbook: [Str], bank: [Str]) -> List<Text> {
  pool = run(samples.items_of(cashbook, bank))
  pool.all.filter(each => pool.is_open(each)).map(each => "{each.side} {each.kind} {each.amount}")
}

test "openings that differ stay listed, and nothing is made up for them" {
  expect unmatched(["01-01,,Opening balance,920"], [])
    == ["cashbook opening 920.00", "bank opening 1000.00"]
}

test "either record may begin earlier than the other" {
  longer = ["01-10,,Gift,30", "01-20,,Gas,-10", "02-05,,Rope,-80"]
  shorter = ["02-01,,Opening balance,1020", "02-05,,Rope,-80"]
  expect unmatched(longer, shorter) == [] and unmatched(shorter, longer) == []
}
