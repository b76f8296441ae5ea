import ./samples { day }

// The items are: 0 and 1 the openings, 2 the cheque, 3 a discrepancy on its line, 4 the bank's
// charge and 5 the cheque at the bank.
fn sample() -> Ledger {
  Ledger.new(
    samples.items_of(["01-20,104,Rope,-80,921"], ["01-31,,Account fee,-5", "03-01,104,Cheque,-80"])
  )
}

fn listed(ledger: Ledger, date: Str) -> List<Int> {
  ledger.reconcile(day(date)).outstanding.map(line => line.id)
}

test "the balances are the written ones, discrepancies included" {
  january = sample().reconcile(day("01-31"))
  expect january.cashbook == 921 and january.bank == 995
}

test "an item is listed from its date until the day it clears" {
  var ledger = sample()
  expect ledger.clear([0, 1]) and ledger.clear([5, 2])
  expect listed(ledger, "01-19") == []
  expect listed(ledger, "01-31") == [2, 3, 4]
  expect listed(ledger, "02-28") == [2, 3, 4]
  expect listed(ledger, "03-01") == [3, 4]
}

test "items don't clear unless they're outstanding and cancel out" {
  var ledger = sample()
  expect ledger.clear([0, 1])
  ids: List<Int> = each([], [2], [2, 4], [0, 1], [2, 5, 2, 5], [2, 6], [-1])
  expect not ledger.clear(ids)
}
