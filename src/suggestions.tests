import ./samples { advice }

test "a reversed sign" {
  expect advice(["01-05,,Gas,45"], ["01-09,,CARD 7,-45"])
    == ["Reversed sign? Change cashbook:3 from +45.00 to -45.00."]
}

test "swapped digits in a cheque that cleared much later" {
  expect advice(["01-05,104,Rope,-186.20"], ["11-09,,CHQ 104,-168.20"])
    == ["Swapped digits? Change cashbook:3 from -186.20 to -168.20."]
}

test "a misplaced decimal point needs a name or a reference" {
  expect advice(["01-05,,Rope,-8"], ["01-09,,ROPE SHOP,-80"])
    == ["Misplaced decimal point? Change cashbook:3 from -8.00 to -80.00."]
  expect not advice(["01-05,,Rope,-8"], ["01-09,,GAS,-80"]).any(text => text.contains("decimal"))
}

test "a cheque for some other amount" {
  expect advice(["01-05,104,Rope,-80"], ["01-09,,CHQ 104,-30"])
    == ["Same reference, different amount. Change cashbook:3 from -80.00 to -30.00?"]
}

test "different cheques aren't taken for a copying mistake" {
  expect not advice(["01-05,104,Rope,-54"], ["01-09,,CHQ 105,-45"])
    .any(text => text.contains("Swapped"))
}

test "a mistake in one fee of a batch" {
  (fee, expected) = each(
    ("54", "Swapped digits? Change cashbook:4 from +54.00"),
    ("-45", "Reversed sign? Change cashbook:4 from -45.00"),
    ("4.50", "Misplaced decimal point? Change cashbook:4 from +4.50"),
  )

  expect advice(["03-01,,A,20", "03-02,,B,{fee}", "03-03,,C,30"], ["03-09,,DEPOSIT,95"])
    == ["{expected} to +45.00, and these add up to the deposit."]
}

test "an entry made twice, whether or not the real one has cleared" {
  cashbook = ["01-05,104,Rope,-80", "01-06,104,Rope,-80"]
  expect advice(cashbook, []) == ["Entered twice? If so, remove or reverse cashbook:4."]
  expect advice(cashbook, ["01-09,104,CHQ,-80"]) is [text] and text.starts_with("Entered twice?")
}

test "two equal entries that both cleared are no mistake" {
  expect advice(["01-05,,Gas,-9", "01-05,,Gas,-9"], ["01-06,,GAS,-9", "01-06,,GAS,-9"]) == []
}

test "a fee entered twice in a batch" {
  cashbook = ["03-01,,Ann,20", "03-02,,Bob,45", "03-02,,Bob,45", "03-03,,Cat,30"]
  expect advice(cashbook, ["03-19,,DEPOSIT,95"])
    == ["Entered twice? If so, remove or reverse cashbook:5."]
}
