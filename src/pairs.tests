import ./samples { matches }

test "a cheque is known by its number, however late it clears" {
  cashbook = ["01-05,101,Rope,-80", "12-01,102,Gas,-80"]
  expect matches(cashbook, ["12-03,,CHQ 000101,-80"]) == ["reference: Rope, CHQ 000101"]
}

test "different cheques for the same amount don't pair" {
  expect matches(["01-05,101,Rope,-80"], ["01-06,,CHQ 102,-80"]) == []
}

test "a name counts for more than a date" {
  cashbook = ["03-01,,Hut fee Smith,20", "03-05,,Hut fee Jones,20"]
  expect matches(cashbook, ["03-05,,TFR A SMITH,20"]) == ["name: Hut fee Smith, TFR A SMITH"]
}

test "one missing payment doesn't shift the rest of a series" {
  cashbook = ["01-01,,Rent 1,-50", "02-01,,Rent 2,-50", "03-01,,Rent 3,-50"]
  expect matches(cashbook, ["02-03,,SO 2,-50", "03-03,,SO 3,-50"])
    == ["near: Rent 2, SO 2", "near: Rent 3, SO 3"]
}

test "a late payment pairs by its amount, unless the bank names someone else" {
  cashbook = ["01-05,,Rope,-80"]
  expect matches(cashbook, ["11-20,,CHEQUE,-80"]) == ["amount: Rope, CHEQUE"]
  expect matches(cashbook, ["11-20,,DD MUTUAL INSURANCE,-80"]) == []
}

test "a cheque doesn't clear months before it's written" {
  expect matches(["06-05,,Rope,-80"], ["01-20,,CHEQUE,-80"]) == []
}

test "a charge pairs with its late entry, and not with stamps at the same price" {
  cashbook = ["01-31,,Stamps,-5", "12-31,,Bank charges,-5"]
  expect matches(cashbook, ["01-31,,ACCOUNT FEE,-5"]) == ["name: ACCOUNT FEE, Bank charges"]
}

test "a cent's difference, or the other sign, is no pair" {
  expect matches(["01-05,101,Rope,-80"], [each("01-05,101,Rope,-80.01", "01-05,101,Rope,80")]) == []
}

test "a miscopied cheque doesn't take another payment's place" {
  cashbook = ["01-05,104,Rope,-54", "01-06,,Gas,-45"]
  expect matches(cashbook, ["01-07,,CHQ 104,-45"]) == []
}
