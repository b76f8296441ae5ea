// Fees that are banked together, with a paying-in slip or without.
import server/scenarios { run_command, write_file }
import ./machine { on_machine, printed, write_record }

test "a deposit may be paid in, at a post office, or by bank giro credit" with scenarios {
  cashbook = [
    "01-05,502,Hut fee Abel,12",
    "01-06,502,Hut fee Chen,42",
    "01-07,502,Hut fee Diaz,48",
    "01-12,,Hut fee Evans,30",
    "01-13,,Hut fee Ford,45",
    "01-19,,Hut fee Gray,24",
    "01-20,,Hut fee Hill,36",
  ]

  bank = ["01-09,502,PAID IN AT KENDAL,84", "01-16,,POST OFFICE,75", "01-23,,BGC,60"]
  on_machine(() => {
    write_record("book", cashbook)
    write_record("bank", bank)
    expect run_command("book bank").stdout.contains("""
      Cleared this month
        - one total for several entries
           cashbook  2026-01-12      +30.00  Hut fee Evans (book:6)
           cashbook  2026-01-13      +45.00  Hut fee Ford (book:7)
           bank      2026-01-16      +75.00  POST OFFICE (bank:4)
        - one total for several entries
           cashbook  2026-01-19      +24.00  Hut fee Gray (book:8)
           cashbook  2026-01-20      +36.00  Hut fee Hill (book:9)
           bank      2026-01-23      +60.00  BGC (bank:5)

      Suggested corrections
        1. Swapped digits? Change book:4 from +42.00 to +24.00, and these add up to the deposit.
      """)
  })
}

test "a slip takes a fee that has no number, and leaves a cheque that has its own" with scenarios {
  cashbook = [
    "01-02,501,Rope,-50",
    "01-03,501,Hut fee Abel,30",
    "01-05,501,Hut fee Chen,45",
    "01-08,,Hut fee Diaz,24",
  ]

  on_machine(() => {
    write_record("book", cashbook)
    write_record("bank", ["01-12,501,COUNTER CREDIT,99", "01-15,,CHQ 000501,-50"])
    expect run_command("book bank").stdout.contains("""
      Cashbook balance at 2026-01-31  1,049.00
      Bank balance at 2026-01-31      1,049.00

      Cleared this month
        - one total for several entries
           cashbook  2026-01-03      +30.00  Hut fee Abel [501] (book:4)
           cashbook  2026-01-05      +45.00  Hut fee Chen [501] (book:5)
           cashbook  2026-01-08      +24.00  Hut fee Diaz (book:6)
           bank      2026-01-12      +99.00  COUNTER CREDIT [501] (bank:3)

      All suggested corrections
      """)
  })
}

test "a fee is on its slip though the member's cheque has a number too" with scenarios {
  on_machine(() => {
    write_record("bank", ["01-12,501,COUNTER CREDIT,99", "01-20,,TFR CHEN,45"])
    write_file(
      "book",
      """
        Date,Ref,Cheque,Details,Amount
        2026-01-01,,,Opening balance,1000
        2026-01-03,501,,Hut fee Abel,30
        2026-01-04,501,000777,Hut fee Chen,45
        2026-01-05,501,,Hut fee Diaz,24
        """,
    )

    expect run_command("book bank").stdout.contains("""
      Cashbook balance at 2026-01-31          1,099.00
        Other bank lines not in the cashbook
          2026-01-20  TFR CHEN                  +45.00  bank:4  see suggestion 1
      Bank balance at 2026-01-31              1,144.00
      """)
  })
}

test "a reversed sign on a numbered slip is blamed on its own fee" with scenarios {
  cashbook = [
    "01-03,501,Hut fee Abel,30",
    "01-04,501,Hut fee Chen,-60",
    "01-05,501,Hut fee Diaz,60",
  ]
  on_machine(() => {
    write_record("book", cashbook)
    write_record("bank", ["01-12,501,COUNTER CREDIT,150"])
    expect run_command("book bank").stdout.contains("""
      Bank balance at 2026-01-31              1,150.00

      Suggested corrections
        1. Reversed sign? Change book:4 from -60.00 to +60.00, and these add up to the deposit.
           cashbook  2026-01-04      -60.00  Hut fee Chen [501] (book:4)
           cashbook  2026-01-03      +30.00  Hut fee Abel [501] (book:3)
           cashbook  2026-01-05      +60.00  Hut fee Diaz [501] (book:5)
           bank      2026-01-12     +150.00  COUNTER CREDIT [501] (bank:3)

      All suggested corrections
      """)
  })
}

test "a fee that was forgotten isn't made up from another slip" with scenarios {
  cashbook = [
    "01-03,501,Hut fee Abel,30",
    "01-05,501,Hut fee Chen,45",
    "01-08,502,Hut fee Diaz,24",
    "01-20,502,Hut fee Evans,36",
  ]

  on_machine(() => {
    write_record("book", cashbook)
    write_record("bank", ["01-12,501,COUNTER CREDIT,99"])
    expect run_command("book bank").stdout.contains("""
      Bank balance at 2026-01-31              1,099.00

      Suggested corrections
        1. The deposit is 24.00 above the receipts before it. Check its paying-in slip.
           bank      2026-01-12      +99.00  COUNTER CREDIT [501] (bank:3)
           cashbook  2026-01-03      +30.00  Hut fee Abel [501] (book:3)
           cashbook  2026-01-05      +45.00  Hut fee Chen [501] (book:4)

      All suggested corrections
      """)
  })
}

test "a slip clears without the fee that's on it twice" with scenarios {
  cashbook = [
    "01-03,501,Hut fee Abel,36",
    "01-04,502,Hut fee Chen,24",
    "01-04,502,Hut fee Chen,24",
    "01-05,501,Hut fee Diaz,48",
    "01-14,502,Hut fee Evans,60",
    "01-16,503,Hut fee Ford,24",
  ]

  on_machine(() => {
    write_record("book", cashbook)
    write_record("bank", ["01-12,501,COUNTER CREDIT,84", "01-22,502,COUNTER CREDIT,84"])
    expect run_command("book bank").stdout.contains("""
        - one total for several entries
           cashbook  2026-01-04      +24.00  Hut fee Chen [502] (book:4)
           cashbook  2026-01-14      +60.00  Hut fee Evans [502] (book:7)
           bank      2026-01-22      +84.00  COUNTER CREDIT [502] (bank:4)

      Suggested corrections
        1. Entered twice? If so, remove or reverse book:5.
           cashbook  2026-01-04      +24.00  Hut fee Chen [502] (book:5)
           cashbook  2026-01-04      +24.00  Hut fee Chen [502] (book:4)

      All suggested corrections
      """)
  })
}

// Evans's fee was held over to slip 502, on which Chen's should be 24.00.
const held_over_fees: [Str] = [
  "01-03,501,Hut fee Abel,36",
  "01-04,502,Hut fee Evans,12",
  "01-05,501,Hut fee Ford,24",
  "01-14,502,Hut fee Chen,42",
  "01-15,502,Hut fee Diaz,48",
]

const held_over_deposits: [Str] = ["01-12,501,COUNTER CREDIT,60", "01-22,502,COUNTER CREDIT,84"]

test "swapped digits are found on a numbered slip that has cash held over" with scenarios {
  on_machine(() => {
    write_record("book", held_over_fees)
    write_record("bank", held_over_deposits)
    expect run_command("book bank").stdout.contains("""
           bank      2026-01-12      +60.00  COUNTER CREDIT [501] (bank:3)

      Suggested corrections
        1. Swapped digits? Change book:6 from +42.00 to +24.00, and these add up to the deposit.
           cashbook  2026-01-14      +42.00  Hut fee Chen [502] (book:6)
           cashbook  2026-01-04      +12.00  Hut fee Evans [502] (book:4)
           cashbook  2026-01-15      +48.00  Hut fee Diaz [502] (book:7)
           bank      2026-01-22      +84.00  COUNTER CREDIT [502] (bank:4)

      All suggested corrections
      """)
  })
}

test "a correction clears a numbered slip that has cash held over" with scenarios {
  cashbook = held_over_fees + ["02-10,502,Correction Chen,-18"]
  on_machine(() => {
    write_record("book", cashbook)
    write_record("bank", held_over_deposits + ["02-28,,Closing balance,1144"])
    expect run_command("book bank").stdout.contains("""
      Cashbook balance at 2026-02-28  1,144.00
      Bank balance at 2026-02-28      1,144.00

      Cleared this month
        - put right by a correcting entry
           cashbook  2026-01-04      +12.00  Hut fee Evans [502] (book:4)
           cashbook  2026-01-14      +42.00  Hut fee Chen [502] (book:6)
           cashbook  2026-01-15      +48.00  Hut fee Diaz [502] (book:7)
           bank      2026-01-22      +84.00  COUNTER CREDIT [502] (bank:4)
           cashbook  2026-02-10      -18.00  Correction Chen [502] (book:8)

      All suggested corrections
      =========================
      None.
      """)
  })
}

test "a deposit that skips fees is a guess, and a quarter's charges clear together" with scenarios {
  cashbook = [
    "03-01,,Hut fee Abel,21.00,1021.00",
    "03-02,,Hut fee Chen,400.00,1421.00",
    "03-03,,Hut fee Diaz,35.00,1456.00",
    "03-04,,Hut fee Evans,500.00,1956.00",
    "03-05,,Hut fee Ford,17.00,1973.00",
    "03-31,,Bank charges for the quarter,-15.00,1958.00",
  ]
  bank = [
    "01-28,,ACCOUNT FEE,-5.00,995.00",
    "02-28,,ACCOUNT FEE,-5.00,990.00",
    "03-20,,DEPOSIT,73.00,1063.00",
    "03-28,,ACCOUNT FEE,-5.00,1058.00",
    "03-31,,INTEREST,2.00,1060.00",
  ]
  on_machine(() => {
    write_record("cashbook.csv", cashbook)
    write_record("bank.csv", bank)
    expect run_command("cashbook.csv bank.csv") == printed("loose_batch.txt")
  })
}

test "a named gift and another cheque's line only get suggestions" with scenarios {
  cashbook = [
    "01-05,101,Rope,-80.00,920.00",
    "01-10,,Hut fee Abel,20.00,940.00",
    "01-11,,Hut fee Chen,400.00,1340.00",
    "01-12,,Hut fee Diaz,30.00,1370.00",
  ]
  bank = ["01-08,,CHQ 000110,-80.00,920.00", "01-28,,GIFT MRS BROWN,50.00,970.00"]
  on_machine(() => {
    write_record("cashbook.csv", cashbook)
    write_record("bank.csv", bank)
    expect run_command("cashbook.csv bank.csv") == printed("only_suggested.txt")
  })
}
