// Rows that state a balance, and where they stand in a file.
import server/scenarios { run_command, write_file }
import ./machine { on_machine, printed, write_lines, write_record }

test "a balance that's carried forward is no payment" with scenarios {
  on_machine(() => {
    write_record("bank", ["01-09,,CARD ROPE SHOP,-50,950"])
    closing = each("Balance carried forward,,950,,", "Closing balance,,950,,", "Balance c/f,,,950,")
    write_file(
      "book",
      """
        Date,Details,In,Out,Amount,Balance
        2026-01-01,Balance brought forward,1000.00,,,1000.00
        2026-01-05,Rope,,50.00,,950.00
        2026-01-31,{closing}
        """,
    )

    expect run_command("book bank").stdout.contains("""
      Cashbook balance at 2026-01-31  950.00
      Bank balance at 2026-01-31      950.00
      """)
  })
}

test "a book may be ruled off to nothing, and opened again" with scenarios {
  on_machine(() => {
    write_record("bank", ["01-09,,CARD ROPE SHOP,-50,950", "02-28,,Carried forward,950"])
    write_file(
      "book",
      """
        Date,Details,In,Out,Balance
        2026-01-01,Balance b/d,1000.00,,1000.00
        2026-01-05,Rope,,50.00,950.00
        2026-01-31,BALANCE C/D,,950.00,0.00
        2026-02-01,b/d,950.00,,950.00
        2026-02-20,Maps,,42.00,908.00
        2026-02-28,Closing balance,,908.00,
        """,
    )

    expect run_command("book bank").stdout.contains("""
      Month    Cashbook    Bank  Difference  Items
      2026-01    950.00  950.00        0.00      0
      2026-02    908.00  950.00      +42.00      1

      Suggested corrections: 0.
      """)
  })
}

test "a book may be ruled off by a spreadsheet that fills empty cells with 0.00" with scenarios {
  on_machine(() => {
    write_record("bank", ["01-09,,CARD ROPE SHOP,-50,950", "02-21,,CARD MAPS,-42,908"])
    write_file(
      "book",
      """
        Date,Details,In,Out,Balance
        2026-01-01,Opening balance,1000.00,0.00,1000.00
        2026-01-05,Rope,0.00,50.00,950.00
        2026-01-31,Balance c/f,0.00,950.00,0.00
        2026-02-01,Balance b/f,950.00,0.00,950.00
        2026-02-20,Maps,0.00,42.00,908.00
        2026-02-28,Balance c/f,0.00,908.00,
        """,
    )

    expect run_command("book bank").stdout.contains("""
      Month    Cashbook    Bank  Difference  Items
      2026-01    950.00  950.00        0.00      0
      2026-02    908.00  908.00        0.00      0

      Suggested corrections: 0.
      """)
  })
}

test "a balance that's miscopied as it's carried forward is a discrepancy" with scenarios {
  on_machine(() => {
    write_record("bank", ["01-09,,CARD ROPE SHOP,-50,950"])
    write_file(
      "book",
      """
        Date,Details,In,Out,Balance
        2026-01-01,Opening balance,1000.00,,
        2026-01-05,Rope,,50.00,
        2026-01-31,Balance c/f,,905.00,
        """,
    )

    expect run_command("book bank").stdout.contains("""
      Cashbook balance at 2026-01-31             905.00
        Slips in the cashbook's running balance
          2026-01-31  Balance after Balance c/f  +45.00  book:4  see suggestion 1
      Bank balance at 2026-01-31                 950.00

      Suggested corrections
        1. Swapped digits in the balance? book:4 has 905.00, but the sum is 950.00.
      """)
  })
}

test "both records may close overdrawn, and a booking carried forward is an entry" with scenarios {
  cashbook = [
    "01-05,,Roof repair,-1200",
    "01-28,,Booking carried forward Ito,25",
    "01-31,,Balance c/f,-175",
  ]

  on_machine(() => {
    write_record("book", cashbook)
    write_file(
      "bank",
      """
        Date,Details,In,Out,Balance
        2026-01-01,Opening balance,,,1000.00
        2026-01-09,ROOF REPAIR,,1200.00,
        2026-01-31,Closing balance,,200.00,
        """,
    )

    expect run_command("book bank").stdout.contains("""
      Cashbook balance at 2026-01-31               -175.00
        Receipts not yet banked
          2026-01-28  Booking carried forward Ito   -25.00  book:4
      Bank balance at 2026-01-31                   -200.00
      """)
  })
}

test "neither a receipt's number nor an abbreviated balance is counted as money" with scenarios {
  cashbook = """
    Date,Details,Receipt,Income,Expenses,Balance
    2026-01-01,Opening balance,,,,1000.00
    2026-01-10,Hut fee Abel,17,36.00,,
    2026-01-12,Rope,18,,40.00,
    2026-01-31,Balance  c/d,,,996.00,
    2026-02-01,Bal b/fwd,,996.00,,
    2026-02-03,Hut fee Chen,19,48.00,,
    """

  bank = """
    Date,Details,Ref,Amount,Balance
    2026-01-01,Opening balance,,,1000.00
    2026-01-11,TFR ABEL,,36.00,1036.00
    2026-01-13,CARD ROPE,,-40.00,996.00
    2026-02-28,Closing balance,,,996.00
    """

  on_machine(() => {
    write_file("cashbook.csv", cashbook)
    write_file("bank.csv", bank)
    expect run_command("cashbook.csv bank.csv") == printed("not_money.txt")
  })
}

test "a closing row at the top comes last, and an opening row at the bottom first" with scenarios {
  cashbook = [
    "01-26,102,Chimney sweep,-95.00",
    "01-20,,Hut fee Abel,36.00",
    "01-09,,Rope,-40.00",
    "01-10,,Maps,-25.00",
    "01-01,,Opening balance,,1000.00",
  ]

  bank = [
    "01-31,,Closing balance,,971.00",
    "01-20,,TFR ABEL,36.00",
    "01-09,,CARD ROPE,-40.00",
    "01-10,,CARD MAPS,-25.00",
  ]

  on_machine(() => {
    write_lines("cashbook.csv", cashbook)
    write_lines("bank.csv", bank)
    expect run_command("cashbook.csv bank.csv") == printed("closing_at_top.txt")
  })
}

test "a statement whose newest day comes first closes at its closing balance" with scenarios {
  on_machine(() => {
    write_record("book", ["01-05,101,Rope,-186", "01-25,102,Paint,-50", "01-26,103,Gas,-20"])
    write_file(
      "bank",
      """
        Date,Details,Amount,Balance
        2026-01-31,CHQ 102,-50.00,
        2026-01-31,CHQ 103,-20.00,
        2026-01-31,Closing balance,,744.00
        2026-01-09,CHQ 101,-186.00,
        """,
    )

    expect run_command("book bank").stdout.contains("""
      Cashbook balance at 2026-01-31  744.00
      Bank balance at 2026-01-31      744.00
      """)
  })
}

test "a wrong running balance is given its likely cause, or is undone by a later one"
    with scenarios {
  cashbook = [
    "01-05,,Rope,-80.00,902.00", "01-08,,Gas,-10.00,910.00", "01-12,,Maps,-25.00,935.00",
    "01-20,,Paint,-42.00,935.00",
  ]
  bank = [
    "01-06,,CARD ROPE,-80.00,920.00",
    "01-09,,CARD GAS,-10.00,910.00",
    "01-13,,CARD MAPS,-25.00,885.00",
    "01-21,,CARD PAINT,-42.00,843.00",
  ]
  on_machine(() => {
    write_record("cashbook.csv", cashbook)
    write_record("bank.csv", bank)
    expect run_command("cashbook.csv bank.csv") == printed("wrong_balances.txt")
  })
}
