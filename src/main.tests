// These tests run the real main on a simulated machine.
import server/scenarios { CommandResult, run_command, start_command, write_file }
import ./machine { on_machine, printed, write_lines, write_record }

test "each month's column adds up from the cashbook's balance to the bank's" with scenarios {
  cashbook = ["01-01,,Opening balance,900", "01-20,104,Rope,-80,821", "02-27,,Hut fee,30,851"]
  on_machine(() => {
    write_record("book", cashbook)
    write_record("bank", ["01-31,,Gift,2500"])
    expect run_command("book bank") == printed("two_months.txt")
  })
}

test "a record that can't be used is refused, and nothing is printed" with scenarios {
  on_machine(() => {
    write_record("book", [])
    write_record("bank", ["01-05,,Gift,20,1030"])
    write_file("latin", [0x64, 0xe9])
    (arguments, message) = each(
      ("x bank", "x: no such file or folder"),
      ("latin bank", "save it as CSV in UTF-8"),
      ("book bank", "bank:3: the balance is 10.00 above what the lines before it add up to"),
      ("book", "STATEMENT"),
      ("book bank --dates ymd", "--dates"),
    )

    outcome = run_command(arguments)
    expect outcome.exit_code == 2 and outcome.stdout == "" and outcome.stderr.contains(message)
  })
}

test "last year's outstanding cheque goes above the opening balance" with scenarios {
  on_machine(() => {
    write_lines("book", ["2025-11-03,98,Gas,-80", "01-01,,Opening balance,920"])
    write_record("bank", ["02-10,,CHQ 98,-80"])
    expect run_command("book bank").stdout.contains("""
      Month    Cashbook      Bank  Difference  Items
      2026-01    920.00  1,000.00      +80.00      1
      2026-02    920.00    920.00        0.00      0
      """)
  })
}

test "a suspected mistake stays a suggestion, and both of its lines stay listed" with scenarios {
  on_machine(() => {
    write_record("book", ["01-05,104,Rope,-54"])
    write_record("bank", ["01-09,,CHQ 104,-45"])
    expect run_command("book bank").stdout.contains("""
      Cashbook balance at 2026-01-31          946.00
        Payments not yet through the bank
          2026-01-05  Rope [104]              +54.00  book:3  see suggestion 1
        Other bank lines not in the cashbook
          2026-01-09  CHQ 104                 -45.00  bank:3  see suggestion 1
      Bank balance at 2026-01-31              955.00

      Suggested corrections
        1. Swapped digits? Change book:3 from -54.00 to -45.00.
           cashbook  2026-01-05      -54.00  Rope [104] (book:3)
           bank      2026-01-09      -45.00  CHQ 104 (bank:3)
      """)
  })
}

test "what was carried forward is shown clearing, and the rest with --all-pairs" with scenarios {
  on_machine(() => {
    write_record("book", ["01-05,104,Rope,-80", "01-06,,Gas,-9"])
    write_record("bank", ["01-07,,GAS,-9", "03-09,,CHQ 104,-80"])
    usual = run_command("book bank").stdout
    expect usual.count("+80.00  book:3") == 2 and not usual.contains("GAS")
    expect usual.contains("""
      Cashbook balance at 2026-03-31  911.00
      Bank balance at 2026-03-31      911.00

      Cleared this month
        - same amount and reference
           cashbook  2026-01-05      -80.00  Rope [104] (book:3)
           bank      2026-03-09      -80.00  CHQ 104 (bank:4)
      """)

    expect run_command("book bank --all-pairs").stdout.contains("GAS (bank:3)")
  })
}

test "a description can't send commands to the terminal" with scenarios {
  on_machine(() => {
    write_record("book", ["01-05,,\"a\u{1b}[2J\nb\",-80"])
    write_record("bank", [])
    expect run_command("book bank").stdout.contains("a\u{fffd}[2J\u{fffd}b")
  })
}

test "--dates says which month a date is in" with scenarios {
  on_machine(() => {
    write_file("both", "date,amount,balance\n03/04/2026,,5\n")
    expect run_command("both both --dates dmy").stdout.contains("April 2026")
    expect run_command("both both --dates mdy").stdout.contains("March 2026")
  })
}

test "a reader that goes away ends the tool with 141" with scenarios {
  on_machine(() => {
    write_record("book", [])
    write_record("bank", [])
    process = start_command("book bank")
    process.close_output()
    expect process.wait_for_exit(1m) == 141
  })
}

test "the member who hasn't paid is the one who's listed" with scenarios {
  cashbook = ["01-10,,Subs Ben Adams,30,1030", "01-12,,Subs Emma Brook,30,1060"]
  on_machine(() => {
    write_record("book", cashbook)
    write_record("bank", ["01-12,,FPI B ADAMS SUBS,30,1030"])
    expect run_command("book bank").stdout.contains("""
      Cashbook balance at 2026-01-31   1,060.00
        Receipts not yet banked
          2026-01-12  Subs Emma Brook    -30.00  book:4
      Bank balance at 2026-01-31       1,030.00
      """)
  })
}

test "a reversed sign on a numbered slip is blamed on its own fee" with scenarios {
  cashbook = [
    "01-03,501,Hut fee Abel,30",
    "01-04,501,Hut fee Chen,-60",
    "01-05,501,Hut fee Diaz,60",
  ]
  on_machine(() => {
    write_record("book", cashbook)
    write_record("bank", ["01-12,501,COUNTER CREDIT,150"])
    expect run_command("book bank").stdout.contains("""
      Bank balance at 2026-01-31              1,150.00

      Suggested corrections
        1. Reversed sign? Change book:4 from -60.00 to +60.00, and these add up to the deposit.
           cashbook  2026-01-04      -60.00  Hut fee Chen [501] (book:4)
           cashbook  2026-01-03      +30.00  Hut fee Abel [501] (book:3)
           cashbook  2026-01-05      +60.00  Hut fee Diaz [501] (book:5)
           bank      2026-01-12     +150.00  COUNTER CREDIT [501] (bank:3)

      All suggested corrections
      """)
  })
}

// Evans's fee was held over to slip 502, on which Chen's should be 24.00.
const held_over_fees: [Str] = [
  "01-03,501,Hut fee Abel,36",
  "01-04,502,Hut fee Evans,12",
  "01-05,501,Hut fee Ford,24",
  "01-14,502,Hut fee Chen,42",
  "01-15,502,Hut fee Diaz,48",
]

const held_over_deposits: [Str] = ["01-12,501,COUNTER CREDIT,60", "01-22,502,COUNTER CREDIT,84"]

test "swapped digits are found on a numbered slip that has cash held over" with scenarios {
  on_machine(() => {
    write_record("book", held_over_fees)
    write_record("bank", held_over_deposits)
    expect run_command("book bank").stdout.contains("""
           bank      2026-01-12      +60.00  COUNTER CREDIT [501] (bank:3)

      Suggested corrections
        1. Swapped digits? Change book:6 from +42.00 to +24.00, and these add up to the deposit.
           cashbook  2026-01-14      +42.00  Hut fee Chen [502] (book:6)
           cashbook  2026-01-04      +12.00  Hut fee Evans [502] (book:4)
           cashbook  2026-01-15      +48.00  Hut fee Diaz [502] (book:7)
           bank      2026-01-22      +84.00  COUNTER CREDIT [502] (bank:4)

      All suggested corrections
      """)
  })
}

test "a correction clears a numbered slip that has cash held over" with scenarios {
  cashbook = held_over_fees + ["02-10,502,Correction Chen,-18"]
  on_machine(() => {
    write_record("book", cashbook)
    write_record("bank", held_over_deposits + ["02-28,,Closing balance,1144"])
    expect run_command("book bank").stdout.contains("""
      Cashbook balance at 2026-02-28  1,144.00
      Bank balance at 2026-02-28      1,144.00

      Cleared this month
        - put right by a correcting entry
           cashbook  2026-01-04      +12.00  Hut fee Evans [502] (book:4)
           cashbook  2026-01-14      +42.00  Hut fee Chen [502] (book:6)
           cashbook  2026-01-15      +48.00  Hut fee Diaz [502] (book:7)
           bank      2026-01-22      +84.00  COUNTER CREDIT [502] (bank:4)
           cashbook  2026-02-10      -18.00  Correction Chen [502] (book:8)

      All suggested corrections
      =========================
      None.
      """)
  })
}

test "a fee that was forgotten isn't made up from another slip" with scenarios {
  cashbook = [
    "01-03,501,Hut fee Abel,30",
    "01-05,501,Hut fee Chen,45",
    "01-08,502,Hut fee Diaz,24",
    "01-20,502,Hut fee Evans,36",
  ]

  on_machine(() => {
    write_record("book", cashbook)
    write_record("bank", ["01-12,501,COUNTER CREDIT,99"])
    expect run_command("book bank").stdout.contains("""
      Bank balance at 2026-01-31              1,099.00

      Suggested corrections
        1. The deposit is 24.00 above the receipts before it. Check its paying-in slip.
           bank      2026-01-12      +99.00  COUNTER CREDIT [501] (bank:3)
           cashbook  2026-01-03      +30.00  Hut fee Abel [501] (book:3)
           cashbook  2026-01-05      +45.00  Hut fee Chen [501] (book:4)

      All suggested corrections
      """)
  })
}

test "a slip clears without the fee that's on it twice" with scenarios {
  cashbook = [
    "01-03,501,Hut fee Abel,36",
    "01-04,502,Hut fee Chen,24",
    "01-04,502,Hut fee Chen,24",
    "01-05,501,Hut fee Diaz,48",
    "01-14,502,Hut fee Evans,60",
    "01-16,503,Hut fee Ford,24",
  ]

  on_machine(() => {
    write_record("book", cashbook)
    write_record("bank", ["01-12,501,COUNTER CREDIT,84", "01-22,502,COUNTER CREDIT,84"])
    expect run_command("book bank").stdout.contains("""
        - one total for several entries
           cashbook  2026-01-04      +24.00  Hut fee Chen [502] (book:4)
           cashbook  2026-01-14      +60.00  Hut fee Evans [502] (book:7)
           bank      2026-01-22      +84.00  COUNTER CREDIT [502] (bank:4)

      Suggested corrections
        1. Entered twice? If so, remove or reverse book:5.
           cashbook  2026-01-04      +24.00  Hut fee Chen [502] (book:5)
           cashbook  2026-01-04      +24.00  Hut fee Chen [502] (book:4)

      All suggested corrections
      """)
  })
}

test "a slip takes a fee that has no number, and leaves a cheque that has its own" with scenarios {
  cashbook = [
    "01-02,501,Rope,-50",
    "01-03,501,Hut fee Abel,30",
    "01-05,501,Hut fee Chen,45",
    "01-08,,Hut fee Diaz,24",
  ]

  on_machine(() => {
    write_record("book", cashbook)
    write_record("bank", ["01-12,501,COUNTER CREDIT,99", "01-15,,CHQ 000501,-50"])
    expect run_command("book bank").stdout.contains("""
      Cashbook balance at 2026-01-31  1,049.00
      Bank balance at 2026-01-31      1,049.00

      Cleared this month
        - one total for several entries
           cashbook  2026-01-03      +30.00  Hut fee Abel [501] (book:4)
           cashbook  2026-01-05      +45.00  Hut fee Chen [501] (book:5)
           cashbook  2026-01-08      +24.00  Hut fee Diaz (book:6)
           bank      2026-01-12      +99.00  COUNTER CREDIT [501] (bank:3)

      All suggested corrections
      """)
  })
}

test "a fee is on its slip though the member's cheque has a number too" with scenarios {
  on_machine(() => {
    write_record("bank", ["01-12,501,COUNTER CREDIT,99", "01-20,,TFR CHEN,45"])
    write_file(
      "book",
      """
        Date,Ref,Cheque,Details,Amount
        2026-01-01,,,Opening balance,1000
        2026-01-03,501,,Hut fee Abel,30
        2026-01-04,501,000777,Hut fee Chen,45
        2026-01-05,501,,Hut fee Diaz,24
        """,
    )

    expect run_command("book bank").stdout.contains("""
      Cashbook balance at 2026-01-31          1,099.00
        Other bank lines not in the cashbook
          2026-01-20  TFR CHEN                  +45.00  bank:4  see suggestion 1
      Bank balance at 2026-01-31              1,144.00
      """)
  })
}

test "a balance that's carried forward is no payment" with scenarios {
  on_machine(() => {
    write_record("bank", ["01-09,,CARD ROPE SHOP,-50,950"])
    closing = each("Balance carried forward,,950,,", "Closing balance,,950,,", "Balance c/f,,,950,")
    write_file(
      "book",
      """
        Date,Details,In,Out,Amount,Balance
        2026-01-01,Balance brought forward,1000.00,,,1000.00
        2026-01-05,Rope,,50.00,,950.00
        2026-01-31,{closing}
        """,
    )

    expect run_command("book bank").stdout.contains("""
      Cashbook balance at 2026-01-31  950.00
      Bank balance at 2026-01-31      950.00
      """)
  })
}

test "a book may be ruled off to nothing, and opened again" with scenarios {
  on_machine(() => {
    write_record("bank", ["01-09,,CARD ROPE SHOP,-50,950", "02-28,,Carried forward,950"])
    write_file(
      "book",
      """
        Date,Details,In,Out,Balance
        2026-01-01,Balance b/d,1000.00,,1000.00
        2026-01-05,Rope,,50.00,950.00
        2026-01-31,BALANCE C/D,,950.00,0.00
        2026-02-01,b/d,950.00,,950.00
        2026-02-20,Maps,,42.00,908.00
        2026-02-28,Closing balance,,908.00,
        """,
    )

    expect run_command("book bank").stdout.contains("""
      Month    Cashbook    Bank  Difference  Items
      2026-01    950.00  950.00        0.00      0
      2026-02    908.00  950.00      +42.00      1

      Suggested corrections: 0.
      """)
  })
}

test "a book may be ruled off by a spreadsheet that fills empty cells with 0.00" with scenarios {
  on_machine(() => {
    write_record("bank", ["01-09,,CARD ROPE SHOP,-50,950", "02-21,,CARD MAPS,-42,908"])
    write_file(
      "book",
      """
        Date,Details,In,Out,Balance
        2026-01-01,Opening balance,1000.00,0.00,1000.00
        2026-01-05,Rope,0.00,50.00,950.00
        2026-01-31,Balance c/f,0.00,950.00,0.00
        2026-02-01,Balance b/f,950.00,0.00,950.00
        2026-02-20,Maps,0.00,42.00,908.00
        2026-02-28,Balance c/f,0.00,908.00,
        """,
    )

    expect run_command("book bank").stdout.contains("""
      Month    Cashbook    Bank  Difference  Items
      2026-01    950.00  950.00        0.00      0
      2026-02    908.00  908.00        0.00      0

      Suggested corrections: 0.
      """)
  })
}

test "a balance that's miscopied as it's carried forward is a slip" with scenarios {
  on_machine(() => {
    write_record("bank", ["01-09,,CARD ROPE SHOP,-50,950"])
    write_file(
      "book",
      """
        Date,Details,In,Out,Balance
        2026-01-01,Opening balance,1000.00,,
        2026-01-05,Rope,,50.00,
        2026-01-31,Balance c/f,,905.00,
        """,
    )

    expect run_command("book bank").stdout.contains("""
      Cashbook balance at 2026-01-31             905.00
        Slips in the cashbook's running balance
          2026-01-31  Balance after Balance c/f  +45.00  book:4  see suggestion 1
      Bank balance at 2026-01-31                 950.00

      Suggested corrections
        1. Swapped digits in the balance? book:4 has 905.00, but the sum is 950.00.
      """)
  })
}

test "both records may close overdrawn, and a booking carried forward is an entry" with scenarios {
  cashbook = [
    "01-05,,Roof repair,-1200",
    "01-28,,Booking carried forward Ito,25",
    "01-31,,Balance c/f,-175",
  ]

  on_machine(() => {
    write_record("book", cashbook)
    write_file(
      "bank",
      """
        Date,Details,In,Out,Balance
        2026-01-01,Opening balance,,,1000.00
        2026-01-09,ROOF REPAIR,,1200.00,
        2026-01-31,Closing balance,,200.00,
        """,
    )

    expect run_command("book bank").stdout.contains("""
      Cashbook balance at 2026-01-31               -175.00
        Receipts not yet banked
          2026-01-28  Booking carried forward Ito   -25.00  book:4
      Bank balance at 2026-01-31                   -200.00
      """)
  })
}

test "a year under Reference doesn't pair one member's subs with another's" with scenarios {
  cashbook = [
    "01-05,Subs 2026,Ann Smith,30",
    "01-06,Subs 2026/27,Carl Dunne,45",
    "01-07,2026,Rope,-50",
    "01-08,2027,Paint,-50",
  ]

  bank = [
    "01-09,SUBS 2026,FPI BOB JONES,30",
    "01-10,SUBS 2026/27,FPI EVE FORD,45",
    "01-12,,FPI ANN SMITH,30",
    "01-13,,FPI CARL DUNNE,45",
    "01-20,CHQ 2026,PAID,-50",
  ]

  on_machine(() => {
    write_record("book", cashbook)
    write_record("bank", bank)
    expect run_command("book bank").stdout.contains("""
      Cashbook balance at 2026-01-31                 975.00
        Payments not yet through the bank
          2026-01-08  Paint [2027]                   +50.00  book:6
        Other bank lines not in the cashbook
          2026-01-09  FPI BOB JONES [SUBS 2026]      +30.00  bank:3  see suggestion 1
          2026-01-10  FPI EVE FORD [SUBS 2026/27]    +45.00  bank:4  see suggestion 2
      Bank balance at 2026-01-31                   1,100.00
      """)
  })
}

test "a deposit may be paid in, at a post office, or by bank giro credit" with scenarios {
  cashbook = [
    "01-05,502,Hut fee Abel,12",
    "01-06,502,Hut fee Chen,42",
    "01-07,502,Hut fee Diaz,48",
    "01-12,,Hut fee Evans,30",
    "01-13,,Hut fee Ford,45",
    "01-19,,Hut fee Gray,24",
    "01-20,,Hut fee Hill,36",
  ]

  bank = ["01-09,502,PAID IN AT KENDAL,84", "01-16,,POST OFFICE,75", "01-23,,BGC,60"]
  on_machine(() => {
    write_record("book", cashbook)
    write_record("bank", bank)
    expect run_command("book bank").stdout.contains("""
      Cleared this month
        - one total for several entries
           cashbook  2026-01-12      +30.00  Hut fee Evans (book:6)
           cashbook  2026-01-13      +45.00  Hut fee Ford (book:7)
           bank      2026-01-16      +75.00  POST OFFICE (bank:4)
        - one total for several entries
           cashbook  2026-01-19      +24.00  Hut fee Gray (book:8)
           cashbook  2026-01-20      +36.00  Hut fee Hill (book:9)
           bank      2026-01-23      +60.00  BGC (bank:5)

      Suggested corrections
        1. Swapped digits? Change book:4 from +42.00 to +24.00, and these add up to the deposit.
      """)
  })
}

test "a member's hut fees that weren't entered don't clear other members' cash" with scenarios {
  cashbook = ["01-05,,Hut fee Abel,12", "01-06,,Hut fee Chen,24", "01-12,,Hut fee Diaz,48"]
  on_machine(() => {
    write_record("book", cashbook)
    write_record("bank", ["01-07,,K HAAS HUT FEES,36", "01-19,,COUNTER CREDIT,84"])
    expect run_command("book bank").stdout.ends_with("""
      =========================
        1. Not in the cashbook. If the bank is right, enter +36.00.
           bank      2026-01-07      +36.00  K HAAS HUT FEES (bank:3)

      """)
  })
}

test "a correction that shares nothing with what it clears is marked as a guess" with scenarios {
  cashbook = [
    "01-05,,Subs Ben Adams,30",
    "01-06,,Hut fee Chen,36",
    "01-12,101,Rope,-50",
    "01-20,,Subs Emma Brook,30",
    "01-22,,Cancel rope,50",
    "01-25,,Cancel Adams,-30",
  ]

  on_machine(() => {
    write_record("book", cashbook)
    write_record("bank", ["01-09,,COUNTER CREDIT,66"])
    expect run_command("book bank").stdout.contains("""
           bank      2026-01-09      +66.00  COUNTER CREDIT (bank:3)
        - put right by a correcting entry
           cashbook  2026-01-12      -50.00  Rope [101] (book:5)
           cashbook  2026-01-22      +50.00  Cancel rope (book:7)
        - perhaps put right by a correcting entry: check this
           cashbook  2026-01-20      +30.00  Subs Emma Brook (book:6)
           cashbook  2026-01-25      -30.00  Cancel Adams (book:8)

      All suggested corrections
      """)
  })
}

test "a cheque clears with two corrections, and a fee's replacement with its transfer"
    with scenarios {
  cashbook = [
    "01-05,101,Rope,-186",
    "01-20,101,Correction rope,10",
    "02-02,,Hut fee Chen,42",
    "02-03,,Reversal Chen,-42",
    "02-03,,Hut fee Chen,24",
    "02-12,101,Correction rope,8",
  ]

  on_machine(() => {
    write_record("book", cashbook)
    write_record("bank", ["01-09,,CHQ 101,-168", "02-09,,FPI L CHEN,24"])
    expect run_command("book bank").stdout.ends_with("""
      Cashbook balance at 2026-02-28  856.00
      Bank balance at 2026-02-28      856.00

      Cleared this month
        - put right by a correcting entry
           cashbook  2026-02-02      +42.00  Hut fee Chen (book:5)
           cashbook  2026-02-03      -42.00  Reversal Chen (book:6)
        - put right by a correcting entry
           cashbook  2026-01-05     -186.00  Rope [101] (book:3)
           bank      2026-01-09     -168.00  CHQ 101 (bank:3)
           cashbook  2026-01-20      +10.00  Correction rope [101] (book:4)
           cashbook  2026-02-12       +8.00  Correction rope [101] (book:8)

      All suggested corrections
      =========================
      None.

      """)
  })
}

test "a fee that's reversed and entered again, with no number, clears its slip" with scenarios {
  cashbook = [
    "01-05,502,Hut fee Abel,12",
    "01-06,502,Hut fee Chen,42",
    "01-07,502,Hut fee Diaz,48",
    "02-10,,Reversal Chen,-42",
    "02-10,,Hut fee Chen,24",
  ]

  on_machine(() => {
    write_record("book", cashbook)
    write_record("bank", ["01-09,502,COUNTER CREDIT,84"])
    expect run_command("book bank").stdout.ends_with("""
      Cleared this month
        - put right by a correcting entry
           cashbook  2026-01-05      +12.00  Hut fee Abel [502] (book:3)
           cashbook  2026-01-06      +42.00  Hut fee Chen [502] (book:4)
           cashbook  2026-01-07      +48.00  Hut fee Diaz [502] (book:5)
           bank      2026-01-09      +84.00  COUNTER CREDIT [502] (bank:3)
           cashbook  2026-02-10      -42.00  Reversal Chen (book:6)
           cashbook  2026-02-10      +24.00  Hut fee Chen (book:7)

      All suggested corrections
      =========================
      None.

      """)
  })
}

test "a cheque that's in two downloads isn't counted twice" with scenarios {
  on_machine(() => {
    write_record("book", ["01-25,102,Paint,-50", "02-05,103,Gas,-20"])
    write_record("bank", ["01-31,,CHQ 102,-50"])
    write_file("february", "Date,Details,Amount\n2026-01-31,CHQ 102,-50\n2026-02-09,CHQ 103,-20\n")
    expect run_command("book bank february") == CommandResult {
      exit_code: 2,
      stderr: "reconcile: february:2: this overlaps bank, which runs to 2026-01-31\n",
    }
  })
}

test "a statement that's given again only adds the count of repeated lines" with scenarios {
  bank = ["01-07,,GAS,-9", "01-07,,GAS,-9", "01-08,,REFUND,18", "01-31,,Closing balance,1000"]
  on_machine(() => {
    write_record("book", ["01-06,,Gas,-9"])
    write_record("bank", bank)
    write_record("saved", bank)
    (again, count) = each(("bank", 3), ("saved", 3), ("saved bank", 6))
    line = "The statements run from 2026-01-01 to 2026-01-31.\n"
    expect run_command("book bank {again}") == CommandResult {
      stdout: run_command("book bank").stdout
        .replace(line, "{line}Repeated bank lines, counted once: {count}.\n"),
    }
  })
}

test "a statement whose newest day comes first closes at its closing balance" with scenarios {
  on_machine(() => {
    write_record("book", ["01-05,101,Rope,-186", "01-25,102,Paint,-50", "01-26,103,Gas,-20"])
    write_file(
      "bank",
      """
        Date,Details,Amount,Balance
        2026-01-31,CHQ 102,-50.00,
        2026-01-31,CHQ 103,-20.00,
        2026-01-31,Closing balance,,744.00
        2026-01-09,CHQ 101,-186.00,
        """,
    )

    expect run_command("book bank").stdout.contains("""
      Cashbook balance at 2026-01-31  744.00
      Bank balance at 2026-01-31      744.00
      """)
  })
}

test "one transfer clears the two claims that it's together with" with scenarios {
  cashbook = ["01-24,,Fuel Ann Smith,-45.00,955.00", "01-27,,Food Ann Smith,-30.00,925.00"]
  bank = ["02-03,,TFR ANN SMITH,-75.00,925.00"]
  decided = """
    together
    cashbook  2026-01-24  -45.00  Fuel Ann Smith
    cashbook  2026-01-27  -30.00  Food Ann Smith (cashbook.csv:4)
    bank      2026-02-03  -75.00  TFR ANN SMITH
    """

  on_machine(() => {
    write_record("cashbook.csv", cashbook)
    write_record("bank.csv", bank)
    write_file("decisions.txt", decided)
    expect run_command("cashbook.csv bank.csv --decisions decisions.txt")
      == printed("two_claims.txt")
  })
}

test "once a deposit is confirmed, the next one takes the fees that it left" with scenarios {
  cashbook = [
    "01-05,,Hut fee Abel,36.00,1036.00",
    "01-06,,Hut fee Chen,48.00,1084.00",
    "01-08,,Hut fee Diaz,24.00,1108.00",
    "01-09,,Hut fee Evans,12.00,1120.00",
    "01-25,,Hut fee Gray,60.00,1180.00",
  ]

  bank = ["01-12,,DEPOSIT,84.00,1084.00", "02-02,,DEPOSIT,96.00,1180.00"]
  decided = """
    # From the paying-in book. The rows have moved since.

    Together
         bank      2026-01-12      +84.00  DEPOSIT (january.csv:9)
         cashbook  2026-01-05      +36.00  Hut fee Abel (cashbook.csv:5)
    cashbook 2026-01-06 48.00 hut  fee chen
    """

  on_machine(() => {
    write_record("cashbook.csv", cashbook)
    write_record("bank.csv", bank)
    write_file("decisions.txt", decided)
    expect run_command("cashbook.csv bank.csv --decisions decisions.txt")
      == printed("confirmed_deposit.txt")
  })
}

test "a confirmed fee leaves its slip, and a confirmed entry may still be a twin" with scenarios {
  cashbook = [
    "01-05,502,Hut fee Abel,36.00,1036.00",
    "01-05,,Maps,-42.00,994.00",
    "01-05,,Maps,-42.00,952.00",
    "01-06,502,Hut fee Chen,48.00,1000.00",
    "01-06,,Gas bottles,-64.00,936.00",
    "01-08,502,Hut fee Diaz,24.00,960.00",
  ]

  bank = [
    "01-08,,CARD OUTDOOR SHOP,-42.00,958.00",
    "01-09,,FPI M DIAZ,24.00,982.00",
    "01-12,502,DEPOSIT,84.00,1066.00",
    "02-20,,CARD VALLEY LTD,-64.00,1002.00",
  ]

  decided = """
    together
    cashbook  2026-01-08  +24.00  Hut fee Diaz [502]
    bank      2026-01-09  +24.00  FPI M DIAZ

    together
    cashbook  2026-01-05  -42.00  Maps (cashbook.csv:5)
    bank      2026-01-08  -42.00  CARD OUTDOOR SHOP
    """

  on_machine(() => {
    write_record("cashbook.csv", cashbook)
    write_record("bank.csv", bank)
    write_file("decisions.txt", decided)
    expect run_command("cashbook.csv bank.csv --decisions decisions.txt")
      == printed("confirmed_twin.txt")
  })
}

test "lines that don't cancel are refused, with the difference" with scenarios {
  cashbook = ["01-14,101,Rope,-186.00,814.00"]
  bank = ["01-21,,CHQ 000101,-168.00,832.00"]
  decided = """
    together
    cashbook  2026-01-14  -186.00  Rope [101]
    bank      2026-01-21  -168.00  CHQ 000101
    """

  on_machine(() => {
    write_record("cashbook.csv", cashbook)
    write_record("bank.csv", bank)
    write_file("decisions.txt", decided)
    outcome = run_command("cashbook.csv bank.csv --decisions decisions.txt")
    expect outcome.exit_code == 2 and outcome.stdout == ""
    expect outcome.stderr.contains(
      "decisions.txt:1: these lines don't cancel: they differ by 18.00"
    )
  })
}

test "a file of decisions that can't be read is refused" with scenarios {
  on_machine(() => {
    write_record("book", [])
    write_record("bank", [])
    write_file("latin", [0x64, 0xe9])
    (file, message) = each(("x", "x: no such file or folder"), ("latin", "as text in UTF-8"))
    outcome = run_command("book bank --decisions {file}")
    expect outcome.exit_code == 2 and outcome.stdout == "" and outcome.stderr.contains(message)
  })
}

test "a file with no decisions only adds the count of guesses" with scenarios {
  cashbook = ["01-05,,Gas,-64", "01-06,,Fee Abel,30", "01-07,,Fee Chen,15", "01-08,,Rope,-9"]
  on_machine(() => {
    write_record("book", cashbook + ["02-09,,Reversal,9"])
    write_record("bank", ["01-12,,K HAAS,45", "02-20,,VALLEY,-64"])
    write_file("empty", "")
    usual = run_command("book bank").stdout
    expect run_command("book bank --decisions empty").stdout
      == usual.replace("here.\n", "here.\nDecisions: 0. Guesses still to check: 3.\n")
  })
}

test "a month that a record doesn't reach says so, with decisions or without" with scenarios {
  on_machine(() => {
    write_record("book", ["01-05,,Gas,-64"])
    write_record("bank", ["02-05,,GAS,-64"])
    write_file("empty", "")
    options = each("", " --decisions empty")
    expect run_command("book bank{options}").stdout.contains("The cashbook doesn't reach")
    expect run_command("bank book{options}").stdout.contains("The statements don't reach")
  })
}

test "entries that are right aren't blamed, on a slip or for a cheque" with scenarios {
  cashbook = [
    "01-05,502,Hut fee Abel,42.00,1042.00",
    "01-06,502,Hut fee Chen,53.00,1095.00",
    "01-08,502,Hut fee Diaz,12.00,1107.00",
    "01-14,101,Rope,-186.00,921.00",
  ]

  bank = ["01-12,502,DEPOSIT,89.00,1089.00", "01-21,,CHQ 000101,-168.00,921.00"]
  decided = """
    right
    cashbook  2026-01-05   +42.00  Hut fee Abel [502]
    cashbook  2026-01-14  -186.00  Rope [101]
    """

  on_machine(() => {
    write_record("cashbook.csv", cashbook)
    write_record("bank.csv", bank)
    write_file("decisions.txt", decided)
    expect run_command("cashbook.csv bank.csv --decisions decisions.txt")
      == printed("right_entries.txt")
  })
}

test "a decision about a row that's been edited is refused, with its place" with scenarios {
  cashbook = ["01-14,101,Rope,-168.00,832.00"]
  bank = ["01-21,,CHQ 000101,-168.00,832.00"]
  decided = """
    # The rope has been mended in the cashbook since.
    right
    cashbook  2026-01-14  -186.00  Rope [101] (cashbook.csv:3)
    """

  on_machine(() => {
    write_record("cashbook.csv", cashbook)
    write_record("bank.csv", bank)
    write_file("decisions.txt", decided)
    outcome = run_command("cashbook.csv bank.csv --decisions decisions.txt")
    expect outcome.exit_code == 2 and outcome.stdout == ""
    expect outcome.stderr.contains("decisions.txt:3: no receipt or payment")
  })
}

test "lines that are apart neither pair nor share a suggestion" with scenarios {
  cashbook = ["01-05,,Hut fee Ann Smith,30.00,1030.00", "01-10,,Dinner Chen,45.00,1075.00"]
  bank = ["01-13,,FPI K HAAS DINNER,54.00,1054.00", "01-25,,FPI BOB JONES,30.00,1084.00"]
  decided = """
    apart
    cashbook  2026-01-05  +30.00  Hut fee Ann Smith
    bank      2026-01-25  +30.00  FPI BOB JONES

    apart
    cashbook  2026-01-10  +45.00  Dinner Chen
    bank      2026-01-13  +54.00  FPI K HAAS DINNER
    """

  on_machine(() => {
    write_record("cashbook.csv", cashbook)
    write_record("bank.csv", bank)
    write_file("decisions.txt", decided)
    expect run_command("cashbook.csv bank.csv --decisions decisions.txt")
      == printed("apart_pairs.txt")
  })
}

test "a deposit takes other fees in place of one that it's apart from" with scenarios {
  cashbook = [
    "01-05,,Hut fee Abel,36.00,1036.00",
    "01-06,,Hut fee Chen,48.00,1084.00",
    "01-08,,Hut fee Diaz,36.00,1120.00",
  ]

  bank = ["01-12,,DEPOSIT,84.00,1084.00"]
  decided = """
    apart
    bank      2026-01-12  +84.00  DEPOSIT
    cashbook  2026-01-08  +36.00  Hut fee Diaz
    """

  on_machine(() => {
    write_record("cashbook.csv", cashbook)
    write_record("bank.csv", bank)
    write_file("decisions.txt", decided)
    expect run_command("cashbook.csv bank.csv --decisions decisions.txt")
      == printed("apart_deposit.txt")
  })
}

const winter_cashbook: [Str] = [
  "01-05,,Hut fee Ann Abel,30.00,1030.00",
  "01-06,,Hut fee Bob Chen,45.00,1075.00",
  "01-14,101,Rope,-186.00,889.00",
  "01-26,102,Chimney sweep,-95.00,794.00",
  "02-16,103,Paint,-42.00,752.00",
]

const first_download: [Str] = [
  "01-09,,COUNTER CREDIT,75.00,1075.00",
  "01-21,,CHQ 101,-186.00,889.00",
  "01-27,,CARD VALLEY GAS,-64.00,825.00",
]

test "lines that are in two statements count once" with scenarios {
  second = [
    "01-21,,CHQ 101,-186.00,889.00",
    "01-27,,CARD VALLEY GAS,-64.00,825.00",
    "02-10,,CHQ 102,-95.00,730.00",
  ]

  on_machine(() => {
    write_record("cashbook.csv", winter_cashbook)
    write_record("first.csv", first_download)
    write_lines("second.csv", second)
    expect run_command("cashbook.csv first.csv second.csv") == printed("overlap.txt")
  })
}

test "the statement that begins earliest gives the words, though it's named last" with scenarios {
  second = [
    "02-10,,CHQ 102,-95.00,730.00",
    "01-27,,Card  Valley Gas,-64.00,825.00",
    "01-21,,Chq 101,-186.00,889.00",
  ]

  on_machine(() => {
    write_record("cashbook.csv", winter_cashbook)
    write_lines("second.csv", second)
    write_record("first.csv", first_download)
    expect run_command("cashbook.csv second.csv first.csv") == printed("overlap_reversed.txt")
  })
}

test "a statement may lie inside another, which may be given twice" with scenarios {
  part = ["01-21,,CHQ 101,-186.00,889.00", "01-27,,CARD VALLEY GAS,-64.00,825.00"]
  whole = [
    "01-09,,COUNTER CREDIT,75.00,1075.00",
    "01-21,,CHQ 101,-186.00,889.00",
    "01-27,,CARD VALLEY GAS,-64.00,825.00",
    "02-10,,CHQ 102,-95.00,730.00",
  ]

  on_machine(() => {
    write_record("cashbook.csv", winter_cashbook)
    write_lines("part.csv", part)
    write_record("whole.csv", whole)
    expect run_command("cashbook.csv part.csv whole.csv whole.csv") == printed("overlap_inside.txt")
  })
}

test "of two that begin on one day, the one that's named first gives the place" with scenarios {
  early = ["01-09,,COUNTER CREDIT,75.00", "01-15,,Closing balance,,1075.00"]
  january = [
    "01-09,,COUNTER CREDIT,75.00",
    "01-21,,CHQ 101,-186.00",
    "01-27,,CARD VALLEY GAS,-64.00",
    "01-31,,Closing balance,,825.00",
  ]

  latest = [
    "01-25,,Opening balance,,889.00",
    "01-27,,CARD VALLEY GAS,-64.00",
    "02-10,,CHQ 102,-95.00",
  ]

  on_machine(() => {
    write_record("cashbook.csv", winter_cashbook)
    write_record("early.csv", early)
    write_record("january.csv", january)
    write_lines("latest.csv", latest)
    expect run_command("cashbook.csv early.csv january.csv latest.csv")
      == printed("overlap_same_day.txt")
  })
}

test "statements that meet on a day may repeat some of its lines" with scenarios {
  cashbook = ["01-30,,Subs Ann Abel,30.00,1030.00", "02-02,,Hut fee Cy Diaz,45.00,1075.00"]
  first = ["01-30,,TFR ANN ABEL,30.00,1030.00"]
  second = [
    "01-30,,TFR ANN ABEL,30.00,1030.00",
    "01-30,,TFR BOB CHEN,30.00,1060.00",
    "02-03,,TFR CY DIAZ,45.00,1105.00",
  ]

  on_machine(() => {
    write_record("cashbook.csv", cashbook)
    write_record("first.csv", first)
    write_lines("second.csv", second)
    expect run_command("cashbook.csv first.csv second.csv") == printed("overlap_one_day.txt")
  })
}

test "a decision may name a repeated line by either place" with scenarios {
  cashbook = [
    "01-14,101,Rope,-186.00,814.00",
    "01-20,,Fuel Ann Smith,-45.00,769.00",
    "01-22,,Food Ann Smith,-30.00,739.00",
    "01-26,102,Chimney sweep,-95.00,644.00",
  ]

  first = ["01-21,,CHQ 101,-186.00,814.00", "01-28,,TFR ANN SMITH,-75.00,739.00"]
  second = [
    "01-21,,CHQ 101,-186.00,814.00",
    "01-28,,TFR ANN SMITH,-75.00,739.00",
    "02-10,,CHQ 102,-95.00,644.00",
  ]

  decided = """
    together
    cashbook  2026-01-20  -45.00  Fuel Ann Smith
    cashbook  2026-01-22  -30.00  Food Ann Smith
    bank      2026-01-28  -75.00  TFR ANN SMITH (second.csv:3)
    """

  on_machine(() => {
    write_record("cashbook.csv", cashbook)
    write_record("first.csv", first)
    write_lines("second.csv", second)
    write_file("decisions.txt", decided)
    expect run_command("cashbook.csv first.csv second.csv --decisions decisions.txt")
      == printed("overlap_decided.txt")
  })
}

test "a line that a later statement lacks is refused, with its place" with scenarios {
  first = ["01-09,,COUNTER CREDIT,75.00", "01-21,,CHQ 101,-186.00", "01-27,,CARD VALLEY GAS,-64.00"]
  second = [
    "01-09,,COUNTER CREDIT,75.00,1075.00",
    "01-27,,CARD VALLEY GAS,-64.00",
    "02-10,,CHQ 102,-95.00",
  ]

  on_machine(() => {
    write_record("cashbook.csv", winter_cashbook)
    write_record("first.csv", first)
    write_lines("second.csv", second)
    outcome = run_command("cashbook.csv first.csv second.csv")
    expect outcome.exit_code == 2 and outcome.stdout == ""
    expect outcome.stderr.contains("first.csv:4")
  })
}

test "an overlap with a statement that has no balance is refused" with scenarios {
  second = ["01-21,,CHQ 101,-186.00", "01-27,,CARD VALLEY GAS,-64.00", "02-10,,CHQ 102,-95.00"]
  on_machine(() => {
    write_record("cashbook.csv", winter_cashbook)
    write_record("first.csv", first_download)
    write_lines("second.csv", second)
    outcome = run_command("cashbook.csv first.csv second.csv")
    expect outcome.exit_code == 2 and outcome.stdout == ""
    expect outcome.stderr.contains("overlaps")
  })
}

test "last year's transfer clears with the openings, and not this year's fee" with scenarios {
  cashbook = [
    "2025-12-19,100,Christmas dinner,-210.00",
    "01-01,,Opening balance,,1500.00",
    "01-28,,Hut fee Abel,60.00,1560.00",
  ]

  bank = [
    "2025-12-22,,TFR ABEL,60.00,1710.00",
    "01-06,,CHQ 000100,-210.00,1500.00",
    "01-31,,Closing balance,,1500.00",
  ]

  on_machine(() => {
    write_lines("cashbook.csv", cashbook)
    write_lines("bank.csv", bank)
    expect run_command("cashbook.csv bank.csv") == printed("last_years_transfer.txt")
  })
}

test "all of last year's lines clear, in months that the cashbook doesn't reach" with scenarios {
  cashbook = ["2025-11-01,100,Guide,-210.00", "01-01,,Opening balance,,1500.00"]
  bank = [
    "2025-11-03,,ACCOUNT FEE,-5.00,1295.00",
    "2025-11-20,,DEPOSIT,415.00,1710.00",
    "2025-12-05,,DEPOSIT,240.00,1950.00",
    "2025-12-15,,CHQ 000099,-240.00,1710.00",
    "01-06,,CHQ 000100,-210.00,1500.00",
  ]

  on_machine(() => {
    write_lines("cashbook.csv", cashbook)
    write_lines("bank.csv", bank)
    expect run_command("cashbook.csv bank.csv") == printed("last_years_lines.txt")
  })
}

test "a refund, a cash fee and interest are corrected like any other entry" with scenarios {
  cashbook = [
    "01-08,,Refund Abel,-45.00,955.00",
    "01-09,,Hut fee Chen,78.00,1033.00",
    "01-14,,Refund Diaz,-30.00,1003.00",
    "01-20,,Interest,4.00,1007.00",
    "01-20,,Interest,4.00,1011.00",
    "01-26,,Correction refund Abel,-9.00,1002.00",
    "01-27,,Correction cash fee Chen,-6.00,996.00",
    "01-28,,Cancel refund Diaz,30.00,1026.00",
    "01-29,,Reversal interest,-4.00,1022.00",
  ]

  bank = [
    "01-10,,TFR ABEL,-54.00,946.00",
    "01-12,,DEPOSIT,72.00,1018.00",
    "01-20,,INTEREST,4.00,1022.00",
  ]

  on_machine(() => {
    write_record("cashbook.csv", cashbook)
    write_record("bank.csv", bank)
    expect run_command("cashbook.csv bank.csv") == printed("corrected_refund.txt")
  })
}

test "a slip's or a cheque's lines all clear, though a few of them add up too" with scenarios {
  cashbook = [
    "01-05,502,Hut fee Abel,45.00,1045.00",
    "01-06,502,Hut fee Chen,150.00,1195.00",
    "01-07,502,Hut fee Diaz,90.00,1285.00",
    "01-08,417,Rope,29.00,1314.00",
    "01-20,417,Correction,7.00,1321.00",
    "01-21,417,Correction,-36.00,1285.00",
    "01-22,417,Correction,7.00,1292.00",
    "01-23,417,Correction,-36.00,1256.00",
    "01-28,502,Correction Chen,-135.00,1121.00",
  ]

  bank = ["01-09,,DEPOSIT 502,150.00,1150.00", "01-12,,CHQ 000417,-29.00,1121.00"]
  on_machine(() => {
    write_record("cashbook.csv", cashbook)
    write_record("bank.csv", bank)
    expect run_command("cashbook.csv bank.csv") == printed("whole_numbers.txt")
  })
}

test "a closing row at the top comes last, and an opening row at the bottom first" with scenarios {
  cashbook = [
    "01-26,102,Chimney sweep,-95.00",
    "01-20,,Hut fee Abel,36.00",
    "01-09,,Rope,-40.00",
    "01-10,,Maps,-25.00",
    "01-01,,Opening balance,,1000.00",
  ]

  bank = [
    "01-31,,Closing balance,,971.00",
    "01-20,,TFR ABEL,36.00",
    "01-09,,CARD ROPE,-40.00",
    "01-10,,CARD MAPS,-25.00",
  ]

  on_machine(() => {
    write_lines("cashbook.csv", cashbook)
    write_lines("bank.csv", bank)
    expect run_command("cashbook.csv bank.csv") == printed("closing_at_top.txt")
  })
}

test "neither a receipt's number nor an abbreviated balance is counted as money" with scenarios {
  cashbook = """
    Date,Details,Receipt,Income,Expenses,Balance
    2026-01-01,Opening balance,,,,1000.00
    2026-01-10,Hut fee Abel,17,36.00,,
    2026-01-12,Rope,18,,40.00,
    2026-01-31,Balance  c/d,,,996.00,
    2026-02-01,Bal b/fwd,,996.00,,
    2026-02-03,Hut fee Chen,19,48.00,,
    """

  bank = """
    Date,Details,Ref,Amount,Balance
    2026-01-01,Opening balance,,,1000.00
    2026-01-11,TFR ABEL,,36.00,1036.00
    2026-01-13,CARD ROPE,,-40.00,996.00
    2026-02-28,Closing balance,,,996.00
    """

  on_machine(() => {
    write_file("cashbook.csv", cashbook)
    write_file("bank.csv", bank)
    expect run_command("cashbook.csv bank.csv") == printed("not_money.txt")
  })
}

test "a back-dated line counts by its date, in the statement that has it" with scenarios {
  cashbook = [
    "01-08,,Hut fee Abel,36.00,1036.00",
    "01-20,101,Rope,-50.00,986.00",
    "01-28,102,Maps,-20.00,966.00",
    "01-30,,Valley gas,-64.00,902.00",
    "02-01,,Hut fee Chen,24.00,926.00",
  ]

  january = ["01-09,,TFR ABEL,36.00,1036.00", "01-31,,CHQ 000101,-50.00,986.00"]
  february = [
    "02-02,,TFR CHEN,24.00,1010.00",
    "01-30,,CARD VALLEY GAS,-64.00,946.00",
    "02-09,,CHQ 000102,-20.00,926.00",
  ]

  on_machine(() => {
    write_record("cashbook.csv", cashbook)
    write_record("january.csv", january)
    write_lines("february.csv", february)
    expect run_command("cashbook.csv january.csv february.csv") == printed("back_dated.txt")
  })
}

test "a transfer clears the member whose initial it has" with scenarios {
  cashbook = [
    "01-02,,Subs Gita Adams,30.00,1030.00",
    "01-03,,Subs Anna Adams,30.00,1060.00",
    "02-02,,Hut fee Anna Adams,24.00,1084.00",
  ]

  bank = ["01-03,,FPI G ADAMS SUBS,30.00,1030.00", "02-28,,Closing balance,,1030.00"]
  on_machine(() => {
    write_record("cashbook.csv", cashbook)
    write_record("bank.csv", bank)
    expect run_command("cashbook.csv bank.csv") == printed("initials.txt")
  })
}
