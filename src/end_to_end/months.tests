// What each month lists, from the opening balances on.
import server/scenarios { run_command, write_file }
import ./machine { on_machine, printed, write_lines, write_record }

test "each month's column adds up from the cashbook's balance to the bank's" with scenarios {
  cashbook = ["01-01,,Opening balance,900", "01-20,104,Rope,-80,821", "02-27,,Hut fee,30,851"]
  on_machine(() => {
    write_record("book", cashbook)
    write_record("bank", ["01-31,,Gift,2500"])
    expect run_command("book bank") == printed("two_months.txt")
  })
}

test "a suspected mistake stays a suggestion, and both of its lines stay listed" with scenarios {
  on_machine(() => {
    write_record("book", ["01-05,104,Rope,-54"])
    write_record("bank", ["01-09,,CHQ 104,-45"])
    expect run_command("book bank").stdout.contains("""
      Cashbook balance at 2026-01-31          946.00
        Payments not yet through the bank
          2026-01-05  Rope [104]              +54.00  book:3  see suggestion 1
        Other bank lines not in the cashbook
          2026-01-09  CHQ 104                 -45.00  bank:3  see suggestion 1
      Bank balance at 2026-01-31              955.00

      Suggested corrections
        1. Swapped digits? Change book:3 from -54.00 to -45.00.
           cashbook  2026-01-05      -54.00  Rope [104] (book:3)
           bank      2026-01-09      -45.00  CHQ 104 (bank:3)
      """)
  })
}

test "what was carried forward is shown clearing, and the rest with --all-pairs" with scenarios {
  on_machine(() => {
    write_record("book", ["01-05,104,Rope,-80", "01-06,,Gas,-9"])
    write_record("bank", ["01-07,,GAS,-9", "03-09,,CHQ 104,-80"])
    usual = run_command("book bank").stdout
    expect usual.count("+80.00  book:3") == 2 and not usual.contains("GAS")
    expect usual.contains("""
      Cashbook balance at 2026-03-31  911.00
      Bank balance at 2026-03-31      911.00

      Cleared this month
        - same amount and reference
           cashbook  2026-01-05      -80.00  Rope [104] (book:3)
           bank      2026-03-09      -80.00  CHQ 104 (bank:4)
      """)

    expect run_command("book bank --all-pairs").stdout.contains("GAS (bank:3)")
  })
}

test "a month that a record doesn't reach says so, with decisions or without" with scenarios {
  on_machine(() => {
    write_record("book", ["01-05,,Gas,-64"])
    write_record("bank", ["02-05,,GAS,-64"])
    write_file("empty", "")
    options = each("", " --decisions empty")
    expect run_command("book bank{options}").stdout.contains("The cashbook doesn't reach")
    expect run_command("bank book{options}").stdout.contains("The statements don't reach")
  })
}

test "last year's outstanding cheque goes above the opening balance" with scenarios {
  on_machine(() => {
    write_lines("book", ["2025-11-03,98,Gas,-80", "01-01,,Opening balance,920"])
    write_record("bank", ["02-10,,CHQ 98,-80"])
    expect run_command("book bank").stdout.contains("""
      Month    Cashbook      Bank  Difference  Items
      2026-01    920.00  1,000.00      +80.00      1
      2026-02    920.00    920.00        0.00      0
      """)
  })
}

test "last year's transfer clears with the openings, and not this year's fee" with scenarios {
  cashbook = [
    "2025-12-19,100,Christmas dinner,-210.00",
    "01-01,,Opening balance,,1500.00",
    "01-28,,Hut fee Abel,60.00,1560.00",
  ]

  bank = [
    "2025-12-22,,TFR ABEL,60.00,1710.00",
    "01-06,,CHQ 000100,-210.00,1500.00",
    "01-31,,Closing balance,,1500.00",
  ]

  on_machine(() => {
    write_lines("cashbook.csv", cashbook)
    write_lines("bank.csv", bank)
    expect run_command("cashbook.csv bank.csv") == printed("last_years_transfer.txt")
  })
}

test "all of last year's lines clear, in months that the cashbook doesn't reach" with scenarios {
  cashbook = ["2025-11-01,100,Guide,-210.00", "01-01,,Opening balance,,1500.00"]
  bank = [
    "2025-11-03,,ACCOUNT FEE,-5.00,1295.00",
    "2025-11-20,,DEPOSIT,415.00,1710.00",
    "2025-12-05,,DEPOSIT,240.00,1950.00",
    "2025-12-15,,CHQ 000099,-240.00,1710.00",
    "01-06,,CHQ 000100,-210.00,1500.00",
  ]

  on_machine(() => {
    write_lines("cashbook.csv", cashbook)
    write_lines("bank.csv", bank)
    expect run_command("cashbook.csv bank.csv") == printed("last_years_lines.txt")
  })
}

test "a lapsed cheque, a misplaced point and another amount each get their advice" with scenarios {
  cashbook = [
    "01-06,101,Guide,-80.00,920.00",
    "07-02,102,Paint,-57.00,863.00",
    "07-03,,Hut fee Abel,360.00,1223.00",
  ]
  bank = [
    "07-06,,TFR ABEL,36.00,1036.00",
    "07-09,,CHQ 000102,-61.00,975.00",
    "07-31,,Closing balance,,975.00",
  ]
  on_machine(() => {
    write_record("cashbook.csv", cashbook)
    write_record("bank.csv", bank)
    expect run_command("cashbook.csv bank.csv") == printed("three_suggestions.txt")
  })
}

test "openings that differ by last year's cheque say to list it" with scenarios {
  cashbook = ["01-10,,Hut fee Abel,36.00,1036.00"]
  bank = [
    "01-01,,Opening balance,,1210.00",
    "01-06,,CHQ 000100,-210.00,1000.00",
    "01-11,,TFR ABEL,36.00,1036.00",
  ]
  on_machine(() => {
    write_record("cashbook.csv", cashbook)
    write_record("bank.csv", bank)
    expect run_command("cashbook.csv bank.csv") == printed("unlisted_cheque.txt")
  })
}
