// Telling one member's money from another's.
import server/scenarios { run_command }
import ./machine { on_machine, printed, write_record }

test "the member who hasn't paid is the one who's listed" with scenarios {
  cashbook = ["01-10,,Subs Ben Adams,30,1030", "01-12,,Subs Emma Brook,30,1060"]
  on_machine(() => {
    write_record("book", cashbook)
    write_record("bank", ["01-12,,FPI B ADAMS SUBS,30,1030"])
    expect run_command("book bank").stdout.contains("""
      Cashbook balance at 2026-01-31   1,060.00
        Receipts not yet banked
          2026-01-12  Subs Emma Brook    -30.00  book:4
      Bank balance at 2026-01-31       1,030.00
      """)
  })
}

test "a transfer clears the member whose initial it has" with scenarios {
  cashbook = [
    "01-02,,Subs Gita Adams,30.00,1030.00",
    "01-03,,Subs Anna Adams,30.00,1060.00",
    "02-02,,Hut fee Anna Adams,24.00,1084.00",
  ]

  bank = ["01-03,,FPI G ADAMS SUBS,30.00,1030.00", "02-28,,Closing balance,,1030.00"]
  on_machine(() => {
    write_record("cashbook.csv", cashbook)
    write_record("bank.csv", bank)
    expect run_command("cashbook.csv bank.csv") == printed("initials.txt")
  })
}

test "a year under Reference doesn't pair one member's subs with another's" with scenarios {
  cashbook = [
    "01-05,Subs 2026,Ann Smith,30",
    "01-06,Subs 2026/27,Carl Dunne,45",
    "01-07,2026,Rope,-50",
    "01-08,2027,Paint,-50",
  ]

  bank = [
    "01-09,SUBS 2026,FPI BOB JONES,30",
    "01-10,SUBS 2026/27,FPI EVE FORD,45",
    "01-12,,FPI ANN SMITH,30",
    "01-13,,FPI CARL DUNNE,45",
    "01-20,CHQ 2026,PAID,-50",
  ]

  on_machine(() => {
    write_record("book", cashbook)
    write_record("bank", bank)
    expect run_command("book bank").stdout.contains("""
      Cashbook balance at 2026-01-31                 975.00
        Payments not yet through the bank
          2026-01-08  Paint [2027]                   +50.00  book:6
        Other bank lines not in the cashbook
          2026-01-09  FPI BOB JONES [SUBS 2026]      +30.00  bank:3  see suggestion 1
          2026-01-10  FPI EVE FORD [SUBS 2026/27]    +45.00  bank:4  see suggestion 2
      Bank balance at 2026-01-31                   1,100.00
      """)
  })
}

test "a member's hut fees that weren't entered don't clear other members' cash" with scenarios {
  cashbook = ["01-05,,Hut fee Abel,12", "01-06,,Hut fee Chen,24", "01-12,,Hut fee Diaz,48"]
  on_machine(() => {
    write_record("book", cashbook)
    write_record("bank", ["01-07,,K HAAS HUT FEES,36", "01-19,,COUNTER CREDIT,84"])
    expect run_command("book bank").stdout.ends_with("""
      =========================
        1. Not in the cashbook. If the bank is right, enter +36.00.
           bank      2026-01-07      +36.00  K HAAS HUT FEES (bank:3)

      """)
  })
}
