// Entries that put earlier ones right.
import server/scenarios { run_command }
import ./machine { on_machine, printed, write_record }

test "a cheque clears with two corrections, and a fee's replacement with its transfer"
    with scenarios {
  cashbook = [
    "01-05,101,Rope,-186",
    "01-20,101,Correction rope,10",
    "02-02,,Hut fee Chen,42",
    "02-03,,Reversal Chen,-42",
    "02-03,,Hut fee Chen,24",
    "02-12,101,Correction rope,8",
  ]

  on_machine(() => {
    write_record("book", cashbook)
    write_record("bank", ["01-09,,CHQ 101,-168", "02-09,,FPI L CHEN,24"])
    expect run_command("book bank").stdout.ends_with("""
      Cashbook balance at 2026-02-28  856.00
      Bank balance at 2026-02-28      856.00

      Cleared this month
        - put right by a correcting entry
           cashbook  2026-02-02      +42.00  Hut fee Chen (book:5)
           cashbook  2026-02-03      -42.00  Reversal Chen (book:6)
        - put right by a correcting entry
           cashbook  2026-01-05     -186.00  Rope [101] (book:3)
           bank      2026-01-09     -168.00  CHQ 101 (bank:3)
           cashbook  2026-01-20      +10.00  Correction rope [101] (book:4)
           cashbook  2026-02-12       +8.00  Correction rope [101] (book:8)

      All suggested corrections
      =========================
      None.

      """)
  })
}

test "a fee that's reversed and entered again, with no number, clears its slip" with scenarios {
  cashbook = [
    "01-05,502,Hut fee Abel,12",
    "01-06,502,Hut fee Chen,42",
    "01-07,502,Hut fee Diaz,48",
    "02-10,,Reversal Chen,-42",
    "02-10,,Hut fee Chen,24",
  ]

  on_machine(() => {
    write_record("book", cashbook)
    write_record("bank", ["01-09,502,COUNTER CREDIT,84"])
    expect run_command("book bank").stdout.ends_with("""
      Cleared this month
        - put right by a correcting entry
           cashbook  2026-01-05      +12.00  Hut fee Abel [502] (book:3)
           cashbook  2026-01-06      +42.00  Hut fee Chen [502] (book:4)
           cashbook  2026-01-07      +48.00  Hut fee Diaz [502] (book:5)
           bank      2026-01-09      +84.00  COUNTER CREDIT [502] (bank:3)
           cashbook  2026-02-10      -42.00  Reversal Chen (book:6)
           cashbook  2026-02-10      +24.00  Hut fee Chen (book:7)

      All suggested corrections
      =========================
      None.

      """)
  })
}

test "a refund, a cash fee and interest are corrected like any other entry" with scenarios {
  cashbook = [
    "01-08,,Refund Abel,-45.00,955.00",
    "01-09,,Hut fee Chen,78.00,1033.00",
    "01-14,,Refund Diaz,-30.00,1003.00",
    "01-20,,Interest,4.00,1007.00",
    "01-20,,Interest,4.00,1011.00",
    "01-26,,Correction refund Abel,-9.00,1002.00",
    "01-27,,Correction cash fee Chen,-6.00,996.00",
    "01-28,,Cancel refund Diaz,30.00,1026.00",
    "01-29,,Reversal interest,-4.00,1022.00",
  ]

  bank = [
    "01-10,,TFR ABEL,-54.00,946.00",
    "01-12,,DEPOSIT,72.00,1018.00",
    "01-20,,INTEREST,4.00,1022.00",
  ]

  on_machine(() => {
    write_record("cashbook.csv", cashbook)
    write_record("bank.csv", bank)
    expect run_command("cashbook.csv bank.csv") == printed("corrected_refund.txt")
  })
}

test "a slip's or a cheque's lines all clear, though a few of them add up too" with scenarios {
  cashbook = [
    "01-05,502,Hut fee Abel,45.00,1045.00",
    "01-06,502,Hut fee Chen,150.00,1195.00",
    "01-07,502,Hut fee Diaz,90.00,1285.00",
    "01-08,417,Rope,29.00,1314.00",
    "01-20,417,Correction,7.00,1321.00",
    "01-21,417,Correction,-36.00,1285.00",
    "01-22,417,Correction,7.00,1292.00",
    "01-23,417,Correction,-36.00,1256.00",
    "01-28,502,Correction Chen,-135.00,1121.00",
  ]

  bank = ["01-09,,DEPOSIT 502,150.00,1150.00", "01-12,,CHQ 000417,-29.00,1121.00"]
  on_machine(() => {
    write_record("cashbook.csv", cashbook)
    write_record("bank.csv", bank)
    expect run_command("cashbook.csv bank.csv") == printed("whole_numbers.txt")
  })
}

test "a correction that shares nothing with what it clears is marked as a guess" with scenarios {
  cashbook = [
    "01-05,,Subs Ben Adams,30",
    "01-06,,Hut fee Chen,36",
    "01-12,101,Rope,-50",
    "01-20,,Subs Emma Brook,30",
    "01-22,,Cancel rope,50",
    "01-25,,Cancel Adams,-30",
  ]

  on_machine(() => {
    write_record("book", cashbook)
    write_record("bank", ["01-09,,COUNTER CREDIT,66"])
    expect run_command("book bank").stdout.contains("""
           bank      2026-01-09      +66.00  COUNTER CREDIT (bank:3)
        - put right by a correcting entry
           cashbook  2026-01-12      -50.00  Rope [101] (book:5)
           cashbook  2026-01-22      +50.00  Cancel rope (book:7)
        - perhaps put right by a correcting entry: check this
           cashbook  2026-01-20      +30.00  Subs Emma Brook (book:6)
           cashbook  2026-01-25      -30.00  Cancel Adams (book:8)

      All suggested corrections
      """)
  })
}

test "a charge is corrected, and a cheque with the wrong sign stays out of a deposit"
    with scenarios {
  cashbook = [
    "01-05,104,Rope,50.00,1050.00",
    "01-06,104,Hut fee Abel,50.00,1100.00",
    "01-07,,Hut fee Diaz,20.00,1120.00",
    "01-20,,Bank charges,-12.00,1108.00",
    "02-03,,Correction bank charges,-1.00,1107.00",
  ]
  bank = [
    "01-09,,CHQ 104,-50.00,950.00",
    "01-12,,DEPOSIT,70.00,1020.00",
    "01-21,,ACCOUNT FEE,-13.00,1007.00",
    "02-28,,Closing balance,,1007.00",
  ]
  on_machine(() => {
    write_record("cashbook.csv", cashbook)
    write_record("bank.csv", bank)
    expect run_command("cashbook.csv bank.csv") == printed("corrected_charge.txt")
  })
}
