// What the treasurer has checked: together, apart and right.
import server/scenarios { run_command, write_file }
import ./machine { on_machine, printed, write_lines, write_record }

test "one transfer clears the two claims that it's together with" with scenarios {
  cashbook = ["01-24,,Fuel Ann Smith,-45.00,955.00", "01-27,,Food Ann Smith,-30.00,925.00"]
  bank = ["02-03,,TFR ANN SMITH,-75.00,925.00"]
  decided = """
    together
    cashbook  2026-01-24  -45.00  Fuel Ann Smith
    cashbook  2026-01-27  -30.00  Food Ann Smith (cashbook.csv:4)
    bank      2026-02-03  -75.00  TFR ANN SMITH
    """

  on_machine(() => {
    write_record("cashbook.csv", cashbook)
    write_record("bank.csv", bank)
    write_file("decisions.txt", decided)
    expect run_command("cashbook.csv bank.csv --decisions decisions.txt")
      == printed("two_claims.txt")
  })
}

test "once a deposit is confirmed, the next one takes the fees that it left" with scenarios {
  cashbook = [
    "01-05,,Hut fee Abel,36.00,1036.00",
    "01-06,,Hut fee Chen,48.00,1084.00",
    "01-08,,Hut fee Diaz,24.00,1108.00",
    "01-09,,Hut fee Evans,12.00,1120.00",
    "01-25,,Hut fee Gray,60.00,1180.00",
  ]

  bank = ["01-12,,DEPOSIT,84.00,1084.00", "02-02,,DEPOSIT,96.00,1180.00"]
  decided = """
    # From the paying-in book. The rows have moved since.

    Together
         bank      2026-01-12      +84.00  DEPOSIT (january.csv:9)
         cashbook  2026-01-05      +36.00  Hut fee Abel (cashbook.csv:5)
    cashbook 2026-01-06 48.00 hut  fee chen
    """

  on_machine(() => {
    write_record("cashbook.csv", cashbook)
    write_record("bank.csv", bank)
    write_file("decisions.txt", decided)
    expect run_command("cashbook.csv bank.csv --decisions decisions.txt")
      == printed("confirmed_deposit.txt")
  })
}

test "a confirmed fee leaves its slip, and a confirmed entry may still be a twin" with scenarios {
  cashbook = [
    "01-05,502,Hut fee Abel,36.00,1036.00",
    "01-05,,Maps,-42.00,994.00",
    "01-05,,Maps,-42.00,952.00",
    "01-06,502,Hut fee Chen,48.00,1000.00",
    "01-06,,Gas bottles,-64.00,936.00",
    "01-08,502,Hut fee Diaz,24.00,960.00",
  ]

  bank = [
    "01-08,,CARD OUTDOOR SHOP,-42.00,958.00",
    "01-09,,FPI M DIAZ,24.00,982.00",
    "01-12,502,DEPOSIT,84.00,1066.00",
    "02-20,,CARD VALLEY LTD,-64.00,1002.00",
  ]

  decided = """
    together
    cashbook  2026-01-08  +24.00  Hut fee Diaz [502]
    bank      2026-01-09  +24.00  FPI M DIAZ

    together
    cashbook  2026-01-05  -42.00  Maps (cashbook.csv:5)
    bank      2026-01-08  -42.00  CARD OUTDOOR SHOP
    """

  on_machine(() => {
    write_record("cashbook.csv", cashbook)
    write_record("bank.csv", bank)
    write_file("decisions.txt", decided)
    expect run_command("cashbook.csv bank.csv --decisions decisions.txt")
      == printed("confirmed_twin.txt")
  })
}

test "a decision may name a repeated line by either place" with scenarios {
  cashbook = [
    "01-14,101,Rope,-186.00,814.00",
    "01-20,,Fuel Ann Smith,-45.00,769.00",
    "01-22,,Food Ann Smith,-30.00,739.00",
    "01-26,102,Chimney sweep,-95.00,644.00",
  ]

  first = ["01-21,,CHQ 101,-186.00,814.00", "01-28,,TFR ANN SMITH,-75.00,739.00"]
  second = [
    "01-21,,CHQ 101,-186.00,814.00",
    "01-28,,TFR ANN SMITH,-75.00,739.00",
    "02-10,,CHQ 102,-95.00,644.00",
  ]

  decided = """
    together
    cashbook  2026-01-20  -45.00  Fuel Ann Smith
    cashbook  2026-01-22  -30.00  Food Ann Smith
    bank      2026-01-28  -75.00  TFR ANN SMITH (second.csv:3)
    """

  on_machine(() => {
    write_record("cashbook.csv", cashbook)
    write_record("first.csv", first)
    write_lines("second.csv", second)
    write_file("decisions.txt", decided)
    expect run_command("cashbook.csv first.csv second.csv --decisions decisions.txt")
      == printed("overlap_decided.txt")
  })
}

test "lines that are apart neither pair nor share a suggestion" with scenarios {
  cashbook = ["01-05,,Hut fee Ann Smith,30.00,1030.00", "01-10,,Dinner Chen,45.00,1075.00"]
  bank = ["01-13,,FPI K HAAS DINNER,54.00,1054.00", "01-25,,FPI BOB JONES,30.00,1084.00"]
  decided = """
    apart
    cashbook  2026-01-05  +30.00  Hut fee Ann Smith
    bank      2026-01-25  +30.00  FPI BOB JONES

    apart
    cashbook  2026-01-10  +45.00  Dinner Chen
    bank      2026-01-13  +54.00  FPI K HAAS DINNER
    """

  on_machine(() => {
    write_record("cashbook.csv", cashbook)
    write_record("bank.csv", bank)
    write_file("decisions.txt", decided)
    expect run_command("cashbook.csv bank.csv --decisions decisions.txt")
      == printed("apart_pairs.txt")
  })
}

test "a deposit takes other fees in place of one that it's apart from" with scenarios {
  cashbook = [
    "01-05,,Hut fee Abel,36.00,1036.00",
    "01-06,,Hut fee Chen,48.00,1084.00",
    "01-08,,Hut fee Diaz,36.00,1120.00",
  ]

  bank = ["01-12,,DEPOSIT,84.00,1084.00"]
  decided = """
    apart
    bank      2026-01-12  +84.00  DEPOSIT
    cashbook  2026-01-08  +36.00  Hut fee Diaz
    """

  on_machine(() => {
    write_record("cashbook.csv", cashbook)
    write_record("bank.csv", bank)
    write_file("decisions.txt", decided)
    expect run_command("cashbook.csv bank.csv --decisions decisions.txt")
      == printed("apart_deposit.txt")
  })
}

test "entries that are right aren't blamed, on a slip or for a cheque" with scenarios {
  cashbook = [
    "01-05,502,Hut fee Abel,42.00,1042.00",
    "01-06,502,Hut fee Chen,53.00,1095.00",
    "01-08,502,Hut fee Diaz,12.00,1107.00",
    "01-14,101,Rope,-186.00,921.00",
  ]

  bank = ["01-12,502,DEPOSIT,89.00,1089.00", "01-21,,CHQ 000101,-168.00,921.00"]
  decided = """
    right
    cashbook  2026-01-05   +42.00  Hut fee Abel [502]
    cashbook  2026-01-14  -186.00  Rope [101]
    """

  on_machine(() => {
    write_record("cashbook.csv", cashbook)
    write_record("bank.csv", bank)
    write_file("decisions.txt", decided)
    expect run_command("cashbook.csv bank.csv --decisions decisions.txt")
      == printed("right_entries.txt")
  })
}

test "a file with no decisions only adds the count of guesses" with scenarios {
  cashbook = ["01-05,,Gas,-64", "01-06,,Fee Abel,30", "01-07,,Fee Chen,15", "01-08,,Rope,-9"]
  on_machine(() => {
    write_record("book", cashbook + ["02-09,,Reversal,9"])
    write_record("bank", ["01-12,,K HAAS,45", "02-20,,VALLEY,-64"])
    write_file("empty", "")
    usual = run_command("book bank").stdout
    expect run_command("book bank --decisions empty").stdout
      == usual.replace("here.\n", "here.\nDecisions: 0. Guesses still to check: 3.\n")
  })
}

test "a file of decisions that can't be read is refused" with scenarios {
  on_machine(() => {
    write_record("book", [])
    write_record("bank", [])
    write_file("latin", [0x64, 0xe9])
    (file, message) = each(("x", "x: no such file or folder"), ("latin", "as text in UTF-8"))
    outcome = run_command("book bank --decisions {file}")
    expect outcome.exit_code == 2 and outcome.stdout == "" and outcome.stderr.contains(message)
  })
}

test "lines that don't cancel are refused, with the difference" with scenarios {
  cashbook = ["01-14,101,Rope,-186.00,814.00"]
  bank = ["01-21,,CHQ 000101,-168.00,832.00"]
  decided = """
    together
    cashbook  2026-01-14  -186.00  Rope [101]
    bank      2026-01-21  -168.00  CHQ 000101
    """

  on_machine(() => {
    write_record("cashbook.csv", cashbook)
    write_record("bank.csv", bank)
    write_file("decisions.txt", decided)
    outcome = run_command("cashbook.csv bank.csv --decisions decisions.txt")
    expect outcome.exit_code == 2 and outcome.stdout == ""
    expect outcome.stderr.contains(
      "decisions.txt:1: these lines don't cancel: they differ by 18.00"
    )
  })
}

test "a decision about a row that's been edited is refused, with its place" with scenarios {
  cashbook = ["01-14,101,Rope,-168.00,832.00"]
  bank = ["01-21,,CHQ 000101,-168.00,832.00"]
  decided = """
    # The rope has been mended in the cashbook since.
    right
    cashbook  2026-01-14  -186.00  Rope [101] (cashbook.csv:3)
    """

  on_machine(() => {
    write_record("cashbook.csv", cashbook)
    write_record("bank.csv", bank)
    write_file("decisions.txt", decided)
    outcome = run_command("cashbook.csv bank.csv --decisions decisions.txt")
    expect outcome.exit_code == 2 and outcome.stdout == ""
    expect outcome.stderr.contains("decisions.txt:3: no receipt or payment")
  })
}
