// Statements that overlap, repeat or have back-dated lines.
import server/scenarios { CommandResult, run_command, write_file }
import ./machine { on_machine, printed, write_lines, write_record }

const winter_cashbook: [Str] = [
  "01-05,,Hut fee Ann Abel,30.00,1030.00",
  "01-06,,Hut fee Bob Chen,45.00,1075.00",
  "01-14,101,Rope,-186.00,889.00",
  "01-26,102,Chimney sweep,-95.00,794.00",
  "02-16,103,Paint,-42.00,752.00",
]

const first_download: [Str] = [
  "01-09,,COUNTER CREDIT,75.00,1075.00",
  "01-21,,CHQ 101,-186.00,889.00",
  "01-27,,CARD VALLEY GAS,-64.00,825.00",
]

test "lines that are in two statements count once" with scenarios {
  second = [
    "01-21,,CHQ 101,-186.00,889.00",
    "01-27,,CARD VALLEY GAS,-64.00,825.00",
    "02-10,,CHQ 102,-95.00,730.00",
  ]

  on_machine(() => {
    write_record("cashbook.csv", winter_cashbook)
    write_record("first.csv", first_download)
    write_lines("second.csv", second)
    expect run_command("cashbook.csv first.csv second.csv") == printed("overlap.txt")
  })
}

test "the statement that begins earliest gives the words, though it's named last" with scenarios {
  second = [
    "02-10,,CHQ 102,-95.00,730.00",
    "01-27,,Card  Valley Gas,-64.00,825.00",
    "01-21,,Chq 101,-186.00,889.00",
  ]

  on_machine(() => {
    write_record("cashbook.csv", winter_cashbook)
    write_lines("second.csv", second)
    write_record("first.csv", first_download)
    expect run_command("cashbook.csv second.csv first.csv") == printed("overlap_reversed.txt")
  })
}

test "a statement may lie inside another, which may be given twice" with scenarios {
  part = ["01-21,,CHQ 101,-186.00,889.00", "01-27,,CARD VALLEY GAS,-64.00,825.00"]
  whole = [
    "01-09,,COUNTER CREDIT,75.00,1075.00",
    "01-21,,CHQ 101,-186.00,889.00",
    "01-27,,CARD VALLEY GAS,-64.00,825.00",
    "02-10,,CHQ 102,-95.00,730.00",
  ]

  on_machine(() => {
    write_record("cashbook.csv", winter_cashbook)
    write_lines("part.csv", part)
    write_record("whole.csv", whole)
    expect run_command("cashbook.csv part.csv whole.csv whole.csv") == printed("overlap_inside.txt")
  })
}

test "of two that begin on one day, the one that's named first gives the place" with scenarios {
  early = ["01-09,,COUNTER CREDIT,75.00", "01-15,,Closing balance,,1075.00"]
  january = [
    "01-09,,COUNTER CREDIT,75.00",
    "01-21,,CHQ 101,-186.00",
    "01-27,,CARD VALLEY GAS,-64.00",
    "01-31,,Closing balance,,825.00",
  ]

  latest = [
    "01-25,,Opening balance,,889.00",
    "01-27,,CARD VALLEY GAS,-64.00",
    "02-10,,CHQ 102,-95.00",
  ]

  on_machine(() => {
    write_record("cashbook.csv", winter_cashbook)
    write_record("early.csv", early)
    write_record("january.csv", january)
    write_lines("latest.csv", latest)
    expect run_command("cashbook.csv early.csv january.csv latest.csv")
      == printed("overlap_same_day.txt")
  })
}

test "statements that meet on a day may repeat some of its lines" with scenarios {
  cashbook = ["01-30,,Subs Ann Abel,30.00,1030.00", "02-02,,Hut fee Cy Diaz,45.00,1075.00"]
  first = ["01-30,,TFR ANN ABEL,30.00,1030.00"]
  second = [
    "01-30,,TFR ANN ABEL,30.00,1030.00",
    "01-30,,TFR BOB CHEN,30.00,1060.00",
    "02-03,,TFR CY DIAZ,45.00,1105.00",
  ]

  on_machine(() => {
    write_record("cashbook.csv", cashbook)
    write_record("first.csv", first)
    write_lines("second.csv", second)
    expect run_command("cashbook.csv first.csv second.csv") == printed("overlap_one_day.txt")
  })
}

test "a statement that's given again only adds the count of repeated lines" with scenarios {
  bank = ["01-07,,GAS,-9", "01-07,,GAS,-9", "01-08,,REFUND,18", "01-31,,Closing balance,1000"]
  on_machine(() => {
    write_record("book", ["01-06,,Gas,-9"])
    write_record("bank", bank)
    write_record("saved", bank)
    (again, count) = each(("bank", 3), ("saved", 3), ("saved bank", 6))
    line = "The statements run from 2026-01-01 to 2026-01-31.\n"
    expect run_command("book bank {again}") == CommandResult {
      stdout: run_command("book bank").stdout
        .replace(line, "{line}Repeated bank lines, counted once: {count}.\n"),
    }
  })
}

test "a cheque that's in two downloads isn't counted twice" with scenarios {
  on_machine(() => {
    write_record("book", ["01-25,102,Paint,-50", "02-05,103,Gas,-20"])
    write_record("bank", ["01-31,,CHQ 102,-50"])
    write_file("february", "Date,Details,Amount\n2026-01-31,CHQ 102,-50\n2026-02-09,CHQ 103,-20\n")
    expect run_command("book bank february") == CommandResult {
      exit_code: 2,
      stderr: "reconcile: february:2: this overlaps bank, which runs to 2026-01-31\n",
    }
  })
}

test "a line that a later statement lacks is refused, with its place" with scenarios {
  first = ["01-09,,COUNTER CREDIT,75.00", "01-21,,CHQ 101,-186.00", "01-27,,CARD VALLEY GAS,-64.00"]
  second = [
    "01-09,,COUNTER CREDIT,75.00,1075.00",
    "01-27,,CARD VALLEY GAS,-64.00",
    "02-10,,CHQ 102,-95.00",
  ]

  on_machine(() => {
    write_record("cashbook.csv", winter_cashbook)
    write_record("first.csv", first)
    write_lines("second.csv", second)
    outcome = run_command("cashbook.csv first.csv second.csv")
    expect outcome.exit_code == 2 and outcome.stdout == ""
    expect outcome.stderr.contains("first.csv:4")
  })
}

test "an overlap with a statement that has no balance is refused" with scenarios {
  second = ["01-21,,CHQ 101,-186.00", "01-27,,CARD VALLEY GAS,-64.00", "02-10,,CHQ 102,-95.00"]
  on_machine(() => {
    write_record("cashbook.csv", winter_cashbook)
    write_record("first.csv", first_download)
    write_lines("second.csv", second)
    outcome = run_command("cashbook.csv first.csv second.csv")
    expect outcome.exit_code == 2 and outcome.stdout == ""
    expect outcome.stderr.contains("overlaps")
  })
}

test "a back-dated line counts by its date, in the statement that has it" with scenarios {
  cashbook = [
    "01-08,,Hut fee Abel,36.00,1036.00",
    "01-20,101,Rope,-50.00,986.00",
    "01-28,102,Maps,-20.00,966.00",
    "01-30,,Valley gas,-64.00,902.00",
    "02-01,,Hut fee Chen,24.00,926.00",
  ]

  january = ["01-09,,TFR ABEL,36.00,1036.00", "01-31,,CHQ 000101,-50.00,986.00"]
  february = [
    "02-02,,TFR CHEN,24.00,1010.00",
    "01-30,,CARD VALLEY GAS,-64.00,946.00",
    "02-09,,CHQ 000102,-20.00,926.00",
  ]

  on_machine(() => {
    write_record("cashbook.csv", cashbook)
    write_record("january.csv", january)
    write_lines("february.csv", february)
    expect run_command("cashbook.csv january.csv february.csv") == printed("back_dated.txt")
  })
}
