// The command line: its options, its refusals and its output. The other end-to-end tests are in
// end_to_end/, by subject.
import server/scenarios { run_command, start_command, write_file }
import ./end_to_end/machine { on_machine, printed, write_record }

const example = embed "../example/"
const readme: Str = embed "../README.md"

test "the example prints what README.md shows" with scenarios {
  shown = readme.lines().filter_map(line => line.strip_prefix("    "))
  arguments =
    shown.filter_map(line => line.strip_prefix("../tmp/main ")).first() else panic("it's run")
  start = shown.find_where(line => line.starts_with("Cashbook balance")) else panic("it's shown")
  end = shown.find_where(line => line.starts_with("Bank balance")) else panic("it's shown")
  on_machine(() => {
    for (name, contents) in example { write_file(name, contents) }
    expect run_command(arguments).stdout.contains(shown[start..end + 1].join("\n"))
  })
}

test "a record that can't be used is refused, and nothing is printed" with scenarios {
  on_machine(() => {
    write_record("book", [])
    write_record("bank", ["01-05,,Gift,20,1030"])
    write_file("latin", [0x64, 0xe9])
    (arguments, message) = each(
      ("x bank", "x: no such file or folder"),
      ("latin bank", "save it as CSV in UTF-8"),
      ("book bank", "bank:3: the balance is 10.00 above what the lines before it add up to"),
      ("book", "STATEMENT"),
      ("book bank --dates ymd", "--dates"),
    )

    outcome = run_command(arguments)
    expect outcome.exit_code == 2 and outcome.stdout == "" and outcome.stderr.contains(message)
  })
}

test "--dates says which month a date is in" with scenarios {
  on_machine(() => {
    write_file("both", "date,amount,balance\n03/04/2026,,5\n")
    expect run_command("both both --dates dmy").stdout.contains("April 2026")
    expect run_command("both both --dates mdy").stdout.contains("March 2026")
  })
}

test "files in other layouts are read, once --dates says how" with scenarios {
  cashbook = """
    Hiking club cashbook
    Date;Details;Receipt;Payment;Balance
    01/01/2026;Opening balance;;;2.000,00
    05/01/2026;Roof repair;;1.234,50;765,50
    12/01/2026;Hut fee Abel;36,00;;801,50
    """

  bank = """
    Date,Description,Debit,Credit,Balance
    07/01/2026,CARD VALLEY LTD,"1,234.50",,765.50
    """

  on_machine(() => {
    write_file("cashbook.csv", cashbook)
    write_file("bank.csv", bank)
    expect run_command("cashbook.csv bank.csv --dates dmy --all-pairs") == printed("day_first.txt")
    outcome = run_command("cashbook.csv bank.csv")
    expect outcome.exit_code == 2 and outcome.stdout == "" and outcome.stderr.contains("--dates")
  })
}

test "a description can't send commands to the terminal" with scenarios {
  on_machine(() => {
    write_record("book", ["01-05,,\"a\u{1b}[2J\nb\",-80"])
    write_record("bank", [])
    expect run_command("book bank").stdout.contains("a\u{fffd}[2J\u{fffd}b")
  })
}

test "a reader that goes away ends the tool with 141" with scenarios {
  on_machine(() => {
    write_record("book", [])
    write_record("bank", [])
    process = start_command("book bank")
    process.close_output()
    expect process.wait_for_exit(1m) == 141
  })
}
