// reconcile CASHBOOK STATEMENT...
//
// Reads both records, and prints a reconciliation for every month.
import cli
import io
import system
import ./analysis { Analysis }
import ./dates
import ./decisions
import ./items
import ./records
import ./report
import ./rows { BadRecord, File, Side }

// Reconciles a club's cashbook with its bank statements, month by month. Each file is a CSV with
// the columns Date, Description, Reference, Amount (or In and Out) and Balance.
data Options {
  cashbook: cli.File,
  statements: Statements,
  date_order: dates.Order?,  // how to read a date such as 03/04/2026
  all_pairs: Bool,           // also list the pairs that cleared within a month
  decisions: cli.File?,      // a file that says which lines are together, apart or right
}

type Statements = List<cli.File> where it.size > 0

Options is cli.Cli {
  cashbook as "CASHBOOK", statements as "STATEMENT", date_order as "--dates"
}

fn text_of(file: cli.File, format: Str) -> Text {
  io.read_text(file.path()) catch e {
    hint = if e.reason is :not_utf8 { ": save it as {format} in UTF-8" } else { "" }
    fail BadRecord { message: "{e.unquoted()}{hint}" }
  }
}

fn load(file: cli.File, side: Side, order: dates.Order?) -> File {
  File.parse(file.text(), text_of(file, "CSV"), side, order)
}

fn analyze(options: Options) -> Analysis {
  cashbook = records.cashbook(load(options.cashbook, :cashbook, options.date_order))
  bank = records.bank(options.statements.map(file => load(file, :bank, options.date_order)))
  file = options.decisions else return analysis.of(cashbook, bank)
  decided = decisions.read(file.text(), text_of(file, "text"), items.of(cashbook, bank))
  analysis.of(cashbook, bank, decided)
}

// Prints the message on standard error, with any control characters escaped, and returns the code.
fn report_error(exit_code: u8, message: Str) -> u8 {
  io.report(exit_code, "reconcile: {system.unquoted_line(message)}")
}

pub fn main() -> u8 {
  options = cli.read<Options>("reconcile") catch e { return cli.report(e) }
  found = analyze(options) catch e { return report_error(2, e.message) }
  io.with_stdout(add => report.write(found, options.all_pairs, add)) catch e {
    return report_error(3, "the report is incomplete: {e.text()}")
  }

  0
}
