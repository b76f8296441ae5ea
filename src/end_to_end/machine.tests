// Helps the end-to-end tests to run the real main on a simulated machine.
import server/scenarios { CommandResult, write_file }
import ../main
import ../samples

pub fn on_machine(scene: fn()) { scenarios.run(main.main, autostart: false, scene) }

// Writes a CSV that has just these lines, which samples.tests describes.
pub fn write_lines(name: Str, lines: [Str]) { write_file(name, samples.csv_of(lines)) }

// The same, after an opening balance of 1,000.00 unless the first line is one.
pub fn write_record(name: Str, lines: [Str]) { write_lines(name, samples.opened(lines)) }

const reports = embed "../../test/reports/"

// The result of a run that prints just what's in a file of test/reports.
pub fn printed(name: Str) -> CommandResult {
  (_, bytes) = reports.first_where(((file, _)) => file == name) else panic("there's such a report")
  CommandResult { stdout: bytes.utf8() else panic("a report is text") }
}
