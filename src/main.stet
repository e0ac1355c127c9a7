// The command line, and the exit codes.
import cli
import io
import ./collection { Collection }
import ./plan
import ./refusal { Refusal }
import ./report
import ./sheet

// Renumbers a museum's objects, and the files that are named after them.
type Command =
  | plan(folder: cli.File, corrections: cli.File, Checks)  // show what the corrections would do

data Checks {
  without_files: Bool,  // allow a correction for an object that has no files
}

Command is cli.Cli

table Failure | exit_code: u8 {
  refused     | 1
  unable      | 2
}

fn show_plan(folder: Path, sheet_path: Path, checks: Checks) {
  corrections = sheet.parse(io.read(sheet_path))
  collection = Collection.open_to_read(folder)
  derived = plan.derive(corrections, collection.list(), Set(), checks.without_files)
  for change in derived.renumbering.changes {
    report.print("number {change.former} -> {change.new}")
  }

  for move in derived.moves { report.print("file {move.rename.from} -> {move.rename.to}") }
  for warning in derived.warnings { report.warn(warning) }
}

fn run(command: Command) {
  match command {
    :plan(folder, corrections, checks) => show_plan(folder.path(), corrections.path(), checks)
  }
}

fn explain(failure: Failure, reasons: [Text]) -> u8 {
  for reason in reasons { report.warn(reason) }
  failure.exit_code
}

fn main() -> u8 {
  command = cli.read<Command>("renumber") catch e { return cli.report(e) }
  run(command) catch failure {
    return match failure {
      Refusal(refusal) => explain(:refused, refusal.reasons)
      io.Error(e) => explain(:unable, [e.unquoted()])
    }
  }

  0
}
