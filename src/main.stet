// The command line, and the exit codes.
import cli
import io
import system
import time { Date }
import zone
import ./collection { history_name, table_name }
import ./commands { JobOptions }
import ./corrections { Corrections }
import ./jobs { Interrupted, Waivers }
import ./numbers { Number }
import ./refusal { Refusal }
import ./report
import ./sheet

// Nothing is ever removed. The only rename is the kind that fails if its new name is taken, and the
// only files that are written are the program's own two.
claim never uses files except [
  files.read,
  io.Folder.open_to_edit,
  io.Folder.lock,
  io.Folder.sync,
  io.Folder.rename_new,
  io.Folder.save,
]

claim before io.Folder.save(_, path, _, _, _) { path == history_name or path == table_name }

// Renumbers a museum's objects, and the files that are named after them.
type Command =
  | plan(folder: cli.File, corrections: cli.File, JobOptions)  // show what the corrections would do
  | apply(folder: cli.File, corrections: cli.File, JobOptions)  // rename the files
  | status(folder: cli.File)  // list the jobs, and how far an interrupted one got
  | finish(folder: cli.File, Waivers)  // finish an interrupted job
  | reverse(folder: cli.File, Waivers)  // undo an interrupted job
  | lookup(folder: cli.File, number: Number, date: Date)  // find what had a number on a date

Command is cli.Cli

table Failure | exit_code: u8 {
  refused     | 1
  unable      | 2
  interrupted | 3
}

fn run(command: Command) {
  // Apart from recovering an unfinished job, no command goes on until its folder has been checked.
  claim if succeeds {
    commands.checked_listing returned _
      or any collection.Collection.load_history(_) returned history { history.open is not none }
  }

  claim before jobs.begin(_, _, _) { commands.checked_listing returned _ }
  claim before commands.report_holders(_, _, _) { commands.checked_listing returned _ }

  match command {
    :plan(folder, file, options) =>
      commands.show_plan(folder.path(), read_sheet(file), options, today())
    :apply(folder, file, options) =>
      commands.apply(folder.path(), read_sheet(file), options, today())
    :status(folder) => commands.show_status(folder.path())
    :finish(folder, waivers) => commands.finish(folder.path(), waivers)
    :reverse(folder, waivers) => commands.reverse_job(folder.path(), waivers)
    :lookup(folder, number, date) => commands.look_up(folder.path(), number, date, today())
  }
}

fn read_sheet(file: cli.File) -> Corrections { sheet.parse(io.read(file.path())) }

fn today() -> Date { zone.local(system.time_zone()).to_local(Clock.now()).date }

fn explain(failure: Failure, reasons: [Text]) -> u8 {
  for reason in reasons { report.warn(reason) }
  if failure is :interrupted { report.warn("the job is unfinished: run finish or reverse") }
  failure.exit_code
}

fn main() -> u8 {
  command = cli.read<Command>("renumber") catch e { return cli.report(e) }
  run(command) catch failure {
    return match failure {
      Refusal(refusal) => explain(:refused, refusal.reasons)
      io.Error(e) => explain(:unable, [e.unquoted()])
      zone.UnknownZone(e) => explain(:unable, ["{e}"])
      Interrupted(stop) => explain(:interrupted, stop.reasons)
    }
  }

  0
}
