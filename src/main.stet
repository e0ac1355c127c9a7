// The command line, and the exit codes.
import cli
import io
import system
import time { Date }
import zone
import ./answers
import ./collection { Collection, history_name, table_name }
import ./commands { JobOptions }
import ./corrections { Corrections }
import ./former_numbers { latest_job_in_table }
import ./history { Job, OpenJob, is_allowed }
import ./jobs { Interrupted }
import ./numbers { Number }
import ./periods { Period }
import ./plan
import ./refusal { Refusal }
import ./report
import ./sheet
import ./troubles { Waivers }

// Nothing is ever removed. The only rename is the kind that fails if its new name is taken, and the
// only files that are written are the program's own two.
claim never uses files except [
  files.read,
  io.Folder.open_to_edit,
  io.Folder.lock,
  io.Folder.sync,
  io.Folder.rename_new,
  io.Folder.save,
]

claim before io.Folder.save(_, path, _, _, _) { path == history_name or path == table_name }

// There's no way to rename a file or save the history that goes round the claims in jobs.stet.
claim never uses io.Folder.rename_new except [Collection.rename]
claim never uses Collection.rename except [jobs.finish, jobs.reverse_job]
claim never uses Collection.save_history except [jobs.begin, jobs.finish, jobs.reverse_job]

// Renumbers a museum's objects, and the files that are named after them.
type Command =
  | plan(folder: cli.File, corrections: cli.File, JobOptions)  // show what the corrections would do
  | apply(folder: cli.File, corrections: cli.File, JobOptions)  // rename the files
  | status(folder: cli.File)  // list the jobs, and how far an interrupted one got
  | finish(folder: cli.File, Waivers)  // finish an interrupted job
  | reverse(folder: cli.File, Waivers)  // undo an interrupted job
  // find what had a number on DATE, which is YYYY-MM-DD, YYYY-MM or YYYY
  | lookup(folder: cli.File, number: Number, date: Period)

Command is cli.Cli

spec fn Command.folder(self) -> cli.File {
  match self {
    :plan(folder, _, _) | :apply(folder, _, _) | :lookup(folder, _, _) => folder
    :status(folder) | :finish(folder, _) | :reverse(folder, _) => folder
  }
}

table Failure | exit_code: u8 {
  refused     | 1
  unable      | 2
  interrupted | 3
}

spec fn was_loaded(finished: [Job], open: OpenJob?) -> Bool {
  last Collection.load_history returned loaded
    and identical(loaded.finished, finished)
    and identical(loaded.open, open)
}

spec fn was_saved(finished: [Job], open: OpenJob) -> Bool {
  last Collection.save_history(_, saved) returned _
    and identical(saved.finished, finished)
    and identical(saved.open, open)
}

// Whether the table has been read, and showed no job that the history lacks.
spec fn has_every_job() -> Bool {
  last Collection.load_history returned loaded
    and any Collection.load_table(_) returned contents {
      latest = latest_job_in_table(contents) else 0
      latest <= loaded.finished.size
        or (loaded.open is not none and latest == loaded.finished.size + 1)
    }
}

fn run(command: Command) {
  // Apart from recovering an unfinished job, no command goes on until its folder has been checked.
  claim if succeeds {
    commands.checked_listing returned _
      or any Collection.load_history(_) returned history { history.open is not none }
  }

  claim before jobs.begin(_, _, _) { commands.checked_listing returned _ }
  claim before answers.report_holders(_, _, _, _) { commands.checked_listing returned _ }

  // Not even a recovery changes anything by a history that's older than the table.
  claim before Collection.rename(_, _, _) { has_every_job() }
  claim before Collection.save_history(_, _) { has_every_job() }
  claim before Collection.save_table(_, _) { has_every_job() }

  // There's one collection, which is the folder that was named, and it's checked against its
  // history.
  claim Collection.open_to_read.calls.size + Collection.open_to_edit.calls.size <= 1
  claim before Collection.open_to_read(path) { identical(path, command.folder().path()) }
  claim before Collection.open_to_edit(path) { identical(path, command.folder().path()) }
  claim before commands.checked_listing(_, checked) { was_loaded(checked.finished, checked.open) }

  // A job is planned from the listing that was checked, and the numbers that its history has taken.
  claim before plan.derive(_, listing, _, _, _) {
    last commands.checked_listing returned checked and identical(checked, listing)
  }

  claim before plan.derive(_, _, recorded, _, _) {
    last Collection.load_history returned loaded and recorded == loaded.recorded_numbers()
  }

  // The job that's begun has the renames and the new numbers that its corrections were planned to.
  claim before jobs.begin(_, _, open) {
    last plan.derive(given, _, _, _, with_folders) returned planned
      and identical(given, open.job.corrections)
      and with_folders == open.job.with_folders
      and identical(planned.renumbering, open.job.renumbering)
      and identical(planned.moves, open.moves)
  }

  // Only `apply` begins a job, and only one that the history it has read allows.
  claim before jobs.begin(_, finished, open) {
    command is :apply(_, _, options)
      and was_loaded(finished, none)
      and is_allowed(finished, open.job.corrections, options.repeat)
  }

  // The job that's finished or reversed is the one that was saved, and is never planned again.
  claim before jobs.finish(_, finished, open, _) {
    was_loaded(finished, open) or (was_loaded(finished, none) and was_saved(finished, open))
  }

  claim before jobs.reverse_job(_, finished, open, _) { was_loaded(finished, open) }

  match command {
    :plan(folder, file, options) =>
      commands.show_plan(folder.path(), read_sheet(file), options, today())
    :apply(folder, file, options) =>
      commands.apply(folder.path(), read_sheet(file), options, today())
    :status(folder) => commands.show_status(folder.path())
    :finish(folder, waivers) => commands.finish(folder.path(), waivers)
    :reverse(folder, waivers) => commands.reverse_job(folder.path(), waivers)
    :lookup(folder, number, date) => commands.look_up(folder.path(), number, date, today())
  }
}

fn read_sheet(file: cli.File) -> Corrections { sheet.parse(io.read(file.path())) }

fn today() -> Date { zone.local(system.time_zone()).to_local(Clock.now()).date }

fn explain(failure: Failure, reasons: [Text]) -> u8 {
  for reason in reasons { report.warn(reason) }
  if failure is :interrupted { report.warn("the job is unfinished: run finish or reverse") }
  failure.exit_code
}

fn main() -> u8 {
  command = cli.read<Command>("renumber") catch e { return cli.report(e) }
  run(command) catch failure {
    return match failure {
      Refusal(refusal) => explain(:refused, refusal.reasons)
      io.Error(e) => explain(:unable, [e.unquoted()])
      zone.UnknownZone(e) => explain(:unable, ["{e}"])
      Interrupted(stop) => explain(:interrupted, stop.reasons)
    }
  }

  0
}
