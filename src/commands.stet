// What each command does, and what it prints.
import cli
import io
import time { Date }
import ./answers { report_holders }
import ./collection { Collection, table_name }
import ./corrections { Corrections }
import ./folders { locate, names_after }
import ./former_numbers { latest_job_in_table, lost_jobs }
import ./history { History, Job, OpenJob }
import ./identity { Listing, Move, has_no_copies }
import ./jobs
import ./numbers { Number }
import ./periods { Period }
import ./plan { Plan }
import ./presence
import ./refusal { Refusal, refuse_if_any }
import ./report
import ./survey { survey }
import ./troubles { Waivers }
import ./turns { Turn }
import ./warnings

pub data JobOptions {
  date: Date?,          // the day from which the new numbers hold, if that's before today
  without_files: Bool,  // allow a correction for an object that has no files
  repeat: Int?,         // allow corrections that this job already made
  folders: Bool,        // also renumber folders, in this job and all later ones
}

pub JobOptions is cli.Cli { date as "--date YYYY-MM-DD", repeat as "--repeat JOB" }

pub fn show_plan(folder: Path, corrections: Corrections, options: JobOptions, today: Date) {
  claim io.Folder.rename_new never called and io.Folder.save never called

  collection = Collection.open_to_read(folder)
  history = collection.load_history()
  listing = checked_listing(collection, history)
  Proposal { job, moves } = prepare(history, listing, corrections, options, today)
  warnings.for_plan(job, moves, listing, collection.link_targets(listing))
  for change in job.renumbering.changes { report.print("number {change.former} -> {change.new}") }

  after = names_after(moves)
  for move in moves.sorted_by(move => not move.rename.is_folder()) {
    report.print("{move.rename.noun()} {move.rename.from} -> {after.path_of(move.rename.to)}")
  }
}

pub fn apply(folder: Path, corrections: Corrections, options: JobOptions, today: Date) {
  // A job has the date that was asked for, which is never in the future.
  claim before jobs.begin(_, _, begun) {
    begun.job.date == (options.date else today) and begun.job.date <= today
  }

  // It has folders if they were asked for, now or by any job that was finished.
  claim before jobs.begin(_, finished, begun) {
    begun.job.with_folders == (options.folders or any job in finished { job.with_folders })
  }

  collection = Collection.open_to_edit(folder)
  history = collection.load_history()

  // After a crash, the natural thing is to run the same command again.
  if history.open is some(open) and open.job.corrections == corrections {
    return finish_open(collection, history, open, Waivers {})
  }

  listing = checked_listing(collection, history)
  if history.finished.last() is some(last) and last.corrections == corrections {
    job_number = history.finished.size
    if options.repeat != job_number {
      return report.print("job {job_number} of {last.date} already made these corrections")
    }
  }

  Proposal { job, moves } = prepare(history, listing, corrections, options, today)
  warnings.before_job(job, moves, listing, collection.link_targets(listing))
  births = collection.births_of(moves, listing)
  open = OpenJob { job, moves, births }
  jobs.begin(collection, history.finished, open)
  report_finished(history.next_job_number(), open.job)
}

pub fn finish(folder: Path, waivers: Waivers) {
  collection = Collection.open_to_edit(folder)
  history = collection.load_history()
  open = unfinished_job(collection, history) else return report.print("no job is unfinished")
  finish_open(collection, history, open, waivers)
}

fn finish_open(collection: Collection, history: History, open: OpenJob, waivers: Waivers) {
  refuse_if_any(lost_jobs(collection, history))
  jobs.finish(collection, history.finished, open, waivers)
  report_finished(history.next_job_number(), open.job)
}

pub fn reverse_job(folder: Path, waivers: Waivers) {
  collection = Collection.open_to_edit(folder)
  history = collection.load_history()
  open = unfinished_job(collection, history)
    else fail Refusal { reasons: ["no job is unfinished, so none was reversed"] }
  refuse_if_any(lost_jobs(collection, history))
  jobs.reverse_job(collection, history.finished, open, waivers)
  report.print("job {history.next_job_number()} of {open.job.date} is reversed")
}

pub fn show_status(folder: Path) {
  claim io.Folder.rename_new never called and io.Folder.save never called

  collection = Collection.open_to_read(folder)
  history = collection.load_history()
  unfinished = unfinished_job(collection, history)
  for index, job in history.finished { report.print("job {index + 1} of {job.date} is finished") }
  open = unfinished else return report.print("no job is unfinished")

  located = locate(open.moves, collection.list_during(open.files()))
  found = survey(open.moves, located.listing)
  renamed = open.moves.size - found.remaining.size - found.missing.size
  progress = "{renamed} of {open.moves.size.with_noun("file", "files")} renamed"
  report.print("job {history.next_job_number()} of {open.job.date} is unfinished, with {progress}")
  for trouble in troubles.describe(open.moves, found, located.names, Waivers {}) {
    report.print(trouble)
  }

  // The job is shown even if the table can't be read.
  advice: List<Text> = lost_jobs(collection, history) catch e { [e.unquoted()] }
  for line in advice { report.warn(line) }
}

pub fn look_up(folder: Path, number: Number, period: Period, today: Date) {
  claim io.Folder.rename_new never called and io.Folder.save never called

  // The answer is for the number and the date that were asked about, from this folder's history.
  claim before turns.find(finished, _, asked, date, until) {
    asked == number
      and date == period
      and until == today
      and last Collection.load_history returned loaded
      and identical(loaded.finished, finished)
  }

  // The objects that it knows are those of the checked listing and of that history.
  claim before turns.find(_, known, _, _, _) {
    last Collection.load_history returned loaded
      and last checked_listing returned listing
      and known == presence.today(
        loaded.finished,
        plan.subjects_of(plan.numbered_files(listing, loaded.counts_folders())),
      )
  }

  // Nothing is printed unless the period has just one answer.
  claim before report_holders(asked, _, holder, others) {
    asked == number
      and last turns.find returned found
      and found.turns is [Turn { answer: :held(only, _), .. }]
      and identical(only, holder)
      and identical(found.others, others)
  }

  // That answer is only held back if nothing shows that its object existed.
  claim if last turns.find returned found
      and found.turns is [Turn { answer: :held(only, _), .. }]
      and only is not :unrecorded(_) {
    succeeds
  }

  claim if succeeds { report_holders.calls.size == 1 }
  claim never uses report.print except [report_holders]

  collection = Collection.open_to_read(folder)
  history = collection.load_history()
  listing = checked_listing(collection, history)
  refuse_if_future(period, today)
  files = plan.numbered_files(listing, history.counts_folders())
  present = presence.today(history.finished, plan.subjects_of(files))

  found = turns.find(history.finished, present, number, period, today)
  answers.check_spelling(found, history.finished, present, number)
  [Turn { answer: :held(holder, _), .. }] =
    found.turns else fail answers.refusal(found, history.finished, number, period)
  report_holders(number, period, holder, found.others)
}

fn report_finished(job_number: Int, job: Job) {
  report.print("job {job_number} of {job.date} is finished: see {table_name}")
}

// A job that's allowed and planned, and hasn't begun.
data Proposal { job: Job, moves: List<Move> }

fn prepare(
  history: History,
  listing: Listing,
  corrections: Corrections,
  options: JobOptions,
  today: Date,
) -> Proposal {
  proved require has_no_copies(listing)

  history.check_repeat(corrections, options.repeat)
  date = options.date else today
  refuse_if_future(:day(date), today)
  history.check_date(date)

  with_folders = options.folders or history.counts_folders()
  Plan { renumbering, moves } = plan.derive(
    corrections,
    listing,
    history.recorded_numbers(),
    options.without_files,
    with_folders,
  )
  Proposal { job: Job { date, corrections, renumbering, with_folders }, moves }
}

// Lists the files, or refuses if this history's finished jobs may not be all that has renamed them.
fn checked_listing(collection: Collection, history: History) -> Listing {
  // What's returned is this collection's listing, and is the one that was searched for histories.
  claim if succeeds {
    last Collection.list(listed) returned listing
      and identical(listed, collection)
      and identical(listing, result)
      and last Collection.overlaps(searched, given) returned found
      and identical(searched, collection)
      and identical(given, result)
      and found.is_empty()
  }

  // Its table has no job beyond this history's, which are all finished.
  claim if succeeds {
    history.open is none
      and last Collection.load_table(read) returned contents
      and identical(read, collection)
      and (latest_job_in_table(contents) else 0) <= history.finished.size
  }

  claim if succeeds { has_no_copies(result) }

  listing = collection.list()
  var reasons = collection.overlaps(listing)
  reasons.append(lost_jobs(collection, history))
  if history.open is not none {
    reasons.push("job {history.next_job_number()} is unfinished: run finish or reverse first")
  }

  refuse_if_any(reasons)
  listing
}

// The folder is checked only if there's none, so that no other collection holds up a recovery.
fn unfinished_job(collection: Collection, history: History) -> OpenJob? {
  if history.open is none { _ = checked_listing(collection, history) }
  history.open
}

fn refuse_if_future(period: Period, today: Date) {
  if period.first_day() > today { fail Refusal { reasons: ["{period} is in the future"] } }
}
