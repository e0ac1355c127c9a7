// The jobs that have been done, and which new ones they allow.
import json { Json }
import time { Date }
import ./catalog { Renumbering }
import ./corrections { Change, Corrections }
import ./identity { Birth, JobFiles, Move }
import ./numbers { Number }
import ./presence
import ./refusal { Refusal }

// Jobs are numbered from 1, by their position. The new numbers hold from `date` on.
pub data Job {
  date: Date,
  corrections: Corrections,
  renumbering: Renumbering,
  with_folders: Bool = false,  // whether folders counted as files
}

// Whether an object that was known to have this number lost it in this job.
pub fn Job.takes_away(self, number: Number) -> Bool {
  @renumbering.dissolved.has(number)
    or @renumbering.changes.any(change => change.former == number and change.new != number)
}

// Whether this job corrects the number, or sends it along with a parent.
pub fn Job.would_number(self, number: Number) -> Bool {
  @corrections.new_by_former.has(number) or @corrections.destination(number) != number
}

// A job records each known number that it changes, and says nothing of the rest.
pub fn Job.may_have_known(self, number: Number) -> Bool {
  @corrections.destination(number) == number or @takes_away(number)
}

// Whether the holder of `former` was this set or a part of it, and is still that after this job.
pub fn Job.keeps_in(self, set: Number, former: Number) -> Bool {
  new = @corrections.successor(former) else return false
  former.is_within(set) and new.is_within(set) and (former == set) == (new == set)
}

// A job that has begun. Those that were saved by earlier versions have no `births`.
pub data OpenJob { job: Job, moves: List<Move>, births: List<Birth> = [] }

pub fn OpenJob.files(self) -> JobFiles { JobFiles { moves: @moves, births: @births } }

// All that's saved. Beginning, finishing and reversing a job each replace it in one step.
pub data History { finished: List<Job> = [], open: OpenJob? = none }
  where every at in 1..finished.size { finished[at - 1].date <= finished[at].date }

pub History is Json { is_saved = true }

pub fn History.next_job_number(self) -> Int { @finished.size + 1 }

// An open job counts, since its rows are written just before it's saved as finished.
pub fn History.job_count(self) -> Int {
  @finished.size + (if @open is none { 0 } else { 1 })
}

// Once a job has renumbered folders, one without them would leave them with wrong numbers.
pub fn History.counts_folders(self) -> Bool { @finished.any(job => job.with_folders) }

// Jobs have to be in order of their dates, for a date to say which numbers held.
pub fn History.check_date(self, date: Date) {
  if @finished.last() is some(last) and date < last.date {
    fail Refusal { reasons: ["{date} is before job {@finished.size}, of {last.date}"] }
  }
}

// Whether the sheet has a row that changes a number, and that this job had too.
pub spec fn repeats(corrections: Corrections, job: Job) -> Bool {
  any former, new in corrections.new_by_former {
    former != new and job.corrections.new_by_former.get(former) == new
  }
}

// Whether a new job may make these corrections, given the job that the user asked to repeat.
pub spec fn is_allowed(finished: [Job], corrections: Corrections, allowed_job: Int?) -> Bool {
  match allowed_job {
    none => every job in finished { not repeats(corrections, job) }
    some(number) => 1 <= number <= finished.size
      and every at in number..finished.size { not repeats(corrections, finished[at]) }
      and (repeats(corrections, finished[number - 1])
        or every job in finished { not repeats(corrections, job) })
  }
}

// Once a command has made a job, it can't make another, whatever jobs follow. That holds even if
// its sheet has changed, as long as one row that changes a number is still there.
pub proof fn a_command_acts_once(finished: [Job], at: Size, allowed_job: Int?, again: Corrections) {
  require at < finished.size, is_allowed(finished[..at], finished[at].corrections, allowed_job)
  require repeats(again, finished[at])

  claim not is_allowed(finished, again, allowed_job)
}

// A sheet that's applied again would swap its objects back, even if it has gained rows since. So
// the user has to name the latest job that made any of its corrections. Unlike a plain "yes", that
// permission runs out once it's used, so the same command is still safe to run twice.
pub fn History.check_repeat(self, corrections: Corrections, allowed_job: Int?) {
  claim succeeds == is_allowed(@finished, corrections, allowed_job)

  for index, job in reverse @finished {
    if repeated_row(corrections, job) is none { continue }
    if allowed_job == index + 1 { return }
    advice = "to do that again, to the object that now has the number, pass --repeat {index + 1}"
    fail Refusal { reasons: @describe_repeats(corrections) + [advice] }
  }

  // Otherwise this job could get that number, and the same command would then repeat it.
  if allowed_job is some(number) and not (1 <= number <= @finished.size) {
    fail Refusal { reasons: ["there is no job {number} to repeat"] }
  }
}

fn repeated_row(corrections: Corrections, job: Job) -> Change? {
  claim (result is not none) == repeats(corrections, job)

  for former, new in corrections.new_by_former {
    if former != new and job.corrections.new_by_former.get(former) == new {
      return Change { former, new }
    }
  }

  none
}

// Naming the latest job allows the earlier ones' rows too, so the user is told of each job.
fn History.describe_repeats(self, corrections: Corrections) -> List<Text> {
  var lines = List<Text>()
  for index, job in @finished {
    row = repeated_row(corrections, job) else continue
    lines.push("job {index + 1} of {job.date} already corrected {row.former} to {row.new}")
  }

  lines
}

// The present numbers of the objects that jobs have numbered. They stay taken even without files,
// or the table would lead to an object whose number had gone to another.
pub fn History.recorded_numbers(self) -> Set<Number> {
  Set.of(presence.today(@finished, Set()).keys())
}
