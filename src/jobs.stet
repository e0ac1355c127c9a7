// Carries a job out on disk. It's saved as open before its first rename, and as finished only once
// its files have been seen at their goals.
import io
import ./collection { Collection, history_name, table_name }
import ./history { History, Job, OpenJob, table_of_former_numbers }
import ./refusal { Refusal, refuse_if_any }
import ./renames { in_order }
import ./survey { Move, Survey, survey }

// The job stopped, and may have renamed only some of its files.
pub data Interrupted { reasons: List<Text> }

pub fn begin(collection: Collection, take finished: List<Job>, open: OpenJob) {
  _ = checked_table(collection, finished + [open.job])
  collection.save_history(History { finished, open })
  finish(collection, finished, open)
}

pub fn finish(collection: Collection, finished: List<Job>, open: OpenJob) {
  as_interruption(() => {
    jobs = finished + [open.job]
    settle(collection, open.moves)
    collection.save_table(checked_table(collection, jobs))
    collection.save_history(History { finished: jobs })
  })
}

pub fn reverse_job(collection: Collection, finished: List<Job>, open: OpenJob) {
  as_interruption(() => {
    settle(collection, open.moves.map(move => move.reversed()))

    // The table is written just before a job is saved as finished, so it may have this job's rows.
    if collection.load_table() == table_of_former_numbers(finished + [open.job]).bytes {
      collection.save_table(table_of_former_numbers(finished))
    }

    collection.save_history(History { finished })
  })
}

fn as_interruption(work: fn() fails Refusal | io.Error) {
  work() catch failure {
    reasons = match failure {
      Refusal(refusal) => refusal.reasons
      io.Error(e) => [e.unquoted()]
    }

    fail Interrupted { reasons }
  }
}

// Returns the table for these jobs, if writing it would lose nothing that's in the present one.
fn checked_table(collection: Collection, jobs: [Job]) -> Text {
  text = table_of_former_numbers(jobs)
  if text.bytes.starts_with(collection.load_table()) { return text }
  fail Refusal {
    reasons: [
      "{table_name} doesn't match {history_name}",
      "if the table was edited, move it aside, and it will be written again",
    ],
  }
}

// Takes each file to its goal from wherever it is.
fn settle(collection: Collection, moves: [Move]) {
  // A run that was killed may have made a rename that isn't durable yet.
  collection.sync_folders_of(moves.map(move => move.rename))

  before = survey(moves, collection.list())
  refuse_if_any(troubles(before))
  for step in in_order(before.remaining) { collection.rename(step) }

  after = survey(moves, collection.list())
  refuse_if_any(
    troubles(after) + after.remaining.map(rename => "{rename.from} was moved meanwhile")
  )
}

pub fn troubles(found: Survey) -> List<Text> {
  found.missing.map(rename => "the file that goes from {rename.from} to {rename.to} is missing")
    + found.edited.map(path => "{path} was edited or replaced")
    + found.blocked.map(path => "{path} is in the way, and isn't one of the job's files")
    + found.doubled.map(path => "{path} is a spare hard link to one of the job's files")
}
