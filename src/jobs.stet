// Carries a job out on disk. It's saved as open before its first rename, and as finished only once
// its files have been seen at their goals.
import io
import ./collection { Collection }
import ./folders { locate }
import ./former_numbers { checked_table, keeps_the_table, take_back_rows }
import ./history { History, Job, OpenJob }
import ./identity { JobFiles, Listing, is_at }
import ./recovery { are_at_goals, is_underway }
import ./refusal { Refusal, refuse_if_any }
import ./renames { in_order }
import ./survey { survey }
import ./troubles { Waivers }
import ./warnings

// The job stopped, and may have renamed only some of its files.
pub data Interrupted { reasons: List<Text> }

pub fn begin(collection: Collection, take finished: List<Job>, open: OpenJob) {
  // Nothing is renamed until the job has been saved.
  claim before Collection.rename(_, _, _) {
    last Collection.save_history(_, saved) returned _ and identical(saved.open, open)
  }

  // The earlier jobs are kept.
  claim before Collection.save_history(_, saved) {
    identical(saved.finished, old finished) or identical(saved.finished, old finished + [open.job])
  }

  _ = checked_table(collection, finished + [open.job])
  collection.save_history(History { finished, open })
  finish(collection, finished, open, Waivers {})
}

pub fn finish(collection: Collection, finished: List<Job>, open: OpenJob, waivers: Waivers) {
  claim before Collection.save_history(_, _) {
    settle returned _ and Collection.save_table returned _
  }

  claim before Collection.save_table(_, text) { keeps_the_table(text) }
  claim before settle(_, files, waived) {
    identical(files.moves, open.moves)
      and identical(files.births, open.births)
      and waived == waivers
  }

  // The job joins the earlier ones, so a later run knows that its corrections were made.
  claim if succeeds { Collection.save_history returned _ }
  claim before Collection.save_history(_, saved) {
    identical(saved.finished, finished + [open.job]) and saved.open is none
  }

  as_interruption(() => {
    jobs = finished + [open.job]
    listing = settle(collection, open.files(), waivers)
    warnings.after_job(open.job, open.moves, listing)
    collection.save_table(checked_table(collection, jobs))
    collection.save_history(History { finished: jobs })
  })
}

pub fn reverse_job(collection: Collection, finished: List<Job>, open: OpenJob, waivers: Waivers) {
  claim before Collection.save_history(_, _) { settle returned _ }
  claim before settle(_, files, waived) {
    identical(files.moves, open.moves.map(move => move.reversed()))
      and identical(files.births, open.births)
      and waived == waivers
  }

  // The history is left as it was before the job.
  claim if succeeds { Collection.save_history returned _ }
  claim before Collection.save_history(_, saved) {
    identical(saved.finished, finished) and saved.open is none
  }

  as_interruption(() => {
    back = open.moves.map(move => move.reversed())
    _ = settle(collection, JobFiles { ..open.files(), moves: back }, waivers)
    take_back_rows(collection, finished, open.job)
    collection.save_history(History { finished })
  })
}

fn as_interruption(work: fn() fails Refusal | io.Error) {
  work() catch failure {
    reasons = match failure {
      Refusal(refusal) => refusal.reasons
      io.Error(e) => [e.unquoted()]
    }

    fail Interrupted { reasons }
  }
}

// Takes each file to its goal from wherever it is, and returns what's in the collection then.
fn settle(collection: Collection, files: JobFiles, waivers: Waivers) -> Listing {
  claim if succeeds and not waivers.skip_missing {
    every move in files.moves {
      is_at(locate(files.moves, result).listing, move.rename.to, move.rename.identity())
    }
  }

  // The renames are the steps that recovery.stet is about, in their order.
  claim before Collection.rename(_, step, _) {
    last Collection.list_during returned listing
      and in_order(survey(files.moves, locate(files.moves, listing).listing).remaining)
          .get(Collection.rename.calls.size)
        == step
  }

  // That listing was searched for copies of all the files whose creation times are known.
  claim before Collection.rename(_, _, _) {
    last Collection.list_during(_, checked) returned _ and identical(checked.births, files.births)
  }

  // Unless the job renames a folder, its paths are those on disk.
  claim before Collection.rename(_, _, names) {
    files.moves.any(move => move.rename.is_folder()) or names.by_first_path.is_empty()
  }

  // Whatever the folder holds, a file only goes to its goal or its temporary name.
  claim before Collection.rename(_, step, _) {
    any move in files.moves {
      move.rename.inode == step.inode
        and (step.to == move.rename.to or step.to == move.rename.temporary_path())
    }
  }

  // A job that's underway is only refused if its files aren't at their goals after those steps.
  claim if fails Refusal(_) {
    last Collection.list_during returned listing
      and (not is_underway(files.moves, locate(files.moves, listing).listing)
        or (Collection.list_during.calls.size == 2
          and not are_at_goals(files.moves, locate(files.moves, listing).listing)))
  }

  moves = files.moves
  on_disk = collection.list_during(files)
  at_start = locate(moves, on_disk)
  var names = copy at_start.names

  // A run that was killed may have made a rename that isn't durable yet.
  collection.sync_folders_of(moves.map(move => names.path_of(move.rename.to)), on_disk)

  before = survey(moves, at_start.listing)
  refuse_if_any(troubles.describe(moves, before, names, waivers))
  for step in in_order(before.remaining) {
    invariant if at_start.names.by_first_path.is_empty() { names.by_first_path.is_empty() }

    collection.rename(step, names)
    names.follow(step)
  }

  // On an overlay, a file's first rename gives it a new creation time. So those that were found
  // aren't doubted again.
  skipped = Set.of(before.missing.map(rename => rename.inode))
  births = files.births.filter(birth => skipped.has(birth.inode))
  listing = collection.list_during(JobFiles { moves, births })
  at_end = locate(moves, listing)
  after = survey(moves, at_end.listing)
  proof recovery.nothing_is_left_at_the_end(moves, at_end.listing, after.remaining)
  refuse_if_any(troubles.describe(moves, after, at_end.names, waivers))
  refuse_if_any(
    after.remaining.map(
      rename => "{at_end.names.path_of(rename.from)} was moved by another program"
    )
  )
  warnings.after_waivers(moves, after, listing)
  listing
}
