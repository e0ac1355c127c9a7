// Why the days that are tried speak for the whole period.
part of turns

// Whether no job moves the number between the end of `day` and the end of `tried`.
spec fn stands_for(tried: Date, day: Date, jobs: [Job], number: Number) -> Bool {
  day <= tried and every job in jobs {
    if day < job.date <= tried { leaves_alone(job, number) }
  }
}

spec fn gives_its_holder(turn: Turn, jobs: [Job], present: Present, number: Number) -> Bool {
  every count: Int, now: Number {
    if is_close_of(jobs, count, turn.day) and had_it(jobs, count, present, number, now) {
      gives(turn.answer, now)
    }
  }
}

proof fn a_day_is_in_its_period(turn: Turn, jobs: [Job], number: Number, period: Period) {
  require period.has(turn.day)
  require if turn.answer is :held(holder, _) | :reissued(_, holder) {
    lookup.held_it(holder, jobs, number, turn.day)
  }

  claim is_founded(turn.answer, jobs, number, period)
}

proof fn a_holder_stays(
  jobs: [Job],
  from: Int,
  to: Int,
  present: Present,
  number: Number,
  now: Number,
) {
  require from <= to <= jobs.size, had_it(jobs, from, present, number, now)
  require every at in from..to { leaves_alone(jobs[at], number) }

  claim had_it(jobs, to, present, number, now)

  if from < to {
    a_holder_stays(jobs, from, to - 1, present, number, now)
    timeline.an_idle_job_is_skipped(jobs[to - 1..], number)
  }
}

proof fn no_day_is_missed(
  daily: [Turn],
  days: [Date],
  jobs: [Job],
  present: Present,
  number: Number,
  day: Date,
  count: Int,
  now: Number,
) {
  require is_in_order(jobs), jobs.size <= Size.max_items(), daily.size == days.size
  require every at, turn in daily {
    turn.day == days[at] and gives_its_holder(turn, jobs, present, number)
  }

  require any tried in days { stands_for(tried, day, jobs, number) }

  claim if is_close_of(jobs, count, day) and had_it(jobs, count, present, number, now) {
    has_turn(daily, now)
  }

  if is_close_of(jobs, count, day)
      and had_it(jobs, count, present, number, now)
      and days.find_where(tried => stands_for(tried, day, jobs, number)) is some(at) {
    spec done = timeline.done_by(jobs, days[at])
    a_holder_stays(jobs, count, done, present, number, now)
  }
}
