// Follows a number through a run of jobs.
import time { Date }
import ./history { Job }
import ./numbers { Number }

pub spec fn after_all(jobs: [Job], number: Number) -> Number? {
  claim if number.can_be_written() and result is some(now) { now.can_be_written() }

  last = jobs.last() else return number
  before = after_all(jobs[..jobs.size - 1], number) else return none
  last.corrections.successor(before)
}

pub spec fn is_in_order(jobs: [Job]) -> Bool {
  every at in 1..jobs.size { jobs[at - 1].date <= jobs[at].date }
}

// Whether exactly the first `done` jobs had been done at some time on this date.
pub spec fn is_during(jobs: [Job], done: Int, date: Date) -> Bool {
  0 <= done <= jobs.size and every at, job in jobs {
    if at < done { job.date <= date } else { job.date >= date }
  }
}

// The same, at the end of that day.
pub spec fn is_close_of(jobs: [Job], done: Int, date: Date) -> Bool {
  0 <= done <= jobs.size and every at, job in jobs { (at < done) == (job.date <= date) }
}

// How many of the jobs had been done by the end of this date.
pub fn done_by(jobs: [Job], date: Date) -> Size {
  proved require is_in_order(jobs)
  claim is_close_of(jobs, result, date)

  prove every later in 0..jobs.size {
    every at in 0..later { jobs[at].date <= jobs[later].date }
  }

  jobs.partition_point(job => job.date <= date)
}

// The number that the holder of `former` has after these jobs, or none if one had no room for it.
pub fn forward(jobs: [Job], former: Number) -> Number? {
  claim result == after_all(jobs, former)

  var number: Number? = former
  for at, job in jobs {
    invariant number == after_all(jobs[..at], former)

    if number is some(before) { number = job.corrections.successor(before) }
  }

  number
}

// The number that the holder of `new` had before these jobs, or none if one of them left it vacant.
pub fn backward(jobs: [Job], new: Number) -> Number? {
  claim every former: Number {
    if former.can_be_written() and after_all(jobs, former) == new { result == former }
  }

  var number = new
  for at, job in reverse jobs {
    invariant every former: Number {
      if former.can_be_written() and after_all(jobs, former) == new {
        after_all(jobs[..at], former) == number
      }
    }

    number = try job.corrections.predecessor(number)
  }

  number
}

// However many jobs there are, two former numbers never lead to one object.
pub proof fn paths_never_meet(jobs: [Job], a: Number, b: Number) {
  require a != b, after_all(jobs, a) is not none

  claim after_all(jobs, a) != after_all(jobs, b)

  if jobs.size > 0 { paths_never_meet(jobs[..jobs.size - 1], a, b) }
}

pub spec fn leaves_alone(job: Job, number: Number) -> Bool {
  job.corrections.successor(number) == number
}

// A job that leaves a number alone makes no difference to where it leads.
pub proof fn an_idle_job_is_skipped(jobs: [Job], number: Number) {
  require jobs.size > 0, leaves_alone(jobs[0], number)

  claim after_all(jobs, number) == after_all(jobs[1..], number)

  if jobs.size > 1 { an_idle_job_is_skipped(jobs[..jobs.size - 1], number) }
}
