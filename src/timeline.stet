// Follows a number through a run of jobs.
import ./history { Job }
import ./numbers { Number }

spec fn after_all(jobs: [Job], number: Number) -> Number? {
  last = jobs.last() else return number
  before = after_all(jobs[..jobs.size - 1], number) else return none
  last.corrections.successor(before)
}

// The number that the holder of `former` has after these jobs, or none if one had no room for it.
pub fn forward(jobs: [Job], former: Number) -> Number? {
  claim result == after_all(jobs, former)

  var number: Number? = former
  for at, job in jobs {
    invariant number == after_all(jobs[..at], former)

    if number is some(before) { number = job.corrections.successor(before) }
  }

  number
}

// The number that the holder of `new` had before these jobs, or none if one of them left it vacant.
pub fn backward(jobs: [Job], new: Number) -> Number? {
  var number = new
  for job in reverse jobs { number = try job.corrections.predecessor(number) }
  number
}

// However many jobs there are, two former numbers never lead to one object.
pub proof fn paths_never_meet(jobs: [Job], a: Number, b: Number) {
  require a != b, after_all(jobs, a) is not none

  claim after_all(jobs, a) != after_all(jobs, b)

  if jobs.size > 0 { paths_never_meet(jobs[..jobs.size - 1], a, b) }
}
