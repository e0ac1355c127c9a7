// Finds the object that held a number on a date.
import time { Date }
import ./corrections { Change }
import ./history { Job }
import ./numbers { Number }
import ./timeline

// Each case gives present numbers. `departed` has the parts that have since gone their own way.
pub type Holder =
  | known(now: Number, departed: List<Change>)
  | split(departed: List<Change>)  // a set that has nothing left of it
  | unrecorded(now: Number)  // nothing shows that it existed, but it would have followed its parent

pub type Answer =
  // A number can change hands during a day, so `earlier` has those that held it before the last.
  | held(last: Holder, earlier: List<Holder>)
  | unknown
  | vacant(since_job: Int)
  // Someone has used the number again since that job, and nothing records on which day.
  | reissued(since_job: Int, holder: Holder)

// `present` has all the numbers that objects are known to have today.
pub fn find(jobs: [Job], present: Set<Number>, number: Number, date: Date, today: Date) -> Answer {
  done = jobs.partition_point(job => job.date <= date)
  var holders = List<Holder>()
  for at, job in jobs[..done] {
    if job.date == date
        and job.takes_away(number)
        and follow(jobs[at..], present, number) is some(holder) {
      holders.push(holder)
    }
  }

  at_close = follow(jobs[done..], present, number)
  is_evident = at_close is some(:known(_, _)) | some(:split(_))
  vacated_by = if is_evident and date >= today {
    none
  } else {
    job_that_vacated(jobs[..done], number)
  }

  if vacated_by is none and at_close is some(holder) and (is_evident or holders.is_empty()) {
    holders.push(holder)
  }

  if holders.pop() is some(last) { return :held(last, holders) }
  since_job = vacated_by else return :unknown
  if is_evident and at_close is some(holder) {
    :reissued(since_job, holder)
  } else {
    :vacant(since_job)
  }
}

// What `later` jobs have made of the object that held the number just before them.
fn follow(later: [Job], present: Set<Number>, number: Number) -> Holder? {
  claim if result is some(:known(now, _)) { timeline.forward(later, number) == now }
  claim if result is some(:unrecorded(now)) { timeline.forward(later, number) == now }

  whole = timeline.forward(later, number)
  departed = departed_parts(later, number, whole)
  if whole is some(now)
      and present.any(piece => piece.is_within(now) and was_within(later, piece, number)) {
    return :known(now, departed)
  }

  if not departed.is_empty() { return :split(departed) }
  if whole is some(now) and now != number { :unrecorded(now) } else { none }
}

fn was_within(later: [Job], piece: Number, whole: Number) -> Bool {
  timeline.backward(later, piece) is some(former) and former.is_within(whole)
}

// A part can only leave by a correction of its own, so those are all that's searched.
fn departed_parts(later: [Job], number: Number, whole_now: Number?) -> List<Change> {
  var departed = List<Change>()
  for at, job in later {
    for corrected, _ in job.corrections.new_by_former {
      former = timeline.backward(later[..at], corrected) else continue
      if not former.is_strictly_within(number) { continue }
      new = timeline.forward(later, former) else continue
      has_stayed = whole_now is some(whole) and new.is_strictly_within(whole)
      if not has_stayed { departed.push_unique(Change { former, new }) }
    }
  }

  departed
}

// The job after which nothing had this number, unless a later one of these filled it again.
fn job_that_vacated(jobs: [Job], number: Number) -> Int? {
  var then = number
  for at, job in reverse jobs {
    if job.renumbering.changes.any(change => change.new.is_within(then)) { return none }
    then = job.corrections.predecessor(then) else return at + 1
  }

  none
}
