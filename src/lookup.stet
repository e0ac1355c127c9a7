// Finds the object that held a number on a date.
import time { Date }
import ./corrections { Change }
import ./history { Job }
import ./numbers { Number }
import ./presence { Past, Present }
import ./timeline { after_all, is_close_of, is_during, is_in_order }

// Each case gives present numbers. `departed` has the parts that have since gone their own way.
pub type Holder =
  | known(now: Number, departed: List<Change>)
  | split(departed: List<Change>)  // a set that has nothing left of it
  | unrecorded(now: Number)  // nothing shows that it existed, but it would have followed its parent

pub fn Holder.present_numbers(self) -> Set<Number> {
  match self {
    :known(now, _) | :unrecorded(now) => Set.of([now])
    :split(departed) => Set.of(departed.map(part => part.new))
  }
}

pub data Ending { job: Int, date: Date, former: Number, last: Number }

pub type Answer =
  // A number can change hands during a day, so `earlier` has those that held it before the last.
  | held(last: Holder, earlier: List<Holder>)
  | unknown
  | vacant(since_job: Int)
  // Someone has used the number again since that job, and nothing records on which day.
  | reissued(since_job: Int, holder: Holder)
  // It, or a part of it, has given its last number to a part that can't be traced back to the date.
  | ended(Ending)

// Whether this is what `later` jobs made of whatever had the number just before them.
spec fn is_outcome(holder: Holder, later: [Job], number: Number) -> Bool {
  match holder {
    :known(now, departed) => after_all(later, number) == now and are_parts(departed, later, number)
    :split(departed) => are_parts(departed, later, number)
    :unrecorded(now) => after_all(later, number) == now
  }
}

spec fn are_parts(departed: [Change], later: [Job], whole: Number) -> Bool {
  every part in departed {
    part.former.is_strictly_within(whole) and after_all(later, part.former) == part.new
  }
}

pub spec fn held_it(holder: Holder, jobs: [Job], number: Number, date: Date) -> Bool {
  any done in 0..=jobs.size {
    is_during(jobs, done, date) and is_outcome(holder, jobs[done..], number)
  }
}

// The present number of the known object that had this one after the first `done` jobs.
pub spec fn known_now(jobs: [Job], done: Int, present: Present, number: Number) -> Number? {
  require 0 <= done <= jobs.size

  now = after_all(jobs[done..], number) else return none
  since = present.get(now) else return none
  if number.can_be_written() and since <= done { now } else { none }
}

pub spec fn Holder.is_known_as(self, number: Number) -> Bool {
  self is :known(now, _) and now == number
}

// Whether an object that was there before these jobs has this number after them.
pub spec fn is_held_after(jobs: [Job], number: Number) -> Bool {
  any first: Number { first.can_be_written() and after_all(jobs, first) == number }
}

pub fn find(jobs: [Job], present: Present, number: Number, date: Date, today: Date) -> Answer {
  proved require is_in_order(jobs)

  // Whatever is named had the number at some time that day.
  claim if result is :held(last, earlier) {
    held_it(last, jobs, number, date)
      and every holder in earlier { held_it(holder, jobs, number, date) }
  }

  claim if result is :reissued(_, holder) { held_it(holder, jobs, number, date) }

  // The object that had it at the end of the day is the answer, if it's still known. If it was
  // given a vacant number outside any job, nothing says on which day, so the answer may say that
  // instead, or be about one that lost the number that day.
  claim every count in 0..=jobs.size {
    if is_close_of(jobs, count, date) and known_now(jobs, count, present, number) is some(now) {
      if is_held_after(jobs[..count], number) {
        result is :held(last, _) and last.is_known_as(now)
      } else {
        result is :held(_, _)
          or (result is :reissued(_, holder) and holder.is_known_as(now))
          or (result is :ended(lost)
            and lost.former.is_within(number)
            and any job in jobs { job.date == date and job.takes_away(lost.former) })
      }
    }
  }

  // An object that lost the number during the day is named too.
  claim every at, job in jobs {
    if job.date == date
        and job.takes_away(number)
        and known_now(jobs, at, present, number) is some(now) {
      result is :held(last, earlier) and any holder in earlier + [last] { holder.is_known_as(now) }
    }
  }

  done = timeline.done_by(jobs, date)
  prove every count in 0..=jobs.size {
    if is_close_of(jobs, count, date) { count == done }
  }

  var holders = List<Holder>()
  for at, job in jobs[..done] {
    invariant every holder in holders { held_it(holder, jobs, number, date) }
    invariant every earlier in 0..at {
      if jobs[earlier].date == date
          and jobs[earlier].takes_away(number)
          and known_now(jobs, earlier, present, number) is some(now) {
        any holder in holders { holder.is_known_as(now) }
      }
    }

    prove if job.date == date { is_during(jobs, at, date) }
    if job.date == date and displaced_by(jobs, at, present, number) is some(holder) {
      holders.push(holder)
    }
  }

  prove is_during(jobs, done, date)
  at_close = follow(jobs, done, present, number)
  is_evident = at_close is some(:known(_, _)) | some(:split(_))
  vacated_by = if is_evident and date >= today {
    none
  } else {
    job_that_vacated(jobs[..done], number)
  }

  if vacated_by is none and at_close is some(holder) and (is_evident or holders.is_empty()) {
    holders.push(holder)
  }

  // Whatever had the number that day comes first, even if the day ended with the number vacant.
  if holders.pop() is some(last) { return :held(last, holders) }

  // That goes for an object that has ended since, too. The job that took the number from it may
  // have left it vacant, and the vacancy or a later holder would then hide that object.
  for at, job in jobs[..done] {
    if job.date != date { continue }
    for ending in endings(jobs, at, number) {
      if job.takes_away(ending.former) { return :ended(ending) }
    }
  }

  // After a vacancy, anything that's traced back here took the number on a day that nothing
  // records. So this comes before the endings below, which would say that it had the number.
  if vacated_by is some(job) {
    if is_evident and at_close is some(holder) { return :reissued(job, holder) }
    return :vacant(job)
  }

  // An object that has ended leads to no present number, but it shows that there was one.
  if endings(jobs, done, number).first() is some(ending) { :ended(ending) } else { :unknown }
}

// The numbers in the files or the history that differ from this one only by zeros or capitals. That
// leaves out a spelling that jobs have given it since the date, which is a correction and no slip.
pub fn other_spellings(jobs: [Job], present: Present, number: Number, date: Date) -> List<Number> {
  proved require is_in_order(jobs)

  var known = present.keys()
  for job in jobs {
    for change in job.renumbering.changes { known.append([change.former, change.new]) }
  }

  depth = number.steps.size
  loose = number.loosely()
  var spellings = Set<Number>()
  for other in known {
    if other.steps.size < depth { continue }
    place = other.first_steps(depth)  // A set is known from its parts.
    if place.loosely() == loose { spellings.add(place) }
  }

  later = jobs[timeline.done_by(jobs, date)..]
  for count in 0..=later.size {
    if timeline.forward(later[..count], number) is some(own) { _ = spellings.swap_remove(own) }
  }

  spellings.keys().sorted_by(spelling => spelling.sort_key())
}

// What was under this number after the first `done` jobs and has been dissolved since.
fn endings(jobs: [Job], done: Size, number: Number) -> List<Ending> {
  claim every ending in result { ending.former.is_within(number) }

  var found = List<Ending>()
  for at in done..jobs.size {
    for last in jobs[at].renumbering.dissolved {
      former = timeline.backward(jobs[done..at], last) else continue
      if former.is_within(number) {
        found.push(Ending { job: at + 1, date: jobs[at].date, former, last })
      }
    }
  }

  found
}

// What has become of the object that lost the number in the job at this position. A set that's
// known only from its parts has no change of its own, and loses its number when the last of them
// leaves.
fn displaced_by(jobs: [Job], at: Size, present: Present, number: Number) -> Holder? {
  require at < jobs.size
  claim if result is not none or jobs[at].takes_away(number) {
    result == follow(jobs, at, present, number)
  }

  job = jobs[at]
  if job.takes_away(number) { return follow(jobs, at, present, number) }
  if not job.renumbering.changes.any(change => change.former.is_strictly_within(number)) {
    return none
  }

  holder = try follow(jobs, at, present, number)
  if holder is :known(_, departed) | :split(departed)
      and departed.any(part => job.keeps_in(number, part.former)) {
    return none
  }

  // A set that was only there through its parts can't show that any of them stayed. If it counted,
  // it would pass as a piece of itself, even in the job that takes its last part.
  past = Past.without_early_sets(jobs, at, present)
  match holder {
    :known(now, _) if past.had_piece(now, former => job.keeps_in(number, former)) => none
    :unrecorded(_) => none
    else => holder
  }
}

// What has become of the object that held the number after the first `done` jobs.
fn follow(jobs: [Job], done: Size, present: Present, number: Number) -> Holder? {
  require done <= jobs.size
  claim if result is some(holder) { is_outcome(holder, jobs[done..], number) }
  claim if known_now(jobs, done, present, number) is some(now) {
    result is some(holder) and holder.is_known_as(now)
  }

  later = jobs[done..]
  whole = timeline.forward(later, number)
  corrected = corrected_parts(later, number)
  past = Past(jobs, done, present, number, corrected)
  departed = corrected.filter(part => {
    has_stayed = whole is some(now) and part.new.is_strictly_within(now)
    not has_stayed and past.had_any_of(part)
  })

  if whole is some(now) and past.had_any_of(Change { former: number, new: now }) {
    return :known(now, departed)
  }

  if not departed.is_empty() { return :split(departed) }

  // Anything that's under that number now came from elsewhere.
  now = try whole
  if now == number or present.any((piece, _) => piece.is_within(now)) {
    none
  } else {
    :unrecorded(now)
  }
}

// The parts that these jobs gave a correction of their own, which is the only way to leave a set.
fn corrected_parts(later: [Job], number: Number) -> List<Change> {
  claim are_parts(result, later, number)

  var parts = Set<Change>()
  for at, job in later {
    for corrected, _ in job.corrections.new_by_former {
      former = timeline.backward(later[..at], corrected) else continue
      if not former.is_strictly_within(number) { continue }
      new = timeline.forward(later, former) else continue
      parts.add(Change { former, new })
    }
  }

  parts.keys()
}

// The job after which nothing had this number, unless a later one filled it or found it in use.
fn job_that_vacated(jobs: [Job], number: Number) -> Int? {
  claim if is_held_after(jobs, number) { result is none }

  var then = number
  for at, job in reverse jobs {
    invariant if is_held_after(jobs, number) { is_held_after(jobs[..at], then) }

    if job.renumbering.changes.any(change => change.new.is_within(then)) { return none }
    then = job.corrections.predecessor(then) else return at + 1
    if job.renumbering.changes.any(change => change.former.is_within(then)) { return none }
  }

  none
}
