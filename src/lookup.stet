// Finds the object that held a number on a date.
import time { Date }
import ./corrections { Change }
import ./history { Job, Present }
import ./numbers { Number }
import ./timeline { after_all, is_close_of, is_during, is_in_order }

// Each case gives present numbers. `departed` has the parts that have since gone their own way.
pub type Holder =
  | known(now: Number, departed: List<Change>)
  | split(departed: List<Change>)  // a set that has nothing left of it
  | unrecorded(now: Number)  // nothing shows that it existed, but it would have followed its parent

pub fn Holder.present_numbers(self) -> Set<Number> {
  match self {
    :known(now, _) | :unrecorded(now) => Set.of([now])
    :split(departed) => Set.of(departed.map(part => part.new))
  }
}

pub data Ending { job: Int, date: Date, former: Number, last: Number }

pub type Answer =
  // A number can change hands during a day, so `earlier` has those that held it before the last.
  | held(last: Holder, earlier: List<Holder>)
  | unknown
  | vacant(since_job: Int)
  // Someone has used the number again since that job, and nothing records on which day.
  | reissued(since_job: Int, holder: Holder)
  // It, or a part of it, has given its last number to a part that can't be traced back to the date.
  | ended(Ending)

// Whether this is what `later` jobs made of whatever had the number just before them.
spec fn is_outcome(holder: Holder, later: [Job], number: Number) -> Bool {
  match holder {
    :known(now, departed) => after_all(later, number) == now and are_parts(departed, later, number)
    :split(departed) => are_parts(departed, later, number)
    :unrecorded(now) => after_all(later, number) == now
  }
}

spec fn are_parts(departed: [Change], later: [Job], whole: Number) -> Bool {
  every part in departed {
    part.former.is_strictly_within(whole) and after_all(later, part.former) == part.new
  }
}

pub spec fn held_it(holder: Holder, jobs: [Job], number: Number, date: Date) -> Bool {
  any done in 0..=jobs.size {
    is_during(jobs, done, date) and is_outcome(holder, jobs[done..], number)
  }
}

// The present number of the known object that had this one after the first `done` jobs.
pub spec fn known_now(jobs: [Job], done: Int, present: Present, number: Number) -> Number? {
  require 0 <= done <= jobs.size

  now = after_all(jobs[done..], number) else return none
  since = present.get(now) else return none
  if number.can_be_written() and since <= done { now } else { none }
}

pub spec fn Holder.is_known_as(self, number: Number) -> Bool {
  self is :known(now, _) and now == number
}

// Whether an object that was there before these jobs has this number after them.
pub spec fn is_held_after(jobs: [Job], number: Number) -> Bool {
  any first: Number { first.can_be_written() and after_all(jobs, first) == number }
}

pub fn find(jobs: [Job], present: Present, number: Number, date: Date, today: Date) -> Answer {
  proved require is_in_order(jobs)

  // Whatever is named had the number at some time that day.
  claim if result is :held(last, earlier) {
    held_it(last, jobs, number, date)
      and every holder in earlier { held_it(holder, jobs, number, date) }
  }

  claim if result is :reissued(_, holder) { held_it(holder, jobs, number, date) }

  // The object that had it at the end of the day is the answer, if it's still known. If it was
  // given a vacant number outside any job, nothing says on which day, so the answer may say that
  // instead, or be about one that lost the number that day.
  claim every count in 0..=jobs.size {
    if is_close_of(jobs, count, date) and known_now(jobs, count, present, number) is some(now) {
      if is_held_after(jobs[..count], number) {
        result is :held(last, _) and last.is_known_as(now)
      } else {
        result is :held(_, _)
          or (result is :reissued(_, holder) and holder.is_known_as(now))
          or (result is :ended(lost)
            and lost.former.is_within(number)
            and any job in jobs { job.date == date and job.takes_away(lost.former) })
      }
    }
  }

  // An object that lost the number during the day is named too.
  claim every at, job in jobs {
    if job.date == date
        and job.takes_away(number)
        and known_now(jobs, at, present, number) is some(now) {
      result is :held(last, earlier) and any holder in earlier + [last] { holder.is_known_as(now) }
    }
  }

  done = timeline.done_by(jobs, date)
  prove every count in 0..=jobs.size {
    if is_close_of(jobs, count, date) { count == done }
  }

  var holders = List<Holder>()
  for at, job in jobs[..done] {
    invariant every holder in holders { held_it(holder, jobs, number, date) }
    invariant every earlier in 0..at {
      if jobs[earlier].date == date
          and jobs[earlier].takes_away(number)
          and known_now(jobs, earlier, present, number) is some(now) {
        any holder in holders { holder.is_known_as(now) }
      }
    }

    prove if job.date == date { is_during(jobs, at, date) }
    if job.date == date and displaced_by(jobs, at, present, number) is some(holder) {
      holders.push(holder)
    }
  }

  prove is_during(jobs, done, date)
  at_close = follow(jobs, done, present, number)
  is_evident = at_close is some(:known(_, _)) | some(:split(_))
  vacated_by = if is_evident and date >= today {
    none
  } else {
    job_that_vacated(jobs[..done], number)
  }

  if vacated_by is none and at_close is some(holder) and (is_evident or holders.is_empty()) {
    holders.push(holder)
  }

  if holders.pop() is some(last) { return :held(last, holders) }
  for at, job in jobs[..done] {
    if job.date != date { continue }
    for ending in endings(jobs, at, number) {
      if job.takes_away(ending.former) { return :ended(ending) }
    }
  }

  since_job = vacated_by else {
    ending = endings(jobs, done, number).first() else return :unknown
    return :ended(ending)
  }

  if is_evident and at_close is some(holder) {
    :reissued(since_job, holder)
  } else {
    :vacant(since_job)
  }
}

// The numbers in the files or the history that differ from this one only by zeros or capitals. That
// leaves out a spelling that jobs have given it since the date, which is a correction and no slip.
pub fn other_spellings(jobs: [Job], present: Present, number: Number, date: Date) -> List<Number> {
  proved require is_in_order(jobs)

  var known = present.keys()
  for job in jobs {
    for change in job.renumbering.changes { known.append([change.former, change.new]) }
  }

  depth = number.steps.size
  loose = number.loosely()
  var spellings = Set<Number>()
  for other in known {
    if other.steps.size < depth { continue }
    place = other.first_steps(depth)  // A set is known from its parts.
    if place.loosely() == loose { spellings.add(place) }
  }

  later = jobs[timeline.done_by(jobs, date)..]
  for count in 0..=later.size {
    if timeline.forward(later[..count], number) is some(own) { _ = spellings.swap_remove(own) }
  }

  spellings.keys().sorted_by(spelling => spelling.sort_key())
}

// What was under this number after the first `done` jobs and has been dissolved since.
fn endings(jobs: [Job], done: Size, number: Number) -> List<Ending> {
  claim every ending in result { ending.former.is_within(number) }

  var found = List<Ending>()
  for at in done..jobs.size {
    for last in jobs[at].renumbering.dissolved {
      former = timeline.backward(jobs[done..at], last) else continue
      if former.is_within(number) {
        found.push(Ending { job: at + 1, date: jobs[at].date, former, last })
      }
    }
  }

  found
}

// What has become of the object that lost the number in the job at this position. A set that's
// known only from its parts has no change of its own, and loses its number when the last of them
// leaves.
fn displaced_by(jobs: [Job], at: Size, present: Present, number: Number) -> Holder? {
  require at < jobs.size
  claim if result is not none or jobs[at].takes_away(number) {
    result == follow(jobs, at, present, number)
  }

  job = jobs[at]
  if job.takes_away(number) { return follow(jobs, at, present, number) }
  if not job.renumbering.changes.any(change => change.former.is_strictly_within(number)) {
    return none
  }

  holder = try follow(jobs, at, present, number)
  if holder is :known(_, departed) | :split(departed)
      and departed.any(part => job.keeps_in(number, part.former)) {
    return none
  }

  match holder {
    :known(now, _)
      if has_piece(now, jobs[at..], at, present, Set(), former => job.keeps_in(number, former)) =>
        none
    :unrecorded(_) => none
    else => holder
  }
}

// What has become of the object that held the number after the first `done` jobs.
fn follow(jobs: [Job], done: Size, present: Present, number: Number) -> Holder? {
  require done <= jobs.size
  claim if result is some(holder) { is_outcome(holder, jobs[done..], number) }
  claim if known_now(jobs, done, present, number) is some(now) {
    result is some(holder) and holder.is_known_as(now)
  }

  later = jobs[done..]
  whole = timeline.forward(later, number)
  corrected = corrected_parts(later, number)
  older = older_sets(number, corrected, later, done, present)
  departed = corrected.filter(part => {
    has_stayed = whole is some(now) and part.new.is_strictly_within(now)
    not has_stayed and was_there(part, later, done, present, older)
  })

  if whole is some(now)
      and was_there(Change { former: number, new: now }, later, done, present, older) {
    return :known(now, departed)
  }

  if not departed.is_empty() { return :split(departed) }

  // Anything that's under that number now came from elsewhere.
  now = try whole
  if now == number or present.any((piece, _) => piece.is_within(now)) {
    none
  } else {
    :unrecorded(now)
  }
}

// `present` dates a set without files from the last change to its parts before a job numbered it.
// But it was already there after the first `done` jobs if it had one of those parts then, even one
// that has left since. Returns the present numbers of such sets within `number`, whose corrected
// parts are `parts`.
fn older_sets(
  number: Number,
  parts: [Change],
  later: [Job],
  done: Int,
  present: Present,
) -> Set<Number> {
  var parts_by_set = Map<Number, List<Change>>(), older = Set<Number>()
  for part in parts {
    for set in part.former.ancestors() {
      if set.is_within(number) { parts_by_set.get_or_insert(set, []).push(part) }
    }
  }

  // Inner sets come first, as they're parts of the others.
  for set in parts_by_set.keys().sorted_by(set => -set.steps.size) {
    now = timeline.forward(later, set) else continue
    since = present.get(now) else continue
    if since <= done { continue }

    // Before then, a job may have moved the set's number without knowing of the set.
    regrouped = since - done
    set_then = timeline.forward(later[..regrouped], set) else panic("{set} leads to {now}")
    wait = later[regrouped..].find_where(job => job.would_number(set_then)) else continue
    until = later[..regrouped + wait + 1]
    kept_a_part = parts_by_set[set].any(part => {
      is_first_part(part.former, set_then, until)
        and (existed(part.new, done, present, older)
          or has_piece(part.new, later, done, present, older, former => {
            former.is_within(part.former) and is_first_part(former, set_then, until)
          }))
    })

    if kept_a_part { older.add(now) }
  }

  older
}

// Whether what had `former` before these jobs was in the set when the last of them numbered it.
fn is_first_part(former: Number, set: Number, jobs: [Job]) -> Bool {
  timeline.forward(jobs[..jobs.size - 1], former) is some(part)
    and part.is_strictly_within(set)
    and jobs[jobs.size - 1].may_have_known(part)
}

// Whether the object that has this number now was there after the first `done` jobs.
fn existed(now: Number, done: Int, present: Present, older: Set<Number>) -> Bool {
  (present.get(now) is some(since) and since <= done) or older.has(now)
}

// Whether something under the new number was under the former one after the first `done` jobs.
fn was_there(
  change: Change,
  later: [Job],
  done: Int,
  present: Present,
  older: Set<Number>,
) -> Bool {
  claim if present.get(change.new) is some(since) and since <= done { result }

  existed(change.new, done, present, older)
    or has_piece(change.new, later, done, present, older, former => former.is_within(change.former))
}

// Whether something under `now` was there after the first `done` jobs, with a number that passes.
fn has_piece(
  now: Number,
  later: [Job],
  done: Int,
  present: Present,
  older: Set<Number>,
  passes: fn(Number) -> Bool,
) -> Bool {
  present.any((piece, since) => {
    piece.is_within(now)
      and (since <= done or older.has(piece))
      and timeline.backward(later, piece) is some(former)
      and passes(former)
  })
}

// The parts that these jobs gave a correction of their own, which is the only way to leave a set.
fn corrected_parts(later: [Job], number: Number) -> List<Change> {
  claim are_parts(result, later, number)

  var parts = Set<Change>()
  for at, job in later {
    for corrected, _ in job.corrections.new_by_former {
      former = timeline.backward(later[..at], corrected) else continue
      if not former.is_strictly_within(number) { continue }
      new = timeline.forward(later, former) else continue
      parts.add(Change { former, new })
    }
  }

  parts.keys()
}

// The job after which nothing had this number, unless a later one filled it or found it in use.
fn job_that_vacated(jobs: [Job], number: Number) -> Int? {
  claim if is_held_after(jobs, number) { result is none }

  var then = number
  for at, job in reverse jobs {
    invariant if is_held_after(jobs, number) { is_held_after(jobs[..at], then) }

    if job.renumbering.changes.any(change => change.new.is_within(then)) { return none }
    then = job.corrections.predecessor(then) else return at + 1
    if job.renumbering.changes.any(change => change.former.is_within(then)) { return none }
  }

  none
}
