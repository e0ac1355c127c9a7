// Looks a number up over a year or a month, by putting together the answers for its days.
import time { Date }
import ./corrections { Change }
import ./history { Job, Present }
import ./lookup { Answer, Holder }
import ./numbers { Number }
import ./periods { Period }
import ./timeline { is_in_order }

// The answer for a run of days, and one of those days.
pub data Turn { day: Date, answer: Answer }

pub data Findings {
  turns: List<Turn>,  // If there are several, the period doesn't say which object is meant.
  // Those that had the number for just part of a day, or may not have existed.
  others: List<Holder>,
}

pub fn find(
  jobs: [Job],
  present: Present,
  number: Number,
  period: Period,
  today: Date,
) -> Findings {
  proved require is_in_order(jobs)
  require period.first_day() <= today

  var daily = List<Turn>()
  for day in days_to_try(jobs, number, period.first_day(), min(period.last_day(), today)) {
    daily.push(Turn { day, answer: lookup.find(jobs, present, number, day, today) })
  }

  turns = merge_runs(best_founded(daily))
  others: List<Holder> = if period is :day(_) and daily[0].answer is :held(_, earlier) {
    earlier
  } else {
    passed_over(daily, turns)
  }

  Findings { turns, others }
}

// Whether the job may change what has this number, or what parts that has.
pub fn affects(job: Job, number: Number) -> Bool {
  job.corrections.successor(number) != number
    or job.corrections.new_by_former.any((former, new) => {
      former.is_within(number) or new.is_within(number)
    })
}

// The day of each job that affects the number, and the last day of each stretch without one.
fn days_to_try(jobs: [Job], number: Number, first: Date, last: Date) -> List<Date> {
  var days = List<Date>()
  for job in jobs {
    if not (first <= job.date <= last and affects(job, number)) { continue }
    if job.date > first { days.push_unique(day_before(job.date)) }
    days.push_unique(job.date)
  }

  days.push_unique(last)
  days
}

fn day_before(date: Date) -> Date { Date.from_day_number(date.day_number() - 1) }

// As on the day of a job, a known object comes before one that nothing records, and either comes
// before a vacancy.
fn best_founded(daily: [Turn]) -> List<Turn> {
  evident =
    daily.filter(turn => turn.answer is not :held(:unrecorded(_), _) | :unknown | :vacant(_))
  if not evident.is_empty() { return evident }
  unrecorded = daily.filter(turn => turn.answer is :held(_, _))
  if unrecorded.is_empty() { daily.last_items(1) } else { unrecorded }
}

fn merge_runs(daily: [Turn]) -> List<Turn> {
  var turns = List<Turn>()
  for turn in daily {
    if turns.last() is some(previous) and merged(previous.answer, turn.answer) is some(answer) {
      turns[turns.size - 1].answer = answer
    } else {
      turns.push(turn)
    }
  }

  turns
}

// One answer for both, if they lead to the same object.
fn merged(a: Answer, b: Answer) -> Answer? {
  match (a, b) {
    (:held(x, _), :held(y, _)) | (:held(x, _), :reissued(_, y)) | (:reissued(_, x), :held(y, _)) =>
      :held(try as_one(x, y), [])
    (:reissued(job, x), :reissued(_, y)) => :reissued(job, try as_one(x, y))
    else => if a == b { a } else { none }
  }
}

// A set may have had other parts on each day, so this keeps the departed parts of both.
fn as_one(a: Holder, b: Holder) -> Holder? {
  match (a, b) {
    (:known(now, x), :known(other, y)) if now == other => :known(now, both(x, y))
    (:known(_, _), :split(_)) if covers(a, b) => a
    (:split(_), :known(_, _)) if covers(b, a) => b
    (:split(x), :split(y)) if covers(a, b) or covers(b, a) => :split(both(x, y))
    else => if a == b { a } else { none }
  }
}

fn both(a: [Change], b: [Change]) -> List<Change> { Set.of(a + b).keys() }

// Whether naming the first names all of the second.
fn covers(a: Holder, b: Holder) -> Bool { a.present_numbers().has_all(b.present_numbers()) }

// The holders that some day's answer names, and that no turn does.
fn passed_over(daily: [Turn], turns: [Turn]) -> List<Holder> {
  var others = List<Holder>()
  for turn in daily {
    :held(last, earlier) = turn.answer else continue
    for holder in earlier + [last] {
      is_named = others.any(other => covers(other, holder)) or turns.any(kept => {
        kept.answer is :held(other, _) | :reissued(_, other) and covers(other, holder)
      })

      if not is_named { others.push(holder) }
    }
  }

  others
}
