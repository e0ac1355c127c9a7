// Looks a number up over a year or a month, by putting together the answers for its days.
part proofs/turns

import time { Date }
import ./corrections { Change }
import ./history { Job }
import ./lookup { Answer, Holder, is_held_after, known_now }
import ./numbers { Number }
import ./periods { Period }
import ./presence { Present }
import ./timeline { after_all, is_close_of, is_during, is_in_order, leaves_alone }

// The answer for a run of days, and one of those days.
pub data Turn { day: Date, answer: Answer }

pub data Findings {
  // If there are several, the period doesn't say which object is meant.
  turns: List<Turn>,
  // Those that had the number for just part of a day, or may not have existed.
  others: List<Holder>,
}

// Whether `now` is what later jobs made of `former`, as things stood at some time in the period.
spec fn leads_to(jobs: [Job], former: Number, now: Number, period: Period) -> Bool {
  any done in 0..=jobs.size {
    after_all(jobs[done..], former) == now
      and any day: Date { period.has(day) and is_during(jobs, done, day) }
  }
}

spec fn is_traced(holder: Holder, jobs: [Job], number: Number, period: Period) -> Bool {
  (if holder is :known(now, _) | :unrecorded(now) { leads_to(jobs, number, now, period) })
    and if holder is :known(_, departed) | :split(departed) {
      every part in departed {
        part.former.is_strictly_within(number) and leads_to(jobs, part.former, part.new, period)
      }
    }
}

spec fn is_founded(answer: Answer, jobs: [Job], number: Number, period: Period) -> Bool {
  if answer is :held(holder, _) | :reissued(_, holder) { is_traced(holder, jobs, number, period) }
}

spec fn gives(answer: Answer, now: Number) -> Bool {
  answer is :held(holder, _) and holder.is_known_as(now)
}

spec fn has_turn(turns: [Turn], now: Number) -> Bool {
  any turn in turns { gives(turn.answer, now) }
}

// Whether the known object that's `now` had the number after `count` jobs, and not by a reissue.
spec fn had_it(jobs: [Job], count: Int, present: Present, number: Number, now: Number) -> Bool {
  0 <= count <= jobs.size
    and is_held_after(jobs[..count], number)
    and known_now(jobs, count, present, number) == now
}

pub fn find(
  jobs: [Job],
  present: Present,
  number: Number,
  period: Period,
  today: Date,
) -> Findings {
  proved require is_in_order(jobs)
  require period.first_day() <= today

  // A whole day has its own answer, untouched.
  claim if period is :day(date) {
    result.turns is [only]
      and only.answer == lookup.find(jobs, present, number, date, today)
      and if only.answer is :held(_, earlier) { result.others == earlier }
  }

  // Whatever a turn names had the number at some time in the period.
  claim every turn in result.turns { is_founded(turn.answer, jobs, number, period) }

  // No object that had it at the end of one of those days is hidden behind another.
  claim every day: Date, count: Int, now: Number {
    if period.has(day)
        and day <= today
        and is_close_of(jobs, count, day)
        and had_it(jobs, count, present, number, now) {
      has_turn(result.turns, now)
    }
  }

  last = min(period.last_day(), today)
  days = days_to_try(jobs, number, period.first_day(), last)
  daily = answers_on(days, jobs, present, number, today)
  prove every turn in daily { is_founded(turn.answer, jobs, number, period) } by {
    a_day_is_in_its_period(turn, jobs, number, period)
  }

  prove every day: Date, count: Int, now: Number {
    if period.first_day() <= day <= last
        and is_close_of(jobs, count, day)
        and had_it(jobs, count, present, number, now) {
      has_turn(daily, now)
    }
  } by {
    if period.first_day() <= day <= last {
      no_day_is_missed(daily, days, jobs, present, number, day, count, now)
    }
  }

  best = best_founded(daily)
  prove every turn in best { is_founded(turn.answer, jobs, number, period) }
  turns = merge_runs(best)
  others: List<Holder> = if period is :day(_) and daily[0].answer is :held(_, earlier) {
    earlier
  } else {
    passed_over(daily, turns)
  }

  Findings { turns, others }
}

fn answers_on(
  days: [Date],
  jobs: [Job],
  present: Present,
  number: Number,
  today: Date,
) -> List<Turn> {
  proved require is_in_order(jobs)
  claim result.size == days.size
  claim every at, turn in result {
    turn.day == days[at] and turn.answer == lookup.find(jobs, present, number, turn.day, today)
  }

  claim every turn in result { gives_its_holder(turn, jobs, present, number) }

  days.map(day => Turn { day, answer: lookup.find(jobs, present, number, day, today) })
}

// Whether the job may change what has this number, or what parts that has.
pub fn affects(job: Job, number: Number) -> Bool {
  job.corrections.successor(number) != number
    or job.corrections.new_by_former.any((former, new) => {
      former.is_within(number) or new.is_within(number)
    })
}

// The day of each job that affects the number, and the last day of each stretch without one.
fn days_to_try(jobs: [Job], number: Number, first: Date, last: Date) -> List<Date> {
  proved require is_in_order(jobs) and first <= last
  claim every day in result { first <= day <= last }
  claim if first == last { result == [last] }
  claim every day: Date {
    if first <= day <= last {
      any tried in result { stands_for(tried, day, jobs, number) }
    }
  }

  var days = List<Date>()
  for at, job in jobs {
    invariant if first == last { days.is_empty() or days == [last] }
    invariant every day: Date {
      if first <= day <= last {
        stands_for(last, day, jobs[..at], number)
          or any tried in days { stands_for(tried, day, jobs, number) }
      }
    }

    if not (first <= job.date <= last and affects(job, number)) { continue }
    if job.date > first { days.push_unique(day_before(job.date)) }
    days.push_unique(job.date)
  }

  days.push_unique(last)
  days
}

fn day_before(date: Date) -> Date {
  claim every other: Date { (other <= result) == (other < date) }

  Date.from_day_number(date.day_number() - 1)
}

// As on the day of a job, a known object comes before one that nothing records, and either comes
// before a vacancy.
fn best_founded(daily: [Turn]) -> List<Turn> {
  claim every turn in result { daily.has(turn) }
  claim every now: Number {
    if has_turn(daily, now) { has_turn(result, now) }
  }

  claim if daily.size == 1 { result == daily }

  evident =
    daily.filter(turn => turn.answer is not :held(:unrecorded(_), _) | :unknown | :vacant(_))
  if not evident.is_empty() { return evident }
  unrecorded = daily.filter(turn => turn.answer is :held(_, _))
  if unrecorded.is_empty() { daily.last_items(1) } else { unrecorded }
}

fn merge_runs(daily: [Turn]) -> List<Turn> {
  claim every now: Number {
    if has_turn(daily, now) { has_turn(result, now) }
  }

  claim if daily.size == 1 { result == daily }
  claim every jobs: List<Job>, number: Number, period: Period {
    if every turn in daily { is_founded(turn.answer, jobs, number, period) } {
      every turn in result { is_founded(turn.answer, jobs, number, period) }
    }
  }

  var turns = List<Turn>()
  for turn in daily {
    if turns.last() is some(previous) and merged(previous.answer, turn.answer) is some(answer) {
      turns[turns.size - 1].answer = answer
    } else {
      turns.push(turn)
    }
  }

  turns
}

// One answer for both, if they lead to the same object.
fn merged(a: Answer, b: Answer) -> Answer? {
  claim every now: Number {
    if result is some(answer) and (gives(a, now) or gives(b, now)) { gives(answer, now) }
  }

  claim every jobs: List<Job>, number: Number, period: Period {
    if result is some(answer)
        and is_founded(a, jobs, number, period)
        and is_founded(b, jobs, number, period) {
      is_founded(answer, jobs, number, period)
    }
  }

  match (a, b) {
    (:held(x, _), :held(y, _)) | (:held(x, _), :reissued(_, y)) | (:reissued(_, x), :held(y, _)) =>
      :held(try as_one(x, y), [])
    (:reissued(job, x), :reissued(_, y)) => :reissued(job, try as_one(x, y))
    else => if a == b { a } else { none }
  }
}

// A set may have had other parts on each day, so this keeps the departed parts of both.
fn as_one(a: Holder, b: Holder) -> Holder? {
  match (a, b) {
    (:known(now, x), :known(other, y)) if now == other => :known(now, both(x, y))
    (:known(_, _), :split(_)) if covers(a, b) => a
    (:split(_), :known(_, _)) if covers(b, a) => b
    (:split(x), :split(y)) if covers(a, b) or covers(b, a) => :split(both(x, y))
    else => if a == b { a } else { none }
  }
}

fn both(a: [Change], b: [Change]) -> List<Change> {
  claim every part in result { a.has(part) or b.has(part) }

  Set.of(a + b).keys()
}

// Whether naming the first names all of the second.
fn covers(a: Holder, b: Holder) -> Bool { a.present_numbers().has_all(b.present_numbers()) }

// The holders that some day's answer names, and that no turn does.
fn passed_over(daily: [Turn], turns: [Turn]) -> List<Holder> {
  var others = List<Holder>()
  for turn in daily {
    :held(last, earlier) = turn.answer else continue
    for holder in earlier + [last] {
      is_named = others.any(other => covers(other, holder)) or turns.any(kept => {
        kept.answer is :held(other, _) | :reissued(_, other) and covers(other, holder)
      })

      if not is_named { others.push(holder) }
    }
  }

  others
}
