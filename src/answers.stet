// Puts what a lookup has found into words, as an answer or as a refusal.
import ./history { Job }
import ./lookup { Answer, Ending, Holder }
import ./numbers { Number }
import ./periods { Period }
import ./presence { Present }
import ./refusal { Refusal, refuse_if_any }
import ./report
import ./timeline { is_in_order }
import ./turns { Findings }

// Standard output has only the present number. Anything that qualifies it goes to standard error.
pub fn report_holders(number: Number, period: Period, holder: Holder, others: [Holder]) {
  claim if holder is :known(_, _) | :unrecorded(_) { report.print.calls.size == 1 }
  claim before report.print(line) {
    if holder is :known(now, _) | :unrecorded(now) { line == now.text() }
  }

  for now in holder.present_numbers() { report.print(now.text()) }
  match holder {
    :known(_, departed) | :split(departed) => for part in departed {
      report.warn("its part {part.former} is now {part.new}")
    }
    :unrecorded(_) => report.warn("nothing shows that {number} existed, so this follows its parent")
  }

  for other in others { report.warn(note_on(other, number, period)) }
}

// A part that nothing records is more likely a slip, if its number is known in another spelling.
pub fn check_spelling(found: Findings, jobs: [Job], present: Present, number: Number) {
  proved require is_in_order(jobs)

  for turn in found.turns {
    if turn.answer is not :held(:unrecorded(_), _) { continue }
    refuse_if_any(lookup.other_spellings(jobs, present, number, turn.day).map(other => {
      "nothing shows that {number} existed, but {other} differs from it only in spelling"
    }))
  }
}

// For findings that lead to no object, or to several.
pub fn refusal(found: Findings, jobs: [Job], number: Number, period: Period) -> Refusal {
  var reasons = found.turns.flat_map(turn => describe(turn.answer, number, period))
  reasons.append(found.others.map(other => note_on(other, number, period)))
  if found.turns.size > 1 {
    reasons.insert(0, "{number} may mean more than one object in {period}: give a more exact date")
    for index, job in jobs {
      if period.has(job.date) and turns.affects(job, number) {
        reasons.push("job {index + 1} of {job.date} affected {number}")
      }
    }
  }

  Refusal { reasons }
}

fn describe(answer: Answer, number: Number, period: Period) -> List<Text> {
  when = period.with_preposition()
  match answer {
    :held(:unrecorded(now), _) => [note_on_unrecorded(now, number, period)]
    :held(holder, _) => ["for a time, it belonged to what is now {numbers_now(holder)}"]
    :unknown => ["no object is known to have had {number} {when}"]
    :vacant(job) => ["no object had {number} {when}: job {job} had left it vacant"]
    :reissued(job, holder) => [
      "job {job} left {number} vacant, and nothing records whether it was in use again by {period}",
      "the object that took it is now {numbers_now(holder)}",
    ]
    :ended(Ending { job, date, former, last }) => [
      "{former} was {last} when job {job} of {date} gave that number to one of its parts",
      "look up {last} on that date for the parts that it had",
    ]
  }
}

fn note_on(other: Holder, number: Number, period: Period) -> Text {
  match (period, other) {
    (:day(_), _) => "earlier that day, {number} belonged to what is now {numbers_now(other)}"
    (_, :unrecorded(now)) => note_on_unrecorded(now, number, period)
    else => "for part of a day in {period}, {number} belonged to what is now {numbers_now(other)}"
  }
}

fn note_on_unrecorded(now: Number, number: Number, period: Period) -> Text {
  "if a part that nothing records had {number} in {period}, it followed its parent to {now}"
}

fn numbers_now(holder: Holder) -> Text {
  holder.present_numbers().map(now => now.text()).join(" and ")
}
