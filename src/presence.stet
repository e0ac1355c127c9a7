// Decides whether one of today's objects was already there at some point in the history.
//
// Nothing records when an object was acquired, so most are taken to have always been there. The
// exception is a set without files, which jobs can put together and take apart before one of them
// numbers the set itself. Such a set was there:
// - from the last of those changes to its parts, and
// - before that, whenever it had one of the parts that it was numbered with, even one that has left
//   since.
//
// A part can leave and come back, so there's no one date since which the set has existed. `Past`
// answers for one point, and is the only code that applies this rule.
import ./corrections { Change }
import ./history { Job }
import ./numbers { Number }
import ./timeline

// The numbers that objects have today. Each has 0, or for such a set, the job that made that last
// change to its parts.
pub type Present = Map<Number, Int>

pub fn today(jobs: [Job], on_disk: Set<Number>) -> Present {
  var present = Present(), regrouped_by = Map<Number, Int>()
  for index, job in jobs {
    changes = job.renumbering.changes
    sets = Set.of(changes.flat_map(change => change.former.ancestors()))
    numbered = changes.map(change => {
      // The parts of a set that keeps its number aren't among the changes.
      may_be_set = sets.has(change.former) or change.former == change.new
      made_by = if may_be_set { regrouped_by.get(change.former) else 0 } else { 0 }
      (change.new, present.get(change.former) else made_by)
    })

    for number in job.renumbering.dissolved { _ = present.swap_remove(number) }
    for change in changes { _ = present.swap_remove(change.former) }
    for (number, since) in numbered { present[number] = since }
    for set in sets.keys() + changes.flat_map(change => change.new.ancestors()) {
      regrouped_by[set] = index + 1
    }
  }

  for number in on_disk { present[number] = 0 }
  present
}

// How things stood after the first `done` jobs, with `later` still to come.
pub type Past {
  pub readonly present: read Present,
  pub readonly done: Int,
  later: [Job],
  // The present numbers of the sets that were only there by having one of their first parts.
  early_sets: Set<Number> = Set(),
}

// It answers for whatever was within `number`. `parts` are those of it that later jobs corrected.
pub fn Past.new(
  jobs: [Job],
  done: Size,
  present: Present,
  number: Number,
  parts: [Change],
) -> Past {
  require done <= jobs.size
  claim result.done == done and identical(result.present, present)

  var parts_by_set = Map<Number, List<Change>>()
  for part in parts {
    for set in part.former.ancestors() {
      if set.is_within(number) { parts_by_set.get_or_insert(set, []).push(part) }
    }
  }

  // Inner sets come first, as they're parts of the others.
  var past = Past.without_early_sets(jobs, done, present)
  for set in parts_by_set.keys().sorted_by(set => -set.steps.size) {
    now = timeline.forward(past.later, set) else continue
    last_change = present.get(now) else continue
    if past.includes(now, last_change) { continue }
    if past.had_first_part(set, parts_by_set[set], last_change) { past.early_sets.add(now) }
  }

  past
}

// Leaves out the sets that were only there through their parts.
pub fn Past.without_early_sets(jobs: [Job], done: Size, present: Present) -> Past {
  require done <= jobs.size

  Past { present, done, later: jobs[done..] }
}

// Whether something under the new number was under the former one then.
pub fn Past.had_any_of(self, change: Change) -> Bool {
  claim if @present.get(change.new) is some(since) and since <= @done { result }

  @had(change.new) or @had_piece(change.new, former => former.is_within(change.former))
}

// Whether something under `now` was there, with a number that passes.
pub fn Past.had_piece(self, now: Number, passes: fn(Number) -> Bool) -> Bool {
  @present.any((piece, last_change) => {
    piece.is_within(now)
      and @includes(piece, last_change)
      and timeline.backward(@later, piece) is some(former)
      and passes(former)
  })
}

fn Past.had(self, now: Number) -> Bool {
  @present.get(now) is some(last_change) and @includes(now, last_change)
}

// The rule itself, for one of `present`'s entries.
fn Past.includes(self, now: Number, last_change: Int) -> Bool {
  last_change <= @done or @early_sets.has(now)
}

// Whether the set had one of `parts` then, and still had it when a job numbered the set.
fn Past.had_first_part(self, set: Number, parts: [Change], last_change: Int) -> Bool {
  // Before then, a job may have moved the set's number without knowing of the set.
  regrouped = last_change - @done
  set_then = timeline.forward(@later[..regrouped], set) else panic("{set} leads to an object")
  wait = @later[regrouped..].find_where(job => job.would_number(set_then)) else return false
  until = @later[..regrouped + wait + 1]
  parts.any(part => {
    is_first_part(part.former, set_then, until)
      and (@had(part.new) or @had_piece(part.new, former => {
        former.is_within(part.former) and is_first_part(former, set_then, until)
      }))
  })
}

// Whether what had `former` before these jobs was in the set when the last of them numbered it.
fn is_first_part(former: Number, set: Number, jobs: [Job]) -> Bool {
  timeline.forward(jobs[..jobs.size - 1], former) is some(part)
    and part.is_strictly_within(set)
    and jobs[jobs.size - 1].may_have_known(part)
}
