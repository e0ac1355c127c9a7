// A slow and obvious museum, written from SPEC.md and NOTES.md. It keeps each object's number after
// each job, treats numbers as plain text, and calls none of the program's code.
import random
import time

pub type Item = Int where 1 <= it <= 4

pub table Piece | text: Str {
  whole         | ""
  first         | ".1"
  second        | ".2"
}

pub table Part | letter: Str {
  whole        | ""
  pot          | "a"
  lid          | "b"
}

pub data Label { item: Item, piece: Piece, part: Part }

pub fn Label.text(self) -> Text { "85.{@item}{@piece.text}{@part.letter}" }

pub data Row { former: Text, new: Text }

// Each wish is two numbers, and whether to swap them or only move the first. A row is left out if
// the sheet already has its former number or its new one.
pub fn sheet_of(wishes: [(Text, Text, Bool)]) -> List<Row> {
  var kept = List<Row>()
  for (a, b, is_swap) in wishes {
    both = [Row { former: a, new: b }, Row { former: b, new: a }]
    for row in both.first_items(if is_swap { 2 } else { 1 }) {
      if not kept.any(other => other.former == row.former or other.new == row.new) {
        kept.push(row)
      }
    }
  }

  kept
}

// An object, a part or a set. One without a file is known from the day of the job that numbered it.
// `numbers` has its number at the start and after each job, or none where it has no known number.
// `first_parts` has the positions of the things that were in it when a job first numbered it.
pub data Thing { file: Text?, known_since: Int, numbers: List<Text?>, first_parts: List<Int> = [] }

// How many jobs had been done when it first had a known number.
fn Thing.first_known(self) -> Int {
  @numbers.find_where(held => held is not none) else panic("it never had a number")
}

pub fn Thing.now(self) -> Text? { @numbers[@numbers.size - 1] }

pub data Job { day: Int, rows: List<Row> }

// `folders` has each folder's number now, by its first number. If there are any, jobs have folders.
pub data Museum { things: List<Thing>, jobs: List<Job> = [], folders: Map<Text, Text> = Map() }

pub fn Museum.of(numbers: [Text]) -> Museum {
  Museum {
    things: numbers.map(number => Thing {
      file: "{number}.jpg",
      known_since: 0,
      numbers: [number],
    }),
  }
}

// A folder makes its object known.
pub fn Museum.add_folder(edit self, number: Text) {
  @folders[number] = number
  if not @numbers().has(number) {
    @things.push(Thing { file: none, known_since: 0, numbers: [number] })
  }
}

pub fn Museum.numbers(self) -> List<Text> { @things.filter_map(thing => thing.now()) }

// The museum after this job, or none if the job has to be refused.
pub fn Museum.after(self, job: Job) -> Museum? {
  var things = copy @things
  sets = @numbers().flat_map(number => sets_above(number))
  for number in Set.of(sets + job.rows.map(row => row.former)) {
    // A job numbers what it corrects, and a set whose number it changes.
    is_numbered = fate(number, job.rows) is :becomes(new)
      and (new != number or job.rows.any(row => row.former == number))
    if is_numbered and not @numbers().has(number) {
      unknown: List<Text?> = List.filled(@jobs.size, none)
      var first_parts = List<Int>()
      for at, thing in @things {
        if thing.now() is some(part) and is_in(part, number) { first_parts.push(at) }
      }

      things.push(Thing {
        file: none,
        known_since: job.day,
        numbers: unknown + [number],
        first_parts,
      })
    }
  }

  for edit thing in things {
    new: Text? = match thing.now().map(number => fate(number, job.rows)) {
      none => none
      some(:becomes(number)) => number
      some(:replaced_by_its_part) if thing.file is none => none
      some(_) => return none
    }

    thing.numbers.push(new)
  }

  // A set that gives its number to a part leaves its folders with that number.
  var folders = Map<Text, Text>()
  new_numbers = things.filter_map(thing => thing.now())
  for first, number in @folders {
    new = carried(number, job.rows)
    if not new_numbers.has(new) { return none }
    folders[first] = new
  }

  Museum { things, jobs: @jobs + [job], folders }
}

fn carried(number: Str, rows: [Row]) -> Text {
  row = rows.filter(row => is_in(number, row.former)).max_by(row => row.former.size)
    else return number
  "{row.new}{number[row.former.size..]}"
}

// What these rows make of a number that a name only mentions: none if they leave it no room.
pub fn mentioned_as(number: Str, rows: [Row]) -> Text? {
  if carried(number, rows) == number { return number }
  if fate(number, rows) is :becomes(new) { new } else { none }
}

type Fate = becomes(Text) | replaced_by_its_part | no_room

fn fate(number: Str, rows: [Row]) -> Fate {
  nearest = rows.filter(row => is_in(number, row.former)).max_by(row => row.former.size)
  var new: Text = number
  if nearest is some(row) {
    if row.former != number and is_lettered(row.new) { return :no_room }
    new = "{row.new}{number[row.former.size..]}"
  }

  // A correction gives away a number along with all that's under it.
  taker = rows.filter(row => is_in(new, row.new)).max_by(row => row.new.size)
  if taker == nearest { return :becomes(new) }
  if taker is some(row) and is_in(row.former, number) { :replaced_by_its_part } else { :no_room }
}

fn is_lettered(number: Str) -> Bool { number[number.size - 1].is_letter() }

pub fn is_in(number: Str, whole: Str) -> Bool { number == whole or sets_above(number).has(whole) }

pub fn sets_above(number: Str) -> List<Text> {
  var sets = List<Text>()
  for end in "85.1".size..number.size {
    if not number[end].is_digit() { sets.push(number[..end]) }
  }

  sets
}

// The job that --repeat has to name for this sheet to be applied.
pub fn Museum.job_to_repeat(self, rows: [Row]) -> Int? {
  if @jobs.last() is some(last) and Set.of(last.rows) == Set.of(rows) { return @jobs.size }
  changes = rows.filter(row => row.former != row.new)
  1 + (try @jobs.find_last_where(job => changes.any(row => job.rows.has(row))))
}

// Day 1 is January 1, 2020.
pub fn date_of(day: Int) -> Text {
  "{time.Date { year: 2020, month: 1, day: 1 }.plus_days(day - 1) else panic("no day {day}")}"
}

// A day is in a year or a month if its date starts that way.
pub fn days_in(period: Str) -> List<Int> {
  List.filled_by(366, at => at + 1).filter(day => date_of(day).starts_with(period))
}

// The lines of former-numbers.csv, in no particular order.
pub fn Museum.table_lines(self) -> List<Text> {
  var lines: List<Text> = if @jobs.is_empty() { [] } else { ["date,job,former,new,reason"] }
  for at, job in @jobs {
    for thing in @things {
      (some(former), some(new)) = (thing.numbers[at], thing.numbers[at + 1]) else continue
      reason = if job.rows.any(row => row.former == former) {
        "corrected"
      } else {
        "followed its parent"
      }

      if former != new {
        lines.push("{date_of(job.day)},{at + 1},{former},{new},{reason}")
      }
    }
  }

  lines
}

// The thing's numbers on this day: in the morning, and after each of the day's jobs.
pub fn Museum.numbers_on(self, day: Int, thing: Thing) -> List<Text?> {
  if day < thing.known_since { return [] }
  thing.numbers[@jobs.count(job => job.day < day)..@jobs.count(job => job.day <= day) + 1]
}

// The thing's number at the end of this day. A set that a later job numbered already had its number
// if one of the parts that it had then was in it, and no job gave that number away in between.
pub fn Museum.number_at_close(self, thing: Thing, day: Int) -> Text? {
  done = @jobs.count(job => job.day <= day)
  first = thing.first_known()
  if first <= done { return thing.numbers[done] }
  number = try thing.numbers[first]
  is_kept = @jobs[done..first].all(job => fate(number, job.rows) == :becomes(number))
  had_part = thing.first_parts.any(at => {
    @things[at].now() is not none
      and @number_at_close(@things[at], day) is some(part)
      and is_in(part, number)
  })

  if is_kept and had_part { number } else { none }
}

// Whether the thing had this number that day, or was a part of what did.
pub fn Museum.was_in(self, thing: Thing, whole: Str, day: Int) -> Bool {
  @numbers_on(day, thing).any(held => held is some(number) and is_in(number, whole))
}

// A thing that wasn't known yet may have been anywhere, but a set only where its parts were.
pub fn Museum.may_have_been_in(self, thing: Thing, whole: Str, day: Int) -> Bool {
  if @was_in(thing, whole, day) { return true }
  thing.known_since >= day
    and (thing.first_parts.is_empty()
      or thing.first_parts.any(at => @may_have_been_in(@things[at], whole, day))
      or @things.any(part => @may_be_first_part(part, thing)))
}

// Whether an object that's known only from a correction may have been in the set when a job
// numbered that. The job's own corrections show it, and a job that leaves a part's number alone
// says nothing of that part.
fn Museum.may_be_first_part(self, part: Thing, set: Thing) -> Bool {
  (at, part_at) = (set.first_known(), part.first_known())
  if part == set or part.file is not none or not part.first_parts.is_empty() { return false }
  if part_at < at { return false }
  (some(whole), some(last)) = (set.numbers[at], part.numbers[part_at]) else return false
  var then = last
  for job in reverse @jobs[at..part_at] {
    then = carried(then, job.rows.map(row => Row { former: row.new, new: row.former }))
  }

  is_in(then, whole) and (part_at == at or carried(then, @jobs[at].rows) == then)
}

// The present numbers of the things that had this one that day, in the order that they had it.
pub fn Museum.holders(self, number: Str, day: Int) -> List<Text> {
  var turns = List<(Int, Text)>()
  for thing in @things {
    now = thing.now() else continue
    then = @numbers_on(day, thing)
    for at, held in then {
      if held == number and (at == then.size - 1 or then[at + 1] != number) {
        turns.push((at, now))
      }
    }
  }

  turns.sorted().map(turn => turn.1)
}

// The present numbers of the things that had this one at the end of any of these days.
pub fn Museum.holders_at_close(self, number: Str, days: [Int]) -> List<Text> {
  @things
    .filter(thing => days.any(day => @numbers_on(day, thing).last() == some(some(number))))
    .filter_map(thing => thing.now())
}

// Half of these are in use or are sets, so that corrections often meet.
pub fn Museum.random_number(self, edit rng: random.Rng) -> Text {
  in_use = @numbers().flat_map(number => sets_above(number) + [number])
  if rng.below(2) == 0 and rng.choice(in_use) is some(number) { return number }
  Label {
    item: 1 + rng.below(4),
    piece: Piece.all[rng.below(3)],
    part: Part.all[rng.below(3)],
  }.text()
}
