import random
import ./examples { add_job, changes, january, known, number, numbers_of }
import ./history { History }
import ./lookup { Ending }
import ./model { Museum, is_in }

// Asks about January 2020, long afterward, when the files carry the numbers `with_files`.
fn ask(history: History, with_files: Str, former: Str) -> (List<Answer>, List<Holder>) {
  ask_on(Date { year: 2021, month: 1, day: 1 }, history, with_files, former)
}

fn ask_on(
  today: Date,
  history: History,
  with_files: Str,
  former: Str,
) -> (List<Answer>, List<Holder>) {
  present = presence.today(history.finished, numbers_of(with_files))
  found = find(history.finished, present, number(former), :month(january(1).year_month()), today)
  (found.turns.map(turn => turn.answer), found.others)
}

// The holders of the turns, which all have to be certain.
fn holders(found: (List<Answer>, List<Holder>)) -> List<Holder> {
  expect found.1.is_empty()
  found.0.map(answer => if answer is :held(holder, _) { holder } else { panic("{answer}") })
}

test "a number's only holder is found, though it came and went within the month" {
  var history = History {}
  add_job(edit history, 10, "85.1", "85.1>85.2")
  add_job(edit history, each(10, 11, 20), "85.2", "85.2>85.3")
  expect holders(ask(history, "85.3", each("85.1", "85.2", "85.3"))) == [known("85.3")]
}

test "an object that leaves its number and comes back has one turn" {
  var history = History {}
  add_job(edit history, 10, "85.1", "85.1>85.2")
  add_job(edit history, 20, "85.2", "85.2>85.1")
  expect holders(ask(history, "85.1", "85.1")) == [known("85.1")]
}

test "each object that had the number has a turn, even if the month ends as it began" {
  var history = History {}
  add_job(edit history, each(2, 10), "85.1 85.2", "85.1>85.2 85.2>85.1")
  expect holders(ask(history, "85.1 85.2", "85.1")) == [known("85.2"), known("85.1")]
  add_job(edit history, each(11, 31), "85.1 85.2", "85.1>85.2 85.2>85.1")
  expect holders(ask(history, "85.1 85.2", "85.1")) == [known("85.1"), known("85.2"), known("85.1")]
}

test "an object that's no day's answer is named apart" {
  var history = History {}
  add_job(edit history, 1, "85.1 85.2", "85.1>85.2 85.2>85.1")
  (answers, others) = ask(history, "85.1 85.2", "85.1")
  expect answers == [:held(known("85.1"), [])] and others == [known("85.2")]

  for _ in 0..2 {
    add_job(edit history, 10, "85.1 85.2", "85.1>85.2 85.2>85.1")
  }

  expect ask(history, "85.1 85.2", "85.1") == (answers, others)
}

test "a set's answer has the parts that left it during the month" {
  var history = History {}
  add_job(edit history, 10, "85.1a 85.1b", "85.1b>85.9")
  expect holders(ask(history, "85.1a 85.9", "85.1")) == [known("85.1", "85.1b>85.9")]
  add_job(edit history, 20, "85.1a 85.9", "85.1a>85.8")
  expect holders(ask(history, "85.8 85.9", "85.1")) == [:split(changes("85.1b>85.9 85.1a>85.8"))]
}

test "a set and the part that takes its number are one answer only if it had no other part" {
  var alone = History {}, with_lid = History {}
  add_job(edit alone, 10, "85.1a", "85.1a>85.1")
  expect holders(ask(alone, "85.1", "85.1")) == [known("85.1")]
  add_job(edit with_lid, 10, "85.1a 85.1b", "85.1a>85.1 85.1b>85.9")
  expect holders(ask(with_lid, "85.1 85.9", "85.1"))
    == [:split(changes("85.1a>85.1 85.1b>85.9")), known("85.1")]
}

test "two sets that were split in turn aren't taken for one" {
  var history = History {}
  add_job(edit history, 10, "85.1a 85.2a", "85.1a>85.8")
  add_job(edit history, 15, "85.8 85.2a", "85.2a>85.1a")
  add_job(edit history, 20, "85.8 85.1a", "85.1a>85.9")
  expect holders(ask(history, "85.8 85.9", "85.1"))
    == [:split(changes("85.1a>85.8")), :split(changes("85.1a>85.9"))]
}

test "an object that may have taken the vacant number has a turn" {
  var history = History {}
  add_job(edit history, 10, "85.1", "85.1>85.2")
  expect ask(history, "85.1 85.2", "85.1").0
    == [:held(known("85.2"), []), :reissued(1, known("85.1"))]
  expect holders(ask_on(january(20), history, "85.1 85.2", "85.1"))
    == [known("85.2"), known("85.1")]
}

test "an object that has ended isn't hidden by the number's next holder" {
  var history = History {}
  add_job(edit history, 10, "85.1b 85.2", "85.1b>85.9 85.2>85.1b")
  add_job(edit history, 20, "85.1b 85.9a", "85.9a>85.9")
  ending = Ending { job: 2, date: january(20), former: number("85.1b"), last: number("85.9") }
  expect ask(history, "85.1b 85.9", "85.1b").0 == [:ended(ending), :held(known("85.1b"), [])]
}

test "a part that nothing records is the answer only if no known one is" {
  var history = History {}
  add_job(edit history, 10, "85.1 85.2a", "85.1>85.2 85.2>85.1")
  expect ask(history, "85.1a 85.2", "85.1a")
    == ([:held(known("85.1a"), [])], [:unrecorded(number("85.2a"))])
  expect holders(ask(history, "85.1a 85.2", "85.1b")) == [:unrecorded(number("85.2b"))]
}

test "the month runs only up to today" {
  var history = History {}
  add_job(edit history, 20, "85.1 85.2", "85.1>85.2 85.2>85.1")
  expect holders(ask_on(january(each(1, 19)), history, "85.1 85.2", "85.1")) == [known("85.2")]
}

// Ten jobs in January, some on one day and some on days in a row, and the numbers of the files.
fn random_history(edit rng: random.Rng) -> (History, Text) {
  var objects = Set<Text>()
  for _ in 0..5 { objects.add(Museum.of([]).random_number(edit rng)) }
  var modeled = Museum.of(objects.keys()), history = History {}
  while modeled.jobs.size < 10 {
    wish = (modeled.random_number(edit rng), modeled.random_number(edit rng), rng.below(2) == 0)
    day = (modeled.jobs.last()?.day else 1) + rng.below(4)
    rows = model.sheet_of([wish])
    after = modeled.after(model.Job { day, rows }) else continue
    sheet = rows.map(row => "{row.former}>{row.new}").join(" ")
    add_job(edit history, day, files_of(modeled), sheet)
    modeled = after
  }

  // One more arrives outside any job.
  (history, "{files_of(modeled)} {modeled.random_number(edit rng)}")
}

fn files_of(modeled: Museum) -> Text {
  modeled.things.filter(thing => thing.file is not none).filter_map(thing => thing.now()).join(" ")
}

fn check_against_each_day(history: History, present: Present, asked: Number, today: Date) {
  daily = january(1).through(today).map(day => {
    Turn { day, answer: lookup.find(history.finished, present, asked, day, today) }
  })

  expected = merge_runs(best_founded(daily))
  found = find(history.finished, present, asked, :month(today.year_month()), today)
  expect found.turns.map(turn => turn.answer) == expected.map(turn => turn.answer)
  expect found.others == passed_over(daily, expected)

  // A day has its own answer, untouched.
  for turn in daily {
    on_day = find(history.finished, present, asked, :day(turn.day), today)
    expect on_day.turns == [turn]
    expect on_day.others == if turn.answer is :held(_, earlier) { earlier } else { [] }
  }
}

test "the days that are tried give the answer that all of the month's days would" {
  set_time_limit(120s)
  var rng = random.new(each(0..100))
  (history, files) = random_history(edit rng)
  present = presence.today(history.finished, numbers_of(files))
  for item in 1..=4 {
    for piece in model.Piece.all {
      for part in model.Part.all {
        asked = number(model.Label { item, piece, part }.text())
        for today in [15, 31] {
          check_against_each_day(history, present, asked, january(today))
        }
      }
    }
  }
}

// Six jobs, on the even days, that mostly take sets without files apart, move them and add to them.
fn random_history_of_sets(edit rng: random.Rng) -> (History, Museum) {
  parts: List<Text> = ["85.1.1a", "85.1.1b", "85.1.2a", "85.2a", "85.2b"]
  var modeled = Museum.of(parts.first_items(2 + rng.below(4))), history = History {}
  while modeled.jobs.size < 6 {
    in_use = modeled.numbers().flat_map(held => model.sets_above(held) + [held])
    var wishes = List<(Text, Text, Bool)>()
    for _ in 0..=rng.below(2) {
      wishes.push((in_use[rng.below(in_use.size)], modeled.random_number(edit rng), false))
    }

    job = model.Job { day: 2 * modeled.jobs.size + 2, rows: model.sheet_of(wishes) }
    after = modeled.after(job) else continue
    sheet = job.rows.map(row => "{row.former}>{row.new}").join(" ")
    add_job(edit history, job.day, files_of(modeled), sheet)
    modeled = after
  }

  (history, modeled)
}

// `were_there` has the number then and the number now of all that was under `asked` on this day.
fn check_set(modeled: Museum, asked: Str, day: Int, were_there: [(Text, Text)], holder: Holder) {
  for (then, now) in were_there {
    if then == asked { expect holder is :known(found, _) and found == number(now) }

    // It's still in the answer, or else a note leads to it.
    :known(_, departed) | :split(departed) = holder else panic("{holder} is unrecorded")
    named = holder.present_numbers().keys() + departed.map(part => part.new)
    expect named.any(name => number(now).is_within(name))
  }

  // A set that was put together later isn't the answer.
  for name in holder.present_numbers() {
    contents = modeled.things.filter(thing => thing.now() is some(now) and is_in(now, name.text()))
    expect contents.is_empty() or contents.any(thing => modeled.may_have_been_in(thing, asked, day))
  }
}

test "a set that a job numbered is found wherever its parts were, whatever becomes of them" {
  set_time_limit(120s)
  var rng = random.new(each(0..500))
  (history, modeled) = random_history_of_sets(edit rng)
  present = presence.today(history.finished, numbers_of(files_of(modeled)))
  for day in 1..=12 {
    places = modeled.things.filter_map(thing => {
      (try modeled.number_at_close(thing, day), try thing.now())
    })

    for asked in Set.of(places.flat_map(((then, _)) => model.sets_above(then) + [then])) {
      answer = lookup.find(history.finished, present, number(asked), january(day), january(31))
      :held(holder, _) = answer else panic("{asked} on day {day} is {answer}")
      check_set(modeled, asked, day, places.filter(((then, _)) => is_in(then, asked)), holder)
    }
  }
}
