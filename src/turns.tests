import ./examples { add_job, changes, january, number, numbers_of }
import ./history { History }
import ./lookup { Ending }

// Asks about January 2020, long afterward, when the files carry the numbers `with_files`.
fn ask(history: History, with_files: Str, former: Str) -> (List<Answer>, List<Holder>) {
  ask_on(Date { year: 2021, month: 1, day: 1 }, history, with_files, former)
}

fn ask_on(
  today: Date,
  history: History,
  with_files: Str,
  former: Str,
) -> (List<Answer>, List<Holder>) {
  present = history.present(numbers_of(with_files))
  found = find(history.finished, present, number(former), :month(january(1).year_month()), today)
  (found.turns.map(turn => turn.answer), found.others)
}

fn known(now: Str, departed: Str = "") -> Holder { :known(number(now), changes(departed)) }

// The holders of the turns, which all have to be certain.
fn holders(found: (List<Answer>, List<Holder>)) -> List<Holder> {
  expect found.1.is_empty()
  found.0.map(answer => if answer is :held(holder, _) { holder } else { panic("{answer}") })
}

test "a number's only holder is found, though it came and went within the month" {
  var history = History {}
  add_job(edit history, 10, "85.1", "85.1>85.2")
  add_job(edit history, each(10, 11, 20), "85.2", "85.2>85.3")
  expect holders(ask(history, "85.3", each("85.1", "85.2", "85.3"))) == [known("85.3")]
}

test "an object that leaves its number and comes back has one turn" {
  var history = History {}
  add_job(edit history, 10, "85.1", "85.1>85.2")
  add_job(edit history, 20, "85.2", "85.2>85.1")
  expect holders(ask(history, "85.1", "85.1")) == [known("85.1")]
}

test "each object that had the number has a turn, even if the month ends as it began" {
  var history = History {}
  add_job(edit history, each(2, 10), "85.1 85.2", "85.1>85.2 85.2>85.1")
  expect holders(ask(history, "85.1 85.2", "85.1")) == [known("85.2"), known("85.1")]
  add_job(edit history, each(11, 31), "85.1 85.2", "85.1>85.2 85.2>85.1")
  expect holders(ask(history, "85.1 85.2", "85.1")) == [known("85.1"), known("85.2"), known("85.1")]
}

test "an object that's no day's answer is named apart" {
  var history = History {}
  add_job(edit history, 1, "85.1 85.2", "85.1>85.2 85.2>85.1")
  (answers, others) = ask(history, "85.1 85.2", "85.1")
  expect answers == [:held(known("85.1"), [])] and others == [known("85.2")]

  for _ in 0..2 {
    add_job(edit history, 10, "85.1 85.2", "85.1>85.2 85.2>85.1")
  }

  expect ask(history, "85.1 85.2", "85.1") == (answers, others)
}

test "a set's answer has the parts that left it during the month" {
  var history = History {}
  add_job(edit history, 10, "85.1a 85.1b", "85.1b>85.9")
  expect holders(ask(history, "85.1a 85.9", "85.1")) == [known("85.1", "85.1b>85.9")]
  add_job(edit history, 20, "85.1a 85.9", "85.1a>85.8")
  expect holders(ask(history, "85.8 85.9", "85.1")) == [:split(changes("85.1b>85.9 85.1a>85.8"))]
}

test "a set and the part that takes its number are one answer only if it had no other part" {
  var alone = History {}, with_lid = History {}
  add_job(edit alone, 10, "85.1a", "85.1a>85.1")
  expect holders(ask(alone, "85.1", "85.1")) == [known("85.1", "85.1a>85.1")]
  add_job(edit with_lid, 10, "85.1a 85.1b", "85.1a>85.1 85.1b>85.9")
  expect holders(ask(with_lid, "85.1 85.9", "85.1"))
    == [:split(changes("85.1a>85.1 85.1b>85.9")), known("85.1")]
}

test "two sets that were split in turn aren't taken for one" {
  var history = History {}
  add_job(edit history, 10, "85.1a 85.2a", "85.1a>85.8")
  add_job(edit history, 15, "85.8 85.2a", "85.2a>85.1a")
  add_job(edit history, 20, "85.8 85.1a", "85.1a>85.9")
  expect holders(ask(history, "85.8 85.9", "85.1"))
    == [:split(changes("85.1a>85.8")), :split(changes("85.1a>85.9"))]
}

test "an object that may have taken the vacant number has a turn" {
  var history = History {}
  add_job(edit history, 10, "85.1", "85.1>85.2")
  expect ask(history, "85.1 85.2", "85.1").0
    == [:held(known("85.2"), []), :reissued(1, known("85.1"))]
  expect holders(ask_on(january(20), history, "85.1 85.2", "85.1"))
    == [known("85.2"), known("85.1")]
}

test "an object that has ended isn't hidden by the number's next holder" {
  var history = History {}
  add_job(edit history, 10, "85.1b 85.2", "85.1b>85.9 85.2>85.1b")
  add_job(edit history, 20, "85.1b 85.9a", "85.9a>85.9")
  ending = Ending { job: 2, date: january(20), former: number("85.1b"), last: number("85.9") }
  expect ask(history, "85.1b 85.9", "85.1b").0 == [:ended(ending), :held(known("85.1b"), [])]
}

test "a part that nothing records is the answer only if no known one is" {
  var history = History {}
  add_job(edit history, 10, "85.1 85.2a", "85.1>85.2 85.2>85.1")
  expect ask(history, "85.1a 85.2", "85.1a")
    == ([:held(known("85.1a"), [])], [:unrecorded(number("85.2a"))])
  expect holders(ask(history, "85.1a 85.2", "85.1b")) == [:unrecorded(number("85.2b"))]
}

test "the month runs only up to today" {
  var history = History {}
  add_job(edit history, 20, "85.1 85.2", "85.1>85.2 85.2>85.1")
  expect holders(ask_on(january(each(1, 19)), history, "85.1 85.2", "85.1")) == [known("85.2")]
}
