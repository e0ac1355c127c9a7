import ./examples { add_job, changes, january, known, number, numbers_of }
import ./history { History }

// Asks on January 31, when the files carry the numbers `with_files`.
fn ask(history: History, with_files: Str, former: Str, day: Int) -> Answer {
  present = presence.today(history.finished, numbers_of(with_files))
  find(history.finished, present, number(former), january(day), january(31))
}

fn only(now: Str, departed: Str = "") -> Answer { :held(known(now, departed), []) }

test "a number leads to different objects on different dates" {
  var history = History {}
  add_job(edit history, 10, "85.1 85.2", "85.1>85.2 85.2>85.1")
  add_job(edit history, 20, "85.1 85.2", "85.1>85.2 85.2>85.3")
  files = "85.2 85.3"
  expect ask(history, files, "85.1", 9) == only("85.3")
  expect ask(history, files, "85.1", 11) == only("85.2")
  expect ask(history, files, "85.1", 21) == :vacant(2)
  expect ask(history, files, "85.3", 19) == :unknown
  expect ask(history, files, "85.3", 21) == only("85.3")
  expect ask(history, files, "85.9", 21) == :unknown
}

test "a number that changed hands on the day gives each of its holders" {
  var history = History {}
  add_job(edit history, 10, "85.1 85.2", "85.1>85.2 85.2>85.3")
  add_job(edit history, 10, "85.2 85.3", "85.3>85.4")
  expect ask(history, "85.2 85.4", "85.2", 10) == :held(known("85.2"), [known("85.4")])
  expect ask(history, "85.2 85.4", "85.1", 10) == only("85.2")
  expect ask(history, "85.2 85.4", "85.3", 10) == only("85.4")
}

test "a joined object's number is its own before the join, and the set's after it" {
  var history = History {}
  add_job(edit history, 10, "85.1 85.2", "85.1>85.1a 85.2>85.1b")
  expect ask(history, "85.1a 85.1b", "85.1", 9) == only("85.1a")
  expect ask(history, "85.1a 85.1b", "85.1", 11) == only("85.1")
  expect ask(history, "85.1a 85.1b", "85.1b", 9) == :unknown
}

test "a new set didn't exist before its parts were joined" {
  var history = History {}
  add_job(edit history, 10, "85.1 85.2", "85.1>85.7a 85.2>85.7b")
  expect ask(history, "85.7a 85.7b", "85.7", 9) == :unknown
}

test "a set that was made later isn't among the parts that have left" {
  var history = History {}
  add_job(edit history, 10, "85.1.1 85.2", "85.2>85.1.2a")
  add_job(edit history, 20, "85.1.1 85.1.2a", "85.1.2>85.9")
  expect ask(history, "85.1.1 85.9a", "85.1", 9) == only("85.1")
  expect ask(history, "85.1.1 85.9a", "85.1", 11) == only("85.1", "85.1.2>85.9")
}

test "a part that came after a new set was numbered doesn't make it the old one" {
  var history = History {}
  add_job(edit history, 10, "85.1a 85.3", "85.1a>85.9 85.3>85.1b")
  add_job(edit history, 15, "85.1b 85.9", "85.1>85.2")
  add_job(edit history, 20, "85.2b 85.2c 85.9", "85.2c>85.8")
  expect ask(history, "85.2b 85.8 85.9", "85.1", 9)
    == :held(:split(changes("85.1a>85.9 85.1c>85.8")), [])
}

test "an object without files was there before its only known part left" {
  var history = History {}
  add_job(edit history, 10, "85.1b", "85.1b>85.9")
  add_job(edit history, 20, "85.9", "85.1>85.5")
  expect ask(history, "85.9", "85.1", 9) == only("85.5", "85.1b>85.9")
}

test "a set's answer names the parts that have left it" {
  var history = History {}
  add_job(edit history, 10, "85.1a 85.1b 85.2a 85.2b", "85.1b>85.8 85.2a>85.2 85.2b>85.9")
  files = "85.1a 85.2 85.8 85.9"
  expect ask(history, files, "85.1", 9) == only("85.1", "85.1b>85.8")
  expect ask(history, files, "85.2", 9) == :held(:split(changes("85.2a>85.2 85.2b>85.9")), [])
}

test "a set loses its number when its last part leaves, even if they come back" {
  var history = History {}
  add_job(edit history, 10, "85.1a 85.1b", "85.1a>85.8")
  add_job(edit history, 15, "85.8 85.1b", "85.1b>85.9")
  add_job(edit history, 20, "85.8 85.9", "85.8>85.1a 85.9>85.1b")
  expect ask(history, "85.1a 85.1b", "85.1", each(10, 15, 20)) == only("85.1")
  expect ask(history, "85.1a 85.1b", "85.1", 16) == :unknown
}

test "a set that's numbered later is found on the day that its last part left" {
  var history = History {}
  add_job(edit history, 10, "85.1a", "85.1a>85.8")
  add_job(edit history, 15, "85.8", "85.8>85.1a")
  add_job(edit history, 20, "85.1a", "85.1>85.2")
  expect ask(history, "85.2a", "85.1", each(9, 10)) == only("85.2")
  expect ask(history, "85.2a", "85.1", 11) == :unknown
}

test "a part with no files follows its parent" {
  var history = History {}
  add_job(edit history, 10, "85.1a", "85.1>85.2")
  expect ask(history, "85.2a", "85.1b", 9) == :held(:unrecorded(number("85.2b")), [])
  expect ask(history, "85.2a", "85.1b", 11) == :vacant(1)
}

test "a number that was used again outside any job isn't given a date" {
  var history = History {}
  add_job(edit history, 10, "85.1", "85.1>85.2")
  expect ask(history, "85.1 85.2", "85.1", 9) == only("85.2")
  expect ask(history, "85.1 85.2", "85.1", 20) == :reissued(1, known("85.1"))
  expect ask(history, "85.1 85.2", "85.1", 31) == only("85.1")
}

test "a job that takes a part from a set shows that its number was in use again" {
  var history = History {}
  add_job(edit history, 10, "85.1", "85.1>85.2")
  add_job(edit history, 20, "85.1a 85.1b 85.2", "85.1b>85.9")
  files = "85.1a 85.2 85.9"
  expect ask(history, files, "85.1", 19) == :reissued(1, known("85.1", "85.1b>85.9"))
  expect ask(history, files, "85.1", each(20, 21)) == only("85.1")
}

test "an object that has ended isn't hidden by one that took its number later" {
  var history = History {}
  add_job(edit history, 10, "", "85.1b>85.1")
  add_job(edit history, 20, "", "85.1b>85.1")
  expect ask(history, "", "85.1b", 10)
    == :ended(Ending { job: 2, date: january(20), former: number("85.1b"), last: number("85.1") })
  expect ask(history, "", "85.1b", 11) == :reissued(1, known("85.1"))
}

test "a set isn't denied because its only part has ended" {
  var history = History {}
  for day in [10, 20, 30] { add_job(edit history, day, "", "85.1.1a>85.1.1") }
  expect ask(history, "", "85.1", each(10, 11)) is :ended(Ending { job: 2, .. })
}
