// Runs drawn histories on the program and on the simple model, which have to agree.
import random
import server/scenarios { CommandResult, read_file, run_command, write_file }
import ../model { Label, Museum, date_of, is_in }
import ./museum {
  add_files, all_files, expect_refusal, mention_warning, printed, with_museum, write_sheet,
}

fn add_museum(numbers: [Text]) -> Museum {
  modeled = Museum.of(Set.of(numbers).keys())
  add_files("notes.txt {modeled.things.filter_map(thing => thing.file).join(" ")}")
  modeled
}

// Runs the job on both the program and the model, which have to agree on whether it's refused, on
// the files and on the table.
fn check_job(edit modeled: Museum, job: model.Job) {
  if job.rows.is_empty() { return }
  write_sheet(job.rows.map(row => "{row.former}>{row.new}").join(" "))
  var command = "apply m c.csv --without-files --date {date_of(job.day)}"
  if modeled.jobs.is_empty() and not modeled.folders.is_empty() { command.add(" --folders") }
  if modeled.job_to_repeat(job.rows) is some(earlier) {
    expect_no_change(command)
    command.add(" --repeat {earlier}")
  }

  after = modeled.after(job) else {
    _ = expect_refusal(command)
    return
  }

  modeled = after
  finished = "job {modeled.jobs.size} of {date_of(job.day)} is finished: see former-numbers.csv"
  mentions = modeled.folders.filter_map((first, now) => {
    new = model.mentioned_as(first, job.rows)
    if new == first { none } else { mention_warning("{now} was {first}", [(first, new)]) }
  })

  expect run_command(command)
    == CommandResult { ..printed([finished]), stderr: mentions.sorted().join("") }
  for thing in modeled.things {
    if thing.file is some(file) { expect read_file("m/{thing.now() else "?"}.jpg") == file }
  }

  for first, now in modeled.folders { expect read_file("m/{now} was {first}/deed") == first }

  written = read_file("m/former-numbers.csv") else panic("no table was written")
  expect written.lines().map(line => copy line).sorted() == modeled.table_lines().sorted()
  expect_no_change(command)
}

fn expect_no_change(command: Str) {
  before = all_files()
  result = run_command(command)
  expect "{result.stdout}{result.stderr}".contains("already") and all_files() == before
}

fn numbers_ever_used(modeled: Museum) -> Set<Text> {
  ever_held = modeled.things.flat_map(thing => thing.numbers.filter_map(held => held))
  Set.of(ever_held.flat_map(held => model.sets_above(held) + [held]))
}

// Looks up every number that anything ever had or was under, on and around each job's day.
fn check_lookups(modeled: Museum) {
  days = Set.of([1] + modeled.jobs.flat_map(job => [job.day, job.day + 1]))
  for number in numbers_ever_used(modeled) {
    for day in days { check_lookup(modeled, number, day) }
    check_other_spellings(number)
  }
}

// The model's numbers have no capitals or leading zeros, so no object was ever spelled with them.
fn check_other_spellings(number: Str) {
  (start, some(last_step)) = number.cut_last('.') else panic("{number} has no dot")
  spellings: List<Text> = [number.upper_ascii(), "{start}.0{last_step}"]
  for spelling in spellings.filter(spelling => spelling != number) {
    answer = run_command("lookup m {spelling} {date_of(1)}")
    expect answer.exit_code == 1 and answer.stdout == ""
    expect answer.stderr.contains("no object is known") or answer.stderr.contains("but {number} ")
  }
}

fn check_lookup(modeled: Museum, number: Str, day: Int) {
  answer = run_command("lookup m {number} {date_of(day)}")
  earlier = answer.stderr.lines().filter_map(line => line.cut_text("belonged to what is now ").1)
  named = earlier.flat_map(now => now.split_text(" and ")) + answer.stdout.lines()
  holders = modeled.holders(number, day)
  expect answer.exit_code == if named.is_empty() { 1 } else { 0 }

  expect is_subsequence(holders, named)
  if not holders.is_empty() { expect not answer.stderr.contains("nothing shows") }

  // What was under the number that day is named, or else the lookup says how it ended.
  were_there = modeled.things.filter(thing => modeled.was_in(thing, number, day))
  if named.is_empty() and not were_there.is_empty() {
    expect were_there.all(thing => thing.now() is none)
    expect answer.stderr.contains("to one of its parts")
  }

  // Whatever is named has something in it that was under the number that day.
  for name in named {
    contents = modeled.things.filter(thing => thing.now() is some(now) and is_in(now, name))
    expect contents.is_empty()
      or contents.any(thing => modeled.may_have_been_in(thing, number, day))
  }

  for thing in modeled.things {
    now = thing.now() else continue
    then = modeled.numbers_on(day, thing)
    if then.last() is some(at_close) and at_close == number {
      expect answer.stdout == "{now}\n"
      check_departed_parts(modeled, number, day, now, answer.stderr)
    }

    // Nothing else is named, except that a set which is gone is answered by its parts.
    was_part = then.any(held => held is some(part) and part != number and is_in(part, number))
    if thing.known_since < day and not was_part {
      expect named.count(name => name == now) == holders.count(holder => holder == now)
    }
  }
}

// Each of that day's parts is still in its set, or else the notes say where it has gone.
fn check_departed_parts(modeled: Museum, whole: Str, day: Int, whole_now: Str, notes: Str) {
  departed = notes.lines().filter_map(line => (try line.cut_text("its part ").1).words().last())
  expect departed.all(part => not is_in(part, whole_now))
  for thing in modeled.things {
    if modeled.numbers_on(day, thing).last() is some(some(part))
        and is_in(part, whole)
        and thing.now() is some(now) {
      expect is_in(now, whole_now) or departed.any(gone => is_in(now, gone))
    }
  }
}

fn is_subsequence(wanted: [Text], all: [Str]) -> Bool {
  var found = 0
  for item in all {
    if wanted.get(found) == item { found += 1 }
  }

  found == wanted.size
}

// The wishes for a sheet, and whether it has the same date as the one before.
type Sheet = (List<(Label, Label, Bool)>, Bool)

test "files, the table and lookups agree with a simple model" (
  objects: List<Label>,
  sheets: [Sheet; 3],
) with scenarios {
  with_museum("", "", () => {
    var modeled = add_museum(objects.map(label => label.text())), day = 2
    for (wishes, is_same_day) in sheets {
      if not is_same_day { day += 2 }
      rows = model.sheet_of(
        wishes.first_items(3).map(((a, b, is_swap)) => (a.text(), b.text(), is_swap))
      )
      check_job(edit modeled, model.Job { day, rows })
    }

    check_lookups(modeled)
  })
}

// These reach an object that gives way to a later part, and a part that leaves a reused number, a
// part that's first known from the job that numbers its set, and one that returns to its old set.
const rare_seeds: List<Int> = [269, 273, 47, 596]

// Generated sheets are so often refused that they seldom make a history of three jobs.
fn add_long_history(edit modeled: Museum, edit rng: random.Rng, days_apart: Int) {
  for index in 0..200 {
    if modeled.jobs.size == 10 { break }
    var wishes = List<(Text, Text, Bool)>()
    for _ in 0..=index % 2 {
      wishes.push((modeled.random_number(edit rng), modeled.random_number(edit rng), index % 3 > 0))
    }

    day = (modeled.jobs.last()?.day else 2) + days_apart * rng.below(2)
    check_job(edit modeled, model.Job { day, rows: model.sheet_of(wishes) })
  }

  expect modeled.jobs.size == 10
}

test "a long history agrees with the simple model" with scenarios {
  set_time_limit(120s)
  var rng = random.new(each(List.filled_by(30, seed => seed) + rare_seeds))
  with_museum("", "", () => {
    var objects = List<Text>()
    for _ in 0..5 { objects.push(Museum.of([]).random_number(edit rng)) }
    var modeled = add_museum(objects)
    add_long_history(edit modeled, edit rng, 2)
    check_lookups(modeled)
  })
}

test "a long history with folders agrees with the simple model" with scenarios {
  set_time_limit(120s)
  var rng = random.new(each(0..30))
  with_museum("", "", () => {
    var objects = List<Text>()
    for _ in 0..3 { objects.push(Museum.of([]).random_number(edit rng)) }
    var modeled = add_museum(objects)
    for _ in 0..4 {
      number = modeled.random_number(edit rng)
      modeled.add_folder(number)
      write_file("m/{number} was {number}/deed", number)
    }

    add_long_history(edit modeled, edit rng, 2)
    check_lookups(modeled)
  })
}

fn check_period(modeled: Museum, number: Str, period: Str, days: [Int]) {
  answer = run_command("lookup m {number} {period}")
  printed_numbers = answer.stdout.lines()
  expect answer.exit_code == if printed_numbers.is_empty() { 1 } else { 0 }

  // No holder goes unnamed, and none is printed if another had the number at the end of a day.
  named = answer.stderr.lines()
      .filter_map(line => line.cut_text(" is now ").1)
      .flat_map(now => now.split_text(" and "))
    + printed_numbers
  expect days.all(day => modeled.holders(number, day).all(holder => named.has(holder)))
  holders = modeled.holders_at_close(number, days)
  if answer.exit_code == 0 { expect holders.all(holder => answer.stdout == "{holder}\n") }

  // If only one thing was ever under the number, and it has a file, that's the answer.
  were_there =
    modeled.things.filter(thing => days.any(day => modeled.may_have_been_in(thing, number, day)))
  if were_there is [only] and only.file is not none and holders is [holder] {
    expect answer.stdout == "{holder}\n"
    expect answer.stderr.lines().all(line => line.contains("if a part that nothing records"))
  }

  // Whatever is printed has something in it that was under the number then.
  for name in printed_numbers {
    contents = modeled.things.filter(thing => thing.now() is some(now) and is_in(now, name))
    expect contents.is_empty() or contents.any(thing => were_there.has(thing))
  }

  if answer.exit_code == 0 and holders is [holder] {
    for day in days.filter(day => modeled.holders_at_close(number, [day]) == holders) {
      check_departed_parts(modeled, number, day, holder, answer.stderr)
    }
  }
}

test "lookups by a year or a month agree with the simple model" with scenarios {
  set_time_limit(120s)
  var rng = random.new(each(0..30))
  with_museum("", "", () => {
    var objects = List<Text>()
    for _ in 0..5 { objects.push(Museum.of([]).random_number(edit rng)) }
    var modeled = add_museum(objects)
    add_long_history(edit modeled, edit rng, 15)  // Some jobs fall on February 1.
    for period in ["2020", "2020-01", "2020-02", "2020-03", "2020-04"] {
      days = model.days_in(period)
      for number in numbers_ever_used(modeled) { check_period(modeled, number, period, days) }
    }
  })
}
