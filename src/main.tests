// These tests run the real main on a simulated machine.
import file_details
import random
import system
import server/scenarios { CommandResult, main_host, read_file, run_command, write_file }
import ./model { Label, Museum, date_of, is_in }
import ./scenes/interrupting {
  expect_tangle, interrupt_folder_swap, interrupt_once_saved, interrupt_tangle_mid_swap, nest_files,
  tangle, tangle_files,
}
import ./scenes/museum {
  add_files, all_files, apply_folders, apply_sheet, expect_refusal, failed, first_job_finished,
  mention_warning, printed, renamed, stray_warning, swap_sheet, teapot_files, teapot_sheet,
  with_museum, with_photographs, write_sheet,
}

test "a plan warns of a numbered folder" with scenarios {
  with_museum("85.1/85.1.jpg", "85.1>85.2", () => {
    result = run_command("plan m c.csv")
    expect result.stdout == "number 85.1 -> 85.2\nfile 85.1/85.1.jpg -> 85.1/85.2.jpg\n"
    expect result.stderr == "renumber: 85.1 is a folder, and keeps its name\n"
  })
}

test "a plan warns of a link that would lead to another object" with scenarios {
  with_museum("85.1.jpg 85.2.jpg", "85.1>85.2 85.2>85.1", () => {
    main_host().run_function(() => file_details.make_symlink("85.1.jpg", "m/best.jpg"))
    expect run_command("plan m c.csv").stderr
      == "renumber: best.jpg is a symbolic link, and will still point to 85.1.jpg\n"
  })
}

test "what can't be read is a failure" with scenarios {
  with_museum("85.1.jpg", "85.1>85.2", () => {
    expect run_command("plan m x.csv") == failed(2, ["x.csv: no such file or folder"])
    expect run_command("plan x c.csv") == failed(2, ["x: no such file or folder"])
    expect run_command("plan m").exit_code == 2
  })
}

test "a file that arrives during a job keeps its name, with a warning" with scenarios {
  with_museum(tangle_files, tangle, () => {
    interrupt_tangle_mid_swap()
    add_files("85.1_back.jpg 85.9.jpg")
    expect run_command("finish m").stderr
      == "renumber: 85.1_back.jpg arrived during the job and wasn't renamed, so check its number\n"
    expect_tangle(:finished)
  })
}

test "a plan lists folders before files, by their whole paths before and after" with scenarios {
  with_photographs(teapot_files, teapot_sheet, () => {
    result = run_command("plan m c.csv --folders")
    expect result.exit_code == 0 and result.stderr == stray_warning("85.2/85.9 lid")
    expect result.stdout.lines() == [
      "number 85.1 -> 85.2",
      "number 85.1b -> 85.9",
      "number 85.2 -> 85.1",
      "folder 85.1 -> 85.2",
      "folder 85.1/85.1b lid -> 85.2/85.9 lid",
      "folder 85.2 -> 85.1",
      "folder loans/85.2 Bowl -> loans/85.1 Bowl",
      "file 85.1/85.1_front.jpg -> 85.2/85.2_front.jpg",
      "file 85.2/photos/85.2.jpg -> 85.1/photos/85.1.jpg",
    ]
    expect renamed() == ""
  })
}

test "a folder takes along all that's in it" with scenarios {
  with_photographs(teapot_files + ["85.1/.old/85.1/85.1.jpg"], teapot_sheet, () => {
    expect run_command(apply_folders)
      == CommandResult { stdout: first_job_finished, stderr: stray_warning("85.2/85.9 lid") }
    expect renamed()
      == [
        "85.1/.old/85.1/85.1.jpg>85.2/.old/85.1/85.1.jpg",
        "85.1/85.1_front.jpg>85.2/85.2_front.jpg",
        "85.1/85.1b lid/IMG_1.jpg>85.2/85.9 lid/IMG_1.jpg",
        "85.1/deed.pdf>85.2/deed.pdf",
        "85.2/photos/85.2.jpg>85.1/photos/85.1.jpg",
        "loans/85.2 Bowl/form.pdf>loans/85.1 Bowl/form.pdf",
      ].join(" ")
    expect read_file("m/former-numbers.csv")?.contains(",1,85.1b,85.9,corrected") == true
  })
}

test "a folder keeps its number taken" with scenarios {
  with_photographs(["85.1.jpg", "85.2 Bowl/IMG_2.jpg"], "85.1>85.2", () => {
    expect expect_refusal(apply_folders).contains("85.2 is still in use")
  })
}

test "a set's folder stays with the number that a part takes" with scenarios {
  with_museum("85.1/85.1a.jpg 85.1/85.1b.jpg", "85.1a>85.1 85.1b>85.9", () => {
    expect run_command("plan m c.csv --folders") == CommandResult {
      ..printed([
        "number 85.1a -> 85.1",
        "number 85.1b -> 85.9",
        "file 85.1/85.1a.jpg -> 85.1/85.1.jpg",
        "file 85.1/85.1b.jpg -> 85.1/85.9.jpg",
      ]),
      stderr: stray_warning("85.1/85.9.jpg"),
    }

    expect run_command(apply_folders).exit_code == 0
    expect run_command("lookup m 85.1 2020-01-04").stdout == "85.1\n85.9\n"
    expect run_command("lookup m 85.1 2020-01-06") == printed(["85.1"])
  })
}

test "a job with folders warns of a link through a folder that changes its name" with scenarios {
  (target, is_changed) = each(
    ("85.1/deed", true),
    ("../85.1/", true),
    ("/here/m/85.1/d/deed", true),
    ("85.1/85.1a/deed", true),
    ("85.10/deed", false),
    ("85.3a-b/deed", false),
  )
  with_museum("85.1/deed 85.3a 85.3b", "85.1>85.2 85.3a>85.3b 85.3b>85.3a", () => {
    main_host().run_function(() => file_details.make_symlink(system.any_path(target), "m/best"))
    expect not run_command("plan m c.csv --without-files").stderr.contains("link")
    warning = "renumber: best is a symbolic link, and will still point to {target}\n"
    result = run_command("{each("plan", "apply")} m c.csv --folders")
    expect result.exit_code == 0 and result.stderr == if is_changed { warning } else { "" }
  })
}

test "a folder of two parts holds up the promotion of one" with scenarios {
  with_photographs(["85.1a-b treatment/IMG_1.jpg", "85.1b.jpg"], "85.1b>85.9", () => {
    expect expect_refusal("plan m c.csv --folders").contains("85.1a-b treatment")
  })
}

test "a folder that arrives during a job keeps its name, with a warning" with scenarios {
  with_museum(nest_files, swap_sheet, () => {
    add_files("{interrupt_folder_swap()}/85.1a/deed")
    expect run_command("finish m").stderr
      == "renumber: 85.2/85.1a arrived during the job and wasn't renamed, so check its number\n"
  })
}

test "after a job with folders, later plans and jobs have them too" with scenarios {
  with_photographs(teapot_files, teapot_sheet, () => {
    expect run_command(apply_folders).stdout == first_job_finished
    write_sheet("85.2>85.7 85.9>85.10")
    expect run_command("plan m c.csv").stdout.lines() == [
      "number 85.2 -> 85.7",
      "number 85.9 -> 85.10",
      "folder 85.2 -> 85.7",
      "folder 85.2/85.9 lid -> 85.7/85.10 lid",
      "file 85.2/85.2_front.jpg -> 85.7/85.7_front.jpg",
    ]
    for command in ["plan m c.csv", "apply m c.csv"] {
      result = run_command(command)
      expect result.exit_code == 0 and result.stderr == stray_warning("85.7/85.10 lid")
    }

    expect read_file("m/85.7/85.10 lid/IMG_1.jpg") == "85.1/85.1b lid/IMG_1.jpg"
  })
}

test "after a job with folders, a lookup knows an object from its folder" with scenarios {
  files: List<Text> = ["85.1 Cup/IMG_1.jpg", "85.2 Saucer/IMG_2.jpg", "85.3 Jug/IMG_3.jpg"]
  with_photographs(files, "85.1>85.1a 85.2>85.1b", () => {
    expect run_command("lookup m 85.3 2020-01-01").exit_code == 1
    expect run_command(apply_folders) == CommandResult { stdout: first_job_finished }
    expect run_command("lookup m 85.3 2020-01-01") == printed(["85.3"])
    expect run_command("lookup m 85.3 2020") == printed(["85.3"])
  })
}

type FirstJob =
  | without_folders
  | reversed
  | finished_with_the_option
  | repeated_with_the_option
  | with_folders

test "folders count only once a job that began with them has finished" with scenarios {
  with_museum("85.1.jpg 85.3/deed 85.3.jpg 85.5/deed", "85.1>85.2", () => {
    first_job = each(FirstJob.all)
    if first_job is :reversed { interrupt_once_saved(apply_folders) }
    if first_job is :finished_with_the_option { interrupt_once_saved(apply_sheet) }
    commands: List<Text> = match first_job {
      :without_folders => [apply_sheet]
      :reversed => ["reverse m"]
      :finished_with_the_option | :with_folders => [apply_folders]
      :repeated_with_the_option => [apply_sheet, apply_folders]
    }

    for command in commands { expect run_command(command).exit_code == 0 }
    expect not run_command("status m").stdout.contains("job 2")
    write_sheet("85.3>85.4")
    expect run_command("plan m c.csv").stdout.contains("folder") == (first_job is :with_folders)
    expect (run_command("lookup m 85.5 2020-01-01").exit_code == 0) == (first_job is :with_folders)
  })
}

test "a plan warns of a second number that a swap leaves as it is" with scenarios {
  with_photographs(["85.1 and 85.2.jpg", "85.2.jpg"], swap_sheet, () => {
    expect run_command("plan m c.csv") == CommandResult {
      ..printed([
        "number 85.1 -> 85.2",
        "number 85.2 -> 85.1",
        "file 85.1 and 85.2.jpg -> 85.2 and 85.2.jpg",
        "file 85.2.jpg -> 85.1.jpg",
      ]),
      stderr: "renumber: 85.2 and 85.2.jpg will still mention 85.2, which becomes 85.1\n",
    }
  })
}

test "a job warns of a later number, by the path that it has afterward" with scenarios {
  files: List<Text> = ["85.1 Teapot/85.1b.jpg", "85.1 Teapot/Condition report 85.1b.pdf"]
  with_photographs(files, "85.1>85.7", () => {
    expect run_command(apply_folders) == CommandResult {
      stdout: first_job_finished,
      stderr: mention_warning("85.7 Teapot/Condition report 85.1b.pdf", [("85.1b", "85.7b")]),
    }
  })
}

// Pieces of a name, each with the numbers in it that "85.1>85.2 85.1b>85.9 L1.5>85.3" changes.
table Phrase   | text: Str     | changed: Str {
  word         | "report"      | ""
  whole        | "85.1"        | "85.1>85.2"
  follower     | "85.1.4a"     | "85.1.4a>85.2.4a"
  promoted     | "85.1b"       | "85.1b>85.9"
  listed       | "85.1a-b"     | "85.1a>85.2a 85.1b>85.9"
  worded       | "85.1bdétail" | "85.1>85.2"
  loan         | "L1.5"        | "L1.5>85.3"
  untouched    | "85.7"        | ""
  longer       | "85.10"       | ""
  after_digit  | "185.1"       | ""
  after_letter | "x85.1"       | ""
  after_accent | "é85.1"       | ""
  after_dot    | "no.85.1"     | ""
}

const gaps: List<Text> = [" ", "_", "-", "(", "#", "–", "\u{a0}", "°"]

type Gap = Int where 0 <= it < 8

test "just the later numbers that change are warned of, wherever they're searched" (
  phrases: List<(Gap, Phrase)>,
  has_number: Bool,
  is_folder: Bool,
  with_folders: Bool,
) with scenarios {
  var rest = "", changes = Set<(Text, Text?)>()
  for (gap, phrase) in phrases.first_items(8) {
    rest.add("{gaps[gap]}{phrase.text}")
    for change in phrase.changed.words() {
      (former, new) = change.cut('>')
      changes.add((former, new.map(number => "{number}")))
    }
  }

  name = "{if has_number { "85.1.4" } else { "n" }}{rest}.7z"
  path = if is_folder { "{name}/deed" } else { name }
  files: List<Text> = ["85.1/{path}", "85.1/.{path}", ".old/{path}", "lost+found/{path}"]
  with_photographs(files + ["85.1b.jpg", "L1.5.jpg"], "85.1>85.2 85.1b>85.9 L1.5>85.3", () => {
    folder = if with_folders { "85.2" } else { "85.1" }
    is_renamed = has_number and (with_folders or not is_folder)
    new_path = "{folder}/{if is_renamed { "85.2.4{rest}.7z" } else { name }}"
    expected: Text = if changes.is_empty() { "" } else { mention_warning(new_path, changes.keys()) }
    for command in ["plan", "apply"] {
      result = run_command("{command} m c.csv{if with_folders { " --folders" } else { "" }}")
      warnings = result.stderr.lines().filter(line => not line.ends_with("keeps its name"))
      expect result.exit_code == 0 and warnings == expected.lines()
    }
  })
}

test "whatever interrupts a job, it doesn't end in silence over a later number" with scenarios {
  command = each("finish m", apply_sheet)
  with_museum("85.1_85.2.jpg 85.2.jpg", swap_sheet, () => {
    var stderr = simulate(() => run_command(apply_sheet)).stderr
    is_open = run_command("status m").stdout.contains("is unfinished, with")
    if is_open { add_files("late_85.1.pdf") }
    stderr.add(run_command(if is_open { command } else { apply_sheet }).stderr)
    expect stderr.contains(mention_warning("85.2_85.2.jpg", [("85.2", "85.1")]))
    expect stderr.contains(mention_warning("late_85.1.pdf", [("85.1", "85.2")])) == is_open
  })
}

fn add_museum(numbers: [Text]) -> Museum {
  modeled = Museum.of(Set.of(numbers).keys())
  add_files("notes.txt {modeled.things.filter_map(thing => thing.file).join(" ")}")
  modeled
}

// Runs the job on both the program and the model, which have to agree on whether it's refused, on
// the files and on the table.
fn check_job(edit modeled: Museum, job: model.Job) {
  if job.rows.is_empty() { return }
  write_sheet(job.rows.map(row => "{row.former}>{row.new}").join(" "))
  var command = "apply m c.csv --without-files --date {date_of(job.day)}"
  if modeled.jobs.is_empty() and not modeled.folders.is_empty() { command.add(" --folders") }
  if modeled.job_to_repeat(job.rows) is some(earlier) {
    expect_no_change(command)
    command.add(" --repeat {earlier}")
  }

  after = modeled.after(job) else {
    _ = expect_refusal(command)
    return
  }

  modeled = after
  finished = "job {modeled.jobs.size} of {date_of(job.day)} is finished: see former-numbers.csv"
  mentions = modeled.folders.filter_map((first, now) => {
    new = model.mentioned_as(first, job.rows)
    if new == first { none } else { mention_warning("{now} was {first}", [(first, new)]) }
  })

  expect run_command(command)
    == CommandResult { ..printed([finished]), stderr: mentions.sorted().join("") }
  for thing in modeled.things {
    if thing.file is some(file) { expect read_file("m/{thing.now() else "?"}.jpg") == file }
  }

  for first, now in modeled.folders { expect read_file("m/{now} was {first}/deed") == first }

  written = read_file("m/former-numbers.csv") else panic("no table was written")
  expect written.lines().map(line => copy line).sorted() == modeled.table_lines().sorted()
  expect_no_change(command)
}

fn expect_no_change(command: Str) {
  before = all_files()
  result = run_command(command)
  expect "{result.stdout}{result.stderr}".contains("already") and all_files() == before
}

fn numbers_ever_used(modeled: Museum) -> Set<Text> {
  ever_held = modeled.things.flat_map(thing => thing.numbers.filter_map(held => held))
  Set.of(ever_held.flat_map(held => model.sets_above(held) + [held]))
}

// Looks up every number that anything ever had or was under, on and around each job's day.
fn check_lookups(modeled: Museum) {
  days = Set.of([1] + modeled.jobs.flat_map(job => [job.day, job.day + 1]))
  for number in numbers_ever_used(modeled) {
    for day in days { check_lookup(modeled, number, day) }
    check_other_spellings(number)
  }
}

// The model's numbers have no capitals or leading zeros, so no object was ever spelled with them.
fn check_other_spellings(number: Str) {
  (start, some(last_step)) = number.cut_last('.') else panic("{number} has no dot")
  spellings: List<Text> = [number.upper_ascii(), "{start}.0{last_step}"]
  for spelling in spellings.filter(spelling => spelling != number) {
    answer = run_command("lookup m {spelling} {date_of(1)}")
    expect answer.exit_code == 1 and answer.stdout == ""
    expect answer.stderr.contains("no object is known") or answer.stderr.contains("but {number} ")
  }
}

fn check_lookup(modeled: Museum, number: Str, day: Int) {
  answer = run_command("lookup m {number} {date_of(day)}")
  earlier = answer.stderr.lines().filter_map(line => line.cut_text("belonged to what is now ").1)
  named = earlier.flat_map(now => now.split_text(" and ")) + answer.stdout.lines()
  holders = modeled.holders(number, day)
  expect answer.exit_code == if named.is_empty() { 1 } else { 0 }

  expect is_subsequence(holders, named)
  if not holders.is_empty() { expect not answer.stderr.contains("nothing shows") }

  // What was under the number that day is named, or else the lookup says how it ended.
  were_there = modeled.things.filter(thing => modeled.was_in(thing, number, day))
  if named.is_empty() and not were_there.is_empty() {
    expect were_there.all(thing => thing.now() is none)
    expect answer.stderr.contains("to one of its parts")
  }

  // Whatever is named has something in it that was under the number that day.
  for name in named {
    contents = modeled.things.filter(thing => thing.now() is some(now) and is_in(now, name))
    expect contents.is_empty()
      or contents.any(thing => modeled.may_have_been_in(thing, number, day))
  }

  for thing in modeled.things {
    now = thing.now() else continue
    then = modeled.numbers_on(day, thing)
    if then.last() is some(at_close) and at_close == number {
      expect answer.stdout == "{now}\n"
      check_departed_parts(modeled, number, day, now, answer.stderr)
    }

    // Nothing else is named, except that a set which is gone is answered by its parts.
    was_part = then.any(held => held is some(part) and part != number and is_in(part, number))
    if thing.known_since < day and not was_part {
      expect named.count(name => name == now) == holders.count(holder => holder == now)
    }
  }
}

// Each of that day's parts is still in its set, or else the notes say where it has gone.
fn check_departed_parts(modeled: Museum, whole: Str, day: Int, whole_now: Str, notes: Str) {
  departed = notes.lines().filter_map(line => (try line.cut_text("its part ").1).words().last())
  expect departed.all(part => not is_in(part, whole_now))
  for thing in modeled.things {
    if modeled.numbers_on(day, thing).last() is some(some(part))
        and is_in(part, whole)
        and thing.now() is some(now) {
      expect is_in(now, whole_now) or departed.any(gone => is_in(now, gone))
    }
  }
}

fn is_subsequence(wanted: [Text], all: [Str]) -> Bool {
  var found = 0
  for item in all {
    if wanted.get(found) == item { found += 1 }
  }

  found == wanted.size
}

// The wishes for a sheet, and whether it has the same date as the one before.
type Sheet = (List<(Label, Label, Bool)>, Bool)

test "files, the table and lookups agree with a simple model" (
  objects: List<Label>,
  sheets: [Sheet; 3],
) with scenarios {
  with_museum("", "", () => {
    var modeled = add_museum(objects.map(label => label.text())), day = 2
    for (wishes, is_same_day) in sheets {
      if not is_same_day { day += 2 }
      rows = model.sheet_of(
        wishes.first_items(3).map(((a, b, is_swap)) => (a.text(), b.text(), is_swap))
      )
      check_job(edit modeled, model.Job { day, rows })
    }

    check_lookups(modeled)
  })
}

// These reach an object that gives way to a later part, and a part that leaves a reused number, a
// part that's first known from the job that numbers its set, and one that returns to its old set.
const rare_seeds: List<Int> = [269, 273, 47, 596]

// Generated sheets are so often refused that they seldom make a history of three jobs.
fn add_long_history(edit modeled: Museum, edit rng: random.Rng, days_apart: Int) {
  for index in 0..200 {
    if modeled.jobs.size == 10 { break }
    var wishes = List<(Text, Text, Bool)>()
    for _ in 0..=index % 2 {
      wishes.push((modeled.random_number(edit rng), modeled.random_number(edit rng), index % 3 > 0))
    }

    day = (modeled.jobs.last()?.day else 2) + days_apart * rng.below(2)
    check_job(edit modeled, model.Job { day, rows: model.sheet_of(wishes) })
  }

  expect modeled.jobs.size == 10
}

test "a long history agrees with the simple model" with scenarios {
  set_time_limit(120s)
  var rng = random.new(each(List.filled_by(30, seed => seed) + rare_seeds))
  with_museum("", "", () => {
    var objects = List<Text>()
    for _ in 0..5 { objects.push(Museum.of([]).random_number(edit rng)) }
    var modeled = add_museum(objects)
    add_long_history(edit modeled, edit rng, 2)
    check_lookups(modeled)
  })
}

test "a long history with folders agrees with the simple model" with scenarios {
  set_time_limit(120s)
  var rng = random.new(each(0..30))
  with_museum("", "", () => {
    var objects = List<Text>()
    for _ in 0..3 { objects.push(Museum.of([]).random_number(edit rng)) }
    var modeled = add_museum(objects)
    for _ in 0..4 {
      number = modeled.random_number(edit rng)
      modeled.add_folder(number)
      write_file("m/{number} was {number}/deed", number)
    }

    add_long_history(edit modeled, edit rng, 2)
    check_lookups(modeled)
  })
}

fn check_period(modeled: Museum, number: Str, period: Str, days: [Int]) {
  answer = run_command("lookup m {number} {period}")
  printed_numbers = answer.stdout.lines()
  expect answer.exit_code == if printed_numbers.is_empty() { 1 } else { 0 }

  // No holder goes unnamed, and none is printed if another had the number at the end of a day.
  named = answer.stderr.lines()
      .filter_map(line => line.cut_text(" is now ").1)
      .flat_map(now => now.split_text(" and "))
    + printed_numbers
  expect days.all(day => modeled.holders(number, day).all(holder => named.has(holder)))
  holders = modeled.holders_at_close(number, days)
  if answer.exit_code == 0 { expect holders.all(holder => answer.stdout == "{holder}\n") }

  // If only one thing was ever under the number, and it has a file, that's the answer.
  were_there =
    modeled.things.filter(thing => days.any(day => modeled.may_have_been_in(thing, number, day)))
  if were_there is [only] and only.file is not none and holders is [holder] {
    expect answer.stdout == "{holder}\n"
    expect answer.stderr.lines().all(line => line.contains("if a part that nothing records"))
  }

  // Whatever is printed has something in it that was under the number then.
  for name in printed_numbers {
    contents = modeled.things.filter(thing => thing.now() is some(now) and is_in(now, name))
    expect contents.is_empty() or contents.any(thing => were_there.has(thing))
  }

  if answer.exit_code == 0 and holders is [holder] {
    for day in days.filter(day => modeled.holders_at_close(number, [day]) == holders) {
      check_departed_parts(modeled, number, day, holder, answer.stderr)
    }
  }
}

test "lookups by a year or a month agree with the simple model" with scenarios {
  set_time_limit(120s)
  var rng = random.new(each(0..30))
  with_museum("", "", () => {
    var objects = List<Text>()
    for _ in 0..5 { objects.push(Museum.of([]).random_number(edit rng)) }
    var modeled = add_museum(objects)
    add_long_history(edit modeled, edit rng, 15)  // Some jobs fall on February 1.
    for period in ["2020", "2020-01", "2020-02", "2020-03", "2020-04"] {
      days = model.days_in(period)
      for number in numbers_ever_used(modeled) { check_period(modeled, number, period, days) }
    }
  })
}
