// Sets up and inspects a collection, in the folder m of a simulated machine.
import file_trees
import io
import system
import server/scenarios { CommandResult, main_host, run_command, write_file }
import ../main
import ../model { date_of }

// Each file holds its first name, so that a test can tell where it went.
pub fn add_files(names: Str) {
  for name in names.words() { write_file("m/{name}", name) }
}

// Saves corrections that are written as "1.1>1.2 1.2>1.1".
pub fn write_sheet(corrections: Str, path: Str = "c.csv") {
  write_file(path, "former,new\n{corrections.replace(">", ",").replace(" ", "\n")}\n")
}

// Every file that has been renamed, as "first name>name now", in order.
pub fn renamed() -> Text {
  var moved = List<Text>()
  for path, contents in main_host().edit_disk(disk => disk.files) {
    name = path.strip_prefix("m/") else continue
    if name is ".renumber.json" | "former-numbers.csv" { continue }
    if file_trees.is_unfinished(name) { continue }  // A killed save leaves this until the next one.
    first_name = contents.utf8_lossy()
    if name != first_name { moved.push("{first_name}>{name}") }
  }

  moved.sorted().join(" ")
}

pub fn all_files() -> Map<Text, List<u8>> { main_host().edit_disk(disk => disk.files) }

pub fn printed(lines: [Text]) -> CommandResult {
  CommandResult { stdout: lines.map(line => "{line}\n").join("") }
}

pub fn failed(exit_code: Int, messages: [Text]) -> CommandResult {
  CommandResult { exit_code, stderr: messages.map(message => "renumber: {message}\n").join("") }
}

pub fn with_museum(files: Str, corrections: Str, scene: fn()) {
  scenarios.run(main.main, autostart: false, () => {
    add_files(files)
    write_sheet(corrections)
    scene()
  })
}

// For names with spaces in them.
pub fn with_photographs(names: [Text], corrections: Str, scene: fn()) {
  with_museum("", corrections, () => {
    for name in names { write_file("m/{name}", name) }
    scene()
  })
}

pub const swap_sheet = "85.1>85.2 85.2>85.1"
pub const apply_sheet = "apply m c.csv --date 2020-01-05"
pub const apply_folders = "apply m c.csv --folders --date 2020-01-05"
pub const first_job_finished = "job 1 of 2020-01-05 is finished: see former-numbers.csv\n"

pub fn apply_on(day: Int, corrections: Str) {
  write_sheet(corrections)
  expect run_command("apply m c.csv --date {date_of(day)}").exit_code == 0
}

// A teapot whose lid has a folder inside its own, and a bowl that has two folders.
pub const teapot_files: List<Text> = [
  "85.1/85.1_front.jpg",
  "85.1/deed.pdf",
  "85.1/85.1b lid/IMG_1.jpg",
  "85.2/photos/85.2.jpg",
  "loans/85.2 Bowl/form.pdf",
]

pub const teapot_sheet = "85.1>85.2 85.2>85.1 85.1b>85.9"

pub fn move_by_hand(from: Str, to: Str) {
  main_host().run_function(() => io.rename(system.any_path(from), system.any_path(to)))
}

pub fn every_command(folder: Str) -> List<Text> {
  [
    "lookup {folder} 85.1 2020-01-04",
    "lookup {folder} 85.1 2019",
    "status {folder}",
    "plan {folder} c.csv",
    "finish {folder}",
    "reverse {folder}",
    "apply {folder} c.csv --date 2020-01-05",
  ]
}

// Returns the message.
pub fn expect_refusal(command: Str) -> Text {
  before = all_files()
  result = run_command(command)
  expect result.exit_code == 1 and result.stdout == "" and all_files() == before
  result.stderr
}

pub fn stray_warning(path: Str) -> Text {
  "renumber: {path} will be a stray, in another object's folder\n"
}

// Each change is a later number, and what it becomes.
pub fn mention_warning(path: Str, changes: [(Text, Text?)]) -> Text {
  fates = changes.map(((former, new)) => match new {
    some(number) => "{former}, which becomes {number}"
    none => "{former}, for which the corrections leave no number"
  })

  "renumber: {path} will still mention {fates.join(", and ")}\n"
}
