// Sets up and inspects a collection, in the folder m of a simulated machine.
import file_trees
import server/scenarios { CommandResult, main_host, write_file }

// Each file holds its first name, so that a test can tell where it went.
pub fn add_files(names: Str) {
  for name in names.words() { write_file("m/{name}", name) }
}

// Saves corrections that are written as "1.1>1.2 1.2>1.1".
pub fn write_sheet(corrections: Str, path: Str = "c.csv") {
  write_file(path, "former,new\n{corrections.replace(">", ",").replace(" ", "\n")}\n")
}

// Every file that has been renamed, as "first name>name now", in order.
pub fn renamed() -> Text {
  var moved = List<Text>()
  for path, contents in main_host().edit_disk(disk => disk.files) {
    name = path.strip_prefix("m/") else continue
    if name is ".renumber.json" | "former-numbers.csv" { continue }
    if file_trees.is_unfinished(name) { continue }  // A killed save leaves this until the next one.
    first_name = contents.utf8_lossy()
    if name != first_name { moved.push("{first_name}>{name}") }
  }

  moved.sorted().join(" ")
}

pub fn all_files() -> Map<Text, List<u8>> { main_host().edit_disk(disk => disk.files) }

pub fn printed(lines: [Text]) -> CommandResult {
  CommandResult { stdout: lines.map(line => "{line}\n").join("") }
}

pub fn failed(exit_code: Int, messages: [Text]) -> CommandResult {
  CommandResult { exit_code, stderr: messages.map(message => "renumber: {message}\n").join("") }
}
