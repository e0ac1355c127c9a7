// Interrupts a job at a chosen point, recovers it, and checks how it has ended.
import sim
import server/scenarios { kill, power_loss, read_file, run_command, write_file }
import ./museum { all_files, apply_folders, apply_sheet, printed, renamed }

// Kills the job later and later, reversing it each time, until a kill leaves the wanted state.
fn interrupt_when(command: Str, is_reached: fn() -> Bool) {
  for operation in 1..300 {
    _ = sim.pause_at_file_operation(operation, 1m, () => run_command(command), _ => kill())
    if is_reached() { return }
    _ = run_command("reverse m")
  }

  panic("{command} never got that far")
}

pub fn interrupt_once_saved(command: Str) {
  interrupt_when(command, () => run_command("status m").stdout.contains("is unfinished, with"))
}

// Returns the path of the first file that's at a temporary name, or is in a folder that is.
pub fn interrupt_once_hidden(command: Str) -> Text {
  interrupt_when(command, () => not files_at_temporary_names().is_empty())
  files_at_temporary_names()[0]
}

pub fn files_at_temporary_names() -> List<Text> {
  all_files().keys().filter(path => path.contains("/.renumber-"))
}

// Saves an unfinished job 1 in the words of the program's earlier versions.
pub fn write_open_job(changes: Str, moves: Str) {
  renumbering = `{"changes":[` + changes + `],"dissolved":[]}`
  job = `{"date":"2020-01-05","corrections":[` + changes + `],"renumbering":` + renumbering + `}`
  write_file(
    "m/.renumber.json",
    `{"finished":[],"open":{"job":` + job + `,"moves":[` + moves + `]}}`,
  )
}

pub type Outcome = finished | untouched

// Ends the job with this command if it's open, and cuts the power. Returns the outcome to expect.
pub fn recover(command: Str) -> Outcome {
  status = run_command("status m").stdout
  is_open = status.contains("is unfinished, with")
  if is_open {
    result = run_command("{command} m")
    expect status.lines().size == 1 and result.exit_code == 0 and result.stderr == ""
  } else {
    expect run_command("finish m") == printed(["no job is unfinished"])
  }

  power_loss()
  is_finished = if is_open { command == "finish" } else { status.contains("is finished") }
  if is_finished { :finished } else { :untouched }
}

fn expect_status(outcome: Outcome) {
  jobs: List<Text> = if outcome is :finished { ["job 1 of 2020-01-05 is finished"] } else { [] }
  expect run_command("status m") == printed(jobs + ["no job is unfinished"])
}

// A swap in two folders, and a chain.
pub const tangle_files = "85.1.jpg 85.2.jpg 85.3.jpg 85.4.jpg d/85.1a.pdf d/85.2a.pdf"
pub const tangle = "85.1>85.2 85.2>85.1 85.3>85.4 85.4>85.5"

// The job has then renamed 85.2.jpg, and 85.1.jpg is at a temporary name.
pub fn interrupt_tangle_mid_swap() {
  interrupt_when(apply_sheet, () => read_file("m/85.1.jpg") == "85.2.jpg")
}

pub fn expect_tangle(outcome: Outcome) {
  if outcome is :finished {
    expect renamed()
      == [
        "85.1.jpg>85.2.jpg 85.2.jpg>85.1.jpg 85.3.jpg>85.4.jpg 85.4.jpg>85.5.jpg",
        "d/85.1a.pdf>d/85.2a.pdf d/85.2a.pdf>d/85.1a.pdf",
      ].join(" ")
    expect read_file("m/former-numbers.csv")?.lines().size == 7
  } else {
    expect renamed() == ""
    for name in tangle_files.words() { expect read_file("m/{name}") == name }
    expect read_file("m/former-numbers.csv") is none | some("date,job,former,new,reason\n")
  }

  expect_status(outcome)
}

// A swap of files, in a swap of folders, in another. The folders' paths all get taken by others.
pub const nest_files = "85.1/85.1/85.1.jpg 85.1/85.1/85.2.jpg 85.1/85.2/deed 85.2/85.1/85.1.jpg"

// Returns the temporary name under which the folder that was 85.1 is then waiting.
pub fn interrupt_folder_swap() -> Text {
  interrupt_once_hidden(apply_folders).trim_prefix("m/").cut('/').0
}

pub fn expect_nest(outcome: Outcome) {
  finished: List<Text> = [
    "85.1/85.1/85.1.jpg>85.2/85.2/85.2.jpg 85.1/85.1/85.2.jpg>85.2/85.2/85.1.jpg",
    "85.1/85.2/deed>85.2/85.1/deed 85.2/85.1/85.1.jpg>85.1/85.2/85.2.jpg",
  ]

  expect renamed() == if outcome is :finished { finished.join(" ") } else { "" }
  expect all_files().count((path, _) => path.starts_with("m/85.")) == 4
  expect_status(outcome)
}
