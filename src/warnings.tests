import ./examples { corrections_of, january, listing_of }
import ./plan { Plan }

// The paths that a job with folders warns of.
fn warned_of(paths: Str, sheet: Str) -> Text {
  listing = listing_of(paths)
  corrections = corrections_of(sheet)
  Plan { renumbering, moves } = plan.derive(corrections, listing, Set(), false, true)
  job = Job { date: january(1), corrections, renumbering, with_folders: true }
  foreseen(job, moves, listing, Map()).map(line => line.cut(' ').0).join(" ")
}

test "a stray is judged by its nearest numbered folder" {
  expect warned_of("85.1/ 85.1/d/ 85.1/d/85.1a 85.1/d/85.1b", "85.1b>85.9") == "85.1/d/85.9"
  expect warned_of("85.1/ 85.1/85.1b/ 85.1/85.1b/85.1b", "85.1b>85.9") == "85.1/85.9"
  expect warned_of("85.1/ 85.1/85.1a/ 85.1/85.1a/85.1", "85.1>85.2") == "85.2/85.2a/85.2"
  expect warned_of("85.1/ 85.1/85.1.2a 85.1/85.10 d/ d/85.1", "85.1>85.2") == "85.2/85.10"
}

test "a stray is only warned of if the job renames it or that folder" {
  paths = "85.1/ 85.1/85.1b/ 85.1/85.1b/85.5 85.7"
  expect warned_of(paths, "85.7>85.8") == ""
  expect warned_of(paths, "85.5>85.6") == "85.1/85.1b/85.6"
  expect warned_of(paths, "85.1>85.2") == "85.2/85.2b/85.5"
  expect warned_of(paths, "85.1>85.2 85.1b>85.1b") == "85.2/85.1b"
  expect warned_of(paths, "85.5>85.1b 85.1b>85.1c") == "85.1/85.1c/85.1b"
  expect warned_of("85.1/ 85.1/85.5", "85.5>85.1a") == ""
}

test "a folder that lists parts is theirs, and not their set's" {
  expect warned_of("85.1a-b/ 85.1a-b/85.1 85.1a-b/85.1b 85.1a-b/85.1c", "85.1>85.2")
    == "85.2a-b/85.2 85.2a-b/85.2c"
  expect warned_of("85.1a/ 85.1a/85.1a-b", "85.1>85.2") == ""
}

test "a folder that isn't renamed keeps the warning that says so" {
  expect warned_of("85.1a-b/ 85.1a/", "85.1a>85.1b 85.1b>85.1a") == "85.1a-b"
}
